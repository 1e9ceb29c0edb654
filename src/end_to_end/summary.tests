// The tables that `run` and `compare` print.
import server/scenarios { run_command }
import /src/main { row, with_tool }

// Worked out by hand: b waits for k from tick 1 to 4, holding 1 of the 2 locks. In all, a holds k
// for 4 ticks, and b holds j for 5 and k for 1.
test "the summary says where the time went" with scenarios {
  expected = """
    committed                         2
    rolled back                       0
    all ended by tick                 5
    mean wait in line               0.0
    mean wait for locks             1.5
    mean time from arrival to end   4.5
      median                          4
      95th percentile                 5
      longest                         5
    mean blocked share, %          30.0
    postponed on arrival              0
    shed for overload                 0
    shed for deadlock                 0

    types that collide  per 100 meetings
    t with t                        22.2

    """

  with_tool(() => {
    input = "0 t a: set k 1; work 3\n0 t b: set j 1; set k 2"
    expect run_command("run db -", input: input).stdout == expected
    expect run_command("run db -", input: "").exit_code == 0
  })
}

test "compare shows both policies side by side" with scenarios {
  with_tool(() => {
    input = "0 t a: set k 1; work 8\n0 t b: set j 1; set k 2\n3 u c: set other 1"
    output = run_command("compare - --limit 49", input: input).stdout
    expect output.words().list()[..4] == ["admission", "control", "admit", "everyone"]
    expect row(output, "mean wait in line") == [2.0, 0.0]
    expect row(output, "committed by tick 5") == [0.0, 1.0]
    expect row(output, "committed by tick 10") == [3.0, 3.0]
    expect run_command("compare two --limit 101").exit_code == 2
  })
}

test "on arrival day, control ends the rush far sooner, and learns what collides" with scenarios {
  with_tool(() => {
    output =
      run_command("compare -", input: run_command("rush --students 150 --ticks 50").stdout).stdout
    for label in ["all ended by tick", "mean wait for locks", "mean blocked share, %"] {
      expect row(output, label) is [controlled, everyone] and 2.0 * controlled < everyone
    }

    expect output.contains("advising with advising") and output.contains("housing with housing")
    expect not output.contains("advising with housing") and not output.contains("id with id")
  })
}
