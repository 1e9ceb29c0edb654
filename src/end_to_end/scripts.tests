// Checking and making up scripts, and their line ends (rule 12).
import server/scenarios { CommandResult, run_command, write_file }
import /src/main { creation_notice, row, with_tool }

test "check counts the transactions, or names the first mistake" with scenarios {
  with_tool(() => {
    expect run_command("check two") == CommandResult { stdout: "2 transactions\n" }
    expect run_command("check -", input: "\n0 t a: work 0")
      == CommandResult { exit_code: 2, stderr: "pileup: line 2: work takes at least 1 tick\n" }
    expect run_command("check -", input: [255])
      == CommandResult { exit_code: 2, stderr: "pileup: the script isn't UTF-8\n" }
    expect run_command("check x")
      == CommandResult { exit_code: 2, stderr: "pileup: \"x\": no such file or folder\n" }
  })
}

test "check knows about deadlines" with scenarios {
  longest = "0 id within within 9223372036854775807: work 1\n"
  with_tool(() => {
    expect run_command("check -", input: longest) == CommandResult { stdout: "1 transaction\n" }
    result = run_command("check -", input: longest + "1 id bo within 0: work 1\n")
    expect result.exit_code == 2 and result.stdout == "" and result.stderr.contains("line 2")
  })
}

test "a lone CR ends a line, in every command" with scenarios {
  expected = """
    committed                        3
    rolled back                      0
    all ended by tick                3
    mean wait in line              0.0
    mean wait for locks            0.0
    mean time from arrival to end  1.0
      median                         1
      95th percentile                1
      longest                        1
    mean blocked share, %          0.0
    postponed on arrival             0
    shed for overload                0
    shed for deadlock                0

    """

  with_tool(() => {
    write_file("day.txt", "# arrivals\r0 a x: set k v\r1 a y: set j w\r\n\r2 a z: add n 4\n")
    expect run_command("check day.txt") == CommandResult { stdout: "3 transactions\n" }
    expect row(run_command("compare day.txt").stdout, "committed") == [3.0, 3.0]
    expect run_command("run db day.txt")
      == CommandResult { stdout: expected, stderr: creation_notice }
    expect run_command("show db") == CommandResult { stdout: "j w\nk v\nn 4\n" }
    expect run_command("check -", input: "# arrivals\r\n0 a x: set k v\r\r1 a y: work 0\n")
      == CommandResult { exit_code: 2, stderr: "pileup: line 4: work takes at least 1 tick\n" }
  })
}

test "rush prints a script" with scenarios {
  with_tool(() => {
    day = run_command("rush --students 4 --ticks 9 --seed 3").stdout
    expect run_command("check -", input: day).stdout == "12 transactions\n"
    expect run_command("rush --ticks 0").exit_code == 2
  })
}
