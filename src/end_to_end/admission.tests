// Rules 1 to 3: who is held back, overtaken or shed for overload.
import server/scenarios { run_command }
import /src/main { expect_output, row, with_tool }

// From tick 1 to 9, b is blocked and holds one lock, and a holds the others. c arrives at tick 5.
fn one_blocked_of(locks: Int) -> Text {
  reads = List.filled_by(locks - 2, number => "read r{number}; ").join("")
  "0 t a: set k 1; {reads}work {10 - locks}\n0 t b: set j 1; set k 2\n5 u c: work 1"
}

test "--limit sets the share above which work waits, and is 25 by default" with scenarios {
  command = each("run db", "compare")
  (option, locks, postponed) = each(
    ("", 4, 0.0),
    ("", 3, 1.0),
    (" --limit 24", 4, 1.0),
    (" --limit 49", 2, 1.0),
    (" --limit 50", 2, 0.0),
  )

  with_tool(() => {
    output = run_command("{command} -{option}", input: one_blocked_of(locks)).stdout
    expect row(output, "postponed on arrival")[0] == postponed
  })
}

// The engine learns that housing collides, so at tick 1000 it postpones the third of three. Then 30
// harmless transactions arrive, one at a time, while that one waits.
fn one_postponed_before_thirty() -> Text {
  var text = ""
  for number in 0..40 { text.add("0 housing early{number}: add beds 1; work 9\n") }
  for name in ["first", "second", "third"] {
    text.add("1000 housing {name}: add beds 1; work 99\n")
  }

  for number in 1..=30 { text.add("{1000 + number} id card{number}: work 1\n") }
  text
}

test "--overtakes sets how many may pass one that waits, and is 20 by default" with scenarios {
  (option, overtakes) = each(("", 20), (" --overtakes 0", 0), (" --overtakes 27", 27))
  with_tool(() => {
    input = one_postponed_before_thirty()
    trace = run_command("run db - --trace{option}", input: input).stdout
    (earlier, some(_)) = trace.cut_text("third admitted") else panic("everyone is admitted")
    expect earlier.lines().count(line => line.contains("card") and line.contains("admitted"))
      == overtakes

    // Each card that can't overtake is postponed, so the count shows what `compare` allowed.
    comparison = run_command("compare -{option}", input: input).stdout
    expect row(comparison, "postponed on arrival")[0] == row(trace, "postponed on arrival")[0]
  })
}

test "unknown work starts nine at a time, so a tenth can expire with no lock held" with scenarios {
  input = """
    0 report r0: work 1000
    0 report r1: work 1000
    0 report r2: work 1000
    0 report r3: work 1000
    0 report r4: work 1000
    0 report r5: work 1000
    0 report r6: work 1000
    0 report r7: work 1000
    0 report r8: work 1000
    1 id ann within 100: set card/ann 1
    """

  expected = """
                                   admission control  admit everyone
    committed                                      9              10
    rolled back                                    0               0
    expired                                        1               0
      id                                           1               0
    all ended by tick                           1000            1000
    mean wait in line                           10.0             0.0
    mean wait for locks                          0.0             0.0
    mean time from arrival to end              910.0           900.1
      median                                    1000            1000
      95th percentile                           1000            1000
      longest                                   1000            1000
    mean blocked share, %                          -             0.0
    postponed on arrival                           1               0
    shed for overload                              0               0
    shed for deadlock                              0               0
    committed by tick 250                          0               1
    committed by tick 500                          0               1
    committed by tick 750                          0               1
    committed by tick 1000                         9              10

    """

  expect_output("compare -", input, expected)
}

test "over the limit, one that holds another up is shed, and its write isn't seen" with scenarios {
  input = """
    0 housing ann: add hall/elm 1; work 9
    0 housing bo: set room/bo Elm 14; add hall/elm 1
    0 id cy: work 2; read room/bo
    """

  expected = """
    0 ann arrived (housing)
    0 bo arrived (housing)
    0 cy arrived (id)
    0 ann admitted (0 of 0 locks blocked)
    0 bo admitted (0 of 1 locks blocked)
    0 cy admitted (0 of 2 locks blocked)
    1 bo blocked on hall/elm
    2 cy blocked on room/bo
    2 bo shed (overload)
    2 cy unblocked
    3 cy committed (read no room/bo)
    10 ann committed
    10 bo admitted (0 of 0 locks blocked)
    12 bo committed
    committed                        3
    rolled back                      0
    all ended by tick               12
    mean wait in line              2.7
    mean wait for locks            0.3
    mean time from arrival to end  8.3
      median                        10
      95th percentile               12
      longest                       12
    mean blocked share, %          6.3
    postponed on arrival             0
    shed for overload                1
    shed for deadlock                0

    types that collide    per 100 meetings
    housing with housing              22.2
    housing with id                   20.0

    """

  expect_output("run db - --trace", input, expected)
}
