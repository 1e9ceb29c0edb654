// Rule 13: the rates in the table of types that collide.
import server/scenarios { run_command }
import /src/main { expect_output, row, with_tool }

// The types meet once in each round. In every second round, b takes these steps.
fn rounds(count: Int, steps: Str) -> Text {
  var text = ""
  for round in 0..count {
    text.add("{100 * round} a a{round}: set x 1; set y 1\n")
    text.add("{100 * round} b b{round}: {if round % 2 == 0 { steps } else { "set z 1" }}\n")
  }

  text
}

test "types that deadlock in five of their meetings have five collisions" with scenarios {
  expected = """
    committed                       20
    rolled back                      0
    all ended by tick              902
    mean wait in line              0.3
    mean wait for locks            0.0
    mean time from arrival to end  2.3
      median                         2
      95th percentile                4
      longest                        4
    mean blocked share, %          0.0
    postponed on arrival             0
    shed for overload                0
    shed for deadlock                5

    types that collide  per 100 meetings
    a with b                        33.3

    """

  expect_output("run db -", rounds(10, "set y 1; set x 1"), expected)
}

test "types that deadlock collide as often as types that only wait" with scenarios {
  input = rounds(1000, each("set y 1; set x 1", "set x 1; set y 1"))
  with_tool(() => {
    expect row(run_command("compare -", input: input).stdout, "a with b") == [46.9]
  })
}
