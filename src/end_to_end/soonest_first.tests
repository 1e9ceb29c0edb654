// Rule 10: the order of admission, without and with `--soonest-first`.
import server/scenarios { CommandResult, run_command }
import /src/main { creation_notice, expect_output, with_tool }

const hurried_second = """
  0 housing ann: add hall/elm 1; work 6; set room/ann Elm 12
  0 housing bo within 4: add hall/elm 1; set room/bo Elm 14
  """

test "by default, a deadline doesn't change who is admitted first" with scenarios {
  expected = """
    0 ann arrived (housing)
    0 bo arrived (housing)
    0 ann admitted (0 of 0 locks blocked)
    0 bo admitted (0 of 1 locks blocked)
    0 bo blocked on hall/elm
    4 bo expired (blocked)
    8 ann committed
    committed                        1
    rolled back                      0
    expired                          1
      housing                        1
    all ended by tick                8
    mean wait in line              0.0
    mean wait for locks            2.0
    mean time from arrival to end  6.0
      median                         4
      95th percentile                8
      longest                        8
    mean blocked share, %          0.0
    postponed on arrival             0
    shed for overload                0
    shed for deadlock                0

    types that collide    per 100 meetings
    housing with housing              22.2

    """

  expect_output("run db - --trace", hurried_second, expected)
}

test "--soonest-first admits a deadline before an earlier arrival that has none" with scenarios {
  expected = """
    0 ann arrived (housing)
    0 bo arrived (housing)
    0 bo admitted (0 of 0 locks blocked)
    0 ann admitted (0 of 1 locks blocked)
    0 ann blocked on hall/elm
    2 bo committed
    2 ann unblocked
    10 ann committed
    committed                        2
    rolled back                      0
    expired                          0
    all ended by tick               10
    mean wait in line              0.0
    mean wait for locks            1.0
    mean time from arrival to end  6.0
      median                         2
      95th percentile               10
      longest                       10
    mean blocked share, %          0.0
    postponed on arrival             0
    shed for overload                0
    shed for deadlock                0

    types that collide    per 100 meetings
    housing with housing              22.2

    """

  with_tool(() => {
    expect run_command("run db - --trace --soonest-first", input: hurried_second)
      == CommandResult { stdout: expected, stderr: creation_notice }
    expect run_command("show db")
      == CommandResult { stdout: "hall/elm 2\nroom/ann Elm 12\nroom/bo Elm 14\n" }
  })
}

test "--soonest-first counts --within, and breaks ties by arrival" with scenarios {
  input = """
    0 id ann within 9: set card/ann 1
    0 id bo: set card/bo 2
    0 id cy within 5: set card/cy 3
    0 id di within 2: set card/di 4
    0 id ed within 1: work 2
    """

  expected = """
    0 ann arrived (id)
    0 bo arrived (id)
    0 cy arrived (id)
    0 di arrived (id)
    0 ed arrived (id)
    0 ed expired (in line)
    0 di admitted (0 of 0 locks blocked)
    0 bo admitted (0 of 1 locks blocked)
    0 cy admitted (0 of 2 locks blocked)
    0 ann admitted (0 of 3 locks blocked)
    1 ann committed
    1 bo committed
    1 cy committed
    1 di committed
    committed                        4
    rolled back                      0
    expired                          1
      id                             1
    all ended by tick                1
    mean wait in line              0.0
    mean wait for locks            0.0
    mean time from arrival to end  0.8
      median                         1
      95th percentile                1
      longest                        1
    mean blocked share, %          0.0
    postponed on arrival             0
    shed for overload                0
    shed for deadlock                0

    """

  expect_output("run db - --trace --soonest-first --within 5", input, expected)
}

test "--soonest-first goes by the deadline's tick, and not by its `within`" with scenarios {
  input = """
    0 housing ann: add hall/elm 1; work 7
    0 housing bo: set room/bo Elm 14; add hall/elm 1
    2 id cy: set card/cy 1
    2 id di within 12: set card/di 2
    6 id ed within 9: set card/ed 3
    7 id flo within 3: set card/flo 4
    """

  expected = """
    0 ann arrived (housing)
    0 bo arrived (housing)
    0 ann admitted (0 of 0 locks blocked)
    0 bo admitted (0 of 1 locks blocked)
    1 bo blocked on hall/elm
    2 cy arrived (id)
    2 di arrived (id)
    2 cy postponed (the blocked share is over its limit)
    2 di postponed (the blocked share is over its limit)
    6 ed arrived (id)
    6 ed postponed (the blocked share is over its limit)
    7 flo arrived (id)
    7 flo postponed (the blocked share is over its limit)
    8 ann committed
    8 bo unblocked
    8 flo admitted (0 of 2 locks blocked)
    8 di admitted (0 of 3 locks blocked)
    8 ed admitted (0 of 4 locks blocked)
    8 cy admitted (0 of 5 locks blocked)
    9 bo committed
    9 cy committed
    9 di committed
    9 ed committed
    9 flo committed
    committed                         6
    rolled back                       0
    expired                           0
    all ended by tick                 9
    mean wait in line               2.5
    mean wait for locks             1.2
    mean time from arrival to end   6.0
      median                          7
      95th percentile                 9
      longest                         9
    mean blocked share, %          31.8
    postponed on arrival              4
    shed for overload                 0
    shed for deadlock                 0

    types that collide    per 100 meetings
    housing with housing              22.2

    """

  expect_output("run db - --trace --soonest-first", input, expected)
}

test "--soonest-first tells the clock's last tick from no deadline" with scenarios {
  input = """
    1 id ann: set card/ann 1
    1 id bo within 9223372036854775807: set card/bo 2
    1 id cy within 9223372036854775806: set card/cy 3
    """

  expected = """
    1 ann arrived (id)
    1 bo arrived (id)
    1 cy arrived (id)
    1 cy admitted (0 of 0 locks blocked)
    1 ann admitted (0 of 1 locks blocked)
    1 bo admitted (0 of 2 locks blocked)
    2 ann committed
    2 bo committed
    2 cy committed
    committed                        3
    rolled back                      0
    expired                          0
    all ended by tick                2
    mean wait in line              0.0
    mean wait for locks            0.0
    mean time from arrival to end  1.0
      median                         1
      95th percentile                1
      longest                        1
    mean blocked share, %          0.0
    postponed on arrival             0
    shed for overload                0
    shed for deadlock                0

    """

  expect_output("run db - --trace --soonest-first", input, expected)
}

test "--soonest-first passes nobody more often than --overtakes allows" with scenarios {
  input = """
    0 id ann: work 1
    0 id bo within 9: work 1
    0 id cy within 8: work 1
    0 id di within 7: work 1
    """

  expected = """
    0 ann arrived (id)
    0 bo arrived (id)
    0 cy arrived (id)
    0 di arrived (id)
    0 di admitted (0 of 0 locks blocked)
    0 ann admitted (0 of 0 locks blocked)
    0 bo admitted (0 of 0 locks blocked)
    0 cy admitted (0 of 0 locks blocked)
    1 ann committed
    1 bo committed
    1 cy committed
    1 di committed
    committed                        4
    rolled back                      0
    expired                          0
    all ended by tick                1
    mean wait in line              0.0
    mean wait for locks            0.0
    mean time from arrival to end  1.0
      median                         1
      95th percentile                1
      longest                        1
    mean blocked share, %            -
    postponed on arrival             0
    shed for overload                0
    shed for deadlock                0

    """

  expect_output("run db - --trace --soonest-first --overtakes 1", input, expected)
}

test "--soonest-first doesn't affect admitting everyone" with scenarios {
  expected = """
                                   admission control  admit everyone
    committed                                      2               1
    rolled back                                    0               0
    expired                                        0               1
      housing                                      0               1
    all ended by tick                             10               8
    mean wait in line                            0.0             0.0
    mean wait for locks                          1.0             2.0
    mean time from arrival to end                6.0             6.0
      median                                       2               4
      95th percentile                             10               8
      longest                                     10               8
    mean blocked share, %                        0.0             0.0
    postponed on arrival                           0               0
    shed for overload                              0               0
    shed for deadlock                              0               0
    committed by tick 2                            1               0
    committed by tick 4                            1               0
    committed by tick 6                            1               0
    committed by tick 8                            1               1

    types that collide    per 100 meetings
    housing with housing              22.2

    """

  expect_output("compare - --soonest-first", hurried_second, expected)
}

test "--help describes --soonest-first" with scenarios {
  command = each("run", "compare")
  with_tool(() => {
    expect run_command("{command} --help").stdout
      .contains("--soonest-first  try the line in order of deadline")
  })
}
