// Rules 7 to 9: setting deadlines, expiring, and how the summary counts that.
import server/scenarios { CommandResult, run_command }
import /src/main { creation_notice, expect_output, missing_message, row, with_tool }

// The rows from "committed" to just before "all ended by tick", with single spaces.
fn endings(output: Str) -> List<Text> {
  rows = output.cut_text("all ended").0.lines().map(line => line.words().list().join(" "))
  rows[(rows.find_where(line => line.starts_with("committed")) else panic("no summary"))..]
}

test "--within covers just the lines that have no `within` of their own" with scenarios {
  input = """
    1 shorter a within 2: work 3
    1 longer b within 9: work 9
    1 endless c within 9223372036854775807: work 9
    1 quick d: work 5
    1 slow e: work 6
    """

  with_tool(() => {
    expect endings(run_command("compare - --within 5", input: input).stdout)
      == ["committed 3 3", "rolled back 0 0", "expired 2 2", "shorter 1 1", "slow 1 1"]
    expect endings(run_command("run db - --within 5", input: input).stdout)
      == ["committed 3", "rolled back 0", "expired 2", "shorter 1", "slow 1"]
  })
}

test "a deadline that's out of range is refused before anything runs" with scenarios {
  command = each("run db", "compare")
  with_tool(() => {
    for number in ["0", "-1", "1.5", "1e3", "0x10", "1_0", "soon", "9223372036854775808"] {
      result = run_command("{command} two --within {number}")
      expect result.exit_code == 2 and result.stdout == "" and result.stderr.contains("--within")
      expect run_command("{command} -", input: "0 t a: work 1\n0 t b within {number}: work 1")
        == CommandResult {
          exit_code: 2,
          stderr: "pileup: line 2: within takes a whole number from 1 to 2^63 - 1\n",
        }
    }

    expect run_command("show db").stderr == missing_message
  })
}

test "expired work leaves nothing, and is tried again by the next run" with scenarios {
  first = """
    0 housing ann within 5: set room/ann Elm 12; add hall/elm 1; work 3
    0 housing bo within 7: set room/bo Elm 14; add hall/elm 1; work 3
    2 id card-bo: read room/bo; read hall/elm
    """

  first_output = """
    0 ann arrived (housing)
    0 bo arrived (housing)
    0 ann admitted (0 of 0 locks blocked)
    0 bo admitted (0 of 1 locks blocked)
    1 bo blocked on hall/elm
    2 card-bo arrived (id)
    2 card-bo postponed (the blocked share is over its limit)
    5 ann committed
    5 bo unblocked
    5 card-bo admitted (0 of 2 locks blocked)
    5 card-bo blocked on room/bo
    7 bo expired (running)
    7 card-bo unblocked
    9 card-bo committed (read no room/bo; hall/elm = 1)
    committed                         2
    rolled back                       0
    expired                           1
      housing                         1
    all ended by tick                 9
    mean wait in line               1.0
    mean wait for locks             2.0
    mean time from arrival to end   6.3
      median                          7
      95th percentile                 7
      longest                         7
    mean blocked share, %          19.0
    postponed on arrival              1
    shed for overload                 0
    shed for deadlock                 0

    types that collide    per 100 meetings
    housing with housing              22.2
    housing with id                   22.2

    """

  second = """
    0 housing ann within 1: set room/ann Elm 12; add hall/elm 1; work 3
    0 housing bo within 7: set room/bo Elm 14; add hall/elm 1; work 3
    2 id card-bo: read room/bo; read hall/elm
    9 id count: read hall/elm
    """

  second_output = """
    skipping 2 already committed
    0 bo arrived (housing)
    0 bo admitted (0 of 0 locks blocked)
    5 bo committed
    9 count arrived (id)
    9 count admitted (0 of 0 locks blocked)
    10 count committed (read hall/elm = 2)
    committed                        2
    rolled back                      0
    expired                          0
    all ended by tick               10
    mean wait in line              0.0
    mean wait for locks            0.0
    mean time from arrival to end  3.0
      median                         1
      95th percentile                5
      longest                        5
    mean blocked share, %          0.0
    postponed on arrival             0
    shed for overload                0
    shed for deadlock                0

    """

  with_tool(() => {
    expect run_command("run db - --trace", input: first)
      == CommandResult { stdout: first_output, stderr: creation_notice }
    expect run_command("show db") == CommandResult { stdout: "hall/elm 1\nroom/ann Elm 12\n" }
    expect run_command("run db - --trace", input: second) == CommandResult { stdout: second_output }
  })
}

test "work in line expires as soon as it can't finish, even on arrival" with scenarios {
  input = """
    0 housing ann within 30: add hall/elm 1; work 19
    0 housing bo within 10: set room/bo Elm 14; add hall/elm 1
    2 id cy: set card/cy 3; work 2
    3 id di within 8: set card/di 4
    4 advising ed: work 7
    """

  expected = """
    0 ann arrived (housing)
    0 bo arrived (housing)
    0 ann admitted (0 of 0 locks blocked)
    0 bo admitted (0 of 1 locks blocked)
    1 bo blocked on hall/elm
    2 cy arrived (id)
    2 cy postponed (the blocked share is over its limit)
    3 di arrived (id)
    3 di postponed (the blocked share is over its limit)
    4 ed arrived (advising)
    4 ed expired (in line)
    6 cy expired (in line)
    10 bo expired (blocked)
    10 di admitted (0 of 1 locks blocked)
    11 di committed
    20 ann committed
    committed                         2
    rolled back                       0
    expired                           3
      advising                        1
      housing                         1
      id                              1
    all ended by tick                20
    mean wait in line               2.2
    mean wait for locks             1.8
    mean time from arrival to end   8.4
      median                          8
      95th percentile                20
      longest                        20
    mean blocked share, %          29.0
    postponed on arrival              2
    shed for overload                 0
    shed for deadlock                 0

    types that collide    per 100 meetings
    housing with housing              22.2

    """

  expect_output("run db - --trace --within 6", input, expected)
}

test "a waiter that expires with the holder never gets the lock" with scenarios {
  input = """
    0 housing ann: add hall/elm 1; work 9
    0 housing bo within 6: add hall/oak 1; add hall/elm 1
    2 housing cy within 4: add hall/oak 1
    3 housing di within 4: read hall/oak
    """

  expected = """
    0 ann arrived (housing)
    0 bo arrived (housing)
    0 ann admitted (0 of 0 locks blocked)
    0 bo admitted (0 of 1 locks blocked)
    1 bo blocked on hall/elm
    2 cy arrived (housing)
    2 cy admitted (1 of 2 locks blocked)
    2 cy blocked on hall/oak
    3 di arrived (housing)
    3 di admitted (1 of 2 locks blocked)
    3 di blocked on hall/oak
    6 bo expired (blocked)
    6 cy expired (blocked)
    6 di unblocked
    7 di committed (read no hall/oak)
    10 ann committed
    committed                         2
    rolled back                       0
    expired                           2
      housing                         2
    all ended by tick                10
    mean wait in line               0.0
    mean wait for locks             3.0
    mean time from arrival to end   6.0
      median                          4
      95th percentile                10
      longest                        10
    mean blocked share, %          29.4
    postponed on arrival              0
    shed for overload                 0
    shed for deadlock                 0

    types that collide    per 100 meetings
    housing with housing              35.7

    """

  expect_output("run db - --trace --limit 100", input, expected)
}

test "shed work that expires no longer holds the line back" with scenarios {
  input = """
    0 advising ann: add course/1 1; add course/2 1; work 10
    0 advising bo within 8: add course/2 1; add course/1 1
    2 id cy: set card/cy 3
    """

  expected = """
    0 ann arrived (advising)
    0 bo arrived (advising)
    0 ann admitted (0 of 0 locks blocked)
    0 bo admitted (0 of 1 locks blocked)
    1 ann blocked on course/2
    1 bo blocked on course/1
    1 bo shed (deadlock)
    1 ann unblocked
    2 cy arrived (id)
    2 cy postponed (earlier arrivals go first)
    7 bo expired (in line)
    7 cy admitted (0 of 2 locks blocked)
    8 cy committed
    12 ann committed
    committed                        2
    rolled back                      0
    expired                          1
      advising                       1
    all ended by tick               12
    mean wait in line              3.7
    mean wait for locks            0.0
    mean time from arrival to end  8.3
      median                         7
      95th percentile               12
      longest                       12
    mean blocked share, %          0.0
    postponed on arrival             1
    shed for overload                0
    shed for deadlock                1

    types that collide      per 100 meetings
    advising with advising              22.2

    """

  expect_output("run db - --trace --overtakes 0", input, expected)
}

test "any `within` adds the expired row, even one that has no effect" with scenarios {
  with_tool(() => {
    expect run_command("run db -", input: "0 t done: work 1").exit_code == 0
    for (command, input) in [
      ("run db - --within 9223372036854775807", ""),
      ("run db -", "0 t done within 1: work 1"),
      ("compare - --from db", "0 t done within 1: work 1"),
      ("run db -", "1 t endless within 9223372036854775807: work 1"),
    ] {
      expect row(run_command(command, input: input).stdout, "expired")[0] == 0.0
    }
  })
}

test "the types that expired are sorted by their bytes, as keys are" with scenarios {
  input = ["é", "b", "a9", "a10", "Z"].map(kind => "0 {kind} {kind}: work 2\n").join("")
  with_tool(() => {
    expect endings(run_command("run db - --within 1", input: input).stdout)[2..]
      == ["expired 5", "Z 1", "a10 1", "a9 1", "b 1", "é 1"]
  })
}

test "compare has a row for each type that expired in either column" with scenarios {
  input = """
    0 advising ann: add course/1 1; work 3; add course/2 1
    0 advising bo: add course/2 1; work 3; add course/1 1
    5 id cy within 2: read course/2; work 1
    """

  expected = """
                                   admission control  admit everyone
    committed                                      2               1
    rolled back                                    0               0
    expired                                        1               2
      advising                                     1               1
      id                                           0               1
    all ended by tick                              7               8
    mean wait in line                            0.0             0.0
    mean wait for locks                          0.0             1.0
    mean time from arrival to end                3.7             5.0
      median                                       4               5
      95th percentile                              5               8
      longest                                      5               8
    mean blocked share, %                        0.0             0.0
    postponed on arrival                           0               0
    shed for overload                              0               0
    shed for deadlock                              1               1
    committed by tick 1                            0               0
    committed by tick 3                            0               0
    committed by tick 6                            1               1
    committed by tick 7                            2               1

    types that collide      per 100 meetings
    advising with advising              22.2

    """

  expect_output("compare - --within 8", input, expected)
}
