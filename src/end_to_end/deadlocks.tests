// Rule 11: who is shed for a deadlock.
import server/scenarios
import /src/main { expect_output }

// At tick 4, ann waits for bo, bo waits behind cy, and cy waits for ann.
const ring_through_queue = """
  0 t ann: read hall; work 3; set room 1
  0 t bo within 6: set room 2; work 1; read hall
  0 t cy: work 1; set hall 1
  """

test "a deadlock sheds its latest arrival, even one that holds no lock" with scenarios {
  expected = """
    0 ann arrived (t)
    0 bo arrived (t)
    0 cy arrived (t)
    0 ann admitted (0 of 0 locks blocked)
    0 bo admitted (0 of 1 locks blocked)
    0 cy admitted (0 of 2 locks blocked)
    1 cy blocked on hall
    2 bo blocked on hall
    4 ann blocked on room
    4 cy shed (deadlock)
    4 bo unblocked
    5 bo committed (read no hall)
    5 ann unblocked
    6 ann committed (read no hall)
    6 cy admitted (0 of 0 locks blocked)
    8 cy committed
    committed                         3
    rolled back                       0
    expired                           0
    all ended by tick                 8
    mean wait in line               0.7
    mean wait for locks             2.0
    mean time from arrival to end   6.3
      median                          6
      95th percentile                 8
      longest                         8
    mean blocked share, %          21.4
    postponed on arrival              0
    shed for overload                 0
    shed for deadlock                 1

    types that collide  per 100 meetings
    t with t                        36.4

    """

  expect_output("run db - --trace", ring_through_queue, expected)
}

test "neither policy loses work to a deadlock that runs through a queue" with scenarios {
  expected = """
                                   admission control  admit everyone
    committed                                      3               3
    rolled back                                    0               0
    expired                                        0               0
    all ended by tick                              8               7
    mean wait in line                            0.7             0.0
    mean wait for locks                          2.0             2.3
    mean time from arrival to end                6.3             6.0
      median                                       6               6
      95th percentile                              8               7
      longest                                      8               7
    mean blocked share, %                       21.4            21.4
    postponed on arrival                           0               0
    shed for overload                              0               0
    shed for deadlock                              1               1
    committed by tick 1                            0               0
    committed by tick 3                            0               0
    committed by tick 6                            2               2
    committed by tick 7                            2               3

    types that collide  per 100 meetings
    t with t                        36.4

    """

  expect_output("compare -", ring_through_queue, expected)
}

test "a writer in the queue isn't shed if the reader behind it arrived later" with scenarios {
  input = """
    0 t ann: read hall; work 3; set room 1
    0 t cy: work 1; set hall 1
    0 t bo: set room 2; work 1; read hall
    """

  expected = """
    0 ann arrived (t)
    0 cy arrived (t)
    0 bo arrived (t)
    0 ann admitted (0 of 0 locks blocked)
    0 cy admitted (0 of 1 locks blocked)
    0 bo admitted (0 of 1 locks blocked)
    1 cy blocked on hall
    2 bo blocked on hall
    4 ann blocked on room
    4 bo shed (deadlock)
    4 ann unblocked
    5 ann committed (read no hall)
    5 cy unblocked
    6 cy committed
    6 bo admitted (0 of 0 locks blocked)
    9 bo committed (read hall = 1)
    committed                         3
    rolled back                       0
    all ended by tick                 9
    mean wait in line               0.7
    mean wait for locks             2.0
    mean time from arrival to end   6.7
      median                          6
      95th percentile                 9
      longest                         9
    mean blocked share, %          13.3
    postponed on arrival              0
    shed for overload                 0
    shed for deadlock                 1

    types that collide  per 100 meetings
    t with t                        36.4

    """

  expect_output("run db - --trace", input, expected)
}

test "two that wait for each other collide once, and one that's only queued isn't shed"
    with scenarios {
  input = """
    0 t ann: set hall 0; work 3; set room 1
    0 t bo: set room 2; work 1; read hall
    0 t cy: work 1; set hall 1
    """

  expected = """
    0 ann arrived (t)
    0 bo arrived (t)
    0 cy arrived (t)
    0 ann admitted (0 of 0 locks blocked)
    0 bo admitted (0 of 1 locks blocked)
    0 cy admitted (0 of 2 locks blocked)
    1 cy blocked on hall
    2 bo blocked on hall
    4 ann blocked on room
    4 bo shed (deadlock)
    4 ann unblocked
    5 ann committed
    5 cy unblocked
    5 bo admitted (0 of 1 locks blocked)
    6 cy committed
    8 bo committed (read hall = 1)
    committed                         3
    rolled back                       0
    all ended by tick                 8
    mean wait in line               0.3
    mean wait for locks             2.0
    mean time from arrival to end   6.3
      median                          6
      95th percentile                 8
      longest                         8
    mean blocked share, %          13.3
    postponed on arrival              0
    shed for overload                 0
    shed for deadlock                 1

    types that collide  per 100 meetings
    t with t                        33.3

    """

  expect_output("run db - --trace", input, expected)
}
