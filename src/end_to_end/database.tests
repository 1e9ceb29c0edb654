// Several commands on one database: in turn, as a rerun, and at the same time.
import server/scenarios { CommandResult, check_concurrent, run_command }
import /src/main { creation_notice, missing_message, row, with_tool }

test "a run's commits are there for the next command" with scenarios {
  with_tool(() => {
    expect run_command("run db two").exit_code == 0
    expect run_command("show db") == CommandResult { stdout: "beds 1\nroom/ann North Hall\n" }
    expect run_command("show db --prefix room/").stdout == "room/ann North Hall\n"
    expect run_command("run db - --trace", input: "0 t cy: read beds").stdout
      .contains("1 cy committed (read beds = 1)\n")
  })
}

test "compare starts from a database's records, and leaves them alone" with scenarios {
  with_tool(() => {
    expect run_command("run db -", input: "0 t early: add beds 1").exit_code == 0
    expect row(run_command("compare two").stdout, "rolled back") == [1.0, 1.0]
    expect row(run_command("compare two --from db").stdout, "rolled back") == [2.0, 2.0]
    expect run_command("compare digits --from db").exit_code == 0
    expect run_command("show db").stdout == "beds 1\n"
  })
}

test "compare doesn't take a missing database for an empty one" with scenarios {
  with_tool(() => {
    expect run_command("compare - --from nowhere", input: "0 id ann: work 1\n")
      == CommandResult { exit_code: 1, stderr: missing_message }
  })
}

test "a missing database and a clock that runs out are reported" with scenarios {
  with_tool(() => {
    expect run_command("show db") == CommandResult { exit_code: 1, stderr: missing_message }
    expect run_command("run two two")
      == CommandResult { exit_code: 1, stderr: "pileup: a database has to be a folder\n" }
    expect run_command("run db two").exit_code == 0
    expect run_command("run db -", input: "9223372036854775807 t late: work 1")
      == CommandResult { exit_code: 2, stderr: "pileup: the clock would pass tick 2^63 - 1\n" }
  })
}

test "running a script again doesn't repeat its commits" with scenarios {
  with_tool(() => {
    expect run_command("run db digits").exit_code == 0
    expect run_command("run db digits").stdout.starts_with("skipping 3 already committed\n")
    expect run_command("run db -", input: "0 t new: add x 5\n0 t ten: add x 5") == CommandResult {
      exit_code: 2,
      stderr: "pileup: ten has already committed, with other steps\n",
    }

    expect run_command("show db").stdout == "x 111\ny 111\n"
  })
}

test "a rerun tries rolled-back work against the later records" with scenarios {
  input = """
    0 fees pay: set paid/ann yes; require cash/ann >= 10; add cash/ann -10; delete cash/hold
    5 fees fund: add cash/ann 10; set cash/hold 1
    """

  first_output = """
    0 pay arrived (fees)
    0 pay admitted (0 of 0 locks blocked)
    1 pay rolled back (require cash/ann >= 10: the requirement isn't met)
    5 fund arrived (fees)
    5 fund admitted (0 of 0 locks blocked)
    7 fund committed
    committed                        1
    rolled back                      1
    all ended by tick                7
    mean wait in line              0.0
    mean wait for locks            0.0
    mean time from arrival to end  1.5
      median                         1
      95th percentile                2
      longest                        2
    mean blocked share, %          0.0
    postponed on arrival             0
    shed for overload                0
    shed for deadlock                0

    """

  second_output = """
    skipping 1 already committed
    0 pay arrived (fees)
    0 pay admitted (0 of 0 locks blocked)
    4 pay committed
    committed                        1
    rolled back                      0
    all ended by tick                4
    mean wait in line              0.0
    mean wait for locks            0.0
    mean time from arrival to end  4.0
      median                         4
      95th percentile                4
      longest                        4
    mean blocked share, %          0.0
    postponed on arrival             0
    shed for overload                0
    shed for deadlock                0

    """

  with_tool(() => {
    expect run_command("run db - --trace", input: input)
      == CommandResult { stdout: first_output, stderr: creation_notice }
    expect run_command("run db - --trace", input: input) == CommandResult { stdout: second_output }

    // The second line is refused, so the first doesn't run either.
    changed = "0 fees gift: add cash/bo 5\n1 fees fund: add cash/ann 99\n"
    expect run_command("run db -", input: changed) == CommandResult {
      exit_code: 2,
      stderr: "pileup: fund has already committed, with other steps\n",
    }

    expect run_command("show db --prefix cash/") == CommandResult { stdout: "cash/ann 0\n" }
  })
}

test "two runs at once act as if one ran after the other" with scenarios {
  with_tool(() => {
    expect run_command("run db two").exit_code == 0
    check_concurrent("run db digits", "run db digits", reads: ["show db"], busy: ["another run"])
  })
}

test "a command that only reads works at any moment of a run" with scenarios {
  set_time_limit(120s)
  reader = each("show db --prefix beds", "compare two --from db")

  // The run creates the database, makes a commit, or writes enough for a checkpoint too. Each is
  // one change to what a reader sees, so the reader has to come before it or after it.
  (is_new, value_size) = each((true, 1), (false, 1), (false, 4 << 20))
  input = "0 t writer: set filler {"x".repeat(value_size)}"
    + if is_new { "" } else { "; add beds -1" }
  with_tool(() => {
    if not is_new {
      expect run_command("run db -", input: "0 t early: add beds 1").exit_code == 0
    }

    check_concurrent(reader, "run db -", reads: ["show db --prefix beds"], second_input: input)
    check_concurrent("run db -", reader, reads: ["show db --prefix beds"], first_input: input)
  })
}
