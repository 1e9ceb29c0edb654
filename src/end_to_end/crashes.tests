// Rule 4: what the files hold after a crash, a failing disk or damage.
import server/scenarios {
  CommandResult, power_loss, read_file_bytes, remove_file, run_command, write_file,
}
import /src/main { missing_message, names_that, with_tool }
import /src/model { hurried_rush, random_rush, run_alone }
import /src/policy { Percent }
import /src/records { Records }

fn listing(records: Records) -> Text {
  records.keys().sorted().map(key => "{key} {records[key]}\n").join("")
}

// The second run starts from the files, and has to try again just those that didn't commit.
test "after any rush, the files hold the commits' writes and names, and nothing else" (
  seed: Int,
  limit: Percent,
) with scenarios {
  arrivals = if each(false, true) { hurried_rush(seed) } else { random_rush(seed) }
  input = arrivals.map(arrival => arrival.line()).join("\n")
  steps = Map.of(arrivals, arrival => (arrival.name, arrival.steps))
  with_tool(() => {
    var expected: Records = Map(), uncommitted = steps.keys()
    for _ in 0..2 {
      result = run_command("run db - --trace --limit {limit}", input: input)
      expect result.exit_code == 0 and names_that("arrived", result.stdout) == uncommitted
      for name in names_that("committed", result.stdout) {
        expect run_alone(steps[name], edit expected) is not none
        uncommitted.retain(other => other != name)
      }

      power_loss()
      expect run_command("show db") == CommandResult { stdout: listing(expected) }
    }
  })
}

test "whatever fails, reported commits last, and none is saved in part or twice" with scenarios {
  with_tool(() => {
    expect run_command("run db -", input: "0 t start: set x 0; set y 0").exit_code == 0
    var first = CommandResult {}
    simulate(() => { first = run_command("run db digits --trace") })
    power_loss()

    shown = run_command("show db").stdout
    ["x", x, "y", y] = shown.words().list() else panic("both records were saved: {shown}")
    expect x == y and ["0", "1", "11", "111"].has(x)
    expect x.count("1") >= first.stdout.count(" committed\n")
    if first.exit_code == 0 { expect x == "111" }

    expect run_command("run db digits").exit_code == 0
    power_loss()
    expect run_command("show db").stdout == "x 111\ny 111\n"
  })
}

// At tick 3, ann, bo and cy commit, while di rolls back and flo is shed, both with writes in hand.
const busy_tick = """
  0 t ann: add a 1; add a2 1; delete old
  0 t bo: add b 1; add b2 1; work 1
  0 t cy: read none; work 2
  0 t di: add d 1; work 2; require d <= 0
  0 t ed: add e 1; work 2; add f 1
  0 t flo: add f 10; work 2; add e 10
  """

test "whatever fails, the commits of one tick are saved together or not at all" with scenarios {
  // After each tick that has a commit: the records, and who has yet to commit.
  stages: List<(Text, Text)> = [
    ("old 1\n", "ann bo cy di ed flo"),
    ("a 1\na2 1\nb 1\nb2 1\n", "di ed flo"),
    ("a 1\na2 1\nb 1\nb2 1\ne 1\nf 1\n", "di flo"),
    ("a 1\na2 1\nb 1\nb2 1\ne 11\nf 11\n", "di"),
  ]

  with_tool(() => {
    expect run_command("run db -", input: "0 t start: set old 1").exit_code == 0
    var first = CommandResult {}
    simulate(() => { first = run_command("run db - --trace", input: busy_tick) })
    is_power_cut = each(false, true)
    if is_power_cut { power_loss() }

    shown = run_command("show db").stdout
    second = run_command("run db - --trace", input: busy_tick)
    retried = names_that("arrived", second.stdout)
    seen = stages.find_where(stage => stage.0 == shown) else panic("part of a tick: {shown}")
    kept = stages.find_where(stage => stage.1 == retried.join(" ")) else panic("left: {retried}")
    expect second.exit_code == 0
    expect not names_that("committed", first.stdout).any(name => retried.has(name))

    // `show` can see a save that was never synced or reported, and the power may fail after that.
    expect seen == kept or (seen == kept + 1 and not is_power_cut)
    if first.exit_code == 0 {
      expect retried == ["di"]
      for event in ["ann committed", "bo committed", "cy committed", "di rolled", "flo shed"] {
        expect first.stdout.contains("\n3 {event}")
      }
    }

    power_loss()
    expect run_command("show db").stdout == stages[3].0
  })
}

test "damage before the last commit is reported, and the files are left as they are"
    with scenarios {
  with_tool(() => {
    input = "0 t a: set k precious\n5 t b: set j 1\n9 t c: set j 2"
    expect run_command("run db -", input: input).exit_code == 0
    var log = read_file_bytes("db/commits.0") else panic("a new database starts in this file")
    log[log.find_bytes("precious") else panic("the value is saved as it is")] = 'P'
    write_file("db/commits.0", log)

    for command in ["show db", "run db two"] {
      result = run_command(command)
      expect result.exit_code == 1 and result.stdout == "" and result.stderr.contains("damaged")
    }

    expect read_file_bytes("db/commits.0") == log
  })
}

test "a database that has lost a file isn't just said not to exist" with scenarios {
  with_tool(() => {
    expect run_command("run db two").exit_code == 0
    remove_file(each("db/commits.0", "db/commits.1"))
    for command in ["show db", "compare two --from db"] {
      expect run_command(command) == CommandResult { exit_code: 1, stderr: missing_message }
    }
  })
}
