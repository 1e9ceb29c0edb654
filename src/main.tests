// What the tests in end_to_end/ share. They run the real main on a simulated machine.
import server/scenarios { CommandResult, run_command }

const two_students = """
  0 housing ann: add beds 1; require beds <= 1; set room/ann North Hall
  0 housing bo: add beds 1; require beds <= 1; set room/bo North Hall
  """

// Each of these adds its own digit to two records, and the first two deadlock.
const three_digits = """
  0 t one: add x 1; add y 1
  0 t ten: add y 10; add x 10
  9 t hundred: add x 100; add y 100
  """

pub const creation_notice = "journal: commits wasn't in db, so a new empty one was created there\n"

pub const missing_message =
  "pileup: there's no database in that folder, or one of its files is missing\n"

// Plays the scene on a new machine, which has those scripts in the files `two` and `digits`.
pub fn with_tool(scene: fn()) {
  files = [("two", two_students), ("digits", three_digits)]
  scenarios.run(main, autostart: false, files: files.map(z => (z.0, z.1.bytes)), scene)
}

// Runs one command on a new machine, and expects it to succeed with just this output.
pub fn expect_output(command: Str, input: Str, stdout: Str) {
  stderr = if command.starts_with("run") { creation_notice } else { "" }
  with_tool(() => {
    expect run_command(command, input: input) == CommandResult { stdout, stderr }
  })
}

// The names in a trace's lines for one kind of event, in order.
pub fn names_that(verb: Str, trace: Str) -> List<Text> {
  var names = List<Text>()
  for line in trace.lines() {
    [time, name, event, ..] = line.words().list() else continue
    if time.to_int() is not none and event == verb { names.push(name) }
  }

  names
}

// The numbers in a table's row.
pub fn row(output: Str, label: Str) -> List<F64> {
  line = output.lines().first_where(line => line.starts_with(label)) else panic("no row {label}")
  line.trim_prefix(label).words().filter_map(word => word.to_float())
}
