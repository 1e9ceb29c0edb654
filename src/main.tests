// These tests run the real main on a simulated machine.
import server/scenarios { CommandResult, run_command }

const two_students = """
  0 housing ann: add beds 1; require beds <= 1; set room/ann North Hall
  0 housing bo: add beds 1; require beds <= 1; set room/bo North Hall
  """

fn with_tool(scene: fn()) {
  scenarios.run(main, autostart: false, files: [("two", two_students)], scene)
}

test "check counts the transactions, or names the first mistake" with scenarios {
  with_tool(() => {
    expect run_command("check two") == CommandResult { stdout: "2 transactions\n" }
    expect run_command("check -", input: "\n0 t a: work 0")
      == CommandResult { exit_code: 2, stderr: "pileup: line 2: work takes at least 1 tick\n" }
    expect run_command("check -", input: [255])
      == CommandResult { exit_code: 2, stderr: "pileup: the script isn't UTF-8\n" }
    expect run_command("check x")
      == CommandResult { exit_code: 2, stderr: "pileup: \"x\": no such file or folder\n" }
  })
}
