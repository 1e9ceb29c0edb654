// The pileup command. README.md describes it.
import cli
import io
import system
import ./script { Arrival }

// A locking record engine that admits, postpones or sheds transactions during a rush.
data Options { command: Command }

type Command =
  | check(script: cli.FileOrDash)  // check a script for mistakes

Options is cli.Cli { command as "COMMAND" }

// The ways that a command can fail. Each one holds the message for the user.
type Failure = bad_input(Text)

fn read_script(file: cli.FileOrDash) -> List<Arrival> {
  contents = io.reader_or_stdin(file.path()).read_all() catch e { fail Failure.bad_input("{e}") }
  text = contents.utf8() else fail Failure.bad_input("the script isn't UTF-8")
  script.parse(text) catch e {
    fail Failure.bad_input("line {e.line_number}: {e.problem.message}")
  }
}

fn execute(command: Command) {
  match command {
    :check(file) => Console.print(read_script(file).size.with_noun("transaction", "transactions"))
  }
}

fn report_error(exit_code: u8, message: Str) -> u8 {
  io.report(exit_code, "pileup: {system.unquoted_line(message)}")
}

fn main() -> u8 {
  options = cli.read<Options>("pileup") catch e { return cli.report(e) }
  execute(options.command) catch failure {
    return match failure {
      :bad_input(message) => report_error(2, message)
    }
  }

  0
}
