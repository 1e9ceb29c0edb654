// The pileup command. README.md describes it.
import cli
import error
import io
import system
import server/wal
import ./engine { ClockOverflow, Engine }
import ./events { Event }
import ./forecast { Forecast }
import ./policy { Percent, Policy, admit_everyone }
import ./records { Records }
import ./report
import ./rush
import ./script { Arrival, InvalidLine, Patience }
import ./serial { after_commits, after_events, after_writes, has_serial_writes }
import ./store { Batch, Contents, NameTaken, Store }
import ./tally { Tally }

// A locking record engine that admits, postpones or sheds transactions during a rush.
data Options { command: Command }

type Command =
  | run(database: cli.File, script: cli.FileOrDash, Run)  // run a script, and save its commits
  | compare(script: cli.FileOrDash, Compare)  // compare with admitting everyone, and save nothing
  | show(database: cli.File, Show)  // print the records
  | check(script: cli.FileOrDash)  // check a script for mistakes
  | rush(Rush)  // print a script of a made-up arrival day

data Run {
  trace: Bool,  // print each event
  control: Control,
}

data Compare {
  from: cli.File?,  // start from this database's records
  control: Control,
}

data Control {
  limit: Percent = 25,  // admit nothing while blocked transactions hold over N% of the locks
  overtakes: u32 = 20,  // how many times a transaction in line may be overtaken
  within: Patience?,    // a deadline N ticks after arrival, for those that have none of their own
  soonest_first: Bool,  // try the line in order of deadline, as far as --overtakes allows
}

data Show {
  prefix: Text = "",  // only the keys that begin with this
}

data Rush {
  students: u32 = 500,     // how many students arrive
  ticks: rush.Span = 300,  // over how long a time
  seed: Int = 1,           // another seed gives another day
}

Options is cli.Cli { command as "COMMAND" }
Run is cli.Cli {}
Compare is cli.Cli { from as "--from DATABASE" }
Control is cli.Cli {}
Rush is cli.Cli {}
Show is cli.Cli { prefix as "--prefix TEXT" }

fn Control.policy(self) -> Policy {
  Policy {
    limit: @limit,
    max_overtakes: @overtakes,
    avoids_collisions: true,
    gives_up_early: true,
    soonest_first: @soonest_first,
  }
}

fn Control.with_deadlines(self, take arrivals: List<Arrival>) -> List<Arrival> {
  for edit arrival in arrivals { arrival.patience = arrival.patience else @within }
  arrivals
}

fn Control.has_deadlines(self, scripted: [Arrival]) -> Bool {
  @within is not none or scripted.any(arrival => arrival.patience is not none)
}

data UnreadableScript { message: Text }

fn read_script(file: cli.FileOrDash) -> List<Arrival> {
  contents = io.reader_or_stdin(file.path()).read_all() catch e {
    fail UnreadableScript { message: "{e}" }
  }

  script.parse(contents.utf8() else fail UnreadableScript { message: "the script isn't UTF-8" })
}

fn skip_committed(scripted: [Arrival], saved: Contents) -> List<Arrival> {
  arrivals = saved.uncommitted(scripted)
  if arrivals.size < scripted.size {
    Console.print("skipping {scripted.size - arrivals.size} already committed")
  }

  arrivals
}

fn run(folder: Path, scripted: [Arrival], options: Run) {
  // There's no other way to add to the log, or to print an event.
  claim never uses wal.BlockingLog.append except [Store.save]
  claim never uses Store.save except [publish]
  claim never uses Event.describe except [publish]

  var database = store.open(folder)
  arrivals = options.control.with_deadlines(skip_committed(scripted, database.contents))
  var machine = Engine.new(options.control.policy(), arrivals, database.contents.records)
  var totals = Tally.new()
  while machine.tick() is some(happened) {
    // The store's records and the engine's never drift apart.
    invariant every key: Text {
      database.contents.records.get(key) == machine.reported.get(key)
    }

    totals.add(machine.now, happened, machine.load(), arrivals)
    publish(edit database, happened, arrivals, options.trace)
  }

  print_tables(report.summary(totals, options.control.has_deadlines(scripted)), machine.forecast)
}

// Saves one tick's commits, and then prints its events if they're wanted.
fn publish(edit database: Store, happened: [Event], arrivals: [Arrival], is_traced: Bool) {
  proved require every key: Text {
    has_serial_writes(happened, arrivals, key, database.contents.records.get(key))
  }

  spec earlier = old database.contents.records
  spec has_commit = any event in happened { event.change is :committed(_, _) }

  // A tick that has a commit isn't printed, and the run doesn't go on, until a save has succeeded.
  claim before Console.print(_) {
    if has_commit { Store.save returned _ }
  }

  claim if succeeds and has_commit { Store.save returned _ }

  // That's its only save. It has just the names of the tick's commits, and changes each record just
  // as their steps would, so it has nothing from work that was shed, rolled back or expired.
  claim Store.save.calls.size <= 1
  claim before Store.save(_, batch) {
    every name: Text { batch.names(name) == has_commit_of(name, happened, arrivals) }
  }

  claim before Store.save(_, batch) {
    every key: Text {
      after_writes(batch.writes, key, earlier.get(key))
        == after_commits(happened, arrivals, key, earlier.get(key))
    }
  }

  claim if succeeds {
    every key: Text {
      database.contents.records.get(key) == after_events(happened, key, earlier.get(key))
    }
  }

  if happened.any(is_commit) { database.save(commits_in(happened, arrivals)) }
  if is_traced {
    for event in happened { Console.print(event.describe(arrivals)) }
  }
}

fn is_commit(event: Event) -> Bool { event.change is :committed(_, _) }

spec fn has_commit_of(name: Str, happened: [Event], arrivals: [Arrival]) -> Bool {
  any event in happened {
    event.change is :committed(_, _)
      and arrivals.get(event.ticket) is some(arrival)
      and arrival.name == name
  }
}

fn commits_in(happened: [Event], arrivals: [Arrival]) -> Batch {
  claim every name: Text {
    result.names(name) == has_commit_of(name, happened, arrivals)
  }

  claim every key: Text {
    every start: Text? {
      after_writes(result.writes, key, start) == after_events(happened, key, start)
    }
  }

  var batch = Batch {}
  for event in happened {
    :committed(writes, _) = event.change else continue
    batch.writes.extend(writes)
    batch.receipts.push(store.receipt_for(arrivals[event.ticket]))
  }

  batch
}

fn compare(scripted: [Arrival], options: Compare) {
  saved = if options.from is some(folder) { store.read(folder.path()) } else { Contents.empty() }
  arrivals = options.control.with_deadlines(skip_committed(scripted, saved))
  (controlled, learned) = rehearse(options.control.policy(), arrivals, saved.records)
  (everyone, _) = rehearse(admit_everyone, arrivals, saved.records)
  has_deadlines = options.control.has_deadlines(scripted)
  print_tables(report.comparison(controlled, everyone, has_deadlines), learned)
}

fn print_tables(measures: Str, learned: Forecast) {
  Console.print((measures + report.collisions(learned.lessons())).trim_end())
}

// Runs a script in memory.
fn rehearse(rules: Policy, arrivals: [Arrival], start: Records) -> (Tally, Forecast) {
  var machine = Engine.new(rules, arrivals, start), totals = Tally.new()
  while machine.tick() is some(happened) {
    totals.add(machine.now, happened, machine.load(), arrivals)
  }

  (totals, machine.forecast)
}

fn show(folder: Path, options: Show) {
  saved = store.read(folder).records
  for key in saved.keys().filter(key => key.starts_with(options.prefix)).sorted() {
    Console.print("{key} {saved[key]}")
  }
}

fn execute(command: Command) {
  // Only `run` writes to the disk.
  claim never uses files except [files.read, run]

  match command {
    :run(database, file, options) => run(database.path(), read_script(file), options)
    :compare(file, options) => compare(read_script(file), options)
    :show(database, options) => show(database.path(), options)
    :check(file) => Console.print(read_script(file).size.with_noun("transaction", "transactions"))
    :rush(options) => for arrival in rush.arrival_day(
      options.students, options.ticks, options.seed,
    ) {
      Console.print(arrival.line())
    }
  }
}

fn report_error(exit_code: u8, message: Str) -> u8 {
  io.report(exit_code, "pileup: {system.unquoted_line(message)}")
}

fn main() -> u8 {
  options = cli.read<Options>("pileup") catch e { return cli.report(e) }
  execute(options.command) catch failure {
    return match failure {
      UnreadableScript(e) => report_error(2, e.message)
      InvalidLine(e) => report_error(2, "line {e.line_number}: {e.problem.message}")
      NameTaken(e) => report_error(2, "{e.name} has already committed, with other steps")
      ClockOverflow(_) => report_error(2, "the clock would pass tick 2^63 - 1")
      error.Error(e) if e.cause is :missing => {
        report_error(1, "there's no database in that folder, or one of its files is missing")
      }
      error.Error(e) if e.cause is :busy => report_error(1, "another run is using the database")
      error.Error(e) => report_error(1, e.operator_message())
    }
  }

  0
}
