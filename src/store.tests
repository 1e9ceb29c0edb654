import system { FakeDisk }
import server/scenarios { CommandResult, main_host, power_loss, read_file_bytes, run_command }
import ./script

fn batch_for(arrival: Arrival, key: Str, value: Text?) -> Batch {
  Batch { writes: [Entry { key, value }], receipts: [receipt_for(arrival)] }
}

test "records and receipts are read back, with or without checkpoints"
    with Fs, Disk, FileInfo, FileControl = FakeDisk.new() {
  arrivals = script.parse("0 t a: set x 1\n0 t b: set y 2\n0 t c: delete x\n0 t d: work 1")
  var store = open("db")
  store.log.set_checkpoint_size(each(1, 1 << 20))
  store.save(batch_for(arrivals[0], "x", "1"))
  store.save(batch_for(arrivals[1], "y", "2"))
  store.save(batch_for(arrivals[2], "x", none))

  contents = read("db")
  expect contents.records == Map.of_pairs([("y", "2")])
  expect contents.uncommitted(arrivals) == [arrivals[3]]
}

test "a committed name can't be used for other steps" {
  var contents = Contents.empty()
  contents.apply(batch_for(script.parse("0 t a: set x 1")[0], "x", "1"))
  expect contents.uncommitted(script.parse("9 u a:  set  x 1")) == []
  expect contents.uncommitted(script.parse("0 t a within 3: set x 1")) == []
  expect contents.uncommitted(script.parse("0 t a: set x 2")) fails NameTaken { name: "a" }
}

// Databases already hold fingerprints that were made this way, so the number must never change.
test "the fingerprint of every kind of step stays as it was saved" {
  steps = "read a; set b North  Hall; add c -2; delete d; require e >= 0; require f <= 9; work 4"
  expect receipt_for(script.parse("0 t a: {steps}")[0]).fingerprint == 5656659463561509309
}

// Each batch overwrites a record, adds one and deletes one, and has two commits. It's larger than
// all those before it, which makes a checkpoint due.
fn numbered_batch(number: Int) -> Batch {
  Batch {
    writes: [
      Entry { key: "latest", value: "{number}" },
      Entry { key: "item{number}", value: "x".repeat(100 << (2 * number)) },
      Entry { key: "item{number - 1}", value: none },
    ],
    receipts: ["a", "b"].map(name => Receipt { name: "{name}{number}", fingerprint: u64(number) }),
  }
}

// A command that saves the batches up to its argument, with a checkpoint after each. The real one
// would have to write 4 MiB to reach its first.
fn save_with_checkpoints() -> u8 {
  last = Env.args()[0].to_int() else panic("the argument is a number")
  var store = open("db") catch _ { return 1 }
  store.log.set_checkpoint_size(1)
  for number in store.contents.fingerprints.size / 2..=last {
    store.save(numbered_batch(number)) catch _ { return 1 }
    io.write_stdout("saved {number}\n") catch _ { return 1 }
  }

  0
}

// Checks that the files hold whole batches with none missing, and returns the last one's number.
fn last_saved() -> Int {
  contents = main_host().run_function(() => read("db") catch e { panic("unreadable: {e}") })
  last = contents.records["latest"].to_int() else panic("each batch saves its number")
  item = "x".repeat(100 << (2 * last))
  expect contents.records == Map.of_pairs([("latest", "{last}"), ("item{last}", item)])
  expect contents.fingerprints.size == 2 * (last + 1)
  for number in 0..=last {
    for name in ["a", "b"] {
      expect contents.fingerprints.get("{name}{number}") == u64(number)
    }
  }

  last
}

// This also shows that the faults of the next test land in checkpoints.
test "each checkpoint takes the deleted record out of the log" with scenarios {
  scenarios.run(save_with_checkpoints, autostart: false, () => {
    for number in 0..=2 {
      expect run_command("{number}").exit_code == 0 and last_saved() == number
      for file in ["db/commits.0", "db/commits.1"] {
        expect read_file_bytes(file) is some(log) and not log.contains("item{number - 1}")
      }
    }
  })
}

test "whatever fails in a checkpoint, no record or receipt is lost or brought back" with scenarios {
  scenarios.run(save_with_checkpoints, autostart: false, () => {
    expect run_command("0").exit_code == 0
    var first = CommandResult {}
    simulate(() => { first = run_command("2") })
    if each(false, true) {
      power_loss()
      expect last_saved() >= first.stdout.count("saved")
    }

    expect run_command("3").exit_code == 0
    power_loss()
    expect last_saved() == 3
  })
}
