import system { FakeDisk }
import ./script

with Fs, Disk, FileInfo, FileControl = FakeDisk.new()

fn batch_for(arrival: Arrival, key: Str, value: Text?) -> Batch {
  Batch { writes: [Entry { key, value }], receipts: [receipt_for(arrival)] }
}

test "records and receipts are read back, with or without checkpoints" {
  arrivals = script.parse("0 t a: set x 1\n0 t b: set y 2\n0 t c: delete x\n0 t d: work 1")
  var store = open("db")
  store.log.set_checkpoint_size(each(1, 1 << 20))
  store.save(batch_for(arrivals[0], "x", "1"))
  store.save(batch_for(arrivals[1], "y", "2"))
  store.save(batch_for(arrivals[2], "x", none))

  contents = read("db")
  expect contents.records == Map.of_pairs([("y", "2")])
  expect contents.uncommitted(arrivals) == [arrivals[3]]
}

test "a committed name can't be used for other steps" {
  var contents = Contents.empty()
  contents.apply(batch_for(script.parse("0 t a: set x 1")[0], "x", "1"))
  expect contents.uncommitted(script.parse("9 u a:  set  x 1")) == []
  expect contents.uncommitted(script.parse("0 t a: set x 2")) fails NameTaken { name: "a" }
}
