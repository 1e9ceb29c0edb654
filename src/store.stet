// A database on disk: a folder with a write-ahead log of commits, which checkpoints keep short.
import backoff
import bytes { Bytes }
import error
import io
import xxh
import server/wal
import ./records { Entry, Records }
import ./script { Arrival }
import ./serial { after_writes }

const log_name = "commits"

// Shows that a transaction has committed. The fingerprint tells it from another of the same name.
pub data Receipt { name: Text, fingerprint: u64 }

pub fn receipt_for(arrival: Arrival) -> Receipt {
  Receipt { name: arrival.name, fingerprint: xxh.xxh64(arrival.spelled_steps()) }
}

// Commits that are saved together, as one record of the log.
pub data Batch { writes: List<Entry> = [], receipts: List<Receipt> = [] }

Batch is Bytes { is_saved = true }

pub spec fn Batch.names(self, name: Str) -> Bool { @receipts.any(receipt => receipt.name == name) }

pub type Contents { pub readonly records: Records = Map(), fingerprints: Map<Text, u64> = Map() }

pub fn Contents.empty() -> Contents { Contents {} }

pub spec fn Contents.has_committed(self, name: Str) -> Bool { @fingerprints.has(name) }

// Whether this is `earlier` with all of the batch's writes and names, and no other change to those.
pub spec fn Contents.follows(self, earlier: Contents, batch: Batch) -> Bool {
  (every key: Text {
    @records.get(key) == after_writes(batch.writes, key, earlier.records.get(key))
  })
    and every name: Text {
      @has_committed(name) == (earlier.has_committed(name) or batch.names(name))
    }
}

fn Contents.apply(edit self, batch: Batch) {
  claim @follows(old self, batch)

  records.apply(edit @records, batch.writes)
  for receipt in batch.receipts { @fingerprints[receipt.name] = receipt.fingerprint }
}

fn Contents.replay(edit self, record: [u8]) -> Bool {
  // Reading a record back has the effect that saving it had.
  claim if bytes.try_decode<Batch>(record) is some(saved) {
    result and @follows(old self, saved)
  } else {
    not result
  }

  batch = bytes.try_decode<Batch>(record) else return false
  @apply(batch)
  true
}

fn Contents.dump(self, put: fn([u8])) {
  for key, value in @records { put(bytes.encode(Batch { writes: [Entry { key, value }] })) }
  for name, fingerprint in @fingerprints {
    put(bytes.encode(Batch { receipts: [Receipt { name, fingerprint }] }))
  }
}

pub data NameTaken { name: Text }

// Leaves out the arrivals that have committed already, so that a script can be run again.
pub fn Contents.uncommitted(self, arrivals: [Arrival]) -> List<Arrival> fails NameTaken {
  arrivals.filter(arrival => {
    fingerprint = @fingerprints.get(arrival.name) else return true
    if fingerprint != receipt_for(arrival).fingerprint { fail NameTaken { name: arrival.name } }
    false
  })
}

// The log would refuse a file too, but with a message that's hard to follow.
fn refuse_file(folder: Path) fails error.Error {
  found = io.stat(folder) catch e { fail error.other("{e}") }
  if found is some(stat) and stat.kind is not :folder {
    fail error.other("a database has to be a folder")
  }
}

// Reads a database without changing or locking it. It starts again if a run's checkpoint replaces
// the log meanwhile.
pub fn read(folder: Path) -> Contents fails error.Error {
  refuse_file(folder)
  backoff.retry(
    () => read_once(folder),
    e => e.cause is :busy,
    max_attempts: 20,
    first_delay: 10ms,
    max_delay: 1s,
  )
}

fn read_once(folder: Path) -> Contents fails error.Error {
  var contents = Contents {}
  wal.read(folder, log_name, record => contents.replay(record))
  contents
}

// A database that's open for writing, and locked against other writers.
pub unique type Store { log: wal.BlockingLog, pub readonly contents: Contents }

// Creates the database if it's missing.
pub fn open(folder: Path) -> Store fails error.Error {
  refuse_file(folder)
  var contents = Contents {}
  log = wal.open_blocking(folder, log_name, record => contents.replay(record))

  // What was replayed may then not be durable, so it can't be reported as committed.
  if not log.is_ok() { fail error.other("the disk has no room to recover the log") }
  Store { log, contents }
}

// Returns once the whole batch is on the disk.
pub fn Store.save(edit self, batch: Batch) fails error.Error {
  // The log takes one record, which reads back as this batch.
  claim before wal.BlockingLog.append(_, record) { bytes.try_decode<Batch>(record) == batch }
  claim wal.BlockingLog.append.calls.size <= 1
  claim if succeeds { wal.BlockingLog.append returned _ }
  claim if succeeds { @contents.follows(old @contents, batch) }

  // A checkpoint replaces the log, so it has to include this batch.
  claim before Contents.dump(dumped, _) { dumped.follows(old @contents, batch) }

  @log.append(bytes.encode(batch))
  @contents.apply(batch)
  @log.checkpoint_if_due(put => @contents.dump(put))
}
