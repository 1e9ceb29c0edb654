// The committed records, and the draft in which a transaction keeps its writes until it commits.
import ./script { Step }
import ./serial { after_step, after_writes }

pub type Records = Map<Text, Text>

// A key and its value, which is none if there's no such record.
pub data Entry { key: Text, value: Text? }

pub fn apply(edit records: Records, writes: [Entry]) {
  claim every key: Text {
    records.get(key) == after_writes(writes, key, (old records).get(key))
  }

  for write in writes {
    if write.value is some(value) {
      records[write.key] = value
    } else {
      records.swap_remove(write.key)
    }
  }
}

// Why a step makes its transaction roll back.
pub table Refusal   | message: Str {
  unmet_requirement | "the requirement isn't met"
  not_a_number      | "the record isn't a whole number"
  overflow          | "the sum doesn't fit in 64 bits"
}

// One attempt's work so far. Nothing else sees it, so dropping it undoes the attempt.
pub type Draft { writes: Map<Text, Entry> = Map(), pub readonly reads: List<Entry> = [] }
  claim every key, write in @writes { write.key == key }

pub spec fn Draft.has_written(self, key: Str) -> Bool { @writes.has(key) }

// What the attempt sees in a record whose committed value is `saved`.
pub spec fn Draft.over(self, key: Str, saved: Text?) -> Text? {
  if @writes.get(key) is some(write) { write.value } else { saved }
}

pub fn Draft.new() -> Draft { Draft {} }

// The latest write to each key.
pub fn Draft.final_writes(self) -> List<Entry> {
  claim every key: Text {
    every saved: Text? { after_writes(result, key, saved) == @over(key, saved) }
  }

  @writes.values()
}

// The engine's claims show that it only calls this while the transaction holds the step's lock.
pub fn Draft.perform(edit self, step: Step, records: Records) fails Refusal {
  // A step writes only the record that it names, and does to it what it would do alone.
  claim every key: Text {
    if succeeds and step.touches(key) {
      @over(key, records.get(key)) == after_step(step, (old self).over(key, records.get(key)))
    } else {
      every saved: Text? { @over(key, saved) == (old self).over(key, saved) }
    }
  }

  claim every key: Text {
    @has_written(key) == ((old self).has_written(key) or (succeeds and step.changes(key)))
  }

  match step {
    :read(key) => @reads.push(Entry { key, value: @value(key, records) })
    :set(key, value) => @write(key, value)
    :add(key, amount) => {
      sum = @number(key, records).checked_add(amount) else fail Refusal.overflow
      @write(key, "{sum}")
    }
    :delete(key) => @write(key, none)
    :at_least(key, bound) => if @number(key, records) < bound { fail Refusal.unmet_requirement }
    :at_most(key, bound) => if @number(key, records) > bound { fail Refusal.unmet_requirement }
    :work(_) => {}
  }
}

fn Draft.write(edit self, key: Str, take value: Text?) { @writes[key] = Entry { key, value } }

fn Draft.value(self, key: Str, records: Records) -> Text? {
  if @writes.get(key) is some(write) { write.value } else { try records.get(key) }
}

// A missing record counts as 0.
fn Draft.number(self, key: Str, records: Records) -> Int {
  value = @value(key, records) else return 0
  value.to_int() else fail Refusal.not_a_number
}
