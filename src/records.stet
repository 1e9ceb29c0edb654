// The committed records, and the draft in which a transaction keeps its writes until it commits.
import ./script { Step }

pub type Records = Map<Text, Text>

// A key and its value, which is none if there's no such record.
pub data Entry { key: Text, value: Text? }

pub fn apply(edit records: Records, writes: [Entry]) {
  for write in writes {
    if write.value is some(value) {
      records[write.key] = value
    } else {
      records.swap_remove(write.key)
    }
  }
}

// Why a step makes its transaction roll back.
pub table Refusal   | message: Str {
  unmet_requirement | "the requirement isn't met"
  not_a_number      | "the record isn't a whole number"
  overflow          | "the sum doesn't fit in 64 bits"
}

// One attempt's work so far. Nothing else sees it, so dropping it undoes the attempt.
pub type Draft { writes: Map<Text, Entry> = Map(), pub readonly reads: List<Entry> = [] }

pub fn Draft.new() -> Draft { Draft {} }

// The latest write to each key.
pub fn Draft.final_writes(self) -> List<Entry> { @writes.values() }

// The engine's claims show that it only calls this while the transaction holds the step's lock.
pub fn Draft.perform(edit self, step: Step, records: Records) fails Refusal {
  match step {
    :read(key) => @reads.push(Entry { key, value: @value(key, records) })
    :set(key, value) => @write(key, value)
    :add(key, amount) => {
      sum = @number(key, records).checked_add(amount) else fail Refusal.overflow
      @write(key, "{sum}")
    }
    :delete(key) => @write(key, none)
    :at_least(key, bound) => if @number(key, records) < bound { fail Refusal.unmet_requirement }
    :at_most(key, bound) => if @number(key, records) > bound { fail Refusal.unmet_requirement }
    :work(_) => {}
  }
}

fn Draft.write(edit self, key: Str, take value: Text?) { @writes[key] = Entry { key, value } }

fn Draft.value(self, key: Str, records: Records) -> Text? {
  if @writes.get(key) is some(write) { write.value } else { try records.get(key) }
}

// A missing record counts as 0.
fn Draft.number(self, key: Str, records: Records) -> Int {
  value = @value(key, records) else return 0
  value.to_int() else fail Refusal.not_a_number
}
