// What steps and writes mean for one record, when nothing else is running. Only claims use this.
import ./events { Event }
import ./records { Entry, Refusal }
import ./script { Arrival, Step }

// The record's value after these steps. It fails if one of them would roll the transaction back.
pub spec fn after_steps(steps: [Step], key: Str, start: Text?) -> Text? fails Refusal {
  last = steps.last() else return start
  value = after_steps(steps[..steps.size - 1], key, start)
  if last.touches(key) { after_step(last, value) } else { value }
}

pub spec fn after_step(step: Step, value: Text?) -> Text? fails Refusal {
  match step {
    :read(_) | :work(_) => value
    :set(_, text) => text
    :delete(_) => none
    :add(_, amount) => {
      sum = as_number(value) + amount
      if sum < Int.min_value() or sum > Int.max_value() { fail :overflow }
      "{sum}"
    }
    :at_least(_, bound) => if as_number(value) >= bound { value } else { fail :unmet_requirement }
    :at_most(_, bound) => if as_number(value) <= bound { value } else { fail :unmet_requirement }
  }
}

spec fn as_number(value: Text?) -> Int fails Refusal {
  text = value else return 0
  number = parsed_int(text) else fail :not_a_number
  if Int.min_value() <= number <= Int.max_value() { number } else { fail :not_a_number }
}

// The record's value after these writes, of which the latest wins.
pub spec fn after_writes(writes: [Entry], key: Str, start: Text?) -> Text? {
  last = writes.last() else return start
  if last.key == key { last.value } else { after_writes(writes[..writes.size - 1], key, start) }
}

pub proof fn writes_join(first: [Entry], second: [Entry], key: Str, start: Text?) {
  about after_writes(first + second, key, start)
  claim after_writes(first + second, key, start)
    == after_writes(second, key, after_writes(first, key, start))
}

// The record's value after the writes that these events report.
pub spec fn after_events(happened: [Event], key: Str, start: Text?) -> Text? {
  last = happened.last() else return start
  value = after_events(happened[..happened.size - 1], key, start)
  if last.change is :committed(writes, _) { after_writes(writes, key, value) } else { value }
}

// The record's value if the transactions that commit in these events ran one at a time. It goes by
// the script alone, so work that was shed, rolled back or expired plays no part.
pub spec fn after_commits(happened: [Event], arrivals: [Arrival], key: Str, start: Text?) -> Text?
    fails Refusal {
  last = happened.last() else return start
  value = after_commits(happened[..happened.size - 1], arrivals, key, start)
  if last.change is :committed(_, _) and arrivals.get(last.ticket) is some(arrival) {
    after_steps(arrival.steps, key, value)
  } else {
    value
  }
}

// Whether the writes that these events report have just the effect of their commits' steps.
pub spec fn has_serial_writes(
  happened: [Event],
  arrivals: [Arrival],
  key: Str,
  start: Text?,
) -> Bool {
  after_commits(happened, arrivals, key, start) returns value
    and value == after_events(happened, key, start)
}
