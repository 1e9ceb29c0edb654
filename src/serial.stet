// What steps and writes mean for one record, when nothing else is running. Only claims use this.
import ./records { Entry, Refusal }
import ./script { Step }

// The record's value after these steps. It fails if one of them would roll the transaction back.
pub spec fn after_steps(steps: [Step], key: Str, start: Text?) -> Text? fails Refusal {
  last = steps.last() else return start
  value = after_steps(steps[..steps.size - 1], key, start)
  if last.touches(key) { after_step(last, value) } else { value }
}

pub spec fn after_step(step: Step, value: Text?) -> Text? fails Refusal {
  match step {
    :read(_) | :work(_) => value
    :set(_, text) => text
    :delete(_) => none
    :add(_, amount) => {
      sum = as_number(value) + amount
      if sum < Int.min_value() or sum > Int.max_value() { fail :overflow }
      "{sum}"
    }
    :at_least(_, bound) => if as_number(value) >= bound { value } else { fail :unmet_requirement }
    :at_most(_, bound) => if as_number(value) <= bound { value } else { fail :unmet_requirement }
  }
}

spec fn as_number(value: Text?) -> Int fails Refusal {
  text = value else return 0
  number = parsed_int(text) else fail :not_a_number
  if Int.min_value() <= number <= Int.max_value() { number } else { fail :not_a_number }
}

// The record's value after these writes, of which the latest wins.
pub spec fn after_writes(writes: [Entry], key: Str, start: Text?) -> Text? {
  last = writes.last() else return start
  if last.key == key { last.value } else { after_writes(writes[..writes.size - 1], key, start) }
}
