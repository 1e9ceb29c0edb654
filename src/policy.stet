// The settings that decide who is admitted.
import ./locks { Load }
import ./script { Arrival, Ticks, total_ticks }

pub type Percent = Int where 0 <= it <= 100

pub data Policy {
  limit: Percent,  // the largest share of the locks that blocked transactions may hold
  max_overtakes: Size = 0,
  // Whether to learn which types collide, to postpone work that's likely to, and to have shed work
  // give way to its rival.
  avoids_collisions: Bool = false,
  gives_up_early: Bool = false,  // whether work in line expires once it can't finish in time
  soonest_first: Bool = false,   // whether the line is tried in order of deadline
}

// No share exceeds 100%, so this holds nobody back.
pub const admit_everyone = Policy { limit: 100 }

pub fn Policy.is_exceeded_by(self, load: Load) -> Bool {
  i128(load.blocked) * 100 > i128(load.held) * @limit
}

// The line is tried from the lowest rank up. Having no deadline ranks after the clock's last tick.
pub fn Policy.rank(self, arrival: Arrival) -> u64 {
  if not @soonest_first { return 0 }
  if arrival.deadline() is some(deadline) { u64(deadline) } else { u64.max_value() }
}

// Whether a transaction that's in line at this time has to expire.
pub spec fn Policy.gives_up_on(self, arrival: Arrival, time: Int) -> Bool {
  arrival.is_late_at(time + 1)
    or (@gives_up_early and arrival.is_late_at(time + total_ticks(arrival.steps)))
}

// The tick from which the transaction expires if it's in line.
pub fn Policy.expiry_in_line(self, arrival: Arrival) -> Ticks? {
  claim every time: Ticks {
    (result is some(due) and due <= time) == @gives_up_on(arrival, time)
  }

  deadline = try arrival.deadline()
  if not @gives_up_early { return deadline }
  last_start = deadline - arrival.length()
  if last_start < 0 { 0 } else { Int(min(last_start + 1, deadline)) }
}

test "a share that's exactly at the limit doesn't exceed it" {
  expect not Policy { limit: 25 }.is_exceeded_by(Load { held: 4, blocked: 1 })
  expect Policy { limit: 24 }.is_exceeded_by(Load { held: 4, blocked: 1 })
  expect not Policy { limit: 0 }.is_exceeded_by(Load { held: 0, blocked: 0 })
  expect not admit_everyone.is_exceeded_by(Load { held: 4, blocked: 4 })
}
