// The settings that decide who is admitted.
import ./locks { Load }
import ./script { Arrival, Ticks }

pub type Percent = Int where 0 <= it <= 100

pub data Policy {
  limit: Percent,  // the largest share of the locks that blocked transactions may hold
  max_overtakes: Size = 0,
  avoids_collisions: Bool = false,  // whether to postpone work that's likely to collide
  gives_up_early: Bool = false,     // whether work in line expires once it can't finish in time
}

// No share exceeds 100%, so this holds nobody back.
pub const admit_everyone = Policy { limit: 100 }

pub fn Policy.is_exceeded_by(self, load: Load) -> Bool {
  i128(load.blocked) * 100 > i128(load.held) * @limit
}

// The tick from which the transaction expires if it's in line.
pub fn Policy.expiry_in_line(self, arrival: Arrival) -> Ticks? {
  deadline = try arrival.deadline()
  if not @gives_up_early { return deadline }
  last_start = deadline - arrival.length()
  if last_start < arrival.time { arrival.time } else { Int(last_start + 1) }
}

test "a share that's exactly at the limit doesn't exceed it" {
  expect not Policy { limit: 25 }.is_exceeded_by(Load { held: 4, blocked: 1 })
  expect Policy { limit: 24 }.is_exceeded_by(Load { held: 4, blocked: 1 })
  expect not Policy { limit: 0 }.is_exceeded_by(Load { held: 0, blocked: 0 })
  expect not admit_everyone.is_exceeded_by(Load { held: 4, blocked: 4 })
}
