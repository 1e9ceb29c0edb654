// Makes up rushes for the tests, and says what their transactions would do one at a time.
import random
import ./records { Entry, Records }
import ./script { Arrival, Step }

// With only a few keys, most transactions collide.
fn random_step(edit rng: random.Rng, key_count: Int) -> Step {
  key = "k{rng.below(key_count)}"
  match rng.below(12) {
    0..=2 => :read(key)
    3 => :set(key, if rng.below(9) == 0 { "text" } else { "{rng.below(5)}" })
    4..=7 => :add(key, rng.below(7) - 3)
    8 => :delete(key)
    9 => if rng.below(2) == 0 { :at_least(key, -2) } else { :at_most(key, 3) }
    else => :work(1 + rng.below(6))
  }
}

pub fn random_rush(seed: Int) -> List<Arrival> {
  var rng = random.new(seed), arrivals = List<Arrival>(), time = 0
  key_count = 1 + rng.below(12)
  for number in 0..rng.below(50) {
    if rng.below(4) == 0 { time += rng.below(5) }
    var steps = List<Step>()
    for _ in 0..=rng.below(6) { steps.push(random_step(edit rng, key_count)) }
    arrivals.push(Arrival { time, kind: "type{rng.below(3)}", name: "t{number}", steps })
  }

  arrivals
}

// The same rush, in which most have a deadline. Some rushes have tight ones, and others loose.
pub fn hurried_rush(seed: Int) -> List<Arrival> {
  var rng = random.new(~seed), arrivals = random_rush(seed)
  longest = 4 << rng.below(6)
  for edit arrival in arrivals {
    if rng.below(4) > 0 { arrival.patience = 1 + rng.below(longest) }
  }

  arrivals
}

// A hurried rush, in which all but every tenth begin by reading one key. That's often enough
// readers for the engine to need its shortlists.
pub fn crowded_rush(seed: Int) -> List<Arrival> {
  var arrivals = hurried_rush(seed)
  for index, edit arrival in arrivals {
    if index % 10 > 0 { arrival.steps = [Step.read("k0"), :work(20)] + arrival.steps }
    arrival.patience = arrival.patience.map(ticks => ticks + 20)
  }

  arrivals
}

// Runs one transaction by itself. Returns what it read, or none if it has to roll back.
pub fn run_alone(steps: [Step], edit saved: Records) -> List<Entry>? {
  var current = copy saved, reads = List<Entry>()
  for step in steps {
    match step {
      :read(key) => reads.push(Entry { key, value: current.get(key) })
      :set(key, value) => current[key] = value
      :add(key, amount) => current[key] = "{(try number_in(current, key)) + amount}"
      :delete(key) => current.retain((other, _) => other != key)
      :at_least(key, bound) => if (try number_in(current, key)) < bound { return none }
      :at_most(key, bound) => if (try number_in(current, key)) > bound { return none }
      :work(_) => {}
    }
  }

  saved = current
  reads
}

fn number_in(saved: Records, key: Str) -> Int? {
  if saved.has(key) { saved[key].to_int() } else { 0 }
}
