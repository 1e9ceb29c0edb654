// Runs generated rushes, and checks the events against the rules in NOTES.md. The checks share no
// code with the engine.
import random
import ./engine { Engine }
import ./events { Event }
import ./policy { Percent, Policy }
import ./records { Entry, Records }
import ./script { Arrival, Step }

// With only a few keys, most transactions collide.
fn random_step(edit rng: random.Rng, key_count: Int) -> Step {
  key = "k{rng.below(key_count)}"
  match rng.below(12) {
    0..=2 => :read(key)
    3 => :set(key, if rng.below(9) == 0 { "text" } else { "{rng.below(5)}" })
    4..=7 => :add(key, rng.below(7) - 3)
    8 => :delete(key)
    9 => if rng.below(2) == 0 { :at_least(key, -2) } else { :at_most(key, 3) }
    else => :work(1 + rng.below(6))
  }
}

fn random_rush(seed: Int) -> List<Arrival> {
  var rng = random.new(seed), arrivals = List<Arrival>(), time = 0
  key_count = 1 + rng.below(12)
  for number in 0..rng.below(50) {
    if rng.below(4) == 0 { time += rng.below(5) }
    var steps = List<Step>()
    for _ in 0..=rng.below(6) { steps.push(random_step(edit rng, key_count)) }
    arrivals.push(Arrival { time, kind: "type{rng.below(3)}", name: "t{number}", steps })
  }

  arrivals
}

// Runs one transaction by itself. Returns what it read, or none if it has to roll back.
fn run_alone(steps: [Step], edit saved: Records) -> List<Entry>? {
  var current = copy saved, reads = List<Entry>()
  for step in steps {
    match step {
      :read(key) => reads.push(Entry { key, value: current.get(key) })
      :set(key, value) => current[key] = value
      :add(key, amount) => current[key] = "{(try number_in(current, key)) + amount}"
      :delete(key) => current.retain((other, _) => other != key)
      :at_least(key, bound) => if (try number_in(current, key)) < bound { return none }
      :at_most(key, bound) => if (try number_in(current, key)) > bound { return none }
      :work(_) => {}
    }
  }

  saved = current
  reads
}

fn number_in(saved: Records, key: Str) -> Int? {
  if saved.has(key) { saved[key].to_int() } else { 0 }
}

// Rules 3, 5 and 6. The model never runs a shed attempt, so a write that one left would show.
fn check_outcome(arrivals: [Arrival], history: [Event], final_records: Records) {
  var model: Records = Map(), ended = List<Int>()
  for event in history {
    steps = arrivals[event.ticket].steps
    match event.change {
      :committed(_, reads) => expect run_alone(steps, edit model) == reads
      :rolled_back(_, _) => expect run_alone(steps, edit model) is none
      else => continue
    }

    ended.push(event.ticket)
  }

  expect final_records == model
  expect ended.sorted() == List.filled_by(arrivals.size, ticket => ticket)
}

// Rule 1. The tests of the lock table check that the load is counted correctly.
fn check_admissions(history: [Event], rules: Policy) {
  for event in history {
    if event.change is :admitted(load) { expect 100 * load.blocked <= rules.limit * load.held }
  }
}

// Rules 2 and 3. Overtakes are counted by the original order of arrival, over all stays in line.
fn check_line(history: [Event], rules: Policy) {
  var waiting = Set<Int>(), overtaken = Map<Int, Int>()
  for event in history {
    if event.change is :arrived | :shed(_) { expect waiting.add(event.ticket) }
    if event.change is :admitted(_) {
      expect waiting.swap_remove(event.ticket)
      for ticket in waiting {
        if ticket < event.ticket { overtaken.increment(ticket) }
      }
    }
  }

  expect overtaken.all((_, count) => count <= rules.max_overtakes)
}

type Overtakes = Int where 0 <= it <= 8

test "any rush keeps the rules" (seed: Int, limit: Percent, max_overtakes: Overtakes) {
  rules = Policy { limit, max_overtakes, avoids_collisions: each(false, true) }
  arrivals = random_rush(seed)
  var engine = Engine.new(rules, arrivals, Map()), history = List<Event>()
  while engine.tick() is some(happened) { history.append(happened) }
  check_admissions(history, rules)
  check_line(history, rules)
  check_outcome(arrivals, history, engine.records)
}
