// Runs generated rushes, and checks the events against the rules in NOTES.md. The checks share no
// code with the engine.
import ./engine { Engine }
import ./events { Event }
import ./locks { Load }
import ./model { crowded_rush, hurried_rush, random_rush, run_alone }
import ./policy { Percent, Policy }
import ./records { Records }
import ./script { Arrival, Step }

// Runs a rush, checking each tick as it ends, and then the whole history.
fn audit(arrivals: [Arrival], rules: Policy) {
  var engine = Engine.new(rules, arrivals, Map()), history = List<Event>()
  var observer = Observer {}
  while engine.tick() is some(happened) {
    observer.check_tick(arrivals, happened, rules)
    expect engine.load() == observer.load_at(engine.now)
    expect observer.next_to_shed(engine.now, rules) is none
    check_expiry_order(happened)
    history.append(happened)
  }

  // A timer that outlived its transaction would run the clock on.
  expect engine.now == (history.last()?.time else 0)
  check_deadlines(arrivals, history, rules)
  check_line(arrivals, history, rules)
  check_outcome(arrivals, history, engine.records)
}

type Overtakes = Int where 0 <= it <= 8

test "any rush keeps the rules" (seed: Int, limit: Percent, max_overtakes: Overtakes) {
  rules = Policy { limit, max_overtakes, avoids_collisions: each(false, true) }
  audit(random_rush(seed), rules)
}

test "any hurried rush keeps the rules" (seed: Int, limit: Percent, max_overtakes: Overtakes) {
  (avoids_collisions, gives_up_early) = (each(false, true), each(false, true))
  audit(hurried_rush(seed), Policy { limit, max_overtakes, avoids_collisions, gives_up_early })
}

test "any rush keeps the rules, soonest first" (
  seed: Int,
  limit: Percent,
  max_overtakes: Overtakes,
) {
  (avoids_collisions, gives_up_early) = (each(false, true), each(false, true))
  rules = Policy { limit, max_overtakes, avoids_collisions, gives_up_early, soonest_first: true }
  audit(hurried_rush(seed), rules)
}

test "any crowded rush keeps the rules" (seed: Int, limit: Percent) {
  audit(crowded_rush(seed), Policy { limit })
}

test "soonest first changes nothing without deadlines, or without overtakes" (
  seed: Int,
  limit: Percent,
  overtakes: Overtakes,
) {
  (arrivals, max_overtakes) = each((random_rush(seed), overtakes), (hurried_rush(seed), 0))
  rules = Policy { limit, max_overtakes, avoids_collisions: true, gives_up_early: true }
  expect history_of(arrivals, Policy { ..rules, soonest_first: true })
    == history_of(arrivals, rules)
}

type CrowdSize = Int where 0 <= it <= 100

// Rule 13. Each transaction of the rush has a type of its own, so its collisions can be told apart.
// A trusted crowd shares their keys, so that some waits are only sampled.
test "no two types have more collisions than meetings" (seed: Int, crowd_size: CrowdSize) {
  (calm, crowd) =
    (List.filled(200, (0, Step.work(1))), List.filled(crowd_size, (50, Step.read("k0"))))
  var arrivals = (calm + crowd).map(((time, step)) => {
    Arrival { time, kind: "crowd", name: "", steps: [step, :work(20)] }
  })

  for arrival in random_rush(seed).first_items(8) {
    arrivals.push(Arrival {
      ..arrival,
      time: 49,
      kind: arrival.name,
      steps: [Step.work(2)] + arrival.steps,
    })
  }

  arrivals.sort_by_int(arrival => arrival.time)
  var engine = Engine.new(Policy { limit: 100, avoids_collisions: true }, arrivals, Map())
  var running = Set<Int>(), meetings = Map<(Text, Text), Int>()
  while engine.tick() is some(happened) {
    for event in happened {
      if event.change is :shed(_) | :committed(_, _) | :rolled_back(_, _) {
        running.swap_remove(event.ticket)
      }

      if event.change is not :admitted(_) { continue }
      for other in running {
        kinds = [event.ticket, other].map(ticket => arrivals[ticket].kind).sorted()
        meetings.increment((kinds[0], kinds[1]))
      }

      running.add(event.ticket)
    }
  }

  // This is the rate of a pair that collided every time, with the 1 in 8 that it starts from.
  for lesson in engine.forecast.lessons() {
    count = F64(meetings[(lesson.first, lesson.second)])
    expect lesson.rate <= (count + 1.0) / (count + 8.0) + 1e-9
  }
}

fn history_of(arrivals: [Arrival], rules: Policy) -> List<Event> {
  var engine = Engine.new(rules, arrivals, Map()), history = List<Event>()
  while engine.tick() is some(happened) { history.append(happened) }
  history
}

// Rules 3, 5, 6 and 8. The model never runs shed or expired work, so its writes would show.
fn check_outcome(arrivals: [Arrival], history: [Event], final_records: Records) {
  var expected: Records = Map(), ended = List<Int>()
  for event in history {
    steps = arrivals[event.ticket].steps
    match event.change {
      :committed(_, reads) => expect run_alone(steps, edit expected) == reads
      :rolled_back(_, _) => expect run_alone(steps, edit expected) is none
      :expired(_) => {}
      else => continue
    }

    ended.push(event.ticket)
  }

  expect final_records == expected
  expect ended.sorted() == List.filled_by(arrivals.size, ticket => ticket)
}

data StepLock { key: Text, writes: Bool }

fn lock_of(step: Step) -> StepLock? {
  match step {
    :read(key) | :at_least(key, _) | :at_most(key, _) => StepLock { key, writes: false }
    :set(key, _) | :add(key, _) | :delete(key) => StepLock { key, writes: true }
    :work(_) => none
  }
}

// How far a running transaction has got. It holds the lock of each step that it has begun.
data Progress { steps: List<Step>, begun: Size = 0, next_at: Int, is_blocked: Bool = false }

fn Progress.advance_to(edit self, time: Int) {
  while not @is_blocked and @next_at <= time and @begun < @steps.size {
    @next_at += if @steps[@begun] is :work(ticks) { ticks } else { 1 }
    @begun += 1
  }
}

// Each key that it holds, and whether that's for writing.
fn Progress.locks(self) -> Map<Text, Bool> {
  var locks = Map<Text, Bool>()
  for step in @steps[..@begun] {
    lock = lock_of(step) else continue
    if lock.writes or not locks.has(lock.key) { locks[lock.key] = lock.writes }
  }

  locks
}

fn Progress.awaited(self) -> StepLock? {
  if not @is_blocked { return none }
  lock_of(@steps[@begun]) else panic("work needs no lock")
}

// Works out who holds which locks from the script and the times of the events. It never reads a
// load that the engine reports.
type Observer {
  running: Map<Int, Progress> = Map(),
  queue: List<Int> = [],  // those who are blocked, in the order that each key serves them
}

fn Observer.follow(edit self, event: Event, steps: [Step]) {
  @queue.retain(ticket => ticket != event.ticket)
  match event.change {
    :arrived | :postponed(_) => {}
    :admitted(_) => @running[event.ticket] = Progress { steps, next_at: event.time }
    :blocked(key) => {
      edit progress = @running[event.ticket]
      progress.advance_to(event.time - 1)
      expect progress.next_at == event.time and not progress.is_blocked
      progress.is_blocked = true
      @queue.insert(if progress.locks().has(key) { 0 } else { @queue.size }, event.ticket)
    }
    :unblocked => {
      edit progress = @running[event.ticket]
      expect progress.is_blocked
      (progress.is_blocked, progress.next_at) = (false, event.time)
    }
    :shed(_) | :committed(_, _) | :rolled_back(_, _) => {
      expect @running.swap_remove(event.ticket) is not none
    }
    :expired(stage) => match @running.swap_remove(event.ticket) {
      some(progress) => expect stage == if progress.is_blocked { :blocked } else { :running }
      none => expect stage is :in_line
    }
  }
}

// Counts the locks once this tick's steps have been taken, and checks that no writer shares one.
fn Observer.load_at(edit self, time: Int) -> Load {
  var load = Load {}, is_written = Map<Text, Bool>()
  for _, edit progress in @running {
    progress.advance_to(time)
    for key, writes in progress.locks() {
      if is_written.put(key, writes) is some(other_writes) { expect not (writes or other_writes) }
      load.held += 1
      if progress.is_blocked { load.blocked += 1 }
    }
  }

  load
}

// Whom a blocked transaction waits for, by rule 11. It leaves out those who aren't blocked, since
// they're in no ring.
fn Observer.awaited_by(self, ticket: Int) -> List<Int> {
  wanted = @running[ticket].awaited() else panic("it's blocked")
  holders = @queue.filter(other => {
    writes = @running[other].locks().get(wanted.key) else return false
    other != ticket and (writes or wanted.writes)
  })

  if wanted.writes or not holders.is_empty() { return holders }
  ahead = @queue[..(@queue.find(ticket) else panic("it's blocked"))]
  ahead.filter(other => @running[other].awaited() == StepLock { key: wanted.key, writes: true })
}

// Whether its waits lead back to it, through none but earlier arrivals.
fn Observer.is_latest_in_ring(self, ticket: Int) -> Bool {
  var reached = Set<Int>(), pending: List<Int> = [ticket]
  while pending.pop() is some(waiter) {
    for other in @awaited_by(waiter) {
      if other <= ticket and reached.add(other) { pending.push(other) }
    }
  }

  reached.has(ticket)
}

// Over the limit, that's the latest arrival that's blocked and holds another up, unless it's the
// earliest that's running.
fn Observer.next_to_shed(edit self, time: Int, rules: Policy) -> Int? {
  load = @load_at(time)
  if 100 * load.blocked <= rules.limit * load.held { return none }
  for ticket in reverse @running.keys().sorted()[1..] {
    if not @running[ticket].is_blocked { continue }
    held = @running[ticket].locks()
    for other, progress in @running {
      if other != ticket and progress.awaited() is some(lock) and held.has(lock.key) {
        return ticket
      }
    }
  }

  none
}

// Rules 1, 5 and 11, and the choice of what to shed, for one tick.
fn Observer.check_tick(edit self, arrivals: [Arrival], happened: [Event], rules: Policy) {
  for event in happened {
    if event.change is :admitted(reported) {
      load = @load_at(event.time)
      expect 100 * load.blocked <= rules.limit * load.held
      expect reported == load
    }

    if event.change is :shed(cause) {
      expect @running.keys().min() != event.ticket
      if cause is :overload { expect @next_to_shed(event.time, rules) == event.ticket }
      if cause is :deadlock { expect @is_latest_in_ring(event.ticket) }
    }

    @follow(event, arrivals[event.ticket].steps)
  }

  expect not @queue.any(ticket => @is_latest_in_ring(ticket))
}

// The line, as the events show it.
data SeenLine { waiting: Set<Int> = Set(), ever_shed: Set<Int> = Set(), overtaken: List<Int> }

// Rules 2 and 3. Overtakes are counted by the original order of arrival, over all stays in line.
fn check_line(arrivals: [Arrival], history: [Event], rules: Policy) {
  var line = SeenLine { overtaken: List.filled(arrivals.size, 0) }
  for event in history {
    if event.change is :shed(_) { line.ever_shed.add(event.ticket) }
    if event.change is :arrived | :shed(_) { expect line.waiting.add(event.ticket) }
    if event.change is :expired(:in_line) { expect line.waiting.swap_remove(event.ticket) }
    if event.change is :admitted(_) {
      line.check_pick(event.ticket, arrivals, rules)
      expect line.waiting.swap_remove(event.ticket)
      for ticket in line.waiting {
        if ticket < event.ticket { line.overtaken[ticket] += 1 }
      }
    }
  }

  expect line.overtaken.all(count => count <= rules.max_overtakes)
}

// Rule 10. The forecast goes by type, so another of the picked one's type is welcome too, unless it
// was shed.
fn SeenLine.check_pick(self, picked: Int, arrivals: [Arrival], rules: Policy) {
  for other in @waiting.keys().sorted().first_items(64) {
    is_alike = arrivals[other].kind == arrivals[picked].kind and not @ever_shed.has(other)
    if is_alike or not rules.avoids_collisions {
      expect sort_key(arrivals, picked, rules) <= sort_key(arrivals, other, rules)
    }

    if @overtaken[other] == rules.max_overtakes { break }
  }
}

// The lowest of these is tried first.
fn sort_key(arrivals: [Arrival], ticket: Int, rules: Policy) -> (Bool, Int, Int) {
  if rules.soonest_first and arrivals[ticket].patience is some(ticks) {
    return (false, arrivals[ticket].time + ticks, ticket)
  }

  (true, 0, ticket)
}

// Whether a transaction has to expire at this time, if it hasn't ended.
fn is_out_of_time(arrival: Arrival, time: Int, is_in_line: Bool, rules: Policy) -> Bool {
  patience = arrival.patience else return false
  left = arrival.time + patience - time
  length = arrival.steps.sum(step => if step is :work(ticks) { ticks } else { 1 })
  left <= 0 or (is_in_line and rules.gives_up_early and length > left)
}

// Rules 7, 8 and 9. Work expires at the first tick that it's out of time, and at no other.
fn check_deadlines(arrivals: [Arrival], history: [Event], rules: Policy) {
  var joined_at = Map<Int, Int>()
  for event in history {
    arrival = arrivals[event.ticket]
    if arrival.patience is some(ticks) { expect event.time <= arrival.time + ticks }
    match event.change {
      :arrived | :shed(_) => joined_at[event.ticket] = event.time
      :admitted(_) | :postponed(_) => expect not is_out_of_time(arrival, event.time, true, rules)
      :expired(stage) => {
        expect is_out_of_time(arrival, event.time, stage is :in_line, rules)
        expect event.time == joined_at[event.ticket]
          or not is_out_of_time(arrival, event.time - 1, stage is :in_line, rules)
      }
      else => {}
    }
  }
}

// A tick's expiries come together and in order of arrival, before any overload is shed. Only work
// that's shed after them may expire later, and nothing expires after an admission.
fn check_expiry_order(happened: [Event]) {
  var is_past = false, has_admitted = false, shed_later = Set<Int>(), previous: Int? = none
  for event in happened {
    if event.change is :expired(_) {
      expect not has_admitted and (not is_past or shed_later.has(event.ticket))
      if previous is some(ticket) { expect ticket < event.ticket }
      previous = event.ticket
      continue
    }

    if previous.take() is not none or event.change is :shed(:overload) { is_past = true }
    if is_past and event.change is :shed(_) { shed_later.add(event.ticket) }
    if event.change is :admitted(_) { has_admitted = true }
  }
}
