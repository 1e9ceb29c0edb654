// Runs a script's transactions on the made-up clock, under strict two-phase locking. It uses no
// files: the caller saves the commits that each tick reports.
import sorted { SortedSet }
import ./deadlocks { find_deadlock }
import ./events { Change, Delay, Event, ShedCause }
import ./forecast { Forecast }
import ./holdups { Holdups }
import ./line { Line }
import ./locks { Load, Locks, Mode }
import ./policy { Policy }
import ./records { Draft, Records, Refusal }
import ./rivals { first_rival, sample_rivals }
import ./script { Arrival, Step, Ticket, Ticks, total_ticks }
import ./serial { after_events, after_steps, has_serial_writes }
import ./timers { Timers }

// Only this many at the front of the line are considered, so that a long line costs no more time.
const lookahead = 64

// From a wait behind more holders or waiters than this, the forecast learns by a sample of them.
const max_rivals = 16

pub type ClockOverflow {}

// One try at a transaction, from its admission until it ends or is shed.
type Attempt { steps_done: Size = 0, draft: Draft = Draft.new() }

// Whether the draft has what the steps so far would make of a record whose value is `saved`.
spec fn Attempt.is_as_if_alone(self, steps: [Step], key: Str, saved: Text?) -> Bool {
  opaque
  @steps_done <= steps.size
    and after_steps(steps[..@steps_done], key, saved) returns value
    and value == @draft.over(key, saved)
}

fn Attempt.new() -> Attempt {
  claim result.steps_done == 0 and every key: Text { not result.draft.has_written(key) }
  claim every steps: List<Step> {
    every key: Text {
      every saved: Text? { result.is_as_if_alone(steps, key, saved) }
    }
  }

  Attempt {}
}

// Does the next step, which depends on no record but the one that it names.
fn Attempt.advance(edit self, steps: [Step], committed: Records) fails Refusal {
  require @steps_done < steps.size
  claim @steps_done == old @steps_done + if succeeds { 1 } else { 0 }
  claim every key: Text {
    if @draft.has_written(key) {
      (old @draft).has_written(key) or steps[old @steps_done].changes(key)
    }
  }

  claim every key: Text {
    every saved: Text? {
      if (old self).is_as_if_alone(steps, key, saved)
          and (saved == committed.get(key) or not steps[old @steps_done].touches(key)) {
        @is_as_if_alone(steps, key, saved)
      }
    }
  }

  @draft.perform(steps[@steps_done], committed)
  @steps_done += 1
}

// When a transaction that isn't blocked takes its next step.
type Turn = (Ticks, Ticket)

pub type Engine {
  policy: Policy,
  pub readonly arrivals: List<Arrival>,
  pub readonly records: Records,
  line: Line,
  pub readonly now: Ticks = 0,
  locks: Locks = Locks.new(),
  holdups: Holdups = Holdups.new(),
  pub readonly forecast: Forecast = Forecast.new(),
  running: Map<Ticket, Attempt> = Map(),
  running_in_order: SortedSet<Ticket> = SortedSet(),
  // For each one in line that was shed, the rival that it's letting finish.
  giving_way: Map<Ticket, Ticket> = Map(),
  turns: Heap<Turn> = Heap(),
  timers: Timers = Timers.new(),
  events: List<Event> = [],
  // The records as they were before `events`, which is as far as the caller has been told.
  pub readonly reported: ProofOnly<Records>,
}
  claim @line.max_overtakes == @policy.max_overtakes
  claim every method { @policy == old @policy and @arrivals == old @arrivals }
  claim @line.arrived() <= @arrivals.size
  claim every ticket, attempt in @running {
    ticket < @arrivals.size and attempt.steps_done <= @arrivals[ticket].steps.size
  }
  // A transaction holds the lock of each step that it has done, until it ends or is shed.
  claim every ticket, attempt in @running {
    every done in 0..attempt.steps_done {
      is_locked_for(@arrivals[ticket].steps[done], ticket, @locks)
    }
  }
  // Its unsaved writes are all to records that it has locked for writing.
  claim every ticket, attempt in @running {
    every key: Text {
      if attempt.draft.has_written(key) { @locks.holds(ticket, key, :exclusive) }
    }
  }
  // A draft is what its steps would give if they ran now, alone. That stays true whatever is
  // committed to the records that it hasn't locked.
  claim every ticket, attempt in @running {
    every key: Text {
      every saved: Text? {
        if saved == @records.get(key) or not @locks.holds(ticket, key, :shared) {
          attempt.is_as_if_alone(@arrivals[ticket].steps, key, saved)
        }
      }
    }
  }
  // The events account for every change to the records.
  claim every key: Text {
    @records.get(key) == after_events(@events, key, @reported.get(key))
  }
  claim every key: Text {
    has_serial_writes(@events, @arrivals, key, @reported.get(key))
  }
  // Nobody is both running and in line.
  claim every ticket, _ in @running { ticket < @line.arrived() and not @line.waiting.has(ticket) }
  // The clock never passes the deadline of one that's either, since its timer comes first.
  claim every ticket, _ in @running {
    @timers.get(ticket) == @arrivals[ticket].deadline() and not @arrivals[ticket].is_late_at(@now)
  }
  claim every ticket in @line.waiting { not @arrivals[ticket].is_late_at(@now) }
  claim every ticket in @line.waiting {
    every time: Ticks {
      @timers.is_due(ticket, time) == @policy.gives_up_on(@arrivals[ticket], time)
    }
  }

spec fn Engine.is_unfinished(self, ticket: Ticket) -> Bool {
  @running.has(ticket) or @line.waiting.has(ticket)
}

spec fn is_locked_for(step: Step, ticket: Ticket, granted: Locks) -> Bool {
  every key: Text {
    (not step.touches(key) or granted.holds(ticket, key, :shared))
      and (not step.changes(key) or granted.holds(ticket, key, :exclusive))
  }
}

spec fn Engine.done_steps(self, ticket: Ticket) -> [Step] {
  attempt = @running.get(ticket) else return []
  @arrivals[ticket].steps[..attempt.steps_done]
}

// No running transaction has read or written a record that another running one has written.
pub proof fn work_never_overlaps(engine: Engine, writer: Ticket, other: Ticket, key: Text) {
  require other != writer and engine.done_steps(writer).any(step => step.changes(key))
  claim not engine.done_steps(other).any(step => step.touches(key))
}

// `arrivals` has to be in order of time.
pub fn Engine.new(policy: Policy, take arrivals: List<Arrival>, take records: Records) -> Engine {
  claim result.policy == policy and result.arrivals == old arrivals
  claim identical(result.reported, old records)

  Engine {
    policy,
    arrivals,
    records,
    reported: proof_only(records),
    line: Line.new(policy.max_overtakes),
  }
}

pub fn Engine.load(self) -> Load { @locks.load }

// Moves the clock to the next tick at which something happens, and returns what did. Returns none
// once every transaction has ended.
pub fn Engine.tick(edit self) -> List<Event>? fails ClockOverflow {
  // There's no other way out of the line, to expire, to start an attempt, or to change a record.
  claim never uses Line.admit except [Engine.admit]
  claim never uses Line.leave except [Engine.expire]
  claim never uses Engine.expire except [Engine.expire_due]
  claim never uses Attempt.new except [Engine.admit]
  claim never uses records.apply except [Engine.commit]
  claim never uses Draft.perform except [Engine.perform]

  // The writes that it returns are those of running its commits one at a time, and no others.
  claim if succeeds and result is some(happened) {
    identical(@reported, @records) and every key: Text {
      has_serial_writes(happened, @arrivals, key, (old @reported).get(key))
        and @records.get(key) == after_events(happened, key, (old @reported).get(key))
    }
  }

  // No transaction outlasts its deadline's tick.
  claim if succeeds {
    every ticket: Ticket {
      if @is_unfinished(ticket) { not @arrivals[ticket].is_late_at(@now + 1) }
    }
  }

  time = @next_time() else {
    if @running.is_empty() and @line.waiting.is_empty() { return none }
    panic("while any work is left, some transaction has a turn coming")
  }

  @now = time
  first_new = @line.arrived()
  while @next_arrival_time() == time { @arrive() }

  // Steps come before expiries, so that work can still commit in its deadline's tick.
  @take_turns()

  // Expiring and shedding both free locks, and whoever gets one takes its step in this tick. Those
  // steps can free locks in turn, so the share is only judged after them.
  @expire_due()
  @take_turns()
  while @shed_overload() { @take_turns() }
  @admit_waiting()
  @report_postponed(first_new)
  @reported = proof_only(@records)
  replace(edit @events, [])
}

fn Engine.next_arrival_time(self) -> Ticks? { @arrivals.get(@line.arrived())?.time }

fn Engine.next_time(self) -> Ticks? {
  sooner(sooner(@turns.peek()?.0, @next_arrival_time()), @timers.next_time())
}

fn sooner(a: Ticks?, b: Ticks?) -> Ticks? {
  if a is some(first) and b is some(second) { min(first, second) } else { a else b }
}

fn Engine.arrive(edit self) {
  proved require @next_arrival_time() == @now

  ticket = @line.join()
  @timers.set(ticket, @policy.expiry_in_line(@arrivals[ticket]))
  @report(ticket, :arrived)
}

fn Engine.report(edit self, ticket: Ticket, take change: Change) {
  // `commit` adds its own event, together with the change to the records.
  proved require change is not :committed(_, _)

  // Nothing expires without a deadline, or before its time.
  proved require if change is :expired(stage) {
    @arrivals.get(ticket) is some(arrival)
      and if stage is :in_line {
        @policy.gives_up_on(arrival, @now)
      } else {
        arrival.deadline() == @now
      }
  }

  @events.push(Event { time: @now, ticket, change })
}

fn Engine.is_over_limit(self) -> Bool { @policy.is_exceeded_by(@locks.load) }

fn Engine.is_welcome(self, ticket: Ticket) -> Bool {
  if not @policy.avoids_collisions { return true }
  if @giving_way.get(ticket) is some(rival) and @running.has(rival) { return false }
  not @forecast.is_risky(@arrivals[ticket].kind)
}

fn Engine.delay(self, ticket: Ticket) -> Delay {
  if @is_over_limit() { return :over_limit }
  if @is_welcome(ticket) { :others_first } else { :likely_collision }
}

// This tick's arrivals are at the back of the line, if they're still in it.
fn Engine.report_postponed(edit self, first_new: Ticket) {
  var start = @line.waiting.size
  while start > 0 and @line.waiting[start - 1] >= first_new { start -= 1 }
  for position in start..@line.waiting.size {
    ticket = @line.waiting[position]
    @report(ticket, :postponed(@delay(ticket)))
  }
}

// Each one takes its first step at once, so that the next decision sees its lock.
fn Engine.admit_waiting(edit self) {
  claim if succeeds {
    every ticket: Ticket { not @timers.is_due(ticket, @now) }
  }

  // Nobody who could be admitted is left waiting, as for a sooner deadline that's passed over.
  claim if succeeds and not @is_over_limit() {
    every position in 0..@line.waiting.size { not @is_candidate(position) }
  }

  loop {
    @expire_due()  // By now, that's only work that was shed too late to finish.
    if @is_over_limit() { break }
    position = @choose() else break
    ticket = @admit(position)
    @take_step(ticket)
  }
}

fn Engine.choose(self) -> Size? {
  @line.choose(lookahead, ticket => @policy.rank(@arrivals[ticket]), ticket => @is_welcome(ticket))
}

// Whether the one at this position could be admitted next, if the blocked share allows anyone.
spec fn Engine.is_candidate(self, position: Size) -> Bool {
  @line.can_reach(position, 64) and @is_welcome(@line.waiting[position])
}

// Whether the option puts the one at this position before the one at the other.
spec fn Engine.is_more_urgent(self, position: Size, other: Size) -> Bool {
  @policy.soonest_first
    and @arrivals[@line.waiting[position]].is_due_before(@arrivals[@line.waiting[other]])
}

fn Engine.admit(edit self, position: Size) -> Ticket {
  // Nothing is admitted while the blocked share exceeds its limit.
  proved require 100 * @locks.load.blocked <= @policy.limit * @locks.load.held

  // Nobody is passed who has been overtaken the set number of times.
  proved require position < @line.waiting.size
  proved require every ahead in 0..position {
    @line.overtaken[@line.waiting[ahead]] < @policy.max_overtakes
  }

  // Admission control never starts work that can't finish in time.
  proved require if @policy.gives_up_early
      and @arrivals.get(@line.waiting[position]) is some(arrival) {
    not arrival.is_late_at(@now + total_ticks(arrival.steps))
  }

  // It never goes before a more urgent candidate, and only overtakes those that are less urgent.
  proved require @is_candidate(position)
  proved require every other in 0..@line.waiting.size {
    if @is_candidate(other) {
      not @is_more_urgent(other, position)
        and (position <= other or @is_more_urgent(position, other))
    }
  }

  ticket = @line.admit(position)
  @report(ticket, :admitted(@locks.load))
  @giving_way.swap_remove(ticket)
  @timers.set(ticket, @arrivals[ticket].deadline())
  @running[ticket] = Attempt.new()
  _ = @running_in_order.add(ticket)
  if @policy.avoids_collisions { @forecast.note_start(@arrivals[ticket].kind) }
  ticket
}

fn is_earlier(a: Turn, b: Turn) -> Bool { a < b }

// Takes every step that's due now, including those of whoever is unblocked along the way.
fn Engine.take_turns(edit self) {
  while @turns.peek() is some(turn) and turn.0 == @now {
    ticket = turn.1
    @turns.pop(is_earlier)
    @take_step(ticket)
  }
}

fn lock_for(step: Step) -> (Str, Mode)? {
  match step {
    :read(key) | :at_least(key, _) | :at_most(key, _) => (key, :shared)
    :set(key, _) | :add(key, _) | :delete(key) => (key, :exclusive)
    :work(_) => none
  }
}

// A step that blocks is tried again when its lock has been granted.
fn Engine.take_step(edit self, ticket: Ticket) {
  // The records stay as they are until a transaction has done all of its steps.
  claim identical(@records, old @records)
    or (old @running)[ticket].steps_done >= (old @arrivals)[ticket].steps.size

  step = copy @arrivals[ticket].steps.get(@running[ticket].steps_done) else return @commit(ticket)
  if lock_for(step) is some((key, mode)) and not @locks.acquire(ticket, key, mode) {
    return @block(ticket, key)
  }

  @perform(ticket) catch refusal {
    @report(ticket, :rolled_back(step, refusal))
    return @stop(ticket)
  }

  // If it will expire during this step, it gets no further turn, so it has none to cancel.
  if @arrivals[ticket].deadline() is some(deadline) and step.duration() > deadline - @now { return }
  done_at = @now.checked_add(step.duration()) else fail ClockOverflow {}
  @turns.push((done_at, ticket), is_earlier)
}

fn Engine.perform(edit self, ticket: Ticket) fails Refusal {
  // A step is only done while its transaction holds its lock.
  proved require @running.get(ticket) is some(attempt)
    and @arrivals[ticket].steps.get(attempt.steps_done) is some(step)
    and is_locked_for(step, ticket, @locks)

  @running[ticket].advance(@arrivals[ticket].steps, @records)
}

fn Engine.block(edit self, ticket: Ticket, key: Str) {
  @report(ticket, :blocked(key))
  @holdups.note_wait(@locks, ticket, key)
  if @policy.avoids_collisions {
    for rival in sample_rivals(@locks, ticket, max_rivals) {
      @forecast.note_collisions(
        @arrivals[ticket].kind,
        @arrivals[rival.ticket].kind,
        rival.stands_for,
      )
    }
  }

  // The latest arrival gives way, so the earliest always gets through.
  while find_deadlock(@locks, edit @holdups, ticket) is some(ring) {
    while ring.latest(@locks) is some(latest) { @shed(latest, :deadlock) }
  }
}

fn Engine.commit(edit self, ticket: Ticket) {
  proved require @running.get(ticket) is some(attempt)
    and attempt.steps_done == @arrivals[ticket].steps.size

  // Nothing commits after its deadline.
  proved require not @arrivals[ticket].is_late_at(@now)

  // The records change as if the whole transaction ran now, alone, and met its requirements.
  claim every key: Text {
    @records.get(key) == after_steps(@arrivals[ticket].steps, key, (old @records).get(key))
  }

  // The attempt ends first, since its draft is out of date once the records have changed.
  draft = (@running.swap_remove(ticket) else panic("only a running transaction commits")).draft
  writes = draft.final_writes()
  records.apply(edit @records, writes)
  @events.push(Event { time: @now, ticket, change: :committed(writes, draft.reads) })
  @stop(ticket)
}

// While the share is over its limit, sheds blocked transactions that hold others up, the latest
// arrivals first. Returns whether it shed any. The earliest arrival that's running is spared, so
// that one transaction always gets through.
fn Engine.shed_overload(edit self) -> Bool {
  var has_shed = false
  while @is_over_limit() {
    ticket = @holdups.latest_obstructor(@locks) else break
    if @running_in_order.first() == ticket { break }
    @shed(ticket, :overload)
    has_shed = true
  }

  has_shed
}

// Only a blocked transaction is shed, so it has no turn to cancel.
fn Engine.shed(edit self, ticket: Ticket, cause: ShedCause) {
  require @running.has(ticket) and @locks.is_blocked(ticket)

  // It leaves no writes behind: the records are as they were, and its draft is gone.
  claim identical(@records, old @records) and not @running.has(ticket)

  // It's back in line under its own ticket, which decides its place, and with its count.
  claim @line.waiting.has(ticket) and @line.overtaken == old @line.overtaken

  // If it came back at once, it would only meet the same rival again.
  if @policy.avoids_collisions and first_rival(@locks, ticket) is some(rival) {
    @giving_way[ticket] = rival
  }

  @report(ticket, :shed(cause))
  @stop(ticket)
  @line.rejoin(ticket)
  @timers.set(ticket, @policy.expiry_in_line(@arrivals[ticket]))
}

// Those that are due all end before any of their locks is passed on.
fn Engine.expire_due(edit self) {
  claim every ticket: Ticket { not @timers.is_due(ticket, @now) }

  // They leave no writes, no place in line and no locks behind.
  claim identical(@records, old @records)
  claim every ticket: Ticket {
    if (old @timers).is_due(ticket, @now) {
      not @is_unfinished(ticket)
        and not @locks.is_blocked(ticket)
        and every key: Text { not @locks.holds(ticket, key, :shared) }
    }
  }

  due = @timers.due(@now)
  for index, ticket in due {
    invariant every other: Ticket {
      if due[..index].has(other) {
        not @is_unfinished(other) and @timers.get(other) is none
      } else {
        @timers.get(other) == (old @timers).get(other)
      }
    }

    @expire(ticket)
  }

  @wake(@locks.release_together(due))
}

fn Engine.expire(edit self, ticket: Ticket) {
  proved require @timers.is_due(ticket, @now) or not @is_unfinished(ticket)
  claim every other: Ticket {
    if other == ticket {
      not @line.waiting.has(other) and @timers.get(other) is none
    } else {
      @line.waiting.has(other) == (old @line.waiting).has(other)
        and @timers.get(other) == (old @timers).get(other)
    }
  }

  // It leaves no writes behind: the records are as they were, and its draft is gone.
  claim identical(@records, old @records)
  claim every other: Ticket {
    @running.has(other) == (other != ticket and (old @running).has(other))
  }

  if @running.has(ticket) {
    @report(ticket, :expired(if @locks.is_blocked(ticket) { :blocked } else { :running }))
    @drop_attempt(ticket)
  } else {
    @line.leave(ticket)
    @timers.set(ticket, none)
    @giving_way.swap_remove(ticket)
    @report(ticket, :expired(:in_line))
  }
}

// Drops the attempt with its draft, and passes its locks on.
fn Engine.stop(edit self, ticket: Ticket) {
  proved require not @line.waiting.has(ticket)
  claim not @running.has(ticket)

  @drop_attempt(ticket)
  @wake(@locks.release(ticket))
}

// The caller has to release its locks afterward.
fn Engine.drop_attempt(edit self, ticket: Ticket) {
  proved require not @line.waiting.has(ticket)

  @running.swap_remove(ticket)
  @timers.set(ticket, none)
  _ = @running_in_order.remove(ticket)
  @holdups.note_stop(@locks, ticket)
  if @policy.avoids_collisions { @forecast.note_stop(@arrivals[ticket].kind) }
}

fn Engine.wake(edit self, unblocked: [Ticket]) {
  for ticket in unblocked {
    @report(ticket, :unblocked)
    @holdups.note_unblocked(ticket)
    @turns.push((@now, ticket), is_earlier)
  }
}
