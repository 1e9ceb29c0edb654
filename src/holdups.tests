import ./locks { Mode }

// A lock table whose holdups are told what the engine would tell them.
pub data TrackedLocks { locks: Locks = Locks.new(), holdups: Holdups = Holdups.new() }

pub fn TrackedLocks.acquire(edit self, ticket: Ticket, key: Str, mode: Mode) -> Bool {
  if @locks.acquire(ticket, key, mode) { return true }
  @holdups.note_wait(@locks, ticket, key)
  false
}

pub fn TrackedLocks.release(edit self, ticket: Ticket) -> List<Ticket> {
  @holdups.note_stop(@locks, ticket)
  @wake(@locks.release(ticket))
}

pub fn TrackedLocks.release_together(edit self, tickets: [Ticket]) -> List<Ticket> {
  for ticket in tickets { @holdups.note_stop(@locks, ticket) }
  @wake(@locks.release_together(tickets))
}

fn TrackedLocks.wake(edit self, take unblocked: List<Ticket>) -> List<Ticket> {
  for ticket in unblocked { @holdups.note_unblocked(ticket) }
  unblocked
}

pub fn TrackedLocks.latest_obstructor(edit self) -> Ticket? { @holdups.latest_obstructor(@locks) }

pub fn has_empty_lists(holdups: Holdups) -> Bool {
  holdups.lagging_lists == Lists { unlisted: holdups.lagging_lists.unlisted }
}

test "only a blocked transaction that others wait for is obstructing" {
  var tracked = TrackedLocks {}
  for ticket, key in ["a", "b", "c"] { expect tracked.acquire(ticket, key, :exclusive) }
  expect not tracked.acquire(1, "a", :shared) and tracked.latest_obstructor() is none
  expect not tracked.acquire(2, "b", :shared) and tracked.latest_obstructor() == 1
  expect tracked.release(2) == [] and tracked.latest_obstructor() is none
}
