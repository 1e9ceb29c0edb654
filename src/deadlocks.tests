import random
import ./holdups { TrackedLocks, has_empty_lists }
import ./locks { FewKeys, FewTickets, Mode, obstructors_in }

fn TrackedLocks.find_deadlock(edit self, ticket: Ticket) -> Ring? {
  find_deadlock(@locks, edit @holdups, ticket)
}

fn TrackedLocks.ring_of_holders(edit self, ticket: Ticket) -> List<Ticket>? {
  ring_of_holders(@locks, edit @holdups, ticket)
}

test "a deadlock names those in the ring, and not those behind it" {
  var tracked = TrackedLocks {}
  for ticket, key in ["a", "b", "c"] { expect tracked.acquire(ticket, key, :exclusive) }
  expect not tracked.acquire(3, "a", :shared)
  expect not tracked.acquire(0, "b", :shared) and not tracked.acquire(1, "c", :shared)
  expect tracked.find_deadlock(1) is none
  expect not tracked.acquire(2, "a", :shared)
  expect tracked.ring_of_holders(2) is some(ring) and ring.sorted() == [0, 1, 2]
  expect tracked.find_deadlock(2) is some(found) and found.latest(tracked.locks) == 2
  expect tracked.find_deadlock(3) is none
}

test "a long chain isn't a deadlock until it closes" {
  var tracked = TrackedLocks {}
  for ticket in 0..100 { expect tracked.acquire(ticket, "k{ticket}", :exclusive) }
  expect not tracked.acquire(99, "k98", :shared)
  for ticket in 1..99 { expect not tracked.acquire(ticket, "k{ticket - 1}", :shared) }
  expect tracked.find_deadlock(98) is none
  expect not tracked.acquire(0, "k99", :shared) and tracked.ring_of_holders(0)?.size == 100
}

test "two readers that both start to write are deadlocked" {
  var tracked = TrackedLocks {}
  expect tracked.acquire(0, "k", :shared) and tracked.acquire(1, "k", :shared)
  expect not tracked.acquire(0, "k", :exclusive) and tracked.find_deadlock(0) is none
  expect not tracked.acquire(1, "k", :exclusive) and tracked.find_deadlock(1) is not none
}

test "a deadlock is found through each writer that's ahead in the queue" {
  var tracked = TrackedLocks {}
  expect tracked.acquire(0, "a", :shared) and tracked.acquire(1, "b", :exclusive)
  expect not tracked.acquire(2, "a", :exclusive) and not tracked.acquire(3, "a", :exclusive)
  expect not tracked.acquire(1, "a", :shared) and not tracked.acquire(0, "b", :shared)
  ring = tracked.find_deadlock(0) else panic("0 waits for 1, which waits behind 2 and 3")
  expect ring.latest(tracked.locks) == 2 and tracked.release(2) == []
  expect ring.latest(tracked.locks) == 3 and tracked.release(3) == [1]
  expect ring.latest(tracked.locks) is none and tracked.find_deadlock(0) is none
}

// Checks every search for a ring through a transaction that has just blocked, and releases it if
// there is one.
fn TrackedLocks.check_searches(edit self, ticket: Ticket, tickets: Int) {
  // Let everyone who can finish do so.
  var rest = copy @locks
  for _ in 0..tickets {
    for other in 0..tickets {
      if not rest.is_blocked(other) { _ = rest.release(other) }
    }
  }

  is_stuck = rest.is_blocked(ticket)
  for way in Way.all {
    for budget in [3, 999] {
      // It searches a copy, so that no search is helped by the lists that another brought up to
      // date.
      var trial = copy @holdups, search = Search.new(ticket, budget)
      if search.follow(way, @locks, edit trial) is none {
        expect if search.budget > 0 { not is_stuck } else { budget == 3 }
      } else {
        expect is_stuck
      }
    }
  }

  expect (@find_deadlock(ticket) is not none) == is_stuck
  if is_stuck { _ = @release(ticket) }
}

test "a deadlock is found exactly when somebody could never finish" (
  requests: List<(FewTickets, FewKeys, Mode)>,
) {
  var tracked = TrackedLocks {}
  for (ticket, key, mode) in requests {
    if tracked.locks.is_blocked(ticket) or tracked.acquire(ticket, key.name, mode) { continue }
    tracked.check_searches(ticket, 5)
  }
}

test "what's set aside is found again, however long transactions come and go" (seed: Int) {
  // The second has more than a few holders to a key, and the third more than a few keys to a
  // holder.
  (tickets, keys, steps_per_write) = each((10, 8, 3), (30, 3, 30), (5, 60, 30))
  var rng = random.new(seed), tracked = TrackedLocks {}
  for _ in 0..400 {
    ticket = rng.below(tickets)
    if rng.below(if tracked.locks.is_blocked(ticket) { 4 } else { 40 }) == 0 {
      _ = tracked.release(ticket)
    }

    if tracked.locks.is_blocked(ticket) { continue }
    mode: Mode = if rng.below(steps_per_write) == 0 { :exclusive } else { :shared }
    if not tracked.acquire(ticket, "k{rng.below(keys)}", mode) {
      tracked.check_searches(ticket, tickets)
    }

    // A search behind is rare in so small a table, and it sets waiters aside.
    if tracked.locks.is_blocked(ticket) and rng.below(4) == 0 {
      var search = Search.new(ticket, 999)
      expect search.follow(:behind, tracked.locks, edit tracked.holdups) is none
    }

    if rng.below(4) == 0 {
      expect tracked.latest_obstructor() == obstructors_in(tracked.locks).max()
    }
  }

  for ticket in 0..tickets { _ = tracked.release(ticket) }
  expect has_empty_lists(tracked.holdups)
}
