import random

test "readers share a lock, and a later one doesn't pass a waiting writer" {
  var locks = Locks.new()
  expect locks.acquire(0, "k", :shared) and locks.acquire(1, "k", :shared)
  expect not locks.acquire(2, "k", :exclusive)
  expect not locks.acquire(3, "k", :shared) and not locks.acquire(4, "k", :shared)
  expect locks.release(0) == []
  expect locks.release(1) == [2]
  expect locks.release(2) == [3, 4]
}

test "a waiter that leaves lets in those behind it" {
  var locks = Locks.new()
  expect locks.acquire(0, "k", :shared)
  expect not locks.acquire(1, "k", :exclusive) and not locks.acquire(2, "k", :shared)
  expect locks.release(1) == [2]
}

test "of those released together, none gets a lock that another frees" {
  var locks = Locks.new()
  expect locks.acquire(0, "k", :exclusive)
  expect not locks.acquire(1, "k", :shared) and not locks.acquire(2, "k", :shared)
  expect not locks.acquire(3, "k", :exclusive) and not locks.acquire(4, "k", :shared)
  expect locks.release_together([0, 1, 3]) == [2, 4]
  expect locks.load == Load { held: 2, blocked: 0 }
}

test "a reader that starts to write goes ahead of the waiters" {
  var locks = Locks.new()
  expect locks.acquire(0, "k", :shared) and locks.acquire(1, "k", :shared)
  expect not locks.acquire(2, "k", :exclusive) and not locks.acquire(0, "k", :exclusive)
  expect locks.release(1) == [0]
}

test "a writer's lock stays exclusive when it reads" {
  var locks = Locks.new()
  expect locks.acquire(0, "k", :exclusive) and locks.acquire(0, "k", :shared)
  expect not locks.acquire(1, "k", :shared)
}

test "a deadlock names those in the ring, and not those behind it" {
  var locks = Locks.new()
  for ticket, key in ["a", "b", "c"] { expect locks.acquire(ticket, key, :exclusive) }
  expect not locks.acquire(3, "a", :shared)
  expect not locks.acquire(0, "b", :shared) and not locks.acquire(1, "c", :shared)
  expect locks.find_deadlock(1) is none
  expect not locks.acquire(2, "a", :shared)
  expect locks.ring_of_holders(2) is some(ring) and ring.sorted() == [0, 1, 2]
  expect locks.find_deadlock(2) is some(found) and locks.latest_in(found) == 2
  expect locks.find_deadlock(3) is none
}

test "a long chain isn't a deadlock until it closes" {
  var locks = Locks.new()
  for ticket in 0..100 { expect locks.acquire(ticket, "k{ticket}", :exclusive) }
  expect not locks.acquire(99, "k98", :shared)
  for ticket in 1..99 { expect not locks.acquire(ticket, "k{ticket - 1}", :shared) }
  expect locks.find_deadlock(98) is none
  expect not locks.acquire(0, "k99", :shared) and locks.ring_of_holders(0)?.size == 100
}

test "two readers that both start to write are deadlocked" {
  var locks = Locks.new()
  expect locks.acquire(0, "k", :shared) and locks.acquire(1, "k", :shared)
  expect not locks.acquire(0, "k", :exclusive) and locks.find_deadlock(0) is none
  expect not locks.acquire(1, "k", :exclusive) and locks.find_deadlock(1) is not none
}

test "a deadlock is found through each writer that's ahead in the queue" {
  var locks = Locks.new()
  expect locks.acquire(0, "a", :shared) and locks.acquire(1, "b", :exclusive)
  expect not locks.acquire(2, "a", :exclusive) and not locks.acquire(3, "a", :exclusive)
  expect not locks.acquire(1, "a", :shared) and not locks.acquire(0, "b", :shared)
  ring = locks.find_deadlock(0) else panic("0 waits for 1, which waits behind 2 and 3")
  expect locks.latest_in(ring) == 2 and locks.release(2) == []
  expect locks.latest_in(ring) == 3 and locks.release(3) == [1]
  expect locks.latest_in(ring) is none and locks.find_deadlock(0) is none
}

test "only a blocked transaction that others wait for is obstructing" {
  var locks = Locks.new()
  for ticket, key in ["a", "b", "c"] { expect locks.acquire(ticket, key, :exclusive) }
  expect not locks.acquire(1, "a", :shared) and locks.latest_obstructor() is none
  expect not locks.acquire(2, "b", :shared) and locks.latest_obstructor() == 1
  expect locks.release(2) == [] and locks.latest_obstructor() is none
}

type FewTickets = Int where 0 <= it < 5
pub type FewKeys = a | b | c

type Action =
  | acquire(FewTickets, FewKeys, Mode)
  | release(FewTickets)
  | release_together(FewTickets, FewTickets)

pub data Grant { ticket: Ticket, key: FewKeys, mode: Mode }

// A model of the table, which learns of grants only from what the calls return.
pub data Ledger { granted: List<Grant> = [], waiting: List<Grant> = [] }

pub fn Ledger.note_request(edit self, grant: Grant, is_granted: Bool) {
  expect is_granted or not @granted.has(grant)
  if is_granted { @granted.push(grant) } else { @waiting.push(grant) }
}

pub fn Ledger.note_release(edit self, released: [Ticket], unblocked: [Ticket]) {
  expect not unblocked.any(ticket => released.has(ticket))
  @granted.retain(grant => not released.has(grant.ticket))
  @granted.extend(@waiting.filter(grant => unblocked.has(grant.ticket)))
  @waiting.retain(grant => not released.has(grant.ticket) and not unblocked.has(grant.ticket))
}

test "grants never conflict, and the load and the obstructor match a plain count" (
  actions: List<Action>,
) {
  var locks = Locks.new(), ledger = Ledger {}
  for action in actions {
    match action {
      :acquire(ticket, key, mode) => {
        if ledger.waiting.any(other => other.ticket == ticket) { continue }
        ledger.note_request(Grant { ticket, key, mode }, locks.acquire(ticket, key.name, mode))
      }
      :release(ticket) => ledger.note_release([ticket], locks.release(ticket))
      :release_together(first, second) => {
        ledger.note_release([first, second], locks.release_together([first, second]))
      }
    }

    Ledger { granted, waiting } = ledger
    for writer in granted.filter(grant => grant.mode is :exclusive) {
      expect granted.all(other => other.key != writer.key or other.ticket == writer.ticket)
    }

    for waiter in waiting {
      expect granted.any(other => other.key == waiter.key and other.ticket != waiter.ticket)
    }

    held = Set.of(granted.map(grant => (grant.ticket, grant.key)))
    blocked = held.count(lock => waiting.any(waiter => waiter.ticket == lock.0))
    expect locks.load == Load { held: held.size, blocked }

    obstructors = waiting.map(waiter => waiter.ticket).filter(ticket => {
      waiting.any(other => other.ticket != ticket and held.has((ticket, other.key)))
    })

    expect locks.latest_obstructor() == obstructors.max()
  }
}

// Checks every search for a ring through a transaction that has just blocked, and releases it if
// there is one.
fn Locks.check_searches(edit self, ticket: Ticket, tickets: Int) {
  // Let everyone who can finish do so.
  var rest = copy self
  for _ in 0..tickets {
    for other in 0..tickets {
      if not rest.is_blocked(other) { _ = rest.release(other) }
    }
  }

  is_stuck = rest.is_blocked(ticket)
  for way in Way.all {
    for budget in [3, 999] {
      // It searches a copy, so that no search is helped by the lists that another brought up to
      // date.
      var trial = copy self, search = Search.new(ticket, budget)
      if trial.follow(way, edit search) is none {
        expect if search.budget > 0 { not is_stuck } else { budget == 3 }
      } else {
        expect is_stuck
      }
    }
  }

  expect (@find_deadlock(ticket) is not none) == is_stuck
  if is_stuck { _ = @release(ticket) }
}

test "a deadlock is found exactly when somebody could never finish" (
  requests: List<(FewTickets, FewKeys, Mode)>,
) {
  var locks = Locks.new()
  for (ticket, key, mode) in requests {
    if locks.is_blocked(ticket) or locks.acquire(ticket, key.name, mode) { continue }
    locks.check_searches(ticket, 5)
  }
}

test "what's set aside is found again, however long transactions come and go" (seed: Int) {
  // The second has more than a few holders to a key, and the third more than a few keys to a
  // holder.
  (tickets, keys, steps_per_write) = each((10, 8, 3), (30, 3, 30), (5, 60, 30))
  var rng = random.new(seed), locks = Locks.new()
  for _ in 0..400 {
    ticket = rng.below(tickets)
    if rng.below(if locks.is_blocked(ticket) { 4 } else { 40 }) == 0 { _ = locks.release(ticket) }
    if locks.is_blocked(ticket) { continue }
    mode: Mode = if rng.below(steps_per_write) == 0 { :exclusive } else { :shared }
    if not locks.acquire(ticket, "k{rng.below(keys)}", mode) {
      locks.check_searches(ticket, tickets)
    }

    // A search behind is rare in so small a table, and it sets waiters aside.
    if locks.is_blocked(ticket) and rng.below(4) == 0 {
      var search = Search.new(ticket, 999)
      expect locks.follow(:behind, edit search) is none
    }

    if rng.below(4) > 0 { continue }
    obstructors = locks.owners.keys().filter(holder => {
      locks.is_blocked(holder) and locks.owners.any((other, owner) => {
        other != holder and owner.awaited is some(wait) and locks.owners[holder].keys.has(wait.key)
      })
    })

    expect locks.latest_obstructor() == obstructors.max()
  }

  for ticket in 0..tickets { _ = locks.release(ticket) }
  expect locks.wanted_keys == Shortlists.new()
  expect locks.blocked_readers == Shortlists.new() and locks.obstructing_waiters == Shortlists.new()
}
