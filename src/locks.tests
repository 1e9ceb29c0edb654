import ./holdups { TrackedLocks }

test "readers share a lock, and a later one doesn't pass a waiting writer" {
  var locks = Locks.new()
  expect locks.acquire(0, "k", :shared) and locks.acquire(1, "k", :shared)
  expect not locks.acquire(2, "k", :exclusive)
  expect not locks.acquire(3, "k", :shared) and not locks.acquire(4, "k", :shared)
  expect locks.release(0) == []
  expect locks.release(1) == [2]
  expect locks.release(2) == [3, 4]
}

test "a waiter that leaves lets in those behind it" {
  var locks = Locks.new()
  expect locks.acquire(0, "k", :shared)
  expect not locks.acquire(1, "k", :exclusive) and not locks.acquire(2, "k", :shared)
  expect locks.release(1) == [2]
}

test "of those released together, none gets a lock that another frees" {
  var locks = Locks.new()
  expect locks.acquire(0, "k", :exclusive)
  expect not locks.acquire(1, "k", :shared) and not locks.acquire(2, "k", :shared)
  expect not locks.acquire(3, "k", :exclusive) and not locks.acquire(4, "k", :shared)
  expect locks.release_together([0, 1, 3]) == [2, 4]
  expect locks.load == Load { held: 2, blocked: 0 }
}

test "a reader that starts to write goes ahead of the waiters" {
  var locks = Locks.new()
  expect locks.acquire(0, "k", :shared) and locks.acquire(1, "k", :shared)
  expect not locks.acquire(2, "k", :exclusive) and not locks.acquire(0, "k", :exclusive)
  expect locks.release(1) == [0]
}

test "a writer's lock stays exclusive when it reads" {
  var locks = Locks.new()
  expect locks.acquire(0, "k", :exclusive) and locks.acquire(0, "k", :shared)
  expect not locks.acquire(1, "k", :shared)
}

pub type FewTickets = Int where 0 <= it < 5
pub type FewKeys = a | b | c

type Action =
  | acquire(FewTickets, FewKeys, Mode)
  | release(FewTickets)
  | release_together(FewTickets, FewTickets)

pub data Grant { ticket: Ticket, key: FewKeys, mode: Mode }

// A model of the table, which learns of grants only from what the calls return.
pub data Ledger { granted: List<Grant> = [], waiting: List<Grant> = [] }

pub fn Ledger.note_request(edit self, grant: Grant, is_granted: Bool) {
  expect is_granted or not @granted.has(grant)
  if is_granted { @granted.push(grant) } else { @waiting.push(grant) }
}

pub fn Ledger.note_release(edit self, released: [Ticket], unblocked: [Ticket]) {
  expect not unblocked.any(ticket => released.has(ticket))
  @granted.retain(grant => not released.has(grant.ticket))
  @granted.extend(@waiting.filter(grant => unblocked.has(grant.ticket)))
  @waiting.retain(grant => not released.has(grant.ticket) and not unblocked.has(grant.ticket))
}

test "grants never conflict, and the load and the obstructor match a plain count" (
  actions: List<Action>,
) {
  var tracked = TrackedLocks {}, ledger = Ledger {}
  for action in actions {
    match action {
      :acquire(ticket, key, mode) => {
        if ledger.waiting.any(other => other.ticket == ticket) { continue }
        ledger.note_request(Grant { ticket, key, mode }, tracked.acquire(ticket, key.name, mode))
      }
      :release(ticket) => ledger.note_release([ticket], tracked.release(ticket))
      :release_together(first, second) => {
        ledger.note_release([first, second], tracked.release_together([first, second]))
      }
    }

    Ledger { granted, waiting } = ledger
    for writer in granted.filter(grant => grant.mode is :exclusive) {
      expect granted.all(other => other.key != writer.key or other.ticket == writer.ticket)
    }

    for waiter in waiting {
      expect granted.any(other => other.key == waiter.key and other.ticket != waiter.ticket)
    }

    held = Set.of(granted.map(grant => (grant.ticket, grant.key)))
    blocked = held.count(lock => waiting.any(waiter => waiter.ticket == lock.0))
    expect tracked.locks.load == Load { held: held.size, blocked }

    obstructors = waiting.map(waiter => waiter.ticket).filter(ticket => {
      waiting.any(other => other.ticket != ticket and held.has((ticket, other.key)))
    })

    expect tracked.latest_obstructor() == obstructors.max()
  }
}

// Finds them by trying every pair of transactions.
pub fn obstructors_in(locks: Locks) -> List<Ticket> {
  locks.owners.keys().filter(holder => {
    locks.is_blocked(holder) and locks.owners.any((other, owner) => {
      other != holder and owner.awaited is some(wait) and locks.owners[holder].keys.has(wait.key)
    })
  })
}
