test "readers share a lock, and a later one doesn't pass a waiting writer" {
  var locks = Locks.new()
  expect locks.acquire(0, "k", :shared) and locks.acquire(1, "k", :shared)
  expect not locks.acquire(2, "k", :exclusive)
  expect not locks.acquire(3, "k", :shared) and not locks.acquire(4, "k", :shared)
  expect locks.release(0) == []
  expect locks.release(1) == [2]
  expect locks.release(2) == [3, 4]
}

test "a waiter that leaves lets in those behind it" {
  var locks = Locks.new()
  expect locks.acquire(0, "k", :shared)
  expect not locks.acquire(1, "k", :exclusive) and not locks.acquire(2, "k", :shared)
  expect locks.release(1) == [2]
}

test "a reader that starts to write goes ahead of the waiters" {
  var locks = Locks.new()
  expect locks.acquire(0, "k", :shared) and locks.acquire(1, "k", :shared)
  expect not locks.acquire(2, "k", :exclusive) and not locks.acquire(0, "k", :exclusive)
  expect locks.release(1) == [0]
}

test "a writer's lock stays exclusive when it reads" {
  var locks = Locks.new()
  expect locks.acquire(0, "k", :exclusive) and locks.acquire(0, "k", :shared)
  expect not locks.acquire(1, "k", :shared)
}

type FewTickets = Int where 0 <= it < 5
type FewKeys = a | b | c
type Action = acquire(FewTickets, FewKeys, Mode) | release(FewTickets)
data Grant { ticket: Int, key: FewKeys, mode: Mode }

// The model learns of grants only from what the calls return.
test "grants never conflict, and the load matches a plain count" (actions: List<Action>) {
  var locks = Locks.new(), granted = List<Grant>(), waiting = List<Grant>()
  for action in actions {
    match action {
      :acquire(ticket, key, mode) => {
        if waiting.any(other => other.ticket == ticket) { continue }
        grant = Grant { ticket, key, mode }
        if locks.acquire(ticket, key.name, mode) {
          granted.push(grant)
        } else {
          waiting.push(grant)
        }
      }
      :release(ticket) => {
        unblocked = locks.release(ticket)
        granted.retain(grant => grant.ticket != ticket)
        granted.extend(waiting.filter(grant => unblocked.any(other => other == grant.ticket)))
        waiting.retain(grant => grant.ticket != ticket and not granted.has(grant))
      }
    }

    for writer in granted.filter(grant => grant.mode is :exclusive) {
      expect granted.all(other => other.key != writer.key or other.ticket == writer.ticket)
    }

    for waiter in waiting {
      expect granted.any(other => other.key == waiter.key and other.ticket != waiter.ticket)
    }

    held = Set.of(granted.map(grant => (grant.ticket, grant.key)))
    blocked = held.count(lock => waiting.any(waiter => waiter.ticket == lock.0))
    expect locks.load == Load { held: held.size, blocked }
  }
}
