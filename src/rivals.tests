import random
import ./locks { FewKeys, Grant, Ledger, Mode }

fn all_rivals(locks: Locks, ticket: Ticket) -> List<Ticket> {
  sample_rivals(locks, ticket, 9).map(rival => rival.ticket)
}

test "a writer's rivals are the readers, and a later reader's is that writer" {
  var locks = Locks.new()
  expect locks.acquire(0, "k", :shared) and locks.acquire(1, "k", :shared)
  expect not locks.acquire(2, "k", :exclusive)
  expect all_rivals(locks, 2) == [0, 1] and all_rivals(locks, 0) == []
  expect sample_rivals(locks, 2, 1).map(rival => rival.stands_for) == [2]
  expect not locks.acquire(3, "k", :shared) and not locks.acquire(4, "k", :shared)
  expect all_rivals(locks, 4) == [2]
  expect first_rival(locks, 2) == 0 and first_rival(locks, 4) == 2
  expect first_rival(locks, 0) is none
}

test "a reader that waits to write isn't its own rival, and counts once as another's" {
  var locks = Locks.new()
  expect locks.acquire(0, "k", :shared) and locks.acquire(1, "k", :shared)
  expect not locks.acquire(0, "k", :exclusive)
  expect all_rivals(locks, 0) == [1] and first_rival(locks, 0) == 1
  expect not locks.acquire(2, "k", :exclusive) and all_rivals(locks, 2) == [0, 1]
  expect not locks.acquire(3, "k", :shared) and all_rivals(locks, 3) == [0, 2]
}

// Each waiter names all that it waits behind, but for those that it has already collided with.
test "two that keep running are rivals once, whichever waits first" (seed: Int) {
  var rng = random.new(seed), locks = Locks.new(), collided = Set<(Ticket, Ticket)>()
  var ledger = Ledger {}
  for _ in 0..300 {
    ticket = rng.below(5)
    if rng.below(6) == 0 {
      ledger.note_release([ticket], locks.release(ticket))
      collided.retain(pair => pair.0 != ticket and pair.1 != ticket)
    }

    if locks.is_blocked(ticket) { continue }
    grant = Grant { ticket, key: FewKeys.all[rng.below(3)], mode: Mode.all[rng.below(3) / 2] }
    is_granted = locks.acquire(ticket, grant.key.name, grant.mode)
    ledger.note_request(grant, is_granted)
    if is_granted { continue }

    Ledger { granted, waiting } = ledger
    is_holder = granted.any(other => other.ticket == ticket and other.key == grant.key)
    var rivals = List<Ticket>()
    for other in granted + waiting.filter(_ => not is_holder) {
      if other.ticket == ticket or other.key != grant.key { continue }
      if other.mode is :shared and grant.mode is :shared { continue }
      pair = (min(ticket, other.ticket), max(ticket, other.ticket))
      if collided.add(pair) { rivals.push(other.ticket) }
    }

    expect all_rivals(locks, ticket).sorted() == rivals.sorted()
  }
}
