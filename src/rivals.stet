// A blocked transaction's rivals are the holders and the earlier waiters that its request conflicts
// with. The forecast learns from them, and shed work gives way to one.
import random
import ./locks { Locks, conflicts }
import ./script { Ticket }

pub fn first_rival(locks: Locks, ticket: Ticket) -> Ticket? {
  if locks.writer_ahead_of(ticket) is some(writer) { return writer }
  wait = try locks.wait_of(ticket)
  holders = locks.by_key[wait.key].holders
  holders.key_at(if holders.key_at(0) == ticket { 1 } else { 0 })
}

pub data Rival { ticket: Ticket, stands_for: Size }

// Returns the rivals of a transaction that has just blocked, except those that have already had it
// as theirs. So that a pileup doesn't make every wait slow, it looks at no more than `most` holders
// and `most` waiters, who stand for the rest.
pub fn sample_rivals(locks: Locks, ticket: Ticket, most: Size) -> List<Rival> {
  wait = locks.wait_of(ticket) else return []
  lock = locks.by_key[wait.key]
  var rivals = List<Rival>()
  if conflicts(lock.mode, wait.mode) {
    sample(lock.holders.size, most, ticket, (position, stands_for) => {
      holder = lock.holders.key_at(position)
      if holder != ticket and not blocked_behind(locks, holder, ticket) {
        rivals.push(Rival { ticket: holder, stands_for })
      }
    })
  }

  // An upgrade has joined the queue at the front, and any other wait at the back.
  ahead = if wait.is_upgrade { 0 } else { lock.waiters.size - 1 }
  sample(ahead, most, ticket, (position, stands_for) => {
    waiter = lock.waiters[position]
    is_counted = conflicts(lock.mode, wait.mode) and lock.holders.has(waiter.ticket)
    if conflicts(waiter.mode, wait.mode) and not is_counted {
      rivals.push(Rival { ticket: waiter.ticket, stands_for })
    }
  })

  rivals
}

// Whether the waiter is blocked, and `rival`, which has taken a step since, was a rival when it
// blocked. No wait is granted while a rival is running, so their earlier waits needn't be kept.
fn blocked_behind(locks: Locks, waiter: Ticket, rival: Ticket) -> Bool {
  wait = locks.wait_of(waiter) else return false
  lock = locks.by_key[wait.key]
  if not (lock.holders.has(rival) and conflicts(lock.mode, wait.mode)) { return false }

  // A reader's rivals don't include a holder that only asked to write after the reader blocked.
  wait.mode is :exclusive or not locks.upgraded_during(rival, wait)
}

// Cuts 0..size into at most `most` parts, and passes on a position in each, with the part's size.
// The positions are drawn, since even steps could keep in time with a pattern in the script.
fn sample(size: Size, most: Size, seed: Int, visit: fn(Size, Size)) {
  var rng = random.new(seed)
  parts = min(size, most)
  for index in 0..parts {
    start = size * index / parts
    length = size * (index + 1) / parts - start
    visit(start + rng.below(length), length)
  }
}
