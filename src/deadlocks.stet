// The lock table's search for deadlocks.
part of locks

// Returns those in a ring of waits that this transaction is part of, if there is one.
pub fn Locks.find_deadlock(edit self, ticket: Ticket) -> List<Ticket>? {
  holders = try @ring_of_holders(ticket)
  holders + holders.filter_map(holder => @writer_ahead_of(holder))
}

// Finds a ring in which each waits for a key that the next one holds. A reader that could share the
// key waits for its holders by way of a writer, who is left out here.
fn Locks.ring_of_holders(edit self, ticket: Ticket) -> List<Ticket>? {
  // These two shortcuts keep a long chain of waiters, or a crowd of readers, from being searched.
  if not @is_obstructing(ticket) { return none }
  if @fellow_upgrader(ticket) is some(other) { return [other, ticket] }

  var reached_from = Map<Ticket, Ticket>(), pending: List<Ticket> = [ticket]
  var budget = 16
  while pending.pop() is some(waiter) {
    // A long chain ahead needn't be followed, if the one behind is short.
    if reached_from.size > budget {
      if @rules_out_deadlock(ticket, budget) { return none }
      budget *= 2
    }

    (key, _) = @owners.get(waiter)?.awaited else continue
    holders = @by_key[key].holders
    if waiter != ticket and holders.has(ticket) { return path_back(waiter, reached_from) }
    for holder in holders {
      if holder == ticket or reached_from.has(holder) { continue }
      reached_from[holder] = waiter
      pending.push(holder)
    }
  }

  none
}

// Follows those who wait for the transaction, and those who wait for them. Returns true if that
// ends within `budget` steps, and never leads back to it.
fn Locks.rules_out_deadlock(self, ticket: Ticket, budget: Int) -> Bool {
  var reached = Set<Ticket>(), pending: List<Ticket> = [ticket], steps = 0
  while pending.pop() is some(holder) {
    for key in @owners[holder].keys {
      waiters = @by_key[key].waiters
      steps += 1 + waiters.size
      if steps > budget { return false }
      for waiter in waiters {
        if waiter.ticket == holder { continue }
        if waiter.ticket == ticket { return false }
        if reached.add(waiter.ticket) { pending.push(waiter.ticket) }
      }
    }
  }

  true
}

// Finds another reader that waits, as this one does, to write the key that they share. Such waiters
// are at the front of the queue.
fn Locks.fellow_upgrader(self, ticket: Ticket) -> Ticket? {
  (key, _) = try @owners.get(ticket)?.awaited
  lock = @by_key[key]
  other = (try lock.waiters.get(1)).ticket
  if lock.waiters[0].ticket == ticket and lock.holders.has(other) { other } else { none }
}

fn path_back(end: Ticket, reached_from: Map<Ticket, Ticket>) -> List<Ticket> {
  var path: List<Ticket> = [end], at = end
  while reached_from.get(at) is some(previous) {
    path.push(previous)
    at = previous
  }

  path
}
