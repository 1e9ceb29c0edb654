// The lock table's search for deadlocks.
//
// One wait can close several rings, and the first that's found decides who is shed. So the order of
// the search, with both of these numbers, can change a run's outcome and not just its speed.
part of locks

const first_budget = 64
const max_holders_in_order = 16

// A ring of waits. Each of `readers` waits in it for the first writer ahead of it. Once that one is
// shed, the next takes its place, so the ring needn't be searched for again.
pub type Ring { latest_holder: Ticket, readers: List<Ticket> }

// Returns a ring that this transaction is part of, if there is one. It has to be in any ring that
// there is, as the last one to block is when each ring is broken at once.
pub fn Locks.find_deadlock(edit self, ticket: Ticket) -> Ring? {
  holders = try @ring_of_holders(ticket)
  Ring {
    latest_holder: holders.max() else panic("a ring has members"),
    readers: holders.filter(holder => @writer_ahead_of(holder) is not none),
  }
}

// Returns the ring's latest arrival, or none if it's broken. Since the ring was found, nobody may
// have been released but those that this returned.
pub fn Locks.latest_in(self, ring: Ring) -> Ticket? {
  if not @is_blocked(ring.latest_holder) { return none }
  var latest = ring.latest_holder
  for reader in ring.readers { latest = max(latest, try @writer_ahead_of(reader)) }
  latest
}

// Finds a ring in which each waits for a key that the next one holds. A reader that could share the
// key waits for its holders by way of a writer, who is left out here.
fn Locks.ring_of_holders(edit self, ticket: Ticket) -> List<Ticket>? {
  if @fellow_upgrader(ticket) is some(other) { return [other, ticket] }
  if not @is_obstructing(ticket) { return none }

  // Either search settles it, if it ends within its budget. So a crowd or a long chain on one side
  // costs no more than what's on the other.
  var budget = first_budget
  loop {
    for way in Way.all {
      var search = Search.new(ticket, budget)
      if @follow(way, edit search) is some(end) { return search.path_to(end) }
      if search.budget > 0 { return none }
    }

    budget *= 2
  }
}

type Way = ahead | behind

// Returns one that closes a ring with the search's start.
fn Locks.follow(edit self, way: Way, edit search: Search) -> Ticket? {
  match way {
    :ahead => @follow_ahead(edit search)
    :behind => @follow_behind(edit search)
  }
}

// Follows those that the start waits for, to one that waits for the start.
fn Locks.follow_ahead(edit self, edit search: Search) -> Ticket? {
  while search.pending.pop() is some(waiter) {
    key = (@wait_of(waiter) else continue).key
    lock = @by_key[key]
    if waiter != search.start and lock.holders.has(search.start) { return waiter }

    // The last one reached is followed first. That's the last in the lock's own order or, in a
    // crowd, the earliest arrival of the blocked holders that the budget covers.
    if lock.holders.size <= max_holders_in_order {
      for holder in lock.holders { search.reach(holder, waiter) }
    } else if search.seen_keys.add(key) {
      for holder in @blocked_holders(key, search.budget) { search.reach(holder, waiter) }
    }
  }

  none
}

// Follows those that wait for the start, to one that the start waits for.
fn Locks.follow_behind(edit self, edit search: Search) -> Ticket? {
  @update_shortlists()
  awaited = copy (try @wait_of(search.start)).key
  forerunner = @forerunner(search.start, awaited)
  while search.pending.pop() is some(holder) {
    if holder != search.start and @owners[holder].keys.has(awaited) { return holder }
    for key in keys_wanted_from(holder, search.budget, edit @wanted_keys, @by_key) {
      search.budget -= 1

      // A ring through a key that the forerunner holds would have been broken already. So a crowd
      // that holds one key and queues for another only pays for one search.
      if forerunner is some(other) and @owners[other].keys.has(key) { continue }
      if not search.seen_keys.add(key) { continue }
      waiters = @obstructing_waiters.find(key, search.budget, waiter => {
        not keys_wanted_from(waiter, 1, edit @wanted_keys, @by_key).is_empty()
      })

      for waiter in waiters { search.reach(waiter, holder) }
    }
  }

  none
}

// The one just ahead of a transaction that's last in the key's queue.
fn Locks.forerunner(self, ticket: Ticket, key: Str) -> Ticket? {
  waiters = @by_key[key].waiters
  if waiters.last()?.ticket == ticket { waiters.get(waiters.size - 2)?.ticket } else { none }
}

// Finds another reader that waits, as this one does, to write the key that they share. Such waiters
// are at the front of the queue.
fn Locks.fellow_upgrader(self, ticket: Ticket) -> Ticket? {
  wait = try @wait_of(ticket)
  lock = @by_key[wait.key]
  other = (try lock.waiters.get(1)).ticket
  if lock.waiters[0].ticket == ticket and lock.holders.has(other) { other } else { none }
}

// A search along waits, which reaches nobody new once it has spent its budget of steps.
type Search {
  start: Ticket,
  budget: Int,
  pending: List<Ticket>,
  reached_from: Map<Ticket, Ticket> = Map(),
  seen_keys: Set<Text> = Set(),
}

fn Search.new(start: Ticket, budget: Int) -> Search {
  var search = Search { start, budget, pending: [start] }
  search.reached_from.reserve(max_holders_in_order)
  search
}

fn Search.reach(edit self, ticket: Ticket, previous: Ticket) {
  if @budget <= 0 { return }
  @budget -= 1
  if ticket == @start or @reached_from.has(ticket) { return }
  @reached_from[ticket] = previous
  @pending.push(ticket)
}

fn Search.path_to(self, end: Ticket) -> List<Ticket> {
  var path: List<Ticket> = [end], at = end
  while @reached_from.get(at) is some(previous) {
    path.push(previous)
    at = previous
  }

  path
}
