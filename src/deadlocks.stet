// Searches the lock table for deadlocks.
//
// One wait can close several rings, and the first that's found decides who is shed. So the order of
// the search, with both of these numbers, can change a run's outcome and not just its speed.
import ./holdups { Holdups }
import ./locks { Lock, Locks }
import ./script { Ticket }

const first_budget = 64
const max_holders_in_order = 16

// A ring of waits. Each of `readers` waits in it for the first writer ahead of it. Once that one is
// shed, the next takes its place, so the ring needn't be searched for again.
pub type Ring { latest_holder: Ticket, readers: List<Ticket> }

// Returns a ring that this transaction is part of, if there is one. It has to be in any ring that
// there is, as the last one to block is when each ring is broken at once.
pub fn find_deadlock(locks: Locks, edit holdups: Holdups, ticket: Ticket) -> Ring? {
  holders = try ring_of_holders(locks, edit holdups, ticket)
  Ring {
    latest_holder: holders.max() else panic("a ring has members"),
    readers: holders.filter(holder => locks.writer_ahead_of(holder) is not none),
  }
}

// Returns the ring's latest arrival, or none if it's broken. Since the ring was found, nobody may
// have been released but those that this returned.
pub fn Ring.latest(self, locks: Locks) -> Ticket? {
  if not locks.is_blocked(@latest_holder) { return none }
  var latest = @latest_holder
  for reader in @readers { latest = max(latest, try locks.writer_ahead_of(reader)) }
  latest
}

// Finds a ring in which each waits for a key that the next one holds. A reader that could share the
// key waits for its holders by way of a writer, who is left out here.
fn ring_of_holders(locks: Locks, edit holdups: Holdups, ticket: Ticket) -> List<Ticket>? {
  if fellow_upgrader(locks, ticket) is some(other) { return [other, ticket] }
  if not holdups.is_obstructing(locks, ticket) { return none }

  // Either search settles it, if it ends within its budget. So a crowd or a long chain on one side
  // costs no more than what's on the other.
  var budget = first_budget
  loop {
    for way in Way.all {
      var search = Search.new(ticket, budget)
      if search.follow(way, locks, edit holdups) is some(end) { return search.path_to(end) }
      if search.budget > 0 { return none }
    }

    budget *= 2
  }
}

// A search along waits, which reaches nobody new once it has spent its budget of steps.
type Search {
  start: Ticket,
  budget: Int,
  pending: List<Ticket>,
  reached_from: Map<Ticket, Ticket> = Map(),
  seen_keys: Set<Text> = Set(),
}

fn Search.new(start: Ticket, budget: Int) -> Search {
  var search = Search { start, budget, pending: [start] }
  search.reached_from.reserve(max_holders_in_order)
  search
}

fn Search.reach(edit self, ticket: Ticket, previous: Ticket) {
  if @budget <= 0 { return }
  @budget -= 1
  if ticket == @start or @reached_from.has(ticket) { return }
  @reached_from[ticket] = previous
  @pending.push(ticket)
}

fn Search.path_to(self, end: Ticket) -> List<Ticket> {
  var path: List<Ticket> = [end], at = end
  while @reached_from.get(at) is some(previous) {
    path.push(previous)
    at = previous
  }

  path
}

type Way = ahead | behind

// Returns one that closes a ring with the search's start.
fn Search.follow(edit self, way: Way, locks: Locks, edit holdups: Holdups) -> Ticket? {
  match way {
    :ahead => @follow_ahead(locks, edit holdups)
    :behind => @follow_behind(locks, edit holdups)
  }
}

// Follows those that the start waits for, to one that waits for the start.
fn Search.follow_ahead(edit self, locks: Locks, edit holdups: Holdups) -> Ticket? {
  while @pending.pop() is some(waiter) {
    key = (locks.wait_of(waiter) else continue).key
    lock = locks.by_key[key]
    if waiter != @start and lock.holders.has(@start) { return waiter }

    // The last one reached is followed first. That's the last in the lock's own order or, in a
    // crowd, the earliest arrival of the blocked holders that the budget covers.
    if lock.holders.size <= max_holders_in_order {
      for holder in lock.holders { @reach(holder, waiter) }
    } else if @seen_keys.add(key) {
      for holder in holdups.blocked_holders(locks, key, @budget) { @reach(holder, waiter) }
    }
  }

  none
}

// Follows those that wait for the start, to one that the start waits for.
fn Search.follow_behind(edit self, locks: Locks, edit holdups: Holdups) -> Ticket? {
  awaited = locks.by_key[(try locks.wait_of(@start)).key]
  forerunner = forerunner_of(@start, awaited)
  while @pending.pop() is some(holder) {
    if holder != @start and awaited.holders.has(holder) { return holder }
    for key in holdups.keys_wanted_from(locks, holder, @budget) {
      @budget -= 1

      // A ring through a key that the forerunner holds would have been broken already. So a crowd
      // that holds one key and queues for another only pays for one search.
      if forerunner is some(other) and locks.keys_of(other).has(key) { continue }
      if not @seen_keys.add(key) { continue }
      for waiter in holdups.obstructing_waiters(locks, key, @budget) { @reach(waiter, holder) }
    }
  }

  none
}

// The one just ahead of a transaction that's last in the lock's queue.
fn forerunner_of(ticket: Ticket, lock: Lock) -> Ticket? {
  waiters = lock.waiters
  if waiters.last()?.ticket == ticket { waiters.get(waiters.size - 2)?.ticket } else { none }
}

// Finds another reader that waits, as this one does, to write the key that they share. Such waiters
// are at the front of the queue.
fn fellow_upgrader(locks: Locks, ticket: Ticket) -> Ticket? {
  wait = try locks.wait_of(ticket)
  lock = locks.by_key[wait.key]
  other = (try lock.waiters.get(1)).ticket
  if lock.waiters[0].ticket == ticket and lock.holders.has(other) { other } else { none }
}
