// Tracks who holds whom up, so that neither shedding nor the search for a deadlock has to look
// through a crowd. A transaction is obstructing if it's blocked, and yet holds a lock that another
// is waiting for.
//
// This only reads the lock table. It has to be told when a transaction blocks, is unblocked
// or stops.
import sorted { SortedSet }
import ./locks { Locks }
import ./script { Ticket }
import ./shortlists { Shortlists }

// It's quicker to look through this many keys or holders than to use a shortlist. The answer is the
// same either way.
const few = 16

pub type Holdups {
  // Most waits are over before a list is needed, so these lag until `current_lists` is asked.
  lagging_lists: Lists = Lists {},
  // Everyone who is obstructing is among these, or else holds the key that's paired with a later
  // one. So finding the latest takes no search of the whole table, or of a crowd of readers.
  suspects: SortedSet<(Ticket, Text)> = SortedSet(),
}

pub fn Holdups.new() -> Holdups { Holdups {} }

// A transaction only starts to obstruct when it blocks, or when a key that it holds gets a waiter.
pub fn Holdups.note_wait(edit self, locks: Locks, waiter: Ticket, key: Str) {
  @lagging_lists.restore(waiter, key)
  if not locks.keys_of(waiter).is_empty() {
    @lagging_lists.unlisted.add(waiter)
    _ = @suspects.add((waiter, key))
  }

  // A holder's first other waiter is the second in the queue, if the holder waits there itself.
  if locks.by_key[key].waiters.size <= 2 { @suspect_holder_of(locks, key) }
}

pub fn Holdups.note_unblocked(edit self, ticket: Ticket) { @lagging_lists.remove_wait(ticket) }

// The transaction still has its locks, and is about to release them.
pub fn Holdups.note_stop(edit self, locks: Locks, ticket: Ticket) {
  @lagging_lists.remove(locks, ticket)
}

// Returns the latest arrival that is obstructing, and forgets the later suspects.
pub fn Holdups.latest_obstructor(edit self, locks: Locks) -> Ticket? {
  loop {
    suspect = (try @suspects.last()).0
    if @is_obstructing(locks, suspect) { return suspect }
    (_, key) = try @suspects.pop_last()
    @suspect_holder_of(locks, key)
  }
}

// Makes a suspect of the latest arrival that obstructs by holding this key.
fn Holdups.suspect_holder_of(edit self, locks: Locks, key: Str) {
  lock = locks.by_key.get(key) else return

  // It takes two, since the latest may be the key's only waiter.
  holders = @blocked_holders(locks, key, 2)
  holder = holders.first_where(holder => lock.is_wanted_from(holder)) else return
  _ = @suspects.add((holder, key))
}

pub fn Holdups.is_obstructing(edit self, locks: Locks, ticket: Ticket) -> Bool {
  if not locks.is_blocked(ticket) { return false }
  keys = locks.keys_of(ticket)
  if keys.size <= few {
    return keys.any(key => locks.by_key[key].is_wanted_from(ticket))
  }

  not @keys_wanted_from(locks, ticket, 1).is_empty()
}

// The key's holders that are blocked, the latest arrivals first. It may stop once it has `enough`.
pub fn Holdups.blocked_holders(edit self, locks: Locks, key: Str, enough: Int) -> List<Ticket> {
  holders = locks.by_key[key].holders
  if holders.size <= few {
    return holders.keys().filter(holder => locks.is_blocked(holder)).sorted_by(holder => -holder)
  }

  @current_lists(locks).blocked_readers.find(key, enough, reader => locks.is_blocked(reader))
}

// Up to `most` of a blocked transaction's keys that another is waiting for.
pub fn Holdups.keys_wanted_from(edit self, locks: Locks, holder: Ticket, most: Int) -> List<Text> {
  find_wanted(edit @current_lists(locks).wanted_keys, locks, holder, most)
}

// Up to `most` of the key's waiters that are obstructing, the latest arrivals first.
pub fn Holdups.obstructing_waiters(edit self, locks: Locks, key: Str, most: Int) -> List<Ticket> {
  edit lists = @current_lists(locks)
  lists.obstructing_waiters.find(key, most, waiter => {
    not find_wanted(edit lists.wanted_keys, locks, waiter, 1).is_empty()
  })
}

fn find_wanted(
  edit wanted_keys: Shortlists<Ticket, Text>,
  locks: Locks,
  holder: Ticket,
  most: Int,
) -> List<Text> {
  wanted_keys.find(holder, most, key => locks.by_key[key].is_wanted_from(holder))
}

fn Holdups.current_lists(edit self, locks: Locks) -> edit Lists {
  from self

  if not @lagging_lists.unlisted.is_empty() { @lagging_lists.catch_up(locks) }
  @lagging_lists
}

// Each of these has all that its comment says, and may have more, which a search sets aside.
type Lists {
  // For each blocked transaction, the keys that it holds and that another waits for.
  wanted_keys: Shortlists<Ticket, Text> = Shortlists.new(),
  // For each shared key, its holders that are blocked.
  blocked_readers: Shortlists<Text, Ticket> = Shortlists.new(),
  // For each key, its waiters that are obstructing.
  obstructing_waiters: Shortlists<Text, Ticket> = Shortlists.new(),
  listed: Map<Ticket, Listing> = Map(),
  unlisted: Set<Ticket> = Set(),  // those whose latest wait has yet to be added
}

// What's on the lists for one transaction: the key that it waits for, and how many that it holds.
type Listing { awaited: Text? = none, key_count: Size = 0 }

fn Lists.catch_up(edit self, locks: Locks) {
  for waiter in replace(edit @unlisted, Set()) { @add(locks, waiter) }
}

// Adds the transaction's wait, if that isn't over, and the keys that it has got since its last one.
fn Lists.add(edit self, locks: Locks, waiter: Ticket) {
  wait = locks.wait_of(waiter) else return
  keys = locks.keys_of(waiter)
  edit listing = @listed.get_or_insert(waiter, Listing {})
  @obstructing_waiters.add(wait.key, waiter)
  for position in listing.key_count..keys.size {
    held = keys.key_at(position)
    @wanted_keys.add(waiter, held)
    if locks.by_key[held].mode is :shared { @blocked_readers.add(held, waiter) }
  }

  listing = Listing { awaited: wait.key, key_count: keys.size }
}

fn Lists.remove_wait(edit self, ticket: Ticket) {
  edit listing = @listed.get(ticket) else return
  if listing.awaited.take() is some(key) { @obstructing_waiters.remove(key, ticket) }
}

fn Lists.remove(edit self, locks: Locks, ticket: Ticket) {
  listing = @listed.swap_remove(ticket) else return
  if listing.awaited is some(key) { @obstructing_waiters.remove(key, ticket) }
  keys = locks.keys_of(ticket)
  for position in 0..listing.key_count {
    held = keys.key_at(position)
    @wanted_keys.remove(ticket, held)
    @blocked_readers.remove(held, ticket)
  }
}

// Puts back what was set aside, and may matter now that the waiter has blocked on this key.
fn Lists.restore(edit self, waiter: Ticket, key: Str) {
  for holder in @wanted_keys.restore(key) { @obstructing_waiters.restore(holder) }
  @blocked_readers.restore(waiter)
}
