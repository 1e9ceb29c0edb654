// The lock table. A transaction keeps each lock until it ends or is shed, and waits for at most
// one.
import ./script { Ticket }
import ./search { count_ahead }

pub type Mode = shared | exclusive

pub fn conflicts(a: Mode, b: Mode) -> Bool { a is :exclusive or b is :exclusive }

pub data Request { ticket: Ticket, mode: Mode }

// The lock on one key. Its waiters are served in order, so readers can't starve a writer.
pub type Lock {
  pub readonly mode: Mode = :shared,
  pub readonly holders: Set<Ticket> = Set(),
  pub readonly waiters: Deque<Request> = Deque(),
}
  // A writer never shares its lock.
  claim @mode is :shared or @holders.size <= 1

spec fn Lock.places_of(self, ticket: Ticket) -> Int {
  @waiters.items().count(waiter => waiter.ticket == ticket)
}

fn Lock.has_room_for(self, request: Request) -> Bool {
  others = @holders.size - if @holders.has(request.ticket) { 1 } else { 0 }
  others == 0 or not conflicts(@mode, request.mode)
}

pub fn Lock.is_wanted_from(self, holder: Ticket) -> Bool {
  @waiters.any(waiter => waiter.ticket != holder)
}

fn Lock.grant(edit self, request: Request) {
  proved require @has_room_for(request)
  claim @holders.has(request.ticket) and (request.mode is :shared or @mode is :exclusive)

  if @holders.is_empty() or request.mode is :exclusive { @mode = request.mode }
  @holders.add(request.ticket)
}

// Grants the request and returns true, or else queues it.
fn Lock.request(edit self, request: Request) -> Bool {
  // A holder goes ahead of the waiters, since they're all waiting for it.
  is_holder = @holders.has(request.ticket)
  if @has_room_for(request) and (is_holder or @waiters.is_empty()) {
    @grant(request)
    return true
  }

  if is_holder { @waiters.push_front(request) } else { @waiters.push_back(request) }
  false
}

// Grants the first waiter's request if it can, and returns its ticket.
fn Lock.grant_next(edit self) -> Ticket? {
  request = copy try @waiters.first()
  if not @has_room_for(request) { return none }
  @waiters.pop_front()
  @grant(request)
  request.ticket
}

// A request that's in a lock's queue.
pub data Wait {
  key: Text,
  mode: Mode,
  number: Int,       // waits are numbered from 1, in the order that they begin
  is_upgrade: Bool,  // whether the waiter already holds the key, to read it
}

// Places rise along a queue, so a waiter can be found without a scan. An upgrade joins at the
// front, and any other wait at the back.
fn Wait.place(self) -> Int {
  if @is_upgrade { -@number } else { @number }
}

// What one transaction holds, and what it's blocked on.
type Owner {
  keys: Set<Text> = Set(),
  awaited: Wait? = none,
  // For each key that it read and then asked to write, how many waits had begun by then.
  upgrades: Map<Text, Int> = Map(),
}

fn Owner.note_grant(edit self, key: Str, edit load: Load) {
  if @awaited.take() is not none { load.blocked -= @keys.size }
  if @keys.add(key) { load.held += 1 }
}

fn Owner.note_wait(edit self, take wait: Wait, edit load: Load) {
  @awaited = wait
  load.blocked += @keys.size
}

// How many locks are held, and how many of those by blocked transactions. A key that two
// transactions share counts twice.
pub data Load { held: Int = 0, blocked: Int = 0 }

pub type Locks {
  pub readonly by_key: Map<Text, Lock> = Map(),  // just the keys that somebody holds
  owners: Map<Ticket, Owner> = Map(),
  waits: Int = 0,  // how many have begun
  pub readonly load: Load = Load {},
}
  // The running totals are always what a count of every transaction's locks would give.
  claim @load.held == @owners.values().sum(owner => owner.keys.size)
  claim @load.blocked
    == @owners.values().sum(owner => if owner.awaited is none { 0 } else { owner.keys.size })
  // A transaction is counted for just the locks that it has been granted.
  claim every ticket: Ticket {
    every key: Text { @is_counted_for(ticket, key) == @holds(ticket, key, :shared) }
  }
  // It's counted as blocked just while it's in a lock's queue, where it has only one place.
  claim every ticket: Ticket {
    every key: Text {
      @places_in_queue(ticket, key) == if @awaits(ticket, key) { 1 } else { 0 }
    }
  }

// Whether the key's lock has been granted to the transaction, in this mode or a stronger one.
pub spec fn Locks.holds(self, ticket: Ticket, key: Str, mode: Mode) -> Bool {
  @by_key.get(key) is some(lock)
    and lock.holders.has(ticket)
    and (mode is :shared or lock.mode is :exclusive)
}

// Whether the transaction still holds all that it did, in at least as strong a mode.
pub spec fn Locks.keeps_locks_of(self, ticket: Ticket, earlier: Locks) -> Bool {
  every key: Text {
    every mode: Mode {
      if earlier.holds(ticket, key, mode) { @holds(ticket, key, mode) }
    }
  }
}

spec fn Locks.places_in_queue(self, ticket: Ticket, key: Str) -> Int {
  if @by_key.get(key) is some(lock) { lock.places_of(ticket) } else { 0 }
}

spec fn Locks.is_counted_for(self, ticket: Ticket, key: Str) -> Bool {
  @owners.get(ticket) is some(owner) and owner.keys.has(key)
}

spec fn Locks.awaits(self, ticket: Ticket, key: Str) -> Bool {
  @owners.get(ticket) is some(owner) and owner.awaited is some(wait) and wait.key == key
}

pub fn Locks.new() -> Locks { Locks {} }

// Returns whether the transaction now holds the lock. If it doesn't, it's blocked until a `release`
// returns its ticket.
pub fn Locks.acquire(edit self, ticket: Ticket, key: Str, mode: Mode) -> Bool {
  claim if result { @holds(ticket, key, mode) } else { @is_blocked(ticket) }
  claim every holder: Ticket { @keeps_locks_of(holder, old self) }

  edit owner = @owners.get_or_insert(ticket, Owner {})
  if owner.awaited is not none { panic("a blocked transaction takes no steps") }

  edit lock = @by_key.get_or_insert(key, Lock {})
  is_upgrade = mode is :exclusive and lock.mode is :shared and lock.holders.has(ticket)
  if is_upgrade { owner.upgrades[key] = @waits }
  if lock.request(Request { ticket, mode }) {
    owner.note_grant(key, edit @load)
    return true
  }

  @waits += 1
  owner.note_wait(Wait { key, mode, number: @waits, is_upgrade }, edit @load)
  false
}

// Gives up all that the transaction holds or waits for, and returns those whom that unblocks.
pub fn Locks.release(edit self, ticket: Ticket) -> List<Ticket> {
  claim not @is_blocked(ticket) and every key: Text { not @holds(ticket, key, :shared) }
  claim every other: Ticket { other == ticket or @keeps_locks_of(other, old self) }
  claim every other: Ticket {
    @owners.has(other) == (other != ticket and (old @owners).has(other))
  }

  var unblocked = List<Ticket>()
  if @leave_queue(ticket) is some(awaited) { @pass_on(awaited, edit unblocked) }

  owner = @owners.swap_remove(ticket) else return unblocked
  @load.held -= owner.keys.size
  remove_holder(edit @by_key, ticket, owner.keys)
  for key in owner.keys { @pass_on(key, edit unblocked) }
  unblocked
}

// Releases each in turn, but only once they've all stopped waiting, so none gets another's lock.
pub fn Locks.release_together(edit self, tickets: [Ticket]) -> List<Ticket> {
  claim every ticket in tickets {
    not @is_blocked(ticket) and every key: Text { not @holds(ticket, key, :shared) }
  }

  claim every other: Ticket { tickets.has(other) or @keeps_locks_of(other, old self) }

  var awaited = List<Text?>(), unblocked = List<Ticket>()
  for ticket in tickets { awaited.push(@leave_queue(ticket)) }
  for index, ticket in tickets {
    invariant every released in tickets[..index] { not @owners.has(released) }

    // The lock is gone already if those before this one were the last to want it.
    if awaited[index] is some(key) and @by_key.has(key) { @pass_on(key, edit unblocked) }
    unblocked.append(@release(ticket))
  }

  unblocked
}

// Takes the holder out of these keys' locks, and changes nothing else.
fn remove_holder(edit by_key: Map<Text, Lock>, holder: Ticket, keys: Set<Text>) {
  claim every key: Text { by_key.has(key) == (old by_key).has(key) }
  claim every key, lock in by_key {
    lock.mode == (old by_key)[key].mode and identical(lock.waiters, (old by_key)[key].waiters)
  }

  claim every key, lock in by_key {
    every ticket: Ticket {
      lock.holders.has(ticket)
        == ((old by_key)[key].holders.has(ticket) and not (ticket == holder and keys.has(key)))
    }
  }

  for held in keys {
    invariant every key: Text { by_key.has(key) == (old by_key).has(key) }
    invariant every key, lock in by_key {
      every ticket: Ticket {
        lock.holders.has(ticket)
          == ((old by_key)[key].holders.has(ticket)
            and not (ticket == holder and keys.has(key) and not _rest.has(key)))
      }
    }

    by_key[held].holders.swap_remove(holder)
  }
}

// Returns the key that it was waiting for, which the caller has to pass on.
fn Locks.leave_queue(edit self, ticket: Ticket) -> Text? {
  claim not @is_blocked(ticket)
  claim every holder: Ticket { @keeps_locks_of(holder, old self) }

  edit owner = @owners.get(ticket) else return none
  wait = try owner.awaited.take()
  @load.blocked -= owner.keys.size

  edit waiters = @by_key[wait.key].waiters
  position = count_ahead(waiters, waiter => {
    @owners[waiter.ticket].awaited is some(other) and other.place() < wait.place()
  })

  if waiters[position].ticket != ticket { panic("a queue is in order of place") }
  waiters.remove(position)
  wait.key
}

fn Locks.pass_on(edit self, key: Str, edit unblocked: List<Ticket>) {
  claim every holder: Ticket { @keeps_locks_of(holder, old self) }
  claim every ticket: Ticket { @owners.has(ticket) == (old @owners).has(ticket) }
  claim every ticket: Ticket {
    if @is_blocked(ticket) { (old self).is_blocked(ticket) }
  }

  while @grant_next(key) is some(ticket) { unblocked.push(ticket) }
  if @by_key[key].holders.is_empty() { @by_key.swap_remove(key) }
}

fn Locks.grant_next(edit self, key: Str) -> Ticket? {
  claim every holder: Ticket { @keeps_locks_of(holder, old self) }
  claim every ticket: Ticket { @owners.has(ticket) == (old @owners).has(ticket) }
  claim every ticket: Ticket {
    if @is_blocked(ticket) { (old self).is_blocked(ticket) }
  }

  claim if result is none and @by_key[key].holders.is_empty() { @by_key[key].waiters.is_empty() }

  ticket = try @by_key[key].grant_next()
  @owners[ticket].note_grant(key, edit @load)
  ticket
}

pub fn Locks.wait_of(self, ticket: Ticket) -> read Wait? { try (try @owners.get(ticket)).awaited }

pub fn Locks.is_blocked(self, ticket: Ticket) -> Bool {
  @owners.get(ticket) is some(owner) and owner.awaited is not none
}

// The keys of a transaction that holds or awaits any, in the order that it got them.
pub fn Locks.keys_of(self, ticket: Ticket) -> read Set<Text> { @owners[ticket].keys }

// A reader that could join the holders only waits because a writer is at the front of the queue.
// Returns that writer, or none if this isn't such a reader.
pub fn Locks.writer_ahead_of(self, ticket: Ticket) -> Ticket? {
  wait = try @wait_of(ticket)
  if wait.mode is :exclusive { return none }
  lock = @by_key[wait.key]
  if lock.mode is :shared { lock.waiters[0].ticket } else { none }
}

// Whether the holder had only read the key when this wait began, and has asked to write it since.
pub fn Locks.upgraded_during(self, holder: Ticket, wait: Wait) -> Bool {
  @owners[holder].upgrades.get(wait.key) is some(waits_begun) and waits_begun >= wait.number
}
