// When each transaction is due to expire. One that has no deadline has no timer.
import sorted { SortedMap }
import ./script { Ticket, Ticks }

pub type Timers {
  by_ticket: Map<Ticket, Ticks> = Map(),
  by_time: SortedMap<(Ticks, Ticket), ()> = SortedMap.new(),
}
  claim @by_time.is_valid()
  claim every ticket, time in @by_ticket { @by_time.has((time, ticket)) }
  claim every entry in @by_time.entries() { @by_ticket.get(entry.key.1) == entry.key.0 }

pub spec fn Timers.get(self, ticket: Ticket) -> Ticks? { try @by_ticket.get(ticket) }

pub spec fn Timers.is_due(self, ticket: Ticket, now: Int) -> Bool {
  @get(ticket) is some(time) and time <= now
}

pub fn Timers.new() -> Timers { Timers {} }

// Replaces the transaction's timer, or cancels it if `time` is none.
pub fn Timers.set(edit self, ticket: Ticket, time: Ticks?) {
  claim every other: Ticket {
    @get(other) == if other == ticket { time } else { (old self).get(other) }
  }

  if @by_ticket.swap_remove(ticket) is some(earlier) { _ = @by_time.remove((earlier, ticket)) }
  if time is some(due) {
    @by_ticket[ticket] = due
    _ = @by_time.put((due, ticket), ())
  }
}

pub fn Timers.next_time(self) -> Ticks? {
  claim every ticket: Ticket {
    if @get(ticket) is some(time) { result is some(next) and next <= time }
  }

  (try @by_time.first()).key.0
}

// Those whose timers are set for `now` or earlier, in order of arrival.
pub fn Timers.due(self, now: Ticks) -> List<Ticket> {
  claim every ticket: Ticket { result.has(ticket) == @is_due(ticket, now) }

  var tickets = List<Ticket>()
  spec entries = @by_time.entries()
  for entry in @by_time.iter() {
    invariant tickets.size <= entries.size and _rest.entries() == entries[tickets.size..]

    // The tickets so far are those of the earliest timers, which are all due.
    invariant every index, ticket in tickets {
      ticket == entries[index].key.1 and entries[index].key.0 <= now
    }

    if entry.key.0 > now { break }
    tickets.push(entry.key.1)
  }

  tickets.sort()
  tickets
}
