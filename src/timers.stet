// When each transaction is due to expire. One that has no deadline has no timer.
import sorted { SortedMap }
import ./script { Ticket, Ticks }

pub type Timers {
  by_ticket: Map<Ticket, Ticks> = Map(),
  by_time: SortedMap<(Ticks, Ticket), ()> = SortedMap.new(),
}

pub fn Timers.new() -> Timers { Timers {} }

// Replaces the transaction's timer, or cancels it if `time` is none.
pub fn Timers.set(edit self, ticket: Ticket, time: Ticks?) {
  if @by_ticket.swap_remove(ticket) is some(earlier) { _ = @by_time.remove((earlier, ticket)) }
  if time is some(due) {
    @by_ticket[ticket] = due
    _ = @by_time.put((due, ticket), ())
  }
}

pub fn Timers.next_time(self) -> Ticks? { (try @by_time.first()).key.0 }

// Those whose timers are set for `now` or earlier, in order of arrival.
pub fn Timers.due(self, now: Ticks) -> List<Ticket> {
  var tickets = List<Ticket>()
  for entry in @by_time.iter() {
    if entry.key.0 > now { break }
    tickets.push(entry.key.1)
  }

  tickets.sort()
  tickets
}
