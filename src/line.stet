// The line of transactions that wait to be admitted, in the order that they arrived.
import ./script { Ticket }
import ./search { count_ahead }

// To overtake someone is to be admitted while they wait, though they arrived first.
pub type Line {
  pub readonly max_overtakes: Size,
  pub readonly waiting: Deque<Ticket> = Deque(),
  // For each ticket so far. The count outlasts an admission, so it covers all of a ticket's stays.
  pub readonly overtaken: List<Size> = [],
}
  // Nobody is overtaken more than the set number of times.
  claim every count in @overtaken { count <= @max_overtakes }
  // The line is in order of arrival, and nobody is in it twice.
  claim is_in_order(@waiting.items())
  claim every ticket in @waiting { ticket < @overtaken.size }
  claim every method { @max_overtakes == old @max_overtakes }

pub fn Line.new(max_overtakes: Size) -> Line {
  claim result.max_overtakes == max_overtakes

  Line { max_overtakes }
}

// How many have arrived so far, which is also the next one's ticket.
pub fn Line.arrived(self) -> Size { @overtaken.size }

// Gives the next ticket to an arrival, which goes to the back.
pub fn Line.join(edit self) -> Ticket {
  claim result == old @overtaken.size and @overtaken == old @overtaken + [0]
  claim @waiting.items() == (old @waiting).items() + [result]

  ticket = @arrived()
  @overtaken.push(0)
  @waiting.push_back(ticket)
  ticket
}

// Puts a transaction that was shed back in its original place.
pub fn Line.rejoin(edit self, ticket: Ticket) {
  require ticket < @overtaken.size

  // It's in line again, nobody else has come or gone, and no count starts again.
  claim every other: Ticket {
    @waiting.has(other) == (other == ticket or (old @waiting).has(other))
  }

  claim @overtaken == old @overtaken

  position = count_ahead(@waiting, other => other < ticket)
  if @waiting.get(position) == ticket { panic("only a running transaction is shed") }
  @waiting.insert(position, ticket)
}

// Whether this position is among the first `lookahead`, and may overtake all that are ahead of it.
pub spec fn Line.can_reach(self, position: Size, lookahead: Size) -> Bool {
  position < min(lookahead, @waiting.size)
    and every ahead in 0..position { @overtaken[@waiting[ahead]] < @max_overtakes }
}

// Returns the position of a transaction that `is_welcome`, and that may overtake all who are ahead
// of it: the first of those with the lowest rank. It only looks at the first `lookahead` in line.
pub fn Line.choose(
  self,
  lookahead: Size,
  rank_of: fn(Ticket) -> u64,
  is_welcome: fn(Ticket) -> Bool,
) -> Size? {
  claim if result is some(position) {
    @can_reach(position, lookahead) and is_welcome(@waiting[position])
  }

  claim every other in 0..@waiting.size {
    if @can_reach(other, lookahead) and is_welcome(@waiting[other]) {
      result is some(position)
        and rank_of(@waiting[position]) <= rank_of(@waiting[other])
        and (position <= other or rank_of(@waiting[position]) < rank_of(@waiting[other]))
    }
  }

  var best: Size? = none, best_rank: u64 = 0
  for position in 0..min(lookahead, @waiting.size) {
    invariant every ahead in 0..position { @overtaken[@waiting[ahead]] < @max_overtakes }
    invariant if best is some(found) {
      found < position and is_welcome(@waiting[found]) and best_rank == rank_of(@waiting[found])
    }

    invariant every other in 0..position {
      if is_welcome(@waiting[other]) {
        best is some(found)
          and best_rank <= rank_of(@waiting[other])
          and (found <= other or best_rank < rank_of(@waiting[other]))
      }
    }

    ticket = @waiting[position]
    rank = rank_of(ticket)
    if (best is none or rank < best_rank) and is_welcome(ticket) {
      if rank == 0 { return position }  // Nobody further back can beat it.
      (best, best_rank) = (position, rank)
    }

    if @overtaken[ticket] >= @max_overtakes { break }
  }

  best
}

// Takes the transaction at this position out of the line, and counts that against all ahead of it.
pub fn Line.admit(edit self, position: Size) -> Ticket {
  require position < @waiting.size
  require every ahead in 0..position { @overtaken[@waiting[ahead]] < @max_overtakes }
  claim result == (old @waiting)[position]
  claim @waiting.items() == (old @waiting).items().without(position)

  // The counts are exact: one more for each who arrived earlier and is still waiting.
  claim @overtaken.size == old @overtaken.size
  claim every ticket, count in old @overtaken {
    @overtaken[ticket]
      == if ticket < result and (old @waiting).has(ticket) { count + 1 } else { count }
  }

  for ahead in 0..position {
    invariant every ticket, count in old @overtaken {
      @overtaken[ticket]
        == if any passed in 0..ahead { @waiting[passed] == ticket } { count + 1 } else { count }
    }

    @overtaken[@waiting[ahead]] += 1
  }

  @waiting.remove(position)
}

// Takes a transaction that has expired out of the line.
pub fn Line.leave(edit self, ticket: Ticket) {
  // Nobody else comes or goes, and nobody is overtaken.
  claim every other: Ticket {
    @waiting.has(other) == (other != ticket and (old @waiting).has(other))
  }

  claim (old @waiting).has(ticket) and @overtaken == old @overtaken

  position = count_ahead(@waiting, other => other < ticket)
  if @waiting.get(position) != ticket { panic("only a transaction in line leaves it") }
  @waiting.remove(position)
}

spec fn is_in_order(tickets: [Ticket]) -> Bool {
  every later in 0..tickets.size {
    every earlier in 0..later { tickets[earlier] < tickets[later] }
  }
}
