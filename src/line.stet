// The line of transactions that wait to be admitted, in the order that they arrived.
import ./script { Ticket }

// To overtake someone is to be admitted while they wait, though they arrived first.
pub type Line {
  pub readonly max_overtakes: Size,
  pub readonly waiting: Deque<Ticket> = Deque(),
  // For each ticket so far. The count outlasts an admission, so it covers all of a ticket's stays.
  pub readonly overtaken: List<Size> = [],
}

pub fn Line.new(max_overtakes: Size) -> Line { Line { max_overtakes } }

// Gives the next ticket to an arrival, which goes to the back.
pub fn Line.join(edit self) -> Ticket {
  ticket = @overtaken.size
  @overtaken.push(0)
  @waiting.push_back(ticket)
  ticket
}

// Puts a transaction that was shed back in its original place.
pub fn Line.rejoin(edit self, ticket: Ticket) {
  require ticket < @overtaken.size

  var position = 0
  while position < @waiting.size and @waiting[position] < ticket { position += 1 }
  @waiting.insert(position, ticket)
}

// Returns the position of the first transaction that `is_welcome`, and that may overtake all who
// are ahead of it. It only looks at the first `lookahead` in line.
pub fn Line.choose(self, lookahead: Size, is_welcome: fn(Ticket) -> Bool) -> Size? {
  for position in 0..min(lookahead, @waiting.size) {
    ticket = @waiting[position]
    if is_welcome(ticket) { return position }
    if @overtaken[ticket] >= @max_overtakes { return none }
  }

  none
}

// Takes the transaction at this position out of the line, and counts that against all ahead of it.
pub fn Line.admit(edit self, position: Size) -> Ticket {
  require position < @waiting.size
  require every ahead in 0..position { @overtaken[@waiting[ahead]] < @max_overtakes }

  for ahead in 0..position { @overtaken[@waiting[ahead]] += 1 }
  @waiting.remove(position)
}
