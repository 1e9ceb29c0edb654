fn line_of(size: Int, max_overtakes: Size) -> Line {
  var line = Line.new(max_overtakes)
  for _ in 0..size { _ = line.join() }
  line
}

fn Line.admit_any_but(edit self, unwelcome: Ticket) -> Ticket? {
  @admit(try @choose(9, _ => 0, ticket => ticket != unwelcome))
}

test "nobody passes a transaction that has been overtaken the set number of times" {
  var line = line_of(4, 2)
  expect line.admit_any_but(0) == 1 and line.admit_any_but(0) == 2
  expect line.admit_any_but(0) is none
  expect line.admit_any_but(3) == 0
}

test "with no overtakes allowed, the line is first come, first served" {
  var line = line_of(2, 0)
  expect line.admit_any_but(0) is none
}

test "a transaction that rejoins has its place and its count" {
  var line = line_of(5, 1)
  expect line.admit_any_but(0) == 1 and line.admit(0) == 0 and line.admit(0) == 2
  line.rejoin(2)
  line.rejoin(0)
  line.rejoin(1)
  expect line.waiting.map(ticket => ticket) == [0, 1, 2, 3, 4]
  expect line.admit_any_but(0) is none
}

test "the choice looks no further than it's told to" {
  line = line_of(5, 1)
  expect line.choose(3, _ => 0, ticket => ticket == 3) is none
  expect line.choose(4, _ => 0, ticket => ticket == 3) == 3
}

test "a transaction that leaves overtakes nobody, and holds nobody back" {
  var line = line_of(5, 1)
  line.leave(2)
  expect line.admit_any_but(0) == 1 and line.admit_any_but(0) is none
  line.leave(0)
  expect line.admit_any_but(0) == 3
}

test "the choice is the lowest rank that's welcome, and the earlier in a tie" {
  line = line_of(5, 1)
  ranks: List<u64> = [9, 5, 2, 5, 7]
  expect line.choose(9, ticket => ranks[ticket], _ => true) == 2
  expect line.choose(9, ticket => ranks[ticket], ticket => ticket != 2) == 1
}
