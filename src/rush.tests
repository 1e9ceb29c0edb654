import ./script

test "an arrival day reads back as a script" (students: u8, span: Span, seed: Int) {
  day = arrival_day(students, span, seed)
  expect day.size == 3 * Int(students) and day.all(each => each.time < span)
  expect script.parse(day.map(each => each.line()).join("\n")) == day
}

test "the seed decides the day" {
  expect arrival_day(9, 9, 1) == arrival_day(9, 9, 1)
  expect arrival_day(9, 9, 1) != arrival_day(9, 9, 2)
}
