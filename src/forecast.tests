// How many of a type would be let in on top of those that are running.
fn room_for(kind: Str, known: Forecast) -> Int {
  var trial = copy known, count = 0
  while not trial.is_risky(kind) {
    trial.note_start(kind)
    count += 1
  }

  count
}

fn Forecast.meet(edit self, a: Str, b: Str, times: Int, collide: Bool) {
  for _ in 0..times {
    @note_start(a)
    @note_start(b)
    if collide { @note_collisions(a, b, 1) }
    @note_stop(a)
    @note_stop(b)
  }
}

test "unknown work is let in a few at a time, and harmless work by the hundred" {
  var known = Forecast.new()
  expect room_for("id", known) == 9
  known.meet("id", "id", 248, false)
  expect room_for("id", known) == 257 and known.lessons() == []
}

test "a type is held back only by the types that it collides with" {
  var known = Forecast.new()
  known.meet("housing", "billing", 50, true)
  known.meet("id", "housing", 50, false)
  for _ in 0..2 { known.note_start("housing") }
  expect known.is_risky("billing") and not known.is_risky("id")
  expect known.lessons() == [Lesson { first: "billing", second: "housing", rate: 51.0 / 58.0 }]
}

test "the forecast follows a change in the work, in either direction" {
  var known = Forecast.new()
  known.meet("t", "t", 10_000, false)
  known.meet("t", "t", 500, true)
  expect room_for("t", known) == 2
  known.meet("t", "t", 1000, false)
  expect room_for("t", known) > 15
}

test "collisions hold a trusted type back before anyone in them has ended" {
  var known = Forecast.new()
  known.meet("t", "t", 10_000, false)
  for ahead in 0..4 {
    expect not known.is_risky("t")
    known.note_start("t")
    known.note_collisions("t", "t", ahead)
  }

  expect known.is_risky("t")
}

test "one of a rare type that's sampled for a crowd is still one collision" {
  var known = Forecast.new()
  for kind in ["rare", "writer"] { known.note_start(kind) }
  known.note_collisions("writer", "rare", 60)
  for kind in ["rare", "writer"] { known.note_stop(kind) }
  expect known.lessons() == [Lesson { first: "rare", second: "writer", rate: 2.0 / 9.0 }]
}
