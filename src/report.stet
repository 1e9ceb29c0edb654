// The tables that are printed after a run.
import unicode
import ./forecast { Lesson }
import ./tally { Tally, Visit }

pub fn summary(run: Tally, has_deadlines: Bool) -> Text {
  rows = measures(run, has_deadlines, run.expired.keys())
  unicode.format_table(rows.map(((label, value)) => [label, value]), [:left, :right])
}

// Two runs of one script side by side, and then how far each had got at four times along the way.
pub fn comparison(controlled: Tally, everyone: Tally, has_deadlines: Bool) -> Text {
  var rows: List<List<Text>> = [["", "admission control", "admit everyone"]]
  expired_kinds = Set.of(controlled.expired.keys() + everyone.expired.keys()).keys()
  others = measures(everyone, has_deadlines, expired_kinds)
  for index, (label, value) in measures(controlled, has_deadlines, expired_kinds) {
    rows.push([label, value, others[index].1])
  }

  first_end = min(controlled.now, everyone.now)
  for time in Set.of([first_end / 4, first_end / 2, first_end - first_end / 4, first_end]) {
    counts = [controlled.committed_by(time), everyone.committed_by(time)]
    rows.push(["committed by tick {time}", "{counts[0]}", "{counts[1]}"])
  }

  unicode.format_table(rows, [:left, :right, :right])
}

// A table to follow the others, or nothing if no types collided.
pub fn collisions(lessons: [Lesson]) -> Text {
  if lessons.is_empty() { return "" }
  var rows: List<List<Text>> = [["types that collide", "per 100 meetings"]]
  for lesson in lessons {
    rows.push(["{lesson.first} with {lesson.second}", (100.0 * lesson.rate).to_fixed(1)])
  }

  "\n" + unicode.format_table(rows, [:left, :right])
}

// The label and the value of each row, for a run that has ended.
fn measures(run: Tally, has_deadlines: Bool, expired_kinds: [Text]) -> List<(Text, Text)> {
  committed = run.committed_by(run.now)
  expired = run.expired.values().sum()
  times = run.visits.map(visit => visit.total_time()).sorted()
  var endings: List<(Text, Text)> = [
    ("committed", "{committed}"),
    ("rolled back", "{run.visits.size - committed - expired}"),
  ]

  if has_deadlines { endings.push(("expired", "{expired}")) }
  for kind in expired_kinds.sorted() {
    endings.push(("  {kind}", "{run.expired.get(kind) else 0}"))
  }

  endings + [
    ("all ended by tick", "{run.now}"),
    ("mean wait in line", mean(run.visits, visit => visit.line_wait)),
    ("mean wait for locks", mean(run.visits, visit => visit.lock_wait)),
    ("mean time from arrival to end", mean(run.visits, visit => visit.total_time())),
    ("  median", percentile(times, 50)),
    ("  95th percentile", percentile(times, 95)),
    ("  longest", percentile(times, 100)),
    ("mean blocked share, %", quotient(100 * run.blocked_ticks, run.held_ticks)),
    ("postponed on arrival", "{run.postponed}"),
    ("shed for overload", "{run.overloads}"),
    ("shed for deadlock", "{run.deadlocks}"),
  ]
}

fn mean(visits: [Visit], measure: fn(Visit) -> Int) -> Text {
  quotient(visits.sum(visit => i128(measure(visit))), visits.size)
}

// To the nearest tenth, or "-" if there's nothing to divide by.
pub fn quotient(total: i128, count: i128) -> Text {
  if count == 0 { return "-" }
  tenths = (total * 20 + count) / (count * 2)
  "{tenths / 10}.{tenths % 10}"
}

// The least value that this share of them doesn't exceed.
fn percentile(ascending: [Int], percent: Int) -> Text {
  if ascending.is_empty() { return "-" }
  "{ascending[(ascending.size * percent).ceil_div(100) - 1]}"
}
