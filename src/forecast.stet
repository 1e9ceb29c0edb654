// Learns which transaction types collide, and says how many collisions an admission would bring.
//
// Two transactions meet if they run at the same time, and collide if one waits behind the other for
// a lock. Each pair of types has a rate of collisions per meeting.

// A new pair starts as if it had collided once in this many meetings. So a rush of unknown work is
// let in a few at a time, and faster as it proves harmless.
const assumed_meetings = 8

// After this many collisions, a pair's counts are halved, so that its rate follows recent work.
const memory = 64

type History { meetings: Int = 0, collisions: Int = 0 }

fn History.rate(self) -> F64 {
  min(F64(@collisions + 1) / F64(@meetings + assumed_meetings), 1.0)
}

pub type Forecast {
  // A pair is filed under the name that sorts first.
  histories: Map<Text, Map<Text, History>> = Map(),
  running: Map<Text, Int> = Map(),
}

pub fn Forecast.new() -> Forecast { Forecast {} }

fn in_order(a: Str, b: Str) -> (Str, Str) {
  if a <= b { (a, b) } else { (b, a) }
}

fn history_of(edit histories: Map<Text, Map<Text, History>>, a: Str, b: Str) -> edit History {
  (first, second) = in_order(a, b)
  histories.get_or_insert(first, Map()).get_or_insert(second, History {})
}

pub fn Forecast.note_start(edit self, kind: Str) { @running.increment(kind) }

// A meeting only counts once it's over, since until then it may still lead to a collision.
pub fn Forecast.note_stop(edit self, kind: Str) {
  @running[kind] -= 1
  if @running[kind] == 0 { @running.swap_remove(kind) }
  for other, count in @running { history_of(edit @histories, kind, other).meetings += count }
}

pub fn Forecast.note_collision(edit self, waiter: Str, rival: Str) {
  edit history = history_of(edit @histories, waiter, rival)
  history.collisions += 1
  if history.collisions == memory {
    history = History { meetings: history.meetings / 2, collisions: memory / 2 }
  }
}

fn Forecast.rate(self, a: Str, b: Str) -> F64 {
  (first, second) = in_order(a, b)
  (@histories.get(first)?.get(second) else History {}).rate()
}

// Whether one more transaction of this type should expect more than one collision with those that
// are running. No rate is above 1, so any two types still meet, and can turn out to be harmless.
pub fn Forecast.is_risky(self, kind: Str) -> Bool {
  var expected = 0.0
  for other, count in @running { expected += F64(count) * @rate(kind, other) }
  expected > 1.0
}

pub data Lesson { first: Text, second: Text, rate: F64 }

// The pairs that have collided, the worst first.
pub fn Forecast.lessons(self) -> List<Lesson> {
  var lessons = List<Lesson>()
  for first, others in @histories {
    for second, history in others {
      if history.collisions > 0 { lessons.push(Lesson { first, second, rate: history.rate() }) }
    }
  }

  lessons.sorted_by(lesson => -lesson.rate)
}
