// Learns which transaction types collide, and says how many collisions an admission would bring.
//
// Two transactions meet if they run at the same time, and collide if one waits behind the other for
// a lock, or each behind the other. Each pair of types has a rate of collisions per meeting.

// A new pair starts as if it had collided once in this many meetings. So a rush of unknown work is
// let in a few at a time, and faster as it proves harmless.
const assumed_meetings = 8

// After this many collisions, a pair's counts are halved, so that its rate follows recent work.
const memory = 64.0

type History {
  // These two count the meetings that are over.
  meetings: F64 = 0.0,
  collisions: F64 = 0.0,
  // A crowd collides long before its meetings end. Until then its collisions are kept here, or they
  // would be halved away first, and the crowd would seem harmless.
  open_collisions: F64 = 0.0,
  // The meetings that are over, less all collisions so far. It's never halved.
  spare_meetings: Int = 0,
}

// A sample of a crowd can stand for more of a type than there are. So this counts no more
// collisions than the pair has had meetings.
fn History.collide(edit self, count: Size, open_meetings: Int) {
  counted = min(count, @spare_meetings + open_meetings)
  @spare_meetings -= counted
  @open_collisions += F64(counted)
}

// Counts some of the open meetings as over, along with their share of the open collisions.
fn History.end_meetings(edit self, ended: Int, open_meetings: Int) {
  share = @open_collisions * (F64(ended) / F64(open_meetings))
  @open_collisions -= share
  @collisions += share
  @meetings += F64(ended)
  @spare_meetings += ended
  while @collisions >= memory {
    (@meetings, @collisions) = (@meetings / 2.0, @collisions / 2.0)
  }
}

// Open meetings may yet lead to collisions, so they can only raise the rate.
fn History.rate(self, open_meetings: Int) -> F64 {
  past = (@collisions + 1.0) / (@meetings + F64(assumed_meetings))
  present = @open_collisions / F64(open_meetings + assumed_meetings)
  min(max(past, present), 1.0)
}

pub type Forecast {
  // A pair is filed under the name that sorts first.
  histories: Map<Text, Map<Text, History>> = Map(),
  running: Map<Text, Int> = Map(),
}

pub fn Forecast.new() -> Forecast { Forecast {} }

fn in_order(a: Str, b: Str) -> (Str, Str) {
  if a <= b { (a, b) } else { (b, a) }
}

fn history_of(edit histories: Map<Text, Map<Text, History>>, a: Str, b: Str) -> edit History {
  (first, second) = in_order(a, b)
  histories.get_or_insert(first, Map()).get_or_insert(second, History {})
}

pub fn Forecast.note_start(edit self, kind: Str) { @running.increment(kind) }

// A meeting only counts once it's over, since until then it may still lead to a collision.
pub fn Forecast.note_stop(edit self, kind: Str) {
  for other, count in @running {
    ended = if other == kind { count - 1 } else { count }
    if ended == 0 { continue }
    open_meetings = @open_meetings(kind, other)
    history_of(edit @histories, kind, other).end_meetings(ended, open_meetings)
  }

  @running[kind] -= 1
  if @running[kind] == 0 { @running.swap_remove(kind) }
}

pub fn Forecast.note_collisions(edit self, waiter: Str, rival: Str, count: Size) {
  open_meetings = @open_meetings(waiter, rival)
  history_of(edit @histories, waiter, rival).collide(count, open_meetings)
}

// How many pairs of these types are running.
fn Forecast.open_meetings(self, a: Str, b: Str) -> Int {
  count = @running.get(a) else 0
  if a == b { count * (count - 1) / 2 } else { count * (@running.get(b) else 0) }
}

fn Forecast.rate(self, a: Str, b: Str) -> F64 {
  (first, second) = in_order(a, b)
  (@histories.get(first)?.get(second) else History {}).rate(@open_meetings(a, b))
}

// Whether one more transaction of this type should expect more than one collision with those that
// are running. No rate is above 1, so any two types still meet, and can turn out to be harmless.
pub fn Forecast.is_risky(self, kind: Str) -> Bool {
  var expected = 0.0
  for other, count in @running { expected += F64(count) * @rate(kind, other) }
  expected > 1.0
}

pub data Lesson { first: Text, second: Text, rate: F64 }

// The pairs that have collided, the worst first.
pub fn Forecast.lessons(self) -> List<Lesson> {
  var lessons = List<Lesson>()
  for first, others in @histories {
    for second, history in others {
      if history.collisions > 0.0 {
        lessons.push(Lesson { first, second, rate: @rate(first, second) })
      }
    }
  }

  lessons.sorted_by(lesson => -lesson.rate)
}
