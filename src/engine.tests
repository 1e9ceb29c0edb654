import random
import ./holdups { has_empty_lists }
import ./model { crowded_rush }
import ./policy { admit_everyone }
import ./script

// Returns the trace, and the records at the end.
fn play(text: Str, rules: Policy = admit_everyone) -> (List<Text>, Records) {
  arrivals = script.parse(text)
  var engine = Engine.new(rules, arrivals, Map()), trace = List<Text>()
  while engine.tick() is some(events) {
    trace.append(events.map(event => event.describe(arrivals)))
  }

  (trace, engine.records)
}

test "a reader waits for the writer's commit" {
  (trace, _) = play("0 t a: set k 1; work 3; set k 2\n1 u b: read k; read other")
  expect trace == [
    "0 a arrived (t)",
    "0 a admitted (0 of 0 locks blocked)",
    "1 b arrived (u)",
    "1 b admitted (0 of 1 locks blocked)",
    "1 b blocked on k",
    "5 a committed",
    "5 b unblocked",
    "7 b committed (read k = 2; no other)",
  ]
}

test "a transaction that rolls back leaves nothing" {
  (trace, records) = play("0 t a: set k 1; add beds 1; require beds <= 0")
  expect trace.last() == "2 a rolled back (require beds <= 0: the requirement isn't met)"
  expect records.is_empty()
}

test "a deadlock sheds the later arrival, whose writes count once" {
  (trace, records) = play("0 t a: add x 1; add y 1\n0 t b: add y 10; add x 10")
  expect trace.filter(line => line.contains("shed")) == ["1 b shed (deadlock)"]
  expect records == Map.of_pairs([("x", "11"), ("y", "11")])
}

test "the clock jumps over idle time, and doesn't wrap" {
  expect play("9223372036854775806 t a: work 1").0.last() == "9223372036854775807 a committed"
  expect play("9223372036854775806 t a: work 2") fails ClockOverflow {}
}

// From tick 1 to 9, b is blocked and holds one of the two locks.
const half_blocked = "0 t a: set k 1; work 8\n0 t b: set j 1; set k 2\n3 u c: set other 1"

test "nothing is admitted while the blocked share is over the limit" {
  expect play(half_blocked, Policy { limit: 49 }).0.has("9 c admitted (0 of 2 locks blocked)")
  expect play(half_blocked, Policy { limit: 50 }).0.has("3 c admitted (1 of 2 locks blocked)")
}

test "a type that keeps colliding is postponed, and another overtakes it if that's allowed" {
  var text = ""
  for number in 0..40 { text.add("0 housing h{number}: add beds 1; work 9\n") }
  text.add("0 id card: set card 1")
  max_overtakes = each(0, 5)
  (trace, _) = play(text, Policy { limit: 100, max_overtakes, avoids_collisions: true })
  expect trace.has("0 h39 postponed (likely to collide)")
  expect trace.has("0 card postponed (earlier arrivals go first)") == (max_overtakes == 0)
  expect trace.has("1 card committed") == (max_overtakes == 5)
}

// c waits for b, which waits for a.
const chain = """
  0 t a: set x 1; work 9
  0 t b: add y 1; set x 2
  0 t c: work 2; read y
  """

test "a blocked transaction that holds another up is shed, and its write isn't seen" {
  (trace, records) = play(chain, Policy { limit: 25, avoids_collisions: true })
  expect trace.has("2 b shed (overload)") and trace.has("3 c committed (read no y)")
  expect trace.has("10 b admitted (0 of 0 locks blocked)")
  expect records == Map.of_pairs([("x", "2"), ("y", "1")])
}

test "shed work goes back ahead of those who arrived after it" {
  text = chain + "\n2 t d: work 1"
  (trace, _) = play(text, Policy { limit: 25, avoids_collisions: true })
  admitted = trace.filter(line => line.contains("admitted")).map(line => line.words().list()[1])
  expect admitted == ["a", "b", "c", "b", "d"]
}

test "nothing is shed at or under the limit" {
  (trace, _) = play(chain, Policy { limit: 50, avoids_collisions: true })
  expect not trace.any(line => line.contains("shed"))
}

test "the earliest arrival that's running is never shed" {
  text = "0 t b: add y 1; set x 2\n0 t a: set x 1; work 9\n0 t c: work 2; read y"
  (trace, _) = play(text, Policy { limit: 25, avoids_collisions: true })
  expect trace.has("2 c blocked on y") and not trace.any(line => line.contains("shed"))
}

// Enough harmless work for the forecast to let in any crowd of these types.
fn calm(kinds: [Str]) -> Text {
  List.filled_by(600, number => "0 {kinds[number % kinds.size]} calm{number}: work 1\n").join("")
}

test "after a crowd has piled up, the next one is held back" {
  var text = calm(["t"])
  for time in [1000, 9000] {
    for number in 0..300 { text.add("{time} t t{time}-{number}: work 1; add beds 1\n") }
  }

  (trace, _) = play(text, Policy { limit: 25, avoids_collisions: true })
  admitted = trace.filter(line => line.contains("admitted"))
  expect admitted.count(line => line.starts_with("1000 ")) == 300
  expect admitted.count(line => line.starts_with("9000 ")) == 2
}

// The writer closes two rings at once, one with a and one with b.
test "the number of a key's holders decides which of two deadlocks is broken first" {
  (holders, order) = each((16, ["b", "a"]), (17, ["a", "b"]))
  var text = "100 t writer: set own 1; work 3; set hall 1\n"
  for name in ["a", "b"] { text.add("100 t {name}: read hall; read own\n") }
  for number in 2..holders { text.add("100 t r{number}: read hall; work 9\n") }
  expect at_tick(104, text).filter_map(line => line.strip_suffix(" shed (deadlock)")) == order
}

// A grant or a stop that Holdups wasn't told of would leave an entry behind.
test "a crowded rush leaves nobody on the shortlists" (seed: Int) {
  var engine = Engine.new(admit_everyone, crowded_rush(seed), Map())
  while engine.tick() is not none {}
  expect has_empty_lists(engine.holdups)
}

type CrowdSize = Int where 150 <= it <= 400
type KeyCount = Int where 1 <= it <= 6

// Everyone in the crowd meets everyone else, and asks for its one lock in the same tick. So two
// collide just if they name the same key, and one of them writes it.
test "a crowd teaches how often its types really collided" (
  seed: Int,
  size: CrowdSize,
  key_count: KeyCount,
  readers_come_first: Bool,
) {
  var rng = random.new(seed), text = calm(["reader", "writer"]), crowd = List<(Text, Int)>()
  for number in 0..size {
    is_reader = if readers_come_first { number < size / 2 } else { number % 2 == 0 }
    key = rng.below(key_count)
    (kind, step) = if is_reader { ("reader", "read") } else { ("writer", "delete") }
    text.add("1000 {kind} t{number}: work 1; {step} k{key}\n")
    crowd.push((kind, key))
  }

  var engine = Engine.new(Policy { limit: 100, avoids_collisions: true }, script.parse(text), Map())
  while engine.tick() is not none {}

  lessons = engine.forecast.lessons()
  expect lessons.map(lesson => "{lesson.first} {lesson.second}").sorted()
    == ["reader writer", "writer writer"]

  for lesson in lessons {
    var meetings = 0, collisions = 0
    for i, a in crowd {
      for j, b in crowd {
        if i == j or a.0 != lesson.first or b.0 != lesson.second { continue }
        meetings += 1
        if a.1 == b.1 { collisions += 1 }
      }
    }

    // The assumed meetings can bring a rate of 1 down to 33/40, and a long queue is only sampled.
    expect 0.75 <= lesson.rate * F64(meetings) / F64(collisions) <= 1.1
  }
}

// The trace's lines for one tick, without their time.
fn at_tick(time: Int, text: Str, rules: Policy = admit_everyone) -> List<Text> {
  play(text, rules).0.filter_map(line => "{try line.strip_prefix("{time} ")}")
}

fn ending_of(text: Str) -> Text? { try play(text).0.last() }

test ending_of {
  "2 t a within 3: set k 1; work 2"          => "5 a committed"
  "2 t a within 3: work 3; require k >= 1"   => "5 a rolled back (require k >= 1: the requirement isn't met)"
  "2 t a within 3: work 3; set k 1"          => "5 a expired (running)"
  "2 t a within 3: work 9223372036854775807" => "5 a expired (running)"
  "9223372036854775806 t a within 1: work 2" => "9223372036854775807 a expired (running)"
}

test "a deadline past the clock's last tick doesn't stop the clock from running out" {
  expect play("9223372036854775806 t a within 2: work 2") fails ClockOverflow {}
}

test "those that are due expire together, and whoever they unblock steps in that tick" {
  text = """
    0 t a within 5: set k 1; work 9
    1 t b within 4: require k >= 1
    2 t c: require k >= 1
    """

  expect at_tick(5, text) == [
    "a expired (running)",
    "b expired (blocked)",
    "c unblocked",
    "c rolled back (require k >= 1: the requirement isn't met)",
  ]
}

test "an expiry can end an overload before anything is shed" {
  expect at_tick(2, chain.replace("t a:", "t a within 2:"), Policy { limit: 25 })
    == ["c blocked on y", "a expired (running)", "b unblocked"]
}

test "work expires in line in a tick when nothing else happens" {
  text = half_blocked.replace("u c:", "u c within 2:")
  expect at_tick(5, text, Policy { limit: 49 }) == ["c expired (in line)"]
}

const control = Policy { limit: 25, avoids_collisions: true, gives_up_early: true }

test "only admission control gives up on work that can't finish in time" {
  steps = each("read k; work 3", "work 9223372036854775807; work 9223372036854775807; work 3")
  text = "2 t a within 3: {steps}"
  expect play(text, control).0 == ["2 a arrived (t)", "2 a expired (in line)"]
  expect ending_of(text) == "5 a expired (running)"
}

// There's room for c from tick 9, and it takes one tick.
test "work is admitted up to the last tick from which it can finish" {
  expect at_tick(10, half_blocked.replace("u c:", "u c within 7:"), control).has("c committed")
  expect at_tick(9, half_blocked.replace("u c:", "u c within 6:"), control)
    == ["a committed", "b unblocked", "c expired (in line)"]
}

test "work that's shed too late expires before anyone else is admitted" {
  expect at_tick(2, chain.replace("t b:", "t b within 3:") + "\n2 u d: work 1", control) == [
    "d arrived (u)",
    "c blocked on y",
    "b shed (overload)",
    "c unblocked",
    "b expired (in line)",
    "d admitted (0 of 2 locks blocked)",
  ]
}

const by_deadline = Policy { ..control, max_overtakes: 99, soonest_first: true }

fn admissions(text: Str, rules: Policy) -> List<Text> {
  play(text, rules).0.filter(line => line.contains("admitted")).map(line => line.words().list()[1])
}

test "a sooner deadline can't pass one that has been overtaken the set number of times" {
  text = "0 t a: work 1\n0 t b within 9: work 1\n0 t c within 8: work 1\n0 t d within 7: work 1"
  (max_overtakes, order) = each((0, "a b c d"), (1, "d a b c"), (2, "d c a b"), (3, "d c b a"))
  expect admissions(text, Policy { ..by_deadline, max_overtakes }).join(" ") == order
}

test "the soonest deadline isn't seen until it's among the first 64 in line" {
  (ahead, position) = each((63, 0), (64, 1), (70, 7))
  text = List.filled_by(ahead, number => "0 t t{number}: work 1\n").join("")
  expect admissions(text + "0 t urgent within 5: work 1", by_deadline).find("urgent") == position
}

test "the soonest deadline is passed over if it's likely to collide" {
  var text = ""
  for number in 0..40 { text.add("0 hot early{number}: add beds 1; work 2\n") }
  text.add("500 hot a: add beds 1; work 9\n500 hot b: add beds 1\n")
  text.add("501 id card: work 1\n501 hot c within 50: add beds 1\n501 hot d within 30: add beds 1")
  expect at_tick(501, text, by_deadline)[3..] == [
    "card admitted (0 of 1 locks blocked)",
    "c postponed (likely to collide)",
    "d postponed (likely to collide)",
  ]
}

test "the later arrival is still the one that's shed, and gives way despite its deadline" {
  text = "0 t a: add x 1; add y 1; work 5\n0 t b within 20: add y 1; add x 1\n2 u c: work 1"
  expect at_tick(1, text, by_deadline).has("b shed (deadlock)")
  expect admissions(text, by_deadline) == ["b", "a", "c", "b"]
}
