// The script language. Each line is the arrival of one transaction, with its steps:
//
//     TIME TYPE NAME: STEP; STEP; ...
//     TIME TYPE NAME within TICKS: STEP; STEP; ...

// A time on the made-up clock, or a length of time.
pub type Ticks = Int where it >= 0

// A transaction's position in the order of arrival, which is its place in line for good.
pub type Ticket = Size

pub type Step =
  | read(key: Text)
  | set(key: Text, value: Text)
  | add(key: Text, amount: Int)
  | delete(key: Text)
  | at_least(key: Text, bound: Int)
  | at_most(key: Text, bound: Int)
  | work(ticks: WorkTicks)

// These two say, for claims, which record a step may read or write, and which it writes.
pub spec fn Step.touches(self, key: Str) -> Bool {
  @changes(key)
    or (self is :read(named) | :at_least(named, _) | :at_most(named, _) and named == key)
}

pub spec fn Step.changes(self, key: Str) -> Bool {
  self is :set(named, _) | :add(named, _) | :delete(named) and named == key
}

pub type WorkTicks = Int where it >= 1

pub fn Step.duration(self) -> WorkTicks {
  if self is :work(ticks) { ticks } else { 1 }
}

// How long a transaction has, from its arrival to its deadline.
pub type Patience = Int where it >= 1

// `kind` is the transaction's type, such as "housing".
pub data Arrival {
  time: Ticks,
  kind: Text,
  name: Text,
  steps: List<Step>,
  patience: Patience? = none,
}

// The last tick in which the transaction may end. One that the clock can't reach counts as none.
pub fn Arrival.deadline(self) -> Ticks? {
  claim if @patience is some(ticks) and @time + ticks <= Int.max_value() {
    result is some(deadline) and deadline == @time + ticks
  } else {
    result is none
  }

  try @time.checked_add(try @patience)
}

// Whether this time is past the transaction's deadline.
pub spec fn Arrival.is_late_at(self, time: Int) -> Bool {
  @deadline() is some(deadline) and time > deadline
}

// Whether it has a deadline, and the other has a later one or none.
pub spec fn Arrival.is_due_before(self, other: Arrival) -> Bool {
  @deadline() is some(own) and if other.deadline() is some(theirs) { own < theirs } else { true }
}

pub spec fn total_ticks(steps: [Step]) -> Int {
  steps.sum(step => if step is :work(ticks) { ticks } else { 1 })
}

// How many ticks the transaction takes if it never blocks.
pub fn Arrival.length(self) -> i128 {
  claim result == total_ticks(@steps)

  @steps.sum(step => i128(step.duration()))
}

pub table Problem | message: Str {
  bad_heading     | "expected TIME TYPE NAME: STEP; STEP; ..."
  bad_time        | "a time is a whole number from 0 to 2^63 - 1"
  bad_patience    | "within takes a whole number from 1 to 2^63 - 1"
  repeated_name   | "an earlier transaction has this name"
  bad_step        | "expected read KEY, set KEY VALUE, add KEY N, delete KEY, require KEY <= N, require KEY >= N or work TICKS"
  bad_number      | "expected a whole number that fits in 64 bits"
  bad_work        | "work takes at least 1 tick"
}

pub data InvalidLine { line_number: Int, problem: Problem }

// Returns the arrivals by time. Those at the same time keep the script's order.
pub fn parse(text: Str) -> List<Arrival> {
  var arrivals = List<Arrival>(), names = Set<Text>()
  for index, line in lines_of(text.trim_prefix("\u{feff}")) {
    if line.is_blank() or line.trim().starts_with("#") { continue }
    arrival = parse_arrival(line) catch problem {
      fail InvalidLine { line_number: index + 1, problem }
    }

    if not names.add(arrival.name) {
      fail InvalidLine { line_number: index + 1, problem: :repeated_name }
    }

    arrivals.push(arrival)
  }

  arrivals.sort_by_int(arrival => arrival.time)
  arrivals
}

// A line ends with LF, CR LF or a lone CR. `Str.lines` only knows the first two.
fn lines_of(text: Str) -> List<Str> { text.lines().flat_map(part => part.split('\r').list()) }

fn parse_arrival(line: Str) -> Arrival {
  (heading, some(body)) = line.cut(':') else fail Problem.bad_heading
  words = heading.words().list()
  [digits, kind, name, ..] = words else fail Problem.bad_heading
  patience = parse_patience(words[3..])
  number = digits.to_int() else fail Problem.bad_time
  time = Ticks.of(number) else fail Problem.bad_time
  Arrival { time, kind, name, steps: body.split(';').map(step => parse_step(step)), patience }
}

// Reads the words of a heading that follow the name.
fn parse_patience(words: [Str]) -> Patience? {
  if words.is_empty() { return none }
  ["within", digits] = words else fail Problem.bad_heading
  number = digits.to_int() else fail Problem.bad_patience
  Patience.of(number) else fail Problem.bad_patience
}

fn parse_step(text: Str) -> Step {
  match text.words().list() {
    ["read", key] => :read(key)
    ["set", key, _, ..] => :set(key, text.trim().trim_prefix("set").trim().trim_prefix(key).trim())
    ["add", key, amount] => :add(key, parse_number(amount))
    ["delete", key] => :delete(key)
    ["require", key, ">=", bound] => :at_least(key, parse_number(bound))
    ["require", key, "<=", bound] => :at_most(key, parse_number(bound))
    ["work", ticks] => :work(WorkTicks.of(parse_number(ticks)) else fail Problem.bad_work)
    else => fail Problem.bad_step
  }
}

fn parse_number(text: Str) -> Int { text.to_int() else fail Problem.bad_number }

// The step as a script spells it. This is part of the saved format, since `store.receipt_for` saves
// a hash of it. With any other spelling, existing databases would refuse a rerun.
pub fn Step.spelling(self) -> Text {
  match self {
    :read(key) => "read {key}"
    :set(key, value) => "set {key} {value}"
    :add(key, amount) => "add {key} {amount}"
    :delete(key) => "delete {key}"
    :at_least(key, bound) => "require {key} >= {bound}"
    :at_most(key, bound) => "require {key} <= {bound}"
    :work(ticks) => "work {ticks}"
  }
}

// The arrival as a line of a script.
pub fn Arrival.line(self) -> Text {
  clause = if @patience is some(ticks) { " within {ticks}" } else { "" }
  "{@time} {@kind} {@name}{clause}: {@spelled_steps()}"
}

// The separator is part of the saved format too.
pub fn Arrival.spelled_steps(self) -> Text { @steps.map(step => step.spelling()).join("; ") }
