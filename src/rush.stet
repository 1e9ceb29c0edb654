// Makes up an arrival day, on which each student sends three transactions:
// - housing takes a bed in one of a few halls, so those often wait for each other;
// - advising takes seats in several courses, in any order, so those can deadlock;
// - id only touches the student's own records.
import random
import ./script { Arrival, Step, Ticks }

const halls: List<Text> = [
  "alder", "birch", "cedar", "elm", "fir", "hazel", "larch", "maple", "oak", "pine", "rowan", "yew",
]

const course_count = 80
const courses_each = 4

pub type Span = Int where it >= 1

// The students come at random times, from tick 0 to just before `span`.
pub fn arrival_day(students: Size, span: Span, seed: Int) -> List<Arrival> {
  var rng = random.new(seed), arrivals = List<Arrival>()
  var times = List<Ticks>()
  for _ in 0..students { times.push(rng.below(span)) }

  // There are just enough beds, so a few students find that their hall is full.
  beds = students.ceil_div(halls.size)
  for index, time in times.sorted() {
    student = "s{index + 1}"
    arrivals.push(arrival(time, "housing", student, housing(student, beds, edit rng)))
    arrivals.push(arrival(time, "advising", student, advising(student, edit rng)))
    arrivals.push(arrival(time, "id", student, id_card(student, 100_001 + index)))
  }

  arrivals
}

fn arrival(time: Ticks, kind: Str, student: Str, take steps: List<Step>) -> Arrival {
  Arrival { time, kind, name: "{kind}-{student}", steps }
}

fn housing(student: Str, beds: Int, edit rng: random.Rng) -> List<Step> {
  hall = halls[rng.below(halls.size)]
  [
    :set("student/{student}/hall", hall),
    :add("hall/{hall}", 1),
    :at_most("hall/{hall}", beds),
    :work(1 + rng.below(5)),
  ]
}

fn advising(student: Str, edit rng: random.Rng) -> List<Step> {
  courses = rng.sample(List.filled_by(course_count, index => 101 + index), courses_each)
  var steps = List<Step>()
  for course in courses {
    steps.push(:add("course/{course}", 1))
    steps.push(:work(1 + rng.below(2)))
  }

  steps.push(:set("student/{student}/courses", courses.map(course => "{course}").join(" ")))
  steps
}

fn id_card(student: Str, number: Int) -> List<Step> {
  [:read("student/{student}/hall"), :work(3), :set("student/{student}/card", "{number}")]
}
