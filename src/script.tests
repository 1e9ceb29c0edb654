const every_step = "7 housing ann: read a; set b North  Hall: 3; add c -2; delete d; require e >= 1; require f <= 9; work 4"

test "a line with every kind of step reads back" {
  steps: List<Step> = [
    :read("a"),
    :set("b", "North  Hall: 3"),
    :add("c", -2),
    :delete("d"),
    :at_least("e", 1),
    :at_most("f", 9),
    :work(4),
  ]

  expect parse(every_step) == [Arrival { time: 7, kind: "housing", name: "ann", steps }]
  expect parse(every_step)[0].line() == every_step
}

test "comments, blank lines and extra spaces are ignored" {
  arrivals = parse("\u{feff}# A comment\r\n\r\n  0\tid  bo :set  set\tset ;work 1 \r\n")
  expect arrivals.map(arrival => arrival.line()) == ["0 id bo: set set set; work 1"]
}

test "arrivals are sorted by time, and ties keep their order" {
  arrivals = parse("5 t c: work 1\n0 t b: work 1\n5 t a: work 1")
  expect arrivals.map(arrival => arrival.name) == ["b", "c", "a"]
}

test "a deadline reads back, and `within` can still be a type or a name" {
  line = each("3 t a within 5: work 1", "0 within within: work 1", "0 t within within 1: work 1")
  expect parse(line)[0].line() == line
}

fn deadline_of(heading: Str) -> Int? { try parse("{heading}: work 1")[0].deadline() }

test deadline_of {
  "3 t a"                            => none
  "3 t a within 5"                   => 8
  "0 t a within 9223372036854775807" => 9223372036854775807
  "1 t a within 9223372036854775807" => none
}

fn problem_in(text: Str) -> (Int, Problem)? {
  _ = parse(text) catch e { return (e.line_number, e.problem) }
  none
}

test problem_in {
  ""                                => none
  "0 t a work 1"                    => (1, :bad_heading)
  "0 a: work 1"                     => (1, :bad_heading)
  "-1 t a: work 1"                  => (1, :bad_time)
  "9223372036854775808 t a: work 1" => (1, :bad_time)
  "0 t a: work 1\n\n1 u a: work 1"  => (3, :repeated_name)
  "0 t a:"                          => (1, :bad_step)
  "0 t a: set k"                    => (1, :bad_step)
  "0 t a: require k < 3"            => (1, :bad_step)
  "0 t a: add k 1.5"                => (1, :bad_number)
  "0 t a: work 0"                   => (1, :bad_work)
}

test "`within` takes just one number, which has to be in range" {
  for number in ["0", "-1", "1.5", "soon", "9223372036854775808"] {
    expect problem_in("\n0 t a within {number}: work 1") == (2, :bad_patience)
  }

  for heading in ["0 t a within", "0 t within 5", "0 t a until 5", "0 t a within 5 within 6"] {
    expect problem_in("{heading}: work 1") == (1, :bad_heading)
  }
}

table LineEnd | spelling: Str {
  lf          | "\n"
  cr_lf       | "\r\n"
  cr          | "\r"
}

type LineKind = empty | spaces | comment | transaction | mistake

test "each line stands alone and keeps its number, however it ends" (
  lines: List<(LineKind, LineEnd)>,
  last_is_ended: Bool,
) {
  var text = "", transactions = List<Text>(), first_mistake: Int? = none
  for index, (kind, end) in lines {
    line = match kind {
      :empty => ""
      :spaces => " \t"
      :comment => "# 0 t hidden: work 1"
      :transaction => "0 t t{index}: set k two words"
      :mistake => "0 t t{index}: work 0"
    }

    // An LF that comes straight after a CR is part of the same line end.
    if kind is :empty and end is :lf and text.ends_with("\r") { text.add("\n") }
    text.add(line)
    if last_is_ended or index < lines.size - 1 { text.add(end.spelling) }
    if kind is :transaction { transactions.push(line) }
    if kind is :mistake { first_mistake = first_mistake else (index + 1) }
  }

  match first_mistake {
    some(line_number) => expect problem_in(text) == (line_number, :bad_work)
    none => expect parse(text).map(arrival => arrival.line()) == transactions
  }
}
