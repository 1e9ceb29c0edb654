import ./script

fn sample() -> Records { Map.of_pairs([("beds", "2"), ("hall", "North")]) }

fn draft_after(steps: Str) -> Draft {
  var draft = Draft.new()
  for step in script.parse("0 t a: {steps}")[0].steps { draft.perform(step, sample()) }
  draft
}

test "a transaction reads its own writes" {
  draft = draft_after("read beds; add beds 3; read beds; delete hall; read hall")
  expect draft.reads.map(entry => entry.value else "-") == ["2", "5", "-"]
}

test "a commit applies the latest write to each key" {
  var records = sample()
  apply(edit records, draft_after("set a 1; set a 2; delete hall; add new -4").final_writes())
  expect records == Map.of_pairs([("beds", "2"), ("a", "2"), ("new", "-4")])
}

test "a requirement includes its bound" {
  expect draft_after("require beds <= 2; require beds >= 2; require missing >= 0") succeeds
  expect draft_after("require beds <= 1") fails Refusal.unmet_requirement
  expect draft_after("require beds >= 3") fails Refusal.unmet_requirement
}

test "arithmetic is refused on text, and where it would overflow" {
  expect draft_after("add hall 1") fails Refusal.not_a_number
  expect draft_after("require hall >= 0") fails Refusal.not_a_number
  expect draft_after("add beds 9223372036854775806") fails Refusal.overflow
}
