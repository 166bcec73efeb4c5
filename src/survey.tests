fn outcome_of(text: Str, limit: Size) -> Outcome {
  Outcome.of(Sweep.parse(text), Exports {}, limit)
}

test "a sweep is listed right up to the limit, which counts only the permitted runs" {
  text = each(`a {{1..3}} b {{1..4}}`, `a {{1..4}} b {{1..4}}` + "\n@@exclude a == b")
  expect outcome_of(text, 12) is :surveyed(found) and found.runs.size == 12
  expect outcome_of(text, 11) is :too_many
}
