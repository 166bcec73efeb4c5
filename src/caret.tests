import ./plan { Exports }

// The caret is at the ^.
fn described(marked: Str) -> Text? {
  sweep = Sweep.parse(marked.replace("^", ""))
  describe(sweep, Outcome.of(sweep, Exports {}, limit: 20), marked.find_or_end('^'))
}

test "a list multiplies the total by its number of different values" {
  expect described(`a {{1, 2}} b {{1.^.3}}`) == "b ×3, from 2 to 6 · 3 values"
  expect described(`a {{1, 2, 1}}^`) == "a ×2, from 1 to 2 · 2 values · 1 repeat ignored"
  expect described(`{{^=a}} a {{1, 2}}`) == "a ×2, from 1 to 2 · 2 values"
  expect described(`^a {{1, 2}}`) is none
}

test "tied lists multiply it once" {
  lists = `a {{1, 2}} b {{3, 4}} c {{1..3}}`
  expect described("@@t^ie a b\n" + lists) == "a ×2, from 3 to 6 · 2 values · tied to b"
}

test "exclusions lower the factor" {
  exclusion = "\n@@exclude a > b"
  expect described(`a {{^1..3}} b {{1..4}}` + exclusion) == "a ×2.25, from 4 to 9 · 3 values"
  expect described(`a {{^1..3}} b {{0}}` + exclusion) == "a ×3 before exclusions · 3 values"
  expect described(`a {{^1..3}} b {{1..9}}` + exclusion) == "a ×3 before exclusions · 3 values"
}

test "an exclusion says how much it takes off" {
  expect described(`a {{1..5}}` + "\n@@exclude a > 3\n@@exclude a > 2^")
    == "This line excludes 1 combination that the lines above permit"
}
