fn census_of(lines: [Str]) -> Census { Census.of(Sweep.parse(lines.join("\n")), 1000) }

const grid_of_12 = `a {{1..3}} b {{0..3}}`

test "a file with no lists is one run, unless that's excluded" {
  expect census_of(["plain"]).permitted.size == 1
  expect census_of(["@@exclude 1 < 2"]).permitted.size == 0
}

test "a combination that two lines exclude is only taken off once" {
  census = census_of([grid_of_12, "@@exclude a == 1", "@@exclude b == 0"])
  expect census.permitted.size == 6 and census.excluded == [4, 2]
}

test "an axis multiplies the total by its size, or less with exclusions" {
  expect [0, 1].map(axis => census_of([grid_of_12]).count_without(axis)) == [4, 3]
  census = census_of([grid_of_12, "@@exclude a > b"])
  expect census.permitted.size == 6 and [0, 1].map(axis => census.count_without(axis)) == [3, 3]
}

test "an undefined condition stops the count, unless another line excludes that combination" {
  expect census_of([grid_of_12, "@@exclude a / b > 1"]) fails NoCensus.undefined(
    0,
    "this divides by zero",
  )
  expect census_of([grid_of_12, "@@exclude a / b > 1", "@@exclude b == 0"]).permitted.size == 6
}

test "a no-break space, pasted from a paper, doesn't switch an exclusion off" {
  expect census_of([`a {{1, 2}}`, "\u{a0}@@exclude a == 2"]).permitted.size == 1
  expect Sweep.parse("a \{\{1,\u{a0}2}}\n@@exclude a == 2") fails _
}

test "a value that's left out of a condition isn't taken for the empty one" {
  lists = `flag {{"", x, y}}`
  expect census_of([lists, `@@exclude flag in (x, "")`]).permitted.size == 1
  expect census_of([lists, "@@exclude " + each("flag in (x, )", "flag ==")]) fails _
}

test "a number and its quoted spelling aren't one value in a list, but two in a condition" {
  expect Sweep.parse(`v {{"3.1", 3.10}}` + "\n@@exclude v == 3.10") fails _
  expect census_of([`v {{"3.1", 3.1}}`, "@@exclude v == 3.10"]) fails NoCensus.undefined(0, _)
  expect census_of([`v {{"1", "2"}} w {{1, 2}}`, "@@exclude v != w"]) fails NoCensus.undefined(0, _)
}

test "it gives up only when there are more runs than the limit" {
  sweep = Sweep.parse(grid_of_12 + "\n@@exclude a == 3")
  expect Census.of(sweep, 8).permitted.size == 8
  expect Census.of(sweep, 7) fails NoCensus.too_many
}

type Digit = Int where 0 <= it <= 3
type Digits = List<Digit> where 1 <= it.size <= 5
type Pairs = List<(Digit, Digit)> where 1 <= it.size <= 5

fn listed(name: Str, digits: [Digit]) -> Text {
  "\{\{{name}: {digits.map(digit => "{digit}").join(", ")}}}"
}

test "the runs are those that nested loops find" (
  xs: Digits,
  tied: Pairs,
  ys: Digits,
  limit: Digit,
) {
  var expected = Set<Text>()
  for x in xs {
    for (p, q) in tied {
      for y in ys {
        if not (x + p > y + limit) and not (q == y and x != limit) { expected.add("{p}{x}{q}{y}") }
      }
    }
  }

  sweep = Sweep.parse(
    [
      "@@exclude x + p > y + {limit}\n@@tie q p\n@@exclude q == y and x != {limit}\n",
      listed("p", tied.map(pair => pair.0)),
      listed("x", xs),
      listed("q", tied.map(pair => pair.1)),
      listed("y", ys),
    ].join("")
  )
  files = Census.of(sweep, 1000).permitted.map(steps => sweep.render(steps, 1))
  expect files.sorted() == expected.keys().sorted()
}

test "wherever an unseen character stands, the sweep is refused or has the same runs" {
  text = `{{a: 1 .. 3 , 2 }} {{b: x , y }} {{c: 5 , 6 }}` + "\n @@tie b c \n @@exclude a == 2 "
  unseen = each("\u{a0}", "\u{2009}", "\u{3000}", "\u{200b}", "\u{feff}", "\u{ad}", "\u{200e}")
  at = each(List.filled_by(text.size, offset => offset).filter(offset => text[offset] == ' '))
  sweep = Sweep.parse(text[..at] + unseen + text[at..]) catch _ { return }
  expect Census.of(sweep, 1000).permitted.map(steps => sweep.combination(steps).ids.join(""))
    == ["1x5", "1y6", "3x5", "3y6"]
}

test "a condition never disagrees with a list about which values are the same" {
  spellings = `1 1.0 "1" "1.0" 3.1 3.10 "3.1" "3.10" -0 "0" "-0" cg "cg" ""`.words().list()
  (a, b) = (each(spellings), each(spellings))
  are_same = (Sweep.parse("v \{\{{a}, {b}}}").sizes() == [1]) catch e {
    expect e.message.ends_with("quote both or neither")
    e.message.contains("are one value")
  }

  found = census_of([
    "v \{\{{a}}} w \{\{{b}}}",
    "@@exclude " + each("v == w", "not v != w"),
  ]) catch _ {
    expect are_same and a.has('"') != b.has('"') and not a.contains("cg")
    return
  }

  expect found.permitted.is_empty() == are_same
}
