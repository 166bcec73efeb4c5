import ./condition { Operand }

fn census_of(lines: [Str]) -> Census { Census.of(Sweep.parse(lines.join("\n")), 1000) }

const grid_of_12 = `a {{1..3}} b {{0..3}}`

test "a file with no lists is one run, unless that's excluded" {
  expect census_of(["plain"]).permitted.size == 1
  expect census_of(["@@exclude 1 < 2"]).permitted.size == 0
  expect census_of(["@@exclude 1 > 2"]).permitted.size == 1
}

test "a combination that two lines exclude is only taken off once" {
  census = census_of([grid_of_12, "@@exclude a == 1", "@@exclude b == 0"])
  expect census.permitted.size == 6 and "{census.excluded}" == "[4, 2]"
}

test "an axis multiplies the total by its size, or less with exclusions" {
  expect [0, 1].map(axis => census_of([grid_of_12]).count_without(axis)) == [4, 3]
  census = census_of([grid_of_12, "@@exclude a > b"])
  expect census.permitted.size == 6 and [0, 1].map(axis => census.count_without(axis)) == [3, 3]
}

test "an undefined condition stops the count, unless another line excludes that combination" {
  expect census_of([grid_of_12, "@@exclude a / b > 1"]) fails NoCensus.undefined(
    0,
    "this divides by zero",
  )
  expect census_of([grid_of_12, "@@exclude a / b > 1", "@@exclude b == 0"]).permitted.size == 6
}

test "a no-break space, pasted from a paper, doesn't switch an exclusion off" {
  expect census_of([`a {{1, 2}}`, "\u{a0}@@exclude a == 2"]).permitted.size == 1
  expect Sweep.parse("a \{\{1,\u{a0}2}}\n@@exclude a == 2") fails _
}

test "a value that's left out of a condition isn't taken for the empty one" {
  lists = `flag {{"", x, y}}`
  expect census_of([lists, `@@exclude flag in (x, "")`]).permitted.size == 1
  expect census_of([lists, "@@exclude " + each("flag in (x, )", "flag ==")]) fails _
}

test "a number and its quoted spelling aren't one value in a list, but two in a condition" {
  expect Sweep.parse(`v {{"3.1", 3.10}}` + "\n@@exclude v == 3.10") fails _
  expect census_of([`v {{"3.1", 3.1}}`, "@@exclude v == 3.10"]) fails NoCensus.undefined(0, _)
  expect census_of([`v {{"1", "2"}} w {{1, 2}}`, "@@exclude v != w"]) fails NoCensus.undefined(0, _)
}

test "it gives up only when there are more runs than the limit" {
  sweep = Sweep.parse(grid_of_12 + "\n@@exclude a == 3")
  expect Census.of(sweep, 8).permitted.size == 8
  expect Census.of(sweep, 7) fails NoCensus.too_many
}

type Digit = Int where 0 <= it <= 3
type Digits = List<Digit> where 1 <= it.size <= 5
type Pairs = List<(Digit, Digit)> where 1 <= it.size <= 5

fn listed(name: Str, digits: [Digit]) -> Text {
  "\{\{{name}: {digits.map(digit => "{digit}").join(", ")}}}"
}

test "the runs are those that nested loops find" (
  xs: Digits,
  tied: Pairs,
  ys: Digits,
  limit: Digit,
) {
  var expected = Set<Text>()
  for x in xs {
    for (p, q) in tied {
      for y in ys {
        if not (x + p > y + limit) and not (q == y and x != limit) { expected.add("{p}{x}{q}{y}") }
      }
    }
  }

  sweep = Sweep.parse(
    [
      "@@exclude x + p > y + {limit}\n@@tie q p\n@@exclude q == y and x != {limit}\n",
      listed("p", tied.map(pair => pair.0)),
      listed("x", xs),
      listed("q", tied.map(pair => pair.1)),
      listed("y", ys),
    ].join("")
  )
  files = Census.of(sweep, 1000).permitted.map(steps => sweep.render(steps, 1))
  expect files.sorted() == expected.keys().sorted()
}

test "wherever an unseen character stands, the sweep is refused or has the same runs" {
  text = `{{a: 1 .. 3 , 2 }} {{b: x , y }} {{c: 5 , 6 }}` + "\n @@tie b c \n @@exclude a == 2 "
  unseen = each("\u{a0}", "\u{2009}", "\u{3000}", "\u{200b}", "\u{feff}", "\u{ad}", "\u{200e}")
  at = each(List.filled_by(text.size, offset => offset).filter(offset => text[offset] == ' '))
  sweep = Sweep.parse(text[..at] + unseen + text[at..]) catch _ { return }
  expect Census.of(sweep, 1000).permitted.map(steps => sweep.combination(steps).ids.join(""))
    == ["1x5", "1y6", "3x5", "3y6"]
}

test "a condition never disagrees with a list about which values are the same" {
  spellings = `1 1.0 "1" "1.0" 3.1 3.10 "3.1" "3.10" -0 "0" "-0" cg "cg" ""`.words().list()
  (a, b) = (each(spellings), each(spellings))
  are_same = (Sweep.parse("v \{\{{a}, {b}}}").sizes() == [1]) catch e {
    expect e.message.ends_with("quote both or neither")
    e.message.contains("are one value")
  }

  found = census_of([
    "v \{\{{a}}} w \{\{{b}}}",
    "@@exclude " + each("v == w", "not v != w"),
  ]) catch _ {
    expect are_same and a.has('"') != b.has('"') and not a.contains("cg")
    return
  }

  expect found.permitted.is_empty() == are_same
}

test "a mixture's runs are in order, and each line has its own count" {
  lists = "a b c d e f g h".words().map(name => "{name} \{\{0..100 by 10}}\n").join("")
  mixture = lists + "@@exclude a+b+c+d+e+f+g+h != 100\n"
  all = Census.of(Sweep.parse(mixture), 100_000)
  expect all.permitted.size == 19_448 and "{all.excluded}" == "[214339433]"
  expect all.permitted[0] == [0, 0, 0, 0, 0, 0, 0, 10]
    and all.permitted.last() == [10, 0, 0, 0, 0, 0, 0, 0]

  fewer = Census.of(Sweep.parse(mixture + "@@exclude a > 50"), 100_000)
  expect fewer.permitted.size == 19_118 and "{fewer.excluded}" == "[214339433, 330]"
}

type Stride = Int where 1 <= it <= 9
type Portion = Int where 0 <= it <= 40

// Its list has eleven values, a stride apart. If it's subtracted, it still adds to the total.
type Element { stride: Stride, is_falling: Bool, is_subtracted: Bool }

fn Element.line(self, name: Str) -> Text {
  top = if @is_subtracted { -@stride } else { @stride }
  (first, last) = if @is_falling { (top, 0) } else { (0, top) }
  "{name} \{\{{first}..{last} by {if last < first { "-" } else { "" }}0.{@stride}}}\n"
}

table Bound | written: Str {
  exactly   | "SUM != TOTAL"
  turned    | "not TOTAL == SUM"
  at_most   | "SUM > TOTAL"
  below     | "TOTAL / 2 <= (SUM) * 0.5"
  two_lines | "SUM > TOTAL\n@@exclude SUM < TOTAL"
}

fn Bound.permits(self, sum: Int, total: Int) -> Bool {
  match self {
    :exactly | :turned | :two_lines => sum == total
    :at_most => sum <= total
    :below => sum < total
  }
}

// There are 214 million combinations, so this only ends in time if few of them are visited.
test "a mixture of any eight lists is counted in about the time that its runs take" (
  elements: [Element; 8],
  is_reversed: Bool,
  bound: Bound,
  tenths: Portion,
) {
  var text = "", terms = List<Text>(), ways = List.filled(tenths + 1, 0)
  ways[0] = 1
  for index, element in elements {
    text.add(element.line("x{index}"))
    terms.push("{if element.is_subtracted { "-" } else { "+" }} x{index}")
    ways = List.filled_by(
      ways.size,
      sum => List.filled_by(11, n => ways.get(sum - n * element.stride) else 0).sum(),
    )
  }

  if is_reversed { terms.reverse() }
  condition = bound.written.replace("SUM", "0 " + terms.join(" ")).replace("TOTAL", "{tenths}e-1")
  runs =
    List.filled_by(ways.size, sum => if bound.permits(sum, tenths) { ways[sum] } else { 0 }).sum()
  if runs > 1000 {
    expect census_of([text, "@@exclude " + condition]) fails NoCensus.too_many
  } else {
    expect census_of([text, "@@exclude " + condition]).permitted.size == runs
  }
}

table Listing | typed: Str {
  whole       | "0..2"
  falling     | "2, 1, -1"
  halves      | "0.5, 1, 2.5"
  single      | "1"
  vast        | "1e60, 2e60"
  far_apart   | "1e-30, 1, 1e30"
  with_text   | "1, cg, 2"
}

type Name = a | b | c | d
type Factor = list(Name) | number(Digit)
type Operation = plus | minus | times | over
type Formula { first: Factor, rest: Operations }
type Operations = List<(Operation, Factor, Bool)> where it.size <= 3
type Sign = Int where 0 <= it <= 5
type Clause { is_negated: Bool, left: Formula, sign: Sign, right: Factor }
type Clauses = List<(Bool, Clause)> where 1 <= it.size <= 3
type Lines = List<Clauses> where 1 <= it.size <= 3
type RunLimit = Int where 0 <= it <= 100

fn Factor.text(self) -> Text {
  match self {
    :list(name) => name.name
    :number(digit) => "{digit}"
  }
}

fn Clause.text(self) -> Text {
  var left = @left.first.text()
  for (operation, factor, is_grouped) in @left.rest {
    if is_grouped { left = "({left})" }
    left.add(" {["+", "-", "*", "/"][Int(operation)]} {factor.text()}")
  }

  "{if @is_negated { "not " } else { "" }}{left} {["==", "!=", "<", "<=", ">", ">="][@sign]} {@right.text()}"
}

// Judges each combination in turn by the conditions as they were read, in exact fractions.
fn count_one_by_one(sweep: Sweep, max_runs: Size) -> (List<List<Size>>, List<Text>) {
  var all: List<List<Size>> = [[]]
  for size in sweep.sizes() {
    all = all.flat_map(steps => List.filled_by(size, step => steps + [step]))
  }

  var permitted = List<List<Size>>(), excluded = List.filled(sweep.exclusions.size, 0)
  for steps in all {
    var mistake: NoCensus? = none, holder: Size? = none
    for index, line in sweep.exclusions {
      holds = line.condition.holds(name => Operand.of(sweep.value(name, steps))) catch e {
        mistake = NoCensus.undefined(index, e.reason)
        false
      }

      if holds and holder is none { holder = index }
    }

    if holder is some(index) {
      excluded[index] += 1
    } else if mistake is some(found) {
      fail found
    } else if permitted.size == max_runs {
      fail NoCensus.too_many
    } else {
      permitted.push(steps)
    }
  }

  (permitted, excluded.map(count => "{count}"))
}

test "the runs, their order, each line's count and any mistake are as if judged one by one" (
  lists: [Listing; 4],
  has_tie: Bool,
  lines: Lines,
  max_runs: RunLimit,
) {
  var text = Name.all.map(name => "{name.name} \{\{{lists[Int(name)].typed}}}\n").join("")
  if has_tie and lists[0].typed.count(",") == 2 == lists[2].typed.count(",") {
    text.add("@@tie a c\n")
  }

  for clauses in lines {
    text.add("@@exclude")
    for index, (is_and, clause) in clauses {
      text.add("{if index == 0 { "" } else if is_and { " and" } else { " or" }} {clause.text()}")
    }

    text.add("\n")
  }

  sweep = Sweep.parse(text)
  expected = count_one_by_one(sweep, max_runs) catch why {
    _ = Census.of(sweep, max_runs) catch found {
      expect found == why
      return
    }

    panic("it was counted")
  }

  census = Census.of(sweep, max_runs)
  expect (census.permitted, census.excluded.map(count => "{count}")) == expected
}
