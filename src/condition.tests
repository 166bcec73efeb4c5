import ./template { Template }

const lists = `a {{2}} b {{0.1}} zero {{0}} note {{cg, a}} basis {{6-31G*}} version {{"3.10"}}`

// Tries a condition on the first value of each list.
fn verdict(text: Str) -> Text {
  choices = Template.parse(lists).choices
  first_values = Map.of(choices, choice => (choice.name, Operand.of(choice.values[0])))
  var input = scan.new(text)
  parsed = Condition.read(edit input, choices) catch e { return "{e.column}: {e.message}" }
  "{parsed.holds(name => first_values[name])}" catch e { e.reason }
}

test "each relation" {
  answers = Relation.all.map(relation => {
    [1, 2, 3].filter(n => verdict("a {relation.symbol} {n}") == "true")
  })

  expect "{answers}" == "[[2], [1, 3], [2, 3], [1, 2], [3], [1]]"
}

test "arithmetic is exact, with the usual precedence" {
  text = each(
    "b + 0.2 == 0.3",
    "1 + a * 3 == 7",
    "(1 + a) * 3 == 9",
    "8 - a - 1 == 5",
    "8 / a / 2 == a",
    "a / 3 * 3 == 2.00",
    "-a<-1e-3",
    "a == 2 * 3 - 4",
    "((a)) == 20*b",
  )
  expect verdict(text) == "true"
}

test "and binds tighter than or, and not tighter still" {
  expect verdict("a == 2 or a == 3 and b == 7") == "true"
  expect verdict("(a == 2 or a == 3) and b == 7") == "false"
  expect verdict("not a == 3 and b == 7") == "false"
  expect verdict("not ((a + 1) == 3 and b == 7)") == "true"
}

test "a list is compared with its own values as they're written" {
  expect verdict(each("note == cg", `note == "cg"`, "(basis == 6-31G*)", "version == 3.10"))
    == "true"
  expect verdict(each("note == a", `note == "gone"`, "version == 3.1", "note == 3")) == "false"
  expect verdict("note in (a, cg) and not a in (1, 3)") == "true"
}

test "a condition can be undefined, unless an earlier part settles it" {
  expect verdict("a / zero > 1") == "this divides by zero"
  expect verdict("note > 1") == `this needs a number, but gets "cg"`
  expect verdict("zero != 0 and a / zero > 1") == "false"
}

test "a slip is refused, and doesn't just exclude nothing" {
  expect verdict("nte == cg") == "1: no list is named nte"
  expect verdict("note == cgg") == "9: no list is named cgg"
  expect verdict("a = 2") == "3: expected ==, !=, <, <=, >, >= or in"
  expect verdict("1 < a < 3") == `7: expected "and" or "or"`
  expect verdict("") == "1: expected a list's name"
  expect verdict("(a > 1").starts_with("7: expected")
}

test "a condition that lacks any one of its words is refused, whatever its list holds" {
  choices = Template.parse("a \{\{x, {each("y", `""`, `" "`, `")"`, `","`)}}}").choices
  words = "( a == x ) and a in ( x , 2 ) or a != x".words().list()
  var whole = scan.new(words.join(" "))
  expect Condition.read(edit whole, choices) succeeds

  lost = each(0..words.size)
  var damaged = scan.new((words[..lost] + words[lost + 1..]).join(" "))
  expect Condition.read(edit damaged, choices) fails _
}

test "every way to nest a condition has a limit, far beyond what a person would write" {
  (before, inner, after, rest) = each(
    ("(", "a == 2", ")", ""),
    ("not ", "a == 2", "", ""),
    ("(a == 3 or ", "a == 2", ")", ""),
    ("(", "a", ")", " == 2"),
    ("-", "a", "", " == 2"),
    ("1 * (0 + ", "a", ")", " == 2"),
  )
  expect verdict(before.repeat(50) + inner + after.repeat(50) + rest) == "true"
  expect verdict(before.repeat(200) + inner + after.repeat(200) + rest)
    == "1: this is nested too deeply"
}
