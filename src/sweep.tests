import ./sieve { Sieve }

fn parse_lines(lines: [Str]) -> Sweep { Sweep.parse(lines.join("\n")) }

fn problem_with(lines: [Str]) -> Text {
  _ = parse_lines(lines) catch e { return "{e.line}:{e.column} {e.message}" }
  "none"
}

test "a file has each list's value wherever the list or its name is" {
  sweep = parse_lines([`out_{{=T}}`, `T = {{300, 350}}, P = {{1..3}}`])
  expect sweep.sizes() == [2, 3]
  expect sweep.render([1, 2], 1) == "out_350\nT = 350, P = 3"
}

test "a file has its run's number as the file's name has it" {
  sweep = parse_lines([`n {{1, 2}} {{=#}}`, `m{{=#}}.log`])
  expect sweep.sizes() == [2]
  expect sweep.render([0], 7) == "n 1 0007\nm0007.log"
  expect sweep.render([1], 10_000) == "n 2 10000\nm10000.log"
}

test "a repeated value is one step, and keeps its first spelling" {
  sweep = parse_lines([`n {{2.0, 1..3, 1}}`])
  expect sweep.sizes() == [3]
  expect [0, 1, 2].map(step => sweep.render([step], 1)) == ["n 2.0", "n 1", "n 3"]
}

test "tied lists advance together, and only a whole row can be a repeat" {
  sweep = parse_lines(["@@tie a, b", `{{a: 1, 1, 2, 1}}{{b: x, y, x, x}}`])
  expect sweep.sizes() == [3]
  expect [0, 1, 2].map(step => sweep.render([step], 1)) == ["1x", "1y", "2x"]
}

test "ties chain" {
  lists = `{{a: 1, 2}}{{b: 3, 4}}{{c: 5, 6}}{{d: 7, 8}}`
  sweep = parse_lines(["@@tie a b", "@@tie c d", "@@tie d a", "@@tie b c", lists])
  expect sweep.sizes() == [2] and sweep.render([1], 1) == "2468"
}

test "one line can tie more than two lists" {
  sweep = parse_lines(["@@tie c a b", `{{a: 1, 2}}{{d: x, y, z}}{{b: 3, 4}}{{c: 5, 6}}`])
  expect sweep.sizes() == [2, 3] and sweep.render([1, 2], 1) == "2z46"
}

test "@@ lines are obeyed in a file with mixed line endings" {
  sweep = parse_lines(["@@tie a b\r", "@@exclude a == x\r", `{{a: x, y}}{{b: 3, 4}}`])
  expect sweep.sizes() == [2]
    and [0, 1].map(step => Sieve.of(sweep).judge([step])) == [:excluded, :permitted]
}

test "a faulty tie is refused" {
  lists = `a {{1, 2}} b {{1, 2, 2}}`
  expect problem_with([lists, "@@tie a b"]) == "2:1 tied lists need equal lengths: a has 2, b has 3"
  expect problem_with([lists, "@@tie a c"]) == "2:9 no list is named c"
  expect problem_with([lists, "@@tie a + b"]) == "2:9 expected a list's name"
  expect problem_with([lists, "@@tie a a"]) == "2:10 name two or more lists to tie"
  expect problem_with([lists, "@@tye a b"]).starts_with("2:1 expected @@tie")
}

test "an @@copy line has a path, which is taken as it's typed, and isn't in the runs" {
  sweep = parse_lines(["@@copy \t my cell  \r", `a {{1, 2}}`, `  @@copy ../pots/{{1, 2}}`, "end"])
  expect sweep.copy_lines.map(line => (line.path, line.name))
    == [("my cell", "my cell"), (`../pots/{{1, 2}}`, `{{1, 2}}`)]
  expect sweep.sizes() == [2] and sweep.render([1], 1) == "a 2\nend"
}

test "an @@copy line needs a path, with a last part of its own" {
  expect problem_with([`a {{1, 2}}`, each("@@copy", "@@copy \t\r"), "POSCAR"]).starts_with("2:")
  expect problem_with([`a {{1, 2}}`, "@@copy POSCAR", each("@@copy old/POSCAR", "@@copy POSCAR/ ")])
    == "3:1 two copies would be named POSCAR"
}

test "a quoted value and a number that are easily taken for each other are a mistake" {
  one_value = `1:5 "3.1" and 3.10 are one value spelled differently; quote both or neither`
  expect problem_with([`v {{"3.1", 3.10}}`]) == one_value
  expect problem_with([`v {{3.10, "3.1"}}`]) == one_value
  expect problem_with([`v {{"1.0", 1.0}}`])
    == `1:5 "1.0" and 1.0 are two values spelled alike; quote both or neither`
  expect problem_with([`v {{0.5..1.5 by 0.5, "1"}}`]).contains(`"1" and 1.0 are one value`)
}

test "other mixtures of quotes and spellings are counted" {
  expect Sweep.parse(each(`v {{"3.1", 3.1}}`, `v {{3.1, 3.10}}`)).sizes() == [1]
  expect Sweep.parse(each(`v {{3.1, "3.10"}}`, `v {{"3.1", "3.10"}}`)).sizes() == [2]
}

// Returns the files of a sweep that has one list.
fn files_of(text: Str) -> List<Text> {
  sweep = Sweep.parse(text)
  List.filled_by(sweep.sizes()[0], step => sweep.render([step], 1))
}

test "a brace closes its value's own before it ends the list" {
  expect files_of(`{"t": {{${a}, ${b}}}}`) == [`{"t": ${a}}`, `{"t": ${b}}`]
  expect files_of(`t {{${a${b}}, {c}}}`) == [`t ${a${b}}`, `t {c}`]
  expect files_of(`x^{{{1, 2}}}`) == [`x^{1}`, `x^{2}`]
  expect files_of(`{"n": {{1, 2}}}`) == [`{"n": 1}`, `{"n": 2}`]
  expect files_of(`t {{"}", "{"}}`) == [`t }`, `t {`]
}

test "a value whose braces don't pair up is a mistake" {
  text = each(
    `m = {{1,2},{3,4}}`,
    `t {{a{1,2}, b}}`,
    `t {{${a}, ${b}}`,
    `t {{{a}, {b}}}`,
    `t {{a}{b, c}}`,
  )
  problem = problem_with([text, ""])
  expect problem.starts_with("1:") and problem.contains("quotes")
}

table Part | typed: Str {
  word     | "a"
  variable | `${b}`
  nested   | `${c${d}}`
  group    | `{e}`
  opening  | `x{y`
  closing  | `x}y`
}

type Parts = List<Part> where 1 <= it.size <= 3
type Typed = List<(Parts, Bool)> where 1 <= it.size <= 4
type Braces = Int where 0 <= it <= 3

fn has_paired_braces(value: Str) -> Bool {
  var left = value.bytes.filter(byte => byte is '{' | '}').utf8_lossy()
  while left.contains(`{}`) { left = left.replace(`{}`, "") }
  left.is_empty()
}

test "wherever a value stands, it's written whole, unless it needs quotes and the list is refused" (
  typed: Typed,
  around: Braces,
  is_padded: Bool,
) {
  values = typed.map(((parts, is_quoted)) => (parts.map(part => part.typed).join(""), is_quoted))
  items = values.map(((value, is_quoted)) => if is_quoted { "\"{value}\"" } else { value })
  (before, after) = ("t " + `{`.repeat(around), `}`.repeat(around))
  text = before + `{{v: ` + items.join(", ") + (if is_padded { ` }}` } else { `}}` }) + after

  if values.all(((value, is_quoted)) => is_quoted or has_paired_braces(value)) {
    expect files_of(text) == Set.of(values.map(((value, _)) => before + value + after)).keys()
  } else if around == 0 {
    // With braces after the list, one of those could be the value's own.
    expect Sweep.parse(text) fails _
  }
}
