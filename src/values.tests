import system { FakeDisk, FakeLog }
import ./export_helpers { export_text, file, jobs, runs_of }

with Fs, Disk, FileInfo, FileControl = FakeDisk.new(), Log = FakeLog.new()

fn values_of(list: Str) -> List<Value> {
  var input = scan.new(list)
  read_list(edit input)
}

// Returns the list's values with bars between them, or why it's refused.
fn expanded(list: Str) -> Text {
  values_of(list).map(value => value.text).join("|") catch e { e.message }
}

test "values are kept as they're typed" {
  expect expanded(`1.0e5 , cg,4 4 4, ../mesh, 'x' }} 7`) == "1.0e5|cg|4 4 4|../mesh|'x'"
  expect expanded(`"a, b", "", "say ""hi""", "1..2", "}}"`) == `a, b||say "hi"|1..2|}}`
}

test "ranges are exact, and include their end if a step lands on it" {
  expect expanded("1..3, 10, 2..-1") == "1|2|3|10|2|1|0|-1"
  expect expanded("0.1..0.3 by 0.1") == "0.1|0.2|0.3"
  expect expanded("0.0 .. 1.1 by 0.25") == "0.0|0.25|0.5|0.75|1.0"
  expect expanded("10..0 by -4") == "10|6|2"
  expect expanded("08..10, 5..5") == "08|09|10|5"
}

test "a range can multiply" {
  expect expanded("1..20 times 2") == "1|2|4|8|16"
  expect expanded("1e-3..1e-5 times 0.1") == "1e-3|1e-4|1e-5"
  expect expanded("-1..-9 times 3") == "-1|-3|-9"
}

test "a range of whole numbers agrees with a loop" (first: i8, last: i8, step: u8) {
  stride = (Int(step) + 1) * if last < first { -1 } else { 1 }
  var expected = List<Text>(), number = Int(first)
  while min(first, last) <= number <= max(first, last) {
    expected.push("{number}")
    number += stride
  }

  expect expanded("{first}..{last} by {stride}") == expected.join("|")
}

test "a range that would never end is refused" {
  range = each(
    "1..5 by 0",
    "1..5 by -1",
    "5..1 by 1",
    "1..5 times 1",
    "0..5 times 2",
    "1..0 times 0.5",
    "1..0.1 times 0",
    "1..-8 times -2",
  )
  expect expanded(range) == RangeError.never_ends.message
}

test "other mistakes are refused" {
  expect expanded(each("1..", "0...5", "1..5 by", "1..5 step 2")) == RangeError.malformed.message
  expect expanded("0.1..0.5") == RangeError.needs_step.message
  expect expanded("1..2 times 1.0001") == RangeError.too_precise.message
  expect expanded(each("", "1,,2", "1, ")).starts_with("expected a value")
  expect expanded("\"a\nb\"") == "this quote isn't closed"
}

test "a huge range is refused" {
  set_time_limit(120s)
  expect expanded("1..1e30") == RangeError.too_long.message
}

test "a number's spelling isn't part of its identity, unless it's quoted" {
  expect (values_of(`3.1, 3.10, 31e-1`) + values_of(`"3.10"`)).map(value => value.id)
    == ["3.1", "3.1", "3.1", "3.10"]
}

test "a range's values are the same as those that are typed, however it's spelled" {
  range =
    each("1e-3..1e0 times 10", "1.0D-03..1 times 1e1", "0.0010..1 times 10", "+00.001..1 times 10")
  expect values_of(range).map(value => value.id) == ["0.001", "0.01", "0.1", "1"]
}

test "a number's id is that number, so no other has it" (digits: Int, exponent: i8) {
  value = Value.of_word("{digits}e{exponent}")
  expect value.number is not none and Value.of_word(value.id).number == value.number
}

test "values that are nearly alike are different" {
  list = `cg, CG, " cg", "cg ", 1, -1, 1., 0.1, 0.1000000000000000000001, 1e-999, 0, -0.0`
  values = values_of(list) + values_of(`"1."`)
  expect Set.of(values.map(value => value.id)).size == 11  // 1. is 1, and -0.0 is 0.
}

// Saved ledgers have these ids, so a change to them would renumber runs.
test "quotes around a number's shortest spelling don't make it another value" {
  expect values_of(each(`"3.1", "3"`, `3.10, 3.0`)).map(value => value.id) == ["3.1", "3"]
}

test "a list is refused exactly if a quoted value and a number don't differ as they seem to" {
  quoted = `"1" "1.0" "0" "-0" "1e0" "cg"`.words().list()
  unquoted = `1|1.0|01|1e0|-0|0..1|0.0..1|cg`.split('|').list()
  for a in quoted + unquoted {
    for b in quoted + unquoted {
      for c in quoted + unquoted {
        texts = [a, b, c].filter(item => quoted.has(item)).flat_map(item => values_of(item))
        others = [a, b, c].filter(item => unquoted.has(item)).flat_map(item => values_of(item))
        is_clear = texts.all(x => others.all(y => (x.id == y.id) == (x.text == y.text)))
        expect expanded("{a}, {b}, {c}").ends_with("quote both or neither") == not is_clear
      }
    }
  }
}

test "values that end in a brace are written whole, and keep their numbers" {
  expect export_text(`temp {{${Tlow}, ${Tmid}}}` + "\n") == [1, 2]
  expect file("run-0001.in") == `temp ${Tlow}` + "\n"
    and file("run-0002.in") == `temp ${Tmid}` + "\n"
  expect (file("runs.csv") else "").lines()[1..]
    == [`1,run-0001.in,exported,${Tlow}`, `2,run-0002.in,exported,${Tmid}`]

  extended = `temp {{${Tlow}, ${Tmid}, ${Thigh}}}` + "\n"
  expect runs_of(extended) == "1 exported, 2 exported, 3 new"
  expect export_text(extended) == [3] and jobs() == "1-2 / 3 / "
  expect runs_of(`temp {{"${Tmid}", ${Thigh}, ${Tlow} }}` + "\n")
    == "2 exported, 3 exported, 1 exported"
}
