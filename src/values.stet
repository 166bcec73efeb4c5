// The values of one list, such as `1, 2.5, 10..50 by 10, "a, b"`.
import scan { Scanner }
import unicode
import ./number { Number }
import ./numeral { Numeral, Style }

// Ranges are expanded at every key, so a few stray zeros mustn't be able to freeze the editor. With
// a factor such as 1.0001, it's the length of the exact values that gets out of hand.
const max_range_size = 100_000
const max_range_value_bytes = 100

pub const blanks = ascii_set(" \t\r")

// Whether a character within a line looks like a blank or like nothing, as a no-break space does.
pub fn is_unseen(c: Char) -> Bool {
  (c.is_space() and c != '\n') or unicode.is_default_ignorable(c)
}

pub data Value {
  text: Text,  // This is what goes in a run's file.
  id: Text,    // Values with one id count as the same value, as 0.5 and 0.50 do.
  number: Number?,
}

pub fn Value.of_word(word: Str) -> Value {
  numeral = Numeral.parse(word) else return Value.of_text(word)
  Value.of_number(numeral.number, word)
}

// Quoted text isn't a number, so "3.1" and "3.10" can be two versions of a program.
pub fn Value.of_text(text: Str) -> Value { Value { text, id: text, number: none } }

fn Value.of_number(number: Number, text: Str) -> Value {
  Value { text, id: Style.shortest().write(number), number }
}

// Reads values and ranges with commas between them, and stops before the `}}` that closes them.
pub fn read_list(edit input: Scanner) -> List<Value> {
  start = input.offset()
  var values = List<Value>()
  loop {
    input.skip_while(blanks)
    values.append(read_item(edit input))
    input.skip_while(blanks)
    if not input.eat(",") { break }
  }

  if find_confusion(values) is some(confusion) {
    fail input.error_at(start, "{confusion}; quote both or neither")
  }

  values
}

// Describes a text and a number that would make one run where two files seem to be meant, or two
// runs of one file.
fn find_confusion(values: [Value]) -> Text? {
  texts = Set.of(values.filter(value => value.number is none).map(value => value.text))
  for value in values {
    if value.text == value.id { continue }  // It's text, or a number's shortest spelling.

    if texts.has(value.id) {
      return "\"{value.id}\" and {value.text} are one value spelled differently"
    }

    if texts.has(value.text) {
      return "\"{value.text}\" and {value.text} are two values spelled alike"
    }
  }

  none
}

// Reads text in double quotes, in which "" stands for one. Returns none if no quote comes next.
pub fn read_quoted(edit input: Scanner) -> Text? {
  start = input.offset()
  if not input.eat(`"`) { return none }

  var text = ""
  loop {
    text.add(input.eat_chars_while(c => c != '"' and c != '\n'))
    if not input.eat(`"`) { fail input.error_at(start, "this quote isn't closed") }
    if not input.eat(`"`) { return text }
    text.push('"')
  }
}

fn read_item(edit input: Scanner) -> List<Value> {
  if read_quoted(edit input) is some(text) { return [Value.of_text(text)] }

  start = input.offset()
  item = read_unquoted(edit input).trim()
  if item.is_empty() {
    fail input.error(`expected a value (write "" for an empty one)`)
  }

  if not is_range(item) { return [Value.of_word(item)] }
  parse_range(item).values() catch e { fail input.error_at(start, e.message) }
}

// A } closes the value's own { before it can end the list, but a comma ends the value anywhere.
fn read_unquoted(edit input: Scanner) -> Text {
  start = input.offset()
  var unclosed = 0
  while input.peek() is some(c) and c is not ',' | '\n' and not input.rest.starts_with(`{{`) {
    if is_unseen(c) and c is not ' ' | '\t' | '\r' {
      fail input.error("there's an unseen character here; delete it, or put the value in quotes")
    }

    match c {
      '{' => unclosed += 1
      '}' if unclosed > 0 => unclosed -= 1
      '}' if input.rest.starts_with(`}}`) => break
      '}' => fail input.error_at(
        input.offset() + 1,  // This is where a half-typed }} goes on.
        `expected }} to close the {{, or quotes around a value with a lone }`,
      )
      else => {}
    }

    _ = input.next()
  }

  if unclosed > 0 {
    fail input.error_at(start, `this value's { has no }; close it, or put the value in quotes`)
  }

  input.text_since(start)
}

// A path such as ../mesh isn't a range, but a half-typed `1..` is a faulty one.
fn is_range(item: Str) -> Bool {
  item.cut_text("..") is (first, some(_)) and Numeral.parse(first.trim()) is not none
}

type Step = by(Number) | times(Number)
type Range { first: Numeral, last: Number, step: Step }

table RangeError | message: Str {
  malformed      | "write a range as 1..5, or 0..1 by 0.25, or 1..64 times 2"
  needs_step     | "say how this range steps, as in 0.1..0.5 by 0.1"
  never_ends     | "this step doesn't lead toward the end of the range"
  too_long       | "this range has more than 100,000 values"
  too_precise    | "this range's exact values run to more than 100 characters"
}

fn parse_range(item: Str) -> Range {
  (before, some(after)) = item.cut_text("..") else fail RangeError.malformed
  if after.starts_with(".") { fail RangeError.malformed }  // 0...5 could end at 5 or at .5.

  first = parse_numeral(before.trim())
  words = after.words().list()
  last = parse_numeral(words.first() else fail RangeError.malformed).number
  step: Step = match words[1..] {
    ["by", amount] => :by(parse_numeral(amount).number)
    ["times", factor] => :times(parse_numeral(factor).number)
    [] if first.number.is_whole() and last.is_whole() => {
      :by(Number(if last.compare(first.number) < 0 { -1 } else { 1 }))
    }
    [] => fail RangeError.needs_step
    else => fail RangeError.malformed
  }

  Range { first, last, step }
}

fn parse_numeral(word: Str) -> Numeral { Numeral.parse(word) else fail RangeError.malformed }

fn Step.after(self, number: Number) -> Number {
  match self {
    :by(amount) => number.plus(amount)
    :times(factor) => number.times(factor)
  }
}

fn Range.has_end(self) -> Bool {
  first = @first.number

  // Multiplying never reaches zero, and a negative factor would go back and forth.
  if @step is :times(factor) and (factor.sign() <= 0 or first.sign() != @last.sign()) {
    return false
  }

  @direction() != 0 and first.compare(@last) != @direction()
}

fn Range.direction(self) -> Int { @step.after(@first.number).compare(@first.number) }

fn Range.values(self) -> List<Value> {
  if not @has_end() { fail RangeError.never_ends }

  direction = @direction()
  var values = List<Value>(), number = @first.number
  while number.compare(@last) != direction {
    if values.size == max_range_size { fail RangeError.too_long }
    text = @first.style.write(number)
    if text.size > max_range_value_bytes { fail RangeError.too_precise }
    values.push(Value.of_number(number, text))
    number = @step.after(number)
  }

  values
}
