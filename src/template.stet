// Splits a sweep's text into its fixed text, its {{lists}} and its @@ lines.
import scan { Scanner }
import unicode
import ./digests { LastLine }
import ./encoding { Encoding }
import ./values { Value, blanks }

// The bytes of the sweep's text from `start` up to `end`.
pub data Span { start: Size, end: Size }

// A list as it was typed, with any repeats.
pub data Choice { name: Text, values: List<Value>, span: Span }

// A part of a run's file. A `value` comes from the list with that name, and `number` is the
// run's own.
pub type Piece = fixed(Text) | value(Text) | number

pub data Template {
  pieces: List<Piece> = [],
  choices: List<Choice> = [],
  references: List<Reference> = [],
  number_spans: List<Span> = [],  // Each is a {{=#}}.
  directives: List<Span> = [],    // These are the @@ lines, without their line breaks.
  last_line: LastLine = :blank,   // It's the last that isn't an @@ line.
}

// A {{=name}}, which repeats the value of a list.
pub data Reference { name: Text, span: Span }

// A caret that's just before or just after the text touches it too.
pub fn Span.touches(self, offset: Size) -> Bool { @start <= offset <= @end }

pub fn Template.parse(text: Str, encoding: Encoding = Encoding {}) -> Template {
  claim if succeeds { has_distinct_names(result.choices) }

  var template = Template {}, input = scan.new(text)
  template.add_fixed(encoding.mark)
  while not input.is_at_end() {
    var ahead = input
    _ = ahead.eat_chars_while(values.is_unseen)
    if ahead.rest.starts_with("@@") {
      input = ahead
      start = input.offset()
      _ = input.eat_until('\n')
      template.directives.push(Span { start, end: input.offset() })
      _ = input.eat("\n")
    } else {
      start = input.offset()
      template.read_line(edit input)
      if input.eat("\n") { template.add_fixed(encoding.line_break) }
      template.last_line = LastLine.of(input.text_since(start))
    }
  }

  for reference in template.references {
    if find_choice(template.choices, reference.name) is none {
      fail input.error_at(reference.span.start, unknown_name(reference.name))
    }
  }

  template
}

pub spec fn has_distinct_names(choices: [Choice]) -> Bool {
  choices.all_distinct(choice => choice.name)
}

pub fn find_choice(choices: [Choice], name: Str) -> Size? {
  choices.find_where(choice => choice.name == name)
}

// Reads the name of one of these lists.
pub fn read_list_name(edit input: Scanner, choices: [Choice]) -> Text {
  claim if succeeds {
    any choice in choices { choice.name == result }
  }

  start = input.offset()
  name = read_name(edit input)
  if find_choice(choices, name) is none { fail input.error_at(start, unknown_name(name)) }
  name
}

fn unknown_name(name: Str) -> Text {
  if name.is_empty() { "expected a list's name" } else { "no list is named {name}" }
}

fn is_name_char(c: Char) -> Bool { unicode.is_letter(c) or c.is_digit() or c == '_' }

// Returns an empty text if no name comes next.
pub fn read_name(edit input: Scanner) -> Text {
  if input.peek() is some(c) and c.is_digit() { return "" }
  input.eat_chars_while(is_name_char)
}

fn Template.add_fixed(edit self, text: Str) {
  if edit @pieces.last() is some(:fixed(earlier)) { return earlier.add(text) }
  @pieces.push(:fixed(text))
}

fn Template.read_line(edit self, edit input: Scanner) {
  loop {
    before = read_fixed(edit input)
    @add_fixed(before)
    if input.peek() is none | some('\n') { return }
    @read_braces(edit input, before)
  }
}

// Reads up to the end of the line or a list. In {{{, the first brace is the input file's own.
fn read_fixed(edit input: Scanner) -> Text {
  start = input.offset()
  while input.peek() is some(c) and c != '\n' {
    if input.rest.starts_with(`{{`) and not input.rest.starts_with(`{{{`) { break }
    _ = input.next()
  }

  input.text_since(start)
}

// `before` is the line's text since its last list.
fn Template.read_braces(edit self, edit input: Scanner, before: Str) {
  start = input.offset()
  input.expect_token(`{{`)
  input.skip_while(blanks)
  if input.eat("=") { return @read_insertion(edit input, start) }

  label = read_label(edit input)
  listed = values.read_list(edit input)
  span = close_braces(edit input, start)
  name = (label else last_name(before))
    else fail input.error_at(start, `this list needs a name, as in {{size: 1, 2}}`)
  if find_choice(@choices, name) is not none {
    fail input.error_at(start, "two lists are named {name}; begin this one \{\{other_name: ")
  }

  @choices.push(Choice { name, values: listed, span })
  @pieces.push(:value(name))
}

// Reads the rest of a {{=name}}, a {{=#}} or a {{="text"}}.
fn Template.read_insertion(edit self, edit input: Scanner, start: Size) {
  input.skip_while(blanks)
  if values.read_quoted(edit input) is some(text) {
    _ = close_braces(edit input, start)
    return @add_fixed(text)
  }

  if input.eat("#") {
    @number_spans.push(close_braces(edit input, start))
    return @pieces.push(:number)
  }

  name = read_name(edit input)
  @references.push(Reference { name, span: close_braces(edit input, start) })
  @pieces.push(:value(name))
}

fn close_braces(edit input: Scanner, start: Size) -> Span {
  input.skip_while(blanks)
  if not input.eat(`}}`) { fail input.error(`expected }} to close the {{`) }
  Span { start, end: input.offset() }
}

// Reads the `name: ` that a list may begin with.
fn read_label(edit input: Scanner) -> Text? {
  var ahead = input
  name = read_name(edit ahead)
  ahead.skip_while(blanks)
  if name.is_empty() or not ahead.eat(":") { return none }

  // gpu:1 could be a name and a value, or just a value.
  if ahead.eat_while(blanks).is_empty() {
    fail ahead.error("put a space after the name's colon, or put the value in quotes")
  }

  input = ahead
  name
}

fn last_name(text: Str) -> Text? {
  var input = scan.new(text), found: Text? = none
  while not input.is_at_end() {
    word = input.eat_chars_while(is_name_char)
    if word.get(0) is some(first) and not first.is_digit() { found = word }
    _ = input.eat_chars_while(c => not is_name_char(c))
  }

  found
}
