// Reads a condition. From the loosest to the tightest, it has or, and, not, comparisons, + and -,
// and * and /.
part of condition

const value_ends = ascii_set(" \t\r,)")

// Reading and judging a condition both recurse, and mustn't run out of stack.
const max_nesting = 100

// Reads all that's left of the input. `choices` are the lists that the condition may name.
pub fn Condition.read(edit input: Scanner, choices: [Choice]) -> Condition {
  start = input.offset()
  whole = read_any_of(edit input, choices) catch TooDeep(_) {
    fail input.error_at(start, "this is nested too deeply")
  }

  if input.skip_to_token() is not none { fail input.error(`expected "and" or "or"`) }
  whole
}

fn read_any_of(edit input: Scanner, choices: [Choice]) -> Condition {
  var parts: List<Condition> = [read_all_of(edit input, choices)]
  while eat_keyword(edit input, "or") { parts.push(read_all_of(edit input, choices)) }
  :any_of(parts)
}

fn read_all_of(edit input: Scanner, choices: [Choice]) -> Condition {
  var parts: List<Condition> = [read_clause(edit input, choices)]
  while eat_keyword(edit input, "and") { parts.push(read_clause(edit input, choices)) }
  :all_of(parts)
}

fn read_clause(edit input: Scanner, choices: [Choice]) -> Condition {
  max_depth max_nesting

  if eat_keyword(edit input, "not") { return :opposite(read_clause(edit input, choices)) }

  // A parenthesis opens either a term, as in (a + b) > 1, or a condition.
  if is_at_term(input, choices) or not input.eat_token("(") {
    return read_comparison(edit input, choices)
  }

  inner = read_any_of(edit input, choices)
  input.expect_token(")")
  inner
}

fn is_at_term(input: Scanner, choices: [Choice]) -> Bool {
  var ahead = input
  _ = read_factor(edit ahead, choices) catch scan.ParseError(_) { return false }
  true
}

fn read_comparison(edit input: Scanner, choices: [Choice]) -> Condition {
  left = read_sum(edit input, choices)
  if eat_keyword(edit input, "in") {
    input.expect_token("(")
    var options = List<Condition>()
    while options.is_empty() or input.eat_token(",") {
      options.push(:comparison(left, :equal, read_right_side(edit input, choices, left)))
    }

    input.expect_token(")")
    return :any_of(options)
  }

  for relation in Relation.all {
    if input.eat_token(relation.symbol) {
      return :comparison(left, relation, read_right_side(edit input, choices, left))
    }
  }

  fail input.error("expected ==, !=, <, <=, >, >= or in")
}

// After a list's name, its own values can be written as they are in the list, even 6-31G*.
fn read_right_side(edit input: Scanner, choices: [Choice], left: Term) -> Term {
  var ahead = input
  word = read_word(edit ahead) else fail ahead.error("expected a value")
  is_alone = ahead.skip_to_token() is not some('+' | '-' | '*' | '/')
  if is_alone and left is :list(name) and find_value(choices, name, word) is some(operand) {
    input = ahead
    return :constant(operand)
  }

  read_sum(edit input, choices)
}

// Returns none if nothing is there. An empty value has to be in quotes.
fn read_word(edit input: Scanner) -> Text? {
  if value_ends.has(try input.skip_to_token()) { return none }
  values.read_quoted(edit input) else input.eat_until_one_of(value_ends)
}

fn find_value(choices: [Choice], name: Str, text: Str) -> Operand? {
  choice = choices[try template.find_choice(choices, name)]
  Operand.of(try choice.values.first_where(value => value.text == text))
}

fn read_sum(edit input: Scanner, choices: [Choice]) -> Term {
  var sum = read_product(edit input, choices)
  while eat_operator(edit input, [:plus, :minus]) is some(operator) {
    sum.extend(operator, read_product(edit input, choices))
  }

  sum
}

fn read_product(edit input: Scanner, choices: [Choice]) -> Term {
  var product = read_factor(edit input, choices)
  while eat_operator(edit input, [:times, :divided_by]) is some(operator) {
    product.extend(operator, read_factor(edit input, choices))
  }

  product
}

fn Term.extend(edit self, operator: Operator, take right: Term) {
  if edit self is :arithmetic(_, operations) { return operations.push((operator, right)) }
  self = :arithmetic(self, [(operator, right)])
}

fn read_factor(edit input: Scanner, choices: [Choice]) -> Term {
  max_depth max_nesting

  if input.eat_token("(") {
    inner = read_sum(edit input, choices)
    input.expect_token(")")
    return inner
  }

  if input.eat_token("-") {
    return :arithmetic(:constant(:number(Number(0))), [(:minus, read_factor(edit input, choices))])
  }

  if values.read_quoted(edit input) is some(text) { return :constant(:text(text)) }

  var ahead = input
  numeral = Numeral.read(edit ahead) else return :list(template.read_list_name(edit input, choices))
  input = ahead
  :constant(:number(numeral.number))
}

fn eat_operator(edit input: Scanner, operators: [Operator]) -> Operator? {
  for operator in operators {
    if input.eat_token(operator.symbol) { return operator }
  }

  none
}

fn eat_keyword(edit input: Scanner, keyword: Str) -> Bool {
  var ahead = input
  _ = ahead.skip_to_token()
  if template.read_name(edit ahead) != keyword { return false }
  input = ahead
  true
}
