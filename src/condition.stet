// The condition of an @@exclude line, such as `solver == cg and dt / dx > 0.5`.
import scan { Scanner }
import ./number { Number }
import ./numeral { Numeral }
import ./template { Choice }
import ./values { Value }

part condition_parser

pub type Condition =
  | comparison(Term, Relation, Term)
  | all_of(List<Condition>)
  | any_of(List<Condition>)
  | opposite(Condition)

// Operations are applied from left to right. They're in a list so that a long sum isn't a deep
// tree.
pub type Term = list(name: Text) | constant(Operand) | arithmetic(Term, List<(Operator, Term)>)

pub type Operand = number(Number) | text(Text)

// The parser tries these in order, so <= has to come before <.
pub table Relation | symbol: Str {
  equal            | "=="
  unequal          | "!="
  at_most          | "<="
  at_least         | ">="
  below            | "<"
  above            | ">"
}

pub table Operator | symbol: Str {
  plus             | "+"
  minus            | "-"
  times            | "*"
  divided_by       | "/"
}

// The condition is neither true nor false for these values.
pub data Undefined { reason: Text }

pub fn Operand.of(value: Value) -> Operand {
  if value.number is some(number) { :number(number) } else { :text(value.text) }
}

// `and` and `or` stop once they know the answer, so `dx != 0 and dt / dx > 1` is always defined.
pub fn Condition.holds(self, value_of: fn(Str) -> Operand) -> Bool {
  match self {
    :comparison(left, relation, right) => {
      relation.holds(left.evaluate(value_of), right.evaluate(value_of))
    }
    :all_of(parts) => parts.all(inner => inner.holds(value_of))
    :any_of(parts) => parts.any(inner => inner.holds(value_of))
    :opposite(inner) => not inner.holds(value_of)
  }
}

// Adds the name of each list that the condition reads.
pub fn Condition.add_names(self, edit names: Set<Text>) {
  match self {
    :comparison(left, _, right) => {
      left.add_names(edit names)
      right.add_names(edit names)
    }
    :all_of(parts) | :any_of(parts) => for inner in parts { inner.add_names(edit names) }
    :opposite(inner) => inner.add_names(edit names)
  }
}

fn Term.add_names(self, edit names: Set<Text>) {
  match self {
    :list(name) => names.add(name)
    :constant(_) => {}
    :arithmetic(first, operations) => {
      first.add_names(edit names)
      for (_, term) in operations { term.add_names(edit names) }
    }
  }
}

fn Relation.holds(self, left: Operand, right: Operand) -> Bool {
  match self {
    :equal => left.equals(right)
    :unequal => not left.equals(right)
    :at_most => left.compare(right) <= 0
    :at_least => left.compare(right) >= 0
    :below => left.compare(right) < 0
    :above => left.compare(right) > 0
  }
}

fn Term.evaluate(self, value_of: fn(Str) -> Operand) -> Operand {
  match self {
    :list(name) => value_of(name)
    :constant(operand) => operand
    :arithmetic(first, operations) => {
      var total = first.evaluate(value_of)
      for (operator, term) in operations {
        right = term.evaluate(value_of)
        total = :number(operator.apply(total.as_number(), right.as_number()))
      }

      total
    }
  }
}

fn Operator.apply(self, left: Number, right: Number) -> Number {
  match self {
    :plus => left.plus(right)
    :minus => left.minus(right)
    :times => left.times(right)
    :divided_by => left.divided_by(right) else fail Undefined { reason: "this divides by zero" }
  }
}

// A list takes the text "3.1" for the number 3.10, so they can't be called different. But to call
// them equal would let `version == 3.10` exclude version "3.1".
fn Operand.equals(self, other: Operand) -> Bool {
  if (self, other) is (:text(text), :number(number)) | (:number(number), :text(text)) {
    unquoted = Value.of_word(text)
    if unquoted.id == text and unquoted.number == number {
      fail Undefined {
        reason: "this compares \"{text}\" with the number {text}; quote both or neither",
      }
    }
  }

  self == other
}

fn Operand.compare(self, other: Operand) -> Int { @as_number().compare(other.as_number()) }

fn Operand.as_number(self) -> read Number {
  match self {
    :number(number) => number
    :text(text) => fail Undefined { reason: "this needs a number, but gets \"{text}\"" }
  }
}
