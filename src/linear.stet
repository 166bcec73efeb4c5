// Finds the comparisons that only add up lists, each perhaps times a number.
import ./condition { Operator, Term }
import ./number { Number }
import ./sum { Addend, Sum }
import ./sweep { Sweep }

// With amounts of this size, no sum can overflow an i128.
const max_amount_bits = 100

// `weights` has the number that each list is multiplied by.
data Linear { constant: Number, weights: Map<Text, Number> = Map() }

// Returns a sum that has the sign of `left - right` in every combination. There's none if the terms
// have text, multiply lists together, divide by one or by zero, or need too many digits.
pub fn difference(sweep: Sweep, left: Term, right: Term) -> Sum? {
  var linear = try Linear.of(left)
  linear.add(try Linear.of(right), Number(-1))

  var columns = Map<Size, List<Number>>()
  for name, weight in linear.weights {
    place = sweep.places[name]
    axis = sweep.axes[place.axis]
    for step, edit amount in columns.get_or_insert(
      place.axis,
      List.filled(axis.size(), Number(0)),
    ) {
      amount = amount.plus(weight.times(try axis.value(place.member, step).number))
    }
  }

  var unit = Number(0).common_unit(linear.constant)
  for _, column in columns {
    for amount in column { unit = unit.common_unit(amount) }
  }

  var addends = List<Addend>()
  for axis, column in columns {
    var amounts = List<i128>()
    for amount in column { amounts.push(try in_units(amount, unit)) }
    addends.push(Addend(axis, amounts))
  }

  Sum(try in_units(linear.constant, unit), addends)
}

fn in_units(amount: Number, unit: Number) -> i128? {
  if amount.sign() == 0 { return 0 }

  whole = try (try amount.divided_by(unit)).as_whole()
  if whole.magnitude.bit_length() > max_amount_bits { none } else { whole.to_i128() }
}

fn Linear.of(term: Term) -> Linear? {
  match term {
    :list(name) => Linear { constant: Number(0), weights: Map.of_pairs([(name, Number(1))]) }
    :constant(:number(constant)) => Linear { constant }
    :constant(:text(_)) => none
    :arithmetic(first, operations) => {
      var total = try Linear.of(first)
      for (operator, right) in operations {
        total = try total.combined(operator, try Linear.of(right))
      }

      total
    }
  }
}

fn Linear.combined(take self, operator: Operator, right: Linear) -> Linear? {
  var total = self
  match operator {
    :plus => total.add(right, Number(1))
    :minus => total.add(right, Number(-1))
    :times if total.weights.is_empty() => return right.scaled(total.constant)
    :times => return total.scaled(try right.as_constant())
    :divided_by => return total.scaled(try Number(1).divided_by(try right.as_constant()))
  }

  total
}

fn Linear.as_constant(self) -> Number? {
  if @weights.is_empty() { @constant } else { none }
}

fn Linear.scaled(self, factor: Number) -> Linear {
  var product = Linear { constant: Number(0) }
  product.add(self, factor)
  product
}

// A list stays even if its weight comes to zero, since it's still a mistake to add its text.
fn Linear.add(edit self, other: Linear, factor: Number) {
  @constant = @constant.plus(other.constant.times(factor))
  for name, weight in other.weights {
    edit own = @weights.get_or_insert(name, Number(0))
    own = own.plus(weight.times(factor))
  }
}
