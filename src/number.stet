// Exact numbers. A float won't do for a sweep, where 0.1 + 0.2 has to be the 0.3 that ends a range.
import big { Integer, Nat }

// A fraction in lowest terms, so `==` compares two by their value.
pub type Number { numerator: Integer, denominator: Integer }

pub fn Number.new(whole: Int) -> Number {
  Number { numerator: Integer.from_int(whole), denominator: Integer.from_int(1) }
}

// Returns `digits` times ten to the power of `exponent`.
pub fn Number.scaled(digits: Integer, exponent: Int) -> Number {
  reduced(digits.mul(power_of_ten(max(exponent, 0))), power_of_ten(max(-exponent, 0)))
}

fn power_of_ten(exponent: Size) -> Integer { Integer.from_int(10).pow(exponent) }

fn reduced(numerator: Integer, denominator: Integer) -> Number {
  if denominator.to_int() == 1 { return Number { numerator, denominator } }

  size = numerator.magnitude.gcd(denominator.magnitude)
  common = Integer.from_sign_and_magnitude(denominator.negative, size)
  Number { numerator: quotient(numerator, common), denominator: quotient(denominator, common) }
}

fn quotient(dividend: Integer, divisor: Integer) -> Integer {
  (dividend.div_rem_truncated(divisor) else panic("a denominator is never zero")).quotient
}

pub fn Number.plus(self, other: Number) -> Number {
  reduced(
    @numerator.mul(other.denominator).add(other.numerator.mul(@denominator)),
    @denominator.mul(other.denominator),
  )
}

pub fn Number.minus(self, other: Number) -> Number {
  @plus(Number { ..other, numerator: other.numerator.neg() })
}

pub fn Number.times(self, other: Number) -> Number {
  reduced(@numerator.mul(other.numerator), @denominator.mul(other.denominator))
}

// Returns none if `other` is zero.
pub fn Number.divided_by(self, other: Number) -> Number? {
  if other.sign() == 0 { return none }
  reduced(@numerator.mul(other.denominator), @denominator.mul(other.numerator))
}

pub fn Number.is_whole(self) -> Bool { @denominator.to_int() == 1 }

pub fn Number.as_whole(self) -> Integer? {
  if @is_whole() { @numerator } else { none }
}

// Returns the largest number that both are whole multiples of, or zero if both are zero.
pub fn Number.common_unit(self, other: Number) -> Number {
  size =
    @numerator.mul(other.denominator).magnitude.gcd(other.numerator.mul(@denominator).magnitude)
  reduced(size.to_integer(), @denominator.mul(other.denominator))
}

pub fn Number.sign(self) -> Int { @numerator.sign() }

// Returns -1, 0 or 1, as this is less than, equal to or greater than `other`.
pub fn Number.compare(self, other: Number) -> Int {
  @numerator.mul(other.denominator).compare(other.numerator.mul(@denominator)).sign()
}

// Returns the digits of the number's size, without the zeros at either end, and the power of ten
// that they're multiplied by. Zero has no digits. Returns none for a fraction such as 1/3.
pub fn Number.decimal_digits(self) -> (Text, Int)? {
  if @sign() == 0 { return ("", 0) }

  // A denominator has fewer factors of two, or of five, than it has bits.
  places = @denominator.magnitude.bit_length() - 1
  division = try @numerator.abs().mul(power_of_ten(places)).div_rem_truncated(@denominator)
  if not division.remainder.is_zero() { return none }

  var digits = division.quotient.decimal(), exponent = -places
  while digits.ends_with("0") {
    _ = digits.pop()
    exponent += 1
  }

  (digits, exponent)
}
