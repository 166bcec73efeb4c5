// Numbers as input files spell them, such as 007, -.50, 1e-5 and Fortran's 2.5D+03.
import big { Integer }
import scan
import ./number { Number }

const decimal_digits = ascii_set("0123456789")
const exponent_letters = ascii_set("eEdD")

// No double has a longer exponent. A word such as the hash 12e4567 is better left as text.
const max_exponent_digits = 3

pub data Numeral { number: Number, style: Style }

// How a number was spelled, so that the rest of its range can look the same.
pub type Style {
  whole_digits: Size = 1,  // More than one means that it's padded with zeros.
  has_point: Bool = false,
  places: Size = 0,  // More are written if the number needs them.
  exponent_letter: Text = "",
}

// Returns none unless the whole text is a number.
pub fn Numeral.parse(text: Str) -> Numeral? {
  var input = scan.new(text)
  numeral = Numeral.read(edit input)
  if input.is_at_end() { numeral } else { none }
}

// Reads the number that comes next. It may consume some of the input even if it returns none.
pub fn Numeral.read(edit input: scan.Scanner) -> Numeral? {
  sign = eat_sign(edit input)
  whole = input.eat_while(decimal_digits)
  has_point = input.eat(".")
  fraction = input.eat_while(decimal_digits)
  exponent_letter = input.eat_while(exponent_letters)
  exponent = if exponent_letter.is_empty() { 0 } else { try eat_exponent(edit input) }
  if exponent_letter.size > 1 { return none }

  digits = try Integer.parse_decimal(whole + fraction)
  whole_digits = if whole.starts_with("0") { whole.size } else { 1 }
  Numeral {
    number: Number.scaled(digits.mul_int(sign), exponent - fraction.size),
    style: Style { whole_digits, has_point, places: fraction.size, exponent_letter },
  }
}

fn eat_sign(edit input: scan.Scanner) -> Int {
  if input.eat("-") { return -1 }
  _ = input.eat("+")
  1
}

fn eat_exponent(edit input: scan.Scanner) -> Int? {
  sign = eat_sign(edit input)
  digits = input.eat_while(decimal_digits)
  if digits.size > max_exponent_digits { return none }
  sign * (try digits.to_int())
}

// Writes numbers with no exponent and no spare zeros, so equal numbers get the same text.
pub fn Style.shortest() -> Style { Style {} }

// Writes a number exactly. It has to be one that decimals can express.
pub fn Style.write(self, number: Number) -> Text {
  (digits, exponent) = number.decimal_digits() else panic("the number has no end in decimals")
  sign = if number.sign() < 0 { "-" } else { "" }
  if @exponent_letter.is_empty() { return sign + @place_point(digits, exponent) }

  shift = max(digits.size - 1, 0)
  "{sign}{@place_point(digits, -shift)}{@exponent_letter}{exponent + shift}"
}

fn Style.place_point(self, digits: Str, exponent: Int) -> Text {
  places = max(@places, -exponent)
  var text = (digits + "0".repeat(places + exponent)).pad_start(places + @whole_digits, '0')
  if @has_point or places > 0 { text.insert(text.size - places, ".") }
  text
}
