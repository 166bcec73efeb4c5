fn parsed(text: Str) -> Numeral { Numeral.parse(text) else panic("{text} is a number") }

fn written_like(model: Str, text: Str) -> Text { parsed(model).style.write(parsed(text).number) }

test "every spelling of a number has the same value" {
  spelling = each("0.5", ".5", "+0.50", "00.5", "5e-1", "5.D-01", "0.05E+1")
  expect Style.shortest().write(parsed(spelling).number) == "0.5"
}

test "other words aren't numbers" {
  word = each("", ".", "-", "e5", "1e", "1ee5", "1.2.3", "1 ", "--1", "300K", "12e4567", "nan")
  expect Numeral.parse(word) is none
}

test "a number is written like its model, and is never rounded" {
  expect written_like("1", "2500") == "2500"
  expect written_like("1", "-0.025") == "-0.025"
  expect written_like("1.00", "2") == "2.00"
  expect written_like("1.", "2") == "2."
  expect written_like("001", "12") == "012"
  expect written_like("1e-5", "0.00025") == "2.5e-4"
  expect written_like("1.0D3", "20000") == "2.0D4"
  expect written_like("1e3", "-0") == "0e0"
}

test "what's written reads back as the same number" (digits: Int, exponent: i8) {
  number = Number.scaled(Integer.from_int(digits), exponent)
  style = parsed(each("1", "001", "1.", "1.000", "1e0", "01.00d0")).style
  expect parsed(style.write(number)).number == number
}
