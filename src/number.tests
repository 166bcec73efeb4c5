fn hundredths(count: Int) -> Number { Number.scaled(Integer.from_int(count), -2) }

test "arithmetic agrees with whole hundredths" (left: i16, right: i16) {
  (a, b) = (Int(left), Int(right))
  expect hundredths(a).plus(hundredths(b)) == hundredths(a + b)
  expect hundredths(a).minus(hundredths(b)) == hundredths(a - b)
  expect hundredths(a).times(Number(b)) == hundredths(a * b)
  expect hundredths(a).compare(hundredths(b)) == (a - b).sign()
}

test "multiplying undoes dividing" (left: i16, right: i16) {
  (a, b) = (hundredths(left), hundredths(right))
  expect a.divided_by(b)?.times(b) == if right == 0 { none } else { a }
}

test "decimal digits" {
  expect hundredths(-125).decimal_digits() == ("125", -2)
  expect Number(3000).decimal_digits() == ("3", 3)
  expect Number(0).decimal_digits() == ("", 0)
  expect Number(1).divided_by(Number(3)) is some(third) and third.decimal_digits() is none
}
