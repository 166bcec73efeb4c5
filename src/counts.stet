// Numbers of combinations, which a few lists can take beyond any Int.
import big { Nat }

pub fn total(counts: [Nat]) -> Nat {
  var sum = Nat.zero()
  for count in counts { sum = sum.add(count) }
  sum
}

pub fn with_commas(count: Nat) -> Text { group_digits(count.decimal()) }

fn group_digits(digits: Str) -> Text {
  if digits.size <= 3 { return digits }
  "{group_digits(digits[..digits.size - 3])},{digits.last_bytes(3)}"
}
