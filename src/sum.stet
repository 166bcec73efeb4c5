// A sum of whole numbers, with an addend for each of some axes. It says what a whole block of
// combinations can add up to, without visiting them.
import ./blocks { is_within, step_in }

// How many additions it's worth to list the totals that one more addend makes.
const max_additions = 100_000

// `amounts` has one for each of the axis's steps.
pub type Addend { axis: Size, amounts: List<i128>, lowest: i128, highest: i128 }
  claim @amounts.has(@lowest)
  claim every amount in @amounts { @lowest <= amount <= @highest }

pub fn Addend.new(axis: Size, take amounts: List<i128>) -> Addend {
  lowest = amounts.min() else panic("an axis has a step")
  highest = amounts.max() else panic("an axis has a step")
  Addend { axis, amounts, lowest, highest }
}

// A step that the axis doesn't have gets some amount too, so that claims needn't rule it out.
spec fn Addend.amount_at(self, steps: [Size]) -> i128 {
  claim @amounts.has(result)

  if steps.get(@axis) is some(step) and step < @amounts.size { @amounts[step] } else { @lowest }
}

spec fn total_at(addends: [Addend], steps: [Size]) -> Int {
  addends.sum(addend => addend.amount_at(steps))
}

spec fn has_each_total(totals: Set<i128>, addends: [Addend]) -> Bool {
  every steps: List<Size> {
    any total in totals { total == total_at(addends, steps) }
  }
}

// The addends go from the last axis to the first, so that those which a block leaves open usually
// come first. `totals[n]` has all that the first n can add up to, while those are few enough.
pub type Sum { constant: i128, addends: List<Addend>, totals: List<Set<i128>> }
  claim every n, listed in @totals { n <= @addends.size and has_each_total(listed, @addends[..n]) }

pub spec fn Sum.value_at(self, steps: [Size]) -> Int { @constant + total_at(@addends, steps) }

pub fn Sum.new(constant: i128, take addends: List<Addend>) -> Sum {
  addends.sort_by(addend => -addend.axis)
  var totals = List<Set<i128>>(), latest = Set.of([i128(0)])
  for at, addend in addends {
    invariant totals.size == at and has_each_total(latest, addends[..at])

    if latest.size * addend.amounts.size > max_additions { break }
    totals.push(latest)
    latest = add_each(latest, addend.amounts)
  }

  totals.push(latest)
  Sum { constant, addends, totals }
}

fn add_each(totals: Set<i128>, amounts: [i128]) -> Set<i128> {
  claim every total in totals {
    every amount in amounts {
      any sum in result { sum == total + amount }
    }
  }

  var sums = Set<i128>()
  for total in totals {
    for amount in amounts { sums.add(total + amount) }
  }

  sums
}

// Returns the least and the most that the block's combinations add up to.
pub fn Sum.bounds(self, block: [Size]) -> (i128, i128) {
  claim every steps: List<Size> {
    if is_within(steps, block) { result.0 <= @value_at(steps) <= result.1 }
  }

  var low = @constant, high = @constant
  for addend in @addends {
    if step_in(block, addend.axis) is some(step) {
      low += addend.amounts[step]
      high += addend.amounts[step]
    } else {
      low += addend.lowest
      high += addend.highest
    }
  }

  (low, high)
}

// Whether the block is known to step over zero, as multiples of 10 step over 55.
pub fn Sum.skips_zero(self, block: [Size]) -> Bool {
  claim every steps: List<Size> {
    if result and is_within(steps, block) { @value_at(steps) != 0 }
  }

  var known = @constant, open: Size = @addends.size
  while open > 0 and step_in(block, @addends[open - 1].axis) is some(step) {
    invariant every steps: List<Size> {
      if is_within(steps, block) {
        @value_at(steps) == known + total_at(@addends[..open], steps)
      }
    }

    open -= 1
    known += @addends[open].amounts[step]
  }

  @totals.get(open) is some(rest) and not rest.has(-known)
}
