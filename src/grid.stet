// Visits every combination of steps once, in the order that an odometer shows them.

pub spec fn is_combination(steps: [Size], sizes: [Size]) -> Bool {
  steps.size == sizes.size and every axis in 0..sizes.size { steps[axis] < sizes[axis] }
}

pub spec fn count(sizes: [Size]) -> Int {
  if sizes.last() is some(last) { count(sizes[..sizes.size - 1]) * last } else { 1 }
}

// Whether `a` comes before `b`, because of the first axis on which they differ.
pub spec fn is_before(a: [Size], b: [Size]) -> Bool {
  any axis in 0..a.size { falls_behind_at(a, b, axis) }
}

spec fn falls_behind_at(a: [Size], b: [Size], axis: Int) -> Bool {
  a.size == b.size
    and 0 <= axis < a.size
    and a[axis] < b[axis]
    and every i in 0..axis { a[i] == b[i] }
}

// Returns none if an axis is empty.
pub fn first(sizes: [Size]) -> List<Size>? {
  claim if result is some(steps) { is_combination(steps, sizes) }
  claim every other: List<Size> {
    if is_combination(other, sizes) { result is some(steps) and not is_before(other, steps) }
  }

  if sizes.has(0) { none } else { List.filled(sizes.size, 0) }
}

// Returns none after the last combination.
pub fn next(take steps: List<Size>, sizes: [Size]) -> List<Size>? {
  proved require is_combination(steps, sizes)

  claim if result is some(after) { is_combination(after, sizes) }

  // None is skipped, and none comes round again.
  claim every other: List<Size> {
    if is_combination(other, sizes) {
      (is_before(other, old steps) or other == old steps)
        == if result is some(after) { is_before(other, after) } else { true }
    }
  }

  var after = steps
  for axis in reverse 0..sizes.size {
    invariant every i in axis..sizes.size { after[i] == 0 and (old steps)[i] == sizes[i] - 1 }

    if after[axis] + 1 < sizes[axis] {
      after[axis] += 1
      return after
    }

    after[axis] = 0
  }

  none
}

pub spec fn shares_first(shared: Size, a: [Size], b: [Size]) -> Bool {
  every axis in 0..shared { a[axis] == b[axis] }
}

// Returns the combination after all of those that share the first steps of this one, or none.
pub fn skip(take steps: List<Size>, shared: Size, sizes: [Size]) -> List<Size>? {
  proved require is_combination(steps, sizes) and shared <= sizes.size

  claim if result is some(after) { is_combination(after, sizes) }

  // Only that block is skipped, and none comes round again.
  claim every other: List<Size> {
    if is_combination(other, sizes) {
      (is_before(other, old steps) or shares_first(shared, other, old steps))
        == if result is some(after) { is_before(other, after) } else { true }
    }
  }

  var last = steps
  for axis in shared..sizes.size { last[axis] = sizes[axis] - 1 }
  next(last, sizes)
}
