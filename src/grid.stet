// Visits every combination of steps once, in the order that an odometer shows them.

pub spec fn is_combination(steps: [Size], sizes: [Size]) -> Bool {
  steps.size == sizes.size and every axis in 0..sizes.size { steps[axis] < sizes[axis] }
}

pub spec fn count(sizes: [Size]) -> Int {
  if sizes.last() is some(last) { count(sizes[..sizes.size - 1]) * last } else { 1 }
}

// Whether `a` comes before `b`, because of the first axis on which they differ.
pub spec fn is_before(a: [Size], b: [Size]) -> Bool {
  any axis in 0..a.size { falls_behind_at(a, b, axis) }
}

spec fn falls_behind_at(a: [Size], b: [Size], axis: Int) -> Bool {
  a.size == b.size
    and 0 <= axis < a.size
    and a[axis] < b[axis]
    and every i in 0..axis { a[i] == b[i] }
}

// Returns none if an axis is empty.
pub fn first(sizes: [Size]) -> List<Size>? {
  claim if result is some(steps) { is_combination(steps, sizes) }
  claim every other: List<Size> {
    if is_combination(other, sizes) { result is some(steps) and not is_before(other, steps) }
  }

  if sizes.has(0) { none } else { List.filled(sizes.size, 0) }
}

// Returns none after the last combination.
pub fn next(steps: [Size], sizes: [Size]) -> List<Size>? {
  proved require is_combination(steps, sizes)

  claim if result is some(after) { is_combination(after, sizes) }

  // None is skipped, and none comes round again.
  claim every other: List<Size> {
    if is_combination(other, sizes) {
      (is_before(other, steps) or other == steps)
        == if result is some(after) { is_before(other, after) } else { true }
    }
  }

  var after = copy steps
  for axis in reverse 0..sizes.size {
    invariant every i in axis..sizes.size { after[i] == 0 and steps[i] == sizes[i] - 1 }

    if after[axis] + 1 < sizes[axis] {
      after[axis] += 1
      return after
    }

    after[axis] = 0
  }

  none
}

// A block is all of the combinations that share some steps. It's passed around as a list of those,
// which leaves an axis open if it has `any_step` there, or ends before it.
pub const any_step: Size = 1 << 56

pub fn step_in(block: [Size], axis: Size) -> Size? {
  step = try block.get(axis)
  if step == any_step { none } else { step }
}

pub spec fn is_within(steps: [Size], block: [Size]) -> Bool {
  every axis, step in block { step == any_step or steps.get(axis) == step }
}

// Returns the combination after all of those that share the first steps of this one, or none.
pub fn skip(steps: [Size], shared: Size, sizes: [Size]) -> List<Size>? {
  proved require is_combination(steps, sizes) and shared <= sizes.size

  claim if result is some(after) { is_combination(after, sizes) }

  // Only that block is skipped, and none comes round again.
  claim every other: List<Size> {
    if is_combination(other, sizes) {
      (is_before(other, steps) or every axis in 0..shared { other[axis] == steps[axis] })
        == if result is some(after) { is_before(other, after) } else { true }
    }
  }

  next(
    List.filled_by(sizes.size, axis => if axis < shared { steps[axis] } else { sizes[axis] - 1 }),
    sizes,
  )
}
