// A block is all of the combinations that share some steps. It's passed around as a list with an
// entry for every axis, which is either the step that they share or `any_step`, for an open axis.

// This is the largest Size. A step is below its axis's size, so none can be mistaken for it. An
// optional would be plainer, but this way a combination is a block as it stands, and the count can
// judge millions of them without converting each.
pub const any_step: Size = 1 << 56

// Returns the block that has this combination's steps on the first axes, and leaves the rest open.
pub fn sharing_first(shared: Size, steps: [Size]) -> List<Size> {
  List.filled_by(steps.size, axis => if axis < shared { steps[axis] } else { any_step })
}

// Returns none if the axis is open.
pub fn step_in(block: [Size], axis: Size) -> Size? {
  if block[axis] == any_step { none } else { block[axis] }
}

pub spec fn is_within(steps: [Size], block: [Size]) -> Bool {
  every axis, step in block { step == any_step or steps.get(axis) == step }
}
