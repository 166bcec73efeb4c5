// What's true of every sweep's combinations. None of this runs.
part of sweep

// Tied lists have one length, and every combination is at the same place in all of them.
pub proof fn tied_lists_advance_together(sweep: Sweep, tie: Tie, a: Text, b: Text, steps: [Size]) {
  require sweep.ties.has(tie), tie.names.has(a), tie.names.has(b)
  require is_combination(steps, sweep.sizes())

  claim sweep.choice(a).values.size == sweep.choice(b).values.size
  claim sweep.position(a, steps) is some(position)
    and sweep.value_at(a, steps) == sweep.choice(a).values[position]
    and sweep.value_at(b, steps) == sweep.choice(b).values[position]
}

// Whether two sweeps have lists of the same names, and these steps give those the same values.
pub spec fn have_same_values(a: Sweep, a_steps: [Size], b: Sweep, b_steps: [Size]) -> Bool {
  every name: Text {
    a.value_at(name, a_steps)?.id == b.value_at(name, b_steps)?.id
  }
}

// Only names and values count, and not the order of the lists or of their values, the other values
// that they have, or the ties.
pub proof fn values_make_the_combination(
  a: Sweep,
  a_steps: [Size],
  a_known: Combination,
  b: Sweep,
  b_steps: [Size],
  b_known: Combination,
) {
  require a.is_known_as(a_steps, a_known), b.is_known_as(b_steps, b_known)

  claim (a_known == b_known) == have_same_values(a, a_steps, b, b_steps)

  if have_same_values(a, a_steps, b, b_steps) {
    same_members_sorted(a_known.names, b_known.names, (x, y) => x < y)
  }
}

// Different steps differ in the value of some list.
pub proof fn steps_are_not_alike(sweep: Sweep, a: [Size], b: [Size]) {
  require is_combination(a, sweep.sizes()), is_combination(b, sweep.sizes()), a != b

  claim not have_same_values(sweep, a, sweep, b)
}

// Any choice of a place along each axis, even at a repeat, has steps that give the same values.
pub proof fn no_values_are_left_out(sweep: Sweep, chosen: [Size]) {
  require chosen.size == sweep.axes.size
  require every index, axis in sweep.axes { chosen[index] < axis.choices[0].values.size }

  claim is_combination(sweep.steps_for(chosen), sweep.sizes())
  claim every index, axis in sweep.axes {
    every choice in axis.choices {
      sweep.value_at(choice.name, sweep.steps_for(chosen))?.id == choice.values[chosen[index]].id
    }
  }
}

pub spec fn Sweep.steps_for(self, chosen: [Size]) -> [Size] {
  range_list(0, @axes.size).map(index => @axes[index].step_for(chosen.get(index) else 0))
}
