// All of a sweep's exclusions, for judging its combinations one by one or in blocks.
import big { Nat }
import ./blocks { any_step }
import ./counts
import ./exclusion_rule { Rule }
import ./grid { is_combination, shares_first }
import ./sweep { Sweep }

pub type Sieve { sweep: read Sweep, rules: List<Rule> }

// `exclusion` is a position in the sweep's exclusions.
pub type Verdict = permitted | excluded | undefined(exclusion: Size, reason: Text)

pub fn Sieve.of(sweep: Sweep) -> Sieve {
  claim result.rules.size == sweep.exclusions.size and every i, line in sweep.exclusions {
    identical(result.rules[i], Rule.of(sweep, line.condition))
  }

  Sieve { sweep, rules: sweep.exclusions.map(line => Rule.of(sweep, line.condition)) }
}

pub spec fn Sieve.permits(self, steps: [Size]) -> Bool {
  every rule in @rules { rule.truth(@sweep, steps) is :no }
}

pub spec fn Sieve.excludes(self, steps: [Size]) -> Bool {
  any rule in @rules { rule.truth(@sweep, steps) is :yes }
}

// One exclusion that holds settles it, even if another is undefined, so their order doesn't matter.
pub fn Sieve.judge(self, steps: [Size]) -> Verdict {
  proved require is_combination(steps, @sweep.sizes())

  claim (result is :permitted) == @permits(steps)
  claim (result is :excluded) == @excludes(steps)

  var verdict = Verdict.permitted
  for index, rule in @rules {
    match rule.outlook(@sweep, steps) {
      :yes => return :excluded
      :no => {}
      :undefined(reason) => verdict = :undefined(index, reason)
      :yes_or_no | :unknown => panic("a combination has a step for each axis")
    }
  }

  verdict
}

// Looks among the blocks that begin at this combination for the largest that's wholly excluded, and
// returns how many of the first axes keep their steps in it.
pub fn Sieve.find_excluded_block(self, steps: [Size]) -> Size? {
  claim if result is some(shared) {
    shared <= steps.size and every other: List<Size> {
      if is_combination(other, @sweep.sizes()) and shares_first(shared, other, steps) {
        @excludes(other)
      }
    }
  }

  if @rules.is_empty() { return none }

  // A block begins here only if this combination is at step 0 on each of its open axes.
  shortest = if steps.find_last_where(step => step > 0) is some(axis) { axis + 1 } else { 0 }
  for shared in shortest..steps.size {
    if @sweep.axes[shared].size() == 1 { continue }  // The next block is the same one.

    block = blocks.sharing_first(shared, steps)
    if @rules.any(rule => rule.outlook(@sweep, block) is :yes) { return shared }
  }

  none
}

// Returns how many combinations each exclusion rules out that those above it don't. All of them
// have to be excluded, but for the `permitted`.
pub fn Sieve.count_excluded(self, permitted: Size) -> List<Nat> {
  if @rules.is_empty() { return [] }

  // The last line takes what's left, so it needn't be judged again.
  var tallies = @sweep.exclusions[..@rules.size - 1].map(line => Tally {
    axes: @sweep.axes_in(line.condition),
    count: Nat.zero(),
  })

  var block = List.filled(@sweep.axes.size, any_step)
  all = @sweep.combination_count()
  @tally(edit tallies, 0, edit block, all)

  above = tallies.map(tally => tally.count)
  taken = counts.total(above).add(Nat.from_u64(u64(permitted)))
  above + [all.checked_sub(taken) else panic("no combination is counted twice")]
}

data Tally { axes: List<Size>, count: Nat }

// No line above the `first` holds in the block, which has `size` combinations. It's split only
// along the axes of a line that's unsettled, wherever those stand in the text.
fn Sieve.tally(self, edit tallies: [Tally], first: Size, edit block: [Size], size: Nat) {
  for line in first..tallies.size {
    outlook = @rules[line].outlook(@sweep, block)
    if outlook is :no | :undefined(_) { continue }
    if outlook is :yes {
      tallies[line].count = tallies[line].count.add(size)
      return
    }

    axis =
      tallies[line].axes.first_where(axis => block[axis] == any_step) else panic("an axis is open")
    steps = @sweep.axes[axis].size()
    part = (size.div_rem(Nat.from_u64(u64(steps))) else panic("an axis has a step")).quotient
    for step in 0..steps {
      block[axis] = step
      @tally(edit tallies, line, edit block, part)
    }

    block[axis] = any_step
    return
  }
}
