// An exclusion's condition, in a form that can judge a whole block of combinations at once.
import ./blocks { is_within, step_in }
import ./condition { Condition, Operand, Relation, Term }
import ./grid { is_combination }
import ./linear
import ./sum { Addend, Sum }
import ./sweep { Sweep }

pub type Rule =
  | is_zero(Sum)
  | is_positive(Sum)
  | plain(Condition, axes: List<Size>)  // It's only judged once each of its axes has a step.
  | any_of(List<Rule>)
  | opposite(Rule)

// Whether a rule holds in a block. The first three are true of each of its combinations. The last
// two both leave that open, but only `unknown` may hide a mistake. So `A or B` is sure to hold
// where B does if A is `yes_or_no`, but not if A is `unknown`.
pub type Outlook =
  | yes
  | no
  | undefined(reason: Text)
  | yes_or_no  // It may hold for some and not for others, but it's undefined for none.
  | unknown    // It can't be judged until more axes have steps, and may be undefined for some.

pub fn Rule.of(sweep: Sweep, condition: Condition) -> Rule {
  axes = sweep.axes_in(condition)
  if axes is [axis] {
    return tabulate(sweep, condition, axis) else :plain(condition, axes)
  }

  match condition {
    :comparison(left, relation, right) =>
      compare(sweep, left, relation, right) else :plain(condition, axes)
    :all_of([only]) | :any_of([only]) => Rule.of(sweep, only)
    :all_of(parts) => :opposite(:any_of(parts.map(part => :opposite(Rule.of(sweep, part)))))
    :any_of(parts) => :any_of(parts.map(part => Rule.of(sweep, part)))
    :opposite(inner) => :opposite(Rule.of(sweep, inner))
  }
}

// Judges a condition on one axis at each step. Returns none if it's undefined at any.
//
// The answers become a sum of one addend, 1 where it holds and 0 where it doesn't, since a sum
// already does what's needed: it looks a step up instead of judging it again, and it has an outlook
// while its axis is open, where a `plain` rule would be `unknown`.
fn tabulate(sweep: Sweep, condition: Condition, axis: Size) -> Rule? {
  var amounts = List<i128>()
  for step in 0..sweep.axes[axis].size() {
    match judge_plain(sweep, condition, [axis], [step]) {
      :yes => amounts.push(1)
      :no => amounts.push(0)
      else => return none
    }
  }

  :is_positive(Sum(0, [Addend(axis, amounts)]))
}

fn compare(sweep: Sweep, left: Term, relation: Relation, right: Term) -> Rule? {
  match relation {
    :equal => :is_zero(try linear.difference(sweep, left, right))
    :above => :is_positive(try linear.difference(sweep, left, right))
    :below => :is_positive(try linear.difference(sweep, right, left))
    :unequal => :opposite(try compare(sweep, left, :equal, right))
    :at_most => :opposite(try compare(sweep, left, :above, right))
    :at_least => :opposite(try compare(sweep, left, :below, right))
  }
}

// `own_steps` has a step for each of the condition's `axes`.
fn judge_plain(sweep: Sweep, condition: Condition, axes: [Size], own_steps: [Size]) -> Outlook {
  holds = condition.holds(name => {
    place = sweep.places[name]
    step = own_steps[axes.find(place.axis) else panic("it's one of the condition's axes")]
    Operand.of(sweep.axes[place.axis].value(place.member, step))
  }) catch e {
    return :undefined(e.reason)
  }

  if holds { :yes } else { :no }
}

// What a rule says of one combination.
pub spec fn Rule.truth(self, sweep: Sweep, steps: [Size]) -> Outlook {
  match self {
    :is_zero(sum) => if sum.value_at(steps) == 0 { :yes } else { :no }
    :is_positive(sum) => if sum.value_at(steps) > 0 { :yes } else { :no }
    :plain(condition, axes) =>
      judge_plain(sweep, condition, axes, axes.map(axis => steps.get(axis) else 0))
    :any_of(parts) => truth_of_any(parts, sweep, steps)
    :opposite(inner) => inner.truth(sweep, steps).opposite()
  }
}

// The first part that holds or is undefined decides.
spec fn truth_of_any(parts: [Rule], sweep: Sweep, steps: [Size]) -> Outlook {
  first = parts.first() else return :no
  truth = first.truth(sweep, steps)
  if truth is :no { truth_of_any(parts[1..], sweep, steps) } else { truth }
}

pub spec fn Outlook.allows(self, truth: Outlook) -> Bool {
  match self {
    :yes | :no | :undefined(_) => truth == self
    :yes_or_no => truth is :yes | :no
    :unknown => true
  }
}

pub fn Rule.outlook(self, sweep: Sweep, block: [Size]) -> Outlook {
  claim every steps: List<Size> {
    if is_combination(steps, sweep.sizes()) and is_within(steps, block) {
      result.allows(@truth(sweep, steps))
    }
  }

  match self {
    :is_zero(sum) => {
      (low, high) = sum.bounds(block)
      if low == 0 and high == 0 { return :yes }
      if low > 0 or high < 0 or sum.skips_zero(block) { :no } else { :yes_or_no }
    }
    :is_positive(sum) => {
      (low, high) = sum.bounds(block)
      if low > 0 { :yes } else if high <= 0 { :no } else { :yes_or_no }
    }
    :plain(condition, axes) => {
      if axes.any(axis => step_in(block, axis) is none) { return :unknown }
      judge_plain(sweep, condition, axes, axes.map(axis => block[axis]))
    }
    :any_of(parts) => outlook_of_any(parts, sweep, block)
    :opposite(inner) => inner.outlook(sweep, block).opposite()
  }
}

fn outlook_of_any(parts: [Rule], sweep: Sweep, block: [Size]) -> Outlook {
  claim every steps: List<Size> {
    if is_combination(steps, sweep.sizes()) and is_within(steps, block) {
      result.allows(truth_of_any(parts, sweep, steps))
    }
  }

  var may_hold = false
  for at, part in parts {
    invariant every steps: List<Size> {
      if is_combination(steps, sweep.sizes()) and is_within(steps, block) {
        truth_of_any(parts, sweep, steps) == truth_of_any(parts[at..], sweep, steps)
          or (may_hold and truth_of_any(parts, sweep, steps) is :yes)
      }
    }

    match part.outlook(sweep, block) {
      :yes => return :yes
      :no => {}
      :yes_or_no => may_hold = true
      :undefined(reason) if not may_hold => return :undefined(reason)
      :undefined(_) | :unknown => return :unknown
    }
  }

  if may_hold { :yes_or_no } else { :no }
}

fn Outlook.opposite(take self) -> Outlook {
  match self {
    :yes => :no
    :no => :yes
    else => self
  }
}
