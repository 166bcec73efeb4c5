// Finds the combinations that a sweep permits.
import big { Nat }
import ./grid { is_before, is_combination }
import ./sieve { Sieve }
import ./sweep { Sweep }

pub data Census {
  permitted: List<List<Size>>,
  // For each exclusion, how many combinations it rules out that those above it don't.
  excluded: List<Nat>,
}

pub type NoCensus = too_many | undefined(exclusion: Size, reason: Text)

pub fn Census.of(sweep: Sweep, max_runs: Size) -> Census {
  // It has all of the permitted combinations, and no others.
  claim if succeeds {
    every steps: List<Size> {
      result.permitted.has(steps)
        == (is_combination(steps, sweep.sizes()) and Sieve.of(sweep).permits(steps))
    }
  }

  // None is counted twice.
  claim if succeeds { result.lists_steps_of(sweep) }

  // It gives up only if there really are too many, or a condition can't be judged.
  claim if succeeds { result.permitted.size <= max_runs }
  claim if fails NoCensus.too_many {
    any found: List<List<Size>> {
      any another: List<Size> {
        found.size == max_runs
          and has_no_repeats(found)
          and not found.has(another)
          and is_run(sweep, another)
          and every steps in found { is_run(sweep, steps) }
      }
    }
  }

  claim if fails NoCensus.undefined(_, _) {
    any steps: List<Size> {
      is_combination(steps, sweep.sizes())
        and not Sieve.of(sweep).permits(steps)
        and not Sieve.of(sweep).excludes(steps)
    }
  }

  sizes = sweep.sizes()
  sieve = Sieve.of(sweep)
  var permitted = List<List<Size>>(), upcoming = grid.first(sizes)
  while upcoming is some(steps) {
    invariant every other: List<Size> {
      permitted.has(other)
        == (is_combination(other, sizes) and is_visited(other, upcoming) and sieve.permits(other))
    }

    if sieve.find_excluded_block(steps) is some(shared) {
      upcoming = grid.skip(steps, shared, sizes)
      continue
    }

    match sieve.judge(steps) {
      :permitted if permitted.size == max_runs => fail NoCensus.too_many
      :permitted => permitted.push(steps)
      :excluded => {}
      :undefined(exclusion, reason) => fail NoCensus.undefined(exclusion, reason)
    }

    upcoming = grid.next(steps, sizes)
  }

  Census { excluded: sieve.count_excluded(permitted.size), permitted }
}

spec fn is_run(sweep: Sweep, steps: [Size]) -> Bool {
  is_combination(steps, sweep.sizes()) and Sieve.of(sweep).permits(steps)
}

spec fn is_visited(steps: [Size], upcoming: List<Size>?) -> Bool {
  if upcoming is some(at) { is_before(steps, at) } else { true }
}

// Whether it lists only combinations of this sweep, and none of them twice.
pub spec fn Census.lists_steps_of(self, sweep: Sweep) -> Bool {
  has_no_repeats(@permitted) and every steps in @permitted { is_combination(steps, sweep.sizes()) }
}

spec fn has_no_repeats(items: [List<Size>]) -> Bool {
  every i in 0..items.size {
    every j in 0..i { items[i] != items[j] }
  }
}

// Returns how many runs there would be without this axis, which is how many combinations of the
// other axes are run at all. The axis multiplies that by its size, or by less if some are excluded.
pub fn Census.count_without(self, axis: Size) -> Size {
  Set.of(@permitted.map(steps => steps[..axis] + steps[axis + 1..])).size
}
