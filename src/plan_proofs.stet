// What's true of run numbers, from one plan to another. None of this runs. `Plan.of` says when a
// run is shown under a number that isn't its own.
part of plan

// However the lists were extended or reordered, and whatever else was exported in between, a
// combination has the number that it had.
pub proof fn numbers_last(
  first: Sweep,
  first_census: Census,
  at_first: Exports,
  later: Sweep,
  later_census: Census,
  at_later: Exports,
) {
  claim if Plan.by_own_numbers(first, first_census, at_first) returns one
      and at_later.ledger.keeps_numbers_of(one.ledger)
      and Plan.by_own_numbers(later, later_census, at_later) returns two {
    every a in one.runs {
      every b in two.runs {
        if have_same_values(first, a.steps, later, b.steps) { a.number == b.number }
      }
    }
  }

  if Plan.by_own_numbers(first, first_census, at_first) returns one
      and Plan.by_own_numbers(later, later_census, at_later) returns two {
    prove every x, _ in one.ledger.numbers {
      every y, _ in two.ledger.numbers {
        every a in one.runs {
          every b in two.runs {
            if first.is_known_as(a.steps, x) and later.is_known_as(b.steps, y) {
              (x == y) == have_same_values(first, a.steps, later, b.steps)
            }
          }
        }
      }
    } by {
      values_make_the_combination(first, a.steps, x, later, b.steps, y)
    }
  }
}

// The digests that a run is judged by are those of the file that's written under its number.
pub proof fn digests_are_of_the_file(sweep: Sweep, steps: [Size], number: Int) {
  claim if sweep.render(steps, number) returns file and sweep.render(steps, 0) returns _ {
    digests_at(sweep, steps, number) == Digests.of(file, sweep.last_line)
  }
}

// No two runs of a sweep share a number.
pub proof fn numbers_differ(sweep: Sweep, census: Census, earlier: Exports) {
  require census.lists_steps_of(sweep)

  claim if Plan.by_own_numbers(sweep, census, earlier) returns plan {
    plan.runs.all_distinct(run => run.number)
  }

  if Plan.by_own_numbers(sweep, census, earlier) returns plan {
    prove every a in plan.runs {
      every b in plan.runs {
        if a.steps != b.steps { a.number != b.number }
      }
    } by {
      entries_differ(sweep, plan.ledger, a, b)
    }
  }
}

proof fn entries_differ(sweep: Sweep, recorded: Ledger, a: Run, b: Run) {
  require a.is_entered_in(recorded, sweep), b.is_entered_in(recorded, sweep)
  require is_combination(a.steps, sweep.sizes()), is_combination(b.steps, sweep.sizes())
  require a.steps != b.steps

  claim a.number != b.number

  prove every x, m in recorded.numbers {
    every y, n in recorded.numbers {
      if sweep.is_known_as(a.steps, x) and sweep.is_known_as(b.steps, y) { m != n }
    }
  } by {
    combinations_differ(sweep, a.steps, b.steps, y)
    same_members_sorted(x.names, y.names, (left, right) => left < right)
  }
}

proof fn combinations_differ(sweep: Sweep, a: [Size], b: [Size], known: Combination) {
  require is_combination(a, sweep.sizes()), is_combination(b, sweep.sizes()), a != b
  require sweep.is_known_as(b, known)

  claim not sweep.is_known_as(a, known)

  steps_are_not_alike(sweep, a, b)
}

proof fn own_number_is_not_spare(sweep: Sweep, recorded: Ledger, run: Run) {
  require run.is_entered_in(recorded, sweep)

  claim not recorded.is_spare(sweep.names(), run.number)

  prove every known, _ in recorded.numbers {
    if sweep.is_known_as(run.steps, known) { known.names == sweep.names() }
  } by {
    same_members_sorted(known.names, sweep.names(), (left, right) => left < right)
  }
}
