// Compares a sweep with what's been exported: each run's number, and whether its file is needed.
import ./census { Census }
import ./digests { Digests, Outlines, SearchKeys }
import ./grid { is_combination }
import ./ledger { Combination, Ledger, RunNumber }
import ./sweep { Sweep, have_same_values, steps_are_not_alike, values_make_the_combination }

part plan_proofs

// What the folder of exports holds. `present` has the runs whose files are there.
pub data Exports { ledger: Ledger = Ledger.new(), present: Set<Int> = Set() }

pub type Status =
  | new         // It has never been exported.
  | exported    // Its file is in the folder.
  | missing     // Its file has left the folder.
  | outdated    // It was exported, but its file would now be different.
  | unfinished  // An export set out to write it, as new or outdated, and didn't.

pub data Run { number: RunNumber, status: Status, steps: List<Size> }

// `ledger` is the earlier one, with these runs entered in it.
pub data Plan { runs: List<Run>, ledger: Ledger }

// A run whose own number has a different file is shown under that of a spare run with the same
// file, if there is one. That's how runs are found after a list is pinned to a value that it didn't
// begin with. The ledger doesn't record it.
pub fn Plan.of(sweep: Sweep, census: Census, earlier: Exports) -> Plan {
  claim result.runs.size == census.permitted.size
  claim every i, run in result.runs { run.steps == census.permitted[i] }
  claim result.ledger.builds_on(earlier.ledger)
  claim identical(result.ledger.backlog, earlier.ledger.backlog)
    and result.ledger.table_digests == earlier.ledger.table_digests

  // Each run's status compares its own file with the one that was exported under its number.
  claim every run in result.runs {
    earlier.bears_out(run, digests_at(sweep, run.steps, run.number))
  }

  // Stand-ins change nothing in the ledger, and each has the file that a run's own number
  // lacks.
  claim if Plan.by_own_numbers(sweep, census, earlier) returns own {
    identical(result.ledger, own.ledger) and every i, run in result.runs {
      run == own.runs[i] or own.runs[i].could_be_shown_as(run.number, own.ledger, sweep)
    }
  }

  // A run that has a stand-in gets the lowest that no other run has.
  claim if Plan.by_own_numbers(sweep, census, earlier) returns own {
    every i, run in result.runs {
      every number: RunNumber {
        if census.lists_steps_of(sweep)
            and RunFile.of(sweep, own.runs[i].steps) returns file
            and file.digests_as(number) returns _
            and own.runs[i].could_be_shown_as(number, own.ledger, sweep)
            and file.would_find(number, own.ledger) {
          (run != own.runs[i] and run.number < number)
            or any other in result.runs { other.number == number }
        }
      }
    }
  }

  // No two runs of a sweep share a number, and a dropped run's never goes to a different file.
  claim if census.lists_steps_of(sweep) { result.runs.all_distinct(run => run.number) }
  claim if census.lists_steps_of(sweep) {
    every run in result.runs { run.is_accounted_for(sweep, earlier.ledger, result.ledger) }
  }

  // Every combination is entered first, since a new one may take a spare run's number for good.
  own = Plan.by_own_numbers(sweep, census, earlier)
  prove if census.lists_steps_of(sweep) { own.runs.all_distinct(run => run.number) } by {
    numbers_differ(sweep, census, earlier)
  }

  var runs = List<Run>(), spare = own.ledger.spare_runs(sweep.names())
  if spare.is_empty() { return own }

  prove every run in own.runs { not spare.has(run.number) } by {
    own_number_is_not_spare(sweep, own.ledger, run)
  }

  for at, run in own.runs {
    invariant runs.size == at and every i, shown in runs { shown.steps == own.runs[i].steps }
    invariant every shown in runs {
      earlier.bears_out(shown, digests_at(sweep, shown.steps, shown.number))
    }

    invariant every i, shown in runs {
      shown == own.runs[i] or own.runs[i].could_be_shown_as(shown.number, own.ledger, sweep)
    }

    invariant every number: RunNumber {
      spare.has(number)
        == (own.ledger.is_spare(sweep.names(), number)
          and every shown in runs { shown.number != number })
    }

    invariant every other in own.runs { not own.ledger.is_spare(sweep.names(), other.number) }
    invariant if census.lists_steps_of(sweep) { runs.all_distinct(shown => shown.number) }
    invariant every i, shown in runs {
      every number in spare {
        if census.lists_steps_of(sweep)
            and RunFile.of(sweep, own.runs[i].steps) returns file
            and file.digests_as(number) returns _
            and own.runs[i].could_be_shown_as(number, own.ledger, sweep)
            and file.would_find(number, own.ledger) {
          shown != own.runs[i] and shown.number < number
        }
      }
    }

    if run.status is not :outdated | :unfinished {
      runs.push(run)
      continue
    }

    file = RunFile.of(sweep, run.steps)
    if not own.ledger.has_file(run.number, file.digests_as(run.number))
        and own.ledger.find_stand_in(spare, file.keys, other => file.digests_as(other))
          is some(number) {
      _ = spare.swap_remove(number)
      status = earlier.status(number, file.digests_as(number))
      runs.push(Run { number, status, steps: run.steps })
    } else {
      runs.push(run)
    }
  }

  Plan { runs, ledger: own.ledger }
}

pub fn Plan.by_own_numbers(sweep: Sweep, census: Census, earlier: Exports) -> Plan {
  claim result.runs.size == census.permitted.size
  claim every i, run in result.runs { run.steps == census.permitted[i] }

  // Each run has the number that the ledger has for its combination.
  claim every run in result.runs { run.is_entered_in(result.ledger, sweep) }
  claim result.ledger.builds_on(earlier.ledger)
  claim identical(result.ledger.backlog, earlier.ledger.backlog)
    and result.ledger.table_digests == earlier.ledger.table_digests

  // Each run's status compares its own file with the one that was exported under its number.
  claim every run in result.runs {
    earlier.bears_out(run, digests_at(sweep, run.steps, run.number))
  }

  // Unless a combination had its number already, that run is recorded with the same file. So a
  // dropped run's number never goes to a different one.
  claim if census.lists_steps_of(sweep) {
    every run in result.runs { run.is_accounted_for(sweep, earlier.ledger, result.ledger) }
  }

  var runs = List<Run>(), updated = earlier.ledger
  for index, steps in census.permitted {
    invariant runs.size == index and every i, run in runs { run.steps == census.permitted[i] }
    invariant every run in runs { run.is_entered_in(updated, sweep) }
    invariant updated.builds_on(earlier.ledger)
    invariant every run in runs {
      earlier.bears_out(run, digests_at(sweep, run.steps, run.number))
    }

    invariant every known, _ in updated.numbers {
      earlier.ledger.numbers.has(known) or any run in runs { sweep.is_known_as(run.steps, known) }
    }

    invariant if census.lists_steps_of(sweep) {
      every run in runs { run.is_accounted_for(sweep, earlier.ledger, updated) }
    }

    file = RunFile.of(sweep, steps)
    combination = sweep.combination(steps)
    prove every run in runs {
      if census.lists_steps_of(sweep) { not sweep.is_known_as(run.steps, combination) }
    } by {
      combinations_differ(sweep, run.steps, steps, combination)
    }

    (number, found) = updated.enter(combination, file.keys, other => file.digests_as(other))
    runs.push(Run { number, status: earlier.status(number, found), steps })
  }

  Plan { runs, ledger: updated }
}

// A combination's file, while its number is still to be settled. Without {{=#}} that makes no
// difference, so it's hashed just once.
pub type RunFile { sweep: read Sweep, steps: [Size], keys: SearchKeys }

pub fn RunFile.of(sweep: Sweep, steps: [Size]) -> RunFile {
  RunFile { sweep, steps, keys: keys_of(sweep, steps) }
}

pub fn RunFile.digests_as(self, number: RunNumber) -> Digests {
  claim if keys_of(@sweep, @steps) returns keys and keys == @keys {
    result == digests_at(@sweep, @steps, number)
  }

  match @keys {
    :digests(for_any_number) => for_any_number
    :outlines(_) => Digests.of(@sweep.render(@steps, number), @sweep.last_line)
  }
}

pub fn keys_of(sweep: Sweep, steps: [Size]) -> SearchKeys {
  file = sweep.render(steps, 0)
  if sweep.is_numbered() {
    :outlines(Outlines.of(file, sweep.last_line))
  } else {
    :digests(Digests.of(file, sweep.last_line))
  }
}

// `digests_are_of_the_file` shows that this is right for a sweep without {{=#}} too.
pub spec fn digests_at(sweep: Sweep, steps: [Size], number: Int) -> Digests {
  Digests.of(sweep.render(steps, if sweep.is_numbered() { number } else { 0 }), sweep.last_line)
}

pub spec fn Run.is_entered_in(self, recorded: Ledger, sweep: Sweep) -> Bool {
  any known, number in recorded.numbers { number == @number and sweep.is_known_as(@steps, known) }
}

// Whether the run with this number could stand in for this one.
pub spec fn Run.could_be_shown_as(self, number: Int, recorded: Ledger, sweep: Sweep) -> Bool {
  not recorded.counts_as(@number, digests_at(sweep, @steps, @number))
    and recorded.counts_as(number, digests_at(sweep, @steps, number))
    and recorded.is_spare(sweep.names(), number)
}

// A file with {{=#}} is only looked for among the runs that have its outline.
pub spec fn RunFile.would_find(self, number: Int, recorded: Ledger) -> Bool {
  not @sweep.is_numbered() or recorded.has_key(number, @keys)
}

pub spec fn Run.is_accounted_for(self, sweep: Sweep, earlier: Ledger, updated: Ledger) -> Bool {
  @is_entered_in(earlier, sweep) or updated.counts_as(@number, digests_at(sweep, @steps, @number))
}

// Whether a run whose file has these digests has the right status.
pub spec fn Exports.bears_out(self, run: Run, file: Digests) -> Bool {
  recorded = @ledger.digests.get(run.number - 1)
  was_written = not @ledger.backlog.is_unwritten(run.number)
  match run.status {
    :new => recorded is none
    :exported => was_written and @ledger.counts_as(run.number, file) and @present.has(run.number)
    :missing => was_written and @ledger.counts_as(run.number, file) and not @present.has(run.number)
    :outdated => was_written and recorded is some(other) and not file.has(other)
    :unfinished => not was_written and recorded is not none
  }
}

fn Exports.status(self, number: RunNumber, file: Digests) -> Status {
  if number > @ledger.digests.size { return :new }
  if @ledger.backlog.is_unwritten(number) { return :unfinished }
  if not @ledger.has_file(number, file) { return :outdated }
  if @present.has(number) { :exported } else { :missing }
}
