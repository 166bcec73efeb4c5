// The runs that an export has set out to write, until they're listed in jobs.txt. This is a run's
// way through, with the method that takes each step:
//
//   new, outdated, unfinished -- plan --> unwritten --+
//                                                     +-- mark_written --> written -- mark_listed
//   missing -------------------- plan --> restoring --+
//
// An export saves the ledger after the first step, and again when it ends. If it stops in between,
// src/recovery.stet goes by the folder, and calls `mark_written` or `mark_abandoned` for each run.
import ./ledger { RunNumber }
import ./plan { Run }

pub type Stage =
  | unwritten(Evidence, Listing)  // Its file may never have been written, so it's unfinished.
  | restoring                     // It was written before, so it's still just missing.
  | written                       // It's due in the next line of jobs.txt.

// What it takes for a file in the folder to pass for an unwritten run's.
pub type Evidence =
  | name      // The run was new and its name was free, so any file of that name will do.
  | contents  // A file of that name may be an older one, so only the right contents will do.

// When an unwritten run goes in jobs.txt.
pub type Listing =
  | once_written
  | next_line   // An earlier file of it was written, and hasn't been listed yet.
  | not_listed  // It has had that line since, or is from before there was a jobs.txt.

pub data Backlog { stages: Map<RunNumber, Stage> = Map() }

pub fn Backlog.is_unwritten(self, number: RunNumber) -> Bool {
  @stages.get(number) is some(:unwritten(_, _))
}

// Whether the run will be in the next line of jobs.txt.
pub fn Backlog.is_due(self, number: RunNumber) -> Bool {
  @stages.get(number) is some(:written | :unwritten(_, :next_line))
}

// Whether the run is due, or will be once it's written.
pub spec fn Backlog.has_job(self, number: RunNumber) -> Bool {
  @stages.has(number) and @stages.get(number) is not some(:unwritten(_, :not_listed))
}

pub spec fn Backlog.keeps_due_jobs_of(self, earlier: Backlog) -> Bool {
  every number, _ in earlier.stages {
    if earlier.is_due(number) { @is_due(number) }
  }
}

// Returns the runs of the next line, in order.
pub fn Backlog.due_jobs(self) -> List<Int> {
  claim every number: RunNumber { result.has(number) == @is_due(number) }

  @stages.filter_map((number, _) => if @is_due(number) { Int(number) } else { none }).sorted()
}

// An export sets out to write these runs.
pub fn Backlog.plan(edit self, runs: [Run]) {
  proved require every run in runs {
    if run.status is :exported | :missing { not @is_unwritten(run.number) }
  }

  claim every run in runs {
    @has_job(run.number) and (run.status is :exported | :missing or @is_unwritten(run.number))
  }

  // No job is lost, and a run that's due stays so, whether or not it's written again.
  claim every number, _ in old @stages {
    @is_due(number) == (old self).is_due(number)
      and if (old self).has_job(number) { @has_job(number) }
  }

  for at, run in runs {
    invariant every done in runs[..at] {
      @has_job(done.number) and (done.status is :exported | :missing or @is_unwritten(done.number))
    }

    invariant every number, _ in old @stages {
      @is_due(number) == (old self).is_due(number)
        and if (old self).has_job(number) { @has_job(number) }
    }

    invariant every number, _ in @stages { @has_job(number) or (old self).is_unwritten(number) }

    listing: Listing = if @is_due(run.number) { :next_line } else { :once_written }
    match run.status {
      :new => @stages[run.number] = :unwritten(:name, listing)
      :outdated | :unfinished => @stages[run.number] = :unwritten(:contents, listing)
      :exported | :missing => if not @stages.has(run.number) { @stages[run.number] = :restoring }
    }
  }
}

// The run's file is in place, or was until the user moved it.
pub fn Backlog.mark_written(edit self, number: RunNumber) {
  claim not @is_unwritten(number) and @is_due(number) == (old self).has_job(number)
  claim every other: RunNumber {
    other == number or @stages.get(other) == (old @stages).get(other)
  }

  match @stages.get(number) else return {
    :unwritten(_, :not_listed) => _ = @stages.swap_remove(number)
    :unwritten(_, _) | :restoring | :written => @stages[number] = :written
  }
}

pub fn Backlog.mark_all_written(edit self, runs: [Run]) {
  claim every run in runs {
    if (old self).has_job(run.number) { @is_due(run.number) }
  }

  claim @keeps_due_jobs_of(old self)

  for at, run in runs {
    invariant every number, _ in old @stages {
      @has_job(number) == (old self).has_job(number)
        and if (old self).is_due(number) { @is_due(number) }
    }

    invariant every done in runs[..at] {
      if (old self).has_job(done.number) { @is_due(done.number) }
    }

    @mark_written(run.number)
  }
}

// The export has ended, and the run's file isn't there. Anything may take its name from now on.
pub fn Backlog.mark_abandoned(edit self, number: RunNumber) {
  match @stages.get(number) else return {
    :unwritten(_, listing) => @stages[number] = :unwritten(:contents, listing)
    :restoring => _ = @stages.swap_remove(number)
    :written => {}
  }
}

// The runs that were due are in jobs.txt.
pub fn Backlog.mark_listed(edit self) {
  @stages.retain((_, stage) => stage is not :written)
  for _, edit stage in @stages {
    if stage is :unwritten(evidence, :next_line) { stage = :unwritten(evidence, :not_listed) }
  }
}
