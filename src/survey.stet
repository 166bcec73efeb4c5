// All that the screen says about a sweep's runs.
import ./census { Census }
import ./plan { Exports, Plan, Run, Status }
import ./sweep { Sweep }

// The most runs that are listed and exported. Each is held in memory, and a few lists can multiply
// to billions.
pub const max_runs = 100_000

pub data Survey {
  census: Census,
  runs: List<Run>,
  by_status: List<Size>,     // This is in the order of `Status.all`.
  without_axis: List<Size>,  // For each axis, this is how many runs there would be without it.
}

// A mistake in the sweep's text, at a byte of it.
pub data Problem { offset: Size, message: Text }

pub type Outcome = surveyed(Frozen<Survey>) | too_many | faulty(Problem)

pub fn Outcome.of(sweep: Sweep, exports: Exports, limit: Size = max_runs) -> Outcome {
  if sweep.exclusions.is_empty() and not sweep.has_at_most(limit) { return :too_many }

  census = Census.of(sweep, limit) catch e {
    :undefined(exclusion, reason) = e else return :too_many
    return :faulty(Problem { offset: sweep.exclusions[exclusion].span.start, message: reason })
  }

  runs = Plan.of(sweep, census, exports).runs
  :surveyed(Frozen.of(Survey {
    by_status: Status.all.map(status => runs.count(run => run.status == status)),
    without_axis: List.filled_by(sweep.axes.size, axis => census.count_without(axis)),
    census,
    runs,
  }))
}

pub fn Survey.count(self, status: Status) -> Size { @by_status[Int(status)] }
