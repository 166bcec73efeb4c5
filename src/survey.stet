// All that the screen says about a sweep's runs.
import ./census { Census }
import ./grid
import ./plan { Exports, Plan, Run, Status }
import ./sweep { Sweep }

// The most runs that are listed and exported. Each is held in memory, and a few lists can multiply
// to billions.
pub const max_runs = 100_000

// About how much text takes 10 ms, and how much takes as long as the rest of one run's work.
const quick_bytes = 2_000_000
const overhead_bytes = 1000

pub data Survey {
  census: Census,
  runs: List<Run>,
  by_status: List<Size>,     // This is in the order of `Status.all`.
  without_axis: List<Size>,  // For each axis, this is how many runs there would be without it.
}

// A mistake in the sweep's text, at a byte of it.
pub data Problem { offset: Size, message: Text }

// A survey that's still to be made. `revision` tells it from those of earlier texts.
pub data Request { revision: Int, sweep: Frozen<Sweep>, exports: Frozen<Exports> }

pub type Outcome = pending | surveyed(Frozen<Survey>) | too_many | faulty(Problem)

// Whether a sweep can be surveyed between two keys. Each run's file has to be made and hashed.
pub fn is_quick(sweep: Sweep, text_bytes: Size) -> Bool {
  sweep.has_at_most(quick_bytes / (text_bytes + overhead_bytes)) or plainly_exceeds(sweep, max_runs)
}

fn plainly_exceeds(sweep: Sweep, limit: Size) -> Bool {
  sweep.exclusions.is_empty() and not sweep.has_at_most(limit)
}

pub fn Outcome.of(sweep: Sweep, exports: Exports, limit: Size = max_runs) -> Outcome {
  // A survey has a run for each combination that's found, and counts those of each status.
  claim if result is :surveyed(survey) {
    Census.of(sweep, limit) returns found
      and survey.census == found
      and survey.runs.size == found.permitted.size
      and survey.runs == Plan.of(sweep, found, exports).runs
      and every status: Status {
        survey.count(status) == survey.runs.count(run => run.status == status)
      }
  }

  // There's a survey unless the search gives up, or the lists alone multiply to more than the
  // limit.
  claim result is not :pending
  claim if result is not :surveyed(_) {
    (sweep.exclusions.is_empty() and grid.count(sweep.sizes()) > limit) or Census.of failed _
  }

  if plainly_exceeds(sweep, limit) { return :too_many }

  census = Census.of(sweep, limit) catch e {
    :undefined(exclusion, reason) = e else return :too_many
    return :faulty(Problem { offset: sweep.exclusions[exclusion].span.start, message: reason })
  }

  runs = Plan.of(sweep, census, exports).runs
  :surveyed(Frozen.of(Survey {
    by_status: Status.all.map(status => runs.count(run => run.status == status)),
    without_axis: List.filled_by(sweep.axes.size, axis => census.count_without(axis)),
    census,
    runs,
  }))
}

pub fn Survey.count(self, status: Status) -> Size { @by_status[Int(status)] }
