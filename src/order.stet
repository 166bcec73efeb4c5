// All that one export sets out to do. It's worked out before anything in the folder changes.
import ./backlog { Backlog }
import ./copy_log { CopyLog }
import ./digests { sha256_of_text }
import ./layout { Layout }
import ./ledger { Ledger, RunNumber }
import ./originals { Original }
import ./plan { Plan, Run, RunFile, Status, digests_at, keys_of }
import ./reports
import ./sweep { Sweep }

// Which runs the user wants written, besides the new and the unfinished.
pub data Wanted { missing: Bool = true, outdated: Bool = false }

pub fn Wanted.includes(self, status: Status) -> Bool {
  match status {
    :new | :unfinished => true
    :exported => false
    :missing => @missing
    :outdated => @outdated
  }
}

// Returns a run as it's shown once an export has finished.
fn Wanted.after_export(self, run: Run) -> Run {
  if @includes(run.status) { Run { ..run, status: :exported } } else { run }
}

pub data Order {
  layout: Layout,
  runs: List<Run>,  // These are the ones to write.
  table: Text,      // This is runs.csv, as it will be once they're written.
  ledger: Ledger,   // This has a record of all that, and is saved before any of it is done.
}

pub fn Order.of(
  sweep: Sweep,
  take plan: Plan,
  wanted: Wanted,
  layout: Layout,
  originals: [Original],
) -> Order {
  proved require every run in plan.runs {
    if run.status is :missing { not plan.ledger.backlog.is_unwritten(run.number) }
  }

  claim result.layout == layout and result.follows(old plan, wanted) and result.is_recorded()
  claim result.ledger.backlog.keeps_due_jobs_of((old plan).ledger.backlog)
  claim if (old plan).runs.all_distinct(run => run.number) { result.describes_files_of(sweep) }

  runs = plan.runs.filter(run => wanted.includes(run.status))
  table = reports.table_of(sweep, layout, plan.runs.map(run => wanted.after_export(run)))

  // What the runs' files will be.
  var ledger = take plan.ledger
  record_replacements(sweep, runs, edit ledger)
  record_outlines(sweep, plan.runs, wanted, edit ledger)
  ledger.layout = layout

  // What the next export needs to know if this one stops.
  ledger.backlog.plan(runs)
  record_copies(runs, originals, edit ledger.copy_log)
  ledger.table_digests.push_unique(sha256_of_text(table))

  Order { layout, runs, table, ledger }
}

// Has the ledger describe the files that these runs are about to get. Even a missing run's may end
// in another way than the one that it had.
fn record_replacements(sweep: Sweep, runs: [Run], edit recorded: Ledger) {
  claim differ_only_in(recorded, old recorded, runs)
  claim if runs.all_distinct(run => run.number) {
    every run in runs { describes(recorded, run, sweep) }
  }

  var replaced = Set<RunNumber>()
  for run in runs {
    file = RunFile.of(sweep, run.steps).digests_as(run.number)
    if not recorded.has_file(run.number, file) { replaced.add(run.number) }
    recorded.replace_file(run.number, file.exact)
  }

  recorded.start_values_afresh(sweep.names(), replaced)
}

// Lets a sweep with other lists find the runs that have this one's files, {{=#}} and all.
fn record_outlines(sweep: Sweep, runs: [Run], wanted: Wanted, edit recorded: Ledger) {
  claim identical(recorded.numbers, old recorded.numbers)
    and recorded.digests == old recorded.digests

  if not sweep.is_numbered() { return }

  for run in runs {
    if run.status is :outdated and not wanted.outdated { continue }
    recorded.set_outline(run.number, keys_of(sweep, run.steps).exact())
  }
}

fn record_copies(runs: [Run], originals: [Original], edit copy_log: CopyLog) {
  for original in originals {
    for run in runs { copy_log.add(run.number, original.name, original.digest) }
  }
}

// Whether it has the plan's runs that are wanted and no others, and the plan's ledger.
pub spec fn Order.follows(self, plan: Plan, wanted: Wanted) -> Bool {
  @runs == needed_in(plan, wanted) and differ_only_in(@ledger, plan.ledger, @runs)
}

// Whether its ledger has its layout, and has its runs as planned.
pub spec fn Order.is_recorded(self) -> Bool {
  @ledger.layout == @layout and are_planned(@runs, @ledger.backlog)
}

// Whether each run has a job, and each new or replaced one is marked as unwritten.
pub spec fn are_planned(runs: [Run], backlog: Backlog) -> Bool {
  every run in runs {
    backlog.has_job(run.number) and (run.status is :missing or backlog.is_unwritten(run.number))
  }
}

pub spec fn Order.describes_files_of(self, sweep: Sweep) -> Bool {
  every run in @runs { describes(@ledger, run, sweep) }
}

spec fn needed_in(plan: Plan, wanted: Wanted) -> [Run] {
  plan.runs.filter(
    run => run.status is :new | :unfinished
      or (run.status is :missing and wanted.missing)
      or (run.status is :outdated and wanted.outdated)
  )
}

// Whether the ledger has the digest of the run's file.
spec fn describes(recorded: Ledger, run: Run, sweep: Sweep) -> Bool {
  recorded.digests.get(run.number - 1) == digests_at(sweep, run.steps, run.number).exact
}

// Whether two ledgers differ at most in the digests of these runs.
spec fn differ_only_in(a: Ledger, b: Ledger, runs: [Run]) -> Bool {
  identical(a.numbers, b.numbers)
    and a.digests.size == b.digests.size
    and every index, digest in a.digests {
      digest == b.digests[index] or any run in runs { run.number == index + 1 }
    }
}
