// Compares a sweep with what's been exported: each run's number, and whether its file is needed.
import ./census { Census }
import ./ledger { Ledger, RunNumber }
import ./sweep { Sweep }

// What the folder of exports holds. `present` has the runs whose files are there.
pub data Exports { ledger: Ledger = Ledger.new(), present: Set<Int> = Set() }

pub type Status =
  | new       // It has never been exported.
  | exported  // Its file is in the folder.
  | missing   // It was exported, but its file has left the folder.
  | outdated  // It was exported, but its file would now be different.

pub data Run { number: RunNumber, status: Status, steps: List<Size> }

// `ledger` is the earlier one, with these runs entered in it.
pub data Plan { runs: List<Run>, ledger: Ledger }

pub fn Plan.of(sweep: Sweep, census: Census, earlier: Exports) -> Plan {
  claim result.runs.size == census.permitted.size
  claim every i, run in result.runs { run.steps == census.permitted[i] }

  var runs = List<Run>(), updated = earlier.ledger
  for index, steps in census.permitted {
    invariant runs.size == index and every i, run in runs { run.steps == census.permitted[i] }

    digest = ledger.digest_of(sweep.render(steps))
    number = updated.enter(sweep.combination(steps), digest)
    runs.push(Run { number, status: earlier.status(number, digest), steps })
  }

  Plan { runs, ledger: updated }
}

fn Exports.status(self, number: RunNumber, digest: Str) -> Status {
  if number > @ledger.digests.size { return :new }
  if not @ledger.has_file(number, digest) { return :outdated }
  if @present.has(number) { :exported } else { :missing }
}
