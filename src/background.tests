import sim
import ./plan { Exports }
import ./sweep { Sweep }

with Surveyor = Mailbox.new()

// The sweep has as many runs as its revision.
fn request_for(revision: Int) -> Request {
  sweep = Sweep.parse("n \{\{1..{revision}}}")
  Request { revision, sweep: Frozen.of(sweep), exports: Frozen.of(Exports {}) }
}

test "however edits and answers interleave, the count is that of the latest text" {
  simulate(
    () => tasks.cancel_when(() => {
      for revision in [1, 2, 2, 3, 3, 3, 4] {
        if Surveyor.ask(request_for(revision)) is some(outcome) {
          expect outcome is :surveyed(found) and found.runs.size == revision
        }

        _ = tasks.sleep(1ms * Sim.below(2))
      }

      _ = tasks.sleep(1m)
      expect Surveyor.ask(request_for(4)) is some(:surveyed(found)) and found.runs.size == 4
    }, serve)
  )
}

test "an answer that comes after another edit is dropped" {
  _ = Surveyor.ask(request_for(1))
  _ = Surveyor.ask(request_for(2))
  Surveyor.answer(1, :too_many)
  expect Surveyor.ask(request_for(2)) is none
}
