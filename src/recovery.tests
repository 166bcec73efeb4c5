// These tests stop an export partway, and check what the next one makes of the folder.
import io
import sim
import system { FakeDisk, FakeLog }
import ./digests { sha256_of_text }
import ./export_helpers {
  Stop, export_and_stop, export_text, file, files_set_aside, jobs, kill_when, listed_jobs,
  mend_disk, move_away, out, plain_name, runs_of, stop_after, stop_at_each_change, use_folders,
}
import ./order { Wanted }

with Fs, Disk, FileInfo, FileControl = FakeDisk.new(), Log = FakeLog.new()

test "after a write has failed, skipping the missing still writes the rest" {
  set_time_limit(120s)
  _ = export_text(`a {{1..3}}`)
  _ = move_away()
  stop_after(:one_failure, 1500)
  expect export_text(`a {{1..1000}}`, Wanted { missing: false }) fails io.Error { .. }

  rest = List.filled_by(997, index => index + 4).filter(n => file(plain_name(n)) is none)
  expect 0 < move_away().size < 997 and jobs() == "1-3 / "
  for index, run in runs_of(`a {{1..1000}}`).split(',').list() {
    expect run.trim() == "{index + 1} {if rest.has(index + 1) { "unfinished" } else { "missing" }}"
  }

  expect export_text(`a {{1..1000}}`, Wanted { missing: false }) == rest
  expect move_away().sorted() == rest.map(n => (plain_name(n), "a {n}"))
  expect not runs_of(`a {{1..1000}}`).contains("unfinished") and jobs() == "1-3 / 4-1000 / "
}

test "after a kill, the files in the folder count as written, and the next export records that" {
  kill_when([], `a {{1..4}} dt 5`, () => file("run-0002.in") is not none)
  if each(false, true) { io.save("out/run-0001.in", "edited by hand") }
  expect runs_of(`a {{1..4}} dt 5`) == "1 exported, 2 exported, 3 unfinished, 4 unfinished"

  changed = `a {{4, 3, 2, 1}} dt 6`
  expect runs_of(changed) == "4 unfinished, 3 unfinished, 2 outdated, 1 outdated"
  expect export_text(changed) == [3, 4]
  expect file("run-0003.in") == "a 3 dt 6" and file("run-0004.in") == "a 4 dt 6"
  _ = move_away()
  expect runs_of(changed) == "4 missing, 3 missing, 2 outdated, 1 outdated"
}

test "a replacement that was killed is unfinished, even if the old file comes back" {
  changed = `a {{1, 2}} dt 6`
  kill_when([`a {{1, 2}} dt 5`], changed, () => files_set_aside().size == 2)

  expect files_set_aside() == ["a 1 dt 5", "a 2 dt 5"]
  returned = each(0, 1)
  if returned == 1 { io.save("out/run-0001.in", "a 1 dt 5") }
  expect runs_of(changed) == "1 unfinished, 2 unfinished"
  expect export_text(changed) == [1, 2] and files_set_aside().size == 2 + returned
  expect file("run-0001.in") == "a 1 dt 6" and file("run-0002.in") == "a 2 dt 6"
}

test "a replacement that stops twice keeps the old file, and is finished by a plain export" {
  _ = export_text(`a {{1}} dt 5`)
  for changes in [7, each(0..20)] { _ = export_and_stop(`a {{1}} dt 6`, :one_failure, changes) }

  _ = export_text(`a {{1}} dt 6`, Wanted { missing: false })
  expect file("run-0001.in") == "a 1 dt 6" and files_set_aside() == ["a 1 dt 5"]
}

test "after a large export has stopped, only the unfinished are written, and all are jobs" {
  set_time_limit(120s)
  if each(false, true) { use_folders() }
  _ = export_text(`a {{1..3}}`)
  stop_after(each(:one_failure, :kill), 1500)
  expect export_text(`a {{1..1000}}`) fails io.Error { .. }
  mend_disk()

  layout = out().layout_for(out().load().ledger)
  rest = List.filled_by(1000, index => index + 1).filter(n => file(layout.file_name(n)) is none)
  expect 0 < rest.size < 997 and jobs() == "1-3 / "
  expect export_text(`a {{1..1000}}`) == rest and jobs() == "1-3 / 4-1000 / "
  expect not Fs.is_folder("out/replaced")
}

test "whatever fails during an export, the next one finishes it and no file changes its number" {
  _ = export_text(`T {{1}} a`)
  simulate(() => sim.with_crashes(() => {
    _ = export_text(`T {{1, 2, 3}} b`, Wanted { outdated: true }) catch _ { [] }
  }))

  Disk.restart(Sim.below(9))
  seen = [file("run-0002.in"), file("run-0003.in")]

  _ = export_text(`T {{3, 2, 1}} b`, Wanted { outdated: true })
  finished = [file("run-0002.in"), file("run-0003.in")]
  expect finished.filter_map(text => text).sorted() == ["T 2 b", "T 3 b"]
  expect [0, 1].all(i => seen[i] is none or seen[i] == finished[i])
  expect file("run-0001.in") == "T 1 b" and file("replaced/run-0001.in.1") == "T 1 a"
}

test "wherever an export stops, skipping the missing then writes just the rest" {
  set_time_limit(120s)
  _ = export_text(`a {{1, 2}} dt 5`)
  _ = export_text(`a {{3}} dt 6`)
  var on_cluster = move_away()
  _ = export_text(`a {{1}} dt 5`)

  // This has two outdated runs, of which one is in the folder, a missing one, and two new ones.
  (text, stop) = (`a {{1..5}} dt 6`, each(Stop.all))
  stop_at_each_change(text, stop, max_changes: 59)

  is_moved_early = each(false, true)
  if is_moved_early { on_cluster.append(move_away()) }

  // Only an export that has changed nothing may leave the outdated runs as they were.
  has_begun = Fs.files["out/ledger.json"].contains(sha256_of_text("a 5 dt 6"))
    or not files_set_aside().is_empty()
  _ = export_text(text, Wanted { missing: false, outdated: not has_begun })
  on_cluster.append(move_away())
  for number in 1..=5 {
    copies = on_cluster.count(moved => moved == (plain_name(number), "a {number} dt 6"))
    may_repeat = number == 3 or (is_moved_early and stop is not :one_failure)
    expect copies == 1 or (copies == 2 and may_repeat)
  }

  // Run 3 was skipped, unless the stopped export wrote it. Only a kill may list a run twice.
  new_jobs = listed_jobs()[4..]
  for number in [1, 2, 4, 5] { expect new_jobs.has(number) }
  is_rewritten = on_cluster.count(moved => moved.0 == "run-0003.in") == 2
  expect new_jobs.has(3) == is_rewritten or (is_moved_early and stop is not :one_failure)
  expect Set.of(new_jobs).size == new_jobs.size or stop is not :one_failure

  expect runs_of(text) == "1 missing, 2 missing, 3 missing, 4 missing, 5 missing"
}

test "a power cut can't take back a run that the ledger has as written, even after a kill" {
  set_time_limit(120s)
  use_folders()
  stop_at_each_change(`a {{1, 2}}`, each(:one_failure, :kill), max_changes: 49)
  _ = export_text(`a {{3}}`)
  Disk.restart(each(0..4))
  expect not runs_of(`a {{1..3}}`).contains("missing")
}
