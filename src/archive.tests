import file_details
import sim
import system { FakeDisk, FakeLog }
import tasks
import ./exporting {
  Stop, export_and_stop, export_folders_and_run_them, export_text, file, files_set_aside, jobs,
  kill_when, listed_jobs, listing_of, mend_disk, move_away, out, out_as_incar, plain_name, runs_of,
  save_early_ledger, stop_after, stop_at_each_change, use_folders,
}

with Fs, Disk, FileInfo, FileControl = FakeDisk.new(), Log = FakeLog.new()

test "a second export writes only the new runs, and leaves the others alone" {
  expect export_text(`T {{300, 350}}`) == [1, 2]
  io.save("out/run-0001.in", "edited by hand")

  expect export_text(`T {{250, 350, 300}}`) == [3]
  expect file("run-0001.in") == "edited by hand"
  expect file("run-0002.in") == "T 350" and file("run-0003.in") == "T 250"
  expect export_text(`T {{250, 350, 300}}`).is_empty()
}

test "a missing file is written under its old number, unless that's declined" {
  _ = export_text(`T {{300, 350}}`)
  io.remove("out/run-0001.in")
  expect export_text(`T {{350, 300, 400}}`, Wanted { missing: false }) == [3]
  expect export_text(`T {{350, 300, 400}}`) == [1] and file("run-0001.in") == "T 300"
}

test "an export that writes no file still records a renamed list" {
  _ = export_text(`T {{300, 350}} a`)
  expect export_text(`T {{heat: 300, 350}} a`).is_empty()

  // No file matches now, so only the record can say which runs these are.
  expect export_text(`T {{heat: 350, 300}} b`, Wanted { outdated: true }) == [1, 2]
  expect file("run-0001.in") == "T 300 b"
}

test "nothing is written if the ledger is lost or damaged" {
  _ = export_text(`T {{300}}`)
  if each(true, false) { io.remove("out/ledger.json") } else { io.save("out/ledger.json", "[") }

  before = copy Fs.files
  expect export_text(`T {{250, 300}}`) fails error.Error { .. }
  expect Fs.files == before
}

test "a ledger that can't be read isn't taken for an empty one" {
  io.make_folders("out/ledger.json")
  expect out().load() fails io.Error { reason: :is_folder, .. }
}

test "a run whose number outgrows four digits is found in the folder" {
  set_time_limit(120s)
  var recorded = Ledger.new()
  for _ in 1..=9999 { _ = recorded.add_run("") }
  save_ledger(Folder.open_or_create("out"), recorded)

  expect export_text(`T {{300}}`) == [10_000] and file("run-10000.in") == "T 300"
  expect export_text(`T {{300}}`).is_empty()
}

test "editors that export at the same time don't give out a number twice" {
  written = tasks.map([`T {{1, 2}}`, `T {{3, 2}}`, `T {{4, 1}}`], text => export_text(text))
  expect written.flat_map(numbers => numbers).sorted() == [1, 2, 3, 4]
  expect [1, 2, 3, 4].filter_map(n => file(plain_name(n))).sorted() == ["T 1", "T 2", "T 3", "T 4"]
  expect listed_jobs().sorted() == [1, 2, 3, 4] and files_set_aside().is_empty()
}

test "whatever fails during an export, the next one finishes it and no file changes its number" {
  _ = export_text(`T {{1}} a`)
  simulate(() => sim.with_crashes(() => {
    _ = export_text(`T {{1, 2, 3}} b`, Wanted { outdated: true }) catch _ { [] }
  }))

  Disk.restart(Sim.below(9))
  seen = [file("run-0002.in"), file("run-0003.in")]

  _ = export_text(`T {{3, 2, 1}} b`, Wanted { outdated: true })
  finished = [file("run-0002.in"), file("run-0003.in")]
  expect finished.filter_map(text => text).sorted() == ["T 2 b", "T 3 b"]
  expect [0, 1].all(i => seen[i] is none or seen[i] == finished[i])
  expect file("run-0001.in") == "T 1 b" and file("replaced/run-0001.in.1") == "T 1 a"
}

test "a run's file has the sweep's extension, if it has one" {
  expect Archive.new("out", "a/melt.v2.in").asked.file_name(7) == "run-0007.in"
  expect Archive.new("out", each("INCAR", "./INCAR")).asked.file_name(12345) == "run-12345"
}

test "in a folder that's been shared already, an old file doesn't pass for the other sweep's" {
  save_early_ledger("a 1 dt 6")
  Fs.write_file("out/run-0001.in", "a 1 dt 5")
  Fs.write_file("out/run-0001.inp", "a 1 dt 6")
  expect runs_of(`a {{1}} dt 6`) == "1 outdated" and runs_of(`a {{1}} dt 5`) == "1 exported"

  expect export_text(`a {{1}} dt 6`).is_empty()
  io.remove("out/run-0001.inp")
  expect runs_of(`a {{1}} dt 6`) == "1 outdated"
}

test "a hand edit still goes unnoticed if the run's results are beside it" {
  save_early_ledger("a 1")
  Fs.write_file("out/run-0001.in", "edited by hand")
  Fs.write_file(each("out/run-0001.log", "out/run-0001/energy"), "results")
  expect runs_of(`a {{1}}`) == "1 exported"
}

test "an early folder keeps its numbers, and takes the extension of its next export" {
  save_early_ledger("a 1")
  other = Archive.new("out", "melt.inp")
  expect runs_of(`a {{2, 1}}`) == "2 new, 1 missing"
  expect other.load() succeeds

  expect export_text(`a {{1}}`, Wanted { missing: false }).is_empty()
  expect other.load() fails error.Error { .. }
}

test "after a write has failed, skipping the missing still writes the rest" {
  set_time_limit(120s)
  _ = export_text(`a {{1..3}}`)
  _ = move_away()
  stop_after(:one_failure, 1500)
  expect export_text(`a {{1..1000}}`, Wanted { missing: false }) fails io.Error { .. }

  rest = List.filled_by(997, index => index + 4).filter(n => file(plain_name(n)) is none)
  expect 0 < move_away().size < 997 and jobs() == "1-3 / "
  for index, run in runs_of(`a {{1..1000}}`).split(',').list() {
    expect run.trim() == "{index + 1} {if rest.has(index + 1) { "unfinished" } else { "missing" }}"
  }

  expect export_text(`a {{1..1000}}`, Wanted { missing: false }) == rest
  expect move_away().sorted() == rest.map(n => (plain_name(n), "a {n}"))
  expect not runs_of(`a {{1..1000}}`).contains("unfinished") and jobs() == "1-3 / 4-1000 / "
}

test "after a kill, the files in the folder count as written, and the next export records that" {
  kill_when([], `a {{1..4}} dt 5`, () => file("run-0002.in") is not none)
  if each(false, true) { io.save("out/run-0001.in", "edited by hand") }
  expect runs_of(`a {{1..4}} dt 5`) == "1 exported, 2 exported, 3 unfinished, 4 unfinished"

  changed = `a {{4, 3, 2, 1}} dt 6`
  expect runs_of(changed) == "4 unfinished, 3 unfinished, 2 outdated, 1 outdated"
  expect export_text(changed) == [3, 4]
  expect file("run-0003.in") == "a 3 dt 6" and file("run-0004.in") == "a 4 dt 6"
  _ = move_away()
  expect runs_of(changed) == "4 missing, 3 missing, 2 outdated, 1 outdated"
}

test "a replacement that was killed is unfinished, even if the old file comes back" {
  changed = `a {{1, 2}} dt 6`
  kill_when([`a {{1, 2}} dt 5`], changed, () => files_set_aside().size == 2)

  expect files_set_aside() == ["a 1 dt 5", "a 2 dt 5"]
  returned = each(0, 1)
  if returned == 1 { io.save("out/run-0001.in", "a 1 dt 5") }
  expect runs_of(changed) == "1 unfinished, 2 unfinished"
  expect export_text(changed) == [1, 2] and files_set_aside().size == 2 + returned
  expect file("run-0001.in") == "a 1 dt 6" and file("run-0002.in") == "a 2 dt 6"
}

test "a replacement that stops twice keeps the old file, and is finished by a plain export" {
  _ = export_text(`a {{1}} dt 5`)
  for changes in [7, each(0..20)] { _ = export_and_stop(`a {{1}} dt 6`, :one_failure, changes) }

  _ = export_text(`a {{1}} dt 6`, Wanted { missing: false })
  expect file("run-0001.in") == "a 1 dt 6" and files_set_aside() == ["a 1 dt 5"]
}

test "wherever an export stops, skipping the missing then writes just the rest" {
  set_time_limit(120s)
  _ = export_text(`a {{1, 2}} dt 5`)
  _ = export_text(`a {{3}} dt 6`)
  var on_cluster = move_away()
  _ = export_text(`a {{1}} dt 5`)

  // This has two outdated runs, of which one is in the folder, a missing one, and two new ones.
  (text, stop) = (`a {{1..5}} dt 6`, each(Stop.all))
  stop_at_each_change(text, stop, max_changes: 59)

  is_moved_early = each(false, true)
  if is_moved_early { on_cluster.append(move_away()) }

  // Only an export that has changed nothing may leave the outdated runs as they were.
  has_begun = Fs.files["out/ledger.json"].contains(sha256_of_text("a 5 dt 6"))
    or not files_set_aside().is_empty()
  _ = export_text(text, Wanted { missing: false, outdated: not has_begun })
  on_cluster.append(move_away())
  for number in 1..=5 {
    copies = on_cluster.count(moved => moved == (plain_name(number), "a {number} dt 6"))
    may_repeat = number == 3 or (is_moved_early and stop is not :one_failure)
    expect copies == 1 or (copies == 2 and may_repeat)
  }

  // Run 3 was skipped, unless the stopped export wrote it. Only a kill may list a run twice.
  new_jobs = listed_jobs()[4..]
  for number in [1, 2, 4, 5] { expect new_jobs.has(number) }
  is_rewritten = on_cluster.count(moved => moved.0 == "run-0003.in") == 2
  expect new_jobs.has(3) == is_rewritten or (is_moved_early and stop is not :one_failure)
  expect Set.of(new_jobs).size == new_jobs.size or stop is not :one_failure

  expect runs_of(text) == "1 missing, 2 missing, 3 missing, 4 missing, 5 missing"
}

fn export_then_vary_dt() {
  _ = export_text(`a {{1, 2}} dt 5`)
  _ = export_text(`a {{1, 2}} dt {{5, 6}}`)
}

test "pinning a value finds the runs that have those very files" {
  export_then_vary_dt()
  before = (listing_of("run-"), ledger_rows())
  expect runs_of(`a {{1, 2}} dt 6`) == "3 exported, 4 exported"
  expect export_text(`a {{1, 2}} dt 6`, Wanted { outdated: each(false, true) }).is_empty()
  expect (listing_of("run-"), ledger_rows()) == before and files_set_aside().is_empty()

  expect runs_of(`a {{3, 2, 1}} dt 6`) == "5 new, 4 exported, 3 exported"
  expect export_text(`a {{3, 2, 1}} dt 6`) == [5]
  expect runs_of(`a {{1, 2}} dt 5`) == "1 exported, 2 exported"

  io.remove("out/run-0003.in")
  expect runs_of(`a {{1, 2}} dt 6`) == "3 missing, 4 exported"
  expect export_text(`a {{1, 2}} dt 6`) == [3] and file("run-0003.in") == "a 1 dt 6"
}

test "pinning a value may find only some of the runs" {
  _ = export_text(`a {{1, 2}} dt 5`)
  expect export_text(`a 1 dt {{5, 6}}`) == [3]
  expect runs_of(`a {{1, 2}} dt 6`) == "3 exported, 2 outdated"
  expect export_text(`a {{1, 2}} dt 6`).is_empty()
  expect runs_of(`a {{1, 2}} dt 5`) == "1 exported, 2 exported"
}

test "a run's file has the number that it's written under" {
  _ = export_text(`a {{1, 2}} log m{{=#}}.log`)
  expect file("run-0002.in") == "a 2 log m0002.log"

  extended = `a {{3, 2, 1}} log m{{=#}}.log`
  expect runs_of(extended) == "3 new, 2 exported, 1 exported"
  expect export_text(extended) == [3] and file("run-0003.in") == "a 3 log m0003.log"

  expect export_text(`a {{2}} {{=#}}`, Wanted { outdated: true }) == [2]
  expect file("run-0002.in") == "a 2 0002" and runs_of(`a {{2}} {{=#}}`) == "2 exported"
}

test "a status goes by the file, whether its number was typed or filled in" {
  (typed, filled_in) = (`a {{1, 2}} log 0002`, `a {{1, 2}} log {{=#}}`)
  (first, second) = each((typed, filled_in), (filled_in, typed))
  _ = export_text(first)
  expect runs_of(second) == "1 outdated, 2 exported"
}

test "runs with their numbers in them are found when a list is renamed" {
  _ = export_text(`a {{1, 2}} log m{{=#}}.log`)
  _ = export_text(`a {{3, 2, 1}} log m{{=#}}.log`)
  expect export_text(`a {{1, 2, 3}} other {{=#}}`).is_empty()
  expect runs_of(`a {{b: 3, 2, 1}} log m{{=#}}.log`) == "3 exported, 2 exported, 1 exported"
  expect runs_of(`a {{b: 2, 1}} log m0002.log`) == "2 exported, 4 new"
}

test "runs with their numbers in them are found when a value is varied, and then pinned" {
  _ = export_text(`a {{1, 2}} dt 5 log {{=#}}`)
  varied = `a {{1, 2}} dt {{5, 6}} log {{=#}}`
  expect runs_of(varied) == "1 exported, 3 new, 2 exported, 4 new"
  expect export_text(varied) == [3, 4]
  expect runs_of(`a {{1, 2}} dt 6 log {{=#}}`) == "3 exported, 4 exported"
  expect runs_of(`a {{1, 2}} dt 7 log {{=#}}`) == "1 outdated, 2 outdated"

  io.remove("out/run-0004.in")
  expect export_text(`a {{1, 2}} dt 6 log {{=#}}`) == [4]
  expect file("run-0004.in") == "a 2 dt 6 log 0004"
}

test "a replaced run is found by its new file, number and all" {
  _ = export_text(each(`a {{1, 2}} old {{=#}}`, `a {{1, 2}} old`))
  _ = export_text(`a {{1, 2}} new {{=#}}`, Wanted { outdated: true })
  expect runs_of(`a {{b: 2, 1}} new {{=#}}`) == "2 exported, 1 exported"
  expect runs_of(`a {{b: 2, 1}} old {{=#}}`) == "3 new, 4 new"
}

test "files with the same outline aren't taken for each other" {
  _ = export_text(`a {{1}} {{=#}} 0000`)
  expect runs_of(`a {{b: 1}} 0000 {{=#}}`) == "2 new"
}

fn ledger_rows() -> List<Text> {
  Fs.files["out/ledger.json"].utf8_lossy().lines()[1..].map(line => "{line}")
}

fn first_row() -> Text { ledger_rows()[0] }

test "a replaced file's values start afresh, and the former ones keep the number" {
  export_then_vary_dt()
  expect runs_of(`a {{1, 2}} dt 7`) == "1 outdated, 2 outdated"
  _ = export_text(`a {{1, 2}} dt 7`, Wanted { outdated: true })
  expect first_row().contains(`"values":[{"a":"1"}],"former_values":[{"a":"1","dt":"5"}]`)

  expect runs_of(`a {{1, 2}} dt {{5, 6}}`) == "1 outdated, 3 exported, 2 outdated, 4 exported"
  _ = export_text(`a {{1, 2}} dt {{5, 6}}`, Wanted { outdated: true })
  expect first_row().contains(`"values":[{"a":"1","dt":"5"}],"former_values":[{"a":"1"}]`)
}

test "a power cut can't take back a run that the ledger has as written, even after a kill" {
  set_time_limit(120s)
  use_folders()
  stop_at_each_change(`a {{1, 2}}`, each(:one_failure, :kill), max_changes: 49)
  _ = export_text(`a {{3}}`)
  Disk.restart(each(0..4))
  expect not runs_of(`a {{1..3}}`).contains("missing")
}

test "after a large export has stopped, only the unfinished are written, and all are jobs" {
  set_time_limit(120s)
  if each(false, true) { use_folders() }
  _ = export_text(`a {{1..3}}`)
  stop_after(each(:one_failure, :kill), 1500)
  expect export_text(`a {{1..1000}}`) fails io.Error { .. }
  mend_disk()

  layout = out().layout_for(out().load().ledger)
  rest = List.filled_by(1000, index => index + 1).filter(n => file(layout.file_name(n)) is none)
  expect 0 < rest.size < 997 and jobs() == "1-3 / "
  expect export_text(`a {{1..1000}}`) == rest and jobs() == "1-3 / 4-1000 / "
  expect not Fs.is_folder("out/replaced")
}

test "an export changes nothing if anything has the name of a new run's folder" {
  export_folders_and_run_them()
  match each("folder", "empty folder", "file") {
    "folder" => Fs.write_file("out/run-0004/notes", "mine")
    "empty folder" => io.make_folders("out/run-0004")
    else => io.save("out/run-0004", "mine")
  }

  before = copy Fs.files
  expect export_text(`a {{1..4}} dt 6`, Wanted { outdated: true }) fails error.Error { .. }
  expect Fs.files == before
}

test "a file or a link in place of a run's folder isn't written through, and stops no other run" {
  export_folders_and_run_them()
  if each(false, true) {
    io.save("out/run-0003", "mine")
  } else {
    file_details.make_symlink("../elsewhere", "out/run-0003")
  }

  expect runs_of(`a {{1..4}} dt 5`) == "1 exported, 2 missing, 3 missing, 4 new"

  before = copy Fs.files
  expect export_text(`a {{1..4}} dt 5`) fails error.Error { .. }
  expect Fs.files == before and export_text(`a {{1..4}} dt 5`, Wanted { missing: false }) == [4]
}

test "a folder with an input name takes a sweep of any extension, but no other name" {
  export_folders_and_run_them()
  expect Archive.new("out", each("s.txt", "INCAR"), each(none, "INCAR")).load().present
    == Set.of([1])
  expect Archive.new("out", "melt.in", "POSCAR").load() fails error.Error { .. }
}

test "a folder of plain files takes no input name, even if it's from before extensions were recorded" {
  if each(false, true) { save_early_ledger("a 1") } else { _ = export_text(`a {{1}}`) }
  expect out_as_incar().load() fails error.Error { .. }
}

type Sharer = Int where 0 <= it <= 2
type Turn { sharer: Sharer, dt: Bool, wanted: Wanted }
type Turns = List<Turn> where it.size <= 8

test "whoever shares a folder, an exported run has its file, and only the first extension is let in" (
  turns: Turns,
) {
  for Turn { sharer, dt, wanted } in turns {
    folder = Archive.new("out", ["melt.in", "melt.inp", "INCAR"][sharer])
    sweep = Sweep.parse(`a {{1, 2}}` + " dt {dt}")
    (census, before) = (Census.of(sweep, 1000), copy Fs.files)
    if sharer != turns[0].sharer {
      expect folder.load() fails error.Error { .. }
      expect folder.export(sweep, census, wanted) fails error.Error { .. }
      expect Fs.files == before
      continue
    }

    _ = folder.export(sweep, census, wanted)
    for run in Plan.of(sweep, census, folder.load()).runs {
      expect (run.status is :exported)
        == (file(folder.asked.file_name(run.number)) == sweep.render(run.steps, run.number))
    }
  }
}

test "of the sweeps that make a folder's first export together, only one extension gets it" {
  sweep = Sweep.parse(`a {{1}}`)
  written = simulate(only: [], () => tasks.map(["melt.in", "melt.inp", "INCAR"], name => {
    Archive.new("out", name).export(sweep, Census.of(sweep, 1000), Wanted {}).size catch _ { 0 }
  }))

  expect written.sum() == 1 and Fs.files.count((name, _) => name.starts_with("out/run-")) == 1
}
