import file_details
import sim
import system { FakeDisk, FakeLog }
import tasks
import ./exporting {
  export_folders_and_run_them, export_text, file, files_set_aside, listed_jobs, out, out_as_incar,
  plain_name, runs_of, save_early_ledger,
}

with Fs, Disk, FileInfo, FileControl = FakeDisk.new(), Log = FakeLog.new()

test "a second export writes only the new runs, and leaves the others alone" {
  expect export_text(`T {{300, 350}}`) == [1, 2]
  io.save("out/run-0001.in", "edited by hand")

  expect export_text(`T {{250, 350, 300}}`) == [3]
  expect file("run-0001.in") == "edited by hand"
  expect file("run-0002.in") == "T 350" and file("run-0003.in") == "T 250"
  expect export_text(`T {{250, 350, 300}}`).is_empty()
}

test "a missing file is written under its old number, unless that's declined" {
  _ = export_text(`T {{300, 350}}`)
  io.remove("out/run-0001.in")
  expect export_text(`T {{350, 300, 400}}`, Wanted { missing: false }) == [3]
  expect export_text(`T {{350, 300, 400}}`) == [1] and file("run-0001.in") == "T 300"
}

test "nothing is written if the ledger is lost or damaged" {
  _ = export_text(`T {{300}}`)
  if each(true, false) { io.remove("out/ledger.json") } else { io.save("out/ledger.json", "[") }

  before = copy Fs.files
  expect export_text(`T {{250, 300}}`) fails error.Error { .. }
  expect Fs.files == before
}

test "a ledger that can't be read isn't taken for an empty one" {
  io.make_folders("out/ledger.json")
  expect out().load() fails io.Error { reason: :is_folder, .. }
}

test "a run whose number outgrows four digits is found in the folder" {
  set_time_limit(120s)
  var recorded = Ledger.new()
  for _ in 1..=9999 { _ = recorded.add_run("") }
  save_ledger(Folder.open_or_create("out"), recorded)

  expect export_text(`T {{300}}`) == [10_000] and file("run-10000.in") == "T 300"
  expect export_text(`T {{300}}`).is_empty()
}

test "editors that export at the same time don't give out a number twice" {
  written = tasks.map([`T {{1, 2}}`, `T {{3, 2}}`, `T {{4, 1}}`], text => export_text(text))
  expect written.flat_map(numbers => numbers).sorted() == [1, 2, 3, 4]
  expect [1, 2, 3, 4].filter_map(n => file(plain_name(n))).sorted() == ["T 1", "T 2", "T 3", "T 4"]
  expect listed_jobs().sorted() == [1, 2, 3, 4] and files_set_aside().is_empty()
}

test "a run's file has the sweep's extension, if it has one" {
  expect Archive.new("out", "a/melt.v2.in").asked.file_name(7) == "run-0007.in"
  expect Archive.new("out", each("INCAR", "./INCAR")).asked.file_name(12345) == "run-12345"
}

test "in a folder that's been shared already, an old file doesn't pass for the other sweep's" {
  save_early_ledger("a 1 dt 6")
  Fs.write_file("out/run-0001.in", "a 1 dt 5")
  Fs.write_file("out/run-0001.inp", "a 1 dt 6")
  expect runs_of(`a {{1}} dt 6`) == "1 outdated" and runs_of(`a {{1}} dt 5`) == "1 exported"

  expect export_text(`a {{1}} dt 6`).is_empty()
  io.remove("out/run-0001.inp")
  expect runs_of(`a {{1}} dt 6`) == "1 outdated"
}

test "a hand edit still goes unnoticed if the run's results are beside it" {
  save_early_ledger("a 1")
  Fs.write_file("out/run-0001.in", "edited by hand")
  Fs.write_file(each("out/run-0001.log", "out/run-0001/energy"), "results")
  expect runs_of(`a {{1}}`) == "1 exported"
}

test "an early folder keeps its numbers, and takes the extension of its next export" {
  save_early_ledger("a 1")
  other = Archive.new("out", "melt.inp")
  expect runs_of(`a {{2, 1}}`) == "2 new, 1 missing"
  expect other.load() succeeds

  expect export_text(`a {{1}}`, Wanted { missing: false }).is_empty()
  expect other.load() fails error.Error { .. }
}

test "an export changes nothing if anything has the name of a new run's folder" {
  export_folders_and_run_them()
  match each("folder", "empty folder", "file") {
    "folder" => Fs.write_file("out/run-0004/notes", "mine")
    "empty folder" => io.make_folders("out/run-0004")
    else => io.save("out/run-0004", "mine")
  }

  before = copy Fs.files
  expect export_text(`a {{1..4}} dt 6`, Wanted { outdated: true }) fails error.Error { .. }
  expect Fs.files == before
}

test "a file or a link in place of a run's folder isn't written through, and stops no other run" {
  export_folders_and_run_them()
  if each(false, true) {
    io.save("out/run-0003", "mine")
  } else {
    file_details.make_symlink("../elsewhere", "out/run-0003")
  }

  expect runs_of(`a {{1..4}} dt 5`) == "1 exported, 2 missing, 3 missing, 4 new"

  before = copy Fs.files
  expect export_text(`a {{1..4}} dt 5`) fails error.Error { .. }
  expect Fs.files == before and export_text(`a {{1..4}} dt 5`, Wanted { missing: false }) == [4]
}

test "a folder with an input name takes a sweep of any extension, but no other name" {
  export_folders_and_run_them()
  expect Archive.new("out", each("s.txt", "INCAR"), each(none, "INCAR")).load().present
    == Set.of([1])
  expect Archive.new("out", "melt.in", "POSCAR").load() fails error.Error { .. }
}

test "a folder of plain files takes no input name, even if it's from before extensions were recorded" {
  if each(false, true) { save_early_ledger("a 1") } else { _ = export_text(`a {{1}}`) }
  expect out_as_incar().load() fails error.Error { .. }
}

type Sharer = Int where 0 <= it <= 2
type Turn { sharer: Sharer, dt: Bool, wanted: Wanted }
type Turns = List<Turn> where it.size <= 8

test "whoever shares a folder, an exported run has its file, and only the first extension is let in" (
  turns: Turns,
) {
  for Turn { sharer, dt, wanted } in turns {
    folder = Archive.new("out", ["melt.in", "melt.inp", "INCAR"][sharer])
    sweep = Sweep.parse(`a {{1, 2}}` + " dt {dt}")
    (census, before) = (Census.of(sweep, 1000), copy Fs.files)
    if sharer != turns[0].sharer {
      expect folder.load() fails error.Error { .. }
      expect folder.export(sweep, census, wanted) fails error.Error { .. }
      expect Fs.files == before
      continue
    }

    _ = folder.export(sweep, census, wanted)
    for run in Plan.of(sweep, census, folder.load()).runs {
      expect (run.status is :exported)
        == (file(folder.asked.file_name(run.number)) == sweep.render(run.steps, run.number))
    }
  }
}

test "of the sweeps that make a folder's first export together, only one extension gets it" {
  sweep = Sweep.parse(`a {{1}}`)
  written = simulate(only: [], () => tasks.map(["melt.in", "melt.inp", "INCAR"], name => {
    Archive.new("out", name).export(sweep, Census.of(sweep, 1000), Wanted {}).size catch _ { 0 }
  }))

  expect written.sum() == 1 and Fs.files.count((name, _) => name.starts_with("out/run-")) == 1
}
