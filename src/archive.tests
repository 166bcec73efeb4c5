import sim
import system { FakeDisk, FakeLog }
import tasks
import ./census { Census }
import ./export { export_sweep }
import ./export_helpers {
  export_folders_and_run_them, export_text, file, out, out_as_incar, runs_of, save_early_ledger,
}
import ./order { Wanted }
import ./plan { Plan }
import ./sweep { Sweep }

with Fs, Disk, FileInfo, FileControl = FakeDisk.new(), Log = FakeLog.new()

test "nothing is written if the ledger is lost or damaged" {
  _ = export_text(`T {{300}}`)
  if each(true, false) { io.remove("out/ledger.json") } else { io.save("out/ledger.json", "[") }

  before = copy Fs.files
  expect export_text(`T {{250, 300}}`) fails error.Error { .. }
  expect Fs.files == before
}

test "a ledger that can't be read isn't taken for an empty one" {
  io.make_folders("out/ledger.json")
  expect out().load() fails io.Error { reason: :is_folder, .. }
}

test "a run whose number outgrows four digits is found in the folder" {
  set_time_limit(120s)
  var recorded = Ledger.new()
  for _ in 1..=9999 { _ = recorded.add_run("") }
  save_ledger(Folder.open_or_create("out"), recorded)

  expect export_text(`T {{300}}`) == [10_000] and file("run-10000.in") == "T 300"
  expect export_text(`T {{300}}`).is_empty()
}

test "a run's file has the sweep's extension, if it has one" {
  expect Archive.new("out", "a/melt.v2.in").asked.file_name(7) == "run-0007.in"
  expect Archive.new("out", each("INCAR", "./INCAR")).asked.file_name(12345) == "run-12345"
}

test "in a folder that's been shared already, an old file doesn't pass for the other sweep's" {
  save_early_ledger("a 1 dt 6")
  Fs.write_file("out/run-0001.in", "a 1 dt 5")
  Fs.write_file("out/run-0001.inp", "a 1 dt 6")
  expect runs_of(`a {{1}} dt 6`) == "1 outdated" and runs_of(`a {{1}} dt 5`) == "1 exported"

  expect export_text(`a {{1}} dt 6`).is_empty()
  io.remove("out/run-0001.inp")
  expect runs_of(`a {{1}} dt 6`) == "1 outdated"
}

test "a hand edit still goes unnoticed if the run's results are beside it" {
  save_early_ledger("a 1")
  Fs.write_file("out/run-0001.in", "edited by hand")
  Fs.write_file(each("out/run-0001.log", "out/run-0001/energy"), "results")
  expect runs_of(`a {{1}}`) == "1 exported"
}

test "an early folder keeps its numbers, and takes the extension of its next export" {
  save_early_ledger("a 1")
  other = Archive.new("out", "melt.inp")
  expect runs_of(`a {{2, 1}}`) == "2 new, 1 missing"
  expect other.load() succeeds

  expect export_text(`a {{1}}`, Wanted { missing: false }).is_empty()
  expect other.load() fails error.Error { .. }
}

test "a folder with an input name takes a sweep of any extension, but no other name" {
  export_folders_and_run_them()
  expect Archive.new("out", each("s.txt", "INCAR"), each(none, "INCAR")).load().present
    == Set.of([1])
  expect Archive.new("out", "melt.in", "POSCAR").load() fails error.Error { .. }
}

test "a folder of plain files takes no input name, even if it's from before extensions were recorded" {
  if each(false, true) { save_early_ledger("a 1") } else { _ = export_text(`a {{1}}`) }
  expect out_as_incar().load() fails error.Error { .. }
}

type Sharer = Int where 0 <= it <= 2
type Turn { sharer: Sharer, dt: Bool, wanted: Wanted }
type Turns = List<Turn> where it.size <= 8

test "whoever shares a folder, an exported run has its file, and only the first extension is let in" (
  turns: Turns,
) {
  for Turn { sharer, dt, wanted } in turns {
    folder = Archive.new("out", ["melt.in", "melt.inp", "INCAR"][sharer])
    sweep = Sweep.parse(`a {{1, 2}}` + " dt {dt}")
    (census, before) = (Census.of(sweep, 1000), copy Fs.files)
    if sharer != turns[0].sharer {
      expect folder.load() fails error.Error { .. }
      expect export_sweep(folder, sweep, census, wanted) fails error.Error { .. }
      expect Fs.files == before
      continue
    }

    _ = export_sweep(folder, sweep, census, wanted)
    for run in Plan.of(sweep, census, folder.load()).runs {
      expect (run.status is :exported)
        == (file(folder.asked.file_name(run.number)) == sweep.render(run.steps, run.number))
    }
  }
}

test "of the sweeps that make a folder's first export together, only one extension gets it" {
  sweep = Sweep.parse(`a {{1}}`)
  written = simulate(only: [], () => tasks.map(["melt.in", "melt.inp", "INCAR"], name => {
    export_sweep(Archive.new("out", name), sweep, Census.of(sweep, 1000), Wanted {}).size catch _ {
      0
    }
  }))

  expect written.sum() == 1 and Fs.files.count((name, _) => name.starts_with("out/run-")) == 1
}
