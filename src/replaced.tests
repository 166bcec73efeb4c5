import system { FakeDisk, FakeLog }
import ./export_helpers {
  Stop, export_folders_and_run_them, export_text, file, files_set_aside, jobs, kill_when,
  listing_of, runs_of, stop_at_each_change,
}
import ./order { Wanted }

with Fs, Disk, FileInfo, FileControl = FakeDisk.new(), Log = FakeLog.new()

test "an outdated file is replaced only on request, and every old version is kept" {
  _ = export_text(`T {{300}} a`)
  expect export_text(`T {{300}} b`).is_empty() and file("run-0001.in") == "T 300 a"

  expect export_text(`T {{300}} b`, Wanted { outdated: true }) == [1]
  expect export_text(`T {{300}} c`, Wanted { outdated: true }) == [1]
  expect export_text(`T {{300}} c`, Wanted { outdated: true }).is_empty()
  expect file("run-0001.in") == "T 300 c"
  expect file("replaced/run-0001.in.1") == "T 300 a" and file("replaced/run-0001.in.2") == "T 300 b"

  expect export_text(`T {{300}} d`, Wanted { outdated: true }) == [1]
  expect file("replaced/run-0001.in.3") == "T 300 c"
}

test "a missing input is written again beside its results" {
  export_folders_and_run_them()
  expect runs_of(`a {{1..3}} dt 5`) == "1 exported, 2 missing, 3 missing"
  expect export_text(`a {{1..3}} dt 5`) == [2, 3] and files_set_aside().is_empty()
  expect listing_of("run-") == [
    "run-0001/INCAR: a 1 dt 5",
    "run-0001/OUTCAR: result 1",
    "run-0002/INCAR: a 2 dt 5",
    "run-0002/OUTCAR: result 2",
    "run-0003/INCAR: a 3 dt 5",
  ]
  expect file("runs.csv")?.ends_with("\n3,run-0003/INCAR,exported,3\n") == true
  expect jobs() == "1-3 / 2-3 / "
}

test "a run's whole folder moves before it gets a different input, even if the old one has gone" {
  export_folders_and_run_them()
  _ = export_text(`a {{1..3}} dt 5`)
  io.remove("out/run-0002/INCAR")
  expect export_text(`a {{1..3}} dt 6`).is_empty() and files_set_aside().is_empty()

  expect export_text(`a {{1..3}} dt 6`, Wanted { outdated: true }) == [1, 2, 3]
  expect listing_of("run-") == [1, 2, 3].map(n => "run-000{n}/INCAR: a {n} dt 6")
  expect listing_of("replaced/") == [
    "replaced/run-0001.1/INCAR: a 1 dt 5",
    "replaced/run-0001.1/OUTCAR: result 1",
    "replaced/run-0002.1/OUTCAR: result 2",
    "replaced/run-0003.1/INCAR: a 3 dt 5",
  ]

  _ = export_text(`a {{1}} dt 7`, Wanted { outdated: true })
  expect file("replaced/run-0001.2/INCAR") == "a 1 dt 6"
}

test "a folder without its input isn't an exported run, and what's in it is kept" {
  kill_when([], `a {{1}}`, has_folders: true, () => Fs.is_folder("out/run-0001"))
  Fs.write_file("out/run-0001/OUTCAR", "of unknown origin")
  expect runs_of(`a {{1}}`) == "1 unfinished" and export_text(`a {{1}}`) == [1]
  expect listing_of("run-") == ["run-0001/INCAR: a 1"]
  expect listing_of("replaced/") == ["replaced/run-0001.1/OUTCAR: of unknown origin"]
}

test "wherever a replacement stops, the results are kept, and are never beside another input" {
  set_time_limit(120s)
  export_folders_and_run_them()
  (text, stop) = (`a {{1..4}} dt 6`, each(Stop.all))
  stop_at_each_change(text, stop, max_changes: 69)
  for number in [1, 2] {
    expect file("run-000{number}/OUTCAR") is none
      or file("run-000{number}/INCAR") != "a {number} dt 6"
  }

  _ = export_text(text, Wanted { outdated: true })
  expect listing_of("run-") == [1, 2, 3, 4].map(n => "run-000{n}/INCAR: a {n} dt 6")
  expect listing_of("replaced/") == [
    "replaced/run-0001.1/INCAR: a 1 dt 5",
    "replaced/run-0001.1/OUTCAR: result 1",
    "replaced/run-0002.1/OUTCAR: result 2",
  ]
  expect io.list_names("out/replaced") == ["run-0001.1", "run-0002.1"]
  expect jobs() == "1-3 / 1-4 / " or (stop is not :one_failure and jobs() == "1-3 / 1-4 / 1-4 / ")
}
