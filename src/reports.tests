import system { FakeDisk, FakeLog }
import ./archive { Archive }
import ./census { Census }
import ./encoding
import ./export { export_sweep }
import ./export_helpers {
  export_and_stop, export_text, file, files_set_aside, jobs, listing_of, move_away,
  save_early_ledger, use_folders,
}
import ./order { Wanted }

with Fs, Disk, FileInfo, FileControl = FakeDisk.new(), Log = FakeLog.new()

test "the table has each run as it's shown after the export, and one that I've edited is kept" {
  _ = export_text(`T {{0.80, 0.70}} run {{"a, b", ""}}`)
  io.remove("out/run-0002.in")
  (changed, skipping) = (`T {{0.9, 0.80, 0.7}} run {{"a, b", ""}}`, Wanted { missing: false })
  expect export_text(changed, skipping) == [5, 6] and files_set_aside().is_empty()

  expected = """
    run.number,run.file,run.status,T,run
    1,run-0001.in,exported,0.80,"a, b"
    2,run-0002.in,missing,0.80,
    3,run-0003.in,outdated,0.7,"a, b"
    4,run-0004.in,outdated,0.7,
    5,run-0005.in,exported,0.9,"a, b"
    6,run-0006.in,exported,0.9,

    """
  expect file("runs.csv") == expected

  mine = expected.replace("\n", ",energy\n")
  io.save("out/runs.csv", mine)
  expect export_text(changed, skipping).is_empty() and file("runs.csv") == expected
  expect jobs() == "1-4 / 5-6 / "
  expect listing_of("replaced/") == ["replaced/runs.csv.1: {mine}"]
}

test "the table's lists are in the order of the text, and its lines end in LF whatever the sweep's do" {
  text = "@@tie a z\n" + `z {{"6"" pipe", x y}} m {{3}} a {{1, 2}} {{=z}} {{=#}}`
  sweep = Sweep.parse(text, encoding.Encoding { mark: "\u{feff}", line_break: "\r\n" })
  _ = export_sweep(
    Archive.new("out", "melt.in", "IN,CAR"),
    sweep,
    Census.of(sweep, 1000),
    Wanted {},
  )
  expect file("runs.csv") == """
    run.number,run.file,run.status,z,m,a
    1,"run-0001/IN,CAR",exported,"6"" pipe",3,1
    2,"run-0002/IN,CAR",exported,x y,3,2

    """
}

test "whatever had the table's name before the first export is kept" {
  name = each("runs.csv", "runs.csv/notes")
  Fs.write_file("out/{name}", "mine")
  _ = export_text("@@exclude 1 == 1")
  expect file("runs.csv") == "run.number,run.file,run.status\n" and files_set_aside() == ["mine"]
}

test "the editor's own table is never set aside, wherever an export stops" {
  _ = export_text(`a {{1}}`)
  _ = export_and_stop(`a {{1, 2}}`, each(:one_failure, :kill), each(0..40))
  _ = export_text(`a {{2}}`)
  expect file("runs.csv") == "run.number,run.file,run.status,a\n2,run-0002.in,exported,2\n"
  expect files_set_aside().is_empty()
}

test "each export that writes runs adds a line of jobs" {
  expect export_text("@@exclude 1 == 1").is_empty() and file("jobs.txt") is none
  _ = export_text(`a {{1..6}}`)
  _ = export_text(`a {{1..6}}`)
  for number in [1, 2, 3, 5] { io.remove("out/run-000{number}.in") }
  _ = export_text(`a {{7, 1..4}}`)
  expect file("jobs.txt") == "1-6\n1-3,7\n"

  io.save("out/jobs.txt", "1-6 submitted")
  _ = export_text(`a {{1..5}}`)
  expect file("jobs.txt") == "1-6 submitted\n5\n"
}

test "an earlier folder's jobs begin with its next export, even after a kill" {
  save_early_ledger("a 1")
  if each(false, true) {
    io.save(
      "out/ledger.json",
      io.read_text("out/ledger.json").replace(`"sha256"`, `"progress":"started","sha256"`),
    )
  }

  Fs.write_file("out/run-0001.in", "a 1")
  expect export_text(`a {{1, 2}}`) == [2] and jobs() == "2 / "
}

test "if the table or the jobs can't be saved, the export stops, and the next makes up for it" {
  _ = export_text(`a {{1}}`)
  Fs.denied = [each("out/runs.csv", "out/jobs.txt")]
  expect export_text(`a {{1..3}}`) fails io.Error { .. }
  Fs.denied = []
  expect jobs() == "1 / " and move_away().size == 3

  expect export_text(`a {{2}}`, Wanted { missing: false }).is_empty() and jobs() == "1 / 2-3 / "
  expect file("runs.csv") == "run.number,run.file,run.status,a\n2,run-0002.in,missing,2\n"
  expect files_set_aside().is_empty()
}

test "a stopped export's runs are jobs even if their folders have left" {
  use_folders()
  Fs.denied = ["out/jobs.txt"]
  last = each(2, 40)  // Many folders are synced in another way than a few.
  expect export_text("a \{\{1..{last}}}") fails io.Error { .. }
  Fs.denied = []
  io.remove_tree("out/run-0001")
  expect export_text(`a {{2}}`).is_empty() and jobs() == "1-{last} / "
}

test "a missing run isn't a job if a stopped export never wrote it, even once it's back" {
  _ = export_text(`a {{1}}` + "\n".repeat(5000))
  [(name, contents)] = move_away() else panic("there's one run")
  Fs.free_bytes = 4500  // There's room for the ledger, but not for a run.
  expect export_text(`a {{1}}` + "\n".repeat(5000)) fails io.Error { .. }

  Fs.free_bytes = 1_000_000
  io.save("out/{name}", contents)
  expect export_text(`a {{2}}`) == [2] and jobs() == "1 / 2 / "
}
