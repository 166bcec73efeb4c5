// These tests export sweeps that have @@copy lines.
import system { FakeDisk, FakeLog }
import ./archive { Archive, Wanted }
import ./census { Census }
import ./plan { Plan }
import ./sweep { Sweep }

with Fs, Disk, FileInfo, FileControl = disk_with_inputs(), Log = FakeLog.new()

const first_cell = `cell {{1, 2}}`

fn every_byte() -> List<u8> { List.filled_by(256, index => u8(index)) }

fn disk_with_inputs() -> FakeDisk {
  var disk = FakeDisk.new()
  disk.write_file("POSCAR", first_cell)
  disk.write_file("pots/POTCAR", every_byte())
  disk
}

fn out() -> Archive { Archive.new("out", "s.in", "INCAR") }

fn export_text(text: Str, wanted: Wanted = Wanted {}, archive: Archive = out()) -> List<Int> {
  sweep = Sweep.parse(text)
  archive.export(sweep, Census.of(sweep, 1000), wanted)
}

fn runs_of(text: Str) -> Text {
  sweep = Sweep.parse(text)
  runs = Plan.of(sweep, Census.of(sweep, 1000), out().load()).runs
  runs.map(run => "{run.number} {run.status.name}").join(", ")
}

fn file(name: Str) -> Text? { Fs.files.get("out/{name}")?.utf8_lossy() }

const both_lines = "\n@@copy POSCAR\n@@copy pots/POTCAR"

// Whether a folder has just these two files and POTCAR.
fn holds(folder: Str, input: Str, cell: Str) -> Bool {
  names = io.Folder.open_to_read("out").list_names(folder)
  names == ["INCAR", "POSCAR", "POTCAR"]
    and file("{folder}/INCAR") == input
    and file("{folder}/POSCAR") == cell
    and Fs.files["out/{folder}/POTCAR"] == every_byte()
}

test "each run that's written gets the files as they are then, and the others get nothing" {
  expect export_text(`a {{1, 2}}` + both_lines) == [1, 2] and file("jobs.txt") == "1-2\n"
  expect [1, 2].all(n => holds("run-000{n}", "a {n}\n", first_cell))

  io.save("POSCAR", "cell 9")
  text = `a {{1..3}}` + both_lines
  expect runs_of(text) == "1 exported, 2 exported, 3 new" and export_text(text) == [3]
  expect holds("run-0003", "a 3\n", "cell 9")
  expect [1, 2].all(n => holds("run-000{n}", "a {n}\n", first_cell))
  expect runs_of(`a {{1..3}}` + "\n") == "1 exported, 2 exported, 3 exported"

  io.rename("out/run-0001", "elsewhere")
  expect export_text(text) == [1] and holds("run-0001", "a 1\n", "cell 9")
  expect file("jobs.txt") == "1-2\n3\n1\n"

  expect export_text(text + "\ndt 6", Wanted { outdated: true }) == [1, 2, 3]
  expect holds("replaced/run-0002.1", "a 2\n", first_cell)
  expect holds("run-0002", "a 2\ndt 6", "cell 9")
}

test "a path is from the sweep's folder, and may leave that" {
  Fs.write_file("study/my cell", "")
  archive = Archive.new("out", each("study/s.in", "/here/study/s.in"), "INCAR")
  lines = "\n@@copy ../POSCAR\n@@copy /here/pots/POTCAR\n@@copy my cell  "
  expect export_text(`a {{1}}` + lines, archive: archive) == [1]
  expect file("run-0001/my cell") == "" and file("run-0001/POSCAR") == first_cell
  expect Fs.files["out/run-0001/POTCAR"] == every_byte()
}

test "a file can be copied from a run that the same export replaces" {
  _ = export_text(`a {{1, 2}}`)
  wave = "0123456789".repeat(30_000)
  io.save("out/run-0001/WAVECAR", wave)
  _ = export_text(`a {{1, 2}} b` + "\n@@copy out/run-0001/WAVECAR", Wanted { outdated: true })
  expect ["run-0001", "run-0002", "replaced/run-0001.1"].all(run => file("{run}/WAVECAR") == wave)
}

test "a copy has its file's permissions, but its owner can write it" {
  (mode, expected) = each((0o755, 0o755), (0o400, 0o600), (0o444, 0o644))
  file_details.chmod("POSCAR", mode)
  _ = export_text("@@copy POSCAR")
  expect file_details.metadata("out/run-0001/POSCAR", false).map(found => found.mode & 0o777)
    == expected
}

test "a file that's rewritten during an export isn't copied" {
  source = Original.open(Sweep.parse("@@copy POSCAR").copies[0], "s.in")
  io.open_to_write("POSCAR").resize(4)
  folder = Folder.open_or_create("out")
  expect file_changes.save_many(
    (edit batch) => source.stage_copy(edit batch, folder)
  ) fails io.Error { reason: :changed, .. }
  expect folder.list_names().is_empty()
}

// Returns why the export is refused, and checks that it changed nothing.
fn refusal_of(text: Str, archive: Archive = out()) -> Text {
  (before, had_folder) = (copy Fs.files, Fs.is_folder("out"))
  _ = export_text(text, Wanted { outdated: true }, archive) catch e {
    expect Fs.files == before and Fs.is_folder("out") == had_folder
    return "{e}"
  }

  panic("it wasn't refused")
}

test "an export is refused if a file can't be read, or its copy would have the input's name" {
  for name in ["old/INCAR", "secret"] { Fs.write_file(name, "") }
  Fs.denied = ["secret"]
  file_details.make_pipe("pipe", 0o600)
  if each(false, true) { _ = export_text(`a {{1, 2}} old`) }

  path = each("KPOINTS", "pots", "pots/", "..", "POSCAR/KPOINTS", "secret", "pipe", "old/INCAR")
  expect refusal_of(`a {{1, 2}}` + "\n@@copy POSCAR\n@@copy {path}").contains(path)
}

test "a file that isn't there leaves the runs as they were, but refuses even an export of none" {
  text = `a {{1, 2}}` + "\n@@copy KPOINTS"
  expect runs_of(text) == "1 new, 2 new"
  _ = export_text(`a {{1, 2}}` + "\n")
  expect runs_of(text) == "1 exported, 2 exported" and refusal_of(text).contains("KPOINTS")
}

test "plain files can't have copies, but a folder that remembers --as can" {
  (plain, text) = (Archive.new("out", "s.in"), `a {{1, 2}}` + "\n@@copy POSCAR")
  if each(false, true) { _ = export_text(`a {{1}}`, archive: plain) }
  expect refusal_of(text, plain).contains("--as")

  io.remove_tree("out")
  _ = export_text("@@exclude 1 == 1")
  Fs.write_file("INCAR", "")
  expect refusal_of("@@copy INCAR", plain).contains("the input's name")
  expect export_text(text, archive: plain) == [1, 2]
}
