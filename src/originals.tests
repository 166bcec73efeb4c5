// These tests export sweeps that have @@copy lines.
import system { FakeDisk, FakeLog }
import ./archive { Archive, Wanted }
import ./census { Census }
import ./plan { Plan }
import ./sweep { Sweep }

with Fs, Disk, FileInfo, FileControl = disk_with_inputs(), Log = FakeLog.new()

const first_cell = `cell {{1, 2}}`

fn every_byte() -> List<u8> { List.filled_by(256, index => u8(index)) }

fn disk_with_inputs() -> FakeDisk {
  var disk = FakeDisk.new()
  disk.write_file("POSCAR", first_cell)
  disk.write_file("pots/POTCAR", every_byte())
  disk
}

fn out() -> Archive { Archive.new("out", "s.in", "INCAR") }

fn export_text(text: Str, wanted: Wanted = Wanted {}, archive: Archive = out()) -> List<Int> {
  sweep = Sweep.parse(text)
  archive.export(sweep, Census.of(sweep, 1000), wanted)
}

fn runs_of(text: Str) -> Text {
  sweep = Sweep.parse(text)
  runs = Plan.of(sweep, Census.of(sweep, 1000), out().load()).runs
  runs.map(run => "{run.number} {run.status.name}").join(", ")
}

// Returns why the export is refused, and checks that it changed nothing.
fn refusal_of(text: Str, archive: Archive = out()) -> Text {
  (before, had_folder) = (copy Fs.files, Fs.is_folder("out"))
  _ = export_text(text, Wanted { outdated: true }, archive) catch e {
    expect Fs.files == before and Fs.is_folder("out") == had_folder
    return "{e}"
  }

  panic("it wasn't refused")
}

test "an export is refused if a file can't be read, or its copy would have the input's name" {
  for name in ["old/INCAR", "secret"] { Fs.write_file(name, "") }
  Fs.denied = ["secret"]
  file_details.make_pipe("pipe", 0o600)
  if each(false, true) { _ = export_text(`a {{1, 2}} old`) }

  path = each("KPOINTS", "pots", "pots/", "..", "POSCAR/KPOINTS", "secret", "pipe", "old/INCAR")
  expect refusal_of(`a {{1, 2}}` + "\n@@copy POSCAR\n@@copy {path}").contains(path)
}

test "a file that isn't there leaves the runs as they were, but refuses even an export of none" {
  text = `a {{1, 2}}` + "\n@@copy KPOINTS"
  expect runs_of(text) == "1 new, 2 new"
  _ = export_text(`a {{1, 2}}` + "\n")
  expect runs_of(text) == "1 exported, 2 exported" and refusal_of(text).contains("KPOINTS")
}

test "plain files can't have copies, but a folder that remembers --as can" {
  (plain, text) = (Archive.new("out", "s.in"), `a {{1, 2}}` + "\n@@copy POSCAR")
  if each(false, true) { _ = export_text(`a {{1}}`, archive: plain) }
  expect refusal_of(text, plain).contains("--as")

  io.remove_tree("out")
  _ = export_text("@@exclude 1 == 1")
  Fs.write_file("INCAR", "")
  expect refusal_of("@@copy INCAR", plain).contains("the input's name")
  expect export_text(text, archive: plain) == [1, 2]
}
