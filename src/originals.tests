// These tests export sweeps that have @@copy lines.
import system { FakeDisk, FakeLog }
import ./archive { Archive }
import ./export_helpers {
  Stop, export_and_stop, export_as_incar, export_text, file, names_in, out_as_incar, runs_of,
  stop_at_each_change,
}
import ./order { Wanted }
import ./sweep { Sweep }

with Fs, Disk, FileInfo, FileControl = disk_with_inputs(), Log = FakeLog.new()

pub const first_cell = `cell {{1, 2}}`

pub fn every_byte() -> List<u8> { List.filled_by(256, index => u8(index)) }

pub fn disk_with_inputs() -> FakeDisk {
  var disk = FakeDisk.new()
  disk.write_file("POSCAR", first_cell)
  disk.write_file("pots/POTCAR", every_byte())
  disk
}

pub const both_lines = "\n@@copy POSCAR\n@@copy pots/POTCAR"

// Whether a folder has just these two files and POTCAR.
fn holds(folder: Str, input: Str, cell: Str) -> Bool {
  names_in(folder) == ["INCAR", "POSCAR", "POTCAR"]
    and file("{folder}/INCAR") == input
    and file("{folder}/POSCAR") == cell
    and Fs.files["out/{folder}/POTCAR"] == every_byte()
}

test "each run that's written gets the files as they are then, and the others get nothing" {
  expect export_as_incar(`a {{1, 2}}` + both_lines) == [1, 2] and file("jobs.txt") == "1-2\n"
  expect [1, 2].all(n => holds("run-000{n}", "a {n}\n", first_cell))

  io.save("POSCAR", "cell 9")
  text = `a {{1..3}}` + both_lines
  expect runs_of(text) == "1 exported, 2 exported, 3 new" and export_as_incar(text) == [3]
  expect holds("run-0003", "a 3\n", "cell 9")
  expect [1, 2].all(n => holds("run-000{n}", "a {n}\n", first_cell))
  expect runs_of(`a {{1..3}}` + "\n") == "1 exported, 2 exported, 3 exported"

  io.rename("out/run-0001", "elsewhere")
  expect export_as_incar(text) == [1] and holds("run-0001", "a 1\n", "cell 9")
  expect file("jobs.txt") == "1-2\n3\n1\n"

  expect export_as_incar(text + "\ndt 6", Wanted { outdated: true }) == [1, 2, 3]
  expect holds("replaced/run-0002.1", "a 2\n", first_cell)
  expect holds("run-0002", "a 2\ndt 6", "cell 9")
}

test "a path is from the sweep's folder, and may leave that" {
  Fs.write_file("study/my cell", "")
  archive = Archive.new("out", each("study/s.in", "/here/study/s.in"), "INCAR")
  lines = "\n@@copy ../POSCAR\n@@copy /here/pots/POTCAR\n@@copy my cell  "
  expect export_text(`a {{1}}` + lines, archive: archive) == [1]
  expect file("run-0001/my cell") == "" and file("run-0001/POSCAR") == first_cell
  expect Fs.files["out/run-0001/POTCAR"] == every_byte()
}

test "a file can be copied from a run that the same export replaces" {
  _ = export_as_incar(`a {{1, 2}}`)
  wave = "0123456789".repeat(30_000)
  io.save("out/run-0001/WAVECAR", wave)
  _ = export_as_incar(`a {{1, 2}} b` + "\n@@copy out/run-0001/WAVECAR", Wanted { outdated: true })
  expect ["run-0001", "run-0002", "replaced/run-0001.1"].all(run => file("{run}/WAVECAR") == wave)
}

test "a copy has its file's permissions, but its owner can write it" {
  (mode, expected) = each((0o755, 0o755), (0o400, 0o600), (0o444, 0o644))
  file_details.chmod("POSCAR", mode)
  _ = export_as_incar("@@copy POSCAR")
  expect file_details.metadata("out/run-0001/POSCAR", false).map(found => found.mode & 0o777)
    == expected
}

test "a file that's rewritten during an export isn't copied" {
  original = Original.open(Sweep.parse("@@copy POSCAR").copy_lines[0], "s.in")
  io.open_to_write("POSCAR").resize(4)
  folder = Folder.open_or_create("out")
  expect file_changes.save_many(
    (edit batch) => original.stage_copy(edit batch, folder)
  ) fails io.Error { reason: :changed, .. }
  expect folder.list_names().is_empty()
}

// Returns why the export is refused, and checks that it changed nothing.
pub fn refusal_of(text: Str, archive: Archive = out_as_incar()) -> Text {
  (before, had_folder) = (copy Fs.files, Fs.is_folder("out"))
  _ = export_text(text, Wanted { outdated: true }, archive) catch e {
    expect Fs.files == before and Fs.is_folder("out") == had_folder
    return "{e}"
  }

  panic("it wasn't refused")
}

test "an export is refused if a file can't be read, or its copy would have the input's name" {
  for name in ["old/INCAR", "secret"] { Fs.write_file(name, "") }
  Fs.denied = ["secret"]
  file_details.make_pipe("pipe", 0o600)
  if each(false, true) { _ = export_as_incar(`a {{1, 2}} old`) }

  path = each("KPOINTS", "pots", "pots/", "..", "POSCAR/KPOINTS", "secret", "pipe", "old/INCAR")
  expect refusal_of(`a {{1, 2}}` + "\n@@copy POSCAR\n@@copy {path}").contains(path)
}

test "a file that isn't there leaves the runs as they were, but refuses even an export of none" {
  text = `a {{1, 2}}` + "\n@@copy KPOINTS"
  expect runs_of(text) == "1 new, 2 new"
  _ = export_as_incar(`a {{1, 2}}` + "\n")
  expect runs_of(text) == "1 exported, 2 exported" and refusal_of(text).contains("KPOINTS")
}

test "plain files can't have copies, but a folder that remembers --as can" {
  (plain, text) = (Archive.new("out", "s.in"), `a {{1, 2}}` + "\n@@copy POSCAR")
  if each(false, true) { _ = export_text(`a {{1}}`, archive: plain) }
  expect refusal_of(text, plain).contains("--as")

  io.remove_tree("out")
  _ = export_as_incar("@@exclude 1 == 1")
  Fs.write_file("INCAR", "")
  expect refusal_of("@@copy INCAR", plain).contains("the input's name")
  expect export_text(text, archive: plain) == [1, 2]
}

// Whether each copy that's there is whole, and no input is there without both.
fn is_sound(number: Int) -> Bool {
  folder = "run-{number.zero_pad(4)}"
  (cell, pot) = (file("{folder}/POSCAR"), Fs.files.get("out/{folder}/POTCAR"))
  (cell is none or cell == first_cell)
    and (pot is none or pot == every_byte())
    and (file("{folder}/INCAR") is none or (cell is not none and pot is not none))
}

test "wherever an export stops, no input lacks its copies, and the next one's are fresh" {
  set_time_limit(120s)
  _ = export_as_incar(`a {{1}} old` + both_lines)
  _ = export_as_incar(`a {{2}}` + both_lines)
  io.remove_tree("out/run-0002")

  // This has an outdated run, a missing one and a new one.
  text = `a {{1..3}}` + both_lines
  stop_at_each_change(text, each(Stop.all), 99, out_as_incar())
  expect [1, 2, 3].all(number => is_sound(number))

  cell = each(first_cell, "cell 9")
  io.save("POSCAR", cell)
  written = export_as_incar(text, Wanted { outdated: true })
  for n in 1..=3 {
    expect file("run-000{n}/INCAR") == "a {n}\n"
      and Fs.files["out/run-000{n}/POTCAR"] == every_byte()
    expect file("run-000{n}/POSCAR") == if written.has(n) { cell } else { first_cell }
  }

  expect cell != first_cell or io.list_names("out/replaced") == ["run-0001.1"]
}

test "a power cut can't take back a copy that a killed export left for the next" {
  set_time_limit(120s)
  text = `a {{1}}` + both_lines
  for changes in 0..50 {
    io.remove_tree("out")
    _ = export_and_stop(text, :kill, changes, out_as_incar())
    if file("run-0001/POTCAR") is not none { break }
  }

  expect file("run-0001/POTCAR") is not none and file("run-0001/INCAR") is none
  _ = export_and_stop(text, :power_cut, each(0..30), out_as_incar())
  Disk.restart(each(0..12))
  expect is_sound(1)
}

test "after a large export has stopped, the next gives every run its three files" {
  set_time_limit(120s)
  text = `a {{1..1000}}` + both_lines
  expect export_and_stop(text, each(:one_failure, :kill), 3000, out_as_incar())
  numbers = List.filled_by(1000, index => index + 1)
  rest = numbers.filter(number => file("run-{number.zero_pad(4)}/INCAR") is none)
  expect 0 < rest.size < 1000 and numbers.all(number => is_sound(number))

  expect export_as_incar(text) == rest and file("jobs.txt") == "1-1000\n"
  expect numbers.all(n => file("run-{n.zero_pad(4)}/INCAR") == "a {n}\n" and is_sound(n))
  expect not Fs.is_folder("out/replaced")
}
