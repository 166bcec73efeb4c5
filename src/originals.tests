// These tests export sweeps that have @@copy lines.
import system { FakeDisk, FakeLog }
import ./archive { Archive, Wanted }
import ./exporting {
  Stop, export_and_stop, export_as_incar, export_text, file, files_in, listing_of, names_in,
  out_as_incar, runs_of, stop_at_each_change,
}
import ./model { ModelRunFolder }
import ./sweep { Sweep }

with Fs, Disk, FileInfo, FileControl = disk_with_inputs(), Log = FakeLog.new()

const first_cell = `cell {{1, 2}}`

fn every_byte() -> List<u8> { List.filled_by(256, index => u8(index)) }

fn disk_with_inputs() -> FakeDisk {
  var disk = FakeDisk.new()
  disk.write_file("POSCAR", first_cell)
  disk.write_file("pots/POTCAR", every_byte())
  disk
}

const both_lines = "\n@@copy POSCAR\n@@copy pots/POTCAR"

// Whether a folder has just these two files and POTCAR.
fn holds(folder: Str, input: Str, cell: Str) -> Bool {
  names_in(folder) == ["INCAR", "POSCAR", "POTCAR"]
    and file("{folder}/INCAR") == input
    and file("{folder}/POSCAR") == cell
    and Fs.files["out/{folder}/POTCAR"] == every_byte()
}

test "each run that's written gets the files as they are then, and the others get nothing" {
  expect export_as_incar(`a {{1, 2}}` + both_lines) == [1, 2] and file("jobs.txt") == "1-2\n"
  expect [1, 2].all(n => holds("run-000{n}", "a {n}\n", first_cell))

  io.save("POSCAR", "cell 9")
  text = `a {{1..3}}` + both_lines
  expect runs_of(text) == "1 exported, 2 exported, 3 new" and export_as_incar(text) == [3]
  expect holds("run-0003", "a 3\n", "cell 9")
  expect [1, 2].all(n => holds("run-000{n}", "a {n}\n", first_cell))
  expect runs_of(`a {{1..3}}` + "\n") == "1 exported, 2 exported, 3 exported"

  io.rename("out/run-0001", "elsewhere")
  expect export_as_incar(text) == [1] and holds("run-0001", "a 1\n", "cell 9")
  expect file("jobs.txt") == "1-2\n3\n1\n"

  expect export_as_incar(text + "\ndt 6", Wanted { outdated: true }) == [1, 2, 3]
  expect holds("replaced/run-0002.1", "a 2\n", first_cell)
  expect holds("run-0002", "a 2\ndt 6", "cell 9")
}

test "a path is from the sweep's folder, and may leave that" {
  Fs.write_file("study/my cell", "")
  archive = Archive.new("out", each("study/s.in", "/here/study/s.in"), "INCAR")
  lines = "\n@@copy ../POSCAR\n@@copy /here/pots/POTCAR\n@@copy my cell  "
  expect export_text(`a {{1}}` + lines, archive: archive) == [1]
  expect file("run-0001/my cell") == "" and file("run-0001/POSCAR") == first_cell
  expect Fs.files["out/run-0001/POTCAR"] == every_byte()
}

test "a file can be copied from a run that the same export replaces" {
  _ = export_as_incar(`a {{1, 2}}`)
  wave = "0123456789".repeat(30_000)
  io.save("out/run-0001/WAVECAR", wave)
  _ = export_as_incar(`a {{1, 2}} b` + "\n@@copy out/run-0001/WAVECAR", Wanted { outdated: true })
  expect ["run-0001", "run-0002", "replaced/run-0001.1"].all(run => file("{run}/WAVECAR") == wave)
}

test "a copy has its file's permissions, but its owner can write it" {
  (mode, expected) = each((0o755, 0o755), (0o400, 0o600), (0o444, 0o644))
  file_details.chmod("POSCAR", mode)
  _ = export_as_incar("@@copy POSCAR")
  expect file_details.metadata("out/run-0001/POSCAR", false).map(found => found.mode & 0o777)
    == expected
}

test "a file that's rewritten during an export isn't copied" {
  original = Original.open(Sweep.parse("@@copy POSCAR").copy_lines[0], "s.in")
  io.open_to_write("POSCAR").resize(4)
  folder = Folder.open_or_create("out")
  expect file_changes.save_many(
    (edit batch) => original.stage_copy(edit batch, folder)
  ) fails io.Error { reason: :changed, .. }
  expect folder.list_names().is_empty()
}

// Returns why the export is refused, and checks that it changed nothing.
fn refusal_of(text: Str, archive: Archive = out_as_incar()) -> Text {
  (before, had_folder) = (copy Fs.files, Fs.is_folder("out"))
  _ = export_text(text, Wanted { outdated: true }, archive) catch e {
    expect Fs.files == before and Fs.is_folder("out") == had_folder
    return "{e}"
  }

  panic("it wasn't refused")
}

test "an export is refused if a file can't be read, or its copy would have the input's name" {
  for name in ["old/INCAR", "secret"] { Fs.write_file(name, "") }
  Fs.denied = ["secret"]
  file_details.make_pipe("pipe", 0o600)
  if each(false, true) { _ = export_as_incar(`a {{1, 2}} old`) }

  path = each("KPOINTS", "pots", "pots/", "..", "POSCAR/KPOINTS", "secret", "pipe", "old/INCAR")
  expect refusal_of(`a {{1, 2}}` + "\n@@copy POSCAR\n@@copy {path}").contains(path)
}

test "a file that isn't there leaves the runs as they were, but refuses even an export of none" {
  text = `a {{1, 2}}` + "\n@@copy KPOINTS"
  expect runs_of(text) == "1 new, 2 new"
  _ = export_as_incar(`a {{1, 2}}` + "\n")
  expect runs_of(text) == "1 exported, 2 exported" and refusal_of(text).contains("KPOINTS")
}

test "plain files can't have copies, but a folder that remembers --as can" {
  (plain, text) = (Archive.new("out", "s.in"), `a {{1, 2}}` + "\n@@copy POSCAR")
  if each(false, true) { _ = export_text(`a {{1}}`, archive: plain) }
  expect refusal_of(text, plain).contains("--as")

  io.remove_tree("out")
  _ = export_as_incar("@@exclude 1 == 1")
  Fs.write_file("INCAR", "")
  expect refusal_of("@@copy INCAR", plain).contains("the input's name")
  expect export_text(text, archive: plain) == [1, 2]
}

const with_wave = `a {{1}}` + both_lines + "\n@@copy WAVECAR"

// Run 1 then has its copies, but no input.
fn export_and_delete_the_input() {
  io.save("WAVECAR", "guess")
  _ = export_as_incar(with_wave)
  io.remove("out/run-0001/INCAR")
}

test "a missing run keeps its results and the files that they came from, and gets those it lacks" {
  export_and_delete_the_input()
  io.save("out/run-0001/WAVECAR", "converged")
  io.save("out/run-0001/OUTCAR", "result")
  io.remove("out/run-0001/POTCAR")
  io.save("POSCAR", "cell 9")

  expect export_as_incar(with_wave) == [1] and not Fs.is_folder("out/replaced")
  expect ["INCAR", "POSCAR", "WAVECAR", "OUTCAR"].map(name => file("run-0001/{name}"))
    == ["a 1\n", first_cell, "converged", "result"]
  expect Fs.files["out/run-0001/POTCAR"] == every_byte()
}

test "a missing run without results gets fresh copies, and different ones move with its folder" {
  export_and_delete_the_input()
  wave = each("guess", "better guess")
  io.save("WAVECAR", wave)
  expect export_as_incar(with_wave, Wanted { missing: false }).is_empty()
  expect file("run-0001/WAVECAR") == "guess"

  expect export_as_incar(with_wave) == [1] and file("run-0001/WAVECAR") == wave
  expect file("replaced/run-0001.1/WAVECAR") == if wave == "guess" { none } else { "guess" }
}

test "a folder or a link doesn't pass for a missing run's copy" {
  export_and_delete_the_input()
  io.remove("out/run-0001/POSCAR")
  if each(false, true) {
    io.make_folders("out/run-0001/POSCAR")
  } else {
    file_details.make_symlink("nowhere", "out/run-0001/POSCAR")
  }

  expect refusal_of(with_wave).contains("run-0001/POSCAR")
}

// Whether each copy that's there is whole, and no input is there without both.
fn is_sound(number: Int) -> Bool {
  folder = "run-{number.zero_pad(4)}"
  (cell, pot) = (file("{folder}/POSCAR"), Fs.files.get("out/{folder}/POTCAR"))
  (cell is none or cell == first_cell)
    and (pot is none or pot == every_byte())
    and (file("{folder}/INCAR") is none or (cell is not none and pot is not none))
}

test "wherever an export stops, no input lacks its copies, and the next one's are fresh" {
  set_time_limit(120s)
  _ = export_as_incar(`a {{1}} old` + both_lines)
  _ = export_as_incar(`a {{2}}` + both_lines)
  io.remove_tree("out/run-0002")

  // This has an outdated run, a missing one and a new one.
  text = `a {{1..3}}` + both_lines
  stop_at_each_change(text, each(Stop.all), 99, out_as_incar())
  expect [1, 2, 3].all(number => is_sound(number))

  cell = each(first_cell, "cell 9")
  io.save("POSCAR", cell)
  written = export_as_incar(text, Wanted { outdated: true })
  for n in 1..=3 {
    expect file("run-000{n}/INCAR") == "a {n}\n"
      and Fs.files["out/run-000{n}/POTCAR"] == every_byte()
    expect file("run-000{n}/POSCAR") == if written.has(n) { cell } else { first_cell }
  }

  expect cell != first_cell or io.list_names("out/replaced") == ["run-0001.1"]
}

test "a power cut can't take back a copy that a killed export left for the next" {
  set_time_limit(120s)
  text = `a {{1}}` + both_lines
  for changes in 0..50 {
    io.remove_tree("out")
    _ = export_and_stop(text, :kill, changes, out_as_incar())
    if file("run-0001/POTCAR") is not none { break }
  }

  expect file("run-0001/POTCAR") is not none and file("run-0001/INCAR") is none
  _ = export_and_stop(text, :power_cut, each(0..30), out_as_incar())
  Disk.restart(each(0..12))
  expect is_sound(1)
}

test "after a large export has stopped, the next gives every run its three files" {
  set_time_limit(120s)
  text = `a {{1..1000}}` + both_lines
  expect export_and_stop(text, each(:one_failure, :kill), 3000, out_as_incar())
  numbers = List.filled_by(1000, index => index + 1)
  rest = numbers.filter(number => file("run-{number.zero_pad(4)}/INCAR") is none)
  expect 0 < rest.size < 1000 and numbers.all(number => is_sound(number))

  expect export_as_incar(text) == rest and file("jobs.txt") == "1-1000\n"
  expect numbers.all(n => file("run-{n.zero_pad(4)}/INCAR") == "a {n}\n" and is_sound(n))
  expect not Fs.is_folder("out/replaced")
}

table Input | file: Str {
  cell      | "POSCAR"
  wave      | "WAVECAR"
}

type Chore =
  | rewrite(Input)
  | switch_line(Input)
  | change_dt
  | run_job
  | delete_input
  | delete(Input)

type Chores = List<Chore> where it.size <= 4
type Days = List<Chores> where 4 <= it.size <= 12

test "through any history of copies and jobs, a run's folder agrees with a model" (days: Days) {
  var expected = ModelRunFolder {}, dt = 1, named = Set.of([Input.cell, Input.wave])
  io.save("WAVECAR", "guess")
  for day, chores in days {
    copies = Map.of(named.keys(), input => ("{input.file}", io.read_text("./{input.file}")))
    written = export_as_incar(
      "dt {dt}\n" + copies.keys().map(name => "@@copy {name}").join("\n"),
      Wanted { outdated: true },
    )
    expect (written == [1]) == expected.export("dt {dt}\n", copies)
    expect files_in("run-0001") == expected.files
    expect not Fs.is_folder("out/replaced/run-0001.{expected.replaced.size + 1}")
    for index, files in expected.replaced {
      expect files_in("replaced/run-0001.{index + 1}") == files
    }

    for chore in chores {
      match chore {
        :rewrite(input) => io.save("./{input.file}", "version {day}")
        :switch_line(input) => if not named.swap_remove(input) { named.add(input) }
        :change_dt => dt += 1
        :run_job => for name in ["OUTCAR", "WAVECAR"] {
          io.save("out/run-0001/{name}", "result {day}")
        }
        :delete_input => io.remove("out/run-0001/INCAR")
        :delete(input) => io.remove("out/run-0001/{input.file}")
      }
    }

    expected.files = files_in("run-0001")
  }
}

// There's room on the disk for this sweep's ledger and its copies, but not for an input.
fn long_sweep(copied: [Str]) -> Text {
  `a {{1, 2}}` + "\n{"#".repeat(5000)}\n" + copied.map(name => "@@copy {name}\n").join("")
}

fn export_without_room(text: Str) {
  Fs.free_bytes = 4096
  expect export_as_incar(text) fails io.Error { .. }
  Fs.free_bytes = 1_000_000
}

fn export_with_old_cell() {
  io.save("POSCAR", "old")
  io.save("WAVECAR", "guess")
  _ = export_as_incar(long_sweep(["POSCAR", "WAVECAR"]))
}

test "what a stopped export left isn't results, even once its line has been taken out" {
  export_with_old_cell()
  for run in ["run-0001", "run-0002"] { io.rename("out/{run}", "./{run}") }
  export_without_room(long_sweep(["POSCAR", "WAVECAR"]))
  expect names_in("run-0002") == ["POSCAR", "WAVECAR"]

  io.save("POSCAR", "new")
  expect export_as_incar(long_sweep(["POSCAR"])) == [1, 2]
  for run in ["run-0001", "run-0002"] {
    expect names_in(run) == ["INCAR", "POSCAR"] and file("{run}/POSCAR") == "new"
  }
}

test "a ledger that's already in use still tells an old copy from a file of mine" {
  copied = `"copies":{"runs":{"POSCAR":{"` + digests.sha256_of_text("cell") + `":[1]}}}`
  run = `{"number":1,"values":[{"a":"1"}],"sha256":"` + digests.sha256_of_text("a 1\n") + `"}`
  Fs.write_file("out/ledger.json", `{"input_name":"INCAR",` + copied + `,"runs":[` + run + `]}`)
  (cell, place) = each(("cell", "replaced/run-0001.1"), ("mine", "run-0001"))
  Fs.write_file("out/run-0001/POSCAR", cell)

  text = `a {{1}}` + "\n"
  expect runs_of(text) == "1 missing" and export_text(text) == [1]
  expect (listing_of("run-") + listing_of("replaced/"))
    == ["run-0001/INCAR: a 1\n", "{place}/POSCAR: {cell}"]
}

test "a file is only an old copy in the runs that were given it" {
  io.save("WAVECAR", "w")
  _ = export_as_incar(`a {{1}}` + "\n@@copy WAVECAR\n")
  text = `a {{1, 2}}` + "\n"
  _ = export_as_incar(text)
  io.save("out/run-0002/WAVECAR", "w")
  for number in [1, 2] { io.remove("out/run-000{number}/INCAR") }

  expect export_as_incar(text) == [1, 2]
  expect names_in("run-0001") == ["INCAR"] and names_in("run-0002") == ["INCAR", "WAVECAR"]
  expect listing_of("replaced/") == ["replaced/run-0001.1/WAVECAR: w"]
}

test "a result under a copy's name stays where it is, even through a stopped export" {
  export_with_old_cell()
  for run in ["run-0001", "run-0002"] {
    io.remove("out/{run}/INCAR")
    io.save("out/{run}/WAVECAR", "result")
  }

  text = long_sweep([each("POSCAR", "WAVECAR")])
  export_without_room(text)
  io.save("POSCAR", "new")
  expect export_as_incar(text) == [1, 2] and not Fs.is_folder("out/replaced")
  for run in ["run-0001", "run-0002"] {
    expect names_in(run) == ["INCAR", "POSCAR", "WAVECAR"]
    expect file("{run}/POSCAR") == "old" and file("{run}/WAVECAR") == "result"
  }
}

type Changes = Int where 0 <= it <= 40
type Departure = folder_moved | input_deleted | job_run_and_input_deleted

// Each `lines` says which of the inputs an export's sweep copies.
type Attempt { lines: [Bool; 2], is_rewritten: Bool, stop: Stop, changes: Changes }
type Attempts = List<Attempt> where 1 <= it.size <= 3
type Round { departure: Departure, stopped: Attempts, lines: [Bool; 2] }
type Rounds = List<Round> where 2 <= it.size <= 5

fn copied_by(lines: [Bool; 2]) -> List<Text> {
  Input.all.filter(input => lines[Int(input)]).map(input => "{input.file}")
}

fn text_with(lines: [Bool; 2]) -> Text {
  "dt 1\n" + copied_by(lines).map(name => "@@copy {name}\n").join("")
}

// The test knows that there are results because it ran the job, and not from any file's name.
test "whatever stopped before, a run without results gets the present copies and no others" (
  rounds: Rounds,
) {
  set_time_limit(120s)
  io.save("WAVECAR", "guess")
  _ = export_as_incar(text_with([true, true]))
  var results = Map<Text, Text>()
  for round, Round { departure, stopped, lines } in rounds {
    io.remove("out/run-0001/INCAR")
    if departure is :folder_moved {
      io.rename("out/run-0001", "./moved-{round}")
      results.clear()
    } else if departure is :job_run_and_input_deleted {
      for name in ["OUTCAR", "WAVECAR"] { io.save("out/run-0001/{name}", "result {round}") }
      results = files_in("run-0001")
      results.retain((name, _) => not name.starts_with("."))
    }

    for at, attempt in stopped {
      if attempt.is_rewritten { io.save("POSCAR", "cell {round}.{at}") }
      _ = export_and_stop(text_with(attempt.lines), attempt.stop, attempt.changes, out_as_incar())
      if attempt.stop is :power_cut { Disk.restart(attempt.changes % 4) }
      io.remove("out/run-0001/INCAR")
    }

    expect export_as_incar(text_with(lines)) == [1]
    var expected = Map.of(copied_by(lines), name => (name, io.read_text("./{name}")))
    expected["INCAR"] = "dt 1\n"
    found = files_in("run-0001")
    if results.is_empty() { expect found == expected }
    expect results.all((name, contents) => found.get(name) == contents)
  }
}
