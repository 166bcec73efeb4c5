// These tests write runs again whose folders still have results, or copies, or both.
import file_details
import system { FakeLog }
import ./export_helpers {
  Stop, export_and_stop, export_as_incar, export_text, file, files_in, listing_of, names_in,
  out_as_incar, runs_of,
}
import ./model { ModelRunFolder }
import ./order { Wanted }
import ./originals { both_lines, disk_with_inputs, every_byte, first_cell, refusal_of }

with Fs, Disk, FileInfo, FileControl = disk_with_inputs(), Log = FakeLog.new()

const with_wave = `a {{1}}` + both_lines + "\n@@copy WAVECAR"

// Run 1 then has its copies, but no input.
fn export_and_delete_the_input() {
  io.save("WAVECAR", "guess")
  _ = export_as_incar(with_wave)
  io.remove("out/run-0001/INCAR")
}

test "a missing run keeps its results and the files that they came from, and gets those it lacks" {
  export_and_delete_the_input()
  io.save("out/run-0001/WAVECAR", "converged")
  io.save("out/run-0001/OUTCAR", "result")
  io.remove("out/run-0001/POTCAR")
  io.save("POSCAR", "cell 9")

  expect export_as_incar(with_wave) == [1] and not Fs.is_folder("out/replaced")
  expect ["INCAR", "POSCAR", "WAVECAR", "OUTCAR"].map(name => file("run-0001/{name}"))
    == ["a 1\n", first_cell, "converged", "result"]
  expect Fs.files["out/run-0001/POTCAR"] == every_byte()
}

test "a missing run without results gets fresh copies, and different ones move with its folder" {
  export_and_delete_the_input()
  wave = each("guess", "better guess")
  io.save("WAVECAR", wave)
  expect export_as_incar(with_wave, Wanted { missing: false }).is_empty()
  expect file("run-0001/WAVECAR") == "guess"

  expect export_as_incar(with_wave) == [1] and file("run-0001/WAVECAR") == wave
  expect file("replaced/run-0001.1/WAVECAR") == if wave == "guess" { none } else { "guess" }
}

test "a folder or a link doesn't pass for a missing run's copy" {
  export_and_delete_the_input()
  io.remove("out/run-0001/POSCAR")
  if each(false, true) {
    io.make_folders("out/run-0001/POSCAR")
  } else {
    file_details.make_symlink("nowhere", "out/run-0001/POSCAR")
  }

  expect refusal_of(with_wave).contains("run-0001/POSCAR")
}

test "a ledger that's already in use still tells an old copy from a file of mine" {
  copied = `"copies":{"runs":{"POSCAR":{"` + digests.sha256_of_text("cell") + `":[1]}}}`
  run = `{"number":1,"values":[{"a":"1"}],"sha256":"` + digests.sha256_of_text("a 1\n") + `"}`
  Fs.write_file("out/ledger.json", `{"input_name":"INCAR",` + copied + `,"runs":[` + run + `]}`)
  (cell, place) = each(("cell", "replaced/run-0001.1"), ("mine", "run-0001"))
  Fs.write_file("out/run-0001/POSCAR", cell)

  text = `a {{1}}` + "\n"
  expect runs_of(text) == "1 missing" and export_text(text) == [1]
  expect (listing_of("run-") + listing_of("replaced/"))
    == ["run-0001/INCAR: a 1\n", "{place}/POSCAR: {cell}"]
}

test "a file is only an old copy in the runs that were given it" {
  io.save("WAVECAR", "w")
  _ = export_as_incar(`a {{1}}` + "\n@@copy WAVECAR\n")
  text = `a {{1, 2}}` + "\n"
  _ = export_as_incar(text)
  io.save("out/run-0002/WAVECAR", "w")
  for number in [1, 2] { io.remove("out/run-000{number}/INCAR") }

  expect export_as_incar(text) == [1, 2]
  expect names_in("run-0001") == ["INCAR"] and names_in("run-0002") == ["INCAR", "WAVECAR"]
  expect listing_of("replaced/") == ["replaced/run-0001.1/WAVECAR: w"]
}

// There's room on the disk for this sweep's ledger and its copies, but not for an input.
fn long_sweep(copied: [Str]) -> Text {
  `a {{1, 2}}` + "\n{"#".repeat(5000)}\n" + copied.map(name => "@@copy {name}\n").join("")
}

fn export_without_room(text: Str) {
  Fs.free_bytes = 4096
  expect export_as_incar(text) fails io.Error { .. }
  Fs.free_bytes = 1_000_000
}

fn export_with_old_cell() {
  io.save("POSCAR", "old")
  io.save("WAVECAR", "guess")
  _ = export_as_incar(long_sweep(["POSCAR", "WAVECAR"]))
}

test "what a stopped export left isn't results, even once its line has been taken out" {
  export_with_old_cell()
  for run in ["run-0001", "run-0002"] { io.rename("out/{run}", "./{run}") }
  export_without_room(long_sweep(["POSCAR", "WAVECAR"]))
  expect names_in("run-0002") == ["POSCAR", "WAVECAR"]

  io.save("POSCAR", "new")
  expect export_as_incar(long_sweep(["POSCAR"])) == [1, 2]
  for run in ["run-0001", "run-0002"] {
    expect names_in(run) == ["INCAR", "POSCAR"] and file("{run}/POSCAR") == "new"
  }
}

test "a result under a copy's name stays where it is, even through a stopped export" {
  export_with_old_cell()
  for run in ["run-0001", "run-0002"] {
    io.remove("out/{run}/INCAR")
    io.save("out/{run}/WAVECAR", "result")
  }

  text = long_sweep([each("POSCAR", "WAVECAR")])
  export_without_room(text)
  io.save("POSCAR", "new")
  expect export_as_incar(text) == [1, 2] and not Fs.is_folder("out/replaced")
  for run in ["run-0001", "run-0002"] {
    expect names_in(run) == ["INCAR", "POSCAR", "WAVECAR"]
    expect file("{run}/POSCAR") == "old" and file("{run}/WAVECAR") == "result"
  }
}

table Input | file: Str {
  cell      | "POSCAR"
  wave      | "WAVECAR"
}

type Chore =
  | rewrite(Input)
  | switch_line(Input)
  | change_dt
  | run_job
  | delete_input
  | delete(Input)

type Chores = List<Chore> where it.size <= 4
type Days = List<Chores> where 4 <= it.size <= 12

test "through any history of copies and jobs, a run's folder agrees with a model" (days: Days) {
  var expected = ModelRunFolder {}, dt = 1, named = Set.of([Input.cell, Input.wave])
  io.save("WAVECAR", "guess")
  for day, chores in days {
    copies = Map.of(named.keys(), input => ("{input.file}", io.read_text("./{input.file}")))
    written = export_as_incar(
      "dt {dt}\n" + copies.keys().map(name => "@@copy {name}").join("\n"),
      Wanted { outdated: true },
    )
    expect (written == [1]) == expected.export("dt {dt}\n", copies)
    expect files_in("run-0001") == expected.files
    expect not Fs.is_folder("out/replaced/run-0001.{expected.replaced.size + 1}")
    for index, files in expected.replaced {
      expect files_in("replaced/run-0001.{index + 1}") == files
    }

    for chore in chores {
      match chore {
        :rewrite(input) => io.save("./{input.file}", "version {day}")
        :switch_line(input) => if not named.swap_remove(input) { named.add(input) }
        :change_dt => dt += 1
        :run_job => for name in ["OUTCAR", "WAVECAR"] {
          io.save("out/run-0001/{name}", "result {day}")
        }
        :delete_input => io.remove("out/run-0001/INCAR")
        :delete(input) => io.remove("out/run-0001/{input.file}")
      }
    }

    expected.files = files_in("run-0001")
  }
}

type Changes = Int where 0 <= it <= 40
type Departure = folder_moved | input_deleted | job_run_and_input_deleted

// Each `lines` says which of the inputs an export's sweep copies.
type Attempt { lines: [Bool; 2], is_rewritten: Bool, stop: Stop, changes: Changes }
type Attempts = List<Attempt> where 1 <= it.size <= 3
type Round { departure: Departure, stopped: Attempts, lines: [Bool; 2] }
type Rounds = List<Round> where 2 <= it.size <= 5

fn copied_by(lines: [Bool; 2]) -> List<Text> {
  Input.all.filter(input => lines[Int(input)]).map(input => "{input.file}")
}

fn text_with(lines: [Bool; 2]) -> Text {
  "dt 1\n" + copied_by(lines).map(name => "@@copy {name}\n").join("")
}

// The test knows that there are results because it ran the job, and not from any file's name.
test "whatever stopped before, a run without results gets the present copies and no others" (
  rounds: Rounds,
) {
  set_time_limit(120s)
  io.save("WAVECAR", "guess")
  _ = export_as_incar(text_with([true, true]))
  var results = Map<Text, Text>()
  for round, Round { departure, stopped, lines } in rounds {
    io.remove("out/run-0001/INCAR")
    if departure is :folder_moved {
      io.rename("out/run-0001", "./moved-{round}")
      results.clear()
    } else if departure is :job_run_and_input_deleted {
      for name in ["OUTCAR", "WAVECAR"] { io.save("out/run-0001/{name}", "result {round}") }
      results = files_in("run-0001")
      results.retain((name, _) => not name.starts_with("."))
    }

    for at, attempt in stopped {
      if attempt.is_rewritten { io.save("POSCAR", "cell {round}.{at}") }
      _ = export_and_stop(text_with(attempt.lines), attempt.stop, attempt.changes, out_as_incar())
      if attempt.stop is :power_cut { Disk.restart(attempt.changes % 4) }
      io.remove("out/run-0001/INCAR")
    }

    expect export_as_incar(text_with(lines)) == [1]
    var expected = Map.of(copied_by(lines), name => (name, io.read_text("./{name}")))
    expected["INCAR"] = "dt 1\n"
    found = files_in("run-0001")
    if results.is_empty() { expect found == expected }
    expect results.all((name, contents) => found.get(name) == contents)
  }
}
