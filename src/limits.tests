// These tests pin the limits that README.md and NOTES.md own up to.
import file_details
import io
import system { FakeDisk, FakeLog }
import ./export_helpers {
  export_as_incar, export_text, file, jobs, listing_of, plain_name, runs_of,
}
import ./order { Wanted }

with Fs, Disk, FileInfo, FileControl = FakeDisk.new(), Log = FakeLog.new()

test "swapping two lists' names repeats their runs" {
  _ = export_text(`box {{x: 1, 2}} {{y: 3, 4}}` + "\n")
  swapped = `box {{y: 1, 2}} {{x: 3, 4}}` + "\n"
  expect runs_of(swapped) == "5 new, 6 new, 7 new, 8 new" and export_text(swapped) == [5, 6, 7, 8]
  for number in 1..=4 {
    expect file(plain_name(number + 4)) == file(plain_name(number))
  }
}

test "refining a range can respell its values, and so outdate their runs" {
  _ = export_text(`x {{0.1..0.2 by 0.1}}` + "\n")
  expect runs_of(`x {{0.05..0.2 by 0.05}}` + "\n") == "3 new, 1 outdated, 4 new, 2 outdated"
}

test "what only looks like a range or a number is text" {
  text = [`T {{300K..500K by 50K}}`, `f {{1/3, 1/2}}`, "@@exclude f == 0.5", ""].join("\n")
  expect export_text(text) == [1, 2]
  expect file("run-0001.in") == "T 300K..500K by 50K\nf 1/3\n"
  expect file("run-0002.in") == "T 300K..500K by 50K\nf 1/2\n"
}

test "anything that has an input's name passes for the exported one" {
  text = `a {{1..3}}` + "\n"
  _ = export_as_incar(text)
  io.save("out/run-0001/INCAR", "")
  for number in [2, 3] { io.remove("out/run-000{number}/INCAR") }
  io.make_folders("out/run-0002/INCAR")
  file_details.make_symlink("nowhere", "out/run-0003/INCAR")
  expect runs_of(text) == "1 exported, 2 exported, 3 exported"
}

test "going back after a stopped replacement still repeats the run" {
  (first, second) = (`a {{1}}` + "\ndt 5\n", `a {{1}}` + "\ndt 6\n")
  _ = export_as_incar(first)
  io.save("out/run-0001/OUTCAR", "result")
  io.save("out/replaced", "in the way")
  expect export_as_incar(second, Wanted { outdated: true }) fails io.Error { .. }

  io.remove("out/replaced")
  expect runs_of(first) == "1 unfinished" and export_as_incar(first) == [1]
  expect listing_of("replaced/")
    == ["replaced/run-0001.1/INCAR: a 1\ndt 5\n", "replaced/run-0001.1/OUTCAR: result"]
  expect listing_of("run-") == ["run-0001/INCAR: a 1\ndt 5\n"] and jobs() == "1 / 1 / "
}
