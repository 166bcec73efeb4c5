import file_details
import system { FakeDisk, FakeLog }
import ./export_helpers {
  export_folders_and_run_them, export_text, file, files_set_aside, listed_jobs, plain_name, runs_of,
}

with Fs, Disk, FileInfo, FileControl = FakeDisk.new(), Log = FakeLog.new()

test "a second export writes only the new runs, and leaves the others alone" {
  expect export_text(`T {{300, 350}}`) == [1, 2]
  io.save("out/run-0001.in", "edited by hand")

  expect export_text(`T {{250, 350, 300}}`) == [3]
  expect file("run-0001.in") == "edited by hand"
  expect file("run-0002.in") == "T 350" and file("run-0003.in") == "T 250"
  expect export_text(`T {{250, 350, 300}}`).is_empty()
}

test "a missing file is written under its old number, unless that's declined" {
  _ = export_text(`T {{300, 350}}`)
  io.remove("out/run-0001.in")
  expect export_text(`T {{350, 300, 400}}`, Wanted { missing: false }) == [3]
  expect export_text(`T {{350, 300, 400}}`) == [1] and file("run-0001.in") == "T 300"
}

test "editors that export at the same time don't give out a number twice" {
  written = tasks.map([`T {{1, 2}}`, `T {{3, 2}}`, `T {{4, 1}}`], text => export_text(text))
  expect written.flat_map(numbers => numbers).sorted() == [1, 2, 3, 4]
  expect [1, 2, 3, 4].filter_map(n => file(plain_name(n))).sorted() == ["T 1", "T 2", "T 3", "T 4"]
  expect listed_jobs().sorted() == [1, 2, 3, 4] and files_set_aside().is_empty()
}

test "an export changes nothing if anything has the name of a new run's folder" {
  export_folders_and_run_them()
  match each("folder", "empty folder", "file") {
    "folder" => Fs.write_file("out/run-0004/notes", "mine")
    "empty folder" => io.make_folders("out/run-0004")
    else => io.save("out/run-0004", "mine")
  }

  before = copy Fs.files
  expect export_text(`a {{1..4}} dt 6`, Wanted { outdated: true }) fails error.Error { .. }
  expect Fs.files == before
}

test "a file or a link in place of a run's folder isn't written through, and stops no other run" {
  export_folders_and_run_them()
  if each(false, true) {
    io.save("out/run-0003", "mine")
  } else {
    file_details.make_symlink("../elsewhere", "out/run-0003")
  }

  expect runs_of(`a {{1..4}} dt 5`) == "1 exported, 2 missing, 3 missing, 4 new"

  before = copy Fs.files
  expect export_text(`a {{1..4}} dt 5`) fails error.Error { .. }
  expect Fs.files == before and export_text(`a {{1..4}} dt 5`, Wanted { missing: false }) == [4]
}
