// These tests follow run numbers through real exports, as lists are renamed, varied and pinned.
// src/plan.tests has those that need no disk.
import io
import system { FakeDisk, FakeLog }
import ./export_helpers { export_text, file, files_set_aside, listing_of, runs_of }
import ./order { Wanted }

with Fs, Disk, FileInfo, FileControl = FakeDisk.new(), Log = FakeLog.new()

fn export_then_vary_dt() {
  _ = export_text(`a {{1, 2}} dt 5`)
  _ = export_text(`a {{1, 2}} dt {{5, 6}}`)
}

fn ledger_rows() -> List<Text> {
  Fs.files["out/ledger.json"].utf8_lossy().lines()[1..].map(line => "{line}")
}

fn first_row() -> Text { ledger_rows()[0] }

test "an export that writes no file still records a renamed list" {
  _ = export_text(`T {{300, 350}} a`)
  expect export_text(`T {{heat: 300, 350}} a`).is_empty()

  // No file matches now, so only the record can say which runs these are.
  expect export_text(`T {{heat: 350, 300}} b`, Wanted { outdated: true }) == [1, 2]
  expect file("run-0001.in") == "T 300 b"
}

test "pinning a value finds the runs that have those very files" {
  export_then_vary_dt()
  before = (listing_of("run-"), ledger_rows())
  expect runs_of(`a {{1, 2}} dt 6`) == "3 exported, 4 exported"
  expect export_text(`a {{1, 2}} dt 6`, Wanted { outdated: each(false, true) }).is_empty()
  expect (listing_of("run-"), ledger_rows()) == before and files_set_aside().is_empty()

  expect runs_of(`a {{3, 2, 1}} dt 6`) == "5 new, 4 exported, 3 exported"
  expect export_text(`a {{3, 2, 1}} dt 6`) == [5]
  expect runs_of(`a {{1, 2}} dt 5`) == "1 exported, 2 exported"

  io.remove("out/run-0003.in")
  expect runs_of(`a {{1, 2}} dt 6`) == "3 missing, 4 exported"
  expect export_text(`a {{1, 2}} dt 6`) == [3] and file("run-0003.in") == "a 1 dt 6"
}

test "pinning a value may find only some of the runs" {
  _ = export_text(`a {{1, 2}} dt 5`)
  expect export_text(`a 1 dt {{5, 6}}`) == [3]
  expect runs_of(`a {{1, 2}} dt 6`) == "3 exported, 2 outdated"
  expect export_text(`a {{1, 2}} dt 6`).is_empty()
  expect runs_of(`a {{1, 2}} dt 5`) == "1 exported, 2 exported"
}

test "a replaced file's values start afresh, and the former ones keep the number" {
  export_then_vary_dt()
  expect runs_of(`a {{1, 2}} dt 7`) == "1 outdated, 2 outdated"
  _ = export_text(`a {{1, 2}} dt 7`, Wanted { outdated: true })
  expect first_row().contains(`"values":[{"a":"1"}],"former_values":[{"a":"1","dt":"5"}]`)

  expect runs_of(`a {{1, 2}} dt {{5, 6}}`) == "1 outdated, 3 exported, 2 outdated, 4 exported"
  _ = export_text(`a {{1, 2}} dt {{5, 6}}`, Wanted { outdated: true })
  expect first_row().contains(`"values":[{"a":"1","dt":"5"}],"former_values":[{"a":"1"}]`)
}

test "a run's file has the number that it's written under" {
  _ = export_text(`a {{1, 2}} log m{{=#}}.log`)
  expect file("run-0002.in") == "a 2 log m0002.log"

  extended = `a {{3, 2, 1}} log m{{=#}}.log`
  expect runs_of(extended) == "3 new, 2 exported, 1 exported"
  expect export_text(extended) == [3] and file("run-0003.in") == "a 3 log m0003.log"

  expect export_text(`a {{2}} {{=#}}`, Wanted { outdated: true }) == [2]
  expect file("run-0002.in") == "a 2 0002" and runs_of(`a {{2}} {{=#}}`) == "2 exported"
}

test "a status goes by the file, whether its number was typed or filled in" {
  (typed, filled_in) = (`a {{1, 2}} log 0002`, `a {{1, 2}} log {{=#}}`)
  (first, second) = each((typed, filled_in), (filled_in, typed))
  _ = export_text(first)
  expect runs_of(second) == "1 outdated, 2 exported"
}

test "runs with their numbers in them are found when a list is renamed" {
  _ = export_text(`a {{1, 2}} log m{{=#}}.log`)
  _ = export_text(`a {{3, 2, 1}} log m{{=#}}.log`)
  expect export_text(`a {{1, 2, 3}} other {{=#}}`).is_empty()
  expect runs_of(`a {{b: 3, 2, 1}} log m{{=#}}.log`) == "3 exported, 2 exported, 1 exported"
  expect runs_of(`a {{b: 2, 1}} log m0002.log`) == "2 exported, 4 new"
}

test "runs with their numbers in them are found when a value is varied, and then pinned" {
  _ = export_text(`a {{1, 2}} dt 5 log {{=#}}`)
  varied = `a {{1, 2}} dt {{5, 6}} log {{=#}}`
  expect runs_of(varied) == "1 exported, 3 new, 2 exported, 4 new"
  expect export_text(varied) == [3, 4]
  expect runs_of(`a {{1, 2}} dt 6 log {{=#}}`) == "3 exported, 4 exported"
  expect runs_of(`a {{1, 2}} dt 7 log {{=#}}`) == "1 outdated, 2 outdated"

  io.remove("out/run-0004.in")
  expect export_text(`a {{1, 2}} dt 6 log {{=#}}`) == [4]
  expect file("run-0004.in") == "a 2 dt 6 log 0004"
}

test "a replaced run is found by its new file, number and all" {
  _ = export_text(each(`a {{1, 2}} old {{=#}}`, `a {{1, 2}} old`))
  _ = export_text(`a {{1, 2}} new {{=#}}`, Wanted { outdated: true })
  expect runs_of(`a {{b: 2, 1}} new {{=#}}`) == "2 exported, 1 exported"
  expect runs_of(`a {{b: 2, 1}} old {{=#}}`) == "3 new, 4 new"
}

test "files with the same outline aren't taken for each other" {
  _ = export_text(`a {{1}} {{=#}} 0000`)
  expect runs_of(`a {{b: 1}} 0000 {{=#}}`) == "2 new"
}
