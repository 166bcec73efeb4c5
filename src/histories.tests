// These tests draw whole histories of edits, exports and mishaps.
import io
import json
import system { FakeDisk, FakeLog }
import ./census { Census }
import ./export { export_sweep }
import ./export_helpers {
  export_text, file, files_set_aside, listed_jobs, mend_disk, out, plain_name, runs_of, stop_after,
  use_folders,
}
import ./model { Draft, Edit, ModelFolder, Pin }
import ./order { Wanted }
import ./plan { Plan }
import ./sweep { Sweep }

with Fs, Disk, FileInfo, FileControl = FakeDisk.new(), Log = FakeLog.new()

pub type LowNumber = Int where 1 <= it <= 6
type Edits = List<Edit> where it.size <= 2

// If there's a `fault`, the disk fails once, after that many changes.
type Session { wanted: Wanted, fault: u8?, moved_away: LowNumber? }
type History = List<(Edits, Session)> where it.size <= 10
type Pinnings = List<([Pin; 3], Session)> where 6 <= it.size <= 16

// Returns each run's `values` in ledger.json.
fn listed_values() -> List<List<Map<Text, Text>>> {
  saved = json.parse(file("ledger.json") else return [])
  saved.at("runs").items().map(run => run.at("values").decode<List<Map<Text, Text>>>())
}

// Exports to the disk and to the model, and compares them. Every session reads the ledger back from
// the folder.
fn export_in_both(draft: Draft, session: Session, edit folder: ModelFolder) {
  expected = draft.runs() else {
    expect Sweep.parse(draft.text()) fails _
    return
  }

  sweep = Sweep.parse(draft.text())
  census = Census.of(sweep, 1000)
  previewed = Plan.of(sweep, census, out().load()).runs

  var entered = copy folder
  shown = entered.enter(expected)
  expect previewed.map(run => (Int(run.number), "{run.status.name}")) == shown
  for index, run in previewed {
    expect sweep.render(run.steps, run.number) == expected[index].file(run.number)
  }

  before = copy Fs.files
  if session.fault is some(changes) { stop_after(:one_failure, changes) }
  reported = some(export_sweep(out(), sweep, census, session.wanted)) catch _ { none }
  mend_disk()
  added = Fs.files.keys().filter(path => not before.has(path))
  has_begun = Fs.files.get("out/ledger.json") != before.get("out/ledger.json")
  if has_begun { folder = entered }

  var needed = List<Int>()
  for index, (number, status) in shown {
    if status == "exported"
        or (status == "missing" and not session.wanted.missing)
        or (status == "outdated" and not session.wanted.outdated) {
      continue
    }

    needed.push(number)
    if has_begun and status != "missing" { folder.begin(number, expected[index]) }

    // Only the folder can tell how far an export got before it failed.
    name = plain_name(number)
    if reported is not none or added.any(path => path.starts_with("out/replaced/{name}")) {
      folder.put_aside(number)
    }

    is_written = (has_begun or status == "missing") and file(name) == expected[index].file(number)
    if reported is not none or is_written { folder.finish(number) }
  }

  expect reported == needed.sorted() or (reported is none and session.fault is not none)
  files = folder.files() + [none]
  expect List.filled_by(files.size, index => file(plain_name(index + 1))) == files
  expect files_set_aside() == folder.set_aside.sorted()
  expect listed_values() == folder.values()

  // An export that stops at its very end has added its line already.
  if reported is not none or Fs.files.get("out/jobs.txt") != before.get("out/jobs.txt") {
    expect needed.all(number => folder.unlisted.has(number))
    folder.list_jobs()
  }

  expect listed_jobs() == folder.jobs.flat_map(line => line)
  expect (file("jobs.txt") else "").count("\n") == folder.jobs.size
  if reported is not none {
    expect file("runs.csv") == folder.table(draft, expected)
    expect runs_of(draft.text())
      == folder.enter(expected).map(((number, status)) => "{number} {status}").join(", ")
  }

  if session.moved_away is some(number) {
    io.remove("out/{plain_name(number)}")
    folder.remove(number)
  }
}

test "through any history of edits and exports, the folder agrees with a model" (
  first: Draft,
  history: History,
) {
  set_time_limit(120s)
  var draft = first, folder = ModelFolder.new()
  for (edits, session) in history {
    for change in edits { draft.apply(change) }
    export_in_both(draft, session, edit folder)
  }
}

test "however values are pinned and varied again, the folder agrees with a model" (
  history: Pinnings,
  is_numbered: Bool,
) {
  set_time_limit(120s)
  var folder = ModelFolder.new()
  for (pins, session) in history {
    export_in_both(Draft.pinned(pins, is_numbered), session, edit folder)
  }
}

pub type Line = Int where 0 <= it <= 5
type Mishap = failure(u8) | kill(u8) | input_deleted(LowNumber)
type Visit { line: Line, wanted: Wanted, mishap: Mishap? }
type Visits = List<Visit> where 4 <= it.size <= 10

pub const visited_lines: List<Text> = [
  `a {{1, 2}} dt 5`,
  `a {{2, 1}} dt 6`,
  `a {{1, 2}} dt {{5, 6}}`,
  `a {{b: 3, 1}} dt 6`,
  `a {{1..3}} dt 7`,
  `a {{2}} dt {{7, 5}}`,
]

// Each job's result is a copy of its input, and every input that's seen is run at once.
test "through any history, no result is lost or meets another input, and no input misses its job" (
  visits: Visits,
) {
  set_time_limit(120s)
  use_folders()
  var results = List<Text>(), awaited = Set<Int>()
  for Visit { line, wanted, mishap } in visits {
    (before, jobs_before) = (copy Fs.files, listed_jobs())
    match mishap {
      some(:failure(changes)) => stop_after(:one_failure, changes % 80)
      some(:kill(changes)) => stop_after(:kill, changes % 80)
      else => {}
    }

    has_finished = some(export_text(visited_lines[line] + ` log {{=#}}`, wanted)) catch _ { none }
    mend_disk()
    for number in 1..=out().load().ledger.digests.size {
      folder = "run-{number.zero_pad(4)}"
      input = file("{folder}/INCAR") else continue
      expect input.ends_with(folder.trim_prefix("run-"))
      if before.get("out/{folder}/INCAR") != input.bytes { awaited.add(number) }
      if file("{folder}/OUTCAR") is none {
        Fs.write_file("out/{folder}/OUTCAR", input)
        results.push(input)
      }

      expect file("{folder}/OUTCAR") == input
    }

    kept = Fs.files.keys().filter(path => path.ends_with("/OUTCAR"))
    expect kept.map(path => Fs.files[path].utf8_lossy()).sorted() == results.sorted()
    expect listed_jobs()[..jobs_before.size] == jobs_before
    for number in listed_jobs()[jobs_before.size..] { _ = awaited.swap_remove(number) }
    expect has_finished is none or awaited.is_empty()
    if mishap is some(:input_deleted(number)) { io.remove("out/run-000{number}/INCAR") }
  }
}
