// What an export leaves beside the runs: a table of them, and the jobs to submit.
import csv
import io { Folder }
import ./digests { Digests, sha256_of_text }
import ./layout { Layout }
import ./ledger { RunNumber }
import ./plan { Run }
import ./replaced { set_aside }
import ./sweep { Sweep }

pub const table_name = "runs.csv"
pub const jobs_name = "jobs.txt"

// Where a run stands, until it's in a line of jobs.txt.
pub type Job =
  | planned  // An export set out to write its file.
  | due      // Its file has been written.

// What the ledger remembers about those files.
pub data Reports {
  // The digests of the tables that the editor may have left. An export adds its own before it saves
  // that, and drops the others afterward.
  tables: List<Text> = [],
  jobs: Map<RunNumber, Job> = Map(),
}

// Whether an export that has saved this has nothing more to record.
pub fn Reports.is_settled(self) -> Bool { @tables.size <= 1 and @jobs.is_empty() }

// A run that's due stays so, whether or not it's written again.
pub fn Reports.plan_jobs(edit self, runs: [Run]) {
  claim every run in runs { @jobs.has(run.number) }
  claim every number, job in old @jobs { @jobs.get(number) == job }

  for run in runs {
    if not @jobs.has(run.number) { @jobs[run.number] = :planned }
  }
}

pub fn Reports.mark_due(edit self, runs: [Run]) {
  claim every run in runs { @jobs.get(run.number) == :due }
  claim every number, job in old @jobs { job is :planned or @jobs.get(number) == :due }

  for run in runs { @jobs[run.number] = :due }
}

// Returns the runs of the next line, in order.
pub fn Reports.due_jobs(self) -> List<Int> {
  claim every number: RunNumber { result.has(number) == (@jobs.get(number) == :due) }

  @jobs.filter_map((number, job) => if job is :due { Int(number) } else { none }).sorted()
}

pub fn Reports.drop_due_jobs(edit self) { @jobs.retain((_, job) => job is :planned) }

// Returns what jobs.txt holds with a line added. The user may have left its last one open.
pub fn with_line(earlier: [u8], numbers: [Int]) -> List<u8> {
  claim earlier.is_prefix_of(result)

  is_open = not earlier.is_empty() and not earlier.ends_with("\n")
  concat([earlier, if is_open { "\n" } else { "" }, as_ranges(numbers), "\n"])
}

// Writes rising numbers the way that a scheduler's job array takes them.
pub fn as_ranges(numbers: [Int]) -> Text {
  var ranges = List<Text>(), start = 0
  for index, number in numbers {
    if numbers.get(index + 1) == number + 1 { continue }
    ranges.push(if index == start { "{number}" } else { "{numbers[start]}-{number}" })
    start = index + 1
  }

  ranges.join(",")
}

expect as_ranges([1, 2, 3, 7, 9, 10]) == "1-3,7,9-10"

// No list's name has a dot, so none can clash with the first columns.
pub fn table_of(sweep: Sweep, layout: Layout, runs: [Run]) -> Text {
  names = sweep.places.keys()
  var text = ""
  csv.add_exact_row(edit text, ["run.number", "run.file", "run.status"] + names, ',', :lf)
  for run in runs.sorted_by(run => run.number) {
    cells: List<Text> = ["{run.number}", layout.file_name(run.number), run.status.name]
    row = cells + names.map(name => sweep.value(name, run.steps).text)
    csv.add_exact_row(edit text, row, ',', :lf)
  }

  text
}

// The user may have added columns, so only a table that the editor left is overwritten.
pub fn save_table(folder: Folder, contents: Str, edit reported: Reports) {
  claim never uses files except [files.read, set_aside, Folder.save]
  claim before set_aside(_, name) { name == table_name }
  claim before Folder.save(_, name, _) {
    name == table_name
      and (set_aside returned _
        or last Digests.read(_, read) returned found
          and read == table_name
          and found is some(file)
          and (old reported).tables.has(file.exact))
  }

  claim if succeeds {
    any Folder.save(_, _, saved) returned _ { saved == contents.bytes }
  }

  is_ours = Digests.read(folder, table_name) is some(file) and reported.tables.has(file.exact)
  if not is_ours { set_aside(folder, table_name) }
  folder.save(table_name, contents)
  reported.tables = [sha256_of_text(contents)]
}

// Adds a line for the runs that are due. The file is saved whole, since a scheduler would take part
// of a line for all of it.
pub fn list_jobs(folder: Folder, edit reported: Reports) {
  claim never uses files except [files.read, Folder.save]
  claim Folder.save.calls.size <= 1
  claim before Folder.save(_, name, saved) {
    name == jobs_name
      and last read_jobs returned earlier
      and saved == with_line(earlier, (old reported).due_jobs())
  }

  claim if succeeds {
    (Folder.save returned _) == any _, job in (old reported).jobs { job is :due }
  }

  numbers = reported.due_jobs()
  if numbers.is_empty() { return }

  contents = with_line(read_jobs(folder), numbers)
  folder.save(jobs_name, contents) catch e {
    // The line is there if only the last sync failed, and mustn't be added again.
    if read_jobs(folder) == contents { reported.drop_due_jobs() }
    fail e
  }

  reported.drop_due_jobs()
}

fn read_jobs(folder: Folder) -> List<u8> {
  folder.read(jobs_name) catch io.Error { reason: :missing, .. } { [] }
}
