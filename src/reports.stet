// What an export leaves beside the runs: a table of them, and the jobs to submit.
import csv
import ./layout { Layout }
import ./ledger { RunNumber }
import ./plan { Run }
import ./sweep { Sweep }

pub const table_name = "runs.csv"
pub const jobs_name = "jobs.txt"

// Where a run stands, until it's in a line of jobs.txt.
pub type Job =
  | planned  // An export set out to write its file.
  | due      // Its file has been written.

// What the ledger remembers about those files.
pub data Reports {
  // The digests of the tables that the editor may have left. An export adds its own before it saves
  // that, and drops the others afterward.
  tables: List<Text> = [],
  jobs: Map<RunNumber, Job> = Map(),
}

// Whether an export that has saved this has nothing more to record.
pub fn Reports.is_settled(self) -> Bool { @tables.size <= 1 and @jobs.is_empty() }

// A run that's due stays so, whether or not it's written again.
pub fn Reports.plan_jobs(edit self, runs: [Run]) {
  claim every run in runs { @jobs.has(run.number) }
  claim every number, job in old @jobs { @jobs.get(number) == job }

  for run in runs {
    if not @jobs.has(run.number) { @jobs[run.number] = :planned }
  }
}

pub fn Reports.mark_due(edit self, runs: [Run]) {
  claim every run in runs { @jobs.get(run.number) == :due }
  claim every number, job in old @jobs { job is :planned or @jobs.get(number) == :due }

  for run in runs { @jobs[run.number] = :due }
}

// Returns the runs of the next line, in order.
pub fn Reports.due_jobs(self) -> List<Int> {
  claim every number: RunNumber { result.has(number) == (@jobs.get(number) == :due) }

  @jobs.filter_map((number, job) => if job is :due { Int(number) } else { none }).sorted()
}

pub fn Reports.drop_due_jobs(edit self) { @jobs.retain((_, job) => job is :planned) }

// Returns what jobs.txt holds with a line added. The user may have left its last one open.
pub fn with_line(earlier: [u8], numbers: [Int]) -> List<u8> {
  claim earlier.is_prefix_of(result)

  is_open = not earlier.is_empty() and not earlier.ends_with("\n")
  concat([earlier, if is_open { "\n" } else { "" }, as_ranges(numbers), "\n"])
}

// Writes rising numbers the way that a scheduler's job array takes them.
pub fn as_ranges(numbers: [Int]) -> Text {
  var ranges = List<Text>(), start = 0
  for index, number in numbers {
    if numbers.get(index + 1) == number + 1 { continue }
    ranges.push(if index == start { "{number}" } else { "{numbers[start]}-{number}" })
    start = index + 1
  }

  ranges.join(",")
}

expect as_ranges([1, 2, 3, 7, 9, 10]) == "1-3,7,9-10"

// No list's name has a dot, so none can clash with the first columns.
pub fn table_of(sweep: Sweep, layout: Layout, runs: [Run]) -> Text {
  names = sweep.places.keys()
  var text = ""
  csv.add_exact_row(edit text, ["run.number", "run.file", "run.status"] + names, ',', :lf)
  for run in runs.sorted_by(run => run.number) {
    cells: List<Text> = ["{run.number}", layout.file_name(run.number), run.status.name]
    row = cells + names.map(name => sweep.value(name, run.steps).text)
    csv.add_exact_row(edit text, row, ',', :lf)
  }

  text
}
