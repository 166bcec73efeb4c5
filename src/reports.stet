// What an export leaves beside the runs: a table of them, and the jobs to submit.
import csv
import io { Folder }
import ./backlog { Backlog }
import ./digests { Digests, sha256_of_text }
import ./layout { Layout }
import ./plan { Run }
import ./replaced { set_aside }
import ./sweep { Sweep }

pub const table_name = "runs.csv"
pub const jobs_name = "jobs.txt"

// Returns what jobs.txt holds with a line added. The user may have left its last one open.
pub fn with_line(earlier: [u8], numbers: [Int]) -> List<u8> {
  claim earlier.is_prefix_of(result)

  is_open = not earlier.is_empty() and not earlier.ends_with("\n")
  concat([earlier, if is_open { "\n" } else { "" }, as_ranges(numbers), "\n"])
}

// Writes rising numbers the way that a scheduler's job array takes them.
pub fn as_ranges(numbers: [Int]) -> Text {
  var ranges = List<Text>(), start = 0
  for index, number in numbers {
    if numbers.get(index + 1) == number + 1 { continue }
    ranges.push(if index == start { "{number}" } else { "{numbers[start]}-{number}" })
    start = index + 1
  }

  ranges.join(",")
}

expect as_ranges([1, 2, 3, 7, 9, 10]) == "1-3,7,9-10"

// No list's name has a dot, so none can clash with the first columns.
pub fn table_of(sweep: Sweep, layout: Layout, runs: [Run]) -> Text {
  names = sweep.places.keys()
  var text = ""
  csv.add_exact_row(edit text, ["run.number", "run.file", "run.status"] + names, ',', :lf)
  for run in runs.sorted_by(run => run.number) {
    cells: List<Text> = ["{run.number}", layout.file_name(run.number), run.status.name]
    row = cells + names.map(name => sweep.value(name, run.steps).text)
    csv.add_exact_row(edit text, row, ',', :lf)
  }

  text
}

// The user may have added columns, so only a table that the editor left is overwritten.
pub fn save_table(folder: Folder, contents: Str, edit table_digests: List<Text>) {
  claim never uses files except [files.read, set_aside, Folder.save]
  claim before set_aside(_, name) { name == table_name }
  claim before Folder.save(_, name, _) {
    name == table_name
      and (set_aside returned _
        or last Digests.read(_, read) returned found
          and read == table_name
          and found is some(file)
          and (old table_digests).has(file.exact))
  }

  claim if succeeds {
    any Folder.save(_, _, saved) returned _ { saved == contents.bytes }
  }

  is_ours = Digests.read(folder, table_name) is some(file) and table_digests.has(file.exact)
  if not is_ours { set_aside(folder, table_name) }
  folder.save(table_name, contents)
  table_digests = [sha256_of_text(contents)]
}

// Adds a line for the runs that are due. The file is saved whole, since a scheduler would take part
// of a line for all of it.
pub fn list_jobs(folder: Folder, edit backlog: Backlog) {
  claim never uses files except [files.read, Folder.save]
  claim Folder.save.calls.size <= 1
  claim before Folder.save(_, name, saved) {
    name == jobs_name
      and last read_jobs returned earlier
      and saved == with_line(earlier, (old backlog).due_jobs())
  }

  claim if succeeds {
    (Folder.save returned _)
      == any number, _ in (old backlog).stages { (old backlog).is_due(number) }
  }

  numbers = backlog.due_jobs()
  if numbers.is_empty() { return }

  contents = with_line(read_jobs(folder), numbers)
  folder.save(jobs_name, contents) catch e {
    // The line is there if only the last sync failed, and mustn't be added again.
    if read_jobs(folder) == contents { backlog.mark_listed() }
    fail e
  }

  backlog.mark_listed()
}

fn read_jobs(folder: Folder) -> List<u8> {
  folder.read(jobs_name) catch io.Error { reason: :missing, .. } { [] }
}
