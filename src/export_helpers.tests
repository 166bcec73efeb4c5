// What the tests of exports share. They export to the folder "out", on a fake disk.
import io { Folder }
import system { FakeDisk, FakeLog }
import ./archive { Archive }
import ./census { Census }
import ./digests { sha256_of_text }
import ./export { export_sweep }
import ./order { Wanted }
import ./plan { Plan, Run }
import ./sweep { Sweep }

with Fs, Disk, FileInfo, FileControl = FakeDisk.new(), Log = FakeLog.new()

// The folder of runs, as an editor without --as opens it.
pub fn out() -> Archive { Archive.new("out", "melt.in") }

pub fn out_as_incar() -> Archive { Archive.new("out", "melt.in", "INCAR") }

// Returns the numbers of the runs that it wrote.
pub fn export_text(text: Str, wanted: Wanted = Wanted {}, archive: Archive = out()) -> List<Int> {
  sweep = Sweep.parse(text)
  export_sweep(archive, sweep, Census.of(sweep, 1000), wanted)
}

pub fn export_as_incar(text: Str, wanted: Wanted = Wanted {}) -> List<Int> {
  export_text(text, wanted, out_as_incar())
}

// Has the folder remember --as INCAR, as after an export of no runs.
pub fn use_folders() { _ = export_as_incar("@@exclude 1 == 1") }

// Run 1 then has its input and its results, run 2 has only its results, and run 3 has left.
pub fn export_folders_and_run_them() {
  use_folders()
  _ = export_text(`a {{1..3}} dt 5`)
  for number in 1..=3 { io.save("out/run-000{number}/OUTCAR", "result {number}") }
  io.remove("out/run-0002/INCAR")
  io.rename("out/run-0003", "elsewhere")
}

// Makes a ledger as they were before extensions were recorded, in which run 1 has this file.
pub fn save_early_ledger(contents: Str) {
  run = `{"number":1,"values":[{"a":"1"}],"sha256":"` + sha256_of_text(contents) + `"}`
  Fs.write_file("out/ledger.json", `{"runs":[` + run + `]}`)
}

pub fn planned_runs(text: Str, archive: Archive = out()) -> List<Run> {
  sweep = Sweep.parse(text)
  Plan.of(sweep, Census.of(sweep, 1000), archive.load()).runs
}

// Describes the runs, as in "1 exported, 2 new".
pub fn runs_of(text: Str, archive: Archive = out()) -> Text {
  planned_runs(text, archive).map(run => "{run.number} {run.status.name}").join(", ")
}

// Names a run's file where runs have no folders.
pub fn plain_name(number: Int) -> Text { out().asked.file_name(number) }

pub fn file(name: Str) -> Text? { Fs.files.get("out/{name}")?.utf8_lossy() }

pub fn names_in(folder: Str) -> List<Text> { Folder.open_to_read("out").list_names(folder) }

// Returns what each of a folder's files holds, by its name.
pub fn files_in(folder: Str) -> Map<Text, Text> {
  Map.of(names_in(folder), name => (name, Folder.open_to_read("out").read_text("{folder}/{name}")))
}

// Describes each file whose path has this prefix, as in "run-0001/INCAR: a 1".
pub fn listing_of(prefix: Str) -> List<Text> {
  paths = Fs.files.keys().filter(path => path.starts_with("out/{prefix}")).sorted()
  paths.map(path => "{path.trim_prefix("out/")}: {Fs.files[path].utf8_lossy()}")
}

// Returns what the files in replaced/ hold, sorted.
pub fn files_set_aside() -> List<Text> {
  names = Fs.files.keys().filter(name => name.starts_with("out/replaced/"))
  names.map(name => Fs.files[name].utf8_lossy()).sorted()
}

// Takes the runs' files out of the folder, and returns each one's name and contents.
pub fn move_away() -> List<(Text, Text)> {
  paths = Fs.files.keys().filter(path => path.starts_with("out/run-"))
  moved = paths.map(path => ("{path.trim_prefix("out/")}", Fs.files[path].utf8_lossy()))
  for path in paths { io.remove("out/{path.trim_prefix("out/")}") }
  moved
}

// Returns jobs.txt, with a slash for each line break.
pub fn jobs() -> Text { (file("jobs.txt") else "").replace("\n", " / ") }

// Returns the numbers in jobs.txt, in the order that they come.
pub fn listed_jobs() -> List<Int> {
  (file("jobs.txt") else "").replace(",", " ").words().list().flat_map(range => {
    (first, last) = range.cut('-')
    [low, high] = [first, last else first].map(
      end => end.to_int() else panic("{range} is no range")
    ) else panic("it has two ends")
    List.filled_by(high - low + 1, index => low + index)
  })
}

pub type Stop = one_failure | kill | power_cut

// Exports the text, outdated runs and all, and stops once the disk has taken this many changes.
// Returns whether the export got that far.
pub fn export_and_stop(text: Str, stop: Stop, changes: Int, archive: Archive = out()) -> Bool {
  start = Fs.changes_tried
  stop_after(stop, changes)
  _ = export_text(text, Wanted { outdated: true }, archive) catch _ { [] }
  mend_disk()
  Fs.changes_tried - start >= changes
}

// A kill is played by a disk that takes no more changes.
pub fn stop_after(stop: Stop, changes: Int) {
  match stop {
    :one_failure => Fs.failing_changes = [changes]
    :kill => Fs.failing_changes = [changes] + List.filled(1000, 0)
    :power_cut => Disk.power_loss_after = changes
  }
}

pub fn mend_disk() { (Fs.failing_changes, Disk.power_loss_after) = ([], -1) }

// Has the export stop at each of its changes to the disk in turn, and lastly not at all.
pub fn stop_at_each_change(text: Str, stop: Stop, max_changes: Int, archive: Archive = out()) {
  changes = each(0..=max_changes)
  expect not export_and_stop(text, stop, changes, archive) or changes < max_changes
  if stop is :power_cut { Disk.restart(each(0..4)) }
}

// Exports the earlier texts to an empty folder, and kills the next export as soon as it's time.
pub fn kill_when(earlier: [Str], text: Str, has_folders: Bool = false, is_time: fn() -> Bool) {
  for changes in 0..100 {
    io.remove_tree("out")
    if has_folders { use_folders() }
    for done in earlier { _ = export_text(done) }
    _ = export_and_stop(text, :kill, changes)
    if is_time() { return }
  }

  panic("the time never came")
}
