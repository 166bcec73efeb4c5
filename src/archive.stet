// The folder of exported files, with its ledger.
import error
import file_changes { SaveOptions }
import io { Folder }
import ./census { Census }
import ./ledger { Ledger }
import ./ledger_file
import ./plan { Exports, Plan, Run, Status }
import ./sweep { Sweep }

const ledger_name = "ledger.json"
const replaced_folder = "replaced"
const rescued_stem = "unsaved"

// How long to wait for another editor that's exporting to the same folder.
const lock_wait = 5s

// `extension` ends the name of each run's file, and includes its dot.
pub data Archive { path: Path, extension: Text }

// Which runs the user wants written, besides the new ones.
pub data Wanted { missing: Bool = true, outdated: Bool = false }

pub fn Wanted.includes(self, status: Status) -> Bool {
  match status {
    :new => true
    :exported => false
    :missing => @missing
    :outdated => @outdated
  }
}

// The runs' files get the extension of the sweep's own file.
pub fn Archive.new(take path: Path, sweep_file: Str) -> Archive {
  (_, ending) = sweep_file.cut_last('.')
  extension = if ending is some(letters) and not letters.has('/') { ".{letters}" } else { "" }
  Archive { path, extension }
}

pub fn Archive.file_name(self, number: Int) -> Text { "run-{number.zero_pad(4)}{@extension}" }

pub fn Archive.load(self) -> Exports {
  folder = Folder.open_to_read(@path) catch io.Error { reason: :missing, .. } { return Exports {} }
  @read_exports(folder)
}

fn Archive.read_exports(self, folder: Folder) -> Exports {
  contents = folder.read(ledger_name) catch io.Error { reason: :missing, .. } { return Exports {} }
  recorded = ledger_file.decode(contents) catch e {
    fail error.other("{folder.name_of(ledger_name)} is damaged: {e}")
  }

  names = Set.of(folder.list_names())
  var present = Set<Int>()
  for number in 1..=recorded.digests.size {
    if names.has(@file_name(number)) { present.add(number) }
  }

  Exports { ledger: recorded, present }
}

// Writes the files that are needed, and returns their run numbers in order.
//
// The steps are ordered so that, wherever a crash falls, each run's file is either absent or the
// one that the ledger describes. The next export then finds the absent ones missing.
pub fn Archive.export(self, sweep: Sweep, census: Census, wanted: Wanted) -> List<Int> {
  claim before Archive.write_files(_) { save_ledger returned _ }
  claim before Archive.write_files(_, _, _, runs) {
    every run in runs { run.status is not :exported }
  }

  claim if not wanted.outdated { set_aside never called }

  folder = Folder.open_or_create(@path)
  _lock = folder.lock(lock_wait)

  // Another editor may have exported since this one last looked.
  var fresh = Plan.of(sweep, census, @read_exports(folder))
  needed = fresh.runs.filter(run => wanted.includes(run.status))
  @refuse_strangers(folder, needed)

  for run in needed {
    if run.status is not :outdated { continue }
    set_aside(folder, @file_name(run.number))
    fresh.ledger.replace_file(run.number, ledger.digest_of(sweep.render(run.steps)))
  }

  save_ledger(folder, fresh.ledger)
  @write_files(folder, sweep, needed)
  needed.map(run => Int(run.number)).sorted()
}

// A file that the ledger doesn't know would be taken for the new run that gets its name.
fn Archive.refuse_strangers(self, folder: Folder, runs: [Run]) {
  for run in runs {
    name = @file_name(run.number)
    if run.status is :new and folder.exists(name) {
      fail error.other("{name} is already there, but {ledger_name} doesn't list it")
    }
  }
}

// Keeps a file that's about to be replaced, since there may be results that came from it.
fn set_aside(folder: Folder, name: Str) {
  if not folder.exists(name) { return }

  folder.make_folders(replaced_folder)
  folder.rename_new(name, unused_name(folder, "{replaced_folder}/{name}"))
}

fn unused_name(folder: Folder, stem: Str) -> Text {
  var version = 1
  while folder.exists("{stem}.{version}") { version += 1 }
  "{stem}.{version}"
}

fn save_ledger(folder: Folder, recorded: Ledger) {
  folder.save(ledger_name, ledger_file.encode(recorded))
}

fn Archive.write_files(self, folder: Folder, sweep: Sweep, runs: [Run]) {
  options = SaveOptions { mode: 0o666, overwrite: :nothing }
  file_changes.save_many((edit batch) => {
    for run in runs {
      batch.stage(folder, @file_name(run.number), options, add => add(sweep.render(run.steps)))
    }
  })
}

// Keeps a sweep's text that the user had no chance to save, and returns where it is.
pub fn Archive.rescue(self, text: Str) -> Text {
  folder = Folder.open_or_create(@path)
  name = unused_name(folder, rescued_stem)
  folder.save_new(name, text)
  folder.name_of(name)
}

// Returns where the latest text that `rescue` kept is, until the user removes it.
pub fn Archive.find_rescued(self) -> Text? {
  folder = Folder.open_to_read(@path) catch io.Error { reason: :missing, .. } { return none }
  names = folder.list_names().filter(name => name.starts_with("{rescued_stem}."))
  folder.name_of(try names.max_by(name => (name.size, name[..])))
}
