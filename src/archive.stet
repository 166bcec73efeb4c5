// The folder of exported files, with its ledger.
import error
import file_changes
import io { Folder }
import tasks
import ./census { Census }
import ./copy_log { CopyLog }
import ./digests { Digests, sha256_of_text }
import ./layout { InputName, Layout }
import ./ledger { Ledger, RunNumber }
import ./ledger_file
import ./lookup { is_there }
import ./originals { Original, check_places }
import ./plan { Exports, Plan, Run, RunFile, Status }
import ./recovery
import ./replaced { retire_old_files, set_aside }
import ./reports { list_jobs, save_table, table_name }
import ./run_files { write_files }
import ./run_folder { look_into }
import ./sweep { Sweep }

const ledger_name = "ledger.json"

// How long to wait for another editor that's exporting to the same folder.
const lock_wait = 5s

// `asked` is the layout that the command line asks for.
pub data Archive { path: Path, sweep_file: Text, asked: Layout }

// Which runs the user wants written, besides the new and the unfinished.
pub data Wanted { missing: Bool = true, outdated: Bool = false }

pub fn Wanted.includes(self, status: Status) -> Bool {
  match status {
    :new | :unfinished => true
    :exported => false
    :missing => @missing
    :outdated => @outdated
  }
}

// Returns a run as it's shown once an export has finished.
fn Wanted.after_export(self, run: Run) -> Run {
  if @includes(run.status) { Run { ..run, status: :exported } } else { run }
}

// With an `input` name, each run gets a folder.
pub fn Archive.new(take path: Path, sweep_file: Str, take input: InputName? = none) -> Archive {
  Archive {
    path,
    sweep_file,
    asked: if input is some(name) { :folders(name) } else { Layout.like(sweep_file) },
  }
}

// A folder of runs remembers its input name, so that needn't be asked for again.
pub fn Archive.layout_for(self, recorded: Ledger) -> Layout {
  if @asked is :files(_) and recorded.layout is some(:folders(input)) {
    :folders(input)
  } else {
    @asked
  }
}

pub fn Archive.load(self) -> Exports {
  folder = Folder.open_to_read(@path) catch io.Error { reason: :missing, .. } { return Exports {} }
  @read_exports(folder)
}

fn Archive.read_exports(self, folder: Folder) -> Exports {
  // The numbers are the saved ones. So are the digests, unless the folder may have been shared.
  claim if succeeds {
    last read_ledger returned saved
      and identical(result.ledger.numbers, saved.numbers)
      and result.ledger.digests.size == saved.digests.size
      and (saved.layout is none or result.ledger.digests == saved.digests)
  }

  // A folder that belongs to another layout is refused, and one from before those were recorded has
  // plain files.
  claim if succeeds {
    last read_ledger returned saved
      and result.ledger.layout == saved.layout
      and if saved.layout is some(owner) {
        owner == @layout_for(saved)
      } else {
        @asked is :files(_) or saved.digests.is_empty()
      }
  }

  var recorded = read_ledger(folder)
  layout = @layout_for(recorded)
  if clash_with(recorded, layout) is some(theirs) {
    ours = layout.describe()
    fail error.other(
      "the runs in {folder.name} have {theirs}, but this sweep has {ours}; give another --out"
    )
  }

  names = Set.of(folder.list_names())
  var present = Set<Int>()
  for number in 1..=recorded.digests.size {
    if not names.has(layout.entry_name(number)) { continue }
    if layout is :files(_) or is_there(folder, layout.file_name(number)) { present.add(number) }
  }

  if recorded.layout is none { recognize_old_files(folder, layout, names, edit recorded) }
  recovery.recover(folder, layout, present, edit recorded)
  Exports { ledger: recorded, present }
}

// Describes what the folder's runs have, if that rules out this layout.
fn clash_with(recorded: Ledger, layout: Layout) -> LogLine? {
  match recorded.layout {
    some(owner) if owner != layout => owner.describe()
    none if layout is :folders(_) and not recorded.digests.is_empty() => "plain files"
    else => none
  }
}

// Before extensions were recorded, a sweep with another could replace a run, and leave this one's
// file as it was. Where the ledger describes the other's file, this has it describe ours.
fn recognize_old_files(folder: Folder, layout: Layout, names: Set<Text>, edit recorded: Ledger) {
  for other in names {
    number = run_number_in(other) else continue
    name = layout.file_name(number)
    if other == name or number > recorded.digests.size or not names.has(name) { continue }

    ours = Digests.read(folder, name)?.exact else continue
    listed = recorded.digests[number - 1]
    if ours != listed and Digests.read(folder, other)?.exact == listed {
      recorded.replace_file(number, ours)
    }
  }
}

fn run_number_in(name: Str) -> RunNumber? {
  digits = try name.cut('.').0.strip_prefix("run-")
  RunNumber.of(try digits.to_int())
}

fn read_ledger(folder: Folder) -> Ledger {
  // Only a ledger that isn't there is taken for an empty one.
  claim if succeeds {
    Folder.read failed io.Error { reason: :missing, .. }
      or (last ledger_file.decode returned decoded and identical(result, decoded))
  }

  // It's the file that `save_ledger` writes.
  claim before Folder.read(_, name) { name == ledger_name }
  claim before ledger_file.decode(given) { last Folder.read returned saved and given == saved }

  contents = folder.read(ledger_name) catch io.Error { reason: :missing, .. } { return Ledger() }
  ledger_file.decode(contents) catch e {
    fail error.other("{folder.name_of(ledger_name)} is damaged: {e}")
  }
}

// Writes the files that are needed and then the table and the jobs, and returns those files' run
// numbers in order.
//
// The ledger is saved first, and has each new or replaced file as unwritten until it's in place. So
// wherever a crash falls after that, the next export knows which runs are unfinished.
pub fn Archive.export(self, sweep: Sweep, census: Census, wanted: Wanted) -> List<Int> {
  claim before retire_old_files(_) { save_ledger returned _ }
  claim before write_files(_) { save_ledger returned _ }
  claim before write_files(_) { retire_old_files returned _ }
  claim before write_files(_, _, _, runs) {
    every run in runs { run.status is not :exported }
  }

  claim before set_aside(_, name) {
    name == table_name
      or last Archive.read_exports returned found
        and last Plan.of returned fresh
        and any run in fresh.runs {
          name == @layout_for(found.ledger).entry_name(run.number)
            and (run.status is :unfinished
              or (run.status is :outdated and wanted.outdated)
              or (run.status is :missing
                and wanted.missing
                and any look_into(_, seen) returned :old_copies { seen == name }))
        }
  }

  claim before retire_old_files(_, _, runs) {
    last Plan.of returned fresh and runs == needed_in(fresh, wanted)
  }

  // The plan is made once, from what the folder holds after it's been locked.
  claim Plan.of.calls.size <= 1
  claim before Archive.read_exports(_) { Folder.lock returned _ }
  claim before Plan.of(planned, counted, earlier) {
    identical(planned, sweep)
      and counted == census
      and last Archive.read_exports returned found
      and identical(found, earlier)
  }

  // The ledger that's saved is the plan's, even if there's no file to write.
  claim if succeeds { save_ledger returned _ }
  claim before save_ledger(_, saved) {
    last Plan.of returned fresh and differ_only_in(saved, fresh.ledger, needed_in(fresh, wanted))
  }

  // From then on, the folder belongs to this layout.
  claim before save_ledger(_, saved) {
    last Archive.read_exports returned found and saved.layout == @layout_for(found.ledger)
  }

  // It describes each file that's about to be written.
  claim before save_ledger(_, saved) {
    if census.lists_steps_of(sweep) {
      last Plan.of returned fresh
        and every run in needed_in(fresh, wanted) { describes(saved, run, sweep) }
    }
  }

  // Before any file is written, the saved ledger has each new or replaced one as unwritten.
  claim before write_files(_, _, _, runs) {
    last save_ledger(_, saved) returned _ and every run in runs {
      run.status is :missing or saved.backlog.is_unwritten(run.number)
    }
  }

  // It writes the file of each run that's wanted, and no other, and reports those.
  claim before write_files(_, used, source, runs) {
    identical(source, sweep)
      and last Archive.read_exports returned found
      and used == @layout_for(found.ledger)
      and last Plan.of returned fresh
      and runs == needed_in(fresh, wanted)
  }

  claim if succeeds {
    any write_files(_, _, _, runs) returned _ {
      is_permutation(result, runs.map(run => Int(run.number)))
    }
  }

  // Before any file is written, the saved ledger has its job.
  claim before write_files(_, _, _, runs) {
    last save_ledger(_, saved) returned _
      and every run in runs { saved.backlog.has_job(run.number) }
  }

  // An export that finishes has saved the table, and has listed the runs that it wrote and those
  // that were due.
  claim if succeeds { save_table returned _ and list_jobs returned _ }
  claim before list_jobs(_, pending) {
    last write_files(_, _, _, runs) returned _ and every run in runs { pending.is_due(run.number) }
  }

  claim before list_jobs(_, pending) {
    last Archive.read_exports returned found and every number, _ in found.ledger.backlog.stages {
      if found.ledger.backlog.is_due(number) { pending.is_due(number) }
    }
  }

  // Nothing is saved until each @@copy line has a place and a file, and those are what's copied.
  claim before save_ledger(_) {
    last Archive.read_exports returned found and every line in sweep.copy_lines {
      @layout_for(found.ledger) is :folders(input)
        and line.name != input
        and any Original.open(opened, _) returned _ { opened == line }
    }
  }

  claim before write_files(_, _, _, _, given) {
    given.size == sweep.copy_lines.size
      and every i, line in sweep.copy_lines { given[i].name == line.name }
  }

  // Nothing else changes the folder.
  claim never uses files except [
    files.read,
    Folder.open_or_create,
    Folder.lock,
    retire_old_files,
    save_ledger,
    write_files,
    save_table,
    list_jobs,
    Archive.record_end,
  ]

  // An export that's refused doesn't even make the folder.
  if not sweep.copy_lines.is_empty() and not io.exists(@path) {
    check_places(sweep.copy_lines, @asked)
  }

  originals = sweep.copy_lines.map(line => Original.open(line, @sweep_file))
  folder = Folder.open_or_create(@path)
  _lock = folder.lock(lock_wait)

  // Another editor may have exported since this one last looked.
  earlier = @read_exports(folder)
  layout = @layout_for(earlier.ledger)
  check_places(sweep.copy_lines, layout)
  var fresh = Plan.of(sweep, census, earlier)
  needed = fresh.runs.filter(run => wanted.includes(run.status))
  refuse_strangers(folder, layout, needed, originals)

  record_replacements(sweep, needed, edit fresh.ledger)
  record_outlines(sweep, fresh.runs, wanted, edit fresh.ledger)
  record_copies(needed, originals, edit fresh.ledger.copy_log)
  fresh.ledger.layout = layout
  fresh.ledger.backlog.plan(needed)
  table = reports.table_of(sweep, layout, fresh.runs.map(run => wanted.after_export(run)))
  fresh.ledger.table_digests.push_unique(sha256_of_text(table))
  save_ledger(folder, fresh.ledger)

  has_end_to_record =
    not fresh.ledger.backlog.stages.is_empty() or fresh.ledger.table_digests.size > 1
  var done: Size = 0
  {
    retire_old_files(folder, layout, needed, originals, fresh.ledger.copy_log)
    write_files(folder, layout, sweep, needed, originals, edit done)
    fresh.ledger.backlog.mark_all_written(needed)
    save_table(folder, table, edit fresh.ledger.table_digests)
    tasks.uncanceled(forever, () => list_jobs(folder, edit fresh.ledger.backlog))
    if has_end_to_record { @record_end(edit fresh.ledger) }
  } catch e {
    fresh.ledger.backlog.mark_all_written(needed[..done])

    // If this fails too, the next export goes by the files that are in the folder.
    if has_end_to_record {
      @record_end(edit fresh.ledger) catch _ {}
    }

    fail e
  }

  needed.map(run => Int(run.number)).sorted()
}

// Saves how far an export got. A signal that stops the export doesn't stop this.
fn Archive.record_end(self, edit recorded: Ledger) {
  claim never uses files except [files.read, Folder.open_to_edit, save_ledger]
  claim before save_ledger(_, saved) {
    identical(saved.numbers, (old recorded).numbers)
      and saved.digests == (old recorded).digests
      and saved.layout == (old recorded).layout
  }

  tasks.uncanceled(forever, () => {
    // The folder is opened again, since a handle whose sync has failed refuses all later ones.
    folder = Folder.open_to_edit(@path)
    recovery.settle(folder, @layout_for(recorded), edit recorded)
    save_ledger(folder, recorded)
  })
}

spec fn needed_in(fresh: Plan, wanted: Wanted) -> [Run] {
  fresh.runs.filter(
    run => run.status is :new | :unfinished
      or (run.status is :missing and wanted.missing)
      or (run.status is :outdated and wanted.outdated)
  )
}

// Whether the ledger has the digest of the run's file.
spec fn describes(recorded: Ledger, run: Run, sweep: Sweep) -> Bool {
  recorded.digests.get(run.number - 1) == plan.digests_at(sweep, run.steps, run.number).exact
}

// Whether two ledgers differ at most in the digests of these runs.
spec fn differ_only_in(a: Ledger, b: Ledger, runs: [Run]) -> Bool {
  identical(a.numbers, b.numbers)
    and a.digests.size == b.digests.size
    and every index, digest in a.digests {
      digest == b.digests[index] or any run in runs { run.number == index + 1 }
    }
}

fn record_copies(runs: [Run], originals: [Original], edit copy_log: CopyLog) {
  for original in originals {
    for run in runs { copy_log.add(run.number, original.name, original.digest) }
  }
}

// Has the ledger describe the files that these runs are about to get. Even a missing run's may end
// in another way than the one that it had.
fn record_replacements(sweep: Sweep, runs: [Run], edit recorded: Ledger) {
  claim differ_only_in(recorded, old recorded, runs)
  claim if runs.all_distinct(run => run.number) {
    every run in runs { describes(recorded, run, sweep) }
  }

  var replaced = Set<RunNumber>()
  for run in runs {
    file = RunFile.of(sweep, run.steps).digests_as(run.number)
    if not recorded.has_file(run.number, file) { replaced.add(run.number) }
    recorded.replace_file(run.number, file.exact)
  }

  recorded.start_values_afresh(sweep.names(), replaced)
}

// Lets a sweep with other lists find the runs that have this one's files, {{=#}} and all.
fn record_outlines(sweep: Sweep, runs: [Run], wanted: Wanted, edit recorded: Ledger) {
  claim identical(recorded.numbers, old recorded.numbers)
    and recorded.digests == old recorded.digests

  if not sweep.is_numbered() { return }

  for run in runs {
    if run.status is :outdated and not wanted.outdated { continue }
    recorded.set_outline(run.number, plan.keys_of(sweep, run.steps).exact())
  }
}

// A file or a folder that the ledger doesn't know would be taken for the new run that gets its
// name. Likewise, whatever has a copy's name beside a missing run's results is taken for the copy.
fn refuse_strangers(folder: Folder, layout: Layout, runs: [Run], originals: [Original]) {
  for run in runs {
    name = layout.entry_name(run.number)
    if run.status is :new and folder.exists(name) {
      fail error.other("{name} is already there, but {ledger_name} doesn't list it")
    }

    if run.status is :missing
        and layout is :folders(_)
        and folder.stat(name) is some(found)
        and found.kind is not :folder {
      fail error.other("{name} is already there, but is a file or a link, and not a folder")
    }

    if run.status is not :missing { continue }
    for original in originals {
      place = "{name}/{original.name}"
      if folder.stat(place) is some(found) and found.kind is not :file {
        fail error.other("{place} is already there, but is a folder or a link, and not a file")
      }
    }
  }
}

fn save_ledger(folder: Folder, recorded: Ledger) {
  claim never uses files except [file_changes.sync_reachable, Folder.sync, Folder.save]
  claim Folder.save.calls.size <= 1
  claim if succeeds {
    any Folder.save(_, name, contents) returned _ {
      name == ledger_name and contents == ledger_file.encode(recorded).bytes
    }
  }

  // A stopped export may not have synced the files that this ledger calls written.
  if recorded.layout is some(layout) and layout is :folders(_) {
    file_changes.sync_reachable(
      folder,
      recorded.backlog.due_jobs().map(due => layout.entry_name(due)),
    )
  }

  folder.sync()
  folder.save(ledger_name, ledger_file.encode(recorded))
}
