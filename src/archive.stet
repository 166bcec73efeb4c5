// The folder of runs: which files it has, and its ledger. src/export.stet is what changes it.
import error
import file_changes
import io { Folder }
import ./digests { Digests }
import ./layout { InputName, Layout }
import ./ledger { Ledger, RunNumber }
import ./ledger_file
import ./lookup { is_there }
import ./plan { Exports }
import ./recovery

pub const ledger_name = "ledger.json"

// `asked` is the layout that the command line asks for.
pub data Archive { path: Path, sweep_file: Text, asked: Layout }

// With an `input` name, each run gets a folder.
pub fn Archive.new(take path: Path, sweep_file: Str, take input: InputName? = none) -> Archive {
  Archive {
    path,
    sweep_file,
    asked: if input is some(name) { :folders(name) } else { Layout.like(sweep_file) },
  }
}

// A folder of runs remembers its input name, so that needn't be asked for again.
pub fn Archive.layout_for(self, recorded: Ledger) -> Layout {
  if @asked is :files(_) and recorded.layout is some(:folders(input)) {
    :folders(input)
  } else {
    @asked
  }
}

pub fn Archive.load(self) -> Exports {
  folder = Folder.open_to_read(@path) catch io.Error { reason: :missing, .. } { return Exports {} }
  @read_exports(folder)
}

pub fn Archive.read_exports(self, folder: Folder) -> Exports {
  // The numbers are the saved ones. So are the digests, unless the folder may have been shared.
  claim if succeeds {
    last read_ledger returned saved
      and identical(result.ledger.numbers, saved.numbers)
      and result.ledger.digests.size == saved.digests.size
      and (saved.layout is none or result.ledger.digests == saved.digests)
  }

  // A folder that belongs to another layout is refused, and one from before those were recorded has
  // plain files.
  claim if succeeds {
    last read_ledger returned saved
      and result.ledger.layout == saved.layout
      and if saved.layout is some(owner) {
        owner == @layout_for(saved)
      } else {
        @asked is :files(_) or saved.digests.is_empty()
      }
  }

  var recorded = read_ledger(folder)
  layout = @layout_for(recorded)
  if clash_with(recorded, layout) is some(theirs) {
    ours = layout.describe()
    fail error.other(
      "the runs in {folder.name} have {theirs}, but this sweep has {ours}; give another --out"
    )
  }

  names = Set.of(folder.list_names())
  var present = Set<Int>()
  for number in 1..=recorded.digests.size {
    if not names.has(layout.entry_name(number)) { continue }
    if layout is :files(_) or is_there(folder, layout.file_name(number)) { present.add(number) }
  }

  if recorded.layout is none { recognize_old_files(folder, layout, names, edit recorded) }
  recovery.recover(folder, layout, present, edit recorded)
  Exports { ledger: recorded, present }
}

// Describes what the folder's runs have, if that rules out this layout.
fn clash_with(recorded: Ledger, layout: Layout) -> LogLine? {
  match recorded.layout {
    some(owner) if owner != layout => owner.describe()
    none if layout is :folders(_) and not recorded.digests.is_empty() => "plain files"
    else => none
  }
}

// Before extensions were recorded, a sweep with another could replace a run, and leave this one's
// file as it was. Where the ledger describes the other's file, this has it describe ours.
fn recognize_old_files(folder: Folder, layout: Layout, names: Set<Text>, edit recorded: Ledger) {
  for other in names {
    number = run_number_in(other) else continue
    name = layout.file_name(number)
    if other == name or number > recorded.digests.size or not names.has(name) { continue }

    ours = Digests.read(folder, name)?.exact else continue
    listed = recorded.digests[number - 1]
    if ours != listed and Digests.read(folder, other)?.exact == listed {
      recorded.replace_file(number, ours)
    }
  }
}

fn run_number_in(name: Str) -> RunNumber? {
  digits = try name.cut('.').0.strip_prefix("run-")
  RunNumber.of(try digits.to_int())
}

fn read_ledger(folder: Folder) -> Ledger {
  // Only a ledger that isn't there is taken for an empty one.
  claim if succeeds {
    Folder.read failed io.Error { reason: :missing, .. }
      or (last ledger_file.decode returned decoded and identical(result, decoded))
  }

  // It's the file that `save_ledger` writes.
  claim before Folder.read(_, name) { name == ledger_name }
  claim before ledger_file.decode(given) { last Folder.read returned saved and given == saved }

  contents = folder.read(ledger_name) catch io.Error { reason: :missing, .. } { return Ledger() }
  ledger_file.decode(contents) catch e {
    fail error.other("{folder.name_of(ledger_name)} is damaged: {e}")
  }
}

pub fn save_ledger(folder: Folder, recorded: Ledger) {
  claim never uses files except [file_changes.sync_reachable, Folder.sync, Folder.save]
  claim Folder.save.calls.size <= 1
  claim if succeeds {
    any Folder.save(_, name, contents) returned _ {
      name == ledger_name and contents == ledger_file.encode(recorded).bytes
    }
  }

  // A stopped export may not have synced the files that this ledger calls written.
  if recorded.layout is some(layout) and layout is :folders(_) {
    file_changes.sync_reachable(
      folder,
      recorded.backlog.due_jobs().map(due => layout.entry_name(due)),
    )
  }

  folder.sync()
  folder.save(ledger_name, ledger_file.encode(recorded))
}
