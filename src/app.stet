// The state of the interface, and what the user can do to it. It knows nothing about the screen.
import extra/tui { Event }
import ./archive { Archive }
import ./document { Document }
import ./export { export_sweep }
import ./layout { Layout }
import ./order { Wanted }
import ./plan { Exports, Run }
import ./reports { as_ranges }
import ./rescue
import ./survey { Outcome, Problem, Request }
import ./sweep { Sweep }

pub type Dialog = help | quit | overwrite | go_to(typed: Text) | export(Wanted)

pub data App {
  path: Path,
  archive: Archive,
  document: Document,
  exports: Frozen<Exports>,
  sweep: Frozen<Sweep>? = none,  // This is none if the text can't be parsed.
  outcome: Outcome = :pending,
  revision: Int = 0,          // This goes up whenever the outcome has to be worked out again.
  selected: Size = 0,         // The previewed run's position among the runs.
  is_browsing: Bool = false,  // Whether the table of runs is shown in place of the text.
  dialog: Dialog? = none,
  notice: Text = "",  // This lasts until the next key.
  // The first line and column of the text that are on the screen.
  top_line: Size = 0,
  left_column: Size = 0,
}

pub fn App.open(take path: Path, take archive: Archive) -> App {
  var app = App { document: Document.open(path), exports: Frozen.of(archive.load()), path, archive }
  if rescue.find_latest(app.archive) is some(name) {
    app.notice = "Text that you didn't save is in {name}"
  }

  app.recount()
  app
}

// Returns the sweep, which is there unless the outcome is faulty.
pub fn App.parsed(self) -> Frozen<Sweep> { @sweep else panic("the text has been parsed") }

pub fn App.layout(self) -> Layout { @archive.layout_for(@exports.ledger) }

// Returns false if the event has nothing to do with editing.
pub fn App.edit_text(edit self, event: Event, page_lines: Size) -> Bool {
  before = @document.text()
  is_handled = @document.handle(event, page_lines)
  if @document.text() != before { @recount() }
  is_handled
}

fn App.recount(edit self) {
  @revision += 1
  sweep = Sweep.parse(@document.text(), @document.encoding) catch e {
    @sweep = none
    @outcome = :faulty(Problem { offset: e.offset, message: e.message })
    return
  }

  is_quick = survey.is_quick(sweep, @document.text().size)
  @set_outcome(if is_quick { Outcome.of(sweep, @exports) } else { :pending })
  @sweep = Frozen.of(sweep)
}

// Returns the survey that's been left to the background, if there is one.
pub fn App.pending_request(self) -> Request? {
  if @outcome is not :pending { return none }
  Request { revision: @revision, sweep: @parsed(), exports: @exports }
}

pub fn App.set_outcome(edit self, take outcome: Outcome) {
  @outcome = outcome
  if @dialog is some(:export(_)) and @outcome is :too_many | :faulty(_) { @dialog = none }
  if not @runs().is_empty() { @selected = min(@selected, @runs().size - 1) }
}

pub fn App.runs(self) -> [Run] {
  if @outcome is :surveyed(found) { found.runs } else { [] }
}

// The selection goes round from the last run to the first.
pub fn App.move_selection(edit self, distance: Int) {
  if not @runs().is_empty() { @selected = (@selected + distance).floor_mod(@runs().size) }
}

const not_listed = "The runs haven't been listed."

pub fn App.select_next_needed(edit self) {
  if @outcome is not :surveyed(_) { return @notice.add(not_listed) }

  for _ in 0..@runs().size {
    @move_selection(1)
    if @runs()[@selected].status is not :exported { return }
  }

  @notice = "No file is needed."
}

pub fn App.select_number(edit self, typed: Str) {
  if @outcome is not :surveyed(_) { return @notice.add(not_listed) }

  number = typed.trim().to_int()
  match @runs().find_where(run => number == run.number) {
    some(position) => @selected = position
    none => @notice = "This sweep has no run {typed}."
  }
}

// Returns whether the text was saved.
pub fn App.save(edit self, overwrites: Bool = false) -> Bool {
  @dialog = none
  (if overwrites { @document.overwrite(@path) } else { @document.save(@path) }) catch e {
    if e.reason is :changed { @dialog = :overwrite } else { @notice = "Not saved: {e}" }
    return false
  }

  @notice = "Saved."
  true
}

pub fn App.ask_to_export(edit self) {
  @reload_exports() catch e { return @notice.add("Can't export: {e}") }
  match @outcome {
    :surveyed(_) | :pending => @dialog = :export(Wanted {})
    :too_many => @notice = "There are too many runs to export."
    :faulty(_) => @notice = "Mend the mistake before you export."
  }
}

pub fn App.export(edit self, wanted: Wanted) {
  :surveyed(found) = @outcome else return
  @dialog = none
  @notice = @describe_export(export_sweep(@archive, @parsed(), found.census, wanted)) catch e {
    "The export stopped: {e}"
  }

  // Even an export that stopped may have written some files.
  @reload_exports() catch e { @notice.add(" (can't read the folder: {e})") }
}

// Files may have been moved, or exported by another editor, since the folder was last read.
fn App.reload_exports(edit self) {
  current = @archive.load()
  if current != @exports.value {
    @exports = Frozen.of(current)
    @recount()
  }
}

fn App.describe_export(self, numbers: [Int]) -> Text {
  if numbers.is_empty() { return "No file was written." }
  "Wrote {numbers.size.with_noun("file", "files")} to {@archive.path.display()}: {as_ranges(numbers)}"
}
