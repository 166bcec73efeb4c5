// The state of the interface, and what the user can do to it. It knows nothing about the screen.
import extra/tui { Event }
import ./archive { Archive }
import ./document { Document }
import ./plan { Exports, Run }
import ./survey { Outcome, Problem }
import ./sweep { Sweep }

pub type Dialog = quit | overwrite | go_to(typed: Text)

pub data App {
  path: Path,
  archive: Archive,
  document: Document,
  exports: Frozen<Exports>,
  sweep: Frozen<Sweep>? = none,  // This is none if the text can't be parsed.
  outcome: Outcome = :too_many,
  selected: Size = 0,         // The previewed run's position among the runs.
  is_browsing: Bool = false,  // Whether the table of runs is shown in place of the text.
  dialog: Dialog? = none,
  notice: Text = "",  // This lasts until the next key.
  // The first line and column of the text that are on the screen.
  top_line: Size = 0,
  left_column: Size = 0,
}

pub fn App.open(take path: Path, take archive: Archive) -> App {
  var app = App { document: Document.open(path), exports: Frozen.of(archive.load()), path, archive }
  app.recount()
  app
}

// Returns the sweep, which is there unless the outcome is faulty.
pub fn App.parsed(self) -> Frozen<Sweep> { @sweep else panic("the text has been parsed") }

// Returns false if the event has nothing to do with editing.
pub fn App.edit_text(edit self, event: Event, page_lines: Size) -> Bool {
  before = @document.text()
  is_handled = @document.handle(event, page_lines)
  if @document.text() != before { @recount() }
  is_handled
}

fn App.recount(edit self) {
  sweep = Sweep.parse(@document.text(), @document.line_break) catch e {
    @sweep = none
    @outcome = :faulty(Problem { offset: e.offset, message: e.message })
    return
  }

  @set_outcome(Outcome.of(sweep, @exports))
  @sweep = Frozen.of(sweep)
}

fn App.set_outcome(edit self, take outcome: Outcome) {
  @outcome = outcome
  if not @runs().is_empty() { @selected = min(@selected, @runs().size - 1) }
}

pub fn App.runs(self) -> [Run] {
  if @outcome is :surveyed(survey) { survey.runs } else { [] }
}

// The selection goes round from the last run to the first.
pub fn App.move_selection(edit self, distance: Int) {
  if not @runs().is_empty() { @selected = (@selected + distance).floor_mod(@runs().size) }
}

pub fn App.select_next_needed(edit self) {
  for _ in 0..@runs().size {
    @move_selection(1)
    if @runs()[@selected].status is not :exported { return }
  }

  @notice = "No file is needed."
}

pub fn App.select_number(edit self, typed: Str) {
  number = typed.trim().to_int()
  match @runs().find_where(run => number == run.number) {
    some(position) => @selected = position
    none => @notice = "This sweep has no run {typed}."
  }
}

// Returns whether the text was saved.
pub fn App.save(edit self, overwrites: Bool = false) -> Bool {
  @dialog = none
  (if overwrites { @document.overwrite(@path) } else { @document.save(@path) }) catch e {
    if e.reason is :changed { @dialog = :overwrite } else { @notice = "Not saved: {e}" }
    return false
  }

  @notice = "Saved."
  true
}
