// What the screen shows, and what each key does.
import extra/term_ui as ui
import ./app { App }
import ./dialogs
import ./editor_view
import ./runs_view
import ./status_view

// On a narrower screen, the preview goes below the text and not beside it. It always goes below
// the table of runs, which needs the width.
const min_columns_side_by_side = 100

pub fn show(edit app: App) {
  ui.intercept_keys(_ => {
    app.notice.clear()
    false
  })

  if app.is_browsing { handle_browsing_keys(edit app) } else { handle_editing_keys(edit app) }
  handle_common_keys(edit app)

  status_view.show_count(app)
  ui.with_size((columns, _) => {
    if columns >= min_columns_side_by_side and not app.is_browsing {
      ui.row(height: :fill, () => show_panes(edit app))
    } else {
      show_panes(edit app)
    }
  })

  ui.column(height: :at_most(3), () => status_view.show_message(app))
  ui.key_help()
  dialogs.show(edit app)
}

fn show_panes(edit app: App) {
  if app.is_browsing {
    ui.panel("Runs", :fill, :fill, () => runs_view.show_table(edit app))
  } else {
    mark = if app.document.is_modified() { " (modified)" } else { "" }
    ui.panel(app.path.display() + mark, () => editor_view.show(edit app))
  }

  runs_view.show_preview(app)
}

fn handle_editing_keys(edit app: App) {
  if app.outcome is :faulty(problem) {
    if ui.is_pressed(:char('g'), :ctrl, "go to the mistake") {
      app.document.move_caret(problem.offset)
    }
  } else if ui.is_pressed(:char('r'), :ctrl, "runs") {
    app.is_browsing = true
  }
}

fn handle_browsing_keys(edit app: App) {
  if ui.is_pressed(:escape, help: "edit") { app.is_browsing = false }
  if ui.is_pressed(:enter) or ui.is_pressed(:char('r'), :ctrl) { app.is_browsing = false }
  if ui.is_pressed(:char('n'), help: "next needed") { app.select_next_needed() }
  if ui.is_pressed(:char('g'), help: "go to") { app.dialog = :go_to("") }

  // The preview follows the caret.
  if ui.is_pressed(:char('j')) { app.document.skip_forward() }
  if ui.is_pressed(:char('k')) { app.document.skip_back() }
}

fn handle_common_keys(edit app: App) {
  if ui.is_pressed(:function(1), help: "help") { app.dialog = :help }
  if ui.is_pressed(:char('x'), :ctrl, "export") { app.ask_to_export() }
  if ui.is_pressed(:char('s'), :ctrl, "save") { _ = app.save() }
  if ui.is_pressed(:char('q'), :ctrl, "quit") { quit(edit app) }
  if ui.is_pressed(:char('c'), :ctrl) { quit(edit app) }

  next_help = if app.runs().is_empty() { "" } else { "next run" }
  if ui.is_pressed(:char('n'), :ctrl, next_help) { app.move_selection(1) }
  if ui.is_pressed(:char('p'), :ctrl) { app.move_selection(-1) }
}

fn quit(edit app: App) {
  if app.document.is_modified() { app.dialog = :quit } else { ui.quit() }
}
