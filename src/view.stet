// What the screen shows, and what each key does.
import extra/term_ui as ui
import ./app { App }
import ./dialogs
import ./editor_view
import ./status_view

pub fn show(edit app: App) {
  ui.intercept_keys(_ => {
    app.notice.clear()
    false
  })

  handle_shortcuts(edit app)

  status_view.show_count(app)
  mark = if app.document.is_modified() { " (modified)" } else { "" }
  ui.panel(app.path.display() + mark, () => editor_view.show(edit app))
  status_view.show_message(app)
  ui.key_help()
  dialogs.show(edit app)
}

fn handle_shortcuts(edit app: App) {
  if app.outcome is :faulty(problem) and ui.is_pressed(:char('g'), :ctrl, "go to the mistake") {
    app.document.move_caret(problem.offset)
  }

  if ui.is_pressed(:char('s'), :ctrl, "save") { _ = app.save() }
  if ui.is_pressed(:char('q'), :ctrl, "quit") { quit(edit app) }
  if ui.is_pressed(:char('c'), :ctrl) { quit(edit app) }
}

fn quit(edit app: App) {
  if app.document.is_modified() { app.dialog = :quit } else { ui.quit() }
}
