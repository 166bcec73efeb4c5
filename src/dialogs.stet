// The questions that the editor asks.
import extra/term_ui as ui
import ./app { App }

pub fn show(edit app: App) {
  match app.dialog else return {
    :quit => ask(edit app, "Unsaved changes", ask_to_quit)
    :overwrite => ask(edit app, "The file has changed", ask_to_overwrite)
    :go_to(_) => ask(edit app, "Go to a run", ask_for_number)
  }
}

fn ask(edit app: App, title: Str, question: fn(edit App)) {
  ui.dialog(title, title, width: :fixed(76), () => {
    question(edit app)
    if ui.is_pressed(:escape, help: "go back") { app.dialog = none }
    ui.label("")
    ui.key_help()
  })
}

fn ask_to_quit(edit app: App) {
  ui.text("Save your changes before you quit?")
  if ui.is_pressed(:char('s'), help: "save and quit") and app.save() { ui.quit() }
  if ui.is_pressed(:char('d'), help: "discard them") { ui.quit() }
}

fn ask_to_overwrite(edit app: App) {
  ui.text("Another program has changed {app.path.display()} since you opened it.")
  if ui.is_pressed(:char('o'), help: "overwrite it") { _ = app.save(overwrites: true) }
}

fn ask_for_number(edit app: App) {
  some(:go_to(typed)) = edit app.dialog else return
  if ui.text_input("number", edit typed, placeholder: "Type its number, and press Enter") {
    app.select_number(copy typed)
    app.dialog = none
  }
}
