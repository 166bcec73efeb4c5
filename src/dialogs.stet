// The help, and the questions that the editor asks.
import extra/term_ui as ui
import ./app { App }
import ./palette
import ./plan { Status }

const help_text: Str = embed "help.txt"

pub fn show(edit app: App) {
  match app.dialog else return {
    :help => ask(edit app, "Help", show_help)
    :quit => ask(edit app, "Unsaved changes", ask_to_quit)
    :overwrite => ask(edit app, "The file has changed", ask_to_overwrite)
    :go_to(_) => ask(edit app, "Go to a run", ask_for_number)
    :export(_) => ask(edit app, "Export to {app.archive.path.display()}", ask_to_export)
  }
}

fn ask(edit app: App, title: Str, question: fn(edit App)) {
  ui.dialog(title, title, width: :fixed(76), () => {
    question(edit app)
    if ui.is_pressed(:escape, help: "go back") { app.dialog = none }
    ui.label("")
    ui.key_help()
  })
}

fn show_help(edit _app: App) {
  ui.scroll("help", height: :at_most(help_text.lines().size), () => {
    for line in help_text.lines() { ui.label(line) }
  })
}

fn ask_to_quit(edit app: App) {
  ui.text("Save your changes before you quit?")
  if ui.is_pressed(:char('s'), help: "save and quit") and app.save() { ui.quit() }
  if ui.is_pressed(:char('d'), help: "discard them") { ui.quit() }
}

fn ask_to_overwrite(edit app: App) {
  ui.text("Another program has changed {app.path.display()} since you opened it.")
  if ui.is_pressed(:char('o'), help: "overwrite it") { _ = app.save(overwrites: true) }
}

fn ask_for_number(edit app: App) {
  some(:go_to(typed)) = edit app.dialog else return
  if ui.text_input("number", edit typed, placeholder: "Type its number, and press Enter") {
    app.select_number(copy typed)
    app.dialog = none
  }
}

table explain(status: Status) -> Str {
  :new        => "never exported"
  :exported   => "already in the folder"
  :missing    => "exported, but no longer in the folder"
  :outdated   => "the text has changed; old files go to replaced/"
  :unfinished => "an export stopped before writing it"
}

fn ask_to_export(edit app: App) {
  :surveyed(survey) = app.outcome else return ui.spinner("Counting")
  has_folders = app.layout() is :folders(_)
  copied = app.parsed().copy_lines.map(line => line.path)
  some(:export(wanted)) = edit app.dialog else return

  var total = 0
  for status in Status.all {
    (count, is_written) = (survey.count(status), wanted.includes(status))
    if count == 0 { continue }
    if is_written { total += count }

    line = "{count.with_commas().pad_start(7)} {status.name.pad_end(10)} {explain(status)}"
    if is_written {
      ui.label("write {line}", palette.of_status(status))
    } else {
      ui.label("skip  {line}", palette.muted)
    }
  }

  if not copied.is_empty() {
    ui.text("\nEach run that's written gets a copy of {copied.join(", ")}.")
    if survey.count(:missing) > 0 and wanted.missing {
      ui.text("A missing run with results keeps any of those that it already has.")
    }
  }

  if has_folders and survey.count(:outdated) + survey.count(:unfinished) > 0 {
    ui.text(
      "\nWriting an outdated or unfinished run moves its folder to replaced/.\nIts results move too."
    )
  }

  is_confirmed = ui.is_pressed(:enter, help: "write {total.with_noun("file", "files")}")
  if survey.count(:missing) > 0 { offer_switch('m', :missing, edit wanted.missing) }
  if survey.count(:outdated) > 0 { offer_switch('o', :outdated, edit wanted.outdated) }
  if is_confirmed { app.export(copy wanted) }
}

fn offer_switch(key: Char, status: Status, edit is_written: Bool) {
  verb = if is_written { "skip" } else { "write" }
  if ui.is_pressed(:char(key), help: "{verb} {status.name}") { is_written = not is_written }
}
