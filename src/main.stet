// sweep FILE [--out FOLDER] [--as NAME]
//
// A full-screen editor for a simulation's input file that holds lists and ranges.
import cli
import io
import screen_io { ScreenIo }
import tasks
import terminal
import extra/term_ui as ui
import ./app { App }
import ./archive { Archive }
import ./background { Mailbox, Surveyor }
import ./layout { InputName }
import ./view

// Edits an input file that holds lists and ranges, and exports a file for each run.
data Options {
  file: cli.File,
  out: cli.File?,     // export to FOLDER, and not to FILE.runs
  input: InputName?,  // give each run a folder, with its file as NAME
}

Options is cli.Cli { file as "FILE", out as "--out FOLDER", input as "--as NAME" }

// How long the program has to finish after a signal such as SIGHUP. Any limit would lose the
// unsaved text of an editor that a slow disk, a stalled terminal or a large sweep is holding up.
const time_to_stop = forever

const poll_interval = 30ms

fn run_view(edit app: App) -> ui.Ending {
  options = ui.Options { uses_mouse: false }
  ui.run(edit app, options, (edit draft, edit provider) => with ui.View = edit provider {
    collect_survey(edit draft)
    view.show(edit draft)
  })
}

fn collect_survey(edit app: App) {
  answer = Surveyor.ask(app.pending_request())
  if app.outcome is :pending and ui.every("survey", poll_interval) and answer is some(outcome) {
    app.set_outcome(outcome)
  }
}

// Takes over the terminal, runs the view until it ends, and then puts the terminal back.
fn run_on_screen(edit app: App) -> ui.Ending {
  (ending, received) = terminal.full_screen(time_to_stop, screen => with ScreenIo = screen.io() {
    with Surveyor = Mailbox.new() {
      tasks.cancel_when(() => run_view(edit app), background.serve)
    }
  })

  // If a signal stopped the program, it exits by that signal once main has returned.
  if received is some(signal) { Signals.exit_with_signal(signal) }
  ending
}

// A dropped connection gives the user no chance to save.
fn rescue_text(app: App) {
  // Unsaved text goes to the folder of runs, or else to standard error.
  claim if app.document.is_modified() {
    any Archive.rescue(_, text) returned _ { text == app.document.contents() }
      or (Archive.rescue failed _ and io.print_error called)
  }

  if not app.document.is_modified() { return }
  name = app.archive.rescue(app.document.contents()) catch e {
    return io.print_error("{app.document.text()}\nsweep: can't keep the unsaved text above: {e}")
  }

  io.print_error("sweep: your unsaved text is in {name}")
}

// Returns the exit code.
fn edit_until_done(edit app: App) -> u8 {
  // However the editor ends, unless the user quit it, the latest text is rescued.
  claim run_on_screen returned :quit
    or any rescue_text(left) returned _ { identical(left.document, app.document) }

  ending = run_on_screen(edit app) catch e {
    rescue_text(app)
    return io.report(1, "sweep: can't use the terminal: {e}")
  }

  if ending is :quit { return 0 }
  rescue_text(app)
  130  // This is how a shell reports Ctrl-C.
}

fn main() -> u8 {
  options = cli.read<Options>("sweep") catch e { return cli.report(e) }
  path = options.file.path()
  folder: Path = if options.out is some(out) { out.path() } else { "{path}.runs" }
  var app = App.open(path, Archive.new(folder, options.file.text(), options.input)) catch e {
    if e is io.Error { reason: :denied, .. } and options.out is none {
      return io.report(1, "sweep: {e} (for a file outside the working folder, give --out)")
    }

    return io.report(1, "sweep: {e}")
  }

  edit_until_done(edit app)
}
