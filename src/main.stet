// sweep FILE [--out FOLDER] [--as NAME]
//
// A full-screen editor for a simulation's input file that holds lists and ranges.
import cli
import io
import screen_io { ScreenIo }
import sockets { SignalQueue }
import tasks
import terminal
import unix { SignalKind }
import extra/term_ui as ui
import ./app { App }
import ./archive { Archive }
import ./background { Mailbox, Surveyor }
import ./layout { InputName }
import ./rescue
import ./view

// No file can have a longer name. InputName has no limit, since an earlier ledger may have any.
type NewInputName = InputName where it.size <= 255, "can't be longer than 255 bytes"

// Edits an input file that holds lists and ranges, and exports a file for each run.
data Options {
  file: cli.File,
  out: cli.File?,        // export to FOLDER, and not to FILE.runs
  input: NewInputName?,  // give each run a folder, with its file as NAME
}

Options is cli.Cli { file as "FILE", out as "--out FOLDER", input as "--as NAME" }

// How long the program has to finish after a signal such as SIGHUP. Any limit would lose the
// unsaved text of an editor that a slow disk, a stalled terminal or a large sweep is holding up.
const time_to_stop = forever

const poll_interval = 30ms

// Returns the signals that would end the program and can be caught, but for those that
// `terminal.full_screen` catches itself.
fn other_fatal_signals() -> List<SignalKind> {
  SignalKind.all.filter(
    signal => signal.can_be_received
      and signal is not :term | :int | :hup | :quit | :winch | :chld | :cont | :tstp
  )
}

fn run_view(edit app: App) -> ui.Ending {
  options = ui.Options { uses_mouse: false }
  ui.run(edit app, options, (edit draft, edit provider) => with ui.View = edit provider {
    collect_survey(edit draft)
    view.show(edit draft)
  })
}

fn collect_survey(edit app: App) {
  answer = Surveyor.ask(app.pending_request())
  if app.outcome is :pending and ui.every("survey", poll_interval) and answer is some(outcome) {
    app.set_outcome(outcome)
  }
}

// Takes over the terminal, runs the view until it ends or one of the `others` is `caught`, and then
// puts the terminal back.
fn run_on_screen(edit app: App, others: SignalQueue, edit caught: SignalKind?) -> ui.Ending {
  (ending, received) = terminal.full_screen(time_to_stop, screen => with ScreenIo = screen.io() {
    with Surveyor = Mailbox.new() {
      (ended, signal) = tasks.race(
        () => tasks.cancel_when(() => run_view(edit app), background.serve),
        () => others.next(),
      )
      caught = signal
      ended
    }
  })

  // If a signal stopped the program, it exits by that signal once main has returned.
  if received is some(signal) { Signals.exit_with_signal(signal) }
  ending
}

// A dropped connection gives the user no chance to save.
fn rescue_text(app: App) {
  // Unsaved text goes to the folder of runs, or else to standard error.
  claim if app.document.is_modified() {
    any rescue.keep(_, text) returned _ { text == app.document.contents() }
      or (rescue.keep failed _ and io.print_error called)
  }

  if not app.document.is_modified() { return }
  name = rescue.keep(app.archive, app.document.contents()) catch e {
    return io.print_error("{app.document.text()}\nsweep: can't keep the unsaved text above: {e}")
  }

  io.print_error("sweep: your unsaved text is in {name}")
}

// Returns the exit code.
fn edit_until_done(edit app: App) -> u8 {
  // However the editor ends, unless the user quit it, the latest text is rescued.
  claim run_on_screen returned :quit
    or any rescue_text(left) returned _ { identical(left.document, app.document) }

  // The signals are still caught during the rescue, since a limit on CPU time sends one each
  // second.
  var caught: SignalKind? = none
  exit_code = sockets.receive_signals(other_fatal_signals(), others => {
    ending = run_on_screen(edit app, others, edit caught) catch e {
      rescue_text(app)
      return io.report(1, "sweep: can't use the terminal: {e}")
    }

    if ending is :quit { return 0 }
    rescue_text(app)
    130  // This is how a shell reports Ctrl-C.
  })

  // This comes after the rescue, since it leaves the program only a few seconds.
  if caught is some(signal) { Signals.exit_with_signal(signal) }
  exit_code
}

fn main() -> u8 {
  options = cli.read<Options>("sweep") catch e { return cli.report(e) }
  path = options.file.path()
  folder: Path = if options.out is some(out) { out.path() } else { "{path}.runs" }
  var app = App.open(path, Archive.new(folder, options.file.text(), options.input)) catch e {
    if e is io.Error { reason: :denied, .. } and options.out is none {
      return io.report(1, "sweep: {e} (for a file outside the working folder, give --out)")
    }

    return io.report(1, "sweep: {e}")
  }

  edit_until_done(edit app)
}
