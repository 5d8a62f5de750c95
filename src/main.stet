// ballots FOLDER
//
// Counts a works council election from the keyboard. The count is kept in FOLDER, and if one is
// already there, it carries on.
import cli
import io
import screen_io { ScreenIo }
import sockets
import terminal
import extra/term_ui as ui
import ./app { App }
import ./count
import ./journal
import ./keyboard
import ./record_file
import ./setup
import ./slip
import ./view

// A count changes only by an action that has just been saved, or is being read back.
claim never uses count.Count.apply except [journal.Journal.enter, journal.open]

// Nothing else writes a file, so nothing gets round the claims of the journal and the record.
claim never uses files except [
  io.make_folders,
  io.lock,
  journal.create,
  journal.open,
  journal.Journal.enter,
  record_file.save,
]

// A slip is looked for only to draw its warning, which can read the count but not change it.
claim never uses slip.find_slip except [view.slip_warning]

// Counts a works council election, and keeps the count in FOLDER.
data Options { folder: cli.File }

Options is cli.Cli { folder as "FOLDER" }

// How long the program has to finish after a signal such as SIGTERM.
const time_to_stop = 5s

// A brush of the touchpad mustn't move to another ballot.
const screen_options = ui.Options { uses_mouse: false }

type Failure { message: LogLine }

fn load(folder: Path) -> App? {
  saved = journal.open(folder) catch e {
    fail Failure {
      message: match e {
        io.Error(problem) => "can't open the count: {problem}"
        journal.Damaged(damage) => "line {damage.line_number} of journal.jsonl is damaged"
      },
    }
  }

  App.new(try saved)
}

fn show(folder: Path, edit form: setup.Form, edit current: App?) {
  // The library would suspend the program at a Ctrl-Z that nothing takes. A pile takes it itself.
  if not (current is some(open) and open.is_keying()) {
    ui.intercept_keys(event => event == :key(:char('z'), :ctrl))
  }

  if edit current is some(started) { return view.show(edit started) }

  election = setup.show(edit form) else return
  current = App.new(journal.create(folder, election)) catch e {
    form.problem = "Can't save the count: {e}"
    return
  }
}

// Undoing an event after a panic would part the count from its journal, so a panic ends the
// program. Every accepted key is saved by then.
fn run_on_screen(folder: Path, edit current: App?) -> ui.Ending {
  var form = setup.Form {}
  (ending, received) = terminal.full_screen(time_to_stop, screen => with ScreenIo = screen.io() {
    with ScreenIo = keyboard.AltEscape {} {
      ui.run_without_undo(screen_options, (edit provider) => with ui.View = edit provider {
        show(folder, edit form, edit current)
      })
    }
  }) catch e {
    fail Failure { message: "can't use the terminal: {e}" }
  }

  // If a signal stopped the program, it exits by that signal once main has returned.
  if received is some(signal) { Signals.exit_with_signal(signal) }
  ending
}

fn run(folder: Path) -> ui.Ending {
  io.make_folders(folder) catch e { fail Failure { message: "can't make the folder: {e}" } }
  _lock = io.lock("{folder}/", 0s) catch e {
    if e.reason is :busy {
      fail Failure { message: "this count is open in another window" }
    }

    fail Failure { message: "can't open the count: {e}" }
  }

  var current = load(folder)
  ending = run_on_screen(folder, edit current)
  if current is some(counted) {
    record_file.save_or_explain(counted.journal) catch e { fail Failure { message: e.message } }
  }

  ending
}

fn main() -> u8 {
  options = cli.read<Options>("ballots") catch e { return cli.report(e) }

  // Before the screen opens and after it closes, Ctrl-Z arrives as this signal, which is left
  // unread.
  ending = sockets.receive_signals([:tstp], _ => run(options.folder.path())) catch failure {
    return io.report(1, "ballots: {failure.message}")
  }

  match ending {
    :quit => 0
    :interrupted => 130  // as a shell reports Ctrl-C
  }
}
