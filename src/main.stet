// notices FOLDER
//
// An editor for fishery notices. The office's list, draft and notices are kept in FOLDER.
import cli
import io
import screen_io { ScreenIo }
import system
import terminal
import zone { Zone }
import extra/term_ui as ui
import ./app { App }
import ./hours { Minute }
import ./offices { Office }
import ./storage { Seen, Trouble }
import ./view

// Nothing is written in any way that storage's claims don't cover.
claim never uses files except [files.read, storage.lock, storage.save]

// Writes fishery notices, and keeps them in FOLDER.
data Options { folder: cli.File }

Options is cli.Cli { folder as "FOLDER" }

const save_interval = 500ms

// With nothing to save, the screen is only redrawn to keep up with the clock.
const idle_interval = 15s

// How long the program has to finish after a signal such as SIGTERM.
const time_to_stop = 5s

// `saved` is what the folder is known to hold.
type State { app: App, saved: Office?, seen: Seen }

fn State.is_saved(self) -> Bool { @saved == @app.office and @app.office.unwritten.is_empty() }

fn clock_reading(local: Zone) -> Minute {
  now = local.to_local(Clock.now())
  hours.start_of(now.date) + now.time.hour * hours.hour + now.time.minute
}

// Records that can't be read change nothing here. A save reads them too, and reports that.
fn look_at_records(folder: Path, edit state: State) {
  state.app.is_replaced = storage.is_replaced(folder, state.seen) catch io.Error(_) { return }
  if state.app.is_replaced { state.saved = none }
}

// After a failure she can go on working, and the save is tried again.
fn save_changes(folder: Path, edit state: State) {
  claim state.app.office.ledger == (old state).app.office.ledger

  if state.is_saved() { return }

  // A save that fails may still have replaced the file.
  state.saved = none
  exports = state.app.office.unwritten.map(document => document.name)
  storage.save(folder, edit state.app.office, edit state.seen) catch trouble {
    state.app.save_failure = "{trouble.message}"
    return
  }

  state.saved = state.app.office
  state.app.save_failure = none
  if not exports.is_empty() { state.app.exported = exports }
}

fn run(folder: Path) -> ui.Ending {
  local = zone.local(system.time_zone()) catch e { fail Trouble { message: "{e}" } }
  _lock = storage.lock(folder)
  var seen = Seen.nothing()
  saved = storage.load(folder, edit seen)
  var state = State { app: App.new(saved else Office.new()), saved, seen }
  (ending, received) = terminal.full_screen(time_to_stop, screen => with ScreenIo = screen.io() {
    ui.run(edit state, (edit current, edit provider) => with ui.View = edit provider {
      // This comes before each key, since the key could issue a notice.
      look_at_records(folder, edit current)
      view.show(edit current.app, clock_reading(local))
      if current.is_saved() {
        _ = ui.every("clock", idle_interval)
      } else if ui.every("save", save_interval) {
        save_changes(folder, edit current)
      }
    })
  }) catch e {
    fail Trouble { message: "can't use the terminal: {e}" }
  }

  // If a signal stopped the program, it exits by that signal once main has returned.
  if received is some(signal) { Signals.exit_with_signal(signal) }

  look_at_records(folder, edit state)
  save_changes(folder, edit state)
  if state.app.save_failure is some(failure) {
    for document in state.app.office.unwritten { Console.print(document.text) }
    Console.print(state.app.office.draft_text)
    advice: LogLine = if state.app.office.unwritten.is_empty() {
      "Your work is printed above."
    } else {
      "Your work is printed above. Before you send out a notice, start again and see that F5 lists it."
    }

    fail Trouble { message: "{system.unquoted_line(failure)}. {advice}" }
  }

  ending
}

fn main() -> u8 {
  options = cli.read<Options>("notices") catch e { return cli.report(e) }
  ending = run(options.folder.path()) catch trouble {
    return io.report(1, "notices: {trouble.message}")
  }

  match ending {
    :quit => 0
    :interrupted => 130  // as a shell reports Ctrl-C
  }
}
