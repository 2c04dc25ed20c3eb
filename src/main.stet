// notices FOLDER
//
// An editor for fishery notices. The office's list, draft and notices are kept in FOLDER.
import cli
import io
import screen_io { ScreenIo }
import system
import terminal
import zone { Zone }
import extra/term_ui as ui
import ./app { App }
import ./hours { Minute }
import ./offices { Office }
import ./saving { Saver }
import ./storage { Trouble }
import ./view

// Nothing is written in any way that storage's claims don't cover.
claim never uses files except [files.read, storage.lock, storage.save]

// Writes fishery notices, and keeps them in FOLDER.
data Options { folder: cli.File }

Options is cli.Cli { folder as "FOLDER" }

pub const save_interval = 500ms

// With nothing to save, the screen is only redrawn to keep up with the clock.
pub const idle_interval = 15s

// How long the program has to finish after a signal such as SIGTERM.
const time_to_stop = 5s

type State { app: App, saver: Saver }

fn clock_reading(local: Zone) -> Minute {
  now = local.to_local(Clock.now())
  hours.start_of(now.date) + now.time.hour * hours.hour + now.time.minute
}

fn save_changes(folder: Path, edit state: State) {
  claim state.app.office.ledger == (old state).app.office.ledger

  written = state.saver.save(folder, edit state.app.office)
  if not written.is_empty() { state.app.exported = written }
}

fn run(folder: Path) -> ui.Ending {
  local = zone.local(system.time_zone()) catch e { fail Trouble { message: "{e}" } }
  _lock = storage.lock(folder)
  (office, saver) = saving.load(folder)
  var state = State { app: App.new(office), saver }
  (ending, received) = terminal.full_screen(time_to_stop, screen => with ScreenIo = screen.io() {
    ui.run(edit state, (edit current, edit provider) => with ui.View = edit provider {
      // This comes before each key, since the key could issue a notice.
      current.saver.look_at_records(folder)
      view.show(edit current.app, current.saver.safety(), clock_reading(local))
      if current.saver.has_saved(current.app.office) {
        _ = ui.every("clock", idle_interval)
      } else if ui.every("save", save_interval) {
        save_changes(folder, edit current)
      }
    })
  }) catch e {
    fail Trouble { message: "can't use the terminal: {e}" }
  }

  // If a signal stopped the program, it exits by that signal once main has returned.
  if received is some(signal) { Signals.exit_with_signal(signal) }

  state.saver.look_at_records(folder)
  save_changes(folder, edit state)
  if state.saver.failure() is some(reason) { fail print_unsaved_work(state.app.office, reason) }
  ending
}

// Prints what a failed last save would lose, and returns what to say below it.
fn print_unsaved_work(office: Office, reason: Str) -> Trouble {
  for document in office.unwritten { Console.print(document.text) }
  Console.print(office.draft_text)
  advice: LogLine = if office.unwritten.is_empty() {
    "Your work is printed above."
  } else {
    "Your work is printed above. Before you send out a notice, start again and see that F5 lists it."
  }

  Trouble { message: "{system.unquoted_line(reason)}. {advice}" }
}

fn main() -> u8 {
  options = cli.read<Options>("notices") catch e { return cli.report(e) }
  ending = run(options.folder.path()) catch trouble {
    return io.report(1, "notices: {trouble.message}")
  }

  match ending {
    :quit => 0
    :interrupted => 130  // as a shell reports Ctrl-C
  }
}
