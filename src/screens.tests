// Runs the view with no terminal, for the tests of each page.
import extra/term_ui as ui
import extra/tui { Frame }
import ./app { App }
import ./example_office { ledger_of }
import ./hours { Minute }
import ./moments { test_now }
import ./offices { Office }
import ./view

pub const up = "\x1b[A"
pub const escape = "\x1b"
pub const page_up = "\x1b[5~"
pub const page_down = "\x1b[6~"
pub const export_key = "\x18"
pub const confirm_key = "\x19"
pub const undo = "\x1a"
pub const redo = "\x12"
pub const f1 = "\x1bOP"
pub const f2 = "\x1bOQ"
pub const f3 = "\x1bOR"
pub const f4 = "\x1bOS"
pub const f5 = "\x1b[15~"
pub const f6 = "\x1b[17~"
pub const f7 = "\x1b[18~"
pub const f8 = "\x1b[19~"

pub data Desk { app: App, session: ui.Session, now: Minute }

// An office that has issued these notices.
pub fn Desk.new(notices: [Str] = [], size: (Int, Int) = (80, 24)) -> Desk {
  office = Office { ..Office.new(), ledger: Frozen.of(ledger_of(notices)) }
  Desk { app: App.new(office), session: ui.Session.new(size), now: test_now() }
}

pub fn Desk.render(edit self) -> Frame {
  @session.render((edit provider) => with ui.View = edit provider {
    view.show(edit @app, :safe, @now)
  })
}

// Returns the text on the screen after these keys.
pub fn Desk.press(edit self, keys: Str) -> Text {
  @session.send_keys(keys)
  @render().text()
}

// This is much quicker than pressing each key.
pub fn Desk.paste(edit self, text: Str) -> Text {
  @session.send_event(:paste(text))
  @render().text()
}
