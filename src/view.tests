import ./offices { Office }

const up = "\x1b[A"
const undo = "\x1a"

// Returns the text on the screen after these keys are typed.
fn screen_after(keys: Str) -> Text {
  var app = App.new(Office.new()), session = ui.Session.new((40, 10))
  session.send_keys(keys)
  frame = session.render((edit provider) => with ui.View = edit provider { show(edit app) })
  frame.text()
}

test "Enter starts a line, and the arrows move between lines" {
  screen = screen_after("one\rtwo{up}!")
  expect screen.contains("one!") and screen.contains("two")
}

test "Ctrl-Z undoes typing" { expect not screen_after("oops{undo}").contains("oops") }

test "a long draft scrolls to the caret" {
  screen = screen_after("first" + "\r".repeat(30) + "last")
  expect screen.contains("last") and not screen.contains("first")
}
