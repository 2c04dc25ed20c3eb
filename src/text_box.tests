import ./app { App }
import ./offices { Office }
import ./screens { Desk, export_key }

test "a closure that's pasted below a note, after a word processor's line break, closes the water" {
  var desk = Desk(["Klickitat River is open to dip nets on June 14"], (80, 40))
  _ = desk.paste(
    "Zone 6 is closed on June 14\nNote: The run is low.\x0bKlickitat River is closed on June 14"
  )
  preview = desk.press(export_key)
  expect preview.contains("2. Klickitat River is closed") and not preview.contains("Open to")
}

type Arrival = pasted | typed | saved

// The words on each side of the character are on two rows just if they're read as two lines.
fn check_rows_against_lines(between: Char, arrival: Arrival, is_list: Bool) {
  text = "north{between}south"
  saved = if arrival is :saved { text[..] } else { "" }
  var desk = Desk()
  desk.app = App.new(Office { ..Office.new(), draft_text: saved, list_text: saved })
  desk.app.page = if is_list { :list } else { :draft }

  // In ASCII, a control character that's typed is a key of its own.
  screen = match arrival {
    :saved => desk.press("")
    :typed if Int(between) > 127 => desk.press(text)
    else => desk.paste(text)
  }

  first_row = screen.lines()[1]
  read = if is_list { desk.app.office.list_text } else { desk.app.office.draft_text }
  expect first_row.contains("north") and read.starts_with("north") and read.ends_with("south")
  expect read.count("\n") == if first_row.contains("south") { 0 } else { 1 }
}

test "a line is read as ending just where it's shown to end" {
  odd = List
    .filled_by(0x3001, code => Char.of(u32(code)))
    .filter_map(char => char)
    .filter(char => char.is_space() or char.is_unsafe_to_print())
  (arrival, is_list) = (each(Arrival.all), each(false, true))
  for char in odd { check_rows_against_lines(char, arrival, is_list) }
}
