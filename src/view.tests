import ./names { example_list }
import ./screens {
  Desk, confirm_key, escape, export_key, f1, f2, f3, f4, f5, f7, f8, redo, undo, up,
}

fn screen_after(keys: Str) -> Text {
  var desk = Desk()
  desk.press(keys)
}

test "Enter starts a line, and the arrows move between lines" {
  screen = screen_after("one\rtwo{up}!")
  expect screen.contains("one!") and screen.contains("two")
}

test "Ctrl-Z undoes typing" { expect not screen_after("oops{undo}").contains("oops") }

test "Ctrl-Z undoes typing in the list too, and leaves the draft alone" {
  var desk = Desk()
  _ = desk.press("kept{f2}oops{undo}")
  expect desk.app.office.list_text == example_list and desk.app.office.draft_text == "kept"
}

test "Ctrl-Z takes out what was pasted, and Ctrl-R puts it back" {
  var desk = Desk()
  _ = desk.paste("Zone 6")
  _ = desk.press(undo)
  expect desk.app.office.draft_text.is_empty()
  _ = desk.press(redo)
  expect desk.app.office.draft_text == "Zone 6"
}

test "a long draft scrolls to the caret" {
  screen = screen_after("first" + "\r".repeat(30) + "last")
  expect screen.contains("last") and not screen.contains("first")
}

test "the margin marks sentences that are unread or contradicted" {
  var desk = Desk()
  screen = desk.paste("""
    Zone 6 is open to dip nets on June 14
    Klickitat River is closed on June 14
    John Day Pool is closed on June 14
    Zone 6 is ajar
    """)
  for marked in ["1! Zone 6", "2. Klickitat", "3! John Day", "4? Zone 6"] {
    expect screen.contains(marked)
  }

  expect screen.contains("In place of “ajar”, write “open” or “closed”.")
}

test "a name that's added to the list can be used at once" {
  var desk = Desk()
  expect desk.paste("Wind River is closed on June 14").contains("1? Wind")
  expect desk.press(f2).contains("Places and gear")
  expect desk.paste("Wind River\n").contains("Line 1: Put this below")
  expect not desk.press("{up}Places:\r").contains("To mend")
  expect desk.press(escape).contains("1. Wind")
}

test "a new office's list explains “formerly”" {
  expect screen_after(f2).contains("NEW NAME, formerly OLD NAME")
}

test "the remarks follow the caret" {
  var desk = Desk(["Klickitat River is open to dip nets until further notice"])
  expect desk.paste("Zone 6 is open to gillnets on June 14\nKlickitat River is closed on June 15")
    .contains("× Closes Klickitat River for dip nets on Tue Jun 15")
  expect desk.press(up + up).contains("+ Opens Zone 6 for gillnets on Mon Jun 14")
}

test "a contradiction has to be settled before export" {
  var desk = Desk()
  _ = desk.paste("John Day Pool is closed on June 14\nZone 6 is open to dip nets on June 14")
  expect desk.press(export_key).contains("Sentence 2 opens what sentence 1 closes.")
  expect desk.press(confirm_key).contains("can't be exported")
    and desk.app.office.unwritten.is_empty()

  _ = desk.press(escape)
  _ = desk.paste(", except John Day Pool")
  expect desk.press(export_key)
    .contains("2. Zone 6 is open to dip nets on June 14, except John Day")
  expect desk.press("y\r").contains("Ready to export")
  expect desk.press(confirm_key).contains("Draft of notice 2")
    and desk.app.office.draft_text.is_empty()
}

test "a warning about an exception is repeated before export" {
  var desk = Desk(["John Day Pool is open to dip nets until further notice"])
  _ = desk.paste("Zone 6 is open to dip nets on June 14, except John Day Pool")
  expect desk.press(export_key).contains("Sentence 1: Excepted, but open anyway: John Day Pool")
}

test "so is a warning about what a closure excepts" {
  var desk = Desk([], (120, 24))
  _ = desk.paste("Zone 6 is closed on June 14, except John Day Pool to dip nets.")
  preview = desk.press(export_key)
  expect preview.contains("Ready to export")
  expect preview.contains(
    "Sentence 1: Excepted, but closed anyway: John Day Pool for dip nets on Mon Jun 14"
  )
}

test "a note by itself is no notice, on any page" {
  var desk = Desk()
  expect desk.paste("Note: The run is low.")
    .contains("A note is printed with the notice. It opens and closes nothing.")
  expect desk.press(export_key).contains("The draft doesn't open or close anything.")
  expect desk.press(f3).contains("Summary, without the draft")
  expect desk.press(f5).contains("No notice has been exported yet.")
}

test "the summary counts the draft only once it could be exported" {
  var desk = Desk(["Bonneville Pool is open to dip nets until further notice"])
  _ = desk.paste("Zone 6 is open to dip nets on June 14")
  expect desk.press(f3).contains("on Mon Jun 14 (notice 2, sentence 1)")

  _ = desk.press(f3)
  _ = desk.paste("\nJohn Day Pool is closed on June 14")
  screen = desk.press(f3)
  expect screen.contains("without the draft") and not screen.contains("notice 2")
}

test "one page has what every sentence changes" {
  var desk = Desk()
  _ = desk.paste(
    "Note: Hello\nZone 6 is open to dip nets on June 14\nKlickitat River is closed on June 14"
  )
  screen = desk.press(f4)
  expect screen.contains("+ Opens Zone 6")
    and screen.contains("2. Klickitat")
    and screen.contains("= Already closed")
}

test "a citation can be looked up among the issued notices" {
  var desk = Desk(["Zone 6 is open to dip nets on June 14", "Zone 6 is closed on June 15"])
  expect desk.press(f5).contains("1. Zone 6 is open to dip nets on June 14")
}

test "Tab finishes a name" {
  var desk = Desk()
  expect desk.press("\rkl").contains("Tab: Klickitat River")
  _ = desk.press("\t is open to \tdr\t")
  expect desk.app.office.draft_text == "\nKlickitat River is open to drift gillnets"
}

test "Tab's offer has the other names that fit" {
  var desk = Desk()
  expect desk.paste("Zone 6 is open to gillnets on June 14, except d")
    .contains("Tab: The Dalles Pool (or type on for drift gillnets, dip nets)")
}

const phrases = [
  "Zone 6 is open to gillnets on June 14\n",
  "\nJohn Day Pool is closed until further notice",
  " except nightly from 10 pm to 4 am",
  "Gear:\n",
  "é\u{301}漢\t\u{2028}",
]

const special_keys = [
  f1,
  f2,
  f3,
  f4,
  f5,
  f7,
  f8,
  export_key,
  confirm_key,
  up,
  undo,
  "\t",
  "\r",
  "\x7f",
  "\x01",
  "\x0b",
]

test "whatever is pressed, an issued notice is never changed" (choices: [u8]) {
  var desk = Desk(["Zone 6 is open to dip nets until further notice"], (60, 16))
  for choice in choices.first_items(12) {
    before = copy desk.app.office.ledger.value
    step = choice % (phrases.size + special_keys.size)
    _ = if step < phrases.size {
      desk.paste(phrases[step])
    } else {
      desk.press(special_keys[step - phrases.size])
    }

    after = desk.app.office.ledger
    expect after.sentences.first_items(before.sentences.size) == before.sentences
    expect after.notices.first_items(before.notices.size) == before.notices
  }
}
