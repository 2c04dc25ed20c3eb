import ./app { App }
import ./hours { day, end_of_time }
import ./names { example_list }
import ./offices { Office }
import ./screens { Desk, f6, f7, f8, page_down, page_up, up }

const season = "Klickitat River is open to all gear from June 14 through June 17"

test "the calendar goes to the caret's sentence, and highlights what it changes" {
  var desk = Desk([season])
  expect desk.press("").contains("Th10│Fr11")
  expect desk.paste(
    "Zone 6 is open to all gear on July 1\nKlickitat River is closed from 6 am to 6 pm on June 15"
  ).contains("Klickitat River   │█××█│████│████│····")

  screen = desk.press(up.repeat(3))
  expect screen.contains("Thu Jul 1") and screen.contains("Bonneville Pool   │++++│····")
}

test "a weekly closure highlights just its weekday, for as long as that was open" {
  var desk = Desk(
    [
      "Klickitat River is open to all gear weekly from 6 am Monday to 6 pm Thursday, from June 16 through July 27",
    ],
    (102, 24),
  )
  first = desk.paste("Klickitat River is closed on Wednesdays, from July 1 until further notice")
  week = "│××××│███·│····│····│····│·███│████"
  expect first.contains("│We7 │Th8 ") and first.contains(week)
  expect desk.press(f7).contains(week) and desk.press(f7).contains(week)
  expect desk.press(f7).contains("Klickitat River        {"│····".repeat(7)}")
}

test "it stays where she moves it, until the sentence's day changes" {
  var desk = Desk()
  _ = desk.paste(season)
  expect desk.press(f7).contains("│Sa19│")
  expect desk.press(".").contains("│Sa19│")
  expect desk.press(f6 + f6).contains("│We9 │")
}

test "zooming in shows the hours" {
  var desk = Desk()
  _ = desk.paste("Klickitat River is open to all gear from 9 am to 2 pm on June 14")
  screen = desk.press(f8)
  expect screen.contains("│12 am 6 am  noon  6 pm") and screen.contains("│·········+++++··········")
}

test "rows that don't fit can be scrolled to, and a change brings its own into sight" {
  var desk = Desk(["Zone 6 is open to dip nets and set gillnets until further notice"])
  expect not desk.press("").contains("Klickitat")
  expect desk.paste("klickitat river is open to all gear on June 14")
    .contains("Klickitat River   │++++")

  var by_hand = Desk(["Zone 6 is open to dip nets and set gillnets until further notice"])
  _ = by_hand.press("")
  expect by_hand.press(page_down).contains("Klickitat")
}

test "a screen of any size can be drawn" {
  var desk = Desk([season], (each(0, 1, 9, 30, 250), each(0, 1, 12, 60)))
  desk.now = end_of_time - 100 * day
  _ = desk.paste("Zone 6 is open to gillnets on December 31, 9999")
  expect desk.press(f7 + f8 + f7) succeeds
}

test "water that's open doesn't look closed once its gear has been respelled on the list" {
  var desk = Desk(["Klickitat River is open to dip nets on June 11"])
  list_text = example_list.replace("dip nets", "dipnets")
  desk.app = App.new(Office { ..desk.app.office, list_text })
  expect desk.press("").contains(" dip nets         │····│████│····")
}

test "the calendar goes to what a backdated sentence still changes" {
  var desk = Desk([
    "Klickitat River is open to all gear from June 8 through July 1, except from June 9 through June 30",
  ])
  expect desk.paste("Klickitat River is closed from June 8 until further notice")
    .contains("Klickitat River   │××××│····")
}

const long_season = "All places are open to dip nets and set gillnets until further notice"

test "another sentence's change is brought into sight, though it's in the same row" {
  var desk = Desk([long_season])
  _ = desk.paste("Klickitat River is closed on June 14")
  expect not desk.press(page_up).contains("│××××")
  expect desk.paste("\nKlickitat River is closed on July 14").contains("│××××")
}

type Place = Int where 0 <= it < 2
const far_apart = ["Bonneville Pool", "Klickitat River"]
const calendar_keys = [f6, f7, f8, page_up, page_down]

test "wherever she has moved the calendar, a new sentence's change is brought into sight" (
  first: Place,
  moves: [u8],
  second: Place,
  is_same_day: Bool,
) {
  var desk = Desk([long_season])
  _ = desk.paste("{far_apart[first]} is closed from 12 am to 6 am on June 14")
  for move in moves.first_items(4) { _ = desk.press(calendar_keys[move % calendar_keys.size]) }

  date = if is_same_day { "June 14" } else { "July 14" }
  expect desk.paste("\n{far_apart[second]} is closed from noon to midnight on {date}")
    .contains("××")
}
