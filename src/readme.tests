// The main example of README.md, which has to run as it's shown there in any year.
import ./hours { day }
import ./moments { moment }
import ./screens { Desk, confirm_key, export_key }

const readme: Str = embed "../README.md"

// The indented lines that follow the paragraph which has these words.
fn example_after(words: Str) -> List<Text> {
  paragraphs = readme.split_text("\n\n").list()
  at = paragraphs.find_where(each => each.contains(words)) else panic("README.md lacks {words}")
  paragraphs[at + 1].lines().map(line => copy line.trim())
}

test "the main example runs as shown, on any weekday of any year" {
  var desk = Desk()
  desk.now = moment(7, 1, year: each(2027, 2040)) + each(0..7) * day
  _ = desk.paste(example_after("type these two sentences").join("\n"))
  expect desk.press(export_key).contains("Ready to export")
  expect desk.press(confirm_key).contains("Draft of notice 2")

  rows = desk.paste(example_after("Begin a second notice").join("\n")).lines().map(row => copy row)
  [place, cells] = example_after("This row shows") else panic("it isn't a place and one row")
  expect any at in 1..rows.size { rows[at - 1].contains(place) and rows[at].contains(cells) }
}
