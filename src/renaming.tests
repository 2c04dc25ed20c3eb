// How a renamed place or gear is shown, from the words of the list to the screen and the exports.
import extra/term_ui as ui
import ./app { App }
import ./calendar { Grid, Row }
import ./moments { january_9, june }
import ./names { example_list }
import ./offices { Office }
import ./remarks { Setting }
import ./renamed_offices {
  dip_nets_in, first_notice, lake, lake_closure, lake_heading, pool_as, with_line,
}
import ./screens { Desk, export_key, f2, f3 }
import ./sections { under }
import ./test_offices { issue, office_with, problems_of, summary_of }

// June 21 to 23, with the caret in the draft's sentence if it has one.
fn Office.rows(self) -> List<Row> {
  list = @list()
  draft = @draft(list, january_9())
  by_caret = draft.sentences.flat_map(each => Setting.new(@ledger.sentences, draft, each).changes)
  grid = Grid { start: june(21), days: 3, cells_per_day: 4 }
  calendar.rows(@ledger.sentences, draft, by_caret, list, grid)
}

fn Office.desk(self) -> Desk {
  Desk { app: App.new(self), session: ui.Session.new((140, 60)), now: january_9() }
}

test "a renamed place keeps its cells, its lines and its position" {
  office = office_with(pool_as(lake), [first_notice])
  expect problems_of(office).is_empty()
  expect office.rows() == office_with(example_list, [first_notice]).rows().map(row => {
    Row { ..row, label: row.label.replace("John Day Pool", "Lake Umatilla") }
  })

  expect under(lake_heading, summary_of(office)) == under("The Dalles Pool", summary_of(office))

  var desk = office.desk()
  screen = desk.press("")
  expect screen.contains("Lake Umatilla") and not screen.contains("John Day Pool")
  expect not desk.press(f2).contains("To mend")
  expect desk.press(f3).contains(lake_heading)
}

test "a renamed place is shown wherever its line is moved to" {
  office =
    office_with("Places:\n{lake}\n{pool_as(lake).replace("\n{lake}\n", "\n")}", [first_notice])
  expect problems_of(office).is_empty() and office.rows()[0].label == "Lake Umatilla"
  expect summary_of(office).contains("is closed.\n\n{lake_heading}\n  Open to")
}

test "a closure under the new name overrides an opening under the old one" {
  var office = office_with(pool_as(lake), [first_notice])
  var desk = office.desk()
  screen = desk.paste(lake_closure)
  expect screen.contains("Closes Lake Umatilla for gillnets on Tue Jun 22")
  expect screen.lines().count(line => line.contains(" gillnets              │××××│████│")) == 1

  issue(edit office, lake_closure)
  expect under(lake_heading, office.unwritten[3].text).contains("""
        from 6 am to midnight on Mon Jun 21 (notice 1, sentence 2)
        from Wed Jun 23 to 6 pm Thu Jun 24 (notice 1, sentence 2)
    """)
  expect summary_of(office) == office.unwritten[3].text
}

test "the old name is refused, and Tab gives the new one" {
  news = "“John Day Pool” is now called “Lake Umatilla”."
  var desk = office_with(pool_as(lake), [first_notice]).desk()
  expect desk.paste(
    each(
      "John Day Pool is closed on June 22.",
      "The Dalles Pool and John Day Pool are closed on June 22.",
      "Dip nets are prohibited in John Day Pool on June 22.",
      "Zone 6 is closed on June 22, except John Day Pool.",
    )
  ).contains(news)
  expect desk.press(export_key).contains("Sentence 1 isn't understood")

  _ = desk.press("{export_key}\rLake U\t")
  expect desk.app.office.draft_text.ends_with("\nLake Umatilla")

  [problem] = problems_of(office_with(example_list.replace("\nJohn Day Pool\n", "\n{lake}\n"), [
    first_notice,
  ])) else panic("there isn't just one problem")
  expect problem.starts_with("Line ") and problem.ends_with(news)
}

test "a warning gives the new name, below the draft and in the preview" {
  var desk = office_with(pool_as(lake), ["John Day Pool {dip_nets_in}"]).desk()
  warning =
    "Excepted, but open anyway: Lake Umatilla for dip nets on Mon Jun 14 (notice 1, sentence 1)"
  expect desk.paste("Zone 6 is open to dip nets on June 14, except Lake Umatilla.")
    .contains(warning)
  preview = desk.press(export_key)
  expect preview.contains("Ready to export") and preview.contains("Sentence 1: {warning}")
}

test "gear is renamed in the same way" {
  var office = office_with(with_line(example_list, "hoop nets", "bag nets, formerly hoop nets"), [
    first_notice,
  ])
  expect summary_of(office)
      .count("\n  Open to dip nets, bag nets (formerly hoop nets) and hook and line:\n")
    == 4

  issue(edit office, "Bag nets are prohibited in all places on June 22.")
  expect summary_of(office).count("""
      Open to dip nets and hook and line:
        from 9 am Sat Jan 9 until further notice (notice 1, sentence 1)
      Open to bag nets (formerly hoop nets):
        from 9 am Sat Jan 9 through Mon Jun 21 (notice 1, sentence 1)
        from Wed Jun 23 until further notice (notice 1, sentence 1)
    """)
    == 4
  expect office.rows().count(row => row.label == "bag nets") == 4
}

test "a name can change again" {
  var office = office_with(pool_as(lake), [first_notice])
  issue(edit office, lake_closure)
  office.list_text = pool_as("Umatilla Pool, formerly {lake}")
  expect problems_of(office).is_empty()
  expect under("Umatilla Pool (formerly {lake})", summary_of(office))
    == under(lake_heading, office.unwritten[3].text)
}

test "a change of capitals alone lets a sentence use either" {
  office = office_with(example_list.replace("\ndip nets\n", "\nDip Nets, formerly dip nets\n"), [
    first_notice,
  ])
  expect problems_of(office).is_empty()
  var desk = office.desk()
  expect desk.paste("Zone 6 is closed to {each("dip nets", "Dip Nets")} on June 22.")
    .contains("Closes Zone 6 for Dip Nets on Tue Jun 22")
}

test "“formerly” with no name, or on a group's line, is a mistake" {
  (line, mistaken) = each(
    ("\nKlickitat River\n", "\nKlickitat River, formerly\n"),
    ("\ngillnets =", "\nnets, formerly gillnets ="),
  )
  expect office_with(example_list.replace(line, mistaken), [first_notice]).list().mistakes.size == 1
}

test "what has left the list is shown by the last name that a notice gave it" {
  var office = office_with(with_line(pool_as(lake), "hoop nets", "bag nets, formerly hoop nets"), [
    first_notice,
  ])
  issue(edit office, "Lake Umatilla is open to bag nets on June 22")
  office.list_text = with_line(pool_as("Wind River"), "hoop nets", "spears")
  labels = office.rows().map(row => row.label)
  expect labels.has("Lake Umatilla") and labels.has("bag nets")
  expect not labels.has("John Day Pool") and not labels.has("hoop nets")
}
