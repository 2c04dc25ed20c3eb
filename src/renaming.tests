// Renaming with "formerly", from the words of the list to the screen and the exported files.
import extra/term_ui as ui
import ./app { App }
import ./calendar { Grid, Row }
import ./histories { Alias }
import ./moments { january_9, june }
import ./name_rules
import ./names { example_list }
import ./offices { Blocked, Office }
import ./remarks { Setting }
import ./screens { Desk, export_key, f2, f3 }
import ./sections { under }
import ./test_offices { issue, office_with, problems_of, summary_of }

const first_notice = """
  Zone 6 is open to platform gear until further notice.
  Zone 6 is open to gillnets weekly from 6 am Monday to 6 pm Thursday, from June 14 through July 29, except Spring Creek Sanctuary.
  """

// Puts `line` in place of the line for `name`, and uses its new name in the groups.
fn with_line(list: Str, name: Str, line: Str) -> Text {
  list.lines()
    .map(each => {
      if each == name { copy line } else { each.replace(name, line.cut(',').0) }
    })
    .join("\n")
}

fn pool_as(line: Str) -> Text { with_line(example_list, "John Day Pool", line) }

const lake = "Lake Umatilla, formerly John Day Pool"
const lake_heading = "Lake Umatilla (formerly John Day Pool)"
const lake_closure = "Lake Umatilla is closed to gillnets on June 22."

// June 21 to 23, with the caret in the draft's sentence if it has one.
fn Office.rows(self) -> List<Row> {
  list = @list()
  draft = @draft(list, january_9())
  by_caret = draft.sentences.flat_map(each => Setting.new(@ledger.sentences, draft, each).changes)
  grid = Grid { start: june(21), days: 3, cells_per_day: 4 }
  calendar.rows(@ledger.sentences, draft, by_caret, list, grid)
}

fn Office.desk(self) -> Desk {
  Desk { app: App.new(self), session: ui.Session.new((140, 60)), now: january_9() }
}

test "a renamed place keeps its cells, its lines and its position" {
  office = office_with(pool_as(lake), [first_notice])
  expect problems_of(office).is_empty()
  expect office.rows() == office_with(example_list, [first_notice]).rows().map(row => {
    Row { ..row, label: row.label.replace("John Day Pool", "Lake Umatilla") }
  })

  expect under(lake_heading, summary_of(office)) == under("The Dalles Pool", summary_of(office))

  var desk = office.desk()
  screen = desk.press("")
  expect screen.contains("Lake Umatilla") and not screen.contains("John Day Pool")
  expect not desk.press(f2).contains("To mend")
  expect desk.press(f3).contains(lake_heading)
}

test "a renamed place is shown wherever its line is moved to" {
  office =
    office_with("Places:\n{lake}\n{pool_as(lake).replace("\n{lake}\n", "\n")}", [first_notice])
  expect problems_of(office).is_empty() and office.rows()[0].label == "Lake Umatilla"
  expect summary_of(office).contains("is closed.\n\n{lake_heading}\n  Open to")
}

test "a closure under the new name overrides an opening under the old one" {
  var office = office_with(pool_as(lake), [first_notice])
  var desk = office.desk()
  screen = desk.paste(lake_closure)
  expect screen.contains("Closes Lake Umatilla for gillnets on Tue Jun 22")
  expect screen.lines().count(line => line.contains(" gillnets              │××××│████│")) == 1

  issue(edit office, lake_closure)
  expect under(lake_heading, office.unwritten[3].text).contains("""
        from 6 am to midnight on Mon Jun 21 (notice 1, sentence 2)
        from Wed Jun 23 to 6 pm Thu Jun 24 (notice 1, sentence 2)
    """)
  expect summary_of(office) == office.unwritten[3].text
}

test "the old name is refused, and Tab gives the new one" {
  news = "“John Day Pool” is now called “Lake Umatilla”."
  var desk = office_with(pool_as(lake), [first_notice]).desk()
  expect desk.paste(
    each(
      "John Day Pool is closed on June 22.",
      "The Dalles Pool and John Day Pool are closed on June 22.",
      "Dip nets are prohibited in John Day Pool on June 22.",
      "Zone 6 is closed on June 22, except John Day Pool.",
    )
  ).contains(news)
  expect desk.press(export_key).contains("Sentence 1 isn't understood")

  _ = desk.press("{export_key}\rLake U\t")
  expect desk.app.office.draft_text.ends_with("\nLake Umatilla")

  [problem] = problems_of(office_with(example_list.replace("\nJohn Day Pool\n", "\n{lake}\n"), [
    first_notice,
  ])) else panic("there isn't just one problem")
  expect problem.starts_with("Line ") and problem.ends_with(news)
}

test "a warning gives the new name, below the draft and in the preview" {
  var desk = office_with(pool_as(lake), ["John Day Pool {dip_nets_in}"]).desk()
  warning =
    "Excepted, but open anyway: Lake Umatilla for dip nets on Mon Jun 14 (notice 1, sentence 1)"
  expect desk.paste("Zone 6 is open to dip nets on June 14, except Lake Umatilla.")
    .contains(warning)
  preview = desk.press(export_key)
  expect preview.contains("Ready to export") and preview.contains("Sentence 1: {warning}")
}

test "gear is renamed in the same way" {
  var office = office_with(with_line(example_list, "hoop nets", "bag nets, formerly hoop nets"), [
    first_notice,
  ])
  expect summary_of(office)
      .count("\n  Open to dip nets, bag nets (formerly hoop nets) and hook and line:\n")
    == 4

  issue(edit office, "Bag nets are prohibited in all places on June 22.")
  expect summary_of(office).count("""
      Open to dip nets and hook and line:
        from 9 am Sat Jan 9 until further notice (notice 1, sentence 1)
      Open to bag nets (formerly hoop nets):
        from 9 am Sat Jan 9 through Mon Jun 21 (notice 1, sentence 1)
        from Wed Jun 23 until further notice (notice 1, sentence 1)
    """)
    == 4
  expect office.rows().count(row => row.label == "bag nets") == 4
}

test "a name can change again" {
  var office = office_with(pool_as(lake), [first_notice])
  issue(edit office, lake_closure)
  office.list_text = pool_as("Umatilla Pool, formerly {lake}")
  expect problems_of(office).is_empty()
  expect under("Umatilla Pool (formerly {lake})", summary_of(office))
    == under(lake_heading, office.unwritten[3].text)
}

test "a change of capitals alone lets a sentence use either" {
  office = office_with(example_list.replace("\ndip nets\n", "\nDip Nets, formerly dip nets\n"), [
    first_notice,
  ])
  expect problems_of(office).is_empty()
  var desk = office.desk()
  expect desk.paste("Zone 6 is closed to {each("dip nets", "Dip Nets")} on June 22.")
    .contains("Closes Zone 6 for Dip Nets on Tue Jun 22")
}

test "a former name is found whatever its capitals, but a present one isn't" {
  expect problems_of(office_with(pool_as("Lake Umatilla, formerly the john day pool"), [
    first_notice,
  ])).is_empty()
  expect problems_of(office_with(pool_as("John Day POOL"), [first_notice])).size == 1
}

test "“formerly” with no name, or on a group's line, is a mistake" {
  (line, mistaken) = each(
    ("\nKlickitat River\n", "\nKlickitat River, formerly\n"),
    ("\ngillnets =", "\nnets, formerly gillnets ="),
  )
  expect office_with(example_list.replace(line, mistaken), [first_notice]).list().mistakes.size == 1
}

fn put_back(name: Str, notice: Size) -> Text {
  "Put “{name}” back on a line of its own. Notice {notice} still has it open. If it has a new name, write “NEW NAME, formerly {name}”."
}

test "a misspelled former name leaves the place off the list" {
  var office = office_with(pool_as("Lake Umatilla, formerly John Day Pol"), [first_notice])
  expect issue(edit office, lake_closure) fails Blocked { .. }
  expect problems_of(office) == [put_back("John Day Pool", 1)]
}

// The list has lost the line for `gone`, which is now given as a former name of `kept`.
fn joining(kept: Str, gone: Str) -> Text {
  example_list
    .replace("\n{gone}\n", "\n")
    .replace(gone, kept)
    .replace("\n{kept}\n", "\n{kept}, formerly {gone}\n")
}

test "“formerly” can't join two that notices have kept apart" {
  (kept, gone) = each(
    ("The Dalles Pool", "John Day Pool"),
    ("Bonneville Pool", "Spring Creek Sanctuary"),
    ("dip nets", "set gillnets"),
  )
  var office = office_with(joining(kept, gone), [first_notice])
  expect issue(edit office, "Klickitat River is closed on June 22.") fails Blocked { .. }
  expect problems_of(office)[0].contains("can't join what your notices have kept apart")
  for place in ["Bonneville Pool", "Spring Creek Sanctuary", "The Dalles Pool", "John Day Pool"] {
    expect under(place, summary_of(office)).count("(notice 1, sentence 2)")
      == under(place, office.unwritten[1].text).count("(notice 1, sentence 2)")
  }
}

// The pool was closed, respelled without "formerly" and opened, and now has its first name back.
fn respelled_and_back(name: Str) -> Office {
  var office = office_with(pool_as(name), [first_notice, "Zone 6 is closed until further notice"])
  issue(edit office, "{name} is open to dip nets on June 22")
  office.list_text = pool_as("John Day Pool, formerly {name}")
  office
}

test "a name that was respelled without “formerly” can be joined only if just its capitals changed" {
  office = respelled_and_back("John Day POOL")
  expect problems_of(office).is_empty()
  expect under("John Day Pool (formerly John Day POOL)", summary_of(office))
    == "  Open to dip nets:\n    on Tue Jun 22 (notice 3, sentence 1)"
  expect respelled_and_back(each("Jon Day Pool", "The John Day Pool")).has_a_joined_line()
}

const lake_opening = "Lake Umatilla is open to set gillnets on August 3."

// An office that renamed the pool, exported these, and then changed its list again.
fn after_renaming(notices: [Str], list_text: Str) -> Office {
  var office = office_with(pool_as(lake), [first_notice])
  for text in notices { issue(edit office, text) }
  office.list_text = list_text
  office
}

test "a closure under the new name stands, whatever then becomes of the line" {
  (line, heading) = each(
    ("John Day Pool", "John Day Pool"),
    ("Umatilla Pool, formerly John Day Pool", "Umatilla Pool (formerly John Day Pool)"),
    ("John Day Pool, formerly Lake Umatilla", "John Day Pool (formerly Lake Umatilla)"),
  )
  office = after_renaming([lake_closure], pool_as(line))
  expect problems_of(office).is_empty()
  expect under(heading, summary_of(office)) == under(lake_heading, office.unwritten[3].text)
}

test "“formerly” can go once the old name's notices are closed, and they stay closed" {
  office = after_renaming(
    ["Lake Umatilla is closed until further notice.", lake_opening],
    pool_as("Lake Umatilla"),
  )
  expect problems_of(office).is_empty() and not summary_of(office).contains("John Day")
  expect under("Lake Umatilla", summary_of(office))
    == "  Open to set gillnets:\n    on Tue Aug 3 (notice 3, sentence 1)"
}

test "the names of one place can't be put on two lines" {
  second = each("John Day Pool", "Wind River, formerly John Day Pool")
  var office = after_renaming([lake_opening], pool_as("Lake Umatilla") + "\nPlaces:\n{second}")
  expect issue(edit office, lake_closure) fails Blocked { .. }
  expect problems_of(office)[0].contains("this is the same place as “Lake Umatilla”")
  expect under("Lake Umatilla", summary_of(office)) == under(lake_heading, office.unwritten[3].text)
}

test "what has left the list is shown by the last name that a notice gave it" {
  var office = office_with(with_line(pool_as(lake), "hoop nets", "bag nets, formerly hoop nets"), [
    first_notice,
  ])
  issue(edit office, "Lake Umatilla is open to bag nets on June 22")
  office.list_text = with_line(pool_as("Wind River"), "hoop nets", "spears")
  labels = office.rows().map(row => row.label)
  expect labels.has("Lake Umatilla") and labels.has("bag nets")
  expect not labels.has("John Day Pool") and not labels.has("hoop nets")
}

test "a name stays on its line while a notice that used it has something open" {
  (line, name, notice) = each(
    ("Lake Umatilla", "John Day Pool", 1),
    ("Umatilla Pool, formerly Lake Umatilla", "John Day Pool", 1),
    ("John Day Pool", "Lake Umatilla", 2),
    ("Umatilla Pool, formerly John Day Pool", "Lake Umatilla", 2),
  )
  var office = after_renaming([lake_opening], pool_as(line))
  expect problems_of(office) == [put_back(name, notice)]
  expect issue(edit office, "Zone 6 is closed on June 22") fails Blocked { .. }
}

test "“formerly” can't join a place that's open to one that came later" {
  (kept, gone) = each(("Klickitat River", "John Day Pool"), ("John Day Pool", "Klickitat River"))
  closure = "Klickitat River is closed until further notice"
  office = office_with(joining(kept, gone), [first_notice, closure])
  expect office.has_a_joined_line() and problems_of(office).has(put_back("John Day Pool", 1))
}

test "a later place can't take a former name of one that's still on the list" {
  var office = after_renaming([lake_closure], pool_as(lake))
  issue(edit office, "Klickitat River is closed on June 22")
  office.list_text = pool_as("Lake Umatilla")
    .replace("\nKlickitat River\n", "\nKlickitat River, formerly John Day Pool\n")
  expect problems_of(office)[0].contains("this is the same place as “Lake Umatilla”")
}

test "a place that takes over a given-up name takes over that one's other names too" {
  var office = Office.new()
  for line in ["Cedar", "Ash, formerly Cedar", "Birch"] {
    office.list_text = "Gear:\nnets\nPlaces:\n{line}"
    issue(edit office, "All places are closed until further notice")
  }

  // An earlier version would issue this with "Ash, formerly Birch".
  office.draft_text = "All places are closed until further notice"
  var ledger = copy office.ledger.value
  alias = Alias { kind: :place, filed_as: "Birch", name: "Ash" }
  ledger.issue(office.draft(office.list(), january_9()), [alias])
  office.ledger = Frozen.of(ledger)

  office.list_text = "Gear:\nnets\nPlaces:\nBirch\nCedar"
  expect problems_of(office)[0].contains("this is the same place as “Birch”")
}

test "a list that goes back to the first of three spellings is still sound after an export" {
  var office = Office.new()
  for line in ["Fir", "fir", "FIR", "Fir, formerly FIR, formerly fir"] {
    office.list_text = "Gear:\nnets\nPlaces:\n{line}"
    issue(edit office, "All places are closed until further notice")
  }

  expect problems_of(office).is_empty()
}

fn Office.has_a_joined_line(self) -> Bool {
  @list().mistakes.any(mistake => mistake.message.starts_with(name_rules.kept_apart))
}

test "“formerly” can't open a closed place by joining it to one that came later" {
  notices = [
    "The Dalles Pool is closed until further notice.",
    "John Day Pool is open to dip nets until further notice.",
  ]
  present = each("The Dalles Pool", "the dalles pool", "Dalles Pool")
  list_text = joining("The Dalles Pool", "John Day Pool").replace("The Dalles Pool", present)
  var office = office_with(list_text, notices)
  expect office.has_a_joined_line()
  expect issue(edit office, "Klickitat River is closed on June 22") fails Blocked { .. }
  expect under("John Day Pool", summary_of(office)).starts_with("  Open to dip nets:")
  expect summary_of(office).count("Open to") == 1

  office.list_text = example_list
  expect problems_of(office).is_empty()
  expect under("John Day Pool", summary_of(office)).starts_with("  Open to dip nets:")
  expect under("The Dalles Pool", summary_of(office)) == "  Closed to all gear."
}

test "“formerly” can't join two places to a third that took their place" {
  upper =
    pool_as("Upper Pools").replace("\nThe Dalles Pool\n", "\n").replace("The Dalles Pool, ", "")
  var office =
    office_with(upper, ["The Dalles Pool and John Day Pool are closed until further notice."])
  issue(edit office, "Upper Pools is open to dip nets until further notice.")
  office.list_text =
    with_line(upper, "Upper Pools", "Upper Pools, formerly The Dalles Pool, formerly John Day Pool")
  expect office.has_a_joined_line()
}

test "a name that a notice has only excepted can't be joined to another either" {
  notice = "Zone 6 is open to set gillnets on June 14, except all gear in John Day Pool and Klickitat River."
  (kept, gone) = each(("Klickitat River", "The Dalles Pool"), ("set gillnets", "dip nets"))
  expect office_with(joining(kept, gone), [notice]).has_a_joined_line()
}

const dip_nets_in = "is open to dip nets until further notice."

// Notices have opened the pool under both of its names, and its line now has just the new one.
fn lake_alone() -> Office {
  var office = office_with(pool_as(lake), ["John Day Pool {dip_nets_in}"])
  issue(edit office, "Lake Umatilla {dip_nets_in}")
  office.list_text = pool_as("Lake Umatilla")
  office
}

test "an old name can't come to mean other water" {
  var office = lake_alone()
  expect problems_of(office).is_empty()

  added = each("John Day pool", "The John Day Pool", "John Day Pool = Klickitat River")
  office.list_text = office.list_text.replace("\nZone 6 =", "\n{added}\nZone 6 =")
  expect office.list().mistakes.map(mistake => office.list_text.lines()[mistake.line]) == [added]
  expect issue(edit office, "Zone 6 is closed until further notice.") fails Blocked { .. }
}

test "a group can't take a place's latest name, and the lower of their lines has the mistake" {
  var office = lake_alone()
  (pool, group) = ("John Day Pool", "Lake Umatilla = Klickitat River")
  (upper, lower) = each((pool, group), (group, pool))
  office.list_text = example_list
    .replace(", {pool}", "")
    .replace("\n{pool}\nKlickitat River\n", "\nKlickitat River\n{upper}\n{lower}\n")
  [mistake] = office.list().mistakes else panic("there isn't just one mistake")
  expect office.list_text.lines()[mistake.line] == lower
  expect mistake.message
    == "“Lake Umatilla” is “John Day Pool” in your notices, so it can't name anything else."
}

test "respelling a renamed place's latest name doesn't part it from its old one" {
  var office = lake_alone()
  office.list_text = pool_as("Lake UMATILLA")
  issue(edit office, "Lake Umatilla is closed until further notice.")
  expect not summary_of(office).contains("Open to")

  office.list_text.add("\nPlaces:\nJohn Day Pool")
  expect problems_of(office)[0].contains("this is the same place as “Lake UMATILLA”")
}
