import ./histories { Alias }
import ./moments { january_9 }
import ./names { example_list }
import ./offices { Blocked, Office }
import ./renamed_offices {
  after_renaming, dip_nets_in, first_notice, lake, lake_closure, lake_heading, lake_opening,
  pool_as, put_back, with_line,
}
import ./sections { under }
import ./test_offices { issue, office_with, problems_of, summary_of }

// The list has lost the line for `gone`, which is now given as a former name of `kept`.
fn joining(kept: Str, gone: Str) -> Text {
  example_list
    .replace("\n{gone}\n", "\n")
    .replace(gone, kept)
    .replace("\n{kept}\n", "\n{kept}, formerly {gone}\n")
}

fn has_a_joined_line(office: Office) -> Bool {
  office.list().mistakes.any(mistake => mistake.message.starts_with(kept_apart))
}

// The pool was closed, respelled without "formerly" and opened, and now has its first name back.
fn respelled_and_back(name: Str) -> Office {
  var office = office_with(pool_as(name), [first_notice, "Zone 6 is closed until further notice"])
  issue(edit office, "{name} is open to dip nets on June 22")
  office.list_text = pool_as("John Day Pool, formerly {name}")
  office
}

// Notices have opened the pool under both of its names, and its line now has just the new one.
fn lake_alone() -> Office {
  var office = office_with(pool_as(lake), ["John Day Pool {dip_nets_in}"])
  issue(edit office, "Lake Umatilla {dip_nets_in}")
  office.list_text = pool_as("Lake Umatilla")
  office
}

// Which place a line is.
test "a former name is found whatever its capitals, but a present one isn't" {
  expect problems_of(office_with(pool_as("Lake Umatilla, formerly the john day pool"), [
    first_notice,
  ])).is_empty()
  expect problems_of(office_with(pool_as("John Day POOL"), [first_notice])).size == 1
}

test "a closure under the new name stands, whatever then becomes of the line" {
  (line, heading) = each(
    ("John Day Pool", "John Day Pool"),
    ("Umatilla Pool, formerly John Day Pool", "Umatilla Pool (formerly John Day Pool)"),
    ("John Day Pool, formerly Lake Umatilla", "John Day Pool (formerly Lake Umatilla)"),
  )
  office = after_renaming([lake_closure], pool_as(line))
  expect problems_of(office).is_empty()
  expect under(heading, summary_of(office)) == under(lake_heading, office.unwritten[3].text)
}

test "respelling a renamed place's latest name doesn't part it from its old one" {
  var office = lake_alone()
  office.list_text = pool_as("Lake UMATILLA")
  issue(edit office, "Lake Umatilla is closed until further notice.")
  expect not summary_of(office).contains("Open to")

  office.list_text.add("\nPlaces:\nJohn Day Pool")
  expect problems_of(office)[0].contains("this is the same place as “Lake UMATILLA”")
}

test "a list that goes back to the first of three spellings is still sound after an export" {
  var office = Office.new()
  for line in ["Fir", "fir", "FIR", "Fir, formerly FIR, formerly fir"] {
    office.list_text = "Gear:\nnets\nPlaces:\n{line}"
    issue(edit office, "All places are closed until further notice")
  }

  expect problems_of(office).is_empty()
}

// No place has two lines.
test "the names of one place can't be put on two lines" {
  second = each("John Day Pool", "Wind River, formerly John Day Pool")
  var office = after_renaming([lake_opening], pool_as("Lake Umatilla") + "\nPlaces:\n{second}")
  expect issue(edit office, lake_closure) fails Blocked { .. }
  expect problems_of(office)[0].contains("this is the same place as “Lake Umatilla”")
  expect under("Lake Umatilla", summary_of(office)) == under(lake_heading, office.unwritten[3].text)
}

test "a later place can't take a former name of one that's still on the list" {
  var office = after_renaming([lake_closure], pool_as(lake))
  issue(edit office, "Klickitat River is closed on June 22")
  office.list_text = pool_as("Lake Umatilla")
    .replace("\nKlickitat River\n", "\nKlickitat River, formerly John Day Pool\n")
  expect problems_of(office)[0].contains("this is the same place as “Lake Umatilla”")
}

test "a place that takes over a given-up name takes over that one's other names too" {
  var office = Office.new()
  for line in ["Cedar", "Ash, formerly Cedar", "Birch"] {
    office.list_text = "Gear:\nnets\nPlaces:\n{line}"
    issue(edit office, "All places are closed until further notice")
  }

  // An earlier version would issue this with "Ash, formerly Birch".
  office.draft_text = "All places are closed until further notice"
  var ledger = copy office.ledger.value
  alias = Alias { kind: :place, filed_as: "Birch", name: "Ash" }
  ledger.issue(office.draft(office.list(), january_9()), [alias])
  office.ledger = Frozen.of(ledger)

  office.list_text = "Gear:\nnets\nPlaces:\nBirch\nCedar"
  expect problems_of(office)[0].contains("this is the same place as “Birch”")
}

// No line takes in two places.
test "“formerly” can't join two that notices have kept apart" {
  (kept, gone) = each(
    ("The Dalles Pool", "John Day Pool"),
    ("Bonneville Pool", "Spring Creek Sanctuary"),
    ("dip nets", "set gillnets"),
  )
  var office = office_with(joining(kept, gone), [first_notice])
  expect issue(edit office, "Klickitat River is closed on June 22.") fails Blocked { .. }
  expect problems_of(office)[0].contains("can't join what your notices have kept apart")
  for place in ["Bonneville Pool", "Spring Creek Sanctuary", "The Dalles Pool", "John Day Pool"] {
    expect under(place, summary_of(office)).count("(notice 1, sentence 2)")
      == under(place, office.unwritten[1].text).count("(notice 1, sentence 2)")
  }
}

test "“formerly” can't join a place that's open to one that came later" {
  (kept, gone) = each(("Klickitat River", "John Day Pool"), ("John Day Pool", "Klickitat River"))
  closure = "Klickitat River is closed until further notice"
  office = office_with(joining(kept, gone), [first_notice, closure])
  expect has_a_joined_line(office) and problems_of(office).has(put_back("John Day Pool", 1))
}

test "“formerly” can't open a closed place by joining it to one that came later" {
  notices = [
    "The Dalles Pool is closed until further notice.",
    "John Day Pool is open to dip nets until further notice.",
  ]
  present = each("The Dalles Pool", "the dalles pool", "Dalles Pool")
  list_text = joining("The Dalles Pool", "John Day Pool").replace("The Dalles Pool", present)
  var office = office_with(list_text, notices)
  expect has_a_joined_line(office)
  expect issue(edit office, "Klickitat River is closed on June 22") fails Blocked { .. }
  expect under("John Day Pool", summary_of(office)).starts_with("  Open to dip nets:")
  expect summary_of(office).count("Open to") == 1

  office.list_text = example_list
  expect problems_of(office).is_empty()
  expect under("John Day Pool", summary_of(office)).starts_with("  Open to dip nets:")
  expect under("The Dalles Pool", summary_of(office)) == "  Closed to all gear."
}

test "“formerly” can't join two places to a third that took their place" {
  upper =
    pool_as("Upper Pools").replace("\nThe Dalles Pool\n", "\n").replace("The Dalles Pool, ", "")
  var office =
    office_with(upper, ["The Dalles Pool and John Day Pool are closed until further notice."])
  issue(edit office, "Upper Pools is open to dip nets until further notice.")
  office.list_text =
    with_line(upper, "Upper Pools", "Upper Pools, formerly The Dalles Pool, formerly John Day Pool")
  expect has_a_joined_line(office)
}

test "a name that a notice has only excepted can't be joined to another either" {
  notice = "Zone 6 is open to set gillnets on June 14, except all gear in John Day Pool and Klickitat River."
  (kept, gone) = each(("Klickitat River", "The Dalles Pool"), ("set gillnets", "dip nets"))
  expect has_a_joined_line(office_with(joining(kept, gone), [notice]))
}

test "a name that was respelled without “formerly” can be joined only if just its capitals changed" {
  office = respelled_and_back("John Day POOL")
  expect problems_of(office).is_empty()
  expect under("John Day Pool (formerly John Day POOL)", summary_of(office))
    == "  Open to dip nets:\n    on Tue Jun 22 (notice 3, sentence 1)"
  expect has_a_joined_line(respelled_and_back(each("Jon Day Pool", "The John Day Pool")))
}

// A renamed place keeps its names.
test "an old name can't come to mean other water" {
  var office = lake_alone()
  expect problems_of(office).is_empty()

  added = each("John Day pool", "The John Day Pool", "John Day Pool = Klickitat River")
  office.list_text = office.list_text.replace("\nZone 6 =", "\n{added}\nZone 6 =")
  expect office.list().mistakes.map(mistake => office.list_text.lines()[mistake.line]) == [added]
  expect issue(edit office, "Zone 6 is closed until further notice.") fails Blocked { .. }
}

test "a group can't take a place's latest name, and the lower of their lines has the mistake" {
  var office = lake_alone()
  (pool, group) = ("John Day Pool", "Lake Umatilla = Klickitat River")
  (upper, lower) = each((pool, group), (group, pool))
  office.list_text = example_list
    .replace(", {pool}", "")
    .replace("\n{pool}\nKlickitat River\n", "\nKlickitat River\n{upper}\n{lower}\n")
  [mistake] = office.list().mistakes else panic("there isn't just one mistake")
  expect office.list_text.lines()[mistake.line] == lower
  expect mistake.message
    == "“Lake Umatilla” is “John Day Pool” in your notices, so it can't name anything else."
}
