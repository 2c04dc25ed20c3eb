import ./moments { june, test_now }
import ./test_offices { office_with, problems_of, summary_of }

const opening = "Zone 6 is open to gillnets from June 14 through June 17"

test "a name can't leave the list until it's closed or its hours are over" {
  renamed = names.example_list.replace("John Day Pool", "Lake Umatilla")
  office = office_with(renamed, [opening], test_now())
  expect problems_of(office, test_now()) == [
    "Put “John Day Pool” back on a line of its own. Notice 1 still has it open. If it has a new name, write “NEW NAME, formerly John Day Pool”.",
  ]
  expect problems_of(office, june(18)).is_empty()

  closed =
    office_with(renamed, [opening, "John Day Pool is closed until further notice"], test_now())
  expect problems_of(closed, test_now()).is_empty()
}

test "gear that's open can't become a group" {
  split =
    names.example_list.replace("\nset gillnets\n", "\nsmall\nlarge\nset gillnets = small, large\n")
  expect problems_of(office_with(split, [opening], test_now()), test_now()) == [
    "Put “set gillnets” back on a line of its own. Notice 1 still has it open. If it has a new name, write “NEW NAME, formerly set gillnets”.",
  ]
}

test "adding to a group opens nothing" {
  office = office_with(
    names.example_list.replace("Zone 6 =", "Zone 6 = Klickitat River,"),
    [opening],
    test_now(),
  )
  expect summary_of(office, test_now()).contains("Klickitat River\n  Closed to all gear.")
}

test "an export puts the draft in force, and makes its two files" {
  var office = office_with(names.example_list, [opening], test_now())
  office.unwritten.clear()
  office.draft_text =
    "John Day Pool is closed from now until further notice.\n\nNote: The run is low."
  office.export(test_now())
  expect office.draft_text.is_empty() and office.ledger.notices.size == 2
  expect office.unwritten.map(file => file.name) == ["notice-002.txt", "summary-002.txt"]
  expect office.unwritten[0].text == """
    FISHERY NOTICE 2
    Issued at 9 am Thursday, June 10, 2027.

    1. John Day Pool is closed from now until further notice.
    Note: The run is low.

    Earlier notices stay in force for any places, gear and hours that this one does not cover.

    """
  expect office.unwritten[1].text.contains("John Day Pool\n  Closed to all gear.")
}

test "a notice prints both periods of “p.m..”, as they were typed" {
  draft_text = "Zone 6 is open to gillnets on June 14, except daily from 1 p.m. to 3 p.m.."
  var office = Office { ..Office.new(), draft_text }
  office.export(test_now())
  expect office.unwritten[0].text.contains("\n1. {draft_text}\n")
}

test "nothing is exported while the list needs mending" {
  var office = office_with(
    each("Gear:\nspears\nPlaces:\nWind River", "oops\n{names.example_list}"),
    [opening],
    test_now(),
  )
  office.draft_text = "All places are closed until further notice"
  expect office.export(test_now()) fails Blocked { .. }
}

test "a draft's years go by the clock at its export, whenever it was typed" {
  draft_text = "Zone 6 is open to gillnets from June 14, 2026 until further notice"
  new_year = june(1) + 214 * hours.day
  var office = Office { ..Office.new(), draft_text }
  expect office.export(new_year) fails Blocked { .. }
  expect office.export(new_year - 1) succeeds
}

test "an export that's still unwritten stays as it was when another follows it" {
  var office = Office { ..Office.new(), draft_text: opening }
  office.export(test_now())
  waiting = copy office.unwritten
  office.draft_text = "Zone 6 is closed until further notice"
  office.export(june(11))
  expect office.unwritten.size == 4 and office.unwritten[..2] == waiting
  expect waiting[1].text.contains("Open to") and not office.unwritten[3].text.contains("Open to")
}
