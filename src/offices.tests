import ./example_office { ledger_of }
import ./moments { june, test_now }

const opening = "Zone 6 is open to gillnets from June 14 through June 17"

fn office_with(notices: [Str], list_text: Str) -> Office {
  Office { ..Office.new(), list_text, ledger: Frozen.of(ledger_of(notices)) }
}

fn problems(office: Office, now: Minute) -> List<Text> { office.list_problems(office.list(), now) }

test "a name can't leave the list until it's closed or its hours are over" {
  renamed = names.example_list.replace("John Day Pool", "Lake Umatilla")
  office = office_with([opening], renamed)
  expect problems(office, test_now())
    == ["Put “John Day Pool” back on a line of its own. Notice 1 still has it open."]
  expect problems(office, june(18)).is_empty()

  closed = office_with([opening, "John Day Pool is closed until further notice"], renamed)
  expect problems(closed, test_now()).is_empty()
}

test "gear that's open can't become a group" {
  split =
    names.example_list.replace("\nset gillnets\n", "\nsmall\nlarge\nset gillnets = small, large\n")
  expect problems(office_with([opening], split), test_now())
    == ["Put “set gillnets” back on a line of its own. Notice 1 still has it open."]
}

test "adding to a group opens nothing" {
  office =
    office_with([opening], names.example_list.replace("Zone 6 =", "Zone 6 = Klickitat River,"))
  expect summary.summary_text(office.ledger.sentences, 1, office.list(), test_now())
    .contains("Klickitat River\n  Closed to all gear.")
}
