import ./example_office { draft_after }
import ./ledgers { Ledger }

// The words at fault in an opening that ends this way, and what's said about them.
fn complaint(ending: Str) -> Text {
  line = "Zone 6 is open to gillnets {ending}"
  :unread(_, mistake) = draft_after(Ledger.new(), line).lines[0].meaning else return "none"
  "[{line[mistake.start..mistake.end]}] {mistake.message}"
}

test "a time on the 24-hour clock isn't taken for a year" {
  expect complaint("from June 14 0600 through June 17").starts_with("[0600] Is this a time?")
  expect complaint("from June 14, 1800 until further notice").starts_with("[1800] Is this a time?")
  expect complaint("from now through June 17 2030").starts_with("[2030] Is this a time?")
}

type HourOfDay = Int where 0 <= it <= 24
type MinuteOfHour = Int where 0 <= it < 60

// Every place where a date can stand.
const date_places = [
  "on DATE",
  "from DATE until further notice",
  "from DATE through June 17",
  "from now through DATE",
  "from noon DATE until further notice",
  "from now to noon DATE",
  "from 6 am to noon on DATE",
  "nightly from 8 pm to 4 am, from DATE until further notice",
  "until further notice, except John Day Pool on DATE",
  "until further notice, except John Day Pool from DATE until further notice",
]

test "no time of day is taken for a far year, after any date" (
  times: [(HourOfDay, MinuteOfHour, Bool)],
) {
  for (hour_of_day, minutes, has_comma) in times {
    digits = "{hour_of_day.zero_pad(2)}{(if hour_of_day == 24 { 0 } else { minutes }).zero_pad(2)}"
    is_year = ["2026", "2027", "2028"].has(digits) or (has_comma and hour_of_day == 20)
    date = "June 14{if has_comma { "," } else { "" }} {digits}"
    for ending in date_places {
      said = complaint(ending.replace("DATE", date))
      is_backward = (ending.starts_with("from now") and digits < "2027")
        or (ending.ends_with("June 17") and digits > "2027")
      if is_backward {
        expect said.contains("This ends before it begins")
      } else {
        expect said.starts_with("[{digits}] Is this a time?") == not is_year
      }
    }
  }
}

test "a year is still read as one" {
  year = each(" 2026", " 2028", ", 2000", ", 2030", ", 2059", " 1998", " 2060", " 2401", " 9999")
  expect complaint("from June 14{year} until further notice") == "none"
}

test "a year that's written once isn't given to just one of two dates" {
  expect complaint("from June 14 through June 17, 2028").starts_with("[June 14] Add the year")
  expect complaint("from June 14, 2026 through June 17").starts_with("[June 17] Add the year")
}
