import time { Date }
import ./complaints { complaint }
import ./example_office { draft_after }
import ./hours { day, start_of }
import ./ledgers { Ledger }

const opening = "Zone 6 is open to gillnets"

test "a time on the 24-hour clock isn't taken for a year" {
  expect complaint("{opening} from June 14 0600 through June 17")
    .starts_with("[0600] Is this a time?")
  expect complaint("{opening} from June 14, 1800 until further notice")
    .starts_with("[1800] Is this a time?")
  expect complaint("{opening} from now through June 17 2030").starts_with("[2030] Is this a time?")
}

const far_year = "Write a year from 2026 to 2032."

test "a mistyped year is refused" {
  year = each(2017, 2000, 2025, 2033)
  expect complaint("{opening} from June 14, {year} until further notice.")
    .starts_with("[June 14, {year}] {far_year}")
}

test "last year is allowed, and so is five years on" {
  expect complaint("{opening} from June 14, {each(2026, 2032)} until further notice.") == "none"
}

test "a mistyped year is refused in an exception" {
  whole = "from June 14 until further notice, except"
  expect complaint("{opening} {whole} on June 15, 2072.").starts_with("[June 15, 2072.] {far_year}")
  expect complaint("{opening} {whole} on June 15, 2028.") == "none"
}

type HourOfDay = Int where 0 <= it <= 24
type MinuteOfHour = Int where 0 <= it < 60

// Every place where a date can stand.
const date_places = [
  "on DATE",
  "from DATE until further notice",
  "from DATE through June 17",
  "from now through DATE",
  "from noon DATE until further notice",
  "from now to noon DATE",
  "from 6 am to noon on DATE",
  "nightly from 8 pm to 4 am, from DATE until further notice",
  "until further notice, except John Day Pool on DATE",
  "until further notice, except John Day Pool from DATE until further notice",
]

test "no time of day is taken for a far year, after any date" (
  times: [(HourOfDay, MinuteOfHour, Bool)],
) {
  for (hour_of_day, minutes, has_comma) in times {
    digits = "{hour_of_day.zero_pad(2)}{(if hour_of_day == 24 { 0 } else { minutes }).zero_pad(2)}"
    is_year = ["2026", "2027", "2028"].has(digits) or (has_comma and hour_of_day == 20)
    date = "June 14{if has_comma { "," } else { "" }} {digits}"
    for ending in date_places {
      said = complaint("{opening} {ending.replace("DATE", date)}")
      is_backward = (ending.starts_with("from now") and digits < "2027")
        or (ending.ends_with("June 17") and digits > "2027")
      if is_backward and not ("2026" <= digits <= "2032") {
        expect said.starts_with("[{date}] {far_year}")
      } else if is_backward {
        expect said.contains("This ends before it begins")
      } else {
        expect said.starts_with("[{digits}] Is this a time?") == not is_year
      }
    }
  }
}

// Any later, and a year that's drawn could be 2100, which is refused as a time.
type ThisYear = Int where 2020 <= it <= 2087
type YearsAhead = Int where -12 <= it <= 12

// A slip in the year may also make the weekday wrong, the hours over or the stretch run backward.
test "a year is refused at its date just if it's before last year or over five years on" (
  this_year: ThisYear,
  is_new_years_eve: Bool,
  ahead: YearsAhead,
) {
  new_year = start_of(Date.of(this_year, 1, 1) else panic("every year has one"))
  (now, clock_year) = if is_new_years_eve {
    (new_year - 1, this_year - 1)
  } else {
    (new_year, this_year)
  }

  advice = "Write a year from {clock_year - 1} to {clock_year + 5}."
  for written_day in ["June 14", "Monday, June 14", "Feb 29"] {
    date = "{written_day}, {clock_year + ahead}"
    for ending in date_places {
      said = complaint("{opening} {ending.replace("DATE", date)}", now)
      if -1 <= ahead <= 5 {
        expect not said.contains("Write a year")
      } else {
        expect said.starts_with("[{date}] {advice}")
      }
    }
  }
}

type FourDigits = Int where 0 <= it <= 9999

test "no sentence with any other year is understood" (years: [FourDigits], has_comma: Bool) {
  for year in years.filter(each => each < 2026 or each > 2032) {
    date = "June 14{if has_comma { "," } else { "" }} {year.zero_pad(4)}"
    for ending in date_places {
      expect complaint("{opening} {ending.replace("DATE", date)}") != "none"
    }
  }
}

test "a year is still read as one" {
  expect complaint("{opening} from June 14{each(" 2026", " 2028", ", 2030")} until further notice")
    == "none"
}

test "a far year that can't be a time is refused as a year" {
  date = "June 14{each(", 2000", ", 2059", " 1998", " 2060", " 2401", " 9999")}"
  expect complaint("{opening} from {date} until further notice").starts_with("[{date}] {far_year}")
}

test "a possible time keeps its message, even after a far year" {
  ending = each(
    "from June 14, 2027 through June 17, 2100",
    "from June 14, 2000 through June 17, 2100",
    "from June 14, 2017 until further notice, except on June 15, 2100",
  )
  expect complaint("{opening} {ending}").starts_with("[2100] Is this a time?")
}

test "a far year is pointed at before the other date is asked for its year" {
  expect complaint("{opening} from June 14 through June 17, 2072")
    .starts_with("[June 17, 2072] {far_year}")
}

test "a year that's written once isn't given to just one of two dates" {
  expect complaint("{opening} from June 14 through June 17, 2028")
    .starts_with("[June 14] Add the year")
  expect complaint("{opening} from June 14, 2026 through June 17")
    .starts_with("[June 17] Add the year")
}

// Any of these can go without its year in the tests' June.
type Month = Int where 7 <= it <= 9
type DayOfMonth = Int where 1 <= it <= 3
type NearYear = Int where 2025 <= it <= 2029

fn date_in(year: Int, drawn: (Month, DayOfMonth)) -> Date {
  Date.of(year, drawn.0, drawn.1) else panic("every month has these days")
}

fn written(date: Date, has_year: Bool) -> Text {
  "{time.month_names[date.month - 1]} {date.day}{if has_year { ", {date.year}" } else { "" }}"
}

test "where one date of two has a year, the other is read as a fisher would, or is refused" (
  start: (Month, DayOfMonth),
  end: (Month, DayOfMonth),
  year: NearYear,
  start_has_it: Bool,
  is_exception: Bool,
) {
  // A fisher takes the shortest stretch that the words allow.
  new_years = if start <= end { 0 } else { 1 }
  first = date_in(if start_has_it { year } else { year - new_years }, start)
  last = date_in(first.year + new_years, end)
  phrase = "from {written(first, start_has_it)} through {written(last, not start_has_it)}"
  whole = if is_exception { "from January 1, 2026 until further notice, except " } else { "" }

  found = draft_after(Ledger.new(), "Zone 6 is closed {whole}{phrase}").sentences.first()
  unsaid_year = if start_has_it { last.year } else { first.year }
  expect (found is not none) == (unsaid_year == 2027)

  sentence = found else return
  span = if is_exception { sentence.exceptions[0].hours } else { sentence.scope.hours }
  expect span.from == start_of(first) and span.until == start_of(last) + day
}
