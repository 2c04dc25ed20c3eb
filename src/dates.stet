// Dates and clock times in English, both read and written.
import time { Date }
import ./hours { ClockTime, Minute, date_of, day, hour }
import ./words { Reader, Word }

pub const weekday_names = [
  "Monday", "Tuesday", "Wednesday", "Thursday", "Friday", "Saturday", "Sunday",
]

pub fn weekday_name(date: Date) -> Str { weekday_names[date.weekday() - 1] }

pub fn month_and_day(date: Date) -> Text { "{time.month_names[date.month - 1][..3]} {date.day}" }

pub fn full_date_text(date: Date) -> Text {
  "{weekday_name(date)}, {time.month_names[date.month - 1]} {date.day}, {date.year.zero_pad(4)}"
}

// Around New Year, taking a date to be in this year could be wrong by a whole one: in December,
// "from January 3 until further notice" would open the river at once. So a date that's over a month
// ago, or within a month of a year ahead, has to have its year.
fn goes_without_year(date: Date, now: Minute) -> Bool {
  today = date_of(now)
  date.year == today.year and -31 <= time.days_between(today, date) <= 365 - 31
}

// A reader takes "June 14 through June 17, 2028" for four days. So the two ends of a stretch both
// need their years if they're a year or more apart.
pub fn both_need_years(first: Date, last: Date) -> Bool {
  (first.year + 1, first.month, first.day) <= (Int(last.year), last.month, last.day)
}

pub fn date_text(date: Date, now: Minute, needs_year: Bool = false) -> Text {
  is_short = goes_without_year(date, now) and not needs_year
  year = if is_short { "" } else { ", {date.year.zero_pad(4)}" }
  "{weekday_name(date)[..3]} {month_and_day(date)}{year}"
}

pub fn clock_text(clock: ClockTime) -> Text {
  if clock == 12 * hour { return "noon" }
  minutes = if clock % hour == 0 { "" } else { ":{(clock % hour).zero_pad(2)}" }
  "{(clock / hour + 11) % 12 + 1}{minutes} {if clock < 12 * hour { "am" } else { "pm" }}"
}

pub fn closing_text(clock: ClockTime) -> Text {
  if clock == 0 { "midnight" } else { clock_text(clock) }
}

pub fn moment_text(minute: Minute) -> Text {
  "{clock_text(minute % day)} {full_date_text(date_of(minute))}"
}

// Minutes into a day. "Midnight" is the day's end, and "12 am" is its start.
pub type TimeInDay = Int where 0 <= it <= day

// Returns none, and reads nothing, if no time comes next.
pub fn accept_time(edit reader: Reader) -> TimeInDay? {
  if reader.accept_any(["noon", "12 noon"]) { return 12 * hour }
  if reader.accept_any(["midnight", "12 midnight"]) { return day }

  start = reader.position
  key = copy (try reader.peek()).key
  if not key[0].is_digit() { return none }
  reader.advance()

  // The "am" may be a word of its own.
  digits_end = key.bytes.find_where(byte => not byte.is_digit() and byte != ':') else key.size
  var half = copy key[digits_end..]
  if half.is_empty() and reader.peek() is some(next) {
    half = copy next.key
    reader.advance()
  }

  // A word has lost one final period, but the sentence's own may have followed that of "p.m.".
  if reader.is_done() and half is "a.m." | "p.m." { _ = half.pop() }

  clock_time(key[..digits_end], half)
    else fail reader.mistake_since(start, "Write a time as in “6 am”, “6:30 pm” or “noon”.")
}

pub fn read_time(edit reader: Reader) -> TimeInDay {
  accept_time(edit reader) else fail reader.expected("a time, as in “6 am”")
}

fn clock_time(digits: Str, half: Str) -> TimeInDay? {
  (hour_digits, minute_digits) = digits.cut(':')
  if minute_digits is some(typed) and typed.size != 2 { return none }
  hour_number = try hour_digits.to_int()
  minutes = try (minute_digits else "00").to_int()
  if not (1 <= hour_number <= 12 and 0 <= minutes < hour) { return none }

  match half {
    "am" | "a.m" => hour_number % 12 * hour + minutes
    "pm" | "p.m" => (hour_number % 12 + 12) * hour + minutes
    else => none
  }
}

// A name can be cut to its first three letters or more.
fn find_name(key: Str, names: [Str]) -> Size? {
  names.find_where(name => key.size >= 3 and name.lower_ascii().starts_with(key))
}

pub fn weekday_named(key: Str) -> Size? { find_name(key, weekday_names) }

pub fn is_month(key: Str) -> Bool { find_name(key, time.month_names) is not none }

// Reads one of the names, and returns its position.
fn accept_name(edit reader: Reader, names: [Str]) -> Size? {
  found = try find_name((try reader.peek()).key, names)
  reader.advance()
  found
}

// How far a typed year may be from this one.
const years_back = 1
const years_ahead = 5

// Every date that has been read is from last year to five years after this one.
pub spec fn has_read_only_near_years(now: Minute) -> Bool {
  every read_date(_, _) returned typed { -1 <= typed.date.year - date_of(now).year <= 5 }
}

// `year` is the word that gave the year, if it wasn't left out. `start` and `end` are bytes.
pub data TypedDate { date: Date, year: Word?, start: Size, end: Size }

// Reads a date such as "Monday, June 14, 2027". The weekday and the year can be left out.
// A year that's too far off is still read, and becomes the reader's objection.
pub fn read_date(edit reader: Reader, now: Minute) -> TypedDate {
  claim if succeeds and reader.objection is none {
    (old reader).objection is none and -1 <= result.date.year - date_of(now).year <= 5
  }

  start = reader.position
  weekday = accept_name(edit reader, weekday_names)
  month =
    accept_name(edit reader, time.month_names) else fail reader.expected("a date, as in “June 14”")
  day_number = accept_day_number(edit reader) else fail reader.expected("the day of the month")
  typed_year = accept_year(edit reader)
  this_year = Int(date_of(now).year)
  year = typed_year?.key.to_int() else this_year
  (earliest, latest) = (this_year - years_back, this_year + years_ahead)
  if not (earliest <= year <= latest) {
    reader.object_since(
      start,
      "Write a year from {earliest} to {latest}. If you meant a time, write it as in “8 pm June 14”.",
    )
  }

  date = Date.of(year, month + 1, day_number)
    else fail reader.mistake_since(start, "There's no such date in {year}.")
  if typed_year is none and not goes_without_year(date, now) {
    fail reader.mistake_since(start, "Add the year, since this date is far from today.")
  }

  if weekday is some(typed) and typed + 1 != date.weekday() {
    fail reader.mistake_since(start, "Check the weekday: that date is {full_date_text(date)}.")
  }

  bytes = reader.bytes_since(start)
  TypedDate { date, year: typed_year, start: bytes.0, end: bytes.1 }
}

fn accept_day_number(edit reader: Reader) -> Int? {
  key = (try reader.peek()).key
  has_ending = ["st", "nd", "rd", "th"].any(ending => key.ends_with(ending))
  number = try (if has_ending { key[..key.size - 2] } else { key[..] }).to_int()
  reader.advance()
  number
}

fn accept_year(edit reader: Reader) -> Word? {
  word = copy (try reader.peek())
  if word.key.size != 4 or not word.key.bytes.all(byte => byte.is_digit()) { return none }
  reader.advance()
  word
}
