// Hours in English, both read and written. Whatever is written here reads back as the same hours.
import ./cycle_words { accept_cycle, cycle_text, weekdays_come_next }
import ./cycles { Cycle, no_break }
import ./dates {
  TimeInDay, TypedDate, accept_time, both_need_years, clock_text, closing_text, date_text,
  has_read_only_near_years, read_date, read_time,
}
import ./hours { ClockTime, Hours, Minute, Window, all_day, date_of, day, end_of_time, start_of }
import ./schedules { Schedule }
import ./words { Reader }

// One end of a stretch of time. A whole date takes in the daily hours that begin on that date.
pub type Bound = exactly(Minute) | whole_date(Midnight)
pub type Midnight = Minute where it % day == 0

// A bound, and the date that it was written with.
pub data End { bound: Bound, typed: TypedDate? = none }

fn End.undated(minute: Minute) -> End { End { bound: :exactly(minute) } }

fn End.whole(typed: TypedDate) -> End { End { bound: :whole_date(start_of(typed.date)), typed } }

fn End.at(time: TimeInDay, typed: TypedDate) -> End {
  End { bound: :exactly(start_of(typed.date) + time), typed }
}

pub fn hours_come_next(reader: Reader) -> Bool {
  word = reader.peek() else return false
  word.key is "from" | "on" | "until" | "daily" | "nightly" | "each" | "weekly"
    or weekdays_come_next(reader)
}

// Hours as they were typed: what repeats, if anything does, and the two ends of their dates.
pub data TypedHours { cycle: Cycle?, first: End, last: End, is_undated: Bool = false }

// Only an exception may give hours that repeat with no dates. They then have no start or end.
pub fn TypedHours.undated(cycle: Cycle) -> TypedHours {
  TypedHours { cycle, first: End.undated(0), last: End.undated(end_of_time), is_undated: true }
}

pub fn TypedHours.dates(self) -> List<TypedDate> { [@first, @last].filter_map(end => end.typed) }

// The daily hours that a whole date goes by.
pub fn TypedHours.window(self) -> Window { @cycle?.window() else all_day }

// Where the dates begin and end if each counts in full, whatever repeats within them. A date is
// then 24 hours long. Under nightly hours it begins when the night before ends, since those small
// hours belong to the earlier date.
pub fn TypedHours.whole_span(self) -> (Int, Int) {
  begins = if @window().passes_midnight() { @window().closes } else { 0 }
  span_of(@first.bound, @last.bound, begins, day)
}

// Where the bounds begin and end, if a whole date is `length` minutes from the time `begins` on it.
pub fn span_of(first: Bound, last: Bound, begins: ClockTime, length: Int) -> (Int, Int) {
  from = match first {
    :exactly(minute) => Int(minute)
    :whole_date(date_start) => date_start + begins
  }

  until = match last {
    :exactly(minute) => Int(minute)
    :whole_date(date_start) => date_start + begins + length
  }

  (from, until)
}

// What typed hours come to, before it's known whether they have any minutes.
pub data Extent { cycle: Cycle, from: Int, until: Int }

fn TypedHours.extent(self) -> Extent {
  (from, until) = span_of(@first.bound, @last.bound, @window().opens, @window().length())
  Extent { cycle: @cycle else no_break, from, until }
}

// A mistake is put down to the words that have been read since `start`.
pub fn Extent.checked(self, reader: Reader, start: Size) -> Hours {
  if @until > end_of_time {
    fail reader.mistake_since(start, "That's after the year 9999.")
  }

  if @until <= @from {
    fail reader.mistake_since(
      start,
      "This ends before it begins. A date with no year is in this year.",
    )
  }

  Hours.of(@from, @until, @cycle.pattern()) else {
    if @cycle.day_count() == 7 {
      fail reader.mistake_since(start, "Those daily hours don't fall between those times.")
    }

    fail reader.mistake_since(start, "Those hours never fall within those dates.")
  }
}

pub data Reading { hours: Hours, typed: TypedHours }

// Reads a sentence's own hours, which always have dates.
pub fn read_hours(edit reader: Reader, now: Minute) -> Reading {
  claim if succeeds and reader.objection is none {
    (old reader).objection is none and has_read_only_near_years(now)
  }

  start = reader.position
  cycle = accept_cycle(edit reader)
  if cycle is some(found) and found.day_count() < 7 and not hours_come_next(reader) {
    fail reader.expected("the dates: “from”, “on” or “until further notice”")
  }

  (first, last) = read_ends(edit reader, now)
  typed = TypedHours { cycle, first, last }
  Reading { hours: typed.extent().checked(reader, start), typed }
}

pub fn read_ends(edit reader: Reader, now: Minute) -> (End, End) {
  claim if succeeds and reader.objection is none {
    (old reader).objection is none and has_read_only_near_years(now)
  }

  if reader.accept("until further notice") { return (End.undated(now), End.undated(end_of_time)) }
  if reader.accept("on") {
    only = End.whole(read_date(edit reader, now))
    return (only, only)
  }

  if not reader.accept("from") {
    fail reader.expected("the hours: “from”, “on”, “daily” or “until further notice”")
  }

  if reader.accept("now") { return (End.undated(now), read_end(edit reader, now)) }

  start = reader.position
  opens = accept_time(edit reader) else {
    first = End.whole(read_date(edit reader, now))
    return (first, read_end(edit reader, now))
  }

  if reader.accept_any(["to", "until"]) {
    return read_rest_of_one_day(edit reader, opens % day, now)
  }

  if opens == day {
    fail reader.mistake_since(start, "Which midnight? Write “12 am” for the start of a date.")
  }

  first = End.at(opens, read_date_after_time(edit reader, now))
  (first, read_end(edit reader, now))
}

fn read_date_after_time(edit reader: Reader, now: Minute) -> TypedDate {
  _ = reader.accept("on")
  read_date(edit reader, now)
}

// Reads what follows "from 6 am to", as in "6 pm on June 14".
fn read_rest_of_one_day(edit reader: Reader, opens: ClockTime, now: Minute) -> (End, End) {
  start = reader.position
  closes = read_time(edit reader)
  if closes <= opens {
    fail reader.mistake_since(start, "This isn't later the same day, so give each time its date.")
  }

  date = read_date_after_time(edit reader, now)
  (End.at(opens, date), End.at(closes, date))
}

fn read_end(edit reader: Reader, now: Minute) -> End {
  if reader.accept("until further notice") { return End.undated(end_of_time) }

  is_inclusive = reader.accept("through")
  if not is_inclusive and not reader.accept_any(["to", "until"]) {
    fail reader.expected("“to”, “through” or “until further notice”")
  }

  if accept_time(edit reader) is some(closes) {
    return End.at(closes, read_date_after_time(edit reader, now))
  }

  // Readers disagree about whether "to June 17" takes in the 17th.
  if not is_inclusive {
    fail reader.expected("a time (or use “through” for a whole last day)")
  }

  End.whole(read_date(edit reader, now))
}

pub fn schedule_text(schedule: Schedule, now: Minute) -> Text {
  if schedule.cycle == no_break { return bounds_text(schedule, now) }
  "{cycle_text(schedule.cycle)}, {bounds_text(schedule, now)}"
}

fn bounds_text(schedule: Schedule, now: Minute) -> Text {
  (window, is_endless) = (schedule.cycle.window(), schedule.until == end_of_time)

  // Overnight hours always get their times, so that nobody has to guess about the last night.
  is_overnight = window.passes_midnight()
  begins_with_date = not is_overnight and schedule.from % day == window.opens
  ends_with_date = not is_overnight and schedule.until % day == window.closes
  (first_date, last_date) = (date_of(schedule.from), date_of(schedule.until - 1))
  has_years = not is_endless and both_need_years(first_date, last_date)
  (first, last) = (date_text(first_date, now, has_years), date_text(last_date, now, has_years))
  (opens, closes) = (clock_text(schedule.from % day), closing_text(schedule.until % day))

  if first_date == last_date and not is_endless {
    if begins_with_date and ends_with_date { return "on {first}" }
    return "from {opens} to {closes} on {first}"
  }

  beginning = if begins_with_date { "from {first}" } else { "from {opens} {first}" }
  if is_endless { return "{beginning} until further notice" }
  if ends_with_date { "{beginning} through {last}" } else { "{beginning} to {closes} {last}" }
}
