// Hours in English, both read and written. Whatever is written here reads back as the same hours.
import ./cycle_words { accept_cycle, cycle_text, weekdays_come_next }
import ./cycles { Cycle, no_break }
import ./dates {
  TimeInDay, TypedDate, accept_time, both_need_years, clock_text, closing_text, date_text,
  has_read_only_near_years, read_date, read_time,
}
import ./hours { ClockTime, Hours, Minute, Window, all_day, date_of, day, end_of_time, start_of }
import ./patterns { time_of_week }
import ./runs { Run }
import ./words { Reader }

// One end of a stretch of time. A whole date takes in the daily hours that begin on that date.
type Bound = exactly(Minute) | whole_date(Midnight)
type Midnight = Minute where it % day == 0

// A bound, and the date that it was written with.
data End { bound: Bound, typed: TypedDate? = none }

fn End.undated(minute: Minute) -> End { End { bound: :exactly(minute) } }

fn End.whole(typed: TypedDate) -> End { End { bound: :whole_date(start_of(typed.date)), typed } }

fn End.at(time: TimeInDay, typed: TypedDate) -> End {
  End { bound: :exactly(start_of(typed.date) + time), typed }
}

pub fn hours_come_next(reader: Reader) -> Bool {
  word = reader.peek() else return false
  word.key is "from" | "on" | "until" | "daily" | "nightly" | "each" | "weekly"
    or weekdays_come_next(reader)
}

// `daily` is the window as it was written. `span` is where the dates begin and end, whatever
// repeats within them, and is none if there are none.
pub data Reading { hours: Hours, daily: Window, dates: List<TypedDate>, span: (Int, Int)? }

// For an exception, `excepted_from` is the window that was written in its sentence. An exception
// may give hours that repeat with no dates, and they then have no start or end.
pub fn read_hours(edit reader: Reader, now: Minute, excepted_from: Window? = none) -> Reading {
  claim if succeeds and reader.objection is none {
    (old reader).objection is none and has_read_only_near_years(now)
  }

  start = reader.position
  typed = accept_cycle(edit reader)
  if reader.peek()?.key is not some("from" | "until") { reader.note_joint(reader.position) }
  has_no_dates = typed is not none and not hours_come_next(reader)
  cycle = typed else no_break
  is_every_day = cycle.day_count() == 7
  if has_no_dates and excepted_from is none and not is_every_day {
    fail reader.expected("the dates: “from”, “on” or “until further notice”")
  }

  is_undated = has_no_dates and excepted_from is not none
  (first, last) = if is_undated {
    (End.undated(0), End.undated(end_of_time))
  } else {
    read_bounds(edit reader, now)
  }

  // A weekly stretch has times of its own, so its sentence's nights don't move its dates.
  nights = if cycle is :weekly(_) { all_day } else { excepted_from else all_day }
  (from, until) = stretch(first.bound, last.bound, cycle.window(), nights)
  if until > end_of_time {
    fail reader.mistake_since(start, "That's after the year 9999.")
  }

  if until <= from {
    fail reader.mistake_since(
      start,
      "This ends before it begins. A date with no year is in this year.",
    )
  }

  meant = if typed is none { cycle } else { by_the_night(cycle, nights) }
  found = Hours.of(from, until, meant.pattern()) else {
    if is_every_day {
      fail reader.mistake_since(start, "Those daily hours don't fall between those times.")
    }

    fail reader.mistake_since(start, "Those hours never fall within those dates.")
  }

  dates = [first, last].filter_map(end => end.typed)
  span = if is_undated { none } else { whole_span(first.bound, last.bound, cycle.window()) }
  Reading { hours: found, daily: cycle.window(), dates, span }
}

// Each whole date counts in full, and the small hours of a night belong to the date before.
fn whole_span(first: Bound, last: Bound, daily: Window) -> (Int, Int) {
  turn = if daily.passes_midnight() { daily.closes } else { 0 }
  stretch(first, last, Window { opens: turn, closes: turn }, all_day)
}

// A weekday with no times that's excepted from hours that pass midnight is the night that begins on
// it.
fn by_the_night(cycle: Cycle, excepted_from: Window) -> Cycle {
  // A night is taken, all of it, just if it begins on one of the weekdays.
  claim if cycle is :daily(own, days)
      and own.is_all_day()
      and 0 < excepted_from.closes < excepted_from.opens {
    every minute: Minute, night_began: Minute {
      if night_began % day == excepted_from.opens
          and night_began
            <= minute
            < night_began - excepted_from.opens + day + excepted_from.closes {
        result.has(minute) == days[time_of_week(night_began) / day]
      }
    }
  }

  if cycle is :daily(own, days) and own.is_all_day() and excepted_from.passes_midnight() {
    return :daily(excepted_from, days)
  }

  cycle
}

// Where the bounds begin and end. A whole date goes by its `own` daily hours. If it has none, and
// is excepted from hours that pass midnight, it's the night that begins on that date.
fn stretch(first: Bound, last: Bound, own: Window, excepted_from: Window) -> (Int, Int) {
  // A night is in the stretch, all of it, just if it begins within the dates.
  claim if own.is_all_day() and 0 < excepted_from.closes < excepted_from.opens {
    every minute: Minute {
      if excepted_from.has(minute % day) {
        (result.0 <= minute < result.1)
          == is_between(first, last, minute, minute - (minute - excepted_from.opens).floor_mod(day))
      }
    }
  }

  window = if own.is_all_day() and excepted_from.passes_midnight() { excepted_from } else { own }
  from = match first {
    :exactly(minute) => Int(minute)
    :whole_date(date_start) => date_start + window.opens
  }

  until = match last {
    :exactly(minute) => Int(minute)
    :whole_date(date_start) => date_start
      + window.closes
      + if is_within_a_day(window) { 0 } else { day }
  }

  (from, until)
}

// An exact bound goes by the minute itself, and a whole date by when the minute's night began.
spec fn is_between(first: Bound, last: Bound, minute: Minute, night_began: Int) -> Bool {
  has_begun = match first {
    :exactly(from) => from <= minute
    :whole_date(date_start) => date_start <= night_began
  }

  has_begun and match last {
    :exactly(until) => minute < until
    :whole_date(date_start) => night_began < date_start + day
  }
}

fn is_within_a_day(window: Window) -> Bool { window.opens < window.closes }

fn read_bounds(edit reader: Reader, now: Minute) -> (End, End) {
  claim if succeeds and reader.objection is none {
    (old reader).objection is none and has_read_only_near_years(now)
  }

  if reader.accept("until further notice") { return (End.undated(now), End.undated(end_of_time)) }
  if reader.accept("on") {
    only = End.whole(read_date(edit reader, now))
    return (only, only)
  }

  if not reader.accept("from") {
    fail reader.expected("the hours: “from”, “on”, “daily” or “until further notice”")
  }

  if reader.accept("now") { return (End.undated(now), read_end(edit reader, now)) }

  start = reader.position
  opens = accept_time(edit reader) else {
    first = End.whole(read_date(edit reader, now))
    return (first, read_end(edit reader, now))
  }

  if reader.accept_any(["to", "until"]) {
    return read_rest_of_one_day(edit reader, opens % day, now)
  }

  if opens == day {
    fail reader.mistake_since(start, "Which midnight? Write “12 am” for the start of a date.")
  }

  first = End.at(opens, read_date_after_time(edit reader, now))
  (first, read_end(edit reader, now))
}

fn read_date_after_time(edit reader: Reader, now: Minute) -> TypedDate {
  _ = reader.accept("on")
  read_date(edit reader, now)
}

// Reads what follows "from 6 am to", as in "6 pm on June 14".
fn read_rest_of_one_day(edit reader: Reader, opens: ClockTime, now: Minute) -> (End, End) {
  start = reader.position
  closes = read_time(edit reader)
  if closes <= opens {
    fail reader.mistake_since(start, "This isn't later the same day, so give each time its date.")
  }

  date = read_date_after_time(edit reader, now)
  (End.at(opens, date), End.at(closes, date))
}

fn read_end(edit reader: Reader, now: Minute) -> End {
  if reader.accept("until further notice") { return End.undated(end_of_time) }

  is_inclusive = reader.accept("through")
  if not is_inclusive and not reader.accept_any(["to", "until"]) {
    fail reader.expected("“to”, “through” or “until further notice”")
  }

  if accept_time(edit reader) is some(closes) {
    return End.at(closes, read_date_after_time(edit reader, now))
  }

  // Readers disagree about whether "to June 17" takes in the 17th.
  if not is_inclusive {
    fail reader.expected("a time (or use “through” for a whole last day)")
  }

  End.whole(read_date(edit reader, now))
}

pub fn run_text(run: Run, now: Minute) -> Text {
  if run.cycle == no_break { return bounds_text(run, now) }
  "{cycle_text(run.cycle)}, {bounds_text(run, now)}"
}

fn bounds_text(run: Run, now: Minute) -> Text {
  (window, is_endless) = (run.cycle.window(), run.until == end_of_time)

  // Overnight hours always get their times, so that nobody has to guess about the last night.
  is_overnight = window.passes_midnight()
  begins_with_date = not is_overnight and run.from % day == window.opens
  ends_with_date = not is_overnight and run.until % day == window.closes
  (first_date, last_date) = (date_of(run.from), date_of(run.until - 1))
  has_years = not is_endless and both_need_years(first_date, last_date)
  (first, last) = (date_text(first_date, now, has_years), date_text(last_date, now, has_years))
  (opens, closes) = (clock_text(run.from % day), closing_text(run.until % day))

  if first_date == last_date and not is_endless {
    if begins_with_date and ends_with_date { return "on {first}" }
    return "from {opens} to {closes} on {first}"
  }

  beginning = if begins_with_date { "from {first}" } else { "from {opens} {first}" }
  if is_endless { return "{beginning} until further notice" }
  if ends_with_date { "{beginning} through {last}" } else { "{beginning} to {closes} {last}" }
}
