// Daily hours, weekdays and weekly stretches in English, both read and written, without their
// dates.
import ./cycles { Cycle, Weekday, Weekdays, all_weekdays }
import ./dates {
  accept_time, clock_text, closing_text, is_month, read_time, weekday_named, weekday_names,
}
import ./hours { Window, all_day, day }
import ./patterns { Slot, week }
import ./words { Reader, joined }

// Returns none, and reads nothing, if no hours that repeat come next.
pub fn accept_cycle(edit reader: Reader) -> Cycle? {
  lead = read_lead(edit reader)
  times = read_times(edit reader, lead)
  read_weekdays_after(edit reader, times)
}

// The word that comes before the times of a cycle.
pub type Lead = weekly | daily | unsaid

pub fn read_lead(edit reader: Reader) -> Lead {
  if reader.accept("weekly") { return :weekly }
  if reader.accept_any(["daily", "nightly", "each day"]) { :daily } else { :unsaid }
}

// Returns the cycle that the times make by themselves, or none if there are no times.
pub fn read_times(edit reader: Reader, lead: Lead) -> Cycle? {
  if lead is :weekly { return :weekly(read_slot(edit reader)) }
  if lead is :unsaid and not times_of_weekdays_come_next(edit reader) { return none }

  start = reader.position
  window = read_window(edit reader)
  if lead is :unsaid and window.passes_midnight() {
    fail reader.mistake_since(start, "These hours pass midnight, so begin them with “nightly”.")
  }

  :daily(window, all_weekdays)
}

// Narrows those times to any weekdays that come next. A weekly stretch has named its own.
pub fn read_weekdays_after(edit reader: Reader, times: Cycle?) -> Cycle? {
  if times is some(:weekly(_)) { return times }
  days = accept_weekdays(edit reader) else return times
  :daily(times?.window() else all_day, days)
}

// Only its end tells "from 6 am to 8 pm on Mondays" from "from 6 am to 8 pm on Monday, June 14".
fn times_of_weekdays_come_next(edit reader: Reader) -> Bool {
  start = reader.position
  has_times = reader.accept("from")
    and accept_time(edit reader) is not none
    and reader.accept_any(["to", "until"])
    and accept_time(edit reader) is not none
  _ = reader.accept("on")
  found = has_times and weekdays_come_next(reader)
  reader.go_back_to(start)
  found
}

fn read_window(edit reader: Reader) -> Window {
  start = reader.position
  _ = reader.accept("from")
  opens = read_time(edit reader)
  if not reader.accept("until") { reader.demand("to") }
  window = Window { opens: opens % day, closes: read_time(edit reader) % day }
  if window.is_all_day() {
    fail reader.mistake_since(start, "These two times are the same.")
  }

  window
}

// Reads what follows "weekly".
fn read_slot(edit reader: Reader) -> Slot {
  _ = reader.accept("from")
  start = reader.position
  first_time = read_time(edit reader)
  if first_time == day {
    fail reader.mistake_since(start, "Which midnight? Write “12 am” for the start of a day.")
  }

  opens = read_weekday_after_time(edit reader) * day + first_time
  if not reader.accept("until") { reader.demand("to") }
  last_time = read_time(edit reader)
  closes = (read_weekday_after_time(edit reader) * day + last_time) % week
  if opens == closes {
    fail reader.mistake_since(start, "This begins and ends at the same moment of the week.")
  }

  Slot { opens, closes }
}

fn read_weekday_after_time(edit reader: Reader) -> Weekday {
  _ = reader.accept("on")
  read_weekday(edit reader)
}

fn plural_weekday(key: Str) -> Weekday? {
  try weekday_names.find_where(name => key == "{name.lower_ascii()}s")
}

fn read_weekday(edit reader: Reader) -> Weekday {
  key = reader.peek()?.key else ""
  found = plural_weekday(key)
    else weekday_named(key)
    else fail reader.expected("a weekday, as in “Monday”")
  reader.advance()
  found
}

// A weekday that's followed by a month is a part of a date.
pub fn weekdays_come_next(reader: Reader) -> Bool {
  word = reader.peek() else return false
  if plural_weekday(word.key) is not none { return true }
  weekday_named(word.key) is not none and not is_month(reader.peek(1)?.key else "")
}

// Reads weekdays and ranges of them that are joined by commas or "and".
fn accept_weekdays(edit reader: Reader) -> Weekdays? {
  var days = [false; 7], end = reader.position
  _ = reader.accept("on")
  while weekdays_come_next(reader) {
    (first, count) = read_range(edit reader)
    for offset in 0..count { days[(first + offset) % 7] = true }
    end = reader.position
    if not reader.accept("and") and reader.peek()?.follows_comma != true { break }
  }

  reader.go_back_to(end)
  if days.has(true) { days } else { none }
}

// Returns the first weekday, and how many there are.
fn read_range(edit reader: Reader) -> (Weekday, Int) {
  start = reader.position
  is_plural = plural_weekday(reader.peek()?.key else "") is not none
  first = read_weekday(edit reader)
  if not reader.accept("through") {
    if is_plural { return (first, 1) }
    fail reader.mistake_since(start, "Add a date, or write “{plural(first)}” for every week.")
  }

  last = read_weekday(edit reader)
  if last == first {
    fail reader.mistake_since(start, "These two weekdays are the same.")
  }

  (first, (last - first).floor_mod(7) + 1)
}

pub fn cycle_text(cycle: Cycle) -> Text {
  match cycle {
    :weekly(slot) => {
      first = "{clock_text(slot.opens % day)} {weekday_names[slot.opens / day]}"
      last_day = (slot.closes - 1).floor_mod(week) / day
      "weekly from {first} to {closing_text(slot.closes % day)} {weekday_names[last_day]}"
    }
    :daily(window, days) => {
      if window.is_all_day() { return "on {weekdays_text(days)}" }
      times = "from {clock_text(window.opens)} to {closing_text(window.closes)}"
      if days == all_weekdays { return "daily {times}" }
      "{if window.passes_midnight() { "nightly " } else { "" }}{times} on {weekdays_text(days)}"
    }
  }
}

fn plural(weekday: Weekday) -> Text { "{weekday_names[weekday]}s" }

// Three or more are a range, if there's no gap in them.
fn weekdays_text(days: Weekdays) -> Text {
  named = List.filled_by(7, weekday => weekday).filter(weekday => days[weekday])
  [first] = named.filter(weekday => not days[(weekday + 6) % 7])
    else return joined(named.map(weekday => plural(weekday)))
  names = List.filled_by(named.size, offset => plural((first + offset) % 7))
  if names.size < 3 { joined(names) } else { "{names[0]} through {names[names.size - 1]}" }
}
