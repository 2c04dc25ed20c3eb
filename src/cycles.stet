// The patterns that one phrase can name: daily hours on some weekdays, or a weekly stretch.
import ./hours { Minute, Window, all_day, day }
import ./patterns { Pattern, Slot, time_of_week, week }

// These count from Monday.
pub type Weekday = Int where 0 <= it < 7
pub type Weekdays = [Bool; 7]

pub const all_weekdays: Weekdays = [true; 7]

// Weekdays with no times are daily hours whose window is all day.
pub type Cycle = daily(Window, Weekdays) | weekly(Slot)

pub const no_break: Cycle = :daily(all_day, all_weekdays)

// The daily hours that a date with no time goes by. A weekly stretch is cut off at midnight.
pub fn Cycle.window(self) -> Window {
  match self {
    :daily(window, _) => window
    :weekly(_) => all_day
  }
}

// Daily hours belong to the weekday on which they begin.
pub spec fn Cycle.has(self, minute: Minute) -> Bool {
  time = time_of_week(minute)
  match self {
    :daily(window, days) =>
      window.has(minute % day) and days[(time - window.opens).floor_mod(week) / day]
    :weekly(slot) =>
      (time - slot.opens).floor_mod(week) < (slot.closes - slot.opens).floor_mod(week)
  }
}

// The stretch that begins on this date, as its dates and times would be typed, has the minute.
spec fn Cycle.has_from(self, date_start: Int, minute: Minute) -> Bool {
  weekday = (date_start / day + 5).floor_mod(7)
  match self {
    :daily(window, days) => {
      last_date = if window.opens < window.closes { date_start } else { date_start + day }
      days[weekday] and date_start + window.opens <= minute < last_date + window.closes
    }
    :weekly(slot) => {
      monday = date_start - weekday * day
      last_monday = if slot.opens < slot.closes { monday } else { monday + week }
      weekday == slot.opens / day and monday + slot.opens <= minute < last_monday + slot.closes
    }
  }
}

// However far ahead, a cycle is just what it would be if every week were typed out by date.
pub proof fn is_as_if_typed_by_date(cycle: Cycle, minute: Minute) {
  claim cycle.has(minute) == any date: Int { cycle.has_from(date * day, minute) }

  spec opens = match cycle {
    :daily(window, _) => minute - (minute - window.opens).floor_mod(day)
    :weekly(slot) => minute - (time_of_week(minute) - slot.opens).floor_mod(week)
  }

  prove if cycle.has(minute) { cycle.has_from(opens.floor_div(day) * day, minute) }
}

pub fn Cycle.pattern(self) -> Pattern {
  claim every minute: Minute { result.has(time_of_week(minute)) == @has(minute) }

  match self {
    :weekly(slot) => Pattern.of([slot])
    :daily(window, days) => {
      if not window.is_all_day() { return on_days(window, days, true) }
      if days == all_weekdays { return :always }

      // Whole days may touch, so they're what is left once the others are taken out.
      Pattern.always.without(on_days(window, days, false))
    }
  }
}

fn on_days(window: Window, days: Weekdays, wanted: Bool) -> Pattern {
  claim every minute: Minute {
    result.has(time_of_week(minute))
      == (window.has(minute % day)
        and days[(time_of_week(minute) - window.opens).floor_mod(week) / day] == wanted)
  }

  var slots = List<Slot>()
  for weekday in 0..7 {
    opens = weekday * day + window.opens
    if days[weekday] == wanted {
      slots.push(Slot { opens, closes: (opens + window.length()) % week })
    }
  }

  Pattern.of(slots)
}

// The cycle that has just this slot. A day or more takes a weekly stretch, unless it's whole days.
pub fn of_slot(slot: Slot) -> Cycle {
  window = Window { opens: slot.opens % day, closes: slot.closes % day }
  if slot.length() >= day and window != all_day { return :weekly(slot) }

  var days = [false; 7]
  for offset in 0..slot.length().ceil_div(day) { days[(slot.opens / day + offset) % 7] = true }
  :daily(window, days)
}

// Cycles are of one kind if they differ only in their weekdays.
pub fn Cycle.kind(self) -> Cycle {
  if self is :daily(window, _) { :daily(window, all_weekdays) } else { self }
}

// On how many days of the week it begins.
pub fn Cycle.day_count(self) -> Size {
  match self {
    :daily(_, days) => days.count(is_named => is_named)
    :weekly(_) => 1
  }
}

// The fewest cycles that make up the pattern, with no slot split between two.
pub fn making_up(pattern: Pattern) -> List<Cycle> {
  :only(slots) = pattern else return [no_break]
  var found = List<Cycle>()
  for slot in slots.value {
    cycle = of_slot(slot)
    if cycle is :daily(_, more)
        and edit found.first_where(other => other.kind() == cycle.kind()) is some(:daily(_, days)) {
      for weekday in 0..7 { days[weekday] = days[weekday] or more[weekday] }
    } else {
      found.push(cycle)
    }
  }

  found
}
