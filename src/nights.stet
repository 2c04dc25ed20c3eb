// The night rule. Where a sentence's daily hours pass midnight, a weekday or date with no times in
// one of its exceptions is the whole night that begins on it.
import ./cycles { Cycle, no_break }
import ./hours { Minute, Window, all_day, day }
import ./patterns { time_of_week }
import ./when { Bound, Extent, TypedHours, span_of }

// What an exception's hours come to, given the daily hours that were typed in its sentence.
pub fn excepted_extent(typed: TypedHours, excepted_from: Window) -> Extent {
  // A weekly stretch has times of its own, so its sentence's nights don't move its dates.
  nights = if typed.cycle is some(:weekly(_)) { all_day } else { excepted_from }
  (from, until) = span_by_the_night(typed.first.bound, typed.last.bound, typed.window(), nights)
  cycle = if typed.cycle is some(own) { by_the_night(own, nights) } else { no_break }
  Extent { cycle, from, until }
}

// The rule for weekdays.
fn by_the_night(cycle: Cycle, excepted_from: Window) -> Cycle {
  // A night is taken, all of it, just if it begins on one of the weekdays.
  claim if cycle is :daily(own, days)
      and own.is_all_day()
      and 0 < excepted_from.closes < excepted_from.opens {
    every minute: Minute, night_began: Minute {
      if night_began % day == excepted_from.opens
          and night_began
            <= minute
            < night_began - excepted_from.opens + day + excepted_from.closes {
        result.has(minute) == days[time_of_week(night_began) / day]
      }
    }
  }

  if cycle is :daily(own, days) and own.is_all_day() and excepted_from.passes_midnight() {
    return :daily(excepted_from, days)
  }

  cycle
}

// The rule for dates. Those that have daily hours of their `own` go by those.
fn span_by_the_night(first: Bound, last: Bound, own: Window, excepted_from: Window) -> (Int, Int) {
  // A night is in the span, all of it, just if it begins within the dates.
  claim if own.is_all_day() and 0 < excepted_from.closes < excepted_from.opens {
    every minute: Minute {
      if excepted_from.has(minute % day) {
        (result.0 <= minute < result.1)
          == is_between(first, last, minute, minute - (minute - excepted_from.opens).floor_mod(day))
      }
    }
  }

  window = if own.is_all_day() and excepted_from.passes_midnight() { excepted_from } else { own }
  span_of(first, last, window.opens, window.length())
}

// An exact bound goes by the minute itself, and a whole date by when the minute's night began.
spec fn is_between(first: Bound, last: Bound, minute: Minute, night_began: Int) -> Bool {
  has_begun = match first {
    :exactly(from) => from <= minute
    :whole_date(date_start) => date_start <= night_began
  }

  has_begun and match last {
    :exactly(until) => minute < until
    :whole_date(date_start) => night_began < date_start + day
  }
}
