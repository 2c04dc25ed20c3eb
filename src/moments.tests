// Times for tests.
import time { Date }
import ./cycles { Cycle, all_weekdays }
import ./hours { Hours, Minute, Window, hour, start_of }
import ./patterns { Pattern }

pub fn moment(month: Int, day_of_month: Int, hour_of_day: Int = 0, year: Int = 2027) -> Minute {
  date = Date.of(year, month, day_of_month) else panic("there's no such date")
  start_of(date) + hour_of_day * hour
}

// An hour of a day in June 2027, when the 14th is a Monday.
pub fn june(day_of_month: Int, hour_of_day: Int = 0) -> Minute {
  moment(6, day_of_month, hour_of_day)
}

// Most tests are set at 9 am on Thursday, June 10.
pub fn test_now() -> Minute { june(10, 9) }

// Others are set before the season, at 9 am on a Saturday.
pub fn january_9() -> Minute { moment(1, 9, 9) }

pub fn every_day(window: Window) -> Pattern { Cycle.daily(window, all_weekdays).pattern() }

pub fn between(from: Minute, until: Minute, daily: (Int, Int) = (0, 0)) -> Hours {
  window = Window { opens: daily.0 * hour, closes: daily.1 * hour }
  Hours.of(from, until, every_day(window)) else panic("those hours are empty")
}

// Where each of the first stretches begins and ends, up to a hundred of them.
pub fn stretches_of(span: Hours) -> List<(Minute, Minute)> {
  var found = List<(Minute, Minute)>(), from = span.from
  while found.size < 100 and span.from_on(from)?.first_stretch() is some(stretch) {
    from = stretch.until
    found.push((stretch.from, stretch.until))
  }

  found
}
