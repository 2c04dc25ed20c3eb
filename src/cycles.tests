import ./hours { hour }
import ./moments { june }

const nights = Window { opens: 20 * hour, closes: 4 * hour }
const weekend: Weekdays = [false, false, false, false, false, true, true]

test "a night belongs to the weekday on which it begins" {
  pattern = Cycle.daily(nights, weekend).pattern()
  expect not pattern.has(time_of_week(june(19, 2))) and pattern.has(time_of_week(june(21, 2)))
}

test "whole days that follow one another are one slot" {
  expect Cycle.daily(all_day, weekend).pattern() == Pattern.of([Slot { opens: 5 * day, closes: 0 }])
}

test "daily hours are found again in their pattern" (window: Window, days: Weekdays) {
  if not days.has(true) { return }
  cycle: Cycle = :daily(if window.is_all_day() { all_day } else { window }, days)
  expect making_up(cycle.pattern()) == [cycle]
}

test "a stretch of a day or more is weekly, unless it's of whole days" {
  season = Pattern.of([Slot { opens: 6 * hour, closes: 3 * day + 18 * hour }])
  wednesdays = Cycle.daily(all_day, [false, false, true, false, false, false, false])
  expect making_up(season.without(wednesdays.pattern())) == [
    :weekly(Slot { opens: 6 * hour, closes: 2 * day }),
    :daily(Window { opens: 0, closes: 18 * hour }, [
      false,
      false,
      false,
      true,
      false,
      false,
      false,
    ]),
  ]
}
