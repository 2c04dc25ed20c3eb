import ./moments { every_day }

const nights = Window { opens: 22 * hour, closes: 4 * hour }
const daylight = Window { opens: 6 * hour, closes: 18 * hour }

fn hours(from_hour: Int, until_hour: Int, daily: Window = all_day) -> Hours {
  Hours.of(from_hour * hour, until_hour * hour, every_day(daily))
    else panic("those hours are empty")
}

test "a date and its first minute convert both ways" (date: Date) {
  expect date_of(start_of(date)) == date and date_of(start_of(date) + day - 1) == date
}

test "the ends are drawn in to the window" {
  expect hours(0, 72, daylight) == hours(6, 66, daylight)
  expect hours(12, 36, nights) == hours(22, 28, nights)
  expect Hours.of(18 * hour, 30 * hour, every_day(daylight)) is none
}

test "hours that only touch don't overlap, and aren't cut up" {
  expect hours(6, 18).overlap(hours(18, 20)) is none
  expect hours(0, 240, daylight).without(hours(48, 96, nights)) == [hours(0, 240, daylight)]
}

test "nightly closures leave the days between them" {
  days = Window { opens: 4 * hour, closes: 22 * hour }
  [before, during, after] =
    hours(0, 240).without(hours(22, 76, nights)) else panic("there are three")
  expect (before, after) == (hours(0, 22), hours(76, 240))
  expect (during.from, during.until) == (28 * hour, 70 * hour)
  expect cycles.making_up(during.pattern) == [:daily(days, all_weekdays)]
}

test "daily hours can run until further notice" {
  expect Hours.of(0, end_of_time, every_day(daylight)) is some(open)
    and open.is_until_further_notice()
  expect not hours(0, 240).is_until_further_notice()
}

test "cutting one open end from another leaves nothing at the end of time" {
  always = Hours.of(0, end_of_time) else panic("there's no time")
  days = Hours.of(0, end_of_time, every_day(daylight)) else panic("there are no days")
  expect always.without(days).map(piece => piece.from) == [0, 18 * hour]
}

type HourOfWeek = Int where 0 <= it <= 7 * 24
type HourOfDay = Int where 0 <= it < 24
data Sample { from: HourOfWeek, until: HourOfWeek, opens: HourOfDay, closes: HourOfDay }

fn Sample.pieces(self) -> List<Hours> {
  daily = Window { opens: @opens * hour, closes: @closes * hour }
  if Hours.of(@from * hour, @until * hour, every_day(daily)) is some(found) { [found] } else { [] }
}

test "no minute is in two of the pieces" (one: Sample, other: Sample) {
  pieces = subtract(one.pieces(), other.pieces()) + intersect(one.pieces(), other.pieces())
  for at in 0..7 * 24 { expect pieces.count(piece => piece.has(at * hour)) <= 1 }
}
