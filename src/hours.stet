// The hours that a sentence speaks of: a stretch of time, or the same hours on each of its days.
//
// All times are what the office's clock reads, as they are in a notice, so there are no time zones
// here and every day has 24 hours. Daily hours are never listed day by day, which lets them run
// until further notice.
import json { Json }
import time { Date }

pub const hour = 60
pub const day = 24 * hour

// The calendar runs from the year 0 to the year 9999. Its end stands for "until further notice".
const days_before_1970 = 719_528
pub const end_of_time = (days_before_1970 + 2_932_897) * day

pub type Minute = Int where 0 <= it <= end_of_time
pub type ClockTime = Int where 0 <= it < day

pub fn start_of(date: Date) -> Minute { (date.day_number() + days_before_1970) * day }

pub fn date_of(minute: Minute) -> Date {
  require minute < end_of_time

  Date.from_day_number(minute / day - days_before_1970)
}

// A part of every day. It runs past midnight if it closes before it opens, and it's the whole day
// if the two are equal.
pub data Window { opens: ClockTime, closes: ClockTime }

pub const all_day = Window { opens: 0, closes: 0 }

pub fn Window.is_all_day(self) -> Bool { @opens == @closes }

pub fn Window.passes_midnight(self) -> Bool { 0 < @closes < @opens }

pub fn Window.length(self) -> Int {
  if @opens < @closes { @closes - @opens } else { @closes - @opens + day }
}

pub fn Window.has(self, time: Int) -> Bool {
  if @opens < @closes { @opens <= time < @closes } else { time >= @opens or time < @closes }
}

// Every claim about hours rests on `has`, so here it is a second way: counting from when the window
// opens, the time comes before it closes.
pub proof fn window_runs_from_opening_to_closing(window: Window, time: ClockTime) {
  claim window.has(time)
    == (window.opens == window.closes
      or (time - window.opens).floor_mod(day) < (window.closes - window.opens).floor_mod(day))
}

// How long it is from one reading of the clock until it next shows another.
pub fn wait(from: ClockTime, to: ClockTime) -> ClockTime {
  if from <= to { to - from } else { to - from + day }
}

// Two windows share up to two parts of the day, and each begins where one of them opens.
fn Window.overlap(self, other: Window) -> List<Window> {
  claim every time: ClockTime {
    result.any(piece => piece.has(time)) == (@has(time) and other.has(time))
  }

  if @is_all_day() { return [other] }
  if other.is_all_day() { return [self] }

  var pieces = List<Window>()
  if other.has(@opens) { pieces.push(@until_closing_of(other)) }
  if @has(other.opens) and other.opens != @opens { pieces.push(other.until_closing_of(self)) }
  pieces
}

fn Window.until_closing_of(self, other: Window) -> Window {
  if wait(@opens, @closes) <= wait(@opens, other.closes) { return self }
  Window { opens: @opens, closes: other.closes }
}

// The minutes from `from` up to `until` that fall in the daily window. There's always at least one.
pub type Hours { pub readonly from: Minute, pub readonly until: Minute, pub readonly daily: Window }
  where from < until and daily.has(from % day)

pub Hours is Json

pub fn Hours.has(self, minute: Minute) -> Bool {
  @from <= minute < @until and @daily.has(minute % day)
}

// Returns none if there's no such minute. The ends are drawn in to the first and last, and a window
// that they leave nothing to do is dropped, so that the hours can be put in the fewest words.
pub fn Hours.of(from: Minute, until: Minute, daily: Window = all_day) -> Hours? {
  claim every minute: Minute {
    (result is some(hours) and hours.has(minute))
      == (from <= minute < until and daily.has(minute % day))
  }

  first = if daily.has(from % day) { from } else { from + wait(from % day, daily.opens) }
  if first >= until { return none }

  // An open end stays where it is, or cutting these hours would leave scraps in the year 9999.
  keeps_end = until == end_of_time or daily.has((until - 1) % day)
  end = if keeps_end { until } else { until - wait(daily.closes, until % day) }
  is_unbroken = daily.is_all_day() or end - first <= wait(first % day, daily.closes)
  Hours { from: first, until: end, daily: if is_unbroken { all_day } else { daily } }
}

pub fn Hours.is_until_further_notice(self) -> Bool { @until == end_of_time }

pub spec fn includes(pieces: [Hours], minute: Minute) -> Bool {
  any piece in pieces { piece.has(minute) }
}

pub fn has_a_minute(pieces: [Hours]) -> Bool {
  claim result == any minute: Minute { includes(pieces, minute) }

  // No piece is empty, since each has its first minute.
  prove if pieces.size > 0 { includes(pieces, pieces[0].from) }
  not pieces.is_empty()
}

fn within_both(from: Minute, until: Minute, one: Window, other: Window) -> List<Hours> {
  claim every minute: Minute {
    includes(result, minute)
      == (from <= minute < until and one.has(minute % day) and other.has(minute % day))
  }

  if from >= until { return [] }
  one.overlap(other).filter_map(daily => Hours.of(from, until, daily))
}

pub fn Hours.overlap(self, other: Hours) -> List<Hours> {
  claim every minute: Minute {
    includes(result, minute) == (@has(minute) and other.has(minute))
  }

  within_both(max(@from, other.from), min(@until, other.until), @daily, other.daily)
}

pub fn Hours.without(self, cut: Hours) -> List<Hours> {
  claim every minute: Minute {
    includes(result, minute) == (@has(minute) and not cut.has(minute))
  }

  if @overlap(cut).is_empty() { return [self] }

  var pieces = List<Hours>()
  if Hours.of(@from, cut.from, @daily) is some(before) { pieces.push(before) }
  if not cut.daily.is_all_day() {
    rest_of_day = Window { opens: cut.daily.closes, closes: cut.daily.opens }
    pieces.append(within_both(max(@from, cut.from), min(@until, cut.until), @daily, rest_of_day))
  }

  if Hours.of(cut.until, @until, @daily) is some(after) { pieces.push(after) }
  pieces
}

pub fn intersect(pieces: [Hours], others: [Hours]) -> List<Hours> {
  claim every minute: Minute {
    includes(result, minute) == (includes(pieces, minute) and includes(others, minute))
  }

  pieces.flat_map(piece => others.flat_map(other => piece.overlap(other)))
}

pub fn subtract(pieces: [Hours], cuts: [Hours]) -> List<Hours> {
  claim every minute: Minute {
    includes(result, minute) == (includes(pieces, minute) and not includes(cuts, minute))
  }

  var left = copy pieces
  for at, cut in cuts {
    invariant every minute: Minute {
      includes(left, minute) == (includes(pieces, minute) and not includes(cuts[..at], minute))
    }

    left = left.flat_map(piece => piece.without(cut))
  }

  left
}

pub fn from_now_on(now: Minute) -> Hours {
  claim every minute: Minute { result.has(minute) == (now <= minute < end_of_time) }

  Hours.of(now, end_of_time) else panic("the clock is past the year 9999")
}
