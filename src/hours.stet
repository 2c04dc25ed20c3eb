// The hours that a sentence speaks of: a stretch of time, or the same hours in each of its weeks.
//
// All times are what the office's clock reads, as they are in a notice, so there are no time zones
// here and every day has 24 hours. Hours that repeat are never listed one by one, which lets them
// run until further notice.
import json { Json }
import time { Date }
import ./cycles { Cycle, all_weekdays }
import ./patterns { Pattern, time_of_week }

pub const hour = 60
pub const day = 24 * hour

// The calendar runs from the year 0 to the year 9999. Its end stands for "until further notice".
const days_before_1970 = 719_528
pub const end_of_time = (days_before_1970 + 2_932_897) * day

pub type Minute = Int where 0 <= it <= end_of_time
pub type ClockTime = Int where 0 <= it < day

pub fn start_of(date: Date) -> Minute { (date.day_number() + days_before_1970) * day }

pub fn date_of(minute: Minute) -> Date {
  require minute < end_of_time

  Date.from_day_number(minute / day - days_before_1970)
}

// A part of every day. It runs past midnight if it closes before it opens, and it's the whole day
// if the two are equal.
pub data Window { opens: ClockTime, closes: ClockTime }

pub const all_day = Window { opens: 0, closes: 0 }

pub fn Window.is_all_day(self) -> Bool { @opens == @closes }

pub fn Window.passes_midnight(self) -> Bool { 0 < @closes < @opens }

pub fn Window.length(self) -> Int {
  if @opens < @closes { @closes - @opens } else { @closes - @opens + day }
}

pub fn Window.has(self, time: Int) -> Bool {
  if @opens < @closes { @opens <= time < @closes } else { time >= @opens or time < @closes }
}

// Every claim about daily hours rests on `has`, so here it is a second way: counting from when the
// window opens, the time comes before it closes.
pub proof fn window_runs_from_opening_to_closing(window: Window, time: ClockTime) {
  claim window.has(time)
    == (window.opens == window.closes
      or (time - window.opens).floor_mod(day) < (window.closes - window.opens).floor_mod(day))
}

// The minutes from `from` up to `until` that fall in the pattern. There's always at least one.
pub type Hours {
  pub readonly from: Minute,
  pub readonly until: Minute,
  pub readonly pattern: Pattern,
} where from < until and pattern.has(time_of_week(from))

pub Hours is Json {
  version = 2
  fn upgrade(take old: HoursV1) -> Hours { old.by_the_week() }
}

// Hours as they were saved when every day had to be alike.
data HoursV1 { from: Minute, until: Minute, daily: Window }
  where from < until and daily.has(from % day)

pub HoursV1 is Json

fn HoursV1.by_the_week(self) -> Hours {
  claim every minute: Minute {
    result.has(minute) == (@from <= minute < @until and @daily.has(minute % day))
  }

  Hours { from: @from, until: @until, pattern: Cycle.daily(@daily, all_weekdays).pattern() }
}

pub fn Hours.has(self, minute: Minute) -> Bool {
  @from <= minute < @until and @pattern.has(time_of_week(minute))
}

// Returns none if there's no such minute. The ends are drawn in to the first and last. The pattern
// is kept even if they leave it nothing to do, since it may help to put other hours into words.
pub fn Hours.of(from: Minute, until: Minute, take pattern: Pattern = :always) -> Hours? {
  claim every minute: Minute {
    (result is some(hours) and hours.has(minute))
      == (from <= minute < until and pattern.has(time_of_week(minute)))
  }

  first = from + try pattern.gap_from(time_of_week(from))
  if first >= until { return none }

  // An open end stays where it is, or cutting these hours would leave scraps in the year 9999.
  if until == end_of_time { return Hours { from: first, until, pattern } }
  gap = pattern.gap_back_from(time_of_week(until - 1)) else panic("it has the first minute")
  Hours { from: first, until: until - gap, pattern }
}

// From the first minute up to the first break.
pub fn Hours.first_stretch(self) -> Hours {
  time = time_of_week(@from)
  slot = @pattern.slot_at(time) else return self
  Hours {
    from: @from,
    until: min(@from + patterns.wait(time, slot.closes), @until),
    pattern: :always,
  }
}

// From the last break up to the end. Hours that run until further notice have none.
pub fn Hours.last_stretch(self) -> Hours? {
  if @is_until_further_notice() { return none }
  time = time_of_week(@until - 1)
  slot = @pattern.slot_at(time) else return self
  from = max(@until - 1 - patterns.wait(slot.opens, time), @from)
  Hours { from, until: @until, pattern: :always }
}

// What's left of them at this minute.
pub fn Hours.from_on(self, minute: Minute) -> Hours? {
  if minute <= @from { self } else { Hours.of(minute, @until, @pattern) }
}

pub fn Hours.is_until_further_notice(self) -> Bool { @until == end_of_time }

pub spec fn includes(pieces: [Hours], minute: Minute) -> Bool {
  any piece in pieces { piece.has(minute) }
}

pub fn has_a_minute(pieces: [Hours]) -> Bool {
  claim result == any minute: Minute { includes(pieces, minute) }

  // No piece is empty, since each has its first minute.
  prove if pieces.size > 0 { includes(pieces, pieces[0].from) }
  not pieces.is_empty()
}

fn Hours.is_apart_from(self, other: Hours) -> Bool { @until <= other.from or other.until <= @from }

pub fn Hours.overlap(self, other: Hours) -> Hours? {
  claim every minute: Minute {
    (result is some(both) and both.has(minute)) == (@has(minute) and other.has(minute))
  }

  (from, until) = (max(@from, other.from), min(@until, other.until))
  if from >= until { return none }
  Hours.of(from, until, @pattern.overlap(other.pattern))
}

// The pieces follow one another. They part only at minutes that were cut, so no stretch is split.
pub fn Hours.without(self, cut: Hours) -> List<Hours> {
  claim every minute: Minute {
    includes(result, minute) == (@has(minute) and not cut.has(minute))
  }

  lost = @overlap(cut) else return [self]
  from = if cut.from <= @from { @from } else { lost.from }
  until = if cut.until >= @until { @until } else { lost.until }

  var pieces = List<Hours>()
  if Hours.of(@from, from, @pattern) is some(before) { pieces.push(before) }
  if cut.pattern is not :always {
    if Hours.of(from, until, @pattern.without(cut.pattern)) is some(during) { pieces.push(during) }
  }

  if Hours.of(until, @until, @pattern) is some(after) { pieces.push(after) }
  pieces
}

pub fn intersect(pieces: [Hours], others: [Hours]) -> List<Hours> {
  claim every minute: Minute {
    includes(result, minute) == (includes(pieces, minute) and includes(others, minute))
  }

  pieces.flat_map(piece => others.filter_map(other => piece.overlap(other)))
}

// Most cuts miss most pieces, and those aren't copied.
fn cut_from(take pieces: List<Hours>, cut: Hours) -> List<Hours> {
  claim every minute: Minute {
    includes(result, minute) == (includes(old pieces, minute) and not cut.has(minute))
  }

  if pieces.all(piece => piece.is_apart_from(cut)) { return pieces }

  var left = List<Hours>()
  left.reserve(pieces.size + 2)
  for piece in take pieces {
    if piece.is_apart_from(cut) { left.push(piece) } else { left.append(piece.without(cut)) }
  }

  left
}

pub fn subtract(pieces: [Hours], cuts: [Hours]) -> List<Hours> {
  claim every minute: Minute {
    includes(result, minute) == (includes(pieces, minute) and not includes(cuts, minute))
  }

  var left = copy pieces
  for cut in cuts { left = cut_from(left, cut) }

  left
}

// Their minutes within the range, in pieces that follow one another and split no stretch. That's
// how cuts leave hours, so these are made again, by cutting their gaps out of the range.
pub fn merge(pieces: [Hours], range: Hours) -> List<Hours> {
  claim every minute: Minute {
    includes(result, minute) == (range.has(minute) and includes(pieces, minute))
  }

  gaps = subtract([range], pieces)
  subtract([range], gaps)
}

pub fn from_now_on(now: Minute) -> Hours {
  claim every minute: Minute { result.has(minute) == (now <= minute < end_of_time) }

  Hours.of(now, end_of_time) else panic("the clock is past the year 9999")
}
