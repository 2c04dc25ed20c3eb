import ./cycle_words { accept_cycle }
import ./cycles { Weekdays, all_weekdays }
import ./hours { Window, hour }
import ./moments { june, stretches_of, test_now }
import ./small_world { model_has }
import ./when { schedule_text }
import ./words { Reader }

// From the start of one day of June up to the start of another, which may be far past its end.
fn hours_of(phrase: Str, from: Int, until: Int) -> Hours {
  var reader = Reader.new(phrase)
  cycle = accept_cycle(edit reader) else no_break
  Hours.of(june(1) + (from - 1) * 24 * hour, june(1) + (until - 1) * 24 * hour, cycle.pattern())
    else panic("those hours are empty")
}

fn lines(pieces: [Hours]) -> List<Text> {
  of(pieces).map(schedule => schedule_text(schedule, test_now()))
}

test "one or two stretches are given as dates" {
  expect lines([hours_of("daily from 6 am to 6 pm", 14, 16)])
    == ["from 6 am to 6 pm on Mon Jun 14", "from 6 am to 6 pm on Tue Jun 15"]
  expect lines([hours_of("daily from 6 am to 6 pm", 14, 17)])
    == ["daily from 6 am to 6 pm, from Mon Jun 14 through Wed Jun 16"]
}

test "a part of a stretch is given as dates, and doesn't count toward the three" {
  expect lines([hours_of("nightly from 8 pm to 4 am", 14, 18)]) == [
    "from 12 am to 4 am on Mon Jun 14",
    "daily from 8 pm to 4 am, from 8 pm Mon Jun 14 to 4 am Thu Jun 17",
    "from 8 pm to midnight on Thu Jun 17",
  ]
  expect lines([hours_of("nightly from 8 pm to 4 am", 14, 17)]).size == 4
}

test "whole days that follow one another are one stretch" {
  expect lines([hours_of("Mondays through Wednesdays", 14, 25)])
    == ["from Mon Jun 14 through Wed Jun 16", "from Mon Jun 21 through Wed Jun 23"]
  expect lines([hours_of("Mondays, Tuesdays and Fridays", 14, 25)])
    == ["on Mondays, Tuesdays and Fridays, from Mon Jun 14 through Tue Jun 22"]
}

test "a schedule takes in the stretches on either side of a cut that fit it" {
  days = hours_of("daily from 6 am to 8 pm", 10, 41)
  expect lines(days.without(hours_of("Sundays", 10, 41)))
    == ["from 6 am to 8 pm on Mondays through Saturdays, from Thu Jun 10 through Sat Jul 10"]
}

test "a schedule ends where its hours begin to fall on other days too" {
  days = hours_of("daily from 6 am to 8 pm", 10, 61)
  expect lines(days.without(hours_of("Sundays", 20, 41))) == [
    "daily from 6 am to 8 pm, from Thu Jun 10 through Sat Jun 19",
    "from 6 am to 8 pm on Mondays through Saturdays, from Mon Jun 21 through Sat Jul 10",
    "daily from 6 am to 8 pm, from Sun Jul 11 through Fri Jul 30",
  ]
}

test "pieces that touch or take turns are joined" {
  halves = [
    hours_of("from 6 am to noon Mondays", 14, 41),
    hours_of("from noon to 6 pm Mondays", 14, 41),
  ]
  expect lines(halves + [hours_of("from 6 am to 6 pm Fridays", 14, 41)])
    == ["from 6 am to 6 pm on Mondays and Fridays, from Mon Jun 14 through Fri Jul 9"]
}

test "dates that happen to fit a cycle stay dates" {
  expect lines([14, 21, 28].map(date => hours_of("", date, date + 1))).size == 3
}

// What follows draws hours over six weeks, with a clock that moves in steps of eight hours.
const step = 8 * hour
type Step = Int where 0 <= it < 6 * 21
type StepOfWeek = Int where 0 <= it < 21
type StepOfDay = Int where 0 <= it < 3
type Repeats = daily(StepOfDay, StepOfDay, Weekdays?) | weekly(StepOfWeek, StepOfWeek)
data Layer { is_cut: Bool, repeats: Repeats, from: Step, until: Step? }

fn minute_at(count: Int) -> Minute { june(14) + count * step }

fn Layer.hours(self) -> Hours? {
  cycle: Cycle = match @repeats {
    :daily(opens, closes, days) =>
      :daily(Window { opens: opens * step, closes: closes * step }, days else all_weekdays)
    :weekly(opens, closes) if opens != closes =>
      :weekly(Slot { opens: opens * step, closes: closes * step })
    :weekly(..) => no_break
  }

  last = @until else return Hours.of(minute_at(@from), end_of_time, cycle.pattern())
  Hours.of(minute_at(min(@from, last)), minute_at(max(@from, last) + 1), cycle.pattern())
}

fn pieces_of(layers: [Layer]) -> List<Hours> {
  var pieces = List<Hours>()
  for at, layer in layers.first_items(5) {
    span = layer.hours() else continue
    if layer.is_cut and at > 0 { pieces = subtract(pieces, [span]) } else { pieces.push(span) }
  }

  pieces
}

test "a line that repeats has only whole stretches, and at least three" (layers: [Layer]) {
  pieces = pieces_of(layers)
  for schedule in of(pieces).filter(each => each.cycle != no_break) {
    (span, pattern) = (schedule.hours(), schedule.cycle.pattern())
    var count = 0
    for at in 0..12 * 21 {
      minute = minute_at(at)
      if model_has(span, minute - 1) == model_has(span, minute) { continue }

      // A stretch begins or ends here. Neither the cycle nor the hours go on past it.
      outside = if model_has(span, minute) { minute - 1 } else { minute }
      expect not pattern.has(time_of_week(outside))
      expect not pieces.any(piece => model_has(piece, outside))
      if outside == minute { count += 1 }
    }

    expect count >= 3
  }
}

test "a pattern is never listed week by week, and no minute is said twice" (layers: [Layer]) {
  pieces = pieces_of(layers)
  if pieces.all(piece => piece.pattern is :always) { return }
  found = of(pieces)
  spans = found.map(schedule => schedule.hours())
  for at in 0..12 * 21 {
    expect spans.count(span => model_has(span, minute_at(at)))
      == if pieces.any(piece => model_has(piece, minute_at(at))) { 1 } else { 0 }
  }

  // Nothing changes after the sixth week, so no line needs to begin or end much later.
  for schedule in found {
    expect schedule.from < minute_at(8 * 21)
      and (schedule.until <= minute_at(8 * 21) or schedule.until == end_of_time)
  }
}

test "hours that were never cut take one line, besides a part of a stretch at either end" (
  layer: Layer,
) {
  // "From 8 am to 8 am on Mondays and Fridays" is refused, since it takes two weekly stretches.
  if layer.repeats is :daily(opens, closes, some(_)) and opens == closes and opens != 0 { return }

  span = layer.hours() else return
  if stretches_of(span).size >= 5 { expect of([span]).size <= 3 }
}
