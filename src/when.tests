import ./complaints { complaint_from }
import ./drawn_hours { Occasion, Phrase, all_ticks }
import ./hours { hour, subtract }
import ./moments { between, every_day, june, test_now }
import ./small_world { model_has }

fn hours_in(phrase: Str) -> Hours {
  var reader = Reader.new(phrase)
  found = read_hours(edit reader, test_now()).hours
  expect reader.is_done()
  found
}

// Each line of the hours' words.
fn hours_text(span: Hours, now: Minute) -> Text {
  schedules.of([span]).map(schedule => schedule_text(schedule, now)).join("\n")
}

fn reads_back(span: Hours) -> Bool {
  found = hours_text(span, test_now()).lines().map(line => hours_in(line))
  subtract(found, [span]).is_empty() and subtract([span], found).is_empty()
}

test "a stretch of time" {
  expect hours_in("from 6 am Monday, June 14 to 6 pm Thursday, June 17")
    == between(june(14, 6), june(17, 18))
  expect hours_in("from 6 am to 6 pm on June 14") == between(june(14, 6), june(14, 18))
  expect hours_in("from now until noon on June 11") == between(test_now(), june(11, 12))
}

test "whole dates take in their last day" {
  expect hours_in("on June 14") == between(june(14), june(15))
  expect hours_in("from June 14 through June 17") == between(june(14), june(18))
}

test "until further notice" {
  expect hours_in("from 6 am June 14 until further notice") == between(june(14, 6), end_of_time)
  expect hours_in("until further notice") == between(test_now(), end_of_time)
}

test "midnight ends a date, and 12 am begins one" {
  expect hours_in("from 12 am June 14 to midnight June 15") == between(june(14), june(16))
  expect hours_in("from midnight to midnight on June 14") == between(june(14), june(15))
  expect complaint_from(hours_in, "from midnight June 14 through June 15")
    .starts_with("[midnight] Which midnight?")
}

test "daily hours" {
  expect hours_in("daily from 6 am to 6 pm, from June 14 through June 17")
    == between(june(14, 6), june(17, 18), (6, 18))
  expect hours_in("daily from 6 pm to midnight on June 14")
    == between(june(14, 18), june(15), (18, 0))
}

test "a night belongs to the date on which it begins" {
  nights = hours_in("nightly from 6 pm to 6 am, from June 14 through June 16")
  expect nights == between(june(14, 18), june(17, 6), (18, 6))
  expect hours_text(nights, test_now())
    == "daily from 6 pm to 6 am, from 6 pm Mon Jun 14 to 6 am Thu Jun 17"
}

test "hours that are unclear or empty are refused" {
  expect complaint_from(hours_in, "from June 14 to June 17").contains("“through”")
  expect complaint_from(hours_in, "from June 17 through June 14")
    .starts_with("[from June 17 through June 14] This ends before it begins")
  expect complaint_from(hours_in, "from 6 am June 14 to 6 am June 14")
    .starts_with("[from 6 am June 14 to 6 am June 14] This ends before it begins")
  expect complaint_from(hours_in, "from 6 pm to 6 am on June 14")
    .contains("give each time its date")
  expect complaint_from(hours_in, "daily from 6 am to 6 am on June 14")
    == "[from 6 am to 6 am] These two times are the same."
  expect complaint_from(hours_in, "daily from 6 am to 6 pm").starts_with("[] Go on with the hours")
  expect complaint_from(hours_in, "daily from 6 am to 8 am, from 9 am to noon on June 14")
    .contains("don't fall")
  expect complaint_from(hours_in, "daily from 6 pm to 6 am on December 31, 9999")
    == "[daily from 6 pm to 6 am on December 31, 9999] That's after the year 9999."
}

test "hours are put in few words" {
  phrase = each(
    "on Mon Jun 14",
    "from 6 am to noon on Mon Jun 14",
    "from 6:30 pm Mon Jun 14 through Sat Jan 1, 2028",
    "from Mon Jun 14 through Tue Jun 13, 2028",
    "from Mon Jun 14, 2027 through Wed Jun 14, 2028",
    "from Sun Jun 14, 2026 through Thu Jun 17, 2027",
    "from Mon Jun 14 until further notice",
    "daily from 6 am to 6 pm, from Mon Jun 14 through Thu Jun 17",
  )
  expect hours_text(hours_in(phrase), test_now()) == phrase
}

test "daily hours that begin and end partway through a day say those days by themselves" {
  span = hours_in("daily from 6 am to 6 pm, from 9 am Mon Jun 14 to noon Fri Jun 18")
  expect hours_text(span, test_now()).lines() == [
    "from 9 am to 6 pm on Mon Jun 14",
    "daily from 6 am to 6 pm, from Tue Jun 15 through Thu Jun 17",
    "from 6 am to noon on Fri Jun 18",
  ]
}

test "any hours read back as they were" (from: Minute, until: Minute, window: Window) {
  span = Hours.of(from, until, every_day(window)) else return
  expect reads_back(span)
}

test "hours whose ends meet midnight or their window read back as they were" {
  marks = [0, 6, 12, 18]
  window = Window { opens: marks[each(0..4)] * hour, closes: marks[each(0..4)] * hour }
  for first in 0..4 {
    for last in first + 1..12 {
      span = Hours.of(june(14, first * 6), june(14, last * 6), every_day(window)) else continue
      expect reads_back(span)
    }
  }
}

fn check_against_model(phrase: Phrase, occasion: Occasion) {
  words = phrase.words(occasion.season)
  var reader = Reader.new(words)
  found: Hours? = read_hours(edit reader, occasion.first_minute(occasion.now())).hours catch _ {
    none
  }

  named = all_ticks().filter(tick => phrase.has(tick, phrase.daily, occasion))
  is_readable = phrase.is_clear(occasion) and phrase.dates is not :unsaid and named.size > 0
  expect (found is not none) == is_readable

  span = found else return
  expect reader.is_done()
  for tick in all_ticks() {
    for minute in occasion.both_ends(tick) { expect model_has(span, minute) == named.has(tick) }
  }
}

test "drawn hours are just those that their words name, or are refused" (
  samples: [(Phrase, Occasion)],
) {
  for (phrase, occasion) in samples { check_against_model(phrase, occasion) }
}
