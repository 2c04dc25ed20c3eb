// What a date means in an exception, from the words of a notice to the hours that are open.
import ./complaints { complaint }
import ./example_office { draft_after, ledger_of, example }
import ./ledgers { Ledger }
import ./moments { between, june, test_now }
import ./sentences { Fishery }
import ./small_world { model_covers, model_stretches }
import ./summary { summary_text }

const dalles = "The Dalles Pool"
const nightly = "The Dalles Pool is open to gillnets nightly from 8 pm to 4 am"
const one_night = "Zone 6 is open to gillnets nightly from 8 pm to 4 am on June 15, except Spring Creek Sanctuary on June 15."

// When the place is open to set gillnets after these notices, from June 10 to June 24.
fn opened_by(notices: [Str], place: Str = dalles) -> List<(Minute, Minute)> {
  fishery = Fishery { place, gear: "set gillnets" }
  model_stretches(ledger_of(notices).sentences, fishery, between(june(10), june(25)))
}

test "a place that's excepted from one night stays closed all night" {
  ledger = ledger_of([one_night])
  expect summary_text(ledger.sentences, 1, example, test_now())
    .contains("Spring Creek Sanctuary\n  Closed to all gear.")
  for place in ["Bonneville Pool", dalles, "John Day Pool"] {
    expect opened_by([one_night], place) == [(june(15, 20), june(16, 4))]
  }
}

test "a date that's excepted from a run of nights leaves the others whole, and can be closed" {
  opening = "{nightly}, from June 14 through June 16, except on June 15."
  closure = "The Dalles Pool is closed to gillnets nightly from 8 pm to 4 am on June 15."
  expect opened_by([each(opening, "{opening}\n{closure}")])
    == [(june(14, 20), june(15, 4)), (june(16, 20), june(17, 4))]
}

test "a nightly closure spares the whole nights of its excepted dates" {
  notices = [
    "The Dalles Pool is open to gillnets from June 14 through June 20.",
    "The Dalles Pool is closed to gillnets nightly from 10 pm to 4 am, from June 14 through June 17, except from June 15 through June 16.",
  ]
  expect opened_by(notices)
    == [(june(14), june(14, 22)), (june(15, 4), june(17, 22)), (june(18, 4), june(21))]
}

test "a date on which no night begins can't be excepted" {
  expect complaint("{nightly}, from June 14 through June 16, except on June 17.")
    == "[on June 17.] This exception is outside what the sentence covers."
}

test "an exception that leaves no night, or falls between two, is refused" {
  expect complaint("{nightly} on June 15, except on June 15.").contains("leave nothing")
  expect complaint("{nightly} on June 15, except on June 16.").contains("outside")
  expect complaint("{nightly}, from June 14 through June 16, except from June 15 to 6 pm June 15.")
    .starts_with("[from June 15 to 6 pm June 15.] This ends before it begins")
}

test "each end of an excepted stretch is read by itself" {
  expect opened_by([
    "{nightly}, from June 14 through June 16, except from June 15 to 2 am June 17.",
  ]) == [(june(14, 20), june(15, 4)), (june(17, 2), june(17, 4))]
  expect opened_by([
    "{nightly}, from June 14 through June 16, except from 2 am June 15 through June 15.",
  ]) == [(june(14, 20), june(15, 2)), (june(16, 20), june(17, 4))]
}

test "an exception with daily hours of its own goes by those" {
  expect opened_by([
    "{nightly}, from June 14 through June 15, except daily from 1 am to 2 am on June 15.",
  ]) == [(june(14, 20), june(15, 1)), (june(15, 2), june(15, 4)), (june(15, 20), june(16, 4))]
}

test "without daily hours, an excepted date runs from midnight to midnight" {
  opening = "The Dalles Pool is open to gillnets from 8 pm June 14"
  expect opened_by(["{opening} to 4 am June 17, except on June 15."])
    == [(june(14, 20), june(15)), (june(16), june(17, 4))]

  // These are the same hours as one night's, but they aren't written as a night.
  expect opened_by(["{opening} to 4 am June 15, except on June 15."]) == [(june(14, 20), june(15))]
}

// What follows draws the hours of a sentence and of one exception, and reads them by a slow model.
// Its clock moves in steps of four hours.
type Clock = Int where 0 <= it < 6
type DayOfJune = Int where 14 <= it <= 17

data End { date: DayOfJune, clock: Clock? }
type Dates = on(DayOfJune) | between(End, End) | onward(End)
data Phrase { daily: (Clock, Clock)?, dates: Dates }
data Drawn { is_opening: Bool, hours: Phrase, excepted: Phrase, excepts_one_place: Bool }

const clock_words = ["12 am", "4 am", "8 am", "noon", "4 pm", "8 pm"]

fn End.words(self) -> Text {
  if @clock is some(clock) { "{clock_words[clock]} June {@date}" } else { "June {@date}" }
}

fn Phrase.window(self) -> (Clock, Clock)? {
  (opens, closes) = try @daily
  if opens == closes { none } else { (opens, closes) }
}

fn Phrase.words(self) -> Text {
  dates = match @dates {
    :on(date) => "on June {date}"
    :between(first, last) =>
      "from {first.words()} {if last.clock is none { "through" } else { "to" }} {last.words()}"
    :onward(first) => "from {first.words()} until further notice"
  }

  (opens, closes) = @window() else return dates
  "daily from {clock_words[opens]} to {clock_words[closes]}, {dates}"
}

fn Drawn.words(self) -> Text {
  effect = if @is_opening { "open" } else { "closed" }
  place = if @excepts_one_place { dalles } else { "" }
  excepted = @excepted.words().replace(", on ", " on ")
  "Zone 6 is {effect} to gillnets {@hours.words()}, except {place} {excepted}."
}

// `daily` is the hours that the phrase's dates go by. Their small hours belong to the date before.
fn Phrase.has(self, date: Int, clock: Clock, daily: (Clock, Clock)?) -> Bool {
  if @window() is some((opens, closes))
      and (clock - opens).floor_mod(6) >= (closes - opens).floor_mod(6) {
    return false
  }

  is_small_hours = daily is some((begins, ends)) and clock < ends < begins
  own_date = if is_small_hours { date - 1 } else { date }
  (first, last): (End, End?) = match @dates {
    :on(only) => return own_date == only
    :between(from, to) => (from, to)
    :onward(from) => (from, none)
  }

  has_begun = match first.clock {
    some(at) => (date, Int(clock)) >= (Int(first.date), Int(at))
    none => own_date >= first.date
  }

  end = last else return has_begun
  has_begun and match end.clock {
    some(at) => (date, Int(clock)) < (Int(end.date), Int(at))
    none => own_date <= end.date
  }
}

fn check_against_model(drawn: Drawn) {
  meaning = draft_after(Ledger.new(), drawn.words()).lines[0].sentence()
  nights = drawn.hours.window()
  fishery = Fishery { place: dalles, gear: "set gillnets" }
  var takes_some = false, leaves_some = drawn.excepts_one_place
  for date in 13..21 {
    for clock in 0..6 {
      is_named = drawn.hours.has(date, clock, nights)
      is_excepted = drawn.excepted.has(date, clock, drawn.excepted.window() else nights)
      if is_named and is_excepted { takes_some = true }
      if is_named and not is_excepted { leaves_some = true }

      sentence = meaning else continue
      for minute in [june(date, clock * 4), june(date, clock * 4 + 4) - 1] {
        expect model_covers(sentence, fishery, minute) == (is_named and not is_excepted)
      }
    }
  }

  expect (meaning is not none) == (takes_some and leaves_some)
}

test "an exception takes out just the hours that its words name, or is refused" (samples: [Drawn]) {
  for drawn in samples { check_against_model(drawn) }
}
