import ./drawn_hours { Occasion, Tick, all_ticks }
import ./drawn_notices { Desktop, Sitting, opener }
import ./drawn_sentences { Spot, all_spots }
import ./example_office { example, ledger_of, remarks_on }
import ./name_words { accept_name }
import ./names { Kind }
import ./sentences { Scope }
import ./small_world { model_has }
import ./words { Reader }

const season = "Zone 6 is open to gillnets from June 14 through June 17"

test "a closure is split into what it closes and what was closed already" {
  expect remarks_on([season], "John Day Pool is closed from June 17 through June 18") == [
    "Closes John Day Pool for gillnets on Thu Jun 17",
    "Already closed: John Day Pool for gillnets on Fri Jun 18",
    "Already closed: John Day Pool for platform gear from Thu Jun 17 through Fri Jun 18",
  ]
}

test "a sentence that the draft repeats changes nothing" {
  expect remarks_on([], "{season}\n{season}")
    == ["Already open: Zone 6 for gillnets from Mon Jun 14 through Thu Jun 17"]
}

test "a contradiction comes first, and its hours aren't said to be opened" {
  expect remarks_on([], "{season}\nZone 6 is closed on June 17") == [
    "Contradiction over Zone 6 for gillnets on Thu Jun 17 (sentence 2 closes it)",
    "Opens Zone 6 for gillnets from Mon Jun 14 through Wed Jun 16",
  ]
}

test "there's a warning if an earlier notice keeps open what an opening excepts" {
  draft = "Zone 6 is open to gillnets from June 17 through June 20, except Spring Creek Sanctuary"
  expect remarks_on([season], draft)[0]
    == "Excepted, but open anyway: Spring Creek Sanctuary for gillnets on Thu Jun 17 (notice 1, sentence 1)"

  closed_too = "{draft}\nSpring Creek Sanctuary is closed on June 17"
  expect not remarks_on([season], closed_too).any(remark => remark.starts_with("Excepted"))
}

test "there's a warning if another sentence of the draft opens what an opening excepts" {
  draft = "{season}, except Spring Creek Sanctuary\nZone 6 is open to all gear on June 15"
  expect remarks_on([], draft)[0]
    == "Excepted, but open anyway: Spring Creek Sanctuary for gillnets on Tue Jun 15 (notice 1, sentence 2)"
}

test "there's a warning if nothing opens what a closure excepts" {
  expect remarks_on([season], "Zone 6 is closed on June 15, except dip nets and set gillnets")[0]
    == "Excepted, but closed anyway: Zone 6 for dip nets on Tue Jun 15"
}

// The warnings about a sentence after one notice, which don't stop it from being issued.
fn warnings_on(notice: Str, text: Str) -> List<Text> {
  expect ledger_of([notice, text]) succeeds
  remarks_on([notice], text).filter(remark => remark.starts_with("Excepted"))
}

fn open_anyway(what: Str) -> List<Text> {
  ["Excepted, but open anyway: {what} (notice 1, sentence 1)"]
}

test "there's a warning for an excepted place that's outside its sentence" {
  river = "Klickitat River is open to gillnets until further notice."
  ending = "to gillnets on June 14, except Spring Creek Sanctuary and Klickitat River."
  expect warnings_on(river, "Zone 6 is open {ending}")
    == open_anyway("Klickitat River for gillnets on Mon Jun 14")
  expect warnings_on(season, "Zone 6 is closed {ending}")
    == ["Excepted, but closed anyway: Klickitat River for gillnets on Mon Jun 14"]
}

test "there's a warning for excepted gear that's outside its sentence, if it's named" {
  dip_nets = "Zone 6 is open to dip nets until further notice."
  opening = "Zone 6 is open to gillnets on June 14, except"
  expect warnings_on(dip_nets, "{opening} all gear in Spring Creek Sanctuary.")
    == open_anyway("Spring Creek Sanctuary for dip nets on Mon Jun 14")
  expect warnings_on(dip_nets, "{opening} Spring Creek Sanctuary.").is_empty()
}

test "there's one warning for excepted dates, though they run outside their sentence" {
  draft = "{season}, except John Day Pool from June 16 through June 20."
  expect warnings_on("John Day Pool is open to gillnets from June 18 until further notice.", draft)
    == open_anyway("John Day Pool for gillnets from Fri Jun 18 through Sun Jun 20")
  expect warnings_on("John Day Pool is open to gillnets until further notice.", draft)
    == open_anyway("John Day Pool for gillnets from Wed Jun 16 through Sun Jun 20")
}

test "excepted weekdays with no dates are warned of within their sentence's dates" {
  draft = "Zone 6 is open to gillnets daily from 6 am to noon on Mondays through Fridays, from June 14 through June 19, except Mondays and Saturdays."
  expect warnings_on("John Day Pool is open to gillnets until further notice.", draft)
    == open_anyway("John Day Pool for gillnets on Mon Jun 14")
      + open_anyway("John Day Pool for gillnets on Sat Jun 19")
}

test "a weekday or date that's excepted from nightly hours is warned of for just its night" {
  nightly = "Zone 6 is open to gillnets nightly from 8 pm to 4 am, from June 14 through June 17"
  draft = "{nightly}, except {each("Tuesdays", "on June 15")}."
  expect warnings_on("John Day Pool is open to gillnets until further notice.", draft)
    == open_anyway("John Day Pool for gillnets from 8 pm Tue Jun 15 to 4 am Wed Jun 16")
}

test "excepted daily hours are warned of from the end of the night before to that of the last" {
  draft = "Zone 6 is open to gillnets nightly from 8 pm to 4 am, from June 14 through June 16, except John Day Pool daily from 2 am to 6 am."
  expect warnings_on("Zone 6 is open to gillnets until further notice.", draft)
    == [
      "from 4 am to 6 am on Mon Jun 14",
      "from 2 am to 6 am on Tue Jun 15",
      "from 2 am to 6 am on Wed Jun 16",
      "from 2 am to 4 am on Thu Jun 17",
    ].flat_map(when => open_anyway("John Day Pool for gillnets {when}"))
}

test "a sentence is set among every notice that reaches its hours, if only by a minute" {
  earlier = [
    "John Day Pool is open to dip nets from June 11 to 12:01 am June 14",
    "John Day Pool is open to dip nets from 11:59 pm June 14 until further notice",
  ]
  expect remarks_on(earlier, "John Day Pool is closed to dip nets on June 14").first_items(2) == [
    "Closes John Day Pool for dip nets from 12 am to 12:01 am on Mon Jun 14",
    "Closes John Day Pool for dip nets from 11:59 pm to midnight on Mon Jun 14",
  ]
}

// What a reader takes from a remark. `aside` is what it has in parentheses.
data Heard { topic: Topic, scope: Scope, aside: Text }

fn names_in(edit reader: Reader, kind: Kind) -> List<Text> {
  var members = List<Text>()
  while accept_name(edit reader, example, kind) is some(more) {
    members.extend(more)
    _ = reader.accept("and")
  }

  members
}

fn read_back(remark: Remark, now: Minute) -> Heard {
  (statement, aside) = remark.text.cut('(')
  var reader = Reader.new(statement.strip_prefix(remark.topic.lead) else panic("it has no lead"))
  places = names_in(edit reader, :place)
  reader.demand("for")
  gear = names_in(edit reader, :gear)
  scope = Scope { places, gear, hours: when.read_hours(edit reader, now).hours }
  expect reader.is_done()
  Heard { topic: remark.topic, scope, aside: (aside else "").trim_suffix(")") }
}

// What she should be told of the caret's sentence, at one place, gear and time.
fn model_remarks(
  desktop: Desktop,
  spot: Spot,
  tick: Tick,
  occasion: Occasion,
) -> List<(Topic, Text)> {
  own = desktop.drafted[desktop.caret].drawn
  said = desktop.drafted.filter(each => each.covers(spot, tick))
  if own.excepts(spot, tick, occasion) and not occasion.is_past(tick) {
    found = opener(desktop.issued + desktop.drafted, spot, tick)
    if own.is_opening and found is some(ruling) {
      return [(:still_open, "notice {ruling.source.notice}, sentence {ruling.source.sentence}")]
    }

    if not own.is_opening and found is none and said.is_empty() { return [(:still_closed, "")] }
  }

  if not own.covers(spot, tick, occasion) { return [] }
  verdict = desktop.verdict(spot, tick)
  if verdict.is_disputed {
    verb = if own.is_opening { "closes" } else { "opens" }
    opposed = said.filter(each => each.drawn.is_opening != own.is_opening)
    return opposed.map(each => (Topic.contradiction, "sentence {each.source.sentence} {verb} it"))
  }

  topic: Topic = match (verdict.without_caret, verdict.is_open) {
    (false, true) => :opens
    (true, false) => :closes
    (true, true) => :already_open
    (false, false) => :already_closed
  }

  [(topic, "")]
}

test "the remarks' words say what a model of the drawn words does" (sitting: Sitting) {
  (desktop, occasion) = (sitting.set_out(), sitting.occasion)
  draft = desktop.draft
  setting = Setting.new(desktop.ledger.sentences, draft, draft.sentences[desktop.caret])
  heard = setting.remarks(example).map(remark => read_back(remark, draft.read_at))
  for spot in all_spots() {
    about = heard.filter(each => each.scope.names(spot.fishery()))
    for tick in all_ticks() {
      expected = model_remarks(desktop, spot, tick, occasion)
      for minute in occasion.both_ends(tick) {
        told = about.filter(each => model_has(each.scope.hours, minute))
        expect told.map(each => (each.topic, each.aside)).sorted_by(each => each.1[..]) == expected
      }
    }
  }
}

test "the focus is the first minute to come that's disputed, or else changed" (sitting: Sitting) {
  (desktop, occasion) = (sitting.set_out(), sitting.occasion)
  draft = desktop.draft
  focus = Setting.new(desktop.ledger.sentences, draft, draft.sentences[desktop.caret]).focus()
  expect focus >= draft.read_at

  told = all_ticks().filter(tick => not occasion.is_past(tick)).flat_map(tick => {
    all_spots()
      .flat_map(spot => model_remarks(desktop, spot, tick, occasion).map(each => (tick, each.0)))
  })

  first = told.first_where(each => each.1 is :contradiction)
    else told.first_where(each => each.1 is :opens | :closes)
    else return
  expect focus == occasion.first_minute(first.0)
}
