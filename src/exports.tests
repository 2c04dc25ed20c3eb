// From the words that the manager types to the files that a fisher reads, with time passing.
import ./drawn_hours { Clock, Day, Occasion, Season, all_ticks }
import ./drawn_notices { Few, Ruling, is_disputed, opener, rulings_of }
import ./drawn_sentences { Drawn, all_spots }
import ./example_office { example }
import ./hours { Hours, Minute }
import ./offices { Blocked, Document, Office }
import ./sentences { Fishery }
import ./small_world { model_has }
import ./words { Reader }
import ./when

type Filler = nothing | blank_line | note

table Filler.text(self) -> Str {
  :nothing    => ""
  :blank_line => " \n"
  :note       => "Note: 1. All places are closed until further notice.\n"
}

data Attempt { today: Day?, clock: Clock, filler: Filler, first: Drawn, rest: Few }
type Attempts = List<Attempt> where it.size <= 4

// A period of the summary, and the words that are found by looking up its citation.
data Traced { fishery: Fishery, hours: Hours, words: Text }

fn look_up(citation: Str, files: [Document]) -> Text {
  ["notice", notice, "sentence", sentence] = citation.replace(",", "")
      .words()
      .list()
      .map(word => copy word)
    else panic("{citation} isn't a citation")
  [file] = files.filter(each => each.text.starts_with("FISHERY NOTICE {notice}\n"))
    else panic("there isn't just one notice {notice}")
  expect file.name == "notice-00{notice}.txt"
  [words] = file.text.lines().filter_map(line => line.strip_prefix("{sentence}. "))
    else panic("there isn't just one sentence {sentence}")
  words
}

fn trace_latest_summary(files: [Document], now: Minute) -> List<Traced> {
  var found = List<Traced>(), place = "", gear = List<Text>()
  for line in files[files.size - 1].text.lines() {
    if line.starts_with("  Open to ") {
      gear = example.singles(:gear).filter(name => line.contains(name))
    } else if line.starts_with("    ") and line.cut('(') is (phrase, some(cited)) {
      var reader = Reader.new(phrase)
      span = when.read_hours(edit reader, now).hours
      words = look_up(cited.trim_suffix(")"), files)
      for each in gear {
        found.push(Traced { fishery: Fishery { place, gear: each }, hours: span, words })
      }
    } else {
      place = line
    }
  }

  found
}

fn check_files(files: [Document], issued: [Ruling], occasion: Occasion) {
  traced = trace_latest_summary(files, occasion.first_minute(occasion.now()))
  for spot in all_spots() {
    periods = traced.filter(each => each.fishery == spot.fishery())
    for tick in all_ticks() {
      found = if occasion.is_past(tick) { none } else { opener(issued, spot, tick) }
      expected = [found].filter_map(each => each?.words())
      for minute in occasion.both_ends(tick) {
        expect periods.filter(each => model_has(each.hours, minute)).map(each => each.words)
          == expected
      }
    }
  }
}

test "every open period leads to the printed words that open it, and none is left out" (
  season: Season,
  attempts: Attempts,
) {
  var office = Office.new(), issued = List<Ruling>(), count = 0
  for attempt in attempts.sorted_by(
    each => (each.today.map(date => Int(date)) else -1, Int(each.clock))
  ) {
    occasion = Occasion { season, today: attempt.today, clock: attempt.clock }
    now = occasion.first_minute(occasion.now())
    notice = rulings_of([attempt.first] + attempt.rest, count + 1, occasion)
    office.draft_text = notice.map(each => "{attempt.filler.text()}{each.words()}").join("\n")
    if all_spots().any(spot => all_ticks().any(tick => is_disputed(notice, spot, tick))) {
      expect office.export(now) fails Blocked { .. }
      continue
    }

    office.export(now)
    count += 1
    issued.append(notice)
    expect office.unwritten.size == 2 * count
    check_files(office.unwritten, issued, occasion)
  }
}
