// The sentence patterns:
//
//     PLACES is open to GEAR HOURS             GEAR is allowed in PLACES HOURS
//     PLACES is closed [to GEAR] HOURS         GEAR is prohibited in PLACES HOURS
//
// Each can end with any number of exceptions, whose patterns are in exceptions.stet.
import ./dates { has_read_only_near_years }
import ./exceptions { before_exception, read_exception }
import ./hours { Minute, from_now_on }
import ./name_words { accept_names, before_gear, before_places, read_names }
import ./names { Names }
import ./sentences { Effect, Fishery, Scope, Sentence, Source }
import ./when { read_hours }
import ./words { Mistake, Reader }
import ./years { PossibleTime }

// `excepted` is all that a reader finds named by each exception, even outside the sentence.
pub data Understood { sentence: Sentence, excepted: List<Scope> }

// Every word of the line has to be understood. Nothing is skipped or guessed.
pub fn read_sentence(line: Str, source: Source, list: Names, now: Minute) -> Understood {
  claim if succeeds { result.sentence.source == source }
  claim if succeeds {
    any fishery: Fishery, minute: Minute {
      now <= minute and result.sentence.covers(fishery, minute)
    }
  }

  claim if succeeds { has_read_only_near_years(now) }

  // A far year may be why the hours are over or the weekday is wrong, so she's told of it before
  // any other mistake, except for a possible time.
  var reader = Reader.new(line)
  understood = read_parts(edit reader, source, list, now) catch e {
    match e {
      PossibleTime(found) => fail found.mistake
      Mistake(mistake) => fail reader.objection else mistake
    }
  }

  if reader.objection is some(mistake) { fail mistake }
  understood
}

fn read_parts(edit reader: Reader, source: Source, list: Names, now: Minute) -> Understood {
  claim if succeeds and reader.objection is none { has_read_only_near_years(now) }

  (effect, places, gear) = read_subject(edit reader, list)

  hours_start = reader.position
  reading = read_hours(edit reader, now)
  years.check(reading.typed.dates(), now)
  scope = Scope { places, gear, hours: reading.hours }
  if scope.hours.until <= now {
    fail reader.mistake_since(
      hours_start,
      "These hours are over. A date with no year is in this year.",
    )
  }

  var sentence = Sentence { source, effect, scope }, excepted = List<Scope>()
  while not reader.is_done() {
    if not reader.accept_any(before_exception) {
      fail reader.expected("“except”, or begin a new line for a new sentence")
    }

    exception = read_exception(edit reader, scope, reading.typed, list, now)
    sentence.exceptions.push(exception.as_filed)
    excepted.push(exception.as_read)
  }

  if not sentence.covers_some_of(from_now_on(now)) {
    fail reader.mistake_since(
      0,
      "The exceptions leave nothing of this sentence that's still to come.",
    )
  }

  Understood { sentence, excepted }
}

// Reads everything up to the hours, and returns the effect, the places and the gear.
fn read_subject(edit reader: Reader, list: Names) -> (Effect, List<Text>, List<Text>) {
  if accept_names(edit reader, list, :gear) is some(gear) {
    effect = read_verb(edit reader, "allowed", "prohibited")
    if not reader.accept_any(before_places) { fail reader.expected("“in” and a place") }
    return (effect, read_names(edit reader, list, :place), gear)
  }

  places = accept_names(edit reader, list, :place)
    else fail reader.expected("a place or gear from your list")
  effect = read_verb(edit reader, "open", "closed")
  if reader.accept_any(before_gear) {
    return (effect, places, read_names(edit reader, list, :gear))
  }

  // A closure can leave the gear unsaid, but an opening never allows gear by default.
  if effect is :opens { fail reader.expected("“to” and the gear that's allowed") }
  (effect, places, list.singles(:gear))
}

fn read_verb(edit reader: Reader, opening: Str, closing: Str) -> Effect {
  if not reader.accept_any(["is", "are", "will be"]) {
    fail reader.expected("“is {opening}”, “is {closing}” or another name from your list")
  }

  if reader.accept(opening) { return :opens }
  if reader.accept(closing) { return :closes }
  fail reader.expected("“{opening}” or “{closing}”")
}
