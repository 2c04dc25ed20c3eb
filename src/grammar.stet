// The sentence patterns:
//
//     PLACES is open to GEAR HOURS             GEAR is allowed in PLACES HOURS
//     PLACES is closed [to GEAR] HOURS         GEAR is prohibited in PLACES HOURS
//
// Each can end with any number of exceptions:
//
//     except PLACES [to GEAR] [HOURS]          except GEAR [in PLACES] [HOURS]          except HOURS
//
// Only "except" begins another, so a comma or semicolon that might seem to is refused.
import ./cycle_words { accept_cycle }
import ./dates { has_read_only_near_years }
import ./hours { Hours, Minute, from_now_on }
import ./name_words { accept_names, name_comes_next, read_names }
import ./names { Names }
import ./nights
import ./sentences { Effect, Fishery, Scope, Sentence, Source }
import ./when { TypedHours, hours_come_next, read_ends, read_hours }
import ./words { Mistake, Reader, keys_of }
import ./years { PossibleTime }

const before_places = ["in", "at"]
const before_gear = ["to", "for"]
const before_exception = ["except", "and except"]

// `excepted` is all that a reader finds named by each exception, even outside the sentence.
pub data Understood { sentence: Sentence, excepted: List<Scope> }

// Every word of the line has to be understood. Nothing is skipped or guessed.
pub fn read_sentence(line: Str, source: Source, list: Names, now: Minute) -> Understood {
  claim if succeeds { result.sentence.source == source }
  claim if succeeds {
    any fishery: Fishery, minute: Minute {
      now <= minute and result.sentence.covers(fishery, minute)
    }
  }

  claim if succeeds { has_read_only_near_years(now) }

  // A far year may be why the hours are over or the weekday is wrong, so she's told of it before
  // any other mistake, except for a possible time.
  var reader = Reader.new(line)
  understood = read_parts(edit reader, source, list, now) catch e {
    match e {
      PossibleTime(found) => fail found.mistake
      Mistake(mistake) => fail reader.objection else mistake
    }
  }

  if reader.objection is some(mistake) { fail mistake }
  understood
}

fn read_parts(edit reader: Reader, source: Source, list: Names, now: Minute) -> Understood {
  claim if succeeds and reader.objection is none { has_read_only_near_years(now) }

  (effect, places, gear) = read_subject(edit reader, list)

  hours_start = reader.position
  reading = read_hours(edit reader, now)
  years.check(reading.typed.dates(), now)
  scope = Scope { places, gear, hours: reading.hours }
  if scope.hours.until <= now {
    fail reader.mistake_since(
      hours_start,
      "These hours are over. A date with no year is in this year.",
    )
  }

  var sentence = Sentence { source, effect, scope }, excepted = List<Scope>()
  while not reader.is_done() {
    if not reader.accept_any(before_exception) {
      fail reader.expected("“except”, or begin a new line for a new sentence")
    }

    // Reading past a stray mark may be what led to the mistake.
    start = reader.position
    (exception, named) = read_exception(
      edit reader,
      scope,
      reading.typed,
      list,
      now,
    ) catch Mistake(e) {
      fail stray_mark(reader, start) else e
    }

    if stray_mark(reader, start) is some(mistake) { fail mistake }
    sentence.exceptions.push(exception)
    excepted.push(named)
  }

  if not sentence.covers_some_of(from_now_on(now)) {
    fail reader.mistake_since(
      0,
      "The exceptions leave nothing of this sentence that's still to come.",
    )
  }

  Understood { sentence, excepted }
}

// Reads everything up to the hours, and returns the effect, the places and the gear.
fn read_subject(edit reader: Reader, list: Names) -> (Effect, List<Text>, List<Text>) {
  if accept_names(edit reader, list, :gear) is some(gear) {
    effect = read_verb(edit reader, "allowed", "prohibited")
    if not reader.accept_any(before_places) { fail reader.expected("“in” and a place") }
    return (effect, read_names(edit reader, list, :place), gear)
  }

  places = accept_names(edit reader, list, :place)
    else fail reader.expected("a place or gear from your list")
  effect = read_verb(edit reader, "open", "closed")
  if reader.accept_any(before_gear) {
    return (effect, places, read_names(edit reader, list, :gear))
  }

  // A closure can leave the gear unsaid, but an opening never allows gear by default.
  if effect is :opens { fail reader.expected("“to” and the gear that's allowed") }
  (effect, places, list.singles(:gear))
}

fn read_verb(edit reader: Reader, opening: Str, closing: Str) -> Effect {
  if not reader.accept_any(["is", "are", "will be"]) {
    fail reader.expected("“is {opening}”, “is {closing}” or another name from your list")
  }

  if reader.accept(opening) { return :opens }
  if reader.accept(closing) { return :closes }
  fail reader.expected("“{opening}” or “{closing}”")
}

// What an exception leaves unsaid is the same as in its sentence, whose hours were read as
// `written`. Returns it as it's filed, and as a reader takes it. They differ if it repeats and has
// no dates, since it's then filed with no start or end.
fn read_exception(
  edit reader: Reader,
  whole: Scope,
  written: TypedHours,
  list: Names,
  now: Minute,
) -> (Scope, Scope) {
  claim if succeeds and reader.objection is none {
    (old reader).objection is none and has_read_only_near_years(now)
  }

  start = reader.position
  var exception = read_excepted_names(edit reader, whole, list), is_undated = false
  if hours_come_next(reader) {
    hours_start = reader.position
    cycle = accept_cycle(edit reader)
    if reader.peek()?.key is not some("from" | "until") { reader.note_joint(reader.position) }
    typed = if cycle is some(found) and not hours_come_next(reader) {
      is_undated = true
      TypedHours.undated(found)
    } else {
      (first, last) = read_ends(edit reader, now)
      TypedHours { cycle, first, last }
    }

    exception.hours = nights.excepted_extent(typed, written.window()).checked(reader, hours_start)
    years.check(typed.dates(), now)
    reader.note_joint(reader.position)
  }

  // This is nearly always a slip, such as a wrong date, which would leave the right one uncovered.
  shares_a_fishery = exception.fisheries().any(fishery => whole.names(fishery))
  if not shares_a_fishery or exception.hours.overlap(whole.hours) is none {
    fail reader.mistake_since(start, "This exception is outside what the sentence covers.")
  }

  (exception, if is_undated { within_dates(exception, written) } else { exception })
}

fn within_dates(exception: Scope, written: TypedHours) -> Scope {
  (from, until) = written.whole_span()
  dated = Hours.of(from, until, exception.hours.pattern) else panic("it overlaps the sentence")
  Scope { ..exception, hours: dated }
}

// Reads all of an exception that comes before its hours.
fn read_excepted_names(edit reader: Reader, whole: Scope, list: Names) -> Scope {
  start = reader.position
  reader.note_joint(start)
  var exception = copy whole, list_end = start

  // A name may begin with one of these words, as "At the Dam" does.
  if not name_comes_next(reader, list) {
    _ = reader.accept_any(before_places) or reader.accept_any(before_gear)
  }

  if accept_names(edit reader, list, :place) is some(places) {
    exception.places = places
    list_end = reader.position
    if reader.accept_any(before_gear) { exception.gear = read_names(edit reader, list, :gear) }
  } else if accept_names(edit reader, list, :gear) is some(gear) {
    exception.gear = gear
    list_end = reader.position
    if reader.accept_any(before_places) { exception.places = read_names(edit reader, list, :place) }
  } else if not hours_come_next(reader) {
    fail reader.expected("a place or gear from your list, or hours")
  }

  // In "except A, B on Wednesdays", nobody could tell whether the Wednesdays are A's too.
  is_just_a_list = reader.position == list_end and not hours_come_next(reader)
  if not is_just_a_list {
    for position in start..=reader.position { reader.note_joint(position) }
  } else if not may_be_misspelled(reader, list) {
    reader.note_joint(reader.position)
  }

  exception
}

// What comes next could be one more name of a list, so it's at fault, and not a comma before it.
fn may_be_misspelled(take reader: Reader, list: Names) -> Bool {
  _ = reader.accept("and")
  _ = reader.accept("the")
  not (reader.is_done() or name_comes_next(reader, list) or hours_come_next(reader))
}

// The first mark that isn't allowed, in or just after the exception that's been read from `start`.
fn stray_mark(reader: Reader, start: Size) -> Mistake? {
  another_follows = before_exception.any(phrase => reader.is_at(keys_of(phrase)))
  last = if another_follows { reader.position - 1 } else { reader.position }
  for position in start..=last {
    if reader.find_mark(';', position) is some(at) { return two_or_one(at, "semicolon") }
    if reader.has_joint(position) and reader.find_mark(',', position) is some(at) {
      return two_or_one(at, "comma")
    }
  }

  none
}

fn two_or_one(at: Size, mark: Str) -> Mistake {
  message =
    "Write “except” again if you mean two exceptions, or take out the {mark} if you mean one."
  Mistake { message, start: at, end: at + 1 }
}
