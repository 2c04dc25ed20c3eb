// Draws sentences in every pattern, with names from the example list, and reads them by a slow
// model of NOTES.md.
import ./drawn_hours { Occasion, Phrase, Tick, all_ticks }
import ./sentences { Fishery }

// Whatever else is on the list goes with the last of these, in all of the names below.
const telling_places = ["The Dalles Pool", "John Day Pool", "Klickitat River", "Bonneville Pool"]
const telling_gear = ["set gillnets", "drift gillnets", "hook and line", "dip nets"]

// `members` says which of those four the words take in.
pub table Places | words: Str                              | members: [Bool; 4] {
  zone           | "Zone 6"                                | [true, true, false, true]
  dalles         | "The Dalles Pool"                       | [true, false, false, false]
  everywhere     | "all places"                            | [true, true, true, true]
  pair           | "the Klickitat River and John Day Pool" | [false, true, true, false]
  series         | "Dalles Pool, John Day Pool, and Klickitat River" | [true, true, true, false]
}

pub table Gear | words: Str                         | members: [Bool; 4] {
  gillnets     | "gillnets"                         | [true, true, false, false]
  set          | "set gillnets"                     | [true, false, false, false]
  everything   | "all gear"                         | [true, true, true, true]
  pair         | "hook and line and drift gillnets" | [false, true, true, false]
}

// A place and gear, by their positions among the telling ones.
pub data Spot { place: Size, gear: Size }

pub fn all_spots() -> List<Spot> {
  List.filled_by(16, count => Spot { place: count / 4, gear: count % 4 })
}

pub fn Spot.fishery(self) -> Fishery {
  Fishery { place: telling_places[@place], gear: telling_gear[@gear] }
}

pub type Subject = places(Places) | places_to(Places, Gear) | gear_in(Gear, Places)
pub type Narrowing = places(Places) | gear(Gear) | places_to(Places, Gear) | gear_in(Gear, Places)

// `is_wordy` chooses the other way to say whatever can be said in two. `is_careless` keeps commas
// that are only allowed before the first "except".
pub data Exception {
  names: Narrowing?,
  hours: Phrase?,
  is_wordy: Bool = false,
  is_careless: Bool = false,
}

pub type Exceptions = List<Exception> where it.size <= 3

pub data Drawn {
  is_opening: Bool,
  subject: Subject,
  hours: Phrase,
  exceptions: Exceptions,
  is_wordy: Bool = false,
}

fn joining_words(is_wordy: Bool) -> (Str, Str) {
  if is_wordy { ("for", "at") } else { ("to", "in") }
}

fn Exception.words(self, occasion: Occasion) -> Text {
  (to, within) = joining_words(@is_wordy)
  named = match @names {
    none => ""
    some(:places(places)) => " {if @is_wordy { "in " } else { "" }}{places.words}"
    some(:gear(gear)) => " {if @is_wordy { "for " } else { "" }}{gear.words}"
    some(:places_to(places, gear)) => " {places.words} {to} {gear.words}"
    some(:gear_in(gear, places)) => " {gear.words} {within} {places.words}"
  }

  when = if @hours is some(phrase) { " {phrase.words(occasion.season)}" } else { "" }
  lead = "{if @is_wordy { " and" } else { "," }} except"
  if @is_careless or @is_just_a_list() { return "{lead}{named}{when}" }
  "{lead}{named.replace(", and", " and").replace(",", " and")}{when.replace(", on ", " on ")}"
}

fn Exception.is_just_a_list(self) -> Bool {
  @names is some(:places(_) | :gear(_)) and @hours?.is_empty() != false
}

fn Exception.has_a_stray_comma(self) -> Bool {
  has_series = @names is some(:places(:series) | :places_to(:series, _) | :gear_in(_, :series))
  repeats_on_a_date = @hours is some(phrase)
    and phrase.dates is :on(_)
    and (phrase.daily is not none or phrase.week is not none)
  @is_careless and (repeats_on_a_date or (has_series and not @is_just_a_list()))
}

pub fn Drawn.words(self, occasion: Occasion) -> Text {
  (to, within) = joining_words(@is_wordy)
  (state, ruling) = if @is_opening { ("open", "allowed") } else { ("closed", "prohibited") }
  (singular, plural) = if @is_wordy { ("will be", "will be") } else { ("is", "are") }
  subject = match @subject {
    :places(places) => "{places.words} {singular} {state}"
    :places_to(places, gear) => "{places.words} {singular} {state} {to} {gear.words}"
    :gear_in(gear, places) => "{gear.words} {plural} {ruling} {within} {places.words}"
  }

  exceptions = @exceptions.map(exception => exception.words(occasion)).join("")
  unfinished = "{subject} {@hours.words(occasion.season)}{exceptions}"
  if unfinished.ends_with(".") and not @is_wordy { unfinished } else { "{unfinished}." }
}

fn Drawn.names(self, spot: Spot) -> Bool {
  match @subject {
    :places(places) => places.members[spot.place]
    :places_to(places, gear) | :gear_in(gear, places) =>
      places.members[spot.place] and gear.members[spot.gear]
  }
}

fn Drawn.has(self, tick: Tick, occasion: Occasion) -> Bool {
  @hours.has(tick, @hours.daily, occasion)
}

fn Exception.takes(self, spot: Spot) -> Bool {
  match @names {
    none => true
    some(:places(places)) => places.members[spot.place]
    some(:gear(gear)) => gear.members[spot.gear]
    some(:places_to(places, gear) | :gear_in(gear, places)) =>
      places.members[spot.place] and gear.members[spot.gear]
  }
}

// Its dates and weekdays go by its own daily hours, or else by its sentence's.
fn Exception.has(self, tick: Tick, whole: Phrase, occasion: Occasion) -> Bool {
  phrase = @hours else return true
  phrase.has(tick, phrase.daily else whole.daily, occasion)
}

pub fn Drawn.covers(self, spot: Spot, tick: Tick, occasion: Occasion) -> Bool {
  @names(spot)
    and @has(tick, occasion)
    and not @exceptions.any(each => each.takes(spot) and each.has(tick, @hours, occasion))
}

// An exception names this, even outside its sentence. The places, gear or dates that it doesn't
// name are the sentence's.
pub fn Drawn.excepts(self, spot: Spot, tick: Tick, occasion: Occasion) -> Bool {
  own_spots = all_spots().filter(each => @names(each))
  dates = Phrase { ..@hours, daily: none, week: none }
  @exceptions.any(exception => {
    names_places = exception.names is some(:places(_) | :places_to(..) | :gear_in(..))
    names_gear = exception.names is some(:gear(_) | :places_to(..) | :gear_in(..))
    is_then = match exception.hours {
      some(phrase) if not phrase.is_empty() => exception.has(tick, @hours, occasion)
        and not phrase.skips_the_day(tick, @hours.daily)
        and (phrase.dates is not :unsaid or dates.has(tick, @hours.daily, occasion))
      else => @has(tick, occasion)
    }

    is_then
      and exception.takes(spot)
      and (names_places or own_spots.any(each => each.place == spot.place))
      and (names_gear or own_spots.any(each => each.gear == spot.gear))
  })
}

fn Drawn.allows(self, exception: Exception, occasion: Occasion) -> Bool {
  says_something = exception.names is not none or exception.hours?.is_empty() == false
  says_something
    and not exception.has_a_stray_comma()
    and exception.hours?.is_clear(occasion) != false
    and all_spots().any(spot => @names(spot) and exception.takes(spot))
    and all_ticks().any(tick => @has(tick, occasion) and exception.has(tick, @hours, occasion))
}

pub fn Drawn.is_understood(self, occasion: Occasion) -> Bool {
  to_come = all_ticks().filter(tick => not occasion.is_past(tick))
  not (@is_opening and @subject is :places(_))
    and @hours.is_clear(occasion)
    and @hours.dates is not :unsaid
    and @exceptions.all(exception => @allows(exception, occasion))
    and all_spots().any(spot => to_come.any(tick => @covers(spot, tick, occasion)))
}

// Most drawn sentences are refused. This is one like it that isn't, with as many of its exceptions
// as can stay.
pub fn Drawn.mended(self, occasion: Occasion) -> Drawn {
  var mended = Drawn { ..self, exceptions: [] }
  if mended.is_opening and mended.subject is :places(places) {
    mended.subject = :places_to(places, :everything)
  }

  if not mended.is_understood(occasion) { mended.hours.dates = :further_notice }
  if not mended.is_understood(occasion) { mended.hours.daily = none }
  if not mended.is_understood(occasion) { mended.hours.week = none }
  for exception in @exceptions {
    careful = Exception { ..exception, is_careless: false }
    longer = Drawn { ..mended, exceptions: mended.exceptions + [careful] }
    if longer.is_understood(occasion) { mended = longer }
  }

  mended
}
