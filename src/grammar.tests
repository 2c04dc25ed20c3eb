import ./complaints { complaint }
import ./hours { end_of_time }
import ./moments { between, june, test_now }

const zone_6: List<Text> = [
  "Bonneville Pool",
  "Spring Creek Sanctuary",
  "The Dalles Pool",
  "John Day Pool",
]

const gillnets: List<Text> = ["set gillnets", "drift gillnets"]
const example = Names.parse(names.example_list)

fn sentence_in(line: Str) -> Sentence {
  read_sentence(line, Source { notice: 1, sentence: 1 }, example, test_now()).sentence
}

fn exceptions_in(ending: Str) -> List<Scope> {
  sentence_in("Zone 6 is open to gillnets from June 14 through June 17, {ending}.").exceptions
}

test "an opening can begin with its places or its gear" {
  sentence = sentence_in(
    each(
      "Zone 6 is open to gillnets on June 14.",
      "zone 6 will be open for set gillnets and drift gillnets on june 14",
      "Gillnets are allowed in Zone 6 on June 14.",
    )
  )
  expect sentence.effect is :opens and sentence.exceptions.is_empty()
  expect sentence.scope
    == Scope { places: zone_6, gear: gillnets, hours: between(june(14), june(15)) }
}

test "a closure is of all gear unless it names some" {
  closure = sentence_in("The Klickitat River is closed until further notice.")
  expect closure.effect is :closes and closure.scope.gear == example.singles(:gear)
  ban = sentence_in("Gillnets are prohibited at Klickitat River on June 14.")
  expect ban.effect is :closes and ban.scope.gear == gillnets
}

test "names are joined by commas and “and”, even if they have an “and” of their own" {
  scope = sentence_in(
    "Bonneville Pool, The Dalles Pool, and John Day Pool are open to hook and line and dip nets on June 14"
  ).scope
  expect scope.places == ["Bonneville Pool", "The Dalles Pool", "John Day Pool"]
  expect scope.gear == ["hook and line", "dip nets"]
}

test "an exception narrows just what it names" {
  whole = Scope { places: zone_6, gear: gillnets, hours: between(june(14), june(18)) }
  expect exceptions_in("except John Day Pool") == [Scope { ..whole, places: ["John Day Pool"] }]
  expect exceptions_in("except for set gillnets") == [Scope { ..whole, gear: ["set gillnets"] }]
  expect exceptions_in("except on June 15")
    == [Scope { ..whole, hours: between(june(15), june(16)) }]
  expect exceptions_in("except nightly from 10 pm to 4 am")
    == [Scope { ..whole, hours: between(0, end_of_time, (22, 4)) }]
}

test "one exception can name a place, gear and hours together" {
  together = Scope {
    places: ["John Day Pool"],
    gear: ["set gillnets"],
    hours: between(june(15), june(16)),
  }

  expect exceptions_in("except set gillnets in John Day Pool on June 15") == [together]
  expect exceptions_in("except in John Day Pool to set gillnets on June 15") == [together]
  expect exceptions_in("except John Day Pool, and except on June 15").size == 2
}

test "a mistake points at its words" {
  expect complaint("Zone 7 is open")
    == "[Zone] In place of “Zone”, write a place or gear from your list."
  expect complaint("Zone 6 is open") == "[] Go on with “to” and the gear that's allowed."
  expect complaint("Zone 6 is not open") == "[not] In place of “not”, write “open” or “closed”."
  expect complaint("Zone 6 is open to spears on June 14").starts_with("[spears]")
  expect complaint("Zone 6 is closed on June 9").starts_with("[on June 9] These hours are over")
}

test "nothing at the end of a line is ignored" {
  expect complaint("Zone 6 is closed on June 14 and 15").starts_with("[and]")
  expect complaint("Zone 6 is closed on June 14. Zone 6 is closed on June 15.")
    .starts_with("[Zone]")
  expect complaint("Zone 6 is closed on June 14, except John Day Pool and dip nets")
    .starts_with("[and]")
}

test "an exception has to take something, and leave something" {
  expect complaint("Zone 6 is closed on June 14, except Klickitat River")
    == "[Klickitat River] This exception is outside what the sentence covers."
  expect complaint("Zone 6 is closed on June 14, except on July 14").starts_with("[on July 14]")
  expect complaint("Zone 6 is closed on June 14, except all gear").contains("leave nothing")
}

test "a sentence whose exceptions leave only hours that are over is refused" {
  expect complaint(
    "Zone 6 is closed from June 8 through June 12, except from June 10 through June 12"
  ).ends_with("The exceptions leave nothing of this sentence that's still to come.")
}

test "a sentence can end in “p.m.” and a period of its own" {
  sentence =
    sentence_in("Zone 6 is open to gillnets on June 14, except daily from 1 p.m. to 3 p.m..")
  pieces = sentence.hours_for(Fishery { place: "John Day Pool", gear: "set gillnets" })
  for minute in june(13)..june(16) {
    expect pieces.any(piece => piece.has(minute))
      == (june(14) <= minute < june(14, 13) or june(14, 15) <= minute < june(15))
  }
}

test "no other run of periods is passed over" {
  ending = each(
    "from 1 p.m.. to 3 p.m.",
    "from 1 p.m. to 3 p.m.. on June 14",
    "from 1 p.m. to 3 p.m...",
    "from 1 pm to 3 pm..",
  )
  expect complaint("Zone 6 is closed on June 14, except daily {ending}").contains("Write a time")
}

const halves = ["am", "PM", "a.m", "a.m.", "p.m.", "A.M.", "P.M."]

test "however a sentence's last time is written, a period after it changes nothing" (
  clock: u8,
  half: u8,
  has_minutes: Bool,
  has_space: Bool,
  has_space_after: Bool,
) {
  digits = "{clock % 12 + 1}{if has_minutes { ":30" } else { "" }}"
  typed = "{digits}{if has_space { " " } else { "" }}{halves[half % halves.size]}"
  line = "Zone 6 is closed on June 14, except daily from 1:15 a.m. to {typed}"
  expect sentence_in("{line}.{if has_space_after { " " } else { "" }}") == sentence_in(line)
}

test "a name that begins with “at” can be excepted" {
  list = Names.parse("Places:\nThe Dam\nAt the Dam\nThe Falls\nGear:\nnets")
  line = "All places are open to nets on June 14, except At the Dam"
  sentence = read_sentence(line, Source { notice: 1, sentence: 1 }, list, test_now()).sentence
  expect sentence.exceptions[0].places == ["At the Dam"]
}

const awkward_words = ["at", "to", "for", "in", "the", "on", "will", "all", "6", "June", "open"]

test "any name that the list accepts is read as itself, wherever it stands" (
  place_words: [u8],
  gear_words: [u8],
) {
  [place, gear] = [(place_words, "Dam"), (gear_words, "nets")].map(((drawn, last)) => {
    drawn.first_items(2).map(word => "{awkward_words[word % awkward_words.size]} ").join("") + last
  }) else panic("there are two")

  list = Names.parse("Places:\nDam\n{place}\nGear:\nnets\n{gear}")
  if not list.mistakes.is_empty() { return }

  whole = "All places are closed on June 14, except"
  lines: List<Text> = [
    "{place} is open to {gear} on June 14",
    "{gear} are allowed at {place} on June 14",
    "{whole} {place} for {gear}",
    "{whole} in {place} to {gear}",
    "{whole} {gear} at {place}",
  ]
  for line in lines {
    sentence = read_sentence(line, Source { notice: 1, sentence: 1 }, list, test_now()).sentence
    named = sentence.exceptions.first() else sentence.scope
    expect named.places == [place] and named.gear == [gear]
  }
}

const vocabulary = [
  "Zone 6",
  "gillnets",
  "is",
  "open",
  "closed",
  "to",
  "in",
  "and",
  "except",
  "from",
  "through",
  "on",
  "daily",
  "now",
  "6",
  "6 am",
  "midnight",
  "June 14",
  "December 31 9999",
  "January 1 0000",
  "until further notice",
  ",",
  "é.",
]

test "any change to a sentence is read or refused, and never cuts a character" (
  edits: [(u8, u8)],
  cut: u8,
) {
  var parts: List<Str> = [
    "Zone 6", "is", "open", "to", "gillnets", "daily", "from", "6 am", "to", "midnight", "from",
    "6 am", "June 14", "through", "June 17", "except", "on", "June 15",
  ]
  for (at, word) in edits { parts[at % parts.size] = vocabulary[word % vocabulary.size] }
  expect complaint(parts.first_items(cut).join(" ")) succeeds
}
