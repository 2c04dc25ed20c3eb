// Commas and semicolons among a sentence's exceptions, which could part two or sit inside one.
import ./complaints { complaint }
import ./drafts { Draft, Meaning }
import ./example_office { example, periods_at, remarks_on }
import ./moments { january_9, test_now }
import ./offices { Blocked, Office }
import ./sections { uncited }

const season = "Zone 6 is open to gillnets from June 14 through July 31"

fn advice(mark: Str) -> Text {
  name = if mark == ";" { "semicolon" } else { "comma" }
  "[{mark}] Write “except” again if you mean two exceptions, or take out the {name} if you mean one."
}

test "what could be two exceptions is refused, and blocks the export" {
  (ending, mark) = each(
    ("except Spring Creek Sanctuary, Saturdays, and Sundays.", ","),
    ("except Spring Creek Sanctuary; John Day Pool on Wednesdays.", ";"),
    ("except in Spring Creek Sanctuary, and John Day Pool on Wednesdays.", ","),
    ("except Spring Creek Sanctuary, nightly from 10 pm to 4 am.", ","),
    ("except drift gillnets, in Spring Creek Sanctuary.", ","),
    ("except on Sundays; from July 1 through July 5.", ";"),
    ("except Sundays, on July 4.", ","),
    ("except nightly from 10 pm to 4 am, Saturdays, and Sundays.", ","),
  )
  expect complaint("{season}, {ending}") == advice(mark)

  var office = Office { ..Office.new(), draft_text: "{season}, {ending}" }
  expect office.export(test_now()) fails Blocked { .. }
}

test "she's told of the mark, and not of what went wrong by reading past it" {
  ending = each(
    "except Sundays, on July 5.",
    "except Sundays, nightly from 10 pm to 4 am.",
    "except Sundays, Spring Creek Sanctuary.",
    "except Spring Creek Sanctuary, and drift gillnets.",
    "except Spring Creek Sanctuary, and Sundays.",
    "except Klickitat River, on Sundays.",
  )
  expect complaint("{season}, {ending}") == advice(",")
}

test "a comma that's allowed isn't blamed for another mistake, and a far year comes first" {
  expect complaint("{season}, except The Dalles Pool, Jon Day Pool.").starts_with("[Jon]")
  expect complaint("{season}, except on Monday, July 5, 2028.").contains("Check the weekday")
  expect complaint("{season}, except Sundays; on July 4, 2072.").contains("Write a year")
}

test "before any “except”, commas and semicolons are free" {
  line = "Zone 6; Klickitat River are open to gillnets; on Mondays; from June 14 through July 31."
  expect remarks_on([], line, january_9())
    == ["Opens all places for gillnets on Mondays, from Mon Jun 14 through Mon Jul 26"]
}

test "a second “except” begins a second exception" {
  notice = "{season}, except Spring Creek Sanctuary; except Saturdays, and Sundays."
  expect uncited(periods_at(each("Bonneville Pool", "The Dalles Pool", "John Day Pool"), [notice]))
    == ["on Mondays through Fridays, from Mon Jun 14 through Fri Jul 30"]
  expect periods_at("Spring Creek Sanctuary", [notice]).is_empty()
}

test "an exception that's just a list may have commas" {
  notice = "{season}, except Spring Creek Sanctuary, The Dalles Pool, and John Day Pool."
  expect example.singles(:place).filter(place => not periods_at(place, [notice]).is_empty())
    == ["Bonneville Pool"]
}

test "a comma may come before the dates that limit weekdays" {
  notice = "{season}, except John Day Pool on Wednesdays, from July 1 through July 31."
  expect uncited(periods_at("John Day Pool", [notice])) == [
    "from Mon Jun 14 through Tue Jul 6",
    "on Thursdays through Tuesdays, from Thu Jul 8 through Tue Jul 27",
    "from Thu Jul 29 through Sat Jul 31",
  ]
}

test "a stretch may have commas" {
  notice = "{season}, except from 6 am Monday, July 5, 2027 to 6 pm Thursday, July 8, 2027."
  expect uncited(periods_at("John Day Pool", [notice]))
    == ["from Mon Jun 14 to 6 am Mon Jul 5", "from 6 pm Thu Jul 8 through Sat Jul 31"]
}

test "places that are joined by “and” share their weekdays" {
  notice = "{season}, except The Dalles Pool and John Day Pool on Wednesdays."
  expect uncited(periods_at(each("The Dalles Pool", "John Day Pool"), [notice]))
    == uncited(periods_at("Bonneville Pool", ["{season}, except Wednesdays."]))
}

// What follows puts an exception together in every way, and tries each mark between each two of its
// words. They're parted by ~ where a comma may stand, and joined by _ within a fixed phrase.
const short_list = Names.parse("Places:\nAsh\nBirch\nCedar\nFir\nGear:\nnets\nhooks\nspears")

const plain_lists = ["Ash", "in~Ash~and~Birch", "nets~and~hooks"]
const narrowed_lists = ["Ash and Birch to nets and hooks", "for nets in Ash and Birch"]

const repeats = [
  "Sundays",
  "on~Mondays~and~Friday~through~Sunday",
  "nightly from~10~pm~to~4~am",
  "each_day from~noon~until~4pm Saturdays~and~Sundays",
  "from~6am~to~noon on~Sundays",
  "weekly from~6pm~Friday~to~6am~on~Monday",
]

const date_forms = [
  "on~Sunday~July~4~2027",
  "from~July~1~through~July~5~2027",
  "from~6am~to~11pm~on~July~4",
  "from~6am~Thursday~July~1~until_further_notice",
  "until_further_notice",
]

fn exception_of(named: Str, repeat: Str, dates: Str) -> Text {
  if repeat.is_empty() and dates.is_empty() { return named }
  gap = if repeat.is_empty() or dates.starts_with("on") { " " } else { "~" }
  when = if dates.is_empty() { copy repeat } else { "{repeat}{gap}{dates}" }
  "{named.replace("~", " ")} {when.trim()}".trim()
}

fn meaning_with(exceptions: Str) -> Meaning {
  plain = exceptions.replace("~", " ").replace("_", " ")
  line = "All places are open to all gear from June 14 through July 31, except{plain}"
  Draft.read(line, 1, short_list, test_now()).lines[0].meaning
}

fn check_every_gap(exception: Str) {
  typed = " {exception} "
  meant = meaning_with(typed)
  expect meant is :sentence(..)
  for at, byte in typed.bytes {
    if byte is not ' ' | '~' { continue }
    for mark in [",", ";", ",;"] {
      found = meaning_with("{typed[..at]}{mark}{typed[at..]}")
      if byte == '~' and mark == "," {
        expect found == meant
      } else {
        expect found is :unread(_, mistake)
          and advice(mark.last_bytes(1)).ends_with(mistake.message)
      }
    }
  }

  both = meaning_with("{typed}except Cedar")
  expect both is :sentence(..)
  for parting in [", except", "; except", ", and except", "; and except"] {
    expect meaning_with("{typed}{parting} Cedar") == both
  }
}

test "wherever a mark is put among exceptions, it's refused unless it's allowed there" {
  named = each([""] + copy plain_lists[..] + copy narrowed_lists[..])
  for repeat in [""] + copy repeats[..] {
    for dates in [""] + copy date_forms[..] {
      exception = exception_of(named, repeat, dates)

      // The first would except nothing, and the second everything.
      if exception is not "" | "until_further_notice" { check_every_gap(exception) }
    }
  }
}
