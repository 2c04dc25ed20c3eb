// Weekdays and weekly hours, from the words of a notice to what's open and what's said of it.
import time
import ./complaints { complaint }
import ./dates { clock_text, weekday_names }
import ./drafts { Draft }
import ./example_office { draft_after, example, ledger_of, periods_at, remarks_on }
import ./hours { Minute, date_of, day, hour, intersect, subtract }
import ./ledgers { Ledger }
import ./moments { between, january_9, moment, stretches_of }
import ./names { Names, example_list }
import ./remarks { Setting }
import ./sections { uncited }
import ./sentences { Fishery, Scope }
import ./small_world { model_opener, model_stretches }

const dalles = Fishery { place: "The Dalles Pool", gear: "set gillnets" }
const pools = ["Bonneville Pool", "The Dalles Pool", "John Day Pool"]
const zone_open = "Zone 6 is open to gillnets"

fn is_open(ledger: Ledger, minute: Minute) -> Bool {
  model_opener(ledger.sentences, dalles, minute) is not none
}

// When it's open after these notices, from March to September and to the hour.
fn stretches(notices: [Str], fishery: Fishery = dalles) -> List<(Minute, Minute)> {
  issued = ledger_of(notices, january_9()).sentences
  model_stretches(issued, fishery, between(moment(3, 1), moment(9, 1)), interval: hour)
}

const season = "Zone 6 is open to gillnets weekly from 6 am Monday to 6 pm Thursday, from June 16 through July 27, except Spring Creek Sanctuary."
const wednesdays = "The Dalles Pool is closed on Wednesdays, from July 1 until further notice."

test "a weekly season that begins and ends midweek is three lines" {
  expect periods_at("Spring Creek Sanctuary", [season], january_9()).is_empty()
  for pool in pools {
    expect periods_at(pool, [season], january_9()) == [
      "from Wed Jun 16 to 6 pm Thu Jun 17 (notice 1, sentence 1)",
      "weekly from 6 am Monday to 6 pm Thursday, from 6 am Mon Jun 21 to 6 pm Thu Jul 22 (notice 1, sentence 1)",
      "from 6 am Mon Jul 26 through Tue Jul 27 (notice 1, sentence 1)",
    ]
  }
}

test "a weekly closure until further notice closes just the days that were open" {
  ledger = ledger_of([season], january_9())
  draft = draft_after(ledger, wednesdays, january_9())
  for (fishery, change) in Setting.new(ledger.sentences, draft, draft.sentences[0]).changes {
    closed = change.closed.flat_map(piece => stretches_of(piece))
    dates: List<Int> = if fishery.gear.ends_with("gillnets") { [7, 14, 21] } else { [] }
    expect change.opened.is_empty()
      and closed == dates.map(date => (moment(7, date), moment(7, date + 1)))
  }

  expect remarks_on([season], wednesdays, january_9()) == [
    "Closes The Dalles Pool for gillnets on Wednesdays, from Wed Jul 7 through Wed Jul 21",
    "Already closed: The Dalles Pool for gillnets on Wednesdays, from Wed Jul 28 until further notice",
    "Already closed: The Dalles Pool for platform gear on Wednesdays, from Wed Jul 7 until further notice",
  ]
}

test "what such a closure leaves of a season is still patterns" {
  expect uncited(periods_at("The Dalles Pool", [season, wednesdays], january_9())) == [
    "from Wed Jun 16 to 6 pm Thu Jun 17",
    "from 6 am Mon Jun 21 to 6 pm Thu Jun 24",
    "from 6 am Mon Jun 28 to 6 pm Thu Jul 1",
    "weekly from 6 am Monday to midnight Tuesday, from 6 am Mon Jul 5 through Tue Jul 27",
    "from 12 am to 6 pm on Thursdays, from Thu Jul 8 through Thu Jul 22",
  ]
}

test "weekly hours say nothing of the rest of the week" {
  shorter = "John Day Pool is open to gillnets weekly from 6 am Monday to 6 pm Tuesday, from June 21 through July 27."
  expect remarks_on([season], shorter, january_9()) == [
    "Already open: John Day Pool for gillnets weekly from 6 am Monday to 6 pm Tuesday, from 6 am Mon Jun 21 to 6 pm Tue Jul 27",
  ]
  john_day = Fishery { ..dalles, place: "John Day Pool" }
  expect stretches([season, shorter], john_day) == stretches([season], john_day)
}

test "daily hours less Sundays are Monday through Saturday, in one line" {
  hours_typed = each(
    "daily from 6 am to 8 pm, from April 1 through July 31, except Sundays",
    "daily from 6 am to 8 pm, from April 1 through July 31, except on Sundays from April 1 through July 31",
    "from 6 am to 8 pm Monday through Saturday, from April 1 through July 31",
  )
  notice = "Klickitat River is open to dip nets {hours_typed}."
  expect periods_at("Klickitat River", [notice], january_9()) == [
    "from 6 am to 8 pm on Mondays through Saturdays, from Thu Apr 1 through Sat Jul 31 (notice 1, sentence 1)",
  ]

  // April 4 is a Sunday.
  dates = List.filled_by(122, count => count).filter(count => count % 7 != 3)
  expect dates.size == 105
  expect stretches([notice], Fishery { place: "Klickitat River", gear: "dip nets" }) == dates.map(
    count => (Minute(moment(4, 1, 6) + count * day), Minute(moment(4, 1, 20) + count * day))
  )
}

test "a weekday that's excepted from nightly hours is the night that begins on it" {
  notice = "{zone_open} nightly from 8 pm to 4 am, from June 14 through June 27, except on Sundays."
  ledger = ledger_of([notice], january_9())
  expect is_open(ledger, moment(6, 20, 2))
  expect not is_open(ledger, moment(6, 20, 21)) and not is_open(ledger, moment(6, 21, 2))
  expect stretches([notice]).last() == (moment(6, 26, 20), moment(6, 27, 4))
}

const fridays =
  "Zone 6 is open to gillnets nightly from 8 pm to 4 am on Fridays, from June 19 through July 30"

test "a night belongs to the weekday and the date on which it begins" {
  nights = stretches(["{fridays}."])
  expect nights.size == 6 and nights[0].0 == moment(6, 25, 20) and nights[5].1 == moment(7, 31, 4)
  expect stretches(["{fridays}, except on July 2."])
    == nights.filter(night => night != (moment(7, 2, 20), moment(7, 3, 4)))
  expect complaint("{fridays}, except on July 3.", january_9())
    == "[on July 3.] This exception is outside what the sentence covers."
}

test "an exception's own times aren't moved by its sentence's nights" {
  nightly = "{zone_open} nightly from 8 pm to 4 am, from June 14 through June 15"
  exception = each(
    "from 12 am to 4 am on Tuesdays",
    "weekly from 6 pm Monday to 6 am Tuesday, from June 15 through June 30",
  )
  expect stretches(["{nightly}, except {exception}."])
    == [(moment(6, 14, 20), moment(6, 15)), (moment(6, 15, 20), moment(6, 16, 4))]
}

test "a weekly stretch crosses the weekend, and a day that's excepted from it ends at midnight" {
  weekends = "{zone_open} weekly from 6 pm Friday to 6 am Monday, from June 14 until further notice"
  notice = "{weekends}, except on July 4."
  ledger = ledger_of([notice], january_9())
  open = stretches([notice])
  expect open[0] == (moment(6, 14), moment(6, 14, 6))
  expect open[3..5] == [(moment(7, 2, 18), moment(7, 4)), (moment(7, 5), moment(7, 5, 6))]
  expect is_open(ledger, moment(6, 15, 12, 2030))
  for pool in pools {
    expect periods_at(pool, [notice], january_9()).last()
      == "weekly from 6 pm Friday to 6 am Monday, from 6 pm Fri Jul 9 until further notice (notice 1, sentence 1)"
  }

  expect stretches(["{weekends}, except Sundays."])[1..3]
    == [(moment(6, 18, 18), moment(6, 20)), (moment(6, 21), moment(6, 21, 6))]
}

const endless = "Zone 6 is open to gillnets weekly from 6 am Monday to 6 pm Thursday, from June 14 until further notice."

test "two sentences contradict each other just when they share a minute, however far off" {
  for closed in ["Friday through Sunday, until further notice", "on June 14, 2030"] {
    expect ledgers.refusal(
      draft_after(Ledger.new(), "{endless}\nZone 6 is closed {closed}.", january_9())
    ) is none
  }

  clashing = "{endless}\nZone 6 is closed on June 13, 2030."
  expect ledgers.refusal(draft_after(Ledger.new(), clashing, january_9())) == :contradictory(1, 2)
  expect remarks_on([], clashing, january_9())[0]
    == "Contradiction over Zone 6 for gillnets from 12 am to 6 pm on Thu Jun 13, 2030 (sentence 2 closes it)"
}

test "a contradiction or a warning that repeats is one remark" {
  expect remarks_on(
    [],
    "{endless}\nZone 6 is closed on Mondays, until further notice",
    january_9(),
  )[0]
    == "Contradiction over Zone 6 for gillnets from 6 am to midnight on Mondays, from Mon Jun 14 until further notice (sentence 2 closes it)"
  expect remarks_on(
    [endless],
    "{zone_open} from July 1 through July 31, except Tuesdays",
    january_9(),
  )[0]
    == "Excepted, but open anyway: Zone 6 for gillnets on Tuesdays, from Tue Jul 6 through Tue Jul 27 (notice 1, sentence 1)"
}

test "a weekly closure is one remark, though each week was opened by its own sentence" {
  weeks = [7, 14, 21].map(date => "{zone_open} from 6 am June {date} to 6 pm June {date + 3}")
  expect remarks_on(
    [weeks.join("\n")],
    "Zone 6 is closed on Wednesdays, from June 1 through June 30",
    january_9(),
  )[0] == "Closes Zone 6 for gillnets on Wednesdays, from Wed Jun 9 through Wed Jun 23"
}

test "weekdays and weekly hours that are unclear or empty are refused" {
  (typed, message) = each(
    ("on Sundays.", "Go on with the dates"),
    ("on Sunday, from June 14 through July 31.", "Add a date, or write “Sundays”"),
    ("on Sundays, from June 14 through June 17.", "Those hours never fall within those dates."),
    ("from 8 pm to 4 am on Fridays, until further notice.", "These hours pass midnight"),
    ("weekly from 6 am Monday to 6 am Monday, until further notice.", "This begins and ends at"),
    (
      "weekly from 6 am Monday to 6 pm Thursday, until further notice, except Saturdays.",
      "This exception is outside",
    ),
    (
      "weekly from 6 am Monday to 6 pm Thursday, except on June 15.",
      "In place of “except”, write the dates",
    ),
    (
      "on Sundays, until further notice, except Saturday through Monday.",
      "The exceptions leave nothing",
    ),
    ("on Sundays, from January 1 through January 8.", "These hours are over"),
    ("on Sundays, from June 14, 2027 through June 14, 2072.", "Write a year from"),
  )
  expect complaint("{zone_open} {typed}", january_9()).contains("] {message}")
}

test "a name on the list is read as itself, though it begins as weekly hours do" {
  name = each("Friday Harbor", "Sundays", "Weekly Creek", "Monday through Friday")
  list = Names.parse(example_list.replace("Zone 6 =", "{name}\nZone 6 = {name},"))
  draft =
    Draft.read("{zone_open} on Fridays, until further notice, except {name}.", 1, list, january_9())
  expect list.mistakes.is_empty()
  expect draft.sentences[0].exceptions == [Scope { ..draft.sentences[0].scope, places: [name] }]
}

type Weekday = Int where 0 <= it < 7
type Clock = Int where 0 <= it < 24
type DaysAhead = Int where 1 <= it <= 5 * 365
type Form = whole_day | daily | weekly

fn typed_moment(minute: Minute) -> Text {
  date = date_of(minute)
  "{clock_text(minute % day)} {time.month_names[date.month - 1]} {date.day}, {date.year}"
}

test "hours that repeat are what they'd be if each week were typed out by date" (
  form: Form,
  first: Weekday,
  opens: Clock,
  last: Weekday,
  closes: Clock,
  ahead: DaysAhead,
) {
  (from, to) = (clock_text(opens * hour), clock_text(closes * hour))
  (typed, begins, length) = match form {
    :whole_day => ("on {weekday_names[first]}s", 0, 24)
    :daily => (
      "daily from {from} to {to} on {weekday_names[first]}s",
      Int(opens),
      (closes - opens).floor_mod(24),
    )
    :weekly => (
      "weekly from {from} {weekday_names[first]} to {to} {weekday_names[last]}",
      Int(opens),
      ((last - first) * 24 + closes - opens).floor_mod(168),
    )
  }

  draft = draft_after(Ledger.new(), "{zone_open} {typed}, until further notice", january_9())
  expect draft.sentences.is_empty() == (length == 0)
  sentence = draft.sentences.first() else return

  // Three weeks are compared. The week before them is typed out too, since it may run into them.
  start = moment(1, 16) + ahead * day
  dates = List.filled_by(28, count => start + (count - 7) * day)
  by_date = dates.filter(date => date_of(date).weekday() == first + 1).map(date => {
    (opening, closing) = (date + begins * hour, date + (begins + length) * hour)
    line = "{zone_open} from {typed_moment(opening)} to {typed_moment(closing)}"
    draft_after(Ledger.new(), line, january_9()).sentences[0].scope.hours
  })

  weeks = [between(start, start + 21 * day)]
  (one, other) = (intersect(sentence.hours_for(dalles), weeks), intersect(by_date, weeks))
  expect subtract(one, other).is_empty() and subtract(other, one).is_empty()
}
