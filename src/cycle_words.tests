import ./complaints { complaint_from }
import ./hours { hour }
import ./patterns { WeekTime }

fn cycle_in(phrase: Str) -> Cycle {
  var reader = Reader.new(phrase)
  found = accept_cycle(edit reader) else panic("it has no cycle")
  expect reader.is_done()
  found
}

// Has a dot for each day that's left out, as in "M.W.F..".
fn days(letters: Str) -> Weekdays {
  var named = [false; 7]
  for weekday in 0..7 { named[weekday] = letters[weekday] != '.' }
  named
}

test "weekdays are a list, a range or both, with or without “on”" {
  (phrase, letters) = each(
    ("Mondays, Wednesdays and Fridays", "M.W.F.."),
    ("mondays, wednesdays, and fridays", "M.W.F.."),
    ("Mondays through Saturdays", "MTWTFS."),
    ("Friday through Monday", "M...FSS"),
    ("Tues through Thurs.", ".TWT..."),
    ("Sundays and Tuesday through Thursday", ".TWT..S"),
  )
  expect cycle_in("{each("on ", "")}{phrase}") == :daily(all_day, days(letters))
}

test "times on weekdays need “daily” or “nightly” only if they pass midnight" {
  expect cycle_in("{each("", "daily ")}from 8 pm to {each("midnight", "12 am")} on Fridays")
    == :daily(Window { opens: 20 * hour, closes: 0 }, days("....F.."))
  expect cycle_in("nightly from 8 pm to 4 am Fridays")
    == :daily(Window { opens: 20 * hour, closes: 4 * hour }, days("....F.."))
  expect complaint_from(cycle_in, "from 8 pm to 4 am on Fridays")
    == "[from 8 pm to 4 am] These hours pass midnight, so begin them with “nightly”."
}

test "a lone weekday is refused" {
  expect complaint_from(
    cycle_in,
    each("on Sunday", "Sunday, from June 14", "from 6 am to noon on Sunday", "Fridays and Sunday"),
  ) == "[Sunday] Add a date, or write “Sundays” for every week."
  expect complaint_from(cycle_in, "Monday through Monday")
    .ends_with("These two weekdays are the same.")
}

test "a date's weekday is left for the date" {
  var reader = Reader.new(each("on Monday, June 14", "from 6 am to noon Mon Jun 14", "from now"))
  expect accept_cycle(edit reader) is none and reader.position == 0
}

test "midnight ends a weekday, and can't begin a stretch" {
  expect cycle_in("weekly from 12 am Monday to midnight Thursday")
    == :weekly(Slot { opens: 0, closes: 4 * day })
  expect complaint_from(cycle_in, "weekly from midnight Thursday to 6 am Monday")
    .starts_with("[midnight] Which midnight?")
}

test "a stretch can't end at the moment when it begins" {
  ends = each("6 am Monday to 6 am Monday", "12 am Monday to midnight Sunday")
  expect complaint_from(cycle_in, "weekly from {ends}")
    == "[{ends}] This begins and ends at the same moment of the week."
}

test "cycles are put in few words" {
  phrase = each(
    "on Mondays, Wednesdays and Fridays",
    "on Sundays and Mondays",
    "on Fridays through Mondays",
    "from 6 am to 8 pm on Mondays through Saturdays",
    "nightly from 8 pm to 4 am on Fridays",
    "daily from 8 pm to 4 am",
    "weekly from 6 pm Friday to 6 am Monday",
    "weekly from 6:30 am Monday to midnight Sunday",
  )
  expect cycle_text(cycle_in(phrase)) == phrase
}

test "any weekdays read back as they were" (window: Window, named: Weekdays) {
  cycle: Cycle = :daily(if window.is_all_day() { all_day } else { window }, named)
  if named.has(true) { expect cycle_in(cycle_text(cycle)) == cycle }
}

test "any weekly stretch reads back as it was" (opens: WeekTime, closes: WeekTime) {
  if opens == closes { return }
  cycle: Cycle = :weekly(Slot { opens, closes })
  expect cycle_in(cycle_text(cycle)) == cycle
}
