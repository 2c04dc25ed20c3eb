import ./moments { test_now }
import ./words { Mistake }

fn time_in(text: Str) -> TimeInDay? {
  var reader = Reader.new(text)
  accept_time(edit reader)
}

fn date_in(text: Str) -> Date {
  var reader = Reader.new(text)
  read_date(edit reader, test_now()).date
}

test "times can be written in the usual ways" {
  expect time_in(each("6 pm", "6pm", "6:00 P.M.", "06:00p.m.")) == 18 * hour
  expect time_in("12 am") == 0 and time_in("12:01 am") == 1 and time_in("12 pm") == 12 * hour
  expect time_in("midnight") == day and time_in("June") is none
}

test "a time that could be misread is refused" {
  expect time_in(each("6", "6:00", "18:00", "13 pm", "0 am", "6:5 pm", "6:60 pm", "6 June")) fails _
}

test "dates can be written in the usual ways" {
  expect date_in(each("June 14", "Monday, June 14th", "mon. jun. 14, 2027")) == Date.of(2027, 6, 14)
  expect date_in("Sept 1 2028") == Date.of(2028, 9, 1)
}

fn date_typed_on(today: Date?, text: Str) -> Date {
  var reader = Reader.new(text)
  read_date(edit reader, hours.start_of(today else panic("there's no such day"))).date
}

test "a date with no year is in this one, even if it has just passed" {
  expect date_in("June 3") == Date.of(2027, 6, 3)
    and date_in("December 31") == Date.of(2027, 12, 31)
}

test "a date on the other side of New Year needs its year" {
  expect date_typed_on(Date.of(2027, 12, 20), "January 3") fails Mistake { .. }
  expect date_typed_on(Date.of(2028, 1, 2), "December 31") fails Mistake { .. }
  expect date_typed_on(Date.of(2027, 12, 20), "January 3, 2028") == Date.of(2028, 1, 3)
}

test "a wrong weekday or an impossible date is refused" {
  expect date_in("Tuesday June 14") fails Mistake {
    message: "Check the weekday: that date is Monday, June 14, 2027.",
    start: 0,
    end: 15,
  }

  expect date_in(each("February 29", "June 31", "June 0", "June", "Ju 4")) fails _
}

test "what's written reads back" (date: Date, clock: ClockTime) {
  expect date_in(date_text(date, test_now())) == date and date_in(full_date_text(date)) == date
  expect time_in(clock_text(clock)) == clock
}
