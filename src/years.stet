// Refuses dates whose year a reader of the notice could take another way.
import ./dates { TypedDate, both_need_years }
import ./hours { Minute, date_of }
import ./words { Mistake }

// Four digits after a date that may have been meant as a 24-hour time.
pub data PossibleTime { mistake: Mistake }

// `typed` is the dates of one stretch of time.
pub fn check(typed: [TypedDate], now: Minute) {
  for each in typed { check_digits(each, date_of(now).year) }

  [first, last] = typed else return
  unsaid = typed.first_where(each => each.year is none) else return
  if both_need_years(first.date, last.date) {
    message = "Add the year, since a reader would go by the other date's."
    fail Mistake { message, start: unsaid.start, end: unsaid.end }
  }
}

fn check_digits(typed: TypedDate, this_year: Int) {
  word = typed.year else return
  if could_be_a_time(typed.date.year, word.follows_comma, this_year) {
    message =
      "Is this a time? Write “6 am June 14” for a time, or “June 14, {this_year}” for a year."
    fail PossibleTime { mistake: Mistake { message, start: word.start, end: word.end } }
  }
}

// "June 14 0600" is 6 am, and "June 14 2030" may be 8:30 pm. But "June 14, 2030" is how a year is
// written, and one that's within a year of today needs no comma.
fn could_be_a_time(digits: Int, follows_comma: Bool, this_year: Int) -> Bool {
  is_on_the_clock = digits <= 2400 and digits % 100 < 60
  is_near = (digits - this_year).abs() <= 1
  is_this_century = digits / 100 == this_year / 100
  is_on_the_clock and not is_near and not (follows_comma and is_this_century)
}
