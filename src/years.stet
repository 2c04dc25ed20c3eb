// Refuses dates whose year a reader of the notice could take another way.
import ./dates { TypedDate }
import ./hours { Minute, date_of }
import ./words { Mistake }

// `typed` is the dates of one stretch of time.
pub fn check(typed: [TypedDate], now: Minute) {
  this_year = Int(date_of(now).year)
  for each in typed {
    word = each.year else continue
    if could_be_a_time(each.date.year, word.follows_comma, this_year) {
      fail Mistake {
        message: "Is this a time? Write one as in “6 am June 14”, and a year as in “June 14, {this_year}”.",
        start: word.start,
        end: word.end,
      }
    }
  }
}

// "June 14 0600" is 6 am, and "June 14 2030" may be 8:30 pm. But "June 14, 2030" is how a year is
// written, and one that's within a year of today needs no comma.
fn could_be_a_time(digits: Int, follows_comma: Bool, this_year: Int) -> Bool {
  is_on_the_clock = digits <= 2400 and digits % 100 < 60
  is_near = (digits - this_year).abs() <= 1
  is_this_century = digits / 100 == this_year / 100
  is_on_the_clock and not is_near and not (follows_comma and is_this_century)
}
