// Draws hours in every form that can be typed, and reads them by a slow model of NOTES.md.
//
// The model shares nothing with the code that reads English. It counts dates from the first of its
// season's four, and its clock moves in steps of four hours.
import time { Date }
import ./hours { Minute, day, hour, start_of }
import ./words

pub type Clock = Int where 0 <= it < 6
pub type Day = Int where 0 <= it < 4

// A time as it's typed. The last is "midnight".
pub type Time = Int where 0 <= it <= midnight
const midnight = 6
const time_words = ["12 am", "4 am", "8 am", "noon", "4 pm", "8 pm", "midnight"]
const other_time_words = ["12:00am", "4 a.m.", "8:00 AM", "12 noon", "4pm", "8 p.m.", "12 midnight"]

pub type Season = mid_june | end_of_june | leap_day | new_year

// The weekday, month, day and year.
table calendar_page(season: Season, date: Day) -> (Str, Str, Str, Int) {
  :mid_june    | 0 => ("Monday", "June", "14th", 2027)
  :mid_june    | 1 => ("Tuesday", "June", "15th", 2027)
  :mid_june    | 2 => ("Wednesday", "June", "16th", 2027)
  :mid_june    | _ => ("Thursday", "June", "17th", 2027)
  :end_of_june | 0 => ("Tuesday", "June", "29th", 2027)
  :end_of_june | 1 => ("Wednesday", "June", "30th", 2027)
  :end_of_june | 2 => ("Thursday", "July", "1st", 2027)
  :end_of_june | _ => ("Friday", "July", "2nd", 2027)
  :leap_day    | 0 => ("Sunday", "February", "27th", 2028)
  :leap_day    | 1 => ("Monday", "February", "28th", 2028)
  :leap_day    | 2 => ("Tuesday", "February", "29th", 2028)
  :leap_day    | _ => ("Wednesday", "March", "1st", 2028)
  :new_year    | 0 => ("Thursday", "December", "30th", 2027)
  :new_year    | 1 => ("Friday", "December", "31st", 2027)
  :new_year    | 2 => ("Saturday", "January", "1st", 2028)
  :new_year    | _ => ("Sunday", "January", "2nd", 2028)
}

table first_date(season: Season) -> (Int, Int, Int) {
  :mid_june    => (2027, 6, 14)
  :end_of_june => (2027, 6, 29)
  :leap_day    => (2028, 2, 27)
  :new_year    => (2027, 12, 30)
}

pub data Tick { date: Int, clock: Clock }

fn Tick.count(self) -> Int { @date * 6 + @clock }

// From before any date that can be drawn until a whole week after the last night.
pub fn all_ticks() -> List<Tick> {
  List.filled_by(14 * 6, count => Tick { date: count / 6 - 2, clock: count % 6 })
}

// When the words are typed. None is the day before the season's first.
pub data Occasion { season: Season, today: Day?, clock: Clock }

pub fn Occasion.now(self) -> Tick {
  Tick { date: @today.map(date => Int(date)) else -1, clock: @clock }
}

pub fn Occasion.is_past(self, tick: Tick) -> Bool { tick.count() < @now().count() }

pub fn Occasion.first_minute(self, tick: Tick) -> Minute {
  (year, month, day_of_month) = first_date(@season)
  first = Date.of(year, month, day_of_month) else panic("there's no such date")
  start_of(first) + tick.date * day + tick.clock * 4 * hour
}

pub fn Occasion.both_ends(self, tick: Tick) -> [Minute; 2] {
  first = @first_minute(tick)
  [first, first + 4 * hour - 1]
}

pub type Style = plain | with_weekday | with_year | terse

pub type Start = date(Day) | at(Day, Time) | now
pub type End = through(Day) | at(Day, Time) | further_notice

pub type Dates =
  | on(Day)
  | between(Start, End)
  | within_one(Day, Time, Time)
  | further_notice
  | unsaid

// Counts from the weekday of the season's first date.
pub type Weekday = Int where 0 <= it < 7

// A weekday that isn't plural is refused.
pub type Item = plural(Weekday) | range(Weekday, Weekday) | singular(Weekday)
pub type Items = List<Item> where 1 <= it.size <= 3

// `says_daily` is whether times on weekdays have a word such as "daily" before them.
pub type Week = days(Items, says_daily: Bool) | stretch(Weekday, Time, Weekday, Time)

pub data Phrase { daily: (Time, Time)?, week: Week?, dates: Dates, style: Style = :plain }
  where daily is none or week is not some(:stretch(..))

const weekday_words = ["Monday", "Tuesday", "Wednesday", "Thursday", "Friday", "Saturday", "Sunday"]

fn Style.weekday(self, season: Season, weekday: Weekday) -> Str {
  first = weekday_words.find(calendar_page(season, 0).0) else panic("it's a weekday")
  name = weekday_words[(first + weekday) % 7]
  if self is :terse { name[..3] } else { name }
}

fn Item.words(self, style: Style, season: Season) -> Text {
  ending = if style is :plain { "s" } else { "" }
  match self {
    :plural(only) => "{Style.plain.weekday(season, only)}s"
    :singular(only) => style.weekday(season, only)
    :range(first, last) =>
      "{style.weekday(season, first)}{ending} through {style.weekday(season, last)}{ending}"
  }
}

fn Item.has(self, date: Int) -> Bool {
  match self {
    :plural(only) | :singular(only) => date.floor_mod(7) == only
    :range(first, last) => if first <= last {
      first <= date.floor_mod(7) <= last
    } else {
      not (last < date.floor_mod(7) < first)
    }
  }
}

fn Style.time(self, typed: Time) -> Str {
  if self is :terse { other_time_words[typed] } else { time_words[typed] }
}

fn Style.date(self, season: Season, date: Day) -> Text {
  (weekday, month, ordinal, year) = calendar_page(season, date)
  number = ordinal[..ordinal.size - 2]
  match self {
    :plain => "{month} {number}"
    :with_weekday => "{weekday}, {month} {number}"
    :with_year => "{month} {number}, {year}"
    :terse => "{weekday[..3]} {month[..3]}. {ordinal} {year}"
  }
}

pub fn Phrase.words(self, season: Season) -> Text {
  (each_day, to, on) = match @style {
    :plain => ("daily from", "to", "")
    :with_weekday => ("nightly from", "to", "on ")
    :with_year => ("each day from", "until", "on ")
    :terse => ("daily", "until", "")
  }

  dates = match @dates {
    :on(date) => "on {@style.date(season, date)}"
    :between(start, end) => {
      first = match start {
        :date(date) => @style.date(season, date)
        :at(date, typed) => "{@style.time(typed)} {on}{@style.date(season, date)}"
        :now => "now"
      }

      last = match end {
        :through(date) => "through {@style.date(season, date)}"
        :at(date, typed) => "{to} {@style.time(typed)} {on}{@style.date(season, date)}"
        :further_notice => "until further notice"
      }

      "from {first} {last}"
    }
    :within_one(date, opens, closes) =>
      "from {@style.time(opens)} {to} {@style.time(closes)} {on}{@style.date(season, date)}"
    :further_notice => "until further notice"
    :unsaid => ""
  }

  var parts = List<Text>()
  if @daily is some((opens, closes)) {
    lead = if @week is some(:days(_, false)) { "from" } else { each_day }
    parts.push("{lead} {@style.time(opens)} {to} {@style.time(closes)}")
  }

  match @week {
    none => {}
    some(:days(items, _)) =>
      parts.push("{on}{words.joined(items.map(item => item.words(@style, season)))}")
    some(:stretch(first, opens, last, closes)) => {
      parts.push("weekly from {@style.time(opens)} {on}{@style.weekday(season, first)}")
      parts.push("{to} {@style.time(closes)} {on}{@style.weekday(season, last)}")
    }
  }

  if parts.is_empty() { dates } else { "{parts.join(" ")}, {dates}".trim_suffix(", ") }
}

pub fn Phrase.is_empty(self) -> Bool { @daily is none and @week is none and @dates is :unsaid }

fn Phrase.has_a_clear_week(self) -> Bool {
  match @week {
    none => true
    some(:days(items, says_daily)) => {
      is_overnight = @daily is some((opens, closes)) and 0 < closes % 6 < opens % 6
      (says_daily or not is_overnight) and items.all(item => match item {
        :plural(_) => true
        :range(first, last) => first != last
        :singular(_) => false
      })
    }
    some(:stretch(first, opens, last, closes)) =>
      opens != midnight and (first * 6 + opens) % 42 != (last * 6 + closes) % 42
  }
}

// Types out the stretch for every week that the ticks can meet.
fn is_in_stretch(tick: Tick, opens: Int, closes: Int) -> Bool {
  end = if closes > opens { closes } else { closes + 42 }
  [-84, -42, 0, 42].any(weeks => opens + weeks <= tick.count() < end + weeks)
}

fn Phrase.dates_named(self) -> List<Day> {
  match @dates {
    :on(date) | :within_one(date, _, _) => [date]
    :between(start, end) => {
      var named = List<Day>()
      if start is :date(date) | :at(date, _) { named.push(date) }
      if end is :through(date) | :at(date, _) { named.push(date) }
      named
    }
    :further_notice | :unsaid => []
  }
}

// Words that could be read in two ways are refused.
pub fn Phrase.is_clear(self, occasion: Occasion) -> Bool {
  if @daily is some((opens, closes)) and opens % 6 == closes % 6 { return false }
  if not @has_a_clear_week() { return false }
  if @dates is :between(:at(_, typed), _) and typed == midnight { return false }
  if @style is :with_year | :terse { return true }

  this_year = calendar_page(occasion.season, occasion.today else 0).3
  @dates_named().all(date => calendar_page(occasion.season, date).3 == this_year)
}

// `daily` is the hours that the phrase's dates and weekdays go by, unless it's a weekly stretch.
// Their small hours belong to the date before.
pub fn Phrase.has(self, tick: Tick, daily: (Time, Time)?, occasion: Occasion) -> Bool {
  if @daily is some((opens, closes))
      and (tick.clock - opens).floor_mod(6) >= (closes - opens).floor_mod(6) {
    return false
  }

  if @week is some(:stretch(first, opens, last, closes))
      and not is_in_stretch(tick, first * 6 + opens, last * 6 + closes) {
    return false
  }

  is_small_hours = @week is not some(:stretch(..))
    and daily is some((begins, ends))
    and tick.clock < ends % 6 < begins % 6
  own_date = if is_small_hours { tick.date - 1 } else { tick.date }
  if @week is some(:days(items, _)) and not items.any(item => item.has(own_date)) { return false }

  match @dates {
    :on(date) => own_date == date
    :between(start, end) => {
      has_begun = match start {
        :date(date) => own_date >= date
        :at(date, typed) => tick.count() >= date * 6 + typed
        :now => not occasion.is_past(tick)
      }

      has_begun and match end {
        :through(date) => own_date <= date
        :at(date, typed) => tick.count() < date * 6 + typed
        :further_notice => true
      }
    }
    :within_one(date, opens, closes) => tick.date == date and opens % 6 <= tick.clock < closes
    :further_notice => not occasion.is_past(tick)
    :unsaid => true
  }
}

// Where a phrase with no times of its own is excepted from nightly hours, its weekdays are just
// their nights, and its first date begins with that date's night. `has` counts the day before each
// too.
pub fn Phrase.skips_the_day(self, tick: Tick, nightly: (Time, Time)?) -> Bool {
  (begins, ends) = nightly else return false
  is_daytime = 0 < ends % 6 <= tick.clock < begins % 6
  if not is_daytime or @daily is not none { return false }
  if @week is some(week) { return week is :days(..) }
  @dates is :on(date) | :between(:date(date), _) and tick.date == date
}
