// The comma rule. Only "except" begins another exception, so a comma or semicolon that might seem
// to is refused. Before a sentence's first "except", both are free.
import ./exceptions { before_exception }
import ./name_words { name_comes_next }
import ./names { Names }
import ./when { hours_come_next }
import ./words { Mistake, Reader, keys_of }

// The positions at which an exception starts and its parts end, as far as it could be read. A part
// that's left out ends where the one before it does.
//
//     except | Zone 6 | nightly | from 8 pm to 4 am | on Fridays | until further notice |
//          start    names     lead                times       weekdays                hours
pub data Outline {
  start: Size,
  names_end: Size? = none,
  lead_end: Size? = none,
  times_end: Size? = none,
  weekdays_end: Size? = none,
  hours_end: Size? = none,
  // It has places alone or gear alone, and no hours.
  is_just_a_list: Bool = false,
}

// The first mark that isn't allowed, in or just after what has been read of the exception.
pub fn Outline.stray_mark(self, reader: Reader, list: Names) -> Mistake? {
  // Either mark may come before the next "except".
  another_follows = before_exception.any(phrase => reader.is_at(keys_of(phrase)))
  last = if another_follows { reader.position - 1 } else { reader.position }
  for position in @start..=last {
    if reader.find_mark(';', position) is some(at) { return two_or_one(at, "semicolon") }
    if reader.find_mark(',', position) is some(at) and not @allows_comma(position, reader, list) {
      return two_or_one(at, "comma")
    }
  }

  none
}

// Whether a comma may stand before the word at this position.
fn Outline.allows_comma(self, position: Size, reader: Reader, list: Names) -> Bool {
  if position == @start { return false }

  // If the names couldn't be read, they're at fault, and not their commas.
  names_end = @names_end else return true

  // In "except A, B on Wednesdays", nobody could tell whether the Wednesdays are A's too.
  if position < names_end { return @is_just_a_list }
  if position == names_end {
    return @is_just_a_list and may_be_misspelled(reader, position, list)
  }

  // None can follow a word such as "nightly", or end the exception.
  if position == @lead_end or position == @hours_end { return false }

  // Only the dates that limit them may be set off from hours that repeat.
  if position == @times_end or position == @weekdays_end {
    return reader.word_at(position)?.key is some("from" | "until")
  }

  // It's within a date, a stretch or a list of weekdays.
  true
}

// What's here could be one more name of a list, so it's at fault, and not a comma before it.
fn may_be_misspelled(take reader: Reader, position: Size, list: Names) -> Bool {
  reader.go_back_to(position)
  _ = reader.accept("and")
  _ = reader.accept("the")
  not (reader.is_done() or name_comes_next(reader, list) or hours_come_next(reader))
}

fn two_or_one(at: Size, mark: Str) -> Mistake {
  message =
    "Write “except” again if you mean two exceptions, or take out the {mark} if you mean one."
  Mistake { message, start: at, end: at + 1 }
}
