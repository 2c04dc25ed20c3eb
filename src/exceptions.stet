// The patterns of an exception:
//
//     except PLACES [to GEAR] [HOURS]          except GEAR [in PLACES] [HOURS]          except HOURS
//
// What it leaves unsaid is the same as in its sentence.
import ./commas { Outline }
import ./cycle_words { read_lead, read_times, read_weekdays_after }
import ./dates { has_read_only_near_years }
import ./hours { Hours, Minute }
import ./name_words { accept_names, before_gear, before_places, name_comes_next, read_names }
import ./names { Names }
import ./nights
import ./sentences { Scope }
import ./when { TypedHours, hours_come_next, read_ends }
import ./words { Mistake, Reader }
import ./years

pub const before_exception = ["except", "and except"]

// These differ if the exception repeats and has no dates. It's then filed with no start or end, but
// a reader of the notice gives it the dates of its sentence.
pub data Excepted { as_filed: Scope, as_read: Scope }

// Reads what follows "except". `whole` is what its sentence covers, and `written` is that
// sentence's hours as they were typed.
pub fn read_exception(
  edit reader: Reader,
  whole: Scope,
  written: TypedHours,
  list: Names,
  now: Minute,
) -> Excepted {
  claim if succeeds and reader.objection is none {
    (old reader).objection is none and has_read_only_near_years(now)
  }

  // Reading past a stray mark may be what led to another mistake, so the mark comes first.
  var outline = Outline { start: reader.position }
  excepted = read_parts(edit reader, edit outline, whole, written, list, now) catch Mistake(e) {
    fail outline.stray_mark(reader, list) else e
  }

  if outline.stray_mark(reader, list) is some(mistake) { fail mistake }
  excepted
}

fn read_parts(
  edit reader: Reader,
  edit outline: Outline,
  whole: Scope,
  written: TypedHours,
  list: Names,
  now: Minute,
) -> Excepted {
  claim if succeeds and reader.objection is none {
    (old reader).objection is none and has_read_only_near_years(now)
  }

  var scope = read_excepted_names(edit reader, edit outline, whole, list), is_undated = false
  if hours_come_next(reader) {
    start = reader.position
    typed = read_excepted_hours(edit reader, edit outline, now)
    scope.hours = nights.excepted_extent(typed, written.window()).checked(reader, start)
    years.check(typed.dates(), now)
    outline.hours_end = reader.position
    is_undated = typed.is_undated
  }

  // This is nearly always a slip, such as a wrong date, which would leave the right one uncovered.
  shares_a_fishery = scope.fisheries().any(fishery => whole.names(fishery))
  if not shares_a_fishery or scope.hours.overlap(whole.hours) is none {
    fail reader.mistake_since(outline.start, "This exception is outside what the sentence covers.")
  }

  Excepted {
    as_read: if is_undated { within_dates(scope, written) } else { scope },
    as_filed: scope,
  }
}

fn within_dates(scope: Scope, written: TypedHours) -> Scope {
  (from, until) = written.whole_span()
  dated = Hours.of(from, until, scope.hours.pattern) else panic("it overlaps the sentence")
  Scope { ..scope, hours: dated }
}

// Reads all of an exception that comes before its hours.
fn read_excepted_names(
  edit reader: Reader,
  edit outline: Outline,
  whole: Scope,
  list: Names,
) -> Scope {
  var scope = copy whole, list_end = reader.position

  // A name may begin with one of these words, as "At the Dam" does.
  if not name_comes_next(reader, list) {
    _ = reader.accept_any(before_places) or reader.accept_any(before_gear)
  }

  if accept_names(edit reader, list, :place) is some(places) {
    scope.places = places
    list_end = reader.position
    if reader.accept_any(before_gear) { scope.gear = read_names(edit reader, list, :gear) }
  } else if accept_names(edit reader, list, :gear) is some(gear) {
    scope.gear = gear
    list_end = reader.position
    if reader.accept_any(before_places) { scope.places = read_names(edit reader, list, :place) }
  } else if not hours_come_next(reader) {
    fail reader.expected("a place or gear from your list, or hours")
  }

  outline.names_end = reader.position
  outline.is_just_a_list = reader.position == list_end and not hours_come_next(reader)
  scope
}

// They're read a part at a time, so that the outline has the end of each.
fn read_excepted_hours(edit reader: Reader, edit outline: Outline, now: Minute) -> TypedHours {
  claim if succeeds and reader.objection is none {
    (old reader).objection is none and has_read_only_near_years(now)
  }

  lead = read_lead(edit reader)
  outline.lead_end = reader.position
  times = read_times(edit reader, lead)
  outline.times_end = reader.position
  cycle = read_weekdays_after(edit reader, times)
  outline.weekdays_end = reader.position

  if cycle is some(found) and not hours_come_next(reader) { return TypedHours.undated(found) }
  (first, last) = read_ends(edit reader, now)
  TypedHours { cycle, first, last }
}
