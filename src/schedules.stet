// Sorts hours into schedules, each of which can be said in one line: a single stretch, or at least
// three whole stretches of a cycle.
import ./cycles { Cycle, no_break }
import ./hours { Hours, Minute, end_of_time, from_now_on, includes, merge, subtract }
import ./patterns { Slot, time_of_week, week }

// Any fewer are plainer as dates.
const fewest_repeats = 3

pub data Schedule { cycle: Cycle, from: Minute, until: Minute }

pub spec fn Schedule.has(self, minute: Minute) -> Bool {
  @from <= minute < @until and @cycle.has(minute)
}

fn Schedule.hours(self) -> Hours {
  claim every minute: Minute { result.has(minute) == @has(minute) }

  Hours.of(@from, @until, @cycle.pattern()) else panic("a schedule has a stretch")
}

fn Schedule.unbroken(stretch: Hours) -> Schedule {
  Schedule { cycle: no_break, from: stretch.from, until: stretch.until }
}

pub spec fn say(schedules: [Schedule], minute: Minute) -> Bool {
  any schedule in schedules { schedule.has(minute) }
}

// They're in order of their first minutes.
pub fn of(pieces: [Hours]) -> List<Schedule> {
  found = if pieces.all(piece => piece.pattern is :always) {
    pieces.map(piece => Schedule.unbroken(piece))
  } else {
    with_repeats(pieces)
  }

  found.sorted_by(schedule => schedule.from)
}

// The search for schedules isn't proved, so what's published is compared with the hours themselves.
pub fn checked(pieces: [Hours]) -> List<Schedule> {
  claim every minute: Minute { say(result, minute) == includes(pieces, minute) }

  found = of(pieces)
  said = found.map(schedule => schedule.hours())
  is_exact = subtract(said, pieces).is_empty() and subtract(pieces, said).is_empty()
  if not is_exact { panic("the lines don't say just these hours") }
  found
}

// Whole stretches of one cycle, or a single stretch that's too long to have one.
data Part { cycle: Cycle, hours: Hours }

fn with_repeats(pieces: [Hours]) -> List<Schedule> {
  sequence = in_sequence(pieces)

  // Only these are tried, so no cycle is made up out of dates that happen to fit one.
  var known = Set<Cycle>()
  for piece in sequence { known.extend(cycles.making_up(piece.pattern)) }
  if sequence != pieces {
    for piece in pieces { known.extend(cycles.making_up(piece.pattern)) }
  }

  var found = List<Schedule>()
  tried = known.keys()
  for kind, parts in sequence
      .flat_map(piece => parts_of(piece))
      .group_by(part => part.cycle.kind()) {
    found.append(longest_schedules(parts, tried.filter(cycle => cycle.kind() == kind)))
  }

  found
}

// The same minutes, in pieces that follow one another and split no stretch. Most already do.
fn in_sequence(pieces: [Hours]) -> List<Hours> {
  if every at in 1..pieces.size { pieces[at - 1].until < pieces[at].from } { return copy pieces }
  merge(pieces, from_now_on(0))
}

// A stretch that an end of the piece cuts short is a part by itself, since it's of another kind.
fn parts_of(piece: Hours) -> List<Part> {
  first = piece.first_stretch()
  if first.until == piece.until { return [Part.single(first)] }

  var parts = List<Part>(), from = piece.from
  if not is_whole(first, piece) {
    from = first.until
    parts.push(Part.single(first))
  }

  short_end = if piece.last_stretch() is some(last) and not is_whole(last, piece) {
    last
  } else {
    none
  }

  until = short_end?.from else piece.until
  for cycle in cycles.making_up(piece.pattern) {
    if Hours.of(from, until, cycle.pattern()) is some(hours) { parts.push(Part { cycle, hours }) }
  }

  if short_end is some(last) { parts.push(Part.single(last)) }
  parts
}

fn Part.single(stretch: Hours) -> Part {
  Part { cycle: slot_of(stretch).map(slot => cycles.of_slot(slot)) else no_break, hours: stretch }
}

// Returns none for a stretch of a week or more.
fn slot_of(stretch: Hours) -> Slot? {
  if stretch.until - stretch.from >= week { return none }
  Slot { opens: time_of_week(stretch.from), closes: time_of_week(stretch.until) }
}

fn is_whole(stretch: Hours, within: Hours) -> Bool {
  slot_of(stretch) is some(slot) and within.pattern.slot_at(slot.opens) == slot
}

// The parts are of one kind, and in order. From each stretch that's still to be said, this takes
// the schedule that goes furthest. A tie goes to the one with more days, since "daily" is plainer
// than a list.
fn longest_schedules(take parts: List<Part>, tried: [Cycle]) -> List<Schedule> {
  var left = parts, at = 0, found = List<Schedule>()
  while at < left.size {
    repeating = tried.filter_map(cycle => repeat(cycle, left[at..]))
    schedule = repeating.max_by(each => (each.until, each.cycle.day_count()))
      else Schedule.unbroken(left[at].hours.first_stretch())
    found.push(schedule)

    while at < left.size {
      rest = left[at].hours.from_on(schedule.until) else {
        at += 1
        continue
      }

      left[at].hours = rest
      break
    }
  }

  found
}

// Returns none if the cycle doesn't give the first three stretches.
fn repeat(cycle: Cycle, parts: [Part]) -> Schedule? {
  first = parts[0].hours.first_stretch()
  onward = try Hours.of(first.from, end_of_time, cycle.pattern())
  if not is_whole(first, onward) { return none }

  until = agrees_until(cycle, onward, parts)
  var rest = try Hours.of(first.from, until, onward.pattern)
  for _ in 1..fewest_repeats { rest = try rest.from_on(rest.first_stretch().until) }
  Schedule { cycle, from: first.from, until }
}

// Where the last stretch ends, of those that the parts and the cycle's hours both begin with.
fn agrees_until(cycle: Cycle, onward: Hours, parts: [Part]) -> Minute {
  var until = onward.from
  for part in parts {
    // Two cycles that differ do so within a week, so no part is walked through for longer.
    while part.hours.from_on(until)?.first_stretch() is some(stretch) {
      if onward.from_on(until)?.first_stretch() != stretch { return until }
      until = if part.cycle == cycle { part.hours.until } else { stretch.until }
    }
  }

  until
}
