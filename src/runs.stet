// Sorts hours into runs, each of which can be said in one line: a single stretch, or at least three
// whole stretches of a cycle.
import ./cycles { Cycle, no_break }
import ./hours { Hours, Minute, end_of_time, from_now_on, includes, intersect, subtract }
import ./patterns { Pattern, Slot, time_of_week, week }

// Any fewer are plainer as dates.
const fewest_repeats = 3

pub data Run { cycle: Cycle, from: Minute, until: Minute }

pub spec fn Run.has(self, minute: Minute) -> Bool {
  @from <= minute < @until and @cycle.has(minute)
}

fn Run.hours(self) -> Hours {
  claim every minute: Minute { result.has(minute) == @has(minute) }

  Hours.of(@from, @until, @cycle.pattern()) else panic("a run has a stretch")
}

fn Run.unbroken(stretch: Hours) -> Run {
  Run { cycle: no_break, from: stretch.from, until: stretch.until }
}

pub spec fn say(runs: [Run], minute: Minute) -> Bool {
  any run in runs { run.has(minute) }
}

// They're in order of their first minutes.
pub fn of(pieces: [Hours]) -> List<Run> {
  claim every minute: Minute { say(result, minute) == includes(pieces, minute) }

  if pieces.all(piece => piece.pattern is :always) {
    return pieces.map(piece => Run.unbroken(piece)).sorted_by(run => run.from)
  }

  var left = in_sequence(pieces), found = List<Run>()
  known = cycles_in(copy pieces + left)
  while not left.is_empty() {
    invariant every minute: Minute {
      (say(found, minute) or includes(left, minute)) == includes(pieces, minute)
    }

    run = first_run(left, known)
    found.push(run)
    left = subtract(left, [run.hours()])
  }

  found
}

// The same minutes, in pieces that follow one another and split no stretch. That's how cuts leave
// them, so these are all of time with the gaps cut out.
fn in_sequence(pieces: [Hours]) -> List<Hours> {
  claim every minute: Minute { includes(result, minute) == includes(pieces, minute) }

  all_time = [from_now_on(0)]
  subtract(all_time, subtract(all_time, pieces))
}

// Only these are tried, so no cycle is made up out of dates that happen to fit one.
fn cycles_in(pieces: [Hours]) -> List<(Cycle, Pattern)> {
  var distinct = List<Pattern>()
  for piece in pieces { distinct.push_unique(piece.pattern) }
  found = Set.of(distinct.flat_map(pattern => cycles.making_up(pattern)))
  found.keys().map(cycle => (cycle, cycle.pattern()))
}

// The run that goes furthest from the first stretch. A tie goes to the one that names more days,
// since "daily" is plainer than a list of them.
fn first_run(pieces: [Hours], known: [(Cycle, Pattern)]) -> Run {
  require pieces.size > 0
  claim every minute: Minute {
    if result.has(minute) { includes(pieces, minute) }
  }

  first = pieces[0].first_stretch()
  repeating = known.filter_map(((cycle, pattern)) => repeat(first, cycle, pattern, pieces))
  if repeating.max_by(run => (run.until, run.cycle.day_count())) is some(run) {
    // The search isn't proved, so it only proposes.
    if subtract([run.hours()], pieces).is_empty() { return run }
  }

  Run.unbroken(first)
}

// Follows the cycle for as long as its stretches are just those of their kind in the pieces.
fn repeat(first: Hours, cycle: Cycle, pattern: Pattern, pieces: [Hours]) -> Run? {
  if try pattern.slot_at(time_of_week(first.from)) != try slot_of(first) { return none }

  var until = first.until, count = 1
  while Hours.of(until, end_of_time, pattern)?.first_stretch() is some(next) {
    // The minute after it is looked at too, in case the stretch goes on.
    ahead = Hours.of(until, min(next.until + 1, end_of_time)) else panic("it has the next stretch")
    alike = intersect(pieces, [ahead])
      .flat_map(piece => piece.stretches())
      .filter(stretch => slot_of(stretch) is some(slot) and cycle.is_of_a_kind_with(slot))
    if alike != [next] { break }
    until = next.until
    count += 1

    // Within one piece, every week is like the one that has just been checked.
    piece = pieces.first_where(each => each.has(next.from)) else panic("it has that stretch")
    if max(first.from, piece.from) > until - week { continue }
    if piece.is_until_further_notice() {
      return Run { cycle, from: first.from, until: end_of_time }
    }

    weeks = (piece.until - until) / week
    until += weeks * week
    count += weeks
  }

  if count < fewest_repeats { none } else { Run { cycle, from: first.from, until } }
}

// Returns none for a stretch of a week or more, which can't repeat.
fn slot_of(stretch: Hours) -> Slot? {
  if stretch.until - stretch.from >= week { return none }
  Slot { opens: time_of_week(stretch.from), closes: time_of_week(stretch.until) }
}
