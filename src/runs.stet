// Sorts hours into runs, each of which can be said in one line.
import ./cycles { Cycle, no_break }
import ./hours { Hours, Minute }

// The minutes from `from` up to `until` that are in the cycle.
pub data Run { cycle: Cycle, from: Minute, until: Minute }

// They're in order of their first minutes.
pub fn of(pieces: [Hours]) -> List<Run> {
  found = pieces.flat_map(piece => cycles.making_up(piece.pattern).filter_map(cycle => {
    span = try Hours.of(piece.from, piece.until, cycle.pattern())
    is_unbroken = span.first_stretch().until == span.until
    Run { cycle: if is_unbroken { no_break } else { cycle }, from: span.from, until: span.until }
  }))

  found.sorted_by(run => run.from)
}
