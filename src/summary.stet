// The plain summary of what's open, in which each period names its sentence.
import ./dates { moment_text }
import ./hours { Hours, Minute, from_now_on }
import ./labels
import ./names { Names }
import ./overlay { Period, cites, in_force, open_periods, opened_by, opened_under, sources_of }
import ./schedules { Schedule }
import ./sentences { Fishery, Sentence, Source, fisheries_named }
import ./when { schedule_text }
import ./words { joined }

pub data Entry { fishery: Fishery, periods: List<Period> }

pub spec fn lists(entries: [Entry], fishery: Fishery, minute: Minute, source: Source) -> Bool {
  any entry in entries {
    entry.fishery == fishery and cites(entry.periods, minute, source)
  }
}

// Everything that's open at some time in `range`. This goes by the sentences alone, so an opening
// can't drop out of it by being taken off the manager's list.
pub fn whats_open(issued: [Sentence], range: Hours) -> List<Entry> {
  claim every fishery: Fishery, minute: Minute, source: Source {
    lists(result, fishery, minute, source)
      == (range.has(minute) and opened_by(issued, fishery, minute) == source)
  }

  claim every entry in result { entry.periods.size > 0 }

  current = in_force(issued, range)
  named = fisheries_named(current)
  prove every fishery: Fishery, minute: Minute {
    if opened_by(current, fishery, minute) is not none { named.has(fishery) }
  }

  entries = named.map(fishery => Entry { fishery, periods: open_periods(current, fishery, range) })
  entries.filter(entry => not entry.periods.is_empty())
}

// `latest` is the number of the last notice in `issued`.
pub fn summary_text(issued: [Sentence], latest: Size, list: Names, now: Minute) -> Text {
  entries = whats_open(issued, from_now_on(now))
  var text = """
    WHAT IS OPEN
    As of {moment_text(now)}, counting notices up to number {latest}.
    Anything that is not listed is closed.

    """
  for place in labels.in_order(list, :place, entries.map(entry => entry.fishery.place)) {
    text.add("\n{labels.heading(list, :place, place)}\n")
    text.add(place_text(entries.filter(entry => entry.fishery.place == place), list, now))
  }

  text
}

// Gear that has just the same periods shares a heading.
fn place_text(entries: [Entry], list: Names, now: Minute) -> Text {
  if entries.is_empty() { return "  Closed to all gear.\n" }

  var gear_by_periods = Map<Text, List<Text>>()
  for gear in labels.in_order(list, :gear, entries.map(entry => entry.fishery.gear)) {
    entry = entries.first_where(each => each.fishery.gear == gear) else continue
    gear_by_periods.get_or_insert(periods_text(entry.periods, now), [])
      .push(labels.heading(list, :gear, gear))
  }

  gear_by_periods.map((periods, gear) => "  Open to {joined(gear)}:\n{periods}").join("")
}

fn periods_text(periods: [Period], now: Minute) -> Text {
  lines_for(periods)
    .map(line => "    {schedule_text(line.schedule, now)} ({line.source.citation()})\n")
    .join("")
}

data SummaryLine { schedule: Schedule, source: Source }

spec fn tell(lines: [SummaryLine], minute: Minute, source: Source) -> Bool {
  any line in lines { line.schedule.has(minute) and line.source == source }
}

fn lines_for(periods: [Period]) -> List<SummaryLine> {
  claim every minute: Minute, source: Source {
    tell(result, minute, source) == cites(periods, minute, source)
  }

  lines = sources_of(periods).flat_map(source => lines_citing(source, periods))
  lines.sorted_by(line => line.schedule.from)
}

fn lines_citing(source: Source, periods: [Period]) -> List<SummaryLine> {
  claim every minute: Minute, cited: Source {
    tell(result, minute, cited) == (cited == source and cites(periods, minute, source))
  }

  schedules.checked(opened_under(periods, source)).map(schedule => SummaryLine { schedule, source })
}
