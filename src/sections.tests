// Finds a place's section in a summary, as a fisher would.

// The lines under this heading. No other heading may begin with the same name.
pub fn under(heading: Str, summary: Str) -> Text {
  name = heading.cut_text(" (formerly").0
  [section] = summary.split_text("\n\n").filter(each => each.starts_with(name))
    else panic("{summary} hasn't just one heading for {name}")
  lines = section.strip_prefix("{heading}\n") else panic("{summary} lacks {heading}")
  lines.trim_end()
}

// The open periods in a summary, or in a part of one, each with its citation.
pub fn periods_in(text: Str) -> List<Text> {
  text.lines().filter_map(line => line.strip_prefix("    ")).map(line => copy line)
}

pub fn uncited(periods: [Text]) -> List<Text> { periods.map(line => copy line.cut_text(" (").0) }
