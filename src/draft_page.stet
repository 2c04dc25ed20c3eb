// The main page: the draft, and what its sentences do.
import extra/term_ui as ui
import extra/tui { Run, StyledRange }
import ./app { App }
import ./drafts { Draft, Line }
import ./hours { Minute }
import ./styles
import ./text_box

const remarks_height = 8

pub fn show(edit app: App, now: Minute) {
  list = app.office.list()
  draft = app.office.draft(list, now)
  caret_line = app.caret_line()

  ui.panel("Draft of notice {draft.number}", height: :fill, () => {
    marks = draft.lines.map(line => margin_mark(draft, line))
    text_box.show("draft", edit app.draft_editor, marks, text_styles(draft, caret_line))
  })

  remarks_panel(draft.lines[caret_line])
}

fn margin_mark(draft: Draft, line: Line) -> Run {
  source = line.source() else return Run { text: "" }
  if line.meaning is :unread(..) {
    return Run { text: "{source.sentence}?", style: styles.alarm }
  }

  if draft.contradictions_of(source).is_empty() {
    Run { text: "{source.sentence}.", style: styles.muted }
  } else {
    Run { text: "{source.sentence}!", style: styles.disputed }
  }
}

fn text_styles(draft: Draft, caret_line: Size) -> List<StyledRange> {
  var ranges = List<StyledRange>()
  for index, line in draft.lines {
    whole = StyledRange {
      start: line.start,
      end: line.start + line.text.size,
      style: styles.heading,
    }

    if index == caret_line { ranges.push(whole) }
    if line.meaning is :note { ranges.push(StyledRange { ..whole, style: styles.muted }) }
    if line.meaning is :unread(_, mistake) {
      (start, end) = (line.start + mistake.start, line.start + mistake.end)
      ranges.push(StyledRange { start, end, style: styles.faulty_words })
    }
  }

  ranges
}

fn remarks_panel(line: Line) {
  title = if line.source() is some(source) { "Sentence {source.sentence}" } else { "This line" }
  ui.panel(title, height: :fixed(remarks_height), () => match line.meaning {
    :blank => ui.text("Write one sentence to a line.", style: styles.muted)
    :note => ui.text("A note is printed with the notice. It opens and closes nothing.")
    :unread(_, mistake) => ui.text(mistake.message, style: styles.warning)
    :sentence(_) => ui.text("Understood.")
  })
}
