// The main page: the draft, and what its sentences do.
import extra/term_ui as ui
import extra/tui { Run, Style, StyledRange }
import ./app { App }
import ./calendar
import ./calendar_pane
import ./completion { Completion }
import ./drafts { Draft, Line }
import ./hours { Minute }
import ./names { Names }
import ./outlooks { Outlook }
import ./remarks { Remark, Setting, Topic }
import ./styles
import ./text_box

const remarks_height = 8

pub fn show(edit app: App, now: Minute) {
  outlook = Outlook.of(app.office, now)
  Outlook { list, draft, ledger } = outlook
  caret_line = app.caret_line()
  line = draft.lines[caret_line]
  setting = line.sentence().map(each => outlook.setting(each))
  if setting is some(found) { app.viewpoint.follow(found.sentence.source, found.focus()) }

  ui.row(height: :fill, () => {
    ui.panel("Draft of notice {draft.number}", width: :weighted(2), height: :fill, () => {
      marks = draft.lines.map(each => margin_mark(draft, each))
      text_box.show("draft", edit app.draft_editor, marks, text_styles(draft, caret_line))
    })

    by_caret = setting?.changes else []
    calendar_pane.show(
      edit app.viewpoint,
      now,
      grid => calendar.rows(ledger.sentences, draft, by_caret, list, grid),
    )
  })

  remarks_panel(line, setting, list, app.completion())
  ui.intercept_keys(event => {
    is_tab = event is :key(:tab, :plain)
    if is_tab { app.finish_name() }
    is_tab
  })
}

fn margin_mark(draft: Draft, line: Line) -> Run {
  source = line.source() else return Run { text: "" }
  if line.meaning is :unread(..) {
    return Run { text: "{source.sentence}?", style: styles.alarm }
  }

  if not draft.contradictions.any(found => found.involves(source)) {
    Run { text: "{source.sentence}.", style: styles.muted }
  } else {
    Run { text: "{source.sentence}!", style: styles.disputed }
  }
}

fn text_styles(draft: Draft, caret_line: Size) -> List<StyledRange> {
  var ranges = List<StyledRange>()
  for index, line in draft.lines {
    whole = StyledRange {
      start: line.start,
      end: line.start + line.text.size,
      style: styles.heading,
    }

    if index == caret_line { ranges.push(whole) }
    if line.meaning is :note { ranges.push(StyledRange { ..whole, style: styles.muted }) }
    if line.meaning is :unread(_, mistake) {
      (start, end) = (line.start + mistake.start, line.start + mistake.end)
      ranges.push(StyledRange { start, end, style: styles.faulty_words })
    }
  }

  ranges
}

// `setting` is that of the line's sentence, if it was understood.
fn remarks_panel(line: Line, setting: Setting?, list: Names, offer: Completion?) {
  title = if line.source() is some(source) {
    "Sentence {source.sentence} · F4 for all"
  } else {
    "This line"
  }

  ui.panel(title, height: :fixed(remarks_height), () => {
    if line.meaning is :blank {
      ui.text(
        "Write one sentence to a line, such as “PLACE is open to GEAR from 6 am June 14 to 6 pm June 17”. F1 shows the patterns.",
        style: styles.muted,
      )
    }

    if line.meaning is :note {
      ui.text("A note is printed with the notice. It opens and closes nothing.")
    }

    if line.meaning is :unread(_, mistake) { ui.text(mistake.message, style: styles.warning) }
    if line.meaning is :unread(..) and offer is some(found) {
      others = if found.names.size > 1 {
        " (or type on for {found.names[1..].join(", ")})"
      } else {
        ""
      }

      ui.text("Tab: {found.names[0]}{others}")
    }

    if setting is some(found) {
      for remark in found.remarks(list) { show_remark(remark) }
    }
  })
}

pub fn show_remark(remark: Remark) {
  ui.row(gap: 1, () => {
    ui.label(remark.topic.mark, style: topic_style(remark.topic), width: :fixed(1))
    ui.text(remark.text, style: Style { ..topic_style(remark.topic), bold: false }, width: :fill)
  })
}

table topic_style(topic: Topic) -> Style {
  :contradiction                   => styles.disputed
  :still_open or :still_closed     => styles.warning
  :opens                           => styles.opened
  :closes                          => styles.closed
  :already_open or :already_closed => styles.muted
}
