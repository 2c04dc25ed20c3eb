// A box for editing several lines of text, with a margin in which each line can have a mark.
import extra/term_ui as ui
import extra/tui { Editor, Frame, Run, StyledRange }

const margin_width = 4

// An editor starts a new row at each of these, which text from a word processor may have. The draft
// and the list only end a line at "\n", so they're changed to that on the way in.
const other_line_breaks = ["\r\n", "\r", "\x0b", "\x0c", "\u{85}", "\u{2028}", "\u{2029}"]

fn with_plain_breaks(text: Str) -> Text {
  var plain = copy text
  for line_break in other_line_breaks { plain = plain.replace(line_break, "\n") }
  plain
}

pub fn editor_for(text: Str) -> Editor { Editor.with_text(with_plain_breaks(text), []) }

// `marks` has one entry for each line of the text, and `styles` are for its bytes.
pub fn show(name: Str, edit editor: Editor, marks: [Run] = [], styles: [StyledRange] = []) {
  ui.control(name, width: :fill, height: :fill, has_focus => ui.with_size((columns, _) => {
    text_width = max(columns - margin_width, 2)
    ui.on_event(event => handle(edit editor, event, text_width))
    ui.canvas((edit frame) => {
      // Ask for every row, so that the marks can be counted off from the first line.
      most_rows = editor.before_cursor.size + editor.after_cursor.size + 1
      (rows, (column, row)) = editor.visible_rows(text_width, most_rows, styles)
      top = first_shown(row, rows.size, frame.rows)
      draw_rows(edit frame, rows, marks, top)
      if has_focus { frame.cursor = (margin_width + column, row - top) }
    })
  }))
}

fn handle(edit editor: Editor, event: tui.Event, text_width: Size) -> Bool {
  match event {
    :key(:enter, :plain) => _ = editor.handle_event(:paste("\n"))
    :key(:char(typed), :plain) if other_line_breaks.has("{typed}") =>
      _ = editor.handle_event(:paste("\n"))
    :paste(text) => _ = editor.handle_event(:paste(with_plain_breaks(text)))
    :key(:up, :plain) => _ = editor.move_by_row(false, text_width)
    :key(:down, :plain) => _ = editor.move_by_row(true, text_width)
    :key(:char('z'), :ctrl) => _ = editor.undo()
    :key(:char('r'), :ctrl) => _ = editor.redo()
    else => return editor.handle_event(event)
  }

  true
}

// Scrolls so that the caret is as near the middle of the box as the ends of the text allow.
fn first_shown(caret_row: Int, row_count: Size, height: Size) -> Int {
  max(min(caret_row - height / 2, row_count - height), 0)
}

fn draw_rows(edit frame: Frame, rows: [List<Run>], marks: [Run], top: Int) {
  var line = 0, starts_line = true
  for index, runs in rows {
    if starts_line and marks.get(line) is some(mark) {
      frame.put(0, index - top, mark.text.pad_start(margin_width - 1), mark.style)
    }

    frame.put_row(margin_width, index - top, runs)
    starts_line = runs.last() is some(last) and last.text.ends_with("\n")
    if starts_line { line += 1 }
  }
}
