// Draws the calendar, and handles its keys.
import extra/term_ui as ui
import extra/tui { Run, Style }
import ./calendar { Cell, Grid, Highlight, Openness, Row, Zoom }
import ./dates { clock_text, date_text, month_and_day, weekday_name }
import ./hours { Minute, date_of, day, end_of_time, hour }
import ./sentences { Source }
import ./styles

// Where the calendar is looking.
pub type Viewpoint {
  // None means today.
  start: Minute? = none,
  zoom: Zoom = :week,
  // The sentence that last sent it to a day, and that day. She can move on from there by hand.
  followed: (Source, Minute)? = none,
}

pub fn Viewpoint.new() -> Viewpoint { Viewpoint {} }

pub fn Viewpoint.follow(edit self, source: Source, minute: Minute) {
  day_start: Minute = minute - minute % day
  if @followed == (source, day_start) { return }
  @followed = (source, day_start)
  @start = day_start
}

fn Viewpoint.turn(edit self, grid: Grid, direction: Int) {
  @start = (grid.start + direction * grid.days * day).clamp(0, end_of_time - day)
}

pub fn show(edit viewpoint: Viewpoint, now: Minute, rows_for: fn(Grid) -> List<Row>) {
  ui.panel("Calendar · F6 earlier · F7 later · F8 zoom", width: :weighted(3), height: :fill, () => {
    ui.with_size((columns, _) => {
      // The last column is for the scroll bar.
      label_width = (columns * 2 / 5).clamp(1, 23)
      grid = Grid.fit(
        viewpoint.start else (now - now % day),
        viewpoint.zoom,
        max(columns - label_width - 1, 0),
      )
      headings(grid, label_width, now)
      rows = rows_for(grid)
      table_rows(rows, grid, label_width)
      scroll_to_change(rows, viewpoint)
      legend(grid)

      if ui.is_pressed(:function(6)) { viewpoint.turn(grid, -1) }
      if ui.is_pressed(:function(7)) { viewpoint.turn(grid, 1) }
      if ui.is_pressed(:function(8)) {
        viewpoint.zoom = if viewpoint.zoom is :week { :day } else { :week }
      }
    })
  })
}

fn headings(grid: Grid, label_width: Size, now: Minute) {
  var dates: List<Run> = [label(date_text(date_of(grid.start), now), label_width, styles.heading)]
  for index in 0..grid.days {
    start = grid.start + index * day
    is_today = start <= now < start + day
    dates.push(divider())
    dates.push(label(day_title(start, grid.cells_per_day), grid.cells_per_day, Style {
      bold: true,
      reverse: is_today,
    }))
  }

  ui.styled_text(dates, wraps: false)

  if grid.cells_per_day < 24 { return }
  quarters = [0, 6, 12, 18].map(at => clock_text(at * hour).pad_end(grid.cells_per_day / 4))
  ticks = "│{quarters.join("")}".repeat(grid.days)
  ui.label("{" ".repeat(label_width)}{ticks}", style: styles.muted)
}

fn day_title(start: Minute, width: Size) -> Text {
  date = date_of(start)
  weekday = weekday_name(date)
  if width >= 10 { return "{weekday[..3]} {month_and_day(date)}" }
  if width >= 6 { "{weekday[..3]} {date.day}" } else { "{weekday[..2]}{date.day}" }
}

fn table_rows(rows: [Row], grid: Grid, label_width: Size) {
  ui.scroll_list("rows", rows.size, takes_focus: false, index => {
    ui.styled_text(row_runs(rows[index], grid, label_width), wraps: false)
  })
}

// Brings what the caret's sentence changes into sight, along with the name of its place. That's
// done once for each sentence, day and row, so that she can scroll away from it.
fn scroll_to_change(rows: [Row], viewpoint: Viewpoint) {
  followed = viewpoint.followed else return
  marked = rows.find_where(
    row => row.cells.any(cell => cell.highlight is some(:disputed | :caret_opens | :caret_closes))
  ) else return
  heading =
    rows[..marked + 1].find_last_where(row => not row.is_gear) else panic("gear has a place")
  if ui.after("{followed} marks {marked} under {heading}", 0s) { ui.scroll_to("rows", heading) }
}

fn row_runs(row: Row, grid: Grid, label_width: Size) -> List<Run> {
  if row.cells.is_empty() { return [Run { text: row.label, style: styles.heading }] }

  var runs: List<Run> = [
    if row.is_gear {
      label(" {row.label}", label_width, styles.plain)
    } else {
      label(row.label, label_width, styles.heading)
    },
  ]
  for cells in row.cells.chunks(grid.cells_per_day) {
    runs.push(divider())
    runs.append(cells.map(cell => cell_run(cell)))
  }

  runs
}

fn label(text: Str, width: Size, style: Style) -> Run {
  shown = tui.truncate(text, width)
  Run { text: shown + " ".repeat(width - tui.display_width(shown)), style }
}

fn divider() -> Run { Run { text: "│", style: styles.muted } }

fn cell_run(cell: Cell) -> Run {
  Run {
    text: glyph(cell.highlight, cell.openness),
    style: cell_style(cell.highlight, cell.openness),
  }
}

table glyph(highlight: Highlight?, openness: Openness) -> Str {
  some(:disputed)     | _            => "!"
  some(:caret_opens)  | _            => "+"
  some(:caret_closes) | _            => "×"
  some(:draft_closes) | :closed      => "-"
  _                   | :closed      => "·"
  _                   | :partly_open => "▒"
  _                   | :open        => "█"
}

table cell_style(highlight: Highlight?, openness: Openness) -> Style {
  some(:disputed)     | _       => Style { ..styles.disputed, reverse: true }
  some(:caret_opens)  | _       => Style { ..styles.opened, reverse: true }
  some(:caret_closes) | _       => Style { ..styles.closed, reverse: true }
  some(:draft_opens)  | _       => Style { color: :green }
  some(:draft_closes) | _       => Style { color: :red }
  none                | :closed => styles.muted
  none                | _       => Style { color: :blue }
}

fn legend(grid: Grid) {
  minutes = grid.cell_minutes()
  cell_size = if minutes >= hour { "{minutes / hour} h" } else { "{minutes} min" }
  states = sample(none, :open, " open  ")
    + sample(none, :partly_open, " partly  ")
    + sample(none, :closed, " closed  ({cell_size} each)")
  highlights = sample(:caret_opens, :open, "")
    + sample(:caret_closes, :closed, " this sentence  ")
    + sample(:draft_opens, :open, "")
    + sample(:draft_closes, :closed, " rest of draft  ")
    + sample(:disputed, :open, " clash")
  ui.styled_text(states, wraps: false)
  ui.styled_text(highlights, wraps: false)
}

fn sample(highlight: Highlight?, openness: Openness, meaning: Str) -> List<Run> {
  [cell_run(Cell { openness, highlight }), Run { text: meaning, style: styles.muted }]
}
