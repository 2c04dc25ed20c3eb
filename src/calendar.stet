// The calendar's cells: what's open with the draft laid over the notices, and what changes.
import ./changes { Change, open_hours }
import ./drafts { Draft }
import ./hours { Hours, Minute, day, end_of_time, subtract }
import ./names { Names }
import ./overlay { in_force }
import ./sentences { Fishery, Sentence }

// The days that are shown. A cell is a whole number of minutes.
pub data Grid { start: Minute, days: Size, cells_per_day: Size }
  where start % day == 0 and days > 0 and cells_per_day > 0 and day % cells_per_day == 0

pub type Zoom = week | day

// Each day takes its cells and a dividing line. If even the coarsest cells leave no room for a
// week, fewer days are shown.
pub fn Grid.fit(start: Minute, zoom: Zoom, width: Size) -> Grid {
  (wanted_days, choices, coarsest) = if zoom is :week {
    (7, [24, 12, 8], 4)
  } else {
    (1, [96, 48, 24], 12)
  }

  cells_per_day = choices.first_where(cells => wanted_days * (cells + 1) <= width) else coarsest
  days_left = (end_of_time - start) / day
  Grid { start, days: min(max(width / (cells_per_day + 1), 1), days_left), cells_per_day }
}

pub fn Grid.cell_minutes(self) -> Int { day / @cells_per_day }

pub fn Grid.range(self) -> Hours { stretch(@start, @days * day) }

fn stretch(from: Minute, length: Int) -> Hours {
  Hours.of(from, from + length) else panic("a grid and its cells are never empty")
}

pub type Openness = closed | partly_open | open

// A cell has the first of these that's true of any of its minutes, so even a change of one minute
// shows. "Caret" is the caret's sentence, and "draft" is the whole draft.
pub type Highlight = disputed | caret_opens | caret_closes | draft_opens | draft_closes

pub data Cell { openness: Openness, highlight: Highlight? = none }

pub fn Cell.is_blank(self) -> Bool { @openness is :closed and @highlight is none }

// A place whose gear is all alike is one row. Otherwise it's a heading, which has no cells, and a
// row for each kind of gear that has something to show.
pub data Row { label: Text, is_gear: Bool, cells: List<Cell> }

pub fn rows(
  issued: [Sentence],
  draft: Draft,
  caret_changes: [(Fishery, Change)],
  list: Names,
  grid: Grid,
) -> List<Row> {
  before = in_force(issued, grid.range())
  after = before + draft.sentences
  list.singles(:place).flat_map(place => {
    var gear_by_cells = Map<List<Cell>, List<Text>>()
    for gear in list.singles(:gear) {
      fishery = Fishery { place, gear }
      by_draft = changes.between(before, after, fishery, grid.range())
      by_caret = caret_changes.filter(each => each.0 == fishery).map(each => each.1)
      disputes = draft.contradictions.filter(found => found.fishery == fishery)
      highlights: List<(Highlight, List<Hours>)> = [
        (:disputed, disputes.map(found => found.hours)),
        (:caret_opens, by_caret.flat_map(change => change.opened)),
        (:caret_closes, by_caret.flat_map(change => change.closed)),
        (:draft_opens, by_draft.opened),
        (:draft_closes, by_draft.closed),
      ]
      open = open_hours(after, fishery, grid.range())
      gear_by_cells.get_or_insert(cells_of(grid, open, highlights), []).push(gear)
    }

    place_rows(place, gear_by_cells, list)
  })
}

fn cells_of(grid: Grid, open: [Hours], highlights: [(Highlight, List<Hours>)]) -> List<Cell> {
  List.filled_by(grid.days * grid.cells_per_day, index => {
    cell = stretch(grid.start + index * grid.cell_minutes(), grid.cell_minutes())
    Cell {
      openness: openness(cell, open),
      highlight: highlights.first_where(each => touches(each.1, cell))?.0,
    }
  })
}

fn touches(spans: [Hours], cell: Hours) -> Bool {
  spans.any(span => not span.overlap(cell).is_empty())
}

fn openness(cell: Hours, open: [Hours]) -> Openness {
  if not touches(open, cell) { return :closed }
  if subtract([cell], open).is_empty() { :open } else { :partly_open }
}

fn place_rows(place: Str, gear_by_cells: Map<List<Cell>, List<Text>>, list: Names) -> List<Row> {
  if gear_by_cells.keys() is [cells] { return [Row { label: place, is_gear: false, cells }] }

  var made: List<Row> = [Row { label: place, is_gear: false, cells: [] }]
  for cells, gear in gear_by_cells {
    if cells.all(cell => cell.is_blank()) { continue }
    for entry in list.abbreviate(:gear, gear) {
      made.push(Row { label: entry.name, is_gear: true, cells })
    }
  }

  made
}
