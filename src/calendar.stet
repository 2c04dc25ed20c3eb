// The calendar's cells: what's open with the draft laid over the notices, and what changes.
import ./changes { Change, is_open, is_open_only, marks_closed, marks_opened, open_hours }
import ./contradictions { clash }
import ./drafts { Draft }
import ./hours { Hours, Minute, day, end_of_time, has_a_minute, includes, intersect, subtract }
import ./labels
import ./names { Names }
import ./overlay { in_force, stays_alike_under }
import ./sentences { Fishery, Sentence, fisheries_named }

// The days that are shown. A cell is a whole number of minutes.
pub data Grid { start: Minute, days: Size, cells_per_day: Size }
  where start % day == 0 and days > 0 and cells_per_day > 0 and day % cells_per_day == 0

pub type Zoom = week | day

// Each day takes its cells and a dividing line. If even the coarsest cells leave no room for a
// week, fewer days are shown.
pub fn Grid.fit(start: Minute, zoom: Zoom, width: Size) -> Grid {
  (wanted_days, choices, coarsest) = if zoom is :week {
    (7, [24, 12, 8], 4)
  } else {
    (1, [96, 48, 24], 12)
  }

  cells_per_day = choices.first_where(cells => wanted_days * (cells + 1) <= width) else coarsest
  days_left = (end_of_time - start) / day
  Grid { start, days: min(max(width / (cells_per_day + 1), 1), days_left), cells_per_day }
}

pub fn Grid.cell_minutes(self) -> Int { day / @cells_per_day }

spec fn Grid.has(self, minute: Minute) -> Bool { @start <= minute < @start + @days * day }

spec fn Grid.cell_has(self, index: Int, minute: Minute) -> Bool {
  length = day / @cells_per_day
  @start + index * length <= minute < @start + (index + 1) * length
}

pub fn Grid.range(self) -> Hours {
  claim every minute: Minute { result.has(minute) == @has(minute) }

  hours_from(@start, @days * day)
}

fn Grid.cell(self, index: Int) -> Hours {
  require 0 <= index < @days * @cells_per_day
  claim every minute: Minute { result.has(minute) == @cell_has(index, minute) }
  claim every minute: Minute {
    if result.has(minute) { @has(minute) }
  }

  hours_from(@start + index * @cell_minutes(), @cell_minutes())
}

fn hours_from(from: Minute, length: Int) -> Hours {
  Hours.of(from, from + length) else panic("a grid and its cells are never empty")
}

pub type Openness = closed | partly_open | open

// A cell has the first of these that's true of any of its minutes, so even a change of one minute
// shows. "Caret" is the caret's sentence, and "draft" is the whole draft.
pub type Highlight = disputed | caret_opens | caret_closes | draft_opens | draft_closes

pub data Cell { openness: Openness, highlight: Highlight? = none }

pub fn Cell.is_blank(self) -> Bool { @openness is :closed and @highlight is none }

// A place whose gear is all alike is one row. Otherwise it's a heading, which has no cells, and a
// row for each kind of gear that has something to show.
pub data Row { label: Text, is_gear: Bool, cells: List<Cell> }

pub fn rows(
  issued: [Sentence],
  draft: Draft,
  caret_changes: [(Fishery, Change)],
  list: Names,
  grid: Grid,
) -> List<Row> {
  scene = Scene.new(issued, draft, caret_changes, grid)
  unlisted = scene.unlisted(list)
  labels.in_order(list, :place, unlisted.map(fishery => fishery.place)).flat_map(place => {
    unlisted_here = unlisted.filter(fishery => fishery.place == place)
    var gear_by_cells = Map<List<Cell>, List<Text>>()
    for gear in labels.in_order(list, :gear, unlisted_here.map(fishery => fishery.gear)) {
      gear_by_cells.get_or_insert(scene.cells(Fishery { place, gear }), []).push(gear)
    }

    place_rows(labels.of(list, :place, place), gear_by_cells, list)
  })
}

// All that the cells are drawn from. `before` and `after` leave out the issued sentences that can't
// matter on the grid, but what's claimed of the cells counts them all.
type Scene {
  issued: [Sentence],
  draft: read Draft,
  caret_changes: [(Fishery, Change)],
  grid: Grid,
  before: List<Sentence>,
  after: List<Sentence>,
}
  claim every fishery: Fishery, minute: Minute {
    if @grid.has(minute) {
      is_open(@before, fishery, minute) == is_open(@issued, fishery, minute)
        and is_open(@after, fishery, minute) == is_open(@issued + @draft.sentences, fishery, minute)
    }
  }

fn Scene.new(
  issued: [Sentence],
  draft: Draft,
  caret_changes: [(Fishery, Change)],
  grid: Grid,
) -> Scene {
  claim result.issued == issued and result.draft == draft
  claim result.caret_changes == caret_changes and result.grid == grid

  before = in_force(issued, grid.range())
  after = before + draft.sentences
  prove every fishery: Fishery, minute: Minute {
    if grid.has(minute) {
      is_open(after, fishery, minute) == is_open(issued + draft.sentences, fishery, minute)
    }
  } by {
    stays_alike_under(before, issued, draft.sentences, fishery, minute)
  }

  Scene { issued, draft, caret_changes, grid, before, after }
}

spec fn Scene.has(self, highlight: Highlight, fishery: Fishery, minute: Minute) -> Bool {
  drafted = @draft.sentences
  match highlight {
    :disputed => any one in drafted {
      any other in drafted { clash(one, other, fishery, minute) }
    }
    :caret_opens => marks_opened(@caret_changes, fishery, minute)
    :caret_closes => marks_closed(@caret_changes, fishery, minute)
    :draft_opens => is_open_only(@issued + drafted, @issued, fishery, minute)
    :draft_closes => is_open_only(@issued, @issued + drafted, fishery, minute)
  }
}

spec fn Scene.has_in_cell(self, highlight: Highlight, fishery: Fishery, index: Int) -> Bool {
  any minute: Minute {
    @grid.cell_has(index, minute) and @has(highlight, fishery, minute)
  }
}

spec fn Scene.is_ever(self, open: Bool, fishery: Fishery, index: Int) -> Bool {
  any minute: Minute {
    @grid.cell_has(index, minute) and is_open(@issued + @draft.sentences, fishery, minute) == open
  }
}

spec fn Scene.is_shown_by(self, cell: Cell, fishery: Fishery, index: Int) -> Bool {
  (cell.openness is not :closed) == @is_ever(true, fishery, index)
    and (cell.openness is not :open) == @is_ever(false, fishery, index)
    and cell.highlight == Highlight.all.first_where(each => @has_in_cell(each, fishery, index))
}

fn Scene.cells(self, fishery: Fishery) -> List<Cell> {
  claim result.size == @grid.days * @grid.cells_per_day
  claim every index, cell in result { @is_shown_by(cell, fishery, index) }

  layers = @layers(fishery)
  prove every highlight: Highlight, index: Int {
    if 0 <= index < @grid.days * @grid.cells_per_day {
      @has_in_cell(highlight, fishery, index) == any minute: Minute {
        @grid.cell_has(index, minute) and includes(layers.hours(highlight), minute)
      }
    }
  }

  List.filled_by(@grid.days * @grid.cells_per_day, index => layers.cell(@grid.cell(index)))
}

// The fisheries that have something to show, though their place or gear has left the list.
fn Scene.unlisted(self, list: Names) -> List<Fishery> {
  (places, gear) = (list.singles(:place), list.singles(:gear))
  fisheries_named(@after)
    .filter(fishery => not (places.has(fishery.place) and gear.has(fishery.gear)))
    .filter(fishery => @cells(fishery).any(cell => not cell.is_blank()))
}

// One fishery's hours: those that are open or closed, and those that have each highlight.
data Layers {
  open: List<Hours>,
  closed: List<Hours>,
  disputed: List<Hours>,
  by_caret: Change,
  by_draft: Change,
}

fn Layers.hours(self, highlight: Highlight) -> [Hours] {
  match highlight {
    :disputed => @disputed
    :caret_opens => @by_caret.opened
    :caret_closes => @by_caret.closed
    :draft_opens => @by_draft.opened
    :draft_closes => @by_draft.closed
  }
}

fn Scene.layers(self, fishery: Fishery) -> Layers {
  claim every minute: Minute {
    if @grid.has(minute) {
      includes(result.open, minute) == is_open(@issued + @draft.sentences, fishery, minute)
        and includes(result.closed, minute) != includes(result.open, minute)
    }
  }

  claim every highlight: Highlight, minute: Minute {
    if @grid.has(minute) {
      includes(result.hours(highlight), minute) == @has(highlight, fishery, minute)
    }
  }

  open = open_hours(@after, fishery, @grid.range())
  Layers {
    closed: subtract([@grid.range()], open),
    open,
    disputed: @draft.disputed_hours(fishery),
    by_caret: changes.to_one(fishery, @caret_changes),
    by_draft: changes.between(@before, @after, fishery, @grid.range()),
  }
}

fn Layers.cell(self, span: Hours) -> Cell {
  proved require every minute: Minute {
    if span.has(minute) { includes(@closed, minute) != includes(@open, minute) }
  }

  Cell {
    openness: openness(span, @open, @closed),
    highlight: Highlight.all.first_where(each => touches(@hours(each), span)),
  }
}

fn touches(spans: [Hours], cell: Hours) -> Bool {
  claim result == any minute: Minute { cell.has(minute) and includes(spans, minute) }

  has_a_minute(intersect(spans, [cell]))
}

fn openness(cell: Hours, open: [Hours], closed: [Hours]) -> Openness {
  proved require every minute: Minute {
    if cell.has(minute) { includes(closed, minute) != includes(open, minute) }
  }

  claim (result is not :closed)
    == any minute: Minute { cell.has(minute) and includes(open, minute) }
  claim (result is not :open)
    == any minute: Minute { cell.has(minute) and not includes(open, minute) }

  if not touches(open, cell) { return :closed }
  if touches(closed, cell) { :partly_open } else { :open }
}

fn place_rows(place: Str, gear_by_cells: Map<List<Cell>, List<Text>>, list: Names) -> List<Row> {
  if gear_by_cells.keys() is [cells] { return [Row { label: place, is_gear: false, cells }] }

  var made: List<Row> = [Row { label: place, is_gear: false, cells: [] }]
  for cells, gear in gear_by_cells {
    if cells.all(cell => cell.is_blank()) { continue }
    listed = labels.abbreviated(list, :gear, gear)
    unlisted = gear
      .filter(name => not list.singles(:gear).has(name))
      .map(name => labels.of(list, :gear, name))
    for label in listed + unlisted { made.push(Row { label, is_gear: true, cells }) }
  }

  made
}
