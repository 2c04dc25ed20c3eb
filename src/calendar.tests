import ./drawn_hours { Tick }
import ./drawn_notices { Sitting, Verdict }
import ./drawn_sentences { all_spots }
import ./example_office { draft_after, example, ledger_of }
import ./moments { june }
import ./names { Kind, example_list }
import ./remarks { Setting }

fn Cell.letter(self) -> Str {
  match (@highlight, @openness) {
    (some(:disputed), _) => "!"
    (some(:caret_opens), _) => "+"
    (some(:caret_closes), _) => "x"
    (some(:draft_opens), _) => "d"
    (some(:draft_closes), _) => "-"
    (none, :open) => "#"
    (none, :partly_open) => "~"
    (none, :closed) => "."
  }
}

// June 14 and 15 in cells of six hours, with the caret in the draft's first sentence.
fn picture(notices: [Str], text: Str) -> List<Text> {
  ledger = ledger_of(notices)
  draft = draft_after(ledger, text)
  by_caret = draft.sentences.first_items(1)
    .flat_map(sentence => Setting.new(ledger.sentences, draft, sentence).changes)
  grid = Grid { start: june(14), days: 2, cells_per_day: 4 }
  rows(ledger.sentences, draft, by_caret, example, grid).map(row => {
    "{row.label} {row.cells.map(cell => cell.letter()).join("")}".trim()
  })
}

test "gear that's alike shares a row, and gear that's closed throughout has none" {
  notice = """
    Bonneville Pool is open to gillnets from 9 am June 14 to noon June 15
    Bonneville Pool is open to dip nets on June 15
    Klickitat River is open to all gear daily from 6 am to 6 pm, until further notice
    """
  expect picture([notice], "") == [
    "Bonneville Pool",
    "gillnets .~####..",
    "dip nets ....####",
    "Spring Creek Sanctuary ........",
    "The Dalles Pool ........",
    "John Day Pool ........",
    "Klickitat River .##..##.",
  ]
}

const river = "Klickitat River is open to all gear"

test "only what the caret's sentence really changes is highlighted" {
  expect picture(["{river} on June 14"], "{river} from noon June 14 to noon June 15").last()
    == "Klickitat River ####++.."
  expect picture(
    ["{river} on June 14"],
    "Klickitat River is closed from 11:59 am June 14 through June 15",
  ).last() == "Klickitat River #xxx...."
}

test "the rest of the draft is told apart from the caret's sentence" {
  draft = "Zone 6 is closed on June 14\n{river} on June 15\nKlickitat River is closed from 12 am to noon on June 14"
  expect picture(["{river} on June 14"], draft).last() == "Klickitat River --##dddd"
}

test "a contradiction shows wherever the caret is" {
  draft = "Zone 6 is closed on June 14\n{river} on June 15\nKlickitat River is closed from 1 pm to 2 pm on June 15"
  expect picture([], draft).last() == "Klickitat River ....dd!d"
}

test "a cell that two sentences fill between them is wholly open" {
  notices = ["{river} from 6 am to 9 am on June 14", "{river} from 9 am to noon on June 14"]
  expect picture(notices.map(text => text[..]), "").last() == "Klickitat River .#......"
}

test "a grid fits any width that has room for a day" (width: u8, zoom: Zoom) {
  grid = Grid.fit(june(14), zoom, width)
  expect grid.days * (grid.cells_per_day + 1) <= max(width, 13)
  expect Grid.fit(end_of_time - day, zoom, width).days == 1
}

// Finds a fishery's cells as the manager would. Gear that has no row under its place is closed, and
// a place's own cells are for all the gear on the list.
fn cells_in(shown: [Row], fishery: Fishery, list: Names) -> List<Cell>? {
  heading = shown.find_where(row => row.label == fishery.place) else {
    expect not list.singles(:place).has(fishery.place)
    return none
  }

  if not shown[heading].cells.is_empty() and list.singles(:gear).has(fishery.gear) {
    return shown[heading].cells
  }

  var found = List<List<Cell>>()
  for row in shown[heading + 1..] {
    if not row.is_gear { break }
    is_member =
      list.listings.any(each => each.name.text == row.label and each.members.has(fishery.gear))
    if is_member or row.label == fishery.gear { found.push(row.cells) }
  }

  expect found.size <= 1
  found.first()
}

fn model_cell(halves: [Verdict]) -> Cell {
  openness: Openness = match halves.count(half => half.is_open) {
    0 => :closed
    1 => :partly_open
    else => :open
  }

  ranked: List<(Highlight, Bool)> = [
    (:disputed, halves.any(half => half.is_disputed)),
    (:caret_opens, halves.any(half => half.is_open and not half.without_caret)),
    (:caret_closes, halves.any(half => half.without_caret and not half.is_open)),
    (:draft_opens, halves.any(half => half.is_open and not half.without_draft)),
    (:draft_closes, halves.any(half => half.without_draft and not half.is_open)),
  ]
  Cell { openness, highlight: ranked.first_where(each => each.1)?.0 }
}

// What may have become of a name on the list since a notice used it.
data Respelling { position: u8, kind: Kind }

fn list_after(respellings: [Respelling]) -> Names {
  var text = copy example_list
  for each in respellings.first_items(3) {
    singles = example.singles(each.kind)
    name = singles[each.position % singles.size]
    text = text.replace(name, "new {name}")
  }

  Names.parse(text)
}

test "the rows show what a model of the drawn words does, whatever became of the list" (
  sitting: Sitting,
  starts_later: Bool,
  respellings: [Respelling],
) {
  check_against_model(sitting, starts_later, example)
  check_against_model(sitting, starts_later, list_after(respellings))
}

fn check_against_model(sitting: Sitting, starts_later: Bool, list: Names) {
  (desktop, occasion) = (sitting.set_out(), sitting.occasion)
  (issued, draft) = (desktop.ledger.sentences, desktop.draft)
  first_date = if starts_later { 2 } else { 0 }
  start = occasion.first_minute(Tick { date: first_date, clock: 0 })
  by_caret = Setting.new(issued, draft, draft.sentences[desktop.caret]).changes
  shown = rows(issued, draft, by_caret, list, Grid { start, days: 2, cells_per_day: 3 })

  for spot in all_spots() {
    expected = List.filled_by(6, index => model_cell([0, 1].map(half => {
      tick = Tick { date: first_date + index / 3, clock: index % 3 * 2 + half }
      desktop.verdict(spot, tick)
    })))

    expect (cells_in(shown, spot.fishery(), list) else List.filled(6, Cell { openness: :closed }))
      == expected
  }
}
