import ./example_office { draft_after, example, ledger_of }
import ./moments { june }
import ./remarks { Setting }

fn Cell.letter(self) -> Str {
  match (@highlight, @openness) {
    (some(:disputed), _) => "!"
    (some(:caret_opens), _) => "+"
    (some(:caret_closes), _) => "x"
    (some(:draft_opens), _) => "d"
    (some(:draft_closes), _) => "-"
    (none, :open) => "#"
    (none, :partly_open) => "~"
    (none, :closed) => "."
  }
}

// June 14 and 15 in cells of six hours, with the caret in the draft's first sentence.
fn picture(notices: [Str], text: Str) -> List<Text> {
  ledger = ledger_of(notices)
  draft = draft_after(ledger, text)
  by_caret = draft.sentences.first_items(1)
    .flat_map(sentence => Setting.new(ledger.sentences, draft, sentence).changes)
  grid = Grid { start: june(14), days: 2, cells_per_day: 4 }
  rows(ledger.sentences, draft, by_caret, example, grid).map(row => {
    "{row.label} {row.cells.map(cell => cell.letter()).join("")}".trim()
  })
}

test "gear that's alike shares a row, and gear that's closed throughout has none" {
  notice = """
    Bonneville Pool is open to gillnets from 9 am June 14 to noon June 15
    Bonneville Pool is open to dip nets on June 15
    Klickitat River is open to all gear daily from 6 am to 6 pm, until further notice
    """
  expect picture([notice], "") == [
    "Bonneville Pool",
    "gillnets .~####..",
    "dip nets ....####",
    "Spring Creek Sanctuary ........",
    "The Dalles Pool ........",
    "John Day Pool ........",
    "Klickitat River .##..##.",
  ]
}

const river = "Klickitat River is open to all gear"

test "only what the caret's sentence really changes is highlighted" {
  expect picture(["{river} on June 14"], "{river} from noon June 14 to noon June 15").last()
    == "Klickitat River ####++.."
  expect picture(
    ["{river} on June 14"],
    "Klickitat River is closed from 11:59 am June 14 through June 15",
  ).last() == "Klickitat River #xxx...."
}

test "the rest of the draft is told apart from the caret's sentence" {
  draft = "Zone 6 is closed on June 14\n{river} on June 15\nKlickitat River is closed from 12 am to noon on June 14"
  expect picture(["{river} on June 14"], draft).last() == "Klickitat River --##dddd"
}

test "a contradiction shows wherever the caret is" {
  draft = "Zone 6 is closed on June 14\n{river} on June 15\nKlickitat River is closed from 1 pm to 2 pm on June 15"
  expect picture([], draft).last() == "Klickitat River ....dd!d"
}

test "a cell that two sentences fill between them is wholly open" {
  notices = ["{river} from 6 am to 9 am on June 14", "{river} from 9 am to noon on June 14"]
  expect picture(notices.map(text => text[..]), "").last() == "Klickitat River .#......"
}

test "a grid fits any width that has room for a day" (width: u8, zoom: Zoom) {
  grid = Grid.fit(june(14), zoom, width)
  expect grid.days * (grid.cells_per_day + 1) <= max(width, 13)
  expect Grid.fit(end_of_time - day, zoom, width).days == 1
}
