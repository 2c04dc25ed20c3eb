// Draws an office's notices as words, and says by a slow model what they leave open.
import ./drafts { Draft }
import ./drawn_hours { Occasion, Tick }
import ./drawn_sentences { Drawn, Spot }
import ./example_office { example }
import ./ledgers { Ledger }
import ./sentences { Source }

pub type Few = List<Drawn> where it.size <= 3

// A sentence that's understood, the number that it should be cited by, and when it was typed.
pub data Ruling { source: Source, drawn: Drawn, occasion: Occasion }

pub fn Ruling.words(self) -> Text { @drawn.words(@occasion) }

pub fn Ruling.covers(self, spot: Spot, tick: Tick) -> Bool { @drawn.covers(spot, tick, @occasion) }

pub fn rulings_of(notice: [Drawn], number: Size, occasion: Occasion) -> List<Ruling> {
  List.filled_by(notice.size, at => Ruling {
    source: Source { notice: number, sentence: at + 1 },
    drawn: notice[at].mended(occasion),
    occasion,
  })
}

pub fn opener(rulings: [Ruling], spot: Spot, tick: Tick) -> Ruling? {
  last = try rulings.last_where(each => each.covers(spot, tick))
  if last.drawn.is_opening { last } else { none }
}

pub fn is_disputed(notice: [Ruling], spot: Spot, tick: Tick) -> Bool {
  said = notice.filter(each => each.covers(spot, tick))
  said.any(each => each.drawn.is_opening) and said.any(each => not each.drawn.is_opening)
}

// A draft with the caret in one of its sentences, after some notices of one sentence each.
pub data Sitting { occasion: Occasion, earlier: Few, above: Drawn?, caret: Drawn, below: Drawn? }

// What the model makes of a sitting, and what the program does.
pub data Desktop {
  issued: List<Ruling>,
  drafted: List<Ruling>,
  caret: Size,
  ledger: Ledger,
  draft: Draft,
}

pub fn Sitting.set_out(self) -> Desktop {
  now = @occasion.first_minute(@occasion.now())
  var issued = List<Ruling>(), ledger = Ledger.new()
  for at, drawn in @earlier {
    issued.append(rulings_of([drawn], at + 1, @occasion))
    words = issued[at].words()
    ledger.issue(Draft.read(words, at + 1, example, now)) catch _ { panic("{words} was refused") }
  }

  notice = [@above, some(@caret), @below].filter_map(each => each)
  drafted = rulings_of(notice, issued.size + 1, @occasion)
  text = drafted.map(each => each.words()).join("\n")
  draft = Draft.read(text, ledger.next_number(), example, now)
  Desktop { caret: if @above is none { 0 } else { 1 }, issued, drafted, ledger, draft }
}

// What the model says of one place and gear, at one time.
pub data Verdict { is_open: Bool, without_caret: Bool, without_draft: Bool, is_disputed: Bool }

pub fn Desktop.verdict(self, spot: Spot, tick: Tick) -> Verdict {
  others = @drafted.filter(each => each.source != @drafted[@caret].source)
  Verdict {
    is_open: opener(@issued + @drafted, spot, tick) is not none,
    without_caret: opener(@issued + others, spot, tick) is not none,
    without_draft: opener(@issued, spot, tick) is not none,
    is_disputed: is_disputed(@drafted, spot, tick),
  }
}
