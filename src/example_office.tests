// Drafts and ledgers for tests, which use the example list.
import ./drafts { Draft }
import ./hours { Minute }
import ./ledgers { Ledger }
import ./moments { test_now }
import ./names { Names }
import ./remarks { Setting }
import ./sections { periods_in, under }
import ./summary { summary_text }

pub const example = Names.parse(names.example_list)

pub fn draft_after(ledger: Ledger, text: Str, now: Minute = test_now()) -> Draft {
  Draft.read(text, ledger.next_number(), example, now)
}

pub fn ledger_of(notices: [Str], now: Minute = test_now()) -> Ledger {
  var ledger = Ledger.new()
  for text in notices {
    ledger.issue(draft_after(ledger, text, now)) catch refusal {
      panic("it was refused: {refusal}")
    }
  }

  ledger
}

// The summary's open periods for one place, once these notices have been issued.
pub fn periods_at(place: Str, notices: [Str], now: Minute = test_now()) -> List<Text> {
  text = summary_text(ledger_of(notices, now).sentences, notices.size, example, now)
  periods_in(under(place, text))
}

// The remarks on the first sentence of a draft that follows these notices.
pub fn remarks_on(notices: [Str], text: Str, now: Minute = test_now()) -> List<Text> {
  ledger = ledger_of(notices, now)
  draft = draft_after(ledger, text, now)
  Setting.new(ledger.sentences, draft, draft.sentences[0]).remarks(example).map(each => each.text)
}
