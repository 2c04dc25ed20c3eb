// Drafts and ledgers for tests, which use the example list and are written at `test_now`.
import ./drafts { Draft }
import ./ledgers { Ledger }
import ./moments { test_now }
import ./names { Names }

pub const example = Names.parse(names.example_list)

pub fn draft_after(ledger: Ledger, text: Str) -> Draft {
  Draft.read(text, ledger.next_number(), example, test_now())
}

pub fn ledger_of(notices: [Str]) -> Ledger {
  var ledger = Ledger.new()
  for text in notices {
    ledger.issue(draft_after(ledger, text)) catch refusal { panic("it was refused: {refusal}") }
  }

  ledger
}
