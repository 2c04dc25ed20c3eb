import ./example_office { draft_after, ledger_of }

const opening = "Zone 6 is open to gillnets from June 14 through June 17"
const closure = "Spring Creek Sanctuary is closed on June 15"

fn refusal_of(text: Str) -> Refusal? { refusal(draft_after(Ledger.new(), text)) }

test "sentences are numbered, and notes and blank lines aren't" {
  ledger = ledger_of([closure, "\nNOTE: Salmon may be sold.\n  {opening}. \n\n{opening}"])
  expect ledger.notices[1].lines == ["NOTE: Salmon may be sold.", "1. {opening}.", "2. {opening}"]
  expect ledger.sentences.map(each => (each.source.notice, each.source.sentence))
    == [(1, 1), (2, 1), (2, 2)]
}

test "a contradiction is refused within a notice, and is an override between two" {
  expect refusal_of("{closure}\n{opening}") == :contradictory(2, 1)
  expect refusal_of("{opening}, except Spring Creek Sanctuary on June 15\n{closure}") is none
  expect ledger_of([opening, closure]).notices.size == 2
}

test "a sentence that wasn't understood stops the whole notice" {
  var ledger = Ledger.new()
  expect ledger.issue(draft_after(ledger, "{opening}\nBut not on Tuesday")) fails :unread(2)
  expect ledger.notices.is_empty()
}

test "a notice has to open or close something" {
  expect refusal_of(each("", " \n", "Note: Zone 6 is closed on June 15")) == :empty
}

test "every line of any draft is kept, at its own place" (text: Str) {
  lines = draft_after(Ledger.new(), text).lines
  expect lines.map(line => line.text).join("\n") == text
  for line in lines { expect text[line.start..].starts_with(line.text) }
}

test "a note is never taken for a numbered sentence, whatever it says" {
  ledger = ledger_of(["Note: 1. {closure}\n{opening}\n note:2. \n{opening}"])
  expect ledger.notices[0].lines
    == ["Note: 1. {closure}", "1. {opening}", "note:2.", "2. {opening}"]
  expect refusal_of("{opening}\n1. Note: the run is low") == :unread(2)
}
