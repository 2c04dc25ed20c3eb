import ./example_office { draft_after }
import ./ledgers { Ledger }

// The words at fault in an opening that ends this way, and what's said about them.
fn complaint(ending: Str) -> Text {
  line = "Zone 6 is open to gillnets {ending}"
  :unread(_, mistake) = draft_after(Ledger.new(), line).lines[0].meaning else return "none"
  "[{line[mistake.start..mistake.end]}] {mistake.message}"
}

test "a time on the 24-hour clock isn't taken for a year" {
  expect complaint("from June 14 0600 through June 17").starts_with("[0600] Is this a time?")
  expect complaint("from June 14, 1800 until further notice").starts_with("[1800] Is this a time?")
  expect complaint("from now through June 17 2030").starts_with("[2030] Is this a time?")
}
