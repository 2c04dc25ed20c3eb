import ./example_office { ledger_of }
import ./moments { june }
import ./small_world { Sample, all_fisheries, model_has, model_opener, notice_of, telling_minutes }

fn change_by_last(notices: [Str]) -> Change {
  issued = ledger_of(notices).sentences
  made_by(issued, issued.size - 1)[0].1
}

const opening = "John Day Pool is open to dip nets from June 14 through June 15"

test "an extension opens only the hours that weren't open" {
  expect change_by_last([opening, "John Day Pool is open to dip nets from June 15 through June 16"])
    == Change { opened: [moments.between(june(16), june(17))], closed: [] }
}

test "a closure closes only the hours that were open" {
  expect change_by_last([
    opening,
    "John Day Pool is closed to dip nets from June 15 until further notice",
  ]) == Change { opened: [], closed: [moments.between(june(15), june(16))] }
}

test "a change is where the model differs without the sentence" (samples: [Sample], choice: u8) {
  all = notice_of(samples.first_items(6), 1)
  if all.is_empty() { return }
  at = choice % all.size
  others = all.filter(sentence => sentence.source != all[at].source)
  found = Map.of_pairs(made_by(all, at))
  for fishery in all_fisheries() {
    change = found.get(fishery) else Change { opened: [], closed: [] }
    for minute in telling_minutes() {
      was_open = model_opener(others, fishery, minute) is not none
      is_now_open = model_opener(all, fishery, minute) is not none
      expect change.opened.any(span => model_has(span, minute)) == (is_now_open and not was_open)
      expect change.closed.any(span => model_has(span, minute)) == (was_open and not is_now_open)
    }
  }
}
