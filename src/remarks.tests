import ./example_office { draft_after, example, ledger_of }

// The remarks on the first sentence of the draft.
fn remarks_on(notices: [Str], text: Str) -> List<Text> {
  ledger = ledger_of(notices)
  draft = draft_after(ledger, text)
  Setting.new(ledger.sentences, draft, draft.sentences[0]).remarks(example).map(each => each.text)
}

const season = "Zone 6 is open to gillnets from June 14 through June 17"

test "a closure is split into what it closes and what was closed already" {
  expect remarks_on([season], "John Day Pool is closed from June 17 through June 18") == [
    "Closes John Day Pool for gillnets on Thu Jun 17",
    "Already closed: John Day Pool for gillnets on Fri Jun 18",
    "Already closed: John Day Pool for platform gear from Thu Jun 17 through Fri Jun 18",
  ]
}

test "a sentence that the draft repeats changes nothing" {
  expect remarks_on([], "{season}\n{season}")
    == ["Already open: Zone 6 for gillnets from Mon Jun 14 through Thu Jun 17"]
}

test "a contradiction comes first, and its hours aren't said to be opened" {
  expect remarks_on([], "{season}\nZone 6 is closed on June 17") == [
    "Contradiction over Zone 6 for gillnets on Thu Jun 17 (sentence 2 closes it)",
    "Opens Zone 6 for gillnets from Mon Jun 14 through Wed Jun 16",
  ]
}

test "there's a warning if an earlier notice keeps open what an opening excepts" {
  draft = "Zone 6 is open to gillnets from June 17 through June 20, except Spring Creek Sanctuary"
  expect remarks_on([season], draft)[0]
    == "Excepted, but open anyway: Spring Creek Sanctuary for gillnets on Thu Jun 17 (notice 1, sentence 1)"

  closed_too = "{draft}\nSpring Creek Sanctuary is closed on June 17"
  expect not remarks_on([season], closed_too).any(remark => remark.starts_with("Excepted"))
}

test "there's a warning if nothing opens what a closure excepts" {
  expect remarks_on([season], "Zone 6 is closed on June 15, except dip nets and set gillnets")[0]
    == "Excepted, but closed anyway: Zone 6 for dip nets on Tue Jun 15"
}

test "a sentence is set among every notice that reaches its hours, if only by a minute" {
  earlier = [
    "John Day Pool is open to dip nets from June 11 to 12:01 am June 14",
    "John Day Pool is open to dip nets from 11:59 pm June 14 until further notice",
  ]
  expect remarks_on(earlier, "John Day Pool is closed to dip nets on June 14").first_items(2) == [
    "Closes John Day Pool for dip nets from 12 am to 12:01 am on Mon Jun 14",
    "Closes John Day Pool for dip nets from 11:59 pm to midnight on Mon Jun 14",
  ]
}
