// Whole offices for tests. Unless another time is given, they work on January 9.
import ./hours { Minute }
import ./moments { january_9 }
import ./offices { Office }
import ./summary { summary_text }

// An office that exported these with the example list, and then changed it to this one.
pub fn office_with(list_text: Str, notices: [Str], now: Minute = january_9()) -> Office {
  var office = Office.new()
  for text in notices { issue(edit office, text, now) }
  office.list_text = list_text
  office
}

pub fn issue(edit office: Office, text: Str, now: Minute = january_9()) {
  office.draft_text = text
  office.export(now)
}

pub fn problems_of(office: Office, now: Minute = january_9()) -> List<Text> {
  office.list_problems(office.list(), now)
}

pub fn summary_of(office: Office, now: Minute = january_9()) -> Text {
  summary_text(office.ledger.sentences, office.ledger.notices.size, office.list(), now)
}
