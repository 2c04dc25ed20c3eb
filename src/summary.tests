import ./example_office { example, ledger_of }
import ./moments { june, test_now }
import ./small_world { Sample, all_fisheries, model_has, model_opener, notice_of, telling_minutes }
import ./words { Reader }

test "the summary shows what's left once a closure is laid over two openings" {
  ledger = ledger_of([
    """
      Zone 6 is open to gillnets from 6 am June 14 to 6 pm June 17, except Spring Creek Sanctuary.
      The Klickitat River is open to dip nets daily from noon to 8 pm, until further notice.
      """,
    """
      The Dalles Pool is closed to drift gillnets on June 15.
      John Day Pool is closed until further notice.
      """,
  ])
  expect summary_text(ledger.sentences, 2, example, test_now()) == """
    WHAT IS OPEN
    As of 9 am Thursday, June 10, 2027, counting notices up to number 2.
    Anything that is not listed is closed.

    Bonneville Pool
      Open to set gillnets and drift gillnets:
        from 6 am Mon Jun 14 to 6 pm Thu Jun 17 (notice 1, sentence 1)

    Spring Creek Sanctuary
      Closed to all gear.

    The Dalles Pool
      Open to set gillnets:
        from 6 am Mon Jun 14 to 6 pm Thu Jun 17 (notice 1, sentence 1)
      Open to drift gillnets:
        from 6 am to midnight on Mon Jun 14 (notice 1, sentence 1)
        from Wed Jun 16 to 6 pm Thu Jun 17 (notice 1, sentence 1)

    John Day Pool
      Closed to all gear.

    Klickitat River
      Open to dip nets:
        daily from noon to 8 pm, from Thu Jun 10 until further notice (notice 1, sentence 2)

    """
}

test "a day with a gap in it is two plain lines, and four days are still one" {
  ledger = ledger_of([
    """
      Zone 6 is open to gillnets on June 14, except daily from 1 pm to 3 pm.
      Zone 6 is open to dip nets daily from 6 am to 6 pm, from June 14 through June 17.
      """,
  ])
  expect summary_text(ledger.sentences, 1, example, test_now()).count("""
      Open to set gillnets and drift gillnets:
        from 12 am to 1 pm on Mon Jun 14 (notice 1, sentence 1)
        from 3 pm to midnight on Mon Jun 14 (notice 1, sentence 1)
      Open to dip nets:
        daily from 6 am to 6 pm, from Mon Jun 14 through Thu Jun 17 (notice 1, sentence 2)


    """)
    == 4
}

test "hours that are over are left out" {
  issued = ledger_of(["Zone 6 is open to dip nets from June 14 through June 15"]).sentences
  expect summary_text(issued, 1, example, june(15, 20))
    .contains("from 8 pm to midnight on Tue Jun 15")
  expect not summary_text(issued, 1, example, june(16)).contains("Open to")
}

// Reads a summary's words as a fisher would.
fn read_back(summary: Str, now: Minute) -> List<(Fishery, Hours, Text)> {
  var found = List<(Fishery, Hours, Text)>(), place = "", gear = ""
  for line in summary.lines() {
    if line.strip_prefix("  Open to ") is some(heading) {
      gear = heading.trim_suffix(":")
    } else if line.starts_with("    ") and line.cut('(') is (phrase, some(cited)) {
      var reader = Reader.new(phrase)
      span = when.read_hours(edit reader, now).hours
      for each in gear.split_text(" and ") {
        found.push((Fishery { place, gear: each }, span, cited.trim_suffix(")")))
      }
    } else {
      place = line
    }
  }

  found
}

test "the summary's words say what the model does, even of names that aren't on the list" (
  first: [Sample],
  second: [Sample],
) {
  issued = notice_of(first.first_items(5), 1) + notice_of(second.first_items(5), 2)
  printed = read_back(summary_text(issued, 2, example, 0), 0)
  for fishery in all_fisheries() {
    for minute in telling_minutes() {
      cited = printed.filter(row => row.0 == fishery and model_has(row.1, minute)).map(row => row.2)
      match model_opener(issued, fishery, minute) {
        some(source) => expect cited == ["notice {source.notice}, sentence {source.sentence}"]
        none => expect cited.is_empty()
      }
    }
  }
}
