// All that the office keeps from one day to the next.
import json { Json }
import ./contradictions { a_consistent_notice_is_obeyed, obeys }
import ./drafts { Draft }
import ./histories { Histories }
import ./hours { Minute, end_of_time, from_now_on }
import ./ledgers { Ledger, is_fit_to_issue }
import ./name_rules
import ./names { Kind, Names }
import ./overlay { Period, cites, opened_by }
import ./sentences { Fishery, Source }
import ./summary { Entry, lists }

// A file for the office to send out.
pub data Document { name: Text, text: Text }

pub data Office {
  list_text: Text,
  draft_text: Text,
  // The interface copies its state at every key, and this is the one part that grows.
  ledger: Frozen<Ledger>,
  // Exports that aren't known to be in their files yet. They're saved along with their notice, so
  // that a crash can only delay them.
  unwritten: List<Document> = [],
}

pub Office is Json { is_saved = true }

pub fn Office.new() -> Office {
  Office { list_text: names.example_list, draft_text: "", ledger: Frozen.of(Ledger.new()) }
}

pub fn Office.list(self) -> Names {
  // This is read at every key, so the notices are only gone through if something is renamed.
  list = Names.parse(@list_text)
  is_renamed = list.renames_any() or @ledger.notices.any(notice => not notice.aliases.is_empty())
  if is_renamed { Names.parse(@list_text, Histories.of(@ledger)) } else { list }
}

pub fn Office.draft(self, list: Names, now: Minute) -> Draft {
  claim result.number == @ledger.notices.size + 1 and result.read_at == now
  claim result.lines.map(line => line.text) == @draft_text.parts('\n')

  Draft.read(@draft_text, @ledger.next_number(), list, now)
}

pub data Blocked { reason: Text }

// Puts the draft in force, and adds the notice and its summary to `unwritten`.
pub fn Office.export(edit self, now: Minute) {
  spec was = old self
  spec drafted = was.draft(was.list(), now)
  claim succeeds == (was.is_sound(was.list(), now) and is_fit_to_issue(drafted))
  claim if fails { identical(self, was) }
  claim @ledger.keeps(was.ledger)
  claim if succeeds {
    @ledger.adds_just(drafted, was.ledger) and @ledger.prints(drafted)
  }

  claim if succeeds {
    @ledger.notices[drafted.number - 1].lines == drafted.numbered_lines()
  }

  claim if succeeds {
    @ledger.notices[drafted.number - 1].aliases == was.list().aliases()
  }

  claim if succeeds { @draft_text.is_empty() and @list_text == was.list_text }

  // Both files are of the new ledger, and no export that was waiting is lost.
  claim if succeeds {
    latest = @ledger.notices.size
    @unwritten
      == was.unwritten + [
        Document {
          name: "notice-{latest.zero_pad(3)}.txt",
          text: @ledger.notices[latest - 1].text(latest),
        },
        Document {
          name: "summary-{latest.zero_pad(3)}.txt",
          text: summary.summary_text(@ledger.sentences, latest, was.list(), now),
        },
      ]
  }

  // Nobody is told that they may fish where the new notice closes the water, or is kept from water
  // that it opens, or loses or gains anything that it doesn't speak of.
  claim if succeeds {
    every fishery: Fishery, minute: Minute {
      obeys(@ledger.sentences, was.ledger.sentences, drafted.sentences, fishery, minute)
    }
  }

  list = @list()
  if @list_problems(list, now).first() is some(problem) {
    fail Blocked { reason: "The list of places and gear needs mending. {problem}" }
  }

  draft = @draft(list, now)
  var ledger = copy @ledger.value
  ledger.issue(draft, list.aliases()) catch refusal { fail Blocked { reason: refusal.message() } }

  prove every fishery: Fishery, minute: Minute {
    obeys(ledger.sentences, @ledger.sentences, draft.sentences, fishery, minute)
  } by {
    a_consistent_notice_is_obeyed(@ledger.sentences, draft.sentences, fishery, minute)
  }

  number = draft.number
  @unwritten.push(Document {
    name: "notice-{number.zero_pad(3)}.txt",
    text: ledger.notices[number - 1].text(number),
  })

  @unwritten.push(Document {
    name: "summary-{number.zero_pad(3)}.txt",
    text: summary.summary_text(ledger.sentences, number, list, now),
  })

  @ledger = Frozen.of(ledger)
  @draft_text.clear()
}

// The list has no mistakes, a sentence could name whatever is open or due to open, and the summary
// could head it with the name that it has in the notice that's cited.
pub spec fn Office.is_sound(self, list: Names, now: Minute) -> Bool {
  list.mistakes.is_empty() and names_all_that_is_open(list, @ledger, now)
}

spec fn names_all_that_is_open(list: Names, ledger: Ledger, now: Minute) -> Bool {
  every fishery: Fishery, minute: Minute, source: Source {
    if now <= minute < end_of_time and opened_by(ledger.sentences, fishery, minute) == source {
      is_on(list, fishery, source, ledger)
    }
  }
}

spec fn is_on(list: Names, fishery: Fishery, source: Source, ledger: Ledger) -> Bool {
  notice = ledger.notices.get(source.notice - 1) else return false
  list.has_single(:place, fishery.place)
    and list.has_single(:gear, fishery.gear)
    and list.shows(:place, fishery.place, notice.name_for(:place, fishery.place))
    and list.shows(:gear, fishery.gear, notice.name_for(:gear, fishery.gear))
}

// What has to be mended in the list before a notice can be exported.
pub fn Office.list_problems(self, list: Names, now: Minute) -> List<Text> {
  claim result.is_empty() == @is_sound(list, now)

  mistakes = list.mistakes.map(mistake => "Line {mistake.line + 1}: {mistake.message}")
  mistakes + @dropped_names(list, now).map(((kind, name), notice) => {
    advice = if list.is_part_of_renaming(kind, name) {
      name_rules.kept_apart
    } else {
      "If it has a new name, write “NEW NAME, formerly {name}”."
    }

    "Put “{name}” back on a line of its own. Notice {notice} still has it open. {advice}"
  })
}

// No sentence can name what isn't on the list, so if that were open, even a closure of all places
// and all gear would miss it. Each name comes with the number of a notice that opens it.
fn Office.dropped_names(self, list: Names, now: Minute) -> Map<(Kind, Text), Size> {
  claim result.is_empty() == names_all_that_is_open(list, @ledger, now)

  var dropped = Map<(Kind, Text), Size>()
  entries = summary.whats_open(@ledger.sentences, from_now_on(now))
  for at, entry in entries {
    invariant dropped.is_empty()
      == every each in entries[..at] { are_on(list, each.fishery, each.periods, @ledger) }

    for index, period in entry.periods {
      invariant dropped.is_empty()
        == ((every each in entries[..at] { are_on(list, each.fishery, each.periods, @ledger) })
          and are_on(list, entry.fishery, entry.periods[..index], @ledger))

      (fishery, number) = (entry.fishery, period.source.notice)
      place = @ledger.notices[number - 1].name_for(:place, fishery.place)
      gear = @ledger.notices[number - 1].name_for(:gear, fishery.gear)
      if not list.shows(:place, fishery.place, place) { dropped[(:place, place)] = number }
      if not list.shows(:gear, fishery.gear, gear) { dropped[(:gear, gear)] = number }
    }
  }

  prove every entry in entries {
    every period in entry.periods {
      lists(entries, entry.fishery, period.hours.from, period.source)
    }
  }

  dropped
}

spec fn are_on(list: Names, fishery: Fishery, periods: [Period], ledger: Ledger) -> Bool {
  every period in periods { is_on(list, fishery, period.source, ledger) }
}
