// All that the office keeps from one day to the next.
import json { Json }
import ./drafts { Draft }
import ./hours { Minute, from_now_on }
import ./ledgers { Ledger, is_fit_to_issue }
import ./names { Names }
import ./summary

// A file for the office to send out.
pub data Document { name: Text, text: Text }

pub data Office {
  list_text: Text,
  draft_text: Text,
  // The interface copies its state at every key, and this is the one part that grows.
  ledger: Frozen<Ledger>,
  // Exports that aren't known to be in their files yet. They're saved along with their notice, so
  // that a crash can only delay them.
  unwritten: List<Document> = [],
}

pub Office is Json { is_saved = true }

pub fn Office.new() -> Office {
  Office { list_text: names.example_list, draft_text: "", ledger: Frozen.of(Ledger.new()) }
}

pub fn Office.list(self) -> Names { Names.parse(@list_text) }

pub fn Office.draft(self, list: Names, now: Minute) -> Draft {
  Draft.read(@draft_text, @ledger.next_number(), list, now)
}

pub data Blocked { reason: Text }

// Puts the draft in force, and adds the notice and its summary to `unwritten`.
pub fn Office.export(edit self, now: Minute) {
  claim if fails { identical(self, old self) }
  claim if succeeds { is_fit_to_issue((old self).draft((old self).list(), now)) }

  list = @list()
  if @list_problems(list, now).first() is some(problem) {
    fail Blocked { reason: "The list of places and gear needs mending. {problem}" }
  }

  draft = @draft(list, now)
  var ledger = copy @ledger.value
  ledger.issue(draft) catch refusal { fail Blocked { reason: refusal.message() } }

  number = draft.number
  @unwritten.push(Document {
    name: "notice-{number.zero_pad(3)}.txt",
    text: ledger.notices[number - 1].text(number),
  })

  @unwritten.push(Document {
    name: "summary-{number.zero_pad(3)}.txt",
    text: summary.summary_text(ledger.sentences, number, list, now),
  })

  @ledger = Frozen.of(ledger)
  @draft_text.clear()
}

// What has to be mended in the list before a notice can be exported.
pub fn Office.list_problems(self, list: Names, now: Minute) -> List<Text> {
  mistakes = list.mistakes.map(mistake => "Line {mistake.line + 1}: {mistake.message}")
  mistakes + @dropped_names(list, now).map(
    (name, notice) => "Put “{name}” back on a line of its own. Notice {notice} still has it open."
  )
}

// No sentence can name what isn't on the list, so if that were open, even a closure of all places
// and all gear would miss it. Each name comes with the number of a notice that opens it.
fn Office.dropped_names(self, list: Names, now: Minute) -> Map<Text, Size> {
  (places, gear) = (Set.of(list.singles(:place)), Set.of(list.singles(:gear)))
  var dropped = Map<Text, Size>()
  for entry in summary.whats_open(@ledger.sentences, from_now_on(now)) {
    for period in entry.periods {
      if not places.has(entry.fishery.place) { dropped[entry.fishery.place] = period.source.notice }
      if not gear.has(entry.fishery.gear) { dropped[entry.fishery.gear] = period.source.notice }
    }
  }

  dropped
}
