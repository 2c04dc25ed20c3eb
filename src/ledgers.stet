// The notices that have been issued, and the rule for issuing another.
import json { Json }
import ./contradictions { clash, is_consistent, shows }
import ./dates { moment_text }
import ./drafts { Draft }
import ./histories { Alias }
import ./hours { Minute }
import ./names { Kind }
import ./sentences { Fishery, Sentence, are_in_order, order_leaves_no_two_alike }

// A notice's words. Its number is its position in the ledger, counting from 1.
pub data Notice { issued_at: Minute, lines: List<Text>, aliases: List<Alias> = [] }

// What this notice calls the place or gear that's filed as this.
pub fn Notice.name_for(self, kind: Kind, filed: Str) -> Str {
  @aliases.first_where(alias => alias.kind == kind and alias.filed_as == filed)?.name else filed
}

pub fn Notice.text(self, number: Size) -> Text {
  claim result.starts_with("FISHERY NOTICE {number}\n")
  claim result.contains("\n\n" + @lines.join("\n") + "\n\n")

  """
    FISHERY NOTICE {number}
    Issued at {moment_text(@issued_at)}.

    {@lines.join("\n")}

    Earlier notices stay in force for any places, gear and hours that this one does not cover.

    """
}

// `sentences` is what all of the notices mean, oldest first. It's kept beside their words, and not
// read from them again, since the list of places and gear may have changed.
pub type Ledger {
  pub readonly notices: List<Notice> = [],
  pub readonly sentences: List<Sentence> = [],
}
  // These are also checked when the records are loaded.
  claim are_in_order(@sentences)
  claim every sentence in @sentences { 1 <= sentence.source.notice <= @notices.size }

pub Ledger is Json

pub fn Ledger.new() -> Ledger { Ledger {} }

pub fn Ledger.next_number(self) -> Size { @notices.size + 1 }

// `unread` has a sentence's number, and `contradictory` has those of an opening and a closure.
pub type Refusal = unread(Size) | contradictory(Size, Size) | empty

pub fn Refusal.message(self) -> Text {
  match self {
    :unread(number) => "Sentence {number} isn't understood. Mend it, or begin it with “Note:”."
    :contradictory(opening, closing) =>
      "Sentence {opening} opens what sentence {closing} closes. Change one, or add an exception."
    :empty => "The draft doesn't open or close anything."
  }
}

pub spec fn is_fit_to_issue(draft: Draft) -> Bool {
  draft.sentences.size > 0
    and is_consistent(draft.sentences)
    and every line in draft.lines { line.meaning is not :unread(..) }
}

// She's never sent to mend a sentence that isn't at fault.
spec fn Refusal.is_true_of(self, draft: Draft) -> Bool {
  match self {
    :unread(number) => any line in draft.lines {
      line.meaning is :unread(source, _) and source.sentence == number
    }
    :contradictory(opening, closing) => any one in draft.sentences {
      any other in draft.sentences {
        one.source.sentence == opening
          and other.source.sentence == closing
          and any fishery: Fishery, minute: Minute { clash(one, other, fishery, minute) }
      }
    }
    :empty => draft.sentences.is_empty()
  }
}

pub fn refusal(draft: Draft) -> Refusal? {
  claim (result is none) == is_fit_to_issue(draft)
  claim if result is some(reason) { reason.is_true_of(draft) }

  for line in draft.lines {
    if line.meaning is :unread(source, _) { return :unread(source.sentence) }
  }

  if draft.contradictions.first() is some(found) {
    prove shows(draft.contradictions, found.first_charge())
    return :contradictory(found.opening.sentence, found.closing.sentence)
  }

  if draft.sentences.is_empty() { :empty } else { none }
}

// Whoever follows the citation of one of the draft's sentences finds that sentence's own words.
pub spec fn Ledger.prints(self, draft: Draft) -> Bool {
  every line in draft.lines {
    if line.source() is some(source) {
      1 <= source.notice <= @notices.size
        and line.is_found_in(@notices[source.notice - 1].lines, source.sentence)
    }
  }
}

pub spec fn Ledger.adds_just(self, draft: Draft, before: Ledger) -> Bool {
  @sentences == before.sentences + draft.sentences
    and @notices.size == before.notices.size + 1
    and @notices[..before.notices.size] == before.notices
    and @notices[before.notices.size].issued_at == draft.read_at
}

// All that had been issued `before` is still here, in both its words and its meaning, and none of
// those notices has gained a sentence.
pub spec fn Ledger.keeps(self, before: Ledger) -> Bool {
  before.notices.is_prefix_of(@notices)
    and before.sentences.is_prefix_of(@sentences)
    and every at in before.sentences.size..@sentences.size {
      @sentences[at].source.notice > before.notices.size
    }
}

// This is the only way in which a ledger changes.
pub fn Ledger.issue(edit self, draft: Draft, take aliases: List<Alias> = []) {
  require draft.number == @next_number()
  claim succeeds == is_fit_to_issue(draft)
  claim if fails { identical(self, old self) }
  claim if succeeds { @adds_just(draft, old self) and @prints(draft) }
  claim if succeeds { @notices[draft.number - 1].lines == draft.numbered_lines() }
  claim if succeeds { @notices[draft.number - 1].aliases == old aliases }

  if refusal(draft) is some(reason) { fail reason }
  @notices.push(Notice { issued_at: draft.read_at, lines: draft.numbered_lines(), aliases })
  @sentences.extend(draft.sentences)
}

// Whoever looks up a citation finds one sentence, and never two.
pub proof fn a_citation_names_one_sentence(ledger: Ledger, one: Int, other: Int) {
  require 0 <= one < other < ledger.sentences.size
  claim ledger.sentences[one].source != ledger.sentences[other].source

  // The ledger's claim only compares neighbors, so that it's quick to check on loading.
  order_leaves_no_two_alike(ledger.sentences, one, other)
}
