// What one sentence really changes: what would be different if it were struck out.
import ./hours { Hours, Minute, includes, subtract }
import ./overlay { Period, cites, open_periods, opened_by, stays_alike_under }
import ./sentences { Fishery, Sentence }

// `opened` would be closed without the sentence, and `closed` would be open.
pub data Change { opened: List<Hours>, closed: List<Hours> }

pub spec fn is_open(sentences: [Sentence], fishery: Fishery, minute: Minute) -> Bool {
  opened_by(sentences, fishery, minute) is not none
}

pub fn open_hours(sentences: [Sentence], fishery: Fishery, range: Hours) -> List<Hours> {
  claim every minute: Minute {
    includes(result, minute) == (range.has(minute) and is_open(sentences, fishery, minute))
  }

  periods = open_periods(sentences, fishery, range)

  prove every period in periods {
    every minute: Minute {
      if period.hours.has(minute) { cites(periods, minute, period.source) }
    }
  }

  periods.map(period => period.hours)
}

pub spec fn struck_out(sentences: [Sentence], at: Int) -> [Sentence] {
  if 0 <= at < sentences.size { sentences[..at] + sentences[at + 1..] } else { sentences }
}

pub spec fn marks_opened(found: [(Fishery, Change)], fishery: Fishery, minute: Minute) -> Bool {
  any each in found { each.0 == fishery and includes(each.1.opened, minute) }
}

pub spec fn marks_closed(found: [(Fishery, Change)], fishery: Fishery, minute: Minute) -> Bool {
  any each in found { each.0 == fishery and includes(each.1.closed, minute) }
}

// It's open with `these`, and would be closed with `those`.
pub spec fn is_open_only(
  these: [Sentence],
  those: [Sentence],
  fishery: Fishery,
  minute: Minute,
) -> Bool {
  is_open(these, fishery, minute) and not is_open(those, fishery, minute)
}

// What's marked is exactly what would be different without the sentence at this position.
pub spec fn are_made_by(found: [(Fishery, Change)], sentences: [Sentence], at: Int) -> Bool {
  others = struck_out(sentences, at)
  every fishery: Fishery, minute: Minute {
    marks_opened(found, fishery, minute) == is_open_only(sentences, others, fishery, minute)
      and marks_closed(found, fishery, minute) == is_open_only(others, sentences, fishery, minute)
  }
}

// Returns a change for each fishery that the sentence at this position names.
pub fn made_by(sentences: [Sentence], at: Size) -> List<(Fishery, Change)> {
  require at < sentences.size
  claim are_made_by(result, sentences, at)

  others = sentences[..at] + sentences[at + 1..]
  scope = sentences[at].scope
  prove every fishery: Fishery, minute: Minute {
    if not scope.has(fishery, minute) {
      opened_by(others, fishery, minute) == opened_by(sentences, fishery, minute)
    }
  } by {
    changes_only_what_it_covers(sentences, at, fishery, minute)
  }

  scope.fisheries().map(fishery => (fishery, between(others, sentences, fishery, scope.hours)))
}

// Picks out what these changes do to one fishery.
pub fn to_one(fishery: Fishery, found: [(Fishery, Change)]) -> Change {
  claim every minute: Minute {
    includes(result.opened, minute) == marks_opened(found, fishery, minute)
      and includes(result.closed, minute) == marks_closed(found, fishery, minute)
  }

  var own = Change { opened: [], closed: [] }
  for each in found {
    if each.0 != fishery { continue }
    own.opened.extend(each.1.opened)
    own.closed.extend(each.1.closed)
  }

  own
}

pub fn between(before: [Sentence], after: [Sentence], fishery: Fishery, range: Hours) -> Change {
  claim every minute: Minute {
    includes(result.opened, minute)
      == (range.has(minute)
        and is_open(after, fishery, minute)
        and not is_open(before, fishery, minute))
  }

  claim every minute: Minute {
    includes(result.closed, minute)
      == (range.has(minute)
        and is_open(before, fishery, minute)
        and not is_open(after, fishery, minute))
  }

  (was, now) = (open_hours(before, fishery, range), open_hours(after, fishery, range))
  Change { opened: subtract(now, was), closed: subtract(was, now) }
}

proof fn changes_only_what_it_covers(
  sentences: [Sentence],
  at: Int,
  fishery: Fishery,
  minute: Minute,
) {
  require 0 <= at < sentences.size
  claim if not sentences[at].covers(fishery, minute) {
    opened_by(struck_out(sentences, at), fishery, minute) == opened_by(sentences, fishery, minute)
  }

  if at < sentences.size - 1 {
    changes_only_what_it_covers(sentences[..sentences.size - 1], at, fishery, minute)
  }
}

// Earlier sentences can be left out, if that makes no difference during the sentence's own hours.
pub proof fn only_its_own_hours_matter(
  found: [(Fishery, Change)],
  kept: [Sentence],
  issued: [Sentence],
  notice: [Sentence],
  at: Int,
) {
  require 0 <= at < notice.size, are_made_by(found, kept + notice, kept.size + at)
  require every fishery: Fishery, minute: Minute {
    if notice[at].scope.hours.has(minute) {
      opened_by(kept, fishery, minute) == opened_by(issued, fishery, minute)
    }
  }

  claim are_made_by(found, issued + notice, issued.size + at)

  rest = struck_out(notice, at)
  prove every fishery: Fishery, minute: Minute {
    is_open_only(kept + notice, kept + rest, fishery, minute)
        == is_open_only(issued + notice, issued + rest, fishery, minute)
      and is_open_only(kept + rest, kept + notice, fishery, minute)
        == is_open_only(issued + rest, issued + notice, fishery, minute)
  } by {
    // During its hours the two agree, with the sentence and without it.
    stays_alike_under(kept, issued, notice, fishery, minute)
    stays_alike_under(kept, issued, rest, fishery, minute)

    // At any other time it changes neither.
    changes_only_what_it_covers(kept + notice, kept.size + at, fishery, minute)
    changes_only_what_it_covers(issued + notice, issued.size + at, fishery, minute)
  }
}
