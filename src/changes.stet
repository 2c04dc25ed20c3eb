// What one sentence really changes: what would be different if it were struck out.
import ./hours { Hours, Minute, includes, subtract }
import ./overlay { Period, cites, open_periods, opened_by }
import ./sentences { Fishery, Sentence }

// `opened` would be closed without the sentence, and `closed` would be open.
pub data Change { opened: List<Hours>, closed: List<Hours> }

pub spec fn is_open(sentences: [Sentence], fishery: Fishery, minute: Minute) -> Bool {
  opened_by(sentences, fishery, minute) is not none
}

pub fn open_hours(sentences: [Sentence], fishery: Fishery, range: Hours) -> List<Hours> {
  claim every minute: Minute {
    includes(result, minute) == (range.has(minute) and is_open(sentences, fishery, minute))
  }

  periods = open_periods(sentences, fishery, range)

  prove every period in periods {
    every minute: Minute {
      if period.hours.has(minute) { cites(periods, minute, period.source) }
    }
  }

  periods.map(period => period.hours)
}

pub spec fn struck_out(sentences: [Sentence], at: Int) -> [Sentence] {
  if 0 <= at < sentences.size { sentences[..at] + sentences[at + 1..] } else { sentences }
}

// Returns a change for each fishery that the sentence at this position names.
pub fn made_by(sentences: [Sentence], at: Size) -> List<(Fishery, Change)> {
  require at < sentences.size
  claim every fishery: Fishery, minute: Minute {
    (any each in result { each.0 == fishery and includes(each.1.opened, minute) })
      == (is_open(sentences, fishery, minute)
        and not is_open(struck_out(sentences, at), fishery, minute))
  }

  claim every fishery: Fishery, minute: Minute {
    (any each in result { each.0 == fishery and includes(each.1.closed, minute) })
      == (is_open(struck_out(sentences, at), fishery, minute)
        and not is_open(sentences, fishery, minute))
  }

  others = sentences[..at] + sentences[at + 1..]
  scope = sentences[at].scope
  prove every fishery: Fishery, minute: Minute {
    if not scope.has(fishery, minute) {
      opened_by(others, fishery, minute) == opened_by(sentences, fishery, minute)
    }
  } by {
    changes_only_what_it_covers(sentences, at, fishery, minute)
  }

  scope.fisheries().map(fishery => (fishery, between(others, sentences, fishery, scope.hours)))
}

pub fn between(before: [Sentence], after: [Sentence], fishery: Fishery, range: Hours) -> Change {
  claim every minute: Minute {
    includes(result.opened, minute)
      == (range.has(minute)
        and is_open(after, fishery, minute)
        and not is_open(before, fishery, minute))
  }

  claim every minute: Minute {
    includes(result.closed, minute)
      == (range.has(minute)
        and is_open(before, fishery, minute)
        and not is_open(after, fishery, minute))
  }

  (was, now) = (open_hours(before, fishery, range), open_hours(after, fishery, range))
  Change { opened: subtract(now, was), closed: subtract(was, now) }
}

proof fn changes_only_what_it_covers(
  sentences: [Sentence],
  at: Int,
  fishery: Fishery,
  minute: Minute,
) {
  require 0 <= at < sentences.size
  claim if not sentences[at].covers(fishery, minute) {
    opened_by(struck_out(sentences, at), fishery, minute) == opened_by(sentences, fishery, minute)
  }

  if at < sentences.size - 1 {
    changes_only_what_it_covers(sentences[..sentences.size - 1], at, fishery, minute)
  }
}
