// Lays sentences over one another, oldest first, to find what's open and which sentence says so.
import ./hours { Hours, Minute, includes, intersect, subtract }
import ./sentences { Fishery, Sentence, Source }

// Hours in which a fishery is open, and the sentence that opens it.
pub data Period { hours: Hours, source: Source }

// The rule of the office: the last sentence that covers a place, gear and minute decides it, and
// it's closed if none does. This is the sentence that has it open, or none if it's closed.
pub spec fn opened_by(sentences: [Sentence], fishery: Fishery, minute: Minute) -> Source? {
  last = sentences.last() else return none
  if not last.covers(fishery, minute) {
    return opened_by(sentences[..sentences.size - 1], fishery, minute)
  }

  if last.effect is :opens { last.source } else { none }
}

pub spec fn cites(periods: [Period], minute: Minute, source: Source) -> Bool {
  any period in periods { period.hours.has(minute) and period.source == source }
}

// Each sentence that's cited, once.
pub fn sources_of(periods: [Period]) -> List<Source> {
  claim every period in periods { result.has(period.source) }

  Set.of(periods.map(period => period.source)).keys()
}

pub fn opened_under(periods: [Period], source: Source) -> List<Hours> {
  claim every minute: Minute { includes(result, minute) == cites(periods, minute, source) }

  periods.filter(period => period.source == source).map(period => period.hours)
}

fn laid_over(periods: [Period], sentence: Sentence, covered: [Hours]) -> List<Period> {
  claim every minute: Minute, source: Source {
    cites(result, minute, source)
      == if includes(covered, minute) {
        sentence.effect is :opens and sentence.source == source
      } else {
        cites(periods, minute, source)
      }
  }

  kept = periods.flat_map(period => periods_of(subtract([period.hours], covered), period.source))
  match sentence.effect {
    :opens => kept + periods_of(covered, sentence.source)
    :closes => kept
  }
}

fn periods_of(pieces: [Hours], source: Source) -> List<Period> {
  claim every minute: Minute, cited: Source {
    cites(result, minute, cited) == (cited == source and includes(pieces, minute))
  }

  pieces.map(piece => Period { hours: piece, source })
}

// Returns the periods in which the fishery is open, as far as they fall in `range`.
pub fn open_periods(sentences: [Sentence], fishery: Fishery, range: Hours) -> List<Period> {
  claim every minute: Minute, source: Source {
    cites(result, minute, source)
      == (range.has(minute) and opened_by(sentences, fishery, minute) == source)
  }

  var periods = List<Period>()
  for at, sentence in sentences {
    // The periods are always right for the sentences that have been laid so far.
    invariant every minute: Minute, source: Source {
      cites(periods, minute, source)
        == (range.has(minute) and opened_by(sentences[..at], fishery, minute) == source)
    }

    covered = intersect(sentence.hours_for(fishery), [range])
    if not covered.is_empty() { periods = laid_over(periods, sentence, covered) }
  }

  periods
}

// Leaves out the sentences that can't matter in `range`, as most of an office's old ones can't.
pub fn in_force(sentences: [Sentence], range: Hours) -> List<Sentence> {
  claim every fishery: Fishery, minute: Minute {
    if range.has(minute) {
      opened_by(result, fishery, minute) == opened_by(sentences, fishery, minute)
    }
  }

  var kept = List<Sentence>()
  for sentence in sentences {
    span = sentence.scope.hours
    if span.from < range.until and range.from < span.until { kept.push(sentence) }
  }

  kept
}

// So what `in_force` keeps can stand in for all of them, whatever is laid on top.
pub proof fn stays_alike_under(
  kept: [Sentence],
  issued: [Sentence],
  later: [Sentence],
  fishery: Fishery,
  minute: Minute,
) {
  claim if opened_by(kept, fishery, minute) == opened_by(issued, fishery, minute) {
    opened_by(kept + later, fishery, minute) == opened_by(issued + later, fishery, minute)
  }

  if later.size > 0 {
    stays_alike_under(kept, issued, later[..later.size - 1], fishery, minute)
  }
}

// A later notice leaves alone whatever it doesn't cover.
pub proof fn overrides_only_what_it_covers(
  earlier: [Sentence],
  later: [Sentence],
  fishery: Fishery,
  minute: Minute,
) {
  require every sentence in later { not sentence.covers(fishery, minute) }
  claim opened_by(earlier + later, fishery, minute) == opened_by(earlier, fishery, minute)

  if later.size > 0 {
    overrides_only_what_it_covers(earlier, later[..later.size - 1], fishery, minute)
  }
}

// Nobody is sent out to fish on the word of a sentence that doesn't let them, or after a later
// sentence has closed the water.
pub proof fn every_opening_stands(sentences: [Sentence], fishery: Fishery, minute: Minute) {
  claim if opened_by(sentences, fishery, minute) is some(source) {
    any at in 0..sentences.size {
      sentences[at].source == source
        and sentences[at].effect is :opens
        and sentences[at].covers(fishery, minute)
        and every later in at + 1..sentences.size { not sentences[later].covers(fishery, minute) }
    }
  }

  if sentences.size > 0 {
    every_opening_stands(sentences[..sentences.size - 1], fishery, minute)
  }
}
