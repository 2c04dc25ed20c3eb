// Finds where one notice both opens and closes the same place, gear and hours.
import ./hours { Hours, Minute, intersect }
import ./overlay { opened_by }
import ./sentences { Fishery, Sentence, Source }

pub data Contradiction { opening: Source, closing: Source, fishery: Fishery, hours: Hours }

pub fn Contradiction.involves(self, source: Source) -> Bool {
  @opening == source or @closing == source
}

// Nobody who reads the notice could find both that they may fish and that they may not.
pub spec fn is_consistent(notice: [Sentence]) -> Bool {
  every one in notice {
    every other in notice {
      every fishery: Fishery, minute: Minute { not clash(one, other, fishery, minute) }
    }
  }
}

pub spec fn clash(opening: Sentence, closing: Sentence, fishery: Fishery, minute: Minute) -> Bool {
  opening.effect is :opens
    and closing.effect is :closes
    and opening.covers(fishery, minute)
    and closing.covers(fishery, minute)
}

// One minute of a contradiction: the two sentences that are blamed, and what they differ over.
pub data Charge { opening: Source, closing: Source, fishery: Fishery, minute: Minute }

pub spec fn shows(found: [Contradiction], charge: Charge) -> Bool {
  any each in found {
    each.opening == charge.opening
      and each.closing == charge.closing
      and each.fishery == charge.fishery
      and each.hours.has(charge.minute)
  }
}

pub spec fn Charge.is_true_of(self, opening: Sentence, closing: Sentence) -> Bool {
  opening.source == @opening
    and closing.source == @closing
    and clash(opening, closing, @fishery, @minute)
}

pub spec fn Charge.is_true_in(self, openings: [Sentence], closings: [Sentence]) -> Bool {
  any opening in openings {
    any closing in closings { @is_true_of(opening, closing) }
  }
}

pub fn find(notice: [Sentence]) -> List<Contradiction> {
  claim every charge: Charge { shows(result, charge) == charge.is_true_in(notice, notice) }
  claim result.is_empty() == is_consistent(notice)

  var found = List<Contradiction>()
  for at, opening in notice {
    invariant every charge: Charge {
      shows(found, charge) == charge.is_true_in(notice[..at], notice)
    }

    found.append(against(opening, notice))
  }

  prove if found.size > 0 { shows(found, found[0].first_charge()) }
  prove every one in notice {
    every other in notice {
      every fishery: Fishery, minute: Minute {
        if clash(one, other, fishery, minute) {
          shows(found, Charge { opening: one.source, closing: other.source, fishery, minute })
        }
      }
    }
  }

  found
}

pub spec fn Contradiction.first_charge(self) -> Charge {
  Charge { opening: @opening, closing: @closing, fishery: @fishery, minute: @hours.from }
}

fn against(opening: Sentence, others: [Sentence]) -> List<Contradiction> {
  claim every charge: Charge {
    shows(result, charge) == any other in others { charge.is_true_of(opening, other) }
  }

  others.flat_map(other => between(opening, other))
}

fn between(opening: Sentence, closing: Sentence) -> List<Contradiction> {
  claim every charge: Charge { shows(result, charge) == charge.is_true_of(opening, closing) }

  if opening.effect is not :opens or closing.effect is not :closes { return [] }
  var found = List<Contradiction>()
  named = opening.scope.fisheries()
  for at, fishery in named {
    invariant every charge: Charge {
      shows(found, charge)
        == (named[..at].has(charge.fishery) and charge.is_true_of(opening, closing))
    }

    found.append(over(fishery, opening, closing))
  }

  found
}

fn over(fishery: Fishery, opening: Sentence, closing: Sentence) -> List<Contradiction> {
  require opening.effect is :opens and closing.effect is :closes
  claim every charge: Charge {
    shows(result, charge) == (charge.fishery == fishery and charge.is_true_of(opening, closing))
  }

  disputed = intersect(opening.hours_for(fishery), closing.hours_for(fishery))
  disputed.map(span => Contradiction {
    opening: opening.source,
    closing: closing.source,
    fishery,
    hours: span,
  })
}

// In `after`, every sentence of the notice has its way, and what none covers is as it was `before`.
pub spec fn obeys(
  after: [Sentence],
  before: [Sentence],
  notice: [Sentence],
  fishery: Fishery,
  minute: Minute,
) -> Bool {
  opener = opened_by(after, fishery, minute)
  if not any sentence in notice { sentence.covers(fishery, minute) } {
    return opener == opened_by(before, fishery, minute)
  }

  every sentence in notice {
    if sentence.covers(fishery, minute) { (opener is not none) == (sentence.effect is :opens) }
  }
}

// So the order of a notice's sentences doesn't change what's open.
pub proof fn a_consistent_notice_is_obeyed(
  before: [Sentence],
  notice: [Sentence],
  fishery: Fishery,
  minute: Minute,
) {
  require is_consistent(notice)
  claim obeys(before + notice, before, notice, fishery, minute)

  if notice.size > 0 {
    a_consistent_notice_is_obeyed(before, notice[..notice.size - 1], fishery, minute)
  }
}
