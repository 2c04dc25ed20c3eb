// Finds where one notice both opens and closes the same place, gear and hours.
import ./hours { Hours, Minute, intersect }
import ./sentences { Fishery, Sentence, Source }

pub data Contradiction { opening: Source, closing: Source, fishery: Fishery, hours: Hours }

pub fn Contradiction.involves(self, source: Source) -> Bool {
  @opening == source or @closing == source
}

// Nobody who reads the notice could find both that they may fish and that they may not.
pub spec fn is_consistent(notice: [Sentence]) -> Bool {
  every one in notice {
    every other in notice {
      every fishery: Fishery, minute: Minute { not clash(one, other, fishery, minute) }
    }
  }
}

spec fn clash(opening: Sentence, closing: Sentence, fishery: Fishery, minute: Minute) -> Bool {
  opening.effect is :opens
    and closing.effect is :closes
    and opening.covers(fishery, minute)
    and closing.covers(fishery, minute)
}

spec fn shows(found: [Contradiction], fishery: Fishery, minute: Minute) -> Bool {
  any each in found { each.fishery == fishery and each.hours.has(minute) }
}

spec fn is_opposed(
  opening: Sentence,
  others: [Sentence],
  fishery: Fishery,
  minute: Minute,
) -> Bool {
  any other in others { clash(opening, other, fishery, minute) }
}

pub fn find(notice: [Sentence]) -> List<Contradiction> {
  claim every fishery: Fishery, minute: Minute {
    shows(result, fishery, minute) == any one in notice { is_opposed(one, notice, fishery, minute) }
  }

  claim result.is_empty() == is_consistent(notice)

  var found = List<Contradiction>()
  for at, opening in notice {
    invariant every fishery: Fishery, minute: Minute {
      shows(found, fishery, minute)
        == any one in notice[..at] { is_opposed(one, notice, fishery, minute) }
    }

    found.append(against(opening, notice))
  }

  prove if found.size > 0 { shows(found, found[0].fishery, found[0].hours.from) }
  found
}

fn against(opening: Sentence, others: [Sentence]) -> List<Contradiction> {
  claim every fishery: Fishery, minute: Minute {
    shows(result, fishery, minute) == is_opposed(opening, others, fishery, minute)
  }

  others.flat_map(other => between(opening, other))
}

fn between(opening: Sentence, closing: Sentence) -> List<Contradiction> {
  claim every fishery: Fishery, minute: Minute {
    shows(result, fishery, minute) == clash(opening, closing, fishery, minute)
  }

  if opening.effect is not :opens or closing.effect is not :closes { return [] }
  opening.scope.fisheries().flat_map(fishery => over(fishery, opening, closing))
}

fn over(fishery: Fishery, opening: Sentence, closing: Sentence) -> List<Contradiction> {
  claim every other: Fishery, minute: Minute {
    shows(result, other, minute)
      == (other == fishery and opening.covers(fishery, minute) and closing.covers(fishery, minute))
  }

  disputed = intersect(opening.hours_for(fishery), closing.hours_for(fishery))
  disputed.map(span => Contradiction {
    opening: opening.source,
    closing: closing.source,
    fishery,
    hours: span,
  })
}
