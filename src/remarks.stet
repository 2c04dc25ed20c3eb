// Tells the manager in words what a sentence of her draft does, once it's laid over the others.
import ./changes { Change, are_made_by, only_its_own_hours_matter }
import ./drafts { Draft }
import ./hours { Hours, Minute, from_now_on, intersect, merge, subtract }
import ./labels
import ./names { Names }
import ./overlay { Period, in_force, open_periods, opened_under, sources_of }
import ./schedules
import ./sentences { Fishery, Sentence, order_leaves_no_two_alike }
import ./when { schedule_text }
import ./words { joined }

pub table Topic  | mark: Str | lead: Str {
  contradiction  | "!"       | "Contradiction over"
  still_open     | "?"       | "Excepted, but open anyway:"
  still_closed   | "?"       | "Excepted, but closed anyway:"
  opens          | "+"       | "Opens"
  closes         | "×"       | "Closes"
  already_open   | "="       | "Already open:"
  already_closed | "="       | "Already closed:"
}

pub fn Topic.is_warning(self) -> Bool { self is :still_open | :still_closed }

pub data Remark { topic: Topic, text: Text }

// `detail` has the hours, and sometimes the other sentence that's concerned.
data Fact { topic: Topic, fishery: Fishery, detail: Text }

// A sentence of a draft, set among the sentences that it meets.
pub type Setting {
  pub readonly sentence: Sentence,
  pub readonly changes: List<(Fishery, Change)>,
  draft: read Draft,
  issued: [Sentence],
}

pub fn Setting.new(issued: [Sentence], draft: Draft, sentence: Sentence) -> Setting {
  claim result.sentence == sentence
  claim every at, each in draft.sentences {
    if each == sentence {
      are_made_by(result.changes, issued + draft.sentences, issued.size + at)
    }
  }

  kept = in_force(issued, sentence.scope.hours)
  laid = kept + draft.sentences
  own = draft.sentences.find_where(each => each.source == sentence.source)
    else panic("it's in the draft")
  found = changes.made_by(laid, kept.size + own)
  prove every at, each in draft.sentences {
    if each == sentence {
      are_made_by(found, issued + draft.sentences, issued.size + at)
    }
  } by {
    if own < at { order_leaves_no_two_alike(draft.sentences, own, at) }
    only_its_own_hours_matter(found, kept, issued, draft.sentences, at)
  }

  Setting { sentence, changes: found, draft, issued }
}

// The minute that she most needs to see: of those to come, the first that's disputed, or else
// changed, or else within the sentence's dates.
pub fn Setting.focus(self) -> Minute {
  disputes = @draft.contradictions.filter(found => found.involves(@sentence.source))
  changed = @changes.flat_map(((_, change)) => change.opened + change.closed)
  @first_to_come(disputes.map(found => found.hours))
    else @first_to_come(changed)
    else max(@sentence.scope.hours.from, @draft.read_at)
}

fn Setting.first_to_come(self, spans: [Hours]) -> Minute? {
  intersect(spans, [from_now_on(@draft.read_at)]).map(span => span.from).min()
}

// The ones that need her attention come first.
pub fn Setting.remarks(self, list: Names) -> List<Remark> {
  facts = @changes.flat_map(((fishery, change)) => @effects(fishery, change)) + @surprises()
  Topic.all.flat_map(topic => in_words(topic, facts.filter(fact => fact.topic == topic), list))
}

fn Setting.facts(
  self,
  topic: Topic,
  fishery: Fishery,
  spans: [Hours],
  aside: Str = "",
) -> List<Fact> {
  schedules.of(spans).map(schedule => {
    Fact { topic, fishery, detail: "{schedule_text(schedule, @draft.read_at)}{aside}" }
  })
}

// Disputed hours have no effect to speak of until they're settled.
fn Setting.effects(self, fishery: Fishery, change: Change) -> List<Fact> {
  is_opening = @sentence.effect is :opens
  disputes = @draft.contradictions.filter(
    found => found.fishery == fishery and found.involves(@sentence.source)
  )
  disputed = disputes.map(found => found.hours)
  changed = subtract(change.opened + change.closed, disputed)
  unchanged = subtract(@sentence.hours_for(fishery), changed + disputed)

  by_opponent = disputes.group_by(found => if is_opening { found.closing } else { found.opening })
  contradictions = by_opponent.entry_list().flat_map(entry => {
    aside = " (sentence {entry.key.sentence} {if is_opening { "closes" } else { "opens" }} it)"
    @facts(:contradiction, fishery, entry.value.map(found => found.hours), aside)
  })

  contradictions
    + @facts(if is_opening { :opens } else { :closes }, fishery, changed)
    + @facts(if is_opening { :already_open } else { :already_closed }, fishery, unchanged)
}

// These cover all that the exceptions name, even outside the sentence, unless it's over.
fn Setting.surprises(self) -> List<Fact> {
  excepted = @draft.excepted_by(@sentence.source)
  from = excepted.map(each => each.hours.from).min() else return []
  until = excepted.map(each => each.hours.until).max() else return []
  range = Hours.of(max(from, @draft.read_at), until) else return []
  laid = in_force(@issued, range) + @draft.sentences

  // The sentence's own places and gear come first, in its order.
  var fisheries = Set.of(@sentence.scope.fisheries())
  for each in excepted { fisheries.extend(each.fisheries()) }
  fisheries.keys().flat_map(fishery => {
    named = excepted.filter(each => each.names(fishery)).map(each => each.hours)
    if named.is_empty() { return [] }

    // Exceptions may overlap, and no minute is warned of twice.
    @surprises_in(fishery, merge(named, range), open_periods(laid, fishery, range))
  })
}

// An exception only leaves things as they were, but a reader expects the opposite of its sentence.
// So she's warned whatever keeps an opening's exception open, even another sentence of the draft.
fn Setting.surprises_in(self, fishery: Fishery, excepted: [Hours], open: [Period]) -> List<Fact> {
  match @sentence.effect {
    :opens => sources_of(open).flat_map(source => {
      @facts(
        :still_open,
        fishery,
        intersect(opened_under(open, source), excepted),
        " ({source.citation()})",
      )
    })
    :closes => {
      // What the draft closes elsewhere is no surprise, and nobody is sent out to fish by it.
      decided = @draft.sentences.flat_map(each => each.hours_for(fishery))
      @facts(:still_closed, fishery, subtract(excepted, decided + open.map(period => period.hours)))
    }
  }
}

// Places that have the same gear and hours share a remark.
fn in_words(topic: Topic, facts: [Fact], list: Names) -> List<Remark> {
  var gear_at = Map<(Text, Text), List<Text>>()
  for fact in facts {
    gear_at.get_or_insert((fact.detail, fact.fishery.place), []).push(fact.fishery.gear)
  }

  var places_with = Map<(Text, Text), List<Text>>(), gear_names = Map<List<Text>, Text>()
  for (detail, place), gear in gear_at {
    gear_name =
      gear_names.get_or_insert_by(gear, () => joined(labels.abbreviated(list, :gear, gear)))
    places_with.get_or_insert((detail, gear_name), []).push(place)
  }

  // The same few names come up in many remarks, so each is worked out once.
  var place_names = Map<List<Text>, Text>()
  places_with.map(((detail, gear), places) => {
    place_name =
      place_names.get_or_insert_by(places, () => joined(labels.abbreviated(list, :place, places)))
    Remark { topic, text: "{topic.lead} {place_name} for {gear} {detail}" }
  })
}
