// What a sentence of a notice means, once its words have been read.
import json { Json }
import ./hours { Hours, Minute, has_a_minute, includes, intersect, subtract }

// One kind of gear at one place. At any minute it's either open or closed.
pub data Fishery { place: Text, gear: Text }

// These are the names of single places and kinds of gear, and never of groups, so that changing a
// group can't change what an issued notice means. They're the names that each is filed under (see
// histories.stet), so renaming can't either.
pub data Scope { places: List<Text>, gear: List<Text>, hours: Hours }

pub fn Scope.names(self, fishery: Fishery) -> Bool {
  @places.has(fishery.place) and @gear.has(fishery.gear)
}

pub spec fn Scope.has(self, fishery: Fishery, minute: Minute) -> Bool {
  @places.has(fishery.place) and @gear.has(fishery.gear) and @hours.has(minute)
}

pub fn Scope.fisheries(self) -> List<Fishery> {
  claim every fishery: Fishery { result.has(fishery) == @names(fishery) }

  @places.flat_map(place => @gear.map(gear => Fishery { place, gear }))
}

pub type Effect = opens | closes

// Notices and their sentences are both numbered from 1.
pub data Source { notice: Size, sentence: Size }

pub fn Source.citation(self) -> Text { "notice {@notice}, sentence {@sentence}" }

pub fn Source.is_before(self, other: Source) -> Bool {
  @notice < other.notice or (@notice == other.notice and @sentence < other.sentence)
}

pub data Sentence { source: Source, effect: Effect, scope: Scope, exceptions: List<Scope> = [] }

pub Sentence is Json

// Each is cited by a later number than the one before it.
pub spec fn are_in_order(sentences: [Sentence]) -> Bool {
  every at in 1..sentences.size { sentences[at - 1].source.is_before(sentences[at].source) }
}

pub proof fn order_leaves_no_two_alike(sentences: [Sentence], one: Int, other: Int) {
  require are_in_order(sentences), 0 <= one < other < sentences.size
  claim sentences[one].source.is_before(sentences[other].source)

  if one < other - 1 { order_leaves_no_two_alike(sentences, one, other - 1) }
}

pub spec fn Sentence.covers(self, fishery: Fishery, minute: Minute) -> Bool {
  @scope.has(fishery, minute)
    and not any exception in @exceptions { exception.has(fishery, minute) }
}

pub fn Sentence.hours_for(self, fishery: Fishery) -> List<Hours> {
  claim every minute: Minute { includes(result, minute) == @covers(fishery, minute) }

  if not @scope.names(fishery) { return [] }
  excepted = @exceptions.filter(exception => exception.names(fishery))
  subtract([@scope.hours], excepted.map(exception => exception.hours))
}

pub fn fisheries_named(sentences: [Sentence]) -> List<Fishery> {
  claim every sentence in sentences {
    every fishery: Fishery {
      if sentence.scope.names(fishery) { result.has(fishery) }
    }
  }

  var named = Set<Fishery>()
  for sentence in sentences { named.extend(sentence.scope.fisheries()) }
  named.keys()
}

pub fn Sentence.covers_some_of(self, range: Hours) -> Bool {
  claim result
    == any fishery: Fishery, minute: Minute { range.has(minute) and @covers(fishery, minute) }

  @scope.fisheries().any(fishery => has_a_minute(intersect(@hours_for(fishery), [range])))
}
