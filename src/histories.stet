// Follows a place or a kind of gear through its names.
//
// Sentences are filed under the name that it had when a notice first spoke of it. So renaming only
// changes what's shown, and no issued sentence is ever rewritten or read another way.
import ./ledgers { Ledger }
import ./names { Kind }
import ./sentences { Scope, Sentence }
import ./spelling { Name }

// What a notice called a place or gear, where that isn't the name that it's filed under.
pub data Alias { kind: Kind, filed_as: Text, name: Text }

// One place or kind of gear, and the first and last notices that speak of it. `names` is all that
// they've called it, ending with the latest.
pub data History { kind: Kind, filed_as: Text, names: List<Name>, first: Size, last: Size }

pub fn History.latest_name(self) -> read Name { @names.last() else panic("a notice has named it") }

pub fn History.is_last_called(self, name: Name) -> Bool { @latest_name().reads_as(name) }

pub fn History.has_exactly(self, text: Str) -> Bool { @names.any(name => name.is_exactly(text)) }

pub fn History.was_renamed_to(self, name: Name) -> Bool {
  @is_last_called(name) and @names.any(each => not each.reads_as(name))
}

// Changing a name's capitals without "formerly" begins another history.
pub fn History.goes_on_as(self, next: History) -> Bool {
  @last < next.first and @latest_name().is_but_for_capitals(next.filed_as)
}

// Each of the others ended before this one began, and only by a change of its name's capitals.
pub spec fn History.follows_the_rest(self, claimed: [History]) -> Bool {
  every other in claimed {
    other == self or (other.last < @first and any next in claimed { other.goes_on_as(next) })
  }
}

// Each place and kind of gear that a notice has spoken of. `positions` finds them by a name's keys.
pub type Histories { all: List<History> = [], positions: Map<List<Text>, List<Size>> = Map() }

pub fn Histories.empty() -> Histories { Histories {} }

pub fn Histories.of(ledger: Ledger) -> Histories {
  var notes = Notes {}
  notes.add_subjects(ledger)
  notes.add_exceptions(ledger)

  var known = Histories { all: notes.by_filing.values() }
  for position, history in known.all {
    for name in history.names {
      known.positions.get_or_insert(name.keys, []).push_unique(position)
    }
  }

  known
}

pub fn Histories.filed_as(self, kind: Kind, filed: Str) -> read History? {
  @all.first_where(each => each.kind == kind and each.filed_as == filed)
}

// Those, of either kind, that have had a name which reads as this one.
pub fn Histories.called(self, name: Name) -> List<read History> {
  var found = List<read History>()
  for position in @positions.get(name.keys) else return found { found.push(@all[position]) }
  found
}

// The histories so far, while the notices are being gone through.
type Notes { by_filing: Map<(Kind, Text), History> = Map() }

fn Notes.add_subjects(edit self, ledger: Ledger) {
  for sentence in ledger.sentences {
    notice = sentence.source.notice
    for kind in Kind.all {
      for filed in members(sentence.scope, kind) {
        @add(kind, filed, ledger.notices[notice - 1].name_for(kind, filed), notice)
      }
    }
  }
}

// Notes what a notice called the one that's filed as this. A name never leads to two histories, so
// if another has just this name, this one takes over all of that one's names.
fn Notes.add(edit self, kind: Kind, filed: Str, name: Str, notice: Size) {
  if edit @by_filing.get((kind, filed)) is some(history)
      and history.latest_name().is_exactly(name) {
    history.last = notice
    return
  }

  var renamed = History { kind, filed_as: filed, names: [], first: notice, last: notice }
  replaced = @by_filing.filter_map((_, each) => {
    if each.kind == kind and (each.filed_as == filed or each.has_exactly(name)) {
      each
    } else {
      none
    }
  })

  for earlier in replaced {
    renamed.names.extend(earlier.names.filter(each => not each.is_exactly(name)))
    if earlier.filed_as == filed { renamed.first = earlier.first }
    _ = @by_filing.swap_remove((kind, earlier.filed_as))
  }

  renamed.names.push(Name(name))
  @by_filing[(kind, filed)] = renamed
}

// A notice also uses the names that it only excepts.
fn Notes.add_exceptions(edit self, ledger: Ledger) {
  for sentence in ledger.sentences {
    notice = sentence.source.notice
    for kind in Kind.all {
      for filed in only_excepted(sentence, kind) {
        @add_excepted(kind, filed, ledger.notices[notice - 1].name_for(kind, filed), notice)
      }
    }
  }
}

// This is `add`, with an allowance for old records. Earlier versions didn't count an excepted name,
// and may have filed it as something else since. So such names are noted after all the others, and
// never take a name from another history, or the place of a later one.
fn Notes.add_excepted(edit self, kind: Kind, filed: Str, name: Str, notice: Size) {
  if @by_filing.any((_, each) => each.kind == kind and each.has_exactly(name)) { return }
  if edit @by_filing.get((kind, filed)) is some(history) and notice < history.last {
    history.names.insert(0, Name(name))
  } else {
    @add(kind, filed, name, notice)
  }
}

fn members(scope: Scope, kind: Kind) -> [Text] {
  if kind is :place { scope.places } else { scope.gear }
}

fn only_excepted(sentence: Sentence, kind: Kind) -> List<Text> {
  own = members(sentence.scope, kind)
  sentence.exceptions.flat_map(each => members(each, kind).filter(filed => not own.has(filed)))
}
