// Follows a place or a kind of gear through its names.
//
// Sentences are filed under the name that it had when a notice first spoke of it. So renaming only
// changes what's shown, and no issued sentence is ever rewritten or read another way.
import ./names { Kind }
import ./spelling { Name }

// What a notice called a place or gear, where that isn't the name that it's filed under.
pub data Alias { kind: Kind, filed_as: Text, name: Text }

// One place or kind of gear, and the first and last notices that speak of it. `names` is all that
// they've called it, ending with the latest.
pub data History { kind: Kind, filed_as: Text, names: List<Name>, first: Size, last: Size }

pub fn History.latest_name(self) -> read Name { @names.last() else panic("a notice has named it") }

pub fn History.is_last_called(self, name: Name) -> Bool { @latest_name().reads_as(name) }

fn History.has_exactly(self, text: Str) -> Bool { @names.any(name => name.is_exactly(text)) }

fn History.was_renamed_to(self, name: Name) -> Bool {
  @is_last_called(name) and @names.any(each => not each.reads_as(name))
}

// Notes what a notice called the one that's filed as this. If the name had a history of its own,
// which had ended, this one takes over its names. So a name never leads to two, and places that an
// earlier version joined in a notice stay joined.
pub fn note(
  edit known: Map<(Kind, Text), History>,
  kind: Kind,
  filed: Str,
  name: Str,
  notice: Size,
) {
  if edit known.get((kind, filed)) is some(history) and history.latest_name().is_exactly(name) {
    history.last = notice
    return
  }

  var joined = History { kind, filed_as: filed, names: [], first: notice, last: notice }
  for earlier in known.values() {
    if earlier.kind != kind or (earlier.filed_as != filed and not earlier.has_exactly(name)) {
      continue
    }

    joined.names.extend(earlier.names.filter(each => not each.is_exactly(name)))
    if earlier.filed_as == filed { joined.first = earlier.first }
    _ = known.swap_remove((kind, earlier.filed_as))
  }

  joined.names.push(Name(name))
  known[(kind, filed)] = joined
}

// Notes a name that a notice has used only in an exception. Earlier versions took no notice of
// those, and may have filed the name as something else since. So these come after all the others,
// and never take a name from another history.
pub fn note_excepted(
  edit known: Map<(Kind, Text), History>,
  kind: Kind,
  filed: Str,
  name: Str,
  notice: Size,
) {
  if known.any((_, each) => each.kind == kind and each.has_exactly(name)) { return }
  if edit known.get((kind, filed)) is some(history) and notice < history.last {
    history.names.insert(0, Name(name))
  } else {
    note(edit known, kind, filed, name, notice)
  }
}

// The histories that have each name, by its keys.
pub type ByName = Map<List<Text>, List<History>>

pub fn by_name(known: [History]) -> ByName {
  var found = Map<List<Text>, List<History>>()
  for history in known {
    for name in history.names { found.get_or_insert(name.keys, []).push_unique(history) }
  }

  found
}

// The histories that a line of the list lays claim to. A name that stands alone has to be spelled
// just as it was, since it takes "formerly" to respell one. The latest name of one that's been
// renamed needn't, or respelling it would part the place from its old names.
pub fn claimed_by(known: ByName, kind: Kind, name: Name, former: [Name]) -> List<History> {
  var claimed = List<History>()
  for spelled in [name] + copy former {
    alike = (known.get(spelled.keys) else continue).filter(each => each.kind == kind)
    found = alike.first_where(each => each.has_exactly(spelled.text))
      else alike
        .filter(each => not former.is_empty() or each.was_renamed_to(spelled))
        .max_by(each => each.last)
      else continue
    claimed.push_unique(found)
  }

  claimed
}

// The one that the line carries on. There's none if notices used its names for separate places,
// since an opening or closure of one must never pass for the other's.
pub fn carried_on(claimed: [History]) -> History? {
  claim if result is some(found) { claimed.has(found) and found.follows_the_rest(claimed) }
  claim if result is none {
    not any each in claimed { each.follows_the_rest(claimed) }
  }

  claimed.first_where(one => claimed.all(other => {
    other == one or (other.last < one.first and claimed.any(next => other.goes_on_as(next)))
  }))
}

// Each of the others ended before this one began, and only by a change of its name's capitals.
spec fn History.follows_the_rest(self, claimed: [History]) -> Bool {
  every other in claimed {
    other == self or (other.last < @first and any next in claimed { other.goes_on_as(next) })
  }
}

// Changing a name's capitals without "formerly" begins another history.
fn History.goes_on_as(self, next: History) -> Bool {
  @last < next.first and @latest_name().is_but_for_capitals(next.filed_as)
}
