// Follows a place or a kind of gear through its names.
//
// Sentences are filed under the name that it had when a notice first spoke of it. So renaming only
// changes what's shown, and no issued sentence is ever rewritten or read another way.
import ./names { FormerName, Kind, name_keys }

// What a notice called a place or gear, where that isn't the name that it's filed under.
pub data Alias { kind: Kind, filed_as: Text, name: Text }

// One place or kind of gear, and the first and last notices that speak of it. `names` is all that
// they've called it, ending with the latest.
pub data History { kind: Kind, filed_as: Text, names: List<Text>, first: Size, last: Size }

pub fn History.latest_name(self) -> Str { @names.last() else panic("a notice has named it") }

pub fn History.add(edit self, notice: Size, name: Str) {
  @last = notice
  if @names.last() == name { return }
  @names.retain(each => each != name)
  @names.push(name)
}

// The histories that a line of the list lays claim to. Its present name has to be spelled just as
// it was, since it takes "formerly" to respell one.
pub fn claimed_by(known: [History], kind: Kind, name: Str, former: [FormerName]) -> List<History> {
  var claimed = List<History>()
  if spelled(known, kind, name) is some(found) { claimed.push(found) }
  for each in former {
    found = spelled(known, kind, each.name) else spelled_like(known, kind, each.keys) else continue
    claimed.push_unique(found)
  }

  claimed
}

fn spelled(known: [History], kind: Kind, name: Str) -> History? {
  known.filter(each => each.kind == kind and each.names.has(name)).max_by(each => each.last)
}

fn spelled_like(known: [History], kind: Kind, keys: [Text]) -> History? {
  known
    .filter(each => each.kind == kind and each.names.any(name => name_keys(name) == keys))
    .max_by(each => each.last)
}

// The one that the line carries on. There's none if notices spoke of it alongside another, for then
// they're two places, and an opening or closure of one must never pass for the other's.
pub fn carried_on(claimed: [History]) -> History? {
  claimed.first_where(one => claimed.all(other => other == one or other.last < one.first))
}
