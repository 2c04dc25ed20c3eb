// Follows a place or a kind of gear through its names.
//
// Sentences are filed under the name that it had when a notice first spoke of it. So renaming only
// changes what's shown, and no issued sentence is ever rewritten or read another way.
import ./names { FormerName, Kind, name_keys }

// One place or kind of gear, and the first and last notices that speak of it.
pub data History { kind: Kind, filed_as: Text, first: Size, last: Size }

// The histories that a line of the list lays claim to. Its present name has to be spelled just as
// it was, since it takes "formerly" to respell one.
pub fn claimed_by(known: [History], kind: Kind, name: Str, former: [FormerName]) -> List<History> {
  var claimed = List<History>()
  if spelled(known, kind, name) is some(found) { claimed.push(found) }
  for each in former {
    found = spelled(known, kind, each.name) else spelled_like(known, kind, each.keys) else continue
    claimed.push_unique(found)
  }

  claimed
}

fn spelled(known: [History], kind: Kind, name: Str) -> History? {
  known.filter(each => each.kind == kind and each.filed_as == name).max_by(each => each.last)
}

fn spelled_like(known: [History], kind: Kind, keys: [Text]) -> History? {
  known
    .filter(each => each.kind == kind and name_keys(each.filed_as) == keys)
    .max_by(each => each.last)
}

// The one that the line carries on. There's none if notices spoke of it alongside another, for then
// they're two places, and an opening or closure of one must never pass for the other's.
pub fn carried_on(claimed: [History]) -> History? {
  claimed.first_where(one => claimed.all(other => other == one or other.last < one.first))
}
