// What the calendar, the remarks and the summary call places and gear, and in what order. Each is
// given here by the name that it's filed under.
import ./names { Kind, Names }

// The single places or kinds of gear on the list, and then any of `used` that it lacks.
pub fn in_order(list: Names, kind: Kind, used: [Text]) -> List<Text> {
  Set.of(list.singles(kind) + copy used).keys()
}

// Its present name, or its last one if it has left the list.
pub fn of(list: Names, kind: Kind, filed: Str) -> Text {
  list.filed_as(kind, filed)?.name.text
    else list.known.filed_as(kind, filed)?.latest_name().text
    else filed
}

// The same, with any former names after it.
pub fn heading(list: Names, kind: Kind, filed: Str) -> Text {
  former = list.filed_as(kind, filed)?.former else []
  label = of(list, kind, filed)
  if former.is_empty() { return label }
  "{label} ({former.map(each => "formerly {each.text}").join(", ")})"
}

// Names exactly these members in few words, by using the largest groups that fit.
pub fn abbreviated(list: Names, kind: Kind, members: [Text]) -> List<Text> {
  var left = Set.of(members), chosen = List<(Size, Text)>()
  candidates = list.listings.filter(listing => listing.kind == kind)
  for listing in candidates.sorted_by(each => -each.members.size) {
    if not listing.members.all(member => left.has(member)) { continue }
    for member in listing.members { _ = left.swap_remove(member) }
    position = members.find(listing.members[0]) else panic("it's one of the members")
    chosen.push((position, listing.name.text))
  }

  chosen.sorted().map(((_, name)) => name)
}
