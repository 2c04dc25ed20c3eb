// Who may use a name. A line of the list is judged by the lines above it, which are all that `list`
// has so far, and by what the notices have called things.
import ./histories { Histories, History }
import ./names { BadLine, Kind, Listing, Names }
import ./spelling { Name }
import ./words

// No two lines have names, present or former, that a sentence couldn't tell apart.
pub fn refuse_repeated_name(name: Name, list: Names) {
  is_built_in = Kind.all.any(kind => Name(kind.everything).reads_as(name))
  if is_built_in or list.listings.any(above => above.name.reads_as(name)) {
    fail BadLine { message: "“{name.text}” is already a name." }
  }

  if list.listings.first_where(above => above.was_called(name)) is some(above) {
    fail BadLine { message: "“{name.text}” is already a former name of “{above.name.text}”." }
  }
}

// Works out which place or gear a line with these names is. It's a new one if it claims no history.
pub fn identify(kind: Kind, name: Name, former: [Name], list: Names) -> Listing {
  var claimed = List<History>()
  for each in [name] + copy former {
    found = history_meant_by(each, kind, list.known, has_formerly: not former.is_empty())
    if found is some(history) { claimed.push_unique(history) }
  }

  refuse_second_line(claimed, list)
  filed = if claimed.is_empty() { name.text } else { the_one_place(claimed).filed_as }
  Listing {
    name,
    kind,
    members: [filed],
    is_group: false,
    former,
    claimed: claimed.map(history => history.filed_as),
  }
}

// A name that stands alone has to be spelled just as it was, since it takes "formerly" to respell
// one. The latest name of one that's been renamed needn't, or respelling it would part the place
// from its old names.
fn history_meant_by(name: Name, kind: Kind, known: Histories, has_formerly: Bool) -> History? {
  alike = known.called(name).filter(each => each.kind == kind)
  if alike.first_where(each => each.has_exactly(name.text)) is some(found) { return found }
  try alike.filter(each => has_formerly or each.was_renamed_to(name)).max_by(each => each.last)
}

// No place has two lines.
fn refuse_second_line(claimed: [History], list: Names) {
  above =
    list.listings.first_where(listing => claimed.any(each => listing.claims(each))) else return
  fail BadLine {
    message: "By your notices, this is the same {above.kind.name} as “{above.name.text}”. Give it one line, with “formerly”.",
  }
}

pub const kept_apart = "“Formerly” can't join what your notices have kept apart."

// No line takes in two places, since an opening or closure of one must never pass for the other's.
fn the_one_place(claimed: [History]) -> History {
  carried_on(claimed) else {
    listed = words.joined(claimed.map(each => "“{each.latest_name().text}”"))
    fail BadLine { message: "{kept_apart} Give {listed} each their own line." }
  }
}

// The history that all of these lead up to. There's none if they're of separate places.
fn carried_on(claimed: [History]) -> History? {
  claim if result is some(found) { claimed.has(found) and found.follows_the_rest(claimed) }
  claim if result is none {
    not any each in claimed { each.follows_the_rest(claimed) }
  }

  claimed.first_where(one => claimed.all(other => {
    other == one or (other.last < one.first and claimed.any(next => other.goes_on_as(next)))
  }))
}

// Two rules limit a name that notices have used for something else, which is its owner.
pub fn refuse_names_of_others(listing: Listing, list: Names) {
  for (name, owner) in names_of_others(listing, list.known) {
    refuse_old_name(name, owner)
    for above in list.listings { refuse_if_owner_is(above, name, owner) }
  }

  // If the owner's line is the lower of the two, it's the one that has the mistake.
  if listing.claimed.is_empty() { return }
  for above in list.listings {
    for (name, owner) in names_of_others(above, list.known) {
      refuse_if_owner_is(listing, name, owner)
    }
  }
}

// The owner keeps its old names for good.
fn refuse_old_name(name: Name, owner: History) {
  if owner.is_last_called(name) { return }
  fail BadLine {
    message: "“{name.text}” is an old name of “{owner.latest_name().text}” in your notices, so it can't name anything else.",
  }
}

// It keeps its latest name for as long as it has a line.
fn refuse_if_owner_is(line: Listing, name: Name, owner: History) {
  if not line.claims(owner) { return }
  fail BadLine {
    message: "“{name.text}” is “{line.name.text}” in your notices, so it can't name anything else.",
  }
}

// The line's names that notices have used for something else, each with its owner.
fn names_of_others(listing: Listing, known: Histories) -> List<(Name, History)> {
  var found = List<(Name, History)>()
  for name in [listing.name]
      + listing.former.filter(each => not is_giving_up(listing, each, known)) {
    for owner in known.called(name) {
      if not listing.claims(owner) { found.push((name, owner)) }
    }
  }

  found
}

// An allowance for old records, in which a place may have been exported under another's old name.
// The way out is to rename it, so a former name that notices have used for this line isn't refused.
fn is_giving_up(listing: Listing, former: Name, known: Histories) -> Bool {
  known.called(former).any(history => listing.claims(history))
}
