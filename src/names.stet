// The manager's own list of places and gear, and of the groups that she puts them in.
// name_rules.stet says who may use a name.
import unicode
import ./histories { Alias, Histories, History }
import ./name_rules
import ./spelling { Name }
import ./words { keys_of }

pub const example_list: Str = embed "example_list.txt"

pub table Kind | heading: Str | everything: Str {
  place        | "Places:"    | "all places"
  gear         | "Gear:"      | "all gear"
}

// `members` are the names that sentences are filed under, which outlast any renaming. A single
// place or kind of gear has just one.
pub data Listing {
  name: Name,
  kind: Kind,
  members: List<Text>,
  is_group: Bool,
  former: List<Name> = [],
  // What the notices have spoken of under any of its names, by the names that those are filed as.
  claimed: List<Text> = [],
}

pub fn Listing.claims(self, history: History) -> Bool {
  @kind == history.kind and @claimed.has(history.filed_as)
}

fn Listing.is_filed_as(self, kind: Kind, filed: Str) -> Bool {
  @kind == kind and not @is_group and @members.has(filed)
}

pub fn Listing.was_called(self, name: Name) -> Bool { @former.any(each => each.reads_as(name)) }

fn Listing.answers_to(self, text: Str) -> Bool {
  // This is the usual case, and it saves working out the keys.
  if @name.is_exactly(text) { return true }
  name = Name(text)
  @name.reads_as(name) or @was_called(name)
}

pub fn Listing.news_of_renaming(self, old_name: Str) -> Text {
  "“{old_name}” is now called “{@name.text}”."
}

// `line` counts from 0.
pub data ListMistake { line: Size, message: Text }

// A line that has a mistake is left out of `listings`.
pub type Names {
  pub readonly listings: List<Listing> = [],
  pub readonly mistakes: List<ListMistake> = [],
  pub readonly known: Histories,
}

// A name that began with one of these could be taken for the next part of a sentence.
const reserved_words = [
  "and", "daily", "each", "except", "from", "in", "is", "are", "nightly", "note:", "on", "until",
]

pub data BadLine { message: Text }

// `known` is what the office's notices have spoken of.
pub fn Names.parse(list: Str, take known: Histories = Histories.empty()) -> Names {
  var names = Names { known }, section: Kind? = none
  for line, text in list.split('\n').list() {
    content = unicode.trim(text)
    if content.is_empty() or content.starts_with("#") { continue }
    if Kind.all.first_where(kind => keys_of(kind.heading) == keys_of(content)) is some(kind) {
      section = kind
      continue
    }

    listing = names.read_listing(content, section) catch bad {
      names.mistakes.push(ListMistake { line, message: bad.message })
      continue
    }

    names.listings.push(listing)
  }

  for kind in Kind.all {
    members = names.singles(kind)
    if members.is_empty() { continue }
    names.listings.push(Listing { name: Name(kind.everything), kind, members, is_group: true })
  }

  names
}

const one_to_a_line = "Give each name its own line."
const only_for_singles = "“Formerly” isn't for a group. Just change the group's name."

fn Names.read_listing(self, line: Str, section: Kind?) -> Listing {
  kind = section else fail BadLine { message: "Put this below “Places:” or “Gear:”." }
  (before, group) = line.cut('=')
  if Name(before).keys.is_empty() { fail BadLine { message: "This line needs a name." } }

  parts = before.split(',').list()
  var former = List<Name>()
  for part in parts[1..] {
    old_name = after_formerly(part) else fail BadLine { message: one_to_a_line }
    if group is not none { fail BadLine { message: only_for_singles } }
    former.push(@read_name(old_name, "Put the old name after “formerly”."))
  }

  name = @read_name(unicode.trim(parts[0]), "This line needs a name.")
  listing = if group is some(listed) {
    Listing { name, kind, members: @read_members(listed, kind), is_group: true }
  } else {
    name_rules.identify(kind, name, former, self)
  }

  name_rules.refuse_names_of_others(listing, self)
  listing
}

fn after_formerly(part: Str) -> Str? {
  first = try words.split(part).first()
  if first.key == "formerly" { unicode.trim(part[first.end..]) } else { none }
}

fn Names.read_name(self, text: Str, if_missing: Str) -> Name {
  name = Name(text)
  first = name.keys.first() else fail BadLine { message: if_missing }
  if text.has(';') { fail BadLine { message: one_to_a_line } }
  if reserved_words.has(first) {
    fail BadLine { message: "A name can't begin with “{first}”." }
  }

  name_rules.refuse_repeated_name(name, self)
  name
}

fn Names.read_members(self, parts: Str, kind: Kind) -> List<Text> {
  var members = List<Text>()
  for part in parts.split(',') {
    name = Name(part)
    listing = @listings.first_where(each => each.name.reads_as(name) and each.kind == kind)
      else fail BadLine { message: @why_not_a_member(part.trim(), kind) }
    for member in listing.members { members.push_unique(member) }
  }

  members
}

fn Names.why_not_a_member(self, text: Str, kind: Kind) -> Text {
  name = Name(text)
  if @listings.first_where(each => each.kind == kind and each.was_called(name)) is some(listing) {
    return listing.news_of_renaming(text)
  }

  if after_formerly(text) is not none { return only_for_singles }
  "“{text}” isn't listed above, under “{kind.heading}”"
}

pub spec fn Names.has_single(self, kind: Kind, name: Str) -> Bool {
  any listing in @listings {
    listing.members.has(name) and listing.kind == kind and not listing.is_group
  }
}

// What the single places or kinds of gear are filed as, in the list's order.
pub fn Names.singles(self, kind: Kind) -> List<Text> {
  claim every name: Text { result.has(name) == @has_single(kind, name) }

  @listings
    .filter(listing => listing.kind == kind and not listing.is_group)
    .flat_map(listing => listing.members)
}

// The single place or kind of gear that's filed as this, if it's on the list.
pub fn Names.filed_as(self, kind: Kind, filed: Str) -> read Listing? {
  @listings.first_where(listing => listing.is_filed_as(kind, filed))
}

pub fn Names.renames_any(self) -> Bool { @listings.any(listing => not listing.former.is_empty()) }

// What's filed as this has a line, and `name` is its present name or a former one.
pub fn Names.shows(self, kind: Kind, filed: Str, name: Str) -> Bool {
  claim if result { @has_single(kind, filed) }

  @listings.any(listing => listing.is_filed_as(kind, filed) and listing.answers_to(name))
}

// The name is on a line that has "formerly".
pub fn Names.is_part_of_renaming(self, kind: Kind, name: Str) -> Bool {
  @listings.any(
    listing => listing.kind == kind and not listing.former.is_empty() and listing.answers_to(name)
  )
}

pub fn Names.aliases(self) -> List<Alias> {
  @listings
    .filter(listing => not listing.is_group and not listing.name.is_exactly(listing.members[0]))
    .map(listing => Alias {
      kind: listing.kind,
      filed_as: listing.members[0],
      name: listing.name.text,
    })
}
