// Reads the names of places and gear in a sentence.
import ./names { Kind, Listing, Names }
import ./words { Reader }

pub const before_places = ["in", "at"]
pub const before_gear = ["to", "for"]

pub fn name_comes_next(reader: Reader, list: Names) -> Bool {
  list.listings.any(listing => longest_name_at(reader, listing) > 0)
}

// Reads the longest name that comes next, if it's of this kind, and returns its members. A former
// name is refused, and is never read as the shorter names that its words might make.
pub fn accept_name(edit reader: Reader, list: Names, kind: Kind) -> List<Text>? {
  start = reader.position
  _ = reader.accept("the")
  matching = list.listings.filter(listing => longest_name_at(reader, listing) > 0)
  if matching.max_by(listing => longest_name_at(reader, listing)) is some(listing)
      and listing.kind == kind {
    count = longest_name_at(reader, listing)
    is_present = count == listing.name.keys.size and reader.is_at(listing.name.keys)
    reader.advance(count)
    if is_present { return listing.members }
    typed = reader.text_since(start).trim_suffix(".")
    fail reader.mistake_since(start, listing.news_of_renaming(typed))
  }

  reader.go_back_to(start)
  none
}

// How many words the longest of its names that comes next has, counting former ones, or else 0.
fn longest_name_at(reader: Reader, listing: Listing) -> Size {
  var longest = if reader.is_at(listing.name.keys) { listing.name.keys.size } else { 0 }
  for each in listing.former {
    if reader.is_at(each.keys) { longest = max(longest, each.keys.size) }
  }

  longest
}

// Reads names that are joined by commas or "and", and returns all of their members.
pub fn accept_names(edit reader: Reader, list: Names, kind: Kind) -> List<Text>? {
  var members = try accept_name(edit reader, list, kind)
  loop {
    end = reader.position
    may_go_on = reader.accept("and") or reader.peek()?.follows_comma == true
    if may_go_on and accept_name(edit reader, list, kind) is some(more) {
      for member in more { members.push_unique(member) }
    } else {
      reader.go_back_to(end)
      return members
    }
  }
}

pub fn read_names(edit reader: Reader, list: Names, kind: Kind) -> List<Text> {
  wanted = if kind is :place { "a place from your list" } else { "gear from your list" }
  accept_names(edit reader, list, kind) else fail reader.expected(wanted)
}
