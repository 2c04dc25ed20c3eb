// Finishes a name from the manager's list.
import unicode
import ./names { Names }
import ./words

// Any of `names` could replace what's been typed from the byte `start` on.
pub data Completion { start: Size, names: List<Text> } where names.size > 0

// A name may have several words, so this goes back as far as it can: "zone 6 is closed to hook a"
// is finished as "hook and line", and not with "all gear".
pub fn complete(typed: Str, list: Names) -> Completion? {
  for word in words.split(typed) {
    tail = unicode.lower(typed[word.start..])
    matches = list.listings
      .filter(listing => continues(listing.name.text, tail))
      .map(listing => listing.name.text)
    if not matches.is_empty() { return Completion { start: word.start, names: matches } }
  }

  none
}

fn continues(name: Str, tail: Str) -> Bool {
  full = unicode.lower(name)
  full.starts_with(tail) or full.trim_prefix("the ").starts_with(tail)
}
