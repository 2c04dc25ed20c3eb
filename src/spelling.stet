// A name as it's written, and the three ways in which two can be the same. Each is looser than the
// one before.
import unicode
import ./words { keys_of }

// `keys` are the words that a sentence finds it by.
pub type Name { pub readonly text: Text, pub readonly keys: List<Text> }

// "The" is optional before any name, so it's no part of the keys.
pub fn Name.new(text: Str) -> Name {
  var keys = keys_of(text)
  if keys.first() == "the" { _ = keys.remove(0) }
  Name { text, keys }
}

pub fn Name.is_exactly(self, text: Str) -> Bool { @text == text }

pub fn Name.is_but_for_capitals(self, text: Str) -> Bool {
  unicode.name_key(@text) == unicode.name_key(text)
}

// A sentence can't tell them apart, since it goes by their keys.
pub fn Name.reads_as(self, other: Name) -> Bool { @keys == other.keys }

test "each way of comparing names is looser than the one before" {
  (text, sameness) = each(
    ("John Day Pool", [true, true, true]),
    ("John Day POOL", [false, true, true]),
    ("The John Day Pool", [false, false, true]),
    ("Jon Day Pool", [false, false, false]),
  )
  name = Name("John Day Pool")
  expect [name.is_exactly(text), name.is_but_for_capitals(text), name.reads_as(Name(text))]
    == sameness
}
