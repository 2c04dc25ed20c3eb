// Splits a line into words, and reads through them.
import unicode

// `key` is the word without its case or a final period. `start` and `end` are bytes of the line.
pub data Word { key: Text, start: Size, end: Size, follows_comma: Bool }

// Something that's wrong with a line, and the bytes of it that are at fault.
pub data Mistake { message: Text, start: Size, end: Size }

pub fn split(line: Str) -> List<Word> {
  var words = List<Word>(), start = 0, follows_comma = false
  for (at, char) in unicode.char_indices("{line} ") {
    is_comma = char is ',' | ';'
    if not is_comma and not char.is_space() { continue }

    key = unicode.name_key(line[start..at].trim_suffix("."))
    if not key.is_empty() {
      words.push(Word { key, start, end: at, follows_comma })
      follows_comma = false
    }

    if is_comma { follows_comma = true }
    start = at + char.utf8_size()
  }

  words
}

pub fn keys_of(phrase: Str) -> List<Text> { split(phrase).map(word => word.key) }

// Lists things as in "a, b and c".
pub fn joined(items: [Text]) -> Text {
  if items.size <= 1 { return items.join("") }
  "{items[..items.size - 1].join(", ")} and {items[items.size - 1]}"
}

pub type Reader {
  line: Str,
  words: List<Word>,
  pub readonly position: Size = 0,
  // The first mistake that the reading went on past.
  pub readonly objection: Mistake? = none,
}

pub fn Reader.new(line: Str) -> Reader { Reader { line, words: split(line) } }

pub fn Reader.is_done(self) -> Bool { @position >= @words.size }

pub fn Reader.word_at(self, position: Size) -> read Word? { @words.get(position) }

pub fn Reader.peek(self, ahead: Size = 0) -> read Word? { @word_at(@position + ahead) }

pub fn Reader.advance(edit self, count: Size = 1) { @position += count }

pub fn Reader.go_back_to(edit self, position: Size) { @position = position }

// The byte at which the mark stands, between the word before this position and the next or the end.
pub fn Reader.find_mark(self, mark: u8, position: Size) -> Size? {
  require 0 < position <= @words.size

  start = @words[position - 1].end
  end = @words.get(position)?.start else @line.size
  start + try @line[start..end].bytes.find(mark)
}

// A phrase can't be broken by a comma, so "hook, line" is never taken for one name.
pub fn Reader.is_at(self, keys: [Text]) -> Bool {
  for offset, key in keys {
    word = @words.get(@position + offset) else return false
    if word.key != key or (offset > 0 and word.follows_comma) { return false }
  }

  true
}

// Reads the phrase if it comes next.
pub fn Reader.accept(edit self, phrase: Str) -> Bool {
  keys = keys_of(phrase)
  if not @is_at(keys) { return false }
  @advance(keys.size)
  true
}

pub fn Reader.accept_any(edit self, phrases: [Str]) -> Bool {
  for phrase in phrases {
    if @accept(phrase) { return true }
  }

  false
}

pub fn Reader.demand(edit self, phrase: Str) {
  if not @accept(phrase) { fail @expected("“{phrase}”") }
}

// A mistake at the next word.
pub fn Reader.expected(self, wanted: Str) -> Mistake {
  word = @peek()
    else return Mistake { message: "Go on with {wanted}.", start: @line.size, end: @line.size }

  found = @line[word.start..word.end]
  Mistake { message: "In place of “{found}”, write {wanted}.", start: word.start, end: word.end }
}

// Where the words that have been read since `position` start and end in the line.
pub fn Reader.bytes_since(self, position: Size) -> (Size, Size) {
  require position < @position

  (@words[position].start, @words[@position - 1].end)
}

pub fn Reader.text_since(self, position: Size) -> Str {
  (start, end) = @bytes_since(position)
  @line[start..end]
}

// A mistake in those words.
pub fn Reader.mistake_since(self, position: Size, message: Str) -> Mistake {
  (start, end) = @bytes_since(position)
  Mistake { message, start, end }
}

// Notes such a mistake, without stopping the reading.
pub fn Reader.object_since(edit self, position: Size, message: Str) {
  if @objection is none { @objection = @mistake_since(position, message) }
}

expect keys_of("  Zone\u{a0}6 is OPEN, at 6 a.m. .")
  == ["zone", "6", "is", "open", "at", "6", "a.m"]

test "a comma ends a word, and breaks a phrase" {
  var reader = Reader.new("hook,line sinker")
  expect not reader.accept("hook line") and reader.accept("Hook") and reader.accept("line sinker")
  expect reader.is_done()
}

test "each word's bytes are a part of the line" (line: Str) {
  for word in split(line) { expect keys_of(line[word.start..word.end]) == [word.key] }
}
