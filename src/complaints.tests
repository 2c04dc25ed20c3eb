// What the program says against some words, as "[the words at fault] The message", or else "none".
import ./example_office { example }
import ./grammar { read_sentence }
import ./hours { Minute }
import ./moments { test_now }
import ./sentences { Source }
import ./words { Mistake }

// For a part of a sentence, which `read` reads.
pub fn complaint_from<T>(read: fn(Str) -> T fails Mistake, text: Str) -> Text {
  _ = read(text) catch mistake {
    return "[{text[mistake.start..mistake.end]}] {mistake.message}"
  }

  "none"
}

pub fn complaint(line: Str, now: Minute = test_now()) -> Text {
  complaint_from(text => read_sentence(text, Source { notice: 1, sentence: 1 }, example, now), line)
}
