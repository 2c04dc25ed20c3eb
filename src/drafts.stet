// A notice that's being written: one sentence or note to a line.
import unicode
import ./contradictions { Charge, Contradiction, is_consistent, shows }
import ./grammar
import ./hours { Minute }
import ./names { Names }
import ./sentences { Sentence, Source }
import ./words { Mistake }

// A note is printed with the notice, and neither opens nor closes anything.
pub type Meaning = blank | note | sentence(Sentence) | unread(Source, Mistake)

// `start` is the byte of the draft at which the line begins.
pub data Line { text: Text, start: Size, meaning: Meaning }

pub fn Line.source(self) -> Source? {
  match @meaning {
    :blank | :note => none
    :sentence(sentence) => sentence.source
    :unread(source, _) => source
  }
}

pub fn Line.sentence(self) -> Sentence? {
  if @meaning is :sentence(sentence) { sentence } else { none }
}

pub type Draft {
  pub readonly number: Size,
  // "Now", and dates with no year, were read as of this time.
  pub readonly read_at: Minute,
  pub readonly lines: List<Line>,
  pub readonly sentences: List<Sentence>,
  pub readonly contradictions: List<Contradiction>,
}
  claim @sentences == @lines.filter_map(line => line.sentence())
  claim @contradictions.is_empty() == is_consistent(@sentences)
  claim every charge: Charge {
    shows(@contradictions, charge) == charge.is_true_in(@sentences, @sentences)
  }

pub fn Draft.read(text: Str, number: Size, list: Names, now: Minute) -> Draft {
  lines = read_lines(text, number, list, now)
  understood = lines.filter_map(line => line.sentence())
  found = contradictions.find(understood)
  Draft { number, read_at: now, lines, sentences: understood, contradictions: found }
}

fn read_lines(text: Str, notice: Size, list: Names, now: Minute) -> List<Line> {
  var lines = List<Line>(), start = 0, sentence_count = 0
  for typed in text.split('\n') {
    source = Source { notice, sentence: sentence_count + 1 }
    line = Line { text: typed, start, meaning: meaning_of(typed, source, list, now) }
    if line.source() is not none { sentence_count += 1 }
    lines.push(line)
    start += typed.size + 1
  }

  lines
}

fn meaning_of(line: Str, source: Source, list: Names, now: Minute) -> Meaning {
  content = unicode.trim(line)
  if content.is_empty() { return :blank }
  if content.lower_ascii().starts_with("note:") { return :note }
  sentence = grammar.read_sentence(line, source, list, now) catch mistake {
    return :unread(source, mistake)
  }

  :sentence(sentence)
}

// The draft as it's published, with each sentence's number before it.
pub fn Draft.numbered_lines(self) -> List<Text> {
  @lines.filter(line => line.meaning is not :blank).map(line => {
    content = unicode.trim(line.text)
    if line.source() is some(source) { "{source.sentence}. {content}" } else { copy content }
  })
}
