// A notice that's being written: one sentence or note to a line.
import unicode
import ./contradictions { Charge, Contradiction, clash, is_consistent, shows }
import ./grammar { Understood }
import ./hours { Hours, Minute, includes }
import ./names { Names }
import ./sentences { Fishery, Scope, Sentence, Source, are_in_order }
import ./words { Mistake }

// A note is printed with the notice, and neither opens nor closes anything.
pub type Meaning = blank | note | sentence(Understood) | unread(Source, Mistake)

// `start` is the byte of the draft at which the line begins.
pub data Line { text: Text, start: Size, meaning: Meaning }

pub fn Line.source(self) -> Source? {
  match @meaning {
    :blank | :note => none
    :sentence(understood) => understood.sentence.source
    :unread(source, _) => source
  }
}

pub fn Line.sentence(self) -> Sentence? {
  if @meaning is :sentence(understood) { understood.sentence } else { none }
}

pub type Draft {
  pub readonly number: Size,
  // "Now", and dates with no year, were read as of this time.
  pub readonly read_at: Minute,
  pub readonly lines: List<Line>,
  pub readonly sentences: List<Sentence>,
  pub readonly contradictions: List<Contradiction>,
}
  claim @sentences == @lines.filter_map(line => line.sentence())
  claim are_numbered(@lines, @number)
  claim every line in @lines { line.looks_its_part() }
  claim every sentence in @sentences { sentence.source.notice == @number }
  claim are_in_order(@sentences)
  claim @contradictions.is_empty() == is_consistent(@sentences)
  claim every charge: Charge {
    shows(@contradictions, charge) == charge.is_true_in(@sentences, @sentences)
  }

// Sentences count up from 1, whether or not they were understood. Notes and blank lines don't
// count.
pub spec fn are_numbered(lines: [Line], notice: Size) -> Bool {
  every at, source in lines.filter_map(line => line.source()) {
    source.notice == notice and source.sentence == at + 1
  }
}

pub fn Draft.read(text: Str, number: Size, list: Names, now: Minute) -> Draft {
  claim result.number == number and result.read_at == now
  claim result.lines.map(line => line.text) == text.parts('\n')

  // Each sentence is the reading of its own line's words.
  claim every line in result.lines {
    if line.source() is some(source) { line.meaning == meaning_of(line.text, source, list, now) }
  }

  lines = read_lines(text, number, list, now)
  understood = lines.filter_map(line => line.sentence())
  proof numbering_orders_sentences(lines, number)
  found = contradictions.find(understood)
  Draft { number, read_at: now, lines, sentences: understood, contradictions: found }
}

fn read_lines(text: Str, notice: Size, list: Names, now: Minute) -> List<Line> {
  claim are_numbered(result, notice)
  claim every line in result { line.looks_its_part() }
  claim result.map(line => line.text) == text.parts('\n')
  claim every line in result {
    if line.source() is some(source) { line.meaning == meaning_of(line.text, source, list, now) }
  }

  var lines = List<Line>(), start = 0, sentence_count = 0
  for typed in text.split('\n') {
    invariant sentence_count == lines.filter_map(line => line.source()).size
    invariant lines.map(line => line.text) + _rest.remaining() == text.parts('\n')

    source = Source { notice, sentence: sentence_count + 1 }
    line = Line { text: typed, start, meaning: meaning_of(typed, source, list, now) }
    if line.source() is not none { sentence_count += 1 }
    lines.push(line)
    start += typed.size + 1
  }

  lines
}

fn meaning_of(line: Str, source: Source, list: Names, now: Minute) -> Meaning {
  claim match result {
    :blank => unicode.trim(line).is_empty()
    :note => unicode.trim(line).lower_ascii().starts_with("note:")
    :sentence(understood) => understood.sentence.source == source
    :unread(named, _) => named == source
  }

  content = unicode.trim(line)
  if content.is_empty() { return :blank }
  if content.lower_ascii().starts_with("note:") { return :note }
  understood = grammar.read_sentence(line, source, list, now) catch mistake {
    return :unread(source, mistake)
  }

  :sentence(understood)
}

// All that the exceptions of one of its sentences name.
pub fn Draft.excepted_by(self, source: Source) -> List<Scope> {
  some(:sentence(understood)) =
    @lines.first_where(line => line.source() == source)?.meaning else panic("it's in the draft")
  understood.excepted
}

// The hours in which one sentence opens the fishery and another closes it.
pub fn Draft.disputed_hours(self, fishery: Fishery) -> List<Hours> {
  claim every minute: Minute {
    includes(result, minute) == any one in @sentences {
      any other in @sentences { clash(one, other, fishery, minute) }
    }
  }

  prove every found in @contradictions {
    every minute: Minute {
      if found.hours.has(minute) {
        shows(@contradictions, Charge { ..found.first_charge(), minute })
      }
    }
  }

  prove every one in @sentences {
    every other in @sentences {
      every minute: Minute {
        if clash(one, other, fishery, minute) {
          shows(@contradictions, Charge {
            opening: one.source,
            closing: other.source,
            fishery,
            minute,
          })
        }
      }
    }
  }

  @contradictions.filter(found => found.fishery == fishery).map(found => found.hours)
}

// The number that a reader finds at the start of a printed line, before a period.
pub spec fn number_beside(printed: Str) -> Int? { parsed_int(printed.cut('.').0) }

// Whoever looks for this line's number among the printed lines finds its words, and no others.
pub spec fn Line.is_found_in(self, printed: [Text], number: Size) -> Bool {
  (any each in printed { number_beside(each) == number }) and every each in printed {
    if number_beside(each) == number { each == "{number}. {unicode.trim(@text)}" }
  }
}

// The draft as it's published, with each sentence's number before it.
pub fn Draft.numbered_lines(self) -> List<Text> {
  claim every line in @lines {
    if line.source() is some(source) { line.is_found_in(result, source.sentence) }
  }

  proof no_two_lines_share_a_number(@lines, @number)
  @lines.filter(line => line.meaning is not :blank).map(line => line.printed())
}

fn Line.printed(self) -> Text {
  proved require @meaning is not :blank and @looks_its_part()
  claim number_beside(result) == @source()?.sentence
  claim if @source() is some(source) { result == "{source.sentence}. {unicode.trim(@text)}" }

  content = unicode.trim(@text)
  if @source() is some(source) { "{source.sentence}. {content}" } else { copy content }
}

// No sentence is passed over as a blank or a note, and no note can be taken for a numbered line.
spec fn Line.looks_its_part(self) -> Bool {
  match @meaning {
    :blank => unicode.trim(@text).is_empty()
    :note => unicode.trim(@text).lower_ascii().starts_with("note:")
    :sentence(_) | :unread(..) => true
  }
}

proof fn numbering_orders_sentences(lines: [Line], notice: Size) {
  require are_numbered(lines, notice)
  claim are_in_order(lines.filter_map(line => line.sentence()))
  claim every sentence in lines.filter_map(line => line.sentence()) {
    sentence.source.notice == notice
      and sentence.source.sentence <= lines.filter_map(line => line.source()).size
  }

  if lines.size > 0 { numbering_orders_sentences(lines[..lines.size - 1], notice) }
}

proof fn no_two_lines_share_a_number(lines: [Line], notice: Size) {
  require are_numbered(lines, notice)
  claim every line in lines {
    if line.source() is some(source) {
      source.sentence <= lines.filter_map(each => each.source()).size
    }
  }

  claim every at, line in lines {
    every other_at, other in lines {
      if line.source() is some(one) and other.source() is some(two) and at != other_at {
        one.sentence != two.sentence
      }
    }
  }

  if lines.size > 0 { no_two_lines_share_a_number(lines[..lines.size - 1], notice) }
}
