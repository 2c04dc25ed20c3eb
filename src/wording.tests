// Compares what drawn sentences are read to mean with a model of their words.
import ./drawn_hours { Occasion, Phrase, all_ticks }
import ./drawn_sentences { Drawn, Exception, all_spots }
import ./example_office { example }
import ./drafts { Draft }
import ./small_world { model_covers }

fn check_against_model(drawn: Drawn, occasion: Occasion) {
  words = drawn.words(occasion)
  draft = Draft.read(words, 1, example, occasion.first_minute(occasion.now()))
  expect (draft.sentences.size == 1) == drawn.is_understood(occasion)

  sentence = draft.sentences.first() else return
  expect (sentence.effect is :opens) == drawn.is_opening
  for spot in all_spots() {
    fishery = spot.fishery()
    for tick in all_ticks() {
      is_covered = drawn.covers(spot, tick, occasion)
      for minute in occasion.both_ends(tick) {
        expect model_covers(sentence, fishery, minute) == is_covered
      }
    }
  }
}

test "a sentence covers just what its words name, or is refused" (
  drawn: Drawn,
  occasion: Occasion,
) {
  check_against_model(drawn, occasion)
  check_against_model(drawn.mended(occasion), occasion)
}

// Drawn sentences seldom have nightly hours and an exception that falls within them.
test "any hours that are excepted from nightly ones take out just what their words name" (
  excepted: Phrase,
  occasion: Occasion,
) {
  nightly = Phrase {
    daily: (5, 1),
    week: none,
    dates: :between(:date(0), :further_notice),
    style: :with_year,
  }

  exception = Exception { names: none, hours: excepted }
  check_against_model(
    Drawn { is_opening: false, subject: :places(:dalles), hours: nightly, exceptions: [exception] },
    occasion,
  )
}
