// Compares what drawn sentences are read to mean with a model of their words.
import ./drawn_hours { Occasion, all_ticks }
import ./drawn_sentences { Drawn, all_spots }
import ./example_office { example }
import ./drafts { Draft }
import ./small_world { model_covers }

fn check_against_model(drawn: Drawn, occasion: Occasion) {
  words = drawn.words(occasion)
  draft = Draft.read(words, 1, example, occasion.first_minute(occasion.now()))
  expect (draft.sentences.size == 1) == drawn.is_understood(occasion)

  sentence = draft.sentences.first() else return
  expect (sentence.effect is :opens) == drawn.is_opening
  for spot in all_spots() {
    fishery = spot.fishery()
    for tick in all_ticks() {
      is_covered = drawn.covers(spot, tick, occasion)
      for minute in occasion.both_ends(tick) {
        expect model_covers(sentence, fishery, minute) == is_covered
      }
    }
  }
}

test "a sentence covers just what its words name, or is refused" (
  drawn: Drawn,
  occasion: Occasion,
) {
  check_against_model(drawn, occasion)
  check_against_model(drawn.mended(occasion), occasion)
}
