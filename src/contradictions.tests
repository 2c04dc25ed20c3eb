import ./hours { hour }
import ./sentences { Effect, Scope }
import ./small_world { Sample, all_fisheries, model_covers, model_has, notice_of, telling_minutes }

fn upper_nets(from_hour: Int, until_hour: Int) -> Scope {
  span = Hours.of(from_hour * hour, until_hour * hour) else panic("those hours are empty")
  Scope { places: ["Upper"], gear: ["nets"], hours: span }
}

fn numbered(sentence: Size, effect: Effect, take scope: Scope) -> Sentence {
  Sentence { source: Source { notice: 1, sentence }, effect, scope }
}

test "a contradiction names both sentences, and the hours that they share" {
  [found] = find([numbered(1, :closes, upper_nets(10, 30)), numbered(2, :opens, upper_nets(0, 20))])
    else panic("there should be one")
  expect found.opening.sentence == 2 and found.closing.sentence == 1
  expect found.hours == upper_nets(10, 20).hours
}

test "an exception settles it" {
  closure = numbered(2, :closes, upper_nets(10, 12))
  opening = numbered(1, :opens, upper_nets(0, 20))
  expect find([Sentence { ..opening, exceptions: [closure.scope] }, closure]).is_empty()
}

test "sentences that agree, or only touch, don't contradict each other" {
  opening = numbered(1, :opens, upper_nets(0, 20))
  expect find([opening, opening, numbered(3, :closes, upper_nets(20, 30))]).is_empty()
}

test "a minute is disputed just when the model both opens and closes it" (samples: [Sample]) {
  notice = notice_of(samples.first_items(6), 1)
  found = find(notice)
  for fishery in all_fisheries() {
    for minute in telling_minutes() {
      said = notice.filter(each => model_covers(each, fishery, minute)).map(each => each.effect)
      expect found.any(each => each.fishery == fishery and model_has(each.hours, minute))
        == (said.has(:opens) and said.has(:closes))
    }
  }
}

test "the two sentences that are named are those that disagree" (samples: [Sample]) {
  notice = notice_of(samples.first_items(6), 1)
  found = find(notice)
  for fishery in all_fisheries() {
    for minute in telling_minutes() {
      said = notice.filter(each => model_covers(each, fishery, minute))
      pairs = said.filter(each => each.effect is :opens).flat_map(opening => {
        said.filter(each => each.effect is :closes).map(closing => (opening.source, closing.source))
      })

      shown = found.filter(each => each.fishery == fishery and model_has(each.hours, minute))
      expect shown.map(each => (each.opening, each.closing)) == pairs
    }
  }
}
