import ./hours { hour }
import ./sentences { Effect, Scope }
import ./small_world {
  Sample, all_fisheries, all_time, model_has, model_opener, notice_of, telling_minutes,
}

const upper_nets = Fishery { place: "Upper", gear: "nets" }

fn span(from_hour: Int, until_hour: Int) -> Hours {
  Hours.of(from_hour * hour, until_hour * hour) else panic("those hours are empty")
}

fn ruling(notice: Size, effect: Effect, take places: List<Text>, when: Hours) -> Sentence {
  Sentence {
    source: Source { notice, sentence: 1 },
    effect,
    scope: Scope { places, gear: ["nets"], hours: when },
  }
}

fn listed(sentences: [Sentence], fishery: Fishery) -> List<(Hours, Size)> {
  open_periods(sentences, fishery, all_time()).map(period => (period.hours, period.source.notice))
}

test "a closure cuts a hole in an earlier opening, at its own place alone" {
  issued = [
    ruling(1, :opens, ["Upper", "Lower"], span(6, 66)),
    ruling(2, :closes, ["Upper"], span(24, 48)),
  ]
  expect listed(issued, upper_nets) == [(span(6, 24), 1), (span(48, 66), 1)]
  expect listed(issued, Fishery { place: "Lower", gear: "nets" }) == [(span(6, 66), 1)]
  expect listed(issued, Fishery { place: "Upper", gear: "hooks" }).is_empty()
}

test "a later opening overrides a closure, and takes the credit for the hours it shares" {
  issued = [
    ruling(1, :opens, ["Upper"], span(0, 10)),
    ruling(2, :closes, ["Upper"], span(10, 48)),
    ruling(3, :opens, ["Upper"], span(8, 12)),
  ]
  expect listed(issued, upper_nets) == [(span(0, 8), 1), (span(8, 12), 3)]
}

test "each open minute is in just one period, which cites the model's sentence" (
  samples: [Sample],
) {
  issued = notice_of(samples, 1)
  for fishery in all_fisheries() {
    periods = open_periods(issued, fishery, all_time())
    for minute in telling_minutes() {
      found = periods.filter(period => model_has(period.hours, minute))
      expect found.size <= 1 and found.first()?.source == model_opener(issued, fishery, minute)
    }
  }
}
