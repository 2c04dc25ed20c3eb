// Sentences for generated tests. With two places, two kinds of gear and four days, they often meet.
import ./hours { Hours, Minute, Window, hour }
import ./moments { every_day }
import ./sentences { Effect, Fishery, Scope, Sentence, Source }

// The small world's clock moves in steps of four hours.
const step = 4 * hour
const step_count = 24

pub type Step = Int where 0 <= it < step_count
pub type StepOfDay = Int where 0 <= it < 6
pub type Choice = first | second | both

pub data SampleScope {
  places: Choice,
  gear: Choice,
  from: Step,
  to: Step,
  daily: (StepOfDay, StepOfDay)?,
}

pub data Sample { effect: Effect, scope: SampleScope, exception: SampleScope? }

fn Choice.among(self, first: Str, second: Str) -> List<Text> {
  match self {
    :first => [first]
    :second => [second]
    :both => [first, second]
  }
}

fn SampleScope.scope(self) -> Scope? {
  (opens, closes) = @daily else (0, 0)
  daily = Window { opens: opens * step, closes: closes * step }
  Scope {
    places: @places.among("Upper", "Lower"),
    gear: @gear.among("nets", "hooks"),
    hours: try Hours.of(min(@from, @to) * step, (max(@from, @to) + 1) * step, every_day(daily)),
  }
}

pub fn notice_of(samples: [Sample], notice: Size) -> List<Sentence> {
  var made = List<Sentence>()
  for sample in samples {
    scope = sample.scope.scope() else continue
    var exceptions = List<Scope>()
    if sample.exception is some(drawn) and drawn.scope() is some(found) { exceptions.push(found) }
    source = Source { notice, sentence: made.size + 1 }
    made.push(Sentence { source, effect: sample.effect, scope, exceptions })
  }

  made
}

pub fn all_fisheries() -> List<Fishery> {
  Scope { places: ["Upper", "Lower"], gear: ["nets", "hooks"], hours: all_time() }.fisheries()
}

pub fn all_time() -> Hours { Hours.of(0, step_count * step) else panic("there's no time") }

// The first and last minute of every step.
pub fn telling_minutes() -> List<Minute> {
  var minutes = List<Minute>()
  for at in 0..step_count {
    minutes.extend([Minute(at * step), Minute(at * step + step - 1)])
  }

  minutes
}

// What follows is a slow model of the spec, which asks about one minute at a time.
pub fn model_has(span: Hours, minute: Minute) -> Bool {
  if not (span.from <= minute < span.until) { return false }
  :only(slots) = span.pattern else return true

  // Minute 2880 is the start of the first Monday.
  slots.value.any(slot => {
    (minute - 2880 - slot.opens).floor_mod(10080) < (slot.closes - slot.opens).floor_mod(10080)
  })
}

pub fn model_covers(sentence: Sentence, fishery: Fishery, minute: Minute) -> Bool {
  model_names(sentence.scope, fishery, minute)
    and sentence.exceptions.all(exception => not model_names(exception, fishery, minute))
}

fn model_names(scope: Scope, fishery: Fishery, minute: Minute) -> Bool {
  scope.places.has(fishery.place)
    and scope.gear.has(fishery.gear)
    and model_has(scope.hours, minute)
}

pub fn model_opener(issued: [Sentence], fishery: Fishery, minute: Minute) -> Source? {
  last = try issued.last_where(sentence => model_covers(sentence, fishery, minute))
  if last.effect is :opens { last.source } else { none }
}

// Each unbroken stretch in which the fishery is open, found by looking every `interval` minutes.
pub fn model_stretches(
  issued: [Sentence],
  fishery: Fishery,
  range: Hours,
  interval: Int = 1,
) -> List<(Minute, Minute)> {
  var found = List<(Minute, Minute)>()
  for minute in range.from..range.until by interval {
    if model_opener(issued, fishery, minute) is none { continue }
    if found.last()?.1 == minute {
      found[found.size - 1].1 += interval
    } else {
      found.push((minute, minute + interval))
    }
  }

  found
}
