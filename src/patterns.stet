// The parts of the week that some hours take in, which are the same in every week.
import json { Json }
import ./hours { Minute, day }

pub const week = 7 * day

// Minutes since 12 am Monday.
pub type WeekTime = Int where 0 <= it < week

// The year 0 began on a Saturday.
pub fn time_of_week(minute: Minute) -> WeekTime { (minute + 5 * day) % week }

// How long it is from one time of the week until another next comes round.
pub fn wait(from: WeekTime, to: WeekTime) -> WeekTime {
  if from <= to { to - from } else { to - from + week }
}

// One unbroken part of every week. It crosses the weekend if it closes before it opens.
pub data Slot { opens: WeekTime, closes: WeekTime } where opens != closes

pub fn Slot.has(self, time: Int) -> Bool {
  if @opens < @closes { @opens <= time < @closes } else { time >= @opens or time < @closes }
}

pub fn Slot.length(self) -> WeekTime { wait(@opens, @closes) }

fn Slot.until_closing_of(self, other: Slot) -> Slot {
  if @length() <= wait(@opens, other.closes) { return self }
  Slot { opens: @opens, closes: other.closes }
}

spec fn have(slots: [Slot], time: Int) -> Bool {
  any slot in slots { slot.has(time) }
}

// Two slots share up to two parts of the week, and each begins where one of them opens.
fn Slot.add_overlap(self, other: Slot, edit found: List<Slot>) {
  claim every time: WeekTime {
    have(found, time) == (have(old found, time) or (@has(time) and other.has(time)))
  }

  if other.has(@opens) { found.push(@until_closing_of(other)) }
  if @has(other.opens) and other.opens != @opens { found.push(other.until_closing_of(self)) }
}

fn shared_by(slots: [Slot], others: [Slot]) -> List<Slot> {
  claim every time: WeekTime {
    have(result, time) == (have(slots, time) and have(others, time))
  }

  var found = List<Slot>()
  found.reserve(slots.size + others.size)
  for slot in slots {
    for other in others { slot.add_overlap(other, edit found) }
  }

  found
}

// No two slots touch, and nothing here makes any that do, so each is a whole stretch.
pub type Pattern = always | only(Frozen<List<Slot>>)

pub Pattern is Json

pub fn Pattern.of(take slots: List<Slot>) -> Pattern { :only(Frozen.of(slots)) }

pub fn Pattern.has(self, time: WeekTime) -> Bool {
  :only(slots) = self else return true
  slots.value.any(slot => slot.has(time))
}

// Returns none if the time is in a gap, or if the pattern has no gaps.
pub fn Pattern.slot_at(self, time: WeekTime) -> Slot? {
  :only(slots) = self else return none
  slots.value.first_where(slot => slot.has(time))
}

pub fn Pattern.overlap(self, other: Pattern) -> Pattern {
  claim every time: WeekTime { result.has(time) == (@has(time) and other.has(time)) }

  :only(slots) = self else return other
  :only(others) = other else return self
  Pattern.of(shared_by(slots.value, others.value))
}

pub fn Pattern.without(self, cut: Pattern) -> Pattern {
  claim every time: WeekTime { result.has(time) == (@has(time) and not cut.has(time)) }

  :only(cuts) = cut else return Pattern.of([])
  if cuts.value.is_empty() { return self }
  @overlap(Pattern.of(gaps_between(cuts.value)))
}

// Nothing opens or is open from one time through another.
spec fn is_clear(slots: [Slot], from: WeekTime, through: WeekTime) -> Bool {
  every slot in slots {
    not slot.has(from) and wait(from, through) < wait(from, slot.opens)
  }
}

// Runs from this time until the next slot opens. Returns none if one is open.
fn gap_after(time: WeekTime, slots: [Slot]) -> Slot? {
  require slots.size > 0
  claim every later: WeekTime {
    (result is some(gap) and gap.has(later)) == is_clear(slots, time, later)
  }

  if slots.any(slot => slot.has(time)) { return none }
  next = slots.min_by(slot => wait(time, slot.opens)) else panic("there's a slot")
  Slot { opens: time, closes: next.opens }
}

fn gaps_between(slots: [Slot]) -> List<Slot> {
  require slots.size > 0
  claim every time: WeekTime { have(result, time) == not have(slots, time) } by {
    every_gap_follows_a_slot(slots, time)
  }

  var gaps = List<Slot>()
  gaps.reserve(slots.size)
  for at, slot in slots {
    invariant every time: WeekTime {
      have(gaps, time) == any done in slots[..at] { is_clear(slots, done.closes, time) }
    }

    if gap_after(slot.closes, slots) is some(gap) { gaps.push_unique(gap) }
  }

  gaps
}

proof fn every_gap_follows_a_slot(slots: [Slot], time: WeekTime) {
  require slots.size > 0
  claim (not have(slots, time)) == any slot in slots { is_clear(slots, slot.closes, time) }

  // It's the one that closed last.
  prove if not have(slots, time) {
    slots.min_by(slot => wait(slot.closes, time)) is some(last)
      and is_clear(slots, last.closes, time)
  }
}

// How many minutes are outside the pattern from this time on, or none if they all are.
pub fn Pattern.gap_from(self, time: WeekTime) -> WeekTime? {
  claim if result is some(gap) { @has((time + gap) % week) }
  claim every other: WeekTime {
    if @has(other) { result is some(gap) and gap <= wait(time, other) }
  }

  :only(slots) = self else return 0
  if @has(time) { return 0 }
  nearest = try slots.value.min_by(slot => wait(time, slot.opens))
  wait(time, nearest.opens)
}

// The same, going back from the minute that begins at this time.
pub fn Pattern.gap_back_from(self, time: WeekTime) -> WeekTime? {
  claim every other: WeekTime {
    if @has(other) { result is some(gap) and gap <= wait(other, time) }
  }

  :only(slots) = self else return 0
  if @has(time) { return 0 }
  nearest = try slots.value.min_by(slot => wait(slot.closes, time))
  wait(nearest.closes, time) + 1
}
