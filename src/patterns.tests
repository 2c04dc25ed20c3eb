import time { Date }
import ./hours { hour, start_of }

test "a time of the week goes by the calendar's weekday" (date: Date) {
  expect time_of_week(start_of(date)) == (date.weekday() - 1) * day
}

// Counts hours from 12 am Monday.
fn slots(ends: [(Int, Int)]) -> Pattern {
  Pattern.of(ends.map(((opens, closes)) => Slot { opens: opens * hour, closes: closes * hour }))
}

test "what's left of the week is one slot, across the weekend" {
  expect Pattern.always.without(slots([(24, 48), (48, 72)])) == slots([(72, 24)])
}

test "two slots can share two parts of the week" {
  expect slots([(6, 100)]).overlap(slots([(90, 12)])) == slots([(6, 12), (90, 100)])
}

test "a gap runs to the nearest slot, either way" {
  pattern = slots([(6, 12), (30, 36)])
  expect pattern.gap_from(7 * hour) == 0 and pattern.gap_from(160 * hour) == 14 * hour
  expect pattern.gap_back_from(12 * hour) == 1 and pattern.gap_back_from(12 * hour - 1) == 0
  expect slots([]).gap_from(0) is none and slots([]).gap_back_from(0) is none
}

type HalfDay = Int where 0 <= it < 14

fn week_without(cuts: [(HalfDay, HalfDay)]) -> Pattern {
  proper = cuts.first_items(4).filter(cut => cut.0 != cut.1)
  Pattern.always.without(slots(proper.map(cut => (cut.0 * 12, cut.1 * 12))))
}

test "no two slots ever touch" (one: [(HalfDay, HalfDay)], other: [(HalfDay, HalfDay)]) {
  (first, second) = (week_without(one), week_without(other))
  :only(found) = each(first.overlap(second), first.without(second)) else return
  for slot in found.value {
    expect found.value.count(other_slot => other_slot.has(slot.opens)) == 1
    expect not found.value.any(other_slot => other_slot.has(slot.closes))
  }
}
