// Says how fast a wheel is shrinking, from two estimates of its diameter.
import json { Json }
import ./diameters { Estimate }
import ./units { is_datable, is_midnight, Millimeters }

// How far apart the two estimates may be.
pub const min_days = 14
const max_days = 30

pub data Wear is Json { days: Int, worn_mm: Millimeters, mm_per_30_days: Millimeters }

spec fn days_apart(earlier: Estimate, current: Estimate) -> Int {
  (current.day().micros() - earlier.day().micros()) / 86_400_000_000
}

spec fn can_measure_from(earlier: Estimate, current: Estimate, changes: [Moment]) -> Bool {
  14 <= days_apart(earlier, current) <= 30 and every change in changes { change <= earlier.since }
}

// It's `top / bottom` to the nearest whole number, and a half goes away from zero.
spec fn is_rounded(rounded: Int, top: Int, bottom: Int) -> Bool {
  off_by = (rounded * bottom - top).abs()
  off_by * 2 < bottom or (off_by * 2 == bottom and (rounded * bottom).abs() > top.abs())
}

pub spec fn Wear.is_between(self, earlier: Estimate, current: Estimate, changes: [Moment]) -> Bool {
  can_measure_from(earlier, current, changes)
    and @days == days_apart(earlier, current)
    and @worn_mm.units == earlier.diameter.units - current.diameter.units
    and is_rounded(@mm_per_30_days.units, @worn_mm.units * 30, @days)
}

pub spec fn is_datable_month(current: Estimate) -> Bool {
  is_datable(current.until - 24h * 31) and is_datable(current.until)
}

// Returns the start of the first day whose estimate it might be measured from.
pub fn first_day(current: Estimate, changes: [Moment]) -> Moment {
  claim if is_datable(current.until) { is_midnight(result) and result >= current.day() - 24h * 30 }

  claim every earlier: Estimate {
    if is_datable(current.until)
        and earlier.since < earlier.until
        and can_measure_from(earlier, current, changes) {
      result <= earlier.day()
    }
  }

  earliest = current.day() - 24h * max_days
  last_change = changes.max() else return earliest
  max(earliest, last_change.round_down(24h))
}

// Returns the wear since the oldest of `estimates` that it can be measured from. They're oldest
// first.
pub fn longest(estimates: [Estimate], current: Estimate, changes: [Moment]) -> Wear? {
  claim (result is not none)
    == any earlier in estimates { can_measure_from(earlier, current, changes) }

  claim if result is some(found) {
    any earlier in estimates { found.is_between(earlier, current, changes) }
  }

  claim if result is some(found) and diameters.are_oldest_first(estimates) {
    every other in estimates {
      if can_measure_from(other, current, changes) { days_apart(other, current) <= found.days }
    }
  }

  for earlier in estimates {
    if between(earlier, current, changes) is some(found) { return found }
  }

  none
}

// What a wheel gains or loses at a change isn't wear, so both have to be of the one fitted now.
fn between(earlier: Estimate, current: Estimate, changes: [Moment]) -> Wear? {
  claim (result is not none) == can_measure_from(earlier, current, changes)
  claim if result is some(found) { found.is_between(earlier, current, changes) }

  days = (current.day() - earlier.day()).seconds() / 86_400
  if not (min_days <= days <= max_days) { return none }
  if changes.any(change => change > earlier.since) { return none }

  worn_mm: Millimeters = earlier.diameter - current.diameter
  mm_per_30_days = worn_mm.mul_div(30, days, :half_up) else panic("diameters are small")
  Wear { days, worn_mm, mm_per_30_days }
}

// **Wear doesn't mislead.** No wheel change falls within the time that it's measured over, and
// rounding never hides or reverses what the wheel lost.
pub proof fn does_not_mislead(
  found: Wear,
  earlier: Estimate,
  current: Estimate,
  changes: [Moment],
) {
  require found.is_between(earlier, current, changes)

  claim every change in changes { not (earlier.since < change < current.until) }
  claim (found.mm_per_30_days > 0) == (current.diameter < earlier.diameter)
  claim (found.mm_per_30_days < 0) == (current.diameter > earlier.diameter)
}
