// Says how fast a wheel is shrinking, from two estimates of its diameter.
import json { Json }
import ./units { Millimeters }
import ./wear { Estimate }

// How far apart the two estimates may be.
pub const min_days = 14
const max_days = 30

pub data Wear is Json { days: Int, worn_mm: Millimeters, mm_per_30_days: Millimeters }

// Returns the start of the first day whose estimate it might be measured from.
pub fn first_day(current: Estimate, changes: [Moment]) -> Moment {
  earliest = current.day() - 24h * max_days
  last_change = changes.max() else return earliest
  max(earliest, last_change.round_down(24h))
}

// Returns the wear since the oldest of `estimates` that it can be measured from. They're oldest
// first.
pub fn longest(estimates: [Estimate], current: Estimate, changes: [Moment]) -> Wear? {
  for earlier in estimates {
    if between(earlier, current, changes) is some(found) { return found }
  }

  none
}

// What a wheel gains or loses at a change isn't wear, so both have to be of the one fitted now.
fn between(earlier: Estimate, current: Estimate, changes: [Moment]) -> Wear? {
  days = (current.day() - earlier.day()).seconds() / 86_400
  if not (min_days <= days <= max_days) { return none }
  if changes.any(change => change > earlier.since) { return none }

  worn_mm: Millimeters = earlier.diameter - current.diameter
  mm_per_30_days = worn_mm.mul_div(30, days, :half_up) else panic("diameters are small")
  Wear { days, worn_mm, mm_per_30_days }
}
