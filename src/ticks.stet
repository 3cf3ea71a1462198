// One trip can end and the next begin in the same tick of a train's clock, as when it resets its
// counters at a beacon. Numbers start again with a trip, so they can't say which came first.
part ticks_lemmas

import ./runs { Reading }
import ./units { Name }

pub spec fn is_before(a: Reading, b: Reading) -> Bool {
  a.at < b.at or (a.at == b.at and a.number < b.number)
}

pub spec fn are_by_time_and_number(readings: [Reading]) -> Bool {
  every j in 0..readings.size {
    every i in 0..j { is_before(readings[i], readings[j]) }
  }
}

// Whether `second` is the next time after `first` at which there's a reading.
spec fn are_adjacent(first: Moment, second: Moment, readings: [Reading]) -> Bool {
  first < second and every other in readings { not (first < other.at < second) }
}

// Its trip has a reading in the tick before.
spec fn was_under_way(one: Reading, readings: [Reading]) -> Bool {
  opaque
  any other in readings {
    other.trip == one.trip and are_adjacent(other.at, one.at, readings)
  }
}

// Its trip has a reading in the tick after.
spec fn goes_on(one: Reading, readings: [Reading]) -> Bool {
  opaque
  any other in readings {
    other.trip == one.trip and are_adjacent(one.at, other.at, readings)
  }
}

// Within a tick, a trip that was under way comes before one that wasn't, and otherwise one that
// ends comes before one that goes on. Where that doesn't decide, as within a trip, the numbers do.
spec fn was_passed_before(a: Reading, b: Reading, readings: [Reading]) -> Bool {
  if a.at != b.at { return a.at < b.at }
  if was_under_way(a, readings) != was_under_way(b, readings) { return was_under_way(a, readings) }
  if goes_on(a, readings) != goes_on(b, readings) { return goes_on(b, readings) }
  a.number < b.number
}

spec fn are_as_passed(listed: [Reading], readings: [Reading]) -> Bool {
  every j in 0..listed.size {
    every i in 0..j { was_passed_before(listed[i], listed[j], readings) }
  }
}

// It has the same readings, in the order in which the train passed them.
pub spec fn is_reordered(traveled: [Reading], readings: [Reading]) -> Bool {
  is_permutation(traveled, readings) and are_as_passed(traveled, readings)
}

// Takes readings in order of time and number. Within each tick, it puts the trip that was already
// under way first, and the one that goes on afterward last.
pub fn order_trips(edit readings: List<Reading>) {
  proved require are_by_time_and_number(readings)

  claim is_reordered(readings, old readings)

  spec stored = readings
  var previous = 0, start = 0
  while start < readings.size {
    invariant readings.size == stored.size and is_permutation(readings, stored)
    invariant 0 <= previous <= start <= stored.size
    invariant every i in 0..stored.size { readings[i].at == stored[i].at }
    invariant every i in start..stored.size { readings[i] == stored[i] }
    invariant start == 0 or is_tick(stored, previous, start)
    invariant is_permutation(readings[previous..start], stored[previous..start])
    invariant are_as_passed(readings[..start], stored)

    end = end_of_tick(readings, start)
    prove is_tick(stored, start, end)
    prove readings[start..end] == stored[start..end]
    if readings[start..end].any(one => one.trip != readings[start].trip) {
      earlier = trips_of(readings[previous..start])
      later = trips_of(readings[end..end_of_tick(readings, end)])
      proof same_trips(readings[previous..start], stored[previous..start])
      proof tick_before(stored, previous, start, end)
      proof tick_after(stored, start, end, end_of_tick(readings, end))
      prove every one in stored[start..end] { earlier.has(one.trip) == was_under_way(one, stored) }
      prove every one in stored[start..end] { later.has(one.trip) == goes_on(one, stored) }
      sort_tick(edit readings[start..end], earlier, later)
      prove are_as_passed(readings[start..end], stored)
    } else {
      prove are_as_passed(readings[start..end], stored)
    }

    previous = start
    start = end
  }
}

fn sort_tick(edit tick: [Reading], earlier: Set<Name>, later: Set<Name>) {
  proved require every j in 0..tick.size {
    every i in 0..j { tick[i].number < tick[j].number }
  }

  claim is_permutation(tick, old tick)
  claim every j in 0..tick.size {
    every i in 0..j {
      rank(tick[i], earlier, later) < rank(tick[j], earlier, later)
    }
  }

  // The sort is stable, so readings that tie stay in order of number.
  tick.sort_by(one => (not earlier.has(one.trip), later.has(one.trip)))
}

fn end_of_tick(readings: [Reading], start: Int) -> Int {
  require 0 <= start <= readings.size

  claim start <= result <= readings.size
  claim every i in start..result { readings[i].at == readings[start].at }
  claim result == readings.size or readings[result].at != readings[start].at

  var end = start
  while end < readings.size and readings[end].at == readings[start].at { end += 1 }

  end
}

fn trips_of(readings: [Reading]) -> Set<Name> {
  claim every trip: Name { result.has(trip) == has_trip(readings, trip) }

  Set.of(readings.map(one => one.trip))
}

// **A trip's order.** Its readings stay in order of time, and within a tick in order of number.
pub proof fn trips_keep_their_order(traveled: [Reading], readings: [Reading]) {
  require is_reordered(traveled, readings)

  claim every j in 0..traveled.size {
    every i in 0..j {
      if traveled[i].trip == traveled[j].trip { is_before(traveled[i], traveled[j]) }
    }
  }
}

// **One order.** That rule leaves no choice, so the same readings always give the same runs.
pub proof fn order_is_fixed(a: [Reading], b: [Reading], readings: [Reading]) {
  require is_reordered(a, readings) and is_reordered(b, readings)

  claim a == b

  same_members_sorted(a, b, (x, y) => was_passed_before(x, y, readings))
}
