// One trip can end and the next begin in the same tick of a train's clock, as when it resets its
// counters at a beacon. Numbers start again with a trip, so they can't say which came first.
import ./runs { Reading }
import ./units { Name }

// It has the same readings, and each has only moved if another trip has one with the same time.
pub spec fn is_reordered(traveled: [Reading], readings: [Reading]) -> Bool {
  traveled.size == readings.size
    and is_permutation(traveled, readings)
    and every i in 0..readings.size {
      traveled[i].at == readings[i].at
        and (traveled[i] == readings[i] or shares_its_tick(readings[i], readings))
    }
}

spec fn shares_its_tick(one: Reading, readings: [Reading]) -> Bool {
  any other in readings { other.at == one.at and other.trip != one.trip }
}

// Takes readings in order of time and number. Within each tick, it puts the trip that was already
// under way first, and the one that goes on afterward last.
pub fn order_trips(edit readings: List<Reading>) {
  claim is_reordered(readings, old readings)

  var previous = 0, start = 0
  while start < readings.size {
    end = end_of_tick(readings, start)
    if readings[start..end].any(one => one.trip != readings[start].trip) {
      earlier = trips_of(readings[previous..start])
      later = trips_of(readings[end..end_of_tick(readings, end)])
      readings[start..end].sort_by(one => (not earlier.has(one.trip), later.has(one.trip)))
    }

    previous = start
    start = end
  }
}

fn end_of_tick(readings: [Reading], start: Int) -> Int {
  require 0 <= start <= readings.size

  claim start <= result <= readings.size
  claim every i in start..result { readings[i].at == readings[start].at }

  var end = start
  while end < readings.size and readings[end].at == readings[start].at { end += 1 }

  end
}

fn trips_of(readings: [Reading]) -> Set<Name> { Set.of(readings.map(one => one.trip)) }
