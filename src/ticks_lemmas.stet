// The steps from what `order_trips` does to each tick to the order that it claims.
part of ticks

spec fn rank(one: Reading, earlier: Set<Name>, later: Set<Name>) -> (Bool, Bool, Int) {
  (not earlier.has(one.trip), later.has(one.trip), one.number)
}

// The readings from `start` until just before `end` are all those with one time.
spec fn is_tick(readings: [Reading], start: Int, end: Int) -> Bool {
  0 <= start < end <= readings.size
    and every i in 0..readings.size { (start <= i < end) == (readings[i].at == readings[start].at) }
}

proof fn tick_before(readings: [Reading], previous: Int, start: Int, end: Int) {
  require are_by_time_and_number(readings) and is_tick(readings, start, end)
  require (previous == 0 and start == 0) or is_tick(readings, previous, start)

  claim every one in readings[start..end] {
    was_under_way(one, readings) == has_trip(readings[previous..start], one.trip)
  }
}

proof fn tick_after(readings: [Reading], start: Int, end: Int, next: Int) {
  require are_by_time_and_number(readings) and is_tick(readings, start, end)
  require (next == end and end == readings.size) or is_tick(readings, end, next)

  claim every one in readings[start..end] {
    goes_on(one, readings) == has_trip(readings[end..next], one.trip)
  }
}

spec fn has_trip(readings: [Reading], trip: Name) -> Bool {
  opaque
  any one in readings { one.trip == trip }
}

proof fn same_trips(a: [Reading], b: [Reading]) {
  require is_permutation(a, b)

  claim every trip: Name { has_trip(a, trip) == has_trip(b, trip) }
}
