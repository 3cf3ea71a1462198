// Each reading is given by its trip, its second and its number. Returns the trips' new order.
fn trips_after_ordering(stored: [(Name, Int, runs.PassageNumber)]) -> Text {
  var readings = stored.map(((trip, second, number)) => Reading {
    trip,
    number,
    at: Moment.epoch() + 1s * second,
    beacon: "A",
    place: none,
    mode: :coasting,
    count: 0,
  })

  order_trips(edit readings)
  readings.map(one => one.trip).join("")
}

test "a train may start a new trip at every beacon" {
  expect trips_after_ordering([
    ("a", 0, 1),
    ("b", 1, 1),
    ("a", 1, 2),
    ("c", 2, 1),
    ("b", 2, 2),
    ("c", 3, 2),
  ]) == "aabbcc"
}

test "either trip's other readings are enough to order the two" {
  expect trips_after_ordering([("b", 0, 1), ("a", 0, 9), ("b", 1, 2)]) == "abb"
  expect trips_after_ordering([("a", 0, 8), ("b", 1, 1), ("a", 1, 9)]) == "aab"
  expect trips_after_ordering([]) == ""
}
