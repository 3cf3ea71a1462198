fn latest(days: [(Name, Int)]) -> List<Name> {
  of(days.map(((train, day)) => Visit { train, midnight: Moment.epoch() + 24h * day }))
    .keys()
    .sorted()
}

test "the latest three trains are kept, with any that tie with the third" {
  expect latest([("d", 1), ("a", 4), ("c", 2), ("b", 3)]) == ["a", "b", "c"]
  expect latest([("d", 2), ("a", 4), ("e", 1), ("c", 2), ("b", 3)]) == ["a", "b", "c", "d"]
}

test "a train counts once, by its last day" {
  expect latest([("a", 5), ("a", 4), ("a", 3), ("b", 0), ("b", 2), ("c", 2), ("d", 1)])
    == ["a", "b", "c"]
}

test "fewer than three trains are all kept" {
  expect latest([("a", 9), ("b", -9)]) == ["a", "b"] and latest([]).is_empty()
}
