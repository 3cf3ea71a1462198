fn on_red(position: Position, since_hour: Int) -> Placement {
  Placement { since: Moment.epoch() + 1h * since_hour, place: Place { track: "red", position } }
}

test "a beacon is where it was last placed, in whatever order that was posted" {
  var survey = Survey.new()
  for placement in [on_red(20, 2), on_red(30, 3), on_red(10, 1)] { survey.add("A", placement) }

  found = [0, 1, 2, 9].map(hour => survey.placement("A", Moment.epoch() + 1h * hour))
  expect found == [none, some(on_red(10, 1)), some(on_red(20, 2)), some(on_red(30, 3))]
  expect survey.placement("B", Moment.epoch()) is none
}

test "a beacon counts as placed again only between the two times" {
  var survey = Survey.new()
  survey.add("A", on_red(10, 2))
  hour_two = Moment.epoch() + 2h
  expect survey.was_placed_again("A", hour_two - 1h, hour_two)
  expect not survey.was_placed_again("A", hour_two, hour_two + 1h)
  expect not survey.was_placed_again("A", hour_two - 2h, hour_two - 1h)
}

test "the beacons between two positions are those of that track at that time" {
  var survey = Survey.new()
  survey.add("start", on_red(0, 0))
  survey.add("far", on_red(60, 0))
  survey.add("near", on_red(30, 0))
  survey.add("later", on_red(40, 5))
  survey.add("end", on_red(90, 0))
  expect survey.between("red", 90, 0, Moment.epoch()) == ["near", "far"]
  expect survey.between("blue", 0, 90, Moment.epoch()).is_empty()
}
