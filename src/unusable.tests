import ./runs { Mode }
import ./testing/samples { leftover }

// Each of `trains` has a wheel with the runs `too_large`, and another train has `examined`.
fn found(trains: [Name], too_large: [Leftover], examined: [Leftover] = []) -> List<Text> {
  var evidence = UnusableEvidence.new()
  for train in trains { evidence.add_wheel(train, too_large) }

  evidence.unusable([WheelTallies.of("other", "w", examined)])
    .map((stretch, one) => "{stretch.low}-{stretch.high} {one.runs} {one.trains.join(",")}")
    .sorted()
}

test "it takes two trains, and counts each of their wheels' runs in either direction" {
  both_ways = [leftover(0, 100), leftover(100, 0, mode: none)]
  expect found(["t1", "t1"], both_ways).is_empty()
  expect found(["t2", "t1", "t2"], both_ways) == ["B0-B100 6 t1,t2"]
}

test "each examined run counts once against those left out, whatever its mode" {
  one = leftover(0, 100, mode: each<Mode?>(:coasting, :mixed, none))
  expect found(["t1", "t2"], [one], examined: [one, leftover(100, 200)]) == ["B0-B100 2 t1,t2"]
  expect found(["t1", "t2"], [one], examined: [one, one]).is_empty()
}

test "a stretch is listed even if a shorter one inside it is" {
  expect found(["t1", "t2"], [leftover(0, 200), leftover(100, 200)])
    == ["B0-B200 2 t1,t2", "B100-B200 2 t1,t2"]
}
