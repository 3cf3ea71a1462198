import ./runs { Mark, Run }
import ./testing/samples { leftover, moved_by }
import ./units { Position }

fn seen_by(trains: [Name], error: Meters, mode: Mode = :coasting) -> List<Sample> {
  trains.map(train => Sample { train, midnight: Moment.epoch(), mode, error, is_upward: true })
}

const two: List<Name> = ["t1", "t2"]

test "a length is wrong from half a meter, either way" {
  expect judge(seen_by(two, 0.5))?.error == 0.5 and judge(seen_by(two, -0.5))?.error == -0.5
  expect judge(seen_by(two, 0.499)) is none and judge(seen_by(two, -0.499)) is none
  expect judge([]) is none
}

test "it takes two trains with an error that poor grip can't cause" {
  expect judge(seen_by(two, 3, :braking))?.error == 3
  expect judge(seen_by(two, -3, :driving))?.error == -3
  expect judge(seen_by(two, -3, :braking)) is none and judge(seen_by(two, 3, :driving)) is none
  expect judge(seen_by(two, -3, :mixed)) is none and judge(seen_by(two, 3, :mixed)) is none

  spins = seen_by(["t3", "t2", "t4"], 3, :driving)
  expect judge(spins + seen_by(["t1", "t1"], 3)) is none
  expect judge(spins + seen_by(["t1"], 3) + seen_by(["t5"], 9)) is none
  expect judge(spins + seen_by(two, 3) + seen_by(["t5"], 9))
    == WrongLength { error: 3, trains: ["t1", "t2", "t3", "t4"] }
}

test "an error of under half a meter can agree, but doesn't rule out poor grip" {
  (sign, slipping, telling) = each<(Int, Mode, Mode)>(
    (1, :driving, :coasting),
    (1, :driving, :braking),
    (-1, :braking, :coasting),
    (-1, :braking, :driving),
  )

  half = Meters.units(500 * sign)
  slips = seen_by(["t3", "t4", "t5"], half, slipping)
  small = seen_by(two, Meters.units(499 * sign), telling)
  expect judge(slips + small) is none
  expect judge(slips + small + seen_by(["t3", "t4"], half, telling))?.trains.size == 5
}

test "more than half of the runs have to agree with the median, to within 0.3 m and a tenth" {
  outliers = seen_by(["t4"], 0) + seen_by(["t5"], 9)
  expect judge(seen_by(two, 3) + outliers) is none
  expect judge(seen_by(two, 3) + outliers + seen_by(["t3"], 3.6))?.trains.size == 3
  expect judge(seen_by(two, 3) + outliers + seen_by(["t3"], 3.601)) is none
  expect judge(seen_by(["t1"], 3) + seen_by(["t2"], 3.2))?.error == 3.1
}

// Each list of errors is another wheel's, on the train that's named with it.
fn found(wheels: [(Name, List<Leftover>)], moved_beacons: [Name] = []) -> List<Text> {
  var evidence = LengthEvidence.new()
  for (train, errors) in wheels { evidence.add_wheel(train, errors) }

  evidence.wrong_lengths(Map.of(moved_beacons, beacon => (beacon, moved_by(1))))
    .map((stretch, wrong) => "{stretch.low}-{stretch.high} {wrong.error}")
    .sorted()
}

fn found_by_two(errors: List<Leftover>, moved_beacons: [Name] = []) -> List<Text> {
  found([("t1", errors), ("t2", errors)], moved_beacons)
}

test "each wheel's last five runs with a mode count, in either direction" {
  long = leftover(0, 100, 3)
  back = leftover(100, 0, 3)
  right = leftover(0, 100, 0)
  expect found_by_two([right, right, right, long, back, long, right, right]) == ["B0-B100 3.000"]
  expect found_by_two([long, long, long, right, right, right, back, long]).is_empty()

  unknown = leftover(0, 100, 3, none)
  expect found_by_two([unknown]).is_empty()
  expect found_by_two([long] + List.filled(5, Leftover { ..unknown, error: 0 })).size == 1
}

test "two wheels of one train each have their five runs, but aren't two trains" {
  long = List.filled(5, leftover(0, 100, 3))
  right = List.filled(5, leftover(0, 100, 0))
  expect found([("t1", long), ("t1", long)]).is_empty()
  expect found([("t1", long), ("t1", long), ("t2", long), ("t3", right), ("t4", right)]).size == 1
}

test "a stretch beside a misplaced beacon doesn't have a wrong length" {
  expect found_by_two([leftover(0, 100, 3)], [each<Name>("B0", "B100")]).is_empty()
  expect found_by_two([leftover(0, 200, 3)], ["B100"]) == ["B0-B200 3.000"]
}

test "a stretch over a missed beacon is listed unless a shorter one inside it is" {
  joined = leftover(0, 200, 3)
  expect found_by_two([joined, leftover(100, 200, 3)]) == ["B100-B200 3.000"]
  expect found_by_two([joined, leftover(100, 300, 3)]) == ["B0-B200 3.000", "B100-B300 3.000"]

  elsewhere = leftover(100, 200, 3)
  on_blue = Leftover { ..elsewhere, run: Run { ..elsewhere.run, track: "blue" } }
  expect found_by_two([joined, on_blue]).size == 2
}

test "braking too far over a missed beacon counts unless trains going that way drive on a part" {
  (start, end) = each<(Position, Position)>((0, 200), (200, 0))
  joined = leftover(start, end, 3, :braking)
  expect found_by_two([joined, leftover(100, end, 0, :driving)]).is_empty()
  expect found_by_two([joined, leftover(100, end, 0, :mixed)]).is_empty()

  for other in [
    leftover(end, 100, 0, :driving),
    leftover(100, 300, 0, :driving),
    leftover(100, end, 0),
  ] {
    expect found_by_two([joined, other]) == ["B0-B200 3.000"]
  }

  // Driving on a part explains no other error.
  for telling in [leftover(start, end, 3), leftover(start, end, -3, :driving)] {
    expect found_by_two([telling, leftover(100, end, 0, :driving)]).size == 1
  }
}

// Four trains were last there on the day before three others.
fn found_after_parking(
  parked: List<Leftover>,
  latest: [Leftover],
  moved_beacons: [Name] = [],
) -> List<Text> {
  next_day = latest.map(one => {
    Leftover {
      ..one,
      run: Run { ..one.run, end: Mark { ..one.run.end, at: Moment.epoch() + 24h } },
    }
  })

  found(
    List.filled_by(7, i => (Name("t{i}"), if i < 4 { parked } else { next_day })),
    moved_beacons,
  )
}

test "the latest trains only decide if all the trains don't show a wrong length" {
  long = leftover(0, 100, 3)
  expect found_after_parking([leftover(0, 100, 0)], [long]) == ["B0-B100 3.000"]
  expect found_after_parking([leftover(0, 100, -1)], [long]) == ["B0-B100 -1.000"]
}

test "a wrong length that just the latest trains show is otherwise like any other" {
  (right, long) = (leftover(0, 100, 0), leftover(0, 100, 3))
  expect found_after_parking([right], [long], ["B100"]).is_empty()
  expect found_after_parking([right, leftover(0, 200, 3)], [long]) == ["B0-B100 3.000"]

  parked: List<Leftover> = [leftover(0, 200, 0), leftover(100, 200, 0, :driving)]
  expect found_after_parking(parked, [leftover(0, 200, 3, :braking)]).is_empty()
}
