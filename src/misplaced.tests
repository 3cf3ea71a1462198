import ./testing/samples { leftover }

fn seen_by(trains: [Name], below: Meters, above: Meters) -> List<Crossing> {
  trains.map(train => Crossing {
    train,
    midnight: Moment.epoch(),
    below,
    above,
    suits_poor_grip: false,
  })
}

const three: List<Name> = ["t1", "t2", "t3"]

test "three trains with opposite errors call a beacon misplaced, but two don't, however often" {
  expect judge(seen_by(three, 2, -2.2))?.shift == 2.1
  expect judge(seen_by(three, -0.5, 0.5))?.shift == -0.5
  expect judge(seen_by(["t1", "t2", "t1", "t2", "t1"], 2, -2)) is none
  expect judge([]) is none
}

test "errors that are small, on one side, of one sign or of unlike sizes don't" {
  (below, above) =
    each<(Meters, Meters)>((0.499, -0.5), (0.5, -0.499), (-2, 0), (2, 2), (2, -2.501))
  expect judge(seen_by(three, below, above)) is none
  expect judge(seen_by(three, 2, -2.5)) is not none
}

test "the trains have to agree with each other, and with most of the crossings" {
  expect judge(seen_by(["t1", "t2"], 2, -2) + seen_by(["t3"], -2, 2)) is none
  expect judge(seen_by(["t1", "t2"], 2, -2) + seen_by(["t3"], 5, -5)) is none
  expect judge(seen_by(three, 2, -2) + seen_by(three, 0, 0)) is none
  expect judge(seen_by(three, 2, -2) + seen_by(["t4", "t5"], 0, 0))?.trains == three
}

fn at(minute: Int) -> Moment { Moment.epoch() + 1m * minute }

test "a moved beacon looks the same from both directions" {
  up = crossing("t1", leftover(0, 9, 2, ends: at(1)), leftover(9, 20, -2, ends: at(2)))
  down = crossing("t1", leftover(20, 9, -2, ends: at(1)), leftover(9, 0, 2, ends: at(2)))
  expect up?.shift() == 2 and down == up
}

test "a mixed run never rules out poor grip" {
  shift = each<Meters>(2, -2)
  first = leftover(0, 9, shift, :mixed, ends: at(1))
  expect crossing("t1", first, leftover(9, 20, -shift, :mixed, ends: at(2)))?.suits_poor_grip
    == true
}

test "runs that turn back, or are of different passages, aren't a crossing" {
  first = leftover(0, 9, 2, ends: at(1))
  expect crossing("t1", first, leftover(9, 0, -2, ends: at(2))) is none
  expect crossing("t1", first, leftover(9, 20, -2, ends: at(6))) is none
}

// Three trains each brake up to the beacon at 9 m and drive on from it, once for each shift.
fn misplaced_after(shifts: [Meters]) -> Misplacement? {
  var errors = List<Leftover>(), evidence = BeaconEvidence.new()
  for trip, shift in shifts {
    errors.push(leftover(0, 9, shift, :braking, ends: at(trip * 10 + 1)))
    errors.push(leftover(9, 20, -shift, :driving, ends: at(trip * 10 + 2)))
  }

  for train in three { evidence.add_wheel(train, errors) }

  evidence.misplaced().get("B9")
}

test "a beacon that has just moved is found, and one that was put back isn't" {
  expect misplaced_after([0, 0, 0, 0, 0, 0, 0, 2, 2, 2])?.crossing_count == 15
  expect misplaced_after([2, 2, 2, 2, 2, 2, 2, 0, 0, 0]) is none
}

test "a finding says when a slide and a spin would look the same" {
  expect misplaced_after([-2])?.may_be_poor_grip == true
  expect misplaced_after([2])?.may_be_poor_grip == false
}

fn on_day(day: Int, crossings: [Crossing]) -> List<Crossing> {
  crossings.map(one => Crossing { ..one, midnight: Moment.epoch() + 24h * day })
}

test "the latest trains only decide if all the trains don't show a beacon misplaced" {
  parked: List<Name> = ["t4", "t5", "t6", "t7"]
  latest = on_day(1, seen_by(three, 2, -2))
  expect judge_all_or_latest(seen_by(parked, 0, 0) + latest)?.crossing_count == 3
  expect judge_all_or_latest(seen_by(parked, -1, 1) + latest)?.shift == -1
  expect judge_all_or_latest(seen_by(parked, 2, -2) + on_day(1, seen_by(three, 0, 0)))?.shift == 2
}

test "the latest trains' crossings from earlier days still count" {
  expect judge_all_or_latest(seen_by(three, 0, 0) + on_day(1, seen_by(three, 2, -2))) is none
}

test "a crossing over midnight is on its second run's day" {
  (before, after) = (leftover(0, 9, 2, ends: at(1439)), leftover(9, 20, -2, ends: at(1440)))
  expect crossing("t1", before, after)?.midnight == Moment.epoch() + 24h
}
