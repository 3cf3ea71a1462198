fn reading(
  number: PassageNumber,
  position: Position?,
  count: Pulses,
  mode: Mode = :coasting,
) -> Reading {
  Reading {
    trip: "trip",
    number,
    at: Moment.epoch() + 1m * number,
    beacon: "B{number}",
    place: position.map(known => Place { track: "red", position: known }),
    mode,
    count,
  }
}

fn summary(readings: [Reading]) -> List<(Meters, Int, Mode?)> {
  runs_of(readings).map(run => (run.length(), Int(run.pulses), run.mode))
}

test "each run has the mode that was reported at its end, in either direction" {
  up = [reading(1, 0, 50, :braking), reading(2, 100.5, 150), reading(3, 300, 400, :driving)]
  expect summary(up) == [(100.5, 100, some(:coasting)), (199.5, 250, some(:driving))]
  expect summary([reading(1, 300, 0), reading(2, 100, 7)]) == [(200, 7, some(:coasting))]
  expect runs_of([]).is_empty() and runs_of([reading(1, 0, 0)]).is_empty()
}

test "a beacon whose place isn't known joins its two stretches, with the worse of their modes" {
  (before, after, joined) = each<(Mode, Mode, Mode)>(
    (:coasting, :coasting, :coasting),
    (:driving, :coasting, :driving),
    (:coasting, :driving, :driving),
    (:braking, :driving, :braking),
    (:coasting, :braking, :braking),
  )

  readings = [reading(1, 0, 50), reading(2, none, 150, before), reading(3, 300, 400, after)]
  expect summary(readings) == [(300, 350, some(joined))]
}

test "a report that hasn't arrived joins two stretches, but they don't count as coasting" {
  expect summary([reading(1, 0, 50), reading(3, 300, 400)]) == [(300, 350, none)]
}

test "no run crosses into another trip or track, or over a counter's reset" {
  good = reading(2, 100, 900)
  broken = each(
    Reading { ..good, trip: "next" },
    Reading { ..good, number: 1 },
    Reading { ..good, place: Place { track: "blue", position: 100 } },
    Reading { ..good, place: Place { track: "red", position: 0 } },
    Reading { ..good, count: 50 },
    Reading { ..good, count: 3 },
  )

  expect runs_of([reading(1, 0, 50), good]).size == 1
  expect runs_of([reading(1, 0, 50), broken]).is_empty()
}

test "runs go on after a reset, even one at a beacon whose place isn't known" {
  readings = [reading(1, 0, 50), reading(2, none, 3), reading(3, 200, 90), reading(4, 300, 190)]
  expect summary(readings) == [(100, 100, some(:coasting))]
}
