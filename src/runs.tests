fn reading(
  number: PassageNumber,
  position: Position?,
  count: Pulses,
  mode: Mode = :coasting,
) -> Reading {
  Reading {
    trip: "trip",
    number,
    at: Moment.epoch() + 1m * number,
    beacon: "B{number}",
    place: position.map(known => Place { track: "red", position: known }),
    mode,
    count,
  }
}

fn summary(readings: [Reading]) -> List<(Meters, Int, Mode?)> {
  runs_of(readings).map(run => (run.length(), Int(run.pulses), run.mode))
}

test "each run has the mode that was reported at its end, in either direction" {
  up = [reading(1, 0, 50, :braking), reading(2, 100.5, 150), reading(3, 300, 400, :driving)]
  expect summary(up) == [(100.5, 100, some(:coasting)), (199.5, 250, some(:driving))]
  expect summary([reading(1, 300, 0), reading(2, 100, 7)]) == [(200, 7, some(:coasting))]
  expect runs_of([]).is_empty() and runs_of([reading(1, 0, 0)]).is_empty()
}

test "a beacon whose place isn't known joins its two stretches, with the modes of both" {
  (before, after, joined) = each<(Mode, Mode, Mode)>(
    (:coasting, :coasting, :coasting),
    (:driving, :coasting, :driving),
    (:coasting, :driving, :driving),
    (:braking, :driving, :mixed),
    (:driving, :braking, :mixed),
    (:braking, :braking, :braking),
    (:mixed, :coasting, :mixed),
    (:braking, :mixed, :mixed),
    (:coasting, :braking, :braking),
  )

  readings = [reading(1, 0, 50), reading(2, none, 150, before), reading(3, 300, 400, after)]
  expect summary(readings) == [(300, 350, some(joined))]
}

test "a report that hasn't arrived joins two stretches, but they don't count as coasting" {
  expect summary([reading(1, 0, 50), reading(3, 300, 400)]) == [(300, 350, none)]
}

test "no run crosses into another trip or track, or over a counter's reset" {
  good = reading(2, 100, 900)
  broken = each(
    Reading { ..good, trip: "next" },
    Reading { ..good, number: 1 },
    Reading { ..good, place: Place { track: "blue", position: 100 } },
    Reading { ..good, place: Place { track: "red", position: 0 } },
    Reading { ..good, count: 50 },
    Reading { ..good, count: 3 },
  )

  expect runs_of([reading(1, 0, 50), good]).size == 1
  expect runs_of([reading(1, 0, 50), broken]).is_empty()
}

test "runs go on after a reset, even one at a beacon whose place isn't known" {
  readings = [reading(1, 0, 50), reading(2, none, 3), reading(3, 200, 90), reading(4, 300, 190)]
  expect summary(readings) == [(100, 100, some(:coasting))]
}

type Fate = seen | missed | not_surveyed | report_lost
type Step = Int where 1 <= it <= 1000
data Leg { millimeters: Step, pulses: Step, mode: Mode, fate: Fate }

// This follows the train and not the reports, and adds each stretch to the run that it's part of.
test "however beacons are missed, a run is the sum of its stretches" (legs: List<Leg>) {
  var readings: List<Reading> = [reading(0, 0, 0)], expected = List<(Meters, Int, Bool)>()
  var position: Meters = 0, count = 0, number = 0, unreported = List<Mode>(), joined = List<Leg>()
  for leg in legs {
    position += Meters.units(leg.millimeters)
    count += leg.pulses
    unreported.push(leg.mode)
    joined.push(leg)
    if leg.fate == :missed { continue }

    number += 1
    mode: Mode = unreported.first_where(other => other != :coasting) else :coasting
    unreported.clear()
    if leg.fate == :not_surveyed { readings.push(reading(number, none, count, mode)) }
    if leg.fate != :seen { continue }

    readings.push(reading(number, position, count, mode))
    expected.push(
      (
        Meters.units(joined.sum(part => Int(part.millimeters))),
        joined.sum(part => Int(part.pulses)),
        joined.all(part => part.mode == :coasting and part.fate != :report_lost),
      )
    )

    joined.clear()
  }

  expect runs_of(readings).map(run => (run.length(), Int(run.pulses), run.mode == some(:coasting)))
    == expected
}

// The train reports the beacon at 100 m again, and then goes on to the next.
fn goes_on_after(again: [Reading]) -> Bool {
  last = again[again.size - 1]
  next = Reading { ..reading(9, 200, last.count + 100), trip: last.trip }
  [before, after] = runs_of([reading(1, 0, 0), reading(2, 100, 100)] + again + [next])
    else panic("there are two runs")
  after.follows(before)
}

test "a run follows the one before over repeats of their beacon, but not over a gap between trips" {
  again = Reading { ..reading(3, 100, 100), beacon: "B2" }
  next_trip = Reading { ..again, trip: "next", number: 0 }
  expect goes_on_after([again]) and goes_on_after([Reading { ..again, count: 101 }])
  expect goes_on_after([reading(3, none, 100), Reading { ..again, number: 5 }])
  expect goes_on_after([again, next_trip])

  expect not goes_on_after([next_trip])
  expect not goes_on_after([Reading { ..again, number: 0 }])
  expect not goes_on_after([reading(3, 100, 100), Reading { ..again, number: 4 }])
  expect not goes_on_after([Reading { ..again, place: Place { track: "red", position: 97 } }])
}
