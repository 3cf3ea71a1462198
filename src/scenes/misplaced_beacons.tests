// Which beacons `/track` calls misplaced, and that nothing hides one or passes for one.
import server/scenarios
import ../testing/calendar { date, days, midnight, today }
import ../testing/drawn { InnerBeacon, SlipMm }
import ../testing/replies { Findings, Misplaced, WrongLength, findings, statuses }
import ../testing/requests { depot, place, put_back }
import ../testing/trips {
  Fleet, Trip, beacons, down_the_line, first_trains, register, surveyed_at, surveyed_m, up_the_line,
  with_red_line,
}
import ../units { Meters }

with scenarios

fn shifts(found: Findings) -> List<(Text, Meters)> {
  found.misplaced.map(one => (one.beacon, one.shift_m))
}

test "a moved beacon is reported by its third train, isn't taken for wear, and can be placed again" {
  with_red_line(() => {
    trips = first_trains(3).map(train => {
      Trip(train, today - 2).with_size(if train == "t2" { 800 } else { 904 })
    })

    for trip in trips { register(trip.train) }

    for trip in trips[..2] { trip.with_moved("D", 2000).post() }

    expect findings("").runs_examined == 14 and findings("").misplaced.is_empty()

    trips[2].with_moved("D", 2000).post()
    expect shifts(findings("")) == [("D", 2)]
      and findings("").misplaced[0].trains == first_trains(3)
    expect statuses() == ["t1 ok", "t2 needs_update", "t3 ok"]

    _ = place(depot(), "{midnight(today - 1)}", [("D", "902")])
    expect findings("").misplaced.is_empty()
    expect findings("?to={date(today - 2)}").misplaced.size == 1
    expect findings("?from={date(today - 1)}").runs_examined == 0

    // The crossings since it was placed again still count.
    for trip in trips { trip.leaving(trip.start + 24h).post() }

    expect shifts(findings("")) == [("D", -2)] and findings("").misplaced[0].crossings == 3
  })
}

test "the two sides of a misplaced beacon aren't wrong lengths" {
  with_red_line(() => {
    Fleet { trains: first_trains(3), trips: 2 }.run(trip => trip.with_moved("G", 2000))
    found = findings()
    expect shifts(found) == [("G", 2)]
    expect found.wrong_lengths.is_empty() and found.slippery.is_empty()
  })
}

test "misplaced beacons are in order of position, whichever was crossed last" {
  route = each(up_the_line, down_the_line)
  with_red_line(() => {
    Fleet { trains: first_trains(3), trips: 1 }.run(
      trip => trip.over(route).with_moved("C", 2000).with_moved("F", -1000)
    )
    expect shifts(findings()) == [("C", 2), ("F", -1)]
  })
}

test "a beacon that's far out of place is called misplaced, and its stretch isn't slippery" {
  with_red_line(() => {
    _ = place(depot(), surveyed_at, [("G", "1690")])
    Fleet { trains: first_trains(3), trips: 1 }.run(trip => trip)
    expect findings().slippery.is_empty() and shifts(findings()) == [("G", 110)]
  })
}

test "a moved beacon doesn't turn into slippery track when its neighbor is placed again" {
  with_red_line(() => {
    Fleet { trains: first_trains(3), trips: 1 }.run(trip => trip.with_moved("G", 3000))
    expect put_back("{midnight(0) + 23h}", "F", "1500").status() == 204
    expect findings().slippery.is_empty()
  })
}

type FarShiftMm = Int where -299_999 <= it <= 299_999

// The trains go just one way, so a stretch's errors alone can't tell it from slippery track. Each
// goes twice, since an estimate takes five coasting runs that imply a possible diameter.
test "a beacon is found anywhere between its neighbors, and never passes for slippery track" (
  moved: InnerBeacon,
  shift_mm: FarShiftMm,
  is_placed_again: [Bool; 8],
) {
  route = each(up_the_line, down_the_line)
  with_red_line(() => {
    Fleet { trains: first_trains(3), trips: 2 }.run(
      trip => trip.over(route).with_moved(beacons[moved], shift_mm)
    )

    found = findings()
    expect found.slippery.is_empty()
    if shift_mm.abs() >= 500 {
      expect shifts(found) == [(beacons[moved], Meters.units(shift_mm))]
    }

    for i, beacon in beacons {
      if not is_placed_again[i] { continue }
      expect put_back("{midnight(0) + 23h}", beacon, "{surveyed_m(beacon)}").status() == 204
      expect findings().slippery.is_empty()
    }
  })
}

// Returns the entry for D at 897 m. Each of that many trains has five crossings that show it.
fn d_misplaced(train_count: Size, crossings: Int, may_be_poor_grip: Bool = false) -> Misplaced {
  Misplaced {
    beacon: "D",
    position_m: 900,
    shift_m: -3,
    trains: first_trains(train_count),
    agreeing_crossings: train_count * 5,
    crossings,
    may_be_poor_grip,
  }
}

fn standing_over_moved_d(trip: Trip) -> Trip {
  trip.stopping_only_at("D").with_moved("D", -3000).reporting_again("D")
}

test "a moved beacon that trains report twice is misplaced, and its sides aren't slippery" {
  with_red_line(() => {
    Fleet {}.run(trip => standing_over_moved_d(trip.over(up_the_line)))
    expect findings()
      == Findings { runs_examined: 168, misplaced: [d_misplaced(4, 20, may_be_poor_grip: true)] }
  })
}

test "the sides of a beacon that's reported twice make up for each other, even for two trains" {
  with_red_line(() => {
    Fleet { trains: first_trains(2) }.run(trip => standing_over_moved_d(trip.over(up_the_line)))
    expect findings() == Findings { runs_examined: 84 }
  })
}

test "a moved beacon that's reported twice from both directions doesn't make two wrong lengths" {
  with_red_line(() => {
    Fleet {}.run(trip => standing_over_moved_d(trip))
    expect findings() == Findings { runs_examined: 168, misplaced: [d_misplaced(4, 20)] }
  })
}

// A train stands at a beacon for that long, and may report it again at once, and along the way.
type StandSeconds = Int where 1 <= it <= 300
data Stop { seconds: StandSeconds, at_once: Bool, halfway: Bool }

fn Stop.pauses(self) -> List<Duration> {
  whole = 1s * @seconds
  var pauses: List<Duration> = if @halfway { [whole / 2, whole / 2] } else { [whole] }
  if @at_once { pauses.insert(0, 0s) }
  pauses
}

// A beacon has moved by that much either way, which is enough to be found.
type MoveMm = Int where 500 <= it <= 40_000
data Move { beacon: InnerBeacon, size_mm: MoveMm, is_down: Bool }

fn Move.shift_mm(self) -> Int {
  if @is_down { -@size_mm } else { @size_mm }
}

// Each train misses B on its first trip, and may slide into D on its second. Its trips are an hour
// apart, to leave time for the stops.
test "however trains report beacons again, the findings are those of reading each once" (
  moved: Move,
  stops: [Stop; 8],
  slide_mm: SlipMm,
  goes_both_ways: Bool,
) {
  var found = List<Findings>()
  for repeats in [false, true] {
    with_red_line(() => {
      Fleet { trains: first_trains(3) }.run(usual => {
        var trip = (if goes_both_ways { usual } else { usual.over(up_the_line) }).leaving(
          midnight(0) + 1h * usual.number
        )
          .stopping_only_at("D")
          .with_moved(beacons[moved.beacon], moved.shift_mm())
        if trip.number == 0 { trip = trip.missing(["B"]) }
        if trip.number == 1 { trip = trip.slipping(leg => leg.slide(slide_mm)) }
        if not repeats { return trip }

        for i, beacon in beacons {
          for pause in stops[i].pauses() { trip = trip.reporting_again(beacon, pause) }
        }

        trip
      })

      found.push(findings())
    })
  }

  expect found[1] == found[0]
}

const friday = 4
const saturday = 5
const sunday = 6

// Each train from t1 on runs from Monday until its last day. A beacon moves before `move_day`.
fn week_with_parking(last_days: [Int], beacon: Str, shift_mm: Int, move_day: Int) -> Findings {
  Fleet { trains: first_trains(last_days.size), days: 7 }.run(trip => {
    if trip.day > last_days[trip.train_index()] { return none }
    trip.with_moved(beacon, if trip.day < move_day { 0 } else { shift_mm })
  })

  findings(days(0, sunday))
}

test "a last beacon that moves while half of the fleet is parked makes a wrong length" {
  last_days = List.filled(4, sunday) + List.filled(4, friday)
  with_red_line(() => {
    expect week_with_parking(last_days, "H", 3000, saturday) == Findings {
      runs_examined: 2016,
      wrong_lengths: [WrongLength { from: "G", to: "H", error_m: 3, trains: first_trains(4) }],
    }
  })
}

test "a beacon that moves while trains are parked is found by the latest three and their ties" {
  (last_days, runs_examined, misplaced) = each<(List<Int>, Int, List<Misplaced>)>(
    ([sunday, sunday, sunday, sunday, friday], 2016, [d_misplaced(4, 20)]),
    ([sunday, sunday, saturday, saturday, friday], 1932, [d_misplaced(4, 20)]),
    ([sunday, sunday, friday, friday, friday], 1848, []),
    ([sunday, sunday, sunday, sunday, sunday], 2100, [d_misplaced(5, 40)]),
  )

  with_red_line(() => {
    expect week_with_parking(last_days + List.filled(3, friday), "D", -3000, saturday)
      == Findings { runs_examined, misplaced }
  })
}

type Weekday = Int where 0 <= it <= 6

// The beacon moves just before the last day of the third latest train, so no earlier one sees that.
test "whenever trains are parked, a move that the latest three have seen is found, as just that" (
  drawn_days: [Weekday; 8],
  inner: Move,
) {
  last_days = drawn_days.map(day => Int(day))
  move_day = last_days.sorted()[5]
  latest = first_trains(8).filter(train => last_days[Int(train[1] - '1')] >= move_day)
  beacon = each<Text>(beacons[inner.beacon], "H")
  shift = Meters.units(inner.shift_mm())

  with_red_line(() => {
    found = week_with_parking(last_days, beacon, inner.shift_mm(), move_day)
    expect found.slippery.is_empty()
    if beacon == "H" {
      expect found.wrong_lengths
        == [WrongLength { from: "G", to: "H", error_m: shift, trains: latest }]
      expect found.misplaced.is_empty()
    } else {
      expect shifts(found) == [(beacon, shift)] and found.misplaced[0].trains == latest
      expect found.wrong_lengths.is_empty()
    }
  })
}
