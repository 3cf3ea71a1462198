// Which stretches `/track` calls slippery, and that a mistake in the survey doesn't pass for one.
import server/scenarios
import ../main { with_server }
import ../runs { Mode }
import ../testing/calendar { today }
import ../testing/drawn { InnerBeacon, ShiftMm }
import ../testing/replies {
  Findings, Slippery, WrongLength, column, findings, runs_on, statuses, stretches_run,
}
import ../testing/trips { Fleet, beacons, first_trains, post_survey, with_red_line }
import ../units { Meters }

with scenarios

const three = first_trains(3)

fn slides_on_g_to_h(slides: Int, worst_m: Meters, trains: List<Text>) -> Slippery {
  Slippery { from: "G", to: "H", slides, braking_runs: 3, worst_m, trains }
}

test "a stretch where trains slide is reported, and isn't taken for wear or a moved beacon" {
  with_red_line(() => {
    Fleet { trains: three, first_day: today - 2, trips: 1 }.run(trip => {
      trip.slipping(leg => leg.slide(3000 * trip.train_index()))
    })

    expect findings("")
      == Findings { runs_examined: 21, slippery: [slides_on_g_to_h(2, 6, ["t2", "t3"])] }
    expect statuses() == ["t1 ok", "t2 ok", "t3 ok"]
  })
}

test "a short stretch where trains only ever brake stays slippery" {
  with_red_line(() => {
    Fleet { trains: three, trips: 1 }.run(trip => trip.with_moved("H", -3000))
    expect findings() == Findings { runs_examined: 21, slippery: [slides_on_g_to_h(3, 3, three)] }
  })
}

test "a stretch can have a wrong length and be slippery too" {
  with_red_line(() => {
    Fleet { trains: three, trips: 2 }.run(trip => {
      does_slide = trip.number == 0 and trip.train != "t3"
      trip.with_moved("H", -3000).slipping(leg => if does_slide { leg.slide() } else { 0 })
    })

    expect findings() == Findings {
      runs_examined: 42,
      slippery: [Slippery { ..slides_on_g_to_h(2, 4, ["t1", "t2"]), driving_runs: 3 }],
      wrong_lengths: [WrongLength { from: "G", to: "H", error_m: -3, trains: three }],
    }
  })
}

// A slide counts from 1.5 m on a stretch of 300 m.
type ShortfallMm = Int where 500 <= it <= 40_000
type SlideMm = Int where 1500 <= it <= 40_000

test "on a stretch that's too short, just the real slides are counted, at their own size" (
  shortfall_mm: ShortfallMm,
  slide_mm: SlideMm,
) {
  with_red_line(() => {
    Fleet { trains: three, trips: 3 }.run(usual => {
      trip = usual.with_moved("H", -shortfall_mm)
      if trip.number < 2 { return trip }
      if trip.train == "t3" { return none }
      trip.slipping(leg => leg.slide(slide_mm))
    })

    slides = slides_on_g_to_h(2, Meters.units(slide_mm), ["t1", "t2"])
    expect findings().slippery == [Slippery { ..slides, braking_runs: 5, driving_runs: 3 }]
  })
}

// Any of the beacons may have moved, which also covers any mistake in the survey. Every stretch is
// run both ways, and the way over the missed beacon only once.
test "wherever the beacons are, rails with good grip aren't called slippery" (
  shifts_mm: [ShiftMm; 8],
  missed: InnerBeacon,
) {
  with_red_line(() => {
    Fleet { trains: three, trips: 4 }.run(usual => {
      if usual.number == 2 { return none }
      var trip = if usual.number == 3 { usual.missing([beacons[missed]]) } else { usual }
      for i, beacon in beacons { trip = trip.with_moved(beacon, shifts_mm[i]) }

      trip
    })

    expect findings().slippery.is_empty()
  })
}

// Every train spins 3 m on every run between the two beacons, where it also brakes.
fn spins(from: Text, to: Text) -> Slippery {
  Slippery { from, to, braking_runs: 18, spins: 18, driving_runs: 18, worst_m: 3, trains: three }
}

fn spin_at_a_station_between_d_and_e(reported: Mode) {
  station = ["DE", "ED"]
  Fleet { trains: three }.run(trip => {
    trip
      .with_modes(leg => if station.has(leg.way) { reported } else { leg.mode })
      .slipping(leg => if station.has(leg.way) { 3000 } else { 0 })
  })
}

test "spins at a station between two beacons are counted if trains report `mixed`" {
  with_red_line(() => {
    spin_at_a_station_between_d_and_e(:mixed)
    expect findings() == Findings { runs_examined: 126, slippery: [spins("D", "E")] }
  })
}

test "spins at a station look like a wrong length if trains only report `braking`" {
  with_red_line(() => {
    spin_at_a_station_between_d_and_e(:braking)
    expect findings() == Findings {
      runs_examined: 126,
      wrong_lengths: [WrongLength { from: "D", to: "E", error_m: 3, trains: three }],
    }
  })
}

test "spins at a station whose beacon hasn't been posted are counted" {
  with_server(() => {
    post_survey(except: ["D"])
    Fleet { trains: three }.run(trip => {
      trip
        .with_modes(leg => {
          if leg.to() == "D" { :braking } else if leg.from() == "D" { :driving } else { leg.mode }
        })
        .slipping(leg => if leg.from() == "D" { 3000 } else { 0 })
    })

    expect findings() == Findings { runs_examined: 108, slippery: [spins("C", "E")] }
    modes = column(runs_on(0), "runs", "mode")
    for i, stretch in stretches_run(0) {
      expect (modes[i] == `"mixed"`) == (stretch == "C-E" or stretch == "E-C")
    }
  })
}
