// Which trains `/faults` lists, and what that leaves out of `/track`.
import server/scenarios { anonymous }
import ../main { with_server }
import ../runs { Mode }
import ../testing/calendar { date, days, midnight, moment, today }
import ../testing/drawn { ShiftMm }
import ../testing/replies { Fault, Findings, Slippery, WrongLength, findings, wheels }
import ../testing/requests { caller, change_wheel, depot, engineer }
import ../testing/trips { Fleet, Leg, Trip, first_trains, post_survey, with_red_line }

with scenarios

const stopping_modes: List<Mode> = [
  :driving,
  :coasting,
  :braking,
  :coasting,
  :driving,
  :coasting,
  :braking,
]

// A fault has to show along the line, so these trains also stop halfway. They brake from C to D and
// G to H going up, and from F to E and B to A going down.
fn Trip.stopping(self) -> Trip { @with_modes(leg => stopping_modes[leg.number]) }

// It slides 4 m wherever it brakes and that's true.
fn Trip.sliding(self, does_slide: fn(Leg) -> Bool) -> Trip {
  @stopping().slipping(leg => if does_slide(leg) { leg.slide() } else { 0 })
}

fn Trip.reporting_mixed(self, does: Bool = true) -> Trip {
  @with_modes(leg => if does and leg.mode != :coasting { :mixed } else { leg.mode })
}

fn Trip.with_two_wheels_on_t1(self) -> Trip {
  if @train == "t1" { @with_wheels([("w", 904), ("x", 904)]) } else { self }
}

fn t1_slides(trip: Trip) -> Trip { trip.sliding(_ => trip.train == "t1") }

// t1 slides twice on C to D, twice on F to E and once on G to H.
fn is_one_of_five(trip: Trip, leg: Leg) -> Bool {
  trip.train == "t1"
    and (((leg.way == "CD" or leg.way == "FE") and trip.number < 4)
      or (leg.way == "GH" and trip.number == 0))
}

fn fault(train: Text, kind: Text, off_runs: Int = 12, runs: Int = 12, day: Int = 0) -> Fault {
  Fault { day: date(day), train, kind, runs, off_runs, wheels: ["w"] }
}

fn slides_on_a_to_b(
  slides: Int,
  braking_runs: Int,
  driving_runs: Int,
  trains: List<Text>,
) -> Slippery {
  Slippery { from: "A", to: "B", slides, braking_runs, driving_runs, worst_m: 4, trains }
}

test "a train that slides whenever it brakes is listed" {
  with_red_line(() => {
    Fleet {}.run(trip => t1_slides(trip))
    expect engineer().get("/faults{days(0, 0)}").body
      == `{"runs_examined":168,"faults":[{"day":"2027-01-04","train":"t1","kind":"slides",`
        + `"runs":12,"off_runs":12,"wheels":["w"]}]}`
  })
}

test "five slides along the line are a fault, unless they're bunched or under a tenth of the runs" {
  (t1_trips, third_on_c_to_d, expected) = each<(Int, Bool, List<Fault>)>(
    (6, false, [fault("t1", "slides", 5, 12)]),
    (6, true, []),
    (25, false, [fault("t1", "slides", 5, 50)]),
    (26, false, []),
  )

  with_red_line(() => {
    Fleet { trips: t1_trips }.run(trip => {
      if trip.train != "t1" and trip.number >= 6 { return none }
      has_third = third_on_c_to_d and trip.train == "t1" and trip.number == 4
      trip.sliding(leg => is_one_of_five(trip, leg) or (has_third and leg.way == "CD"))
    })

    expect findings().faults == expected
  })
}

test "one slide on each of four stretches isn't a fault" {
  with_red_line(() => {
    Fleet {}.run(trip => trip.sliding(_ => trip.train == "t1" and trip.number < 2))
    expect findings().faults.is_empty()
  })
}

test "a wrong length is taken off a train's errors, and its slides on top of that count" {
  with_red_line(() => {
    Fleet {}.run(trip => trip.with_moved("H", -3000).sliding(leg => is_one_of_five(trip, leg)))
    expect findings() == Findings {
      runs_examined: 168,
      wrong_lengths: [WrongLength { from: "G", to: "H", error_m: -3, trains: first_trains(4) }],
      faults: [fault("t1", "slides", 5, 12)],
    }
  })
}

test "one other train isn't enough to compare with" {
  with_red_line(() => {
    Fleet { trains: first_trains(2) }.run(trip => t1_slides(trip))
    expect findings() == Findings { runs_examined: 84 }
  })
}

test "the fault report has the track report's readers and periods" {
  with_red_line(() => {
    Fleet { first_day: today - 9, days: 4 }.run(trip => t1_slides(trip))
    expect findings("").faults.size == 1
    expect depot().get("/faults?from={date(today - 30)}").int_at("faults.size") == 4
    expect caller("t1").get("/faults").status() == 403
      and anonymous().get("/faults").status() == 401
    for query in ["?from={date(today - 31)}", days(1, 0)] {
      refused = engineer().get("/faults{query}")
      expect refused.status() == 400 and refused.text_at("error") == "bad_period"
    }
  })
}

test "a fault from before the year 0 is listed with its day" {
  first_day = (moment("0000-01-01T00:00:00Z") - midnight(0)).seconds() / 86_400 - 1
  with_server(() => {
    post_survey("{midnight(first_day)}")
    Fleet { first_day }.run(trip => t1_slides(trip))
    expect findings("?to=0000-01-01").faults[0].day == "-000001-12-31"
  })
}

test "two trains with bad brakes are listed, but three of four are blamed on the track" {
  braked = ["AB", "CD", "EF", "GH"].map(way => {
    Slippery { ..slides_on_a_to_b(9, 12, 12, first_trains(3)), from: way[..1], to: way[1..] }
  })

  (sliding, faults, slippery) = each<(Int, List<Fault>, List<Slippery>)>(
    (1, [fault("t1", "slides")], []),
    (2, [fault("t1", "slides"), fault("t2", "slides")], []),
    (3, [], braked),
  )

  with_red_line(() => {
    Fleet {}.run(trip => trip.sliding(_ => trip.train_index() < sliding))
    expect findings() == Findings { runs_examined: 168, slippery, faults }
  })
}

test "a stretch where the other trains slide too is slippery, without the faulty train's runs" {
  with_red_line(() => {
    Fleet {}.run(trip => trip.sliding(leg => trip.train == "t1" or leg.way == "BA"))
    expect findings() == Findings {
      runs_examined: 168,
      slippery: [slides_on_a_to_b(9, 9, 12, ["t2", "t3", "t4"])],
      faults: [fault("t1", "slides")],
    }
  })
}

test "reprofiled trains miscount until their changes are posted, and no stretch is slippery" {
  reprofiled = first_trains(2)
  with_red_line(() => {
    Fleet { days: 3 }.run(trip => {
      is_smaller = trip.day == 2 and reprofiled.has(trip.train)
      trip.stopping().slipping(_ => if is_smaller { 3000 } else { 0 })
    })

    faults = reprofiled.map(train => fault(train, "miscounts", 18, 18, day: 2))
    expect findings(days(0, 2)) == Findings { runs_examined: 504, faults }

    for train in reprofiled {
      expect change_wheel(depot(), train, "{midnight(2)}").status() == 204
    }

    expect findings(days(0, 2)) == Findings { runs_examined: 504 }
  })
}

test "a train that miscounts is left out of both the braking and the driving runs" {
  with_red_line(() => {
    Fleet { days: 3 }.run(trip => {
      miscounts = trip.train == "t1" and trip.day == 2
      trip
        .sliding(leg => leg.way == "BA" or miscounts)
        .slipping(_ => if miscounts { -3000 } else { 0 })
    })

    expect findings(days(0, 2)) == Findings {
      runs_examined: 504,
      slippery: [slides_on_a_to_b(33, 33, 33, first_trains(4))],
      faults: [fault("t1", "miscounts", 18, 18, day: 2)],
    }
  })
}

test "a listed train's other days count against the track as usual" {
  with_red_line(() => {
    Fleet { days: 2 }.run(trip => {
      is_faulty = trip.train == if trip.day == 0 { "t1" } else { "t4" }
      is_damp = trip.day == 1 and trip.train_index() < 2
      trip.sliding(leg => is_faulty or (is_damp and leg.way == "BA"))
    })

    expect findings(days(0, 1)) == Findings {
      runs_examined: 336,
      slippery: [slides_on_a_to_b(6, 18, 24, first_trains(2))],
      faults: [fault("t4", "slides", day: 1), fault("t1", "slides", day: 0)],
    }
  })
}

test "a train that spins still has its mixed runs counted as braking runs and slides" {
  with_red_line(() => {
    Fleet {}.run(trip => {
      trip.with_two_wheels_on_t1()
        .sliding(leg => leg.way == "BA")
        .slipping(
          leg => if trip.train == "t1" and leg.mode == :driving { 3000 } else { 0 },
          wheel: "w",
        )
        .reporting_mixed()
    })

    expect findings() == Findings {
      runs_examined: 210,
      slippery: [slides_on_a_to_b(15, 30, 18, first_trains(4))],
      faults: [fault("t1", "spins", 12, 48)],
    }
  })
}

test "a day's faults are listed by train, and a train's slides before its spins" {
  with_red_line(() => {
    Fleet {}.run(trip => {
      trip
        .sliding(_ => trip.train == "t2")
        .slipping(leg => if trip.train_index() < 2 and leg.mode == :driving { 3000 } else { 0 })
    })

    faults: List<Fault> = [fault("t1", "spins"), fault("t2", "slides"), fault("t2", "spins")]
    expect findings() == Findings { runs_examined: 168, faults }
  })
}

// Which trains go wrong on a stretch or beside a beacon, and on which of their trips.
type Mischief = [[Bool; 6]; 4]

// It's 0 for A to B, in either direction.
type StretchNumber = Int where 0 <= it <= 6
fn Leg.stretch(self) -> Int { Int(min(@way[0], @way[1]) - 'A') }

// The trouble is on the third day, so the two before keep each wheel's estimate true.
test "however trains go wrong on just two stretches, none is called faulty" (
  mischief: Mischief,
  troubled: [StretchNumber; 2],
  slips_mm: [ShiftMm; 2],
  reports_mixed: Bool,
) {
  with_red_line(() => {
    Fleet { days: 3 }.run(trip => {
      goes_wrong = trip.day == 2 and mischief[trip.train_index()][trip.number]
      trip.with_two_wheels_on_t1().stopping().reporting_mixed(reports_mixed).slipping(leg => {
        i = troubled.find_where(stretch => stretch == leg.stretch()) else return 0
        if goes_wrong { slips_mm[i] * 5 } else { 0 }
      })
    })

    expect findings(days(0, 2)).faults.is_empty()
  })
}

// The counts are just those of a smaller wheel that's wrong everywhere else, and README.md gives
// this as a limit.
test "miscounts on two stretches that carry most of a wheel's coasting shift its other errors" {
  (last_day, diameter_mm, expected) =
    each<(Int, Text, List<Fault>)>((0, "899.47", [fault("t3", "slides")]), (1, "904.00", []))

  with_red_line(() => {
    Fleet { days: last_day + 1 }.run(trip => {
      is_troubled = trip.train == "t3" and trip.day == last_day and trip.number > 0
      trip.stopping()
        .slipping(leg => if is_troubled and [1, 5].has(leg.stretch()) { 1510 } else { 0 })
    })

    expect wheels().json_at("wheels.2.estimate.diameter_mm") == diameter_mm
    expect findings(days(0, last_day)).faults == expected
  })
}

// Each train has the same errors as the others, on another of its trips that way.
test "however often trains go wrong, none is called faulty if the others do as often" (
  slips_mm: [[ShiftMm; 7]; 6],
  reports_mixed: Bool,
) {
  with_red_line(() => {
    Fleet {}.run(trip => {
      own = slips_mm[(trip.number + 2 * trip.train_index()) % 6]
      trip.stopping().reporting_mixed(reports_mixed).slipping(leg => own[leg.stretch()] * 5)
    })

    expect findings().faults.is_empty()
  })
}
