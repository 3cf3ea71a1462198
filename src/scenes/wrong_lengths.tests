// Which stretches `/track` gives a wrong length, and that poor grip never passes for one.
import server/scenarios
import ../main { with_server }
import ../runs { Mode }
import ../testing/calendar { days, midnight }
import ../testing/drawn { SlipMm }
import ../testing/replies { Findings, WrongLength, findings }
import ../testing/requests { depot, engineer, place }
import ../testing/trips {
  Fleet, Trip, beacons, first_trains, post_survey, up_the_line, with_red_line,
}
import ../units { Meters }

with scenarios

const three = first_trains(3)

fn wrong(from: Text, to: Text, error_m: Meters, trains: List<Text> = three) -> WrongLength {
  WrongLength { from, to, error_m, trains }
}

test "a moved last beacon makes its stretch a wrong length, and not slippery" {
  with_red_line(() => {
    Fleet { trains: three, trips: 2 }.run(trip => trip.with_moved("H", 3000))
    expect findings() == Findings { runs_examined: 42, wrong_lengths: [wrong("G", "H", 3)] }

    // Nor is the longer stretch that a train runs when it misses G.
    for train in ["t1", "t2"] {
      Trip(train, number: 3).with_moved("H", 3000).missing(["G"]).post()
    }

    expect findings() == Findings { runs_examined: 54, wrong_lengths: [wrong("G", "H", 3)] }
  })
}

test "two moved neighbors make a wrong length on each side of them" {
  with_red_line(() => {
    Fleet { trains: three, trips: 2 }.run(trip => trip.with_moved("F", 3000).with_moved("G", 3000))
    expect findings()
      == Findings { runs_examined: 42, wrong_lengths: [wrong("E", "F", 3), wrong("G", "H", -3)] }
  })
}

test "a length that has just changed isn't outvoted by the trips before" {
  with_red_line(() => {
    Fleet { trains: three, trips: 12 }.run(trip => {
      if trip.number < 8 { trip } else { trip.with_moved("H", 3000) }
    })

    expect findings() == Findings { runs_examined: 252, wrong_lengths: [wrong("G", "H", 3)] }
  })
}

test "one train alone doesn't make a length wrong" {
  with_red_line(() => {
    Fleet { trains: ["t1"], trips: 2 }.run(trip => trip.with_moved("H", 3000))
    expect engineer().get("/track{days(-6, 0)}").body
      == `{"runs_examined":14,"misplaced_beacons":[],"slippery_stretches":[],"wrong_lengths":[],`
        + `"unusable_stretches":[]}`
  })
}

test "wrong lengths are in order of position, and end when their beacon is placed again" {
  with_red_line(() => {
    Fleet { trains: ["t3", "t1"], trips: 3 }.run(trip => {
      if trip.train == "t3" and trip.number == 2 { return none }
      trip.with_moved("A", 1000).with_moved("H", 3000)
    })

    a_to_b = wrong("A", "B", -1, ["t1", "t3"])
    expect findings().wrong_lengths == [a_to_b, wrong("G", "H", 3, ["t1", "t3"])]

    _ = place(depot(), "{midnight(0) + 23h}", [("H", "2103")])
    expect findings().wrong_lengths == [a_to_b]
  })
}

// Every braking run from C to D slides 0.5 m. On their last trip, t1 and t2 coast there instead.
test "small slides don't make a length wrong, unless coasting runs are half a meter off too" {
  (error_mm, wrong_lengths) = each<(Int, List<WrongLength>)>(
    (-200, []),
    (-499, []),
    (-500, [wrong("C", "D", -0.5, first_trains(4))]),
  )

  with_red_line(() => {
    Fleet {}.run(usual => {
      trip = usual.over(up_the_line).stopping_only_at("D")
      if trip.number < 5 or trip.train_index() >= 2 { return trip.slipping(leg => leg.slide(500)) }
      trip
        .with_modes(leg => if leg.way == "CD" { :coasting } else { leg.mode })
        .slipping(leg => if leg.way == "CD" { error_mm } else { 0 })
    })

    expect findings() == Findings { runs_examined: 168, wrong_lengths }
  })
}

test "trains that spin away from a station whose beacon they missed don't make a length wrong" {
  with_red_line(() => {
    Fleet { trains: first_trains(2), trips: 2 }.run(trip => {
      trip.over(up_the_line)
        .stopping_only_at("G")
        .slipping(leg => if leg.way == "GH" { 3000 } else { 0 })
        .missing(if trip.number == 1 { ["G"] } else { [] }, sends_mixed: false)
    })

    found = findings()
    expect found.wrong_lengths.is_empty() and found.slippery.map(one => one.from) == ["G"]
  })
}

// What a train does on a stretch, and how far its wheel then slides or spins.
type Step = coasting | braking(SlipMm) | driving(SlipMm)

// On a stretch, a train brakes if it has a `slide_mm`, even of 0, and drives if it has a `spin_mm`.
data Handling { slide_mm: SlipMm? = none, spin_mm: SlipMm? = none }

fn Step.handling(self) -> Handling {
  match self {
    :coasting => Handling {}
    :braking(slide_mm) => Handling { slide_mm }
    :driving(spin_mm) => Handling { spin_mm }
  }
}

table true_mode(has_braked: Bool, has_driven: Bool) -> Mode {
  false | false => :coasting
  false | true  => :driving
  true  | false => :braking
  true  | true  => :mixed
}

// It goes up the line, and has a `Handling` for each stretch.
fn Trip.handled(self, handling: [Handling]) -> Trip {
  modes = handling.map(one => true_mode(one.slide_mm is not none, one.spin_mm is not none))
  slips_mm = handling.map(one => (one.spin_mm else 0) - (one.slide_mm else 0))
  @over(up_the_line).with_modes(leg => modes[leg.number]).slipping(leg => slips_mm[leg.number])
}

// Such trips give a wheel its estimate.
fn Trip.coasting_up(self) -> Trip { @over(up_the_line).with_modes(_ => :coasting) }

// The trains all slide and spin alike, which is when that looks most like a mistake in the survey.
test "however trains lose their grip and miss beacons, a sound survey has no wrong length" (
  steps: [Step; 7],
  is_missed: [Bool; 8],
) {
  missed = beacons.filter(beacon => is_missed[Int(beacon[0] - 'A')])
  with_red_line(() => {
    Fleet { trains: three, trips: 5 }.run(trip => {
      if trip.number == 0 { return trip.coasting_up() }
      trip.handled(steps.map(step => step.handling()))
        .missing(if trip.number % 2 == 0 { missed } else { [] }, sends_mixed: false)
    })

    expect findings().wrong_lengths.is_empty()
  })
}

type BeaconFate = seen | never_read | not_posted

fn beacons_with(fate: BeaconFate, fates: [BeaconFate]) -> List<Text> {
  beacons.filter(beacon => fates[Int(beacon[0] - 'A')] == fate)
}

// Every trip is the same, so no other run shows what trains do on a part of a joined one.
test "if trains report their modes truly, no slide or spin makes a length wrong" (
  handling: [Handling; 7],
  fates: [BeaconFate; 8],
) {
  with_server(() => {
    post_survey(except: beacons_with(:not_posted, fates))
    Fleet { trains: three, trips: 5 }.run(trip => {
      if trip.number < 2 { return trip.coasting_up() }
      trip.handled(handling).missing(beacons_with(:never_read, fates))
    })

    expect findings().wrong_lengths.is_empty()
  })
}
