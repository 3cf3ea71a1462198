// What `/track` says when several things are wrong at once, or one after the other.
import server/scenarios
import ../testing/calendar { days }
import ../testing/replies { Findings, Misplaced, Slippery, WrongLength, findings }
import ../testing/trips { Fleet, first_trains, up_the_line, with_red_line }

with scenarios

fn d_misplaced(trains: List<Text>, agreeing_crossings: Int, crossings: Int) -> Misplaced {
  Misplaced { beacon: "D", position_m: 900, shift_m: -3, trains, agreeing_crossings, crossings }
}

test "each finding lists its trains by name, whatever order they post in" {
  with_red_line(() => {
    Fleet { trains: ["t9", "t10", "t11"] }.run(trip => {
      trip
        .with_moved("D", -3000)
        .with_moved("H", 3000)
        .slipping(leg => if leg.way == "BA" { leg.slide() } else { 0 })
    })

    trains: List<Text> = ["t10", "t11", "t9"]
    expect findings() == Findings {
      runs_examined: 126,
      misplaced: [d_misplaced(trains, 15, 15)],
      slippery: [
        Slippery {
          from: "A",
          to: "B",
          slides: 9,
          braking_runs: 9,
          driving_runs: 9,
          worst_m: 4,
          trains,
        },
      ],
      wrong_lengths: [WrongLength { from: "G", to: "H", error_m: 3, trains }],
    }
  })
}

test "slides beside a misplaced beacon are counted at their own size, and its other side is sound" {
  with_red_line(() => {
    Fleet {}.run(usual => {
      trip = usual.with_moved("D", -3000)
      if trip.number != 0 and trip.number != 2 { return trip }
      trip
        .with_modes(leg => match leg.way {
          "CD" => :braking
          "DE" => :driving
          else => leg.mode
        })
        .slipping(leg => if leg.way == "CD" { leg.slide() } else { 0 })
    })

    trains = first_trains(4)
    expect findings() == Findings {
      runs_examined: 168,
      misplaced: [d_misplaced(trains, 16, 20)],
      slippery: [Slippery { from: "C", to: "D", slides: 8, braking_runs: 8, worst_m: 4, trains }],
    }
  })
}

// README.md gives this and the next as limits.
test "a beacon that moves hides the slides before that, unless just the earlier days are asked for" {
  (friday, sunday) = (4, 6)
  with_red_line(() => {
    Fleet { days: 7 }.run(trip => {
      if trip.day > friday { return trip.with_moved("H", -3000) }
      trip.slipping(leg => if leg.way == "GH" { leg.slide() } else { 0 })
    })

    trains = first_trains(4)
    expect findings(days(0, sunday)) == Findings {
      runs_examined: 1176,
      wrong_lengths: [WrongLength { from: "G", to: "H", error_m: -3, trains }],
    }

    expect findings(days(0, friday)) == Findings {
      runs_examined: 840,
      slippery: [
        Slippery {
          from: "G",
          to: "H",
          slides: 60,
          braking_runs: 60,
          driving_runs: 60,
          worst_m: 4,
          trains,
        },
      ],
    }
  })
}

test "a wrong length over a missed beacon isn't taken off a shorter stretch inside it" {
  with_red_line(() => {
    Fleet {}.run(usual => {
      var trip = usual.over(up_the_line)
      for beacon in ["D", "E", "F", "G", "H"] { trip = trip.with_moved(beacon, -3000) }

      if trip.train_index() < 2 { return trip.stopping_only_at("D") }
      trip.with_modes(_ => :coasting).missing(["D"])
    })

    expect findings() == Findings {
      runs_examined: 156,
      slippery: [
        Slippery {
          from: "C",
          to: "D",
          slides: 12,
          braking_runs: 12,
          worst_m: 3,
          trains: ["t1", "t2"],
        },
      ],
      wrong_lengths: [WrongLength { from: "C", to: "E", error_m: -3, trains: ["t3", "t4"] }],
    }
  })
}
