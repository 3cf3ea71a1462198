// Which stretches `/track` calls unusable, because their runs have too large an error.
import server/scenarios
import ../testing/calendar { days, midnight }
import ../testing/drawn { InnerBeacon }
import ../testing/replies { Findings, Unusable, findings, statuses }
import ../testing/requests { depot, place }
import ../testing/trips { Fleet, beacons, first_trains, surveyed_at, with_red_line }

with scenarios

// Returns the entry for a stretch where each of that many trains has six runs left out.
fn unusable(from: Text, to: Text, train_count: Size) -> Unusable {
  Unusable { from, to, runs: train_count * 6, trains: first_trains(train_count) }
}

test "the stretches beside a badly mistyped beacon are unusable, until it's posted again" {
  (since, runs_examined) = each<(Text, Int)>((surveyed_at, 168), ("{midnight(0) + 23h}", 120))
  with_red_line(() => {
    Fleet {}.run(trip => trip)
    _ = place(depot(), surveyed_at, [("D", "9000")])
    expect findings()
      == Findings { runs_examined: 120, unusable: [unusable("C", "D", 4), unusable("E", "D", 4)] }

    _ = place(depot(), since, [("D", "900")])
    expect findings() == Findings { runs_examined }
  })
}

test "a stretch is only unusable if two trains' runs are left out, and outnumber the others" {
  (train_count, miscounting, runs_examined, listed) = each<(Size, Size, Int, List<Unusable>)>(
    (4, 3, 150, [unusable("G", "H", 3)]),
    (4, 2, 156, []),
    (1, 1, 36, []),
  )

  with_red_line(() => {
    Fleet { trains: first_trains(train_count) }.run(trip => {
      if trip.train_index() < miscounting { trip.with_moved("H", 200_000) } else { trip }
    })

    expect findings() == Findings { runs_examined, unusable: listed }
  })
}

// It's at least a meter from every beacon's real place.
type MistypedMeters = Int where 1 <= it <= 20_000 and it % 300 != 0

// The trains coast all the way on the first two days, so that no mistake costs them their
// estimates.
test "wherever a beacon is wrongly posted, the report names it, and accounts for every run" (
  meters: MistypedMeters,
  inner: InnerBeacon,
) {
  beacon = beacons[each<Int>(0, inner, 7)]
  with_red_line(() => {
    Fleet { trains: first_trains(3), days: 3 }.run(trip => {
      if trip.day < 2 { trip.with_modes(_ => :coasting) } else { trip }
    })

    _ = place(depot(), surveyed_at, [(beacon, "{meters}")])
    found = findings(days(0, 2))
    expect found.misplaced.any(one => one.beacon == beacon)
      or found.wrong_lengths.any(one => one.from == beacon or one.to == beacon)
      or found.unusable.any(one => one.from == beacon or one.to == beacon)
    expect found.slippery.is_empty()
    expect found.runs_examined + found.unusable.sum(one => one.runs) == 378
  })
}

// B to C then overlaps D to E, and those are half of the coasting runs that imply a possible size.
test "a mistyped beacon that costs the wheels their estimates leaves no run examined or left out" {
  with_red_line(() => {
    Fleet { trains: first_trains(3) }.run(trip => trip)
    _ = place(depot(), surveyed_at, [("C", "901")])
    expect statuses() == ["t1 unknown", "t2 unknown", "t3 unknown"]
    expect findings() == Findings { runs_examined: 0 }
  })
}

// From H on to A is 300 m, where the survey has 2,100 m between them.
test "a circle line's closing stretch is unusable" {
  with_red_line(() => {
    Fleet { trains: first_trains(2) }.run(trip => {
      trip.over("ABCDEFGHA")
        .with_modes(leg => match leg.way {
          "GH" => :braking
          "HA" => :coasting
          else => leg.mode
        })
        .slipping(leg => if leg.way == "HA" { 300_000 - 2_100_000 } else { 0 })
    })

    expect findings() == Findings { runs_examined: 84, unusable: [unusable("A", "H", 2)] }
  })
}

test "two neighbors that are posted at the same position have no stretch to list" {
  with_red_line(() => {
    _ = place(depot(), surveyed_at, [("H", "1800")])
    Fleet {}.run(trip => trip)
    expect findings() == Findings { runs_examined: 144 }
  })
}
