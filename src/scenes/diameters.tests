// A wheel's estimates in `/diameters`, and its status in `/wheels`.
import server/scenarios
import ../testing/calendar { date, days, midnight, today }
import ../testing/replies { Findings, column, diameters, findings, runs_on, statuses, wheels }
import ../testing/requests { Posted, change_wheel, depot, passage, put_wheel }
import ../testing/trips { Fleet, Trip, first_trains, post_all, register, with_red_line }
import ../units { Millimeters }

with scenarios

fn estimated(query: Str) -> List<Text> { column(diameters(query), "estimates", "diameter_mm") }

test "a diameter is followed over time, and a change that's posted late splits its estimates" {
  with_red_line(() => {
    register("t1")
    Trip("t1", day: 1).with_size(800).post()
    Trip("t1", day: 31).with_size(790).post()
    Trip("t1", day: 32).with_size(840).post()
    expect estimated("") == ["790.00", "815.00"]

    _ = change_wheel(depot(), "t1", "{midnight(32) + 2h}")
    expect estimated("?from={date(1)}") == ["800.00", "790.00", "840.00"]
    expect estimated(days(2, 31)) == ["790.00"]
  })
}

test "a long history has each day's estimate once, wherever its months are cut" {
  with_red_line(() => {
    Fleet { trains: ["t1"], first_day: 30, days: 5, trips: 1 }.run(trip => {
      trip.with_size(Millimeters(830 - (trip.day - 30)))
    })

    // The first 31 days end on each day from the one before those trips to the one after.
    for first in -1..=5 {
      expect estimated("?from={date(first)}") == ["830.00", "829.50", "829.00", "828.00", "827.00"]
    }
  })
}

test "a worn wheel is listed until its setting is updated, and a changed one starts afresh" {
  with_red_line(() => {
    for train in first_trains(3) { register(train, setting_mm: 840) }

    Trip("t1", day: 1).with_size(835).post()
    Trip("t2", today - 9).with_size(839).post()
    expect statuses() == ["t1 needs_update", "t2 ok", "t3 unknown"]
    expect statuses("?status=needs_update") == ["t1 needs_update"]
    expect statuses("?status=needs_update&tolerance_mm=0.5").size == 2
    expect wheels().json_at("wheels.0.estimate.diameter_mm") == "835.00"

    register("t1", setting_mm: 835)
    _ = change_wheel(depot(), "t2", "{midnight(today - 7) + 2h}")
    expect statuses() == ["t1 ok", "t2 unknown", "t3 unknown"]

    Trip("t2", today - 7).with_size(820).post()
    expect statuses() == ["t1 ok", "t2 needs_update", "t3 unknown"]
  })
}

test "a short move in the yard doesn't cost a parked train its estimate" {
  with_red_line(() => {
    register("t1", setting_mm: 840)
    Trip("t1").with_size(835).post()
    post_all("t1", [Posted { ..passage(1, "A", 0), at: midnight(19) + 8h }])
    expect statuses() == ["t1 needs_update"]
  })
}

test "wear leaves no error, and a slide leaves its own length" {
  with_red_line(() => {
    register("t1")
    Trip("t1").with_size(800).slipping(leg => leg.slide(3500)).post()
    expect column(runs_on(0), "runs", "error_m") == List.filled(6, Text("0.000")) + ["-3.500"]
  })
}

// It drives wherever it would have coasted, unless both beacons are among those that are spelled.
fn Trip.coasting_only(self, beacons: Str) -> Trip {
  @with_modes(leg => {
    is_allowed = beacons.contains(leg.from()) and beacons.contains(leg.to())
    if leg.mode == :coasting and not is_allowed { :driving } else { leg.mode }
  })
}

fn expect_nothing_known() {
  expect statuses() == ["t1 unknown", "t2 unknown", "t3 unknown"]
  expect findings() == Findings { runs_examined: 0 }
}

test "a moved beacon on the only stretch where trains coast doesn't pass for wear" {
  with_red_line(() => {
    Fleet { trains: first_trains(3) }.run(trip => trip.with_moved("E", -3000).coasting_only("DE"))
    expect_nothing_known()
  })
}

test "coasting on three stretches is enough to tell a moved beacon from wear" {
  with_red_line(() => {
    Fleet { trains: first_trains(3) }.run(trip => trip.with_moved("E", -3000).coasting_only("CDEF"))
    expect statuses() == ["t1 ok", "t2 ok", "t3 ok"]
    expect column(wheels(), "wheels", "estimate.diameter_mm") == ["904.00", "904.00", "904.00"]

    found = findings()
    expect found.misplaced.map(one => "{one.beacon} {one.shift_m}") == ["E -3.000"]
    expect found.wrong_lengths.is_empty() and found.slippery.is_empty()
  })
}

test "coasting on two stretches isn't enough, even if a missed beacon joins them" {
  missed = each<List<Text>>([], ["D"])
  with_red_line(() => {
    Fleet { trains: first_trains(3) }.run(trip => {
      trip.coasting_only("CDE").missing(if trip.number == 0 { missed } else { [] })
    })

    expect_nothing_known()
  })
}

test "a corrected `pulses_per_turn` applies to the wheel's past" {
  with_red_line(() => {
    Fleet { trains: ["t1"] }.run(trip => trip)
    expect put_wheel(depot(), "t1", pulses_per_turn: 2830).status() == 204

    listed = diameters(days(0, 0))
    expect estimated(days(0, 0)) == ["900.82"] and listed.int_at("estimates.0.runs") == 30
    expect wheels().json_at("wheels.0.estimate") == listed.json_at("estimates.0")
    expect statuses() == ["t1 needs_update"]
    expect column(runs_on(0), "runs", "error_m") == List.filled(42, Text("0.001"))
    expect findings() == Findings { runs_examined: 42 }
  })
}
