// Which runs `/runs` makes of a train's passages. Most are written by hand, since no usual trip
// has their gaps, resets and shared times.
import server/scenarios
import ../main { with_server }
import ../testing/calendar { date, days, midnight }
import ../testing/replies { Findings, column, diameters, findings, runs_on, stretches_run, wheels }
import ../testing/requests { Posted, caller, depot, passage, place, report }
import ../testing/trips { Trip, post_all, post_survey, register, surveyed_at, with_red_line }

with scenarios

test "a missed beacon joins two stretches, and a late report splits them again" {
  with_server(() => {
    expect runs_on(0).status() == 404
    register("t1")
    _ = report(caller("t1"), [
      passage(3, "C", 30_000),
      passage(1, "A", 100),
      passage(4, "A", 60_000),
    ])
    expect runs_on(0).int_at("runs.size") == 0

    _ = place(depot(), surveyed_at, [("A", "0"), ("B", "150.001"), ("C", "400.003")])
    joined = runs_on(0)
    expect joined.json_at("runs.0.length_m") == "400.003"
      and joined.int_at("runs.0.pulses") == 29_900
    expect joined.json_at("runs.0.mode") == "null" and joined.text_at("runs.1.mode") == "coasting"
    expect joined.json_at("runs.1.missed") == `["B"]`

    _ = report(caller("t1"), [passage(2, "B", 11_000)])
    split = runs_on(0)
    expect split.json_at("runs.0.length_m") == "150.001" and split.int_at("runs.0.pulses") == 10_900
    expect split.json_at("runs.1.length_m") == "250.002" and split.int_at("runs.1.pulses") == 19_000
  })
}

test "a run over midnight belongs to the day on which it ends" {
  with_server(() => {
    register("t1")
    _ = place(depot(), surveyed_at, [("A", "0"), ("B", "150")])
    _ = report(caller("t1"), [passage(959, "A", 0), passage(960, "B", 11_000)])
    expect runs_on(0).int_at("runs.size") == 0
    expect runs_on(1).text_at("runs.0.at") == "{date(1)}T00:00:00.000Z"
  })
}

test "there's no run between two trips, or from more than two days before its own" {
  with_server(() => {
    register("t1")
    _ = place(depot(), surveyed_at, [("A", "0"), ("B", "150")])
    end = passage(2, "B", 11_000)
    (start, run_count) = each<(Posted, Int)>(
      (Posted { ..passage(1, "A", 0), trip: "another" }, 0),
      (Posted { ..passage(1, "A", 0), at: midnight(-2) }, 1),
      (Posted { ..passage(1, "A", 0), at: midnight(-2) - 1s }, 0),
    )

    expect report(caller("t1"), [start, end]).status() == 200
    expect runs_on(0).int_at("runs.size") == run_count
  })
}

test "a train that starts a new trip at a beacon keeps its runs on both sides of it" {
  with_server(() => {
    register("t1")
    _ = place(depot(), surveyed_at, [("A", "0"), ("B", "150"), ("C", "300")])
    last = passage(2, "B", 11_000)
    _ = report(caller("t1"), [
      passage(1, "A", 0),
      last,
      Posted { ..passage(1, "B", 0), trip: "trip-2", at: last.at },
      Posted { ..passage(2, "C", 11_000), trip: "trip-2", at: last.at + 1m },
    ])

    expect stretches_run(0) == ["A-B", "B-C"]
  })
}

test "a trip keeps its own order within a tick that it shares with the next" {
  with_server(() => {
    post_survey()
    register("t1")
    eight = midnight(0) + 8h
    _ = report(caller("t1"), [
      Posted { ..passage(1, "A", 0), trip: "a", at: eight },
      Posted { ..passage(2, "B", 300_000), trip: "a", at: eight + 20s },
      Posted { ..passage(3, "C", 600_000), trip: "a", at: eight + 20s },
      Posted { ..passage(0, "C", 0), trip: "b", at: eight + 20s },
      Posted { ..passage(1, "D", 300_000), trip: "b", at: eight + 40s },
    ])

    expect stretches_run(0) == ["A-B", "B-C", "C-D"]
    for i in 0..3 { expect runs_on(0).text_at("runs.{i}.mode") == "coasting" }
  })
}

// A trip has three stretches or more. A coarse clock may not tick on those at its ends, or before
// the next trip begins.
type FewStretches = Int where 0 <= it <= 2
data TripShape { quick_at_start: FewStretches, quick_at_end: FewStretches, pauses_after: Bool }

test "however trips share the clock's ticks, each stretch that was run is listed once, in order" (
  trips: [TripShape; 4],
  restarts_numbers: Bool,
  reuses_names: Bool,
) {
  with_server(() => {
    names = List.filled_by(30, i => ("B{i}", "{i * 100}"))
    _ = place(depot(), surveyed_at, names.map(((name, meters)) => (name[..], meters[..])))
    register("t1")

    var passages = List<Posted>(), beacon = 0, at = midnight(0) + 8h
    for n, shape in trips {
      trip = "trip-{if reuses_names { n % 2 } else { n }}"
      for i in 0..=shape.quick_at_start + 3 + shape.quick_at_end {
        if i > 0 { beacon += 1 }
        if shape.quick_at_start < i <= shape.quick_at_start + 3 { at += 1s }
        number = if restarts_numbers { i } else { passages.size }
        passages.push(Posted { ..passage(number, "B{beacon}", i * 1000), trip, at })
      }

      if shape.pauses_after { at += 1s }
    }

    expect report(caller("t1"), passages).int_at("stored") == passages.size
    expect stretches_run(0) == List.filled_by(beacon, i => "B{i}-B{i + 1}")
  })
}

test "a passage that leaves a wheel out is a lost report to that wheel alone" {
  with_red_line(() => {
    for wheel in ["v", "w"] { register("t1", wheel) }

    for number in 0..6 {
      var passages = Trip("t1", number: number).with_wheels([("v", 904), ("w", 904)]).passages()
      if number == 0 { _ = passages[3].pulses.swap_remove("w") }
      post_all("t1", passages)
    }

    expect runs_on(0, wheel: "v").int_at("runs.size") == 42 and runs_on(0).int_at("runs.size") == 41
    expect runs_on(0).json_at("runs.2")
      == `{"at":"2027-01-04T08:04:00.000Z","track":"red","from":"C","to":"E","missed":["D"],`
        + `"length_m":600.000,"pulses":600000,"mode":null,"error_m":0.000}`

    for i, (wheel, run_count) in [("v", "30"), ("w", "28")] {
      listed = diameters(days(0, 0), wheel: wheel)
      expect column(listed, "estimates", "diameter_mm") == ["904.00"]
      expect column(listed, "estimates", "runs") == [run_count]
      expect wheels().json_at("wheels.{i}.estimate") == listed.json_at("estimates.0")
    }

    expect findings() == Findings { runs_examined: 83 }
  })
}
