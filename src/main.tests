// These tests run the real server on a simulated network, disk and clock. It starts on 2027-03-01.
import json
import tasks
import server/access_test { Customer }
import server/request_search
import server/scenarios { Reply, TestClient, anonymous, kill, start }
import ./testing/calendar { moment, today }
import ./testing/requests {
  Posted, caller, depot, engineer, new_year, passage, place, put_back, report,
}
import ./testing/trips { Trip, post_survey, register }

with scenarios

fn token_list(names: [Str]) -> Text {
  names.map(name => "{name}:token-of-{name}-for-tests").join(",")
}

pub fn with_server(scene: fn()) {
  lists = [
    "TRAIN_TOKENS={token_list(["t1", "t2", "t3", "t4", "t5", "t6", "t7", "t8"])}",
    "ENGINEER_TOKENS={token_list(["erin"])}",
    "DEPOT_TOKENS={token_list(["depot"])}",
  ]

  scenarios.run(main, settings: lists, scene)
}

test "a beacon keeps each place that it has had, through a crash" {
  with_server(() => {
    expect place(depot(), new_year, [("A", "10"), ("B", "250.125")]).status() == 204
    expect place(depot(), new_year, [("A", "0")]).status() == 204
    expect place(depot(), "2027-02-01T00:00:00Z", [("B", "252")]).status() == 204
    kill()
    start([])

    listed = engineer().get("/beacons")
    expect listed.int_at("beacons.size") == 3
    expect listed.json_at("beacons.0.position_m") == "0.000"
    expect listed.json_at("beacons.1.position_m") == "250.125"
    expect listed.text_at("beacons.2.since") == "2027-02-01T00:00:00.000Z"
  })
}

test "a list of beacons with a mistake in it is refused whole" {
  with_server(() => {
    for mistake in [("A", "5"), ("B", "-1"), ("B", "1000000.001"), ("B/1", "5"), ("", "5")] {
      expect place(depot(), new_year, [("A", "0"), mistake]).status() == 400
    }

    expect place(depot(), "2027-03-02T00:00:00Z", [("A", "0")]).text_at("error") == "in_the_future"
    expect engineer().get("/beacons").int_at("beacons.size") == 0
  })
}

test "only the depot places beacons, and trains don't read them" {
  with_server(() => {
    expect place(anonymous(), new_year, [("A", "0")]).status() == 401
    expect place(caller("stranger"), new_year, [("A", "0")]).status() == 401
    expect place(caller("t1"), new_year, [("A", "0")]).status() == 403
    expect place(engineer(), new_year, [("A", "0")]).status() == 403
    expect caller("t1").get("/beacons").status() == 403
    expect depot().get("/beacons").status() == 200
  })
}

fn put_wheel(client: TestClient, train: Str, setting_mm: Str) -> Reply {
  client.put("/trains/{train}/wheels/w", "\{\"pulses_per_turn\":10000,\"setting_mm\":{setting_mm}}")
}

fn change_wheel(client: TestClient, train: Str, at: Str) -> Reply {
  client.post("/trains/{train}/wheels/w/changes", json.object().put("at", at).finish())
}

test "a wheel's changes are kept once each, through a new setting, and can be taken back" {
  with_server(() => {
    expect change_wheel(depot(), "t1", new_year).status() == 404
    expect put_wheel(depot(), "t1", "840").status() == 204
    for at in ["2027-02-01T00:00:00Z", new_year, "2027-01-01T01:00:00+01:00"] {
      expect change_wheel(depot(), "t1", at).status() == 204
    }

    expect put_wheel(depot(), "t1", "835.5").status() == 204
    shown = engineer().get("/trains/t1/wheels/w")
    expect shown.json_at("setting_mm") == "835.50"
    expect shown.json_at("changes") == `["2027-01-01T00:00:00.000Z","2027-02-01T00:00:00.000Z"]`

    expect depot().delete("/trains/t1/wheels/w/changes/{new_year}").status() == 204
    expect depot().delete("/trains/t1/wheels/w/changes/{new_year}").status() == 404
    expect engineer().get("/trains/t1/wheels/w").json_at("changes")
      == `["2027-02-01T00:00:00.000Z"]`
  })
}

test "changes and a setting that are posted at once are all kept" {
  with_server(() => {
    _ = put_wheel(depot(), "t1", "840")
    replies = simulate(only: [], () => tasks.map_index(3, i => match i {
      0 => put_wheel(depot(), "t1", "835").status()
      else => change_wheel(depot(), "t1", "2027-01-0{i}T00:00:00Z").status()
    }))

    shown = engineer().get("/trains/t1/wheels/w")
    expect replies == [204, 204, 204]
    expect shown.int_at("changes.size") == 2 and shown.json_at("setting_mm") == "835.00"
  })
}

test "a wheel is refused an impossible setting, a change in the future, and other callers" {
  with_server(() => {
    expect put_wheel(depot(), "t1", "0.84").status() == 400
    expect put_wheel(depot(), "t1", "840").status() == 204
    expect change_wheel(depot(), "t1", "2027-03-02T00:00:00Z").status() == 400
    for other in [caller("t1"), engineer()] {
      expect put_wheel(other, "t1", "800").status() == 403
      expect change_wheel(other, "t1", new_year).status() == 403
      expect other.delete("/trains/t1/wheels/w/changes/{new_year}").status() == 403
    }
  })
}

fn runs_on(day: Str) -> Reply { engineer().get("/trains/t1/wheels/w/runs?day={day}") }

test "a missed beacon joins two stretches, and a late report splits them again" {
  with_server(() => {
    expect runs_on("2027-02-20").status() == 404
    _ = put_wheel(depot(), "t1", "840")
    _ = report(caller("t1"), [
      passage(3, "C", 30_000),
      passage(1, "A", 100),
      passage(4, "A", 60_000),
    ])
    expect runs_on("2027-02-20").int_at("runs.size") == 0

    _ = place(depot(), new_year, [("A", "0"), ("B", "150.001"), ("C", "400.003")])
    joined = runs_on("2027-02-20")
    expect joined.json_at("runs.0.length_m") == "400.003"
      and joined.int_at("runs.0.pulses") == 29_900
    expect joined.json_at("runs.0.mode") == "null" and joined.text_at("runs.1.mode") == "coasting"
    expect joined.json_at("runs.1.missed") == `["B"]`

    _ = report(caller("t1"), [passage(2, "B", 11_000)])
    split = runs_on("2027-02-20")
    expect split.json_at("runs.0.length_m") == "150.001" and split.int_at("runs.0.pulses") == 10_900
    expect split.json_at("runs.1.length_m") == "250.002" and split.int_at("runs.1.pulses") == 19_000
  })
}

test "a run over midnight belongs to the day on which it ends" {
  with_server(() => {
    _ = put_wheel(depot(), "t1", "840")
    _ = place(depot(), new_year, [("A", "0"), ("B", "150")])
    _ = report(caller("t1"), [passage(959, "A", 0), passage(960, "B", 11_000)])
    expect runs_on("2027-02-20").int_at("runs.size") == 0
    expect runs_on("2027-02-21").text_at("runs.0.at") == "2027-02-21T00:00:00.000Z"
  })
}

test "there's no run between two trips, or from more than two days before its own" {
  with_server(() => {
    _ = put_wheel(depot(), "t1", "840")
    _ = place(depot(), new_year, [("A", "0"), ("B", "150")])
    end = passage(2, "B", 11_000)
    (start, run_count) = each<(Posted, Int)>(
      (Posted { ..passage(1, "A", 0), trip: "another" }, 0),
      (Posted { ..passage(1, "A", 0), at: moment("2027-02-18T00:00:00Z") }, 1),
      (Posted { ..passage(1, "A", 0), at: moment("2027-02-17T23:59:59Z") }, 0),
    )

    expect report(caller("t1"), [start, end]).status() == 200
    expect runs_on("2027-02-20").int_at("runs.size") == run_count
  })
}

// Returns each of that day's runs as the names of its two beacons.
fn stretches_run(day: Str) -> List<Text> {
  reply = runs_on(day)
  List.filled_by(reply.int_at("runs.size"), i => {
    "{reply.text_at("runs.{i}.from")}-{reply.text_at("runs.{i}.to")}"
  })
}

test "a train that starts a new trip at a beacon keeps its runs on both sides of it" {
  with_server(() => {
    _ = put_wheel(depot(), "t1", "840")
    _ = place(depot(), new_year, [("A", "0"), ("B", "150"), ("C", "300")])
    last = passage(2, "B", 11_000)
    _ = report(caller("t1"), [
      passage(1, "A", 0),
      last,
      Posted { ..passage(1, "B", 0), trip: "trip-2", at: last.at },
      Posted { ..passage(2, "C", 11_000), trip: "trip-2", at: last.at + 1m },
    ])

    expect stretches_run("2027-02-20") == ["A-B", "B-C"]
  })
}

test "a trip keeps its own order within a tick that it shares with the next" {
  with_server(() => {
    post_survey()
    register("t1")
    eight = moment("2027-02-20T08:00:00Z")
    _ = report(caller("t1"), [
      Posted { ..passage(1, "A", 0), trip: "a", at: eight },
      Posted { ..passage(2, "B", 300_000), trip: "a", at: eight + 20s },
      Posted { ..passage(3, "C", 600_000), trip: "a", at: eight + 20s },
      Posted { ..passage(0, "C", 0), trip: "b", at: eight + 20s },
      Posted { ..passage(1, "D", 300_000), trip: "b", at: eight + 40s },
    ])

    expect stretches_run("2027-02-20") == ["A-B", "B-C", "C-D"]
    for i in 0..3 {
      expect runs_on("2027-02-20").text_at("runs.{i}.mode") == "coasting"
    }
  })
}

// A trip has three stretches or more. A coarse clock may not tick on those at its ends, or before
// the next trip begins.
type FewStretches = Int where 0 <= it <= 2
data TripShape { quick_at_start: FewStretches, quick_at_end: FewStretches, pauses_after: Bool }

test "however trips share the clock's ticks, each stretch that was run is listed once, in order" (
  trips: [TripShape; 4],
  restarts_numbers: Bool,
  reuses_names: Bool,
) {
  with_server(() => {
    names = List.filled_by(30, i => ("B{i}", "{i * 100}"))
    _ = place(depot(), new_year, names.map(((name, meters)) => (name[..], meters[..])))
    _ = put_wheel(depot(), "t1", "840")

    var passages = List<Posted>(), beacon = 0, at = moment("2027-02-20T08:00:00Z")
    for n, shape in trips {
      trip = "trip-{if reuses_names { n % 2 } else { n }}"
      for i in 0..=shape.quick_at_start + 3 + shape.quick_at_end {
        if i > 0 { beacon += 1 }
        if shape.quick_at_start < i <= shape.quick_at_start + 3 { at += 1s }
        number = if restarts_numbers { i } else { passages.size }
        passages.push(Posted { ..passage(number, "B{beacon}", i * 1000), trip, at })
      }

      if shape.pauses_after { at += 1s }
    }

    expect report(caller("t1"), passages).int_at("stored") == passages.size
    expect stretches_run("2027-02-20") == List.filled_by(beacon, i => "B{i}-B{i + 1}")
  })
}

// The next two tests learn from these requests. They may make them twice, so repeats are allowed.
fn use_the_routes(trip: Trip) {
  post_survey()
  register("t1")
  _ = change_wheel(depot(), "t1", new_year)
  expect report(caller("t1"), trip.passages()).status() == 200
  _ = runs_on("2027-02-27")
}

test "no sequence of requests breaks a rule or gets a 500" (seed: request_search.Seed) {
  request_search.run(with_server, seed, _ => {
    use_the_routes(Trip("t1", today - 2).with_moved("D", 2000))
    Customer { people: [depot(), engineer(), caller("t1")] }
  })
}

// This finds the routes by itself, so it also covers those that are added later.
test "a train can only post passages, an engineer can only read, and strangers can do neither" {
  set_time_limit(5m)
  access_test.run(
    with_server,
    _ => {
      use_the_routes(Trip("t1", today - 2))
      two_wheels = Posted { ..passage(1, "A", 0), pulses: Map.of_pairs([("v", 1), ("w", 2)]) }
      _ = report(caller("t1"), [two_wheels, Posted { ..passage(2, "B", 9), mode: "mixed" }])
      Customer {
        people: [depot(), engineer(), caller("t1")],
        refused: [
          (caller("t1"), "/* except /passages /healthz"),
          (engineer(), "POST PUT PATCH DELETE /*"),
          (depot(), "POST /passages"),
        ],
      }
    },
    [:shared("/*")],
  )
}
