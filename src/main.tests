// These tests run the real server on a simulated network, disk and clock. It starts on 2027-03-01.
import json
import math
import tasks
import server/access_test { Customer }
import server/request_search
import server/scenarios { Reply, TestClient, anonymous, kill, start }
import ./testing/calendar { moment }
import ./testing/requests {
  Posted, caller, depot, engineer, new_year, passage, place, put_back, report,
}
import ./testing/replies { statuses }

with scenarios

fn token_list(names: [Str]) -> Text {
  names.map(name => "{name}:token-of-{name}-for-tests").join(",")
}

pub fn with_server(scene: fn()) {
  lists = [
    "TRAIN_TOKENS={token_list(["t1", "t2", "t3", "t4", "t5", "t6", "t7", "t8"])}",
    "ENGINEER_TOKENS={token_list(["erin"])}",
    "DEPOT_TOKENS={token_list(["depot"])}",
  ]

  scenarios.run(main, settings: lists, scene)
}

test "a beacon keeps each place that it has had, through a crash" {
  with_server(() => {
    expect place(depot(), new_year, [("A", "10"), ("B", "250.125")]).status() == 204
    expect place(depot(), new_year, [("A", "0")]).status() == 204
    expect place(depot(), "2027-02-01T00:00:00Z", [("B", "252")]).status() == 204
    kill()
    start([])

    listed = engineer().get("/beacons")
    expect listed.int_at("beacons.size") == 3
    expect listed.json_at("beacons.0.position_m") == "0.000"
    expect listed.json_at("beacons.1.position_m") == "250.125"
    expect listed.text_at("beacons.2.since") == "2027-02-01T00:00:00.000Z"
  })
}

test "a list of beacons with a mistake in it is refused whole" {
  with_server(() => {
    for mistake in [("A", "5"), ("B", "-1"), ("B", "1000000.001"), ("B/1", "5"), ("", "5")] {
      expect place(depot(), new_year, [("A", "0"), mistake]).status() == 400
    }

    expect place(depot(), "2027-03-02T00:00:00Z", [("A", "0")]).text_at("error") == "in_the_future"
    expect engineer().get("/beacons").int_at("beacons.size") == 0
  })
}

test "only the depot places beacons, and trains don't read them" {
  with_server(() => {
    expect place(anonymous(), new_year, [("A", "0")]).status() == 401
    expect place(caller("stranger"), new_year, [("A", "0")]).status() == 401
    expect place(caller("t1"), new_year, [("A", "0")]).status() == 403
    expect place(engineer(), new_year, [("A", "0")]).status() == 403
    expect caller("t1").get("/beacons").status() == 403
    expect depot().get("/beacons").status() == 200
  })
}

fn put_wheel(client: TestClient, train: Str, setting_mm: Str) -> Reply {
  client.put("/trains/{train}/wheels/w", "\{\"pulses_per_turn\":10000,\"setting_mm\":{setting_mm}}")
}

fn change_wheel(client: TestClient, train: Str, at: Str) -> Reply {
  client.post("/trains/{train}/wheels/w/changes", json.object().put("at", at).finish())
}

test "a wheel's changes are kept once each, through a new setting, and can be taken back" {
  with_server(() => {
    expect change_wheel(depot(), "t1", new_year).status() == 404
    expect put_wheel(depot(), "t1", "840").status() == 204
    for at in ["2027-02-01T00:00:00Z", new_year, "2027-01-01T01:00:00+01:00"] {
      expect change_wheel(depot(), "t1", at).status() == 204
    }

    expect put_wheel(depot(), "t1", "835.5").status() == 204
    shown = engineer().get("/trains/t1/wheels/w")
    expect shown.json_at("setting_mm") == "835.50"
    expect shown.json_at("changes") == `["2027-01-01T00:00:00.000Z","2027-02-01T00:00:00.000Z"]`

    expect depot().delete("/trains/t1/wheels/w/changes/{new_year}").status() == 204
    expect depot().delete("/trains/t1/wheels/w/changes/{new_year}").status() == 404
    expect engineer().get("/trains/t1/wheels/w").json_at("changes")
      == `["2027-02-01T00:00:00.000Z"]`
  })
}

test "changes and a setting that are posted at once are all kept" {
  with_server(() => {
    _ = put_wheel(depot(), "t1", "840")
    replies = simulate(only: [], () => tasks.map_index(3, i => match i {
      0 => put_wheel(depot(), "t1", "835").status()
      else => change_wheel(depot(), "t1", "2027-01-0{i}T00:00:00Z").status()
    }))

    shown = engineer().get("/trains/t1/wheels/w")
    expect replies == [204, 204, 204]
    expect shown.int_at("changes.size") == 2 and shown.json_at("setting_mm") == "835.00"
  })
}

test "a wheel is refused an impossible setting, a change in the future, and other callers" {
  with_server(() => {
    expect put_wheel(depot(), "t1", "0.84").status() == 400
    expect put_wheel(depot(), "t1", "840").status() == 204
    expect change_wheel(depot(), "t1", "2027-03-02T00:00:00Z").status() == 400
    for other in [caller("t1"), engineer()] {
      expect put_wheel(other, "t1", "800").status() == 403
      expect change_wheel(other, "t1", new_year).status() == 403
      expect other.delete("/trains/t1/wheels/w/changes/{new_year}").status() == 403
    }
  })
}

fn runs_on(day: Str) -> Reply { engineer().get("/trains/t1/wheels/w/runs?day={day}") }

test "a missed beacon joins two stretches, and a late report splits them again" {
  with_server(() => {
    expect runs_on("2027-02-20").status() == 404
    _ = put_wheel(depot(), "t1", "840")
    _ = report(caller("t1"), [
      passage(3, "C", 30_000),
      passage(1, "A", 100),
      passage(4, "A", 60_000),
    ])
    expect runs_on("2027-02-20").int_at("runs.size") == 0

    _ = place(depot(), new_year, [("A", "0"), ("B", "150.001"), ("C", "400.003")])
    joined = runs_on("2027-02-20")
    expect joined.json_at("runs.0.length_m") == "400.003"
      and joined.int_at("runs.0.pulses") == 29_900
    expect joined.json_at("runs.0.mode") == "null" and joined.text_at("runs.1.mode") == "coasting"
    expect joined.json_at("runs.1.missed") == `["B"]`

    _ = report(caller("t1"), [passage(2, "B", 11_000)])
    split = runs_on("2027-02-20")
    expect split.json_at("runs.0.length_m") == "150.001" and split.int_at("runs.0.pulses") == 10_900
    expect split.json_at("runs.1.length_m") == "250.002" and split.int_at("runs.1.pulses") == 19_000
  })
}

test "a run over midnight belongs to the day on which it ends" {
  with_server(() => {
    _ = put_wheel(depot(), "t1", "840")
    _ = place(depot(), new_year, [("A", "0"), ("B", "150")])
    _ = report(caller("t1"), [passage(959, "A", 0), passage(960, "B", 11_000)])
    expect runs_on("2027-02-20").int_at("runs.size") == 0
    expect runs_on("2027-02-21").text_at("runs.0.at") == "2027-02-21T00:00:00.000Z"
  })
}

test "there's no run between two trips, or from more than two days before its own" {
  with_server(() => {
    _ = put_wheel(depot(), "t1", "840")
    _ = place(depot(), new_year, [("A", "0"), ("B", "150")])
    end = passage(2, "B", 11_000)
    (start, run_count) = each<(Posted, Int)>(
      (Posted { ..passage(1, "A", 0), trip: "another" }, 0),
      (Posted { ..passage(1, "A", 0), at: moment("2027-02-18T00:00:00Z") }, 1),
      (Posted { ..passage(1, "A", 0), at: moment("2027-02-17T23:59:59Z") }, 0),
    )

    expect report(caller("t1"), [start, end]).status() == 200
    expect runs_on("2027-02-20").int_at("runs.size") == run_count
  })
}

// Returns each of that day's runs as the names of its two beacons.
fn stretches_run(day: Str) -> List<Text> {
  reply = runs_on(day)
  List.filled_by(reply.int_at("runs.size"), i => {
    "{reply.text_at("runs.{i}.from")}-{reply.text_at("runs.{i}.to")}"
  })
}

test "a train that starts a new trip at a beacon keeps its runs on both sides of it" {
  with_server(() => {
    _ = put_wheel(depot(), "t1", "840")
    _ = place(depot(), new_year, [("A", "0"), ("B", "150"), ("C", "300")])
    last = passage(2, "B", 11_000)
    _ = report(caller("t1"), [
      passage(1, "A", 0),
      last,
      Posted { ..passage(1, "B", 0), trip: "trip-2", at: last.at },
      Posted { ..passage(2, "C", 11_000), trip: "trip-2", at: last.at + 1m },
    ])

    expect stretches_run("2027-02-20") == ["A-B", "B-C"]
  })
}

test "a trip keeps its own order within a tick that it shares with the next" {
  with_server(() => {
    _ = RedLine([])
    eight = moment("2027-02-20T08:00:00Z")
    _ = report(caller("t1"), [
      Posted { ..passage(1, "A", 0), trip: "a", at: eight },
      Posted { ..passage(2, "B", 300_000), trip: "a", at: eight + 20s },
      Posted { ..passage(3, "C", 600_000), trip: "a", at: eight + 20s },
      Posted { ..passage(0, "C", 0), trip: "b", at: eight + 20s },
      Posted { ..passage(1, "D", 300_000), trip: "b", at: eight + 40s },
    ])

    expect stretches_run("2027-02-20") == ["A-B", "B-C", "C-D"]
    for i in 0..3 {
      expect runs_on("2027-02-20").text_at("runs.{i}.mode") == "coasting"
    }
  })
}

// A trip has three stretches or more. A coarse clock may not tick on those at its ends, or before
// the next trip begins.
type FewStretches = Int where 0 <= it <= 2
data TripShape { quick_at_start: FewStretches, quick_at_end: FewStretches, pauses_after: Bool }

test "however trips share the clock's ticks, each stretch that was run is listed once, in order" (
  trips: [TripShape; 4],
  restarts_numbers: Bool,
  reuses_names: Bool,
) {
  with_server(() => {
    names = List.filled_by(30, i => ("B{i}", "{i * 100}"))
    _ = place(depot(), new_year, names.map(((name, meters)) => (name[..], meters[..])))
    _ = put_wheel(depot(), "t1", "840")

    var passages = List<Posted>(), beacon = 0, at = moment("2027-02-20T08:00:00Z")
    for n, shape in trips {
      trip = "trip-{if reuses_names { n % 2 } else { n }}"
      for i in 0..=shape.quick_at_start + 3 + shape.quick_at_end {
        if i > 0 { beacon += 1 }
        if shape.quick_at_start < i <= shape.quick_at_start + 3 { at += 1s }
        number = if restarts_numbers { i } else { passages.size }
        passages.push(Posted { ..passage(number, "B{beacon}", i * 1000), trip, at })
      }

      if shape.pauses_after { at += 1s }
    }

    expect report(caller("t1"), passages).int_at("stored") == passages.size
    expect stretches_run("2027-02-20") == List.filled_by(beacon, i => "B{i}-B{i + 1}")
  })
}

// Eight beacons, B0 to B7, 400 m apart.
fn place_line(since: Str = new_year) {
  names = List.filled_by(8, i => ("B{i}", "{i * 400}"))
  expect place(depot(), since, names.map(((name, meters)) => (name[..], meters[..]))).status()
    == 204
}

// Posts a trip up the line by a wheel of this size. The train drives to B1, brakes from B6 and
// coasts between. `rolled` is how far the wheel has really rolled at each beacon, in meters.
fn ride(train: Str, start: Str, diameter_mm: F64, rolled: fn(Int) -> F64) {
  passages = List.filled_by(8, i => {
    count = rolled(i) * 1000.0 / (math.pi * diameter_mm) * 10_000.0
    Posted {
      ..passage(i, "B{i}", count.round().to_int() else panic("it's finite")),
      trip: "trip-{moment(start).seconds()}",
      at: moment(start) + 1m * i,
      mode: if i <= 1 { "driving" } else if i == 7 { "braking" } else { "coasting" },
    }
  })

  expect report(caller(train), passages).status() == 200
}

fn true_line(beacon: Int) -> F64 { F64(beacon) * 400.0 }

fn diameters(query: Str) -> List<Text> {
  reply = engineer().get("/trains/t1/wheels/w/diameters{query}")
  List.filled_by(reply.int_at("estimates.size"), i => reply.json_at("estimates.{i}.diameter_mm"))
}

test "a diameter is followed over time, and a change that's posted late splits its estimates" {
  with_server(() => {
    place_line()
    _ = put_wheel(depot(), "t1", "840")
    ride("t1", "2027-01-05T08:00:00Z", 800.0, true_line)
    ride("t1", "2027-02-04T08:00:00Z", 790.0, true_line)
    ride("t1", "2027-02-05T08:00:00Z", 840.0, true_line)
    expect diameters("") == ["790.00", "815.00"]

    _ = change_wheel(depot(), "t1", "2027-02-05T02:00:00Z")
    expect diameters("?from=2027-01-05") == ["800.00", "790.00", "840.00"]
    expect diameters("?from=2027-01-06&to=2027-02-04") == ["790.00"]
  })
}

test "a long history has each day's estimate once, wherever its months are cut" {
  with_server(() => {
    place_line()
    _ = put_wheel(depot(), "t1", "840")
    for day in 0..5 {
      ride("t1", "2027-02-0{day + 1}T08:00:00Z", 830.0 - F64(day), true_line)
    }

    // The first 31 days end on each day from January 31 to February 6.
    for first in 1..=7 {
      expect diameters("?from=2027-01-0{first}")
        == ["830.00", "829.50", "829.00", "828.00", "827.00"]
    }
  })
}

test "a period that's backward or too long is refused" {
  with_server(() => {
    _ = put_wheel(depot(), "t1", "840")
    for query in ["from=2027-02-02&to=2027-02-01", "from=2026-01-01&to=2027-01-02", "to=soon"] {
      expect engineer().get("/trains/t1/wheels/w/diameters?{query}").status() == 400
    }

    for query in ["?from=2026-01-01&to=2027-01-01", "?to=9999-12-31", "?to=0000-01-01"] {
      expect diameters(query).is_empty()
    }
  })
}

test "a worn wheel is listed until its setting is updated, and a changed one starts afresh" {
  with_server(() => {
    place_line()
    for train in ["t1", "t2", "t3"] { _ = put_wheel(depot(), train, "840") }

    ride("t1", "2027-01-05T08:00:00Z", 835.0, true_line)
    ride("t2", "2027-02-20T08:00:00Z", 839.0, true_line)
    expect statuses() == ["t1 needs_update", "t2 ok", "t3 unknown"]
    expect statuses("?status=needs_update") == ["t1 needs_update"]
    expect statuses("?status=needs_update&tolerance_mm=0.5").size == 2
    expect engineer().get("/wheels").json_at("wheels.0.estimate.diameter_mm") == "835.00"

    _ = put_wheel(depot(), "t1", "835")
    _ = change_wheel(depot(), "t2", "2027-02-22T02:00:00Z")
    expect statuses() == ["t1 ok", "t2 unknown", "t3 unknown"]

    ride("t2", "2027-02-22T08:00:00Z", 820.0, true_line)
    expect statuses() == ["t1 ok", "t2 needs_update", "t3 unknown"]
  })
}

test "a short move in the yard doesn't cost a parked train its estimate" {
  with_server(() => {
    place_line()
    _ = put_wheel(depot(), "t1", "840")
    ride("t1", "2027-02-01T08:00:00Z", 835.0, true_line)
    _ = report(caller("t1"), [passage(1, "B0", 0)])
    expect statuses() == ["t1 needs_update"]
  })
}

test "a train whose clock is as far back as a time can go doesn't spoil the reports" {
  with_server(() => {
    earliest = "-016298-09-09T13:14:57Z"
    place_line(since: earliest)
    _ = put_wheel(depot(), "t1", "840")
    ride("t1", earliest, 800.0, true_line)
    expect statuses() == ["t1 needs_update"]

    ride("t1", "2027-02-27T08:00:00Z", 839.0, true_line)
    expect statuses() == ["t1 ok"] and diameters("") == ["839.00"]
    expect track().int_at("runs_examined") == 7
  })
}

test "wear leaves no error, and a slide leaves its own length" {
  with_server(() => {
    place_line()
    _ = put_wheel(depot(), "t1", "840")
    ride("t1", "2027-02-20T08:00:00Z", 800.0, i => if i == 7 { 2796.5 } else { true_line(i) })
    errors = List.filled_by(7, i => runs_on("2027-02-20").json_at("runs.{i}.error_m"))
    expect errors[..6].all(error => error == "0.000") and errors[6] == "-3.500"
  })
}

fn track(query: Str = "") -> Reply { engineer().get("/track{query}") }

fn with_b3_moved(beacon: Int) -> F64 {
  true_line(beacon) + if beacon == 3 { 2.0 } else { 0.0 }
}

test "the track report covers the last 7 days unless asked, and 31 at most" {
  with_server(() => {
    place_line()
    _ = put_wheel(depot(), "t1", "840")
    ride("t1", "2027-02-22T23:57:00Z", 840.0, true_line)
    expect track().int_at("runs_examined") == 5
    expect track("?from=2027-01-30").int_at("runs_examined") == 7
    expect track("?from=2027-01-29").text_at("error") == "bad_period"
  })
}

test "no sequence of requests breaks a rule or gets a 500" (seed: request_search.Seed) {
  request_search.run(with_server, seed, _ => {
    place_line()
    _ = put_wheel(depot(), "t1", "840")
    _ = change_wheel(depot(), "t1", new_year)
    ride("t1", "2027-02-27T08:00:00Z", 840.0, with_b3_moved)
    _ = runs_on("2027-02-27")
    Customer { people: [depot(), engineer(), caller("t1")] }
  })
}

// This finds the routes by itself, so it also covers those that are added later.
test "a train can only post passages, an engineer can only read, and strangers can do neither" {
  set_time_limit(5m)
  access_test.run(
    with_server,
    _ => {
      place_line()
      _ = put_wheel(depot(), "t1", "840")
      _ = change_wheel(depot(), "t1", new_year)
      ride("t1", "2027-02-27T08:00:00Z", 840.0, true_line)
      two_wheels = Posted { ..passage(1, "B0", 0), pulses: Map.of_pairs([("v", 1), ("w", 2)]) }
      _ = report(caller("t1"), [two_wheels, Posted { ..passage(2, "B1", 9), mode: "mixed" }])
      _ = runs_on("2027-02-27")
      Customer {
        people: [depot(), engineer(), caller("t1")],
        refused: [
          (caller("t1"), "/* except /passages /healthz"),
          (engineer(), "POST PUT PATCH DELETE /*"),
          (depot(), "POST /passages"),
        ],
      }
    },
    [:shared("/*")],
  )
}

// Track `red` has beacons A to H, surveyed every 300 m. On its trains, a pulse is a millimeter.
const red_beacons: List<Text> = ["A", "B", "C", "D", "E", "F", "G", "H"]
const red_trains: List<Text> = ["t1", "t2", "t3"]

// `shifts_mm` says how far up the track beacons really are from their surveyed places.
type RedLine { shifts_mm: Map<Text, Int>, trip_count: Int = 0 }

fn post_red_survey(since: Str, unposted: [Text] = []) {
  surveyed = List
    .filled_by(8, i => (red_beacons[i], "{i * 300}"))
    .filter(((name, _)) => not unposted.has(name))
  expect place(depot(), since, surveyed.map(((name, meters)) => (name[..], meters[..]))).status()
    == 204
}

fn RedLine.new(shifts_mm: [(Text, Int)], unposted: [Text] = []) -> RedLine {
  post_red_survey(new_year, unposted)
  for train in red_trains {
    wheel = `{"pulses_per_turn":2840,"setting_mm":904}`
    expect depot().put("/trains/{train}/wheels/w", wheel).status() == 204
  }

  RedLine { shifts_mm: Map.of_pairs(shifts_mm) }
}

// Returns a trip over the beacons that `route` spells. The train drives over its first stretch,
// coasts over the next ones, and brakes over its last, where it may slide.
fn RedLine.next_trip(edit self, route: Str, slide_mm: Int = 0) -> List<Posted> {
  positions = List.filled_by(route.size, i => {
    beacon = route[i..i + 1]
    300_000 * Int(route[i] - 'A') + (@shifts_mm.get(beacon) else 0)
  })

  passages = List.filled_by(route.size, i => {
    is_last = i == route.size - 1
    rolled = (positions[i] - positions[0]).abs() - if is_last { slide_mm } else { 0 }
    Posted {
      ..passage(@trip_count * 10 + i, route[i..i + 1], rolled),
      trip: "trip-{@trip_count}",
      mode: if i <= 1 { "driving" } else if is_last { "braking" } else { "coasting" },
    }
  })

  @trip_count += 1
  passages
}

fn red_findings(list: Str) -> Text { track("?from=2027-02-20&to=2027-02-20").json_at(list) }

fn expect_only_wrong_lengths(entries: [Text]) {
  expect red_findings("slippery_stretches") == "[]" and red_findings("misplaced_beacons") == "[]"
  expect red_findings("wrong_lengths") == "[{entries.join(",")}]"
}

// What a train reports for the way between two beacons, and how much too far its wheel rolls there.
data Way { mode: Text, slip_mm: Int = 0 }

// Each train makes six trips, up and down the line in turn. `unusual` is given the train and a way,
// such as "DE", and returns none if the train does there what `next_trip` says.
fn RedLine.morning(edit self, unusual: fn(Str, Str) -> Way?, first_route: Str = "ABCDEFGH") {
  for train in red_trains {
    for n in 0..6 {
      route = if n == 0 { first_route } else if n % 2 == 0 { "ABCDEFGH" } else { "HGFEDCBA" }
      var passages = @next_trip(route), slipped = 0
      for i in 1..passages.size {
        if unusual(train, route[i - 1..i + 1]) is some(way) {
          passages[i].mode = way.mode
          slipped += way.slip_mm
        }

        passages[i].pulses["w"] += slipped
      }

      expect report(caller(train), passages).status() == 200
    }
  }
}

// Trains drive wherever they'd have coasted, unless both beacons are among those that are spelled.
fn coasting_only(beacons: Str, way: Str) -> Way? {
  is_last = way == "GH" or way == "BA"
  if is_last or way.bytes.all(beacon => beacons.has(beacon)) { return none }
  Way { mode: "driving" }
}

fn expect_nothing_known() {
  expect statuses() == ["t1 unknown", "t2 unknown", "t3 unknown"]
  expect red_findings("runs_examined") == "0"
  expect_only_wrong_lengths([])
}

test "a moved beacon on the only stretch where trains coast doesn't pass for wear" {
  with_server(() => {
    var line = RedLine([("E", -3000)])
    line.morning((_, way) => coasting_only("DE", way))
    expect_nothing_known()
  })
}

test "coasting on three stretches is enough to tell a moved beacon from wear" {
  with_server(() => {
    var line = RedLine([("E", -3000)])
    line.morning((_, way) => coasting_only("CDEF", way))
    expect statuses() == ["t1 ok", "t2 ok", "t3 ok"]
    for i in 0..3 {
      expect engineer().get("/wheels").json_at("wheels.{i}.estimate.diameter_mm") == "904.00"
    }

    expect red_findings("misplaced_beacons.size") == "1"
    expect red_findings("misplaced_beacons.0.beacon") == `"E"`
    expect red_findings("misplaced_beacons.0.shift_m") == "-3.000"
    expect red_findings("wrong_lengths") == "[]" and red_findings("slippery_stretches") == "[]"
  })
}

test "coasting on two stretches isn't enough, even if a missed beacon joins them" {
  with_server(() => {
    var line = RedLine([])
    line.morning((_, way) => coasting_only("CDE", way), each("ABCDEFGH", "ABCEFGH"))
    expect_nothing_known()
  })
}
