// What the depot posts about beacons and wheels.
import json
import tasks
import server/scenarios { anonymous, kill, start }
import ../main { with_server }
import ../testing/requests { caller, change_wheel, depot, engineer, place, put_wheel }

with scenarios

const new_year: Str = "2027-01-01T00:00:00Z"

test "a beacon keeps each place that it has had, through a crash" {
  with_server(() => {
    expect place(depot(), new_year, [("A", "10"), ("B", "250.125")]).status() == 204
    expect place(depot(), new_year, [("A", "0")]).status() == 204
    expect place(depot(), "2027-02-01T00:00:00Z", [("B", "252")]).status() == 204
    kill()
    start([])

    listed = engineer().get("/beacons")
    expect listed.int_at("beacons.size") == 3
    expect listed.json_at("beacons.0.position_m") == "0.000"
    expect listed.json_at("beacons.1.position_m") == "250.125"
    expect listed.text_at("beacons.2.since") == "2027-02-01T00:00:00.000Z"
  })
}

test "beacons are listed a thousand at a time" {
  with_server(() => {
    line = List.filled_by(1001, i => ("B{i.zero_pad(4)}", "{i}"))
    listed = line.map(((name, meters)) => (name[..], meters[..]))
    expect place(depot(), new_year, listed).status() == 204

    first = engineer().get("/beacons")
    names = json.parse(first.body).at("beacons").items().map(one => Text(one.at("beacon").text()))
    expect names == line[..1000].map(((name, _)) => name)

    rest = engineer().get("/beacons?cursor={first.text_at("next").percent_encode()}")
    expect rest.int_at("beacons.size") == 1 and rest.text_at("beacons.0.beacon") == "B1000"
    expect not rest.body.contains("next")
  })
}

test "a list of beacons with a mistake in it is refused whole" {
  with_server(() => {
    for mistake in [("A", "5"), ("B", "-1"), ("B", "1000000.001"), ("B/1", "5"), ("", "5")] {
      expect place(depot(), new_year, [("A", "0"), mistake]).status() == 400
    }

    expect place(depot(), "2027-03-02T00:00:00Z", [("A", "0")]).text_at("error") == "in_the_future"
    expect engineer().get("/beacons").int_at("beacons.size") == 0
  })
}

test "only the depot places beacons, and trains don't read them" {
  with_server(() => {
    expect place(anonymous(), new_year, [("A", "0")]).status() == 401
    expect place(caller("stranger"), new_year, [("A", "0")]).status() == 401
    expect place(caller("t1"), new_year, [("A", "0")]).status() == 403
    expect place(engineer(), new_year, [("A", "0")]).status() == 403
    expect caller("t1").get("/beacons").status() == 403
    expect depot().get("/beacons").status() == 200
  })
}

test "a wheel's changes are kept once each, through a new setting, and can be taken back" {
  with_server(() => {
    expect change_wheel(depot(), "t1", new_year).status() == 404
    expect put_wheel(depot(), "t1", setting_mm: 840, pulses_per_turn: 10_000).status() == 204
    for at in ["2027-02-01T00:00:00Z", new_year, "2027-01-01T01:00:00+01:00"] {
      expect change_wheel(depot(), "t1", at).status() == 204
    }

    expect put_wheel(depot(), "t1", setting_mm: 835.5).status() == 204
    shown = engineer().get("/trains/t1/wheels/w")
    expect shown.json_at("setting_mm") == "835.50"
    expect shown.json_at("changes") == `["2027-01-01T00:00:00.000Z","2027-02-01T00:00:00.000Z"]`

    expect depot().delete("/trains/t1/wheels/w/changes/{new_year}").status() == 204
    expect depot().delete("/trains/t1/wheels/w/changes/{new_year}").status() == 404
    expect engineer().get("/trains/t1/wheels/w").json_at("changes")
      == `["2027-02-01T00:00:00.000Z"]`
  })
}

test "changes and a setting that are posted at once are all kept" {
  with_server(() => {
    _ = put_wheel(depot(), "t1", setting_mm: 840)
    replies = simulate(only: [], () => tasks.map_index(3, i => match i {
      0 => put_wheel(depot(), "t1", setting_mm: 835).status()
      else => change_wheel(depot(), "t1", "2027-01-0{i}T00:00:00Z").status()
    }))

    shown = engineer().get("/trains/t1/wheels/w")
    expect replies == [204, 204, 204]
    expect shown.int_at("changes.size") == 2 and shown.json_at("setting_mm") == "835.00"
  })
}

test "a wheel is refused an impossible setting, a change in the future, and other callers" {
  with_server(() => {
    expect put_wheel(depot(), "t1", setting_mm: 0.84).status() == 400
    expect put_wheel(depot(), "t1", setting_mm: 840).status() == 204
    expect change_wheel(depot(), "t1", "2027-03-02T00:00:00Z").status() == 400
    for other in [caller("t1"), engineer()] {
      expect put_wheel(other, "t1", setting_mm: 800).status() == 403
      expect change_wheel(other, "t1", new_year).status() == 403
      expect other.delete("/trains/t1/wheels/w/changes/{new_year}").status() == 403
    }
  })
}
