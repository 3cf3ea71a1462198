// The reports don't depend on how passages arrive, or on whether the survey is posted again.
import random
import server/scenarios
import ../testing/calendar { days, midnight }
import ../testing/replies { Findings, Slippery, column, diameters, findings, runs_on, wheels }
import ../testing/requests { Posted, caller, depot, engineer, place, put_back, report }
import ../testing/trips {
  Fleet, Trip, first_trains, post_all, post_survey, register, with_red_line,
}

with scenarios

const three = first_trains(3)

fn every_report() -> List<Text> {
  fleet = ["/track", "/faults"].map(route => engineer().get("{route}{days(-6, 0)}").body)
  fleet + [wheels().body] + three.flat_map(train => {
    [runs_on(0, train), diameters(days(0, 0), train)].map(reply => reply.body)
  })
}

// Returns every report on a day with a moved beacon, a wrong length, slides and a missed beacon.
// `send` posts each train's passages.
fn reports_after(send: fn(Text, List<Posted>)) -> List<Text> {
  var reports = List<Text>()
  with_red_line(() => {
    for train in three {
      register(train)
      trips = [
        Trip(train, number: 0).slipping(leg => if train == "t3" { 0 } else { leg.slide() }),
        Trip(train, number: 1),
        Trip(train, number: 2).over("ABCDEFG").missing(["B"]),
      ]

      send(
        train,
        trips.flat_map(trip => trip.with_moved("D", 2000).with_moved("H", -3000).passages()),
      )
    }

    found = findings()
    expect (found.misplaced.size, found.slippery.size, found.wrong_lengths.size) == (1, 1, 1)
    reports = every_report()
  })

  reports
}

test "reports are the same however passages are shuffled, batched and repeated" (seed: u64) {
  in_order = reports_after((train, passages) => post_all(train, passages))

  var rng = random.new(seed)
  shuffled = reports_after((train, passages) => {
    var sent = passages + passages.filter(_ => rng.below(3) == 0), stored = 0
    rng.shuffle(edit sent)
    for batch in sent.chunks(3 + rng.below(10)) {
      stored += report(caller(train), batch).int_at("stored")
    }

    expect stored == passages.size
  })

  expect shuffled == in_order
}

// G is 2 m up the track, and two trains slide 4 m each time that they brake from B to A.
fn morning_with_two_faults() {
  Fleet { trains: three }.run(trip => {
    trip.with_moved("G", 2000)
      .slipping(leg => if leg.way == "BA" and trip.train != "t3" { leg.slide() } else { 0 })
  })
}

test "posting the survey again clears nothing, but putting a beacon back clears its stretches" {
  slides = Slippery {
    from: "A",
    to: "B",
    slides: 6,
    braking_runs: 9,
    driving_runs: 9,
    worst_m: 4,
    trains: ["t1", "t2"],
  }

  with_red_line(() => {
    morning_with_two_faults()
    night = "{midnight(0) + 23h}"
    post_survey(night)
    found = findings()
    expect found.misplaced.map(one => "{one.beacon} {one.shift_m}") == ["G 2.000"]
    expect found == Findings { runs_examined: 126, misplaced: found.misplaced, slippery: [slides] }

    expect put_back(night, "G", "1800").status() == 204
    expect findings() == Findings { runs_examined: 90, slippery: [slides] }

    // Each beacon is listed twice, and G's second placement is the last but two.
    expect column(engineer().get("/beacons"), "beacons", "put_back")
      == List.filled_by(16, i => "{i == 13}")
  })
}

// They're counted from 08:00, and a trip leaves at each of the first six.
type HalfHour = Int where 0 <= it <= 8
data Posting { half_hour: HalfHour, is_moved: Bool, is_put_back: Bool }

fn time_of(half_hour: Int) -> Moment { midnight(0) + 8h + 30m * half_hour }

// The depot has posted G at 1800 m or 1802 m a few times, in any order, and now posts the whole
// line as it was at a time between those, which may be during a trip.
test "whatever was posted before, posting beacons where they already were changes no report" (
  postings: [Posting; 3],
  again: HalfHour,
) {
  with_red_line(() => {
    morning_with_two_faults()
    var g_is_at = Text("1800"), g_since = 0
    for one in postings {
      since = "{time_of(one.half_hour)}"
      meters = if one.is_moved { "1802" } else { "1800" }
      reply = if one.is_put_back {
        put_back(since, "G", meters)
      } else {
        place(depot(), since, [("G", meters)])
      }

      expect reply.status() == 204
      if g_since <= one.half_hour <= again {
        g_is_at = meters
        g_since = one.half_hour
      }
    }

    before = every_report()
    since = "{time_of(again) + 5m}"
    post_survey(since, except: ["G"])
    expect place(depot(), since, [("G", g_is_at)]).status() == 204
    expect every_report() == before
  })
}
