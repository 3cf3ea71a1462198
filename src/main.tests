// Runs the real server on a simulated network, disk and clock, and tries all of its routes at once.
// scenes/ has its other tests, with a file for each subject, and testing/ has their helpers.
import server/access_test { Customer }
import server/request_search
import server/scenarios
import ./testing/calendar { midnight, today }
import ./testing/replies { runs_on }
import ./testing/requests { Posted, caller, change_wheel, depot, engineer, passage, report }
import ./testing/trips { Trip, first_trains, post_survey, register }

with scenarios

fn token_list(names: [Text]) -> Text {
  names.map(name => "{name}:token-of-{name}-for-tests").join(",")
}

pub fn with_server(scene: fn()) {
  lists = [
    "TRAIN_TOKENS={token_list(first_trains(11))}",
    "ENGINEER_TOKENS={token_list(["erin"])}",
    "DEPOT_TOKENS={token_list(["depot"])}",
  ]

  scenarios.run(main, settings: lists, scene)
}

// The next two tests learn from these requests. They may make them twice, so repeats are allowed.
fn use_the_routes(trip: Trip) {
  post_survey()
  register("t1")
  _ = change_wheel(depot(), "t1", "{midnight(0)}")
  expect report(caller("t1"), trip.passages()).status() == 200
  _ = runs_on(trip.day)
}

test "no sequence of requests breaks a rule or gets a 500" (seed: request_search.Seed) {
  request_search.run(with_server, seed, _ => {
    use_the_routes(Trip("t1", today - 2).with_moved("D", 2000))
    Customer { people: [depot(), engineer(), caller("t1")] }
  })
}

// This finds the routes by itself, so it also covers those that are added later.
test "a train can only post passages, an engineer can only read, and strangers can do neither" {
  set_time_limit(5m)
  access_test.run(
    with_server,
    _ => {
      use_the_routes(Trip("t1", today - 2))
      two_wheels = Posted { ..passage(1, "A", 0), pulses: Map.of_pairs([("v", 1), ("w", 2)]) }
      _ = report(caller("t1"), [two_wheels, Posted { ..passage(2, "B", 9), mode: "mixed" }])
      Customer {
        people: [depot(), engineer(), caller("t1")],
        refused: [
          (caller("t1"), "/* except /passages /healthz"),
          (engineer(), "POST PUT PATCH DELETE /*"),
          (depot(), "POST /passages"),
        ],
      }
    },
    [:shared("/*")],
  )
}
