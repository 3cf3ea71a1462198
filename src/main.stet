// Compares metro wheel rotations with the known distances between track beacons, to tell wheel wear
// from slippery track, misplaced beacons and faulty trains. NOTES.md lists the rules that must
// always hold.

import cores
import settings
import system
import server/config
import server/http
import server/saved_state
import server/saved_state_disk
import ./access { Callers }
import ./beacon_routes
import ./fault_routes
import ./passage_routes
import ./state { database }
import ./track_routes
import ./wheel_report_routes
import ./wheel_routes

fn add_routes(edit router: http.Router<Text>) {
  beacon_routes.add_routes(edit router)
  wheel_routes.add_routes(edit router)
  passage_routes.add_routes(edit router)

  // A report takes turns with the trains' requests, and may use 40 times `cpu` in all, which is
  // more than its time limit. It holds a month of a train's counts, and may hold a tally for each
  // wheel, stretch and day. For 100 trains of 12 wheels on a line of 400 beacons, that's over 1
  // GiB.
  router.with(http.Options { time_limit: 2m, cpu: 5s, memory: 2 << 30 }, reports => {
    wheel_report_routes.add_routes(edit reports)
    track_routes.add_routes(edit reports)
    fault_routes.add_routes(edit reports)
  })

  router.health("/healthz", () => true)
}

fn main() {
  system.private_file_modes()
  host = settings.host("HOST") else "127.0.0.1"
  port = settings.port("PORT") else 8080
  callers = Callers.from_settings()
  http_config = http.Config { max_body: 1 << 20, time_limit: 2m }

  // The settings are checked first, since opening the data may upgrade it for good.
  http_config.validate(host)
  with saved_state.Store = saved_state_disk.open(database) {
    cores.each(config.core_count(port), _ => {
      http.serve(
        host,
        port,
        http_config,
        request => callers.sign_in(request),
        http.coded_errors,
        add_routes,
        store: database.upkeep(),
      )
    })
  }
}
