// What the engineers read. All of it is worked out from the stored rows on each request.
import error
import json { Json }
import time { Date }
import server/http { Request }
import server/verbs { Verbs }
import ./access { Reader }
import ./records
import ./runs { Mode, Run }
import ./state { database }
import ./survey { Survey }
import ./units { Meters, Name }

pub fn add_routes(edit router: http.Router<Text>) {
  router.read("GET /trains/:train/wheels/:wheel/runs", list_runs)
}

data OneDay is http.Query { day: Date }

data RunView {
  at: Moment,
  track: Name,
  from: Name,
  to: Name,
  missed: List<Name>,
  length_m: Meters,
  pulses: Int,
  mode: Mode?,
}

RunView is Json { writes_null = true }
data Runs is Json { runs: List<RunView> }

fn list_runs(_: Reader, request: Request, train: Name, wheel: Name, wanted: OneDay) -> Runs {
  database.read(request, state => {
    if not state.wheels.has((train, wheel)) { fail error.not_found() }
    beacons = records.survey(state)
    midnight = wanted.day.start_of_day()

    // A run belongs to the day on which it ends, and may have started the day before.
    found = records.wheel_runs(state, beacons, train, wheel, midnight - 24h, midnight + 24h)
    Runs { runs: found.filter(run => run.end.at >= midnight).map(run => view(run, beacons)) }
  })
}

fn view(run: Run, beacons: Survey) -> RunView {
  RunView {
    at: run.end.at,
    track: run.track,
    from: run.start.beacon,
    to: run.end.beacon,
    missed: beacons.between(run.track, run.start.position, run.end.position, run.end.at),
    length_m: run.length(),
    pulses: run.pulses,
    mode: run.mode,
  }
}
