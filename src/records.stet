// Reads the stored rows into the plain values that the analysis works on.
import ./runs { Reading, Run }
import ./state { State }
import ./survey { Placement, Survey }
import ./units { Name }

pub fn survey(state: State) -> Survey {
  var loaded = Survey.new()
  for row in state.places.all() {
    (beacon, since) = row.key()
    loaded.add(beacon, Placement { since, place: row.value() })
  }

  loaded
}

// Returns the runs that a wheel made from `since` until just before `until`, in order of time.
pub fn wheel_runs(
  state: State,
  beacons: Survey,
  train: Name,
  wheel: Name,
  since: Moment,
  until: Moment,
) -> List<Run> {
  var readings = List<Reading>()
  for row in state.passages.all().from((train, since)).before((train, until)) {
    (_, at, number) = row.key()
    passage = row.value()
    count = passage.pulses.get(wheel) else continue
    readings.push(Reading {
      trip: passage.trip,
      number,
      at,
      beacon: passage.beacon,
      place: beacons.placement(passage.beacon, at)?.place,
      mode: passage.mode,
      count,
    })
  }

  runs.runs_of(readings)
}
