// Reads the stored rows into the plain values that the analysis works on.
import ./period { Period }
import ./runs { Reading, Run }
import ./state { State, Wheel }
import ./survey { Placement, Survey }
import ./units { Name }
import ./wear { Estimate }

// It has each stored placement, and no others.
pub spec fn is_survey_of(beacons: Survey, state: State) -> Bool {
  every beacon: Name {
    every one: Placement {
      beacons.lists(beacon, one) == (state.places.row((beacon, one.since)) == some(one.place))
    }
  }
}

pub fn survey(state: State) -> Survey {
  claim is_survey_of(result, state)

  var loaded = Survey.new()
  for row in state.places.all() {
    invariant every name: Name {
      every one: Placement {
        loaded.lists(name, one)
          == (state.places.row((name, one.since)) == some(one.place)
            and not _rest.rows_left().has((name, one.since)))
      }
    }

    (beacon, since) = row.key()
    loaded.add(beacon, Placement { since, place: row.value() })
  }

  loaded
}

// Returns the runs that a wheel made from `since` until just before `until`, in order of time.
fn wheel_runs(
  state: State,
  beacons: Survey,
  train: Name,
  wheel: Name,
  since: Moment,
  until: Moment,
) -> List<Run> {
  var readings = List<Reading>()
  for row in state.passages.all().from((train, since)).before((train, until)) {
    (_, at, number) = row.key()
    passage = row.value()
    count = passage.pulses.get(wheel) else continue
    readings.push(Reading {
      trip: passage.trip,
      number,
      at,
      beacon: passage.beacon,
      place: beacons.placement(passage.beacon, at)?.place,
      mode: passage.mode,
      count,
    })
  }

  runs.runs_of(readings)
}

// A wheel's runs and estimates over some whole days, oldest first.
pub data Measured { runs: List<Run>, estimates: List<Estimate> }

pub fn measure(
  state: State,
  beacons: Survey,
  train: Name,
  name: Name,
  wheel: Wheel,
  days: Period,
) -> Measured {
  var found = wheel_runs(state, beacons, train, name, days.since - wear.look_back, days.until)
  estimates = wear.history(found, wheel.pulses_per_turn, wheel.changes, days.since)
  found.retain(run => run.end.at >= days.since)
  Measured { runs: found, estimates }
}

// Returns the newest estimate of the wheel that's fitted now, from the last 31 days up to its
// train's latest passage. So a train that's been parked keeps its estimates.
pub fn current_estimate(
  state: State,
  beacons: Survey,
  train: Name,
  name: Name,
  wheel: Wheel,
) -> Estimate? {
  (_, latest, _) = try state.passages.all().under(train).reversed().limit(1).keys().first()
  until = latest.round_down(24h) + 24h

  // The last day nearly always has an estimate, and is far cheaper to read.
  for days in [1, 31] {
    recent = Period { since: until - 24h * days, until }
    measured = measure(state, beacons, train, name, wheel, recent)
    if not measured.estimates.is_empty() { return wear.current(measured.estimates, wheel.changes) }
  }

  none
}
