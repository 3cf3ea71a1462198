// What the whole fleet's leftover errors say about the track.
import json { Json }
import server/http { Request }
import server/verbs { Verbs }
import ./access { Reader }
import ./leftovers
import ./misplaced { BeaconEvidence, Misplacement }
import ./period { Period, WantedDays }
import ./records
import ./slippery { GripEvidence, SlipperyStretch }
import ./state { database, State }
import ./stretches { Stretch }
import ./survey { Place }
import ./units { Meters, Name, Position }
import ./wrong_lengths { LengthEvidence, WrongLength }

pub fn add_routes(edit router: http.Router<Text>) { router.read("GET /track", show_track) }

data BeaconView {
  beacon: Name,
  track: Name,
  position_m: Position,
  shift_m: Meters,
  trains: List<Name>,
  agreeing_crossings: Int,
  crossings: Int,
  may_be_poor_grip: Bool,
}

data StretchView {
  track: Name,
  from: Name,
  to: Name,
  slides: Int,
  braking_runs: Int,
  spins: Int,
  driving_runs: Int,
  worst_m: Meters,
  trains: List<Name>,
}

data LengthView { track: Name, from: Name, to: Name, error_m: Meters, trains: List<Name> }

// `runs_examined` tells a sound track from one that nothing is known about.
data TrackReport is Json {
  runs_examined: Int,
  misplaced_beacons: List<BeaconView>,
  slippery_stretches: List<StretchView>,
  wrong_lengths: List<LengthView>,
}

fn show_track(_: Reader, request: Request, wanted: WantedDays) -> TrackReport {
  days = wanted.period(usual_days: 7, max_days: 31)
  database.read(request, state => examine_track(state, days))
}

fn examine_track(state: State, days: Period) -> TrackReport {
  beacons = records.survey(state)
  last_moment = days.until - 1us
  var beacon_evidence = BeaconEvidence.new(), grip_evidence = GripEvidence.new()
  var length_evidence = LengthEvidence.new(), runs_examined = 0
  for row in state.wheels.all() {
    (train, name) = row.key()
    wheel = row.value()
    measured = records.measure(state, beacons, train, name, wheel, days)
    var errors = leftovers.examine(measured.runs, measured.estimates, wheel.pulses_per_turn)

    // Once the depot has placed a beacon again, the errors beside it so far have been dealt with.
    errors.retain(leftover => {
      not beacons.was_placed_again(leftover.run.start.beacon, leftover.run.start.at, last_moment)
        and not beacons.was_placed_again(leftover.run.end.beacon, leftover.run.end.at, last_moment)
    })

    beacon_evidence.add_wheel(train, errors)
    grip_evidence.add_wheel(train, errors)
    length_evidence.add_wheel(train, errors)
    runs_examined += errors.size
  }

  moved = beacon_evidence.misplaced()
  misplaced_beacons = moved.map((beacon, found) => {
    placement = beacons.placement(beacon, last_moment) else panic("a crossed beacon has a place")
    beacon_view(beacon, placement.place, found)
  })

  wrong = length_evidence.wrong_lengths(moved)
  TrackReport {
    runs_examined,
    misplaced_beacons: misplaced_beacons.sorted_by(view => (view.track[..], view.position_m)),
    slippery_stretches: grip_evidence.slippery(moved, wrong).map(found => stretch_view(found)),
    wrong_lengths: wrong.keys().sorted().map(stretch => length_view(stretch, wrong[stretch])),
  }
}

fn beacon_view(beacon: Name, place: Place, found: Misplacement) -> BeaconView {
  BeaconView {
    beacon,
    track: place.track,
    position_m: place.position,
    shift_m: found.shift,
    trains: found.trains,
    agreeing_crossings: found.agreeing_count,
    crossings: found.crossing_count,
    may_be_poor_grip: found.may_be_poor_grip,
  }
}

fn stretch_view(found: SlipperyStretch) -> StretchView {
  StretchView {
    track: found.stretch.track,
    from: found.stretch.low,
    to: found.stretch.high,
    slides: found.slides,
    braking_runs: found.braking_runs,
    spins: found.spins,
    driving_runs: found.driving_runs,
    worst_m: found.worst,
    trains: found.trains,
  }
}

fn length_view(stretch: Stretch, found: WrongLength) -> LengthView {
  LengthView {
    track: stretch.track,
    from: stretch.low,
    to: stretch.high,
    error_m: found.error,
    trains: found.trains,
  }
}
