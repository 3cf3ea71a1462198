// What the engineers read about the track.
import json { Json }
import server/http
import server/verbs { Verbs }
import ./access { Reader }
import ./findings { Findings }
import ./misplaced { Misplacement }
import ./period { Period, WantedDays }
import ./slippery { SlipperyStretch }
import ./state { read_report, State }
import ./stretches { Stretch }
import ./survey { Place }
import ./units { Meters, Name, Position }
import ./unusable { Unusable }
import ./wrong_lengths { WrongLength }

pub fn add_routes(edit router: http.Router<Text>) { router.read("GET /track", show_track) }

data BeaconView {
  beacon: Name,
  track: Name,
  position_m: Position,
  shift_m: Meters,
  trains: List<Name>,
  agreeing_crossings: Int,
  crossings: Int,
  may_be_poor_grip: Bool,
}

data StretchView {
  track: Name,
  from: Name,
  to: Name,
  slides: Int,
  braking_runs: Int,
  spins: Int,
  driving_runs: Int,
  worst_m: Meters,
  trains: List<Name>,
}

data LengthView { track: Name, from: Name, to: Name, error_m: Meters, trains: List<Name> }
data UnusableView { track: Name, from: Name, to: Name, runs: Int, trains: List<Name> }

// `runs_examined` tells a sound track from one that nothing is known about.
data TrackReport is Json {
  runs_examined: Int,
  misplaced_beacons: List<BeaconView>,
  slippery_stretches: List<StretchView>,
  wrong_lengths: List<LengthView>,
  unusable_stretches: List<UnusableView>,
}

fn show_track(_: Reader, wanted: WantedDays) -> TrackReport {
  days = findings.period(wanted)
  read_report(state => examine_track(state, days))
}

spec fn BeaconView.shows(self, found: Findings, days: Period) -> Bool {
  found.flaws.moved.get(@beacon) is some(moved)
    and found.beacons.placement(@beacon, days.until - 1us) is some(placement)
    and (@track, @position_m) == (placement.place.track, placement.place.position)
    and (@shift_m, @trains, @may_be_poor_grip)
      == (moved.shift, moved.trains, moved.may_be_poor_grip)
    and (@agreeing_crossings, @crossings) == (moved.agreeing_count, moved.crossing_count)
}

spec fn StretchView.shows(self, found: SlipperyStretch) -> Bool {
  (@track, @from, @to) == (found.stretch.track, found.stretch.low, found.stretch.high)
    and (@slides, @braking_runs) == (found.slides, found.braking_runs)
    and (@spins, @driving_runs) == (found.spins, found.driving_runs)
    and (@worst_m, @trains) == (found.worst, found.trains)
}

spec fn LengthView.shows(self, stretch: Stretch, found: WrongLength) -> Bool {
  (@track, @from, @to) == (stretch.track, stretch.low, stretch.high)
    and (@error_m, @trains) == (found.error, found.trains)
}

spec fn UnusableView.shows(self, stretch: Stretch, found: Unusable) -> Bool {
  (@track, @from, @to) == (stretch.track, stretch.low, stretch.high)
    and (@runs, @trains) == (found.runs, found.trains)
}

// It has an entry for each finding, and no others.
spec fn TrackReport.shows(self, found: Findings, days: Period) -> Bool {
  @runs_examined == found.runs_examined
    and @misplaced_beacons.size == found.flaws.moved.size
    and (every view in @misplaced_beacons { view.shows(found, days) })
    and (every beacon, _ in found.flaws.moved {
      any view in @misplaced_beacons { view.beacon == beacon }
    })
    and @slippery_stretches.size == found.slippery.size
    and (every i, view in @slippery_stretches { view.shows(found.slippery[i]) })
    and @wrong_lengths.size == found.flaws.wrong.size
    and (every i, stretch in found.flaws.wrong.keys().sorted() {
      @wrong_lengths[i].shows(stretch, found.flaws.wrong[stretch])
    })
    and @unusable_stretches.size == found.unusable.size
    and every i, stretch in found.unusable.keys().sorted() {
      @unusable_stretches[i].shows(stretch, found.unusable[stretch])
    }
}

fn examine_track(state: State, days: Period) -> TrackReport {
  claim if days.is_datable() {
    any found: Findings { found.follow_from(state, days) and result.shows(found, days) }
  }

  track_report(Findings.of(state, days), days)
}

fn track_report(found: Findings, days: Period) -> TrackReport {
  claim result.shows(found, days)

  misplaced_beacons = found.flaws.moved.map((beacon, misplacement) => {
    placement =
      found.beacons.placement(beacon, days.until - 1us) else panic("a crossed beacon has a place")
    beacon_view(beacon, placement.place, misplacement)
  })

  TrackReport {
    runs_examined: found.runs_examined,
    misplaced_beacons: misplaced_beacons.sorted_by(view => (view.track[..], view.position_m)),
    slippery_stretches: found.slippery.map(one => stretch_view(one)),
    wrong_lengths: found.flaws.wrong.keys()
      .sorted()
      .map(stretch => length_view(stretch, found.flaws.wrong[stretch])),
    unusable_stretches: found.unusable.keys()
      .sorted()
      .map(stretch => unusable_view(stretch, found.unusable[stretch])),
  }
}

fn beacon_view(beacon: Name, place: Place, found: Misplacement) -> BeaconView {
  BeaconView {
    beacon,
    track: place.track,
    position_m: place.position,
    shift_m: found.shift,
    trains: found.trains,
    agreeing_crossings: found.agreeing_count,
    crossings: found.crossing_count,
    may_be_poor_grip: found.may_be_poor_grip,
  }
}

fn stretch_view(found: SlipperyStretch) -> StretchView {
  StretchView {
    track: found.stretch.track,
    from: found.stretch.low,
    to: found.stretch.high,
    slides: found.slides,
    braking_runs: found.braking_runs,
    spins: found.spins,
    driving_runs: found.driving_runs,
    worst_m: found.worst,
    trains: found.trains,
  }
}

fn length_view(stretch: Stretch, found: WrongLength) -> LengthView {
  LengthView {
    track: stretch.track,
    from: stretch.low,
    to: stretch.high,
    error_m: found.error,
    trains: found.trains,
  }
}

fn unusable_view(stretch: Stretch, found: Unusable) -> UnusableView {
  UnusableView {
    track: stretch.track,
    from: stretch.low,
    to: stretch.high,
    runs: found.runs,
    trains: found.trains,
  }
}
