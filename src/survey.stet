// Where the beacons are meant to be.
import ./units { Name, Position }

pub data Place { track: Name, position: Position }

// A beacon is meant to be at `place` from `since` until its next placement.
pub data Placement { since: Moment, place: Place }

pub type Survey { placements: Map<Name, List<Placement>> = Map() }

pub fn Survey.new() -> Survey { Survey {} }

pub fn Survey.add(edit self, beacon: Name, take placement: Placement) {
  @placements.get_or_insert(beacon, []).push(placement)
}

// Returns the placement that was in force at that time, or none if there wasn't one yet.
pub fn Survey.placement(self, beacon: Name, at: Moment) -> Placement? {
  var latest: Placement? = none
  for placement in try @placements.get(beacon) {
    is_superseded = latest is some(other) and other.since > placement.since
    if placement.since <= at and not is_superseded { latest = placement }
  }

  latest
}

// Whether the beacon was placed anew after `at`, and no later than `as_of`.
pub fn Survey.was_placed_again(self, beacon: Name, at: Moment, as_of: Moment) -> Bool {
  @placements.get(beacon) is some(all) and all.any(placement => at < placement.since <= as_of)
}

// Returns the beacons that were strictly between two positions on a track, from lowest to highest.
pub fn Survey.between(self, track: Name, a: Position, b: Position, at: Moment) -> List<Name> {
  var found = List<(Position, Name)>()
  for beacon, _ in @placements {
    place = @placement(beacon, at)?.place else continue
    if place.track == track and min(a, b) < place.position < max(a, b) {
      found.push((place.position, beacon))
    }
  }

  found.sorted().map(((_, beacon)) => beacon)
}
