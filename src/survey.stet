// Where the beacons are meant to be.
import ./units { Name, Position }

pub data Place { track: Name, position: Position }

// A beacon is meant to be at `place` from `since` until its next placement.
pub data Placement { since: Moment, place: Place }

pub type Survey { placements: Map<Name, List<Placement>> = Map() }

pub spec fn Survey.lists(self, beacon: Name, placement: Placement) -> Bool {
  @placements.get(beacon) is some(all) and all.has(placement)
}

pub fn Survey.new() -> Survey { Survey {} }

pub fn Survey.add(edit self, beacon: Name, take placement: Placement) {
  claim every name: Name {
    every other: Placement {
      @lists(name, other)
        == ((old self).lists(name, other) or (name == beacon and other == old placement))
    }
  }

  @placements.get_or_insert(beacon, []).push(placement)
}

// Returns the placement that was in force at that time, or none if there wasn't one yet.
pub fn Survey.placement(self, beacon: Name, at: Moment) -> Placement? {
  claim if result is some(found) { @lists(beacon, found) and found.since <= at }
  claim every other: Placement {
    if @lists(beacon, other) and other.since <= at {
      result is some(found) and other.since <= found.since
    }
  }

  var latest: Placement? = none
  for placement in try @placements.get(beacon) {
    is_superseded = latest is some(other) and other.since > placement.since
    if placement.since <= at and not is_superseded { latest = placement }
  }

  latest
}

// Whether the beacon was placed anew after `at`, and no later than `as_of`.
pub fn Survey.was_placed_again(self, beacon: Name, at: Moment, as_of: Moment) -> Bool {
  claim result == any other: Placement { @lists(beacon, other) and at < other.since <= as_of }

  @placements.get(beacon) is some(all) and all.any(placement => at < placement.since <= as_of)
}

pub spec fn Survey.is_between(
  self,
  beacon: Name,
  track: Name,
  a: Position,
  b: Position,
  at: Moment,
) -> Bool {
  place = @placement(beacon, at)?.place else return false
  place.track == track and (a < place.position < b or b < place.position < a)
}

// Returns the beacons that were strictly between two positions on a track, from lowest to highest.
pub fn Survey.between(self, track: Name, a: Position, b: Position, at: Moment) -> List<Name> {
  claim every beacon: Name { result.has(beacon) == @is_between(beacon, track, a, b, at) }

  var found = List<(Position, Name)>()
  for beacon, _ in @placements {
    invariant every entry in found { @is_between(entry.1, track, a, b, at) }
    invariant every name: Name {
      if @is_between(name, track, a, b, at) and not _rest.has(name) {
        any entry in found { entry.1 == name }
      }
    }

    place = @placement(beacon, at)?.place else continue
    if place.track == track and min(a, b) < place.position < max(a, b) {
      found.push((place.position, beacon))
    }
  }

  found.sorted().map(((_, beacon)) => beacon)
}
