// Finds beacons that aren't where the survey says. A beacon that has moved lengthens the stretch on
// one side by as much as it shortens the other, for every train and every time.
import ./leftovers { Leftover }
import ./median { median }
import ./units { Meters, Name }

const min_trains = 3
const min_shift: Meters = 0.5

// Only each wheel's latest crossings count, so that a beacon that has just moved isn't outvoted by
// the days before, and a busy train doesn't outvote the others.
const crossings_per_wheel = 5

// A wheel's errors on the two sides of a beacon. `below` is the side with the lower positions,
// whichever way the train went.
pub data Crossing { train: Name, below: Meters, above: Meters, suits_poor_grip: Bool }

// Returns the crossing of the beacon between two runs, or none if the second doesn't go on from the
// first.
pub fn crossing(train: Name, first: Leftover, second: Leftover) -> Crossing? {
  spec beacon = first.run.end.position
  spec from = first.run.start.position
  spec to = second.run.end.position
  claim (result is not none)
    == (first.run.end == second.run.start and (from < beacon < to or to < beacon < from))

  // Each error is on the side of the beacon where its run was.
  claim if result is some(found) {
    first.error == (if from < beacon { found.below } else { found.above })
      and second.error == (if to < beacon { found.below } else { found.above })
      and found.train == train
      and found.suits_poor_grip == (first.suits_poor_grip() and second.suits_poor_grip())
  }

  if first.run.end != second.run.start { return none }
  if first.run.is_upward() != second.run.is_upward() { return none }
  Crossing {
    train,
    below: if first.run.is_upward() { first.error } else { second.error },
    above: if first.run.is_upward() { second.error } else { first.error },
    suits_poor_grip: first.suits_poor_grip() and second.suits_poor_grip(),
  }
}

// Returns how far up the track the beacon seemed to have moved, if its two errors cancel.
pub fn Crossing.shift(self) -> Meters? {
  claim if result is some(shift) { shift.abs() >= 0.5 and has_opposite_errors(self, shift) }
  claim (result is not none)
    == (@below.abs() >= 0.5 and @above.abs() >= 0.5 and are_alike(@below, -@above))

  // It's halfway between what the two sides show.
  claim if result is some(shift) { (shift * 2 - (@below - @above)).abs() <= 0.001 }

  if @below.abs() < min_shift or @above.abs() < min_shift { return none }
  if not are_alike(@below, -@above) { return none }
  (@below - @above).div(2, :half_even)
}

// The margin allows for where a train's antenna happens to pick a beacon up.
pub fn are_alike(a: Meters, b: Meters) -> Bool {
  claim if result and a.abs() >= 0.5 { (a > 0) == (b > 0) }
  claim result == (((a - b).abs() - 0.3) * 10 <= min(a.abs(), b.abs()))

  margin: Meters = 0.3
  (a - b).abs() <= margin + min(a.abs(), b.abs()).div(10, :down)
}

pub data Misplacement {
  shift: Meters,
  trains: List<Name>,  // Those that showed it.
  agreeing_count: Int,
  crossing_count: Int,
  may_be_poor_grip: Bool,  // A slide on one side and a spin on the other would look the same.
}

// At least three different trains each had an error on one side of the beacon and the opposite on
// the other, in the direction of the shift that's reported.
spec fn is_shown_by_several(found: Misplacement, crossings: [Crossing]) -> Bool {
  found.trains.size >= 3
    and (every i in 0..found.trains.size {
      every j in 0..i { found.trains[i] != found.trains[j] }
    })
    and every train in found.trains {
      any one in crossings { one.train == train and has_opposite_errors(one, found.shift) }
    }
}

spec fn has_opposite_errors(one: Crossing, shift: Meters) -> Bool {
  if shift > 0 {
    one.below >= 0.5 and one.above <= -0.5
  } else {
    one.below <= -0.5 and one.above >= 0.5
  }
}

// Judges one beacon. A slide and a spin cancel now and then by chance, so most of its crossings
// have to show the same shift.
fn judge(crossings: [Crossing]) -> Misplacement? {
  claim if result is some(found) { is_shown_by_several(found, crossings) }

  shift = Meters.units(try median(crossings.filter_map(one => one.shift()?.units)))
  agreeing = crossings.filter(one => one.shift() is some(seen) and are_alike(seen, shift))
  if agreeing.size * 2 <= crossings.size { return none }

  var trains = List<Name>()
  for one in agreeing {
    invariant every train in trains {
      any other in agreeing { other.train == train }
    }

    if not trains.has(one.train) { trains.push(one.train) }
  }

  if trains.size < min_trains { return none }
  Misplacement {
    shift,
    trains,
    agreeing_count: agreeing.size,
    crossing_count: crossings.size,
    may_be_poor_grip: agreeing.all(one => one.suits_poor_grip),
  }
}

// A wheel's last five crossings of a beacon, newest first.
pub spec fn latest_crossings(train: Name, errors: [Leftover], beacon: Name) -> [Crossing] {
  if errors.size < 2 { return [] }
  later = latest_crossings(train, errors[1..], beacon)
  if later.size < 5
      and errors[0].run.end.beacon == beacon
      and crossing(train, errors[0], errors[1]) is some(found) {
    later + [found]
  } else {
    later
  }
}

// The crossings that count, by beacon.
pub type BeaconEvidence { crossings: Map<Name, List<Crossing>> = Map() }

pub spec fn BeaconEvidence.about(self, beacon: Name) -> [Crossing] {
  if @crossings.get(beacon) is some(crossings) { crossings } else { [] }
}

pub fn BeaconEvidence.new() -> BeaconEvidence { BeaconEvidence {} }

// Adds one wheel's errors, which are in order of time.
pub fn BeaconEvidence.add_wheel(edit self, train: Name, errors: [Leftover]) {
  claim every name: Name {
    @about(name) == (old self).about(name) + latest_crossings(train, errors, name)
  }

  var counts = Map<Name, Int>()
  for i in reverse 1..errors.size {
    spec done = errors[max(min(i, errors.size) - 1, 0)..]

    invariant every name: Name {
      @about(name) == (old self).about(name) + latest_crossings(train, done, name)
    }

    invariant every name: Name {
      (counts.get(name) else 0) == latest_crossings(train, done, name).size <= 5
    }

    beacon = errors[i].run.start.beacon
    edit count = counts.get_or_insert(beacon, 0)
    if count == crossings_per_wheel { continue }
    found = crossing(train, errors[i - 1], errors[i]) else continue
    @crossings.get_or_insert(beacon, []).push(found)
    count += 1
  }
}

pub fn BeaconEvidence.misplaced(self) -> Map<Name, Misplacement> {
  claim every beacon, found in result {
    @crossings.get(beacon) is some(crossings) and is_shown_by_several(found, crossings)
  }

  var moved = Map<Name, Misplacement>()
  for beacon, crossings in @crossings {
    if judge(crossings) is some(misplacement) { moved[beacon] = misplacement }
  }

  moved
}
