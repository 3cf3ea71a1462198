// Finds beacons that aren't where the survey says. A beacon that has moved lengthens the stretch on
// one side by as much as it shortens the other, for every train and every time.
import ./latest_trains { Visit }
import ./leftovers { add_up_to_nothing, are_alike, are_opposite, goes_on, Leftover }
import ./median { majority_decides, median }
import ./names
import ./runs
import ./units { Meters, Name }

const min_trains = 3

// Only each wheel's latest crossings count, so that a beacon that has just moved isn't outvoted by
// the days before, and a busy train doesn't outvote the others.
const crossings_per_wheel = 5

// A wheel's errors on the two sides of a beacon. `below` is the side with the lower positions,
// whichever way the train went. `midnight` begins the day of the second run.
pub data Crossing {
  train: Name,
  midnight: Moment,
  below: Meters,
  above: Meters,
  suits_poor_grip: Bool,
}

fn Crossing.visit(self) -> Visit { Visit { train: @train, midnight: @midnight } }

// Returns the crossing of the beacon between two runs, or none if the second doesn't go on from the
// first.
pub fn crossing(train: Name, first: Leftover, second: Leftover) -> Crossing? {
  spec beacon = first.run.end.position
  spec from = first.run.start.position
  spec to = second.run.end.position
  claim (result is not none)
    == (runs.comes_right_after(second.run, first.run)
      and (from < beacon < to or to < beacon < from))

  // Each error is on the side of the beacon where its run was.
  claim if result is some(found) {
    first.error == (if from < beacon { found.below } else { found.above })
      and second.error == (if to < beacon { found.below } else { found.above })
      and found.train == train
      and found.midnight == second.run.end.at.round_down(24h)
      and found.suits_poor_grip == (first.suits_poor_grip() and second.suits_poor_grip())
  }

  if not goes_on(first, second) { return none }
  Crossing {
    train,
    midnight: second.run.end.at.round_down(24h),
    below: if first.run.is_upward() { first.error } else { second.error },
    above: if first.run.is_upward() { second.error } else { first.error },
    suits_poor_grip: first.suits_poor_grip() and second.suits_poor_grip(),
  }
}

// Returns how far up the track the beacon seemed to have moved, if its two errors cancel.
pub fn Crossing.shift(self) -> Meters? {
  claim if result is some(shift) { shift.abs() >= 0.5 and has_opposite_errors(self, shift) }
  claim (result is not none) == add_up_to_nothing(@below, @above)

  // It's halfway between what the two sides show.
  claim if result is some(shift) { (shift * 2 - (@below - @above)).abs() <= 0.001 }

  if not are_opposite(@below, @above) { return none }
  (@below - @above).div(2, :half_even)
}

pub data Misplacement {
  shift: Meters,
  trains: List<Name>,  // Those that showed it, sorted.
  agreeing_count: Int,
  crossing_count: Int,
  may_be_poor_grip: Bool,  // A slide on one side and a spin on the other would look the same.
}

// At least three different trains each had an error on one side of the beacon and the opposite on
// the other, in the direction of the shift that's reported.
pub spec fn is_shown_by_several(found: Misplacement, crossings: [Crossing]) -> Bool {
  found.trains.size >= 3
    and (every i in 0..found.trains.size {
      every j in 0..i { found.trains[i] != found.trains[j] }
    })
    and every train in found.trains {
      any one in crossings { one.train == train and has_opposite_errors(one, found.shift) }
    }
}

spec fn has_opposite_errors(one: Crossing, shift: Meters) -> Bool {
  if shift > 0 {
    one.below >= 0.5 and one.above <= -0.5
  } else {
    one.below <= -0.5 and one.above >= 0.5
  }
}

spec fn has_three_trains(crossings: [Crossing]) -> Bool {
  any a in crossings {
    any b in crossings {
      any c in crossings {
        a.train != b.train and a.train != c.train and b.train != c.train
      }
    }
  }
}

// A beacon is misplaced exactly when most of its crossings, from three trains or more, agree with
// the median shift. That's the shift that's reported, along with just those trains.
spec fn is_verdict(verdict: Misplacement?, crossings: [Crossing]) -> Bool {
  middle = median(crossings.filter_map(one => one.shift()?.units)) else return verdict is none
  shift = Meters.units(middle)
  agreeing = crossings.filter(one => one.shift() is some(seen) and are_alike(seen, shift))
  is_convincing = agreeing.size * 2 > crossings.size and has_three_trains(agreeing)
  found = verdict else return not is_convincing
  is_convincing
    and found.shift == shift
    and found.agreeing_count == agreeing.size
    and found.crossing_count == crossings.size
    and found.may_be_poor_grip == (every one in agreeing { one.suits_poor_grip })
    and found.trains.is_sorted()
    and (every one in agreeing { found.trains.has(one.train) })
    and every train in found.trains {
      any one in agreeing { one.train == train }
    }
}

// Judges one beacon. A slide and a spin cancel now and then by chance, so most of its crossings
// have to show the same shift.
fn judge(crossings: [Crossing]) -> Misplacement? {
  claim if result is some(found) { is_shown_by_several(found, crossings) }
  claim is_verdict(result, crossings)

  shift = Meters.units(try median(crossings.filter_map(one => one.shift()?.units)))
  agreeing = crossings.filter(one => one.shift() is some(seen) and are_alike(seen, shift))
  if agreeing.size * 2 <= crossings.size { return none }

  // Without this step, the first claim's proof is near the search's limit.
  prove every one in agreeing { crossings.has(one) and has_opposite_errors(one, shift) }

  trains = names.distinct(agreeing.map(one => one.train))
  prove every train in trains {
    any one in agreeing { one.train == train }
  }

  if trains.size < min_trains { return none }
  prove trains[0] != trains[1] and trains[0] != trains[2] and trains[1] != trains[2]
  Misplacement {
    shift,
    trains,
    agreeing_count: agreeing.size,
    crossing_count: crossings.size,
    may_be_poor_grip: agreeing.all(one => one.suits_poor_grip),
  }
}

spec fn of_latest_trains(crossings: [Crossing]) -> [Crossing] {
  latest_trains.shown_by(crossings, one => Visit { train: one.train, midnight: one.midnight })
}

// It goes by all the crossings if they show the beacon misplaced, or else by the latest trains'.
pub spec fn is_final_verdict(verdict: Misplacement?, crossings: [Crossing]) -> Bool {
  is_verdict(
    verdict,
    if is_verdict(none, crossings) { of_latest_trains(crossings) } else { crossings },
  )
}

fn judge_all_or_latest(crossings: [Crossing]) -> Misplacement? {
  claim if result is some(found) { is_shown_by_several(found, crossings) }
  claim is_final_verdict(result, crossings)

  // Trains that were last there on an earlier day never hide what the latest ones show.
  claim if result is none { is_verdict(none, of_latest_trains(crossings)) }

  judge(crossings) else judge(latest_trains.keep(crossings, one => one.visit()))
}

// Both sides show a shift from `low` to 0.3 m above that.
spec fn shows_about(one: Crossing, low: Meters) -> Bool {
  low <= one.below <= low + 0.3 and low <= -one.above <= low + 0.3
}

// **A moved beacon is found.** If most crossings, from three trains, show the same shift of 0.5 m
// or more to within 0.3 m, that shift is reported, whatever the other crossings show.
pub proof fn moved_beacon_is_found(verdict: Misplacement?, crossings: [Crossing], low: Meters) {
  spec showing = crossings.filter(one => shows_about(one, low))

  require 0.5 <= low <= 1_000_000 or -1_000_000 <= low <= -0.8
  require showing.size * 2 > crossings.size and has_three_trains(showing)
  require crossings.size <= Size.max_items() and is_verdict(verdict, crossings)

  claim verdict is some(found) and low <= found.shift <= low + 0.3

  shifts = crossings.filter_map(one => one.shift()?.units)
  shifts_are_in_range(crossings, low)
  majority_decides(shifts, low.units, low.units + 300)
  if median(shifts) is some(middle) {
    shift = Meters.units(middle)
    agreeing = crossings.filter(one => one.shift() is some(seen) and are_alike(seen, shift))
    prove agreeing.size >= showing.size
    prove every one in showing { agreeing.has(one) }

    // So the three trains that show it are among those that agree.
    prove has_three_trains(agreeing)
  }
}

proof fn shifts_are_in_range(crossings: [Crossing], low: Meters) {
  require 0.5 <= low <= 1_000_000 or -1_000_000 <= low <= -0.8

  claim crossings.count(one => shows_about(one, low))
    <= crossings
      .filter_map(one => one.shift()?.units)
      .count(units => low.units <= units <= low.units + 300)

  if crossings.last() is some(last) { shifts_are_in_range(crossings[..crossings.size - 1], low) }
}

// A wheel's last five crossings of a beacon, newest first.
pub spec fn latest_crossings(train: Name, errors: [Leftover], beacon: Name) -> [Crossing] {
  if errors.size < 2 { return [] }
  later = latest_crossings(train, errors[1..], beacon)
  if later.size < 5
      and errors[0].run.end.beacon == beacon
      and crossing(train, errors[0], errors[1]) is some(found) {
    later + [found]
  } else {
    later
  }
}

// The crossings that count, by beacon.
pub type BeaconEvidence { crossings: Map<Name, List<Crossing>> = Map() }

pub spec fn BeaconEvidence.about(self, beacon: Name) -> [Crossing] {
  if @crossings.get(beacon) is some(crossings) { crossings } else { [] }
}

pub fn BeaconEvidence.new() -> BeaconEvidence { BeaconEvidence {} }

// Adds one wheel's errors, which are in order of time.
pub fn BeaconEvidence.add_wheel(edit self, train: Name, errors: [Leftover]) {
  claim every name: Name {
    @about(name) == (old self).about(name) + latest_crossings(train, errors, name)
  }

  var counts = Map<Name, Int>()
  for i in reverse 1..errors.size {
    spec done = errors[max(min(i, errors.size) - 1, 0)..]

    invariant every name: Name {
      @about(name) == (old self).about(name) + latest_crossings(train, done, name)
    }

    invariant every name: Name {
      (counts.get(name) else 0) == latest_crossings(train, done, name).size <= 5
    }

    beacon = errors[i].run.start.beacon
    edit count = counts.get_or_insert(beacon, 0)
    if count == crossings_per_wheel { continue }
    found = crossing(train, errors[i - 1], errors[i]) else continue
    @crossings.get_or_insert(beacon, []).push(found)
    count += 1
  }
}

pub fn BeaconEvidence.misplaced(self) -> Map<Name, Misplacement> {
  claim every beacon, found in result { is_shown_by_several(found, @about(beacon)) }
  claim every beacon: Name { is_final_verdict(result.get(beacon), @about(beacon)) }

  var moved = Map<Name, Misplacement>()
  for beacon, crossings in @crossings {
    invariant every name: Name {
      if _rest.has(name) {
        not moved.has(name)
      } else {
        is_final_verdict(moved.get(name), @about(name))
      }
    }

    if judge_all_or_latest(crossings) is some(misplacement) { moved[beacon] = misplacement }
  }

  moved
}
