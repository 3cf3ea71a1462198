// Finds the stretches where wheels lose their grip: they slide under braking, or spin under power.
part slippery_rules

import ./faulty_trains { Fault, is_covered }
import ./misplaced { Misplacement }
import ./stretches { Stretch }
import ./tallies { Group, Kind, WheelTallies }
import ./units { Meters, Name }
import ./wrong_lengths { WrongLength }

// One train that slides may just have bad brakes.
const min_trains = 2

// Returns the size of the error, less all that its beacons' shifts or a wrong length could have
// added. One that works the other way is ignored, since the run may have been made before it arose.
fn unexplained(
  error: Meters,
  low_shift: Meters,
  high_shift: Meters,
  length_error: Meters,
) -> Meters {
  // Nothing is left of an error that one or both of the beacons caused, and no error grows.
  claim if error == high_shift or error == -low_shift or error == high_shift - low_shift {
    result <= 0
  }

  // Nothing is left of an error that a wrong length covers, and all that's beyond it is left.
  claim if length_error <= error <= 0 or 0 <= error <= length_error { result <= 0 }
  claim if low_shift == 0 and high_shift == 0 {
    (if error < length_error <= 0 { result == length_error - error })
      and (if 0 <= length_error < error { result == error - length_error })
  }

  claim result <= error.abs()

  if error < 0 {
    -error - max(low_shift, 0) - max(-high_shift, 0) - max(-length_error, 0)
  } else {
    error - max(-low_shift, 0) - max(high_shift, 0) - max(length_error, 0)
  }
}

// Returns how many of a stretch's errors are still significant once the survey's faults are taken
// off.
pub fn count_unexplained(
  errors: [Meters],
  stretch: Stretch,
  moved: Map<Name, Misplacement>,
  wrong: Map<Stretch, WrongLength>,
) -> Int {
  claim result == errors.count(error => is_unexplained(error, stretch, moved, wrong))

  low_shift = moved.get(stretch.low)?.shift else 0
  high_shift = moved.get(stretch.high)?.shift else 0
  length_error = wrong.get(stretch)?.error else 0
  errors.count(error => {
    tallies.is_significant(
      unexplained(error, low_shift, high_shift, length_error),
      stretch.length(),
    )
  })
}

// `suspects` has, by train, the errors that are losses of grip unless the survey is at fault.
data Tally {
  braking_runs: Int = 0,
  driving_runs: Int = 0,
  suspects: Map<Name, List<Meters>> = Map(),
}

pub type GripEvidence { tallies: Map<Stretch, Tally> = Map() }

pub fn GripEvidence.of(wheels: [WheelTallies], listed: [Fault]) -> GripEvidence {
  claim result.is_from(wheels, listed)

  var evidence = GripEvidence {}
  for i, wheel in wheels {
    invariant evidence.is_from(wheels[..i], listed)

    evidence.add_wheel(wheel, listed)
  }

  evidence
}

fn GripEvidence.add_wheel(edit self, wheel: WheelTallies, listed: [Fault]) {
  claim every stretch: Stretch { @adds_to(old self, wheel, listed, stretch) }

  left_out = faulty_trains.covered_groups(listed, wheel.train)
  for stretch, own in wheel.by_stretch {
    invariant every other: Stretch {
      if _rest.has(other) {
        identical(@tallies.get(other), (old self).tallies.get(other))
      } else {
        @adds_to(old self, wheel, listed, other)
      }
    }

    prove every kind: Kind {
      count_runs(wheel, listed, stretch, kind)
        == own.errors.count(one => tallies.is_kept_run(one, kind, left_out))
    }

    prove every error: Meters {
      count_suspects(wheel, listed, stretch, wheel.train, error)
        == own.errors.count(one => one.error == error and tallies.is_kept_suspect(one, left_out))
    }

    edit tally = @tallies.get_or_insert(stretch, Tally {})
    tally.braking_runs += own.kept_runs(:slides, left_out)
    tally.driving_runs += own.kept_runs(:spins, left_out)
    tally.suspects.get_or_insert(wheel.train, []).append(own.kept_suspects(left_out))
  }
}

pub data SlipperyStretch {
  stretch: Stretch,
  braking_runs: Int,
  driving_runs: Int,
  slides: Int = 0,
  spins: Int = 0,
  worst: Meters = 0,
  trains: List<Name> = [],
}

// Returns the slippery stretches, those with the most slides first.
pub fn GripEvidence.slippery(
  self,
  moved: Map<Name, Misplacement>,
  wrong: Map<Stretch, WrongLength>,
) -> List<SlipperyStretch> {
  claim @leads_to(result, moved, wrong)

  // Runs over a missed beacon add nothing once the trouble is known to be on one side of it.
  found = @blamed(moved, wrong)
  shortest = found
    .filter(outer => not found.any(inner => outer.stretch.encloses(inner.stretch)))
    .filter(outer => not wrong.any((inner, _) => outer.stretch.encloses(inner)))

  prove every one in shortest { found.has(one) and @is_shortest(one.stretch, moved, wrong) }
  prove every one in found {
    if @is_shortest(one.stretch, moved, wrong) { shortest.has(one) }
  }

  prove has_no_repeats(shortest)
  shortest.sorted_by(one => (-one.slides, -one.spins, one.stretch))
}

fn GripEvidence.blamed(
  self,
  moved: Map<Name, Misplacement>,
  wrong: Map<Stretch, WrongLength>,
) -> List<SlipperyStretch> {
  claim has_no_repeats(result)
  claim every one in result {
    @supports(one, moved, wrong) and @blames(one.stretch, moved, wrong)
  }

  claim every stretch: Stretch {
    if @blames(stretch, moved, wrong) {
      any one in result { one.stretch == stretch }
    }
  }

  @tallies
    .map((stretch, tally) => losses(stretch, tally, moved, wrong.get(stretch)?.error else 0))
    .filter(one => one.trains.size >= min_trains)
}

fn losses(
  stretch: Stretch,
  tally: Tally,
  moved: Map<Name, Misplacement>,
  length_error: Meters,
) -> SlipperyStretch {
  spec faults = Faults.of(stretch, moved, length_error)
  claim result.stretch == stretch and sums_up(result, tally, faults)
  claim (result.trains.size >= 2) == tally.has_two_trains(faults)
  claim counts_just_beyond(result, tally, moved, length_error)

  low_shift = moved.get(stretch.low)?.shift else 0
  high_shift = moved.get(stretch.high)?.shift else 0
  var found = SlipperyStretch {
    stretch,
    braking_runs: tally.braking_runs,
    driving_runs: tally.driving_runs,
  }

  for train, errors in tally.suspects {
    invariant found.slides + _rest.entry_list().sum(entry => faults.count_losses(entry.value, true))
      == tally.suspects.values().sum(others => faults.count_losses(others, true))
    invariant found.spins + _rest.entry_list().sum(entry => faults.count_losses(entry.value, false))
      == tally.suspects.values().sum(others => faults.count_losses(others, false))
    invariant are_distinct(found.trains)
    invariant every other: Name {
      found.trains.has(other) == (not _rest.has(other) and tally.has_loss(other, faults))
    }

    invariant every other, others in tally.suspects {
      _rest.has(other) or faults.leave_at_most(found.worst, others)
    }

    invariant if found.trains.is_empty() {
      found.worst == 0
    } else {
      any _, others in tally.suspects {
        any error in others { faults.excess(error) == found.worst.units }
      }
    }

    found.add_train(train, errors, low_shift, high_shift, length_error)
  }

  prove has_counts_of(found, tally, faults)
  prove has_trains_of(found, tally, faults)
  prove if found.trains.size >= 2 {
    tally.has_loss(found.trains[0], faults) and tally.has_loss(found.trains[1], faults)
  }

  proof losses_go_beyond(found, tally, moved, length_error)
  found
}

fn SlipperyStretch.add_train(
  edit self,
  train: Name,
  errors: [Meters],
  low_shift: Meters,
  high_shift: Meters,
  length_error: Meters,
) {
  spec faults = Faults {
    length: old @stretch.high_position.units - old @stretch.low_position.units,
    at_low: -low_shift.units,
    at_high: high_shift.units,
    between: length_error.units,
  }

  spec has_loss = any error in errors { faults.leave_a_loss(error) }
  claim @slides == old @slides + faults.count_losses(errors, are_slides: true)
  claim @spins == old @spins + faults.count_losses(errors, are_slides: false)
  claim @trains
    == if has_loss and not (old @trains).has(train) { old @trains + [train] } else { old @trains }
  claim old @worst <= @worst and faults.leave_at_most(@worst, errors)
  claim @worst == old @worst
    or (has_loss and any error in errors { faults.excess(error) == @worst.units })

  for error in errors {
    size = unexplained(error, low_shift, high_shift, length_error)
    if not tallies.is_significant(size, @stretch.length()) { continue }
    if error < 0 { @slides += 1 } else { @spins += 1 }
    @worst = max(@worst, size)
    _ = @trains.push_unique(train)
  }
}
