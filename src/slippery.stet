// Finds the stretches where wheels lose their grip: they slide under braking, or spin under power.
part slippery_rules

import ./faulty_trains { Fault, is_covered }
import ./names
import ./stretches { Stretch }
import ./survey_flaws { Allowance, Offsets, SurveyFlaws }
import ./tallies { Group, Kind, WheelTallies }
import ./units { Meters, Name }

// One train that slides may just have bad brakes.
const min_trains = 2

// What all the wheels showed on one stretch. `suspects` has, by train, the errors that are losses
// of grip unless the survey is at fault.
data Grip {
  braking_runs: Int = 0,
  driving_runs: Int = 0,
  suspects: Map<Name, List<Meters>> = Map(),
}

pub type GripEvidence { by_stretch: Map<Stretch, Grip> = Map() }

pub fn GripEvidence.of(wheels: [WheelTallies], listed: [Fault]) -> GripEvidence {
  claim result.is_from(wheels, listed)

  var evidence = GripEvidence {}
  for i, wheel in wheels {
    invariant evidence.is_from(wheels[..i], listed)

    evidence.add_wheel(wheel, listed)
  }

  evidence
}

fn GripEvidence.add_wheel(edit self, wheel: WheelTallies, listed: [Fault]) {
  claim every stretch: Stretch { @adds_to(old self, wheel, listed, stretch) }

  covered = faulty_trains.covered_groups(listed, wheel.train)
  for stretch, own in wheel.by_stretch {
    invariant every other: Stretch {
      if _rest.has(other) {
        identical(@by_stretch.get(other), (old self).by_stretch.get(other))
      } else {
        @adds_to(old self, wheel, listed, other)
      }
    }

    prove every kind: Kind {
      count_runs(wheel, listed, stretch, kind)
        == own.errors.count(one => tallies.is_kept_run(one, kind, covered))
    }

    prove every error: Meters {
      count_suspects(wheel, listed, stretch, wheel.train, error)
        == own.errors.count(one => one.error == error and tallies.is_kept_suspect(one, covered))
    }

    edit grip = @by_stretch.get_or_insert(stretch, Grip {})
    grip.braking_runs += own.kept_runs(:slides, covered)
    grip.driving_runs += own.kept_runs(:spins, covered)
    grip.suspects.get_or_insert(wheel.train, []).append(own.kept_suspects(covered))
  }
}

pub data SlipperyStretch {
  stretch: Stretch,
  braking_runs: Int,
  driving_runs: Int,
  slides: Int = 0,
  spins: Int = 0,
  worst: Meters = 0,
  trains: List<Name> = [],  // Those that slid or spun there, sorted.
}

// Returns the slippery stretches, those with the most slides first.
pub fn GripEvidence.slippery(self, flaws: SurveyFlaws) -> List<SlipperyStretch> {
  claim @leads_to(result, flaws)

  // Runs over a missed beacon add nothing once the trouble is known to be on one side of it.
  found = @blamed(flaws)
  shortest = found
    .filter(outer => not found.any(inner => outer.stretch.encloses(inner.stretch)))
    .filter(outer => not flaws.has_wrong_length_inside(outer.stretch))

  prove every one in shortest { found.has(one) and @is_shortest(one.stretch, flaws) }
  prove every one in found {
    if @is_shortest(one.stretch, flaws) { shortest.has(one) }
  }

  prove has_no_repeats(shortest)
  shortest.sorted_by(one => (-one.slides, -one.spins, one.stretch))
}

fn GripEvidence.blamed(self, flaws: SurveyFlaws) -> List<SlipperyStretch> {
  claim has_no_repeats(result)
  claim every one in result { @supports(one, flaws) and @blames(one.stretch, flaws) }

  claim every stretch: Stretch {
    if @blames(stretch, flaws) {
      any one in result { one.stretch == stretch }
    }
  }

  @by_stretch
    .map((stretch, grip) => losses(stretch, grip, flaws))
    .filter(one => one.trains.size >= min_trains)
}

fn losses(stretch: Stretch, grip: Grip, flaws: SurveyFlaws) -> SlipperyStretch {
  spec offsets = Offsets.of(stretch, flaws)
  claim result.stretch == stretch and sums_up(result, grip, offsets)
  claim (result.trains.size >= 2) == grip.has_two_trains(offsets)
  claim counts_just_beyond(result, grip, flaws)

  allowance = flaws.allowance_on(stretch)
  var found = SlipperyStretch {
    stretch,
    braking_runs: grip.braking_runs,
    driving_runs: grip.driving_runs,
  }

  var trains = List<Name>()
  for train, errors in grip.suspects {
    invariant found.slides
        + _rest.entry_list().sum(entry => count_losses(offsets, entry.value, true))
      == grip.suspects.values().sum(others => count_losses(offsets, others, true))
    invariant found.spins
        + _rest.entry_list().sum(entry => count_losses(offsets, entry.value, false))
      == grip.suspects.values().sum(others => count_losses(offsets, others, false))
    invariant every other: Name {
      trains.has(other) == (not _rest.has(other) and grip.has_loss(other, offsets))
    }

    invariant every other, others in grip.suspects {
      _rest.has(other) or leave_at_most(offsets, found.worst, others)
    }

    invariant if trains.is_empty() {
      found.worst == 0
    } else {
      any _, others in grip.suspects {
        any error in others { offsets.excess(error) == found.worst.units }
      }
    }

    if found.add_losses(errors, allowance) { trains.push(train) }
  }

  found.trains = names.distinct(trains)
  prove has_counts_of(found, grip, offsets)
  prove has_trains_of(found, grip, offsets)
  prove if found.trains.size >= 2 {
    grip.has_loss(found.trains[0], offsets) and grip.has_loss(found.trains[1], offsets)
  }

  proof losses_go_beyond(found, grip, flaws)
  found
}

// Counts one train's slides and spins, and returns whether it had any.
fn SlipperyStretch.add_losses(edit self, errors: [Meters], allowance: Allowance) -> Bool {
  spec offsets = allowance.offsets()
  spec has_loss = any error in errors { offsets.leave_a_loss(error) }
  claim @slides == old @slides + count_losses(offsets, errors, are_slides: true)
  claim @spins == old @spins + count_losses(offsets, errors, are_slides: false)
  claim result == has_loss
  claim old @worst <= @worst and leave_at_most(offsets, @worst, errors)
  claim @worst == old @worst
    or (has_loss and any error in errors { offsets.excess(error) == @worst.units })

  var has_any = false
  for error in errors {
    size = allowance.loss(error) else continue
    if error < 0 { @slides += 1 } else { @spins += 1 }
    @worst = max(@worst, size)
    has_any = true
  }

  has_any
}
