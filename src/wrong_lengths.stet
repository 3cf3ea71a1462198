// Finds the stretches that aren't as long as the survey says, though no one beacon can be blamed.
// Every wheel has the same error there, whether it's driven, braked or coasting.
import ./leftovers { Leftover }
import ./median { median }
import ./misplaced { Misplacement }
import ./runs { Mode }
import ./stretches { Stretch }
import ./units { Meters, Name }

const min_trains = 2
const min_error: Meters = 0.5

// Only each wheel's latest runs count, so that a length that has just changed isn't outvoted by the
// days before, and a busy train doesn't outvote the others.
const runs_per_wheel = 5

// One wheel's run over a stretch, in either direction.
data Sample { train: Name, mode: Mode, error: Meters }

pub data WrongLength {
  error: Meters,       // It's positive if the stretch is longer than surveyed.
  trains: List<Name>,  // All that agree, sorted.
}

// Two different trains each had an error that poor grip can't cause, in the direction that's
// reported.
spec fn is_shown_by_two(found: WrongLength, samples: [Sample]) -> Bool {
  any first in samples {
    any second in samples {
      first.train != second.train
        and rules_out_poor_grip(first, found.error)
        and rules_out_poor_grip(second, found.error)
    }
  }
}

// Only a driven wheel can spin, and only a braked one can slide.
spec fn rules_out_poor_grip(one: Sample, error: Meters) -> Bool {
  if error > 0 {
    one.error > 0 and one.mode != :driving
  } else {
    one.error < 0 and one.mode != :braking
  }
}

// Judges one stretch. Trains can also slide or spin alike, so some of the runs that agree have to
// be ones that poor grip can't explain.
fn judge(samples: [Sample]) -> WrongLength? {
  claim if result is some(found) { is_shown_by_two(found, samples) }

  error = Meters.units(try median(samples.map(one => one.error.units)))
  if error.abs() < min_error { return none }
  agreeing = samples.filter(one => misplaced.are_alike(one.error, error))
  if agreeing.size * 2 <= samples.size { return none }

  telling = agreeing.filter(one => not leftovers.suits_poor_grip(one.mode, one.error))
  witnesses = trains_of(telling)
  if witnesses.size < min_trains { return none }
  prove every one in telling { samples.has(one) and rules_out_poor_grip(one, error) }
  prove witnesses[0] != witnesses[1]
  WrongLength { error, trains: trains_of(agreeing).sorted() }
}

fn trains_of(samples: [Sample]) -> List<Name> {
  claim every i in 0..result.size {
    every j in 0..i { result[i] != result[j] }
  }

  claim every train in result {
    any one in samples { one.train == train }
  }

  var trains = List<Name>()
  for one in samples { _ = trains.push_unique(one.train) }

  trains
}

// The runs that count, by stretch.
pub type LengthEvidence { samples: Map<Stretch, List<Sample>> = Map() }

pub fn LengthEvidence.new() -> LengthEvidence { LengthEvidence {} }

// Adds one wheel's errors, which are in order of time.
pub fn LengthEvidence.add_wheel(edit self, train: Name, errors: [Leftover]) {
  var counts = Map<Stretch, Int>()
  for leftover in reverse errors {
    mode = leftover.run.mode else continue
    stretch = Stretch.of(leftover.run)
    edit count = counts.get_or_insert(stretch, 0)
    if count == runs_per_wheel { continue }
    @samples.get_or_insert(stretch, []).push(Sample { train, mode, error: leftover.error })
    count += 1
  }
}

pub fn LengthEvidence.wrong_lengths(
  self,
  moved: Map<Name, Misplacement>,
) -> Map<Stretch, WrongLength> {
  claim every stretch, _ in result { not moved.has(stretch.low) and not moved.has(stretch.high) }
  claim every stretch, wrong in result {
    @samples.get(stretch) is some(samples) and is_shown_by_two(wrong, samples)
  }

  var found = Map<Stretch, WrongLength>()
  for stretch, samples in @samples {
    invariant every listed, _ in found { not moved.has(listed.low) and not moved.has(listed.high) }
    invariant every listed, wrong in found {
      @samples.get(listed) is some(its_samples) and is_shown_by_two(wrong, its_samples)
    }

    if moved.has(stretch.low) or moved.has(stretch.high) { continue }
    if judge(samples) is some(wrong) { found[stretch] = wrong }
  }

  // Runs over a missed beacon add nothing once the error is known to be on one side of it.
  all = found.keys()
  found.retain((outer, _) => not all.any(inner => outer.encloses(inner)))
  found
}
