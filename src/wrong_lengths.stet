// Finds the stretches that aren't as long as the survey says, though no one beacon can be blamed.
// Every wheel has the same error there, whether it's driven, braked or coasting.
import ./leftovers { Leftover }
import ./median { median }
import ./misplaced { Misplacement }
import ./runs { Mode }
import ./stretches { Stretch }
import ./units { Meters, Name }

const min_trains = 2
const min_error: Meters = 0.5

// Only each wheel's latest runs count, so that a length that has just changed isn't outvoted by the
// days before, and a busy train doesn't outvote the others.
const runs_per_wheel = 5

// One wheel's run over a stretch, in either direction.
data Sample { train: Name, mode: Mode, error: Meters }

pub data WrongLength {
  error: Meters,       // It's positive if the stretch is longer than surveyed.
  trains: List<Name>,  // All that agree, sorted.
}

// Judges one stretch. Trains can also slide or spin alike, so some of the runs that agree have to
// be ones that poor grip can't explain.
fn judge(samples: [Sample]) -> WrongLength? {
  error = Meters.units(try median(samples.map(one => one.error.units)))
  if error.abs() < min_error { return none }
  agreeing = samples.filter(one => misplaced.are_alike(one.error, error))
  if agreeing.size * 2 <= samples.size { return none }

  telling = agreeing.filter(one => not leftovers.suits_poor_grip(one.mode, one.error))
  if trains_of(telling).size < min_trains { return none }
  WrongLength { error, trains: trains_of(agreeing).sorted() }
}

fn trains_of(samples: [Sample]) -> List<Name> {
  var trains = List<Name>()
  for one in samples { _ = trains.push_unique(one.train) }

  trains
}

// The runs that count, by stretch.
pub type LengthEvidence { samples: Map<Stretch, List<Sample>> = Map() }

pub fn LengthEvidence.new() -> LengthEvidence { LengthEvidence {} }

// Adds one wheel's errors, which are in order of time.
pub fn LengthEvidence.add_wheel(edit self, train: Name, errors: [Leftover]) {
  var counts = Map<Stretch, Int>()
  for leftover in reverse errors {
    mode = leftover.run.mode else continue
    stretch = Stretch.of(leftover.run)
    edit count = counts.get_or_insert(stretch, 0)
    if count == runs_per_wheel { continue }
    @samples.get_or_insert(stretch, []).push(Sample { train, mode, error: leftover.error })
    count += 1
  }
}

pub fn LengthEvidence.wrong_lengths(
  self,
  moved: Map<Name, Misplacement>,
) -> Map<Stretch, WrongLength> {
  var found = Map<Stretch, WrongLength>()
  for stretch, samples in @samples {
    if moved.has(stretch.low) or moved.has(stretch.high) { continue }
    if judge(samples) is some(wrong) { found[stretch] = wrong }
  }

  // Runs over a missed beacon add nothing once the error is known to be on one side of it.
  all = found.keys()
  found.retain((outer, _) => not all.any(inner => outer.encloses(inner)))
  found
}
