// What has been found to be wrong with the survey, and how much of a run's error that explains.
// Only the rest can be held against the rails or a train.
import ./leftovers
import ./misplaced { Misplacement }
import ./stretches { Stretch }
import ./units { Meters, Name }
import ./wrong_lengths { WrongLength }

pub spec fn encloses_any(stretch: Stretch, wrong: Map<Stretch, WrongLength>) -> Bool {
  any inner, _ in wrong { stretch.encloses(inner) }
}

// `looked_up` has what `has_wrong_length_inside` returns for some stretches.
pub type SurveyFlaws {
  pub readonly moved: Map<Name, Misplacement>,
  pub readonly wrong: Map<Stretch, WrongLength>,
  looked_up: Map<Stretch, Bool> = Map(),
}
  claim every stretch, answer in @looked_up { answer == encloses_any(stretch, @wrong) }

// A report asks about a stretch for each wheel and day, so those in `stretches` are searched just
// once, here. They make no difference to any answer.
pub fn SurveyFlaws.new(
  take moved: Map<Name, Misplacement>,
  take wrong: Map<Stretch, WrongLength>,
  stretches: [Stretch] = [],
) -> SurveyFlaws {
  claim identical(result.moved, old moved) and identical(result.wrong, old wrong)

  var flaws = SurveyFlaws { moved, wrong }
  for stretch in stretches {
    flaws.looked_up[stretch] = flaws.has_wrong_length_inside(stretch)
  }

  flaws
}

// Whether a shorter stretch inside it has a wrong length. No run over it is then held against the
// rails or a train.
pub fn SurveyFlaws.has_wrong_length_inside(self, stretch: Stretch) -> Bool {
  claim result == encloses_any(stretch, @wrong)

  @looked_up.get(stretch) else @wrong.any((inner, _) => stretch.encloses(inner))
}

// A stretch's surveyed length, and what each flaw in the survey adds to it, in millimeters.
pub spec data Offsets { length: Int, at_low: Int, at_high: Int, between: Int }

pub spec fn Offsets.of(stretch: Stretch, flaws: SurveyFlaws) -> Offsets {
  Offsets {
    length: stretch.high_position.units - stretch.low_position.units,
    at_low: -(flaws.moved.get(stretch.low)?.shift.units else 0),
    at_high: flaws.moved.get(stretch.high)?.shift.units else 0,
    between: flaws.wrong.get(stretch)?.error.units else 0,
  }
}

// What's left of an error once each flaw that works the same way is taken off.
pub spec fn Offsets.excess(self, error: Meters) -> Int {
  if error < 0 {
    -error.units + min(@at_low, 0) + min(@at_high, 0) + min(@between, 0)
  } else {
    error.units - max(@at_low, 0) - max(@at_high, 0) - max(@between, 0)
  }
}

// At least 1 m and 0.5% is left of it.
pub spec fn Offsets.leave_a_loss(self, error: Meters) -> Bool {
  @excess(error) >= 1000 and @excess(error) * 200 >= @length
}

// What's allowed for in the errors on one stretch.
pub type Allowance { length: Meters, low_shift: Meters, high_shift: Meters, length_error: Meters }

pub spec fn Allowance.offsets(self) -> Offsets {
  Offsets {
    length: @length.units,
    at_low: -@low_shift.units,
    at_high: @high_shift.units,
    between: @length_error.units,
  }
}

pub fn SurveyFlaws.allowance_on(self, stretch: Stretch) -> Allowance {
  claim result.offsets() == Offsets.of(stretch, self)

  Allowance {
    length: stretch.length(),
    low_shift: @moved.get(stretch.low)?.shift else 0,
    high_shift: @moved.get(stretch.high)?.shift else 0,
    length_error: @wrong.get(stretch)?.error else 0,
  }
}

// Returns how many of a stretch's errors still count once the flaws are taken off.
pub fn SurveyFlaws.count_losses(self, errors: [Meters], stretch: Stretch) -> Int {
  claim result == errors.count(error => Offsets.of(stretch, self).leave_a_loss(error))

  allowance = @allowance_on(stretch)
  errors.count(error => allowance.loss(error) is not none)
}

// Returns the size of what's left of the error, or none if that's too small to count.
pub fn Allowance.loss(self, error: Meters) -> Meters? {
  claim (result is not none) == @offsets().leave_a_loss(error)
  claim if result is some(size) { size.units == @offsets().excess(error) }

  size = @unexplained(error)
  if leftovers.is_significant(size, @length) { size } else { none }
}

// Returns the size of the error, less all that its beacons' shifts or a wrong length could have
// added. One that works the other way is ignored, since the run may have been made before it arose.
fn Allowance.unexplained(self, error: Meters) -> Meters {
  // Nothing is left of an error that one or both of the beacons caused, and no error grows.
  claim if error == @high_shift or error == -@low_shift or error == @high_shift - @low_shift {
    result <= 0
  }

  // Nothing is left of an error that a wrong length covers, and all that's beyond it is left.
  claim if @length_error <= error <= 0 or 0 <= error <= @length_error { result <= 0 }
  claim if @low_shift == 0 and @high_shift == 0 {
    (if error < @length_error <= 0 { result == @length_error - error })
      and (if 0 <= @length_error < error { result == error - @length_error })
  }

  claim result <= error.abs()

  if error < 0 {
    -error - max(@low_shift, 0) - max(-@high_shift, 0) - max(-@length_error, 0)
  } else {
    error - max(-@low_shift, 0) - max(@high_shift, 0) - max(@length_error, 0)
  }
}
