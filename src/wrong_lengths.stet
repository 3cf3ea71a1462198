// Finds the stretches that aren't as long as the survey says, though no one beacon can be blamed.
// Every wheel has the same error there, whether it's driven, braked or coasting.
import ./latest_trains { Visit }
import ./leftovers { are_alike, Leftover }
import ./median { majority_decides, median }
import ./misplaced { Misplacement }
import ./names
import ./runs { Mode }
import ./stretches { Stretch }
import ./units { Meters, Name }

const min_trains = 2
const min_error: Meters = 0.5

// Only each wheel's latest runs count, so that a length that has just changed isn't outvoted by the
// days before, and a busy train doesn't outvote the others.
const runs_per_wheel = 5

// One wheel's run over a stretch, in either direction, on the day that begins at `midnight`.
pub data Sample { train: Name, midnight: Moment, mode: Mode, error: Meters, is_upward: Bool }

fn Sample.visit(self) -> Visit { Visit { train: @train, midnight: @midnight } }

// The directions in which trains have been seen to drive on a part of a stretch. A run that's
// `braking` over all of it, because a beacon was missed, may then have spun on that part.
pub data DrivenParts { upward: Bool = false, downward: Bool = false }

fn DrivenParts.may_explain(self, one: Sample) -> Bool {
  one.mode == :braking and one.error > 0 and if one.is_upward { @upward } else { @downward }
}

pub data WrongLength {
  error: Meters,       // It's positive if the stretch is longer than surveyed.
  trains: List<Name>,  // All that agree, sorted.
}

// Two different trains each had an error that poor grip can't cause, in the direction that's
// reported.
pub spec fn is_shown_by_two(found: WrongLength, samples: [Sample], driven: DrivenParts) -> Bool {
  any first in samples {
    any second in samples {
      first.train != second.train
        and rules_out_poor_grip(first, found.error, driven)
        and rules_out_poor_grip(second, found.error, driven)
    }
  }
}

// Only a driven wheel can spin, and only a braked one can slide. An error of under 0.5 m may be
// scatter.
spec fn rules_out_poor_grip(one: Sample, error: Meters, driven: DrivenParts) -> Bool {
  if error > 0 {
    is_partly_driven = if one.is_upward { driven.upward } else { driven.downward }
    one.error >= 0.5 and (one.mode == :coasting or (one.mode == :braking and not is_partly_driven))
  } else {
    one.error <= -0.5 and (one.mode == :coasting or one.mode == :driving)
  }
}

spec fn agreeing_with(error: Meters, samples: [Sample]) -> [Sample] {
  samples.filter(one => are_alike(one.error, error))
}

// The median error is 0.5 m or more, most samples agree with it, and two trains have an agreeing
// one that poor grip can't cause.
spec fn are_convincing(samples: [Sample], driven: DrivenParts) -> Bool {
  middle = median(samples.map(one => one.error.units)) else return false
  error = Meters.units(middle)
  agreeing = agreeing_with(error, samples)
  error.abs() >= 0.5
    and agreeing.size * 2 > samples.size
    and is_shown_by_two(WrongLength { error, trains: [] }, agreeing, driven)
}

// It has the median error, and just the trains that agree with that.
spec fn sums_up(found: WrongLength, samples: [Sample]) -> Bool {
  agreeing = agreeing_with(found.error, samples)
  median(samples.map(one => one.error.units)) == found.error.units
    and found.trains.is_sorted()
    and (every one in agreeing { found.trains.has(one.train) })
    and every train in found.trains {
      any one in agreeing { one.train == train }
    }
}

// Judges one stretch. Trains can also slide or spin alike, so some of the runs that agree have to
// be ones that poor grip can't explain.
fn judge(samples: [Sample], driven: DrivenParts = DrivenParts {}) -> WrongLength? {
  claim if result is some(found) { is_shown_by_two(found, samples, driven) }
  claim (result is not none) == are_convincing(samples, driven)
  claim if result is some(found) { sums_up(found, samples) }

  error = Meters.units(try median(samples.map(one => one.error.units)))
  if error.abs() < min_error { return none }
  agreeing = samples.filter(one => are_alike(one.error, error))
  if agreeing.size * 2 <= samples.size { return none }

  telling = agreeing.filter(one => {
    one.error.abs() >= min_error
      and not leftovers.suits_poor_grip(one.mode, one.error)
      and not driven.may_explain(one)
  })

  witnesses = names.distinct(telling.map(one => one.train))
  prove every one in agreeing { rules_out_poor_grip(one, error, driven) == telling.has(one) }
  if witnesses.size < min_trains { return none }
  prove every one in telling { samples.has(one) and rules_out_poor_grip(one, error, driven) }
  prove witnesses[0] != witnesses[1]
  WrongLength { error, trains: names.distinct(agreeing.map(one => one.train)) }
}

spec fn of_latest_trains(samples: [Sample]) -> [Sample] {
  latest_trains.shown_by(samples, one => Visit { train: one.train, midnight: one.midnight })
}

spec fn all_or_latest_convince(samples: [Sample], driven: DrivenParts) -> Bool {
  opaque
  are_convincing(samples, driven) or are_convincing(of_latest_trains(samples), driven)
}

// It has all the trains' figures if those show a wrong length, and otherwise the latest trains'.
spec fn sums_up_all_or_latest(found: WrongLength, samples: [Sample], driven: DrivenParts) -> Bool {
  opaque
  if are_convincing(samples, driven) {
    sums_up(found, samples)
  } else {
    sums_up(found, of_latest_trains(samples))
  }
}

// On a sound stretch, a wheel only rolls 0.5 m too little if its train braked, and 0.5 m too far if
// it drove.
spec fn is_scatter_or_poor_grip(one: Sample) -> Bool {
  -0.5 < one.error < 0.5
    or one.mode == :mixed
    or one.mode == if one.error < 0 { :braking } else { :driving }
}

fn judge_all_or_latest(samples: [Sample], driven: DrivenParts) -> WrongLength? {
  claim if result is some(found) { is_shown_by_two(found, samples, driven) }
  claim (result is not none) == all_or_latest_convince(samples, driven)
  claim if result is some(found) { sums_up_all_or_latest(found, samples, driven) }

  // **Poor grip isn't a wrong length,** however large or alike the slides and spins are.
  claim if every one in samples { is_scatter_or_poor_grip(one) } { result is none }

  judge(samples, driven) else judge(latest_trains.keep(samples, one => one.visit()), driven)
}

// **A wrong length is found.** If most samples have the same error of 0.5 m or more to within 0.3
// m, and two trains coasted in those, that error is reported, whatever the other samples show.
pub proof fn wrong_length_is_found(
  samples: List<Sample>,
  driven: DrivenParts,
  low: Meters,
  a: Sample,
  b: Sample,
) {
  spec showing = samples.filter(one => low <= one.error <= low + 0.3)

  require 0.5 <= low <= 1_000_000 or -1_000_000 <= low <= -0.8
  require showing.size * 2 > samples.size and showing.has(a) and showing.has(b)
  require a.train != b.train and a.mode == :coasting and b.mode == :coasting

  claim judge(samples, driven) is some(found) and low <= found.error <= low + 0.3

  errors = samples.map(one => one.error.units)
  prove errors.count(units => low.units <= units <= low.units + 300) == showing.size
  majority_decides(errors, low.units, low.units + 300)
  if median(errors) is some(middle) {
    agreeing = agreeing_with(Meters.units(middle), samples)
    prove every one in showing { are_alike(one.error, Meters.units(middle)) }
    prove agreeing.size >= showing.size
    prove agreeing.has(a) and agreeing.has(b)
    prove are_convincing(samples, driven)
  }
}

// A wheel's last five runs with a mode over a stretch, newest first.
pub spec fn latest_samples(train: Name, errors: [Leftover], stretch: Stretch) -> [Sample] {
  first = errors.first() else return []
  later = latest_samples(train, errors[1..], stretch)
  if later.size < 5 and Stretch.of(first.run) == stretch and first.run.mode is some(mode) {
    midnight = first.run.end.at.round_down(24h)
    later + [Sample { train, midnight, mode, error: first.error, is_upward: first.run.is_upward() }]
  } else {
    later
  }
}

// The runs that count, by stretch.
pub type LengthEvidence { samples: Map<Stretch, List<Sample>> = Map() }

pub spec fn LengthEvidence.about(self, stretch: Stretch) -> [Sample] {
  if @samples.get(stretch) is some(samples) { samples } else { [] }
}

pub fn LengthEvidence.new() -> LengthEvidence { LengthEvidence {} }

// Returns the stretches that have a run with a mode.
pub fn LengthEvidence.stretches(self) -> List<Stretch> { @samples.keys() }

// Adds one wheel's errors, which are in order of time.
pub fn LengthEvidence.add_wheel(edit self, train: Name, errors: [Leftover]) {
  claim every other: Stretch {
    @about(other) == (old self).about(other) + latest_samples(train, errors, other)
  }

  var counts = Map<Stretch, Int>()
  for i, leftover in reverse errors {
    invariant every other: Stretch {
      @about(other) == (old self).about(other) + latest_samples(train, errors[i..], other)
    }

    invariant every other: Stretch {
      (counts.get(other) else 0) == latest_samples(train, errors[i..], other).size <= 5
    }

    mode = leftover.run.mode else continue
    stretch = Stretch.of(leftover.run)
    edit count = counts.get_or_insert(stretch, 0)
    if count == runs_per_wheel { continue }
    midnight = leftover.run.end.at.round_down(24h)
    sample = Sample {
      train,
      midnight,
      mode,
      error: leftover.error,
      is_upward: leftover.run.is_upward(),
    }

    @samples.get_or_insert(stretch, []).push(sample)
    count += 1
  }
}

spec fn LengthEvidence.has_driving_inside(self, outer: Stretch, is_upward: Bool) -> Bool {
  any inner, samples in @samples {
    outer.encloses(inner) and any one in samples {
      (one.mode == :driving or one.mode == :mixed) and one.is_upward == is_upward
    }
  }
}

spec fn LengthEvidence.driven_parts(self, outer: Stretch) -> DrivenParts {
  DrivenParts {
    upward: @has_driving_inside(outer, true),
    downward: @has_driving_inside(outer, false),
  }
}

fn LengthEvidence.driven_stretches(self, is_upward: Bool) -> List<Stretch> {
  claim every outer: Stretch {
    result.any(inner => outer.encloses(inner)) == @has_driving_inside(outer, is_upward)
  }

  @samples.filter_map((stretch, samples) => {
    is_driven = samples.any(one => one.mode.drives() and one.is_upward == is_upward)
    if is_driven { some(stretch) } else { none }
  })
}

spec fn LengthEvidence.blames(self, stretch: Stretch, moved: Map<Name, Misplacement>) -> Bool {
  not moved.has(stretch.low)
    and not moved.has(stretch.high)
    and all_or_latest_convince(@about(stretch), @driven_parts(stretch))
}

// `listed` has just the stretches that the evidence blames, less those with another inside.
pub spec fn LengthEvidence.leads_to(
  self,
  listed: Map<Stretch, WrongLength>,
  moved: Map<Name, Misplacement>,
) -> Bool {
  (every stretch, wrong in listed {
    sums_up_all_or_latest(wrong, @about(stretch), @driven_parts(stretch))
  })
    and every stretch: Stretch {
      listed.has(stretch)
        == (@blames(stretch, moved)
          and every inner: Stretch { not (stretch.encloses(inner) and @blames(inner, moved)) })
    }
}

pub fn LengthEvidence.wrong_lengths(
  self,
  moved: Map<Name, Misplacement>,
) -> Map<Stretch, WrongLength> {
  claim every stretch, _ in result { not moved.has(stretch.low) and not moved.has(stretch.high) }
  claim every stretch, wrong in result {
    is_shown_by_two(wrong, @about(stretch), @driven_parts(stretch))
  }

  claim @leads_to(result, moved)

  driven_upward = @driven_stretches(is_upward: true)
  driven_downward = @driven_stretches(is_upward: false)
  var found = Map<Stretch, WrongLength>()
  for stretch, samples in @samples {
    invariant every listed, _ in found { not moved.has(listed.low) and not moved.has(listed.high) }
    invariant every listed, wrong in found {
      is_shown_by_two(wrong, @about(listed), @driven_parts(listed))
        and sums_up_all_or_latest(wrong, @about(listed), @driven_parts(listed))
    }

    invariant every other: Stretch {
      found.has(other) == (not _rest.has(other) and @blames(other, moved))
    }

    if moved.has(stretch.low) or moved.has(stretch.high) { continue }
    driven = DrivenParts {
      upward: driven_upward.any(inner => stretch.encloses(inner)),
      downward: driven_downward.any(inner => stretch.encloses(inner)),
    }

    if judge_all_or_latest(samples, driven) is some(wrong) { found[stretch] = wrong }
  }

  // Runs over a missed beacon add nothing once the error is known to be on one side of it.
  all = found.keys()
  prove every other: Stretch { all.has(other) == @blames(other, moved) }
  found.retain((outer, _) => not all.any(inner => outer.encloses(inner)))
  prove every outer: Stretch {
    found.has(outer) == (all.has(outer) and not any inner in all { outer.encloses(inner) })
  }

  prove every inner in all { @blames(inner, moved) }
  found
}
