// What makes a stretch slippery, in the terms that slippery.stet's claims use.
part of slippery

// The braking runs for `slides`, and the driving runs for `spins`.
spec fn GripEvidence.run_count(self, stretch: Stretch, kind: Kind) -> Int {
  tally = @tallies.get(stretch) else return 0
  if kind == :slides { tally.braking_runs } else { tally.driving_runs }
}

spec fn GripEvidence.suspects(self, stretch: Stretch, train: Name) -> [Meters] {
  tally = @tallies.get(stretch) else return []
  if tally.suspects.get(train) is some(errors) { errors } else { [] }
}

spec fn count_runs(wheel: WheelTallies, listed: [Fault], stretch: Stretch, kind: Kind) -> Int {
  wheel.errors_on(stretch).count(one => {
    Group.of(one, kind).has(one) and not is_covered(listed, wheel.train, Group.of(one, kind))
  })
}

spec fn count_suspects(
  wheel: WheelTallies,
  listed: [Fault],
  stretch: Stretch,
  train: Name,
  error: Meters,
) -> Int {
  if wheel.train != train { return 0 }
  wheel.errors_on(stretch).count(one => {
    group = Group.of(one, if error < 0 { :slides } else { :spins })
    one.error == error and group.suspects(one) and not is_covered(listed, train, group)
  })
}

// It has those wheels' braking and driving runs and suspect errors that no listed fault covers, and
// nothing else.
pub spec fn GripEvidence.is_from(self, wheels: [WheelTallies], listed: [Fault]) -> Bool {
  every stretch: Stretch {
    (every kind in [Kind.slides, :spins] {
      @run_count(stretch, kind) == wheels.sum(wheel => count_runs(wheel, listed, stretch, kind))
    })
      and every train: Name {
        every error: Meters {
          @suspects(stretch, train).count_of(error)
            == wheels.sum(wheel => count_suspects(wheel, listed, stretch, train, error))
        }
      }
  }
}

spec fn GripEvidence.adds_to(
  self,
  before: GripEvidence,
  wheel: WheelTallies,
  listed: [Fault],
  stretch: Stretch,
) -> Bool {
  (every kind in [Kind.slides, :spins] {
    @run_count(stretch, kind)
      == before.run_count(stretch, kind) + count_runs(wheel, listed, stretch, kind)
  })
    and every train: Name {
      every error: Meters {
        @suspects(stretch, train).count_of(error)
          == before.suspects(stretch, train).count_of(error)
            + count_suspects(wheel, listed, stretch, train, error)
      }
    }
}

// A stretch's surveyed length, and what each fault in the survey adds to it, in millimeters.
spec data Faults { length: Int, at_low: Int, at_high: Int, between: Int }

spec fn Faults.of(
  stretch: Stretch,
  moved: Map<Name, Misplacement>,
  length_error: Meters,
) -> Faults {
  Faults {
    length: stretch.high_position.units - stretch.low_position.units,
    at_low: -(moved.get(stretch.low)?.shift.units else 0),
    at_high: moved.get(stretch.high)?.shift.units else 0,
    between: length_error.units,
  }
}

// What's left of an error once each fault that works the same way is taken off.
spec fn Faults.excess(self, error: Meters) -> Int {
  if error < 0 {
    -error.units + min(@at_low, 0) + min(@at_high, 0) + min(@between, 0)
  } else {
    error.units - max(@at_low, 0) - max(@at_high, 0) - max(@between, 0)
  }
}

spec fn Faults.leave_a_loss(self, error: Meters) -> Bool {
  @excess(error) >= 1000 and @excess(error) * 200 >= @length
}

// At least 1 m and 0.5% is left of it once misplaced beacons and a wrong length are taken off.
pub spec fn is_unexplained(
  error: Meters,
  stretch: Stretch,
  moved: Map<Name, Misplacement>,
  wrong: Map<Stretch, WrongLength>,
) -> Bool {
  Faults.of(stretch, moved, wrong.get(stretch)?.error else 0).leave_a_loss(error)
}

spec fn Faults.count_losses(self, errors: [Meters], are_slides: Bool) -> Int {
  errors.count(error => (error < 0) == are_slides and @leave_a_loss(error))
}

spec fn Faults.leave_at_most(self, worst: Meters, errors: [Meters]) -> Bool {
  every error in errors {
    if @leave_a_loss(error) { @excess(error) <= worst.units }
  }
}

spec fn are_distinct(trains: [Name]) -> Bool {
  every i in 0..trains.size {
    every j in 0..i { trains[i] != trains[j] }
  }
}

spec fn Tally.has_loss(self, train: Name, faults: Faults) -> Bool {
  @suspects.get(train) is some(errors) and any error in errors { faults.leave_a_loss(error) }
}

spec fn has_counts_of(found: SlipperyStretch, tally: Tally, faults: Faults) -> Bool {
  lists = tally.suspects.values()
  found.braking_runs == tally.braking_runs
    and found.driving_runs == tally.driving_runs
    and found.slides == lists.sum(errors => faults.count_losses(errors, are_slides: true))
    and found.spins == lists.sum(errors => faults.count_losses(errors, are_slides: false))
}

spec fn has_trains_of(found: SlipperyStretch, tally: Tally, faults: Faults) -> Bool {
  are_distinct(found.trains)
    and every train: Name { found.trains.has(train) == tally.has_loss(train, faults) }
}

// It has the numbers of the losses, their trains and the largest of them.
spec fn sums_up(found: SlipperyStretch, tally: Tally, faults: Faults) -> Bool {
  opaque
  has_counts_of(found, tally, faults)
    and has_trains_of(found, tally, faults)
    and (every _, errors in tally.suspects { faults.leave_at_most(found.worst, errors) })
    and (found.trains.is_empty() or any _, errors in tally.suspects {
      any error in errors { faults.excess(error) == found.worst.units }
    })
}

// How many errors are at least 1 m and 0.5% past `length_error`, in the direction of `sign`.
spec fn count_beyond(tally: Tally, stretch: Stretch, length_error: Meters, sign: Int) -> Int {
  tally.suspects.values().sum(errors => errors.count(error => {
    beyond = (error - length_error) * sign
    beyond >= 1 and beyond * 200 >= stretch.length()
  }))
}

// Of the errors of a wrong length's sign, just those that go beyond it count. It's never beside a
// misplaced beacon.
spec fn counts_just_beyond(
  found: SlipperyStretch,
  tally: Tally,
  moved: Map<Name, Misplacement>,
  length_error: Meters,
) -> Bool {
  opaque
  stretch = found.stretch
  if not moved.has(stretch.low) and not moved.has(stretch.high) {
    (length_error > 0 or found.slides == count_beyond(tally, stretch, length_error, sign: -1))
      and (length_error < 0 or found.spins == count_beyond(tally, stretch, length_error, sign: 1))
  } else {
    true
  }
}

spec fn Tally.has_two_trains(self, faults: Faults) -> Bool {
  opaque
  any first: Name {
    any second: Name {
      first != second and @has_loss(first, faults) and @has_loss(second, faults)
    }
  }
}

// Two different trains each have a slide or a spin there that the survey's faults don't explain.
pub spec fn GripEvidence.blames(
  self,
  stretch: Stretch,
  moved: Map<Name, Misplacement>,
  wrong: Map<Stretch, WrongLength>,
) -> Bool {
  opaque
  @tallies.get(stretch) is some(tally)
    and tally.has_two_trains(Faults.of(stretch, moved, wrong.get(stretch)?.error else 0))
}

spec fn GripEvidence.is_shortest(
  self,
  stretch: Stretch,
  moved: Map<Name, Misplacement>,
  wrong: Map<Stretch, WrongLength>,
) -> Bool {
  every inner: Stretch {
    if stretch.encloses(inner) { not wrong.has(inner) and not @blames(inner, moved, wrong) }
  }
}

// It sums up its stretch's tally, with that stretch's own wrong length taken off. So of the errors
// of that length's sign, just those that go beyond it are counted.
spec fn GripEvidence.supports(
  self,
  found: SlipperyStretch,
  moved: Map<Name, Misplacement>,
  wrong: Map<Stretch, WrongLength>,
) -> Bool {
  opaque
  length_error = wrong.get(found.stretch)?.error else 0
  @tallies.get(found.stretch) is some(tally)
    and sums_up(found, tally, Faults.of(found.stretch, moved, length_error))
    and counts_just_beyond(found, tally, moved, length_error)
}

spec fn has_no_repeats(listed: [SlipperyStretch]) -> Bool {
  every i in 0..listed.size {
    every j in 0..i { listed[i].stretch != listed[j].stretch }
  }
}

// `listed` has just the stretches that the evidence blames, less those with another or a wrong
// length inside.
pub spec fn GripEvidence.leads_to(
  self,
  listed: [SlipperyStretch],
  moved: Map<Name, Misplacement>,
  wrong: Map<Stretch, WrongLength>,
) -> Bool {
  has_no_repeats(listed)
    and (every one in listed {
      @supports(one, moved, wrong)
        and @blames(one.stretch, moved, wrong)
        and @is_shortest(one.stretch, moved, wrong)
    })
    and every stretch: Stretch {
      if @blames(stretch, moved, wrong) and @is_shortest(stretch, moved, wrong) {
        any one in listed { one.stretch == stretch }
      }
    }
}

proof fn losses_go_beyond(
  found: SlipperyStretch,
  tally: Tally,
  moved: Map<Name, Misplacement>,
  length_error: Meters,
) {
  require has_counts_of(found, tally, Faults.of(found.stretch, moved, length_error))

  claim counts_just_beyond(found, tally, moved, length_error)
}

// The train has a slide or a spin on the stretch that no listed fault covers.
spec fn has_uncovered_loss(
  train: Name,
  stretch: Stretch,
  wheels: [WheelTallies],
  listed: [Fault],
) -> Bool {
  any wheel in wheels {
    wheel.train == train and any one in wheel.errors_on(stretch) {
      any kind in [Kind.slides, :spins] {
        Group.of(one, kind).suspects(one) and not is_covered(listed, train, Group.of(one, kind))
      }
    }
  }
}

// **A train's fault isn't the track's.** A slippery stretch takes two trains, and each train that
// it names has a slide or a spin there that no listed fault covers.
pub proof fn covered_losses_blame_no_stretch(
  evidence: GripEvidence,
  wheels: [WheelTallies],
  listed: [Fault],
  found: SlipperyStretch,
  moved: Map<Name, Misplacement>,
  wrong: Map<Stretch, WrongLength>,
) {
  require evidence.is_from(wheels, listed)
  require evidence.supports(found, moved, wrong) and evidence.blames(found.stretch, moved, wrong)

  claim found.trains.size >= 2 and are_distinct(found.trains)
  claim every train in found.trains { has_uncovered_loss(train, found.stretch, wheels, listed) }

  stretch = found.stretch
  prove every train in found.trains { not evidence.suspects(stretch, train).is_empty() }
  prove every train in found.trains { has_uncovered_loss(train, stretch, wheels, listed) } by {
    error = evidence.suspects(stretch, train)[0]
    counted_suspect_is_uncovered(train, stretch, wheels, listed, error)
  }
}

proof fn counted_suspect_is_uncovered(
  train: Name,
  stretch: Stretch,
  wheels: [WheelTallies],
  listed: [Fault],
  error: Meters,
) {
  require wheels.sum(wheel => count_suspects(wheel, listed, stretch, train, error)) > 0

  claim has_uncovered_loss(train, stretch, wheels, listed)
}
