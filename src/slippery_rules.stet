// What makes a stretch slippery, in the terms that slippery.stet's claims use.
part of slippery

// The braking runs for `slides`, and the driving runs for `spins`.
spec fn GripEvidence.run_count(self, stretch: Stretch, kind: Kind) -> Int {
  grip = @by_stretch.get(stretch) else return 0
  if kind == :slides { grip.braking_runs } else { grip.driving_runs }
}

spec fn GripEvidence.suspects(self, stretch: Stretch, train: Name) -> [Meters] {
  grip = @by_stretch.get(stretch) else return []
  if grip.suspects.get(train) is some(errors) { errors } else { [] }
}

spec fn count_runs(wheel: WheelTallies, listed: [Fault], stretch: Stretch, kind: Kind) -> Int {
  wheel.errors_on(stretch).count(one => {
    Group.of(one, kind).has(one) and not is_covered(listed, wheel.train, Group.of(one, kind))
  })
}

spec fn count_suspects(
  wheel: WheelTallies,
  listed: [Fault],
  stretch: Stretch,
  train: Name,
  error: Meters,
) -> Int {
  if wheel.train != train { return 0 }
  wheel.errors_on(stretch).count(one => {
    group = Group.of(one, if error < 0 { :slides } else { :spins })
    one.error == error and group.suspects(one) and not is_covered(listed, train, group)
  })
}

// It has those wheels' braking and driving runs and suspect errors that no listed fault covers, and
// nothing else.
pub spec fn GripEvidence.is_from(self, wheels: [WheelTallies], listed: [Fault]) -> Bool {
  every stretch: Stretch {
    (every kind in [Kind.slides, :spins] {
      @run_count(stretch, kind) == wheels.sum(wheel => count_runs(wheel, listed, stretch, kind))
    })
      and every train: Name {
        every error: Meters {
          @suspects(stretch, train).count_of(error)
            == wheels.sum(wheel => count_suspects(wheel, listed, stretch, train, error))
        }
      }
  }
}

spec fn GripEvidence.adds_to(
  self,
  before: GripEvidence,
  wheel: WheelTallies,
  listed: [Fault],
  stretch: Stretch,
) -> Bool {
  (every kind in [Kind.slides, :spins] {
    @run_count(stretch, kind)
      == before.run_count(stretch, kind) + count_runs(wheel, listed, stretch, kind)
  })
    and every train: Name {
      every error: Meters {
        @suspects(stretch, train).count_of(error)
          == before.suspects(stretch, train).count_of(error)
            + count_suspects(wheel, listed, stretch, train, error)
      }
    }
}

spec fn count_losses(offsets: Offsets, errors: [Meters], are_slides: Bool) -> Int {
  errors.count(error => (error < 0) == are_slides and offsets.leave_a_loss(error))
}

spec fn leave_at_most(offsets: Offsets, worst: Meters, errors: [Meters]) -> Bool {
  every error in errors {
    if offsets.leave_a_loss(error) { offsets.excess(error) <= worst.units }
  }
}

spec fn are_distinct(trains: [Name]) -> Bool {
  every i in 0..trains.size {
    every j in 0..i { trains[i] != trains[j] }
  }
}

spec fn Grip.has_loss(self, train: Name, offsets: Offsets) -> Bool {
  @suspects.get(train) is some(errors) and any error in errors { offsets.leave_a_loss(error) }
}

spec fn has_counts_of(found: SlipperyStretch, grip: Grip, offsets: Offsets) -> Bool {
  lists = grip.suspects.values()
  found.braking_runs == grip.braking_runs
    and found.driving_runs == grip.driving_runs
    and found.slides == lists.sum(errors => count_losses(offsets, errors, are_slides: true))
    and found.spins == lists.sum(errors => count_losses(offsets, errors, are_slides: false))
}

spec fn has_trains_of(found: SlipperyStretch, grip: Grip, offsets: Offsets) -> Bool {
  are_distinct(found.trains)
    and found.trains.is_sorted()
    and every train: Name { found.trains.has(train) == grip.has_loss(train, offsets) }
}

// It has the numbers of the losses, their trains and the largest of them.
spec fn sums_up(found: SlipperyStretch, grip: Grip, offsets: Offsets) -> Bool {
  opaque
  has_counts_of(found, grip, offsets)
    and has_trains_of(found, grip, offsets)
    and (every _, errors in grip.suspects { leave_at_most(offsets, found.worst, errors) })
    and (found.trains.is_empty() or any _, errors in grip.suspects {
      any error in errors { offsets.excess(error) == found.worst.units }
    })
}

// How many errors are at least 1 m and 0.5% past `length_error`, in the direction of `sign`.
spec fn count_beyond(grip: Grip, stretch: Stretch, length_error: Meters, sign: Int) -> Int {
  grip.suspects.values().sum(errors => errors.count(error => {
    beyond = (error - length_error) * sign
    beyond >= 1 and beyond * 200 >= stretch.length()
  }))
}

// Of the errors of a wrong length's sign, just those that go beyond it count. It's never beside a
// misplaced beacon.
spec fn counts_just_beyond(found: SlipperyStretch, grip: Grip, flaws: SurveyFlaws) -> Bool {
  opaque
  stretch = found.stretch
  length_error = flaws.wrong.get(stretch)?.error else 0
  if not flaws.moved.has(stretch.low) and not flaws.moved.has(stretch.high) {
    (length_error > 0 or found.slides == count_beyond(grip, stretch, length_error, sign: -1))
      and (length_error < 0 or found.spins == count_beyond(grip, stretch, length_error, sign: 1))
  } else {
    true
  }
}

spec fn Grip.has_two_trains(self, offsets: Offsets) -> Bool {
  opaque
  any first: Name {
    any second: Name {
      first != second and @has_loss(first, offsets) and @has_loss(second, offsets)
    }
  }
}

// Two different trains each have a slide or a spin there that the survey's flaws don't explain.
pub spec fn GripEvidence.blames(self, stretch: Stretch, flaws: SurveyFlaws) -> Bool {
  opaque
  @by_stretch.get(stretch) is some(grip) and grip.has_two_trains(Offsets.of(stretch, flaws))
}

spec fn GripEvidence.is_shortest(self, stretch: Stretch, flaws: SurveyFlaws) -> Bool {
  every inner: Stretch {
    if stretch.encloses(inner) { not flaws.wrong.has(inner) and not @blames(inner, flaws) }
  }
}

// It sums up the grip on its stretch, with that stretch's own wrong length taken off. So of the
// errors of that length's sign, just those that go beyond it are counted.
spec fn GripEvidence.supports(self, found: SlipperyStretch, flaws: SurveyFlaws) -> Bool {
  opaque
  @by_stretch.get(found.stretch) is some(grip)
    and sums_up(found, grip, Offsets.of(found.stretch, flaws))
    and counts_just_beyond(found, grip, flaws)
}

spec fn has_no_repeats(listed: [SlipperyStretch]) -> Bool {
  every i in 0..listed.size {
    every j in 0..i { listed[i].stretch != listed[j].stretch }
  }
}

// `listed` has just the stretches that the evidence blames, less those with another or a wrong
// length inside.
pub spec fn GripEvidence.leads_to(self, listed: [SlipperyStretch], flaws: SurveyFlaws) -> Bool {
  has_no_repeats(listed)
    and (every one in listed {
      @supports(one, flaws) and @blames(one.stretch, flaws) and @is_shortest(one.stretch, flaws)
    })
    and every stretch: Stretch {
      if @blames(stretch, flaws) and @is_shortest(stretch, flaws) {
        any one in listed { one.stretch == stretch }
      }
    }
}

proof fn losses_go_beyond(found: SlipperyStretch, grip: Grip, flaws: SurveyFlaws) {
  require has_counts_of(found, grip, Offsets.of(found.stretch, flaws))

  claim counts_just_beyond(found, grip, flaws)
}

// The train has a slide or a spin on the stretch that no listed fault covers.
spec fn has_uncovered_loss(
  train: Name,
  stretch: Stretch,
  wheels: [WheelTallies],
  listed: [Fault],
) -> Bool {
  any wheel in wheels {
    wheel.train == train and any one in wheel.errors_on(stretch) {
      any kind in [Kind.slides, :spins] {
        Group.of(one, kind).suspects(one) and not is_covered(listed, train, Group.of(one, kind))
      }
    }
  }
}

// **A train's fault isn't the track's.** A slippery stretch takes two trains, and each train that
// it names has a slide or a spin there that no listed fault covers.
pub proof fn covered_losses_blame_no_stretch(
  evidence: GripEvidence,
  wheels: [WheelTallies],
  listed: [Fault],
  found: SlipperyStretch,
  flaws: SurveyFlaws,
) {
  require evidence.is_from(wheels, listed)
  require evidence.supports(found, flaws) and evidence.blames(found.stretch, flaws)

  claim found.trains.size >= 2 and are_distinct(found.trains)
  claim every train in found.trains { has_uncovered_loss(train, found.stretch, wheels, listed) }

  stretch = found.stretch
  prove every train in found.trains { not evidence.suspects(stretch, train).is_empty() }
  prove every train in found.trains { has_uncovered_loss(train, stretch, wheels, listed) } by {
    error = evidence.suspects(stretch, train)[0]
    counted_suspect_is_uncovered(train, stretch, wheels, listed, error)
  }
}

proof fn counted_suspect_is_uncovered(
  train: Name,
  stretch: Stretch,
  wheels: [WheelTallies],
  listed: [Fault],
  error: Meters,
) {
  require wheels.sum(wheel => count_suspects(wheel, listed, stretch, train, error)) > 0

  claim has_uncovered_loss(train, stretch, wheels, listed)
}
