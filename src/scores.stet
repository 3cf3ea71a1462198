// Counts each wheel's off runs, once the faults in the survey are known.
import ./leftovers { Leftover }
import ./misplaced { Misplacement }
import ./slippery
import ./stretches { Stretch }
import ./tallies { Group, Tally, WheelTallies }
import ./units { Meters, Name }
import ./wrong_lengths { WrongLength }

// How many of one group's runs a wheel made over a stretch, and how many of those were off.
pub data Score { train: Name, wheel: Name, stretch: Stretch, runs: Int, off_runs: Int }
  where 0 <= off_runs <= runs and runs > 0

spec fn has_wrong_length_inside(stretch: Stretch, wrong: Map<Stretch, WrongLength>) -> Bool {
  any inner, _ in wrong { stretch.encloses(inner) }
}

// The score of a wheel whose errors on the stretch are those, or none if it has no runs there.
spec fn score_on(
  stretch: Stretch,
  errors: [Leftover],
  group: Group,
  wheel: WheelTallies,
  moved: Map<Name, Misplacement>,
  wrong: Map<Stretch, WrongLength>,
) -> Score? {
  runs = errors.count(one => group.has(one))
  off_runs = errors.count(one => {
    group.suspects(one)
      and slippery.is_unexplained(one.error, stretch, moved, wrong)
      and not has_wrong_length_inside(stretch, wrong)
  })

  if not (0 < runs <= Int.max_value()) { return none }
  Score { train: wheel.train, wheel: wheel.wheel, stretch, runs, off_runs }
}

spec fn wheel_scores_in(
  group: Group,
  wheel: WheelTallies,
  moved: Map<Name, Misplacement>,
  wrong: Map<Stretch, WrongLength>,
) -> [Score] {
  wheel.by_stretch.entry_list()
    .filter_map(entry => score_on(entry.key, entry.value.errors, group, wheel, moved, wrong))
}

pub spec fn scores_in(
  group: Group,
  wheels: [WheelTallies],
  moved: Map<Name, Misplacement>,
  wrong: Map<Stretch, WrongLength>,
) -> [Score] {
  opaque
  wheels.flat_map(wheel => wheel_scores_in(group, wheel, moved, wrong))
}

// What was found to be wrong with the survey. `around_wrong` has the stretches with a shorter wrong
// length inside, where no run is off.
pub type Excuses {
  pub readonly moved: Map<Name, Misplacement>,
  pub readonly wrong: Map<Stretch, WrongLength>,
  around_wrong: Set<Stretch>,
}

spec fn Excuses.cover_wheel(self, wheel: WheelTallies) -> Bool {
  every stretch, _ in wheel.by_stretch {
    @around_wrong.has(stretch) == has_wrong_length_inside(stretch, @wrong)
  }
}

pub spec fn Excuses.cover(self, wheels: [WheelTallies]) -> Bool {
  every wheel in wheels { @cover_wheel(wheel) }
}

pub fn Excuses.of(
  wheels: [WheelTallies],
  moved: Map<Name, Misplacement>,
  wrong: Map<Stretch, WrongLength>,
) -> Excuses {
  claim identical(result.moved, moved) and identical(result.wrong, wrong) and result.cover(wheels)

  var stretches = Set<Stretch>()
  for i, wheel in wheels {
    invariant every done in wheels[..i] {
      every stretch, _ in done.by_stretch { stretches.has(stretch) }
    }

    stretches.extend(wheel.by_stretch.keys())
  }

  stretches.retain(outer => wrong.any((inner, _) => outer.encloses(inner)))
  Excuses { moved, wrong, around_wrong: stretches }
}

// Returns a score for each wheel and stretch that has runs in the group.
pub fn scores_of(group: Group, wheels: [WheelTallies], excuses: Excuses) -> List<Score> {
  proved require excuses.cover(wheels)
  claim result == scores_in(group, wheels, excuses.moved, excuses.wrong)

  wheels.flat_map(wheel => wheel_scores(group, wheel, excuses))
}

fn wheel_scores(group: Group, wheel: WheelTallies, excuses: Excuses) -> List<Score> {
  proved require excuses.cover_wheel(wheel)
  claim result == wheel_scores_in(group, wheel, excuses.moved, excuses.wrong)

  wheel.by_stretch.filter_map((stretch, tally) => score(stretch, tally, group, wheel, excuses))
}

fn score(
  stretch: Stretch,
  tally: Tally,
  group: Group,
  wheel: WheelTallies,
  excuses: Excuses,
) -> Score? {
  claim if excuses.around_wrong.has(stretch) == has_wrong_length_inside(stretch, excuses.wrong) {
    result == score_on(stretch, tally.errors, group, wheel, excuses.moved, excuses.wrong)
  }

  runs = tally.run_count(group)
  if runs == 0 { return none }
  suspects = tally.suspects_of(group)
  off_runs = if suspects.is_empty() or excuses.around_wrong.has(stretch) {
    0
  } else {
    slippery.count_unexplained(suspects, stretch, excuses.moved, excuses.wrong)
  }

  Score { train: wheel.train, wheel: wheel.wheel, stretch, runs, off_runs }
}
