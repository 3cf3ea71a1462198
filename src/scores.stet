// Counts each wheel's off runs, once the faults in the survey are known.
import ./misplaced { Misplacement }
import ./slippery
import ./stretches { Stretch }
import ./tallies { Group, WheelTallies }
import ./units { Name }
import ./wrong_lengths { WrongLength }

// How many of one group's runs a wheel made over a stretch, and how many of those were off.
pub data Score { train: Name, wheel: Name, stretch: Stretch, runs: Int, off_runs: Int }
  where 0 <= off_runs <= runs and runs > 0

// What was found to be wrong with the survey. `around_wrong` has the stretches with a shorter wrong
// length inside, where no run is off.
pub type Excuses {
  moved: Map<Name, Misplacement>,
  wrong: Map<Stretch, WrongLength>,
  around_wrong: Set<Stretch>,
}

pub fn Excuses.of(
  wheels: [WheelTallies],
  moved: Map<Name, Misplacement>,
  wrong: Map<Stretch, WrongLength>,
) -> Excuses {
  var stretches = Set<Stretch>()
  for wheel in wheels {
    for stretch, _ in wheel.by_stretch { stretches.add(stretch) }
  }

  stretches.retain(outer => wrong.any((inner, _) => outer.encloses(inner)))
  Excuses { moved, wrong, around_wrong: stretches }
}

// Returns a score for each wheel and stretch that has runs in the group.
pub fn scores_of(group: Group, wheels: [WheelTallies], excuses: Excuses) -> List<Score> {
  wheels.flat_map(wheel => wheel_scores(group, wheel, excuses))
}

fn wheel_scores(group: Group, wheel: WheelTallies, excuses: Excuses) -> List<Score> {
  wheel.by_stretch.filter_map((stretch, tally) => {
    runs = tally.run_count(group)
    if runs == 0 { return none }
    suspects = tally.suspects_of(group)
    off_runs = if suspects.is_empty() or excuses.around_wrong.has(stretch) {
      0
    } else {
      slippery.count_unexplained(suspects, stretch, excuses.moved, excuses.wrong)
    }

    Score { train: wheel.train, wheel: wheel.wheel, stretch, runs, off_runs }
  })
}
