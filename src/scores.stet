// Counts each wheel's off runs, once the survey's flaws are known.
import ./leftovers { Leftover }
import ./stretches { Stretch }
import ./survey_flaws { encloses_any, Offsets, SurveyFlaws }
import ./tallies { Group, Tally, WheelTallies }
import ./units { Name }

// How many of one group's runs a wheel made over a stretch, and how many of those were off.
pub data Score { train: Name, wheel: Name, stretch: Stretch, runs: Int, off_runs: Int }
  where 0 <= off_runs <= runs and runs > 0

// The score of a wheel whose errors on the stretch are those, or none if it has no runs there.
spec fn score_on(
  stretch: Stretch,
  errors: [Leftover],
  group: Group,
  wheel: WheelTallies,
  flaws: SurveyFlaws,
) -> Score? {
  runs = errors.count(one => group.has(one))
  off_runs = errors.count(one => {
    group.suspects(one)
      and Offsets.of(stretch, flaws).leave_a_loss(one.error)
      and not encloses_any(stretch, flaws.wrong)
  })

  if not (0 < runs <= Int.max_value()) { return none }
  Score { train: wheel.train, wheel: wheel.wheel, stretch, runs, off_runs }
}

spec fn wheel_scores_in(group: Group, wheel: WheelTallies, flaws: SurveyFlaws) -> [Score] {
  wheel.by_stretch.entry_list()
    .filter_map(entry => score_on(entry.key, entry.value.errors, group, wheel, flaws))
}

pub spec fn scores_in(group: Group, wheels: [WheelTallies], flaws: SurveyFlaws) -> [Score] {
  opaque
  wheels.flat_map(wheel => wheel_scores_in(group, wheel, flaws))
}

// Returns a score for each wheel and stretch that has runs in the group.
pub fn scores_of(group: Group, wheels: [WheelTallies], flaws: SurveyFlaws) -> List<Score> {
  claim result == scores_in(group, wheels, flaws)

  wheels.flat_map(wheel => wheel_scores(group, wheel, flaws))
}

fn wheel_scores(group: Group, wheel: WheelTallies, flaws: SurveyFlaws) -> List<Score> {
  claim result == wheel_scores_in(group, wheel, flaws)

  wheel.by_stretch.filter_map((stretch, tally) => score(stretch, tally, group, wheel, flaws))
}

fn score(
  stretch: Stretch,
  tally: Tally,
  group: Group,
  wheel: WheelTallies,
  flaws: SurveyFlaws,
) -> Score? {
  claim result == score_on(stretch, tally.errors, group, wheel, flaws)

  runs = tally.run_count(group)
  if runs == 0 { return none }
  suspects = tally.suspects_of(group)
  off_runs = if suspects.is_empty() or flaws.has_wrong_length_inside(stretch) {
    0
  } else {
    flaws.count_losses(suspects, stretch)
  }

  Score { train: wheel.train, wheel: wheel.wheel, stretch, runs, off_runs }
}
