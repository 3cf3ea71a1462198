// The errors that are left once a wheel's real size is allowed for.
import ./runs { Mode, Run }
import ./units { Meters, PulsesPerTurn }
import ./wear { are_oldest_first, Estimate }

// `error` is how much further the wheel rolled than the survey says that the train went.
pub data Leftover { run: Run, error: Meters }

pub spec fn error_by(run: Run, estimates: [Estimate], pulses_per_turn: PulsesPerTurn) -> Meters? {
  estimate = estimates[try estimates.find_where(other => run.end.at < other.until)]
  if run.start.at < estimate.since { return none }
  wear.rolled(run.pulses, estimate.diameter, pulses_per_turn) - run.length()
}

// Returns the run's error by the first estimate that covers it, or none if there isn't one.
// `estimates` is oldest first.
pub fn error_of(run: Run, estimates: [Estimate], pulses_per_turn: PulsesPerTurn) -> Meters? {
  claim if are_oldest_first(estimates) { result == error_by(run, estimates, pulses_per_turn) }

  // The run lies wholly in that estimate's period, so it's never judged by another wheel's size.
  claim if result is some(error) {
    any used in estimates {
      used.since <= run.start.at
        and run.end.at < used.until
        and error == wear.rolled(run.pulses, used.diameter, pulses_per_turn) - run.length()
    }
  }

  estimate = try estimates.get(estimates.partition_point(other => other.until <= run.end.at))
  if run.start.at < estimate.since { return none }
  wear.rolled(run.pulses, estimate.diameter, pulses_per_turn) - run.length()
}

// Each run that has an error, unless that's over 50 m and over half of its length.
pub spec fn leftovers_of(
  runs: [Run],
  estimates: [Estimate],
  pulses_per_turn: PulsesPerTurn,
) -> [Leftover] {
  runs.filter_map(run => {
    error = try error_by(run, estimates, pulses_per_turn)
    if error.abs() > 50 and error.abs() * 2 > run.length() {
      none
    } else {
      some(Leftover { run, error })
    }
  })
}

// Returns the errors that can say something about the track, in the order of the runs.
pub fn examine(
  runs: [Run],
  estimates: [Estimate],
  pulses_per_turn: PulsesPerTurn,
) -> List<Leftover> {
  claim if are_oldest_first(estimates) { result == leftovers_of(runs, estimates, pulses_per_turn) }

  runs.filter_map(run => {
    error = try error_of(run, estimates, pulses_per_turn)
    if is_credible(error, run.length()) { some(Leftover { run, error }) } else { none }
  })
}

// A larger error means a faulty sensor, or that the train went another way, as when it passes from
// a circle line's last beacon to its first.
fn is_credible(error: Meters, length: Meters) -> Bool {
  error.abs() <= 50 or error.abs() * 2 <= length
}

// Whether poor grip could cause an error of this sign. A braked wheel slides, and so rolls too
// little, while a driven one spins, and rolls too much.
pub fn suits_poor_grip(mode: Mode?, error: Meters) -> Bool {
  match mode {
    some(:braking) => error < 0
    some(:driving) => error > 0
    some(:coasting) | none => false
  }
}

pub fn Leftover.suits_poor_grip(self) -> Bool { suits_poor_grip(@run.mode, @error) }
