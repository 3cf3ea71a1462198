// The errors that are left once a wheel's real size is allowed for.
import ./diameters { are_oldest_first, Estimate }
import ./runs { Mode, Run }
import ./units { Meters, PulsesPerTurn }

// `error` is how much further the wheel rolled than the survey says that the train went.
// `is_made_up` says that the run before or after has the opposite error. That points to the beacon
// between them, even if it can't be called misplaced, or the other run is later left out.
pub data Leftover { run: Run, error: Meters, is_made_up: Bool = false }

pub spec fn error_by(run: Run, estimates: [Estimate], pulses_per_turn: PulsesPerTurn) -> Meters? {
  estimate = estimates[try estimates.find_where(other => run.end.at < other.until)]
  if run.start.at < estimate.since { return none }
  diameters.rolled(run.pulses, estimate.diameter, pulses_per_turn) - run.length()
}

// Returns the run's error by the first estimate that covers it, or none if there isn't one.
// `estimates` is oldest first.
pub fn error_of(run: Run, estimates: [Estimate], pulses_per_turn: PulsesPerTurn) -> Meters? {
  claim if are_oldest_first(estimates) { result == error_by(run, estimates, pulses_per_turn) }

  // The run lies wholly in that estimate's period, so it's never judged by another wheel's size.
  claim if result is some(error) {
    any used in estimates {
      used.since <= run.start.at
        and run.end.at < used.until
        and error == diameters.rolled(run.pulses, used.diameter, pulses_per_turn) - run.length()
    }
  }

  estimate = try estimates.get(estimates.partition_point(other => other.until <= run.end.at))
  if run.start.at < estimate.since { return none }
  diameters.rolled(run.pulses, estimate.diameter, pulses_per_turn) - run.length()
}

spec fn errors_in(
  runs: [Run],
  estimates: [Estimate],
  pulses_per_turn: PulsesPerTurn,
) -> [Leftover] {
  runs.filter_map(run => some(Leftover {
    run,
    error: try error_by(run, estimates, pulses_per_turn),
  }))
}

const min_opposite: Meters = 0.5

// The margin allows for where a train's antenna happens to pick a beacon up.
pub fn are_alike(a: Meters, b: Meters) -> Bool {
  claim if result and a.abs() >= 0.5 { (a > 0) == (b > 0) }
  claim result == (((a - b).abs() - 0.3) * 10 <= min(a.abs(), b.abs()))

  margin: Meters = 0.3
  (a - b).abs() <= margin + min(a.abs(), b.abs()).div(10, :down)
}

// The two errors are opposite, at least 0.5 m, and the same size to within 0.3 m and a tenth.
pub spec fn add_up_to_nothing(a: Meters, b: Meters) -> Bool {
  smaller = min(a.units.abs(), b.units.abs())
  smaller >= 500 and ((a.units + b.units).abs() - 300) * 10 <= smaller
}

pub fn are_opposite(a: Meters, b: Meters) -> Bool {
  claim result == add_up_to_nothing(a, b)

  a.abs() >= min_opposite and b.abs() >= min_opposite and are_alike(a, -b)
}

// Whether the second run is right after the first, and in the same direction.
pub fn goes_on(first: Leftover, second: Leftover) -> Bool {
  second.run.follows(first.run) and first.run.is_upward() == second.run.is_upward()
}

// The runs are on the two sides of one beacon, and each makes up for the other's error.
spec fn point_to_beacon(first: Leftover, second: Leftover) -> Bool {
  (from, beacon, to) = (first.run.start.position, first.run.end.position, second.run.end.position)
  runs.comes_right_after(second.run, first.run)
    and (from < beacon < to or to < beacon < from)
    and add_up_to_nothing(first.error, second.error)
}

fn cancel(first: Leftover, second: Leftover) -> Bool {
  claim result == point_to_beacon(first, second)

  are_opposite(first.error, second.error) and goes_on(first, second)
}

// Whether the errors at `i` and `i + 1` show the beacon between them to have moved.
spec fn cancel_at(all: [Leftover], i: Int) -> Bool {
  0 <= i < all.size - 1 and point_to_beacon(all[i], all[i + 1])
}

spec fn with_made_up_marked(all: [Leftover]) -> [Leftover] {
  range_list(0, all.size)
    .map(i => Leftover { ..all[i], is_made_up: cancel_at(all, i - 1) or cancel_at(all, i) })
}

// Each run that has an error.
pub spec fn leftovers_of(
  runs: [Run],
  estimates: [Estimate],
  pulses_per_turn: PulsesPerTurn,
) -> [Leftover] {
  with_made_up_marked(errors_in(runs, estimates, pulses_per_turn))
}

// Returns the errors, in the order of the runs.
pub fn examine(
  take runs: List<Run>,
  estimates: [Estimate],
  pulses_per_turn: PulsesPerTurn,
) -> List<Leftover> {
  claim if are_oldest_first(estimates) {
    result == leftovers_of(old runs, estimates, pulses_per_turn)
  }

  var found = List<Leftover>()
  for i, run in take runs {
    invariant if are_oldest_first(estimates) {
      found == errors_in((old runs)[..i], estimates, pulses_per_turn)
    }

    error = error_of(run, estimates, pulses_per_turn) else continue
    found.push(Leftover { run, error })
  }

  mark_made_up(edit found)
  found
}

// This has to see all of a wheel's errors, before any is left out.
pub fn mark_made_up(edit all: List<Leftover>) {
  claim all == with_made_up_marked(old all)

  for i in 0..all.size {
    all[i].is_made_up =
      (i > 0 and cancel(all[i - 1], all[i])) or (i + 1 < all.size and cancel(all[i], all[i + 1]))
  }
}

// It's over 50 m and over half of the run's length, and isn't made up for.
pub spec fn is_too_large(one: Leftover) -> Bool {
  size = one.error.units.abs()
  not one.is_made_up and size > 50_000 and size * 2 > one.run.length().units
}

// Leaves the errors that can be examined, and returns the others, which count toward making their
// stretch unusable.
pub fn take_too_large(edit errors: List<Leftover>) -> List<Leftover> {
  claim errors == (old errors).filter(one => not is_too_large(one))
  claim result == (old errors).filter(one => is_too_large(one))

  too_large = errors.filter(one => not one.is_credible())
  errors.retain(one => one.is_credible())
  too_large
}

// A larger error that no beacon explains means a faulty sensor, a bad mistake in the survey, or
// that the train went another way, as when it passes from a circle line's last beacon to its first.
fn Leftover.is_credible(self) -> Bool {
  claim result == not is_too_large(self)

  @is_made_up or @error.abs() <= 50 or @error.abs() * 2 <= @run.length()
}

// Whether poor grip could cause an error of this sign. A braked wheel slides, and so rolls too
// little, while a driven one spins, and rolls too much.
pub fn suits_poor_grip(mode: Mode?, error: Meters) -> Bool {
  match mode {
    some(:braking) => error < 0
    some(:driving) => error > 0
    some(:mixed) => error != 0
    some(:coasting) | none => false
  }
}

pub fn Leftover.suits_poor_grip(self) -> Bool { suits_poor_grip(@run.mode, @error) }

// A meter and half a percent are both well above what antennas and estimates get wrong.
pub fn is_significant(size: Meters, length: Meters) -> Bool { size >= 1 and size * 200 >= length }
