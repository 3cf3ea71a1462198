// Estimates a wheel's diameter over time. A coasting wheel neither spins nor slides, so its turns
// over a known length give its size.
import json { Json }
import ./median { median }
import ./runs { are_in_order, Run }
import ./spread { Coverage }
import ./units { Diameter, is_datable, Meters, Millimeters, Name, Pulses, PulsesPerTurn }

// An estimate draws on its own day and the two before. Wear is too slow to show in that time, and
// the day's first few runs don't have to decide alone.
pub const look_back = 48h

const min_runs = 5

// 355 / 113 is pi to within a tenth of a millimeter in a kilometer.
const pi_numerator = 355
const pi_denominator = 113

// What the runs from `since` until just before `until` say.
pub data Estimate { since: Moment, until: Moment, diameter: Diameter, run_count: Int }

// Returns the start of the day that it was estimated for, which is the last of its period.
pub fn Estimate.day(self) -> Moment {
  claim if is_datable(@until) {
    result < @until <= result + 24h and units.is_midnight(result)
  }

  (@until - 1us).round_down(24h)
}

pub spec fn spans_a_change(found: Estimate, changes: [Moment]) -> Bool {
  any change in changes { found.since < change < found.until }
}

// An estimate uses the coasting runs that lie wholly in its period and imply a possible diameter.
spec fn is_used(run: Run, pulses_per_turn: PulsesPerTurn, since: Moment, until: Moment) -> Bool {
  run.mode == some(:coasting)
    and since <= run.start.at
    and run.end.at < until
    and implied_diameter(run, pulses_per_turn) is not none
}

spec fn used_runs(
  runs: [Run],
  pulses_per_turn: PulsesPerTurn,
  since: Moment,
  until: Moment,
) -> [Run] {
  runs.filter(run => is_used(run, pulses_per_turn, since, until))
}

// There are five or more, and fewer than half of them share any piece of track.
spec fn are_enough(used: [Run]) -> Bool { used.size >= 5 and not spread.is_bunched(used) }

spec fn is_median_of_enough_runs(
  found: Estimate,
  runs: [Run],
  pulses_per_turn: PulsesPerTurn,
) -> Bool {
  used = used_runs(runs, pulses_per_turn, found.since, found.until)
  diameters = used.filter_map(run => implied_diameter(run, pulses_per_turn)?.units)
  are_enough(used)
    and found.run_count == used.size <= Size.max_items()
    and median(diameters) == found.diameter.units
}

// The estimate for a run that ends at `at` goes on to the next midnight or wheel change.
spec fn period_end(at: Moment, changes: [Moment]) -> Moment {
  next_change(changes, at, at.round_down(24h) + 24h)
}

// It starts two days before that run's day, or at the last change if that's later.
spec fn period_start(at: Moment, changes: [Moment]) -> Moment {
  last_change(changes, at.round_down(24h) - 48h, period_end(at, changes))
}

spec fn is_estimate_at(found: Estimate, at: Moment, changes: [Moment]) -> Bool {
  found.since == period_start(at, changes) and found.until == period_end(at, changes)
}

// The period around `at` has an estimate, unless its runs aren't enough.
spec fn covers(
  estimates: [Estimate],
  at: Moment,
  runs: [Run],
  pulses_per_turn: PulsesPerTurn,
  changes: [Moment],
) -> Bool {
  since = period_start(at, changes)
  not are_enough(used_runs(runs, pulses_per_turn, since, period_end(at, changes)))
    or any found in estimates { is_estimate_at(found, at, changes) }
}

pub spec fn are_oldest_first(estimates: [Estimate]) -> Bool {
  every j in 0..estimates.size {
    every i in 0..j { estimates[i].until < estimates[j].until }
  }
}

// Each run from `first_midnight` on has one estimate, if its period's runs are enough, and there
// are no others. Each is the median over all of those.
pub spec fn is_history(
  estimates: [Estimate],
  runs: [Run],
  pulses_per_turn: PulsesPerTurn,
  changes: [Moment],
  first_midnight: Moment,
) -> Bool {
  are_oldest_first(estimates)
    and (every run in runs {
      run.end.at < first_midnight or covers(estimates, run.end.at, runs, pulses_per_turn, changes)
    })
    and (every found in estimates {
      any run in runs {
        run.end.at >= first_midnight and is_estimate_at(found, run.end.at, changes)
      }
    })
    and every found in estimates { is_median_of_enough_runs(found, runs, pulses_per_turn) }
}

// Returns an estimate for each of the days from `first_midnight` on in which the wheel ran, oldest
// first. A day with a wheel change has one for each side of it. `runs` is in order of time.
pub fn history(
  runs: [Run],
  pulses_per_turn: PulsesPerTurn,
  changes: [Moment],
  first_midnight: Moment,
) -> List<Estimate> {
  claim every found in result { not spans_a_change(found, changes) }
  spec is_usual = are_in_order(runs)
    and every run in runs { run.end.at < first_midnight or is_datable(run.end.at) }
  claim if is_usual {
    is_history(result, runs, pulses_per_turn, changes, first_midnight)
  }

  var estimates = List<Estimate>(), done_until = first_midnight
  spec var last_done = first_midnight
  for i, run in runs {
    invariant done_until >= first_midnight
    invariant if is_usual and done_until != first_midnight {
      is_datable(last_done)
        and done_until == period_end(last_done, changes)
        and covers(estimates, last_done, runs, pulses_per_turn, changes)
        and every later in runs[i..] { last_done <= later.end.at }
    }

    invariant if is_usual {
      are_oldest_first(estimates) and every found in estimates { found.until <= done_until }
    }

    invariant if is_usual {
      every done in runs[..i] {
        done.end.at < first_midnight
          or covers(estimates, done.end.at, runs, pulses_per_turn, changes)
      }
    }

    // There's no estimate for a period in which no run ended.
    invariant every found in estimates {
      any other in runs {
        other.end.at >= first_midnight and is_estimate_at(found, other.end.at, changes)
      }
    }

    invariant if is_usual {
      every found in estimates { is_median_of_enough_runs(found, runs, pulses_per_turn) }
    }

    if run.end.at < done_until { continue }
    midnight = run.end.at.round_down(24h)
    earliest = midnight - look_back
    until = next_change(changes, run.end.at, midnight + 24h)
    (first, end) = (count_before(runs, earliest), count_before(runs, until))
    proof others_add_nothing(
      runs,
      pulses_per_turn,
      first,
      end,
      period_start(run.end.at, changes),
      until,
    )
    if estimate(runs[first..end], pulses_per_turn, changes, earliest, until) is some(found) {
      estimates.push(found)
    }

    done_until = until
    spec last_done = run.end.at
  }

  estimates
}

fn count_before(runs: [Run], at: Moment) -> Int {
  claim if are_in_order(runs) {
    every i, run in runs { (i < result) == (run.end.at < at) }
  }

  runs.partition_point(run => run.end.at < at)
}

// Returns the first change after `at`, or `latest` if none comes sooner.
fn next_change(changes: [Moment], at: Moment, latest: Moment) -> Moment {
  claim every change in changes { not (at < change < result) }
  claim result == latest or (changes.has(result) and at < result < latest)

  var next = latest
  for change in changes {
    if at < change < next { next = change }
  }

  next
}

// Returns the last change before `until`, or `earliest` if none comes later.
fn last_change(changes: [Moment], earliest: Moment, until: Moment) -> Moment {
  claim every change in changes { not (result < change < until) }
  claim result == earliest or (changes.has(result) and earliest < result < until)

  var last = earliest
  for change in changes {
    if last < change < until { last = change }
  }

  last
}

// Estimates the wheel that was fitted just before `until`, from its runs since `earliest`.
fn estimate(
  runs: [Run],
  pulses_per_turn: PulsesPerTurn,
  changes: [Moment],
  earliest: Moment,
  until: Moment,
) -> Estimate? {
  spec start = last_change(changes, earliest, until)
  claim (result is not none) == are_enough(used_runs(runs, pulses_per_turn, start, until))
  claim if result is some(found) {
    found.since == start
      and found.until == until
      and is_median_of_enough_runs(found, runs, pulses_per_turn)
  }

  since = last_change(changes, earliest, until)

  // A report comes here for every wheel and day, so the runs that are used aren't copied.
  var samples = List<Int>(), coverage = Coverage.new()
  for i, run in runs {
    spec used = used_runs(runs[..i], pulses_per_turn, since, until)

    invariant samples == used.filter_map(done => implied_diameter(done, pulses_per_turn)?.units)
    invariant samples.size == used.size and coverage.is_of(used)

    if run.mode != some(:coasting) or run.start.at < since or run.end.at >= until { continue }
    diameter = implied_diameter(run, pulses_per_turn) else continue
    samples.push(diameter.units)
    coverage.add(run.track, run.start.position, run.end.position)
  }

  if samples.size < min_runs or coverage.half_share_a_piece(samples.size) { return none }
  middle = median(samples) else panic("there are samples")
  diameter = Diameter.of(Millimeters.units(middle)) else panic("a median is among its samples")
  Estimate { since, until, diameter, run_count: samples.size }
}

// **Only coasting counts.** A run that wasn't coasting changes nothing, wherever it's added.
pub proof fn other_runs_change_nothing(
  before: [Run],
  other: Run,
  after: [Run],
  pulses_per_turn: PulsesPerTurn,
  changes: [Moment],
  earliest: Moment,
  until: Moment,
) {
  require other.mode != some(:coasting)
  require before.size + after.size < Size.max_items()

  claim estimate(before + [other] + after, pulses_per_turn, changes, earliest, until)
    == estimate(before + after, pulses_per_turn, changes, earliest, until)
}

// **One fault isn't wear.** If the only runs that read too large go over one piece of track, and
// the only ones that read too small go over one piece too, the estimate is neither. A wrong stretch
// has one such piece, and a moved beacon has one on each side.
pub proof fn one_fault_is_not_wear(
  found: Estimate,
  runs: [Run],
  pulses_per_turn: PulsesPerTurn,
  least: Diameter,
  most: Diameter,
  track: Name,
  too_long_at: Int,
  too_short_at: Int,
) {
  spec used = used_runs(runs, pulses_per_turn, found.since, found.until)

  require is_median_of_enough_runs(found, runs, pulses_per_turn)
  require every run in used {
    if implied_diameter(run, pulses_per_turn) is some(size) {
      (size >= least or spread.goes_over(run, track, too_long_at))
        and (size <= most or spread.goes_over(run, track, too_short_at))
    }
  }

  claim least <= found.diameter <= most

  diameters = used.filter_map(run => implied_diameter(run, pulses_per_turn)?.units)
  prove diameters.size == used.size
  prove used.count(run => spread.goes_over(run, track, too_long_at)) * 2 < used.size
  prove used.count(run => spread.goes_over(run, track, too_short_at)) * 2 < used.size
  count_by_diameter(used, pulses_per_turn, units => units < least.units)
  count_by_diameter(used, pulses_per_turn, units => units > most.units)
  prove diameters.count(units => units < least.units) * 2 < used.size
  prove diameters.count(units => units > most.units) * 2 < used.size
  if median(diameters) is some(middle) {
    prove middle >= least.units
    prove middle <= most.units
  }
}

// Returns the diameter that would roll the run's length in its pulses, or none if no wheel has it.
fn implied_diameter(run: Run, pulses_per_turn: PulsesPerTurn) -> Diameter? {
  // The exact diameter, in hundredths of a millimeter, is `top / bottom`.
  spec top = run.length().units * 100 * pulses_per_turn * 113
  spec bottom = run.pulses * 355
  claim if result is some(diameter) { (diameter.units * bottom - top).abs() * 2 <= bottom }
  claim if 20_000 * bottom <= top <= 200_000 * bottom { result is not none }

  hundredths_of_mm = run.length().units * 100
  units = try hundredths_of_mm.mul_div(
    pulses_per_turn * pi_denominator,
    run.pulses * pi_numerator,
    :half_even,
  )

  Diameter.of(Millimeters.units(units))
}

// Returns how far a wheel of this size rolls in that many pulses.
pub fn rolled(pulses: Pulses, diameter: Diameter, pulses_per_turn: PulsesPerTurn) -> Meters {
  // The exact distance, in millimeters, is `top / bottom`.
  spec top = pulses * diameter.units * 355
  spec bottom = pulses_per_turn * 113 * 100
  claim (result.units * bottom - top).abs() * 2 <= bottom
  claim never panics

  millimeters = pulses.mul_div(
    diameter.units * pi_numerator,
    pulses_per_turn * pi_denominator * 100,
    :half_even,
  )

  Meters.units(millimeters else panic("the ranges of pulses and diameters keep it within an Int"))
}

// **Wear isn't a slide.** However worn a wheel is, a run that shows its estimated size to within
// 0.9 mm has an error of under 1 m or under 0.5%.
pub proof fn wear_leaves_no_slide(run: Run, estimated: Diameter, pulses_per_turn: PulsesPerTurn) {
  spec error = (rolled(run.pulses, estimated, pulses_per_turn) - run.length()).abs()
  claim if implied_diameter(run, pulses_per_turn) is some(real)
      and (real - estimated).abs() <= 0.9 {
    error < 1 or error * 200 < run.length()
  }
}

// Returns the newest of a wheel's estimates, unless the wheel has been changed since.
pub fn current(estimates: [Estimate], changes: [Moment]) -> Estimate? {
  // The engineers are never given the size of a wheel that has been taken off.
  claim if result is some(found) {
    every change in changes { change <= found.since }
  }

  claim result
    == if estimates.last() is some(last) and every change in changes { change <= last.since } {
      some(last)
    } else {
      none
    }

  newest = try estimates.last()
  if changes.any(change => change > newest.since) { none } else { newest }
}

pub type Status = ok | needs_update | unknown
pub Status is Json

pub fn status(setting: Diameter, estimated: Diameter?, tolerance: Millimeters) -> Status {
  claim (result == :unknown) == (estimated is none)
  claim if estimated is some(size) {
    (result == :ok) == (setting - tolerance <= size <= setting + tolerance)
  }

  diameter = estimated else return :unknown
  if (diameter - setting).abs() > tolerance { :needs_update } else { :ok }
}

// Runs that don't count can be cut off both ends, as `history` does.
proof fn others_add_nothing(
  runs: [Run],
  pulses_per_turn: PulsesPerTurn,
  first: Int,
  end: Int,
  since: Moment,
  until: Moment,
) {
  spec is_rest_unused = 0 <= first <= end <= runs.size
    and every run in runs[..first] + runs[end..] { not is_used(run, pulses_per_turn, since, until) }

  claim if is_rest_unused {
    used_runs(runs[first..end], pulses_per_turn, since, until)
      == used_runs(runs, pulses_per_turn, since, until)
  }

  if is_rest_unused {
    (before, nearby, after) = (runs[..first], runs[first..end], runs[end..])
    filter_none(before, run => is_used(run, pulses_per_turn, since, until))
  }
}

proof fn count_by_diameter(runs: [Run], pulses_per_turn: PulsesPerTurn, counts: fn(Int) -> Bool) {
  claim runs.filter_map(run => implied_diameter(run, pulses_per_turn)?.units).count(counts)
    == runs.count(
      run => implied_diameter(run, pulses_per_turn) is some(size) and counts(size.units)
    )

  if not runs.is_empty() {
    count_by_diameter(runs[..runs.size - 1], pulses_per_turn, counts)
  }
}
