// Estimates a wheel's diameter over time. A coasting wheel neither spins nor slides, so its turns
// over a known length give its size.
import json { Json }
import ./median { median }
import ./runs { Run }
import ./units { Diameter, Meters, Millimeters, Pulses, PulsesPerTurn }

// An estimate draws on its own day and the two before. Wear is too slow to show in that time, and
// the day's first few runs don't have to decide alone.
pub const look_back = 48h

const min_runs = 5

// 355 / 113 is pi to within a tenth of a millimeter in a kilometer.
const pi_numerator = 355
const pi_denominator = 113

// What the runs from `since` until just before `until` say.
pub data Estimate { since: Moment, until: Moment, diameter: Diameter, run_count: Int }

spec fn spans_a_change(found: Estimate, changes: [Moment]) -> Bool {
  any change in changes { found.since < change < found.until }
}

// The diameters that count toward an estimate are those of the coasting runs wholly in its period.
spec fn coasting_diameters(
  runs: [Run],
  pulses_per_turn: PulsesPerTurn,
  since: Moment,
  until: Moment,
) -> [Int] {
  runs
    .filter(run => run.mode == some(:coasting) and since <= run.start.at and run.end.at < until)
    .filter_map(run => implied_diameter(run, pulses_per_turn)?.units)
}

spec fn is_median_of_coasting_runs(
  found: Estimate,
  runs: [Run],
  pulses_per_turn: PulsesPerTurn,
) -> Bool {
  diameters = coasting_diameters(runs, pulses_per_turn, found.since, found.until)
  found.run_count == diameters.size and median(diameters) == found.diameter.units
}

// Returns an estimate for each of the days from `first_midnight` on in which the wheel ran, oldest
// first. A day with a wheel change has one for each side of it. `runs` is in order of time.
pub fn history(
  runs: [Run],
  pulses_per_turn: PulsesPerTurn,
  changes: [Moment],
  first_midnight: Moment,
) -> List<Estimate> {
  claim every found in result { not spans_a_change(found, changes) }
  claim every found in result {
    any first in 0..=runs.size {
      any end in first..=runs.size {
        is_median_of_coasting_runs(found, runs[first..end], pulses_per_turn)
      }
    }
  }

  var estimates = List<Estimate>(), done_until = first_midnight
  for run in runs {
    if run.end.at < done_until { continue }
    midnight = run.end.at.round_down(24h)
    earliest = midnight - look_back
    until = next_change(changes, run.end.at, midnight + 24h)
    nearby = runs[count_before(runs, earliest)..count_before(runs, until)]
    if estimate(nearby, pulses_per_turn, changes, earliest, until) is some(found) {
      estimates.push(found)
    }

    done_until = until
  }

  estimates
}

fn count_before(runs: [Run], at: Moment) -> Int { runs.partition_point(run => run.end.at < at) }

// Returns the first change after `at`, or `latest` if none comes sooner.
fn next_change(changes: [Moment], at: Moment, latest: Moment) -> Moment {
  var next = latest
  for change in changes {
    if at < change < next { next = change }
  }

  next
}

// Returns the last change before `until`, or `earliest` if none comes later.
fn last_change(changes: [Moment], earliest: Moment, until: Moment) -> Moment {
  claim every change in changes { not (result < change < until) }
  claim result == earliest or (changes.has(result) and earliest < result < until)

  var last = earliest
  for change in changes {
    if last < change < until { last = change }
  }

  last
}

// Estimates the wheel that was fitted just before `until`, from its runs since `earliest`.
fn estimate(
  runs: [Run],
  pulses_per_turn: PulsesPerTurn,
  changes: [Moment],
  earliest: Moment,
  until: Moment,
) -> Estimate? {
  spec start = last_change(changes, earliest, until)
  claim (result is none) == (coasting_diameters(runs, pulses_per_turn, start, until).size < 5)
  claim if result is some(found) {
    found.since == start
      and found.until == until
      and is_median_of_coasting_runs(found, runs, pulses_per_turn)
  }

  since = last_change(changes, earliest, until)
  samples = runs
    .filter(run => run.mode == some(:coasting) and since <= run.start.at and run.end.at < until)
    .filter_map(run => implied_diameter(run, pulses_per_turn)?.units)

  if samples.size < min_runs { return none }
  middle = median(samples) else panic("there are samples")
  diameter = Diameter.of(Millimeters.units(middle)) else panic("a median is among its samples")
  Estimate { since, until, diameter, run_count: samples.size }
}

// **Only coasting counts.** A run that wasn't coasting changes nothing, wherever it's added.
pub proof fn other_runs_change_nothing(
  before: [Run],
  other: Run,
  after: [Run],
  pulses_per_turn: PulsesPerTurn,
  changes: [Moment],
  earliest: Moment,
  until: Moment,
) {
  require other.mode != some(:coasting)
  require before.size + after.size < Size.max_items()

  claim estimate(before + [other] + after, pulses_per_turn, changes, earliest, until)
    == estimate(before + after, pulses_per_turn, changes, earliest, until)
}

// Returns the diameter that would roll the run's length in its pulses, or none if no wheel has it.
fn implied_diameter(run: Run, pulses_per_turn: PulsesPerTurn) -> Diameter? {
  hundredths_of_mm = run.length().units * 100
  units = try hundredths_of_mm.mul_div(
    pulses_per_turn * pi_denominator,
    run.pulses * pi_numerator,
    :half_even,
  )

  Diameter.of(Millimeters.units(units))
}

// Returns how far a wheel of this size rolls in that many pulses.
pub fn rolled(pulses: Pulses, diameter: Diameter, pulses_per_turn: PulsesPerTurn) -> Meters {
  millimeters = pulses.mul_div(
    diameter.units * pi_numerator,
    pulses_per_turn * pi_denominator * 100,
    :half_even,
  )

  Meters.units(millimeters else panic("the ranges of pulses and diameters keep it within an Int"))
}

// Returns the newest of a wheel's estimates, unless the wheel has been changed since.
pub fn current(estimates: [Estimate], changes: [Moment]) -> Estimate? {
  // The engineers are never given the size of a wheel that has been taken off.
  claim if result is some(found) {
    every change in changes { change <= found.since }
  }

  newest = try estimates.last()
  if changes.any(change => change > newest.since) { none } else { newest }
}

pub type Status = ok | needs_update | unknown
pub Status is Json

pub fn status(setting: Diameter, estimated: Diameter?, tolerance: Millimeters) -> Status {
  diameter = estimated else return :unknown
  if (diameter - setting).abs() > tolerance { :needs_update } else { :ok }
}
