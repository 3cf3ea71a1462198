// Estimates a wheel's diameter over time. A coasting wheel neither spins nor slides, so its turns
// over a known length give its size.
import json { Json }
import ./median { median }
import ./runs { Run }
import ./units { Diameter, Meters, Millimeters, Pulses, PulsesPerTurn }

// An estimate draws on its own day and the two before. Wear is too slow to show in that time, and
// the day's first few runs don't have to decide alone.
pub const look_back = 48h

const min_runs = 5

// 355 / 113 is pi to within a tenth of a millimeter in a kilometer.
const pi_numerator = 355
const pi_denominator = 113

// What the runs from `since` until just before `until` say.
pub data Estimate { since: Moment, until: Moment, diameter: Diameter, run_count: Int }

// Returns an estimate for each of the days from `first_midnight` on in which the wheel ran, oldest
// first. A day with a wheel change has one for each side of it. `runs` is in order of time.
pub fn history(
  runs: [Run],
  pulses_per_turn: PulsesPerTurn,
  changes: [Moment],
  first_midnight: Moment,
) -> List<Estimate> {
  var estimates = List<Estimate>(), done_until = first_midnight
  for run in runs {
    if run.end.at < done_until { continue }
    midnight = run.end.at.round_down(24h)
    earliest = midnight - look_back
    until = next_change(changes, run.end.at, midnight + 24h)
    nearby = runs[count_before(runs, earliest)..count_before(runs, until)]
    if estimate(nearby, pulses_per_turn, changes, earliest, until) is some(found) {
      estimates.push(found)
    }

    done_until = until
  }

  estimates
}

fn count_before(runs: [Run], at: Moment) -> Int { runs.partition_point(run => run.end.at < at) }

// Returns the first change after `at`, or `latest` if none comes sooner.
fn next_change(changes: [Moment], at: Moment, latest: Moment) -> Moment {
  var next = latest
  for change in changes {
    if at < change < next { next = change }
  }

  next
}

// Estimates the wheel that was fitted just before `until`, from its runs since `earliest`.
fn estimate(
  runs: [Run],
  pulses_per_turn: PulsesPerTurn,
  changes: [Moment],
  earliest: Moment,
  until: Moment,
) -> Estimate? {
  var since = earliest
  for change in changes {
    if since < change < until { since = change }
  }

  samples = runs
    .filter(run => run.mode == some(:coasting) and since <= run.start.at and run.end.at < until)
    .filter_map(run => implied_diameter(run, pulses_per_turn)?.units)

  if samples.size < min_runs { return none }
  middle = median(samples) else panic("there are samples")
  diameter = Diameter.of(Millimeters.units(middle)) else panic("a median is among its samples")
  Estimate { since, until, diameter, run_count: samples.size }
}

// Returns the diameter that would roll the run's length in its pulses, or none if no wheel has it.
fn implied_diameter(run: Run, pulses_per_turn: PulsesPerTurn) -> Diameter? {
  hundredths_of_mm = run.length().units * 100
  units = try hundredths_of_mm.mul_div(
    pulses_per_turn * pi_denominator,
    run.pulses * pi_numerator,
    :half_even,
  )

  Diameter.of(Millimeters.units(units))
}

// Returns how far a wheel of this size rolls in that many pulses.
pub fn rolled(pulses: Pulses, diameter: Diameter, pulses_per_turn: PulsesPerTurn) -> Meters {
  millimeters = pulses.mul_div(
    diameter.units * pi_numerator,
    pulses_per_turn * pi_denominator * 100,
    :half_even,
  )

  Meters.units(millimeters else panic("the ranges of pulses and diameters keep it within an Int"))
}

// Returns the newest of a wheel's estimates, unless the wheel has been changed since.
pub fn current(estimates: [Estimate], changes: [Moment]) -> Estimate? {
  newest = try estimates.last()
  if changes.any(change => change > newest.since) { none } else { newest }
}

pub type Status = ok | needs_update | unknown
pub Status is Json

pub fn status(setting: Diameter, estimated: Diameter?, tolerance: Millimeters) -> Status {
  diameter = estimated else return :unknown
  if (diameter - setting).abs() > tolerance { :needs_update } else { :ok }
}
