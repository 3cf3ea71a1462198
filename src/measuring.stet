// Turns a wheel's readings into its runs and estimates. Every report starts from these.
import ./diameters { Estimate }
import ./logbook { Logbook }
import ./period { Period }
import ./records { are_readings, Records, RegisteredWheel }
import ./runs { Reading, Run }
import ./ticks

// A wheel's runs and estimates over some whole days, oldest first.
pub data Measured {
  runs: List<Run>,
  estimates: List<Estimate>,
  readings: ProofOnly<List<Reading>>,
  traveled: ProofOnly<List<Reading>>,
}

// It has the runs that ended in those days, and their estimates, which also draw on the two days
// before.
pub spec fn is_measured(
  measured: Measured,
  records: Records,
  wheel: RegisteredWheel,
  days: Period,
) -> Bool {
  all = runs.runs_in(measured.traveled)
  are_readings(measured.readings, records, wheel, days.since - 48h, days.until)
    and ticks.is_reordered(measured.traveled, measured.readings)
    and measured.runs == all.filter(run => run.end.at >= days.since)
    and diameters.is_history(
      measured.estimates, all, wheel.pulses_per_turn, wheel.changes, days.since,
    )
}

pub fn measure(edit log: Logbook, wheel: RegisteredWheel, days: Period) -> Measured {
  claim identical(log.records, old log.records)
  claim if days.is_datable() { is_measured(result, log.records, wheel, days) }
  claim every estimate in result.estimates { not diameters.spans_a_change(estimate, wheel.changes) }

  var readings = log.readings(wheel, days.since - diameters.look_back, days.until)
  spec stored = readings
  ticks.order_trips(edit readings)
  var found = runs.runs_of(readings)
  estimates = diameters.history(found, wheel.pulses_per_turn, wheel.changes, days.since)
  found.retain(run => run.end.at >= days.since)
  Measured { runs: found, estimates, readings: proof_only(stored), traveled: proof_only(readings) }
}
