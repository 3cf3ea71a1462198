// Finds the current estimate and the wear of the wheel that's fitted now, measuring as few days as
// it can.
import ./diameters { Estimate }
import ./logbook { Logbook }
import ./measuring { is_measured, measure, Measured }
import ./period { Period }
import ./records { Records, RegisteredWheel }
import ./state { PassageKey, State }
import ./units
import ./wear { Wear }

spec fn is_latest(state: State, key: PassageKey) -> Bool {
  state.passages.row(key) is not none and every other: PassageKey {
    if other.0 == key.0 and state.passages.row(other) is not none { other.1 <= key.1 }
  }
}

// It's the current one of the last day before `until` if that has any, or else of the last 31.
spec fn is_current_at(
  found: Estimate?,
  records: Records,
  wheel: RegisteredWheel,
  until: Moment,
) -> Bool {
  opaque
  any day_count in [1, 31] {
    any measured: Measured {
      days = Period { since: until - 24h * day_count, until }
      (day_count == 31 or not measured.estimates.is_empty())
        and (if days.is_datable() { is_measured(measured, records, wheel, days) })
        and found == diameters.current(measured.estimates, wheel.changes)
    }
  }
}

// It goes by the day of the train's latest passage, and is never of a wheel that was taken off.
pub spec fn is_current(found: Estimate?, records: Records, wheel: RegisteredWheel) -> Bool {
  opaque
  (if found is some(estimate) {
    every change in wheel.changes { change <= estimate.since }
  })
    and (found is none or any key: PassageKey {
      key.0 == wheel.train and records.state.passages.row(key) is not none
    })
    and every key: PassageKey {
      if key.0 == wheel.train and is_latest(records.state, key) {
        is_current_at(found, records, wheel, key.1.round_down(24h) + 24h)
      }
    }
}

// Returns the newest estimate of the wheel that's fitted now, from the last 31 days up to its
// train's latest passage. So a train that's been parked keeps its estimates.
pub fn current_estimate(edit log: Logbook, wheel: RegisteredWheel) -> Estimate? {
  claim identical(log.records, old log.records)
  claim is_current(result, log.records, wheel)

  latest = try log.records.latest_passage(wheel.train)
  until = latest.round_down(24h) + 24h

  // The last day nearly always has an estimate, and is far cheaper to read.
  var measured = measure(edit log, wheel, Period { since: until - 24h, until })
  if measured.estimates.is_empty() {
    measured = measure(edit log, wheel, Period { since: until - 24h * 31, until })
  }

  diameters.current(measured.estimates, wheel.changes)
}

// It's measured from one of the estimates that the wheel has for some whole days.
pub spec fn is_wear_up_to(
  found: Wear,
  current: Estimate,
  records: Records,
  wheel: RegisteredWheel,
) -> Bool {
  opaque
  any days: Period {
    any measured: Measured {
      (if wear.is_datable_month(current) {
        units.is_midnight(days.since)
          and units.is_midnight(days.until)
          and is_measured(measured, records, wheel, days)
      }) and any earlier in measured.estimates { found.is_between(earlier, current, wheel.changes) }
    }
  }
}

// Returns how much a wheel has worn up to its current estimate, over as long a time as it can.
pub fn wear_up_to(edit log: Logbook, current: Estimate, wheel: RegisteredWheel) -> Wear? {
  claim identical(log.records, old log.records)
  claim if result is some(found) { is_wear_up_to(found, current, log.records, wheel) }

  var since = wear.first_day(current, wheel.changes), span = 24h
  end = current.day() - 24h * (wear.min_days - 1)

  // The first day nearly always has an estimate, so it's read alone. Each read also takes in the
  // two days before it, so the later ones are longer.
  while since < end {
    invariant span >= 24h and (span.micros() % 86_400_000_000 == 0 or span >= 24h * 17)
    invariant if wear.is_datable_month(current) {
      units.is_midnight(since) and since >= current.day() - 24h * 30
    }

    coasted = try log.first_coasting(wheel, since - diameters.look_back, end)
    since = max(since, coasted.round_down(24h))
    until = min(since + span, end)
    measured = measure(edit log, wheel, Period { since, until })
    if wear.longest(measured.estimates, current, wheel.changes) is some(found) { return found }
    since = until
    span *= 4
  }

  none
}
