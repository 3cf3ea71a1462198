// Reads the stored rows into the plain values that the analysis works on.
import ./logbook { Logbook }
import ./period { Period }
import ./runs { Reading, Run }
import ./state { PassageKey, State, Wheel }
import ./survey { Survey }
import ./ticks { is_before }
import ./units { Name }
import ./wear { Estimate }
import ./wear_rate { Wear }

pub spec fn reading_at(state: State, beacons: Survey, wheel: Name, key: PassageKey) -> Reading? {
  (_, at, number) = key
  passage = try state.passages.row(key)
  Reading {
    trip: passage.trip,
    number,
    at,
    beacon: passage.beacon,
    place: beacons.placement(passage.beacon, at)?.place,
    mode: passage.mode,
    count: try passage.pulses.get(wheel),
  }
}

pub spec fn is_in_walk(
  key: PassageKey,
  state: State,
  train: Name,
  since: Moment,
  until: Moment,
) -> Bool {
  state.passages_between(train, since, until) returns _
    and state.passages_between(train, since, until).rows_left().has(key)
}

// Each of the train's passages in that time that counted the wheel is there once, and nothing else
// is. Their order depends only on their times and numbers, and not on when they arrived.
pub spec fn are_readings(
  readings: [Reading],
  state: State,
  beacons: Survey,
  train: Name,
  wheel: Name,
  since: Moment,
  until: Moment,
) -> Bool {
  ticks.are_by_time_and_number(readings)
    and (every one in readings {
      key = (train, one.at, one.number)
      is_in_walk(key, state, train, since, until) and reading_at(state, beacons, wheel, key) == one
    })
    and (every one in readings { since <= one.at < until })
    and every key: PassageKey {
      if is_in_walk(key, state, train, since, until)
          and reading_at(state, beacons, wheel, key) is some(one) {
        readings.has(one)
      }
    }
}

// Returns a wheel's readings from `since` until just before `until`, in order of time.
fn wheel_readings(
  state: State,
  beacons: Survey,
  train: Name,
  wheel: Name,
  since: Moment,
  until: Moment,
) -> List<Reading> {
  claim are_readings(result, state, beacons, train, wheel, since, until)

  var readings = List<Reading>()
  spec wanted = state.passages_between(train, since, until).rows_left()
  for row in state.passages_between(train, since, until) {
    invariant every j in 0..readings.size {
      every i in 0..j { is_before(readings[i], readings[j]) }
    }

    invariant every one in readings {
      wanted.has((train, one.at, one.number))
        and reading_at(state, beacons, wheel, (train, one.at, one.number)) == one
    }

    invariant every one in readings {
      every key: PassageKey {
        if _rest.rows_left().has(key) { (train, one.at, one.number) < key }
      }
    }

    invariant every key: PassageKey {
      if wanted.has(key) and reading_at(state, beacons, wheel, key) is some(one) {
        readings.has(one) or _rest.rows_left().has(key)
      }
    }

    (_, at, number) = row.key()
    if not (since <= at < until) { panic("a walk keeps to its range") }
    passage = row.value()
    count = passage.pulses.get(wheel) else continue
    readings.push(Reading {
      trip: passage.trip,
      number,
      at,
      beacon: passage.beacon,
      place: beacons.placement(passage.beacon, at)?.place,
      mode: passage.mode,
      count,
    })
  }

  readings
}

// **Order of arrival.** The same rows give the same readings, however they came to be stored. The
// runs, estimates and findings are worked out from those.
pub proof fn same_rows_give_same_readings(
  a: State,
  b: State,
  xs: [Reading],
  ys: [Reading],
  beacons: Survey,
  train: Name,
  wheel: Name,
  since: Moment,
  until: Moment,
) {
  require every key: PassageKey { a.passages.row(key) == b.passages.row(key) }
  require are_readings(xs, a, beacons, train, wheel, since, until)
  require are_readings(ys, b, beacons, train, wheel, since, until)

  spec has_memory = a.passages_between(train, since, until) returns _
    and b.passages_between(train, since, until) returns _

  claim if has_memory { xs == ys }

  if has_memory {
    prove every key: PassageKey {
      reading_at(a, beacons, wheel, key) == reading_at(b, beacons, wheel, key)
    }

    prove every key: PassageKey {
      is_in_walk(key, a, train, since, until) == is_in_walk(key, b, train, since, until)
    }

    prove every x in xs { ys.has(x) }
    prove every y in ys { xs.has(y) }
    same_members_sorted(xs, ys, (x, y) => is_before(x, y))
  }
}

// A wheel's runs and estimates over some whole days, oldest first.
pub data Measured {
  runs: List<Run>,
  estimates: List<Estimate>,
  readings: ProofOnly<List<Reading>>,
  traveled: ProofOnly<List<Reading>>,
}

// It has the runs that ended in those days, and their estimates, which also draw on the two days
// before.
pub spec fn is_measured(
  measured: Measured,
  state: State,
  beacons: Survey,
  train: Name,
  name: Name,
  wheel: Wheel,
  days: Period,
) -> Bool {
  are_readings(measured.readings, state, beacons, train, name, days.since - 48h, days.until)
    and follows_from_readings(measured, wheel, days)
}

spec fn follows_from_readings(measured: Measured, wheel: Wheel, days: Period) -> Bool {
  all = runs.runs_in(measured.traveled)
  ticks.is_reordered(measured.traveled, measured.readings)
    and measured.runs == all.filter(run => run.end.at >= days.since)
    and wear.is_history(measured.estimates, all, wheel.pulses_per_turn, wheel.changes, days.since)
}

pub fn measure(
  state: State,
  beacons: Survey,
  train: Name,
  name: Name,
  wheel: Wheel,
  days: Period,
) -> Measured {
  claim if days.is_datable() {
    is_measured(result, state, beacons, train, name, wheel, days)
  }

  claim every estimate in result.estimates { not wear.spans_a_change(estimate, wheel.changes) }

  since = days.since - wear.look_back
  measure_readings(wheel_readings(state, beacons, train, name, since, days.until), wheel, days)
}

// It does the same for one of a train's wheels after another.
pub fn measure_next(
  edit log: Logbook,
  state: State,
  beacons: Survey,
  train: Name,
  name: Name,
  wheel: Wheel,
  days: Period,
) -> Measured {
  proved require log.is_from(state, beacons)
  claim log.is_from(state, beacons)
  claim if days.is_datable() {
    is_measured(result, state, beacons, train, name, wheel, days)
  }

  since = days.since - wear.look_back
  measure_readings(log.readings(state, beacons, train, name, since, days.until), wheel, days)
}

fn measure_readings(take readings: List<Reading>, wheel: Wheel, days: Period) -> Measured {
  proved require ticks.are_by_time_and_number(readings)
  proved require every one in readings { one.at < days.until }
  claim result.readings == old readings
  claim if days.is_datable() { follows_from_readings(result, wheel, days) }
  claim every estimate in result.estimates { not wear.spans_a_change(estimate, wheel.changes) }

  spec stored = readings
  ticks.order_trips(edit readings)
  var found = runs.runs_of(readings)
  estimates = wear.history(found, wheel.pulses_per_turn, wheel.changes, days.since)
  found.retain(run => run.end.at >= days.since)
  Measured { runs: found, estimates, readings: proof_only(stored), traveled: proof_only(readings) }
}

spec fn is_latest(state: State, key: PassageKey) -> Bool {
  state.passages.row(key) is not none and every other: PassageKey {
    if other.0 == key.0 and state.passages.row(other) is not none { other.1 <= key.1 }
  }
}

// It's the current one of the last day before `until` if that has any, or else of the last 31.
spec fn is_current_at(
  found: Estimate?,
  state: State,
  beacons: Survey,
  train: Name,
  name: Name,
  wheel: Wheel,
  until: Moment,
) -> Bool {
  opaque
  any day_count in [1, 31] {
    any measured: Measured {
      days = Period { since: until - 24h * day_count, until }
      (day_count == 31 or not measured.estimates.is_empty())
        and (if days.is_datable() {
          is_measured(measured, state, beacons, train, name, wheel, days)
        })
        and found == wear.current(measured.estimates, wheel.changes)
    }
  }
}

// It goes by the day of the train's latest passage, and is never of a wheel that was taken off.
pub spec fn is_current(
  found: Estimate?,
  state: State,
  beacons: Survey,
  train: Name,
  name: Name,
  wheel: Wheel,
) -> Bool {
  opaque
  (if found is some(estimate) {
    every change in wheel.changes { change <= estimate.since }
  })
    and (found is none
      or any key: PassageKey { key.0 == train and state.passages.row(key) is not none })
    and every key: PassageKey {
      if key.0 == train and is_latest(state, key) {
        is_current_at(found, state, beacons, train, name, wheel, key.1.round_down(24h) + 24h)
      }
    }
}

// Returns the newest estimate of the wheel that's fitted now, from the last 31 days up to its
// train's latest passage. So a train that's been parked keeps its estimates.
pub fn current_estimate(
  edit log: Logbook,
  state: State,
  beacons: Survey,
  train: Name,
  name: Name,
  wheel: Wheel,
) -> Estimate? {
  proved require log.is_from(state, beacons)
  claim log.is_from(state, beacons)
  claim is_current(result, state, beacons, train, name, wheel)

  latest = try latest_passage(state, train)
  until = latest.round_down(24h) + 24h

  // The last day nearly always has an estimate, and is far cheaper to read.
  var measured =
    measure_next(edit log, state, beacons, train, name, wheel, Period { since: until - 24h, until })
  if measured.estimates.is_empty() {
    measured = measure_next(edit log, state, beacons, train, name, wheel, Period {
      since: until - 24h * 31,
      until,
    })
  }

  wear.current(measured.estimates, wheel.changes)
}

// It's measured from one of the estimates that the wheel has for some whole days.
pub spec fn is_wear_up_to(
  found: Wear,
  current: Estimate,
  state: State,
  beacons: Survey,
  train: Name,
  name: Name,
  wheel: Wheel,
) -> Bool {
  opaque
  any days: Period {
    any measured: Measured {
      (if wear_rate.is_datable_month(current) {
        units.is_midnight(days.since)
          and units.is_midnight(days.until)
          and is_measured(measured, state, beacons, train, name, wheel, days)
      }) and any earlier in measured.estimates { found.is_between(earlier, current, wheel.changes) }
    }
  }
}

// Returns how much a wheel has worn up to its current estimate, over as long a time as it can.
pub fn wear_up_to(
  edit log: Logbook,
  current: Estimate,
  state: State,
  beacons: Survey,
  train: Name,
  name: Name,
  wheel: Wheel,
) -> Wear? {
  proved require log.is_from(state, beacons)
  claim log.is_from(state, beacons)
  claim if result is some(found) {
    is_wear_up_to(found, current, state, beacons, train, name, wheel)
  }

  var since = wear_rate.first_day(current, wheel.changes), span = 24h
  end = current.day() - 24h * (wear_rate.min_days - 1)

  // The first day nearly always has an estimate, so it's read alone. Each read also takes in the
  // two days before it, so the later ones are longer.
  while since < end {
    invariant span >= 24h and (span.micros() % 86_400_000_000 == 0 or span >= 24h * 17)
    invariant if wear_rate.is_datable_month(current) {
      units.is_midnight(since) and since >= current.day() - 24h * 30
    }

    coasted = try log.first_coasting(state, beacons, train, name, since - wear.look_back, end)
    since = max(since, coasted.round_down(24h))
    until = min(since + span, end)
    measured = measure_next(edit log, state, beacons, train, name, wheel, Period { since, until })
    if wear_rate.longest(measured.estimates, current, wheel.changes) is some(found) { return found }
    since = until
    span *= 4
  }

  none
}

fn latest_passage(state: State, train: Name) -> Moment? {
  claim if result is some(at) {
    any key: PassageKey {
      key.0 == train and key.1 == at and state.passages.row(key) is not none
    }
  }

  claim every key: PassageKey {
    if key.0 == train and state.passages.row(key) is not none { result is some(at) and key.1 <= at }
  }

  var newest_first = state.passages.all().under(train).reversed()
  (_, at, _) = (try newest_first.next()).key()
  at
}
