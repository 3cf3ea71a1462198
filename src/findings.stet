// What the whole fleet's leftover errors say about the track and the trains.
import ./faulty_trains { Fault }
import ./leftovers { Leftover }
import ./logbook { Logbook }
import ./measuring { is_measured, measure, Measured }
import ./misplaced { BeaconEvidence }
import ./period { Period, WantedDays }
import ./records { Records, RegisteredWheel }
import ./slippery { GripEvidence, SlipperyStretch }
import ./state { State }
import ./stretches { Stretch }
import ./survey { Survey }
import ./survey_flaws { SurveyFlaws }
import ./tallies { WheelTallies }
import ./units { Name }
import ./unusable { Unusable, UnusableEvidence }
import ./wrong_lengths { LengthEvidence }

// One wheel's errors, in order of time. Those in `too_large` aren't examined, but can make their
// stretch unusable.
pub data Examined {
  train: Name,
  wheel: Name,
  errors: List<Leftover>,
  too_large: List<Leftover>,
  measured: ProofOnly<Measured>,
}

// It has the errors of the wheel's runs in those days, but for any beside a beacon that has been
// placed again.
spec fn is_examined(
  found: Examined,
  records: Records,
  wheel: RegisteredWheel,
  days: Period,
) -> Bool {
  opaque
  all = leftovers.leftovers_of(found.measured.runs, found.measured.estimates, wheel.pulses_per_turn)
  uncleared = all.filter(one => {
    [one.run.start, one.run.end].all(
      mark => not records.beacons.was_placed_again(mark.beacon, mark.at, days.until - 1us)
    )
  })

  (found.train, found.wheel) == (wheel.train, wheel.name)
    and is_measured(found.measured, records, wheel, days)
    and found.errors == uncleared.filter(one => not leftovers.is_too_large(one))
    and found.too_large == uncleared.filter(one => leftovers.is_too_large(one))
}

fn examine(edit log: Logbook, wheel: RegisteredWheel, days: Period) -> Examined {
  claim identical(log.records, old log.records)
  claim if days.is_datable() { is_examined(result, log.records, wheel, days) }

  measured = measure(edit log, wheel, days)
  spec whole = measured
  var errors = leftovers.examine(take measured.runs, measured.estimates, wheel.pulses_per_turn)

  // Once the depot has placed a beacon again, the errors beside it so far have been dealt with.
  beacons = log.records.beacons
  last_moment = days.until - 1us
  errors.retain(leftover => {
    not beacons.was_placed_again(leftover.run.start.beacon, leftover.run.start.at, last_moment)
      and not beacons.was_placed_again(leftover.run.end.beacon, leftover.run.end.at, last_moment)
  })

  too_large = leftovers.take_too_large(edit errors)
  Examined { train: wheel.train, wheel: wheel.name, errors, too_large, measured: proof_only(whole) }
}

// It has what each of `wheels` showed, and nothing else.
pub type Evidence {
  wheels: ProofOnly<List<Examined>> = proof_only([]),
  run_count: Int = 0,
  beacons: BeaconEvidence = BeaconEvidence.new(),
  lengths: LengthEvidence = LengthEvidence.new(),
  tallies: List<WheelTallies> = [],
  too_large: UnusableEvidence = UnusableEvidence.new(),
}
  claim @run_count == @wheels.sum(wheel => wheel.errors.size)
  claim every beacon: Name {
    @beacons.about(beacon)
      == @wheels.flat_map(wheel => misplaced.latest_crossings(wheel.train, wheel.errors, beacon))
  }
  claim every stretch: Stretch {
    @lengths.about(stretch)
      == @wheels.flat_map(wheel => wrong_lengths.latest_samples(wheel.train, wheel.errors, stretch))
  }
  claim @tallies.size == @wheels.size and every i, own in @tallies {
    (own.train, own.wheel) == (@wheels[i].train, @wheels[i].wheel) and own.are_of(@wheels[i].errors)
  }
  claim every stretch: Stretch {
    @too_large.run_count(stretch)
      == @wheels.sum(wheel => unusable.count_on(stretch, wheel.too_large))
  }
  claim every stretch: Stretch {
    every train: Name {
      @too_large.has(stretch, train) == any wheel in @wheels {
        wheel.train == train and unusable.count_on(stretch, wheel.too_large) > 0
      }
    }
  }

fn Evidence.add(edit self, wheel: Examined) {
  claim identical(@wheels, old @wheels + [wheel])

  @beacons.add_wheel(wheel.train, wheel.errors)
  @tallies.push(WheelTallies.of(wheel.train, wheel.wheel, wheel.errors))
  @lengths.add_wheel(wheel.train, wheel.errors)
  @too_large.add_wheel(wheel.train, wheel.too_large)
  @run_count += wheel.errors.size
  @wheels = proof_only(@wheels + [wheel])
}

// Each registered wheel is in it once.
spec fn Evidence.is_gathered(self, records: Records, days: Period) -> Bool {
  any registered: List<RegisteredWheel> {
    records.has_just(registered)
      and @wheels.size == registered.size
      and every i, wheel in registered { is_examined(@wheels[i], records, wheel, days) }
  }
}

fn gather(records: Records, days: Period) -> Evidence {
  claim if days.is_datable() { result.is_gathered(records, days) }

  registered = records.wheels()
  var evidence = Evidence {}, log = Logbook.for_all_wheels(records)
  for done, wheel in registered {
    // Each wheel so far has been examined, in its place in the list.
    invariant evidence.wheels.size == done
    invariant if days.is_datable() {
      every i in 0..done {
        is_examined(evidence.wheels[i], records, registered[i], days)
      }
    }

    evidence.add(examine(edit log, wheel, days))
  }

  evidence
}

// `/track` and `/faults` take the same periods, so that each can explain the other.
pub fn period(wanted: WantedDays) -> Period { wanted.period(usual_days: 7, max_days: 31) }

pub data Findings {
  beacons: Survey,
  runs_examined: Int,
  flaws: SurveyFlaws,
  faults: List<Fault>,
  slippery: List<SlipperyStretch>,
  unusable: Map<Stretch, Unusable>,
  evidence: ProofOnly<Evidence>,
  grip: ProofOnly<GripEvidence>,
}

// They're just what the stored rows show about those days.
pub spec fn Findings.follow_from(self, state: State, days: Period) -> Bool {
  opaque
  records = Records { state, beacons: @beacons }
  records.are_of(state)
    and @evidence.is_gathered(records, days)
    and @runs_examined == @evidence.run_count
    and (every beacon: Name {
      misplaced.is_final_verdict(@flaws.moved.get(beacon), @evidence.beacons.about(beacon))
    })
    and @evidence.lengths.leads_to(@flaws.wrong, @flaws.moved)
    and faulty_trains.are_faults_of(@faults, @evidence.tallies, @flaws, days)
    and @grip.is_from(@evidence.tallies, @faults)
    and @grip.leads_to(@slippery, @flaws)
    and @evidence.too_large.leads_to(@unusable, @evidence.tallies)
}

pub fn Findings.of(state: State, days: Period) -> Findings {
  claim if days.is_datable() { result.follow_from(state, days) }

  records = Records.of(state)
  evidence = gather(records, days)
  moved = evidence.beacons.misplaced()
  wrong = evidence.lengths.wrong_lengths(moved)
  flaws = SurveyFlaws(moved, wrong, evidence.lengths.stretches())
  faults = faulty_trains.find(evidence.tallies, flaws, days)
  grip = GripEvidence.of(evidence.tallies, faults)
  slippery = grip.slippery(flaws)
  Findings {
    beacons: records.beacons,
    runs_examined: evidence.run_count,
    flaws,
    faults,
    slippery,
    unusable: evidence.too_large.unusable(evidence.tallies),
    evidence: proof_only(evidence),
    grip: proof_only(grip),
  }
}
