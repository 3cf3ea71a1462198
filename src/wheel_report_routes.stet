// What the engineers read about wheels. All of it is worked out from the stored rows on each
// request.
import error
import json { Json }
import time { Date }
import server/http
import server/verbs { Verbs }
import ./access { Reader }
import ./diameters { Estimate, Status }
import ./fitted_wheel
import ./leftovers
import ./logbook { Logbook }
import ./measuring { is_measured, measure, Measured }
import ./period { Period, WantedDays }
import ./records { Records, RegisteredWheel }
import ./runs { Mode, Run }
import ./state { read_report }
import ./survey { Survey }
import ./units { Diameter, Meters, Millimeters, Name }
import ./wear { Wear }

pub fn add_routes(edit router: http.Router<Text>) {
  router.read("GET /trains/:train/wheels/:wheel/runs", list_runs)
  router.read("GET /trains/:train/wheels/:wheel/diameters", list_diameters)
  router.read("GET /wheels", list_wheels)
}

data OneDay is http.Query { day: Date }

data RunView {
  at: Moment,
  track: Name,
  from: Name,
  to: Name,
  missed: List<Name>,
  length_m: Meters,
  pulses: Int,
  mode: Mode?,
  error_m: Meters?,
}

RunView is Json { writes_null = true }
data Runs is Json { runs: List<RunView> }

fn list_runs(_: Reader, train: Name, wheel: Name, wanted: OneDay) -> Runs {
  read_report(state => {
    found = error.found(RegisteredWheel.find(state, train, wheel))
    midnight = wanted.day.start_of_day()
    day = Period { since: midnight, until: midnight + 24h }
    report_runs(Records.of(state), found, day)
  })
}

spec fn RunView.shows(self, run: Run, error: Meters?, beacons: Survey) -> Bool {
  (@at, @track, @from, @to) == (run.end.at, run.track, run.start.beacon, run.end.beacon)
    and (@length_m, @pulses, @mode, @error_m) == (run.length(), run.pulses, run.mode, error)
    and every beacon: Name {
      @missed.has(beacon)
        == beacons.is_between(beacon, run.track, run.start.position, run.end.position, run.end.at)
    }
}

fn report_runs(records: Records, wheel: RegisteredWheel, day: Period) -> Runs {
  claim if day.is_datable() {
    any measured: Measured {
      is_measured(measured, records, wheel, day)
        and result.runs.size == measured.runs.size
        and every i, run in measured.runs {
          result.runs[i].shows(
            run,
            leftovers.error_by(run, measured.estimates, wheel.pulses_per_turn),
            records.beacons,
          )
        }
    }
  }

  var log = Logbook.for_one_wheel(records)
  measured = measure(edit log, wheel, day)
  views = measured.runs.map(run => {
    run_view(
      run,
      leftovers.error_of(run, measured.estimates, wheel.pulses_per_turn),
      records.beacons,
    )
  })

  Runs { runs: views }
}

fn run_view(run: Run, error_m: Meters?, beacons: Survey) -> RunView {
  claim result.shows(run, error_m, beacons)

  RunView {
    at: run.end.at,
    track: run.track,
    from: run.start.beacon,
    to: run.end.beacon,
    missed: beacons.between(run.track, run.start.position, run.end.position, run.end.at),
    length_m: run.length(),
    pulses: run.pulses,
    mode: run.mode,
    error_m,
  }
}

data EstimateView is Json { diameter_mm: Diameter, runs: Int, since: Moment, until: Moment }
data Diameters is Json { estimates: List<EstimateView> }

fn list_diameters(_: Reader, train: Name, wheel: Name, wanted: WantedDays) -> Diameters {
  days = wanted.period(usual_days: 31, max_days: 366)
  read_report(state => {
    found = error.found(RegisteredWheel.find(state, train, wheel))
    report_diameters(Records.of(state), found, days)
  })
}

fn report_diameters(records: Records, wheel: RegisteredWheel, days: Period) -> Diameters {
  claim every view in result.estimates { not diameters.spans_a_change(view.shown(), wheel.changes) }

  // A year's runs are too many to hold at once.
  var estimates = List<EstimateView>(), since = days.since
  while since < days.until {
    until = min(since + 24h * 31, days.until)
    var log = Logbook.for_one_wheel(records)
    measured = measure(edit log, wheel, Period { since, until })
    estimates += measured.estimates.map(estimate => estimate_view(estimate))
    since = until
  }

  Diameters { estimates }
}

spec fn EstimateView.shown(self) -> Estimate {
  Estimate { since: @since, until: @until, diameter: @diameter_mm, run_count: @runs }
}

fn estimate_view(estimate: Estimate) -> EstimateView {
  claim result.shown() == estimate

  EstimateView {
    diameter_mm: estimate.diameter,
    runs: estimate.run_count,
    since: estimate.since,
    until: estimate.until,
  }
}

type Tolerance = Millimeters where 0 <= it <= 2000
data WantedWheels is http.Query { status: Status? = none, tolerance_mm: Tolerance = 2 }

data WheelReport {
  train: Name,
  wheel: Name,
  status: Status,
  setting_mm: Diameter,
  estimate: EstimateView?,
  wear: Wear?,
}

WheelReport is Json { writes_null = true }
data Wheels is Json { wheels: List<WheelReport> }

fn list_wheels(_: Reader, wanted: WantedWheels) -> Wheels {
  read_report(state => report_wheels(Records.of(state), wanted))
}

// It has the wheel's current estimate, and the status and any wear that go with that.
spec fn WheelReport.is_about(
  self,
  records: Records,
  wheel: RegisteredWheel,
  tolerance: Millimeters,
) -> Bool {
  opaque
  found = @estimate.map(view => view.shown())
  (@train, @wheel) == (wheel.train, wheel.name)
    and fitted_wheel.is_current(found, records, wheel)
    and @setting_mm == wheel.setting
    and @status == diameters.status(wheel.setting, found?.diameter, tolerance)
    and if @wear is some(worn) {
      found is some(current) and fitted_wheel.is_wear_up_to(worn, current, records, wheel)
    }
}

fn report_wheel(edit log: Logbook, wheel: RegisteredWheel, tolerance: Millimeters) -> WheelReport {
  claim identical(log.records, old log.records)
  claim result.is_about(log.records, wheel, tolerance)

  estimate = fitted_wheel.current_estimate(edit log, wheel)
  WheelReport {
    train: wheel.train,
    wheel: wheel.name,
    status: diameters.status(wheel.setting, estimate?.diameter, tolerance),
    setting_mm: wheel.setting,
    estimate: estimate.map(known => estimate_view(known)),
    wear: if estimate is some(current) {
      fitted_wheel.wear_up_to(edit log, current, wheel)
    } else {
      none
    },
  }
}

fn report_wheels(records: Records, wanted: WantedWheels) -> Wheels {
  // Every registered wheel is listed once, unless another status was asked for.
  claim any registered: List<RegisteredWheel> {
    records.has_just(registered) and any all: List<WheelReport> {
      all.size == registered.size
        and (every i, wheel in registered { all[i].is_about(records, wheel, wanted.tolerance_mm) })
        and result.wheels == all.filter(one => wanted.status is none or wanted.status == one.status)
    }
  }

  registered = records.wheels()
  var wheels = List<WheelReport>(), log = Logbook.for_all_wheels(records)
  for done, wheel in registered {
    invariant wheels.size == done and identical(log.records, records)
    invariant every i in 0..done {
      wheels[i].is_about(records, registered[i], wanted.tolerance_mm)
    }

    wheels.push(report_wheel(edit log, wheel, wanted.tolerance_mm))
  }

  Wheels { wheels: wheels.filter(one => wanted.status is none or wanted.status == one.status) }
}
