import math { pi }
import ./runs { Mark, Mode }

const day_one = Moment.epoch()

// A run of 500 m that takes a minute, by a wheel of this size with 10,000 pulses a turn. Each
// minute of an hour has its own stretch.
fn run_at(start: Duration, diameter_mm: F64, mode: Mode? = :coasting) -> Run {
  pulses = (500_000.0 / (pi * diameter_mm) * 10_000.0).round().to_int() else panic("it's finite")
  from = Meters(start.seconds() / 60 % 60 * 500)
  Run {
    track: "red",
    start: Mark { beacon: "A", position: from, at: day_one + start },
    end: Mark { beacon: "B", position: from + 500, at: day_one + start + 1m },
    pulses,
    mode,
  }
}

fn runs_from(start: Duration, count: Size, diameter_mm: F64, mode: Mode? = :coasting) -> List<Run> {
  List.filled_by(count, i => run_at(start + 1m * i, diameter_mm, mode))
}

// Returns each estimate's diameter and how many runs shaped it.
fn estimated(runs: [Run], changes: [Duration] = []) -> List<(Millimeters, Int)> {
  history(runs, 10_000, changes.map(after => day_one + after), day_one)
    .map(found => (Millimeters(found.diameter), found.run_count))
}

test "five coasting runs give an estimate, and four don't" {
  expect estimated(runs_from(1h, 5, 837.25)) == [(837.25, 5)]
  expect estimated(runs_from(1h, 4, 837.25)).is_empty() and estimated([]).is_empty()
}

test "runs that weren't coasting don't shape an estimate, however many there are" {
  others = runs_from(2h, 50, 900.0, each<Mode?>(:driving, :braking, none))
  expect estimated(runs_from(1h, 5, 840.0) + others) == [(840, 5)]
}

test "a few bad coasting runs don't move an estimate, and impossible ones aren't counted" {
  bad = runs_from(2h, 4, 900.0) + runs_from(3h, 9, 2001.0) + runs_from(4h, 9, 199.0)
  expect estimated(runs_from(1h, 5, 840.0) + bad) == [(840, 9)]
}

test "only the runs that an estimate would use count toward its spread" {
  bunched = List.filled_by(5, hour => run_at(1h * hour, 840.0))
  others = each(runs_from(9h + 1m, 9, 840.0, :driving), runs_from(9h + 1m, 9, 2001.0))
  expect estimated(bunched + others).is_empty()
  expect estimated(bunched + runs_from(9h + 1m, 5, 840.0)).is_empty()
  expect estimated(bunched + runs_from(9h + 1m, 6, 840.0)) == [(840, 11)]
}

test "an estimate draws on three days, and a day without runs has none" {
  runs = runs_from(0h, 9, 840.0) + runs_from(48h, 5, 839.0) + runs_from(72h, 1, 839.0)
  expect estimated(runs) == [(840, 9), (840, 14), (839, 6)]
}

test "a day with a wheel change has an estimate for each wheel" {
  runs = runs_from(1h, 20, 780.0) + runs_from(9h, 5, 840.0) + runs_from(25h, 1, 840.0)
  expect estimated(runs, [5h]) == [(780, 20), (840, 5), (840, 6)]
  expect estimated(runs, [24h, 5h, -1h]) == [(780, 20), (840, 5)]
}

test "a run that's under way at a change, or ends at it, counts for neither wheel" {
  runs = runs_from(0h, 20, 840.0)
  expect estimated(runs, [10m + 30s]) == [(840, 10), (840, 9)]
  expect estimated(runs, [10m]) == [(840, 9), (840, 10)]
}

test "an estimate stops being current when its wheel is changed" {
  estimates = history(runs_from(1h, 5, 800.0), 10_000, [day_one], day_one)
  expect current(estimates, [day_one])?.diameter == 800
  expect current(estimates, [day_one + 30h, day_one]) is none
  expect current([], []) is none
}

test "a setting needs updating when it's off by more than the tolerance, either way" {
  expect status(840, 838, 2) == :ok and status(840, 837.99, 2) == :needs_update
  expect status(840, 842, 2) == :ok and status(840, 842.01, 2) == :needs_update
  expect status(840, none, 2) == :unknown
}

type Hour = Int where 0 <= it < 120

// Each change fits a wheel that's 100 mm larger, so a mixed estimate would show.
test "every estimate is of one wheel, from all of its runs in three days" (
  hours: List<Hour>,
  changed_at: [Hour; 2],
) {
  changes = changed_at.map(hour => 1h * hour + 150s)
  starts =
    Set.of(hours).keys().sorted().flat_map(hour => List.filled_by(5, i => 1h * hour + 1m * i))
  runs = starts.map(start => run_at(start, 700.0 + 100.0 * F64(changes.count(at => at <= start))))
  for found in history(runs, 10_000, changes.map(at => day_one + at), day_one) {
    last = found.until - day_one - 1us
    fitted = changes.count(at => at <= last)
    first_day = (day_one + last).round_down(24h) - 48h
    expect found.diameter == Millimeters(700 + 100 * fitted)
    expect found.run_count == starts.count(start => {
      day_one + start >= first_day
        and start + 1m <= last
        and changes.count(at => at <= start) == fitted
    })
  }
}

// Five beacons are surveyed 300 m apart, and a shift leaves each between its neighbors. A stretch
// that's surveyed wrongly puts every beacon above it out by as much.
type Beacon = Int where 0 <= it <= 4
type ShiftMm = Int where -299_999 <= it <= 299_999
type SurveyFault = moved_beacon | wrong_stretch

// The wheel is 904 mm, and a pulse is a millimeter. A way may pass over missed beacons.
test "wherever trains coast, one moved beacon or wrong stretch leaves an estimate exact or absent" (
  ways: List<(Beacon, Beacon)>,
  fault: SurveyFault,
  faulty: Beacon,
  shift_mm: ShiftMm,
) {
  real_mm = List.filled_by(5, beacon => {
    is_out = beacon == faulty or (fault == :wrong_stretch and beacon > faulty)
    beacon * 300_000 + if is_out { Int(shift_mm) } else { 0 }
  })

  runs = ways.filter(((from, to)) => from != to).map(((from, to)) => Run {
    track: "red",
    start: Mark { beacon: "B{from}", position: Meters(from * 300), at: day_one },
    end: Mark { beacon: "B{to}", position: Meters(to * 300), at: day_one },
    pulses: (real_mm[to] - real_mm[from]).abs(),
    mode: :coasting,
  })

  expect history(runs, 2840, [], day_one).all(found => found.diameter == 904)
}
