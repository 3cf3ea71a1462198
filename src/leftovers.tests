import ./testing/samples { mark }

fn at(minute: Int) -> Moment { Moment.epoch() + 1m * minute }

fn run_of(length: units.Position, pulses: units.Pulses, minute: Int = 0) -> Run {
  Run {
    track: "red",
    start: mark(0, at(minute)),
    end: mark(length, at(minute + 1)),
    pulses,
    mode: :braking,
  }
}

// The wheel is changed at minute 10. The first rolls 314.159 m in 100 turns, and the second half.
const estimates: List<Estimate> = [
  Estimate { since: at(0), until: at(10), diameter: 1000, run_count: 5 },
  Estimate { since: at(10), until: at(20), diameter: 500, run_count: 5 },
]

test "a run is judged by the estimate of the wheel that made it, or not at all" {
  errors = [-1, 0, 8, 9, 10, 19].map(minute => error_of(run_of(300, 100, minute), estimates, 1))
  expect errors == [none, some(14.159), some(14.159), none, some(-142.920), none]
}

fn credible(runs: [Run]) -> List<Leftover> {
  var errors = examine(runs, estimates, 1)
  expect take_too_large(edit errors).size + errors.size == runs.size
  errors
}

test "an error of over 50 m and over half of the length is too large to be examined" {
  lengths: List<units.Position> = [628.318, 628.319, 209.440, 209.439]
  kept = credible(lengths.map(length => run_of(length, 100)))
  expect kept.map(leftover => leftover.run.length()) == [628.318, 209.440]
  expect credible([run_of(1, 16), run_of(1, 17)]).size == 1
}

test "the largest count on the largest wheel has an error" {
  largest = Estimate { since: at(0), until: at(10), diameter: 2000, run_count: 5 }
  expect error_of(run_of(1, 1_000_000_000_000), [largest], 1) is some(error)
    and error > 6_283_000_000_000
}
