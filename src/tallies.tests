import ./runs { Mark, Mode, Run }

fn at(hour: Int) -> Moment { Moment.epoch() + 1h * hour }

// A run of 100 m that ends at that hour.
fn leftover(hour: Int, mode: Mode?, error: Meters) -> Leftover {
  start = Mark { beacon: "A", position: 0, at: at(hour) - 1m }
  end = Mark { beacon: "B", position: 100, at: at(hour) }
  Leftover { run: Run { track: "red", start, end, pulses: 1, mode }, error }
}

// Returns each group's day, kind, number of runs and suspect errors.
fn tallied(errors: [Leftover]) -> List<Text> {
  var tally = Tally {}
  for one in errors { tally.add(one) }

  [-1, 0, 1].flat_map(day => Kind.all.filter_map(kind => {
    group = Group { midnight: at(day * 24), kind }
    if tally.run_count(group) == 0 { return none }
    some("{day} {kind.name} {tally.run_count(group)} {tally.suspects_of(group)}")
  }))
}

test "each kind has its own modes and its own sign of error" {
  (mode, expected) = each<(Mode?, List<Text>)>(
    (:braking, ["0 slides 2 [-2.000]"]),
    (:driving, ["0 spins 2 [3.000]"]),
    (:mixed, ["0 slides 2 [-2.000]", "0 spins 2 [3.000]"]),
    (:coasting, ["0 miscounts 2 [-2.000, 3.000]"]),
    (none, []),
  )

  expect tallied([leftover(1, mode, -2), leftover(2, mode, 3)]) == expected
}

test "a run with a small error, or one that's made up for, is counted but isn't suspect" {
  made_up = Leftover { ..leftover(2, :coasting, 3), is_made_up: true }
  expect tallied([leftover(1, :coasting, 0.999), made_up]) == ["0 miscounts 2 []"]
}

test "a run is tallied on the day on which it ends" {
  expect tallied([-1, 0, 23, 24].map(hour => leftover(hour, :braking, 0)))
    == ["-1 slides 1 []", "0 slides 2 []", "1 slides 1 []"]
}
