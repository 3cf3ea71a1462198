import ./runs { Mode }
import ./testing/samples { leftover }

fn at(hour: Int) -> Moment { Moment.epoch() + 1h * hour }

// Returns each group's day, kind, number of runs and suspect errors.
fn tallied(errors: [Leftover]) -> List<Text> {
  var tally = Tally {}
  for one in errors { tally.add(one) }

  [-1, 0, 1].flat_map(day => Kind.all.filter_map(kind => {
    group = Group { midnight: at(day * 24), kind }
    if tally.run_count(group) == 0 { return none }
    some("{day} {kind.name} {tally.run_count(group)} {tally.suspects_of(group)}")
  }))
}

test "each kind has its own modes and its own sign of error" {
  (mode, expected) = each<(Mode?, List<Text>)>(
    (:braking, ["0 slides 2 [-2.000]"]),
    (:driving, ["0 spins 2 [3.000]"]),
    (:mixed, ["0 slides 2 [-2.000]", "0 spins 2 [3.000]"]),
    (:coasting, ["0 miscounts 2 [-2.000, 3.000]"]),
    (none, []),
  )

  expect tallied([leftover(0, 100, -2, mode, ends: at(1)), leftover(0, 100, 3, mode, ends: at(2))])
    == expected
}

test "a run with a small error, or one that's made up for, is counted but isn't suspect" {
  made_up = Leftover { ..leftover(0, 100, 3, :coasting, ends: at(2)), is_made_up: true }
  expect tallied([leftover(0, 100, 0.999, :coasting, ends: at(1)), made_up]) == ["0 miscounts 2 []"]
}

test "a run is tallied on the day on which it ends" {
  expect tallied([-1, 0, 23, 24].map(hour => leftover(0, 100, 0, :braking, ends: at(hour))))
    == ["-1 slides 1 []", "0 slides 2 []", "1 slides 1 []"]
}
