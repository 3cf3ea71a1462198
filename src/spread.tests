import ./testing/samples { mark }
import ./units { Position }

fn run_on(track: Name, from: Position, to: Position) -> Run {
  Run { track, start: mark(from), end: mark(to), pulses: 1, mode: :coasting }
}

fn half_share_a_piece(runs: [Run]) -> Bool {
  var coverage = Coverage.new()
  for run in runs {
    coverage.add(run.track, run.start.position, run.end.position)
  }

  coverage.half_share_a_piece(runs.size)
}

test "runs share a piece if they overlap at all, in either direction, but not if they only meet" {
  others = [run_on("red", 0, 100), run_on("red", 200, 300), run_on("red", 300, 400)]
  expect not half_share_a_piece(others + [run_on("red", 200, 100)])
  expect half_share_a_piece(others + [run_on("red", 200, 99.999)])
  expect half_share_a_piece(others + [run_on("red", 100, 200.001)])
}

test "runs on different tracks share nothing" {
  expect not half_share_a_piece(["red", "blue", "green"].map(track => run_on(track, 0, 100)))
}
