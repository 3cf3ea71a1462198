import ./leftovers { Leftover }
import ./runs { Mark, Mode, Run }
import ./units { Position }

// The beacons are named after their positions.
fn mark(position: Position) -> Mark {
  Mark { beacon: "B{position.to_int(:down)}", position, at: Moment.epoch() }
}

fn leftover(from: Position, to: Position, mode: Mode?, error: Meters) -> Leftover {
  Leftover { run: Run { track: "red", start: mark(from), end: mark(to), pulses: 1, mode }, error }
}

// Each list of errors is another train's, and `lengths` has an error for each wrong length. Returns
// each stretch's slides, spins and worst loss.
fn found(
  by_train: [List<Leftover>],
  shifts: [(Name, Meters)] = [],
  lengths: [Leftover] = [],
) -> List<Text> {
  var wheels = List<WheelTallies>(), moved = Map<Name, Misplacement>()
  for i, errors in by_train {
    var marked = copy errors
    leftovers.mark_made_up(edit marked)
    wheels.push(WheelTallies.of("t{i}", "w", marked))
  }

  for (beacon, shift) in shifts {
    moved[beacon] = Misplacement {
      shift,
      trains: [],
      agreeing_count: 3,
      crossing_count: 3,
      may_be_poor_grip: false,
    }
  }

  wrong =
    Map.of(lengths, one => (Stretch.of(one.run), WrongLength { error: one.error, trains: [] }))
  GripEvidence.of(wheels, listed: [])
    .slippery(moved, wrong)
    .map(one => "{one.stretch.low}-{one.stretch.high} {one.slides} {one.spins} {one.worst}")
}

fn found_by_two(
  errors: List<Leftover>,
  shifts: [(Name, Meters)] = [],
  lengths: [Leftover] = [],
) -> List<Text> {
  found([copy errors, errors], shifts, lengths)
}

test "a stretch is slippery once two trains have lost their grip on it, in either direction" {
  slide = leftover(0, 100, :braking, -3)
  expect found([[slide, slide, slide]]).is_empty()
  expect found([[slide], [leftover(100, 0, :driving, 1)]]) == ["B0-B100 1 1 3.000"]
}

test "a mixed run can be a slide or a spin" {
  expect found([[leftover(0, 100, :mixed, -3)], [leftover(0, 100, :mixed, 2)]])
    == ["B0-B100 1 1 3.000"]
}

test "the stretch with the most slides comes first, and then the one with the most spins" {
  slide = leftover(800, 900, :braking, -3)
  spin = leftover(400, 500, :driving, 3)
  expect found_by_two([leftover(0, 100, :driving, 3), spin, spin, slide])
    == ["B800-B900 2 0 3.000", "B400-B500 0 4 3.000", "B0-B100 0 2 3.000"]
}

test "an error that's small, or that poor grip couldn't cause, isn't a slide" {
  harmless = each(
    leftover(0, 100, :braking, -0.999),
    leftover(0, 1000, :braking, -4.999),
    leftover(0, 100, :braking, 3),
    leftover(0, 100, :driving, -3),
    leftover(0, 100, :coasting, -3),
    leftover(0, 100, none, -3),
  )

  expect found_by_two([harmless]).is_empty()
  expect found_by_two([leftover(0, 1000, :braking, -5)]) == ["B0-B1000 2 0 5.000"]
}

test "an error that's made up on the other side of a beacon isn't a slide or a spin" {
  slide = leftover(0, 100, :braking, -3)
  expect found_by_two([slide, leftover(100, 200, :driving, 3)]).is_empty()
  expect found_by_two([slide, leftover(100, 200, :driving, 6)])
    == ["B0-B100 2 0 3.000", "B100-B200 0 2 6.000"]
}

test "what a misplaced beacon explains isn't counted, but a slide on top of that is" {
  slide = leftover(0, 100, :braking, -3)
  spin = leftover(0, 100, :driving, 3)
  expect found_by_two([slide], [("B100", -3)]).is_empty()
    and found_by_two([slide], [("B0", 3)]).is_empty()
  expect found_by_two([spin], [("B100", 3)]).is_empty()
    and found_by_two([spin], [("B0", -3)]).is_empty()
  expect found_by_two([slide], [("B100", -1)]) == ["B0-B100 2 0 2.000"]
  expect found_by_two([slide], [("B100", 5), ("B0", -5)]) == ["B0-B100 2 0 3.000"]
}

test "slides over a missed beacon are reported unless a shorter stretch accounts for them" {
  joined = leftover(0, 200, :braking, -3)
  expect found_by_two([joined]) == ["B0-B200 2 0 3.000"]
  expect found_by_two([joined, leftover(100, 200, :braking, -3)]) == ["B100-B200 2 0 3.000"]
}

test "a wrong length is taken off the slides or spins of its own sign, on its own stretch" {
  errors: List<Leftover> = [leftover(0, 100, :braking, -3), leftover(100, 0, :driving, 5)]
  expect found_by_two(errors, lengths: [leftover(0, 100, none, -2.001)]) == ["B0-B100 0 2 5.000"]
  expect found_by_two(errors, lengths: [leftover(0, 100, none, 4.001)]) == ["B0-B100 2 0 3.000"]
  expect found_by_two(errors, lengths: [leftover(0, 100, none, 1)]) == ["B0-B100 2 2 4.000"]
  for other in [leftover(100, 200, none, 5), leftover(0, 200, none, 5)] {
    expect found_by_two(errors, lengths: [other]) == ["B0-B100 2 2 5.000"]
  }
}

test "a stretch over a missed beacon isn't slippery if a shorter one inside has a wrong length" {
  joined = leftover(0, 200, :braking, -9)
  expect found_by_two([joined], lengths: [leftover(100, 200, none, -3)]).is_empty()
  expect found_by_two([joined], lengths: [leftover(0, 200, none, -3)]) == ["B0-B200 2 0 6.000"]
}
