import ./leftovers { Leftover }
import ./testing/samples { leftover, moved_by }
import ./wrong_lengths { WrongLength }

// Each list of errors is another train's, and `lengths` has an error for each wrong length. Returns
// each stretch's slides, spins and worst loss.
fn found(
  by_train: [List<Leftover>],
  shifts: [(Name, Meters)] = [],
  lengths: [Leftover] = [],
) -> List<Text> {
  var wheels = List<WheelTallies>()
  for i, errors in by_train {
    var marked = copy errors
    leftovers.mark_made_up(edit marked)
    wheels.push(WheelTallies.of("t{i}", "w", marked))
  }

  moved = Map.of(shifts, ((beacon, shift)) => (beacon, moved_by(shift)))
  wrong =
    Map.of(lengths, one => (Stretch.of(one.run), WrongLength { error: one.error, trains: [] }))
  GripEvidence.of(wheels, listed: [])
    .slippery(SurveyFlaws(moved, wrong))
    .map(one => "{one.stretch.low}-{one.stretch.high} {one.slides} {one.spins} {one.worst}")
}

fn found_by_two(
  errors: List<Leftover>,
  shifts: [(Name, Meters)] = [],
  lengths: [Leftover] = [],
) -> List<Text> {
  found([copy errors, errors], shifts, lengths)
}

test "a stretch is slippery once two trains have lost their grip on it, in either direction" {
  slide = leftover(0, 100, -3, :braking)
  expect found([[slide, slide, slide]]).is_empty()
  expect found([[slide], [leftover(100, 0, 1, :driving)]]) == ["B0-B100 1 1 3.000"]
}

test "a mixed run can be a slide or a spin" {
  expect found([[leftover(0, 100, -3, :mixed)], [leftover(0, 100, 2, :mixed)]])
    == ["B0-B100 1 1 3.000"]
}

test "the stretch with the most slides comes first, and then the one with the most spins" {
  slide = leftover(800, 900, -3, :braking)
  spin = leftover(400, 500, 3, :driving)
  expect found_by_two([leftover(0, 100, 3, :driving), spin, spin, slide])
    == ["B800-B900 2 0 3.000", "B400-B500 0 4 3.000", "B0-B100 0 2 3.000"]
}

test "an error that's small, or that poor grip couldn't cause, isn't a slide" {
  harmless = each(
    leftover(0, 100, -0.999, :braking),
    leftover(0, 1000, -4.999, :braking),
    leftover(0, 100, 3, :braking),
    leftover(0, 100, -3, :driving),
    leftover(0, 100, -3, :coasting),
    leftover(0, 100, -3, none),
  )

  expect found_by_two([harmless]).is_empty()
  expect found_by_two([leftover(0, 1000, -5, :braking)]) == ["B0-B1000 2 0 5.000"]
}

test "an error that's made up on the other side of a beacon isn't a slide or a spin" {
  slide = leftover(0, 100, -3, :braking)
  next = slide.run.end.at + 1m
  expect found_by_two([slide, leftover(100, 200, 3, :driving, ends: next)]).is_empty()
  expect found_by_two([slide, leftover(100, 200, 6, :driving, ends: next)])
    == ["B0-B100 2 0 3.000", "B100-B200 0 2 6.000"]
}

test "what a misplaced beacon explains isn't counted, but a slide on top of that is" {
  slide = leftover(0, 100, -3, :braking)
  spin = leftover(0, 100, 3, :driving)
  expect found_by_two([slide], [("B100", -3)]).is_empty()
    and found_by_two([slide], [("B0", 3)]).is_empty()
  expect found_by_two([spin], [("B100", 3)]).is_empty()
    and found_by_two([spin], [("B0", -3)]).is_empty()
  expect found_by_two([slide], [("B100", -1)]) == ["B0-B100 2 0 2.000"]
  expect found_by_two([slide], [("B100", 5), ("B0", -5)]) == ["B0-B100 2 0 3.000"]
}

test "slides over a missed beacon are reported unless a shorter stretch accounts for them" {
  joined = leftover(0, 200, -3, :braking)
  expect found_by_two([joined]) == ["B0-B200 2 0 3.000"]
  expect found_by_two([joined, leftover(100, 200, -3, :braking)]) == ["B100-B200 2 0 3.000"]
}

test "a wrong length is taken off the slides or spins of its own sign, on its own stretch" {
  errors: List<Leftover> = [leftover(0, 100, -3, :braking), leftover(100, 0, 5, :driving)]
  expect found_by_two(errors, lengths: [leftover(0, 100, -2.001, none)]) == ["B0-B100 0 2 5.000"]
  expect found_by_two(errors, lengths: [leftover(0, 100, 4.001, none)]) == ["B0-B100 2 0 3.000"]
  expect found_by_two(errors, lengths: [leftover(0, 100, 1, none)]) == ["B0-B100 2 2 4.000"]
  for other in [leftover(100, 200, 5, none), leftover(0, 200, 5, none)] {
    expect found_by_two(errors, lengths: [other]) == ["B0-B100 2 2 5.000"]
  }
}

test "a stretch over a missed beacon isn't slippery if a shorter one inside has a wrong length" {
  joined = leftover(0, 200, -9, :braking)
  expect found_by_two([joined], lengths: [leftover(100, 200, -3, none)]).is_empty()
  expect found_by_two([joined], lengths: [leftover(0, 200, -3, none)]) == ["B0-B200 2 0 6.000"]
}
