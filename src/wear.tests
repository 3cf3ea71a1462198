import ./units { Diameter }

fn midnight(day: Int) -> Moment { Moment.epoch() + 24h * day }

fn on(day: Int, diameter: Diameter) -> Estimate {
  Estimate { since: midnight(day - 2), until: midnight(day + 1), diameter, run_count: 5 }
}

fn shown(found: Wear?) -> (Int, Millimeters, Millimeters)? {
  found.map(one => (one.days, one.worn_mm, one.mm_per_30_days))
}

test "wear is measured from the oldest estimate that's 14 to 30 days before the current one" {
  estimates = [on(-1, 905), on(0, 904), on(1, 903.9), on(16, 903.5)]
  expect shown(longest(estimates, on(30, 903), [])) == (30, 1, 1)
  expect shown(longest(estimates, on(31, 903), [])) == (30, 0.9, 0.9)
  expect shown(longest(estimates, on(32, 903), [])) == (16, 0.5, 0.94)
  expect shown(longest(estimates, on(13, 903), [])) == (14, 2, 4.29)
  expect longest(estimates, on(each(12, 47), 903), []) is none
  expect longest([], on(30, 903), []) is none
}

test "a rate's halves round away from zero, and the largest difference fits" {
  expect shown(longest([on(0, 904)], on(20, 903.97), [])) == (20, 0.03, 0.05)
  expect shown(longest([on(0, 904)], on(20, 904.03), [])) == (20, -0.03, -0.05)
  expect shown(longest([on(0, 904)], on(20, 904), [])) == (20, 0, 0)
  expect shown(longest([on(0, 200)], on(14, 2000), [])) == (14, -1800, -3857.14)
}

test "wear isn't measured across a wheel change, but can be from the rest of its day" {
  change = midnight(10) + 12h
  before = Estimate { ..on(10, 903), until: change }
  after = Estimate { ..on(10, 890), since: change }
  changes = [change, midnight(-50)]
  expect longest([on(0, 904), before], on(30, 889), changes) is none
  expect shown(longest([on(0, 904), before, after], on(30, 889), changes)) == (20, 1, 1.5)
}
