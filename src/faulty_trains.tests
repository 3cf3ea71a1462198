import random
import ./leftovers { Leftover }
import ./misplaced { Misplacement }
import ./runs { Mode }
import ./slippery { GripEvidence }
import ./tallies { Kind }
import ./testing/samples { leftover, moved_by }
import ./units { Meters, Position }
import ./wrong_lengths { WrongLength }

const slides = Group { midnight: Moment.epoch(), kind: :slides }

// Beacon n is at n times 100 m.
fn position(beacon: Int) -> Position {
  Position.of(Meters.units(beacon * 100_000)) else panic("the line is short")
}

fn stretch(low: Int, high: Int) -> Stretch {
  Stretch {
    track: "red",
    low_position: position(low),
    high_position: position(high),
    low: "B{low * 100}",
    high: "B{high * 100}",
  }
}

// The wheel makes `runs` runs over each stretch from beacon 0 on, with that many off on each.
fn along_line(train: Name, runs: Int, off_runs: [Int], wheel: Name = "w") -> List<Score> {
  List.filled_by(off_runs.size, i => {
    Score { train, wheel, stretch: stretch(i, i + 1), runs, off_runs: off_runs[i] }
  })
}

fn two_others(runs: Int, off_runs: [Int]) -> List<Score> {
  along_line("t2", runs, off_runs) + along_line("t3", runs, off_runs)
}

fn judged(scores: [Score]) -> List<Text> {
  judge(slides, scores).map(one => "{one.train} {one.off_runs}/{one.runs} {one.wheels.join(",")}")
}

test "a fault takes five runs that stand out, which are a tenth of the train's runs" {
  sound = two_others(1, [0; 5])
  expect judged(along_line("t1", 10, [1; 5]) + sound) == ["t1 5/50 w"]
  expect judged(along_line("t1", 1, [1, 1, 1, 1, 0]) + sound).is_empty()
  expect judged(along_line("t1", 10, [1; 5]) + along_line("t1", 1, [0], "v") + sound).is_empty()
}

test "it takes two other trains on a stretch, however many wheels they have" {
  faulty = along_line("t1", 2, [2, 2, 2]) + along_line("t1", 2, [0, 0, 0], "v")
  one_other = along_line("t2", 2, [0, 0, 0]) + along_line("t2", 2, [0, 0, 0], "v")
  expect judged(faulty + one_other).is_empty()
  expect judged(faulty + one_other + along_line("t3", 1, [0, 0])).is_empty()
  expect judged(faulty + one_other + along_line("t3", 1, [0, 0, 0])) == ["t1 6/12 w"]
}

test "the others' share can be a third of the train's for the day, but no more" {
  faulty = along_line("t1", 4, [2, 2, 2])
  expect judged(faulty + two_others(600, [100, 100, 100])) == ["t1 6/12 w"]
  expect judged(faulty + two_others(600, [100, 100, 101])).is_empty()
}

test "a run doesn't stand out where the others go wrong as often, but it's still an off run" {
  faulty = along_line("t1", 10, [10, 10, 10, 0], "w") + along_line("t1", 10, [0, 0, 0, 2], "v")
  expect judged(faulty + two_others(10, [0, 0, 0, 1])) == ["t1 32/80 w"]
  expect judged(faulty + two_others(11, [0, 0, 0, 1])) == ["t1 32/80 v,w"]
}

test "a run over a missed beacon counts for all the track that it covers" {
  joined = ["t1", "t2", "t3"].map(train => {
    Score { train, wheel: "w", stretch: stretch(1, 3), runs: 1, off_runs: Int(train == "t1") }
  })

  sound = two_others(2, [0; 4])
  expect judged(along_line("t1", 2, [2, 1, 1, 1]) + joined + sound) == ["t1 6/9 w"]
  expect judged(along_line("t1", 2, [2, 0, 2, 1]) + joined + sound).is_empty()
}

test "no scores show no fault" { expect judged([]).is_empty() }

// The rest compares the code with a slow model that's written from README.md's "How it
// decides".
data Ride {
  train: Name,
  wheel: Name,
  day: Int,
  from: Int,
  to: Int,
  mode: Mode?,
  error_m: Int,
  is_made_up: Bool,
}

// One beacon has moved, and one stretch has a wrong length, each by whole meters or not at all.
data World { rides: List<Ride>, moved: Int, shift_m: Int, wrong_from: Int, wrong_m: Int }

const fleet: List<Name> = ["t1", "t2", "t3", "t4"]
const wheel_names: List<Name> = ["v", "w"]

// Each wheel has its own chance of an error in each mode on each day, and one stretch is damp.
fn World.new(seed: u64) -> World {
  var rng = random.new(seed), rides = List<Ride>()
  damp = rng.below(8)
  modes: List<Mode?> = [:braking, :driving, :coasting, :mixed, none]
  for train in fleet {
    for wheel in wheel_names[rng.below(2)..] {
      for day in 0..2 {
        percents = modes.map(_ => [0, 0, 0, 0, 10, 60, 100][rng.below(7)])
        for _ in 0..rng.below(120) {
          (low, m) = (rng.below(6), rng.below(modes.size))
          high = low + if rng.below(8) == 0 { 2 } else { 1 }
          (from, to) = if rng.below(2) == 0 { (low, high) } else { (high, low) }
          has_error = rng.below(100) < if low == damp { 70 } else { percents[m] }
          error_m = if has_error { rng.below(9) - 4 } else { 0 }
          is_made_up = rng.below(20) == 0
          rides.push(Ride { train, wheel, day, from, to, mode: modes[m], error_m, is_made_up })
        }
      }
    }
  }

  World {
    rides,
    moved: rng.below(8),
    shift_m: rng.below(5) - 2,
    wrong_from: rng.below(7),
    wrong_m: rng.below(5) - 2,
  }
}

fn Ride.ends(self) -> (Int, Int) { (min(@from, @to), max(@from, @to)) }

fn Ride.is_for(self, kind: Kind) -> Bool {
  match @mode else return false {
    :braking => kind == :slides
    :driving => kind == :spins
    :mixed => kind != :miscounts
    :coasting => kind == :miscounts
  }
}

// On stretches of up to 200 m, an error of 1 m is also 0.5%.
fn World.is_off(self, ride: Ride, kind: Kind) -> Bool {
  (low, high) = ride.ends()
  has_wrong = @wrong_m != 0 and low <= @wrong_from < high
  if ride.is_made_up or (has_wrong and high - low > 1) { return false }
  added = [
    if low == @moved { -@shift_m } else if high == @moved { @shift_m } else { 0 },
    if has_wrong { @wrong_m } else { 0 },
  ]

  is_too_little = ride.error_m <= added.sum(meters => min(meters, 0)) - 1
  is_too_much = ride.error_m >= added.sum(meters => max(meters, 0)) + 1
  (is_too_little and kind != :spins) or (is_too_much and kind != :slides)
}

fn World.model_fault(self, day: Int, train: Name, kind: Kind) -> Fault? {
  all = @rides.filter(ride => ride.day == day and ride.is_for(kind))
  own = all.filter(ride => ride.train == train)
  off = own.filter(ride => @is_off(ride, kind))
  standing_out = off.filter(ride => {
    others = all.filter(other => other.train != train and other.ends() == ride.ends())
    others_off = others.count(other => @is_off(other, kind))
    runs_there = own.count(other => other.ends() == ride.ends())
    off_there = off.count(other => other.ends() == ride.ends())
    Set.of(others.map(other => other.train)).size >= 2
      and others_off * runs_there < off_there * others.size
      and 3 * others_off * own.size <= off.size * others.size
  })

  if standing_out.size < 5 or standing_out.size * 10 < own.size { return none }
  for piece in 0..7 {
    sharing = standing_out.count(ride => ride.ends().0 <= piece < ride.ends().1)
    if sharing * 2 >= standing_out.size { return none }
  }

  Fault {
    group: Group { midnight: Moment.epoch() + 24h * day, kind },
    train,
    runs: own.size,
    off_runs: off.size,
    wheels: wheel_names.filter(wheel => standing_out.any(ride => ride.wheel == wheel)),
  }
}

fn World.model_faults(self) -> List<Fault> {
  [1, 0].flat_map(day => fleet.flat_map(train => {
    if @model_fault(day, train, :miscounts) is some(found) { return List.filled(1, found) }
    [Kind.slides, :spins].filter_map(kind => @model_fault(day, train, kind))
  }))
}

// Takes the braking or the driving out of the ride's mode, if a fault covers that.
fn Ride.less(self, faults: [Fault]) -> Ride {
  kinds = faults
    .filter(one => one.train == @train and one.group.midnight == Moment.epoch() + 24h * @day)
    .map(one => one.group.kind)
  brakes = @is_for(:slides) and not kinds.has(:slides) and not kinds.has(:miscounts)
  drives = @is_for(:spins) and not kinds.has(:spins) and not kinds.has(:miscounts)
  mode: Mode? = match (brakes, drives) {
    (true, true) => :mixed
    (true, false) => :braking
    (false, true) => :driving
    (false, false) => none
  }

  Ride { ..self, mode }
}

fn Ride.leftover(self) -> Leftover {
  (error, ends) = (Meters.units(@error_m * 1000), Moment.epoch() + 24h * @day)
  Leftover {
    ..leftover(position(@from), position(@to), error, @mode, ends),
    is_made_up: @is_made_up,
  }
}

fn tallied(rides: [Ride]) -> List<WheelTallies> {
  rides.group_by(ride => (ride.train, ride.wheel)).map(((train, wheel), own) => {
    WheelTallies.of(train, wheel, own.map(ride => ride.leftover()))
  })
}

// Returns the faults, which both the code and the model found.
fn World.compare(self) -> List<Fault> {
  var moved = Map<Name, Misplacement>(), wrong = Map<Stretch, WrongLength>()
  moved["B{@moved * 100}"] = moved_by(Meters.units(@shift_m * 1000))
  if @wrong_m != 0 {
    error = Meters.units(@wrong_m * 1000)
    wrong[stretch(@wrong_from, @wrong_from + 1)] = WrongLength { error, trains: [] }
  }

  wheels = tallied(@rides)
  days = Period { since: Moment.epoch(), until: Moment.epoch() + 48h }
  flaws = SurveyFlaws(moved, wrong, wheels.flat_map(wheel => wheel.by_stretch.keys()))
  faults = find(wheels, flaws, days)
  expect faults == @model_faults()

  left = tallied(@rides.map(ride => ride.less(faults)))
  expect GripEvidence.of(wheels, faults).slippery(flaws)
    == GripEvidence.of(left, listed: []).slippery(flaws)
  faults
}

test "the faults, and the slippery stretches without them, agree with a slow model" (seed: u64) {
  _ = World(seed).compare()
}

test "the model's worlds have every kind of fault" {
  faults = List.filled_by(40, seed => World(u64(seed)).compare()).flat_map(found => found)
  for kind in Kind.all { expect faults.count(one => one.group.kind == kind) >= 5 }
}
