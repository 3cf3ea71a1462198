// What trains report at the beacons, and the runs between beacons that those reports measure.
import json { Json }
import ./survey { Place }
import ./units { Meters, Name, Position, Pulses }

// What a train did since the last beacon that it read. It's `coasting` only if it coasted all the
// way, and `mixed` if it both drove and braked. A train that doesn't send `mixed` says `braking`.
pub type Mode = driving | coasting | braking | mixed
pub Mode is Json

pub fn Mode.drives(self) -> Bool { self is :driving | :mixed }
pub fn Mode.brakes(self) -> Bool { self is :braking | :mixed }

// A passage's place in its trip. It counts the beacons that were read, and not those that were
// missed, so a gap means that a report hasn't arrived.
pub type PassageNumber = Int where 0 <= it <= 1_000_000_000

pub type WheelCounts = Map<Name, Pulses> where 1 <= it.size <= 64, "must have 1 to 64 wheels"

// A train going over a beacon. Within a trip, it doesn't reverse or reset its counters.
pub data Passage { trip: Name, beacon: Name, mode: Mode, pulses: WheelCounts }

// One wheel's part of a passage. `place` is none if the beacon's place wasn't known at the time.
pub data Reading {
  trip: Name,
  number: PassageNumber,
  at: Moment,
  beacon: Name,
  place: Place?,
  mode: Mode,
  count: Pulses,
}

// One end of a run.
pub data Mark { beacon: Name, position: Position, at: Moment }

// What a wheel counted between two beacons of one track. `mode` is none if a report is missing,
// since nothing then says what the train did for part of the way. If the train reported the beacon
// at `start` several times in a row, the run is from the last, and `stood` is the time since the
// first.
pub data Run {
  track: Name,
  start: Mark,
  end: Mark,
  pulses: Pulses,
  mode: Mode?,
  stood: Duration = 0s,
} where pulses > 0 and start.position != end.position

// Missed beacons need no case of their own: the positions and counts between the ends cancel.
pub fn Run.length(self) -> Meters { (@end.position - @start.position).abs() }

// Whether the train was going toward higher positions.
pub fn Run.is_upward(self) -> Bool { @start.position < @end.position }

// Whether it leaves the beacon that `before` led up to, with nothing between but reports of that.
pub fn Run.follows(self, before: Run) -> Bool {
  claim result == comes_right_after(self, before)

  @start.position == before.end.position
    and @start.at - before.end.at == @stood
    and @start.beacon == before.end.beacon
}

pub spec fn comes_right_after(run: Run, before: Run) -> Bool {
  (run.start.beacon, run.start.position) == (before.end.beacon, before.end.position)
    and run.start.at - before.end.at == run.stood
}

// It's of the same beacon in the same place, and either later in the trip or at the same time, as
// when one trip ends there and the next begins.
spec fn is_same_stop(previous: Reading, next: Reading) -> Bool {
  (next.beacon, next.place) == (previous.beacon, previous.place)
    and (next.at == previous.at or (next.trip == previous.trip and next.number > previous.number))
}

// When the train first reported the beacon that `last` reports, in the row that ends with that.
spec fn arrival(earlier: [Reading], last: Reading) -> Moment {
  previous = earlier.find_last_where(reading => reading.place is not none) else return last.at
  if not is_same_stop(earlier[previous], last) { return last.at }
  arrival(earlier[..previous], earlier[previous])
}

// There's a run from each reading with a place to the next one, if they measure a distance.
pub spec fn runs_in(readings: [Reading]) -> [Run] {
  last = readings.last() else return []
  earlier = readings[..readings.size - 1]
  if last.place is not none
      and earlier.find_last_where(reading => reading.place is not none) is some(first)
      and whole_run(readings[first..]) is some(run) {
    stood = run.start.at - arrival(readings[..first], readings[first])
    runs_in(earlier) + [Run { ..run, stood }]
  } else {
    runs_in(earlier)
  }
}

// No run starts before an earlier one has ended, so no part of the way is counted twice.
pub spec fn are_in_order(runs: [Run]) -> Bool {
  every j in 0..runs.size {
    runs[j].start.at <= runs[j].end.at and every i in 0..j { runs[i].end.at <= runs[j].start.at }
  }
}

pub spec fn are_by_time(readings: [Reading]) -> Bool {
  every j in 0..readings.size {
    every i in 0..j { readings[i].at <= readings[j].at }
  }
}

// Returns a wheel's runs, from its readings in order of time. A beacon whose place isn't known is
// passed over, as one that was missed is.
pub fn runs_of(readings: [Reading]) -> List<Run> {
  claim result == runs_in(readings)
  claim if are_by_time(readings) { are_in_order(result) }
  claim every run in result {
    any reading in readings { run.end.at == reading.at }
  }

  var runs = List<Run>(), first = 0, arrived = readings.first()?.at else return []
  for last, reading in readings {
    // It has the runs of the readings so far, and `first` is the last of those with a place.
    invariant runs == runs_in(readings[..last])
    invariant first == 0 or (first < last and readings[first].place is not none)
    invariant every i in first + 1..last { readings[i].place is none }
    invariant arrived == arrival(readings[..first], readings[first])
    invariant if are_by_time(readings) {
      are_in_order(runs) and every run in runs { run.end.at <= readings[first].at }
    }

    if reading.place is none { continue }
    if run_over(readings[first..last + 1]) is some(run) {
      runs.push(Run { ..run, stood: run.start.at - arrived })
    }

    if not repeats(readings[first], reading) { arrived = reading.at }
    first = last
  }

  runs
}

spec fn measures_a_distance(readings: [Reading]) -> Bool {
  first = readings.first() else return false
  last = readings[readings.size - 1]
  first.place is some(from)
    and last.place is some(to)
    and from.track == to.track
    and from.position != to.position
    and first.count < last.count
    and every i in 1..readings.size {
      readings[i - 1].trip == readings[i].trip
        and readings[i - 1].number < readings[i].number
        and readings[i - 1].count <= readings[i].count
    }
}

spec fn is_mark_of(mark: Mark, reading: Reading) -> Bool {
  mark.beacon == reading.beacon
    and mark.at == reading.at
    and reading.place?.position == mark.position
}

// The first reading's mode is about the way before it.
spec fn mode_over(readings: [Reading]) -> Mode? {
  if any i in 1..readings.size { readings[i].number != readings[i - 1].number + 1 } { return none }
  has_mixed = any i in 1..readings.size { readings[i].mode == :mixed }
  has_braking = any i in 1..readings.size { readings[i].mode == :braking }
  has_driving = any i in 1..readings.size { readings[i].mode == :driving }
  if has_mixed or (has_braking and has_driving) { return :mixed }
  if has_braking { :braking } else if has_driving { :driving } else { :coasting }
}

spec fn whole_run(readings: [Reading]) -> Run? {
  if not measures_a_distance(readings) { return none }
  first = readings[0]
  last = readings[readings.size - 1]
  from = try first.place
  to = try last.place
  Run {
    track: to.track,
    start: Mark { beacon: first.beacon, position: from.position, at: first.at },
    end: Mark { beacon: last.beacon, position: to.position, at: last.at },
    pulses: last.count - first.count,
    mode: mode_over(readings),
  }
}

// Returns the run from the first reading to the last, or none if they don't measure a distance.
fn run_over(readings: [Reading]) -> Run? {
  claim result == whole_run(readings)
  claim (result is not none) == measures_a_distance(readings)
  claim if result is some(run) {
    is_mark_of(run.start, readings[0])
      and is_mark_of(run.end, readings[readings.size - 1])
      and run.pulses == readings[readings.size - 1].count - readings[0].count
  }

  // A run is only called coasting if the train reported coasting for every part of it.
  claim if result is some(run) {
    (run.mode == some(:coasting)) == every i in 1..readings.size {
      readings[i].mode == :coasting and readings[i].number == readings[i - 1].number + 1
    }
  }

  first = try readings.first()
  last = try readings.last()
  from = try first.place
  to = try last.place
  if from.track != to.track or from.position == to.position { return none }
  if last.count <= first.count { return none }

  var mode: Mode? = :coasting
  for i in 1..readings.size {
    invariant mode == mode_over(readings[..i])

    previous = readings[i - 1]
    reading = readings[i]
    if not continues(previous, reading) { return none }
    mode = if reading.number == previous.number + 1 { combined(mode, reading.mode) } else { none }
  }

  Run {
    track: from.track,
    start: Mark { beacon: first.beacon, position: from.position, at: first.at },
    end: Mark { beacon: last.beacon, position: to.position, at: last.at },
    pulses: last.count - first.count,
    mode,
  }
}

// **A missed beacon.** Take a train that ran from `a` over `b` to `c`. Had it missed `b`, it would
// have reported `c` with another number and mode, and its one run would be exactly the two added
// up.
pub proof fn missed_beacon_adds_up(
  a: Reading,
  b: Reading,
  c: Reading,
  number: PassageNumber,
  mode: Mode,
) {
  require number > a.number

  claim if run_over([a, b]) is some(first)
      and run_over([b, c]) is some(second)
      and first.is_upward() == second.is_upward() {
    run_over([a, Reading { ..c, number, mode }]) is some(joined)
      and joined.length() == first.length() + second.length()
      and joined.pulses == first.pulses + second.pulses
  }
}

// **A beacon that's reported again.** However often a trip reports a beacon in a row, the run up to
// the first report is the last before the run from the last report, and that one follows it.
pub proof fn repeats_keep_runs_together(readings: [Reading], first: Int) {
  spec last = readings.size - 2

  require 1 <= first <= last
  require every i in first..last {
    (readings[i + 1].beacon, readings[i + 1].place) == (readings[i].beacon, readings[i].place)
      and readings[i + 1].trip == readings[i].trip
      and readings[i + 1].number > readings[i].number
  }

  require measures_a_distance(readings[first - 1..first + 1])
  require measures_a_distance(readings[last..])

  claim runs_in(readings) is [.., before, after]
    and is_mark_of(before.end, readings[first])
    and is_mark_of(after.start, readings[last])
    and comes_right_after(after, before)

  repeats_add_nothing(readings, first, last)
}

proof fn repeats_add_nothing(readings: [Reading], first: Int, last: Int) {
  require 0 <= first <= last < readings.size and readings[first].place is not none
  require every i in first..last { is_same_stop(readings[i], readings[i + 1]) }

  claim (readings[last].beacon, readings[last].place)
    == (readings[first].beacon, readings[first].place)
  claim runs_in(readings[..last + 1]) == runs_in(readings[..first + 1])
  claim arrival(readings[..last], readings[last]) == arrival(readings[..first], readings[first])
  decreases last

  if first < last { repeats_add_nothing(readings, first, last - 1) }
}

fn repeats(previous: Reading, next: Reading) -> Bool {
  next.beacon == previous.beacon
    and next.place == previous.place
    and (next.at == previous.at or (next.trip == previous.trip and next.number > previous.number))
}

// A count that goes down has wrapped or been reset.
fn continues(previous: Reading, next: Reading) -> Bool {
  next.trip == previous.trip and next.number > previous.number and next.count >= previous.count
}

fn combined(so_far: Mode?, next: Mode) -> Mode? {
  earlier = try so_far
  if earlier == :coasting { return next }
  if next == :coasting or next == earlier { earlier } else { :mixed }
}
