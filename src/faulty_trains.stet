// Tells a faulty train from slippery track. A train's fault goes with it along the line, to
// stretches where the other trains are fine.
import ./period { Period }
import ./scores { Excuses, Score }
import ./spread { Coverage }
import ./stretches { Stretch }
import ./tallies { Group, WheelTallies }
import ./units { Name }

const min_other_trains = 2
const min_standing_out = 5

// `wheels` has those with a run that stands out, sorted.
pub data Fault { group: Group, train: Name, runs: Int, off_runs: Int, wheels: List<Name> }

// Whether a fault is listed that keeps that train's runs in the group from being held against the
// track.
pub spec fn is_covered(faults: [Fault], train: Name, group: Group) -> Bool {
  any one in faults {
    one.train == train
      and one.group.midnight == group.midnight
      and (one.group.kind == group.kind or one.group.kind == :miscounts)
  }
}

pub fn covered_groups(faults: [Fault], train: Name) -> Set<Group> {
  claim every group: Group { result.has(group) == is_covered(faults, train, group) }

  var groups = Set<Group>()
  for one in faults {
    if one.train != train { continue }
    groups.add(one.group)
    if one.group.kind == :miscounts {
      groups.add(Group { ..one.group, kind: :slides })
      groups.add(Group { ..one.group, kind: :spins })
    }
  }

  groups
}

// Returns the faults of those days: the newest day's first, then by train, and then by kind.
pub fn find(wheels: [WheelTallies], excuses: Excuses, days: Period) -> List<Fault> {
  days.midnights()
    .flat_map(midnight => find_on(midnight, wheels, excuses))
    .sorted_by(one => (-one.group.midnight.seconds(), one.train[..], Int(one.group.kind)))
}

fn find_on(midnight: Moment, wheels: [WheelTallies], excuses: Excuses) -> List<Fault> {
  miscounts = find_in(Group { midnight, kind: :miscounts }, wheels, excuses)
  slides = find_in(Group { midnight, kind: :slides }, wheels, excuses)
  spins = find_in(Group { midnight, kind: :spins }, wheels, excuses)

  // A wheel whose size or sensor is in doubt says nothing about its grip.
  miscounts + (slides + spins).filter(one => not miscounts.any(other => other.train == one.train))
}

fn find_in(group: Group, wheels: [WheelTallies], excuses: Excuses) -> List<Fault> {
  judge(group, scores.scores_of(group, wheels, excuses))
}

// Off runs divided by runs. Shares are compared by multiplying out, so nothing is rounded.
data Share { runs: Int = 0, off_runs: Int = 0 }

fn Share.add(edit self, score: Score) {
  @runs += score.runs
  @off_runs += score.off_runs
}

// The share of some runs, and each train's part of it.
data Shares { fleet: Share = Share {}, by_train: Map<Name, Share> = Map() }

fn Shares.add(edit self, score: Score) {
  @fleet.add(score)
  @by_train.get_or_insert(score.train, Share {}).add(score)
}

// Whether the train's off runs stand out on the stretch that has these shares.
fn Shares.single_out(self, train: Name, whole_day: Share) -> Bool {
  own = @by_train[train]
  others = Share { runs: @fleet.runs - own.runs, off_runs: @fleet.off_runs - own.off_runs }
  @by_train.size > min_other_trains
    and others.off_runs * own.runs < own.off_runs * others.runs
    and others.off_runs * whole_day.runs * 3 <= whole_day.off_runs * others.runs
}

// Returns the trains that have one kind of fault on one day, from all the scores for that.
fn judge(group: Group, scores: [Score]) -> List<Fault> {
  var whole_day = Shares {}, by_stretch = Map<Stretch, Shares>()
  for score in scores {
    whole_day.add(score)
    by_stretch.get_or_insert(score.stretch, Shares {}).add(score)
  }

  standing_out = scores.filter(score => {
    score.off_runs > 0
      and by_stretch[score.stretch].single_out(score.train, whole_day.by_train[score.train])
  })

  standing_out.group_by(score => score.train).filter_map((train, own) => {
    day = whole_day.by_train[train]
    if not are_convincing(own, day.runs) { return none }
    Fault { group, train, runs: day.runs, off_runs: day.off_runs, wheels: wheels_of(own) }
  })
}

// Whether a train's runs that stand out are enough of its day's runs, and spread along the line.
fn are_convincing(standing_out: [Score], day_runs: Int) -> Bool {
  count = standing_out.sum(score => score.off_runs)
  if count < min_standing_out or count * 10 < day_runs { return false }

  var coverage = Coverage.new()
  for score in standing_out {
    stretch = score.stretch
    for _ in 0..score.off_runs {
      coverage.add(stretch.track, stretch.low_position, stretch.high_position)
    }
  }

  coverage.most() * 2 < count
}

fn wheels_of(scores: [Score]) -> List<Name> {
  var wheels = List<Name>()
  for score in scores { _ = wheels.push_unique(score.wheel) }

  wheels.sorted()
}
