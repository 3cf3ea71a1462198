// Tells a faulty train from slippery track. A train's fault goes with it along the line, to
// stretches where the other trains are fine.
part faulty_trains_rules

import ./names
import ./period { Period }
import ./scores { Score, scores_in }
import ./spread { Coverage }
import ./stretches { Stretch }
import ./survey_flaws { SurveyFlaws }
import ./tallies { Group, WheelTallies }
import ./units { Name }

const min_other_trains = 2
const min_standing_out = 5

// `wheels` has those with a run that stands out, sorted.
pub data Fault { group: Group, train: Name, runs: Int, off_runs: Int, wheels: List<Name> }

// Whether a fault is listed that keeps that train's runs in the group from being held against the
// track.
pub spec fn is_covered(faults: [Fault], train: Name, group: Group) -> Bool {
  any one in faults {
    one.train == train
      and one.group.midnight == group.midnight
      and (one.group.kind == group.kind or one.group.kind == :miscounts)
  }
}

pub fn covered_groups(faults: [Fault], train: Name) -> Set<Group> {
  claim every group: Group { result.has(group) == is_covered(faults, train, group) }

  var groups = Set<Group>()
  for one in faults {
    if one.train != train { continue }
    groups.add(one.group)
    if one.group.kind == :miscounts {
      groups.add(Group { ..one.group, kind: :slides })
      groups.add(Group { ..one.group, kind: :spins })
    }
  }

  groups
}

// Returns the faults of those days: the newest day's first, then by train, and then by kind.
pub fn find(wheels: [WheelTallies], flaws: SurveyFlaws, days: Period) -> List<Fault> {
  claim if days.is_datable() { are_faults_of(result, wheels, flaws, days) }

  midnights = days.midnights()
  var found = List<Fault>()
  for i, midnight in midnights {
    invariant every one in found { one.sums_up(scores_in(one.group, wheels, flaws)) }

    invariant every train: Name {
      every group: Group {
        is_due = is_to_be_listed(train, group, wheels, flaws)
        count_listed(found, train, group)
          == if is_due { midnights[..i].count_of(group.midnight) } else { 0 }
      }
    }

    found += find_on(midnight, wheels, flaws)
  }

  found.sorted_by(one => (-one.group.midnight.seconds(), one.train[..], Int(one.group.kind)))
}

fn find_on(midnight: Moment, wheels: [WheelTallies], flaws: SurveyFlaws) -> List<Fault> {
  claim every one in result { one.sums_up(scores_in(one.group, wheels, flaws)) }
  claim every train: Name {
    every group: Group {
      count_listed(result, train, group)
        == Int(group.midnight == midnight and is_to_be_listed(train, group, wheels, flaws))
    }
  }

  miscounts = find_in(Group { midnight, kind: :miscounts }, wheels, flaws)

  // A wheel whose size or sensor is in doubt says nothing about its grip.
  slides = without_trains_of(find_in(Group { midnight, kind: :slides }, wheels, flaws), miscounts)
  spins = without_trains_of(find_in(Group { midnight, kind: :spins }, wheels, flaws), miscounts)

  spec coasting = Group { midnight, kind: :miscounts }
  prove every train: Name {
    miscounts.any(one => one.train == train) == (count_listed(miscounts, train, coasting) > 0)
  }

  prove lists_just(miscounts, coasting, wheels, flaws)
  prove lists_just(slides, Group { midnight, kind: :slides }, wheels, flaws)
  prove lists_just(spins, Group { midnight, kind: :spins }, wheels, flaws)

  miscounts + slides + spins
}

fn without_trains_of(faults: [Fault], others: [Fault]) -> List<Fault> {
  claim every one in result { faults.has(one) }
  claim every train: Name {
    every group: Group {
      count_listed(result, train, group)
        == if others.any(one => one.train == train) {
          0
        } else {
          count_listed(faults, train, group)
        }
    }
  }

  faults.filter(one => not others.any(other => other.train == one.train))
}

fn find_in(group: Group, wheels: [WheelTallies], flaws: SurveyFlaws) -> List<Fault> {
  claim are_verdicts(result, group, scores_in(group, wheels, flaws))

  judge(group, scores.scores_of(group, wheels, flaws))
}

// Off runs divided by runs. Shares are compared by multiplying out, so nothing is rounded.
data Share { runs: Int = 0, off_runs: Int = 0 }

fn Share.add(edit self, score: Score) {
  @runs += score.runs
  @off_runs += score.off_runs
}

// The share of some runs, and each train's part of it.
type Shares {
  fleet: Share = Share {},
  by_train: Map<Name, Share> = Map(),
  scores: ProofOnly<List<Score>> = proof_only([]),
}
  claim @fleet.runs == @scores.sum(one => one.runs)
  claim @fleet.off_runs == @scores.sum(one => one.off_runs)
  claim every train: Name {
    @by_train.has(train) == any one in @scores { one.train == train }
  }
  claim every train: Name {
    (@by_train.get(train)?.runs else 0) == own_total(@scores, train).runs
      and (@by_train.get(train)?.off_runs else 0) == own_total(@scores, train).off_runs
  }

fn Shares.add(edit self, score: Score) {
  claim @scores == old @scores + [score]

  @fleet.add(score)
  @by_train.get_or_insert(score.train, Share {}).add(score)
  @scores = proof_only(@scores + [score])
}

// Whether the train's off runs stand out on the stretch that has these shares.
fn Shares.single_out(self, train: Name, whole_day: Share) -> Bool {
  claim result == is_singled_out(@scores, train, whole_day.runs, whole_day.off_runs)

  own = @by_train[train]
  others = Share { runs: @fleet.runs - own.runs, off_runs: @fleet.off_runs - own.off_runs }
  prove others.runs == others_total(@scores, train).runs
  prove others.off_runs == others_total(@scores, train).off_runs
  prove (@by_train.size > 2) == has_two_others(@scores, train) by { @count_trains(train) }
  @by_train.size > min_other_trains
    and others.off_runs * own.runs < own.off_runs * others.runs
    and others.off_runs * whole_day.runs * 3 <= whole_day.off_runs * others.runs
}

proof fn Shares.count_trains(self, train: Name) {
  require @by_train.has(train)

  claim (@by_train.size > 2) == has_two_others(@scores, train)
}

// Returns the trains that have one kind of fault on one day, from all the scores for that.
fn judge(group: Group, scores: [Score]) -> List<Fault> {
  claim are_verdicts(result, group, scores)

  var whole_day = Shares {}
  for score in scores { whole_day.add(score) }

  var faults = List<Fault>()
  by_train = standing_out_by_train(scores, whole_day)
  for train, own in by_train {
    invariant every one in faults { one.group == group and one.sums_up(scores) }
    invariant every name: Name {
      count_listed(faults, name, group) == Int(not _rest.has(name) and has_fault(scores, name))
    }

    prove own == standing_out_of(scores, train)
    day = whole_day.by_train[train]
    if not are_convincing(own, day.runs) { continue }
    faults.push(Fault {
      group,
      train,
      runs: day.runs,
      off_runs: day.off_runs,
      wheels: names.distinct(own.map(score => score.wheel)),
    })
  }

  faults
}

// Returns the scores whose off runs stand out.
fn standing_out_by_train(scores: [Score], whole_day: Shares) -> Map<Name, List<Score>> {
  proved require whole_day.scores == scores
  claim every train: Name { scores_for(result, train) == standing_out_of(scores, train) }

  by_stretch = shares_by_stretch(scores)
  var found = Map<Name, List<Score>>()
  for i, score in scores {
    invariant every train: Name {
      scores_for(found, train)
        == scores[..i].filter(one => one.train == train and stands_out(one, scores))
    }

    does_stand_out = score.off_runs > 0
      and by_stretch[score.stretch].single_out(score.train, whole_day.by_train[score.train])
    prove does_stand_out == stands_out(score, scores)
    if does_stand_out { found.get_or_insert(score.train, []).push(score) }
  }

  found
}

fn shares_by_stretch(scores: [Score]) -> Map<Stretch, Shares> {
  claim every stretch, shares in result { shares.scores == on_stretch(scores, stretch) }

  var by_stretch = Map<Stretch, Shares>()
  for i, score in scores {
    invariant every stretch: Stretch {
      on_stretch(scores[..i], stretch)
        == if by_stretch.get(stretch) is some(shares) { shares.scores } else { [] }
    }

    by_stretch.get_or_insert(score.stretch, Shares {}).add(score)
  }

  by_stretch
}

// Whether a train's runs that stand out are enough of its day's runs, and spread along the line.
fn are_convincing(standing_out: [Score], day_runs: Int) -> Bool {
  claim result == are_enough(standing_out, day_runs)

  count = standing_out.sum(score => score.off_runs)
  if count < min_standing_out or count * 10 < day_runs { return false }

  var coverage = Coverage.new()
  for i, score in standing_out {
    invariant every track: Name {
      every millimeter: Int {
        coverage.count(track, millimeter) == off_runs_over(standing_out[..i], track, millimeter)
      }
    }

    stretch = score.stretch
    coverage.add(stretch.track, stretch.low_position, stretch.high_position, score.off_runs)
  }

  coverage.most() * 2 < count
}
