// What makes a train faulty, in the terms that faulty_trains.stet's claims use.
part of faulty_trains

// A share of some scores' runs. Its numbers have no limit.
spec data Total { runs: Int, off_runs: Int }

spec fn own_total(scores: [Score], train: Name) -> Total {
  Total {
    runs: scores.sum(one => if one.train == train { one.runs } else { 0 }),
    off_runs: scores.sum(one => if one.train == train { one.off_runs } else { 0 }),
  }
}

spec fn on_stretch(scores: [Score], stretch: Stretch) -> [Score] {
  scores.filter(one => one.stretch == stretch)
}

spec fn others_total(scores: [Score], train: Name) -> Total {
  Total {
    runs: scores.sum(one => if one.train != train { one.runs } else { 0 }),
    off_runs: scores.sum(one => if one.train != train { one.off_runs } else { 0 }),
  }
}

spec fn has_two_others(scores: [Score], train: Name) -> Bool {
  any a in scores {
    any b in scores { a.train != train and b.train != train and a.train != b.train }
  }
}

// `there` has the scores on one stretch. Two other trains ran there, and their share is lower than
// this train's, and at most a third of its share over the whole day.
spec fn is_singled_out(there: [Score], train: Name, day_runs: Int, day_off_runs: Int) -> Bool {
  (own, others) = (own_total(there, train), others_total(there, train))
  has_two_others(there, train)
    and others.off_runs * own.runs < own.off_runs * others.runs
    and 3 * others.off_runs * day_runs <= day_off_runs * others.runs
}

spec fn stands_out(one: Score, scores: [Score]) -> Bool {
  opaque
  day = own_total(scores, one.train)
  one.off_runs > 0
    and is_singled_out(on_stretch(scores, one.stretch), one.train, day.runs, day.off_runs)
}

spec fn standing_out_of(scores: [Score], train: Name) -> [Score] {
  scores.filter(one => one.train == train and stands_out(one, scores))
}

spec fn scores_for(by_train: Map<Name, List<Score>>, train: Name) -> [Score] {
  if by_train.get(train) is some(own) { own } else { [] }
}

spec fn goes_over(stretch: Stretch, track: Name, millimeter: Int) -> Bool {
  (from, to) = (stretch.low_position.units, stretch.high_position.units)
  stretch.track == track and (from <= millimeter < to or to <= millimeter < from)
}

spec fn off_runs_over(scores: [Score], track: Name, millimeter: Int) -> Int {
  scores.sum(one => if goes_over(one.stretch, track, millimeter) { one.off_runs } else { 0 })
}

// They're at least five off runs and a tenth of the day's runs, and fewer than half of them share
// any piece of track.
spec fn are_enough(standing_out: [Score], day_runs: Int) -> Bool {
  count = standing_out.sum(one => one.off_runs)
  count >= 5 and count * 10 >= day_runs and every track: Name {
    every millimeter: Int { off_runs_over(standing_out, track, millimeter) * 2 < count }
  }
}

spec fn has_fault(scores: [Score], train: Name) -> Bool {
  opaque
  are_enough(standing_out_of(scores, train), own_total(scores, train).runs)
}

// It has its train's numbers for the day, and just the wheels with a run that stands out.
spec fn Fault.sums_up(self, scores: [Score]) -> Bool {
  opaque
  day = own_total(scores, @train)
  @runs == day.runs and @off_runs == day.off_runs and @wheels.is_sorted() and every wheel: Name {
    @wheels.count_of(wheel)
      == Int(any one in standing_out_of(scores, @train) { one.wheel == wheel })
  }
}

// Each train that has the fault is there once, and no other is.
spec fn are_verdicts(faults: [Fault], group: Group, scores: [Score]) -> Bool {
  (every one in faults { one.group == group and one.sums_up(scores) }) and every train: Name {
    count_listed(faults, train, group) == Int(has_fault(scores, train))
  }
}

// The train has that kind of fault on that day, and either it's `miscounts` or it hasn't that too.
spec fn is_to_be_listed(
  train: Name,
  group: Group,
  wheels: [WheelTallies],
  flaws: SurveyFlaws,
) -> Bool {
  coasting = Group { ..group, kind: :miscounts }
  has_fault(scores_in(group, wheels, flaws), train)
    and (group == coasting or not has_fault(scores_in(coasting, wheels, flaws), train))
}

spec fn count_listed(faults: [Fault], train: Name, group: Group) -> Int {
  faults.count(one => one.train == train and one.group == group)
}

spec fn lists_just(
  faults: [Fault],
  wanted: Group,
  wheels: [WheelTallies],
  flaws: SurveyFlaws,
) -> Bool {
  every train: Name {
    every group: Group {
      count_listed(faults, train, group)
        == Int(group == wanted and is_to_be_listed(train, group, wheels, flaws))
    }
  }
}

// Each fault that's to be listed for those days is there once, and no other is.
pub spec fn are_faults_of(
  faults: [Fault],
  wheels: [WheelTallies],
  flaws: SurveyFlaws,
  days: Period,
) -> Bool {
  opaque
  (every one in faults { one.sums_up(scores_in(one.group, wheels, flaws)) }) and every train: Name {
    every group: Group {
      count_listed(faults, train, group)
        == Int(days.has_day(group.midnight) and is_to_be_listed(train, group, wheels, flaws))
    }
  }
}

// **Slippery track isn't a faulty train.** A train has no fault if, on every stretch, the other
// trains' runs are off at least as often as its own.
pub proof fn no_fault_if_others_do_as_badly(scores: [Score], train: Name) {
  require every stretch: Stretch {
    there = on_stretch(scores, stretch)
    (own, others) = (own_total(there, train), others_total(there, train))
    others.off_runs * own.runs >= own.off_runs * others.runs
  }

  claim not has_fault(scores, train)
}

// **Trouble in two places isn't a faulty train.** A train has no fault if each of its off runs goes
// over one of two pieces of track, whatever beacons it missed and whatever the others did.
pub proof fn no_fault_from_two_places(
  scores: [Score],
  train: Name,
  first: (Name, Int),
  second: (Name, Int),
) {
  require every one in scores {
    if one.train == train and one.off_runs > 0 {
      goes_over(one.stretch, first.0, first.1) or goes_over(one.stretch, second.0, second.1)
    }
  }

  claim not has_fault(scores, train)

  own = standing_out_of(scores, train)
  prove every one in own {
    goes_over(one.stretch, first.0, first.1) or goes_over(one.stretch, second.0, second.1)
  }

  prove own.sum(one => one.off_runs)
    <= off_runs_over(own, first.0, first.1) + off_runs_over(own, second.0, second.1)
}
