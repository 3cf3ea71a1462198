import ./units { Position }

const slides = Group { midnight: Moment.epoch(), kind: :slides }

// Beacon n is at n times 100 m.
fn position(beacon: Int) -> Position {
  Position.of(units.Meters.units(beacon * 100_000)) else panic("the line is short")
}

fn stretch(low: Int, high: Int) -> Stretch {
  Stretch {
    track: "red",
    low_position: position(low),
    high_position: position(high),
    low: "B{low}",
    high: "B{high}",
  }
}

// The wheel makes `runs` runs over each stretch from beacon 0 on, with that many off on each.
fn along_line(train: Name, runs: Int, off_runs: [Int], wheel: Name = "w") -> List<Score> {
  List.filled_by(off_runs.size, i => {
    Score { train, wheel, stretch: stretch(i, i + 1), runs, off_runs: off_runs[i] }
  })
}

fn two_others(runs: Int, off_runs: [Int]) -> List<Score> {
  along_line("t2", runs, off_runs) + along_line("t3", runs, off_runs)
}

fn judged(scores: [Score]) -> List<Text> {
  judge(slides, scores).map(one => "{one.train} {one.off_runs}/{one.runs} {one.wheels.join(",")}")
}

test "a fault takes five runs that stand out, which are a tenth of the train's runs" {
  sound = two_others(1, [0; 5])
  expect judged(along_line("t1", 10, [1; 5]) + sound) == ["t1 5/50 w"]
  expect judged(along_line("t1", 1, [1, 1, 1, 1, 0]) + sound).is_empty()
  expect judged(along_line("t1", 10, [1; 5]) + along_line("t1", 1, [0], "v") + sound).is_empty()
}

test "it takes two other trains on a stretch, however many wheels they have" {
  faulty = along_line("t1", 2, [2, 2, 2]) + along_line("t1", 2, [0, 0, 0], "v")
  one_other = along_line("t2", 2, [0, 0, 0]) + along_line("t2", 2, [0, 0, 0], "v")
  expect judged(faulty + one_other).is_empty()
  expect judged(faulty + one_other + along_line("t3", 1, [0, 0])).is_empty()
  expect judged(faulty + one_other + along_line("t3", 1, [0, 0, 0])) == ["t1 6/12 w"]
}

test "the others' share can be a third of the train's for the day, but no more" {
  faulty = along_line("t1", 4, [2, 2, 2])
  expect judged(faulty + two_others(600, [100, 100, 100])) == ["t1 6/12 w"]
  expect judged(faulty + two_others(600, [100, 100, 101])).is_empty()
}

test "a run doesn't stand out where the others go wrong as often, but it's still an off run" {
  faulty = along_line("t1", 10, [10, 10, 10, 0], "w") + along_line("t1", 10, [0, 0, 0, 2], "v")
  expect judged(faulty + two_others(10, [0, 0, 0, 1])) == ["t1 32/80 w"]
  expect judged(faulty + two_others(11, [0, 0, 0, 1])) == ["t1 32/80 v,w"]
}

test "a run over a missed beacon counts for all the track that it covers" {
  joined = ["t1", "t2", "t3"].map(train => {
    Score { train, wheel: "w", stretch: stretch(1, 3), runs: 1, off_runs: Int(train == "t1") }
  })

  sound = two_others(2, [0; 4])
  expect judged(along_line("t1", 2, [2, 1, 1, 1]) + joined + sound) == ["t1 6/9 w"]
  expect judged(along_line("t1", 2, [2, 0, 2, 1]) + joined + sound).is_empty()
}

test "no scores show no fault" { expect judged([]).is_empty() }
