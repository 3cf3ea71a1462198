import ./runs { Passage }
import ./state { State, Wheel }
import ./survey { Place, Placement, Survey }

type Tick = Int where 0 <= it <= 5
type Train = t1 | t2
type WheelName = u | v | w

// A passage always counts one wheel, and may count another.
data Posted { train: Train, tick: Tick, coasts: Bool, is_placed: Bool, wheels: [WheelName; 2] }
data Question { train: Train, wheel: WheelName, since: Tick, until: Tick }

fn at(tick: Int) -> Moment { Moment.epoch() + 1m * tick }

fn Posted.counts(self, wheel: WheelName) -> Bool { @wheels.has(wheel) }

fn stored(posted: [Posted]) -> State {
  var state = State {}
  for number, one in posted {
    passage = Passage {
      trip: "trip",
      beacon: if one.is_placed { "A" } else { "B" },
      mode: if one.coasts { :coasting } else { :driving },
      pulses: Map.of(one.wheels, wheel => (Name(wheel.name), Pulses(number * 10 + Int(wheel)))),
    }

    state.passages.put((Name(one.train.name), at(one.tick), number), passage)
  }

  state
}

fn register(edit state: State, train: Name, wheel: Name) {
  state.wheels.put((train, wheel), Wheel { pulses_per_turn: 200, setting: 840, changes: [] })
}

fn survey_of_a() -> Survey {
  var beacons = Survey.new()
  beacons.add("A", Placement { since: at(0), place: Place { track: "red", position: 0 } })
  beacons
}

test "whatever was asked before, a wheel gets just its own counts and its own first coasting" (
  posted: [Posted; 12],
  questions: [Question; 6],
  has_later_wheel: Bool,
) {
  reads_ahead = each(true, false)
  var state = stored(posted)
  for train in Train.all {
    for wheel in WheelName.all { register(edit state, Name(train.name), Name(wheel.name)) }

    // Nothing is asked about it, so it keeps the pages from being dropped.
    if has_later_wheel { register(edit state, Name(train.name), "x") }
  }

  records = Records { state, beacons: survey_of_a() }
  var log = if reads_ahead {
    Logbook.for_all_wheels(records)
  } else {
    Logbook.for_one_wheel(records)
  }

  for question in questions {
    for wheel in [question.wheel, :u, :v, :w] {
      asked = RegisteredWheel.find(state, Name(question.train.name), Name(wheel.name))
        else panic("it's registered")
      (since, until) = (at(question.since), at(question.until))
      numbers = List
        .filled_by(posted.size, i => i)
        .filter(i => posted[i].train == question.train and posted[i].counts(wheel))
        .filter(i => question.since <= posted[i].tick < question.until)
        .sorted_by(i => posted[i].tick)

      expect log.readings(asked, since, until).map(one => Int(one.count))
        == numbers.map(i => i * 10 + Int(wheel))

      first = numbers.first_where(i => posted[i].coasts and posted[i].is_placed)
      expect log.first_coasting(asked, since, until) == first.map(i => at(posted[i].tick))
    }
  }
}

test "a train may have more registered wheels than a page holds" {
  names = List.filled_by(130, i => Name("w{i.zero_pad(3)}"))
  var state = State {}
  for i, name in names {
    register(edit state, "t1", name)
    pulses = Map.of_pairs([(name, Pulses(i))])
    state.passages.put(("t1", at(0), i), Passage {
      trip: "trip",
      beacon: "A",
      mode: :coasting,
      pulses,
    })
  }

  records = Records { state, beacons: survey_of_a() }
  var log = Logbook.for_all_wheels(records)
  for i, wheel in records.wheels() {
    expect wheel.name == names[i]
    expect log.readings(wheel, at(0), at(1)).map(one => Int(one.count)) == [i]

    // The third page has the last two wheels, and no earlier one is kept.
    if i == 128 { expect log.pages.map(page => page.wheel_names.size) == [2] }
  }

  expect log.pages.is_empty()
}
