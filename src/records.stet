// What a report reads: the stored rows, and the survey that's made from them. It also says which
// readings a wheel has, and logbook.stet reads those.
import ./placements
import ./runs { Reading }
import ./state { PassageKey, State, Wheel }
import ./survey { Survey }
import ./ticks { is_before }
import ./units { Diameter, Name, PulsesPerTurn }

pub data Records { state: read State, beacons: Survey }

pub spec fn Records.are_of(self, state: State) -> Bool {
  identical(@state, state) and placements.is_survey_of(@beacons, state)
}

pub fn Records.of(state: State) -> Records {
  claim result.are_of(state)

  Records { state, beacons: placements.survey(state) }
}

// A stored wheel, along with its train and its name.
pub data RegisteredWheel {
  train: Name,
  name: Name,
  pulses_per_turn: PulsesPerTurn,
  setting: Diameter,
  changes: List<Moment>,
}

spec fn RegisteredWheel.is_stored_as(self, key: (Name, Name), stored: Wheel) -> Bool {
  (@train, @name) == key
    and (@pulses_per_turn, @setting) == (stored.pulses_per_turn, stored.setting)
    and @changes == stored.changes
}

fn RegisteredWheel.of(key: (Name, Name), stored: Wheel) -> RegisteredWheel {
  claim result.is_stored_as(key, stored)

  (train, name) = key
  RegisteredWheel {
    train,
    name,
    pulses_per_turn: stored.pulses_per_turn,
    setting: stored.setting,
    changes: stored.changes,
  }
}

pub fn RegisteredWheel.find(state: State, train: Name, name: Name) -> RegisteredWheel? {
  RegisteredWheel.of((train, name), try state.wheels.get((train, name)))
}

// Each registered wheel is there once, by train and then by name.
pub spec fn Records.has_just(self, wheels: [RegisteredWheel]) -> Bool {
  registered = @state.wheels.entries()
  wheels.size == registered.size
    and every i, (key, stored) in registered { wheels[i].is_stored_as(key, stored) }
}

pub fn Records.wheels(self) -> List<RegisteredWheel> {
  claim @has_just(result)

  @state.wheels.all().to_list().map(((key, stored)) => RegisteredWheel.of(key, stored))
}

pub fn Records.latest_passage(self, train: Name) -> Moment? {
  claim if result is some(at) {
    any key: PassageKey {
      key.0 == train and key.1 == at and @state.passages.row(key) is not none
    }
  }

  claim every key: PassageKey {
    if key.0 == train and @state.passages.row(key) is not none {
      result is some(at) and key.1 <= at
    }
  }

  var newest_first = @state.passages.all().under(train).reversed()
  (_, at, _) = (try newest_first.next()).key()
  at
}

pub spec fn Records.reading_at(self, key: PassageKey, wheel_name: Name) -> Reading? {
  (_, at, number) = key
  passage = try @state.passages.row(key)
  Reading {
    trip: passage.trip,
    number,
    at,
    beacon: passage.beacon,
    place: @beacons.placement(passage.beacon, at)?.place,
    mode: passage.mode,
    count: try passage.pulses.get(wheel_name),
  }
}

pub spec fn Records.is_in_walk(
  self,
  key: PassageKey,
  train: Name,
  since: Moment,
  until: Moment,
) -> Bool {
  @state.passages_between(train, since, until) returns _
    and @state.passages_between(train, since, until).rows_left().has(key)
}

// Each of the train's passages in that time that counted the wheel is there once, and nothing else
// is. Their order depends only on their times and numbers, and not on when they arrived.
pub spec fn are_readings(
  readings: [Reading],
  records: Records,
  wheel: RegisteredWheel,
  since: Moment,
  until: Moment,
) -> Bool {
  ticks.are_by_time_and_number(readings)
    and (every one in readings {
      key = (wheel.train, one.at, one.number)
      records.is_in_walk(key, wheel.train, since, until)
        and records.reading_at(key, wheel.name) == one
    })
    and (every one in readings { since <= one.at < until })
    and every key: PassageKey {
      if records.is_in_walk(key, wheel.train, since, until)
          and records.reading_at(key, wheel.name) is some(one) {
        readings.has(one)
      }
    }
}

// **Order of arrival.** The same rows give the same readings, however they came to be stored. The
// runs, estimates and findings are worked out from those.
pub proof fn same_rows_give_same_readings(
  a: Records,
  b: Records,
  xs: [Reading],
  ys: [Reading],
  wheel: RegisteredWheel,
  since: Moment,
  until: Moment,
) {
  require every key: PassageKey { a.state.passages.row(key) == b.state.passages.row(key) }
  require identical(a.beacons, b.beacons)
  require are_readings(xs, a, wheel, since, until) and are_readings(ys, b, wheel, since, until)

  spec train = wheel.train
  spec has_memory = a.state.passages_between(train, since, until) returns _
    and b.state.passages_between(train, since, until) returns _

  claim if has_memory { xs == ys }

  if has_memory {
    prove every key: PassageKey {
      a.reading_at(key, wheel.name) == b.reading_at(key, wheel.name)
    }

    prove every key: PassageKey {
      a.is_in_walk(key, train, since, until) == b.is_in_walk(key, train, since, until)
    }

    prove every x in xs { ys.has(x) }
    prove every y in ys { xs.has(y) }
    same_members_sorted(xs, ys, (x, y) => is_before(x, y))
  }
}
