// Each test breaks a rule in `State.rules` on purpose, so that it's noticed if the rule is
// weakened.

fn is_allowed(before: State, user: Str, role: Int, change: fn(edit State)) -> Bool {
  var after = copy before, tx = saved_state.fake_tx(user, Moment.epoch(), role: role)
  change(edit after)
  saved_state.run_rules(before, after, edit tx)
  tx.broken_rule is none
}

fn put_passage(edit state: State, train: Name, beacon: Name) {
  passage = Passage { trip: "trip", beacon, mode: :coasting, pulses: Map.of_pairs([("w", 0)]) }
  state.passages.put((train, Moment.epoch(), 1), passage)
}

test "only the depot changes beacons and wheels" {
  role = each(access.train_role, access.engineer_role, access.depot_role)
  place = SurveyEntry { track: "red", position: 0 }
  wheel = Wheel { pulses_per_turn: 200, setting: 840, changes: [] }
  may_place =
    is_allowed(State {}, "x", role, state => state.places.put(("A", Moment.epoch()), place))
  may_register = is_allowed(State {}, "x", role, state => state.wheels.put(("t1", "w"), wheel))
  expect may_place == (role == access.depot_role) and may_register == may_place
}

test "a train reports only for itself" {
  expect is_allowed(State {}, "t1", access.train_role, state => put_passage(edit state, "t1", "A"))
  expect not is_allowed(
    State {},
    "t2",
    access.train_role,
    state => put_passage(edit state, "t1", "A"),
  )
  expect not is_allowed(
    State {},
    "t1",
    access.depot_role,
    state => put_passage(edit state, "t1", "A"),
  )
}

test "a passage is never changed or removed" {
  var before = State {}
  put_passage(edit before, "t1", "A")
  expect not is_allowed(
    before,
    "t1",
    access.train_role,
    state => put_passage(edit state, "t1", "B"),
  )
  expect not is_allowed(before, "t1", access.train_role, state => {
    state.passages.remove(("t1", Moment.epoch(), 1))
  })
}

type Tick = Int where -2 <= it <= 2
type Train = t | t1 | t10

// The names begin alike, and the times are a microsecond apart on both sides of 1970.
test "a walk has just that train's passages from `since` until before `until`" (
  posted: List<(Train, Tick, PassageNumber)>,
  since: Tick,
  until: Tick,
) {
  keys =
    posted.map(((train, tick, number)) => (Name(train.name), Moment.epoch() + 1us * tick, number))
  passage = Passage { trip: "trip", beacon: "A", mode: :coasting, pulses: Map.of_pairs([("w", 0)]) }
  var state = State {}
  for key in keys { state.passages.put(key, passage) }

  (first, end) = (Moment.epoch() + 1us * since, Moment.epoch() + 1us * until)
  for train in Train.all {
    expect state.passages_between(Name(train.name), first, end).keys()
      == Set.of(keys.filter(((name, at, _)) => name == train.name and first <= at < end))
        .keys()
        .sorted()
  }
}
