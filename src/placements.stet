// Makes the survey from what the depot has posted. An entry that only restates where a beacon
// already was is left out, so it can't change any report.
import ./state { State }
import ./survey { Place, Placement, Survey }
import ./units { Name }

// The beacon's last entry before `since` is the one at `earlier`.
spec fn comes_just_before(state: State, beacon: Name, earlier: Moment, since: Moment) -> Bool {
  earlier < since and state.places.row((beacon, earlier)) is not none and every other: Moment {
    if earlier < other < since { state.places.row((beacon, other)) is none }
  }
}

spec fn was_at(state: State, beacon: Name, one: Placement) -> Bool {
  any earlier: Moment {
    comes_just_before(state, beacon, earlier, one.since)
      and state.places.row((beacon, earlier))?.place() == one.place
  }
}

// It's stored, and it either gives the beacon a new place or puts it back.
spec fn is_news(state: State, beacon: Name, one: Placement) -> Bool {
  state.places.row((beacon, one.since)) is some(entry)
    and (entry.track, entry.position) == (one.place.track, one.place.position)
    and (entry.put_back or not was_at(state, beacon, one))
}

pub spec fn is_survey_of(beacons: Survey, state: State) -> Bool {
  every beacon: Name {
    every one: Placement { beacons.lists(beacon, one) == is_news(state, beacon, one) }
  }
}

pub fn survey(state: State) -> Survey {
  claim is_survey_of(result, state)

  var loaded = Survey.new(), previous: (Name, Placement)? = none
  for row in state.places.all() {
    invariant every name: Name {
      every one: Placement {
        loaded.lists(name, one)
          == (is_news(state, name, one) and not _rest.rows_left().has((name, one.since)))
      }
    }

    invariant if previous is some((name, last)) {
      state.places.row((name, last.since))?.place() == last.place
    }

    invariant every key: (Name, Moment) {
      _rest.rows_left().has(key)
        == (state.places.row(key) is not none
          and if previous is some((name, last)) { (name, last.since) < key } else { true })
    }

    (beacon, since) = row.key()
    entry = row.value()
    placement = Placement { since, place: entry.place() }
    was_there = previous is some((name, last)) and name == beacon and last.place == placement.place
    prove was_there == was_at(state, beacon, placement)
    if entry.put_back or not was_there { loaded.add(beacon, placement) }
    previous = (beacon, placement)
  }

  loaded
}

// **A beacon's place** is that of its latest entry at the time, even one that was left out.
pub proof fn latest_entry_gives_place(
  beacons: Survey,
  state: State,
  beacon: Name,
  since: Moment,
  at: Moment,
) {
  require is_survey_of(beacons, state)
  require since <= at and state.places.row((beacon, since)) is not none
  require every one: Placement {
    if since < one.since <= at { not is_news(state, beacon, one) }
  }

  claim beacons.placement(beacon, at)?.place == state.places.row((beacon, since))?.place()
  decreases (since - Moment.epoch()).micros() + (1 << 62)

  if state.places.row((beacon, since)) is some(entry) {
    one = Placement { since, place: entry.place() }
    prove every earlier: Moment {
      if not is_news(state, beacon, one) and comes_just_before(state, beacon, earlier, since) {
        beacons.placement(beacon, at)?.place == state.places.row((beacon, earlier))?.place()
      }
    } by {
      latest_entry_gives_place(beacons, state, beacon, earlier, at)
    }
  }
}

// **Posting again.** Without `put_back`, an entry with a new `since`, where the beacon already was
// then, leaves the survey with just the placements that it had.
pub proof fn restating_changes_nothing(
  before: State,
  after: State,
  beacon: Name,
  added: Placement,
) {
  require before.places.row((beacon, added.since)) is none and was_at(before, beacon, added)
  require after.places.row((beacon, added.since)) is some(entry)
    and entry.place() == added.place
    and not entry.put_back
  require every key: (Name, Moment) {
    key == (beacon, added.since) or after.places.row(key) == before.places.row(key)
  }

  claim every name: Name {
    every one: Placement { is_news(after, name, one) == is_news(before, name, one) }
  }
}
