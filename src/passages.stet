// Stores what trains post. What's stored depends on which passages were accepted, and not on their
// order, their batches or their repeats.
import error
import ./clock_skew
import ./runs { Passage }
import ./state { PassageKey, State }
import ./units { Name }

// A report holds a month of a train's passages at once, so this keeps it within a request's memory.
const max_per_day = 10_000

pub data Posted { key: PassageKey, passage: Passage }

// `after` has the passages of `before` and the posted ones, and no others.
pub spec fn has_added(after: State, before: State, posted: [Posted]) -> Bool {
  (every key: PassageKey {
    if before.passages.row(key) is some(row) { identical(after.passages.row(key), some(row)) }
  })
    and (every one in posted { after.passages.row(one.key) == one.passage })
    and every key: PassageKey {
      after.passages.row(key) is none
        or before.passages.row(key) is not none
        or any one in posted { one.key == key }
    }
}

// No passage has the key of a stored or a posted one, but other values.
spec fn are_consistent(state: State, posted: [Posted]) -> Bool {
  every one in posted {
    (state.passages.row(one.key) is none or state.passages.row(one.key) == one.passage)
      and every other in posted { other.key != one.key or other.passage == one.passage }
  }
}

// A train and a day in UTC. The day is named by its end, since the earliest has no start.
type TrainDay = (Name, Moment)

fn day_of(key: PassageKey) -> TrainDay { (key.0, (key.1 + 24h).round_down(24h)) }

spec fn size_of_day(state: State, day: TrainDay) -> Int {
  state.passages_between(day.0, day.1 - 24h, day.1).rows_left().size()
}

// A passage that's new is on a day on which its train now has more than 10,000.
spec fn overfills(after: State, before: State, posted: [Posted]) -> Bool {
  any one in posted {
    before.passages.row(one.key) is none and size_of_day(after, day_of(one.key)) > 10_000
  }
}

// Returns how many of them are new. If it fails, the change that it's part of saves nothing.
pub fn add(edit state: State, batch: [Posted], now: Moment) -> Int {
  spec is_sound = are_consistent(old state, batch) and every one in batch { one.key.1 <= now + 5m }
  claim succeeds == (is_sound and not overfills(state, old state, batch))
  claim if is_sound { has_added(state, old state, batch) }
  claim if succeeds {
    result == state.passages.count_in(:all) - (old state).passages.count_in(:all)
  }

  claim identical(state.places, old state.places) and identical(state.wheels, old state.wheels)

  var stored = 0, grown = Set<TrainDay>()
  for i, one in batch {
    invariant has_added(state, old state, batch[..i])
    invariant every done in batch[..i] { done.key.1 <= now + 5m }
    invariant every day: TrainDay {
      grown.has(day) == any done in batch[..i] {
        (old state).passages.row(done.key) is none and day_of(done.key) == day
      }
    }

    (_, at, _) = one.key

    // Without this step, the proof takes a long search.
    prove if is_sound { at <= now + 5m }
    clock_skew.refuse_future(at, now)
    if state.passages.get(one.key) is some(earlier) {
      if earlier == one.passage { continue }
      fail error.conflict("the passage at {at} was posted with other values", code: "differs")
    }

    state.passages.insert(one.key, one.passage)
    grown.add(day_of(one.key))
    stored += 1
  }

  prove every one in batch {
    (old state).passages.row(one.key) is not none or grown.has(day_of(one.key))
  }

  for day in grown {
    invariant every other: TrainDay {
      not grown.has(other) or _rest.has(other) or size_of_day(state, other) <= 10_000
    }

    if is_overfull(state, day) {
      fail error.conflict(
        "a train can have {max_per_day} passages in a day",
        code: "too_many_passages",
      )
    }
  }

  prove every one in batch {
    if grown.has(day_of(one.key)) { size_of_day(state, day_of(one.key)) <= 10_000 }
  }

  stored
}

fn is_overfull(state: State, day: TrainDay) -> Bool {
  claim result == (size_of_day(state, day) > 10_000)

  (train, until) = day
  state.passages_between(train, until - 24h, until).count() > max_per_day
}

// **Batches.** Two batches leave what one would that had both. So the next two claims cover any
// number of batches, from any trains.
pub proof fn batches_join(a: State, b: State, c: State, first: [Posted], second: [Posted]) {
  require has_added(b, a, first) and has_added(c, b, second)

  claim has_added(c, a, first + second)
}

// **Order of arrival.** The same passages leave the same rows, in any order and however often each
// was posted.
pub proof fn order_leaves_no_trace(before: State, a: State, b: State, xs: [Posted], ys: [Posted]) {
  require has_added(a, before, xs) and has_added(b, before, ys)
  require (every x in xs { ys.has(x) }) and every y in ys { xs.has(y) }

  claim every key: PassageKey { a.passages.row(key) == b.passages.row(key) }

  prove every one in xs { a.passages.row(one.key) == b.passages.row(one.key) } by {
    prove every other in ys {
      if other == one { a.passages.row(one.key) == b.passages.row(one.key) }
    } by {
      equals_agree(a.passages.row(one.key), one.passage, other.passage, b.passages.row(one.key))
    }
  }
}

// Passages that were all accepted in one order get no conflict in another.
pub proof fn order_causes_no_conflict(
  before: State,
  finished: State,
  all: [Posted],
  partway: State,
  so_far: [Posted],
  next: [Posted],
) {
  require has_added(finished, before, all) and has_added(partway, before, so_far)
  require every one in so_far + next {
    any same in all { identical(one, same) }
  }

  claim are_consistent(partway, next)

  prove every one in so_far + next { finished.passages.row(one.key) == one.passage }
}

// Equal passages may list their wheels in different orders, so the prover needs telling.
proof fn equals_agree(a: Passage?, b: Passage?, c: Passage?, d: Passage?) {
  claim if a == b { b == a }
  claim if a == b and b == c { a == c }
  claim if a == b and b == c and d == c { a == d }
}
