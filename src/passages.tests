import ./runs
import ./units

const midnight = Moment.epoch()

// The last moment of the day before, the day's first and last, and the first of the day after.
const times: List<Moment> = [midnight - 1us, midnight, midnight + 24h - 1us, midnight + 24h]

type Time = Int where 0 <= it <= 3
type SmallNumber = Int where 0 <= it <= 1

fn posted(train: units.Name, at: Moment, number: runs.PassageNumber) -> Posted {
  passage = Passage { trip: "trip", beacon: "A", mode: :coasting, pulses: Map.of_pairs([("w", 0)]) }
  Posted { key: (train, at, number), passage }
}

// The day may already have too many, from before there was a limit. Batches often have repeats.
test "a batch is refused just when it adds to a day that would then have over 10,000" (
  batches: [[(Time, SmallNumber); 2]; 3],
) {
  var full = State {}, count = each(9998, 10_001)
  for number in 0..count {
    one = posted("t1", midnight, number)
    full.passages.put(one.key, one.passage)
  }

  for drawn in batches {
    batch = drawn.map(((time, number)) => posted("t1", times[time], number))
    new_keys = Set.of(batch.map(one => one.key).filter(key => not full.passages.has(key))).keys()
    added = new_keys.count(((_, at, _)) => midnight <= at < midnight + 24h)
    var changed = copy full
    if added > 0 and count + added > 10_000 {
      expect add(edit changed, batch, midnight + 48h) fails error.Error { status: 409, .. }
    } else {
      expect add(edit changed, batch, midnight + 48h) == new_keys.size
      full = changed
      count += added
    }
  }
}
