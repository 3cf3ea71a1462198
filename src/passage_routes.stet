// Trains post what they counted at each beacon, at once or in a batch after a gap in the radio.
import error
import json { Json }
import server/http { Request, Response }
import server/verbs { Verbs }
import ./access { Train }
import ./clock_skew
import ./runs { Mode, Passage, PassageNumber, WheelCounts }
import ./state { database }
import ./units { Name }

pub fn add_routes(edit router: http.Router<Text>) { router.write("POST /passages", add_passages) }

data NewPassage is Json {
  trip: Name,
  number: PassageNumber,
  at: Moment,
  beacon: Name,
  mode: Mode,
  pulses: WheelCounts,
}

data Batch is Json { passages: List<NewPassage> }
data Receipt is Json { stored: Int, repeated: Int }

// A beacon or a wheel that isn't known yet is stored too, since the depot may post it later.
fn add_passages(train: Train, request: Request, batch: Batch) -> Response {
  database.write(request, train.caller, (state, tx) => {
    var stored = 0
    spec before = state.passages
    for new in batch.passages {
      invariant every other: (Name, Moment, PassageNumber) {
        if before.row(other) is some(row) { identical(state.passages.row(other), some(row)) }
      }

      clock_skew.refuse_future(new.at, tx.now)
      key = (copy train.name, new.at, new.number)
      passage = Passage { trip: new.trip, beacon: new.beacon, mode: new.mode, pulses: new.pulses }
      if state.passages.get(key) is some(earlier) {
        if earlier == passage { continue }
        fail error.conflict("the passage at {new.at} was posted with other values", code: "differs")
      }

      state.passages.insert(key, passage)
      stored += 1
    }

    http.json_of(200, Receipt { stored, repeated: batch.passages.size - stored })
  })
}
