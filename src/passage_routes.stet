// Trains post what they counted at each beacon, at once or in a batch after a gap in the radio.
import json { Json }
import server/http { Request, Response }
import server/verbs { Verbs }
import ./access { Train }
import ./passages { Posted }
import ./runs { Mode, Passage, PassageNumber, WheelCounts }
import ./state { database }
import ./units { Name }

pub fn add_routes(edit router: http.Router<Text>) { router.write("POST /passages", add_passages) }

data NewPassage is Json {
  trip: Name,
  number: PassageNumber,
  at: Moment,
  beacon: Name,
  mode: Mode,
  pulses: WheelCounts,
}

data Batch is Json { passages: List<NewPassage> }
data Receipt is Json { stored: Int, repeated: Int }

// A beacon or a wheel that isn't known yet is stored too, since the depot may post it later.
fn add_passages(train: Train, request: Request, batch: Batch) -> Response {
  posted = batch.passages.map(new => Posted {
    key: (copy train.name, new.at, new.number),
    passage: Passage { trip: new.trip, beacon: new.beacon, mode: new.mode, pulses: new.pulses },
  })

  database.write(request, train.caller, (state, tx) => {
    stored = passages.add(edit state, posted, tx.now)
    http.json_of(200, Receipt { stored, repeated: posted.size - stored })
  })
}
