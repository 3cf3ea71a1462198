// The depot says where the beacons are, and from when.
import error
import json { Json }
import server/http { Request, Response }
import server/verbs { Verbs }
import ./access { Depot, Reader }
import ./clock_skew
import ./state { database, SurveyEntry }
import ./units { Name, Position }

pub fn add_routes(edit router: http.Router<Text>) {
  router.write("POST /beacons", place_beacons)
  router.read("GET /beacons", list_places)
}

data PlacedBeacon is Json { beacon: Name, position_m: Position, put_back: Bool = false }
data NewPlaces is Json { track: Name, since: Moment, beacons: List<PlacedBeacon> }

fn place_beacons(depot: Depot, request: Request, new: NewPlaces) -> Response {
  names = Set.of(new.beacons.map(placed => placed.beacon))
  error.check(names.size == new.beacons.size, "a beacon is listed twice", code: "repeated_beacon")

  database.write(request, depot.caller, (state, tx) => {
    clock_skew.refuse_future(new.since, tx.now)
    for placed in new.beacons {
      entry = SurveyEntry {
        track: new.track,
        position: placed.position_m,
        put_back: placed.put_back,
      }

      state.places.put((placed.beacon, new.since), entry)
    }

    http.empty(204)
  })
}

data Paging is http.Query { cursor: Text = "" }

data PlaceView is Json {
  beacon: Name,
  since: Moment,
  track: Name,
  position_m: Position,
  put_back: Bool,
}

data PlacePage is Json { beacons: List<PlaceView>, next: Text? }

const page_size = 1000

fn list_places(_: Reader, request: Request, paging: Paging) -> PlacePage {
  database.read(request, state => {
    page = state.places.all().page(paging.cursor, page_size, ((beacon, since), entry) => {
      some(PlaceView {
        beacon,
        since,
        track: entry.track,
        position_m: entry.position,
        put_back: entry.put_back,
      })
    })

    PlacePage { beacons: page.items, next: page.next }
  })
}
