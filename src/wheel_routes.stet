// The depot registers the measured wheels, and says when they're changed.
import error
import json { Json }
import server/http { Request, Response }
import server/verbs { Verbs }
import ./access { Depot, Reader }
import ./clock_skew
import ./state { database, Wheel }
import ./units { Diameter, Name, PulsesPerTurn }

pub fn add_routes(edit router: http.Router<Text>) {
  router.write("PUT /trains/:train/wheels/:wheel", put_wheel)
  router.read("GET /trains/:train/wheels/:wheel", show_wheel)
  router.write("POST /trains/:train/wheels/:wheel/changes", add_change)
  router.write("DELETE /trains/:train/wheels/:wheel/changes/:at", remove_change)
}

data WheelSettings is Json { pulses_per_turn: PulsesPerTurn, setting_mm: Diameter }

fn put_wheel(
  depot: Depot,
  request: Request,
  train: Name,
  wheel: Name,
  new: WheelSettings,
) -> Response {
  database.write(request, depot.caller, (state, _) => {
    changes = state.wheels.get((train, wheel))?.changes else []
    saved = Wheel { pulses_per_turn: new.pulses_per_turn, setting: new.setting_mm, changes }
    state.wheels.put((train, wheel), saved)
    http.empty(204)
  })
}

data WheelView is Json { pulses_per_turn: Int, setting_mm: Diameter, changes: List<Moment> }

fn show_wheel(_: Reader, request: Request, train: Name, wheel: Name) -> WheelView {
  found = error.found(database.read(request, state => state.wheels.get((train, wheel))))
  WheelView {
    pulses_per_turn: found.pulses_per_turn,
    setting_mm: found.setting,
    changes: found.changes.sorted(),
  }
}

data NewChange is Json { at: Moment }

fn add_change(
  depot: Depot,
  request: Request,
  train: Name,
  wheel: Name,
  change: NewChange,
) -> Response {
  database.write(request, depot.caller, (state, tx) => {
    var changed = error.found(state.wheels.get((train, wheel)))
    clock_skew.refuse_future(change.at, tx.now)
    _ = changed.changes.push_unique(change.at)
    state.wheels.put((train, wheel), changed)
    http.empty(204)
  })
}

// Takes back a change that was posted by mistake.
fn remove_change(depot: Depot, request: Request, train: Name, wheel: Name, at: Moment) -> Response {
  database.write(request, depot.caller, (state, _) => {
    var changed = error.found(state.wheels.get((train, wheel)))
    _ = changed.changes.remove(error.found(changed.changes.find(at)))
    state.wheels.put((train, wheel), changed)
    http.empty(204)
  })
}
