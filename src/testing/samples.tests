// Plain values for the tests that call a module directly, with no server.
import ../leftovers { Leftover }
import ../misplaced { Misplacement }
import ../runs { Mark, Mode, Run }
import ../units { Meters, Position }

// The beacons are named after their positions, as in "B100".
pub fn mark(position: Position, at: Moment = Moment.epoch()) -> Mark {
  Mark { beacon: "B{position.to_int(:down)}", position, at }
}

// A run that takes the minute up to `ends`.
pub fn leftover(
  from: Position,
  to: Position,
  error: Meters = 0,
  mode: Mode? = :coasting,
  ends: Moment = Moment.epoch(),
) -> Leftover {
  run = Run { track: "red", start: mark(from, ends - 1m), end: mark(to, ends), pulses: 1, mode }
  Leftover { run, error }
}

pub fn moved_by(shift: Meters) -> Misplacement {
  Misplacement { shift, trains: [], agreeing_count: 3, crossing_count: 3, may_be_poor_grip: false }
}
