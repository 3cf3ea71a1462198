// What trains report at the beacons.
import json { Json }
import ./units { Name, Pulses }

// What a train did since the last beacon that it read. It's `coasting` only if it coasted all the
// way, and `braking` if it braked at all.
pub type Mode = driving | coasting | braking
pub Mode is Json

// A passage's place in its trip. It counts the beacons that were read, and not those that were
// missed, so a gap means that a report hasn't arrived.
pub type PassageNumber = Int where 0 <= it <= 1_000_000_000

pub type WheelCounts = Map<Name, Pulses> where 1 <= it.size <= 64, "must have 1 to 64 wheels"

// A train going over a beacon. Within a trip, it doesn't reverse or reset its counters.
pub data Passage { trip: Name, beacon: Name, mode: Mode, pulses: WheelCounts }
