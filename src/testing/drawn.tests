// What the scenes with generated inputs draw.

pub type ShiftMm = Int where -3000 <= it <= 3000

// How far a wheel slides or spins.
pub type SlipMm = Int where 0 <= it <= 20_000

// One of B to G, by its place among the line's beacons.
pub type InnerBeacon = Int where 1 <= it <= 6
