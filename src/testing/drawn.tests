// What the scenes with generated inputs draw.

pub type ShiftMm = Int where -3000 <= it <= 3000
