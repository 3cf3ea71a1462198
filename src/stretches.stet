// The pieces of track that findings are about.
import ./runs { Run }
import ./units { Meters, Name, Position }

// The track between two beacons, in either direction. It has others inside if those were missed.
pub data Stretch {
  track: Name,
  low_position: Position,
  high_position: Position,
  low: Name,
  high: Name,
}

pub Stretch is Ordered

pub fn Stretch.of(run: Run) -> Stretch {
  spec ends = [(result.low, result.low_position), (result.high, result.high_position)]
  claim ends.has((run.start.beacon, run.start.position))
    and ends.has((run.end.beacon, run.end.position))
  claim result.track == run.track and result.length() == run.length()

  low = if run.is_upward() { run.start } else { run.end }
  high = if run.is_upward() { run.end } else { run.start }
  Stretch {
    track: run.track,
    low_position: low.position,
    high_position: high.position,
    low: low.beacon,
    high: high.beacon,
  }
}

pub fn Stretch.length(self) -> Meters { @high_position - @low_position }

pub fn Stretch.encloses(self, other: Stretch) -> Bool {
  claim result
    == (@track == other.track
      and ((@low_position < other.low_position and other.high_position <= @high_position)
        or (@low_position <= other.low_position and other.high_position < @high_position)))

  @track == other.track
    and @low_position <= other.low_position
    and other.high_position <= @high_position
    and other.length() < @length()
}
