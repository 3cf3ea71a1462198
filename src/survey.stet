// Where the beacons are meant to be.
import ./units { Name, Position }

pub data Place { track: Name, position: Position }
