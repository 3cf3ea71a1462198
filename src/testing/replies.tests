// Reads the engineers' reports.
import json { Json }
import server/scenarios { Reply }
import ../units { Meters }
import ./calendar { date, days }
import ./requests { engineer }

// Returns that field of each item in one of the reply's lists, as JSON.
pub fn column(reply: Reply, list: Str, field: Str) -> List<Text> {
  List.filled_by(reply.int_at("{list}.size"), i => reply.json_at("{list}.{i}.{field}"))
}

pub fn runs_on(day: Int, train: Str = "t1", wheel: Str = "w") -> Reply {
  engineer().get("/trains/{train}/wheels/{wheel}/runs?day={date(day)}")
}

// Returns each of that day's runs as the names of its two beacons, as in "A-B".
pub fn stretches_run(day: Int) -> List<Text> {
  reply = runs_on(day)
  List.filled_by(reply.int_at("runs.size"), i => {
    "{reply.text_at("runs.{i}.from")}-{reply.text_at("runs.{i}.to")}"
  })
}

pub fn diameters(query: Str = "", train: Str = "t1", wheel: Str = "w") -> Reply {
  engineer().get("/trains/{train}/wheels/{wheel}/diameters{query}")
}

pub fn wheels(query: Str = "") -> Reply { engineer().get("/wheels{query}") }

// Returns each wheel's train and status, as in "t1 ok".
pub fn statuses(query: Str = "") -> List<Text> {
  reply = wheels(query)
  List.filled_by(reply.int_at("wheels.size"), i => {
    "{reply.text_at("wheels.{i}.train")} {reply.text_at("wheels.{i}.status")}"
  })
}

// The entries of `/track` and `/faults`, with their fields in the replies' order.
pub data Misplaced {
  beacon: Text,
  track: Text = "red",
  position_m: Meters,
  shift_m: Meters,
  trains: List<Text>,
  agreeing_crossings: Int,
  crossings: Int,
  may_be_poor_grip: Bool = false,
}

pub data Slippery {
  track: Text = "red",
  from: Text,
  to: Text,
  slides: Int = 0,
  braking_runs: Int = 0,
  spins: Int = 0,
  driving_runs: Int = 0,
  worst_m: Meters,
  trains: List<Text>,
}

pub data WrongLength {
  track: Text = "red",
  from: Text,
  to: Text,
  error_m: Meters,
  trains: List<Text>,
}

pub data Unusable { track: Text = "red", from: Text, to: Text, runs: Int, trains: List<Text> }
pub data Fault { day: Text, train: Text, kind: Text, runs: Int, off_runs: Int, wheels: List<Text> }

data TrackReply is Json {
  runs_examined: Int,
  misplaced_beacons: List<Misplaced>,
  slippery_stretches: List<Slippery>,
  wrong_lengths: List<WrongLength>,
  unusable_stretches: List<Unusable>,
}

data FaultsReply is Json { runs_examined: Int, faults: List<Fault> }

// All that `/track` and `/faults` say about some days.
pub data Findings {
  runs_examined: Int,
  misplaced: List<Misplaced> = [],
  slippery: List<Slippery> = [],
  wrong_lengths: List<WrongLength> = [],
  unusable: List<Unusable> = [],
  faults: List<Fault> = [],
}

pub fn findings(query: Str = days(0, 0)) -> Findings {
  (track_body, faults_body) =
    (engineer().get("/track{query}").body, engineer().get("/faults{query}").body)
  track = json.try_decode<TrackReply>(track_body) else panic("/track replied {track_body}")
  faults = json.try_decode<FaultsReply>(faults_body) else panic("/faults replied {faults_body}")

  // So no default above stood in for a field that was missing, and no field went unread.
  expect json.encode(track) == track_body and json.encode(faults) == faults_body
  expect faults.runs_examined == track.runs_examined
  Findings {
    runs_examined: track.runs_examined,
    misplaced: track.misplaced_beacons,
    slippery: track.slippery_stretches,
    wrong_lengths: track.wrong_lengths,
    unusable: track.unusable_stretches,
    faults: faults.faults,
  }
}
