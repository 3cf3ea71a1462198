// What the engineers read about faulty trains.
import json { Json }
import server/http { Request }
import server/verbs { Verbs }
import ./access { Reader }
import ./faulty_trains { Fault }
import ./findings { Findings }
import ./period { Period, WantedDays }
import ./state { database, State }
import ./tallies { Kind }
import ./units { Name }

pub fn add_routes(edit router: http.Router<Text>) { router.read("GET /faults", list_faults) }

data FaultView { day: Text, train: Name, kind: Kind, runs: Int, off_runs: Int, wheels: List<Name> }
data FaultReport is Json { runs_examined: Int, faults: List<FaultView> }

fn list_faults(_: Reader, request: Request, wanted: WantedDays) -> FaultReport {
  days = findings.period(wanted)
  database.read(request, state => examine_trains(state, days))
}

fn examine_trains(state: State, days: Period) -> FaultReport {
  found = Findings.of(state, days)
  FaultReport { runs_examined: found.runs_examined, faults: found.faults.map(one => view(one)) }
}

fn view(fault: Fault) -> FaultView {
  FaultView {
    day: day_text(fault.group.midnight),
    train: fault.train,
    kind: fault.group.kind,
    runs: fault.runs,
    off_runs: fault.off_runs,
    wheels: fault.wheels,
  }
}

// It isn't a Date, since a period that ends early in the year 0 begins before the first of those.
fn day_text(midnight: Moment) -> Text {
  timestamp = "{midnight}"
  timestamp.cut('T').0
}
