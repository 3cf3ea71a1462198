// What the engineers read about faulty trains.
import json { Json }
import server/http
import server/verbs { Verbs }
import ./access { Reader }
import ./faulty_trains { Fault }
import ./findings { Findings }
import ./period { Period, WantedDays }
import ./state { read_report, State }
import ./tallies { Kind }
import ./units { Name }

pub fn add_routes(edit router: http.Router<Text>) { router.read("GET /faults", list_faults) }

data FaultView { day: Text, train: Name, kind: Kind, runs: Int, off_runs: Int, wheels: List<Name> }
data FaultReport is Json { runs_examined: Int, faults: List<FaultView> }

fn list_faults(_: Reader, wanted: WantedDays) -> FaultReport {
  days = findings.period(wanted)
  read_report(state => examine_trains(state, days))
}

spec fn FaultView.shows(self, fault: Fault) -> Bool {
  (@day, @train, @kind) == (day_text(fault.group.midnight), fault.train, fault.group.kind)
    and (@runs, @off_runs, @wheels) == (fault.runs, fault.off_runs, fault.wheels)
}

spec fn FaultReport.shows(self, found: Findings) -> Bool {
  @runs_examined == found.runs_examined
    and @faults.size == found.faults.size
    and every i, view in @faults { view.shows(found.faults[i]) }
}

fn examine_trains(state: State, days: Period) -> FaultReport {
  claim if days.is_datable() {
    any found: Findings { found.follow_from(state, days) and result.shows(found) }
  }

  found = Findings.of(state, days)
  FaultReport {
    runs_examined: found.runs_examined,
    faults: found.faults.map(one => fault_view(one)),
  }
}

fn fault_view(fault: Fault) -> FaultView {
  claim result.shows(fault)

  FaultView {
    day: day_text(fault.group.midnight),
    train: fault.train,
    kind: fault.group.kind,
    runs: fault.runs,
    off_runs: fault.off_runs,
    wheels: fault.wheels,
  }
}

// It isn't a Date, since a period that ends early in the year 0 begins before the first of those.
fn day_text(midnight: Moment) -> Text {
  timestamp = "{midnight}"
  timestamp.cut('T').0
}
