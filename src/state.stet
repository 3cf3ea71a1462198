// The stored data, and the rules that every change to it follows.
import backoff
import error
import server/marks
import server/saved_state { Tx }
import server/store
import ./access
import ./runs { Passage, PassageNumber }
import ./survey { Place }
import ./units { Diameter, Name, Position, PulsesPerTurn }

// What the depot posted about a beacon. `put_back` says that it had strayed from that place.
pub data SurveyEntry { track: Name, position: Position, put_back: Bool = false }

pub fn SurveyEntry.place(self) -> Place { Place { track: @track, position: @position } }

// A place on a train whose turns are counted. It keeps its name when the wheel there is changed.
pub data Wheel {
  pulses_per_turn: PulsesPerTurn,
  setting: Diameter,      // The diameter that the train's computer assumes.
  changes: List<Moment>,  // When it was replaced or reprofiled, in no order.
}

pub type State {
  // By beacon, and the time from which it's meant to be there.
  pub places: store.Table<(Name, Moment), SurveyEntry> = store.Table(),
  // By train and wheel.
  pub wheels: store.Table<(Name, Name), Wheel> = store.Table(),
  // By train, time and number. The number orders two beacons that were read in one clock tick.
  pub passages: store.Table<(Name, Moment, PassageNumber), Passage, store.OnDisk> = store.Table(),
}

pub State is store.Tables

pub type PassageKey = (Name, Moment, PassageNumber)

// Returns a train's passages from `since` until just before `until`. The prover can't see where
// such a walk starts and ends, so that's left to a test.
pub fn State.passages_between(
  self,
  train: Name,
  since: Moment,
  until: Moment,
) -> store.Iter<PassageKey, Passage, store.OnDisk> {
  @passages.all().under(train).from((train, since)).before((train, until))
}

pub const database = saved_state.Database<State>.new()

// When the store compacts its files, it cuts off a long read. `database.read` would then end the
// request, but this starts again from the newest State, within the request's time limit.
pub fn read_report<T: Copy + Owned>(
  report: pure fn(State) -> T fails error.Error allowing marks.Rows,
) -> T {
  backoff.retry(() => store.read_state(database.state(), report), e => e.status == 503)
}

pub State is saved_state.Stored {
  fn rules(before: State, after: State, edit tx: Tx) {
    State { places, wheels, passages } = after
    is_depot = tx.role == access.depot_role

    tx.guard_rule(
      "only the depot changes beacons and wheels",
      places.all_changes(before.places, (_, _, _) => is_depot)
        and wheels.all_changes(before.wheels, (_, _, _) => is_depot),
    )

    tx.guard_rule(
      "a train reports only for itself",
      passages.all_changes(before.passages, ((train, _, _), _, _) => {
        tx.role == access.train_role and tx.user_id == train
      }),
    )

    kept_passages = tx.keeps_rule(
      "a passage is never changed or removed",
      passages.all_old_rows(before.passages, _ => false),
    )

    proved require kept_passages
  }
}
