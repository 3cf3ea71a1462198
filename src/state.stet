// The stored data, and the rules that every change to it follows.
import server/saved_state { Tx }
import server/store
import ./access
import ./survey { Place }
import ./units { Name }

pub type State {
  // By beacon, and the time from which it's meant to be there.
  pub places: store.Table<(Name, Moment), Place> = store.Table(),
}

pub State is store.Tables

pub const database = saved_state.Database<State>.new()

pub State is saved_state.Stored {
  fn rules(before: State, after: State, edit tx: Tx) {
    State { places } = after
    is_depot = tx.role == access.depot_role

    tx.guard_rule(
      "only the depot changes beacons",
      places.all_changes(before.places, (_, _, _) => is_depot),
    )
  }
}
