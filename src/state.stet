// What a server keeps on disk.
import server/saved_state
import server/store
import ./trip { Trip }

pub type State { pub trip: Trip = Trip() }

pub State is store.Tables

pub State is saved_state.Stored {
  fn rules(_before: State, _after: State, edit _tx: saved_state.Tx) {}
}

pub const database = saved_state.Database<State>.new()
