// The stored data, and the rules that every change to it has to follow.
import server/saved_state
import server/store
import ./racks { Rack, RackName }

pub type State { pub vault: store.Table<RackName, Rack> = store.Table() }

pub State is store.Tables

pub const database = saved_state.Database<State>.new()

pub State is saved_state.Stored {
  fn rules(_before: State, _after: State, edit _tx: saved_state.Tx) {}
}

pub fn State.is_stocked(self) -> Bool { @vault.size() > 0 }

pub fn State.stock(edit self, racks: [Rack]) {
  for rack in racks { @vault.insert(rack.name, rack) }
}
