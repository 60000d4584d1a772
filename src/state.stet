// The stored data, and the rules that every change to it has to follow.
import server/saved_state
import server/store
import ./audit
import ./lists { ListIndexes, ListName, PickList }
import ./racks { Rack, RackName, Slot }
import ./tubes { Barcode, Tube }

pub type Position = in_rack(rack: RackName, slot: Slot)

pub type State {
  pub vault: store.Table<RackName, Rack> = store.Table(),
  pub positions: store.Table<Barcode, Position> = store.Table(),
  pub lists: store.Table<ListName, PickList, store.InMemory, ListIndexes> = store.Table(),
  pub lists_submitted: Int = 0,
}

pub State is store.Tables

pub const database = saved_state.Database<State>.new()

pub State is saved_state.Stored {
  // This runs after every change, and nothing is saved if a rule is broken.
  fn rules(before: State, after: State, edit tx: saved_state.Tx) {
    tx.guard_rule("every tube is in exactly one position", audit.positions_agree(before, after))
    tx.guard_rule("no tube or exposure is lost", audit.tubes_are_kept(before, after))
  }
}

pub fn State.is_stocked(self) -> Bool { @positions.size() > 0 }

pub fn State.stock(edit self, racks: [Rack]) {
  for rack in racks {
    @vault.insert(rack.name, rack)
    for slot, tube in rack.tubes { @positions.insert(tube.barcode, :in_rack(rack.name, slot)) }
  }
}

// Returns the tube that's at the position recorded for this barcode.
pub fn State.tube(self, barcode: Barcode) -> Tube? {
  match try @positions.get(barcode) {
    :in_rack(name, slot) => (try @vault.get(name)).tubes.get(slot)
  }
}
