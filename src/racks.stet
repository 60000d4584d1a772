// A rack of tubes, in eight rows of twelve slots.
import server/store
import ./tubes { Tube }

const row_letters = "ABCDEFGH"
const slots_per_row = 12
pub const slots_per_rack = 96

pub type Slot = Int where 0 <= it < slots_per_rack
pub type RackName = Text

// Returns a label from A1 to H12.
pub fn slot_label(slot: Slot) -> Text {
  "{Char(row_letters[slot / slots_per_row])}{slot % slots_per_row + 1}"
}

expect [0, 11, 12, 95].map(slot => slot_label(slot)) == ["A1", "A12", "B1", "H12"]

pub type Rack { pub readonly name: RackName, pub readonly tubes: Map<Slot, Tube> }

pub Rack is store.Row, Equal

pub fn Rack.new(name: RackName, take tubes: Map<Slot, Tube> = Map()) -> Rack {
  Rack { name, tubes }
}
