// A rack of tubes, in eight rows of twelve slots. A tray is a rack too: a PICK's starts empty, and
// a STORE's comes in with its tubes.
import server/store
import ./bugs { bug }
import ./tubes { Barcode, Tube, Warmth }

const row_letters = "ABCDEFGH"
const slots_per_row = 12
pub const slots_per_rack = 96

pub type Slot = Int where 0 <= it < slots_per_rack
pub type RackName = Text

// Returns a label from A1 to H12.
pub fn slot_label(slot: Slot) -> Text {
  "{Char(row_letters[slot / slots_per_row])}{slot % slots_per_row + 1}"
}

expect [0, 11, 12, 95].map(slot => slot_label(slot)) == ["A1", "A12", "B1", "H12"]

pub type Rack {
  pub readonly name: RackName,
  pub readonly tubes: Map<Slot, Tube>,
  pub readonly recovered_at: Int = 0,  // When it may next be pulled, on the freezer's clock.
}

pub Rack is store.Row, Equal

pub fn Rack.new(name: RackName, take tubes: Map<Slot, Tube> = Map()) -> Rack {
  Rack { name, tubes }
}

pub fn Rack.can_take(self, warmth: Int) -> Bool { @tubes.all((_, tube) => tube.can_take(warmth)) }

pub fn Rack.warm(edit self, warmth: Warmth) {
  proved require @can_take(warmth)
  claim is_warmed(old self, self, warmth)

  for _, edit tube in @tubes { tube.warm(warmth) }
}

// The same tubes are in the same slots, and each has had exactly that much more exposure.
pub spec fn is_warmed(before: Rack, after: Rack, warmth: Int) -> Bool {
  after.name == before.name
    and (every slot, _ in before.tubes { after.tubes.has(slot) })
    and every slot, tube in after.tubes {
      before.tubes.get(slot) is some(was)
        and tube.barcode == was.barcode
        and tube.allowance == was.allowance
        and tube.exposure == was.exposure + warmth
    }
}

pub fn Rack.recovering_until(take self, recovered_at: Int) -> Rack { Rack { ..self, recovered_at } }

pub fn Rack.barcode_at(self, slot: Slot) -> Barcode {
  @tubes.get(slot)?.barcode else bug("the slot holds a tube")
}

pub fn Rack.allowance_left_at(self, slot: Slot) -> Warmth {
  @tubes.get(slot)?.allowance_left() else bug("the slot holds a tube")
}

pub fn move_tube(edit from: Rack, from_slot: Slot, edit to: Rack, to_slot: Slot) {
  // **Moves.** The tube leaves one slot and enters an empty one unchanged, and no other tube moves.
  claim (old from).tubes.has(from_slot) and not (old to).tubes.has(to_slot)
  claim every slot: Slot {
    from.tubes.get(slot) == if slot == from_slot { none } else { (old from).tubes.get(slot) }
  }

  claim every slot: Slot {
    to.tubes.get(slot)
      == if slot == to_slot { (old from).tubes.get(from_slot) } else { (old to).tubes.get(slot) }
  }

  if to.tubes.has(to_slot) { bug("the slot that the tube goes to is empty") }
  to.tubes[to_slot] = from.tubes.swap_remove(from_slot) else bug("the slot holds a tube")
}
