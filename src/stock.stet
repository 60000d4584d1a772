// Makes up the tubes that a new freezer holds.
import ./racks { Rack, Slot, slots_per_rack }
import ./state { is_new_rack }
import ./tubes { Barcode, Tube, Warmth }

pub type RackCount = Int where 1 <= it <= 1_000

// Tubes take these in turn, as DNA, plasma and live cells might.
const allowances: [Warmth; 3] = [200_000, 50_000, 20_000]

// Every tenth rack ends with a tube that has only this much of its allowance left, so that there
// are racks which soon can't be pulled.
const worn_tube_margin = 600

pub fn made_up_racks(count: RackCount) -> List<Rack> {
  claim every rack in result { is_new_rack(rack) }

  List.filled_by(count, index => made_up_rack(index + 1))
}

fn made_up_rack(number: Int) -> Rack {
  var tubes = Map<Slot, Tube>()
  for slot in 0..slots_per_rack {
    barcode = Barcode("TB{number.zero_pad(4)}{(slot + 1).zero_pad(2)}")
    allowance = allowances[slot % allowances.size]
    is_worn = number % 10 == 0 and slot == slots_per_rack - 1
    tubes[slot] = Tube(barcode, allowance, if is_worn { allowance - worn_tube_margin } else { 0 })
  }

  Rack("rack-{number}", tubes)
}
