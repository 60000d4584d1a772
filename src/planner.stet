// Decides which tubes a trip can afford to pick.
import ./physics { delivery_warmth, trip_warmth }
import ./racks { Rack, Slot }
import ./tubes { Barcode, Tube }

// Every tube goes on the trip, and a picked one then has to afford the short wait too.
fn can_afford(tube: Tube, slot: Slot, picks: [Slot]) -> Bool {
  tube.can_take(trip_warmth(picks.size) + if picks.has(slot) { delivery_warmth(:short) } else { 0 })
}

// Returns a tube that a trip for these picks would put over its allowance.
pub fn obstacle(rack: Rack, picks: [Slot]) -> Barcode? {
  claim (result is none) == is_harmless(rack, picks)
  claim if result is some(barcode) {
    any slot, tube in rack.tubes { tube.barcode == barcode and is_harmed(tube, slot, picks) }
  }

  for slot, tube in rack.tubes {
    if not can_afford(tube, slot, picks) { return tube.barcode }
  }

  none
}

// Orders one list's picks, since a trip for a hardier tube could use up what a fragile one needs.
// Ties stay in the order that they were asked for.
pub fn most_fragile_first(rack: Rack, slots: [Slot]) -> List<Slot> {
  // **Fragile first.** They're the same picks, and none is ahead of a more fragile one.
  claim is_permutation(result, slots)
  claim every j in 0..result.size {
    every i in 0..j { not is_more_fragile(rack, result[j], result[i]) }
  }

  // A proof can't follow `bug` into a sort's key, so the keys are looked up first.
  keyed = slots.map(slot => (rack.allowance_left_at(slot), slot))
  keyed.sorted_by(((left, _)) => left).map(((_, slot)) => slot)
}

// Puts as many of the wanted slots as it can in one trip, and favors those that come first.
pub fn choose_picks(rack: Rack, wanted: [Slot]) -> List<Slot> {
  // **Planning.** A trip only picks what's wanted, and harms no tube. There's always a trip if any
  // of the wanted tubes could be fetched by itself.
  claim every slot in result { wanted.has(slot) }
  claim if has_no_repeats(wanted) { has_no_repeats(result) }
  claim result.is_empty() or is_harmless(rack, result)
  claim if result.is_empty() {
    every slot in wanted { not is_harmless(rack, [slot]) }
  }

  // It takes all that fit: one that's left out would harm a tube if it were added.
  claim every slot in wanted { result.has(slot) or not is_harmless(rack, result + [slot]) }

  // So if one trip can afford them all, it takes them all.
  claim if is_harmless(rack, wanted) { result == wanted }

  var picks = List<Slot>()
  for slot in wanted {
    picks.push(slot)
    if obstacle(rack, picks) is not none { _ = picks.pop() }
  }

  picks
}

spec fn is_more_fragile(rack: Rack, slot: Slot, than: Slot) -> Bool {
  rack.tubes.get(slot) is some(tube)
    and rack.tubes.get(than) is some(other)
    and tube.allowance - tube.exposure < other.allowance - other.exposure
}

pub spec fn has_no_repeats(picks: [Slot]) -> Bool {
  every j in 0..picks.size {
    every i in 0..j { picks[i] != picks[j] }
  }
}

// What a tube has to afford, in the README's numbers: 10 seconds in the doorway and 2 for each
// pick, at 20 degrees, and if it's picked, 10 more at 20 degrees and the short wait of 30 at 60.
spec fn is_harmed(tube: Tube, slot: Slot, picks: [Slot]) -> Bool {
  on_trip = (10 + 2 * picks.size) * 20
  on_tray = if picks.has(slot) { 10 * 20 + 30 * 60 } else { 0 }
  tube.exposure + on_trip + on_tray > tube.allowance
}

pub spec fn is_harmless(rack: Rack, picks: [Slot]) -> Bool {
  every slot, tube in rack.tubes { not is_harmed(tube, slot, picks) }
}
