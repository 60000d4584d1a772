// The checks that run after every change to the State. They only look at what changed.
import ./promises { counts_exposure, takes_tubes_in_once }
import ./racks { Rack }
import ./state { Position, State }
import ./tubes { Barcode, Tube }
import ./validity { is_valid }

// Each tube in a rack is recorded as being in that slot, and each record leads to its tube. A
// barcode has one record and a slot holds one tube, so no tube is in two places or shares one.
pub fn positions_agree(before: State, after: State) -> Bool {
  claim if is_valid(before)
      and is_valid(after)
      and counts_exposure(before, after)
      and takes_tubes_in_once(before, after) {
    result
  }

  racks_are_recorded = after.vault.all_changes(before.vault, (name, _, new_rack) => {
    rack = new_rack else return true
    rack.name == name and is_recorded(after, rack)
  })

  records_lead_to_tubes = after.positions.all_changes(before.positions, (barcode, was, _) => {
    after.tube(barcode)?.barcode == barcode and not is_still_there(after, barcode, was)
  })

  racks_are_recorded and records_lead_to_tubes and racks_out_are_recorded(after)
}

fn racks_out_are_recorded(state: State) -> Bool {
  racks = state.machine.racks()
  racks.all(rack => {
    is_only_one =
      not state.vault.has(rack.name) and racks.count(other => other.name == rack.name) == 1
    is_only_one and is_recorded(state, rack)
  })
}

fn is_recorded(state: State, rack: Rack) -> Bool {
  rack.tubes.all((slot, tube) => state.positions.get(tube.barcode) == :in_rack(rack.name, slot))
}

fn is_still_there(state: State, barcode: Barcode, old_position: Position?) -> Bool {
  some(:in_rack(name, slot)) = old_position else return false
  state.positions.get(barcode) != old_position and state.tube_at(name, slot)?.barcode == barcode
}

// Each tube can still be found, with the same allowance and at least the exposure that it had. The
// record of a collected tube only changes as the tube comes back in.
pub fn tubes_are_kept(before: State, after: State) -> Bool {
  claim if is_valid(before)
      and is_valid(after)
      and counts_exposure(before, after)
      and takes_tubes_in_once(before, after) {
    result
  }

  after.vault.all_old_rows(before.vault, rack => are_all_kept(after, rack))
    and before.machine.racks().all(rack => are_all_kept(after, rack))
    and after.positions.all_old_rows(before.positions, position => {
      :collected(tube) = position else return true
      is_kept(after, tube) and is_coming_in(after, tube.barcode)
    })
}

fn is_coming_in(state: State, barcode: Barcode) -> Bool {
  some(:in_rack(name, _)) = state.positions.get(barcode) else return false
  state.machine.intake?.tray.name == name
}

fn are_all_kept(after: State, was: Rack) -> Bool {
  was.tubes.all((_, tube) => is_kept(after, tube))
}

fn is_kept(after: State, was: Tube) -> Bool {
  tube = after.tube(was.barcode) else return false
  tube.barcode == was.barcode and tube.allowance == was.allowance and tube.exposure >= was.exposure
}
