// The job of bringing a STORE in: its tubes go on record as its tray is loaded, and the tray is
// then shelved.
import server/store
import ./bugs { bug }
import ./intakes {
  arrives_as, arriving_tube, can_be_loaded, least_left_when_loaded, least_left_when_shelved,
  warmth_to_load,
}
import ./lists { ListName, TubeList }
import ./machine { FinishedIntake }
import ./physics { recovery_seconds }
import ./promises { collects_nothing, is_just_stored, is_safe_step_with, starts_a_job }
import ./racks { Rack, Slot }
import ./state { Position, State }
import ./tubes { Barcode, Tube }
import ./validity { is_valid, is_valid_with, Load, TrayLoad }

// The tubes go on record, with the caller's figures, in the same change that opens the hatch.
pub fn start_intake(edit state: State, name: ListName) {
  proved require state.machine.is_robot_free() and state.machine.delivery is none
  proved require state.lists.row(name)?.stage == :queued
  claim state.machine.intake?.list == name and starts_a_job(old state, state)
  claim collects_nothing(old state, state)
  claim before bug(_) { not is_valid(old state) }

  tray = loaded_tray(state.list(name), state.positions)
  record_arrivals(edit state.positions, tray)
  state.machine.start_intake(name, tray)
  state.edit_list(name, list => { list.stage = :coming_in })
  prove if is_valid(old state) { promises.loads(old state, state, name) }
  proof promises.loading_keeps_it_valid(old state, state, name)
}

fn loaded_tray(list: TubeList, positions: store.Table<Barcode, Position>) -> Rack {
  claim result.name == list.tray() and result.can_take(least_left_when_loaded())
  claim every i in 0..list.entries.size { result.tubes.has(i) }
  claim every slot, tube in result.tubes {
    list.entries.get(slot) is some(entry) and arrives_as(entry, positions.row(entry.barcode), tube)
  }

  claim before bug(_) {
    any entry in list.entries { not can_be_loaded(entry, positions.row(entry.barcode)) }
  }

  var tubes = Map<Slot, Tube>()
  for slot, entry in list.entries {
    tubes[slot] = arriving_tube(entry, positions.get(entry.barcode), warmth_to_load) catch _ {
      bug("a queued tube is reserved, so it's as it was when it was accepted")
    }
  }

  Rack(list.tray(), tubes)
}

fn record_arrivals(edit positions: store.Table<Barcode, Position>, tray: Rack) {
  claim promises.records_arrival(old positions, positions, tray)

  for slot, tube in tray.tubes { positions.put(tube.barcode, :in_rack(tray.name, slot)) }
}

pub fn finish_intake(edit state: State, intake: FinishedIntake) {
  spec was = Load {
    trip: none,
    tray_out: TrayLoad { list: intake.list, tray: intake.tray, is_coming_in: true },
  }

  proved require intake.tray.recovered_at == state.machine.now + recovery_seconds
  proved require intake.tray.can_take(least_left_when_shelved())
  claim identical(state.machine, old state.machine) and collects_nothing(old state, state)
  claim is_safe_step_with(old state, was, state, Load { trip: none, tray_out: none })
  claim if is_valid_with(old state, was) { is_just_stored(state, intake.list) }

  state.put_in_vault(intake.tray)
  state.edit_list(intake.list, list => { list.stage = :stored })
}
