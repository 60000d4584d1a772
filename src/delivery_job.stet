// The job of delivering a PICK's tray: it goes to the hatch, and is either handed over or missed.
import server/store
import ./bugs { bug }
import ./lists { ListName }
import ./machine { FinishedDelivery }
import ./physics { recovery_seconds }
import ./promises {
  collects, gives_trays_their_wait, is_just_back, is_safe_step, is_safe_step_with,
}
import ./racks { Rack }
import ./state { Position, State }
import ./tubes { Barcode }
import ./validity { is_valid, Load, load_of, TrayLoad }

pub fn start_delivery(edit state: State, name: ListName) {
  proved require state.machine.is_robot_free() and state.machine.delivery is none
  proved require state.lists.row(name)?.stage == :ready
  claim is_safe_step(old state, state) and gives_trays_their_wait(old state, state)
  claim before bug(_) { not is_valid(old state) }

  proof validity.ready_tray_is_shelved(state, name)
  tray = state.vault.get(state.list(name).tray()) else bug("a ready list's tray is in the vault")
  state.vault.remove(tray.name)
  state.machine.start_delivery(name, tray)
  state.edit_list(name, list => { list.stage = :delivering })
}

pub fn hand_over(edit state: State, delivery: FinishedDelivery) {
  claim ends_delivery(old state, state, delivery)
  claim collects(old state, state, delivery.list, delivery.tray)

  record_collected(edit state.positions, delivery.tray)
  state.edit_list(delivery.list, list => { list.stage = :collected })
  proof promises.handing_over_is_safe(old state, state, load_of(state.machine).trip, TrayLoad {
    list: delivery.list,
    tray: delivery.tray,
  })
}

fn record_collected(edit positions: store.Table<Barcode, Position>, tray: Rack) {
  claim promises.records_collection(old positions, positions, tray)

  for _, tube in tray.tubes { positions.put(tube.barcode, :collected(tube)) }
}

// From now on it's a rack like any other, and a new list can ask for its tubes.
pub fn return_missed_tray(edit state: State, delivery: FinishedDelivery) {
  proved require delivery.tray.recovered_at == state.machine.now + recovery_seconds
  claim ends_delivery(old state, state, delivery)
  claim delivery.tray.tubes.is_empty() or is_just_back(state, delivery.tray.name)

  state.put_in_vault(delivery.tray)
  state.edit_list(delivery.list, list => { list.stage = :returned })
}

// ## Terms for the claims

spec fn ends_delivery(before: State, after: State, delivery: FinishedDelivery) -> Bool {
  trip = load_of(before.machine).trip
  out = TrayLoad { list: delivery.list, tray: delivery.tray }
  identical(after.machine, before.machine)
    and is_safe_step_with(before, Load { trip, tray_out: out }, after, Load {
      trip,
      tray_out: none,
    })
}
