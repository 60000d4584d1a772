// The job of picking from a rack: the picks that can never be made are refused, the rack makes a
// trip for the others, and each picked tube goes on its list's tray.
import ./bugs { bug }
import ./machine { FinishedTrip }
import ./physics { recovery_seconds }
import ./planner
import ./promises { collects_nothing, is_emptied, is_just_back, is_safe_step, is_safe_step_with }
import ./racks { move_tube, Rack, Slot }
import ./state { State }
import ./tubes { Barcode }
import ./validity {
  can_be_picked, can_be_pulled, is_valid, is_valid_with, is_wanted, Load, TrayLoad, TripLoad,
}

// ## Turning to a rack

// Refuses the picks from this rack that can never be made. It then starts a trip for those that
// fit, if there are any, and if the tray at the hatch leaves time for it.
pub fn turn_to_rack(edit state: State, take rack: Rack) {
  proved require state.machine.is_robot_free() and rack.recovered_at <= state.machine.now
  proved require if is_valid(state) { can_be_pulled(state, rack) }
  claim is_safe_step(old state, state)
  claim before bug(_) { not is_valid(old state) }

  // **Refusing.** Of the picks that it finds for the rack, no list is left waiting for one that can
  // never be made.
  claim every wanted_slots(_, _) returned wanted {
    every slot in wanted {
      if is_valid(old state) and is_wanted(state, rack.name, slot) {
        planner.is_harmless(rack, [slot])
      }
    }
  }

  wanted = wanted_slots(state, rack)
  prove every slot in wanted {
    if is_valid(state) { can_be_picked(state, rack.name, slot) }
  } by {
    validity.wanted_tube_is_there(state, rack.name, slot)
  }

  refuse_impossible_picks(edit state, rack, wanted)
  picks = planner.choose_picks(rack, wanted)
  if picks.is_empty() { return }

  // Shorter trips mustn't go ahead meanwhile, or their trays could keep a long one waiting forever.
  if not state.machine.has_time_for_trip(picks.size) { return }

  // Each pick could go by itself, so none of them has just been refused.
  prove every slot in picks { planner.is_harmless(rack, [slot]) }
  pull_rack(edit state, rack, picks)
}

// Returns what all the lists want from a rack, oldest list first, so that they can share one trip.
fn wanted_slots(state: State, rack: Rack) -> List<Slot> {
  claim every slot in result { is_wanted(state, rack.name, slot) }
  claim planner.has_no_repeats(result)
  claim before bug(_) {
    not (is_valid(state) and identical(state.vault.row(rack.name), some(rack)))
  }

  var slots = List<Slot>()
  for row in state.lists.all_by(it => it.waiting_for).under(rack.name) {
    asked = row.value().slots_wanted_from(rack.name)
    for slot in planner.most_fragile_first(rack, asked) { slots.push_unique(slot) }
  }

  slots
}

// Refuses each pick that a trip by itself couldn't afford. That's final, because exposure never
// goes down.
fn refuse_impossible_picks(edit state: State, rack: Rack, wanted: [Slot]) {
  proved require planner.has_no_repeats(wanted)
  proved require if is_valid(state) {
    can_be_pulled(state, rack) and every slot in wanted { can_be_picked(state, rack.name, slot) }
  }

  claim is_safe_step(old state, state) and identical(state.machine, old state.machine)
  claim if is_valid(old state) {
    can_be_pulled(state, rack) and every slot in wanted { is_judged(state, rack, slot) }
  }

  claim before bug(_) { not is_valid(old state) }

  for done, slot in wanted {
    invariant is_safe_step(old state, state) and identical(state.machine, old state.machine)
    invariant if is_valid(old state) {
      can_be_pulled(state, rack)
        and (every i in 0..done { is_judged(state, rack, wanted[i]) })
        and every i in done..wanted.size { can_be_picked(state, rack.name, wanted[i]) }
    }

    protects = planner.obstacle(rack, [slot]) else continue
    refuse_pick(edit state, rack, slot, protects)
  }
}

fn refuse_pick(edit state: State, rack: Rack, slot: Slot, protects: Barcode) {
  proved require not planner.is_harmless(rack, [slot])
  claim if can_be_pulled(old state, rack) {
    can_be_pulled(state, rack) and is_safe_step(old state, state) and is_judged(state, rack, slot)
  }

  claim identical(state.machine, old state.machine)
  claim before bug(_) {
    not (can_be_pulled(old state, rack) and can_be_picked(old state, rack.name, slot))
  }

  claim every other: Slot {
    if can_be_pulled(old state, rack) and other != slot {
      can_be_picked(state, rack.name, other) == can_be_picked(old state, rack.name, other)
        and if is_wanted(state, rack.name, other) { is_wanted(old state, rack.name, other) }
    }
  }

  barcode = rack.barcode_at(slot)
  state.edit_list(state.list_reserving(barcode), list => list.settle(barcode, :refused(protects)))
}

fn pull_rack(edit state: State, take rack: Rack, take picks: List<Slot>) {
  proved require state.machine.is_robot_free() and state.machine.has_time_for_trip(picks.size)
  proved require rack.recovered_at <= state.machine.now
  proved require planner.is_harmless(rack, picks) and planner.has_no_repeats(picks)
  claim if can_be_pulled(old state, rack)
      and (every slot in picks { can_be_picked(old state, rack.name, slot) }) {
    is_safe_step(old state, state)
  }

  state.vault.remove(rack.name)
  state.machine.start_trip(rack, picks)
}

// ## Finishing a trip

// `tray_out` may have just left the machine too.
pub fn finish_trip(edit state: State, trip: FinishedTrip, tray_out: ProofOnly<TrayLoad?>) {
  spec load = unloading(trip.rack, trip.picks, tray_out)
  proved require trip.rack.recovered_at == state.machine.now + recovery_seconds
  claim identical(state.machine, old state.machine)
  claim is_emptied(trip.rack, trip.picks) or is_just_back(state, trip.rack.name)
  claim is_safe_step_with(old state, load, state, Load { trip: none, tray_out })
  claim if is_valid_with(old state, load) { collects_nothing(old state, state) }

  var rack = copy trip.rack
  for done, slot in trip.picks {
    invariant rack.name == trip.rack.name and rack.recovered_at == trip.rack.recovered_at
    invariant every other, _ in trip.rack.tubes { trip.picks.has(other) or rack.tubes.has(other) }
    invariant if is_valid_with(old state, load) { collects_nothing(old state, state) }
    invariant is_safe_step_with(
      old state,
      load,
      state,
      unloading(rack, trip.picks[done..], tray_out),
    )

    move_to_tray(edit state, edit rack, slot, proof_only(trip.picks[done..]), tray_out)
  }

  state.put_in_vault(rack)
}

// A list's tray stays in the vault while it's being filled, and has the tubes in the list's order.
// `picks` is what's left to pick, starting with this slot.
fn move_to_tray(
  edit state: State,
  edit rack: Rack,
  slot: Slot,
  picks: ProofOnly<List<Slot>>,
  tray_out: ProofOnly<TrayLoad?>,
) {
  proved require picks.first() == slot
  claim identical(state.machine, old state.machine)
  claim is_safe_step_with(
    old state,
    unloading(old rack, picks, tray_out),
    state,
    unloading(rack, picks[1..], tray_out),
  )
  claim if is_valid_with(old state, unloading(old rack, picks, tray_out)) {
    collects_nothing(old state, state)
  }

  claim before bug(_) {
    not is_valid_with(old state, unloading(old rack, picks, tray_out))
  }

  spec was = unloading(rack, picks, tray_out)
  barcode = rack.barcode_at(slot)
  name = state.list_reserving(barcode)
  list = state.list(name)
  tray_slot = list.index_of(barcode)
  proof validity.next_pick_is_wanted(state, was, name, tray_slot)

  var tray = state.vault.get(list.tray()) else Rack(list.tray())
  move_tube(edit rack, slot, edit tray, tray_slot)
  state.positions.put(barcode, :in_rack(tray.name, tray_slot))
  prove tray.tubes.has(tray_slot)
  state.put_in_vault(tray)
  state.edit_list(name, stored => stored.settle(barcode, :picked))

  spec load = unloading(rack, picks[1..], tray_out)
  prove if is_valid_with(old state, was) {
    validity.is_picked(old state, was, state, load, name, tray_slot)
  }

  proof validity.picking_keeps_it_valid(old state, was, state, load, name, tray_slot)
  proof promises.picking_keeps_promises(old state, was, state, load, name, tray_slot)
}

// ## Terms for the claims

// The pick stands if it could go by itself, and otherwise no list is waiting for it.
spec fn is_judged(state: State, rack: Rack, slot: Slot) -> Bool {
  if planner.is_harmless(rack, [slot]) {
    can_be_picked(state, rack.name, slot)
  } else {
    not is_wanted(state, rack.name, slot)
  }
}

spec fn unloading(rack: Rack, picks: [Slot], tray_out: TrayLoad?) -> Load {
  Load { trip: TripLoad { rack, picks, seconds_left: 0 }, tray_out }
}
