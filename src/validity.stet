// What's true of every State that the server saves. None of this runs: it's only for proofs.
part validity_lemmas

import ./intakes { can_be_loaded }
import ./lists { Entry, Item, ListName, tray_number }
import ./machine { Finished, Machine }
import ./physics { bench_degrees, delivery_warmth, hatch_degrees, recovery_seconds }
import ./planner { has_no_repeats }
import ./racks { is_warmed, Rack, RackName, Slot, slots_per_rack }
import ./state { State }
import ./tubes { Barcode, Tube }

// What's out of the vault. The machine has it, until the scheduler puts it away.
pub spec data Load { trip: TripLoad?, tray_out: TrayLoad? }
pub spec data TripLoad { rack: Rack, picks: List<Slot>, seconds_left: Int }
pub spec data TrayLoad { list: ListName, tray: Rack, is_coming_in: Bool = false }

pub spec fn load_of(machine: Machine) -> Load {
  Load {
    trip: if machine.trip is some(trip) {
      TripLoad { rack: trip.rack, picks: trip.picks, seconds_left: trip.seconds_left }
    } else {
      none
    },
    tray_out: if machine.delivery is some(out) {
      TrayLoad { list: out.list, tray: out.tray }
    } else if machine.intake is some(intake) {
      TrayLoad { list: intake.list, tray: intake.tray, is_coming_in: true }
    } else {
      none
    },
  }
}

// The load just after a tick, when what has come back hasn't yet been put away.
pub spec fn load_after(machine: Machine, finished: Finished) -> Load {
  Load {
    trip: if finished.trip is some(trip) {
      TripLoad { rack: trip.rack, picks: trip.picks, seconds_left: 0 }
    } else {
      load_of(machine).trip
    },
    tray_out: if finished.delivery is some(out) {
      TrayLoad { list: out.list, tray: out.tray }
    } else if finished.intake is some(intake) {
      TrayLoad { list: intake.list, tray: intake.tray, is_coming_in: true }
    } else {
      load_of(machine).tray_out
    },
  }
}

pub spec fn is_valid(state: State) -> Bool { is_valid_with(state, load_of(state.machine)) }

pub spec fn is_valid_with(state: State, load: Load) -> Bool {
  racks_are_apart(state, load)
    and tubes_are_recorded(state, load)
    and records_lead_to_tubes(state, load)
    and lists_are_numbered(state)
    and trays_are_numbered(state, load)
    and tubes_are_reserved_once(state)
    and items_are_in_place(state)
    and entries_are_in_place(state, load)
    and stages_fit_items(state)
    and trays_hold_their_picks(state, load)
    and tray_out_fits_its_list(state, load)
    and trip_fits_the_lists(state, load)
    and recovery_times_are_in_range(state)
}

pub proof fn new_state_is_valid() { claim is_valid(State {}) }

// ## What follows from it

// **Positions.** A tube that's in a slot is in no other, in the vault or out of it, and hasn't been
// collected. Each tube that's on record is in some slot, or else has been collected.
pub proof fn every_tube_is_in_one_position(state: State, barcode: Barcode) {
  require is_valid(state)
  claim every name: RackName {
    every slot: Slot {
      (tube_in(state, load_of(state.machine), name, slot)?.barcode == barcode)
        == (state.positions.row(barcode) == :in_rack(name, slot))
    }
  }
}

// **Trays.** The tray that's sent to the hatch for a list holds each tube that was picked for it,
// in the list's order, and nothing else. None of its tubes is still waiting.
pub proof fn my_tray_holds_my_tubes(state: State, slot: Slot) {
  require is_valid(state)
  claim if state.machine.delivery is some(out) {
    state.lists.row(out.list) is some(list) and match out.tray.tubes.get(slot) {
      some(tube) => list.items.get(slot) is some(item)
        and item.barcode == tube.barcode
        and item.outcome is :picked
      none => list.items.get(slot)?.outcome is none | some(:refused(_))
    }
  }
}

// ## Positions

pub spec fn rack_named(state: State, load: Load, name: RackName) -> Rack? {
  if load.trip is some(trip) and trip.rack.name == name { return trip.rack }
  if load.tray_out is some(out) and out.tray.name == name { return out.tray }
  state.vault.row(name)
}

pub spec fn tube_in(state: State, load: Load, name: RackName, slot: Slot) -> Tube? {
  if rack_named(state, load, name) is some(rack) { rack.tubes.get(slot) } else { none }
}

// A name stands for just one rack, which is in just one place.
spec fn racks_are_apart(state: State, load: Load) -> Bool {
  (every name: RackName {
    if state.vault.row(name) is some(rack) { rack.name == name }
  })
    and (if load.trip is some(trip) { state.vault.row(trip.rack.name) is none })
    and (if load.tray_out is some(out) { state.vault.row(out.tray.name) is none })
    and if load.trip is some(trip) and load.tray_out is some(out) {
      trip.rack.name != out.tray.name
    }
}

// A barcode has one record, so this means that no tube is in two slots, or in one and collected.
spec fn tubes_are_recorded(state: State, load: Load) -> Bool {
  every name: RackName {
    every slot: Slot {
      if tube_in(state, load, name, slot) is some(tube) {
        state.positions.row(tube.barcode) == :in_rack(name, slot)
      }
    }
  }
}

// A slot holds one tube, so this means that no two tubes are recorded in the same one.
spec fn records_lead_to_tubes(state: State, load: Load) -> Bool {
  every barcode: Barcode {
    match state.positions.row(barcode) {
      some(:in_rack(name, slot)) =>
        tube_in(state, load, name, slot) is some(tube) and tube.barcode == barcode
      some(:collected(tube)) => tube.barcode == barcode
      none => true
    }
  }
}

// ## Recovery

// No rack recovers later than `all_recovered_at`, and a tray that's being filled has never been
// out.
spec fn recovery_times_are_in_range(state: State) -> Bool {
  state.machine.now >= 0
    and 0 <= state.all_recovered_at <= state.machine.now + recovery_seconds
    and every name: RackName {
      if state.vault.row(name) is some(rack) {
        rack.recovered_at <= state.all_recovered_at
          and (rack.recovered_at == 0 or not is_tray_in_use(state, name))
      }
    }
}

// ## Lists

// Each list has a number of its own, and so a tray of its own.
spec fn lists_are_numbered(state: State) -> Bool {
  every name: ListName {
    if state.lists.row(name) is some(list) {
      list.number <= state.lists_submitted and every other: ListName {
        other == name or state.lists.row(other)?.number != list.number
      }
    }
  }
}

// No rack has the name of a future list's tray.
spec fn trays_are_numbered(state: State, load: Load) -> Bool {
  every name: RackName {
    if rack_named(state, load, name) is not none and tray_number(name) is some(number) {
      number <= state.lists_submitted
    }
  }
}

// No list names a tube twice, and no two lists reserve the same one.
spec fn tubes_are_reserved_once(state: State) -> Bool {
  every name: ListName {
    if state.lists.row(name) is some(list) {
      has_no_repeated_tube(list.items)
        and has_no_repeated_entry(list.entries)
        and every other: ListName {
          every barcode: Barcode {
            if list.reserves(barcode) and is_reserved_by(state, other, barcode) { other == name }
          }
        }
    }
  }
}

pub spec fn is_reserved_by(state: State, name: ListName, barcode: Barcode) -> Bool {
  state.lists.row(name) is some(list) and list.reserves(barcode)
}

pub spec fn has_no_repeated_tube(items: [Item]) -> Bool {
  every j in 0..items.size {
    every i in 0..j { items[i].barcode != items[j].barcode }
  }
}

pub spec fn has_no_repeated_entry(entries: [Entry]) -> Bool {
  every j in 0..entries.size {
    every i in 0..j { entries[i].barcode != entries[j].barcode }
  }
}

// A tube is where it was when it was asked for until it's picked, and then it's on the list's tray.
spec fn items_are_in_place(state: State) -> Bool {
  every name: ListName {
    if state.lists.row(name) is some(list) and not list.stage.is_finished {
      every i, item in list.items {
        match item.outcome {
          :waiting => state.positions.row(item.barcode) == :in_rack(item.rack, item.slot)
          :picked => state.positions.row(item.barcode) is some(:in_rack(rack, slot))
            and rack == list.tray()
            and slot == i
          :refused(_) => true
        }
      }
    }
  }
}

// A queued STORE has no tray yet, and each of its tubes can still be loaded. Once it's coming in,
// its tray holds its tubes in its order, and no others.
spec fn entries_are_in_place(state: State, load: Load) -> Bool {
  every name: ListName {
    if state.lists.row(name) is some(list) {
      (if list.stage is :queued {
        rack_named(state, load, list.tray()) is none and every entry in list.entries {
          can_be_loaded(entry, state.positions.row(entry.barcode))
        }
      })
        and if list.stage is :coming_in {
          load.tray_out is some(out) and holds_entries(out.tray, list.entries)
        }
    }
  }
}

pub spec fn holds_entries(tray: Rack, entries: [Entry]) -> Bool {
  (every slot, _ in tray.tubes { slot < entries.size }) and every i, entry in entries {
    i < slots_per_rack and tray.tubes.get(i)?.barcode == entry.barcode
  }
}

spec fn stages_fit_items(state: State) -> Bool {
  every name: ListName {
    if state.lists.row(name) is some(list) {
      (list.stage is :gathering) == (any item in list.items { item.outcome is :waiting })
        and (list.stage is :queued | :coming_in | :stored) == (list.entries.size > 0)
        and if list.entries.size == 0 and list.stage is not :gathering {
          (list.stage is :refused) != (any item in list.items { item.outcome is :picked })
        }
    }
  }
}

// A PICK's tray holds nothing but its picks, and until it leaves, each can afford the short wait.
spec fn trays_hold_their_picks(state: State, load: Load) -> Bool {
  every name: ListName {
    if state.lists.row(name) is some(list) and list.stage is :gathering | :ready | :delivering {
      every slot: Slot {
        if tube_in(state, load, list.tray(), slot) is some(tube) {
          list.items.get(slot) is some(item)
            and item.barcode == tube.barcode
            and item.outcome is :picked
            and (list.stage is :delivering
              or tube.exposure + delivery_warmth(:short) <= tube.allowance)
        }
      }
    }
  }
}

// The tray that's out is that of the one list that's being delivered, or is coming in.
spec fn tray_out_fits_its_list(state: State, load: Load) -> Bool {
  (if load.tray_out is some(out) {
    state.lists.row(out.list) is some(list)
      and (if out.is_coming_in { list.stage is :coming_in } else { list.stage is :delivering })
      and list.tray() == out.tray.name
  })
    and every name: ListName {
      if state.lists.row(name) is some(list) and list.stage is :delivering | :coming_in {
        load.tray_out is some(out) and out.list == name
      }
    }
}

// The rack that's out is no unfinished list's tray. Each pick is a tube that a list has reserved,
// and that can afford the rest of the trip and then the short wait.
spec fn trip_fits_the_lists(state: State, load: Load) -> Bool {
  trip = load.trip else return true
  not is_tray_in_use(state, trip.rack.name)
    and has_no_repeats(trip.picks)
    and every slot in trip.picks {
      trip.rack.tubes.get(slot) is some(tube)
        and tube.exposure + trip.seconds_left * bench_degrees + delivery_warmth(:short)
          <= tube.allowance
        and is_reserved(state, tube.barcode)
    }
}

pub spec fn is_reserved(state: State, barcode: Barcode) -> Bool {
  any name: ListName { is_reserved_by(state, name, barcode) }
}

pub spec fn is_tray_in_use(state: State, rack: RackName) -> Bool {
  any name: ListName {
    state.lists.row(name) is some(list) and not list.stage.is_finished and list.tray() == rack
  }
}

// Whether a list is waiting for the tube that was in this slot.
pub spec fn is_wanted(state: State, rack: RackName, slot: Slot) -> Bool {
  any name: ListName {
    state.lists.row(name) is some(list) and any item in list.items {
      item.outcome is :waiting and item.rack == rack and item.slot == slot
    }
  }
}

// The rack is in the vault, and isn't a tray that's in use.
pub spec fn can_be_pulled(state: State, rack: Rack) -> Bool {
  is_valid(state)
    and state.machine.trip is none
    and identical(state.vault.row(rack.name), some(rack))
    and not is_tray_in_use(state, rack.name)
}

// The slot holds a tube that a list has reserved, and isn't in a tray that's in use.
pub spec fn can_be_picked(state: State, rack: RackName, slot: Slot) -> Bool {
  not is_tray_in_use(state, rack)
    and tube_in(state, load_of(state.machine), rack, slot) is some(tube)
    and is_reserved(state, tube.barcode)
}
