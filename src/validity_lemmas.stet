// Why a tick's larger steps keep a State valid.
part of validity

pub proof fn wanted_tube_is_there(state: State, rack: RackName, slot: Slot) {
  claim if is_valid(state) and is_wanted(state, rack, slot) { can_be_picked(state, rack, slot) }

  prove every name: ListName {
    if is_valid(state)
        and is_wanted(state, rack, slot)
        and state.lists.row(name) is some(list)
        and not list.stage.is_finished {
      list.tray() != rack
    }
  } by {
    tray_is_reserved(state, load_of(state.machine), name, slot)
  }
}

// Whatever is on an unfinished list's tray is reserved by that list, which isn't waiting for it.
pub proof fn tray_is_reserved(state: State, load: Load, name: ListName, slot: Slot) {
  claim if is_valid_with(state, load)
      and state.lists.row(name) is some(list)
      and not list.stage.is_finished
      and tube_in(state, load, list.tray(), slot) is some(tube) {
    list.reserves(tube.barcode)
      and every item in list.items { item.barcode != tube.barcode or item.outcome is :picked }
  }

  if is_valid_with(state, load)
      and state.lists.row(name) is some(list)
      and list.stage is :coming_in
      and tube_in(state, load, list.tray(), slot) is some(tube) {
    prove slot < list.entries.size and list.entries[slot].barcode == tube.barcode
  }
}

pub proof fn ready_tray_is_shelved(state: State, name: ListName) {
  claim if is_valid(state) and state.lists.row(name) is some(list) and list.stage is :ready {
    state.vault.row(list.tray()) is some(tray) and tray.can_take(delivery_warmth(:short))
  }
}

// The same racks are out, for the same reasons, and one second has warmed them.
pub spec fn is_a_second_later(before: Load, after: Load) -> Bool {
  trips_match = match (before.trip, after.trip) {
    (some(was), some(trip)) => is_warmed(was.rack, trip.rack, bench_degrees)
      and trip.picks == was.picks
      and trip.seconds_left == was.seconds_left - 1
    (none, none) => true
    else => false
  }

  trips_match and match (before.tray_out, after.tray_out) {
    (some(was), some(out)) => out.list == was.list
      and out.is_coming_in == was.is_coming_in
      and (is_warmed(was.tray, out.tray, bench_degrees)
        or is_warmed(was.tray, out.tray, hatch_degrees))
    (none, none) => true
    else => false
  }
}

pub proof fn warming_keeps_it_valid(before: State, after: State, load: Load) {
  require identical(after, State { ..before, machine: after.machine })
  require after.machine.now == before.machine.now + 1
  require is_a_second_later(load_of(before.machine), load)
  claim if is_valid(before) { is_valid_with(after, load) }
}

// The trip's next pick is this item of this list.
pub spec fn is_next_pick(state: State, load: Load, name: ListName, index: Slot) -> Bool {
  load.trip is some(trip)
    and trip.picks.first() is some(slot)
    and trip.rack.tubes.get(slot) is some(tube)
    and state.lists.row(name) is some(list)
    and list.reserves(tube.barcode)
    and list.items.get(index)?.barcode == tube.barcode
}

// The list is waiting for that tube, and its tray has room for it.
pub proof fn next_pick_is_wanted(state: State, load: Load, name: ListName, index: Slot) {
  claim if is_valid_with(state, load) and is_next_pick(state, load, name, index) {
    state.lists.row(name) is some(list)
      and list.stage is :gathering
      and list.items[index].outcome is :waiting
      and identical(rack_named(state, load, list.tray()), state.vault.row(list.tray()))
      and load.trip?.rack.name != list.tray()
      and load.tray_out?.tray.name != list.tray()
      and tube_in(state, load, list.tray(), index) is none
  }
}

// The next pick has gone from its rack to that list's tray, and nothing else has changed.
pub spec fn is_picked(
  before: State,
  was: Load,
  after: State,
  load: Load,
  name: ListName,
  index: Slot,
) -> Bool {
  old_trip = was.trip else return false
  trip = load.trip else return false
  slot = old_trip.picks.first() else return false
  tube = old_trip.rack.tubes.get(slot) else return false
  old_list = before.lists.row(name) else return false
  list = after.lists.row(name) else return false
  tray = old_list.tray()

  is_next_pick(before, was, name, index)
    and old_trip.seconds_left == 0
    and trip.seconds_left == 0
    and trip.picks == old_trip.picks[1..]
    and trip.rack.name == old_trip.rack.name
    and identical(load.tray_out, was.tray_out)
    and after.lists_submitted == before.lists_submitted
    and after.vault.differs_only_at(before.vault, tray)
    and after.vault.row(tray)?.name == tray
    and after.vault.row(tray)?.recovered_at == (before.vault.row(tray)?.recovered_at else 0)
    and after.all_recovered_at == before.all_recovered_at
    and after.machine.now == before.machine.now
    and (every other: Slot {
      trip.rack.tubes.get(other)
        == if other == slot { none } else { old_trip.rack.tubes.get(other) }
    })
    and (every other: Slot {
      tube_in(after, load, tray, other)
        == if other == index { tube } else { tube_in(before, was, tray, other) }
    })
    and after.positions.differs_only_at(before.positions, tube.barcode)
    and after.positions.row(tube.barcode) == :in_rack(tray, index)
    and after.lists.differs_only_at(before.lists, name)
    and list.number == old_list.number
    and list.entries == old_list.entries
    and list.items.size == old_list.items.size
    and (every i in 0..list.items.size {
      list.items[i]
        == if i == index {
          Item { ..old_list.items[i], outcome: :picked }
        } else {
          old_list.items[i]
        }
    })
    and list.stage
      == if any item in list.items { item.outcome is :waiting } { :gathering } else { :ready }
}

pub proof fn picking_keeps_it_valid(
  before: State,
  was: Load,
  after: State,
  load: Load,
  name: ListName,
  index: Slot,
) {
  claim if is_valid_with(before, was) and is_picked(before, was, after, load, name, index) {
    is_valid_with(after, load)
  }

  if is_valid_with(before, was) and is_picked(before, was, after, load, name, index) {
    next_pick_is_wanted(before, was, name, index)
    prove racks_are_apart(after, load)
    prove tubes_are_recorded(after, load)
    prove records_lead_to_tubes(after, load)
    prove lists_are_numbered(after)
    prove every other: ListName {
      every barcode: Barcode {
        is_reserved_by(after, other, barcode) == is_reserved_by(before, other, barcode)
      }
    }

    prove tubes_are_reserved_once(after)
    prove items_are_in_place(after)
    prove entries_are_in_place(after, load)
    prove trays_hold_their_picks(after, load)
    prove trip_fits_the_lists(after, load)
  }
}
