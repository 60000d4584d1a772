// Why a tick keeps the promises.
part of promises

// ## Passing a second

// This is what the machine has just brought back.
pub spec fn is_fresh_from(machine: Machine, finished: Finished) -> Bool {
  (if finished.trip is some(trip) {
    machine.trip is none and trip.rack.recovered_at == machine.now + 120
  })
    and (if finished.delivery is some(out) {
      machine.delivery is none
        and machine.intake is none
        and (out.was_collected or out.tray.recovered_at == machine.now + 120)
    })
    and if finished.intake is some(intake) {
      finished.trip is none
        and finished.delivery is none
        and machine.trip is none
        and machine.delivery is none
        and machine.intake is none
        and intake.tray.recovered_at == machine.now + 120
        and intake.tray.can_take(least_left_when_shelved())
    }
}

// What the machine brought back is now recovering in the vault, unless it was emptied or collected.
pub spec fn is_put_away(before: State, finished: Finished, after: State) -> Bool {
  was = load_after(before.machine, finished)
  identical(after.machine, before.machine)
    and is_safe_step_with(before, was, after, load_of(after.machine))
    and if is_valid_with(before, was) {
      (if finished.trip is some(trip) {
        is_emptied(trip.rack, trip.picks) or is_just_back(after, trip.rack.name)
      })
        and (if finished.intake is some(intake) { is_just_stored(after, intake.list) })
        and (if finished.delivery is some(out) {
          out.was_collected or out.tray.tubes.is_empty() or is_just_back(after, out.tray.name)
        })
        and if finished.delivery is some(out) and out.was_collected {
          collects(before, after, out.list, out.tray)
        } else {
          collects_nothing(before, after)
        }
    }
}

// The machine has run for a second, and nothing else has changed.
spec fn has_ticked(before: State, after: State, finished: Finished) -> Bool {
  load = load_after(after.machine, finished)
  identical(after, State { ..before, machine: after.machine })
    and after.machine.now == before.machine.now + 1
    and is_fresh_from(after.machine, finished)
    and validity.is_a_second_later(load_of(before.machine), load)
    and (if before.machine.intake is some(was) {
      load.tray_out is some(out)
        and racks.is_warmed(was.tray, out.tray, if was.is_at_hatch() { 60 } else { 20 })
        and match finished.intake {
          some(_) => was.seconds_left == 1
          none => after.machine.intake?.seconds_left == was.seconds_left - 1
        }
    })
    and if before.machine.delivery is some(was) {
      load.tray_out is some(out)
        and racks.is_warmed(was.tray, out.tray, if was.is_at_hatch() { 60 } else { 20 })
        and match finished.delivery {
          some(done) => done.was_collected == was.is_called_for
            and (done.was_collected or was.seconds_left == 1)
            and (after.machine.is_hatch_open() or not done.was_collected)
          none => after.machine.delivery?.seconds_left == was.seconds_left - 1
            and after.machine.delivery?.is_called_for == was.is_called_for
            and after.machine.delivery?.wait == was.wait
            and after.machine.delivery?.is_held == was.is_held
        }
    }
}

pub proof fn a_second_keeps_them(before: State, ticked: State, finished: Finished, after: State) {
  require has_ticked(before, ticked, finished)
  require is_put_away(ticked, finished, after)
  claim if is_valid(before) { is_valid(after) and keeps_promises(before, after) }
  claim if is_valid(before) { has_same_lists_and_queue(before, after) }

  if is_valid(before) {
    load = load_after(ticked.machine, finished)
    validity.warming_keeps_it_valid(before, ticked, load)
    prove warms_tubes(before, ticked, load)
    prove counts_exposure(before, after)
    prove leaves_recovering_racks_alone(before, after)
    prove rack_recovers_on_return(before, after)
    prove tray_recovers_on_return(before, after)
    prove hands_over_when_called(before, after)
    prove takes_tubes_in_once(before, after)
    prove shelves_what_comes_in(before, after)
  }
}

// ## Starting a job

// Like a safe step, except that a queued STORE may have been loaded.
pub spec fn starts_a_job(before: State, after: State) -> Bool {
  intake = after.machine.intake else return is_safe_step(before, after)
  after.machine.now == before.machine.now
    and if is_valid(before) { is_valid(after) and loads(before, after, intake.list) }
}

pub proof fn starting_a_job_keeps_them(before: State, middle: State, after: State) {
  require middle.machine.is_robot_free() and starts_a_job(middle, after)
  require middle.machine.now == before.machine.now + 1
  require collects_nothing(middle, after) and gives_trays_their_wait(middle, after)
  require if middle.machine.delivery is some(was) { identical(after.machine.delivery, some(was)) }
  require if is_valid(before) {
    is_valid(middle) and has_same_lists_and_queue(before, middle)
  }

  claim if is_valid(before) and keeps_promises(before, middle) { keeps_promises(before, after) }

  if is_valid(before) and keeps_promises(before, middle) {
    prove every barcode: Barcode { not is_arriving(before, middle, barcode) }
    prove keeps_all_collected_records(before, middle)
    if after.machine.intake is some(intake) {
      loading_keeps_them(before, middle, after, intake.list)
    } else {
      prove counts_exposure(before, after)
      prove leaves_recovering_racks_alone(before, after)
      prove forgets_no_unfinished_list(before, after)
      prove hands_over_when_called(before, after)
      prove takes_tubes_in_once(before, after)
      prove shelves_what_comes_in(before, after)
    }
  }
}

// ## Loading a STORE

// This STORE's tubes have gone on record, on the tray that's coming in, and nothing else has
// changed.
pub spec fn loads(before: State, after: State, name: ListName) -> Bool {
  list = before.lists.row(name) else return false
  intake = after.machine.intake else return false
  identical(after, State {
    ..before,
    machine: after.machine,
    positions: after.positions,
    lists: after.lists,
  })
    and before.machine.trip is none
    and before.machine.delivery is none
    and before.machine.intake is none
    and after.machine.now == before.machine.now
    and list.stage is :queued
    and after.lists.differs_only_at(before.lists, name)
    and after.lists.row(name) == TubeList { ..list, stage: :coming_in }
    and intake.tray.name == list.tray()
    and is_loaded(before, after, name, list)
    and records_arrival(before.positions, after.positions, intake.tray)
}

// The tray's tubes are recorded in their slots, and no other record changes.
pub spec fn records_arrival(
  before: store.Table<Barcode, Position>,
  after: store.Table<Barcode, Position>,
  tray: Rack,
) -> Bool {
  every barcode: Barcode {
    if any _, tube in tray.tubes { tube.barcode == barcode } {
      any slot, tube in tray.tubes {
        tube.barcode == barcode and after.row(barcode) == :in_rack(tray.name, slot)
      }
    } else {
      after.row(barcode) == before.row(barcode)
    }
  }
}

// Only the records of this STORE's own tubes change, and none of those was in the freezer.
proof fn loading_touches_only_its_own(before: State, after: State, name: ListName) {
  require is_valid(before) and loads(before, after, name)
  claim every barcode: Barcode {
    if validity.is_reserved_by(before, name, barcode) {
      before.positions.row(barcode) is none | some(:collected(_))
    } else {
      after.positions.row(barcode) == before.positions.row(barcode)
    }
  }
}

pub proof fn loading_keeps_it_valid(before: State, after: State, name: ListName) {
  claim if is_valid(before) and loads(before, after, name) { is_valid(after) }

  if is_valid(before) and loads(before, after, name) {
    load = load_of(after.machine)
    loading_touches_only_its_own(before, after, name)
    prove every other: ListName {
      every barcode: Barcode {
        validity.is_reserved_by(after, other, barcode)
          == validity.is_reserved_by(before, other, barcode)
      }
    }

    prove every other: ListName {
      if other != name and before.lists.row(other) is some(list) and not list.stage.is_finished {
        every entry in list.entries {
          list.reserves(entry.barcode)
            and after.positions.row(entry.barcode) == before.positions.row(entry.barcode)
        }
      }
    }
  }
}

proof fn loading_keeps_them(before: State, middle: State, after: State, name: ListName) {
  require is_valid(before) and is_valid(middle) and middle.machine.now == before.machine.now + 1
  require keeps_promises(before, middle)
    and has_same_lists_and_queue(before, middle)
    and keeps_all_collected_records(before, middle)
  require middle.machine.is_robot_free()
    and loads(middle, after, name)
    and collects_nothing(middle, after)
  claim keeps_promises(before, after)

  loading_touches_only_its_own(middle, after, name)
  prove every barcode: Barcode {
    is_arriving(before, after, barcode) == validity.is_reserved_by(middle, name, barcode)
  }

  prove every barcode: Barcode {
    if is_arriving(before, after, barcode) {
      middle.positions.row(barcode) == before.positions.row(barcode)
    }
  }

  prove every barcode: Barcode {
    if not is_arriving(before, after, barcode) {
      tube_of(after, load_of(after.machine), barcode)
        == tube_of(middle, load_of(middle.machine), barcode)
    }
  }

  prove counts_exposure(before, after)
  prove leaves_recovering_racks_alone(before, after)
  prove forgets_no_unfinished_list(before, after)
  prove hands_over_when_called(before, after)
  prove before.lists.row(name) is some(list) and is_loaded(before, after, name, list)
  prove takes_tubes_in_once(before, after)
  prove shelves_what_comes_in(before, after)
}

// ## Picking and handing over

pub proof fn picking_keeps_promises(
  before: State,
  was: Load,
  after: State,
  load: Load,
  name: ListName,
  index: Slot,
) {
  claim if is_valid_with(before, was)
      and validity.is_picked(before, was, after, load, name, index) {
    keeps_tubes(before, was, after, load)
      and leaves_recovering_racks_alone(before, after)
      and has_same_lists_and_queue(before, after)
  }

  validity.next_pick_is_wanted(before, was, name, index)
}

// The tray's tubes are recorded as collected, and no other record changes.
pub spec fn records_collection(
  before: store.Table<Barcode, Position>,
  after: store.Table<Barcode, Position>,
  tray: Rack,
) -> Bool {
  every barcode: Barcode {
    if any _, tube in tray.tubes { tube.barcode == barcode } {
      any _, tube in tray.tubes {
        tube.barcode == barcode and after.row(barcode) == :collected(tube)
      }
    } else {
      after.row(barcode) == before.row(barcode)
    }
  }
}

pub proof fn handing_over_is_safe(before: State, after: State, trip: TripLoad?, out: TrayLoad) {
  require identical(after, State { ..before, positions: after.positions, lists: after.lists })
  require records_collection(before.positions, after.positions, out.tray) and not out.is_coming_in
  require after.lists.differs_only_at(before.lists, out.list)
  require before.lists.row(out.list) is some(list)
    and after.lists.row(out.list) == TubeList { ..list, stage: :collected }
  claim is_safe_step_with(before, Load { trip, tray_out: out }, after, Load {
    trip,
    tray_out: none,
  })

  was = Load { trip, tray_out: out }
  load = Load { trip, tray_out: none }
  if is_valid_with(before, was) {
    prove every slot, tube in out.tray.tubes { tube_in(before, was, out.tray.name, slot) == tube }
    prove every slot, tube in out.tray.tubes {
      before.positions.row(tube.barcode) == :in_rack(out.tray.name, slot)
    }

    prove every barcode: Barcode {
      if before.positions.row(barcode) is some(:in_rack(name, slot)) and name == out.tray.name {
        out.tray.tubes.get(slot) is some(tube)
          and tube.barcode == barcode
          and after.positions.row(barcode) == :collected(tube)
      } else {
        after.positions.row(barcode) == before.positions.row(barcode)
      }
    }

    prove every name: RackName {
      if name != out.tray.name {
        identical(validity.rack_named(after, load, name), validity.rack_named(before, was, name))
      } else {
        validity.rack_named(after, load, name) is none
      }
    }

    prove keeps_tubes(before, was, after, load)
    prove every slot, tube in out.tray.tubes {
      validity.is_reserved_by(before, out.list, tube.barcode)
    } by {
      validity.tray_is_reserved(before, was, out.list, slot)
    }

    prove every barcode: Barcode {
      validity.is_reserved_by(before, out.list, barcode)
        or after.positions.row(barcode) == before.positions.row(barcode)
    }

    prove is_valid_with(after, load)
  }
}
