// What the freezer promises of every change, in terms of the States before and after it.
// `State.rules` has each change prove these. None of this runs.
part promises_lemmas

import server/store
import ./deliveries { Delivery }
import ./intakes { arrives_as, least_left_when_shelved }
import ./lists { Entry, has_entry, ListName, TubeList }
import ./machine { Finished, Machine }
import ./racks { Rack, RackName, Slot }
import ./state { Position, State }
import ./tubes { Barcode, Tube }
import ./validity {
  holds_entries, is_valid, is_valid_with, Load, load_after, load_of, TrayLoad, TripLoad, tube_in,
}

pub spec fn keeps_promises(before: State, after: State) -> Bool {
  counts_exposure(before, after)
    and rests_racks(before, after)
    and forgets_no_unfinished_list(before, after)
    and hands_over_when_called(before, after)
    and gives_trays_their_wait(before, after)
    and accepts_what_it_can_give_back(before, after)
    and takes_tubes_in_once(before, after)
    and shelves_what_comes_in(before, after)
}

// The tube that this barcode's record leads to.
pub spec fn tube_of(state: State, load: Load, barcode: Barcode) -> Tube? {
  match state.positions.row(barcode) {
    some(:in_rack(name, slot)) => tube_in(state, load, name, slot)
    some(:collected(tube)) => tube
    none => none
  }
}

// How much warmer than the vault it is where the tube is, in the README's numbers.
spec fn degrees_at(state: State, barcode: Barcode) -> Int {
  some(:in_rack(name, _)) = state.positions.row(barcode) else return 0
  if state.vault.row(name) is not none { return 0 }
  if state.machine.delivery is some(out)
      and out.tray.name == name
      and 5 < out.seconds_left <= 5 + seconds_to_wait(out) {
    60
  } else if state.machine.intake is some(intake) and intake.seconds_left > 5 {
    60
  } else {
    20
  }
}

// At most a second passes. No tube is lost, and each gets just that second's warmth. The record of
// a collected tube never changes, unless it's arriving, which `takes_tubes_in_once` covers.
pub spec fn counts_exposure(before: State, after: State) -> Bool {
  if after.machine.now == before.machine.now {
    keeps_tubes(before, load_of(before.machine), after, load_of(after.machine))
  } else {
    after.machine.now == before.machine.now + 1
      and warms_tubes(before, after, load_of(after.machine))
  }
}

pub spec fn warms_tubes(before: State, after: State, load: Load) -> Bool {
  every barcode: Barcode {
    if not is_arriving(before, after, barcode) {
      keeps_record_if_collected(before, after, barcode)
        and if tube_of(before, load_of(before.machine), barcode) is some(was) {
          tube_of(after, load, barcode) is some(tube)
            and tube.allowance == was.allowance
            and tube.exposure == was.exposure + degrees_at(before, barcode)
        }
    }
  }
}

spec fn keeps_all_collected_records(before: State, after: State) -> Bool {
  every barcode: Barcode { keeps_record_if_collected(before, after, barcode) }
}

spec fn keeps_record_if_collected(before: State, after: State, barcode: Barcode) -> Bool {
  if before.positions.row(barcode) is some(:collected(tube)) {
    after.positions.row(barcode) == :collected(tube)
  }
}

// A rack or a tray that comes back has 120 seconds to recover, and stays in the vault untouched
// until they've passed.
pub spec fn rests_racks(before: State, after: State) -> Bool {
  leaves_recovering_racks_alone(before, after)
    and rack_recovers_on_return(before, after)
    and tray_recovers_on_return(before, after)
}

pub spec fn leaves_recovering_racks_alone(before: State, after: State) -> Bool {
  every name: RackName {
    if before.vault.row(name) is some(rack) and rack.recovered_at > after.machine.now {
      identical(after.vault.row(name), some(rack))
    }
  }
}

// A rack that has had every tube picked isn't kept.
spec fn rack_recovers_on_return(before: State, after: State) -> Bool {
  was = before.machine.trip else return true
  is_still_out = after.machine.trip is some(trip)
    and trip.rack.name == was.rack.name
    and trip.seconds_left == was.seconds_left - (after.machine.now - before.machine.now)
  is_still_out or is_emptied(was.rack, was.picks) or is_just_back(after, was.rack.name)
}

spec fn tray_recovers_on_return(before: State, after: State) -> Bool {
  was = before.machine.delivery else return true
  is_still_out = after.machine.delivery is some(out)
    and out.tray.name == was.tray.name
    and out.seconds_left
      == was.seconds_left - (after.machine.now - before.machine.now) + seconds_gained(was, out)
  is_still_out
    or was.is_called_for
    or was.tray.tubes.is_empty()
    or is_just_back(after, was.tray.name)
}

pub spec fn is_emptied(rack: Rack, picks: [Slot]) -> Bool {
  every slot, _ in rack.tubes { picks.has(slot) }
}

pub spec fn is_just_back(state: State, name: RackName) -> Bool {
  state.vault.row(name) is some(rack) and rack.recovered_at == state.machine.now + 120
}

// An unfinished list isn't forgotten, and goes on asking for the same tubes.
pub spec fn forgets_no_unfinished_list(before: State, after: State) -> Bool {
  every name: ListName {
    if before.lists.row(name) is some(was) and not was.stage.is_finished {
      after.lists.row(name) is some(list) and is_same_list(was, list)
    }
  }
}

// Only the outcomes of tubes that were waiting may differ.
spec fn is_same_list(was: TubeList, list: TubeList) -> Bool {
  list.number == was.number
    and list.entries == was.entries
    and list.items.size == was.items.size
    and every i, item in was.items {
      list.items[i].barcode == item.barcode
        and (item.outcome is :waiting or list.items[i].outcome == item.outcome)
    }
}

// A tray that has been called for stays at the hatch until it's handed over. Then the hatch is
// open, and its list and all of its tubes are recorded as collected. No other tube ever is.
pub spec fn hands_over_when_called(before: State, after: State) -> Bool {
  if before.machine.delivery is some(was)
      and was.is_called_for
      and not is_tray_called_for(after, was.list) {
    after.machine.is_hatch_open() and collects(before, after, was.list, was.tray)
  } else {
    collects_nothing(before, after)
  }
}

// This list's COLLECT has been accepted, and its tray has yet to be handed over.
pub spec fn is_tray_called_for(state: State, list: ListName) -> Bool {
  state.machine.delivery is some(out) and out.list == list and out.is_called_for
}

pub spec fn collects(before: State, after: State, list: ListName, tray: Rack) -> Bool {
  after.lists.row(list)?.stage == :collected and every barcode: Barcode {
    is_collected(after, barcode)
      == (is_collected(before, barcode) or any _, tube in tray.tubes { tube.barcode == barcode })
  }
}

pub spec fn collects_nothing(before: State, after: State) -> Bool {
  every barcode: Barcode {
    if is_collected(after, barcode) { is_collected(before, barcode) }
  }
}

pub spec fn is_collected(state: State, barcode: Barcode) -> Bool {
  state.positions.row(barcode) is some(:collected(_))
}

// A tray leaves the vault with the whole of its wait ahead of it. It may gain a minute, once, at
// the hatch. Otherwise only the clock counts it down, until the tray is back or its caller has it.
pub spec fn gives_trays_their_wait(before: State, after: State) -> Bool {
  seconds = after.machine.now - before.machine.now
  if before.machine.delivery is some(was) and was.seconds_left > seconds {
    match after.machine.delivery {
      some(out) => out.list == was.list
        and out.wait == was.wait
        and out.seconds_left == was.seconds_left - seconds + seconds_gained(was, out)
        and (out.is_held == was.is_held or (seconds == 0 and can_be_held(was)))
      none => was.is_called_for
    }
  } else {
    if after.machine.delivery is some(out) { has_whole_wait_ahead(out) }
  }
}

spec fn seconds_gained(was: Delivery, out: Delivery) -> Int {
  if out.is_held and not was.is_held { 60 } else { 0 }
}

// It's waiting at the hatch and hasn't been held yet. In the README's numbers, each tube can afford
// the rest of the wait and 60 seconds more at 60 degrees, and then 5 seconds back at 20.
pub spec fn can_be_held(out: Delivery) -> Bool {
  seconds_to_go = out.seconds_left - 5
  not out.is_held
    and not out.is_called_for
    and 0 < seconds_to_go <= seconds_to_wait(out)
    and every _, tube in out.tray.tubes {
      tube.exposure + (seconds_to_go + 60) * 60 + 5 * 20 <= tube.allowance
    }
}

// In the README's numbers: 5 seconds out, 120 at the hatch if every tube has 7,400 left and
// otherwise 30, and 5 back.
pub spec fn has_whole_wait_ahead(out: Delivery) -> Bool {
  can_afford_full = every _, tube in out.tray.tubes { tube.exposure + 7_400 <= tube.allowance }
  (out.wait is :full) == can_afford_full
    and not out.is_held
    and out.seconds_left == 5 + seconds_to_wait(out) + 5
}

spec fn seconds_to_wait(out: Delivery) -> Int {
  (if out.wait is :full { 120 } else { 30 }) + if out.is_held { 60 } else { 0 }
}

// Each tube of a STORE that has just been accepted can afford its whole stay, in the README's
// numbers: 5 seconds at 60 degrees and 5 at 20 to come in, one trip that picks the whole tray, and
// a missed short wait.
pub spec fn accepts_what_it_can_give_back(before: State, after: State) -> Bool {
  every name: ListName {
    if before.lists.row(name) is none and after.lists.row(name) is some(list) {
      every entry in list.entries {
        left_on_arrival(entry, before.positions.row(entry.barcode))
          >= 5 * 60 + 5 * 20 + (10 + 2 * list.entries.size) * 20 + 10 * 20 + 30 * 60
      }
    }
  }
}

spec fn left_on_arrival(entry: Entry, position: Position?) -> Int {
  match position {
    some(:collected(was)) => was.allowance - was.exposure - entry.exposure
    else => (entry.allowance else 0) - entry.exposure
  }
}

// The tube is on a STORE that was queued, and is now coming in.
spec fn is_arriving(before: State, after: State, barcode: Barcode) -> Bool {
  after.machine.intake is some(intake)
    and before.lists.row(intake.list) is some(list)
    and list.stage is :queued
    and has_entry(list.entries, barcode)
}

// A STORE only leaves the queue by being loaded, and no list ever goes back to it.
pub spec fn takes_tubes_in_once(before: State, after: State) -> Bool {
  every name: ListName {
    if before.lists.row(name) is some(was) and after.lists.row(name) is some(list) {
      if list.stage is :queued {
        was.stage is :queued
      } else {
        if was.stage is :queued { is_loaded(before, after, name, was) }
      }
    }
  }
}

// Its tray has the whole way in ahead of it, and each tube has gained just the caller's figure.
spec fn is_loaded(before: State, after: State, name: ListName, list: TubeList) -> Bool {
  intake = after.machine.intake else return false
  intake.list == name
    and intake.seconds_left == 10
    and holds_entries(intake.tray, list.entries)
    and every slot, tube in intake.tray.tubes {
      list.entries.get(slot) is some(entry)
        and arrives_as(entry, before.positions.row(entry.barcode), tube)
    }
}

// Only the clock moves a tray that's coming in, until it's shelved.
pub spec fn shelves_what_comes_in(before: State, after: State) -> Bool {
  was = before.machine.intake else return true
  seconds_left = was.seconds_left - (after.machine.now - before.machine.now)
  if seconds_left == 0 { return is_just_stored(after, was.list) }
  after.machine.intake is some(intake)
    and intake.list == was.list
    and intake.seconds_left == seconds_left
}

// Its tray is in the vault with just its tubes, and 120 seconds to recover. Each tube has 240 left
// for a trip by itself, and 2,000 for the short wait.
pub spec fn is_just_stored(state: State, name: ListName) -> Bool {
  state.lists.row(name) is some(list)
    and list.stage is :stored
    and state.vault.row(list.tray()) is some(tray)
    and tray.recovered_at == state.machine.now + 120
    and holds_entries(tray, list.entries)
    and every _, tube in tray.tubes { tube.exposure + 240 + 2_000 <= tube.allowance }
}

// ## Steps that take no time

// Tubes may have been moved, but each is just as it was.
pub spec fn keeps_tubes(before: State, was: Load, after: State, load: Load) -> Bool {
  keeps_all_collected_records(before, after) and every barcode: Barcode {
    if tube_of(before, was, barcode) is some(tube) { tube_of(after, load, barcode) == tube }
  }
}

// No list has been added or forgotten, even a finished one, and no STORE has started loading or
// been reopened.
pub spec fn has_same_lists_and_queue(before: State, after: State) -> Bool {
  every name: ListName {
    if before.lists.row(name) is some(was) {
      after.lists.row(name) is some(list)
        and is_same_list(was, list)
        and (list.stage is :queued) == (was.stage is :queued)
        and if was.stage is :stored { list.stage is :stored }
    } else {
      after.lists.row(name) is none
    }
  }
}

// A step from a valid State leads to a valid one, and breaks no promise.
pub spec fn is_safe_step_with(before: State, was: Load, after: State, load: Load) -> Bool {
  after.machine.now == before.machine.now
    and if is_valid_with(before, was) {
      is_valid_with(after, load)
        and keeps_tubes(before, was, after, load)
        and leaves_recovering_racks_alone(before, after)
        and has_same_lists_and_queue(before, after)
    }
}

pub spec fn is_safe_step(before: State, after: State) -> Bool {
  is_safe_step_with(before, load_of(before.machine), after, load_of(after.machine))
}
