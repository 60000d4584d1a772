// Runs the freezer: it gives the robot its next job, and puts away what the robot brings back.
import server/store
import ./bugs { bug }
import ./intakes { arrives_as, arriving_tube, can_come_in }
import ./lists { ListName, TubeList }
import ./machine { Finished, FinishedDelivery, FinishedIntake, FinishedTrip, Machine }
import ./physics { delivery_warmth, recovery_seconds }
import ./planner
import ./promises {
  collects, collects_nothing, gives_trays_their_wait, is_emptied, is_fresh_from, is_just_back,
  is_just_stored, is_put_away, is_safe_step, is_safe_step_with, keeps_lists, keeps_promises,
  starts_a_job,
}
import ./racks { move_tube, Rack, RackName, Slot }
import ./state { Position, State }
import ./tubes { Barcode, Tube }
import ./validity {
  can_be_picked, is_tray_in_use, is_valid, is_valid_with, is_wanted, Load, load_after, load_of,
  TrayLoad, TripLoad,
}

// Lets one second pass on the freezer's clock.
pub fn tick(edit state: State) {
  claim if is_valid(old state) { is_valid(state) and keeps_promises(old state, state) }

  // **No stalls.** A tick that stopped at a bug would do so on every try. From a valid State, none
  // does. This leaves out the compiler's guards, as on the clock's overflow, and the store's
  // panics.
  claim before bug(_) { not is_valid(old state) }

  // **Deliveries.** A tray only leaves if its tubes can afford at least the short wait at the
  // hatch.
  claim before Machine.start_delivery(_, _, tray) {
    if is_valid(old state) { tray.can_take(delivery_warmth(:short)) }
  }

  was_coming_in = state.machine.intake is not none
  pass_second(edit state)
  spec middle = state
  if state.machine.is_robot_free() {
    start_next_job(edit state, has_just_stored: was_coming_in)
    proof promises.starting_a_job_keeps_them(old state, middle, state)
  }
}

fn pass_second(edit state: State) {
  claim if is_valid(old state) { is_valid(state) and keeps_promises(old state, state) }
  claim if is_valid(old state) { keeps_lists(old state, state) }

  finished = state.machine.tick()
  spec ticked = state
  proof validity.warming_keeps_it_valid(old state, ticked, load_after(state.machine, finished))
  put_away(edit state, finished)
  proof promises.a_second_keeps_them(old state, ticked, finished, state)
}

// Whether more time would change nothing, until another list comes.
pub fn is_at_rest(state: State) -> Bool {
  // **Rest.** The clock doesn't stop while a rack is recovering.
  claim if is_valid(state) and result {
    every name: RackName {
      if state.vault.row(name) is some(rack) { rack.recovered_at <= state.machine.now }
    }
  }

  state.machine.now >= state.all_recovered_at
    and not state.machine.is_hatch_open()
    and state.unfinished_lists() == 0
}

// ## Starting a job

fn start_next_job(edit state: State, has_just_stored: Bool) {
  proved require state.machine.is_robot_free()
  claim if old state.machine.delivery is some(was) { identical(state.machine.delivery, some(was)) }
  claim starts_a_job(old state, state) and gives_trays_their_wait(old state, state)
  claim collects_nothing(old state, state)

  if state.machine.delivery is none and next_store(state, has_just_stored) is some(name) {
    start_intake(edit state, name)
  } else if state.machine.delivery is none and next_ready_list(state) is some(name) {
    start_delivery(edit state, name)
  } else {
    start_next_trip(edit state)
  }
}

// The oldest queued STORE goes first, but picks get a turn between two of them.
fn next_store(state: State, has_just_stored: Bool) -> ListName? {
  proved require state.machine.is_robot_free()
  claim if result is some(name) { state.lists.row(name)?.stage == :queued }

  // **Turns.** The oldest queued STORE goes. It only waits just after another has been shelved, and
  // always does then if a tray is ready.
  claim every name: ListName {
    if state.lists.row(name) is some(list) and list.stage is :queued {
      match result {
        some(first) => state.lists.row(first) is some(oldest) and oldest.number <= list.number
        none => has_just_stored
      }
    }
  }

  claim every name: ListName {
    if has_just_stored and state.lists.row(name)?.stage == :ready { result is none }
  }

  oldest = try state.lists.all_by(it => it.queued).limit(1).keys().first()
  if has_just_stored and is_picking_due(state) { none } else { oldest }
}

// With no tray out, a rack that's wanted and has recovered gets either a trip or a refusal.
fn is_picking_due(state: State) -> Bool {
  proved require state.machine.is_robot_free()
  claim before bug(_) { not is_valid(state) }

  next_ready_list(state) is not none or next_rack(state) is not none
}

// The tubes go on record, with the caller's figures, in the same change that opens the hatch.
fn start_intake(edit state: State, name: ListName) {
  proved require state.machine.is_robot_free() and state.machine.delivery is none
  proved require state.lists.row(name)?.stage == :queued
  claim state.machine.intake?.list == name and starts_a_job(old state, state)
  claim collects_nothing(old state, state)
  claim before bug(_) { not is_valid(old state) }

  tray = loaded_tray(state.list(name), state.positions)
  record_arrivals(edit state.positions, tray)
  state.machine.start_intake(name, tray)
  state.edit_list(name, list => { list.stage = :coming_in })
  prove if is_valid(old state) { promises.loads(old state, state, name) }
  proof promises.loading_keeps_it_valid(old state, state, name)
}

// An earlier release may have queued tubes that can only afford a trip for one, and they still go
// in.
fn loaded_tray(list: TubeList, positions: store.Table<Barcode, Position>) -> Rack {
  claim result.name == list.tray() and result.can_take(2_640)
  claim every i in 0..list.entries.size { result.tubes.has(i) }
  claim every slot, tube in result.tubes {
    list.entries.get(slot) is some(entry) and arrives_as(entry, positions.row(entry.barcode), tube)
  }

  claim before bug(_) {
    any entry in list.entries {
      not can_come_in(entry, positions.row(entry.barcode), picks: 1)
    }
  }

  var tubes = Map<Slot, Tube>()
  for slot, entry in list.entries {
    tubes[slot] = arriving_tube(entry, positions.get(entry.barcode), picks: 1) catch _ {
      bug("a queued tube is reserved, so it's as it was when it was accepted")
    }
  }

  Rack(list.tray(), tubes)
}

fn record_arrivals(edit positions: store.Table<Barcode, Position>, tray: Rack) {
  claim promises.records_arrival(old positions, positions, tray)

  for slot, tube in tray.tubes { positions.put(tube.barcode, :in_rack(tray.name, slot)) }
}

fn next_ready_list(state: State) -> ListName? {
  claim if result is some(name) { state.lists.row(name)?.stage == :ready }

  // **Order.** Of the trays that are ready, the oldest list's goes first.
  claim every name: ListName {
    if state.lists.row(name) is some(list) and list.stage is :ready {
      result is some(first)
        and state.lists.row(first) is some(oldest)
        and oldest.number <= list.number
    }
  }

  state.lists.all_by(it => it.ready).limit(1).keys().first()
}

fn start_delivery(edit state: State, name: ListName) {
  proved require state.machine.is_robot_free() and state.machine.delivery is none
  proved require state.lists.row(name)?.stage == :ready
  claim is_safe_step(old state, state) and gives_trays_their_wait(old state, state)
  claim before bug(_) { not is_valid(old state) }

  proof validity.ready_tray_is_shelved(state, name)
  tray = state.vault.get(state.list(name).tray()) else bug("a ready list's tray is in the vault")
  state.vault.remove(tray.name)
  state.machine.start_delivery(name, tray)
  state.edit_list(name, list => { list.stage = :delivering })
}

fn start_next_trip(edit state: State) {
  proved require state.machine.is_robot_free()
  claim is_safe_step(old state, state)
  claim before bug(_) { not is_valid(old state) }

  // **Refusing.** Of the picks that it finds for a rack, no list is left waiting for one that can
  // never be made.
  claim every wanted_slots(_, rack) returned wanted {
    every slot in wanted {
      if is_valid(old state) and is_wanted(state, rack.name, slot) {
        planner.is_harmless(rack, [slot])
      }
    }
  }

  rack = next_rack(state) else return
  wanted = wanted_slots(state, rack)
  prove every slot in wanted {
    if is_valid(state) { can_be_picked(state, rack.name, slot) }
  } by {
    validity.wanted_tube_is_there(state, rack.name, slot)
  }

  refuse_impossible_picks(edit state, rack, wanted)
  picks = planner.choose_picks(rack, wanted)
  if picks.is_empty() { return }

  // Shorter trips mustn't go ahead meanwhile, or their trays could keep a long one waiting forever.
  if not state.machine.has_time_for_trip(picks.size) { return }

  pull_rack(edit state, rack, picks)
}

fn pull_rack(edit state: State, take rack: Rack, take picks: List<Slot>) {
  proved require state.machine.is_robot_free() and state.machine.has_time_for_trip(picks.size)
  proved require rack.recovered_at <= state.machine.now
  proved require planner.is_harmless(rack, picks) and planner.has_no_repeats(picks)
  claim if can_be_pulled(old state, rack)
      and (every slot in picks { can_be_picked(old state, rack.name, slot) }) {
    is_safe_step(old state, state)
  }

  state.vault.remove(rack.name)
  state.machine.start_trip(rack, picks)
}

// Returns the first rack that has recovered, of those that the oldest lists are waiting for.
fn next_rack(state: State) -> Rack? {
  claim before bug(_) { not (is_valid(state) and state.machine.trip is none) }
  claim if result is some(rack) { rack.recovered_at <= state.machine.now }
  claim if is_valid(state) and result is some(rack) {
    identical(state.vault.row(rack.name), some(rack))
  }

  for row in state.lists.all_by(it => it.gathering) {
    for item in row.value().items {
      if item.outcome is not :waiting { continue }
      prove is_wanted(state, item.rack, item.slot)
      proof validity.wanted_tube_is_there(state, item.rack, item.slot)
      rack = state.vault.get(item.rack) else bug("a waiting tube's rack is in the vault")
      if rack.recovered_at <= state.machine.now { return rack }
    }
  }

  none
}

// Returns what all the lists want from a rack, oldest list first, so that they can share one trip.
fn wanted_slots(state: State, rack: Rack) -> List<Slot> {
  claim every slot in result { is_wanted(state, rack.name, slot) }
  claim planner.has_no_repeats(result)
  claim before bug(_) {
    not (is_valid(state) and identical(state.vault.row(rack.name), some(rack)))
  }

  var slots = List<Slot>()
  for row in state.lists.all_by(it => it.waiting_for).under(rack.name) {
    asked = row.value().slots_wanted_from(rack.name)
    for slot in planner.most_fragile_first(rack, asked) { slots.push_unique(slot) }
  }

  slots
}

// Refuses each pick that a trip by itself couldn't afford. That's final, because exposure never
// goes down.
fn refuse_impossible_picks(edit state: State, rack: Rack, wanted: [Slot]) {
  proved require planner.has_no_repeats(wanted)
  proved require if is_valid(state) {
    can_be_pulled(state, rack) and every slot in wanted { can_be_picked(state, rack.name, slot) }
  }

  claim is_safe_step(old state, state) and identical(state.machine, old state.machine)
  claim if is_valid(old state) {
    can_be_pulled(state, rack) and every slot in wanted { is_judged(state, rack, slot) }
  }

  claim before bug(_) { not is_valid(old state) }

  for done, slot in wanted {
    invariant is_safe_step(old state, state) and identical(state.machine, old state.machine)
    invariant if is_valid(old state) {
      can_be_pulled(state, rack)
        and (every i in 0..done { is_judged(state, rack, wanted[i]) })
        and every i in done..wanted.size { can_be_picked(state, rack.name, wanted[i]) }
    }

    protects = planner.obstacle(rack, [slot]) else continue
    refuse_pick(edit state, rack, slot, protects)
  }
}

// The rack is in the vault, and isn't a tray that's in use.
spec fn can_be_pulled(state: State, rack: Rack) -> Bool {
  is_valid(state)
    and state.machine.trip is none
    and identical(state.vault.row(rack.name), some(rack))
    and not is_tray_in_use(state, rack.name)
}

// The pick stands if it could go by itself, and otherwise no list is waiting for it.
spec fn is_judged(state: State, rack: Rack, slot: Slot) -> Bool {
  if planner.is_harmless(rack, [slot]) {
    can_be_picked(state, rack.name, slot)
  } else {
    not is_wanted(state, rack.name, slot)
  }
}

fn refuse_pick(edit state: State, rack: Rack, slot: Slot, protects: Barcode) {
  proved require not planner.is_harmless(rack, [slot])
  claim if can_be_pulled(old state, rack) {
    can_be_pulled(state, rack) and is_safe_step(old state, state) and is_judged(state, rack, slot)
  }

  claim identical(state.machine, old state.machine)
  claim before bug(_) {
    not (can_be_pulled(old state, rack) and can_be_picked(old state, rack.name, slot))
  }

  claim every other: Slot {
    if can_be_pulled(old state, rack) and other != slot {
      can_be_picked(state, rack.name, other) == can_be_picked(old state, rack.name, other)
        and if is_wanted(state, rack.name, other) { is_wanted(old state, rack.name, other) }
    }
  }

  barcode = rack.barcode_at(slot)
  state.edit_list(state.list_reserving(barcode), list => list.settle(barcode, :refused(protects)))
}

// ## Finishing a job

fn put_away(edit state: State, finished: Finished) {
  proved require is_fresh_from(state.machine, finished)
  claim is_put_away(old state, finished, state)

  spec tray_out = load_after(state.machine, finished).tray_out
  if finished.trip is some(trip) { finish_trip(edit state, trip, proof_only(tray_out)) }
  if finished.delivery is some(out) {
    if out.was_collected { hand_over(edit state, out) } else { shelve_tray(edit state, out) }
  }

  if finished.intake is some(intake) { finish_intake(edit state, intake) }
}

// `tray_out` may have just left the machine too.
fn finish_trip(edit state: State, trip: FinishedTrip, tray_out: ProofOnly<TrayLoad?>) {
  spec load = unloading(trip.rack, trip.picks, tray_out)
  proved require trip.rack.recovered_at == state.machine.now + recovery_seconds
  claim identical(state.machine, old state.machine)
  claim is_emptied(trip.rack, trip.picks) or is_just_back(state, trip.rack.name)
  claim is_safe_step_with(old state, load, state, Load { trip: none, tray_out })
  claim if is_valid_with(old state, load) { collects_nothing(old state, state) }

  var rack = copy trip.rack
  for done, slot in trip.picks {
    invariant rack.name == trip.rack.name and rack.recovered_at == trip.rack.recovered_at
    invariant every other, _ in trip.rack.tubes { trip.picks.has(other) or rack.tubes.has(other) }
    invariant if is_valid_with(old state, load) { collects_nothing(old state, state) }
    invariant is_safe_step_with(
      old state,
      load,
      state,
      unloading(rack, trip.picks[done..], tray_out),
    )

    move_to_tray(edit state, edit rack, slot, proof_only(trip.picks[done..]), tray_out)
  }

  state.all_recovered_at = rack.recovered_at
  state.shelve(rack)
}

spec fn unloading(rack: Rack, picks: [Slot], tray_out: TrayLoad?) -> Load {
  Load { trip: TripLoad { rack, picks, seconds_left: 0 }, tray_out }
}

// A list's tray stays in the vault while it's being filled, and has the tubes in the list's order.
// `picks` is what's left to pick, starting with this slot.
fn move_to_tray(
  edit state: State,
  edit rack: Rack,
  slot: Slot,
  picks: ProofOnly<List<Slot>>,
  tray_out: ProofOnly<TrayLoad?>,
) {
  proved require picks.first() == slot
  claim identical(state.machine, old state.machine)
  claim is_safe_step_with(
    old state,
    unloading(old rack, picks, tray_out),
    state,
    unloading(rack, picks[1..], tray_out),
  )
  claim if is_valid_with(old state, unloading(old rack, picks, tray_out)) {
    collects_nothing(old state, state)
  }

  claim before bug(_) {
    not is_valid_with(old state, unloading(old rack, picks, tray_out))
  }

  spec was = unloading(rack, picks, tray_out)
  barcode = rack.barcode_at(slot)
  name = state.list_reserving(barcode)
  list = state.list(name)
  tray_slot = list.index_of(barcode)
  proof validity.pick_is_awaited(state, was, name, tray_slot)

  var tray = state.vault.get(list.tray()) else Rack(list.tray())
  move_tube(edit rack, slot, edit tray, tray_slot)
  state.positions.put(barcode, :in_rack(tray.name, tray_slot))
  prove tray.tubes.has(tray_slot)
  state.shelve(tray)
  state.edit_list(name, stored => stored.settle(barcode, :picked))

  spec load = unloading(rack, picks[1..], tray_out)
  prove if is_valid_with(old state, was) {
    validity.is_picked(old state, was, state, load, name, tray_slot)
  }

  proof validity.picking_keeps_it_valid(old state, was, state, load, name, tray_slot)
  proof promises.picking_keeps_promises(old state, was, state, load, name, tray_slot)
}

fn hand_over(edit state: State, delivery: FinishedDelivery) {
  claim ends_delivery(old state, state, delivery)
  claim collects(old state, state, delivery.list, delivery.tray)

  record_collected(edit state.positions, delivery.tray)
  state.edit_list(delivery.list, list => { list.stage = :collected })
  proof promises.handing_over_is_safe(old state, state, load_of(state.machine).trip, TrayLoad {
    list: delivery.list,
    tray: delivery.tray,
  })
}

// From now on it's a rack like any other, and a new list can ask for its tubes.
fn shelve_tray(edit state: State, delivery: FinishedDelivery) {
  proved require delivery.tray.recovered_at == state.machine.now + recovery_seconds
  claim ends_delivery(old state, state, delivery)
  claim delivery.tray.tubes.is_empty() or is_just_back(state, delivery.tray.name)

  state.all_recovered_at = delivery.tray.recovered_at
  state.shelve(delivery.tray)
  state.edit_list(delivery.list, list => { list.stage = :returned })
}

fn finish_intake(edit state: State, intake: FinishedIntake) {
  spec was = Load {
    trip: none,
    tray_out: TrayLoad { list: intake.list, tray: intake.tray, is_coming_in: true },
  }

  proved require intake.tray.recovered_at == state.machine.now + recovery_seconds
  proved require intake.tray.can_take(2_240)
  claim identical(state.machine, old state.machine) and collects_nothing(old state, state)
  claim is_safe_step_with(old state, was, state, Load { trip: none, tray_out: none })
  claim if is_valid_with(old state, was) { is_just_stored(state, intake.list) }

  state.all_recovered_at = intake.tray.recovered_at
  state.shelve(intake.tray)
  state.edit_list(intake.list, list => { list.stage = :stored })
}

spec fn ends_delivery(before: State, after: State, delivery: FinishedDelivery) -> Bool {
  trip = load_of(before.machine).trip
  out = TrayLoad { list: delivery.list, tray: delivery.tray }
  identical(after.machine, before.machine)
    and is_safe_step_with(before, Load { trip, tray_out: out }, after, Load {
      trip,
      tray_out: none,
    })
}

fn record_collected(edit positions: store.Table<Barcode, Position>, tray: Rack) {
  claim promises.records_collection(old positions, positions, tray)

  for _, tube in tray.tubes { positions.put(tube.barcode, :collected(tube)) }
}
