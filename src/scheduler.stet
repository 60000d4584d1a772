// Runs the freezer: each second it puts away what the robot has brought back, and chooses the
// robot's next job. trip_job, delivery_job and intake_job start and finish the jobs.
import ./bugs { bug }
import ./delivery_job { hand_over, return_missed_tray, start_delivery }
import ./intake_job { finish_intake, start_intake }
import ./lists { ListName }
import ./machine { Finished, Machine }
import ./physics { delivery_warmth }
import ./promises {
  collects_nothing, gives_trays_their_wait, has_same_lists_and_queue, is_fresh_from, is_put_away,
  keeps_promises, starts_a_job,
}
import ./racks { Rack, RackName }
import ./state { State }
import ./trip_job { finish_trip, turn_to_rack }
import ./validity { is_tray_in_use, is_valid, is_wanted, load_after }

// Lets one second pass on the freezer's clock.
pub fn tick(edit state: State) {
  claim if is_valid(old state) { is_valid(state) and keeps_promises(old state, state) }

  // **No stalls.** A tick that stopped at a bug would do so on every try. From a valid State, none
  // does. This leaves out the compiler's guards, as on the clock's overflow, and the store's
  // panics.
  claim before bug(_) { not is_valid(old state) }

  // **Deliveries.** A tray only leaves if its tubes can afford at least the short wait at the
  // hatch.
  claim before Machine.start_delivery(_, _, tray) {
    if is_valid(old state) { tray.can_take(delivery_warmth(:short)) }
  }

  finished = pass_second(edit state)
  spec middle = state
  if state.machine.is_robot_free() {
    start_next_job(edit state, has_just_stored: finished.intake is not none)
    proof promises.starting_a_job_keeps_them(old state, middle, state)
  }
}

// Returns the jobs that this second finished, which have been put away.
fn pass_second(edit state: State) -> Finished {
  claim if is_valid(old state) { is_valid(state) and keeps_promises(old state, state) }
  claim if is_valid(old state) { has_same_lists_and_queue(old state, state) }

  finished = state.machine.tick()
  spec ticked = state
  proof validity.warming_keeps_it_valid(old state, ticked, load_after(state.machine, finished))
  put_away(edit state, finished)
  proof promises.a_second_keeps_them(old state, ticked, finished, state)
  finished
}

fn put_away(edit state: State, finished: Finished) {
  proved require is_fresh_from(state.machine, finished)
  claim is_put_away(old state, finished, state)

  spec tray_out = load_after(state.machine, finished).tray_out
  if finished.trip is some(trip) { finish_trip(edit state, trip, proof_only(tray_out)) }
  if finished.delivery is some(out) {
    if out.was_collected { hand_over(edit state, out) } else { return_missed_tray(edit state, out) }
  }

  if finished.intake is some(intake) { finish_intake(edit state, intake) }
}

// Whether more time would change nothing, until another list comes.
pub fn is_at_rest(state: State) -> Bool {
  // **Rest.** The clock doesn't stop while a rack is recovering.
  claim if is_valid(state) and result {
    every name: RackName {
      if state.vault.row(name) is some(rack) { rack.recovered_at <= state.machine.now }
    }
  }

  state.machine.now >= state.all_recovered_at
    and not state.machine.is_hatch_open()
    and state.unfinished_lists() == 0
}

// ## The robot's order of work

// A queued STORE goes first and a ready tray next, but both need the hatch to be clear. Otherwise
// the robot turns to a rack. It remembers no choice, so a trip that couldn't start holds no turn.
fn start_next_job(edit state: State, has_just_stored: Bool) {
  proved require state.machine.is_robot_free()
  claim if old state.machine.delivery is some(was) { identical(state.machine.delivery, some(was)) }
  claim starts_a_job(old state, state) and gives_trays_their_wait(old state, state)
  claim collects_nothing(old state, state)

  if state.machine.delivery is none and next_store(state, has_just_stored) is some(name) {
    start_intake(edit state, name)
  } else if state.machine.delivery is none and next_ready_list(state) is some(name) {
    start_delivery(edit state, name)
  } else if next_rack(state) is some(rack) {
    turn_to_rack(edit state, rack)
  }
}

// The oldest queued STORE goes first, but picks get a turn between two of them.
fn next_store(state: State, has_just_stored: Bool) -> ListName? {
  proved require state.machine.is_robot_free()
  claim if result is some(name) { state.lists.row(name)?.stage == :queued }

  // **Turns.** The oldest queued STORE goes. It only waits just after another has been shelved, and
  // always does then if a tray is ready.
  claim every name: ListName {
    if state.lists.row(name) is some(list) and list.stage is :queued {
      match result {
        some(first) => state.lists.row(first) is some(oldest) and oldest.number <= list.number
        none => has_just_stored
      }
    }
  }

  claim every name: ListName {
    if has_just_stored and state.lists.row(name)?.stage == :ready { result is none }
  }

  oldest = try state.lists.all_by(it => it.queued).limit(1).keys().first()
  if has_just_stored and is_picking_due(state) { none } else { oldest }
}

// With no tray out, a rack that's wanted and has recovered gets a trip, a refusal or both.
fn is_picking_due(state: State) -> Bool {
  proved require state.machine.is_robot_free()
  claim before bug(_) { not is_valid(state) }

  next_ready_list(state) is not none or next_rack(state) is not none
}

fn next_ready_list(state: State) -> ListName? {
  claim if result is some(name) { state.lists.row(name)?.stage == :ready }

  // **Order.** Of the trays that are ready, the oldest list's goes first.
  claim every name: ListName {
    if state.lists.row(name) is some(list) and list.stage is :ready {
      result is some(first)
        and state.lists.row(first) is some(oldest)
        and oldest.number <= list.number
    }
  }

  state.lists.all_by(it => it.ready).limit(1).keys().first()
}

// Returns the first rack that has recovered, of those that the oldest lists are waiting for.
fn next_rack(state: State) -> Rack? {
  claim before bug(_) { not (is_valid(state) and state.machine.trip is none) }
  claim if result is some(rack) { rack.recovered_at <= state.machine.now }
  claim if is_valid(state) and result is some(rack) {
    identical(state.vault.row(rack.name), some(rack)) and not is_tray_in_use(state, rack.name)
  }

  for row in state.lists.all_by(it => it.gathering) {
    for item in row.value().items {
      if item.outcome is not :waiting { continue }
      prove is_wanted(state, item.rack, item.slot)
      proof validity.wanted_tube_is_there(state, item.rack, item.slot)
      rack = state.vault.get(item.rack) else bug("a waiting tube's rack is in the vault")
      if rack.recovered_at <= state.machine.now { return rack }
    }
  }

  none
}
