// The freezer's moving parts, one second at a time. The machine owns whatever is out of the vault,
// so nothing can be out without warming.
import server/store
import ./deliveries { Delivery }
import ./intakes { Intake }
import ./lists { ListName }
import ./physics {
  bench_degrees, door_seconds, hatch_degrees, hatch_open_seconds, recovery_seconds, trip_seconds,
  trip_warmth,
}
import ./racks { is_warmed, Rack, RackName, Slot }
import ./tubes { Tube }

// The robot carries a rack out to its bench, picks from it, and carries it back.
pub type Trip {
  pub readonly rack: Rack,
  pub readonly picks: List<Slot>,
  pub readonly seconds_left: Size,
}
  // Every tube can afford the rest of the trip.
  claim @rack.can_take(@seconds_left * bench_degrees)

pub Trip is store.Row, Equal

pub fn Trip.is_in_doorway(self) -> Bool {
  seconds_gone = trip_seconds(@picks.size) - @seconds_left
  seconds_gone < door_seconds or @seconds_left <= door_seconds
}

fn Trip.pass_second(edit self) {
  proved require @seconds_left > 0

  @rack.warm(bench_degrees)
  @seconds_left -= 1
}

// A rack that's back in the vault, with the tubes in `picks` ready to go on their trays.
pub data FinishedTrip { rack: Rack, picks: List<Slot> }

// A tray that has been handed over, or is back in the vault.
pub data FinishedDelivery { list: ListName, tray: Rack, was_collected: Bool }

// A tray that has come in, and has reached the vault.
pub data FinishedIntake { list: ListName, tray: Rack }

// What one second brought to an end.
pub data Finished { trip: FinishedTrip?, delivery: FinishedDelivery?, intake: FinishedIntake? }

pub type Machine {
  pub readonly now: Int = 0,
  pub readonly trip: Trip? = none,
  pub readonly delivery: Delivery? = none,
  pub readonly intake: Intake? = none,
  hatch_shuts_in: Size = 0,  // After a tray has been handed over.
}
  // **Doors.** The vault door and the outer hatch are never open together.
  claim not (@is_vault_door_open() and @is_hatch_open())
  // The hatch will have shut by the time that the robot needs the vault door.
  claim if @hatch_shuts_in > 0 {
    @delivery is none and door_stays_shut(@trip, @hatch_shuts_in)
  }
  // The robot is free again in time to take a tray back.
  claim if @trip is some(trip) and @delivery is some(delivery) {
    delivery.is_at_hatch() and trip.seconds_left <= delivery.seconds_to_collect()
  }
  // **Collecting.** A tray that has been called for never starts back to the vault.
  claim if @delivery is some(delivery) and delivery.is_called_for { delivery.is_at_hatch() }
  claim if @trip is some(trip) { trip.seconds_left > 0 }
  claim if @delivery is some(delivery) { delivery.seconds_left > 0 }
  // The robot does nothing else while a tray comes in.
  claim if @intake is some(intake) {
    intake.seconds_left > 0 and @trip is none and @delivery is none and @hatch_shuts_in == 0
  }

pub Machine is store.Row, Equal

pub fn Machine.new() -> Machine { Machine {} }

// ## What it's doing

pub fn Machine.is_vault_door_open(self) -> Bool {
  (@trip is some(trip) and trip.is_in_doorway())
    or (@delivery is some(delivery) and not delivery.is_at_hatch())
    or (@intake is some(intake) and not intake.is_at_hatch())
}

pub fn Machine.is_hatch_open(self) -> Bool {
  @hatch_shuts_in > 0 or (@intake is some(intake) and intake.is_at_hatch())
}

fn door_stays_shut(current: Trip?, seconds: Size) -> Bool {
  trip = current else return true
  not trip.is_in_doorway() and trip.seconds_left - door_seconds >= seconds
}

// A trip starts by opening the vault door, so the robot holds back for a caller at the hatch.
pub fn Machine.is_robot_free(self) -> Bool {
  if @trip is not none or @intake is not none or @is_hatch_open() { return false }
  delivery = @delivery else return true
  delivery.is_at_hatch() and not delivery.is_called_for
}

// Whether a trip would be over before the tray at the hatch has to go back.
pub fn Machine.has_time_for_trip(self, picks: Size) -> Bool {
  delivery = @delivery else return true
  trip_seconds(picks) <= delivery.seconds_to_collect()
}

// The tray that's out of the vault, whichever way it's going.
pub fn Machine.tray_out(self) -> RackName? { @delivery?.tray.name else @intake?.tray.name }

pub fn Machine.is_tray_at_hatch(self) -> Bool {
  (@delivery is some(delivery) and delivery.is_at_hatch())
    or (@intake is some(intake) and intake.is_at_hatch())
}

// Returns the rack and the tray that are out of the vault.
pub fn Machine.racks(self) -> List<Rack> {
  var racks = List<Rack>()
  if @trip is some(trip) { racks.push(trip.rack) }
  if @delivery is some(delivery) { racks.push(delivery.tray) }
  if @intake is some(intake) { racks.push(intake.tray) }
  racks
}

pub fn Machine.tube_at(self, name: RackName, slot: Slot) -> Tube? {
  if @trip is some(trip) and trip.rack.name == name { return trip.rack.tubes.get(slot) }
  if @delivery is some(out) and out.tray.name == name { return out.tray.tubes.get(slot) }
  if @intake is some(intake) and intake.tray.name == name { return intake.tray.tubes.get(slot) }
  none
}

// ## Jobs

// This is the only way that a rack is pulled.
pub fn Machine.start_trip(edit self, take rack: Rack, take picks: List<Slot>) {
  // **Trips.** A rack is only pulled if it has recovered, and every tube can afford the whole trip.
  proved require rack.recovered_at <= @now
  proved require rack.can_take(trip_warmth(picks.size))
  proved require @is_robot_free() and @has_time_for_trip(picks.size)
  claim @is_vault_door_open()

  seconds_left = trip_seconds(picks.size)
  @trip = Trip { rack, picks, seconds_left }
}

pub fn Machine.start_delivery(edit self, list: ListName, take tray: Rack) {
  proved require @is_robot_free() and @delivery is none
  claim @is_vault_door_open()

  @delivery = Delivery(list, tray)
}

pub fn Machine.start_intake(edit self, list: ListName, take tray: Rack) {
  proved require @is_robot_free() and @delivery is none
  claim @is_hatch_open()

  @intake = Intake(list, tray)
}

// Asks for the hatch to open as soon as it safely can. Returns false if this list's tray isn't
// there.
pub fn Machine.call_for(edit self, list: ListName) -> Bool {
  claim result == (old @delivery is some(was) and was.list == list and was.is_at_hatch())
  claim if result { @delivery is some(delivery) and delivery.is_called_for }

  edit delivery = @delivery else return false
  if delivery.list != list or not delivery.is_at_hatch() { return false }
  delivery.is_called_for = true
  true
}

// Gives the tray more time at the hatch, if it may have it. Returns false if this list's tray isn't
// there.
pub fn Machine.hold(edit self, list: ListName) -> Bool {
  edit delivery = @delivery else return false
  if delivery.list != list or not delivery.is_at_hatch() { return false }
  delivery.hold()
  true
}

// ## Time

pub fn Machine.tick(edit self) -> Finished {
  claim @now == old @now + 1

  // **Exposure.** Each second out of the vault is added to every tube in the rack or the tray. When
  // one gets back, which is through the open door, its time to recover starts.
  claim if old @trip is some(was) {
    match result.trip {
      none => @trip is some(trip) and is_warmed(was.rack, trip.rack, bench_degrees)
      some(finished) => is_warmed(was.rack, finished.rack, bench_degrees)
        and old @is_vault_door_open()
        and finished.rack.recovered_at == @now + recovery_seconds
    }
  }

  claim if old @delivery is some(was) {
    degrees = if was.is_at_hatch() { hatch_degrees } else { bench_degrees }
    match result.delivery {
      none => @delivery is some(delivery) and is_warmed(was.tray, delivery.tray, degrees)
      some(finished) => is_warmed(was.tray, finished.tray, degrees)
        and (finished.was_collected
          or (old @is_vault_door_open() and finished.tray.recovered_at == @now + recovery_seconds))
    }
  }

  claim if old @intake is some(was) {
    degrees = if was.is_at_hatch() { hatch_degrees } else { bench_degrees }
    match result.intake {
      none => @intake is some(intake) and is_warmed(was.tray, intake.tray, degrees)
      some(finished) => is_warmed(was.tray, finished.tray, degrees)
        and old @is_vault_door_open()
        and finished.tray.recovered_at == @now + recovery_seconds
    }
  }

  // A tray is only handed over to a caller who came for it, through the open hatch.
  claim if result.delivery is some(finished) and finished.was_collected {
    old @delivery is some(was) and was.is_called_for and @is_hatch_open()
  }

  // A caller who has come isn't forgotten.
  claim if old @delivery is some(was) and was.is_called_for {
    match result.delivery {
      none => @delivery is some(delivery) and delivery.is_called_for
      some(finished) => finished.was_collected
    }
  }

  @now += 1
  if @hatch_shuts_in > 0 { @hatch_shuts_in -= 1 }
  recovered_at = @now + recovery_seconds
  trip = advance_trip(edit @trip, recovered_at)

  can_open_hatch = door_stays_shut(@trip, hatch_open_seconds)
  delivery = advance_delivery(edit @delivery, can_open_hatch, recovered_at)
  if delivery is some(finished) and finished.was_collected { @hatch_shuts_in = hatch_open_seconds }

  intake = advance_intake(edit @intake, recovered_at)
  Finished { trip, delivery, intake }
}

fn advance_trip(edit current: Trip?, recovered_at: Int) -> FinishedTrip? {
  proved require if current is some(trip) { trip.seconds_left > 0 }

  edit trip = current else return none
  trip.pass_second()
  if trip.seconds_left > 0 { return none }

  finished = FinishedTrip { rack: trip.rack.recovering_until(recovered_at), picks: trip.picks }
  current = none
  finished
}

fn advance_delivery(
  edit current: Delivery?,
  can_open_hatch: Bool,
  recovered_at: Int,
) -> FinishedDelivery? {
  proved require if current is some(delivery) { delivery.seconds_left > 0 }

  edit delivery = current else return none
  delivery.pass_second()
  was_collected = delivery.is_called_for and can_open_hatch
  if delivery.seconds_left > 0 and not was_collected { return none }

  tray = delivery.tray.recovering_until(recovered_at)
  finished = FinishedDelivery { list: delivery.list, tray, was_collected }
  current = none
  finished
}

fn advance_intake(edit current: Intake?, recovered_at: Int) -> FinishedIntake? {
  proved require if current is some(intake) { intake.seconds_left > 0 }

  edit intake = current else return none
  intake.pass_second()
  if intake.seconds_left > 0 { return none }

  finished = FinishedIntake { list: intake.list, tray: intake.tray.recovering_until(recovered_at) }
  current = none
  finished
}
