// The freezer's moving parts, one second at a time. The machine owns whatever is out of the vault,
// so nothing can be out without warming.
import server/store
import ./physics { bench_degrees, door_seconds, recovery_seconds, trip_seconds, trip_warmth }
import ./racks { is_warmed, Rack, RackName, Slot }
import ./tubes { Tube }

// The robot carries a rack out to its bench, picks from it, and carries it back.
pub type Trip {
  pub readonly rack: Rack,
  pub readonly picks: List<Slot>,
  pub readonly seconds_left: Size,
}
  // Every tube can afford the rest of the trip.
  claim @rack.can_take(@seconds_left * bench_degrees)

pub Trip is store.Row, Equal

pub fn Trip.is_in_doorway(self) -> Bool {
  seconds_gone = trip_seconds(@picks.size) - @seconds_left
  seconds_gone < door_seconds or @seconds_left <= door_seconds
}

fn Trip.pass_second(edit self) {
  proved require @seconds_left > 0

  @rack.warm(bench_degrees)
  @seconds_left -= 1
}

// A rack that's back in the vault, with the tubes in `picks` ready to go on their trays.
pub data FinishedTrip { rack: Rack, picks: List<Slot> }

pub type Machine { pub readonly now: Int = 0, pub readonly trip: Trip? = none }
  claim if @trip is some(trip) { trip.seconds_left > 0 }

pub Machine is store.Row, Equal

pub fn Machine.new() -> Machine { Machine {} }

pub fn Machine.is_vault_door_open(self) -> Bool { @trip is some(trip) and trip.is_in_doorway() }

pub fn Machine.is_robot_free(self) -> Bool { @trip is none }

// Returns the racks that are out of the vault.
pub fn Machine.racks(self) -> List<Rack> {
  if @trip is some(trip) { [trip.rack] } else { [] }
}

pub fn Machine.tube_at(self, name: RackName, slot: Slot) -> Tube? {
  if @trip is some(trip) and trip.rack.name == name { trip.rack.tubes.get(slot) } else { none }
}

// This is the only way that a rack is pulled.
pub fn Machine.start_trip(edit self, take rack: Rack, take picks: List<Slot>) {
  // **Trips.** A rack is only pulled if it has recovered, and every tube can afford the whole trip.
  proved require rack.recovered_at <= @now
  proved require rack.can_take(trip_warmth(picks.size))
  proved require @is_robot_free()

  seconds_left = trip_seconds(picks.size)
  @trip = Trip { rack, picks, seconds_left }
}

// Lets one second pass, and returns the trip that it ended.
pub fn Machine.tick(edit self) -> FinishedTrip? {
  // **Exposure.** Each second of a trip is added to every tube in the rack. When the rack gets
  // back, its time to recover starts.
  claim @now == old @now + 1
  claim if old @trip is some(was) {
    match result {
      some(finished) => is_warmed(was.rack, finished.rack, bench_degrees)
        and finished.rack.recovered_at == @now + recovery_seconds
      none => @trip is some(trip) and is_warmed(was.rack, trip.rack, bench_degrees)
    }
  }

  @now += 1
  var trip = try @trip.take()
  trip.pass_second()
  if trip.seconds_left > 0 {
    @trip = trip
    return none
  }

  Trip { rack, picks, .. } = take trip
  FinishedTrip { rack: rack.recovering_until(@now + recovery_seconds), picks }
}
