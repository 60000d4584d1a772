// A tray's time out of the vault, if nobody collects it: out through the vault door, a wait at the
// hatch, and back in.
import server/store
import ./bugs { bug }
import ./lists { ListName }
import ./physics { bench_degrees, delivery_warmth, door_seconds, hatch_degrees, hatch_wait_seconds }
import ./racks { is_warmed, Rack }

const delivery_seconds = 2 * door_seconds + hatch_wait_seconds

pub type Delivery {
  pub readonly list: ListName,
  pub readonly tray: Rack,
  pub readonly seconds_left: Size,
  pub is_called_for: Bool = false,  // The caller has come, and is waiting for the hatch to open.
}
  // Every tube can afford the rest of the delivery.
  claim @seconds_left <= delivery_seconds and @tray.can_take(warmth_ahead(@seconds_left))

pub Delivery is store.Row, Equal

fn warmth_ahead(seconds_left: Size) -> Int {
  at_hatch = (seconds_left - door_seconds).clamp(0, hatch_wait_seconds)
  at_hatch * hatch_degrees + (seconds_left - at_hatch) * bench_degrees
}

pub fn Delivery.new(list: ListName, take tray: Rack) -> Delivery {
  if not tray.can_take(delivery_warmth) { bug("the planner left room for the delivery") }
  Delivery { list, tray, seconds_left: delivery_seconds }
}

// The seconds until the tray starts back, which is 0 or less once it has.
pub fn Delivery.seconds_to_collect(self) -> Int { @seconds_left - door_seconds }

// Otherwise it's in the vault's doorway.
pub fn Delivery.is_at_hatch(self) -> Bool { 0 < @seconds_to_collect() <= hatch_wait_seconds }

pub fn Delivery.is_returning(self) -> Bool { @seconds_to_collect() <= 0 }

pub fn Delivery.pass_second(edit self) {
  proved require @seconds_left > 0
  claim is_warmed(old @tray, @tray, if old @is_at_hatch() { hatch_degrees } else { bench_degrees })

  @tray.warm(if @is_at_hatch() { hatch_degrees } else { bench_degrees })
  @seconds_left -= 1
}
