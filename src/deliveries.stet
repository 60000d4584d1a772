// A tray's time out of the vault, if nobody collects it: out through the vault door, a wait at the
// hatch, and back in.
import server/store
import ./bugs { bug }
import ./lists { ListName }
import ./physics {
  bench_degrees, delivery_warmth, door_seconds, hatch_degrees, HatchWait, hold_seconds,
}
import ./racks { is_warmed, Rack }

fn hatch_seconds(wait: HatchWait, is_held: Bool) -> Int {
  wait.seconds + if is_held { hold_seconds } else { 0 }
}

fn delivery_seconds(wait: HatchWait, is_held: Bool) -> Int {
  2 * door_seconds + hatch_seconds(wait, is_held)
}

pub type Delivery {
  pub readonly list: ListName,
  pub readonly tray: Rack,
  pub readonly seconds_left: Size,
  pub is_called_for: Bool = false,  // The caller has come, and is waiting for the hatch to open.
  pub readonly wait: HatchWait = :full,  // Data from before there were two waits has the default.
  pub readonly is_held: Bool = false,  // Its wait has gained the extra minute.
}
  // Every tube can afford the rest of the delivery.
  claim @seconds_left <= delivery_seconds(@wait, @is_held)
    and @tray.can_take(warmth_ahead(@seconds_left, @wait, @is_held))

pub Delivery is store.Row, Equal

fn warmth_ahead(seconds_left: Size, wait: HatchWait, is_held: Bool) -> Int {
  at_hatch = (seconds_left - door_seconds).clamp(0, hatch_seconds(wait, is_held))
  at_hatch * hatch_degrees + (seconds_left - at_hatch) * bench_degrees
}

pub fn Delivery.new(list: ListName, take tray: Rack) -> Delivery {
  wait: HatchWait = if tray.can_take(delivery_warmth(:full)) { :full } else { :short }
  if not tray.can_take(delivery_warmth(wait)) { bug("the planner left room for the delivery") }
  Delivery { list, tray, seconds_left: delivery_seconds(wait, is_held: false), wait }
}

// The seconds until the tray starts back, which is 0 or less once it has.
pub fn Delivery.seconds_to_collect(self) -> Int { @seconds_left - door_seconds }

// Otherwise it's in the vault's doorway.
pub fn Delivery.is_at_hatch(self) -> Bool {
  0 < @seconds_to_collect() <= hatch_seconds(@wait, @is_held)
}

pub fn Delivery.is_returning(self) -> Bool { @seconds_to_collect() <= 0 }

// Adds a minute to the wait, once, unless the caller has already come. If a tube can't afford the
// whole minute it adds nothing, for the same reason that there are only two waits.
pub fn Delivery.hold(edit self) {
  proved require @is_at_hatch()

  if @is_held or @is_called_for { return }
  seconds_left = @seconds_left + hold_seconds
  if not @tray.can_take(warmth_ahead(seconds_left, @wait, is_held: true)) { return }
  @seconds_left = seconds_left
  @is_held = true
}

pub fn Delivery.pass_second(edit self) {
  proved require @seconds_left > 0
  claim is_warmed(old @tray, @tray, if old @is_at_hatch() { hatch_degrees } else { bench_degrees })

  @tray.warm(if @is_at_hatch() { hatch_degrees } else { bench_degrees })
  @seconds_left -= 1
}
