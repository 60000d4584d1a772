// A tray's way in: it's loaded through the open hatch, and then taken through the vault door. Also
// which tubes may come in on it.
import server/store
import ./bugs { bug }
import ./lists { Entry, ListName }
import ./physics { bench_degrees, door_seconds, fetch_warmth, hatch_degrees, hatch_open_seconds }
import ./racks { is_warmed, Rack }
import ./rejection { Rejection }
import ./state { Position }
import ./tubes { Tube, Warmth }

const intake_seconds = hatch_open_seconds + door_seconds

pub type Intake {
  pub readonly list: ListName,
  pub readonly tray: Rack,
  pub readonly seconds_left: Size,
}
  // Every tube can afford what remains of `warmth_to_load`: the rest of the way in, and then to be
  // fetched by itself.
  claim @seconds_left <= intake_seconds
    and @tray.can_take(warmth_ahead(@seconds_left) + warmth_to_fetch_alone)

pub Intake is store.Row, Equal

fn warmth_ahead(seconds_left: Size) -> Int {
  at_hatch = max(seconds_left - door_seconds, 0)
  at_hatch * hatch_degrees + (seconds_left - at_hatch) * bench_degrees
}

pub fn Intake.new(list: ListName, take tray: Rack) -> Intake {
  if not tray.can_take(warmth_to_load) { bug("a STORE with a spent tube is rejected") }
  Intake { list, tray, seconds_left: intake_seconds }
}

// Otherwise it's in the vault's doorway.
pub fn Intake.is_at_hatch(self) -> Bool { @seconds_left > door_seconds }

pub fn Intake.pass_second(edit self) {
  proved require @seconds_left > 0
  claim is_warmed(old @tray, @tray, if old @is_at_hatch() { hatch_degrees } else { bench_degrees })

  @tray.warm(if @is_at_hatch() { hatch_degrees } else { bench_degrees })
  @seconds_left -= 1
}

// ## What a tube needs to have left

// A new STORE is only accepted if each tube can afford the way in, and then to be fetched with its
// whole tray.
pub fn warmth_to_accept(entry_count: Size) -> Warmth {
  warmth_ahead(intake_seconds) + fetch_warmth(picks: entry_count)
}

// Loading asks for less, on purpose. Earlier releases accepted a tube that could only afford to be
// fetched by itself, and a STORE that one of them queued still has to go in.
pub const warmth_to_load: Warmth = warmth_ahead(intake_seconds) + warmth_to_fetch_alone

const warmth_to_fetch_alone = fetch_warmth(picks: 1)

expect warmth_to_accept(1) == 2_640 and warmth_to_accept(96) == 6_440
expect warmth_to_load == 2_640

// Returns the tube as it would go on record, or says why it can't come in. `position` is what's on
// record for its barcode now, and `needed` is what it must have left after the caller's figure.
pub fn arriving_tube(entry: Entry, position: Position?, needed: Warmth) -> Tube {
  // **Arriving.** Just the faultless entries are let in, each with just its figure added.
  claim succeeds == can_come_in(entry, position, needed)
  claim if succeeds {
    arrives_as(entry, position, result) and result.can_take(needed)
  }

  var tube = match (position, entry.allowance) {
    (some(:in_rack(_, _)), _) => fail Rejection.present(entry.barcode)
    (some(:collected(_)), some(_)) => fail Rejection.gone(entry.barcode)
    (none, none) => fail Rejection.missing(entry.barcode)
    (some(:collected(was)), none) => was
    (none, some(allowance)) => Tube(entry.barcode, allowance)
  }

  if not tube.can_take(entry.exposure + needed) { fail Rejection.spent(entry.barcode) }

  tube.warm(entry.exposure)
  tube
}

// ## Terms for the claims
// These have their own numbers, so that a slip in the ones above can't go unnoticed.

// It has 2,600 left, plus 40 for each entry of its STORE.
pub spec fn can_be_accepted(entry: Entry, position: Position?, entry_count: Int) -> Bool {
  can_come_in(entry, position, needed: 2_600 + 40 * entry_count)
}

// This is all that's known of a queued tube, which an earlier release may have accepted.
pub spec fn can_be_loaded(entry: Entry, position: Position?) -> Bool {
  can_come_in(entry, position, needed: least_left_when_loaded())
}

// The way in costs 400.
pub spec fn least_left_when_loaded() -> Int { 400 + least_left_when_shelved() }

// A trip for one tube costs 240, and a missed short wait 2,000.
pub spec fn least_left_when_shelved() -> Int { 240 + 2_000 }

// It's new and unknown, or it's coming back and has been collected, and it has `needed` left.
spec fn can_come_in(entry: Entry, position: Position?, needed: Int) -> Bool {
  match (position, entry.allowance) {
    (none, some(allowance)) => entry.exposure + needed <= allowance
    (some(:collected(was)), none) => was.exposure + entry.exposure + needed <= was.allowance
    else => false
  }
}

pub spec fn arrives_as(entry: Entry, position: Position?, tube: Tube) -> Bool {
  if position is some(:collected(was)) {
    tube.barcode == was.barcode
      and tube.allowance == was.allowance
      and tube.exposure == was.exposure + entry.exposure
  } else {
    tube.barcode == entry.barcode
      and tube.allowance == entry.allowance
      and tube.exposure == entry.exposure
  }
}
