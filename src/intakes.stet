// A tray's way in: it's loaded through the open hatch, and then taken through the vault door.
import server/store
import ./bugs { bug }
import ./lists { Entry, ListName }
import ./physics { bench_degrees, door_seconds, fetch_warmth, hatch_degrees, hatch_open_seconds }
import ./racks { is_warmed, Rack }
import ./rejection { Rejection }
import ./state { Position }
import ./tubes { Tube }

const intake_seconds = hatch_open_seconds + door_seconds

pub type Intake {
  pub readonly list: ListName,
  pub readonly tray: Rack,
  pub readonly seconds_left: Size,
}
  // Every tube can afford the rest of the way in, and then to be fetched by itself.
  claim @seconds_left <= intake_seconds
    and @tray.can_take(warmth_ahead(@seconds_left) + fetch_warmth(picks: 1))

pub Intake is store.Row, Equal

fn warmth_ahead(seconds_left: Size) -> Int {
  at_hatch = max(seconds_left - door_seconds, 0)
  at_hatch * hatch_degrees + (seconds_left - at_hatch) * bench_degrees
}

// What a tube needs to have left if it's to come in, and then be fetched as one of so many picks.
fn warmth_to_store(picks: Size) -> Int { warmth_ahead(intake_seconds) + fetch_warmth(picks) }

expect warmth_to_store(1) == 2_640 and warmth_to_store(96) == 6_440

// Returns the tube as it would go on record, or says why it can't come in. `position` is what's on
// record for its barcode now, and `picks` is the size of the trip that it has to afford.
pub fn arriving_tube(entry: Entry, position: Position?, picks: Size) -> Tube {
  // **Arriving.** Just the faultless entries are let in, each with just its figure added.
  claim succeeds == can_come_in(entry, position, picks)
  claim if succeeds {
    arrives_as(entry, position, result) and result.can_take(2_600 + 40 * picks)
  }

  var tube = match (position, entry.allowance) {
    (some(:in_rack(_, _)), _) => fail Rejection.present(entry.barcode)
    (some(:collected(_)), some(_)) => fail Rejection.gone(entry.barcode)
    (none, none) => fail Rejection.missing(entry.barcode)
    (some(:collected(was)), none) => was
    (none, some(allowance)) => Tube(entry.barcode, allowance)
  }

  if not tube.can_take(entry.exposure + warmth_to_store(picks)) {
    fail Rejection.spent(entry.barcode)
  }

  tube.warm(entry.exposure)
  tube
}

// It's new and unknown, or it's coming back and has been collected, and it has 2,600 left plus 40
// for each pick.
pub spec fn can_come_in(entry: Entry, position: Position?, picks: Int) -> Bool {
  needed = 2_600 + 40 * picks
  match (position, entry.allowance) {
    (none, some(allowance)) => entry.exposure + needed <= allowance
    (some(:collected(was)), none) => was.exposure + entry.exposure + needed <= was.allowance
    else => false
  }
}

pub spec fn arrives_as(entry: Entry, position: Position?, tube: Tube) -> Bool {
  if position is some(:collected(was)) {
    tube.barcode == was.barcode
      and tube.allowance == was.allowance
      and tube.exposure == was.exposure + entry.exposure
  } else {
    tube.barcode == entry.barcode
      and tube.allowance == entry.allowance
      and tube.exposure == entry.exposure
  }
}

pub fn Intake.new(list: ListName, take tray: Rack) -> Intake {
  if not tray.can_take(warmth_to_store(picks: 1)) { bug("a STORE with a spent tube is rejected") }
  Intake { list, tray, seconds_left: intake_seconds }
}

// Otherwise it's in the vault's doorway.
pub fn Intake.is_at_hatch(self) -> Bool { @seconds_left > door_seconds }

pub fn Intake.pass_second(edit self) {
  proved require @seconds_left > 0
  claim is_warmed(old @tray, @tray, if old @is_at_hatch() { hatch_degrees } else { bench_degrees })

  @tray.warm(if @is_at_hatch() { hatch_degrees } else { bench_degrees })
  @seconds_left -= 1
}
