// How long the machine's moves take, and how much they warm a tube. The spec gives no numbers, so
// these are made up. Times are in seconds on the freezer's own clock.

// The vault is at -80 °C, the robot's bench at -60 °C and the hatch at -20 °C.
pub const bench_degrees = 20
pub const hatch_degrees = 60

pub const door_seconds = 5        // To carry a rack or a tray through the vault door, either way.
pub const pick_seconds = 2        // To pick one tube.
pub const hatch_open_seconds = 5  // How long the outer hatch opens for a tray, either way.
pub const recovery_seconds = 120  // How long a rack stays in the vault after it has been out.
pub const hold_seconds = 60       // What a HOLD adds to a tray's wait.

// How long a tray waits to be collected. There's nothing in between, or a missed tray would use up
// all that a fragile tube has left, and lock its neighbors in with it.
pub table HatchWait | seconds: Int {
  full              | 120
  short             | 30
}

pub fn trip_seconds(picks: Size) -> Int { 2 * door_seconds + picks * pick_seconds }

// What a trip adds to the exposure of each tube in the rack, whether it's picked or not.
pub fn trip_warmth(picks: Size) -> Int { trip_seconds(picks) * bench_degrees }

// The most that a delivery adds, which is when nobody collects the tray. A HOLD adds more.
pub fn delivery_warmth(wait: HatchWait) -> Int {
  2 * door_seconds * bench_degrees + wait.seconds * hatch_degrees
}

// What a tube has to afford to be fetched as one of so many picks: their trip, and the short wait.
pub fn fetch_warmth(picks: Size) -> Int { trip_warmth(picks) + delivery_warmth(:short) }
