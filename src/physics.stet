// How long the machine's moves take, and how much they warm a tube. The spec gives no numbers, so
// these are made up. Times are in seconds on the freezer's own clock.

// The vault is at -80 °C, and the robot's bench at -60 °C.
pub const bench_degrees = 20

pub const door_seconds = 5        // To carry a rack through the vault door, either way.
pub const pick_seconds = 2        // To pick one tube.
pub const recovery_seconds = 120  // How long a rack stays in the vault after it has been out.

pub fn trip_seconds(picks: Size) -> Int { 2 * door_seconds + picks * pick_seconds }

// What a trip adds to the exposure of each tube in the rack, whether it's picked or not.
pub fn trip_warmth(picks: Size) -> Int { trip_seconds(picks) * bench_degrees }
