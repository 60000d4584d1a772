import bytes
import codec

fn small_rack() -> Rack {
  Rack("rack", Map.of_pairs([(0, Tube("A", 50_000)), (7, Tube("B", 50_000, 30))]))
}

fn exposures(rack: Rack) -> List<Int> { rack.tubes.map((_, tube) => Int(tube.exposure)) }

// Runs the machine, and returns a letter for each second: V if the vault door is open, H if the
// hatch is, and - if both are shut.
fn watch_doors(edit machine: Machine, seconds: Int) -> Text {
  var doors = ""
  for _ in 0..seconds {
    doors.add(
      if machine.is_vault_door_open() { "V" } else if machine.is_hatch_open() { "H" } else { "-" }
    )
    _ = machine.tick()
  }

  doors
}

// Tube B has this much of its allowance left.
fn tray_with(margin: Int) -> Rack {
  Rack("tray", Map.of_pairs([(0, Tube("A", 50_000)), (7, Tube("B", 30 + margin, 30))]))
}

fn with_tray_at_hatch(take tray: Rack = small_rack()) -> Machine {
  var machine = Machine()
  machine.start_delivery("a", tray)
  expect watch_doors(edit machine, 5) == "VVVVV"
  machine
}

test "the vault door is open while a rack goes out and comes back, and shut while it's picked" {
  var machine = Machine()
  machine.start_trip(small_rack(), [0, 7])
  expect watch_doors(edit machine, 16) == "VVVVV----VVVVV--"
}

test "a trip warms every tube in the rack, which then needs time to recover" {
  var machine = Machine()
  machine.start_trip(small_rack(), [0])
  for _ in 0..11 { expect machine.tick().trip is none }

  finished = machine.tick().trip else panic("the trip takes 12 seconds")
  expect exposures(finished.rack) == [240, 270]
  expect finished.rack.recovered_at == 132
  expect finished.picks == [0]
  expect machine.is_robot_free()
}

test "an uncollected tray goes back after two minutes at the hatch" {
  var machine = with_tray_at_hatch()
  expect watch_doors(edit machine, 124) == "-".repeat(120) + "VVVV"
  expect not machine.call_for("a")

  finished = machine.tick().delivery else panic("the tray is back")
  expect not finished.was_collected
  expect exposures(finished.tray) == [7_400, 7_430]
}

test "a tray has the full wait if every tube can afford it, and otherwise the short one" {
  (margin, wait, cost) = each((7_400, 120, 7_400), (7_399, 30, 2_000), (2_000, 30, 2_000))
  var machine = with_tray_at_hatch(tray_with(margin))
  expect machine.delivery?.seconds_to_collect() == wait
  expect watch_doors(edit machine, wait + 4) == "-".repeat(wait) + "VVVV"
  expect not machine.call_for("a")

  finished = machine.tick().delivery else panic("the tray is back")
  expect not finished.was_collected
  expect exposures(finished.tray) == [cost, 30 + cost]
}

test "a tray can be called for in its last second, but only by its own list" {
  (margin, wait) = each((50_000, 120), (2_000, 30))
  var machine = with_tray_at_hatch(tray_with(margin))
  _ = watch_doors(edit machine, wait - 1)
  expect not machine.call_for("b")
  expect machine.call_for("a")
  expect watch_doors(edit machine, 8) == "-HHHHH--"
}

test "the hatch opens during a trip only if it will have shut before the rack goes back" {
  (picks, doors) = each((2, "VVVVV----VVVVVHHHHH-"), (3, "VVVVVHHHHH-VVVVV----"))
  var machine = with_tray_at_hatch()
  machine.start_trip(small_rack(), List.filled_by(picks, i => Slot(i)))
  expect machine.call_for("a")
  expect watch_doors(edit machine, 20) == doors
}

test "the robot has no time for a trip that would outlast the tray's wait" {
  (margin, picks) = each((50_000, 55), (2_000, 10))
  machine = with_tray_at_hatch(tray_with(margin))
  expect machine.has_time_for_trip(picks)
  expect not machine.has_time_for_trip(picks + 1)
}

test "a tray is held for one more minute, in any second of its wait, if every tube can afford it" {
  (margin, wait, gain) = each(
    (11_000, 120, 60),
    (10_999, 120, 0),
    (7_400, 120, 0),
    (7_399, 30, 60),
    (5_600, 30, 60),
    (5_599, 30, 0),
    (2_000, 30, 0),
  )
  waited = each(0, 1, wait - 1)
  var machine = with_tray_at_hatch(tray_with(margin))
  _ = watch_doors(edit machine, waited)
  for left in reverse 1..=wait + gain - waited {
    expect machine.hold("a")
    expect machine.delivery?.seconds_to_collect() == left
    expect watch_doors(edit machine, 1) == "-"
  }

  expect not machine.hold("a")
  expect watch_doors(edit machine, 4) == "VVVV"
  finished = machine.tick().delivery else panic("the tray is back")
  cost = 200 + (wait + gain) * 60
  expect exposures(finished.tray) == [cost, 30 + cost]
}

test "a tray isn't held by another list, or once it has been called for" {
  var machine = with_tray_at_hatch()
  expect not machine.hold("b")
  expect machine.call_for("a") and machine.hold("a")
  expect machine.delivery?.seconds_to_collect() == 120
}

test "a tray comes in through the hatch and then the vault door, and keeps the robot busy" {
  var machine = Machine()
  machine.start_intake("a", tray_with(2_640))
  for door in "HHHHHVVVV".chars {
    expect watch_doors(edit machine, 1) == "{door}"
    expect not machine.is_robot_free() and not machine.call_for("a")
  }

  expect machine.is_vault_door_open()
  finished = machine.tick().intake else panic("the way in takes 10 seconds")
  expect exposures(finished.tray) == [400, 430]
  expect finished.tray.recovered_at == 130
  expect machine.is_robot_free() and watch_doors(edit machine, 1) == "-"
}

// The release that had only one wait saved this, with `small_rack` 20 seconds from going back.
const saved_with_one_wait = "847e4346b290c33fe3e0186984f8177a54adc80cf9004161830401df309c450044"
  + "7261636b640083945c2d7a46d519d4171950c341410783945c2d7a46d519f2171950c34142181900"

test "a tray that was saved before there were two waits keeps the time that it had" {
  saved = codec.from_hex(saved_with_one_wait) else panic("it's hex")
  var machine = bytes.read_row<Machine>(saved) else panic("old data still opens")
  expect machine.delivery?.seconds_to_collect() == 20
  expect machine.delivery?.wait == :full
  expect watch_doors(edit machine, 24) == "-".repeat(20) + "VVVV"

  finished = machine.tick().delivery else panic("the tray is back")
  expect exposures(finished.tray) == [7_400, 7_430]
}

// The release before HOLD saved this, with `tray_with(7_000)` 20 seconds from going back.
const saved_before_hold = "857e43738f46b290c33fe3e0e00f85f8177a548ec5adc80cf9004161c0f7d1830401df30"
  + "9c45004474726179640083945c2d7a46d519bc021950c341410783945c2d7a46d519da0219761b4142181900"

test "a tray that was saved at the hatch before there was HOLD can be held" {
  (hex, cost) = each((saved_with_one_wait, 11_000), (saved_before_hold, 5_600))
  saved = codec.from_hex(hex) else panic("it's hex")
  var machine = bytes.read_row<Machine>(saved) else panic("old data still opens")
  expect machine.delivery?.seconds_to_collect() == 20
  expect machine.hold("a")
  expect watch_doors(edit machine, 84) == "-".repeat(80) + "VVVV"

  finished = machine.tick().delivery else panic("the tray is back")
  expect exposures(finished.tray) == [cost, 30 + cost]
}
