fn small_rack() -> Rack {
  Rack("rack", Map.of_pairs([(0, Tube("A", 50_000)), (7, Tube("B", 50_000, 30))]))
}

fn exposures(rack: Rack) -> List<Int> { rack.tubes.map((_, tube) => Int(tube.exposure)) }

// Runs the machine, and returns a letter for each second: V if the vault door is open, H if the
// hatch is, and - if both are shut.
fn watch_doors(edit machine: Machine, seconds: Int) -> Text {
  var doors = ""
  for _ in 0..seconds {
    doors.add(
      if machine.is_vault_door_open() { "V" } else if machine.is_hatch_open() { "H" } else { "-" }
    )
    _ = machine.tick()
  }

  doors
}

fn with_tray_at_hatch() -> Machine {
  var machine = Machine()
  machine.start_delivery("a", small_rack())
  expect watch_doors(edit machine, 5) == "VVVVV"
  machine
}

test "the vault door is open while a rack goes out and comes back, and shut while it's picked" {
  var machine = Machine()
  machine.start_trip(small_rack(), [0, 7])
  expect watch_doors(edit machine, 16) == "VVVVV----VVVVV--"
}

test "a trip warms every tube in the rack, which then needs time to recover" {
  var machine = Machine()
  machine.start_trip(small_rack(), [0])
  for _ in 0..11 { expect machine.tick().trip is none }

  finished = machine.tick().trip else panic("the trip takes 12 seconds")
  expect exposures(finished.rack) == [240, 270]
  expect finished.rack.recovered_at == 132
  expect finished.picks == [0]
  expect machine.is_robot_free()
}

test "an uncollected tray goes back after two minutes at the hatch" {
  var machine = with_tray_at_hatch()
  expect watch_doors(edit machine, 124) == "-".repeat(120) + "VVVV"
  expect not machine.call_for("a")

  finished = machine.tick().delivery else panic("the tray is back")
  expect not finished.was_collected
  expect exposures(finished.tray) == [7_400, 7_430]
}

test "a tray can be called for in its last second, but only by its own list" {
  var machine = with_tray_at_hatch()
  _ = watch_doors(edit machine, 119)
  expect not machine.call_for("b")
  expect machine.call_for("a")
  expect watch_doors(edit machine, 8) == "-HHHHH--"
}

test "the hatch opens during a trip only if it will have shut before the rack goes back" {
  (picks, doors) = each((2, "VVVVV----VVVVVHHHHH-"), (3, "VVVVVHHHHH-VVVVV----"))
  var machine = with_tray_at_hatch()
  machine.start_trip(small_rack(), List.filled_by(picks, i => Slot(i)))
  expect machine.call_for("a")
  expect watch_doors(edit machine, 20) == doors
}

test "the robot has no time for a trip that would outlast the tray's wait" {
  machine = with_tray_at_hatch()
  expect machine.has_time_for_trip(55)
  expect not machine.has_time_for_trip(56)
}
