fn small_rack() -> Rack {
  Rack("rack", Map.of_pairs([(0, Tube("A", 50_000)), (7, Tube("B", 50_000, 30))]))
}

fn exposures(rack: Rack) -> List<Int> { rack.tubes.map((_, tube) => Int(tube.exposure)) }

test "the vault door is open while a rack goes out and comes back, and shut while it's picked" {
  var machine = Machine(), door = ""
  machine.start_trip(small_rack(), [0, 7])
  for _ in 0..16 {
    door.add(if machine.is_vault_door_open() { "O" } else { "-" })
    _ = machine.tick()
  }

  expect door == "OOOOO----OOOOO--"
}

test "a trip warms every tube in the rack, which then needs time to recover" {
  var machine = Machine()
  machine.start_trip(small_rack(), [0])
  for _ in 0..11 { expect machine.tick() is none }

  finished = machine.tick() else panic("the trip takes 12 seconds")
  expect exposures(finished.rack) == [240, 270]
  expect finished.rack.recovered_at == 132
  expect finished.picks == [0]
  expect machine.is_robot_free()
}
