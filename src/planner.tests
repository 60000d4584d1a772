// Returns a rack whose tubes, T0, T1 and so on, have this much of their allowances left.
fn rack_with(margins: [Int]) -> Rack {
  var tubes = Map<Slot, Tube>()
  for slot, margin in margins {
    tubes[slot] = Tube(Barcode("T{slot}"), 1_000 + margin, 1_000)
  }

  Rack("rack", tubes)
}

test "a neighbor may use up its allowance exactly, but not go over it" {
  expect obstacle(rack_with([9_000, 240]), [0]) is none
  expect obstacle(rack_with([9_000, 239]), [0]) == "T1"
}

test "a picked tube also has to afford the short wait at the hatch" {
  expect obstacle(rack_with([2_240]), [0]) is none
  expect obstacle(rack_with([2_239]), [0]) == "T0"
}

test "a trip is cut short for a neighbor, and keeps the picks that were wanted first" {
  expect choose_picks(rack_with([9_000, 9_000, 9_000, 320]), [2, 0, 1]) == [2, 0, 1]
  expect choose_picks(rack_with([9_000, 9_000, 9_000, 319]), [2, 0, 1]) == [2, 0]
  expect choose_picks(rack_with([9_000, 9_000, 9_000, 0]), [2, 0, 1]) == []
}

test "a tube that can't be delivered doesn't hold up the others" {
  expect choose_picks(rack_with([500, 9_000]), [0, 1]) == [1]
}

test "a later pick is left out if it would cost an earlier one its delivery" {
  expect choose_picks(rack_with([2_240, 9_000]), [0, 1]) == [0]
}

test "a trip isn't made smaller to save a full wait" {
  expect choose_picks(rack_with([7_640, 9_000]), [0, 1]) == [0, 1]
}

expect choose_picks(rack_with([9_000]), []) == []

test "the tube with the least allowance left is tried first, and ties go in the order asked" {
  rack = rack_with([9_000, 0, 9_000, 2_240, 9_000])
  expect most_fragile_first(rack, [2, 3, 4, 0, 1]) == [1, 3, 2, 4, 0]
  expect most_fragile_first(rack, []) == []
}

test "it's what's left of an allowance that counts, and not its size or the exposure" {
  tubes = [Tube("SMALL", 20_000), Tube("WORN", 50_000, 45_000), Tube("WARMEST", 200_000, 60_000)]
  rack = Rack("rack", Map.of_pairs([(0, tubes[0]), (1, tubes[1]), (2, tubes[2])]))
  expect most_fragile_first(rack, [2, 0, 1]) == [1, 0, 2]
}
