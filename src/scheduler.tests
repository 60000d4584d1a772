import ./helpers { ask, exposure, first_tubes, run_for, stocked }

fn summary(edit state: State, list: Str) -> Text { ask(edit state, "STATUS {list}").lines()[0] }

test "a picked tube goes on its list's tray, and its neighbors warm with it" {
  var state = stocked(2)
  _ = ask(edit state, "PICK a TB000201 TB000101")
  run_for(edit state, 4)
  expect ask(edit state, "TUBE TB000202")
    == "tube=TB000202 exposure=60 allowance=50000 place=robot rack=rack-2 slot=A2"

  run_for(edit state, 9)
  expect summary(edit state, "a") == "list=a stage=gathering waiting=1 picked=1 refused=0"
  expect ask(edit state, "TUBE TB000201")
    == "tube=TB000201 exposure=240 allowance=200000 place=vault rack=tray-1 slot=A1"
  expect ask(edit state, "RACK rack-2")
    .starts_with("rack=rack-2 place=vault recovering=120 tubes=95\n")
}

test "lists that want the same rack share one trip" {
  var state = stocked(2)
  _ = ask(edit state, "PICK a TB000101 TB000201 TB000102")
  _ = ask(edit state, "PICK b TB000202 TB000103")
  run_for(edit state, 300)
  expect exposure(edit state, "TB000196") == (10 + 3 * 2) * 20
  expect exposure(edit state, "TB000296") == (10 + 2 * 2) * 20
}

test "while a rack recovers, the robot fetches others" {
  var state = stocked(2)
  _ = ask(edit state, "PICK a TB000101")
  run_for(edit state, 13)
  _ = ask(edit state, "PICK b TB000102")
  _ = ask(edit state, "PICK c TB000201")
  run_for(edit state, 5)
  _ = ask(edit state, "COLLECT a")
  run_for(edit state, 114)
  expect summary(edit state, "c").ends_with("waiting=0 picked=1 refused=0")
  expect state.machine.trip is none

  run_for(edit state, 1)
  expect state.machine.trip?.rack.name == "rack-1"
}

test "a worn tube limits its rack's trip, and the other picks are refused" {
  var state = stocked(10)
  _ = ask(edit state, "PICK a {first_tubes(10, 10)}")
  _ = ask(edit state, "PICK b TB001011")
  run_for(edit state, 300)
  expect summary(edit state, "a").ends_with("waiting=0 picked=10 refused=0")
  expect ask(edit state, "STATUS b") == """
    list=b stage=refused waiting=0 picked=0 refused=1
    tube=TB001011 outcome=refused protects=TB001096
    """
  expect exposure(edit state, "TB001096") == 20_000
}

test "a rack isn't pulled for a tube that couldn't be delivered" {
  var state = stocked(10)
  _ = ask(edit state, "PICK a TB001096")
  run_for(edit state, 1)
  expect ask(edit state, "STATUS a").ends_with("outcome=refused protects=TB001096")
  expect exposure(edit state, "TB001001") == 0
  expect is_at_rest(state)
}

test "a tray comes to the hatch, and is handed over" {
  var state = stocked(1)
  _ = ask(edit state, "PICK a TB000101")
  run_for(edit state, 17)
  expect summary(edit state, "a").starts_with("list=a stage=delivering ")
  expect ask(edit state, "COLLECT a") == "ERR away a"

  run_for(edit state, 1)
  expect summary(edit state, "a").starts_with("list=a stage=at_hatch seconds_left=120 ")
  expect ask(edit state, "TUBE TB000101").ends_with("place=hatch rack=tray-1 slot=A1")
  expect ask(edit state, "COLLECT b") == "ERR missing b"
  expect ask(edit state, "COLLECT a").starts_with("list=a stage=handing_over ")

  run_for(edit state, 1)
  expect ask(edit state, "COLLECT a").starts_with("list=a stage=collected ")
  expect ask(edit state, "TUBE TB000101")
    == "tube=TB000101 exposure=400 allowance=200000 place=collected"
  expect ask(edit state, "PICK b TB000101") == "ERR gone TB000101"
}

test "an uncollected tray is shelved, and its tubes can be asked for once it has recovered" {
  var state = stocked(1)
  _ = ask(edit state, "PICK a TB000101")
  run_for(edit state, 138)
  expect summary(edit state, "a").starts_with("list=a stage=returning ")
  expect ask(edit state, "COLLECT a") == "ERR away a"
  expect ask(edit state, "PICK b TB000101") == "ERR reserved TB000101"

  run_for(edit state, 5)
  expect summary(edit state, "a").starts_with("list=a stage=returned ")
  expect ask(edit state, "RACK tray-1") == """
    rack=tray-1 place=vault recovering=120 tubes=1
    tube=TB000101 exposure=7640 allowance=200000 slot=A1
    """

  _ = ask(edit state, "PICK b TB000101")
  run_for(edit state, 120 + 12 + 5)
  expect summary(edit state, "b").starts_with("list=b stage=at_hatch seconds_left=120 ")
  expect ask(edit state, "RACK tray-1") == "ERR missing tray-1"
}

test "a trip that's longer than a tray's wait goes first once the hatch is clear" {
  var state = stocked(3)
  _ = ask(edit state, "PICK a TB000101")
  _ = ask(edit state, "PICK long {first_tubes(2, 96)}")
  _ = ask(edit state, "PICK short TB000301")
  run_for(edit state, 142)
  expect exposure(edit state, "TB000201") == 0 and exposure(edit state, "TB000301") == 0

  run_for(edit state, 1)
  expect state.machine.trip?.picks.size == 96
}

test "of the trays that are ready, the oldest list's goes to the hatch first" {
  var state = stocked(3)
  _ = ask(edit state, "PICK first TB000101")
  run_for(edit state, 13)

  // This order isn't that of their names, or of when they get ready: `m` waits for rack-1.
  _ = ask(edit state, "PICK m TB000102")
  _ = ask(edit state, "PICK z TB000201")
  _ = ask(edit state, "PICK a TB000301")
  var delivered = List<Text>()
  while state.unfinished_lists() > 0 {
    if state.machine.delivery is some(delivery) { delivered.push_unique(delivery.list) }
    run_for(edit state, 1)
  }

  expect delivered == ["first", "z", "m", "a"]
}
