// What becomes of fragile tubes, over several lists. Each test starts on a new freezer of 20 racks.
import ./helpers {
  ask, borrow, exposure, field, first_tubes, miss, rack_out, run_for, run_until, stage, stocked,
  submit,
}
import ./scheduler
import ./state { State }

// ## The two waits

test "a tube that's missed again and again gets two full waits, two short ones, and then no more" {
  var state = stocked(20)
  for (list, wait, total) in [
    ("a", 120, 7_640),
    ("b", 120, 15_280),
    ("c", 30, 17_520),
    ("d", 30, 19_760),
  ] {
    submit(edit state, "PICK {list} TB000103")
    expect field(miss(edit state, list), "seconds_left") == "{wait}"
    expect exposure(edit state, "TB000103") == total
  }

  submit(edit state, "PICK e TB000103")
  expect field(run_until(edit state, "e", "refused"), "protects") == "TB000103"
  expect exposure(edit state, "TB000103") == 19_760
}

test "exactly 7,400 is enough for the full wait, and no pick is left out to save it" {
  set_time_limit(120s)
  (count, wait, total) = each((60, 120, 20_000), (61, 30, 14_680))
  var state = stocked(20)
  submit(edit state, "PICK a {first_tubes(1, count)}")
  _ = miss(edit state, "a")

  submit(edit state, "PICK b {first_tubes(1, count)}")
  expect miss(edit state, "b").lines()[0]
    == "list=b stage=at_hatch seconds_left={wait} waiting=0 picked={count} refused=0"
  expect exposure(edit state, "TB000103") == total
}

test "a newer list that shares my trip can leave my tray the short wait" {
  (is_shared, wait, total) = each((false, 120, 8_040), (true, 30, 2_720))
  var state = stocked(20)
  submit(edit state, "STORE a F:8100+0 H1:200000+0 H2:200000+0")
  _ = run_until(edit state, "a", "stored")
  submit(edit state, "PICK me F")
  if is_shared { submit(edit state, "PICK other H1 H2") }
  expect field(miss(edit state, "me"), "seconds_left") == "{wait}"
  expect exposure(edit state, "F") == total
}

test "a worn tube on a missed tray locks the healthy ones in with it" {
  var state = stocked(20)
  submit(edit state, "STORE a W:2640+0")
  _ = run_until(edit state, "a", "stored")
  submit(edit state, "PICK p W TB000101 TB000104")
  _ = miss(edit state, "p")
  expect exposure(edit state, "W") == 2_640 and exposure(edit state, "TB000101") == 2_280

  submit(edit state, "PICK q TB000101")
  expect field(run_until(edit state, "q", "refused"), "protects") == "W"
  expect exposure(edit state, "W") == 2_640 and exposure(edit state, "TB000101") == 2_280
}

test "a whole rack that was missed comes again, and can be collected in its last second" {
  set_time_limit(120s)
  var state = stocked(20)
  submit(edit state, "PICK a {first_tubes(1, 96)}")
  _ = miss(edit state, "a")

  submit(edit state, "PICK b {first_tubes(1, 96)}")
  expect run_until(edit state, "b", "at_hatch").lines()[0]
    == "list=b stage=at_hatch seconds_left=30 waiting=0 picked=96 refused=0"
  run_for(edit state, 29)
  expect field(ask(edit state, "STATUS b"), "seconds_left") == "1"

  comes_in_time = each(true, false)
  if comes_in_time {
    expect field(ask(edit state, "COLLECT b"), "stage") == "handing_over"
    _ = run_until(edit state, "b", "collected")
    expect field(ask(edit state, "TUBE TB000103"), "place") == "collected"
  } else {
    run_for(edit state, 1)
    expect ask(edit state, "COLLECT b") == "ERR away b"
    _ = run_until(edit state, "b", "returned")
    expect exposure(edit state, "TB000103") == 17_480
    expect field(ask(edit state, "RACK tray-2"), "recovering") == "120"
  }
}

// List c's tray is on its way to the hatch for a short wait, and list d wants these from rack-2.
fn with_trip_behind_short_wait(picks: Size) -> State {
  var state = stocked(20)
  for list in ["a", "b"] {
    submit(edit state, "PICK {list} TB000103")
    _ = miss(edit state, list)
  }

  submit(edit state, "PICK c TB000103")
  _ = run_until(edit state, "c", "delivering")
  submit(edit state, "PICK d {first_tubes(2, picks)}")
  state
}

test "a trip only starts during a short wait if it will be over in time" {
  (picks, starts_when) = each((10, "at_hatch"), (11, "returned"))
  var state = with_trip_behind_short_wait(picks)
  _ = run_until(edit state, "c", starts_when)
  expect rack_out(edit state) == "rack-2"
  expect exposure(edit state, "TB000201") == 0

  _ = run_until(edit state, "c", "returned")
  expect exposure(edit state, "TB000103") == 17_520
}

test "a caller gets the tray in any second of a short wait, even if a trip fills all of it" {
  var state = with_trip_behind_short_wait(10)
  _ = run_until(edit state, "c", "at_hatch")
  for _ in 0..30 {
    var called = copy state
    expect field(ask(edit called, "COLLECT c"), "stage") == "handing_over"
    _ = run_until(edit called, "c", "collected")
    run_for(edit state, 1)
  }

  expect ask(edit state, "COLLECT c") == "ERR away c"
}

// ## The order of picks

// Fetches rack-1's first 74 tubes, one to a list, which leaves TB000175 enough for just one more
// trip and a short wait. The rack is still recovering.
fn after_74_lists() -> State {
  var state = stocked(20)
  for barcode in first_tubes(1, 74).words() {
    list = barcode.lower_ascii()
    submit(edit state, "PICK {list} {barcode}")

    // These 10,000 seconds skip the audit, which would take most of a minute.
    while state.machine.delivery?.is_at_hatch() != true {
      expect state.machine.now < 10_000
      scheduler.tick(edit state)
    }

    _ = ask(edit state, "COLLECT {list}")
    _ = run_until(edit state, list, "collected")
  }

  expect exposure(edit state, "TB000175") == 17_760
  expect field(ask(edit state, "RACK rack-1"), "recovering") != "0"
  state
}

test "a list's most fragile tube is picked first, and the tray is still in the list's order" {
  set_time_limit(120s)
  var state = after_74_lists()
  submit(edit state, "PICK x TB000176 TB000175")
  while field(ask(edit state, "STATUS x"), "waiting") == "2" { run_for(edit state, 1) }
  expect ask(edit state, "STATUS x") == """
    list=x stage=gathering waiting=1 picked=1 refused=0
    tube=TB000176 outcome=waiting
    tube=TB000175 outcome=picked
    """

  expect miss(edit state, "x").lines()[0]
    == "list=x stage=at_hatch seconds_left=30 waiting=0 picked=2 refused=0"
  expect ask(edit state, "RACK tray-75") == """
    rack=tray-75 place=vault recovering=120 tubes=2
    tube=TB000176 exposure=20240 allowance=200000 slot=A1
    tube=TB000175 exposure=20000 allowance=20000 slot=A2
    """
}

test "an older list still goes before a newer one's fragile tube" {
  set_time_limit(120s)
  var state = after_74_lists()
  submit(edit state, "PICK x TB000176")
  submit(edit state, "PICK y TB000175")
  expect field(run_until(edit state, "x", "at_hatch"), "outcome") == "picked"
  expect field(run_until(edit state, "y", "refused"), "protects") == "TB000175"
}

test "when a worn tube allows only ten picks, the hardiest that were asked for last are refused" {
  var state = stocked(20)
  submit(edit state, "PICK a {first_tubes(10, 12)}")
  status = run_until(edit state, "a", "at_hatch")
  expect status.lines()[0] == "list=a stage=at_hatch seconds_left=120 waiting=0 picked=10 refused=2"
  expect status.lines()[7] == "tube=TB001007 outcome=refused protects=TB001096"
  expect status.lines()[10] == "tube=TB001010 outcome=refused protects=TB001096"
}

// ## Picks that can never be made

// Checks that the list's tray gets to the hatch in just this many seconds.
fn arrives_in(edit state: State, list: Str, seconds: Int) {
  since = state.machine.now
  _ = run_until(edit state, list, "at_hatch")
  expect state.machine.now - since == seconds
}

test "a pick that can never be made is refused as the trip for the others starts" {
  var state = stocked(20)
  submit(edit state, "PICK p TB001001 TB001096")
  run_for(edit state, 1)
  expect rack_out(edit state) == "rack-10"
  expect ask(edit state, "STATUS p") == """
    list=p stage=gathering waiting=1 picked=0 refused=1
    tube=TB001001 outcome=waiting
    tube=TB001096 outcome=refused protects=TB001096
    """
  arrives_in(edit state, "p", 17)
}

// List p's tray has ten seconds left at the hatch, which is too few for any trip.
fn with_no_time_for_a_trip() -> State {
  var state = stocked(20)
  submit(edit state, "PICK p TB000101")
  _ = run_until(edit state, "p", "at_hatch")
  run_for(edit state, 110)
  expect field(ask(edit state, "STATUS p"), "seconds_left") == "10"
  state
}

test "it's refused even if the trip for the others has to wait for the hatch" {
  var state = with_no_time_for_a_trip()
  submit(edit state, "PICK q TB001001 TB001096")
  run_for(edit state, 1)
  expect ask(edit state, "STATUS q") == """
    list=q stage=gathering waiting=1 picked=0 refused=1
    tube=TB001001 outcome=waiting
    tube=TB001096 outcome=refused protects=TB001096
    """
  expect rack_out(edit state) == "none"
  _ = run_until(edit state, "p", "returned")
  expect rack_out(edit state) == "rack-10" and exposure(edit state, "TB001001") == 0
}

test "a worn tube doesn't hold up its list while another caller asks for its neighbors" {
  var state = stocked(20)
  healthy = List.filled_by(15, i => "H{i + 1}:200000+0").join(" ")
  _ = ask(edit state, "STORE s W:3240+0 {healthy}")
  _ = run_until(edit state, "s", "stored")
  for n in 1..=3 { borrow(edit state, "loan-{n}", "H{n}") }
  expect exposure(edit state, "W") == 1_120

  submit(edit state, "PICK me W TB000101")
  submit(edit state, "PICK o H4")
  while rack_out(edit state) != "tray-1" {
    expect state.machine.now < 1_000
    run_for(edit state, 1)
  }

  expect ask(edit state, "STATUS me") == """
    list=me stage=ready waiting=0 picked=1 refused=1
    tube=W outcome=refused protects=W
    tube=TB000101 outcome=picked
    """
  arrives_in(edit state, "me", 17)
  expect stage(edit state, "o") == "ready"
  expect exposure(edit state, "W") == 1_360
}

// ## A trip that waits for the hatch holds no turn

// Checks that the rack stays in the vault for just this many seconds more.
fn goes_out_in(edit state: State, rack: Str, seconds: Int) {
  for _ in 0..seconds {
    expect rack_out(edit state) != rack
    run_for(edit state, 1)
  }

  expect rack_out(edit state) == rack
}

test "a ready tray goes ahead of a trip that was waiting for the hatch" {
  var state = stocked(20)
  submit(edit state, "PICK p TB000101")
  _ = run_until(edit state, "p", "at_hatch")
  submit(edit state, "PICK q TB000201")
  run_for(edit state, 110)
  expect field(ask(edit state, "STATUS p"), "seconds_left") == "10"

  submit(edit state, "PICK r TB001001 TB001096")
  run_for(edit state, 1)
  expect ask(edit state, "STATUS r").contains("tube=TB001096 outcome=refused ")

  _ = run_until(edit state, "p", "returned")
  expect ask(edit state, "FREEZER").contains(" rack_out=none tray_out=tray-2 ")
  goes_out_in(edit state, "rack-10", 5)
  expect field(ask(edit state, "STATUS q"), "seconds_left") == "120"
}

test "once the oldest list no longer wants a rack, its other racks go first" {
  var state = with_no_time_for_a_trip()
  submit(edit state, "PICK q TB001096 TB000201")
  submit(edit state, "PICK r TB001001")
  run_for(edit state, 1)
  expect ask(edit state, "STATUS q").contains("tube=TB001096 outcome=refused ")
  expect rack_out(edit state) == "none"

  _ = run_until(edit state, "p", "returned")
  expect rack_out(edit state) == "rack-2"
  goes_out_in(edit state, "rack-10", 17)
  expect field(ask(edit state, "STATUS q"), "seconds_left") == "120"
}
