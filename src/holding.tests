// Asking for another minute at the hatch. Each test starts on a new freezer of 20 racks.
import ./helpers {
  ask, exposure, field, first_tubes, rack_out, run_for, run_until, stage, stocked, submit,
}
import ./state { State }

// This and the next return the `seconds_left` that the caller is told.
fn arrive(edit state: State, list: Str) -> Text {
  field(run_until(edit state, list, "at_hatch"), "seconds_left")
}

fn hold(edit state: State, list: Str) -> Text {
  reply = ask(edit state, "HOLD {list}")
  expect reply == ask(edit state, "STATUS {list}")
  field(reply, "seconds_left")
}

// TB000101 has just reached the hatch, as list p.
fn with_tray_at_hatch() -> State {
  var state = stocked(20)
  submit(edit state, "PICK p TB000101")
  expect arrive(edit state, "p") == "120"
  state
}

test "a held tray can be collected in its extra minute" {
  var state = with_tray_at_hatch()
  run_for(edit state, 20)
  expect ask(edit state, "HOLD p") == """
    list=p stage=at_hatch seconds_left=160 waiting=0 picked=1 refused=0
    tube=TB000101 outcome=picked
    """

  run_for(edit state, 150)
  expect field(ask(edit state, "STATUS p"), "seconds_left") == "10"
  submit(edit state, "COLLECT p")
  run_for(edit state, 1)
  expect stage(edit state, "p") == "collected"
  expect exposure(edit state, "TB000101") == 10_600
  expect field(ask(edit state, "HOLD p"), "stage") == "collected"
}

test "a list gains its minute once, and if nobody comes, its tray goes back as usual" {
  var state = with_tray_at_hatch()
  run_for(edit state, 119)
  expect hold(edit state, "p") == "61"
  expect hold(edit state, "p") == "61"
  run_for(edit state, 30)
  expect hold(edit state, "p") == "31"

  for later in ["returning", "returned"] {
    _ = run_until(edit state, "p", later)
    expect ask(edit state, "HOLD p") == "ERR away p"
  }

  expect exposure(edit state, "TB000101") == 11_240
  expect field(ask(edit state, "RACK tray-1"), "recovering") == "120"

  submit(edit state, "PICK q TB000101")
  expect arrive(edit state, "q") == "120"
  expect ask(edit state, "HOLD p") == "ERR away p"
  expect hold(edit state, "q") == "180"
}

test "a short wait can be held, and a STORE can't" {
  var state = stocked(20)
  submit(edit state, "STORE a N1:7000+0")
  for next in ["queued", "loading", "shelving", "stored"] {
    _ = run_until(edit state, "a", next)
    expect ask(edit state, "HOLD a") == "ERR away a"
  }

  submit(edit state, "PICK p N1")
  expect arrive(edit state, "p") == "30"
  expect hold(edit state, "p") == "90"
  run_for(edit state, 50)
  expect field(ask(edit state, "STATUS p"), "seconds_left") == "40"
  submit(edit state, "COLLECT p")
  expect field(ask(edit state, "HOLD p"), "stage") == "handing_over"
  _ = run_until(edit state, "p", "collected")
  expect exposure(edit state, "N1") == 3_800
}

test "a rejected HOLD is told why, and isn't remembered" {
  var state = stocked(20)
  for (line, rejection) in [
    ("HOLD", "args"),
    ("HOLD a b", "args"),
    ("HOLD A", "bad A"),
    ("HOLD p", "missing p"),
  ] {
    expect ask(edit state, line) == "ERR {rejection}"
  }

  submit(edit state, "PICK p TB000101")
  for early in ["gathering", "delivering"] {
    _ = run_until(edit state, "p", early)
    expect ask(edit state, "HOLD p") == "ERR away p"
  }

  expect arrive(edit state, "p") == "120"
  expect hold(edit state, "p") == "180"

  submit(edit state, "PICK worn TB001096")
  _ = run_until(edit state, "worn", "refused")
  expect ask(edit state, "HOLD worn") == "ERR away worn"
}

test "the robot counts the extra minute when it judges a trip" {
  var state = with_tray_at_hatch()
  submit(edit state, "PICK q {first_tubes(2, 60)}")
  submit(edit state, "STORE a N1:50000+0")
  run_for(edit state, 20)
  expect hold(edit state, "p") == "160"
  expect rack_out(edit state) == "none"
  run_for(edit state, 1)
  expect rack_out(edit state) == "rack-2"

  _ = run_until(edit state, "q", "ready")
  expect field(ask(edit state, "STATUS p"), "seconds_left") == "29"
  expect ask(edit state, "HOLD q") == "ERR away q"

  _ = run_until(edit state, "p", "returned")
  expect stage(edit state, "a") == "loading"
  expect arrive(edit state, "q") == "120"
}

// N1 gains 400 on its way in, and 280 on its trip.
test "a tray isn't held if one of its tubes can't afford the whole minute" {
  (left, wait, held, cost) = each(
    (11_000, 120, 180, 11_000),
    (10_999, 120, 120, 7_400),
    (5_600, 30, 90, 5_600),
    (5_599, 30, 30, 2_000),
  )
  var state = stocked(20)
  submit(edit state, "STORE a N0:50000+0 N1:{680 + left}+0")
  _ = run_until(edit state, "a", "stored")
  submit(edit state, "PICK p N0 N1")
  expect arrive(edit state, "p") == "{wait}"
  expect hold(edit state, "p") == "{held}"
  run_for(edit state, held - 1)
  expect hold(edit state, "p") == "1"
  _ = run_until(edit state, "p", "returned")
  expect exposure(edit state, "N1") == 680 + cost
}
