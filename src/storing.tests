// How tubes come in, and how STOREs take turns with picks.
import ./helpers {
  ask, borrow, exposure, field, first_tubes, rack_out, run_for, run_until, stage, stocked, submit,
}
import ./racks { Slot }
import ./state { State }

// ## The way in

test "new tubes are loaded and shelved, and can be picked once their tray has recovered" {
  var state = stocked(20)
  submit(edit state, "STORE in N1:50000+0 N2:20000+1500")
  run_for(edit state, 1)
  expect stage(edit state, "in") == "loading"
  expect ask(edit state, "TUBE N2")
    == "tube=N2 exposure=1500 allowance=20000 place=hatch rack=tray-1 slot=A2"
  expect ask(edit state, "FREEZER")
    == "vault_door=shut outer_hatch=open rack_out=none tray_out=tray-1 racks_in_vault=20 unfinished_lists=1"
  expect ask(edit state, "COLLECT in") == "ERR away in"

  run_for(edit state, 5)
  expect stage(edit state, "in") == "shelving"
  expect ask(edit state, "TUBE N2")
    == "tube=N2 exposure=1800 allowance=20000 place=robot rack=tray-1 slot=A2"
  expect ask(edit state, "FREEZER")
    .starts_with("vault_door=open outer_hatch=shut rack_out=none tray_out=tray-1 ")
  expect ask(edit state, "PICK p N2") == "ERR reserved N2"

  run_for(edit state, 5)
  expect stage(edit state, "in") == "stored"
  expect ask(edit state, "COLLECT in") == "ERR away in"
  expect ask(edit state, "RACK tray-1") == """
    rack=tray-1 place=vault recovering=120 tubes=2
    tube=N1 exposure=400 allowance=50000 slot=A1
    tube=N2 exposure=1900 allowance=20000 slot=A2
    """

  submit(edit state, "PICK p N2")
  run_for(edit state, 119)
  expect rack_out(edit state) == "none"
  run_for(edit state, 1)
  expect rack_out(edit state) == "tray-1"
  run_for(edit state, 12)
  expect exposure(edit state, "N1") == 640
}

test "a borrowed tube comes back with its history, and gains the figure just once" {
  var state = stocked(20)
  borrow(edit state, "a", "TB000103")
  lent = "tube=TB000103 exposure=400 allowance=20000 place=collected"
  expect ask(edit state, "TUBE TB000103") == lent
  expect ask(edit state, "STORE b TB000103:20000+0") == "ERR gone TB000103"
  expect ask(edit state, "STORE b TB000103+16961") == "ERR spent TB000103"

  submit(edit state, "STORE b TB000103+900")
  expect ask(edit state, "TUBE TB000103") == lent
  expect ask(edit state, "STORE c TB000103:20000+0") == "ERR reserved TB000103"
  _ = run_until(edit state, "b", "stored")
  expect ask(edit state, "TUBE TB000103")
    == "tube=TB000103 exposure=1700 allowance=20000 place=vault rack=tray-2 slot=A1"
  expect stage(edit state, "a") == "collected"
  expect ask(edit state, "STORE c TB000103+0") == "ERR present TB000103"
  expect ask(edit state, "STORE b TB000103+901") == "ERR exists b"
  expect ask(edit state, "PICK b TB000103") == "ERR exists b"

  borrow(edit state, "c", "TB000103")
  expect exposure(edit state, "TB000103") == 2_100
  expect ask(edit state, "STORE b TB000103+900") == "ERR exists b"
  run_for(edit state, 20)
  expect ask(edit state, "TUBE TB000103")
    == "tube=TB000103 exposure=2100 allowance=20000 place=collected"
}

test "a second return under the first one's name is refused, and goes in under a new name" {
  var state = stocked(20)
  first_return = "STORE back TB000301+900"
  borrow(edit state, "p", "TB000301")
  submit(edit state, first_return)
  stored = run_until(edit state, "back", "stored")
  expect exposure(edit state, "TB000301") == 1_700
  expect ask(edit state, first_return) == stored

  submit(edit state, "PICK q TB000301")
  _ = run_until(edit state, "q", "at_hatch")
  expect ask(edit state, first_return) == stored
  submit(edit state, "COLLECT q")
  expect ask(edit state, first_return) == stored
  _ = run_until(edit state, "q", "collected")
  expect ask(edit state, first_return) == "ERR exists back"
  expect exposure(edit state, "TB000301") == 2_100
  expect ask(edit state, "STATUS back") == stored

  submit(edit state, "STORE back-2 TB000301+900")
  expect ask(edit state, first_return) == "ERR exists back"
  _ = run_until(edit state, "back-2", "stored")
  expect exposure(edit state, "TB000301") == 3_400
  expect ask(edit state, first_return) == stored
  run_for(edit state, 20)
  expect exposure(edit state, "TB000301") == 3_400
}

test "a tube with just 2,640 left can come in, be fetched and miss its short wait" {
  var state = stocked(20)
  (barcode, entry, allowance) =
    each(("N1", "N1:2640+0", 2_640), ("TB000103", "TB000103+16960", 20_000))
  if barcode == "TB000103" { borrow(edit state, "loan", barcode) }
  submit(edit state, "STORE a {entry}")
  _ = run_until(edit state, "a", "stored")

  submit(edit state, "PICK p {barcode}")
  expect field(run_until(edit state, "p", "at_hatch"), "seconds_left") == "30"
  _ = run_until(edit state, "p", "returned")
  expect exposure(edit state, barcode) == allowance
}

// ## Giving a whole STORE back

// Returns N1, N2 and so on, each followed by `figures`.
fn numbered(count: Size, figures: Str = "") -> Text {
  List.filled_by(count, i => "N{i + 1}{figures}").join(" ")
}

test "each of three tubes needs 2,720, and they can then all be fetched and miss a short wait" {
  var state = stocked(20)
  expect ask(edit state, "STORE a W1:2640+0 W2:2640+0 H1:200000+0") == "ERR spent W1"
  expect ask(edit state, "STORE a W1:2720+0 W2:2720+1 H1:200000+0") == "ERR spent W2"
  submit(edit state, "STORE a W1:2720+0 W2:2720+0 H1:200000+0")
  _ = run_until(edit state, "a", "stored")

  submit(edit state, "PICK p W1 W2 H1")
  expect run_until(edit state, "p", "at_hatch").lines()[0]
    == "list=p stage=at_hatch seconds_left=30 waiting=0 picked=3 refused=0"
  _ = run_until(edit state, "p", "returned")
  for barcode in ["W1", "W2", "H1"] { expect exposure(edit state, barcode) == 2_720 }
  submit(edit state, "STORE b N1:2640+0")
}

test "each of 96 tubes needs 6,440, and one list then gets them all" {
  var state = stocked(20)
  expect ask(edit state, "STORE a {numbered(96, ":5000+0")}") == "ERR spent N1"
  expect ask(edit state, "STORE a {numbered(96, ":6439+0")}") == "ERR spent N1"
  submit(edit state, "STORE a {numbered(96, ":6440+0")}")
  _ = run_until(edit state, "a", "stored")

  submit(edit state, "PICK p {numbered(96)}")
  expect run_until(edit state, "p", "at_hatch").lines()[0]
    == "list=p stage=at_hatch seconds_left=30 waiting=0 picked=96 refused=0"
}

test "a tube that comes back pays for the whole tray too, and the first faulty entry is named" {
  var state = stocked(20)
  borrow(edit state, "loan", "TB000103")
  expect exposure(edit state, "TB000103") == 400
  expect ask(edit state, "STORE b TB000103+16921 X1:50000+0") == "ERR spent TB000103"
  expect ask(edit state, "STORE b TB000103+16921 X1+0") == "ERR spent TB000103"
  expect ask(edit state, "STORE b X1+0 TB000103+16921") == "ERR missing X1"
  submit(edit state, "STORE b TB000103+16920 X1:50000+0")
}

type TubeCount = Int where 1 <= it <= 96

// TB000103 is coming back at 400, and the others are new. All but the worn ones have 10,000 left.
fn store_line(barcodes: [Text], worn: [Text], worn_left: Int) -> Text {
  entries = barcodes.map(barcode => {
    left = if worn.has(barcode) { worn_left } else { 10_000 }
    if barcode == "TB000103" { "{barcode}+{19_600 - left}" } else { "{barcode}:{left}+0" }
  })

  "STORE a {entries.join(" ")}"
}

// Hands in these tubes, with some of them as worn as the freezer will accept.
fn store_with_worn_tubes(edit state: State, barcodes: [Text], worn: [Text]) {
  least_accepted = List.filled_by(10_000, left => left).partition_point(left => {
    var trial = copy state
    ask(edit trial, store_line(barcodes, worn, left)) == "ERR spent {worn[0]}"
  })

  submit(edit state, store_line(barcodes, worn, least_accepted))
}

test "if the first list to want a STORE's tubes asks for them all, they're all picked" (
  count: TubeCount,
  healthy: Slot,
  is_hatch_busy: Bool,
) {
  set_time_limit(120s)
  var state = stocked(2)
  borrow(edit state, "loan", "TB000103")
  barcodes = List.filled_by(count, i => if i == count - 1 { "TB000103" } else { "N{i}" })
  store_with_worn_tubes(edit state, barcodes, worn: barcodes[healthy % count..])
  _ = run_until(edit state, "a", "stored")

  if is_hatch_busy { submit(edit state, "PICK other TB000201") }
  submit(edit state, "PICK p {barcodes.reversed().join(" ")}")
  expect field(run_until(edit state, "p", "at_hatch"), "picked") == "{count}"
}

// ## Taking turns

test "a STORE waits until the tray at the hatch has been handed over, and the hatch has shut" {
  var state = stocked(20)
  submit(edit state, "PICK p TB000101")
  _ = run_until(edit state, "p", "at_hatch")
  submit(edit state, "STORE a N1:50000+0")
  run_for(edit state, 20)
  expect stage(edit state, "a") == "queued"
  expect field(ask(edit state, "STATUS p"), "seconds_left") == "100"

  submit(edit state, "COLLECT p")
  run_for(edit state, 1)
  expect stage(edit state, "p") == "collected"
  run_for(edit state, 4)
  expect stage(edit state, "a") == "queued"
  run_for(edit state, 1)
  expect stage(edit state, "a") == "loading"
  _ = run_until(edit state, "a", "stored")
  expect exposure(edit state, "N1") == 400
}

// Runs for this long, and returns each change to these lists' stages, or to the rack that's out.
fn timeline(edit state: State, lists: [Str], seconds: Int) -> Text {
  var seen = Map<Text, Text>(), changes = List<Text>()
  for second in 0..=seconds {
    if second > 0 { run_for(edit state, 1) }
    var shown = lists.map(list => (Text(list), stage(edit state, list)))
    shown.push(("out", rack_out(edit state)))
    for (name, now) in shown {
      if seen.put(name, now) != now { changes.push("{second}:{name}={now}") }
    }
  }

  changes.join(" ")
}

test "a STORE goes ahead of a ready tray, but two in a row don't" {
  var state = stocked(20)
  submit(edit state, "PICK p {first_tubes(1, 10)}")
  submit(edit state, "PICK q TB000201")
  run_for(edit state, 1)
  submit(edit state, "STORE a N1:50000+0")
  submit(edit state, "STORE b N2:50000+0")
  run_for(edit state, 30)

  expect timeline(edit state, ["a", "b", "p", "q"], 150)
    == "0:a=loading 0:b=queued 0:p=ready 0:q=gathering 0:out=none 5:a=shelving"
      + " 10:a=stored 10:p=delivering 15:p=at_hatch 15:out=rack-2 27:q=ready 27:out=none"
      + " 135:p=returning 140:b=loading 140:p=returned 145:b=shelving 150:b=stored 150:q=delivering"
  expect exposure(edit state, "N1") == 400 and exposure(edit state, "N2") == 400
}

test "between two STOREs goes one trip or refusal, if it's due" {
  (pick, expected) = each(
    ("TB000101", "10:out=rack-1 22:b=loading 22:p=ready 22:out=none"),
    ("TB001096", "10:p=refused 11:b=loading 16:b=shelving 21:b=stored"),
  )
  var state = stocked(20)
  submit(edit state, "PICK p {pick}")
  submit(edit state, "STORE z N1:50000+0")
  submit(edit state, "STORE b N2:50000+0")
  run_for(edit state, 1)
  expect timeline(edit state, ["b", "p"], 22) == "0:b=queued 0:p=gathering 0:out=none {expected}"
}

test "a pick whose rack is still recovering doesn't hold up the next STORE" {
  var state = stocked(20)
  borrow(edit state, "loan", "TB000101")
  submit(edit state, "PICK p TB000102")
  submit(edit state, "STORE z N1:50000+0")
  submit(edit state, "STORE b N2:50000+0")
  _ = run_until(edit state, "z", "stored")
  expect stage(edit state, "b") == "loading"
}
