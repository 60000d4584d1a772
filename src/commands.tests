import bytes
import codec
import ./helpers {
  ask, borrow, exposure, field, first_tubes, miss, run_for, run_until, stocked, stocked_tube,
}
import ./lists { TubeList }
import ./protocol

test "a new list waits for all of its tubes" {
  var state = stocked(2)
  expected = """
    list=a stage=gathering waiting=2 picked=0 refused=0
    tube=TB000201 outcome=waiting
    tube=TB000105 outcome=waiting
    """
  expect ask(edit state, "PICK a TB000201 TB000105") == expected
  expect ask(edit state, "STATUS a") == expected
}

test "sending a list again changes nothing" {
  var state = stocked(1)
  first = ask(edit state, "PICK a TB000101")
  expect ask(edit state, "PICK a TB000101") == first
  expect state.lists_submitted == 1
}

test "a PICK that's sent again after it has finished fetches nothing, even once its tube has gone" {
  var state = stocked(20)
  _ = ask(edit state, "PICK p TB000101")
  _ = miss(edit state, "p")
  expect field(ask(edit state, "PICK p TB000101"), "stage") == "returned"
  run_for(edit state, 200)
  expect ask(edit state, "TUBE TB000101")
    == "tube=TB000101 exposure=7640 allowance=200000 place=vault rack=tray-1 slot=A1"

  borrow(edit state, "q", "TB000101")
  expect field(ask(edit state, "PICK p TB000101"), "stage") == "returned"
  expect field(ask(edit state, "PICK q TB000101"), "stage") == "collected"
}

test "a list's name has at most 64 characters" {
  var state = stocked(20)
  longest = "a".repeat(64)
  expect ask(edit state, "PICK {longest}a TB000101") == "ERR bad {longest}a"
  expect field(ask(edit state, "PICK {longest} TB000101"), "list") == longest
}

test "a rejected list is told why, and reserves nothing" {
  var state = stocked(1)
  _ = ask(edit state, "PICK a TB000101")
  for (line, rejection) in [
    ("PICK", "args"),
    ("PICK b", "args"),
    ("PICK B TB000102", "bad B"),
    ("PICK b TB000102 tb3", "bad tb3"),
    ("PICK a TB000102", "exists a"),
    ("PICK b TB000102 TB000201", "missing TB000201"),
    ("PICK b TB000102 TB000102", "repeated TB000102"),
    ("PICK b TB000102 TB000101", "reserved TB000101"),
    ("STATUS b", "missing b"),
    ("STATUS a b", "args"),
  ] {
    expect ask(edit state, line) == "ERR {rejection}"
  }

  expect ask(edit state, "PICK b TB000102").starts_with("list=b ")
}

test "a list has to fit on one tray" {
  var state = stocked(2)
  whole_rack = first_tubes(1, 96)
  expect ask(edit state, "PICK a {whole_rack} TB000201") == "ERR args"
  expect ask(edit state, "PICK a {whole_rack}").starts_with("list=a stage=gathering waiting=96 ")
}

test "only finished lists are forgotten to make room, and the oldest goes first" {
  var state = stocked(1)
  submit_pick(edit state, "z", ["TB000101"], 3)
  submit_pick(edit state, "y", ["TB000102"], 3)
  submit_pick(edit state, "x", ["TB000103"], 3)
  expect submit_pick(edit state, "w", ["TB000104"], 3) fails :full

  for name in ["x", "y"] {
    _ = state.lists.update(ListName(name), list => { list.stage = :refused })
  }

  submit_pick(edit state, "w", ["TB000104"], 3)
  expect state.lists.all().keys() == ["w", "x", "z"]
}

test "the server remembers 10,000 lists, and is full if none of them has finished" {
  set_time_limit(120s)
  var state = stocked(105)
  for n in 0..10_000 {
    barcode = Barcode(stocked_tube(n / 96 + 1, n % 96))
    _ = run(edit state, :pick(ListName("list-{n}"), [barcode]))
  }

  expect ask(edit state, "PICK one-more TB010596") == "ERR full"
  expect ask(edit state, "PICK list-0 TB000101").starts_with("list=list-0 ")
}

// ## STORE

fn new_tubes(from: Int, count: Size) -> Text {
  List.filled_by(count, i => "N{from + i}:50000+0").join(" ")
}

test "a STORE is queued, and reserves tubes that aren't on record yet" {
  var state = stocked(20)
  expected = """
    list=in stage=queued tray=tray-1 tubes=2
    tube=N1 slot=A1
    tube=N2 slot=A2
    """
  expect ask(edit state, "STORE in N1:50000+0 N2:20000+1500") == expected
  expect ask(edit state, "STATUS in") == expected
  expect ask(edit state, "TUBE N2") == "ERR missing N2"
  expect ask(edit state, "RACK tray-1") == "ERR missing tray-1"
  expect ask(edit state, "PICK p N2") == "ERR reserved N2"
  expect ask(edit state, "STORE other N2:20000+1500") == "ERR reserved N2"
  expect ask(edit state, "COLLECT in") == "ERR away in"
}

test "only the very same STORE can be sent again" {
  var state = stocked(1)
  first = ask(edit state, "STORE a N1:50000+0 N2:20000+15")
  expect ask(edit state, "STORE a N1:50000+0 N2:20000+15") == first
  expect ask(edit state, "STORE a N1:050000+00 N2:20000+000000015") == first
  for other in [
    "STORE a N1:50000+0",
    "STORE a N2:20000+15 N1:50000+0",
    "STORE a N1:50001+0 N2:20000+15",
    "STORE a N1:50000+0 N2:20000+16",
    "STORE a N1+0 N2+15",
    "PICK a N1 N2",
  ] {
    expect ask(edit state, other) == "ERR exists a"
  }

  expect state.lists_submitted == 1
}

test "a rejected STORE is told its first fault, and leaves nothing behind" {
  var state = stocked(20)
  _ = ask(edit state, "PICK p TB000101")
  for (line, rejection) in [
    ("STORE", "args"),
    ("STORE a", "args"),
    ("STORE a {new_tubes(1, 97)}", "args"),
    ("STORE A N1:50000+0", "bad A"),
    ("STORE a N1:50000+0 N1:60000+0", "repeated N1"),
    ("STORE a N1:50000+0 N1+0", "repeated N1"),
    ("STORE a TB000101+0", "reserved TB000101"),
    ("STORE a TB000102:50000+0", "present TB000102"),
    ("STORE a TB000102+999999999", "present TB000102"),
    ("STORE a N1:50000+0 N2+0 TB000102+0", "missing N2"),
    ("STORE a N1:2639+0", "spent N1"),
    ("STORE a N1:5+6", "spent N1"),
    ("STORE a N1:2641+2 N1:50000+0", "spent N1"),
    ("STORE p N1:50000+0", "exists p"),
    ("TUBE N1", "missing N1"),
    ("STATUS a", "missing a"),
  ] {
    expect ask(edit state, line) == "ERR {rejection}"
  }

  reply = ask(edit state, "STORE a {new_tubes(1, 95)} BIG:999999999+999993559")
  expect reply.starts_with("list=a stage=queued tray=tray-2 tubes=96\n")
  expect reply.ends_with("\ntube=BIG slot=H12")
}

test "a malformed entry is quoted whole" {
  var state = stocked(1)
  malformed = "N1 N1:50000 N1:1000000000+0 N1:50000+0000000000 N1+ N1:+0 N1:50000+ :50000+0 +0"
    + " n1+0 N1+-1 N1++1 N1:-5+0 N1:+5+0 N1+0:50000 N1:5:5+0 N1+1_0 N1+1e3 ABCDEFGHIJKLMNOPQ+0"
  for entry in malformed.words() {
    expect ask(edit state, "STORE a {entry}") == "ERR bad {entry}"
  }
}

test "both kinds of list count toward the limit, and are forgotten in one order" {
  var state = stocked(1)
  entries: List<Entry> = [Entry { barcode: "N9", allowance: 50_000, exposure: 0 }]
  _ = ask(edit state, "STORE z N1:50000+0")
  _ = ask(edit state, "PICK y TB000101")
  expect submit_store(edit state, "x", entries, 2, max_tubes) fails :full
  expect submit_pick(edit state, "x", ["TB000102"], 2) fails :full

  _ = state.lists.update("y", list => { list.stage = :refused })
  _ = state.lists.update("z", list => { list.stage = :stored })
  submit_pick(edit state, "x", ["TB000102"], 2)
  expect state.lists.all().keys() == ["x", "y"]
  submit_store(edit state, "w", entries, 2, max_tubes)
  expect state.lists.all().keys() == ["w", "x"]
}

// Sends a STORE to a freezer that may know 100 tubes.
fn store_within_100(edit state: State, line: Str) {
  :command(:store(name, entries)) = protocol.parse(line) else panic("it's a STORE")
  submit_store(edit state, name, entries, max_lists, 100)
}

test "the limit on tubes counts each one once, whether it's collected, queued or coming in" {
  var state = stocked(1)
  _ = ask(edit state, "PICK a TB000101 TB000102")
  _ = run_until(edit state, "a", "at_hatch")
  _ = ask(edit state, "COLLECT a")
  run_for(edit state, 6)

  store_within_100(edit state, "STORE b {new_tubes(1, 3)}")
  run_for(edit state, each(0, 1, 6, 11))
  expect store_within_100(edit state, "STORE c {new_tubes(4, 2)}") fails :full
  store_within_100(edit state, "STORE c N4:50000+0 TB000101+0")
  expect store_within_100(edit state, "STORE d N5:50000+0") fails :full
  expect store_within_100(edit state, "STORE d N5:50000+0 N6:5+0") fails :spent("N6")
  store_within_100(edit state, "STORE c N4:50000+0 TB000101+0")
  store_within_100(edit state, "STORE d TB000102+0")
}

// An earlier release accepted this STORE, which is why it's queued here without being checked.
test "a queued STORE whose tubes can only afford a trip for one still goes in, and can be resent" {
  var state = stocked(20)
  _ = ask(edit state, "PICK p TB000101")
  _ = run_until(edit state, "p", "at_hatch")
  line = "STORE a W1:2640+0 W2:2640+0"
  :command(:store(name, entries)) = protocol.parse(line) else panic("it's a STORE")
  add_list(edit state, name, :store(entries), max_lists)

  for stage in ["queued", "loading", "shelving", "stored"] {
    status = run_until(edit state, "a", stage)
    expect ask(edit state, line) == status
  }

  expect exposure(edit state, "W1") == 400 and exposure(edit state, "W2") == 400
  _ = ask(edit state, "PICK q TB000201 W1")
  expect field(run_until(edit state, "q", "at_hatch"), "picked") == "2"
}

// The release before STORE saved this, for a PICK of two tubes that had got its first.
const saved_before_store =
  "83f6097712766ba204c933e437088146d5467261636b2d3100c0f8264854423030303130"
    + "31467261636b2d3101c072e8485442303030313032c07f6e01"

test "a list that was saved before there was STORE is still a PICK" {
  var state = stocked(1)
  saved = codec.from_hex(saved_before_store) else panic("it's hex")
  state.lists.put("a", bytes.read_row<TubeList>(saved) else panic("old data still opens"))
  expect reports.list_report(state, "a") == [
    "list=a stage=gathering waiting=1 picked=1 refused=0",
    "tube=TB000101 outcome=picked",
    "tube=TB000102 outcome=waiting",
  ]
}
