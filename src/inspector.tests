// An inspector watches a small, busy freezer through the protocol alone, and checks its tubes,
// doors and waits every second, and its lists at the end. It never stops a server, so main.tests
// has the rules on stops and crashes. Its numbers come from README.md, and it shares no logic with
// the freezer.
import ./helpers { ask, field, freezer_of, run_for }
import ./racks { Rack, Slot }
import ./state { State }
import ./tubes { Barcode, Tube }

const rack_count = 3
const small_rack = 4

type TubeNumber = Int where 0 <= it < rack_count * small_rack
type Seconds = Int where 1 <= it <= 150

// These are around what a trip, a few trips and a whole delivery cost, with either wait, held or
// not.
table Hardiness  | allowance: Int {
  sturdy         | 100_000
  hardy          | 16_000
  two_deliveries | 15_280
  held_full      | 11_240
  just_full      | 7_640
  nearly_full    | 7_639
  nearly_held    | 5_839
  just_enough    | 2_240
  short          | 2_239
  few_trips      | 520
}

type Figure = Int where 0 <= it <= 16_000

type Step =
  | pick(TubeNumber, TubeNumber, TubeNumber)
  | wait(Seconds)
  | attend(Seconds)
  | hold(Seconds)       // Sends HOLD every second, for each tray that's at the hatch.
  | bring_back(Figure)  // Offers each collected tube, in a STORE of its own.
  | resend              // Sends every STORE again.

data Sighting { place: Text, rack: Text, exposure: Int }

data TrayOut { name: Text, left_at: Int, wait: Int, gained: Int = 0 }

type Inspector {
  state: State,
  watched: List<Int>,  // The tubes that it looks at.
  now: Int = 0,
  last_seen: Map<Text, Sighting> = Map(),
  came_back_at: Map<Text, Int> = Map(),  // For each rack or tray.
  lists: Map<Text, List<Text>> = Map(),
  called_for: Set<Text> = Set(),
  tray_out: TrayOut? = none,
  stores: Map<Text, Text> = Map(),  // Each one's entry.
  incoming_trays: Set<Text> = Set(),
  figures_due: Map<Text, Int> = Map(),  // For each tube that's queued.
  returns: Map<Text, Int> = Map(),      // How often each tube has come back.
}

// The tubes are shared equally among the racks.
fn Inspector.new(hardiness: [Hardiness], watched: [Int]) -> Inspector {
  tubes_per_rack = hardiness.size / rack_count
  state = freezer_of(List.filled_by(rack_count, rack => {
    var tubes = Map<Slot, Tube>()
    for slot in 0..tubes_per_rack {
      number = rack * tubes_per_rack + slot
      tubes[slot] = Tube(Barcode("T{number}"), hardiness[number].allowance)
    }

    Rack("rack-{rack}", tubes)
  }))

  Inspector { state, watched }
}

fn number(reply: Str, key: Str) -> Int { field(reply, key).to_int() else panic("it's a number") }

fn Inspector.ask(edit self, line: Str) -> Text { ask(edit @state, line) }

fn Inspector.pick(edit self, numbers: [Int]) {
  name = "list-{@lists.size}"
  barcodes = Set.of(numbers.map(n => "T{n}")).keys()
  reply = @ask("PICK {name} {barcodes.join(" ")}")
  if reply.starts_with("list=") {
    @lists[name] = barcodes
  } else {
    expect reply.starts_with("ERR reserved ") or reply.starts_with("ERR gone ")
  }
}

fn Inspector.bring_back(edit self, figure: Int) {
  for barcode, seen in copy @last_seen {
    if seen.place != "collected" or @figures_due.has(barcode) { continue }
    name = "store-{@stores.size}"
    reply = @ask("STORE {name} {barcode}+{figure}")
    if seen.exposure + figure + 2_640 > number(@ask("TUBE {barcode}"), "allowance") {
      expect reply == "ERR spent {barcode}"
    } else {
      expect field(reply, "stage") == "queued"
      @stores[name] = "{barcode}+{figure}"
      @incoming_trays.add(field(reply, "tray"))
      @figures_due[barcode] = figure
    }
  }
}

// A caller who's told that a tube is stored will find it in the freezer.
fn Inspector.resend(edit self) {
  for name, entry in copy @stores {
    status = @ask("STATUS {name}")
    is_lent_again = field(status, "stage") == "stored"
      and field(@ask("TUBE {entry.cut('+').0}"), "place") == "collected"
    expect @ask("STORE {name} {entry}") == if is_lent_again { "ERR exists {name}" } else { status }
    expect @ask("STATUS {name}") == status
  }
}

// If `attends` is true, callers come for their trays.
fn Inspector.watch(edit self, seconds: Int, attends: Bool) {
  for _ in 0..seconds {
    if attends { @call_for_trays() }
    run_for(edit @state, 1)
    @now += 1
    doors = @ask("FREEZER")
    expect field(doors, "vault_door") == "shut" or field(doors, "outer_hatch") == "shut"
    @inspect_tubes(doors)
    tray = field(doors, "tray_out")
    @inspect_wait(if @incoming_trays.has(tray) { "none" } else { tray })
  }
}

fn Inspector.call_for_trays(edit self) {
  for name in @lists.keys() {
    if field(@ask("STATUS {name}"), "stage") != "at_hatch" { continue }
    expect field(@ask("COLLECT {name}"), "stage") == "handing_over"
    @called_for.add(name)
  }
}

// The tray is then owed whatever the reply says, which is never less, or over a minute more in all.
fn Inspector.hold_trays(edit self) {
  for name in @lists.keys() {
    if field(@ask("STATUS {name}"), "stage") != "at_hatch" { continue }
    seconds_left = number(@ask("HOLD {name}"), "seconds_left")
    edit out = @tray_out else panic("its tray is out")
    gain = @now + seconds_left - (out.left_at + 5 + out.wait)
    out.wait += gain
    out.gained += gain
    expect gain >= 0 and out.gained <= 60
  }
}

fn Inspector.keep_holding(edit self, seconds: Int) {
  for _ in 0..seconds {
    @watch(1, attends: false)
    @hold_trays()
  }
}

fn Inspector.inspect_tubes(edit self, doors: Str) {
  var positions = Set<Text>()
  for n in copy @watched {
    reply = @ask("TUBE T{n}")
    place = field(reply, "place")
    rack: Text = if place == "collected" { "" } else { field(reply, "rack") }
    seen = Sighting { place, rack, exposure: number(reply, "exposure") }
    expect seen.exposure <= number(reply, "allowance")
    if place != "collected" { expect positions.add("{rack} {field(reply, "slot")}") }

    was = @last_seen.get("T{n}") else Sighting { place: "vault", rack, exposure: 0 }
    if was.place == "collected" and place != "collected" {
      @check_return("T{n}", was, seen, doors)
    } else {
      @compare(was, seen, doors)
    }

    @last_seen["T{n}"] = seen
  }
}

// A tray is at the hatch for just as long as it's owed, unless it's collected first.
fn Inspector.inspect_wait(edit self, tray: Str) {
  if copy @tray_out is some(was) and was.name != tray {
    is_shelved = @ask("RACK {was.name}").starts_with("rack=")
    if is_shelved { expect @now == was.left_at + 5 + was.wait + 5 }
    @tray_out = none
  }

  if tray == "none" { return }
  reply = @ask("RACK {tray}")
  if @tray_out is none {
    can_wait =
      reply.lines()[1..].all(tube => number(tube, "exposure") + 7_400 <= number(tube, "allowance"))
    @tray_out = TrayOut { name: tray, left_at: @now, wait: if can_wait { 120 } else { 30 } }
  }

  out = @tray_out else panic("it was just set")
  expect (field(reply, "place") == "hatch") == (5 <= @now - out.left_at < 5 + out.wait)
}

// A collected tube only comes back through the open hatch, with the figure that it was sent with.
fn Inspector.check_return(edit self, barcode: Str, was: Sighting, seen: Sighting, doors: Str) {
  expect @figures_due.swap_remove(barcode) == seen.exposure - was.exposure
  expect seen.place == "hatch" and field(doors, "outer_hatch") == "open"
  expect field(doors, "rack_out") == "none" and field(doors, "tray_out") == seen.rack
  @returns.increment(barcode)
}

// Checks what one second did to a tube.
fn Inspector.compare(edit self, was: Sighting, seen: Sighting, doors: Str) {
  degrees = match was.place {
    "robot" => 20
    "hatch" => 60
    else => 0
  }

  expect seen.exposure == was.exposure + degrees

  if was.place == "robot" and seen.place == "vault" and was.rack == seen.rack {
    @came_back_at[seen.rack] = @now
  }

  if was.place == "vault" and seen.place != "vault" {
    expect field(doors, "vault_door") == "open"
    if @came_back_at.get(seen.rack) is some(then) { expect @now - then >= 120 }
  }

  if was.place != "collected" and seen.place == "collected" {
    expect field(doors, "outer_hatch") == "open"
  }
}

// Even if nobody comes again, every list ends.
fn Inspector.see_lists_end(edit self) {
  while number(@ask("FREEZER"), "unfinished_lists") > 0 {
    expect @now < 10_000
    @watch(10, attends: false)
  }

  @check_lists()
}

// Each list has ended in a way that fits what its caller did, and only their tubes have left.
fn Inspector.check_lists(edit self) {
  var loans = Map<Text, Int>()
  for name, barcodes in copy @lists {
    reply = @ask("STATUS {name}")
    items = reply.lines()[1..].map(line => copy line)
    expect items.map(item => field(item, "tube")) == barcodes
    picked =
      items.filter(item => field(item, "outcome") == "picked").map(item => field(item, "tube"))
    for item in items.filter(item => field(item, "outcome") != "picked") { @check_refusal(item) }

    stage = if picked.is_empty() {
      "refused"
    } else if @called_for.has(name) {
      "collected"
    } else {
      "returned"
    }

    expect field(reply, "stage") == stage
    if stage == "collected" {
      for barcode in picked { loans.increment(barcode) }
    }
  }

  for name in @stores.keys() { expect field(@ask("STATUS {name}"), "stage") == "stored" }
  expect @figures_due.is_empty()
  for barcode, seen in @last_seen {
    still_out = (loans.get(barcode) else 0) - (@returns.get(barcode) else 0)
    expect still_out == if seen.place == "collected" { 1 } else { 0 }
  }
}

fn Inspector.check_refusal(edit self, item: Str) {
  (wanted, protected) = (field(item, "tube"), field(item, "protects"))
  reply = @ask("TUBE {protected}")
  cost = if protected == wanted { 240 + 2_000 } else { 240 }
  expect number(reply, "exposure") + cost > number(reply, "allowance")
}

test "the rules hold in every second, whatever callers do" (
  hardiness: [Hardiness; 12],
  steps: [Step; 24],
) {
  set_time_limit(120s)
  var inspector = Inspector(hardiness, watched: List.filled_by(hardiness.size, n => n))
  for step in steps {
    match step {
      :pick(a, b, c) => inspector.pick([a, b, c])
      :wait(seconds) => inspector.watch(seconds, attends: false)
      :attend(seconds) => inspector.watch(seconds, attends: true)
      :hold(seconds) => inspector.keep_holding(seconds)
      :bring_back(figure) => inspector.bring_back(figure)
      :resend => inspector.resend()
    }
  }

  inspector.see_lists_end()
}

test "the rules hold when a trip takes as long as a tray's wait at the hatch, or longer" {
  set_time_limit(120s)
  hardiness = List.filled(rack_count * 56, Hardiness.hardy)
  var inspector = Inspector(hardiness, watched: [0, 1, 2, 56, 110, 111, 112, 113])
  inspector.pick([0])
  inspector.pick(List.filled_by(each(55, 56), n => 56 + n))
  inspector.pick([112, 1])
  inspector.watch(30, attends: false)
  inspector.watch(20, attends: each(false, true))
  inspector.see_lists_end()
}

test "the rules hold for a caller who sends HOLD every second and never comes" {
  var inspector = Inspector(List.filled(rack_count, each(Hardiness.all)), watched: [0, 1, 2])
  for _ in 0..2 {
    inspector.pick([0])
    inspector.keep_holding(330)
  }

  inspector.see_lists_end()
}

test "the rules hold for tubes that are lent again and again" {
  var inspector = Inspector(List.filled(rack_count, Hardiness.hardy), watched: [0, 1, 2])
  for _ in 0..3 {
    inspector.pick([0, 1])
    inspector.watch(170, attends: true)
    inspector.resend()
    inspector.pick([2])
    inspector.bring_back(5_000)
    inspector.watch(50, attends: true)
  }

  inspector.see_lists_end()
  expect inspector.returns.get("T0") == 2
}
