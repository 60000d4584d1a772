// A plain model of the freezer, written from README.md and NOTES.md, which says just what the robot
// does in each second. It shares no logic with the real one, and the two have to agree.
import ./helpers { ask, field, freezer_of, run_for }
import ./racks { Rack, Slot }
import ./state { State }
import ./tubes { Barcode, Tube }

// ## The model

// A collected tube has no rack, and nor has a new one until it's loaded.
data PlainTube {
  barcode: Text,
  allowance: Int,
  exposure: Int = 0,
  rack: Text,
  slot: Int,
  is_on_record: Bool = true,
}

data Wish { tube: Int, outcome: Text = "waiting" }
data Brought { tube: Int, figure: Int }
data PlainList { wishes: List<Wish> = [], brought: List<Brought> = [], stage: Text = "gathering" }
data PlainTrip { rack: Text, picks: List<Int>, began: Int, ends: Int }

data PlainDelivery {
  list: Int,
  began: Int,
  leaves_hatch: Int,
  is_called_for: Bool = false,
  is_held: Bool = false,
}

data PlainIntake { list: Int, began: Int }

// Tubes and lists are known by their places here.
type Model {
  tubes: List<PlainTube>,
  lists: List<PlainList> = [],
  now: Int = 0,
  trip: PlainTrip? = none,
  delivery: PlainDelivery? = none,
  intake: PlainIntake? = none,
  hatch_shuts_at: Int = 0,
  rested_at: Map<Text, Int> = Map(),
}

fn tray_name(list: Int) -> Text { "tray-{list + 1}" }

fn Model.is_free(self, tube: Int) -> Bool { @tubes[tube].rack != "" and not @is_reserved(tube) }

fn Model.is_lent(self, tube: Int) -> Bool { @tubes[tube].rack == "" and not @is_reserved(tube) }

fn Model.is_reserved(self, tube: Int) -> Bool {
  @lists.any(list => {
    list.stage is not "collected" | "returned" | "refused" | "stored"
      and (list.wishes.any(wish => wish.tube == tube and wish.outcome != "refused")
        or list.brought.any(brought => brought.tube == tube))
  })
}

fn Model.is_tray_at_hatch(self) -> Bool {
  @delivery is some(delivery) and delivery.began + 5 <= @now < delivery.leaves_hatch
}

// Whether a trip has the vault door open at any time in the next so many seconds.
fn Model.trip_needs_door(self, seconds: Int) -> Bool {
  @trip is some(trip) and (@now < trip.began + 5 or @now + seconds > trip.ends - 5)
}

fn Model.warm(edit self, rack: Str, degrees: Int) {
  for edit tube in @tubes {
    if tube.rack == rack { tube.exposure += degrees }
  }
}

fn Model.tick(edit self) {
  if @trip is some(trip) { @warm(trip.rack, 20) }
  if @delivery is some(out) {
    @warm(tray_name(out.list), if @is_tray_at_hatch() { 60 } else { 20 })
  }

  if @intake is some(intake) {
    @warm(tray_name(intake.list), if @now < intake.began + 5 { 60 } else { 20 })
  }

  @now += 1

  var has_just_stored = false
  if copy @intake is some(intake) {
    if @now == intake.began + 5 { @lists[intake.list].stage = "shelving" }
    if @now < intake.began + 10 { return }
    @lists[intake.list].stage = "stored"
    @rested_at[tray_name(intake.list)] = @now + 120
    @intake = none
    has_just_stored = true
  }

  if copy @trip is some(trip) and trip.ends == @now {
    for tube in trip.picks { @settle(tube, "picked") }
    @rested_at[trip.rack] = @now + 120
    @trip = none
  }

  @end_delivery_if_due()
  if @trip is not none or @now < @hatch_shuts_at { return }
  if @delivery is some(out) and (out.is_called_for or not @is_tray_at_hatch()) { return }
  if not has_just_stored and @start_loading() { return }
  if not @start_picking() { _ = @start_loading() }
}

// This and the next return whether there was anything to do.
fn Model.start_loading(edit self) -> Bool {
  if @delivery is not none { return false }
  oldest = @lists.find_where(list => list.stage == "queued") else return false
  for slot, brought in @lists[oldest].brought {
    edit tube = @tubes[brought.tube]
    tube.exposure += brought.figure
    tube.rack = tray_name(oldest)
    tube.slot = slot
    tube.is_on_record = true
  }

  @lists[oldest].stage = "loading"
  @intake = PlainIntake { list: oldest, began: @now }
  @hatch_shuts_at = @now + 5
  true
}

fn Model.start_picking(edit self) -> Bool {
  if @delivery is none and @lists.find_where(list => list.stage == "ready") is some(oldest) {
    @lists[oldest].stage = "delivering"
    on_tray = @tubes.filter(tube => tube.rack == tray_name(oldest))
    wait = if on_tray.all(tube => tube.allowance - tube.exposure >= 7_400) { 120 } else { 30 }
    @delivery = PlainDelivery { list: oldest, began: @now, leaves_hatch: @now + 5 + wait }
    true
  } else {
    @start_trip()
  }
}

// Returns whether a HOLD for this list is accepted.
fn Model.hold(edit self, list: Int) -> Bool {
  if @stage(list) != "at_hatch" { return @stage(list) is "handing_over" | "collected" }
  edit out = @delivery else panic("its tray is out")
  if_missed = (out.leaves_hatch + 60 - @now) * 60 + 5 * 20
  on_tray = @tubes.filter(tube => tube.rack == tray_name(list))
  if not out.is_held and on_tray.all(tube => tube.exposure + if_missed <= tube.allowance) {
    out.leaves_hatch += 60
    out.is_held = true
  }

  true
}

fn Model.end_delivery_if_due(edit self) {
  out = @delivery else return
  if out.is_called_for and not @trip_needs_door(5) {
    for edit tube in @tubes {
      if tube.rack == tray_name(out.list) { tube.rack = "" }
    }

    @lists[out.list].stage = "collected"
    @hatch_shuts_at = @now + 5
    @delivery = none
  } else if @now == out.leaves_hatch + 5 {
    @lists[out.list].stage = "returned"
    @rested_at[tray_name(out.list)] = @now + 120
    @delivery = none
  }
}

fn Model.start_trip(edit self) -> Bool {
  wishes = @lists.flat_map(list => list.wishes.filter(wish => wish.outcome == "waiting"))
  waiting = wishes.map(wish => wish.tube)
  first = waiting.first_where(tube => (@rested_at.get(@tubes[tube].rack) else 0) <= @now)
    else return false
  rack = @tubes[first].rack
  wanted = @lists.flat_map(list => @in_order_tried(list, rack))

  var picks = List<Int>()
  for tube in wanted {
    if not @is_harmless(rack, [tube]) {
      @settle(tube, "refused")
    } else if @is_harmless(rack, picks + [tube]) {
      picks.push(tube)
    }
  }

  ends = @now + 10 + 2 * picks.size
  if not picks.is_empty() and not (@delivery is some(out) and ends > out.leaves_hatch) {
    @trip = PlainTrip { rack, picks, began: @now, ends }
  }

  true
}

// Again and again, takes the first of the list's tubes that has the least allowance left.
fn Model.in_order_tried(self, list: PlainList, rack: Str) -> List<Int> {
  var rest =
    list.wishes.filter(wish => wish.outcome == "waiting" and @tubes[wish.tube].rack == rack)
  var tried = List<Int>()
  while not rest.is_empty() {
    left = rest.map(wish => @tubes[wish.tube].allowance - @tubes[wish.tube].exposure)
    least = left.find_where(mine => left.all(other => mine <= other)) else panic("one is least")
    tried.push(rest.remove(least).tube)
  }

  tried
}

fn Model.is_harmless(self, rack: Str, picks: [Int]) -> Bool {
  on_trip = (10 + 2 * picks.size) * 20
  @tubes.all(tube => tube.rack != rack or tube.exposure + on_trip <= tube.allowance)
    and picks.all(tube => @tubes[tube].exposure + on_trip + 2_000 <= @tubes[tube].allowance)
}

fn Model.settle(edit self, tube: Int, outcome: Str) {
  for number, edit list in @lists {
    at = list.wishes.find(Wish { tube }) else continue
    list.wishes[at].outcome = outcome
    if outcome == "picked" {
      @tubes[tube].rack = tray_name(number)
      @tubes[tube].slot = at
    }

    if list.wishes.all(wish => wish.outcome == "refused") {
      list.stage = "refused"
    } else if list.wishes.all(wish => wish.outcome != "waiting") {
      list.stage = "ready"
    }
  }
}

// ## What it expects to be told

fn Model.freezer_line(self) -> Text {
  is_door_open = @trip_needs_door(1)
    or (@delivery is not none and not @is_tray_at_hatch())
    or @lists.any(list => list.stage == "shelving")
  "vault_door={if is_door_open { "open" } else { "shut" }}"
    + " outer_hatch={if @now < @hatch_shuts_at { "open" } else { "shut" }}"
    + " rack_out={@trip?.rack else "none"}"
    + " tray_out={(@delivery?.list else @intake?.list).map(list => tray_name(list)) else "none"} "
}

fn Model.stage(self, list: Int) -> Text {
  if @delivery is some(out) and out.list == list {
    if out.is_called_for { return "handing_over" }
    if @is_tray_at_hatch() { return "at_hatch" }
    if @now >= out.leaves_hatch { return "returning" }
  }

  @lists[list].stage
}

fn Model.tube_line(self, tube: PlainTube) -> Text {
  if not tube.is_on_record { return "ERR missing {tube.barcode}" }
  fields = "tube={tube.barcode} exposure={tube.exposure} allowance={tube.allowance}"
  if tube.rack == "" { return "{fields} place=collected" }
  is_delivered = @delivery is some(out) and tray_name(out.list) == tube.rack
  is_coming_in = @intake is some(intake) and tray_name(intake.list) == tube.rack
  is_out = is_delivered or is_coming_in or @trip?.rack == tube.rack
  place = if (is_delivered and @is_tray_at_hatch()) or (is_coming_in and @now < @hatch_shuts_at) {
    "hatch"
  } else if is_out {
    "robot"
  } else {
    "vault"
  }

  slot = "{Char("ABCDEFGH"[tube.slot / 12])}{tube.slot % 12 + 1}"
  "{fields} place={place} rack={tube.rack} slot={slot}"
}

// ## The two side by side

// Three small racks, and a large one. A trip for 55 tubes just fits in a tray's full wait at the
// hatch, and one for 10 in its short wait.
const small_tubes = 9
const large_tubes = 60

table Hardiness  | allowance: Int {
  sturdy         | 100_000
  hardy          | 16_000
  full_and_held  | 11_240
  full_of_three  | 7_720
  full_of_one    | 7_640
  short_and_held | 5_840
  few_trips      | 2_500
  three_picks    | 2_320
  one_pick       | 2_240
  undeliverable  | 2_239
}

table Batch          | tubes: Int {
  too_long           | 56
  just_fits          | 55
  half               | 30
  too_long_for_short | 11
  just_fits_short    | 10
}

// The last of these is the large rack's first.
type TubeNumber = Int where 0 <= it <= small_tubes
type Seconds = Int where 1 <= it <= 150

// What a tube has left when it's brought to the hatch, with so much more for each of its STORE's
// entries.
table Margin | base: Int | per_entry: Int {
  plenty     | 12_000    | 0
  full_wait  | 8_040     | 0
  short_wait | 8_039     | 0
  just_in    | 2_600     | 40
  spent      | 2_599     | 40
}

fn Margin.left(self, entries: Int) -> Int { @base + @per_entry * entries }

type Step =
  | pick(TubeNumber, TubeNumber)
  | pick_many(Batch)
  | wait(Seconds)
  | attend(Seconds)
  | hold(Seconds)          // Waits, and then sends HOLD for every list.
  | store(Margin, Margin)  // One new tube, and then all that are away on loan.
  | pick_stored            // The tubes of the latest STORE that has finished.

type Pair { state: State, model: Model }

// Lists' names sort in the opposite order to their ages.
fn list_name(list: Int) -> Text { "list-{99 - list}" }

fn Pair.new(hardiness: [Hardiness]) -> Pair {
  var plain = List<PlainTube>(), racks = Map<Text, Map<Slot, Tube>>()
  for n in 0..small_tubes + large_tubes {
    (rack, slot) = if n < small_tubes {
      ("small-{n / 3}", n % 3)
    } else {
      ("large", n - small_tubes)
    }

    allowance = (hardiness.get(n) else Hardiness.sturdy).allowance
    plain.push(PlainTube { barcode: "T{n}", allowance, rack, slot })
    racks.get_or_insert(rack, Map())[slot] = Tube(Barcode("T{n}"), allowance)
  }

  Pair {
    state: freezer_of(racks.map((name, tubes) => Rack(name, tubes))),
    model: Model { tubes: plain },
  }
}

fn Pair.pick(edit self, tubes: [Int]) {
  barcodes = tubes.map(n => @model.tubes[n].barcode).join(" ")
  reply = ask(edit @state, "PICK {list_name(@model.lists.size)} {barcodes}")
  is_valid = not tubes.is_empty() and tubes.all(tube => @model.is_free(tube))
  expect reply.starts_with("list=") == is_valid
  if is_valid {
    @model.lists.push(PlainList { wishes: tubes.map(tube => Wish { tube }) })
  }
}

fn Pair.store(edit self, of_new: Margin, of_lent: Margin) {
  new_tube = @model.tubes.size
  lent = List.filled_by(new_tube, n => n).filter(n => @model.is_lent(n))
  entries = 1 + lent.size
  needed = 2_600 + 40 * entries
  var brought: List<Brought> = [Brought { tube: new_tube, figure: 20_000 - of_new.left(entries) }]
  var line = "STORE {list_name(@model.lists.size)} N{new_tube}:20000+{brought[0].figure}"
  var spent: Text? = if of_new.left(entries) < needed { "N{new_tube}" } else { none }
  for n in lent {
    tube = @model.tubes[n]
    figure = max(tube.allowance - tube.exposure - of_lent.left(entries), 0)
    brought.push(Brought { tube: n, figure })
    line.add(" {tube.barcode}+{figure}")
    if spent is none and tube.exposure + figure + needed > tube.allowance { spent = tube.barcode }
  }

  reply = ask(edit @state, line)
  if spent is some(barcode) {
    expect reply == "ERR spent {barcode}"
    return
  }

  expect field(reply, "tray") == tray_name(@model.lists.size)
  @model.lists.push(PlainList { brought, stage: "queued" })
  @model.tubes.push(PlainTube {
    barcode: "N{new_tube}",
    allowance: 20_000,
    rack: "",
    slot: 0,
    is_on_record: false,
  })
}

fn Pair.hold_all(edit self) {
  for list in 0..@model.lists.size {
    name = list_name(list)
    reply = ask(edit @state, "HOLD {name}")
    is_accepted = @model.hold(list)
    expect reply == if is_accepted { ask(edit @state, "STATUS {name}") } else { "ERR away {name}" }
  }
}

fn Pair.run(edit self, seconds: Int, attends: Bool) {
  for _ in 0..seconds {
    if attends and @model.is_tray_at_hatch() and edit @model.delivery is some(out) {
      expect ask(edit @state, "COLLECT {list_name(out.list)}").starts_with("list=")
      out.is_called_for = true
    }

    run_for(edit @state, 1)
    @model.tick()
    expect ask(edit @state, "FREEZER").cut_text("racks_in_vault").0 == @model.freezer_line()
  }
}

fn Pair.compare_lists_and_tubes(edit self) {
  for number, list in @model.lists {
    reply = ask(edit @state, "STATUS {list_name(number)}")
    expect field(reply, "stage") == @model.stage(number)
    if @model.stage(number) == "at_hatch" and @model.delivery is some(out) {
      expect field(reply, "seconds_left") == "{out.leaves_hatch - @model.now}"
    }

    if list.brought.is_empty() {
      expect reply.lines()[1..].map(line => field(line, "outcome"))
        == list.wishes.map(wish => wish.outcome)
    } else {
      expect reply.lines()[1..].map(line => field(line, "tube"))
        == list.brought.map(brought => @model.tubes[brought.tube].barcode)
    }
  }

  for tube in @model.tubes {
    expect ask(edit @state, "TUBE {tube.barcode}") == @model.tube_line(tube)
  }
}

fn compare(hardiness: [Hardiness], steps: [Step]) {
  var pair = Pair(hardiness)
  for step in steps {
    match step {
      :pick(a, b) => pair.pick(if a == b { [a] } else { [a, b] })
      :pick_many(batch) => {
        large = List.filled_by(large_tubes, n => small_tubes + n).reversed()
        pair.pick(large.filter(tube => pair.model.is_free(tube)).first_items(batch.tubes))
      }
      :wait(seconds) => pair.run(seconds, attends: false)
      :attend(seconds) => pair.run(seconds, attends: true)
      :hold(seconds) => {
        pair.run(seconds, attends: false)
        pair.hold_all()
      }
      :store(of_new, of_lent) => pair.store(of_new, of_lent)
      :pick_stored => {
        latest = pair.model.lists.last_where(list => list.stage == "stored") else continue
        pair.pick(latest.brought.map(brought => brought.tube))
      }
    }

    pair.compare_lists_and_tubes()
  }

  while pair.state.unfinished_lists() > 0 {
    expect pair.model.now < 10_000
    pair.run(10, attends: false)
  }

  pair.compare_lists_and_tubes()
}

test "the robot does the same work as the model, in the same order" (
  hardiness: [Hardiness; 10],
  steps: [Step; 18],
) {
  set_time_limit(120s)
  compare(hardiness, steps)
}

test "they agree on a long trip that's wanted while a tray waits, with short ones behind it" {
  compare(
    [],
    [
      :pick(0, 0),
      :pick_many(each(Batch.too_long, :just_fits)),
      :pick(3, 1),
      :pick(6, 4),
      :wait(each(16, 30, 137)),
      :attend(150),
    ],
  )
}

test "they agree on a trip that's wanted during a short wait" {
  compare(
    [:one_pick],
    [
      :pick(0, 0),
      :pick_many(each(Batch.too_long_for_short, :just_fits_short)),
      :wait(each(18, 19, 47, 48)),
      :attend(150),
    ],
  )
}

test "they agree on a trip that's wanted while a tray is held, or can't be" {
  compare(
    [each(Hardiness.full_and_held, :full_of_one, :short_and_held, :one_pick)],
    [
      :pick(0, 0),
      :pick_many(each(Batch.too_long, :too_long_for_short)),
      :hold(each(16, 17, 46, 47)),
      :hold(40),
      :attend(each(1, 150)),
      :hold(1),
    ],
  )
}

test "they agree on which list is served first, when a rack can't afford them all" {
  compare(
    [:three_picks, :sturdy, :sturdy, :sturdy, :one_pick],
    [:pick(6, 4), :pick(3, 2), :pick(5, 0), :pick(1, 7), :attend(each(1, 150))],
  )
}

test "they agree on which of a list's tubes is served first" {
  compare(
    [each(Hardiness.sturdy, :three_picks, :one_pick), :one_pick, :sturdy],
    [each(Step.pick(0, 1), :pick(1, 0)), :pick(2, 2), :attend(150)],
  )
}

test "they agree on what's refused, when a trip starts, waits for the hatch or isn't needed" {
  compare(
    [:sturdy, :undeliverable, :one_pick, :sturdy, :undeliverable, :undeliverable],
    [
      :pick(6, 6),
      :wait(each(1, 130)),
      :pick(1, each(0, 1, 7)),
      :pick(4, 2),
      :pick(5, each(3, 5)),
      :wait(1),
      :wait(16),
      :attend(150),
    ],
  )
}

test "they agree on loans that come back while picks are waiting" {
  compare(
    [],
    [
      :pick(0, 3),
      :attend(40),
      :pick(6, 1),
      :wait(each(1, 12, 100)),
      :store(:plenty, each(Margin.plenty, :just_in, :spent)),
      :store(:just_in, :plenty),
      :attend(150),
      :pick_stored,
      :store(:short_wait, :full_wait),
      :attend(150),
    ],
  )
}
