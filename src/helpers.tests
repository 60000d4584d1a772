// Helpers for tests that work on a State, with no disk or network. `ask` and `run_for` put each
// change through the same rules as a saved one.
import server/saved_state
import ./commands
import ./protocol
import ./racks { Rack }
import ./reports
import ./scheduler
import ./state { State }
import ./stock { RackCount }

pub fn freezer_of(racks: [Rack]) -> State {
  var state = State {}
  state.stock(racks)
  state
}

pub fn stocked(count: RackCount) -> State { freezer_of(stock.made_up_racks(count)) }

// Returns the barcode that a stocked tube has. Racks count from 1, and slots from 0.
pub fn stocked_tube(rack: Int, slot: Int) -> Text { "TB{rack.zero_pad(4)}{(slot + 1).zero_pad(2)}" }

// Returns the barcodes of a rack's first tubes, as the words of a PICK.
pub fn first_tubes(rack: Int, count: Size) -> Text {
  List.filled_by(count, slot => stocked_tube(rack, slot)).join(" ")
}

// Returns the lines of the reply without the "OK", or the "ERR" line.
pub fn ask(edit state: State, line: Str) -> Text {
  var draft = copy state
  lines = match protocol.parse(line) {
    :query(query) => reports.answer(draft, query)
    :command(command) => commands.run(edit draft, command)
  } catch e {
    return "ERR {e.words()}"
  }

  commit(edit state, draft)
  lines.join("\n")
}

// Sends a new PICK, a new STORE or a COLLECT, and checks that it has taken effect.
pub fn submit(edit state: State, line: Str) {
  words = line.words().list()
  expect ask(edit state, line).starts_with("list={words[1]} stage={stage_after(words[0])} ")
}

fn stage_after(command: Str) -> Str {
  match command {
    "PICK" => "gathering"
    "STORE" => "queued"
    "COLLECT" => "handing_over"
    else => panic("use `ask` for {command}")
  }
}

pub fn run_for(edit state: State, seconds: Int) {
  for _ in 0..seconds {
    var draft = copy state
    scheduler.tick(edit draft)
    commit(edit state, draft)
  }
}

// Runs until the list is at this stage, and returns its STATUS.
pub fn run_until(edit state: State, list: Str, stage: Str) -> Text {
  for _ in 0..1_000 {
    status = ask(edit state, "STATUS {list}")
    if field(status, "stage") == stage { return status }
    run_for(edit state, 1)
  }

  panic("{list} never got to {stage}")
}

// Asks for a tube, and collects it as soon as it's at the hatch.
pub fn borrow(edit state: State, list: Str, barcode: Str) {
  submit(edit state, "PICK {list} {barcode}")
  expect field(run_until(edit state, list, "at_hatch"), "seconds_left") == "120"
  submit(edit state, "COLLECT {list}")
  _ = run_until(edit state, list, "collected")
}

// Lets the list's tray come and go, and returns its STATUS as it arrived.
pub fn miss(edit state: State, list: Str) -> Text {
  arrival = run_until(edit state, list, "at_hatch")
  _ = run_until(edit state, list, "returned")
  arrival
}

pub fn stage(edit state: State, list: Str) -> Text {
  field(ask(edit state, "STATUS {list}"), "stage")
}

pub fn rack_out(edit state: State) -> Text { field(ask(edit state, "FREEZER"), "rack_out") }

pub fn exposure(edit state: State, barcode: Str) -> Int? {
  field(ask(edit state, "TUBE {barcode}"), "exposure").to_int()
}

// Returns the value of the first field with this key.
pub fn field(reply: Str, key: Str) -> Text {
  word = reply.words().first_where(word => word.starts_with("{key}="))
  (word else panic("there's no {key} in {reply}")).trim_prefix("{key}=")
}

fn commit(edit state: State, take draft: State) {
  var after = draft, tx = saved_state.fake_tx("", Moment.epoch())
  saved_state.run_rules(state, after, edit tx)
  expect tx.broken_rule is none
  state = after
}
