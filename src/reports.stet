// What callers are told. Each report is a list of lines, made of `key=value` fields.
import ./deliveries { Delivery }
import ./lists { Item, ListName, TubeList }
import ./protocol { Query }
import ./racks { RackName, slot_label, slots_per_rack }
import ./rejection { Rejection }
import ./state { State }
import ./tubes { Barcode, Tube }

pub fn answer(state: State, query: Query) -> List<Text> {
  match query {
    :rack(name) => rack_report(state, name)
    :tube(barcode) => [tube_report(state, barcode)]
    :status(name) => list_report(state, name)
    :freezer => [freezer_report(state)]
  }
}

fn freezer_report(state: State) -> Text {
  fields: List<Text> = [
    "vault_door={open_or_shut(state.machine.is_vault_door_open())}",
    "outer_hatch={open_or_shut(state.machine.is_hatch_open())}",
    "rack_out={state.machine.trip?.rack.name else "none"}",
    "tray_out={state.machine.tray_out() else "none"}",
    "racks_in_vault={state.vault.size()}",
    "unfinished_lists={state.unfinished_lists()}",
  ]
  fields.join(" ")
}

fn open_or_shut(is_open: Bool) -> Str {
  if is_open { "open" } else { "shut" }
}

pub fn list_report(state: State, name: ListName) -> List<Text> {
  list = state.lists.get(name) else fail Rejection.missing(name)
  if list.is_store() { store_report(state, name, list) } else { pick_report(state, name, list) }
}

fn store_report(state: State, name: ListName, list: TubeList) -> List<Text> {
  var lines: List<Text> = [
    "list={name} {stage_fields(state, list)} tray={list.tray()} tubes={list.entries.size}",
  ]
  for slot, entry in list.entries { lines.push("tube={entry.barcode} slot={slot_label(slot)}") }
  lines
}

fn pick_report(state: State, name: ListName, list: TubeList) -> List<Text> {
  waiting = list.items.count(item => item.outcome is :waiting)
  picked = list.items.count(item => item.outcome is :picked)
  refused = list.items.count(item => item.outcome is :refused(_))
  summary =
    "list={name} {stage_fields(state, list)} waiting={waiting} picked={picked} refused={refused}"
  [summary] + list.items.map(item => item_line(item))
}

// A saved stage is shown by its own name, except while the list's tray is out. Then the machine
// says how far the tray has got.
fn stage_fields(state: State, list: TubeList) -> Text {
  match list.stage {
    :gathering | :ready | :collected | :returned | :refused | :queued | :stored =>
      "stage={list.stage.name}"
    :delivering => {
      delivery =
        state.machine.delivery else panic("the machine has the tray that's being delivered")
      delivery_fields(delivery)
    }
    :coming_in => if state.machine.is_tray_at_hatch() { "stage=loading" } else { "stage=shelving" }
  }
}

fn delivery_fields(delivery: Delivery) -> Text {
  if delivery.is_called_for {
    "stage=handing_over"
  } else if delivery.is_at_hatch() {
    "stage=at_hatch seconds_left={delivery.seconds_to_collect()}"
  } else if delivery.is_returning() {
    "stage=returning"
  } else {
    "stage=delivering"
  }
}

fn item_line(item: Item) -> Text {
  match item.outcome {
    :waiting => "tube={item.barcode} outcome=waiting"
    :picked => "tube={item.barcode} outcome=picked"
    :refused(protects) => "tube={item.barcode} outcome=refused protects={protects}"
  }
}

fn rack_report(state: State, name: RackName) -> List<Text> {
  rack = state.rack(name) else fail Rejection.missing(name)
  recovering = max(rack.recovered_at - state.machine.now, 0)
  var lines: List<Text> = [
    "rack={name} place={place(state, name)} recovering={recovering} tubes={rack.tubes.size}",
  ]
  for slot in 0..slots_per_rack {
    tube = rack.tubes.get(slot) else continue
    lines.push("{tube_fields(tube)} slot={slot_label(slot)}")
  }

  lines
}

fn tube_report(state: State, barcode: Barcode) -> Text {
  position = state.positions.get(barcode) else fail Rejection.missing(barcode)
  tube = state.tube(barcode) else panic("every position leads to its tube")
  match position {
    :in_rack(name, slot) =>
      "{tube_fields(tube)} place={place(state, name)} rack={name} slot={slot_label(slot)}"
    :collected(_) => "{tube_fields(tube)} place=collected"
  }
}

fn tube_fields(tube: Tube) -> Text {
  "tube={tube.barcode} exposure={tube.exposure} allowance={tube.allowance}"
}

fn place(state: State, rack: RackName) -> Str {
  if state.vault.has(rack) { return "vault" }
  is_at_hatch = state.machine.tray_out() == rack and state.machine.is_tray_at_hatch()
  if is_at_hatch { "hatch" } else { "robot" }
}
