// What callers are told. Each report is a list of lines, made of `key=value` fields.
import ./protocol { Query }
import ./racks { RackName, slot_label, slots_per_rack }
import ./rejection { Rejection }
import ./state { State }

pub fn answer(state: State, query: Query) -> List<Text> {
  match query {
    :rack(name) => rack_report(state, name)
  }
}

fn rack_report(state: State, name: RackName) -> List<Text> {
  rack = state.vault.get(name) else fail Rejection.missing(name)
  var lines: List<Text> = ["rack={name} tubes={rack.tubes.size}"]
  for slot in 0..slots_per_rack {
    tube = rack.tubes.get(slot) else continue
    lines.push(
      "tube={tube.barcode} slot={slot_label(slot)} exposure={tube.exposure} allowance={tube.allowance}"
    )
  }

  lines
}
