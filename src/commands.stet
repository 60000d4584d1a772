// The commands that write. Each one edits a draft of the State, which is discarded if the command
// is rejected.
import ./lists { Item, ListName, PickList }
import ./protocol { Command }
import ./rejection { Rejection }
import ./reports
import ./state { State }
import ./tubes { Barcode }

// Finished lists are forgotten to stay within this, oldest first.
const max_lists = 10_000

// Returns the lines of the reply.
pub fn run(edit state: State, command: Command) -> List<Text> {
  match command {
    :pick(name, barcodes) => {
      submit(edit state, name, barcodes, max_lists)
      reports.list_report(state, name)
    }
    :collect(name) => {
      collect(edit state, name)
      reports.list_report(state, name)
    }
  }
}

fn submit(edit state: State, name: ListName, barcodes: [Barcode], list_limit: Size) {
  if state.lists.get(name) is some(list) {
    // A caller that lost the reply can safely send the same list again.
    if list.items.map(item => item.barcode) == barcodes { return }
    fail Rejection.exists(name)
  }

  var items = List<Item>()
  for barcode in barcodes {
    if items.any(item => item.barcode == barcode) { fail Rejection.repeated(barcode) }
    items.push(item_for(state, barcode))
  }

  if state.lists.size() >= list_limit { forget_oldest_finished(edit state) }
  state.lists_submitted += 1
  state.lists.insert(name, PickList { number: state.lists_submitted, items })
}

fn item_for(state: State, barcode: Barcode) -> Item {
  if state.lists.find(it => it.reserved, barcode) is not none { fail Rejection.reserved(barcode) }
  position = state.positions.get(barcode) else fail Rejection.missing(barcode)
  match position {
    :in_rack(rack, slot) => Item { barcode, rack, slot }
    :collected(_) => fail Rejection.gone(barcode)
  }
}

fn forget_oldest_finished(edit state: State) {
  [oldest] = state.lists.all_by(it => it.finished).limit(1).keys() else fail Rejection.full
  state.lists.remove(oldest)
}

fn collect(edit state: State, name: ListName) {
  list = state.lists.get(name) else fail Rejection.missing(name)
  if list.stage is :collected { return }  // This may be a retry.
  if not state.machine.call_for(name) { fail Rejection.away(name) }
}
