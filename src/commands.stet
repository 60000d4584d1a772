// The commands that write. Each one edits a draft of the State, which is discarded if the command
// is rejected.
import ./intakes { arriving_tube, can_be_accepted, warmth_to_accept }
import ./lists { count_new_tubes, Entry, Item, ListName, NewList }
import ./promises {
  can_be_held, forgets_no_unfinished_list, is_collected, is_tray_called_for, keeps_promises,
}
import ./protocol { Command }
import ./rejection { Rejection }
import ./reports
import ./state { State }
import ./tubes { Barcode }
import ./validity {
  has_no_repeated_entry, has_no_repeated_tube, is_reserved, is_reserved_by, is_valid, load_of,
  rack_named,
}

// Finished lists are forgotten to stay within this, oldest first.
const max_lists = 10_000

// No tube is ever forgotten, so a STORE can't add new ones past this.
const max_tubes = 200_000

// Returns the lines of the reply, which for every command is its list's STATUS.
pub fn run(edit state: State, command: Command) -> List<Text> {
  claim if is_valid(old state) and succeeds { is_valid(state) and keeps_promises(old state, state) }

  // No other command changes how long a tray has.
  claim if command is not :hold(_) {
    state.machine.delivery?.seconds_left == (old state).machine.delivery?.seconds_left
  }

  // **Stored.** A STORE is never answered as stored while one of its tubes is collected.
  claim if succeeds and command is :store(name, entries) and is_stored(state, name) {
    every entry in entries { not is_collected(state, entry.barcode) }
  }

  match command {
    :pick(name, barcodes) => submit_pick(edit state, name, barcodes, max_lists)
    :store(name, entries) => submit_store(edit state, name, entries, max_lists, max_tubes)
    :collect(name) => collect(edit state, name)
    :hold(name) => hold(edit state, name)
  }

  reports.list_report(state, command.list_name())
}

// ## PICK

fn submit_pick(edit state: State, name: ListName, barcodes: [Barcode], list_limit: Size) {
  // **Submitting.** The list that's saved asks for just these tubes.
  claim if succeeds {
    state.lists.row(name) is some(list) and list.items.map(item => item.barcode) == barcodes
  }

  // A new list of free tubes is accepted, if there's room.
  claim if (old state).lists.row(name) is none
      and (old state).lists.size() < list_limit
      and (every j in 0..barcodes.size {
        is_free(old state, barcodes[j]) and not barcodes[..j].has(barcodes[j])
      }) {
    succeeds
  }

  claim forgets_no_unfinished_list(old state, state)
  claim if is_valid(old state) and succeeds { is_valid(state) }

  if state.lists.get(name) is some(list) {
    // A caller that lost the reply can safely send the same list again.
    if list.items.map(item => item.barcode) == barcodes { return }
    fail Rejection.exists(name)
  }

  items = items_for(state, barcodes)
  add_list(edit state, name, :pick(items), list_limit)
}

fn items_for(state: State, barcodes: [Barcode]) -> List<Item> {
  claim if succeeds {
    result.size == barcodes.size
      and has_no_repeated_tube(result)
      and every i, item in result { item.barcode == barcodes[i] and is_new_item(state, item) }
  }

  var items = List<Item>()
  for barcode in barcodes {
    if items.any(item => item.barcode == barcode) { fail Rejection.repeated(barcode) }
    items.push(item_for(state, barcode))
  }

  items
}

fn item_for(state: State, barcode: Barcode) -> Item {
  claim if succeeds { result.barcode == barcode and is_new_item(state, result) }

  check_unreserved(state, barcode)
  position = state.positions.get(barcode) else fail Rejection.missing(barcode)
  match position {
    :in_rack(rack, slot) => Item { barcode, rack, slot }
    :collected(_) => fail Rejection.gone(barcode)
  }
}

// ## STORE

fn submit_store(
  edit state: State,
  name: ListName,
  entries: [Entry],
  list_limit: Size,
  tube_limit: Size,
) {
  // **Storing.** The list that's saved has just these entries, and sending it again changes
  // nothing.
  claim if succeeds { state.lists.row(name)?.entries == entries }
  claim if (old state).lists.row(name) is some(list) {
    is_lent = is_stored(state, name) and any entry in entries { is_collected(state, entry.barcode) }
    identical(state, old state) and succeeds == (list.entries == entries and not is_lent)
  }

  claim if is_valid(old state) and succeeds { is_valid(state) and keeps_promises(old state, state) }

  if state.lists.get(name) is some(list) {
    // This may be a retry. But once a tube has been lent, it could also be that tube's next return.
    is_lent = list.stage is :stored
      and list.entries.any(entry => state.positions.get(entry.barcode) is some(:collected(_)))
    if list.entries == entries and not is_lent { return }
    fail Rejection.exists(name)
  }

  check_entries(state, entries)
  if state.tubes_known() + count_new_tubes(entries) > tube_limit { fail Rejection.full }
  add_list(edit state, name, :store(entries), list_limit)
}

fn check_entries(state: State, entries: [Entry]) {
  // **Faults.** A STORE passes just when none of its entries is faulty.
  claim succeeds == is_faultless(state, entries)

  needed = warmth_to_accept(entries.size)
  for i, entry in entries {
    barcode = entry.barcode
    if entries[..i].any(earlier => earlier.barcode == barcode) { fail Rejection.repeated(barcode) }
    check_unreserved(state, barcode)
    _ = arriving_tube(entry, state.positions.get(barcode), needed)
  }
}

// ## What PICK and STORE share

fn check_unreserved(state: State, barcode: Barcode) {
  if state.lists.find(it => it.reserved, barcode) is not none { fail Rejection.reserved(barcode) }
}

// Makes room for a list that has been checked, gives it the next number, and saves it.
fn add_list(edit state: State, name: ListName, take new_list: NewList, list_limit: Size) {
  claim if is_valid(old state) and can_be_added(old state, new_list) and succeeds {
    is_valid(state)
  }

  if state.lists.size() >= list_limit { forget_oldest_finished(edit state) }
  prove if can_be_added(old state, new_list) { can_be_added(state, new_list) }
  list = new_list.numbered(state.lists_submitted + 1)
  prove if can_be_added(state, old new_list) and list.stage is :gathering {
    list.items.size > 0 and list.items[0].outcome is :waiting
  }

  prove if is_valid(state) {
    rack_named(state, load_of(state.machine), list.tray()) is none
  }

  state.lists_submitted += 1
  state.lists.insert(name, list)
}

fn forget_oldest_finished(edit state: State) {
  // **Forgetting.** Only a finished list is forgotten.
  claim every name: ListName {
    state.lists.row(name) == (old state).lists.row(name)
      or (state.lists.row(name) is none and (old state).lists.row(name)?.stage.is_finished == true)
  }

  claim if is_valid(old state) and succeeds { is_valid(state) }

  [oldest] = state.lists.all_by(it => it.finished).limit(1).keys() else fail Rejection.full
  state.lists.remove(oldest)
}

// ## COLLECT and HOLD

fn collect(edit state: State, name: ListName) {
  // **Calling.** A caller whose tray is at the hatch is heard, and one who's told so is awaited.
  claim if is_valid(old state) and is_at_hatch(old state, name) { succeeds }
  claim if succeeds {
    is_tray_called_for(state, name) or state.lists.row(name)?.stage == :collected
  }

  claim if is_valid(old state) { is_valid(state) }

  list = state.lists.get(name) else fail Rejection.missing(name)
  if list.stage is :collected { return }  // This may be a retry.
  if not state.machine.call_for(name) { fail Rejection.away(name) }
}

fn hold(edit state: State, name: ListName) {
  // **Holding.** A HOLD is accepted just when its tray is at the hatch or has been collected.
  claim if is_valid(old state) {
    succeeds == (is_at_hatch(old state, name) or (old state).lists.row(name)?.stage == :collected)
  }

  // This list's tray gains 60 seconds if it can be held, and otherwise nothing changes.
  claim if is_valid(old state) {
    if (old state).machine.delivery is some(was) and was.list == name and can_be_held(was) {
      state.machine.delivery?.seconds_left == was.seconds_left + 60
    } else {
      identical(state, old state)
    }
  }

  claim if is_valid(old state) { is_valid(state) and keeps_promises(old state, state) }

  list = state.lists.get(name) else fail Rejection.missing(name)
  if list.stage is :collected { return }
  if not state.machine.hold(name) { fail Rejection.away(name) }
}

// ## Terms for the claims

spec fn can_be_added(state: State, new_list: NewList) -> Bool {
  match new_list {
    :pick(items) => has_no_repeated_tube(items) and every item in items { is_new_item(state, item) }
    :store(entries) => is_faultless(state, entries)
  }
}

spec fn is_free(state: State, barcode: Barcode) -> Bool {
  state.positions.row(barcode) is some(:in_rack(_, _)) and not is_reserved(state, barcode)
}

spec fn is_new_item(state: State, item: Item) -> Bool {
  item.outcome is :waiting
    and state.positions.row(item.barcode) == :in_rack(item.rack, item.slot)
    and every name: ListName { not is_reserved_by(state, name, item.barcode) }
}

spec fn is_faultless(state: State, entries: [Entry]) -> Bool {
  has_no_repeated_entry(entries) and every entry in entries {
    not is_reserved(state, entry.barcode)
      and can_be_accepted(entry, state.positions.row(entry.barcode), entries.size)
  }
}

spec fn is_stored(state: State, name: ListName) -> Bool { state.lists.row(name)?.stage == :stored }

spec fn is_at_hatch(state: State, name: ListName) -> Bool {
  state.machine.delivery is some(out) and out.list == name and out.is_at_hatch()
}
