// A caller's list of tubes to pick or to store, and how far it has got.
import server/store
import ./bugs { bug }
import ./racks { RackName, Slot, slots_per_rack }
import ./tubes { Barcode, Warmth }

pub type ListName = Text where is_list_name(it)

fn is_list_name(text: Str) -> Bool {
  1 <= text.size <= 64 and text.bytes.all(c => c is 'a'..='z' | '0'..='9' | '-')
}

pub table Stage | is_finished: Bool {
  gathering     | false  // Some of its tubes are still in their racks.
  ready         | false  // Its tray is in the vault, waiting for a turn at the hatch.
  delivering    | false  // Its tray is at the hatch, or on the way there or back.
  collected     | true
  returned      | true  // Nobody came, and its tray is back in the vault.
  refused       | true  // None of its tubes could be picked.

  // These are a STORE's stages.
  queued        | false  // Its tubes are still with the caller.
  coming_in     | false  // Its tray is being loaded or shelved.
  stored        | true
}

pub type Outcome =
  | waiting
  | picked
  | refused(protects: Barcode)  // Fetching it would put this tube over its allowance.

// `rack` and `slot` are where the tube was when it was asked for.
pub data Item { barcode: Barcode, rack: RackName, slot: Slot, outcome: Outcome = :waiting }

// A tube to be stored. One that's coming back has no `allowance`, and its `exposure` is what it
// gained while it was away.
pub data Entry { barcode: Barcode, allowance: Warmth?, exposure: Warmth }

pub fn count_new_tubes(entries: [Entry]) -> Size {
  entries.count(entry => entry.allowance is not none)
}

// `number` counts the lists in the order that they came. A PICK has only `items` and a STORE only
// `entries`, and either has to fit on one tray.
pub data TubeList {
  number: Int,
  items: List<Item>,
  stage: Stage = :gathering,
  entries: List<Entry> = [],
} where (items.size == 0 or entries.size == 0) and 1 <= items.size + entries.size <= slots_per_rack

// A list that has been accepted, and has yet to be given its number.
pub type NewList = pick(List<Item>) | store(List<Entry>)

pub fn NewList.numbered(take self, number: Int) -> TubeList {
  match take self {
    :pick(items) => TubeList { number, items, stage: :gathering }
    :store(entries) => TubeList { number, items: [], stage: :queued, entries }
  }
}

pub fn TubeList.is_store(self) -> Bool { not @entries.is_empty() }

pub fn TubeList.tray(self) -> RackName {
  // So lists with different numbers never share a tray.
  claim tray_number(result) == @number

  "tray-{@number}"
}

// The number of the list that a rack of this name would be the tray of.
pub spec fn tray_number(name: RackName) -> Int? {
  opaque
  if name.starts_with("tray-") { parsed_int(name.bytes[5..]) } else { none }
}

// No other list may ask for a tube that this one reserves.
pub spec fn TubeList.reserves(self, barcode: Barcode) -> Bool {
  not @stage.is_finished and (has_unrefused(@items, barcode) or has_entry(@entries, barcode))
}

pub spec fn has_entry(entries: [Entry], barcode: Barcode) -> Bool {
  any entry in entries { entry.barcode == barcode }
}

spec fn has_unrefused(items: [Item], barcode: Barcode) -> Bool {
  any item in items { item.barcode == barcode and item.outcome is not :refused(_) }
}

pub fn TubeList.index_of(self, barcode: Barcode) -> Slot {
  claim result < @items.size and @items[result].barcode == barcode

  @items.find_where(item => item.barcode == barcode) else bug("the tube is on the list")
}

// Returns the slots of this rack whose tubes it's still waiting for, in the order asked.
pub fn TubeList.slots_wanted_from(self, rack: RackName) -> List<Slot> {
  claim every slot in result {
    any item in @items {
      item.outcome is :waiting and item.rack == rack and item.slot == slot
    }
  }

  var slots = List<Slot>()
  for item in @items {
    if item.outcome is :waiting and item.rack == rack { slots.push(item.slot) }
  }

  slots
}

// Records what became of a tube, and ends the gathering if it was the last.
pub fn TubeList.settle(edit self, barcode: Barcode, outcome: Outcome) {
  claim @number == old @number and @items.size == old @items.size and @entries == old @entries
  claim every i in 0..@items.size {
    was = (old @items)[i]
    is_settled = (old @items).find_where(item => item.barcode == barcode) == i
    @items[i] == if is_settled { Item { ..was, outcome } } else { was }
  }

  claim @stage
    == if any item in @items { item.outcome is :waiting } {
      old @stage
    } else if any item in @items { item.outcome is :picked } {
      :ready
    } else {
      :refused
    }

  @items[@index_of(barcode)].outcome = outcome
  if @items.any(item => item.outcome is :waiting) { return }
  @stage = if @items.any(item => item.outcome is :picked) { :ready } else { :refused }
}

pub const all_lists = 0

pub data ListIndexes {
  waiting_for: store.Index<(RackName, Int)>,
  gathering: store.Index<Int>,
  ready: store.Index<Int>,
  queued: store.Index<Int>,
  new_tubes: store.Index<Int>,     // Totals those that are queued, under the one key `all_lists`.
  reserved: store.Index<Barcode>,  // The tubes that no other list may ask for.
  finished: store.Index<Int>,
}

// The loops are in helpers, or else a proof wouldn't know which lists `all_by` finds.
pub ListIndexes is store.Indexes<ListName, TubeList> {
  fn add_keys(edit self, _name: ListName, list: TubeList) {
    if list.stage.is_finished { return @finished.add(list.number) }
    if list.stage is :gathering { @gathering.add(list.number) }
    if list.stage is :ready { @ready.add(list.number) }
    if list.stage is :queued {
      @queued.add(list.number)
      @new_tubes.add_amount(all_lists, count_new_tubes(list.entries))
    }

    add_racks(edit @waiting_for, list)
    add_tubes(edit @reserved, list.items)
    add_entries(edit @reserved, list.entries)
  }
}

fn add_racks(edit waiting_for: store.Index<(RackName, Int)>, list: TubeList) {
  for item in list.items {
    if item.outcome is :waiting { waiting_for.add((item.rack, list.number)) }
  }
}

fn add_tubes(edit reserved: store.Index<Barcode>, items: [Item]) {
  claim every barcode: Barcode {
    reserved.has(barcode) == ((old reserved).has(barcode) or has_unrefused(items, barcode))
  }

  for item in items {
    if item.outcome is not :refused(_) { reserved.add_unique(item.barcode) }
  }
}

fn add_entries(edit reserved: store.Index<Barcode>, entries: [Entry]) {
  claim every barcode: Barcode {
    reserved.has(barcode) == ((old reserved).has(barcode) or has_entry(entries, barcode))
  }

  for entry in entries { reserved.add_unique(entry.barcode) }
}
