// A caller's pick list, and how far it has got.
import server/store
import ./racks { RackName, Slot, slots_per_rack }
import ./tubes { Barcode }

pub type ListName = Text where is_list_name(it)

fn is_list_name(text: Str) -> Bool {
  1 <= text.size <= 64 and text.bytes.all(c => c is 'a'..='z' | '0'..='9' | '-')
}

pub table Stage | is_finished: Bool {
  gathering     | false  // Some of its tubes are still in their racks.
  ready         | false  // Its tray is in the vault, waiting for a turn at the hatch.
  delivering    | false  // Its tray is at the hatch, or on the way there or back.
  collected     | true
  returned      | true  // Nobody came, and its tray is back in the vault.
  refused       | true  // None of its tubes could be picked.
}

pub type Outcome =
  | waiting
  | picked
  | refused(protects: Barcode)  // Fetching it would put this tube over its allowance.

// `rack` and `slot` are where the tube was when it was asked for.
pub data Item { barcode: Barcode, rack: RackName, slot: Slot, outcome: Outcome = :waiting }

// `number` counts the lists in the order that they came. A list has to fit on one tray.
pub data PickList { number: Int, items: List<Item>, stage: Stage = :gathering }
  where 1 <= items.size <= slots_per_rack

pub fn PickList.tray(self) -> RackName { "tray-{@number}" }

pub fn PickList.index_of(self, barcode: Barcode) -> Slot {
  @items.find_where(item => item.barcode == barcode) else panic("the tube is on the list")
}

// Records what became of a tube, and ends the gathering if it was the last.
pub fn PickList.settle(edit self, barcode: Barcode, outcome: Outcome) {
  @items[@index_of(barcode)].outcome = outcome
  if @items.any(item => item.outcome is :waiting) { return }
  @stage = if @items.any(item => item.outcome is :picked) { :ready } else { :refused }
}

pub data ListIndexes {
  waiting_for: store.Index<(RackName, Int)>,
  gathering: store.Index<Int>,
  ready: store.Index<Int>,
  reserved: store.Index<Barcode>,  // The tubes that no other list may ask for.
  finished: store.Index<Int>,
}

pub ListIndexes is store.Indexes<ListName, PickList> {
  fn add_keys(edit self, _name: ListName, list: PickList) {
    if list.stage.is_finished { return @finished.add(list.number) }
    if list.stage is :gathering { @gathering.add(list.number) }
    if list.stage is :ready { @ready.add(list.number) }
    for item in list.items {
      if item.outcome is :waiting { @waiting_for.add((item.rack, list.number)) }
      if item.outcome is not :refused(_) { @reserved.add_unique(item.barcode) }
    }
  }
}
