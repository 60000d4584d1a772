// The stored data, and the rules that every change to it has to follow.
import server/saved_state
import server/store
import ./audit
import ./bugs { bug }
import ./lists { all_lists, ListIndexes, ListName, TubeList, tray_number }
import ./machine { Machine }
import ./promises {
  accepts_what_it_can_give_back, collects_nothing, counts_exposure, forgets_no_unfinished_list,
  gives_trays_their_wait, hands_over_when_called, is_safe_step, rests_racks, shelves_what_comes_in,
  takes_tubes_in_once,
}
import ./racks { Rack, RackName, Slot }
import ./tubes { Barcode, Tube }
import ./validity { is_valid }

pub type Position =
  | in_rack(rack: RackName, slot: Slot)
  | collected(Tube)  // It has left the freezer, and this is how it was then.

pub type State {
  pub vault: store.Table<RackName, Rack> = store.Table(),
  pub machine: Machine = Machine(),
  pub all_recovered_at: Int = 0,  // `put_in_vault` keeps this.
  pub positions: store.Table<Barcode, Position> = store.Table(),
  pub lists: store.Table<ListName, TubeList, store.InMemory, ListIndexes> = store.Table(),
  pub lists_submitted: Int = 0,
}

pub State is store.Tables

pub const database = saved_state.Database<State>.new()

pub State is saved_state.Stored {
  // This runs after every change, and nothing is saved if a rule is broken.
  fn rules(before: State, after: State, edit tx: saved_state.Tx) {
    positions_agree = audit.positions_agree(before, after)
    tubes_are_kept = audit.tubes_are_kept(before, after)
    tx.guard_rule("every tube is in exactly one position", positions_agree)
    tx.guard_rule("no tube or exposure is lost", tubes_are_kept)

    // Only a test that breaks a rule on purpose skips these.
    if not tx.skips_proof {
      // **Validity.** Every change keeps the State valid, including any that's added later.
      proved require if is_valid(before) { is_valid(after) }

      // **Exposure.** Each tube gets the warmth of where it is, for each second that passes.
      proved require if is_valid(before) { counts_exposure(before, after) }

      // **Recovery.** A rack gets its full time in the vault before it goes out again.
      proved require if is_valid(before) { rests_racks(before, after) }

      // **Lists.** A list that was accepted is kept until it's finished, and its outcomes are
      // final.
      proved require if is_valid(before) { forgets_no_unfinished_list(before, after) }

      // **Collecting.** Tubes only leave on a tray that's been called for, which never goes back.
      proved require if is_valid(before) { hands_over_when_called(before, after) }

      // **Waiting.** A tray gets the full wait if it can afford that, and else the short one. It
      // never loses time, and gains a minute at most.
      proved require if is_valid(before) { gives_trays_their_wait(before, after) }

      // **Giving back.** A STORE is only accepted if all of its tubes can be fetched together.
      proved require if is_valid(before) { accepts_what_it_can_give_back(before, after) }

      // **Taking in.** A STORE's figures are added just once, as its tray is loaded.
      proved require if is_valid(before) { takes_tubes_in_once(before, after) }

      // **Storing.** A tray that comes in is shelved with just its tubes, which can each be
      // fetched.
      proved require if is_valid(before) { shelves_what_comes_in(before, after) }

      // **Audit.** So the checks above never refuse a change, which would stop the clock for good.
      proved require if is_valid(before) { positions_agree and tubes_are_kept }
    }
  }
}

pub fn State.is_stocked(self) -> Bool { @positions.size() > 0 }

// It has never been out, and doesn't have a tray's name.
pub spec fn is_new_rack(rack: Rack) -> Bool {
  rack.recovered_at == 0 and tray_number(rack.name) is none
}

pub fn State.stock(edit self, racks: [Rack]) {
  require @lists.size() == 0  // Or a STORE might have queued one of these barcodes.
  claim if (every rack in racks { is_new_rack(rack) }) { is_safe_step(old self, self) }
  claim collects_nothing(old self, self)

  for rack in racks { @add_rack(rack) }
}

fn State.add_rack(edit self, rack: Rack) {
  // `insert` refuses a name that's in use, but wouldn't see that of a rack that's out.
  require @machine.trip is none
  proved require @lists.size() == 0
  claim if is_new_rack(rack) { is_safe_step(old self, self) }
  claim collects_nothing(old self, self)

  @vault.insert(rack.name, rack)
  record_new_tubes(edit @positions, rack)
}

fn record_new_tubes(edit positions: store.Table<Barcode, Position>, rack: Rack) {
  claim every slot, tube in rack.tubes { positions.row(tube.barcode) == :in_rack(rack.name, slot) }
  claim every barcode: Barcode {
    positions.row(barcode) == (old positions).row(barcode)
      or ((old positions).row(barcode) is none
        and any _, tube in rack.tubes { tube.barcode == barcode })
  }

  for slot, tube in rack.tubes { positions.insert(tube.barcode, :in_rack(rack.name, slot)) }
}

// ## Racks and tubes

pub fn State.rack(self, name: RackName) -> Rack? {
  @vault.get(name) else @machine.racks().first_where(rack => rack.name == name)
}

// Puts a rack or a tray in the vault, and keeps the clock running until it has recovered. An empty
// one isn't kept.
pub fn State.put_in_vault(edit self, rack: Rack) {
  @all_recovered_at = max(@all_recovered_at, rack.recovered_at)
  if not rack.tubes.is_empty() { @vault.put(rack.name, rack) }
}

pub fn State.tube_at(self, name: RackName, slot: Slot) -> Tube? {
  @vault.read(name, rack => rack.tubes.get(slot)) else @machine.tube_at(name, slot)
}

// Returns the tube that's at the position recorded for this barcode.
pub fn State.tube(self, barcode: Barcode) -> Tube? {
  match try @positions.get(barcode) {
    :in_rack(name, slot) => @tube_at(name, slot)
    :collected(tube) => tube
  }
}

// This counts collected tubes, and new ones that are queued.
pub fn State.tubes_known(self) -> Int {
  @positions.size() + @lists.sum_by(it => it.new_tubes, all_lists)
}

// ## Lists

pub fn State.unfinished_lists(self) -> Int {
  @lists.size() - @lists.all_by(it => it.finished).count()
}

pub fn State.list(self, name: ListName) -> TubeList {
  @lists.get(name) else bug("an unfinished list is never forgotten")
}

pub fn State.edit_list(edit self, name: ListName, make_edit: fn(edit TubeList)) {
  if not @lists.update(name, make_edit) { bug("an unfinished list is never forgotten") }
}

pub fn State.list_reserving(self, barcode: Barcode) -> ListName {
  claim @lists.row(result) is some(list) and list.reserves(barcode)
  claim before bug(_) { not validity.is_reserved(self, barcode) }

  (name, _) = @lists.find(it => it.reserved, barcode) else bug("a wanted tube is reserved")
  name
}
