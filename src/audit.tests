// These tests break the rules on purpose, which the freezer never does.
import server/saved_state
import ./racks { Slot }

fn rack_of(name: Str, tubes: [(Slot, Tube)]) -> Rack { Rack(name, Map.of_pairs(tubes)) }

fn first() -> Tube { Tube("FIRST", 100, 10) }
fn second() -> Tube { Tube("SECOND", 100, 10) }
fn sturdy() -> Tube { Tube("STURDY", 100_000) }

// Returns whether the rules allow this edit to a vault whose racks a, b and c hold one tube each.
fn is_allowed(make_edit: fn(edit State)) -> Bool {
  var before = State {}
  before.stock([rack_of("a", [(0, first())]), rack_of("b", [(0, second())])])
  before.stock([rack_of("c", [(0, sturdy())])])

  var after = copy before, tx = saved_state.fake_tx("", Moment.epoch())
  make_edit(edit after)
  saved_state.run_rules(before, after, edit tx)
  tx.broken_rule is none
}

test "a tube can only move if it leaves its slot, enters another and is recorded there" {
  (leaves, enters, is_noted) = (each(false, true), each(false, true), each(false, true))
  allowed = is_allowed(state => {
    if leaves { state.vault.put("a", rack_of("a", [])) }
    if enters {
      state.vault.put("b", rack_of("b", [(0, second()), (1, first())]))
    }

    if is_noted { state.positions.put("FIRST", :in_rack("b", 1)) }
  })

  expect allowed == (leaves == enters and enters == is_noted)
}

test "a tube can't take another's slot, or vanish" {
  expect not is_allowed(state => {
    state.vault.put("a", rack_of("a", []))
    state.vault.put("b", rack_of("b", [(0, first())]))
    state.positions.put("FIRST", :in_rack("b", 0))
  })

  expect not is_allowed(state => {
    state.vault.remove("a")
    state.positions.remove("FIRST")
  })
}

test "exposure can only grow, and an allowance can't change" {
  expect is_allowed(state => state.vault.put("a", rack_of("a", [(0, Tube("FIRST", 100, 11))])))
  expect not is_allowed(state => state.vault.put("a", rack_of("a", [(0, Tube("FIRST", 100, 9))])))
  expect not is_allowed(state => state.vault.put("a", rack_of("a", [(0, Tube("FIRST", 101, 10))])))
}

test "a rack can't be both in the vault and with the robot" {
  is_removed = each(false, true)
  allowed = is_allowed(state => {
    if is_removed { state.vault.remove("c") }
    state.machine.start_trip(rack_of("c", [(0, sturdy())]), [0])
  })

  expect allowed == is_removed
}

test "a tube can't be both collected and in its rack" {
  is_removed = each(false, true)
  allowed = is_allowed(state => {
    if is_removed { state.vault.remove("a") }
    state.positions.put("FIRST", :collected(first()))
  })

  expect allowed == is_removed
}

test "a collected tube can only come back through the hatch, with its allowance and its exposure" {
  (allowance, exposure) = each((9_000, 10), (9_000, 11), (9_000, 9), (9_001, 10))
  way = each("hatch", "vault", "stays out")
  var before = State {}
  before.positions.put("LENT", :collected(Tube("LENT", 9_000, 10)))

  var after = copy before, tx = saved_state.fake_tx("", Moment.epoch())
  tube = Tube("LENT", allowance, exposure + if way == "stays out" { 2 } else { 0 })
  if way == "hatch" {
    after.machine.start_intake("a", rack_of("tray", [(0, tube)]))
  }

  if way == "vault" { after.put_in_vault(rack_of("tray", [(0, tube)])) }
  after.positions.put(
    "LENT",
    if way == "stays out" { :collected(tube) } else { :in_rack("tray", 0) },
  )
  saved_state.run_rules(before, after, edit tx)
  expect (tx.broken_rule is none) == (way == "hatch" and allowance == 9_000 and exposure >= 10)
}
