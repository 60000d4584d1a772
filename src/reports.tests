import ./helpers { ask, run_for, stocked }

test "FREEZER shows the doors, and what's out of the vault" {
  var state = stocked(2)
  expect ask(edit state, "FREEZER")
    == "vault_door=shut outer_hatch=shut rack_out=none tray_out=none racks_in_vault=2 unfinished_lists=0"

  _ = ask(edit state, "PICK a TB000101")
  _ = ask(edit state, "PICK b TB000201")
  run_for(edit state, 18)
  _ = ask(edit state, "COLLECT a")
  expect ask(edit state, "FREEZER")
    == "vault_door=open outer_hatch=shut rack_out=rack-2 tray_out=tray-1 racks_in_vault=1 unfinished_lists=2"

  run_for(edit state, 12)
  expect ask(edit state, "FREEZER")
    == "vault_door=shut outer_hatch=open rack_out=none tray_out=none racks_in_vault=3 unfinished_lists=1"
  expect ask(edit state, "FREEZER now") == "ERR args"
}
