import ./helpers { ask, stocked }

test "a new list waits for all of its tubes" {
  var state = stocked(2)
  expected = """
    list=a stage=gathering waiting=2 picked=0 refused=0
    tube=TB000201 outcome=waiting
    tube=TB000105 outcome=waiting
    """
  expect ask(edit state, "PICK a TB000201 TB000105") == expected
  expect ask(edit state, "STATUS a") == expected
}

test "sending a list again changes nothing" {
  var state = stocked(1)
  first = ask(edit state, "PICK a TB000101")
  expect ask(edit state, "PICK a TB000101") == first
  expect state.lists_submitted == 1
}

test "a rejected list is told why, and reserves nothing" {
  var state = stocked(1)
  _ = ask(edit state, "PICK a TB000101")
  for (line, rejection) in [
    ("PICK", "args"),
    ("PICK b", "args"),
    ("PICK B TB000102", "bad B"),
    ("PICK b TB000102 tb3", "bad tb3"),
    ("PICK a TB000102", "exists a"),
    ("PICK b TB000102 TB000201", "missing TB000201"),
    ("PICK b TB000102 TB000102", "repeated TB000102"),
    ("PICK b TB000102 TB000101", "reserved TB000101"),
    ("STATUS b", "missing b"),
    ("STATUS a b", "args"),
  ] {
    expect ask(edit state, line) == "ERR {rejection}"
  }

  expect ask(edit state, "PICK b TB000102").starts_with("list=b ")
}

test "a list has to fit on one tray" {
  var state = stocked(2)
  whole_rack = List.filled_by(96, i => "TB0001{(i + 1).zero_pad(2)}").join(" ")
  expect ask(edit state, "PICK a {whole_rack} TB000201") == "ERR args"
  expect ask(edit state, "PICK a {whole_rack}").starts_with("list=a stage=gathering waiting=96 ")
}

test "only finished lists are forgotten to make room, and the oldest goes first" {
  var state = stocked(1)
  submit(edit state, "z", ["TB000101"], 3)
  submit(edit state, "y", ["TB000102"], 3)
  submit(edit state, "x", ["TB000103"], 3)
  expect submit(edit state, "w", ["TB000104"], 3) fails :full

  for name in ["x", "y"] {
    _ = state.lists.update(ListName(name), list => { list.stage = :refused })
  }

  submit(edit state, "w", ["TB000104"], 3)
  expect state.lists.all().keys() == ["w", "x", "z"]
}

test "the server remembers 10,000 lists, and is full if none of them has finished" {
  set_time_limit(120s)
  var state = stocked(105)
  for n in 0..10_000 {
    barcode = Barcode("TB{(n / 96 + 1).zero_pad(4)}{(n % 96 + 1).zero_pad(2)}")
    _ = run(edit state, :pick(ListName("list-{n}"), [barcode]))
  }

  expect ask(edit state, "PICK one-more TB010596") == "ERR full"
  expect ask(edit state, "PICK list-0 TB000101").starts_with("list=list-0 ")
}
