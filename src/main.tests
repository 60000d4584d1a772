// These tests run the real main on a simulated network, disk and clock.
import sim
import tasks
import server/scenarios {
  checkpoint, kill, power_loss, send_sigterm, set_disk_fault, start, wait, write_bytes,
}
import ./helpers { field, first_tubes }
import ./pacer { Speed }

with scenarios

// An option that's none is left to the server's default.
fn settings(racks: Int? = none, speed: Int? = none) -> List<Text> {
  var words: List<Text> = ["--port", "8090"]
  if racks is some(count) { words += ["--racks", "{count}"] }
  if speed is some(factor) { words += ["--speed", "{factor}"] }
  words
}

fn with_server(racks: Int? = 10, speed: Int? = none, scenario: fn()) {
  scenarios.run(main, settings: settings(racks, speed), scenario)
}

// Sends a request on the named connection, which stays open. Returns the reply, which is empty if
// there wasn't one.
fn send(connection: Str, request: Str) -> Text {
  write_bytes(connection, "{request}\n", 10s).bytes().utf8_lossy().trim_end()
}

fn stage(connection: Str, list: Str) -> Text { field(send(connection, "STATUS {list}"), "stage") }

// Polls until the list's tray is at the hatch, and then collects it.
fn collect(connection: Str, list: Str) {
  while stage(connection, list) != "at_hatch" { wait(2s) }
  expect send(connection, "COLLECT {list}").starts_with("OK ")
  while stage(connection, list) != "collected" { wait(2s) }
}

fn exposure(connection: Str, barcode: Str) -> Int {
  field(send(connection, "TUBE {barcode}"), "exposure").to_int() else panic("it's a number")
}

// ## A first visit

test "README.md's example gives its figures, however soon or late the tray is collected" {
  with_server(racks: none, speed: 5, () => {
    expect field(send("ann", "PICK study-7 TB000101 TB000102 TB001096"), "waiting") == "3"
    wait(each(5s, 25s))
    expect send("ann", "COLLECT study-7").lines()[1]
      == "list=study-7 stage=handing_over waiting=0 picked=2 refused=1"
    expect exposure("ann", "TB000103") == 280

    wait(1s)
    expect field(send("ann", "STORE back-7 TB000101+900 N1:50000+0"), "stage") == "queued"
    wait(5s)
    expect stage("ann", "back-7") == "stored"
    expect exposure("ann", "N1") == 400
  })
}

// ## Stocking

test "a new freezer is stocked with full racks" {
  with_server(() => {
    reply = send("ann", "RACK rack-10")
    lines = reply.lines()
    expect lines.size == 98
    expect lines[0] == "OK 97"
    expect lines[1] == "rack=rack-10 place=vault recovering=0 tubes=96"
    expect lines[2] == "tube=TB001001 exposure=0 allowance=200000 slot=A1"
    expect lines[97] == "tube=TB001096 exposure=19400 allowance=20000 slot=H12"
    expect send("ann", "RACK rack-11") == "ERR missing rack-11"
    expect send("ann", "RACK") == "ERR args"
  })
}

test "a tube is found by its barcode" {
  with_server(() => {
    expect send("ann", "TUBE TB000314")
      == "OK 1\ntube=TB000314 exposure=0 allowance=50000 place=vault rack=rack-3 slot=B2"
    expect send("ann", "TUBE TB000397") == "ERR missing TB000397"
    expect send("ann", "TUBE tb000314") == "ERR bad tb000314"
  })
}

test "a freezer keeps its racks when it's started again with more" {
  with_server(racks: 2, () => {
    since = checkpoint()
    send_sigterm()
    expect since.exit_codes() == [0]

    start(settings(racks: 5))
    expect field(send("ann", "FREEZER"), "racks_in_vault") == "2"
    expect send("ann", "RACK rack-3") == "ERR missing rack-3"
  })
}

test "a freezer that has been emptied isn't stocked again" {
  with_server(racks: 1, speed: 10, () => {
    expect send("before", "PICK a {first_tubes(1, 96)}").starts_with("OK 97\n")
    collect("before", "a")

    send_sigterm()
    start([])
    expect field(send("after", "FREEZER"), "racks_in_vault") == "0"
  })
}

// ## Connections

test "a line may have extra spaces, and end in CR LF" {
  with_server(() => {
    expect send("ann", "  TUBE   TB000101  \r")
      == "OK 1\ntube=TB000101 exposure=0 allowance=200000 place=vault rack=rack-1 slot=A1"
  })
}

test "a line that isn't a command closes the connection, and the lines after it aren't run" {
  with_server(() => {
    line = each("HELLO", "", "tube TB000101", "RACK a\tb", "RACK é")
    reply = write_bytes("stranger", "{line}\nRACK x\n", 1s)
    expect reply.bytes() == "ERR unknown\n"
    expect reply.is_closed()
  })
}

test "a line that's too long closes the connection" {
  with_server(() => {
    expect send("ann", "RACK x".pad_end(4_096)) == "ERR missing x"
    reply = write_bytes("ann", "{"RACK x".pad_end(each(4_097, 5_005))}\n", 1s)
    expect reply.bytes() == "ERR long\n"
    expect reply.is_closed()
  })
}

// An empty write only listens.
fn is_closed(connection: Str) -> Bool { write_bytes(connection, "", 100ms).is_closed() }

test "a connection that's silent for five minutes is closed" {
  with_server(() => {
    expect send("ann", "RACK") == "ERR args"
    wait(299s)
    expect not is_closed("ann")
    wait(2s)
    expect is_closed("ann")
  })
}

test "a line that takes over 30 seconds to arrive closes the connection" {
  with_server(() => {
    expect write_bytes("ann", "RA", 20s).bytes().is_empty()
    expect write_bytes("ann", "CK", 9s).bytes().is_empty()
    expect not is_closed("ann")
    wait(2s)
    expect is_closed("ann")
  })
}

// ## Callers who race

test "when several callers ask for the same tube at once, one gets it" {
  with_server(() => {
    simulate(only: [], () => {
      replies = tasks.map_index(3, i => send("caller-{i}", "PICK list-{i} TB00020{i + 1} TB000101"))
      expect replies.count(reply => reply.starts_with("OK 3\n")) == 1
      expect replies.count(reply => reply == "ERR reserved TB000101") == 2
    })
  })
}

test "callers who work at the same time each get their own tubes" {
  with_server(() => {
    simulate(only: [], () => {
      _ = tasks.map_index(3, i => {
        expect send("caller-{i}", "PICK list-{i} TB00010{i + 1} TB00020{i + 1}").starts_with("OK ")
        collect("caller-{i}", "list-{i}")
      })
    })

    for barcode in ["TB000101", "TB000102", "TB000103", "TB000201", "TB000202", "TB000203"] {
      expect field(send("ann", "TUBE {barcode}"), "place") == "collected"
    }

    expect field(send("ann", "RACK rack-1"), "tubes") == "93"
    expect exposure("ann", "TB000196") == (10 + 3 * 2) * 20
  })
}

test "a COLLECT that races the tray's return either gets the tray or is told that it's away" {
  with_server(racks: 1, speed: 5, () => {
    expect send("ann", "PICK a TB000101").starts_with("OK ")
    wait(26s)
    while field(send("ann", "STATUS a"), "seconds_left") != "2" {}

    // The last of these waits is just too long.
    wait(each(0ms, 100ms, 200ms, 300ms))
    replies = simulate(only: [], () => tasks.map(["ann", "bob"], name => send(name, "COLLECT a")))

    was_accepted = replies.any(reply => reply.starts_with("OK "))
    if not was_accepted { expect replies == ["ERR away a", "ERR away a"] }
    wait(2s)
    expect stage("ann", "a") == if was_accepted { "collected" } else { "returned" }
  })
}

// ## Crashes and bad disks

test "after a power failure, the robot finishes the trip that it was on" {
  with_server(() => {
    expect field(send("before", "PICK a TB000101"), "stage") == "gathering"
    wait(7s)
    seen = exposure("before", "TB000102")
    expect 0 < seen < 240

    power_loss()
    wait(1m)
    start([])
    expect seen <= exposure("after", "TB000102") < 240
    wait(10s)
    expect exposure("after", "TB000102") == 240
    expect field(send("after", "STATUS a"), "picked") == "1"
  })
}

test "a restart doesn't change a tray's wait" {
  with_server(() => {
    for list in ["a", "b"] {
      expect send("before", "PICK {list} TB000103").starts_with("OK ")
      while stage("before", list) != "returned" { wait(10s) }
    }

    expect send("before", "PICK c TB000103").starts_with("OK ")
    while not send("before", "STATUS c").contains(" seconds_left=20 ") { wait(200ms) }

    kill()
    wait(1m)
    start([])
    expect send("after", "STATUS c").contains(" stage=at_hatch seconds_left=20 ")
    while stage("after", "c") != "returned" { wait(2s) }
    expect exposure("after", "TB000103") == 17_520
  })
}

test "the freezer stands still while it can't save, and then carries on" {
  with_server(() => {
    expect field(send("ann", "PICK a TB000101"), "stage") == "gathering"
    wait(4s)
    set_disk_fault(:full)
    wait(1s)
    seen = exposure("ann", "TB000102")
    wait(20s)
    expect exposure("ann", "TB000102") == seen
    expect send("ann", "PICK b TB000201") == "ERR down"

    set_disk_fault(:ok)
    wait(20s)
    expect exposure("ann", "TB000102") == 240
    expect send("ann", "STATUS b") == "ERR missing b"
  })
}

// This runs many times, each with a different fault inside `simulate`: a crash, a power loss, a
// full disk or a failed sync.
test "whatever fails, a confirmed list is kept, and its rack makes exactly one trip" {
  with_server(() => {
    reply = simulate(() => {
      first_reply = send("before", "PICK a TB000101")
      wait(3s)
      first_reply
    })

    if reply.starts_with("OK ") { expect send("after", "STATUS a").starts_with("OK ") }
    expect send("after", "PICK a TB000101").starts_with("OK ")
    wait(15s)
    expect field(send("after", "STATUS a"), "picked") == "1"
    expect exposure("after", "TB000102") == 240
  })
}

test "whatever fails, a confirmed COLLECT hands the tray over" {
  with_server(() => {
    expect send("before", "PICK a TB000101").starts_with("OK ")
    wait(20s)
    reply = simulate(() => {
      first_reply = send("before", "COLLECT a")
      wait(2s)
      first_reply
    })

    if not reply.starts_with("OK ") { expect send("after", "COLLECT a").starts_with("OK ") }
    wait(3s)
    expect stage("after", "a") == "collected"
    expect field(send("after", "TUBE TB000101"), "place") == "collected"
  })
}

// ## Racks' recovery

test "in an idle freezer, a tray that has been stored still finishes recovering" {
  with_server(() => {
    expect send("ann", "STORE a N1:50000+0").starts_with("OK ")
    wait(15s)
    expect stage("ann", "a") == "stored"
    expect field(send("ann", "RACK tray-1"), "recovering") != "0"
    wait(2m)
    expect field(send("ann", "RACK tray-1"), "recovering") == "0"
  })
}

test "in an idle freezer, the last rack or tray to come back still finishes recovering" {
  (comes_for_it, rack) = each((true, "rack-1"), (false, "tray-1"))
  with_server(() => {
    expect send("ann", "PICK a TB000101").starts_with("OK ")
    if comes_for_it { collect("ann", "a") } else { wait(145s) }
    expect field(send("ann", "FREEZER"), "unfinished_lists") == "0"
    expect field(send("ann", "RACK {rack}"), "recovering") != "0"
    wait(2m)
    expect field(send("ann", "RACK {rack}"), "recovering") == "0"
  })
}

// ## Tubes coming in

// Leaves TB000103 collected, at 400, with the hatch still open.
fn borrow(connection: Str) {
  expect send(connection, "PICK a TB000103").starts_with("OK ")
  while stage(connection, "a") != "at_hatch" {}
  expect field(send(connection, "COLLECT a"), "stage") == "handing_over"
  while stage(connection, "a") != "collected" {}
  expect exposure(connection, "TB000103") == 400
}

const back_in_vault =
  "OK 1\ntube=TB000103 exposure=1700 allowance=20000 place=vault rack=tray-2 slot=A1"

test "a STORE carries on after a kill at each stage, and its figure is added once" {
  with_server(() => {
    borrow("queued")
    expect field(send("queued", "STORE b TB000103+900"), "stage") == "queued"
    for (now, next) in [("queued", "loading"), ("loading", "shelving"), ("shelving", "stored")] {
      while stage(now, "b") != now {}
      kill()
      wait(1m)
      start([])
      expect field(send(next, "STORE b TB000103+900"), "stage") == now
    }

    wait(5s)
    expect stage("stored", "b") == "stored"
    expect send("stored", "TUBE TB000103") == back_in_vault
  })
}

test "whatever fails, a confirmed STORE is kept, and its figure is added once" {
  with_server(() => {
    borrow("before")
    wait(5s)
    reply = simulate(() => {
      first_reply = send("before", "STORE b TB000103+900 N1:50000+7")
      wait(11s)
      first_reply
    })

    if reply.starts_with("OK ") { expect send("after", "STATUS b").starts_with("OK ") }
    expect send("after", "STORE b TB000103+900 N1:50000+7").starts_with("OK ")
    wait(12s)
    expect send("after", "TUBE TB000103") == back_in_vault
    expect exposure("after", "N1") == 407
    expect field(send("after", "RACK tray-2"), "tubes") == "2"
  })
}

test "a STORE can't be resent while any one of its tubes is collected, even after a kill" {
  with_server(() => {
    line = "STORE a N1:50000+0 N2:50000+0"
    expect send("before", line).starts_with("OK ")
    while stage("before", "a") != "stored" { wait(2s) }
    expect send("before", "PICK p N2").starts_with("OK ")
    collect("before", "p")
    expect send("before", line) == "ERR exists a"

    kill()
    start([])
    expect send("after", line) == "ERR exists a"
    expect field(send("after", "TUBE N1"), "place") == "vault"
    expect field(send("after", "TUBE N2"), "place") == "collected"
  })
}

test "when several callers bring the same tube back at once, it comes in once" {
  names: [Str; 3] = each(["b", "c", "d"], ["b", "b", "b"])
  with_server(() => {
    borrow("ann")
    replies = simulate(only: [], () => {
      tasks.map_index(3, i => send("caller-{i}", "STORE {names[i]} TB000103+900"))
    })

    accepted = replies.count(reply => reply.starts_with("OK 2\n"))
    expect accepted == if names[1] == "b" { 3 } else { 1 }
    expect replies.count(reply => reply == "ERR reserved TB000103") == 3 - accepted
    wait(30s)
    expect send("ann", "TUBE TB000103") == back_in_vault
  })
}

// ## Holding a tray

// Asks for TB000101 as list p, and returns when its tray has this long left at the hatch.
fn wait_at_hatch(connection: Str, seconds_left: Int) {
  expect send(connection, "PICK p TB000101").starts_with("OK ")
  while stage(connection, "p") != "at_hatch" { wait(1s) }
  while field(send(connection, "STATUS p"), "seconds_left") != "{seconds_left}" { wait(200ms) }
}

// Lets list p's tray go back, and returns how long it was at the hatch. The trip and the way out
// and back add 440.
fn seconds_waited(connection: Str) -> Int {
  while stage(connection, "p") != "returned" { wait(5s) }
  (exposure(connection, "TB000101") - 440) / 60
}

test "a held tray keeps its time through a restart, and gains no more" {
  with_server(() => {
    wait_at_hatch("before", 100)
    expect send("before", "HOLD p") == """
      OK 2
      list=p stage=at_hatch seconds_left=160 waiting=0 picked=1 refused=0
      tube=TB000101 outcome=picked
      """

    if each(true, false) { kill() } else { power_loss() }
    wait(1m)
    start([])
    expect field(send("after", "STATUS p"), "seconds_left") == "160"
    expect field(send("after", "HOLD p"), "seconds_left") == "160"
    while stage("after", "p") != "returned" { wait(5s) }
    expect exposure("after", "TB000101") == 11_240
  })
}

// One of the two HOLDs changes nothing, and mustn't be confirmed before the other has been saved.
test "whatever fails, a confirmed HOLD is kept, and a list gains just one minute" {
  set_time_limit(120s)
  with_server(racks: 1, () => {
    wait_at_hatch("before", 118)
    replies = simulate(() => tasks.map(["ann", "bob"], name => send(name, "HOLD p")))

    if not replies.any(reply => reply.starts_with("OK ")) {
      expect send("after", "HOLD p").starts_with("OK ")
    }

    expect seconds_waited("after") == 180
  })
}

test "a HOLD that races the tray's return either gets its minute or is told that it's away" {
  with_server(racks: 1, () => {
    wait_at_hatch("ann", 1)

    // The last of these waits is too long.
    wait(each(0ms, 600ms, 800ms, 1s))
    replies = simulate(only: [], () => tasks.map(["ann", "bob"], name => send(name, "HOLD p")))

    was_held = replies.any(reply => reply.starts_with("OK "))
    if not was_held { expect replies == ["ERR away p", "ERR away p"] }
    expect seconds_waited("ann") == if was_held { 180 } else { 120 }
  })
}

test "a HOLD that races a COLLECT doesn't keep the tray from being handed over" {
  with_server(() => {
    wait_at_hatch("ann", 118)
    replies =
      simulate(only: [], () => tasks.map(["HOLD", "COLLECT"], verb => send(verb, "{verb} p")))
    expect replies.all(reply => reply.starts_with("OK "))
    wait(2s)
    expect stage("ann", "p") == "collected"
  })
}

// ## Stopping

test "a shutdown doesn't wait for an idle client" {
  with_server(() => {
    expect send("ann", "RACK") == "ERR args"
    since = checkpoint()
    send_sigterm()
    expect since.exit_codes() == [0]
    expect checkpoint().at - since.at < 1000
  })
}

fn seconds_left(connection: Str) -> Int {
  field(send(connection, "STATUS p"), "seconds_left").to_int() else panic("it's a number")
}

test "a held tray keeps its time while the server waits for half a line after SIGTERM" {
  with_server(racks: 1, speed: 10, () => {
    expect send("before", "PICK p TB000101").starts_with("OK ")
    while stage("before", "p") != "at_hatch" {}
    expect send("before", "HOLD p").starts_with("OK ")
    while seconds_left("before") > 31 {}

    // Reading that reply took a second, so the tray has 30.
    expect write_bytes("slow", "STAT", 1ms).bytes().is_empty()
    send_sigterm()
    start([])
    expect send("after", "STATUS p").contains(" stage=at_hatch seconds_left=30 ")

    if each(true, false) {
      expect field(send("after", "COLLECT p"), "stage") == "handing_over"
    } else {
      while stage("after", "p") != "returned" {}
      expect exposure("after", "TB000101") == 11_240
    }
  })
}

// What another caller has done on a connection that it leaves open.
table Bystander | sends: Str {
  silent        | ""
  idle          | "FREEZER\n"
  half_a_line   | "STAT"
  mid_pipeline  | "FREEZER\nSTAT"
  stranger      | "HELLO\n"
}

// A tray can still be seen at the hatch, by a caller who takes 100 ms to read each reply.
type PollableSpeed = Speed where it <= 50

test "however the server is stopped, a tray keeps the time that it had" (
  speed: PollableSpeed,
  is_held: Bool,
) {
  set_time_limit(120s)
  sim.set_max_delay(0ms)
  with_server(racks: 1, speed: speed, () => {
    expect send("ann", "PICK p TB000101").starts_with("OK ")
    while stage("ann", "p") != "at_hatch" { wait(1s / speed) }
    if is_held { expect send("ann", "HOLD p").starts_with("OK ") }
    _ = write_bytes("bystander", each(Bystander.all).sends, 1ms)

    asked_at = checkpoint().at
    had = seconds_left("ann")
    seconds_since = ((checkpoint().at - asked_at) * speed).ceil_div(1_000)
    match each("SIGTERM", "kill", "power") {
      "SIGTERM" => send_sigterm()
      "kill" => kill()
      else => power_loss()
    }

    // One more second may have been under way.
    start(settings(speed: 1))
    expect had - seconds_since - 1 <= seconds_left("after") <= had
  })
}

test "a line that's finished after SIGTERM is answered, though the clock stands still" {
  with_server(racks: 1, speed: 10, () => {
    expect send("ann", "PICK p TB000101").starts_with("OK ")
    while stage("ann", "p") != "at_hatch" {}
    _ = write_bytes("early", "STATUS", 1ms)
    _ = write_bytes("late", "STATUS", 1ms)
    _ = write_bytes("ann", "COLLECT", 1ms)
    _ = tasks.all(send_sigterm, () => {
      wait(100ms)
      status = send("early", " p")
      expect field(status, "stage") == "at_hatch"
      wait(1s)
      expect send("late", " p") == status
      expect field(send("ann", " p"), "stage") == "handing_over"
    })

    start([])
    wait(1s)
    expect stage("after", "p") == "collected"
  })
}

// ## The clock

// Runs the scenario as a trip for a whole rack begins, which lasts 202 of the freezer's seconds.
fn on_long_trip(speed: Speed, scenario: fn()) {
  sim.set_max_delay(0ms)  // These tests say for themselves how slow the disk is.
  with_server(racks: 1, speed: speed, () => {
    expect send("ann", "PICK a {first_tubes(1, 96)}").starts_with("OK ")
    wait(1s / speed)
    scenario()
  })
}

// Reads the freezer's clock from a tube on that trip, which warms by 20 a second.
fn seconds_out() -> Int { exposure("ann", "TB000101") / 20 }

// Returns how far the freezer's clock moves in this much real time.
fn seconds_passed_in(time: Duration) -> Int {
  began = checkpoint().at
  before = seconds_out()
  wait(time - Duration.from_ms(checkpoint().at - began))
  seconds_out() - before
}

test "the time that it takes to save a second doesn't slow the clock" {
  on_long_trip(100, () => {
    set_disk_fault(:slow(4ms))
    expect 99 <= seconds_passed_in(1s) <= 101
  })
}

// A simulated save takes 2 ms besides its sync, so that disk can't keep up with the top speeds.
type SimulatedSpeed = Speed where it <= 250

// The store now and then makes several syncs in a row, and those have to fit in one second too.
type PercentOfSecond = Int where 0 <= it <= 10

test "the clock runs at the speed that's asked for, if the disk keeps up" (
  speed: SimulatedSpeed,
  sync_time: PercentOfSecond,
) {
  set_time_limit(120s)
  on_long_trip(speed, () => {
    set_disk_fault(:slow(1s / speed * sync_time / 100))
    expect 99 <= seconds_passed_in(100s / speed) <= 101
  })
}

test "the clock doesn't rush to make up for a time when it couldn't save" {
  fault: scenarios.DiskFault = each(:full, :error, :slow(5s))
  on_long_trip(10, () => {
    before = seconds_out()
    set_disk_fault(fault)
    wait(5s)
    set_disk_fault(:ok)
    wait(3s)

    // It has had these 3 seconds, and the fraction of one that it took to read `before`.
    expect seconds_out() - before <= 33
    expect 29 <= seconds_passed_in(3s) <= 31
  })
}

test "the clock doesn't rush to make up for a time when it was idle" {
  with_server(racks: 1, () => {
    wait(1m)
    expect send("ann", "PICK a TB000101").starts_with("OK ")
    wait(3s)
    expect 2 <= seconds_out() <= 3
  })
}
