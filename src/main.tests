// These tests run the real main on a simulated network, disk and clock.
import tasks
import server/scenarios {
  checkpoint, power_loss, send_sigterm, set_disk_fault, start, wait, write_bytes,
}
import ./helpers { field }

with scenarios

fn with_server(scenario: fn()) {
  scenarios.run(main, settings: ["--port", "8090", "--racks", "10"], scenario)
}

// Sends a request on the named connection, which stays open. Returns the reply, which is empty if
// there wasn't one.
fn send(connection: Str, request: Str) -> Text {
  write_bytes(connection, "{request}\n", 10s).bytes().utf8_lossy().trim_end()
}

fn exposure(connection: Str, barcode: Str) -> Int {
  field(send(connection, "TUBE {barcode}"), "exposure").to_int() else panic("it's a number")
}

test "a new freezer is stocked with full racks" {
  with_server(() => {
    reply = send("ann", "RACK rack-10")
    lines = reply.lines()
    expect lines.size == 98
    expect lines[0] == "OK 97"
    expect lines[1] == "rack=rack-10 place=vault recovering=0 tubes=96"
    expect lines[2] == "tube=TB001001 exposure=0 allowance=200000 slot=A1"
    expect lines[97] == "tube=TB001096 exposure=19400 allowance=20000 slot=H12"
    expect send("ann", "RACK rack-11") == "ERR missing rack-11"
    expect send("ann", "RACK") == "ERR args"
  })
}

test "a tube is found by its barcode" {
  with_server(() => {
    expect send("ann", "TUBE TB000314")
      == "OK 1\ntube=TB000314 exposure=0 allowance=50000 place=vault rack=rack-3 slot=B2"
    expect send("ann", "TUBE TB000397") == "ERR missing TB000397"
    expect send("ann", "TUBE tb000314") == "ERR bad tb000314"
  })
}

test "a line that isn't a command closes the connection, and the lines after it aren't run" {
  with_server(() => {
    reply = write_bytes("stranger", "{each("HELLO", "", "RACK a\tb", "RACK é")}\nRACK x\n", 1s)
    expect reply.bytes() == "ERR unknown\n"
    expect reply.is_closed()
  })
}

test "a line that's too long closes the connection" {
  with_server(() => {
    reply = write_bytes("ann", "RACK {"x".repeat(5_000)}\n", 1s)
    expect reply.bytes() == "ERR long\n"
    expect reply.is_closed()
  })
}

test "a shutdown doesn't wait for an idle client" {
  with_server(() => {
    expect send("ann", "RACK") == "ERR args"
    since = checkpoint()
    send_sigterm()
    expect since.exit_codes() == [0]
    expect checkpoint().at - since.at < 1000
  })
}

test "when several callers ask for the same tube at once, one gets it" {
  with_server(() => {
    simulate(only: [], () => {
      replies = tasks.map_index(3, i => send("caller-{i}", "PICK list-{i} TB00020{i + 1} TB000101"))
      expect replies.count(reply => reply.starts_with("OK 3\n")) == 1
      expect replies.count(reply => reply == "ERR reserved TB000101") == 2
    })
  })
}

test "after a power failure, the robot finishes the trip that it was on" {
  with_server(() => {
    expect field(send("before", "PICK a TB000101"), "stage") == "gathering"
    wait(7s)
    seen = exposure("before", "TB000102")
    expect 0 < seen < 240

    power_loss()
    wait(1m)
    start([])
    expect seen <= exposure("after", "TB000102") < 240
    wait(10s)
    expect exposure("after", "TB000102") == 240
    expect field(send("after", "STATUS a"), "picked") == "1"
  })
}

test "the freezer stands still while it can't save, and then carries on" {
  with_server(() => {
    expect field(send("ann", "PICK a TB000101"), "stage") == "gathering"
    wait(4s)
    set_disk_fault(:full)
    wait(1s)
    seen = exposure("ann", "TB000102")
    wait(20s)
    expect exposure("ann", "TB000102") == seen
    expect send("ann", "PICK b TB000201") == "ERR down"

    set_disk_fault(:ok)
    wait(20s)
    expect exposure("ann", "TB000102") == 240
    expect send("ann", "STATUS b") == "ERR missing b"
  })
}
