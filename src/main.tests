// These tests run the real main on a simulated network, disk and clock.
import tasks
import server/scenarios { power_loss, set_disk_fault, start, write_bytes }

with scenarios

fn with_server(scenario: fn()) {
  scenarios.run(main, settings: ["--listen", "127.0.0.1:8090"], scenario)
}

// Sends a request on the named connection, which stays open. Returns the reply, which is empty if
// there wasn't one.
fn send(connection: Str, request: Str) -> Text {
  write_bytes(connection, "{request}\n", 10s).bytes().utf8_lossy().trim_end()
}

// ## Sending trips

test "a confirmed trip can be sent again, but not replaced, even after a power failure" {
  with_server(() => {
    expect send("before", "TRIP t1 A:3:0 B:0:3") == "OK 0"
    power_loss()
    start([])
    expect send("after", "TRIP t1 A:4:0 B:0:4") == "ERR exists t1"
    expect send("after", "TRIP t1 A:3:0 B:0:3") == "OK 0"
  })
}

test "when clients send different trips under one id at once, only one succeeds" {
  with_server(() => {
    replies = simulate(only: [], () => {
      tasks.map_index(3, i => send("client-{i}", "TRIP t1 A:{i}:0 B:0:{i}"))
    })

    expect replies.sorted() == ["ERR exists t1", "ERR exists t1", "OK 0"]
  })
}

test "a trip that's malformed or can't be saved leaves its id free" {
  with_server(() => {
    expect send("client", "TRIP t1 A:3:0 B:0") == "ERR bad stop"
    set_disk_fault(:full)
    expect send("client", "TRIP t1 A:3:0 B:0:3") == "ERR down"
    set_disk_fault(:ok)
    expect send("client", "TRIP t1 A:4:0 B:0:4") == "OK 0"
  })
}

// ## Connections

test "a line that isn't a command closes the connection, and the lines after it aren't run" {
  with_server(() => {
    reply = write_bytes("stranger", "HELLO\nTRIP t1 A:3:0 B:0:3\n", 1s)
    expect reply.bytes() == "ERR unknown\n"
    expect reply.is_closed()
    expect send("client", "TRIP t1 A:4:0 B:0:4") == "OK 0"
  })
}
