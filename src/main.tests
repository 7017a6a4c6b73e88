// These tests run the real main on a simulated network, disk and clock.
import net
import streams
import tasks
import server/scenarios { close, host, set_disk_fault, wait, write_bytes }
import ./scenes/helpers {
  even_route, numbered, results, save, save_copies, send, short_route, short_trip, with_server,
}

with scenarios

// ## Many trips with the same counts

// Returns the number in the word at this index, on the one line that starts with `prefix`.
fn figure(reply: Str, prefix: Str, index: Size) -> F64 {
  [line] = reply.lines().filter(line => line.starts_with("{prefix} ")) else {
    panic("one line starts with {prefix} in {reply}")
  }

  line.words().list()[index].to_float() else panic("it's a number")
}

test "on a quiet route, TRAVEL shares riders among all the pairs that they could have ridden" {
  with_server(() => {
    save([even_route])
    save_copies(numbered("t"), "A:1:0 B:1:0 C:0:1 D:0:1")
    reply = send("client", "TRAVEL r 10 1000 {numbered("t").join(" ")}")
    expect reply.lines()[1..3].join("\n") == "trips 1000 0 0\ntotal 2000 4000000 2000"
    expect reply.count("pair ") == 4
    for pair in ["1 3 A C", "1 4 A D", "2 3 B C", "2 4 B D"] {
      expect 430.0 <= figure(reply, "pair {pair}", 5) <= 570.0
    }
  })
}

test "ids that only differ in the middle favor no ride" {
  ids = List.filled_by(900, i => "2027-01-09/{(i + 1).zero_pad(3)}/out")
  with_server(() => {
    save([even_route])
    save_copies(ids, "A:1:0 B:2:0 C:0:1 D:0:2")
    reply = send("client", "TRAVEL r 10 1000 {ids.join(" ")}")
    for (pair, riders) in [("1 3", 300.0), ("1 4", 600.0), ("2 3", 600.0), ("2 4", 1200.0)] {
      expect (figure(reply, "pair {pair}", 5) - riders).abs() <= 65.0
    }
  })
}

test "missed exits are shared evenly among equally busy stops, over many trips" {
  ids = numbered("e")
  with_server(() => {
    save([even_route])
    save_copies(ids, "A:10:0 B:0:3 C:0:3 D:0:3")
    for i, result in results(ids) { expect result.contains("accepted e{i} 1\n") }

    profile = send("client", "PROFILE r {ids.join(" ")}")
    for place in 2..=4 { expect 3.2 <= figure(profile, "stop {place}", 4) <= 3.5 }

    travel = send("client", "TRAVEL r 10 1000 {ids.join(" ")}")
    expect 1985.0 <= figure(travel, "total 10000", 3) <= 2015.0
  })
}

test "missed boardings are shared evenly among equally busy stops, over many trips" {
  ids = numbered("b")
  with_server(() => {
    save([even_route])
    save_copies(ids, "A:3:0 B:3:0 C:3:0 D:0:10")
    for i, result in results(ids) { expect result.contains("accepted b{i} 1\n") }

    profile = send("client", "PROFILE r {ids.join(" ")}")
    for place in 1..=3 { expect 3.2 <= figure(profile, "stop {place}", 3) <= 3.5 }

    travel = send("client", "TRAVEL r 10 1000 {ids.join(" ")}")
    expect 1985.0 <= figure(travel, "total 10000", 3) <= 2015.0
  })
}

test "the busiest stop gets only its share of the missed exits, over many trips" {
  with_server(() => {
    save([even_route])
    save_copies(numbered("u"), "A:11:0 B:0:2 C:0:5 D:0:3")
    profile = send("client", "PROFILE r {numbered("u").join(" ")}")
    expect 2.1 <= figure(profile, "stop 2", 4) <= 2.3
    expect 5.4 <= figure(profile, "stop 3", 4) <= 5.6
    expect 3.2 <= figure(profile, "stop 4", 4) <= 3.4
  })
}

// ## Taking turns

// Sends a request from a simulated machine with an address of its own, and returns the reply's
// first line.
fn send_from(machine: Str, request: Str) -> Text {
  host(machine).run_function(() => {
    connection = net.connect("10.0.0.1", 8090)
    connection.add("{request}\n")
    first_line(connection)
  })
}

fn first_line(connection: net.Conn) -> Text {
  var lines = streams.LineReader.new(100)
  expect connection.next_line(edit lines)
  lines.line().utf8_lossy()
}

// Computing takes no time in these tests, so a slow disk stands in for slow work. It saves at most
// 32 results a second, since that's how many jobs run at once.
test "one address's backlog leaves another address's trip free to finish" {
  scenarios.run(main, settings: ["--listen", "0.0.0.0:8090"], () => {
    set_disk_fault(:slow(1s))
    backlog = List.filled_by(400, i => "b{i}")
    confirmations = tasks.map(backlog, id => send_from("busy", "TRIP {id} A:1:0 B:0:1"))
    expect confirmations.all(reply => reply == "OK 0")

    since = Clock.monotonic()
    expect send_from("quiet", short_trip) == "OK 0"
    expect send_from("quiet", "RESULT t1") == "OK 4"
    expect Clock.monotonic() - since < 5s

    // The backlog finishes too, and it did have a long way to go.
    expect send_from("busy", "SUMMARY 1 {backlog.join(" ")}") == "OK 2"
    expect Clock.monotonic() - since > 10s
  })
}

// The real scheduler sometimes lets a short call run ahead, but the simulated one repeats exactly.
// The calls last nearly twice as long as the new client needs. With many more trips, they'd outlast
// it even if `measuring.measure` didn't give way.
test "a new client is served before any of a hundred short TRAVELs finishes" {
  ids = numbered("short")[..160]
  scenarios.run(main, settings: ["--listen", "0.0.0.0:8090"], () => {
    save([short_route])
    save_copies(ids, "A:1:0 B:0:1")
    _ = results(ids)

    callers =
      host("office").run_function(() => List.filled_by(100, _ => net.connect("10.0.0.1", 8090)))
    for caller in callers { caller.add("TRAVEL r1 1 1 {ids.join(" ")}\n") }

    (finished, served) = tasks.all(
      () => tasks.map(callers, caller => {
        expect first_line(caller) == "OK 4"
        Clock.monotonic()
      }),
      () => {
        expect send_from("office", short_trip) == "OK 0"
        expect send_from("office", "TRAVEL r1 1 1 t1") == "OK 4"
        Clock.monotonic()
      },
    )
    expect finished.count(time => time <= served) == 0
  })
}

// ## Connections

test "a line that isn't a command closes the connection, and the lines after it aren't run" {
  with_server(() => {
    reply = write_bytes("stranger", "HELLO\nTRIP t1 A:3:0 B:0:3\n", 1s)
    expect reply.bytes() == "ERR unknown\n"
    expect reply.is_closed()
    expect send("client", "TRIP t1 A:4:0 B:0:4") == "OK 0"
  })
}

test "blank lines are skipped, and the rest of the batch is run" {
  with_server(() => {
    batch = "\nTRIP n1 A:1:0 B:0:1\n  \t\n\r\nTRIP n2 A:2:0 B:0:2\nSUMMARY 1 n1 n2\n\n"
    reply = write_bytes("sender", "{batch}HELLO\nTRIP n3 A:1:0 B:0:1\n", 1s)
    expect reply.bytes() == "OK 0\nOK 0\nOK 2\ntrips 2 0\nstretch A B 3 2 2\nERR unknown\n"
    expect reply.is_closed()
    expect send("client", "RESULT n3") == "ERR missing n3"
  })
}

// None of these changes a server that already has `short_trip`.
table BatchLine | words: Str {
  resent        | short_trip
  clashing      | "TRIP t1 A:4:0 B:0:4"
  malformed     | "TRIP t2 A:4:0"
  indented      | " \tRESULT t1\r"
  missing       | "RESULT t2"
  summary       | "SUMMARY 1 t1"
  not_a_command | "HELLO"
}

table Space       | character: Str {
  space           | " "
  tab             | "\t"
  carriage_return | "\r"
}

type Batch = List<BatchEntry> where it.size <= 12
type BatchEntry = request(BatchLine) | blank(List<Space>)

test "blank lines in a batch change none of its replies" (batch: Batch) {
  var plain = "", padded = ""
  for entry in batch {
    match entry {
      :request(line) => {
        plain.add("{line.words}\n")
        padded.add("{line.words}\n")
      }
      :blank(spaces) => padded.add("{spaces.map(space => space.character).join("")}\n")
    }
  }

  with_server(() => {
    save([short_trip])
    wanted = write_bytes("plain", plain, 1s)
    reply = write_bytes("padded", padded, 1s)
    expect reply.bytes() == wanted.bytes() and reply.is_closed() == wanted.is_closed()
  })
}

test "a blank line doesn't start the minute in which a request has to arrive" {
  with_server(() => {
    if each(false, true) { expect send("client", "RESULT t1") == "ERR missing t1" }
    expect write_bytes("client", each("\n", " \r\n"), 1s).bytes() == ""
    wait(4m)
    expect write_bytes("client", "RESULT ", 30s).bytes() == ""
    expect send("client", "t1") == "ERR missing t1"
  })
}

test "a line of any other white space isn't blank" {
  with_server(() => {
    reply = write_bytes("client", " {each("\u{c}", "\u{b}", "\u{0}", "\u{a0}", "\u{feff}")}\n", 1s)
    expect reply.bytes() == "ERR unknown\n" and reply.is_closed()
  })
}

// The sender may have been cut off partway through "B:0:30".
test "a line that never ends isn't run" {
  with_server(() => {
    expect write_bytes("cut-off", "TRIP t1 A:30:0 B:0:3", 1s).bytes() == ""
    close("cut-off")
    wait(1s)
    expect send("client", "RESULT t1") == "ERR missing t1"
  })
}
