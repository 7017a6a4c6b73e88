// How lines are read, and when a connection is closed.
import server/scenarios { close, wait, write_bytes }
import ./helpers { save, send, short_trip, with_server }

with scenarios

test "a line that isn't a command closes the connection, and the lines after it aren't run" {
  with_server(() => {
    reply = write_bytes("stranger", "HELLO\nTRIP t1 A:3:0 B:0:3\n", 1s)
    expect reply.bytes() == "ERR unknown\n"
    expect reply.is_closed()
    expect send("client", "TRIP t1 A:4:0 B:0:4") == "OK 0"
  })
}

test "blank lines are skipped, and the rest of the batch is run" {
  with_server(() => {
    batch = "\nTRIP n1 A:1:0 B:0:1\n  \t\n\r\nTRIP n2 A:2:0 B:0:2\nSUMMARY 1 n1 n2\n\n"
    reply = write_bytes("sender", "{batch}HELLO\nTRIP n3 A:1:0 B:0:1\n", 1s)
    expect reply.bytes() == "OK 0\nOK 0\nOK 2\ntrips 2 0\nstretch A B 3 2 2\nERR unknown\n"
    expect reply.is_closed()
    expect send("client", "RESULT n3") == "ERR missing n3"
  })
}

// None of these changes a server that already has `short_trip`.
table BatchLine | words: Str {
  resent        | short_trip
  clashing      | "TRIP t1 A:4:0 B:0:4"
  malformed     | "TRIP t2 A:4:0"
  indented      | " \tRESULT t1\r"
  missing       | "RESULT t2"
  summary       | "SUMMARY 1 t1"
  not_a_command | "HELLO"
}

table Space       | character: Str {
  space           | " "
  tab             | "\t"
  carriage_return | "\r"
}

type Batch = List<BatchEntry> where it.size <= 12
type BatchEntry = request(BatchLine) | blank(List<Space>)

test "blank lines in a batch change none of its replies" (batch: Batch) {
  var plain = "", padded = ""
  for entry in batch {
    match entry {
      :request(line) => {
        plain.add("{line.words}\n")
        padded.add("{line.words}\n")
      }
      :blank(spaces) => padded.add("{spaces.map(space => space.character).join("")}\n")
    }
  }

  with_server(() => {
    save([short_trip])
    wanted = write_bytes("plain", plain, 1s)
    reply = write_bytes("padded", padded, 1s)
    expect reply.bytes() == wanted.bytes() and reply.is_closed() == wanted.is_closed()
  })
}

test "a blank line doesn't start the minute in which a request has to arrive" {
  with_server(() => {
    if each(false, true) { expect send("client", "RESULT t1") == "ERR missing t1" }
    expect write_bytes("client", each("\n", " \r\n"), 1s).bytes() == ""
    wait(4m)
    expect write_bytes("client", "RESULT ", 30s).bytes() == ""
    expect send("client", "t1") == "ERR missing t1"
  })
}

test "a line of any other white space isn't blank" {
  with_server(() => {
    reply = write_bytes("client", " {each("\u{c}", "\u{b}", "\u{0}", "\u{a0}", "\u{feff}")}\n", 1s)
    expect reply.bytes() == "ERR unknown\n" and reply.is_closed()
  })
}

// The sender may have been cut off partway through "B:0:30".
test "a line that never ends isn't run" {
  with_server(() => {
    expect write_bytes("cut-off", "TRIP t1 A:30:0 B:0:3", 1s).bytes() == ""
    close("cut-off")
    wait(1s)
    expect send("client", "RESULT t1") == "ERR missing t1"
  })
}

test "a line that looks like HTTP closes the connection, but only if it's the first" {
  with_server(() => {
    reply = write_bytes("browser", "SUMMARY 1 HTTP/1.1\n", 1s)
    expect reply.bytes() == "" and reply.is_closed()

    expect send("analyst", "\nSUMMARY 1 HTTP/1.1") == "ERR missing HTTP/1.1"
    expect send("analyst", "RESULT zz") == "ERR missing zz"
  })
}

test "a blank line may be 1 MiB long, and no longer" {
  with_server(() => {
    expect send("client", "{" ".repeat(1_048_576)}\nRESULT zz") == "ERR missing zz"

    reply = write_bytes("client", "{" ".repeat(1_048_577)}\n", 10s)
    expect reply.bytes() == "ERR too_long\n" and reply.is_closed()
  })
}

// Expects the server to say nothing, and to close the connection within two seconds of `time`.
fn expect_closed_after(connection: Str, time: Duration) {
  before = write_bytes(connection, "", time - 2s)
  expect before.bytes() == "" and not before.is_closed()

  after = write_bytes(connection, "", 4s)
  expect after.bytes() == "" and after.is_closed()
}

test "a connection is closed after five idle minutes" {
  with_server(() => {
    expect send("client", "RESULT zz") == "ERR missing zz"
    expect_closed_after("client", 5m)
  })
}

test "a blank line keeps a connection from being idle" {
  with_server(() => {
    expect send("client", "RESULT zz") == "ERR missing zz"
    wait(4m)
    reply = write_bytes("client", "\n", 90s)
    expect reply.bytes() == "" and not reply.is_closed()
    expect send("client", "RESULT zz") == "ERR missing zz"
  })
}

test "a request that takes over a minute to arrive closes the connection, and isn't run" {
  with_server(() => {
    expect send("slow", "RESULT zz") == "ERR missing zz"
    expect write_bytes("slow", "TRIP slow A:1:0 B:0:1", 100ms).bytes() == ""
    expect_closed_after("slow", 1m)
    expect send("client", "RESULT slow") == "ERR missing slow"
  })
}
