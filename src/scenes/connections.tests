// How lines are read, and when a connection is closed.
import server/scenarios { close, wait, write_bytes }
import ./helpers { save, send, short_trip, with_server }

with scenarios

test "a line that isn't a command closes the connection, and the lines after it aren't run" {
  with_server(() => {
    reply = write_bytes("stranger", "HELLO\nTRIP t1 A:3:0 B:0:3\n", 1s)
    expect reply.bytes() == "ERR unknown\n"
    expect reply.is_closed()
    expect send("client", "TRIP t1 A:4:0 B:0:4") == "OK 0"
  })
}

test "blank lines are skipped, and the rest of the batch is run" {
  with_server(() => {
    batch = "\nTRIP n1 A:1:0 B:0:1\n  \t\n\r\nTRIP n2 A:2:0 B:0:2\nSUMMARY 1 n1 n2\n\n"
    reply = write_bytes("sender", "{batch}HELLO\nTRIP n3 A:1:0 B:0:1\n", 1s)
    expect reply.bytes() == "OK 0\nOK 0\nOK 2\ntrips 2 0\nstretch A B 3 2 2\nERR unknown\n"
    expect reply.is_closed()
    expect send("client", "RESULT n3") == "ERR missing n3"
  })
}

// None of these changes a server that already has `short_trip`.
table BatchLine | words: Str {
  resent        | short_trip
  clashing      | "TRIP t1 A:4:0 B:0:4"
  malformed     | "TRIP t2 A:4:0"
  indented      | " \tRESULT t1\r"
  missing       | "RESULT t2"
  summary       | "SUMMARY 1 t1"
  not_a_command | "HELLO"
}

table Space       | character: Str {
  space           | " "
  tab             | "\t"
  carriage_return | "\r"
}

type Batch = List<BatchEntry> where it.size <= 12
type BatchEntry = request(BatchLine) | blank(List<Space>)

test "blank lines in a batch change none of its replies" (batch: Batch) {
  var plain = "", padded = ""
  for entry in batch {
    match entry {
      :request(line) => {
        plain.add("{line.words}\n")
        padded.add("{line.words}\n")
      }
      :blank(spaces) => padded.add("{spaces.map(space => space.character).join("")}\n")
    }
  }

  with_server(() => {
    save([short_trip])
    wanted = write_bytes("plain", plain, 1s)
    reply = write_bytes("padded", padded, 1s)
    expect reply.bytes() == wanted.bytes() and reply.is_closed() == wanted.is_closed()
  })
}

test "a blank line doesn't start the minute in which a request has to arrive" {
  with_server(() => {
    if each(false, true) { expect send("client", "RESULT t1") == "ERR missing t1" }
    expect write_bytes("client", each("\n", " \r\n"), 1s).bytes() == ""
    wait(4m)
    expect write_bytes("client", "RESULT ", 30s).bytes() == ""
    expect send("client", "t1") == "ERR missing t1"
  })
}

test "a line of any other white space isn't blank" {
  with_server(() => {
    reply = write_bytes("client", " {each("\u{c}", "\u{b}", "\u{0}", "\u{a0}", "\u{feff}")}\n", 1s)
    expect reply.bytes() == "ERR unknown\n" and reply.is_closed()
  })
}

// The sender may have been cut off partway through "B:0:30".
test "a line that never ends isn't run" {
  with_server(() => {
    expect write_bytes("cut-off", "TRIP t1 A:30:0 B:0:3", 1s).bytes() == ""
    close("cut-off")
    wait(1s)
    expect send("client", "RESULT t1") == "ERR missing t1"
  })
}
