// TRIP and RESULT.
import tasks
import server/scenarios {
  checkpoint, close, power_loss, send_sigterm, set_disk_fault, start, wait, write_bytes,
}
import ./helpers { receive, save, send, send_stalled_trip, short_result, short_trip, with_server }

with scenarios

// ## Sending trips

test "a confirmed trip can be sent again, but not replaced, even after a power failure" {
  with_server(() => {
    expect send("before", "TRIP t1 A:3:0 B:0:3") == "OK 0"
    power_loss()
    start([])
    expect send("after", "TRIP t1 A:4:0 B:0:4") == "ERR exists t1"
    expect send("after", "TRIP t1 A:3:0 B:0:3") == "OK 0"
  })
}

test "leading zeros make no difference to a trip, but capitals do" {
  with_server(() => {
    save(["TRIP z A:3:0 B:0:3", "TRIP z A:003:00 B:0:03"])
    expect send("client", "TRIP z a:3:0 B:0:3") == "ERR exists z"
    expect send("client", "RESULT Z") == "ERR missing Z"

    reply = write_bytes("client", "result z\n", 1s)
    expect reply.bytes() == "ERR unknown\n" and reply.is_closed()
  })
}

test "when clients send different trips under one id at once, only one succeeds" {
  with_server(() => {
    replies = simulate(only: [], () => {
      tasks.map_index(3, i => send("client-{i}", "TRIP t1 A:{i}:0 B:0:{i}"))
    })

    expect replies.sorted() == ["ERR exists t1", "ERR exists t1", "OK 0"]
  })
}

test "a trip that's sent again isn't confirmed before its first copy is on disk" {
  with_server(() => {
    set_disk_fault(:slow(5s))
    expect write_bytes("first", "{short_trip}\n", 200ms).bytes() == ""
    expect write_bytes("again", "{short_trip}\n", 200ms).bytes() == ""
    expect receive("first", 1m) == "OK 0"
    expect receive("again", 1m) == "OK 0"
  })
}

test "a trip that's malformed or can't be saved leaves its id free" {
  with_server(() => {
    expect send("client", "TRIP t1 A:3:0 B:0") == "ERR bad stop"
    set_disk_fault(:full)
    expect send("client", "TRIP t1 A:3:0 B:0:3") == "ERR down"
    set_disk_fault(:ok)
    expect send("client", "TRIP t1 A:4:0 B:0:4") == "OK 0"
  })
}

// ## Results

test "a result has the corrected counts, the loads and the rides" {
  with_server(() => {
    expect send("client", "TRIP t1 Depot:8:0 Mill:3:2 Market:0:3 Park:0:7") == "OK 0"
    expect send("client", "RESULT t1") == """
      OK 10
      accepted t1 1
      stop 1 Depot 9 0 9
      stop 2 Mill 3 2 10
      stop 3 Market 0 3 7
      stop 4 Park 0 7 0
      ride 1 2 2
      ride 1 3 2
      ride 1 4 5
      ride 2 3 1
      ride 2 4 2
      """
  })
}

test "a trip that falls short at two stops has each shortfall shared afresh" {
  with_server(() => {
    save(["TRIP f1 A:20:0 B:20:22 C:0:22", "TRIP f2 A:22:0 B:22:20 C:0:20"])
    expect send("client", "RESULT f1") == """
      OK 7
      accepted f1 4
      stop 1 A 23 0 23
      stop 2 B 21 22 22
      stop 3 C 0 22 0
      ride 1 2 22
      ride 1 3 1
      ride 2 3 21
      """
    expect send("client", "RESULT f2") == """
      OK 7
      accepted f2 4
      stop 1 A 22 0 22
      stop 2 B 22 21 23
      stop 3 C 0 23 0
      ride 1 2 21
      ride 1 3 1
      ride 2 3 22
      """
  })
}

test "a rejected trip's result says why, and an unknown trip has none" {
  with_server(() => {
    expect send("client", "TRIP t1 A:40:0 B:0:10") == "OK 0"
    expect send("client", "RESULT t1") == "OK 1\nrejected t1 30 5"
    expect send("client", "RESULT t2") == "ERR missing t2"
  })
}

test "a trip finishes after its sender has left and the power has failed" {
  with_server(() => {
    send_stalled_trip(short_trip)
    close("stalled")
    power_loss()
    set_disk_fault(:ok)
    start([])
    expect send("reader", "RESULT t1") == short_result
  })
}

test "a wait ends after five minutes, and can be tried again" {
  with_server(() => {
    send_stalled_trip(short_trip)
    expect send("reader", "RESULT t1") == ""
    expect receive("reader", 280s) == ""
    expect receive("reader", 20s) == "ERR running t1"

    set_disk_fault(:ok)
    wait(1m)
    expect send("reader", "RESULT t1") == short_result
  })
}

test "a shutdown tells a waiting client that its trip is still running" {
  with_server(() => {
    send_stalled_trip(short_trip)
    expect send("reader", "RESULT t1") == ""
    since = checkpoint()
    send_sigterm()
    expect receive("reader", 1s) == "ERR running t1"
    expect since.exit_codes() == [0]
  })
}

test "whatever fails, a confirmed trip finishes, and an unconfirmed one can be sent again" {
  with_server(() => {
    reply = simulate(() => {
      sent = send("writer", short_trip)
      wait(1s)  // The result is saved in this time.
      sent
    })

    if reply != "OK 0" { expect send("again", short_trip) == "OK 0" }
    expect send("reader", "RESULT t1") == short_result
  })
}
