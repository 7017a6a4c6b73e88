// These tests run the real main on a simulated network, disk and clock.
import net
import streams
import tasks
import server/scenarios {
  checkpoint, close, host, power_loss, send_sigterm, set_disk_fault, start, wait, write_bytes,
  write_bytes_until,
}

with scenarios

fn with_server(scenario: fn()) {
  scenarios.run(main, settings: ["--listen", "127.0.0.1:8090"], scenario)
}

// Sends a request on the named connection, which stays open. Returns the reply, which is empty if
// there wasn't one.
fn send(connection: Str, request: Str) -> Text {
  write_bytes(connection, "{request}\n", 10s).bytes().utf8_lossy().trim_end()
}

fn receive(connection: Str, timeout: Duration) -> Text {
  write_bytes(connection, "", timeout).bytes().utf8_lossy().trim_end()
}

// Sends a trip that keeps running until the disk is set to `:ok`. Computing takes no time in these
// tests, so this fills the disk after the trip is saved, and before its result can be.
fn send_stalled_trip(request: Str) {
  set_disk_fault(:slow(1s))
  (reply, _) = tasks.all(
    () => send("stalled", request),
    () => {
      wait(500ms)
      set_disk_fault(:full)
    },
  )
  expect reply == "OK 0"
}

const short_trip = "TRIP t1 A:3:0 B:0:2"
const short_result = "OK 4\naccepted t1 1\nstop 1 A 3 0 3\nstop 2 B 0 3 0\nride 1 2 3"

// ## Sending trips

test "a confirmed trip can be sent again, but not replaced, even after a power failure" {
  with_server(() => {
    expect send("before", "TRIP t1 A:3:0 B:0:3") == "OK 0"
    power_loss()
    start([])
    expect send("after", "TRIP t1 A:4:0 B:0:4") == "ERR exists t1"
    expect send("after", "TRIP t1 A:3:0 B:0:3") == "OK 0"
  })
}

test "when clients send different trips under one id at once, only one succeeds" {
  with_server(() => {
    replies = simulate(only: [], () => {
      tasks.map_index(3, i => send("client-{i}", "TRIP t1 A:{i}:0 B:0:{i}"))
    })

    expect replies.sorted() == ["ERR exists t1", "ERR exists t1", "OK 0"]
  })
}

test "a trip that's sent again isn't confirmed before its first copy is on disk" {
  with_server(() => {
    set_disk_fault(:slow(5s))
    expect write_bytes("first", "{short_trip}\n", 200ms).bytes() == ""
    expect write_bytes("again", "{short_trip}\n", 200ms).bytes() == ""
    expect receive("first", 1m) == "OK 0"
    expect receive("again", 1m) == "OK 0"
  })
}

test "a trip that's malformed or can't be saved leaves its id free" {
  with_server(() => {
    expect send("client", "TRIP t1 A:3:0 B:0") == "ERR bad stop"
    set_disk_fault(:full)
    expect send("client", "TRIP t1 A:3:0 B:0:3") == "ERR down"
    set_disk_fault(:ok)
    expect send("client", "TRIP t1 A:4:0 B:0:4") == "OK 0"
  })
}

// ## Results

test "a result has the corrected counts, the loads and the rides" {
  with_server(() => {
    expect send("client", "TRIP t1 Depot:8:0 Mill:3:2 Market:0:3 Park:0:7") == "OK 0"
    expect send("client", "RESULT t1") == """
      OK 10
      accepted t1 1
      stop 1 Depot 9 0 9
      stop 2 Mill 3 2 10
      stop 3 Market 0 3 7
      stop 4 Park 0 7 0
      ride 1 2 2
      ride 1 3 2
      ride 1 4 5
      ride 2 3 1
      ride 2 4 2
      """
  })
}

test "a rejected trip's result says why, and an unknown trip has none" {
  with_server(() => {
    expect send("client", "TRIP t1 A:40:0 B:0:10") == "OK 0"
    expect send("client", "RESULT t1") == "OK 1\nrejected t1 30 5"
    expect send("client", "RESULT t2") == "ERR missing t2"
  })
}

test "a trip finishes after its sender has left and the power has failed" {
  with_server(() => {
    send_stalled_trip(short_trip)
    close("stalled")
    power_loss()
    set_disk_fault(:ok)
    start([])
    expect send("reader", "RESULT t1") == short_result
  })
}

test "a wait ends after five minutes, and can be tried again" {
  with_server(() => {
    send_stalled_trip(short_trip)
    expect send("reader", "RESULT t1") == ""
    expect receive("reader", 280s) == ""
    expect receive("reader", 20s) == "ERR running t1"

    set_disk_fault(:ok)
    wait(1m)
    expect send("reader", "RESULT t1") == short_result
  })
}

test "a shutdown tells a waiting client that its trip is still running" {
  with_server(() => {
    send_stalled_trip(short_trip)
    expect send("reader", "RESULT t1") == ""
    since = checkpoint()
    send_sigterm()
    expect receive("reader", 1s) == "ERR running t1"
    expect since.exit_codes() == [0]
  })
}

test "whatever fails, a confirmed trip finishes, and an unconfirmed one can be sent again" {
  with_server(() => {
    reply = simulate(() => {
      sent = send("writer", short_trip)
      wait(1s)  // The result is saved in this time.
      sent
    })

    if reply != "OK 0" { expect send("again", short_trip) == "OK 0" }
    expect send("reader", "RESULT t1") == short_result
  })
}

// ## Summaries

test "a summary ranks the stretches of just the trips that it names, and names the rejected ones" {
  with_server(() => {
    expect send("client", "TRIP t1 A:7:0 B:1:3 C:0:4") == "OK 0"
    expect send("client", "TRIP t2 B:4:0 C:0:0 D:0:4") == "OK 0"
    expect send("client", "TRIP broken A:40:0 B:0:10") == "OK 0"
    expect send("client", "TRIP other A:99:0 B:0:99") == "OK 0"
    expect send("client", "SUMMARY 2 t1 broken t2 t1 broken") == """
      OK 4
      trips 2 1
      stretch B C 9 2 5
      stretch A B 7 1 7
      rejected broken 30 5
      """
    expect send("client", "SUMMARY 2 broken") == "OK 2\ntrips 0 1\nrejected broken 30 5"
  })
}

test "summaries wait for their own running trips, and hold up nobody else" {
  with_server(() => {
    expect send("client", short_trip) == "OK 0"
    expect send("client", "RESULT t1") == short_result
    send_stalled_trip("TRIP slow A:5:0 B:0:5")

    expect send("first", "SUMMARY 1 t1 slow") == ""
    expect send("second", "RESULT t1\nSUMMARY 1 slow") == short_result
    expect send("leaver", "SUMMARY 1 slow") == ""
    close("leaver")
    expect send("client", "SUMMARY 1 t1") == "OK 2\ntrips 1 0\nstretch A B 3 1 3"
    expect send("client", "SUMMARY 1 slow typo") == "ERR missing typo"

    set_disk_fault(:ok)
    expect receive("first", 1m) == "OK 2\ntrips 2 0\nstretch A B 8 2 5"
    expect receive("second", 1s) == "OK 2\ntrips 1 0\nstretch A B 5 1 5"
  })
}

test "a trip that's rejected while a summary waits for it is named" {
  with_server(() => {
    send_stalled_trip("TRIP broken A:40:0 B:0:10")
    expect send("client", "SUMMARY 1 broken") == ""
    set_disk_fault(:ok)
    expect receive("client", 1m) == "OK 2\ntrips 0 1\nrejected broken 30 5"
  })
}

test "when clients send and summarize overlapping trips at once, each trip counts once" {
  with_server(() => {
    replies = simulate(only: [], () => tasks.map_index(3, i => {
      requests = "{short_trip}\nTRIP own{i} A:{i}:0 B:0:{i}\nSUMMARY 1 t1 own{i}\n"
      write_bytes_until("client-{i}", requests, 10s, reply => reply.contains("stretch"))
        .bytes()
        .utf8_lossy()
    }))

    for i, reply in replies {
      expect reply == "OK 0\nOK 0\nOK 2\ntrips 2 0\nstretch A B {3 + i} 2 3\n"
    }
  })
}

// ## Routes

const short_route = "ROUTE r1 A:0 B:100"

test "a confirmed route can be sent again, but not replaced, even after a power failure" {
  with_server(() => {
    expect send("before", short_route) == "OK 0"
    power_loss()
    start([])
    expect send("after", "ROUTE r1 A:0 B:101") == "ERR exists r1"
    expect send("after", "ROUTE r1 A:0 C:100") == "ERR exists r1"
    expect send("after", short_route) == "OK 0"
  })
}

test "when clients send different routes under one name at once, only one succeeds" {
  with_server(() => {
    replies = simulate(only: [], () => {
      tasks.map_index(3, i => send("client-{i}", "ROUTE r1 A:0 B:{i + 1}"))
    })

    expect replies.sorted() == ["ERR exists r1", "ERR exists r1", "OK 0"]
  })
}

test "a route that's sent again isn't confirmed before its first copy is on disk" {
  with_server(() => {
    set_disk_fault(:slow(5s))
    expect write_bytes("first", "{short_route}\n", 200ms).bytes() == ""
    expect write_bytes("again", "{short_route}\n", 200ms).bytes() == ""
    expect receive("first", 1m) == "OK 0"
    expect receive("again", 1m) == "OK 0"
  })
}

test "whatever fails, a confirmed route is kept, and an unconfirmed one can be sent again" {
  with_server(() => {
    reply = simulate(() => send("writer", short_route))
    if reply != "OK 0" { expect send("again", short_route) == "OK 0" }
    expect send("other", "ROUTE r1 A:0 B:101") == "ERR exists r1"
  })
}

// ## A plain model

// There are few of each, so that requests often meet. A trip has two stops, so its result is plain.
type Id = t1 | t2 | t3 | t4
type Place = a | b
type People = Int where 0 <= it <= 5
type Top = Int where 1 <= it <= 4

data ModelTrip { from: Place, to: Place, boardings: People, exits: People }

fn ModelTrip.needed(self) -> Int { (@boardings - @exits).abs() }
fn ModelTrip.load(self) -> Int { max(@boardings, @exits) }
fn ModelTrip.is_rejected(self) -> Bool { @needed() > 2 }

type Action =
  | trip(Id, ModelTrip)
  | result(Id)
  | summary(Top, first: Id, others: List<Id>)
  | power_cut

type Actions = List<Action> where it.size <= 16

fn model_reply(lines: List<Text>) -> Text { "OK {lines.size}\n{lines.join("\n")}" }

fn model_result(id: Id, trip: ModelTrip) -> Text {
  if trip.is_rejected() { return model_reply(["rejected {id.name} {trip.needed()} 2"]) }

  load = trip.load()
  var lines: List<Text> = [
    "accepted {id.name} {trip.needed()}",
    "stop 1 {trip.from.name} {load} 0 {load}",
    "stop 2 {trip.to.name} 0 {load} 0",
  ]
  if load > 0 { lines.push("ride 1 2 {load}") }
  model_reply(lines)
}

fn model_summary(sent: Map<Id, ModelTrip>, top: Top, ids: [Id]) -> Text {
  var seen = Set<Id>(), accepted = List<ModelTrip>(), rejected = List<Text>()
  for id in ids {
    trip = sent.get(id) else return "ERR missing {id.name}"
    if not seen.add(id) { continue }
    if trip.is_rejected() {
      rejected.push("rejected {id.name} {trip.needed()} 2")
    } else {
      accepted.push(trip)
    }
  }

  var stretches = List<(Int, Text)>()
  for from in Place.all {
    for to in Place.all {
      loads = accepted.filter(trip => trip.from == from and trip.to == to).map(trip => trip.load())
      peak = loads.max() else continue
      line = "stretch {from.name} {to.name} {loads.sum()} {loads.size} {peak}"
      stretches.push((-loads.sum(), line))
    }
  }

  heading: List<Text> = ["trips {accepted.size} {rejected.size}"]
  model_reply(heading + stretches.sorted().first_items(top).map(((_, line)) => line) + rejected)
}

test "the server agrees with a plain model" (first_trips: [ModelTrip; 3], actions: Actions) {
  opening = List.filled_by(3, i => Action.trip(Id.all[i], first_trips[i]))
  with_server(() => {
    var sent = Map<Id, ModelTrip>()
    for step, action in opening + actions {
      client = "client-{step}"
      match action {
        :trip(id, trip) => {
          stops = "{trip.from.name}:{trip.boardings}:0 {trip.to.name}:0:{trip.exits}"
          is_own_id = sent.get_or_insert(id, trip) == trip
          expect send(client, "TRIP {id.name} {stops}")
            == if is_own_id { "OK 0" } else { "ERR exists {id.name}" }
        }
        :result(id) => {
          expect send(client, "RESULT {id.name}")
            == (sent.get(id).map(trip => model_result(id, trip)) else "ERR missing {id.name}")
        }
        :summary(top, first, others) => {
          ids = [first] + others
          expect send(client, "SUMMARY {top} {ids.map(id => id.name).join(" ")}")
            == model_summary(sent, top, ids)
        }
        :power_cut => {
          power_loss()
          start([])
        }
      }
    }
  })
}

// ## Taking turns

// Sends a request from a simulated machine with an address of its own, and returns the reply's
// first line.
fn send_from(machine: Str, request: Str) -> Text {
  host(machine).run_function(() => {
    connection = net.connect("10.0.0.1", 8090)
    connection.add("{request}\n")
    var lines = streams.LineReader.new(100)
    expect connection.next_line(edit lines)
    lines.line().utf8_lossy()
  })
}

// Computing takes no time in these tests, so a slow disk stands in for slow work. It saves at most
// 32 results a second, since that's how many jobs run at once.
test "one address's backlog leaves another address's trip free to finish" {
  scenarios.run(main, settings: ["--listen", "0.0.0.0:8090"], () => {
    set_disk_fault(:slow(1s))
    backlog = List.filled_by(400, i => "b{i}")
    confirmations = tasks.map(backlog, id => send_from("busy", "TRIP {id} A:1:0 B:0:1"))
    expect confirmations.all(reply => reply == "OK 0")

    since = Clock.monotonic()
    expect send_from("quiet", short_trip) == "OK 0"
    expect send_from("quiet", "RESULT t1") == "OK 4"
    expect Clock.monotonic() - since < 5s

    // The backlog finishes too, and it did have a long way to go.
    expect send_from("busy", "SUMMARY 1 {backlog.join(" ")}") == "OK 2"
    expect Clock.monotonic() - since > 10s
  })
}

// ## Connections

test "a line that isn't a command closes the connection, and the lines after it aren't run" {
  with_server(() => {
    reply = write_bytes("stranger", "HELLO\nTRIP t1 A:3:0 B:0:3\n", 1s)
    expect reply.bytes() == "ERR unknown\n"
    expect reply.is_closed()
    expect send("client", "TRIP t1 A:4:0 B:0:4") == "OK 0"
  })
}

// The sender may have been cut off partway through "B:0:30".
test "a line that never ends isn't run" {
  with_server(() => {
    expect write_bytes("cut-off", "TRIP t1 A:30:0 B:0:3", 1s).bytes() == ""
    close("cut-off")
    wait(1s)
    expect send("client", "RESULT t1") == "ERR missing t1"
  })
}
