// What the scenes share. A scene runs the real main on a simulated network, disk and clock.
import tasks
import server/scenarios { set_disk_fault, wait, write_bytes, write_bytes_until }
import ../main

// ## Trips and routes

pub const short_trip = "TRIP t1 A:3:0 B:0:2"
pub const short_result = "OK 4\naccepted t1 1\nstop 1 A 3 0 3\nstop 2 B 0 3 0\nride 1 2 3"
pub const short_route = "ROUTE r1 A:0 B:100"
pub const even_route = "ROUTE r A:0 B:1000 C:2000 D:3000"

pub const town_route = "ROUTE r1 Depot:0 Mill:400 Market:1000 Park:2500"
pub const town_trip = "TRIP h1 Depot:8:0 Mill:3:2 Market:0:3 Park:0:6"

pub const loop_route = "ROUTE h6 Depot:0 Mill:400 de:08:1:1400 Mill:2400 Depot:2801"
pub const loop_trip = "TRIP h8 Depot:2:0 Mill:1:2 Depot:0:1"

// ## Starting a server

pub fn with_server(scenario: fn()) {
  scenarios.run(main.main, settings: ["--listen", "127.0.0.1:8090"], scenario)
}

// On `town_route`, h1 to h3 have riders, h4 is off the route, h5 is rejected, and h9 is empty.
pub fn with_town(scenario: fn()) {
  with_server(() => {
    save([town_route, town_trip, "TRIP h2 Depot:2:0 Park:0:3", "TRIP h3 Mill:1:0 Market:0:1"])
    save(["TRIP h4 Park:4:0 Depot:0:4", "TRIP h5 Mill:0:0 Depot:0:9", "TRIP h9 Mill:0:0 Park:0:0"])
    scenario()
  })
}

// ## Talking to it

// Sends a request on the named connection, which stays open. Returns the reply, which is empty if
// there wasn't one.
pub fn send(connection: Str, request: Str) -> Text {
  write_bytes(connection, "{request}\n", 10s).bytes().utf8_lossy().trim_end()
}

pub fn receive(connection: Str, timeout: Duration) -> Text {
  write_bytes(connection, "", timeout).bytes().utf8_lossy().trim_end()
}

// Reads on through pauses, until at least `reply_size` bytes have arrived.
fn send_batch(connection: Str, requests: Str, timeout: Duration, reply_size: Size) -> Text {
  write_bytes_until(connection, requests, timeout, reply => reply.bytes().size >= reply_size)
    .bytes()
    .utf8_lossy()
}

// Sends trips or routes, and expects each to be confirmed.
pub fn save(requests: [Str]) {
  for request in requests { expect send("client", request) == "OK 0" }
}

// Sends a trip that keeps running until the disk is set to `:ok`. Computing takes no time in these
// tests, so this fills the disk after the trip is saved, and before its result can be.
pub fn send_stalled_trip(request: Str) {
  set_disk_fault(:slow(1s))
  (reply, _) = tasks.all(
    () => send("stalled", request),
    () => {
      wait(500ms)
      set_disk_fault(:full)
    },
  )
  expect reply == "OK 0"
}

// ## Many trips at once

// Returns 1,000 ids.
pub fn numbered(prefix: Str) -> List<Text> { List.filled_by(1000, i => "{prefix}{i}") }

pub fn save_copies(ids: [Text], stops: Str) {
  requests = ids.map(id => "TRIP {id} {stops}\n").join("")
  wanted = "OK 0\n".repeat(ids.size)
  expect send_batch("client", requests, 1m, wanted.size) == wanted
}

// Returns each trip's reply to RESULT, without its first word.
pub fn results(ids: [Text]) -> List<Text> {
  requests = ids.map(id => "RESULT {id}\n").join("")
  replies = write_bytes("client", requests, 1m).bytes().utf8_lossy()
  expect replies.count("OK ") == ids.size
  replies.split_text("OK ").list()[1..].map(reply => "{reply}")
}

// ## Several clients at once

// Three clients each send `short_route`, `short_trip` and a trip of their own, and then name both
// trips after `command`. `reply_for` gives the right reply, from the riders on the client's own.
pub fn check_overlapping_calls(command: Str, reply_for: fn(Int) -> Text) {
  own_riders = [0, 2, 4]
  wanted = own_riders.map(riders => "OK 0\nOK 0\nOK 0\n{reply_for(riders)}\n")
  with_server(() => {
    replies = simulate(only: [], () => tasks.map_index(own_riders.size, i => {
      own_trip = "TRIP own{i} A:{own_riders[i]}:0 B:0:{own_riders[i]}"
      requests = "{short_route}\n{short_trip}\n{own_trip}\n{command} t1 own{i}\n"
      send_batch("client-{i}", requests, 10s, wanted[i].size)
    }))

    expect replies == wanted
  })
}
