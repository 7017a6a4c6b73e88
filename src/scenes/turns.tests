// One client's large or many calls shouldn't hold up another's.
import net
import streams
import tasks
import server/scenarios { host, set_disk_fault }
import ../main
import ./helpers { numbered, results, save, save_copies, short_route, short_trip }

with scenarios

// Other simulated machines can reach this one, unlike that of `with_server`.
fn with_public_server(scenario: fn()) {
  scenarios.run(main.main, settings: ["--listen", "0.0.0.0:8090"], scenario)
}

// Sends a request from a simulated machine with an address of its own, and returns the reply's
// first line.
fn send_from(machine: Str, request: Str) -> Text {
  host(machine).run_function(() => {
    connection = net.connect("10.0.0.1", 8090)
    connection.add("{request}\n")
    first_line(connection)
  })
}

fn first_line(connection: net.Conn) -> Text {
  var lines = streams.LineReader.new(100)
  expect connection.next_line(edit lines)
  lines.line().utf8_lossy()
}

// Computing takes no time in these tests, so a slow disk stands in for slow work. It saves at most
// 32 results a second, since that's how many jobs run at once.
test "one address's backlog leaves another address's trip free to finish" {
  with_public_server(() => {
    set_disk_fault(:slow(1s))
    backlog = List.filled_by(400, i => "b{i}")
    confirmations = tasks.map(backlog, id => send_from("busy", "TRIP {id} A:1:0 B:0:1"))
    expect confirmations.all(reply => reply == "OK 0")

    since = Clock.monotonic()
    expect send_from("quiet", short_trip) == "OK 0"
    expect send_from("quiet", "RESULT t1") == "OK 4"
    expect Clock.monotonic() - since < 5s

    // The backlog finishes too, and it did have a long way to go.
    expect send_from("busy", "SUMMARY 1 {backlog.join(" ")}") == "OK 2"
    expect Clock.monotonic() - since > 10s
  })
}

// The real scheduler sometimes lets a short call run ahead, but the simulated one repeats exactly.
// The calls last nearly twice as long as the new client needs. With many more trips, they'd outlast
// it even if `measuring.read_each` didn't give way.
test "a new client is served before any of a hundred short TRAVELs finishes" {
  ids = numbered("short")[..160]
  with_public_server(() => {
    save([short_route])
    save_copies(ids, "A:1:0 B:0:1")
    _ = results(ids)

    callers =
      host("office").run_function(() => List.filled_by(100, _ => net.connect("10.0.0.1", 8090)))
    for caller in callers { caller.add("TRAVEL r1 1 1 {ids.join(" ")}\n") }

    (finished, served) = tasks.all(
      () => tasks.map(callers, caller => {
        expect first_line(caller) == "OK 4"
        Clock.monotonic()
      }),
      () => {
        expect send_from("office", short_trip) == "OK 0"
        expect send_from("office", "TRAVEL r1 1 1 t1") == "OK 4"
        Clock.monotonic()
      },
    )
    expect finished.count(time => time <= served) == 0
  })
}
