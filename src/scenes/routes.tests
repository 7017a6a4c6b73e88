// ROUTE.
import tasks
import server/scenarios { power_loss, set_disk_fault, start, write_bytes }
import ./helpers { receive, send, short_route, with_server }

with scenarios

test "a confirmed route can be sent again, but not replaced, even after a power failure" {
  with_server(() => {
    expect send("before", short_route) == "OK 0"
    power_loss()
    start([])
    expect send("after", "ROUTE r1 A:0 B:101") == "ERR exists r1"
    expect send("after", "ROUTE r1 A:0 C:100") == "ERR exists r1"
    expect send("after", short_route) == "OK 0"
  })
}

test "when clients send different routes under one name at once, only one succeeds" {
  with_server(() => {
    replies = simulate(only: [], () => {
      tasks.map_index(3, i => send("client-{i}", "ROUTE r1 A:0 B:{i + 1}"))
    })

    expect replies.sorted() == ["ERR exists r1", "ERR exists r1", "OK 0"]
  })
}

test "a route that's sent again isn't confirmed before its first copy is on disk" {
  with_server(() => {
    set_disk_fault(:slow(5s))
    expect write_bytes("first", "{short_route}\n", 200ms).bytes() == ""
    expect write_bytes("again", "{short_route}\n", 200ms).bytes() == ""
    expect receive("first", 1m) == "OK 0"
    expect receive("again", 1m) == "OK 0"
  })
}

test "whatever fails, a confirmed route is kept, and an unconfirmed one can be sent again" {
  with_server(() => {
    reply = simulate(() => send("writer", short_route))
    if reply != "OK 0" { expect send("again", short_route) == "OK 0" }
    expect send("other", "ROUTE r1 A:0 B:101") == "ERR exists r1"
  })
}
