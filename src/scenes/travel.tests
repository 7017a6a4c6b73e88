// TRAVEL.
import server/scenarios { power_loss, set_disk_fault, start }
import ./helpers {
  check_overlapping_calls, loop_route, loop_trip, receive, save, send, send_stalled_trip,
  short_result, short_route, short_trip, town_route, town_trip, with_server, with_town,
}

with scenarios

test "TRAVEL has the totals, bands and busiest pairs, and has them again after a power failure" {
  reply = """
    OK 8
    trips 1 0 0
    total 11 17600 1600
    band 0 1000 3
    band 1000 2000 2
    band 2000 3000 6
    pair 1 4 Depot Park 4 2500
    pair 1 2 Depot Mill 2 400
    pair 1 3 Depot Market 2 1000
    """
  with_server(() => {
    save([town_route, town_trip])
    expect send("client", "TRAVEL r1 3 1000 h1") == reply

    power_loss()
    start([])
    expect send("after", "ROUTE r1 Depot:0 Mill:400 Market:1000 Park:2501") == "ERR exists r1"
    expect send("after", town_route) == "OK 0"
    expect send("after", "TRAVEL r1 3 1000 h1") == reply
  })
}

test "TRAVEL counts each trip once, or names it once as rejected or off the route" {
  with_town(() => {
    expect send("client", "TRAVEL r1 1 500 h4 h1 h2 h5 h3 h2 h4") == """
      OK 10
      trips 3 1 1
      total 15 25700 1713
      band 0 500 2
      band 500 1000 2
      band 1000 1500 2
      band 2000 2500 2
      band 2500 3000 7
      pair 1 4 Depot Park 7 2500
      rejected h5 9 2
      off_route h4
      """
  })
}

test "trips take their shortest fit on a loop, which may come after them and share an id" {
  with_server(() => {
    save(["TRIP h6 Mill:1:0 Depot:0:1", "TRIP h7 Depot:1:0 Mill:0:1", loop_route])
    expect send("client", "TRAVEL h6 50000 1000000 h6 h7") == """
      OK 5
      trips 2 0 0
      total 2 801 401
      band 0 1000000 2
      pair 1 2 Depot Mill 1 400
      pair 4 5 Mill Depot 1 401
      """
  })
}

test "a stop that could be at either of two places is put at the earlier" {
  with_server(() => {
    save([loop_route, loop_trip])
    expect send("client", "TRAVEL h6 5 1000 h8") == """
      OK 6
      trips 1 0 0
      total 3 3201 1067
      band 0 1000 2
      band 2000 3000 1
      pair 1 2 Depot Mill 2 400
      pair 2 5 Mill Depot 1 2401
      """
  })
}

test "even a stop that nobody used needs a later place on the route" {
  with_server(() => {
    save(["ROUTE ring A:0 B:500 A:1200", "TRIP g1 A:3:0 X:0:0 B:0:3"])
    save(["TRIP g2 A:1:0 B:0:0 A:0:0 B:0:1", "TRIP g3 A:2:0 B:0:0 A:0:2"])
    expect send("client", "TRAVEL ring 5 1000 g2 g3 g1") == """
      OK 6
      trips 1 0 2
      total 2 2400 1200
      band 1000 2000 2
      pair 1 3 A A 2 1200
      off_route g2
      off_route g1
      """
  })
}

test "an empty trip is included, and its mean is 0" {
  with_town(() => {
    save([loop_trip])
    expect send("client", "TRAVEL r1 5 1000 h9 h8")
      == "OK 3\ntrips 1 0 1\ntotal 0 0 0\noff_route h8"
  })
}

test "malformed words are refused first, then an unknown route, and then an unknown trip" {
  with_town(() => {
    expect send("client", "ROUTE") == "ERR bad route"
    expect send("client", "ROUTE r2 A:0") == "ERR bad stop_count"
    for stops in ["A:5 B:9", "A:0 B:9 C:9", "A:0 B:1000001"] {
      expect send("client", "ROUTE r2 {stops}") == "ERR bad stop"
    }

    expect send("client", "TRAVEL r2 50001 0 zz") == "ERR bad top"
    expect send("client", "TRAVEL r2 1 0 zz") == "ERR bad band"
    expect send("client", "TRAVEL r2 1 1") == "ERR bad trip_count"
    expect send("client", "TRAVEL r2 1 1 zz") == "ERR no_route r2"
    expect send("client", "TRAVEL r1 1 1 h1 zz") == "ERR missing zz"
    expect send("client", "TRAVEL h1 1 1 h1") == "ERR no_route h1"
    expect send("client", "TRAVEL r1 1 1 r1") == "ERR missing r1"
  })
}

test "TRAVEL waits for its running trips, even off the route, and holds up nobody else" {
  with_server(() => {
    save([short_route, short_trip])
    expect send("client", "RESULT t1") == short_result
    send_stalled_trip("TRIP slow B:40:0 A:0:10")

    figures = "total 3 300 100\nband 100 150 3\npair 1 2 A B 3 100"
    expect send("waiter", "TRAVEL r1 1 50 t1 slow") == ""
    expect send("client", "TRAVEL r1 1 50 t1") == "OK 4\ntrips 1 0 0\n{figures}"
    expect send("client", "TRAVEL r2 1 50 slow") == "ERR no_route r2"
    expect send("client", "TRAVEL r1 1 50 slow typo") == "ERR missing typo"
    expect receive("waiter", 301s) == "ERR running slow"

    expect send("waiter", "TRAVEL r1 1 50 t1 slow") == ""
    set_disk_fault(:ok)
    expect receive("waiter", 4m) == "OK 5\ntrips 1 1 0\n{figures}\nrejected slow 30 5"
  })
}

test "when clients send and measure overlapping trips at once, each trip counts once" {
  check_overlapping_calls("TRAVEL r1 1 500", own => {
    riders = 3 + own
    figures = "total {riders} {riders * 100} 100\nband 0 500 {riders}\npair 1 2 A B {riders} 100"
    "OK 4\ntrips 2 0 0\n{figures}"
  })
}
