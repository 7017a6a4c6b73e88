// PROFILE.
import server/scenarios { set_disk_fault }
import ./helpers {
  check_overlapping_calls, even_route, loop_route, loop_trip, receive, save, send,
  send_stalled_trip, short_result, short_route, short_trip, with_server, with_town,
}

with scenarios

test "one trip's profile is its own counts" {
  with_town(() => {
    expect send("client", "PROFILE r1 h1") == """
      OK 5
      trips 1 0 0
      stop 1 Depot 8.0 0.0 8.0
      stop 2 Mill 3.0 2.0 9.0
      stop 3 Market 0.0 3.0 6.0
      stop 4 Park 0.0 6.0 0.0
      """
  })
}

test "PROFILE averages each included trip's corrected counts once, and names the other trips" {
  with_town(() => {
    expect send("client", "PROFILE r1 h4 h1 h2 h5 h1") == """
      OK 7
      trips 2 1 1
      stop 1 Depot 5.5 0.0 5.5
      stop 2 Mill 1.5 1.0 6.0
      stop 3 Market 0.0 1.5 4.5
      stop 4 Park 0.0 4.5 0.0
      rejected h5 9 2
      off_route h4
      """
  })
}

test "places on a loop are averaged separately, though they share a name" {
  with_server(() => {
    save([loop_route, loop_trip, "TRIP h6 Mill:1:0 Depot:0:1"])
    expect send("client", "PROFILE h6 h6 h8") == """
      OK 6
      trips 2 0 0
      stop 1 Depot 1.0 0.0 1.0
      stop 2 Mill 0.5 1.0 0.5
      stop 3 de:08:1 0.0 0.0 0.5
      stop 4 Mill 0.5 0.0 1.0
      stop 5 Depot 0.0 1.0 0.0
      """
  })
}

test "an empty trip lowers the averages, and a place that nobody used is listed" {
  with_town(() => {
    expect send("client", "PROFILE r1 h9 h3") == """
      OK 5
      trips 2 0 0
      stop 1 Depot 0.0 0.0 0.0
      stop 2 Mill 0.5 0.0 0.5
      stop 3 Market 0.0 0.5 0.0
      stop 4 Park 0.0 0.0 0.0
      """
  })
}

test "averages are rounded to a tenth, in the same way whatever the trips' order" {
  with_town(() => {
    for ids in ["h1 h2 h3", "h3 h1 h2"] {
      expect send("client", "PROFILE r1 {ids}") == """
        OK 5
        trips 3 0 0
        stop 1 Depot 3.7 0.0 3.7
        stop 2 Mill 1.3 0.7 4.3
        stop 3 Market 0.0 1.3 3.0
        stop 4 Park 0.0 3.0 0.0
        """
    }
  })
}

// With each figure at its nearest tenth, the last load would be -0.1.
test "the average bus ends its trip empty" {
  with_town(() => {
    save(["TRIP a Depot:1:0 Park:0:1", "TRIP b Mill:1:0 Park:0:1"])
    expect send("client", "PROFILE r1 a b h9") == """
      OK 5
      trips 3 0 0
      stop 1 Depot 0.3 0.0 0.3
      stop 2 Mill 0.4 0.0 0.7
      stop 3 Market 0.0 0.0 0.7
      stop 4 Park 0.0 0.7 0.0
      """
  })
}

test "a profile has no stops if no trip was included" {
  with_town(() => {
    expect send("client", "PROFILE r1 h4 h5") == "OK 3\ntrips 0 1 1\nrejected h5 9 2\noff_route h4"
  })
}

test "a stop that's sent twice in a row is off the route, unless its counts are added together" {
  with_server(() => {
    save([even_route, "TRIP m A:5:0 B:1:1 B:2:0 C:0:7", "TRIP added A:5:0 B:3:1 C:0:7"])
    expect send("client", "PROFILE r m") == "OK 2\ntrips 0 0 1\noff_route m"
    expect send("client", "PROFILE r added").starts_with("OK 5\ntrips 1 0 0\n")
  })
}

test "PROFILE is refused as TRAVEL is, and the connection stays open" {
  with_town(() => {
    expect send("client", "PROFILE") == "ERR bad route"
    expect send("client", "PROFILE r2") == "ERR bad trip_count"
    expect send("client", "PROFILE r2 É") == "ERR bad id"
    expect send("client", "PROFILE r2 zz") == "ERR no_route r2"
    expect send("client", "PROFILE r1 h1 zz") == "ERR missing zz"
    expect send("client", "PROFILE r1 h4") == "OK 2\ntrips 0 0 1\noff_route h4"
  })
}

test "PROFILE waits for its running trips, and holds up nobody else" {
  with_server(() => {
    save([short_route, short_trip])
    expect send("client", "RESULT t1") == short_result
    send_stalled_trip("TRIP slow A:6:0 B:0:6")

    expect send("waiter", "PROFILE r1 t1 slow") == ""
    expect send("client", "PROFILE r1 t1")
      == "OK 3\ntrips 1 0 0\nstop 1 A 3.0 0.0 3.0\nstop 2 B 0.0 3.0 0.0"
    expect send("client", "PROFILE r2 slow") == "ERR no_route r2"
    expect send("client", "PROFILE r1 slow typo") == "ERR missing typo"
    expect receive("waiter", 301s) == "ERR running slow"

    expect send("waiter", "PROFILE r1 t1 slow") == ""
    set_disk_fault(:ok)
    expect receive("waiter", 4m) == "OK 3\ntrips 2 0 0\nstop 1 A 4.5 0.0 4.5\nstop 2 B 0.0 4.5 0.0"
  })
}

test "when clients send and profile overlapping trips at once, each trip counts once" {
  check_overlapping_calls("PROFILE r1", own => {
    average = (F64(3 + own) / 2.0).to_fixed(1)
    "OK 3\ntrips 2 0 0\nstop 1 A {average} 0.0 {average}\nstop 2 B 0.0 {average} 0.0"
  })
}
