// SUMMARY.
import server/scenarios { close, set_disk_fault }
import ./helpers {
  check_overlapping_calls, even_route, receive, save, send, send_stalled_trip, short_result,
  short_trip, with_server,
}

with scenarios

test "a summary ranks the stretches of just the trips that it names, and names the rejected ones" {
  with_server(() => {
    expect send("client", "TRIP t1 A:7:0 B:1:3 C:0:4") == "OK 0"
    expect send("client", "TRIP t2 B:4:0 C:0:0 D:0:4") == "OK 0"
    expect send("client", "TRIP broken A:40:0 B:0:10") == "OK 0"
    expect send("client", "TRIP other A:99:0 B:0:99") == "OK 0"
    expect send("client", "SUMMARY 2 t1 broken t2 t1 broken") == """
      OK 4
      trips 2 1
      stretch B C 9 2 5
      stretch A B 7 1 7
      rejected broken 30 5
      """
    expect send("client", "SUMMARY 2 broken") == "OK 2\ntrips 0 1\nrejected broken 30 5"
  })
}

test "a trip that skips a stop has a stretch of its own, unless it sends that stop with no counts" {
  with_server(() => {
    save(["TRIP k1 A:10:0 B:0:2 C:5:8 D:0:5", "TRIP k2 A:10:0 C:7:10 D:0:7"])
    save(["TRIP k3 A:10:0 B:0:0 C:7:10 D:0:7"])
    expect send("client", "SUMMARY 1 k1 k2") == "OK 2\ntrips 2 0\nstretch C D 12 2 7"
    expect send("client", "SUMMARY 1 k1 k3") == "OK 2\ntrips 2 0\nstretch A B 20 2 10"

    save([even_route])
    expect send("client", "PROFILE r k1 k2")
      .contains("stop 1 A 10.0 0.0 10.0\nstop 2 B 0.0 1.0 9.0")
  })
}

test "summaries wait for their own running trips, and hold up nobody else" {
  with_server(() => {
    expect send("client", short_trip) == "OK 0"
    expect send("client", "RESULT t1") == short_result
    send_stalled_trip("TRIP slow A:5:0 B:0:5")

    expect send("first", "SUMMARY 1 t1 slow") == ""
    expect send("second", "RESULT t1\nSUMMARY 1 slow") == short_result
    expect send("leaver", "SUMMARY 1 slow") == ""
    close("leaver")
    expect send("client", "SUMMARY 1 t1") == "OK 2\ntrips 1 0\nstretch A B 3 1 3"
    expect send("client", "SUMMARY 1 slow typo") == "ERR missing typo"

    set_disk_fault(:ok)
    expect receive("first", 1m) == "OK 2\ntrips 2 0\nstretch A B 8 2 5"
    expect receive("second", 1s) == "OK 2\ntrips 1 0\nstretch A B 5 1 5"
  })
}

test "a trip that's rejected while a summary waits for it is named" {
  with_server(() => {
    send_stalled_trip("TRIP broken A:40:0 B:0:10")
    expect send("client", "SUMMARY 1 broken") == ""
    set_disk_fault(:ok)
    expect receive("client", 1m) == "OK 2\ntrips 0 1\nrejected broken 30 5"
  })
}

test "when clients send and summarize overlapping trips at once, each trip counts once" {
  check_overlapping_calls("SUMMARY 1", own => {
    "OK 2\ntrips 2 0\nstretch A B {3 + own} 2 {max(3, own)}"
  })
}
