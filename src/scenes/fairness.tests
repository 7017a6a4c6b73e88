// Over many trips with the same counts, rounding should favor no ride and no stop.
import server/scenarios
import ./helpers { even_route, numbered, results, save, save_copies, send, with_server }

with scenarios

// Returns the number in the word at this index, on the one line that starts with `prefix`.
fn figure(reply: Str, prefix: Str, index: Size) -> F64 {
  [line] = reply.lines().filter(line => line.starts_with("{prefix} ")) else {
    panic("one line starts with {prefix} in {reply}")
  }

  line.words().list()[index].to_float() else panic("it's a number")
}

test "on a quiet route, TRAVEL shares riders among all the pairs that they could have ridden" {
  with_server(() => {
    save([even_route])
    save_copies(numbered("t"), "A:1:0 B:1:0 C:0:1 D:0:1")
    reply = send("client", "TRAVEL r 10 1000 {numbered("t").join(" ")}")
    expect reply.lines()[1..3].join("\n") == "trips 1000 0 0\ntotal 2000 4000000 2000"
    expect reply.count("pair ") == 4
    for pair in ["1 3 A C", "1 4 A D", "2 3 B C", "2 4 B D"] {
      expect 430.0 <= figure(reply, "pair {pair}", 5) <= 570.0
    }
  })
}

test "ids that only differ in the middle favor no ride" {
  ids = List.filled_by(900, i => "2027-01-09/{(i + 1).zero_pad(3)}/out")
  with_server(() => {
    save([even_route])
    save_copies(ids, "A:1:0 B:2:0 C:0:1 D:0:2")
    reply = send("client", "TRAVEL r 10 1000 {ids.join(" ")}")
    for (pair, riders) in [("1 3", 300.0), ("1 4", 600.0), ("2 3", 600.0), ("2 4", 1200.0)] {
      expect (figure(reply, "pair {pair}", 5) - riders).abs() <= 65.0
    }
  })
}

// Each trip misses one person, who could be at any of three stops that each counted three.
// `column` is the index of the word in PROFILE's `stop` lines that the missed people are added to.
fn check_shared_evenly(ids: [Text], stops: Str, places: [Int], column: Size) {
  with_server(() => {
    save([even_route])
    save_copies(ids, stops)
    for i, result in results(ids) { expect result.contains("accepted {ids[i]} 1\n") }

    profile = send("client", "PROFILE r {ids.join(" ")}")
    for place in places { expect 3.2 <= figure(profile, "stop {place}", column) <= 3.5 }

    travel = send("client", "TRAVEL r 10 1000 {ids.join(" ")}")
    expect 1985.0 <= figure(travel, "total 10000", 3) <= 2015.0
  })
}

test "missed exits are shared evenly among equally busy stops, over many trips" {
  check_shared_evenly(numbered("e"), "A:10:0 B:0:3 C:0:3 D:0:3", places: [2, 3, 4], column: 4)
}

test "missed boardings are shared evenly among equally busy stops, over many trips" {
  check_shared_evenly(numbered("b"), "A:3:0 B:3:0 C:3:0 D:0:10", places: [1, 2, 3], column: 3)
}

test "the busiest stop gets only its share of the missed exits, over many trips" {
  with_server(() => {
    save([even_route])
    save_copies(numbered("u"), "A:11:0 B:0:2 C:0:5 D:0:3")
    profile = send("client", "PROFILE r {numbered("u").join(" ")}")
    expect 2.1 <= figure(profile, "stop 2", 4) <= 2.3
    expect 5.4 <= figure(profile, "stop 3", 4) <= 5.6
    expect 3.2 <= figure(profile, "stop 4", 4) <= 3.4
  })
}
