# Who Rode How Far

This is a server for people who study bus ridership. Door counters on buses miss people, so their raw figures can show a bus carrying fewer than nobody. You send the server each trip's boardings and exits, and it corrects them by as little as it can. It then estimates how many people rode between each pair of stops.

You can ask it four things:
- `RESULT` gives one trip's corrected counts and its rides.
- `SUMMARY` gives the busiest stretches over many trips.
- `TRAVEL` says how far people rode along a route.
- `PROFILE` shows the average trip on a route, stop by stop.

Each trip is saved and then analyzed in the background, and a question waits for the trips that it names. Please read [Limits and warnings](#limits-and-warnings) before you rely on the figures.

## Running it
Build the server and start it. It keeps its trips and routes in the folder `data`. There's no sign-in, so listen on an address that only your analysts can reach.

```sh
stet build
tmp/main --listen 127.0.0.1:7000 --data data
```

It's ready when it prints `listening on`. It exits with code 2 if an option is wrong, 3 if another server is using the folder, 4 if the data is damaged, and 1 for any other failure.

The server speaks lines of text over TCP. In a second terminal, define this command, which sends its input to the server and prints the replies:

```sh
send() {
  python3 -c '
import socket, sys
server = socket.create_connection(("127.0.0.1", 7000))
server.sendall(sys.stdin.buffer.read())
server.shutdown(socket.SHUT_WR)
print(server.makefile().read(), end="")'
}
```

Now send three trips, with each stop written as `name:boardings:exits`. Then ask for their two busiest stretches, and for the first trip's result:

```sh
send <<END
TRIP am1 Depot:8:0 Mill:3:2 Market:0:3 Park:0:7
TRIP am2 Depot:5:0 Mill:6:1 Market:1:4 Park:0:7
TRIP am3 Depot:0:0 Mill:2:9 Market:0:6 Park:0:4
SUMMARY 2 am1 am2 am3
RESULT am1
END
```

Each reply begins with `OK` and the number of lines that follow:

```text
OK 0
OK 0
OK 0
OK 4
trips 2 1
stretch Mill Market 20 2 10
stretch Depot Mill 14 2 9
rejected am3 17 2
OK 10
accepted am1 1
stop 1 Depot 9 0 9
stop 2 Mill 3 2 10
stop 3 Market 0 3 7
stop 4 Park 0 7 0
ride 1 2 2
ride 1 3 2
ride 1 4 5
ride 2 3 1
ride 2 4 2
```

The busiest stretch was from Mill to Market, with 20 riders on two buses. The trip am3 was rejected, since it needed 17 corrections and was allowed 2. One boarding was added to am1, at Depot, and an estimated five of its riders went from stop 1 to stop 4.

To see how far people rode, send a route, with each stop's distance from the start in metres. Then ask for the two busiest pairs of stops, and for the rides' lengths in bands of 1,000 metres:

```sh
send <<END
ROUTE r1 Depot:0 Mill:400 Market:1000 Park:2500
TRAVEL r1 2 1000 am1 am3
END
```

The reply says that 12 people rode 20,100 metres in all, which is 1,675 each:

```text
OK 0
OK 8
trips 1 1 0
total 12 20100 1675
band 0 1000 3
band 1000 2000 2
band 2000 3000 7
pair 1 4 Depot Park 5 2500
pair 1 2 Depot Mill 2 400
rejected am3 17 2
```

Last, ask for the average trip on that route:

```sh
echo "PROFILE r1 am1 am2 am3" | send
```

Each stop has its average boardings, exits and load:

```text
OK 6
trips 2 1 0
stop 1 Depot 7.0 0.0 7.0
stop 2 Mill 4.5 1.5 10.0
stop 3 Market 0.5 3.5 7.0
stop 4 Park 0.0 7.0 0.0
rejected am3 17 2
```

## Limits and warnings
### Figures that can mislead
- **Where missed people go is a guess,** since counts can't show where someone was missed.
- **Many shortfalls in one trip raise its loads.** Each shortfall is shared afresh, so the first stops get a share of every missed boarding, and the last stops a share of every missed exit. That's worst on long routes with short rides. On simulated trips of 80 stops and 200 riders, who rode about four stops each, missing a tenth of the boardings made `metres` 21% too high.
- **Who rode where is an estimate,** since counts can't show that either. A table is fair when it's added to others, so one quiet trip's table can list an unlikely ride. `TRAVEL`'s bands and pairs rest on this estimate, but its totals only rest on the corrected counts and the fit.
- **If some trips skip stops, `SUMMARY` can put a quieter stretch first, with no warning.** A trip that goes from A straight to C adds its riders to A–C, and none to A–B or B–C. To get round that, send a stop that was passed with counts of 0, as in `B:0:0`, or read `PROFILE`'s loads.
- **Doors that open twice at a stop put a trip off the route,** if each opening is sent as a stop, since names can't tell a second opening from a second visit. The trip is accepted, but `TRAVEL` and `PROFILE` leave it out, or on a loop may take it for a second visit. So add the openings together before sending, as `B:3:1` for `B:1:1 B:2:0`.
- **On a loop, where a trip ran can be a guess, and no reply marks it.** The stops' names can't show which way the bus really went. On the route `Depot:0 Mill:400 Park:1400 Mill:2400 Depot:2800`, a trip from Depot to Mill is put at places 1 and 2, though it fits 1 and 4 too.
- **Short trips lower `PROFILE`'s averages at places that they never reach,** since they count as 0 there.
- **An average isn't always rounded to its nearest tenth.** Three places that each average a third of a rider may show 0.3, 0.4 and 0.3.
- **Results that an older version saved can be skewed.** If your data folder is from one, read [Results from older versions](#results-from-older-versions).

### Mistakes that last
- **There's no sign-in.** Anyone who can reach the address may send, read and use any trip or route, and may take an id that you meant to use.
- **Trips and routes are kept for good.** Revised counts need a new id, and a revised route needs a new name.
- **A `TRIP` whose id was forgotten can be accepted.** `TRIP Depot:2:0 Mill:30:0 Park:0:32` is saved with the id `Depot:2:0`, and without its first stop.

### Sizes and times
- Ids, route names and stop names are 1 to 64 printable ASCII characters, with no spaces. A route may have the same name as a trip.
- A trip has 2 to 250 stops, and its counts are from 0 to 999.
- A route has 2 to 250 stops in driving order, each with its distance from the start in whole metres. The first is 0, each is greater than the one before, and none is over 1,000,000.
- `SUMMARY`, `TRAVEL` and `PROFILE` each name 1 to 10,000 trips. They and `RESULT` wait up to five minutes for trips to finish.
- `SUMMARY`'s `top` is from 1 to 10,000, and its trips may cover up to 10,000 different stretches.
- `TRAVEL`'s `top` is from 1 to 50,000, and its `band` is from 1 to 1,000,000 metres.
- A line may be up to 1 MiB long, even if it's blank.
- You can send up to 16 MiB of requests before you read any reply, or less while the server's memory is short. For more, read as you send, which the `send` above doesn't do. A client that leaves the server waiting to send for a minute is disconnected.

NOTES.md has the finer rules, such as when an idle connection is closed.

## What's proved and what's only tested
The compiler proves some rules for every possible input. The others are only tested, on many inputs. `stet prove` checks the proofs, and `stet test --scripts` runs the tests.

### Each trip's analysis
These are proved for any trip within the limits above (src/analysis.stet):
- The analysis ends, and never panics, as it would on an overflow or a wrong index.
- Corrected loads are never negative, nobody gets off before boarding, and the bus ends empty.
- The table holds whole passengers, and matches the corrected boardings and exits at every stop, even if scaling didn't converge.
- No smaller correction would make the counts possible, and a trip is rejected exactly when the smallest one is more than it's allowed.
- When missed people are shared among some stops, each gets its proportional share, rounded up or down, or the earliest gets them all if none counted anyone (src/repair.stet).

Who rode where isn't proved. It's only tested that the right stops and counts are passed to that sharing, that scaling converges, and that rounding moves each entry by less than one rider.

That rounding favors no ride and no stop is only tested, on many trips with the same counts and like ids, and for rides on varied trips too. The compiler checks that the analysis reads nothing but a trip's id and counts, and it's tested that two servers get the same results.

### The saved data
These are proved of every change to it (src/state.stet):
- A saved trip, result or route is never changed or removed.
- Each saved result meets the rules above, for the counts that are saved under its id. That it's filed under the right trip is checked at each save.

These proofs, and those of the replies below, trust the store library to read back what it wrote. They also assume that any results from an earlier version meet the rules, since those aren't checked again.

### `RESULT` and `SUMMARY`
These are proved of their replies (src/replies.stet):
- `RESULT` prints the corrected counts and the table, and the true loads, corrections, `needed` and `allowed`.
- `SUMMARY` includes each accepted trip once, even if it's named twice. It lists as rejected exactly those that need too much correction, with their true `needed` and `allowed`.
- It lists the `top` busiest stretches that the accepted trips drove, or all of them if there are fewer. Each appears once, busiest first with ties by name, and its `riders`, `passes` and `peak` come from the corrected counts.
- It's refused for too many stretches exactly when there are over 10,000.

### `TRAVEL` and `PROFILE`
These are proved of their replies (src/fitting.stet, src/rosters.stet, src/travel_totals.stet and src/profile_totals.stet):
- In both, each trip that you name is included once, or listed once as rejected or off the route. It's rejected exactly when it needs too much correction, and otherwise off the route exactly when it has no fit. An included trip gets the fit that's described under [Fitting a trip to a route](#fitting-a-trip-to-a-route).
- `TRAVEL`'s `metres` is each included trip's corrected load on each stretch times that stretch's length, added up. Its `riders` is their corrected boardings.
- Its bands add up to `riders`, and so do its pairs when all are listed.
- `PROFILE` prints every place, if any trip was included. Each `boardings` and `exits` is less than 0.1 from the exact average, and `load` is the boardings shown so far less the exits shown so far.
- In `PROFILE`'s figures, no load is negative, nobody gets off before boarding, and the bus ends empty.
- The same trips give the same `stop` lines, whatever order you name them in.

These are proved in two parts: fitting one saved trip, and adding up and printing the fitted trips. It's only tested that the saved route and trips are handed from one part to the other unchanged (src/measuring.stet). It's also only tested which band and pair each rider is put in, which pairs are listed, the order of bands and pairs, and `mean`.

### Everything else
Waiting is only tested, for all four commands. What's proved is which of the named trips are still unfinished, and that `TRAVEL` and `PROFILE` add up nothing until their wait has returned. Each trip is checked to have finished as the reply is built, so an unfinished one can't be included or left out.

Reading a request's words, passing them to the proved code and sending the reply are only tested, and so are the `ERR` lines.

It's only tested that each confirmed trip and route is on disk, and that each confirmed trip's analysis is run and saved, even after a crash, a power failure or a full disk.

Speed is only tested too. That includes the rules that one address's backlog doesn't hold up another's trip, and that a large `TRAVEL` or `PROFILE` doesn't hold up other calls. It's proved only that those two give way between one trip and the next.

## The protocol
A request is one line of words, and isn't run or answered until its newline arrives. The reply is `OK n` followed by n lines, or one `ERR` line. A line that's empty, or has only spaces, tabs or carriage returns, is skipped with no reply. A connection's requests are answered in order, so use another connection for work that shouldn't wait.

| Request | Lines of its reply |
|-|-|
| `TRIP id stop:boardings:exits …` | There are none. The trip is on disk, and it's safe to send the same one again |
| `RESULT id` | `accepted id corrections`, then `stop number name boardings exits load` for each stop, and `ride from to riders` for each pair of stop numbers that has riders. Or just `rejected id needed allowed` |
| `SUMMARY top id …` | `trips accepted rejected`, then `stretch from to riders passes peak` for each of the `top` busiest, and `rejected id needed allowed` for each rejected trip |
| `ROUTE name stop:metres …` | There are none. The route is on disk, and it's safe to send the same one again |
| `TRAVEL route top band id …` | `trips included rejected off_route` and `total riders metres mean`. Then `band from to riders` for each band that has riders, shortest first, and `pair from_place to_place from_name to_name riders length` for each of the `top` pairs of places with most riders. Then `rejected id needed allowed` for each rejected trip, and `off_route id` for each accepted one that doesn't fit |
| `PROFILE route id …` | `trips included rejected off_route`. Then, if any trip was included, `stop place name boardings exits load` for every place on the route, in driving order. Then the `rejected` and `off_route` lines, as for `TRAVEL` |

`load` is how many are aboard as the bus leaves. `needed` is how many boardings and exits would have to be added or removed. `allowed` is a tenth of the counted boardings plus exits, rounded down, or 2 if that's more.

`SUMMARY` has no route to go by, so a stretch is from one stop that a trip lists to the next that it lists, in that direction. Stretches are ranked by their `riders`, added up over the summary's trips. `passes` is how many times a bus drove the stretch, and `peak` is the most that one carried on it.

| Error | Meaning |
|-|-|
| `ERR bad what` | The `band`, `id`, `route`, `stop`, `stop_count`, `top` or `trip_count` is malformed or out of range. A wrong distance is a bad `stop` |
| `ERR exists id` | A different trip has that id, or for `ROUTE`, a different route has that name |
| `ERR no_route name` | No such route has been sent |
| `ERR missing id` | No such trip has been sent |
| `ERR running id` | That trip is unfinished after a wait of five minutes, or as the server shuts down. Ask again |
| `ERR too_many_stretches` | The trips cover more than 10,000 different stretches |
| `ERR down` | The store is full, failing or damaged, or a shutdown interrupted the request. A trip or a route may or may not have been saved, so send it again |
| `ERR unknown`, `ERR too_long`, `ERR busy` | The line is neither blank nor a command, it's over 1 MiB, or the server has no room for the connection. The connection is closed |

## How the figures are worked out
### One trip
1. **Repair** (src/repair.stet). Exits at the first stop and boardings at the last are removed. Where more people get off than are aboard, boardings are added at earlier stops, and where people never get off, exits are added at later ones. A trip is rejected if that's more than 2 corrections and more than a tenth of its counted boardings plus exits.

   Each time that missed people are added, every stop that could take them gets its share, in proportion to the boardings or exits that were counted there, rounded up or down. A share of 0.3 goes up three times in ten, so that the roundings even out over many trips. If none of those stops counted anyone, the earliest takes them.
2. **Scale** (src/scaling.stet). A table in which every ride is equally likely is repeatedly scaled to match the exits, the boardings and the number who stay on at each stop. In the table that this converges to, everyone aboard is equally likely to get off.
3. **Round** (src/rounding.stet). Each entry goes up or down to a whole number, keeping every stop's totals. An entry of 0.3 goes up three times in ten, so that no length of ride is favored when many tables are added up.
4. **Let off** (src/letting_off.stet). Whole passengers are let off stop by stop, following the rounded table. That only changes a table that doesn't already match the counts, and it's the step that's proved to make any table match them.

The draws that decide each rounding come from the trip's id and counts. So the same id with the same stops and counts gets the same result, on any server, whatever was sent before it. The same counts under another id may get a different one.

### Fitting a trip to a route
A route's places are numbered from 1, and several may have the same name. A trip fits if its stops come in the route's order, so it may start late, end early or skip stops. If it fits in several ways, as it can on a loop, it takes the one with the shortest distance from its first stop to its last, and of those, the one that puts each stop earliest (src/fitting.stet).

`TRAVEL` and `PROFILE` only include accepted trips that fit. A rejected trip is only listed as rejected, whether or not it fits.

### How far people rode
`TRAVEL` adds up exactly the rides that `RESULT` lists for the included trips. A ride's length is the distance between its two places. `metres` adds up every rider's ride, and `mean` is metres per rider, to the nearest whole number with halves up, or 0 with no riders. Bands start at 0 and are `band` wide, and include `from` but not `to`. Equally busy pairs go by `from_place` and then `to_place`, and pairs with no riders are left out.

### The average trip
At each place, `PROFILE`'s `boardings` and `exits` are the included trips' corrected counts there, added up and divided by the number of included trips. One that didn't stop there adds 0, and is still among those divided by. Every figure has one decimal, and `load` is the boardings shown so far less the exits shown so far.

It's each column's running total that goes to the nearest tenth, with halves up (src/averages.stet). That keeps every figure, including `load`, less than 0.1 from the exact average. Rounding each by itself would let errors pile up, until the bus carried fewer than nobody or didn't end empty.

## Results from older versions
You can skip this if your data folder is new. A saved result never changes, so one that an older version saved keeps that version's faults. No reply marks those results, and sending the counts under a new id mends them.

Results that were saved before the draws came from the id have two faults. Trips with the same counts all got the same table, so `TRAVEL` can favor some pairs and lose others. And corrections piled up at the busiest stop, or the earliest in a tie, which skews the stops' counts and loads, and the distances.

Results from before src/rounding.stet existed have a third fault as well. They have too few short rides, in `RESULT` and in `TRAVEL`'s bands and pairs.
