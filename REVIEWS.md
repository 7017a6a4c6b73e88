# Reviews

## 2027-01-09, at 18801da
One bug was found. Everything here was seen on the built server, over real sockets.

### Bug: on a quiet route, rounding favors some rides however many trips are added up
**Input.** Send these, with one TRIP for each id from t0 to t999:

    ROUTE r A:0 B:1000 C:2000 D:3000
    TRIP t0 A:1:0 B:1:0 C:0:1 D:0:1
    …
    TRAVEL r 10 1000 t0 t1 … t999

**The right answer** has about 500 riders in each of the pairs A–C, A–D, B–C and B–D, and bands of about 500, 1,000 and 500. Either rider is as likely to get off at C, so each of the four rides is 0.5 in the scaled table. Rule 4 in NOTES.md says that rounding "favors no ride over many trips", and README.md that "no length of ride is favored when many tables are added up".

**The program** says that nobody rode A–D or B–C, and that every ride was 2 km:

    OK 5
    trips 1000 0 0
    total 2000 4000000 2000
    band 2000 3000 2000
    pair 1 3 A C 1000 2000
    pair 2 4 B D 1000 2000

**Varied trips show it too.** On that route, send 10,000 trips of 1 to 3 riders each, with every ride equally likely. In Python, that's `rng = random.Random(1)`, then `rng.randint(1, 3)` riders for each trip, and `sorted(rng.sample(range(4), 2))` for each rider. Fair rounding would have a standard deviation of 18 riders in each row.

| Pair | The scaled tables, added up | TRAVEL |
|-|-|-|
| A–D | 3,427, the busiest | 3,264, fifth of six |
| B–D | 3,374 | 3,537, the busiest |
| A–C | 3,338 | 3,501 |
| B–C | 3,288 | 3,125 |

Seeds 2 and 3 are out in the same direction, by 153 and 176. The error was within or near chance in six other mixes, with more riders or with 5 to 20 stops. It affects TRAVEL's bands and pairs, and RESULT's rides when they're added up. TRAVEL's totals, SUMMARY and PROFILE don't depend on the rides.

README.md also says that the same counts get the same table. That and rule 4 can't both hold on these trips, so the fix has to change one of them.

### For the owner to decide
These are known gaps, and not bugs, but each could hurt a user.
- **Old results look like any others.** 1,000 trips that were saved by the build at e315424 give 754 one-stop rides in today's TRAVEL. The same counts under new ids give 1,487, and the scaled tables have 1,509. No reply shows which trips are old.
- **A guess on a loop looks like a measurement.** On `Depot:0 Mill:400 Park:1400 Mill:2400 Depot:2800`, the trip `Depot:9:0 Mill:0:9` is put at places 1 and 2, though it fits 1 and 4 too. Neither TRAVEL nor PROFILE says that there was a choice.
- **A mistake is kept for good, and anyone can make one.** A stranger's `TRIP tomorrow …` got the real one `ERR exists tomorrow`. And `TRIP Depot:2:0 Mill:30:0 Park:0:32`, whose id was forgotten, is accepted with the id `Depot:2:0` and without its first stop.
- **Analysts who share an address wait for each other.** Behind 15,000 trips of 250 stops, a two-stop trip took 49 s from the same address, and 0.1 s from another.
- **A blank line ends a batch.** It gets `ERR unknown`, and nothing after it is run.

### What else was tried, with nothing wrong
- **Answers,** against a model written for this review: RESULT on 900 trips of up to 250 stops with extreme counts, and all four replies on 400 random routes with loops, ties, repeats and odd names.
- **Input:** limits and refusals, CRLF, tabs, bytes that aren't ASCII, a line cut short, lines that look like HTTP, and a 16 MiB batch sent before any reading.
- **Size:** over 10,000 trips of 250 stops, SUMMARY took 0.5 s, and TRAVEL and PROFILE about 7 s each. With several at once, another client waited under 0.1 s.
- **Waiting:** 300 callers at once, callers who leave, and a batch that's queued behind a wait of over a minute.
- **Saving:** 20 callers racing for one id or route name, and 16 kills or shutdowns while busy, after which all 35,172 confirmed trips and 3,582 routes were there.
- **The data folder:** a link to it, a second server on it, replacing it while in use, and each file cut short, altered or removed. The server refused to start or to write, or else its answers were right.

## 2027-01-09, a second review, at f21fdd7
No new bug was found. The code hasn't changed since the review above, so its rounding bug is still open. This one looked where that didn't, again on the built server.

### For the owner to decide
These follow README.md and NOTES.md, so they aren't bugs, but each could mislead a user with no warning.
- **Corrections pile up at the busiest stop, and at the earliest in a tie.** README.md says that they're shared in proportion to the counts. Each trip's are, as nearly as whole people allow, but what's left over always goes the same way, so it doesn't even out over many trips.
  - On `ROUTE r A:0 B:1000 C:2000 D:3000`, 1,000 trips of `A:10:0 B:0:3 C:0:3 D:0:3` get all 1,000 missed exits at B. PROFILE's exits are 4.0, 3.0 and 3.0, and TRAVEL's `mean` is 1,900. In proportion, they'd be about 3.3 each, and 2,000.
  - Varied trips show it less. In 10,000 trips, 20 riders boarded at the first of nine evenly spaced stops, 30% got off at the second and 10% at each later one, and 5% of exits were missed. PROFILE had 6.3 exits at the second stop, where proportional shares give 6.0, and TRAVEL's `metres` was 1.7% lower than they give.
- **If some trips skip stops, SUMMARY can put a quieter stretch first.** After `TRIP k1 A:10:0 B:0:2 C:5:8 D:0:5` and `TRIP k2 A:10:0 C:7:10 D:0:7`, `SUMMARY 9 k1 k2` puts C–D first, with 12 riders. But on route r, 20 rode from A as far as B, and 18 from B as far as C. The second trip's riders are under A–C, which is a stretch of its own. That matters for expresses, and for counters that only report the stops where the doors opened.
- **Doors that open twice at a stop put a trip off the route,** if each opening is sent. `TRIP m A:5:0 B:1:1 B:2:0 C:0:7` is accepted, and SUMMARY lists a `stretch B B` for it, but PROFILE on route r lists it as `off_route`.

### What else was tried, with nothing wrong
- **Scaling:** 2,500 trips of up to 250 stops that were built to make it overflow or underflow, with long runs where nearly everyone gets off. Every ride was less than one rider from the exact table.
- **Large backlogs:** 700,000 trips of 40 stops with `STET_MEMORY=128M`, and 160,000 of 250 stops with 256M, and with 64M and a kill. Every trip finished. The 160,000 took 7 minutes in 256M, and about 25 in 64M, where some analyses ran out of memory and were retried.
- **Large replies in little memory:** 16 TRAVELs of 31,376 lines at once in 256M, and four 6 MiB batches at once in 128M.
- **One analyst's work beside another's:** a TRAVEL of 10,000 trips of 40 stops took 0.1 s alone, under 0.4 s beside a stream of SUMMARY, RESULT or TRAVEL calls, and 7.5 s while 50 connections sent trips.
- **Failing writes,** made by a limit on file size during a backlog. TRIP got `ERR down`, RESULT still worked, and the server recovered by itself with every confirmed trip.
- **Upgrading and going back:** today's build finished the trips of the build at 26396f7, which was killed while busy. That build then refused to start rather than drop a route.
- **Time limits, on the real clock:** five idle minutes, a request that never ends, a batch that trickles in for over two minutes, slow readers, and `ERR running` after five minutes.
- **A full server:** `ERR busy` came after 1,506 connections, or 16 in 256M, and another address still got in.
- **A first line** with an id like a URL or a path, or with leading zeros, a leading space or a byte-order mark. The last gets `ERR unknown`.
