# Reviews

## 2027-01-09, at 18801da
One bug was found. Everything here was seen on the built server, over real sockets.

### Bug: on a quiet route, rounding favors some rides however many trips are added up
**Input.** Send these, with one TRIP for each id from t0 to t999:

    ROUTE r A:0 B:1000 C:2000 D:3000
    TRIP t0 A:1:0 B:1:0 C:0:1 D:0:1
    …
    TRAVEL r 10 1000 t0 t1 … t999

**The right answer** has about 500 riders in each of the pairs A–C, A–D, B–C and B–D, and bands of about 500, 1,000 and 500. Either rider is as likely to get off at C, so each of the four rides is 0.5 in the scaled table. Rule 4 in NOTES.md says that rounding "favors no ride over many trips", and README.md that "no length of ride is favored when many tables are added up".

**The program** says that nobody rode A–D or B–C, and that every ride was 2 km:

    OK 5
    trips 1000 0 0
    total 2000 4000000 2000
    band 2000 3000 2000
    pair 1 3 A C 1000 2000
    pair 2 4 B D 1000 2000

**Varied trips show it too.** On that route, send 10,000 trips of 1 to 3 riders each, with every ride equally likely. In Python, that's `rng = random.Random(1)`, then `rng.randint(1, 3)` riders for each trip, and `sorted(rng.sample(range(4), 2))` for each rider. Fair rounding would have a standard deviation of 18 riders in each row.

| Pair | The scaled tables, added up | TRAVEL |
|-|-|-|
| A–D | 3,427, the busiest | 3,264, fifth of six |
| B–D | 3,374 | 3,537, the busiest |
| A–C | 3,338 | 3,501 |
| B–C | 3,288 | 3,125 |

Seeds 2 and 3 are out in the same direction, by 153 and 176. The error was within or near chance in six other mixes, with more riders or with 5 to 20 stops. It affects TRAVEL's bands and pairs, and RESULT's rides when they're added up. TRAVEL's totals, SUMMARY and PROFILE don't depend on the rides.

README.md also says that the same counts get the same table. That and rule 4 can't both hold on these trips, so the fix has to change one of them.

### For the owner to decide
These are known gaps, and not bugs, but each could hurt a user.
- **Old results look like any others.** 1,000 trips that were saved by the build at e315424 give 754 one-stop rides in today's TRAVEL. The same counts under new ids give 1,487, and the scaled tables have 1,509. No reply shows which trips are old.
- **A guess on a loop looks like a measurement.** On `Depot:0 Mill:400 Park:1400 Mill:2400 Depot:2800`, the trip `Depot:9:0 Mill:0:9` is put at places 1 and 2, though it fits 1 and 4 too. Neither TRAVEL nor PROFILE says that there was a choice.
- **A mistake is kept for good, and anyone can make one.** A stranger's `TRIP tomorrow …` got the real one `ERR exists tomorrow`. And `TRIP Depot:2:0 Mill:30:0 Park:0:32`, whose id was forgotten, is accepted with the id `Depot:2:0` and without its first stop.
- **Analysts who share an address wait for each other.** Behind 15,000 trips of 250 stops, a two-stop trip took 49 s from the same address, and 0.1 s from another.
- **A blank line ends a batch.** It gets `ERR unknown`, and nothing after it is run.

### What else was tried, with nothing wrong
- **Answers,** against a model written for this review: RESULT on 900 trips of up to 250 stops with extreme counts, and all four replies on 400 random routes with loops, ties, repeats and odd names.
- **Input:** limits and refusals, CRLF, tabs, bytes that aren't ASCII, a line cut short, lines that look like HTTP, and a 16 MiB batch sent before any reading.
- **Size:** over 10,000 trips of 250 stops, SUMMARY took 0.5 s, and TRAVEL and PROFILE about 7 s each. With several at once, another client waited under 0.1 s.
- **Waiting:** 300 callers at once, callers who leave, and a batch that's queued behind a wait of over a minute.
- **Saving:** 20 callers racing for one id or route name, and 16 kills or shutdowns while busy, after which all 35,172 confirmed trips and 3,582 routes were there.
- **The data folder:** a link to it, a second server on it, replacing it while in use, and each file cut short, altered or removed. The server refused to start or to write, or else its answers were right.
