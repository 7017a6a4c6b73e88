# Notes

## Open questions about the spec
- **When a trip falls short at several stops, should each shortfall be shared afresh?** The ticket says "each time", so it is. But the first stops then get a share of every one, which raises the loads. 1,000 trips of `A:9:0 B:9:10 C:9:10 D:0:10` average boardings of 10.8, 9.9 and 9.3, where the old method gave 10 at each. The gap grows with the number of shortfalls, and missed exits lean to the last stops in the same way. Taking account of what each stop has already been given would avoid that, but it's a different rule.

## Rules that must always hold
1. A corrected bus never carries fewer than nobody, and it ends its trip empty. That goes for the average trip that PROFILE shows, too.
2. Nobody gets off before boarding, in a corrected trip or in the average one.
3. Each table holds whole passengers, and matches the corrected counts at every stop.
4. Rounding moves each entry of the scaled table by less than one rider, and favors no ride over many trips, even if they have the same counts and their ids are alike.
5. My counts are changed no more than they have to be, and my trip is rejected exactly when that's too much.
6. A summary waits for every trip that I named, counts each accepted one once, and names each rejected one.
7. A trip that the server has confirmed is never lost or replaced, and it finishes whatever happens to other trips or to my connection.
8. TRAVEL's `metres` equals each counted trip's corrected load on each stretch times that stretch's length, added up. Its bands add up to `riders`, which is those trips' corrected boardings, and so do its pairs when all are listed.
9. TRAVEL waits for every trip that I named, and each is either counted once or named once as rejected or off the route.
10. A route that the server has confirmed is never lost or replaced.
11. Each `boardings` and `exits` that PROFILE shows is less than 0.1 from the exact average, and `load` is the boardings shown so far less the exits shown so far.
12. PROFILE waits for every trip that I named, and counts or names each just as TRAVEL does.
13. The same trips give the same `stop` lines in PROFILE, whatever order I name them in.
14. The same trip under the same id always gets the same result, on any server, whatever was sent before it. A result that an older version saved stays as it was.
15. Each time that missed people are added, every stop that could take them gets its share, rounded up or down. Over many trips, even with the same counts, that favors no stop.
16. Blank lines in a batch change none of its replies.

## Other rules
- A trip may be corrected by a tenth of its counted boardings plus exits, rounded down, and by 2 if that's more.
- A stretch is the ride from one stop to the next, in one direction. A summary ranks it by its riders, added up over the summary's trips.
- A table is fair when added to others, rather than the likeliest for its own trip, so one quiet trip's table can list an unlikely ride.
- Results that were saved before src/rounding.stet existed are kept, since a result never changes. They have too few short rides, in RESULT and in TRAVEL's bands and pairs, as well as the two faults that README.md gives for older results. Sending the counts under a new id gives a fair table.
- SUMMARY, TRAVEL and PROFILE don't wait for a trip or a route that nobody has sent yet. They're refused at once, since a typing mistake would otherwise look like a slow trip.
- Addresses take turns to have their trips analyzed, and connections don't. So a trip can wait behind a backlog from its own address, even on another connection.
- There are no accounts, so anyone who can reach the address may send and read any trip, and send and use any route.
- If scaling hasn't fitted after 100 rounds, the trip finishes with the table that it has, which is rounded to match the counts. No such trip is known.
- Trips and routes are kept for good, so revised counts need a new id, and a revised route needs a new name.
- A trip that's named twice in SUMMARY, TRAVEL or PROFILE counts once. Rejected and off-route trips are listed in the order that they were first named.
- Stops are matched across trips, and with a route's, by their exact names. A summary's trips needn't have the same stops.
- A trip may visit a stop more than once, and a stretch counts each time it's driven.
- Each of a trip's stops needs a later place on the route than the one before, even if nobody used it. So a trip that goes round a loop twice only fits a route that does too.
- Equally busy stretches are listed by their stops' names.
- A connection is closed after five idle minutes, or if a request takes over a minute to arrive.
- A blank line keeps a connection from being idle, and like any line it's refused if it's over 1 MiB.
- A connection whose first line looks like HTTP, as `SUMMARY 1 HTTP/1.1` does, is closed with no reply. That's to stop web pages, which can't send a blank line first, so after one it's read like any later line.
