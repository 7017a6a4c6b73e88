# Notes

## Open questions about the spec
- **How much correction is too much?** The spec gives no figure. Here a trip may be corrected by a tenth of its counted boardings plus exits, rounded down, and by 2 if that's more.
- **What's a stretch, and what makes it busy?** Here it's the ride from one stop to the next, in one direction, ranked by its riders added up over the summary's trips.
- **Should a table be fair when added to others, or the likeliest for its own trip?** The spec only asks for whole passengers. Here it's fair, so one quiet trip's table can list an unlikely ride. Taking the likeliest riders at each stop would lose most short rides.
- **Should results that were saved before src/rounding.stet existed be worked out again?** Here they're kept, since a result never changes. Their `ride` lines have too few short rides, though their stops and summaries are right. Sending the counts under a new id gives a fair table.
- **Should a summary wait for a trip that nobody has sent yet?** Here it's refused at once, with that trip's id, since a typing mistake would otherwise look like a slow trip.
- **Should analysts who share an address take turns too?** Here only addresses do, so a trip can wait behind a backlog from its own address, even on another connection. Turns for each connection would let a sender who opens many crowd out the rest.
- **Who may call?** The spec names no accounts, so anyone who can reach the address may send and read any trip.

## Rules that must always hold
1. A corrected bus never carries fewer than nobody, and it ends its trip empty.
2. Nobody gets off before boarding.
3. Each table holds whole passengers, and matches the corrected counts at every stop.
4. Rounding moves each entry of the scaled table by less than one rider, and favors no ride over many trips.
5. My counts are changed no more than they have to be, and my trip is rejected exactly when that's too much.
6. A summary waits for every trip that I named, counts each accepted one once, and names each rejected one.
7. A trip that the server has confirmed is never lost or replaced, and it finishes whatever happens to other trips or to my connection.

## Other rules
- If scaling hasn't fitted after 100 rounds, the trip finishes with the table that it has, which is rounded to match the counts. No such trip is known.
- Trips are kept for good, so revised counts need a new id.
- A trip that's named twice in a summary counts once. Rejected trips are listed in the order that they were named.
- Stops are matched across trips by their exact names, and a summary's trips needn't have the same stops.
- A trip may visit a stop more than once, and a stretch counts each time it's driven.
- Equally busy stretches are listed by their stops' names.
- A connection is closed after five idle minutes, or if a request takes over a minute to arrive.
- A blank line isn't a command, so it closes the connection.
- A connection whose first line looks like HTTP, as `SUMMARY 1 HTTP/1.1` does, is closed with no reply.
