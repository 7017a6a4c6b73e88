# Notes

## Rules that must always hold
1. A bus never carries fewer than nobody, nobody gets off before boarding, and the bus ends its trip empty. That goes for each corrected trip, and for the average trip that PROFILE shows.
2. Each table holds whole passengers, and matches the corrected counts at every stop.
3. A trip's counts are changed no more than they have to be, and it's rejected exactly when that's too much.
4. Rounding is fair. Each entry of the scaled table moves by less than one rider. Each time that missed people are added, every stop that could take them gets its share, rounded up or down. Over many trips that favors no ride and no stop, even if they have the same counts and their ids are alike.
5. The same trip under the same id always gets the same result, on any server, whatever was sent before it.
6. A confirmed trip or route is never lost or replaced, and nor is a saved result, whichever version saved it. A confirmed trip finishes whatever happens to other trips or to its sender's connection.
7. SUMMARY, TRAVEL and PROFILE wait for every trip that they name. However often it's named, each trip is included once, or else listed once as rejected or off the route. TRAVEL and PROFILE agree on which, and SUMMARY includes every accepted trip.
8. TRAVEL's `metres` equals each included trip's corrected load on each stretch times that stretch's length, added up. Its bands add up to `riders`, which is those trips' corrected boardings, and so do its pairs when all are listed.
9. Each `boardings` and `exits` that PROFILE shows is less than 0.1 from the exact average, and `load` is the boardings shown so far less the exits shown so far. The same trips give the same `stop` lines, in whatever order they're named.
10. Blank lines in a batch change none of its replies.

## Other rules
- SUMMARY, TRAVEL and PROFILE don't wait for a trip or a route that nobody has sent yet. They're refused at once, since a typing mistake would otherwise look like a slow trip.
- Rejected and off-route trips are listed in the order that they were first named.
- Commands, ids and names are matched exactly, so capitals matter. Counts are compared as numbers, so a trip that's sent again with `003` for `3` is the same trip.
- A summary's trips needn't have the same stops. A trip may visit a stop more than once, and a stretch counts each time it's driven.
- Each of a trip's stops needs a later place on the route than the one before, even if nobody used it. So a trip that goes round a loop twice only fits a route that does too.
- If scaling hasn't converged after 100 rounds, the trip finishes with the table that it has, which is then made to match the counts. No such trip is known.
- Addresses take turns to have their trips analyzed, and connections don't. So a trip can wait behind a backlog from its own address, even on another connection.
- A connection is closed with no reply after five idle minutes, or if a request takes over a minute to arrive. A blank line keeps it from being idle.
- A connection whose first line looks like HTTP, as `SUMMARY 1 HTTP/1.1` does, is closed with no reply. That's to stop web pages, which can't send a blank line first, so after one it's read like any later line.
