#!/usr/bin/env python3
"""Checks that separate servers give the same trip the same result, whatever they were sent first."""
from harness import Client, running_server, send_trips

COUNTS = {
    "t": "A:1:0 B:1:0 C:0:1 D:0:1",
    "e": "A:10:0 B:0:3 C:0:3 D:0:3",
    "b": "A:3:0 B:3:0 C:3:0 D:0:10",
}
TRIPS = {f"{prefix}{i}": stops for prefix, stops in COUNTS.items() for i in range(1000)}


def results():
    client = Client()
    return {trip_id: client.call(f"RESULT {trip_id}") for trip_id in TRIPS}


def main():
    requests = [f"TRIP {trip_id} {stops}" for trip_id, stops in TRIPS.items()]
    with running_server("first"):
        send_trips(requests)
        wanted = results()
    with running_server("second"):
        send_trips(requests[::-1])
        assert results() == wanted

    for data in "first", "second":
        with running_server(data):
            assert results() == wanted


if __name__ == "__main__":
    main()
