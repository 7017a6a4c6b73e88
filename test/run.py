#!/usr/bin/env python3
"""Runs TRIP, RESULT and SUMMARY on the built server, with real sockets and the largest inputs."""
import random
import socket
import subprocess

from harness import (
    LARGEST, PROGRAM, Client, miscounted_trip, running_server, send_trips, trip_request
)


def check_accepted(lines, counted_boardings, counted_exits):
    """Checks the spec's rules on a result as it arrives, and returns the loads."""
    rows = [line.split() for line in lines]
    boardings, exits, loads = zip(*(map(int, row[3:]) for row in rows if row[0] == "stop"))
    left, arrived = [0] * len(loads), [0] * len(loads)
    for origin, destination, riders in (map(int, row[1:]) for row in rows if row[0] == "ride"):
        assert 1 <= origin < destination and riders > 0
        left[origin - 1] += riders
        arrived[destination - 1] += riders

    assert tuple(left) == boardings and tuple(arrived) == exits
    for stop, load in enumerate(loads, 1):
        assert load == sum(left[:stop]) - sum(arrived[:stop]) >= 0

    changes = sum(abs(a - b) for a, b in zip(left + arrived, counted_boardings + counted_exits))
    assert rows[0][0] == "accepted" and int(rows[0][2]) == changes
    return loads


def test_summary_agrees_with_results():
    rng = random.Random(1)
    trips = {f"day-{i}": miscounted_trip(rng, 30) for i in range(50)}
    clients = [Client() for _ in trips]
    for client, (trip_id, counts) in zip(clients, trips.items()):
        client.send(trip_request(trip_id, *counts), f"RESULT {trip_id}")
    for client in clients:
        assert client.reply() == []

    summary = Client().call(f"SUMMARY 10 {' '.join(trips)}")
    results = [check_accepted(c.reply(), *counts) for c, counts in zip(clients, trips.values())]
    loads = list(zip(*results))
    busiest = sorted(range(29), key=lambda stop: -sum(loads[stop]))[:10]
    assert summary == ["trips 50 0"] + [
        f"stretch {at:064} {at + 1:064} {sum(loads[at])} 50 {max(loads[at])}" for at in busiest
    ]


def test_longest_summary_request():
    ids = [f"{i:064}" for i in range(10_000)]
    send_trips([f"TRIP {trip_id} A:2:0 B:0:1" for trip_id in ids])
    summary = Client().call(f"SUMMARY 10000 {' '.join(ids)}")
    assert summary == ["trips 10000 0", "stretch A B 20000 10000 2"]


def test_batch_sent_before_reading():
    """Sends 12 MB of requests, which is more than the sockets hold, before it reads any reply."""
    rng = random.Random(2)
    trips = {f"batch-{i}": miscounted_trip(rng, 60) for i in range(2_800)}
    requests = (f"{trip_request(i, *counts)}\nRESULT {i}" for i, counts in trips.items())
    client = Client()
    client.send(*requests)
    for counts in trips.values():
        assert client.reply() == []
        check_accepted(client.reply(), *counts)


def test_oversized_requests_are_refused():
    client = Client()
    ids = [f"route-{i}" for i in range(41)]
    for trip_id in ids:
        client.call(f"TRIP {trip_id} {' '.join(f'{trip_id}-{stop}:0:0' for stop in range(250))}")

    client.send(f"SUMMARY 1 {' '.join(ids)}", "RESULT " + "x" * (1 << 20))
    assert client.input.read() == "ERR too_many_stretches\nERR too_long\n"


def test_largest_trips_finish_after_a_kill():
    ids = [f"large-{i}" for i in range(24)]
    with running_server():
        client = Client()
        for trip_id in ids:
            assert client.call(trip_request(trip_id, *LARGEST)) == []

    with running_server() as server:
        client = Client()
        client.send(f"SUMMARY 1 {' '.join(ids)}", f"RESULT {ids[-1]}")
        client.socket.shutdown(socket.SHUT_WR)  # as netcat does at the end of its input
        peak = 137 * 999
        busiest = f"stretch {136:064} {137:064} {24 * peak} 24 {peak}"
        assert client.reply() == ["trips 24 0", busiest]
        check_accepted(client.reply(), *LARGEST)

        server.terminate()
        assert server.wait(30) == 0


def exit_code(*options):
    command = [PROGRAM, "--listen", "127.0.0.1:0", *options]
    return subprocess.run(command, capture_output=True, timeout=60).returncode


def test_exit_codes():
    with running_server("in-use"):
        client = Client()
        assert client.call("TRIP z A:3:0 B:0:3") == []
        assert exit_code("--data", "in-use") == 3
        assert client.call("RESULT z")[0] == "accepted z 0"

    assert exit_code("--unknown") == 2


def main():
    with running_server():
        test_summary_agrees_with_results()
        test_longest_summary_request()
        test_batch_sent_before_reading()
        test_oversized_requests_are_refused()

    test_largest_trips_finish_after_a_kill()
    test_exit_codes()


if __name__ == "__main__":
    main()
