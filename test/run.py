#!/usr/bin/env python3
"""Runs the built server, for what a simulation can't show: real sockets, and work that takes time.

The test runner sets PROGRAM and PORT, and starts this in an empty folder.
"""
import os
import random
import socket
import subprocess

PORT = int(os.environ["PORT"])


def start_server(data="data"):
    command = [os.environ["PROGRAM"], "--listen", f"127.0.0.1:{PORT}", "--data", data]
    server = subprocess.Popen(command, stdout=subprocess.PIPE, text=True)
    assert server.stdout.readline().startswith("listening on")
    return server


class Client:
    def __init__(self):
        self.socket = socket.create_connection(("127.0.0.1", PORT), timeout=120)
        self.input = self.socket.makefile()

    def send(self, *requests):
        self.socket.sendall("".join(f"{request}\n" for request in requests).encode())

    def reply(self):
        heading = self.input.readline()
        assert heading.startswith("OK "), heading
        return [self.input.readline().strip() for _ in range(int(heading[3:]))]

    def call(self, request):
        self.send(request)
        return self.reply()


def trip_request(trip_id, boardings, exits):
    """Names each stop by its position, padded to the longest name that's allowed."""
    stops = (f"{stop:064}:{on}:{off}" for stop, (on, off) in enumerate(zip(boardings, exits)))
    return f"TRIP {trip_id} {' '.join(stops)}"


def send_trips(requests):
    """Sends them on several connections, so that many are saved at once."""
    clients = [Client() for _ in range(50)]
    for i, client in enumerate(clients):
        client.send(*requests[i::50])
    for i, client in enumerate(clients):
        assert all(client.reply() == [] for _ in requests[i::50])


def check_accepted(lines, counted_boardings, counted_exits):
    """Checks the spec's rules on a result as it arrives, and returns the loads."""
    rows = [line.split() for line in lines]
    boardings, exits, loads = zip(*(map(int, row[3:]) for row in rows if row[0] == "stop"))
    left, arrived = [0] * len(loads), [0] * len(loads)
    for origin, destination, riders in (map(int, row[1:]) for row in rows if row[0] == "ride"):
        assert 1 <= origin < destination and riders > 0
        left[origin - 1] += riders
        arrived[destination - 1] += riders

    assert tuple(left) == boardings and tuple(arrived) == exits
    for stop, load in enumerate(loads, 1):
        assert load == sum(left[:stop]) - sum(arrived[:stop]) >= 0

    changes = sum(abs(a - b) for a, b in zip(left + arrived, counted_boardings + counted_exits))
    assert rows[0][0] == "accepted" and int(rows[0][2]) == changes
    return loads


def miscounted_trip(rng, stop_count):
    """Returns the counts of 150 riders, from counters that miss 3% of them."""
    boardings, exits = [0] * stop_count, [0] * stop_count
    for _ in range(150):
        origin, destination = sorted(rng.sample(range(stop_count), 2))
        boardings[origin] += rng.random() > 0.03
        exits[destination] += rng.random() > 0.03
    return boardings, exits


def test_summary_agrees_with_results():
    rng = random.Random(1)
    trips = {f"day-{i}": miscounted_trip(rng, 30) for i in range(50)}
    clients = [Client() for _ in trips]
    for client, (trip_id, counts) in zip(clients, trips.items()):
        client.send(trip_request(trip_id, *counts), f"RESULT {trip_id}")
    for client in clients:
        assert client.reply() == []

    summary = Client().call(f"SUMMARY 10 {' '.join(trips)}")
    results = [check_accepted(c.reply(), *counts) for c, counts in zip(clients, trips.values())]
    loads = list(zip(*results))
    busiest = sorted(range(29), key=lambda stop: -sum(loads[stop]))[:10]
    assert summary == ["trips 50 0"] + [
        f"stretch {at:064} {at + 1:064} {sum(loads[at])} 50 {max(loads[at])}" for at in busiest
    ]


# The most stops and the largest counts, with nearly as much correction as is allowed.
LARGEST = ([999] * 137 + [0] * 113, [0] * 137 + [999] * 113)
LARGEST_IDS = [f"large-{i}" for i in range(24)]


def send_largest_trips():
    client = Client()
    for trip_id in LARGEST_IDS:
        assert client.call(trip_request(trip_id, *LARGEST)) == []


def test_largest_trips_finish():
    client = Client()
    client.send(f"SUMMARY 1 {' '.join(LARGEST_IDS)}", f"RESULT {LARGEST_IDS[-1]}")
    client.socket.shutdown(socket.SHUT_WR)  # as netcat does at the end of its input
    peak = 137 * 999
    assert client.reply() == ["trips 24 0", f"stretch {136:064} {137:064} {24 * peak} 24 {peak}"]
    check_accepted(client.reply(), *LARGEST)


def test_longest_summary_request():
    ids = [f"{i:064}" for i in range(10_000)]
    send_trips([f"TRIP {trip_id} A:2:0 B:0:1" for trip_id in ids])
    summary = Client().call(f"SUMMARY 10000 {' '.join(ids)}")
    assert summary == ["trips 10000 0", "stretch A B 20000 10000 2"]


def test_batch_sent_before_reading():
    """Sends 12 MB of requests, which is more than the sockets hold, before it reads any reply."""
    rng = random.Random(2)
    trips = {f"batch-{i}": miscounted_trip(rng, 60) for i in range(2_800)}
    requests = (f"{trip_request(i, *counts)}\nRESULT {i}" for i, counts in trips.items())
    client = Client()
    client.send(*requests)
    for counts in trips.values():
        assert client.reply() == []
        check_accepted(client.reply(), *counts)


def test_oversized_requests_are_refused():
    client = Client()
    ids = [f"route-{i}" for i in range(41)]
    for trip_id in ids:
        client.call(f"TRIP {trip_id} {' '.join(f'{trip_id}-{stop}:0:0' for stop in range(250))}")

    client.send(f"SUMMARY 1 {' '.join(ids)}", "RESULT " + "x" * (1 << 20))
    assert client.input.read() == "ERR too_many_stretches\nERR too_long\n"


def main():
    server = start_server()
    try:
        test_summary_agrees_with_results()
        test_longest_summary_request()
        test_batch_sent_before_reading()
        test_oversized_requests_are_refused()

        send_largest_trips()
        server.kill()
        server.wait()
        server = start_server()
        test_largest_trips_finish()

        server.terminate()
        assert server.wait(30) == 0
    finally:
        server.kill()


if __name__ == "__main__":
    main()
