#!/usr/bin/env python3
"""Runs TRAVEL and PROFILE on the built server, beside RESULT and at sizes where they take time."""
import collections
import itertools
import random
import re
import select
import time

from harness import LARGEST, Client, miscounted_trip, running_server, send_trips, trip_request


def send_even_route(name, stop_count):
    """Its stops are named as in `trip_request`, and are 100 metres apart."""
    places = (f"{stop:064}:{stop * 100}" for stop in range(stop_count))
    assert Client().call(f"ROUTE {name} {' '.join(places)}") == []


def check_profile(lines, names, trip_count, boardings, exits):
    """Checks the rules on a reply, given the trips' corrected counts added up at each place."""
    assert lines[0] == f"trips {trip_count} 0 0" and len(lines) == 1 + len(names)
    aboard = 0
    for at, line in enumerate(lines[1:]):
        assert re.fullmatch(rf"stop {at + 1} {names[at]}( \d+\.\d){{3}}", line), line
        on, off, load = (int(figure.replace(".", "")) for figure in line.split()[3:])
        assert abs(on * trip_count - 10 * boardings[at]) < trip_count
        assert abs(off * trip_count - 10 * exits[at]) < trip_count
        assert off <= aboard and load == aboard - off + on
        aboard = load

    assert aboard == 0


def test_travel_and_profile_agree_with_results():
    """The trips skip stops on a route that repeats them, and their fits are found by trying all."""
    rng = random.Random(4)
    names, metres = "ABCDBEACFB", list(itertools.accumulate([0] + rng.choices([50, 100], k=9)))
    client = Client()
    assert client.call(f"ROUTE loop {' '.join(f'{n}:{m}' for n, m in zip(names, metres))}") == []

    ids, pairs = [f"loop-{i}" for i in range(200)], collections.Counter()
    boardings, exits = collections.Counter(), collections.Counter()
    for trip_id in ids:
        stops = [names[at] for at in sorted(rng.sample(range(10), rng.randint(2, 7)))]
        counts = zip(stops, *miscounted_trip(rng, len(stops)))
        client.call(f"TRIP {trip_id} {' '.join(f'{stop}:{on}:{off}' for stop, on, off in counts)}")
        choices = itertools.combinations(range(10), len(stops))
        fits = [fit for fit in choices if [names[at] for at in fit] == stops]
        fit = min(fits, key=lambda fit: (metres[fit[-1]] - metres[fit[0]], fit))
        for kind, *figures in map(str.split, client.call(f"RESULT {trip_id}")):
            if kind == "ride":
                origin, destination, riders = map(int, figures)
                pairs[fit[origin - 1], fit[destination - 1]] += riders
            elif kind == "stop":
                boardings[fit[int(figures[0]) - 1]] += int(figures[2])
                exits[fit[int(figures[0]) - 1]] += int(figures[3])

    assert client.call(f"TRAVEL loop 50000 1000 {' '.join(ids)}")[3:] == [
        f"pair {a + 1} {b + 1} {names[a]} {names[b]} {pairs[a, b]} {metres[b] - metres[a]}"
        for a, b in sorted(pairs, key=lambda pair: (-pairs[pair], pair))
    ]

    profile = client.call(f"PROFILE loop {' '.join(ids)}")
    check_profile(profile, names, len(ids), boardings, exits)
    rng.shuffle(ids)
    assert client.call(f"PROFILE loop {' '.join(ids)}") == profile


def send_month():
    """Sends the route `month` and 10,000 trips along it, and returns their ids once they finish."""
    rng = random.Random(3)
    trips = [miscounted_trip(rng, 40) for _ in range(100)]
    ids = [f"month-{i:058}" for i in range(10_000)]
    send_trips([trip_request(trip_id, *trips[i % 100]) for i, trip_id in enumerate(ids)])
    send_even_route("month", 40)
    assert Client().call(f"SUMMARY 1 {' '.join(ids)}")[0] == "trips 10000 0"
    return ids


def test_longest_travel_request(month_ids):
    client = Client()
    stretches = client.call(f"SUMMARY 39 {' '.join(month_ids)}")[1:]

    started = time.monotonic()
    rows = [line.split() for line in client.call(f"TRAVEL month 50000 500 {' '.join(month_ids)}")]
    assert time.monotonic() - started < 5

    riders, metres = int(rows[1][1]), int(rows[1][2])
    assert rows[0] == ["trips", "10000", "0", "0"]
    assert metres == sum(int(line.split()[3]) * 100 for line in stretches)
    assert riders == sum(int(row[3]) for row in rows if row[0] == "band")
    assert riders == sum(int(row[5]) for row in rows if row[0] == "pair")


def test_longest_profile_request(month_ids):
    client = Client()
    boardings, exits = collections.Counter(), collections.Counter()
    for trip_id in month_ids:
        for at, row in enumerate(map(str.split, client.call(f"RESULT {trip_id}")[1:41])):
            boardings[at] += int(row[3])
            exits[at] += int(row[4])

    started = time.monotonic()
    profile = client.call(f"PROFILE month {' '.join(month_ids)}")
    assert time.monotonic() - started < 5
    check_profile(profile, [f"{stop:064}" for stop in range(40)], 10_000, boardings, exits)


def check_nobody_is_held_up(command, ids, client_count, new_id):
    """A new client from the same address is served before any of the large calls is answered.

    It sends a trip as `new_id`, which has to be unused, so that it's saved and analyzed.
    """
    assert Client().refusal(f"RESULT {new_id}") == f"ERR missing {new_id}"

    heavy = []
    for _ in range(client_count):
        heavy.append(Client())
        heavy[-1].send(f"{command} {' '.join(ids)}")

    client = Client()
    assert client.call(trip_request(new_id, [1, 0], [0, 1])) == []
    assert client.call(f"TRAVEL long 1 1 {new_id}")[1] == "total 1 100 100"
    answered = select.select([client.socket for client in heavy], [], [], 0)[0]
    assert answered == [], f"{len(answered)} of {client_count} finished first"

    for client in heavy:
        assert client.reply()[0] == f"trips {len(ids)} 0 0"


def test_large_calls_hold_up_nobody(month_ids):
    ids = [f"crowded-{i}" for i in range(300)]
    send_trips([trip_request(trip_id, *LARGEST) for trip_id in ids])
    send_even_route("long", 250)
    assert Client().call(f"TRAVEL long 1 1 {' '.join(ids)}")[1].split()[1] == str(300 * 137 * 999)

    named = ids + month_ids[:9_700]
    check_nobody_is_held_up("TRAVEL long 50000 1", named, client_count=4, new_id="beside-travel")
    check_nobody_is_held_up("PROFILE long", named, client_count=5, new_id="beside-profile")


def main():
    with running_server():
        test_travel_and_profile_agree_with_results()

        month_ids = send_month()
        test_longest_travel_request(month_ids)
        test_longest_profile_request(month_ids)
        test_large_calls_hold_up_nobody(month_ids)


if __name__ == "__main__":
    main()
