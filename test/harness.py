"""What the scripts in this folder share. It has no #! line, so it isn't run as one of them.

The scripts run the built server, for what a simulation can't show: real sockets, and work that
takes time. The test runner sets PROGRAM and PORT, and starts each script in an empty folder.
"""
import contextlib
import os
import socket
import subprocess

PROGRAM = os.environ["PROGRAM"]
PORT = int(os.environ["PORT"])

# The most stops and the largest counts, with nearly as much correction as is allowed.
LARGEST = ([999] * 137 + [0] * 113, [0] * 137 + [999] * 113)


@contextlib.contextmanager
def running_server(data="data"):
    """Starts a server, and kills it when the block ends, with no chance to shut down."""
    command = [PROGRAM, "--listen", f"127.0.0.1:{PORT}", "--data", data]
    server = subprocess.Popen(command, stdout=subprocess.PIPE, text=True)
    try:
        assert server.stdout.readline().startswith("listening on")
        yield server
    finally:
        server.kill()
        server.wait()


class Client:
    def __init__(self):
        self.socket = socket.create_connection(("127.0.0.1", PORT), timeout=120)
        self.input = self.socket.makefile()

    def send(self, *requests):
        self.socket.sendall("".join(f"{request}\n" for request in requests).encode())

    def reply(self):
        heading = self.input.readline()
        assert heading.startswith("OK "), heading
        return [self.input.readline().strip() for _ in range(int(heading[3:]))]

    def call(self, request):
        self.send(request)
        return self.reply()

    def refusal(self, request):
        self.send(request)
        return self.input.readline().strip()


def trip_request(trip_id, boardings, exits):
    """Names each stop by its position, padded to the longest name that's allowed."""
    stops = (f"{stop:064}:{on}:{off}" for stop, (on, off) in enumerate(zip(boardings, exits)))
    return f"TRIP {trip_id} {' '.join(stops)}"


def send_trips(requests):
    """Sends them on several connections, so that many are saved at once."""
    clients = [Client() for _ in range(50)]
    for i, client in enumerate(clients):
        client.send(*requests[i::50])
    for i, client in enumerate(clients):
        assert all(client.reply() == [] for _ in requests[i::50])


def miscounted_trip(rng, stop_count):
    """Returns the counts of 150 riders, from counters that miss 3% of them."""
    boardings, exits = [0] * stop_count, [0] * stop_count
    for _ in range(150):
        origin, destination = sorted(rng.sample(range(stop_count), 2))
        boardings[origin] += rng.random() > 0.03
        exits[destination] += rng.random() > 0.03
    return boardings, exits
