#!/usr/bin/env python3
# Checks the request limit where the server receives the requests, when connecting is slow.
import http.server
import socket
import threading
import time

import harness
from harness import library

arrivals = []


class Handler(library.Handler):
    def do_GET(self):
        arrivals.append(time.monotonic())
        super().do_GET()


class Server(http.server.ThreadingHTTPServer):
    request_queue_size = 0


slots = [{"minute": at * 6, "category": "gold"} for at in range(10)]
harness.write_station(
    request_limit={"requests": 5, "seconds": 2},
    rules={"max_tempo_run": 2, "max_voice_run": 2, "artist_separation": 1},
    clocks=[{"days": ["mon"], "hours": [0], "slots": slots}],
)

server = Server(("127.0.0.1", harness.port), Handler)
server.songs, server.paths = harness.songs_by_different_artists(["FF", "SM"] * 10), []

# An idle connection fills the backlog, so the program's first attempt to connect is lost.
with socket.create_connection(server.server_address):
    process = harness.start()
    time.sleep(0.5)
    threading.Thread(target=server.serve_forever, daemon=True).start()
    run = harness.finish(process)

times = [round(arrival - arrivals[0], 3) for arrival in arrivals]
assert run.returncode == 0 and run.stdout == "Filled 10 of 10 slots.\n", run
assert len(times) == 11, times
assert all(later - earlier >= 2 for earlier, later in zip(arrivals, arrivals[5:])), times
