#!/usr/bin/env python3
# Checks the request limit where the server receives the requests, when connecting is slow.
import http.server
import json
import os
import pathlib
import socket
import subprocess
import sys
import threading
import time

example = pathlib.Path(__file__).resolve().parent.parent / "example"
sys.path.insert(0, str(example))
import library

arrivals = []


class Handler(library.Handler):
    def do_GET(self):
        arrivals.append(time.monotonic())
        super().do_GET()


class Server(http.server.ThreadingHTTPServer):
    request_queue_size = 0


station = json.loads((example / "station.json").read_text())
slots = [{"minute": at * 6, "category": "gold"} for at in range(10)]
station.update(
    request_limit={"requests": 5, "seconds": 2},
    rules={"max_tempo_run": 2, "max_voice_run": 2, "artist_separation": 1},
    clocks=[{"days": ["mon"], "hours": [0], "slots": slots}],
)
pathlib.Path("station.json").write_text(json.dumps(station))

server = Server(("127.0.0.1", int(os.environ["PORT"])), Handler)
server.songs, server.paths = library.make_songs({"gold": 20}, artist_count=1), []
for at, song in enumerate(server.songs.values()):
    song.update(artist=f"Artist {at}", sound_code=["FF", "SM"][at % 2])

# An idle connection fills the backlog, so the program's first attempt to connect is lost.
with socket.create_connection(server.server_address):
    run = subprocess.Popen(
        [os.environ["PROGRAM"], "station.json", "--week", "2027-01-11", "--out", "log.csv"],
        env={**os.environ, "LIBRARY_URL": f"http://127.0.0.1:{server.server_port}"},
        stdout=subprocess.PIPE,
        text=True,
    )
    time.sleep(0.5)
    threading.Thread(target=server.serve_forever, daemon=True).start()
    stdout, _ = run.communicate()

times = [round(arrival - arrivals[0], 3) for arrival in arrivals]
assert run.returncode == 0 and stdout == "Filled 10 of 10 slots.\n", stdout
assert len(times) == 11, times
assert all(later - earlier >= 2 for earlier, later in zip(arrivals, arrivals[5:])), times
