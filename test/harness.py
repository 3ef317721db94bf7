# Runs the built program for the scripts here, against the stand-in server in example/.
import datetime
import json
import os
import pathlib
import subprocess
import sys

example = pathlib.Path(__file__).resolve().parent.parent / "example"
sys.path.insert(0, str(example))
import library

program = os.path.abspath(os.environ["PROGRAM"])
port = int(os.environ["PORT"])
first_week = datetime.date(2027, 1, 11)


def write_station(**changes):
    """Saves and returns the example station, with these changes and a limit that holds nothing up."""
    station = json.loads((example / "station.json").read_text())
    station.update({"request_limit": {"requests": 100_000, "seconds": 1}, **changes})
    pathlib.Path("station.json").write_text(json.dumps(station))
    return station


def start(week=first_week, files=("--out", "log.csv"), stdout=subprocess.PIPE):
    return subprocess.Popen(
        [program, "station.json", "--week", week.isoformat(), *files],
        env={**os.environ, "LIBRARY_URL": f"http://127.0.0.1:{port}"},
        stdout=stdout,
        stderr=subprocess.PIPE,
        text=True,
    )


def finish(process):
    stdout, stderr = process.communicate()
    return subprocess.CompletedProcess(process.args, process.returncode, stdout, stderr)


def songs_by_different_artists(codes):
    """Returns a gold song for each of these sound codes."""
    songs = library.make_songs({"gold": len(codes)}, artist_count=1)
    for at, song in enumerate(songs.values()):
        song.update(artist=f"Artist {at}", sound_code=codes[at])
    return songs
