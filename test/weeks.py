#!/usr/bin/env python3
# Fills whole weeks with the built program, over a real socket, and checks each log from its start.
import csv
import datetime
import itertools
import os
import pathlib
import subprocess
import time

import harness
from harness import first_week, library
from log_checks import check_report, check_rules, check_slots, check_songs

server = library.serve(harness.port, {})


def run_program(stdout, week=first_week, files=("--out", "log.csv")):
    return harness.finish(harness.start(week, files, stdout))


def fill(name, songs, after=None, **changes):
    """Runs the example station with these changes, and returns the log's checked rows.

    With `after`, which is the rows that are in log.csv, it goes on from them to the next week.
    """
    station = harness.write_station(**changes)
    server.songs, server.paths = songs, []

    week, files = first_week, ["--out", "log.csv"]
    if after:
        os.replace("log.csv", "last.csv")
        week = datetime.date.fromisoformat(after[-1]["date"]) + datetime.timedelta(days=1)
        files += ["--after", "last.csv"]

    started = time.monotonic()
    run = run_program(subprocess.PIPE, week, files)
    print(f"{name}: {run.stdout.splitlines()[-1:]} in {time.monotonic() - started:.1f} s")
    assert run.stderr == "", run.stderr
    assert len(server.paths) == len(set(server.paths)), "something was fetched twice"

    with open("log.csv", encoding="utf-8-sig", newline="") as file:
        rows = list(csv.DictReader(file))
    check_slots(rows, station["clocks"], week)
    check_songs(rows, songs, station["sound_codes"])
    check_rules((after or []) + rows, station["rules"])
    check_report(rows, run)
    return rows


def count_empty(rows):
    return sum(not row["song_id"] for row in rows)


def clocks_of(categories):
    gap = 60 // len(categories)
    return [{"slots": [{"minute": at * gap, "category": name} for at, name in enumerate(categories)]}]


def rules_of(separation):
    return {"max_tempo_run": 2, "max_voice_run": 3, "artist_separation": separation}


songs = library.example_songs()
rows = fill("the example", songs)
assert len(rows) == 153 * 6 + 15 * 4 and count_empty(rows) == 0
assert {row["song_id"] for row in rows} == set(songs), "a song never got its turn"

# With nobody to read the summary, the same log is still saved, and the exit code says so.
saved = pathlib.Path("log.csv").read_bytes()
os.remove("log.csv")
reader, writer = os.pipe()
os.close(reader)
run = run_program(stdout=writer)
assert run.returncode == 4 and "the log was saved, but" in run.stderr, run
assert pathlib.Path("log.csv").read_bytes() == saved

# Last week's log can't be replaced, under any name.
os.symlink("log.csv", "soft.csv")
os.link("log.csv", "hard.csv")
names = ["log.csv", "./log.csv", os.path.abspath("log.csv"), "soft.csv", "hard.csv"]
for after, out in itertools.product(names, names):
    run = run_program(subprocess.PIPE, datetime.date(2027, 1, 18), ["--after", after, "--out", out])
    assert run.returncode == 2 and "--out is last week's log" in run.stderr, run
    assert pathlib.Path(after).read_bytes() == saved
os.remove("hard.csv")  # Otherwise the runtime may warn that the next save leaves it stale.

tight = {"clocks": clocks_of(["hits", "gold", "gold"] * 4), "rules": rules_of(separation=24)}
assert count_empty(fill("tight rules, not going back", songs, **tight, max_steps_back=0)) > 0
assert count_empty(fill("tight rules, going back", songs, **tight, max_steps_back=1000)) == 0

# Forty artists can't be kept sixty slots apart, so a third of the slots use up the whole limit.
hopeless = {**tight, "rules": rules_of(separation=60)}
assert count_empty(fill("hopeless rules", songs, **hopeless, max_steps_back=200)) > 600

# Going back clears the way for a record of the week, which gold also lists, every third hour.
[clock] = clocks_of(["hits", "gold", "gold"] * 4)
promised = {"hours": list(range(0, 24, 3)), "slots": [{"minute": 0, "song": "gold-7"}, *clock["slots"][1:]]}
assert count_empty(fill("a promised song, not going back", songs, clocks=[promised, clock], max_steps_back=0)) > 0
assert count_empty(fill("a promised song, going back", songs, clocks=[promised, clock])) == 0

# Fast songs are passed over so often that hundreds wait at the front of gold's rotation.
songs = library.make_songs({"gold": 3000, "dance": 300}, artist_count=1000)
for at, song in enumerate(songs.values()):
    if song["category"] == "dance" or at % 2 == 0:
        song["sound_code"] = ["FF", "FM", "FF"][at % 3]
mostly_fast = {"clocks": clocks_of(["gold", "gold", "gold", "dance"] * 3), "rules": rules_of(separation=40)}
assert count_empty(fill("mostly fast songs", songs, **mostly_fast)) == 0

# A week has room for only half of gold, so the next one plays the rest.
songs = library.make_songs({"hits": 20, "gold": 2000}, artist_count=400)
half_gold = {"clocks": clocks_of(["hits", "gold"] * 6)}
rows, played = None, set()
for number in [1, 2, 3]:
    rows = fill(f"week {number} in a row", songs, after=rows, **half_gold)
    played.update(row["song_id"] for row in rows)
    assert count_empty(rows) == 0 and (played == set(songs)) == (number > 1)

# Gold lists all its fast songs first, and they have to alternate with the slow ones.
songs = harness.songs_by_different_artists(["FF"] * 4000 + ["SM"] * 4000)
alternating = {"clocks": clocks_of(["gold"] * 12), "rules": {**rules_of(separation=8), "max_tempo_run": 1}}
rows, played = None, set()
for number in [1, 2, 3, 4]:
    rows = fill(f"week {number} of a list by code", songs, after=rows, **alternating, max_steps_back=200)
    played.update(row["song_id"] for row in rows)
assert played == set(songs), f"{len(set(songs) - played):,} songs were never played"

# A song every minute is the most that a week can have.
songs = library.make_songs({"hits": 500, "gold": 50_000}, artist_count=3000)
busiest = {"clocks": clocks_of(["hits", "gold", "gold"] * 20), "rules": rules_of(separation=200)}
rows = fill("the largest week", songs, **busiest)
assert len(rows) == 7 * 24 * 60 and count_empty(rows) == 0
assert len(server.paths) < 10_000, "songs were fetched before their turn"
saved, fetched = pathlib.Path("log.csv").read_bytes(), set(server.paths)

next_rows = fill("the largest week, after another", songs, after=rows, **busiest)
repeats = {row["song_id"] for row in rows} & {row["song_id"] for row in next_rows}
assert count_empty(next_rows) == 0 and all(song_id.startswith("hits") for song_id in repeats)
assert len(server.paths) < 10_000, "songs were fetched before their turn"
assert pathlib.Path("last.csv").read_bytes() == saved

# With a bad record or an unusable id before each song, the first of those logs is the same.
flaws = itertools.cycle([
    ("bad-{}", {"title": 1999}, "its title isn't text"),
    ("bad-{}", {"artist": ["A", "B"]}, "its artist isn't text"),
    ("bad-{}", {"sound_code": 12}, "its sound code isn't text"),
    ("bad-{}", dict.fromkeys(["title", "artist", "sound_code"]), "its title, artist and sound code are all null"),
    ("../{}", {}, "its id can't go in a request to the library server"),
    ("%2e/{}", {}, "its id can't go in a request to the library server"),
])
server.songs, server.paths, lines = {}, [], []
for (song_id, song), (pattern, changes, why) in zip(songs.items(), flaws):
    bad_id = pattern.format(song_id)
    server.songs.update({bad_id: {**song, **changes}, song_id: song})
    if f"/songs/{song_id}" in fetched:
        lines.append(f'logfill: skipped song "{bad_id}": {why}')

os.remove("log.csv")
started = time.monotonic()
run = run_program(stdout=subprocess.PIPE)
print(f"the largest week, with {len(lines):,} songs skipped: in {time.monotonic() - started:.1f} s")
assert run.returncode == 0 and run.stdout == "Filled 10,080 of 10,080 slots.\n", run.stdout
assert pathlib.Path("log.csv").read_bytes() == saved
assert sorted(run.stderr.splitlines()) == sorted(lines)
assert all(path in fetched or path.startswith("/songs/bad-") for path in server.paths)

# Every minute of the week names a song of its own.
songs = library.make_songs({"gold": 7 * 24 * 60}, artist_count=1)
for at, song in enumerate(songs.values()):
    song.update(artist=f"Artist {at % 252}", sound_code=["FF", "SM"][at % 2])
ids = iter(songs)
all_named = {
    "clocks": [
        {"days": [day], "hours": [hour], "slots": [{"minute": at, "song": next(ids)} for at in range(60)]}
        for day, hour in itertools.product(["mon", "tue", "wed", "thu", "fri", "sat", "sun"], range(24))
    ],
    "rules": rules_of(separation=200),
}
rows = None
for name in ["the largest week, all named", "the largest week, all named, after another"]:
    rows = fill(name, songs, after=rows, **all_named)
    assert [row["song_id"] for row in rows] == list(songs) and len(server.paths) == len(songs)
