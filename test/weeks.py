#!/usr/bin/env python3
# Fills whole weeks with the built program, over a real socket, and checks each log from its start.
# Each function whose name starts with test_ runs in an empty folder of its own.
import csv
import dataclasses
import datetime
import itertools
import os
import pathlib
import time

import harness
from harness import first_week, library
from log_checks import check_report, check_rules, check_slots, check_songs

server = library.serve(harness.port, {})
log_file, last_log_file = pathlib.Path("log.csv"), pathlib.Path("last.csv")


@dataclasses.dataclass
class Week:
    start: datetime.date
    rows: list
    saved: bytes  # the log's file
    requests: list  # the paths that the server was asked for

    def ids(self):
        return [row["song_id"] for row in self.rows]

    def count_empty(self):
        return self.ids().count("")


def run_timed(name, songs, *arguments):
    """Runs the program against these songs, with no log there before it."""
    server.songs, server.paths = songs, []
    log_file.unlink(missing_ok=True)
    started = time.monotonic()
    run = harness.finish(harness.start(*arguments))
    print(f"{name}: {run.stdout.splitlines()[-1:]} in {time.monotonic() - started:.1f} s")
    return run


def fill(name, songs, after=None, **changes):
    """Runs the example station with these changes, and returns the Week once it has been checked.

    With `after`, which is an earlier Week, it goes on from that one to the next.
    """
    station = harness.write_station(**changes)
    start, files = first_week, ["--out", log_file]
    if after:
        last_log_file.write_bytes(after.saved)
        start = after.start + datetime.timedelta(days=7)
        files += ["--after", last_log_file]

    run = run_timed(name, songs, start, files)
    assert run.stderr == "", run.stderr
    assert len(server.paths) == len(set(server.paths)), "something was fetched twice"
    if after:
        assert last_log_file.read_bytes() == after.saved

    with open(log_file, encoding="utf-8-sig", newline="") as file:
        rows = list(csv.DictReader(file))
    check_slots(rows, station["clocks"], start)
    check_songs(rows, songs, station["sound_codes"])
    check_rules((after.rows if after else []) + rows, station["rules"])
    check_report(rows, run)
    return Week(start, rows, log_file.read_bytes(), server.paths)


def clocks_of(categories):
    gap = 60 // len(categories)
    return [{"slots": [{"minute": at * gap, "category": name} for at, name in enumerate(categories)]}]


def rules_of(separation):
    return {"max_tempo_run": 2, "max_voice_run": 3, "artist_separation": separation}


# The example station


def test_the_example_plays_every_song():
    songs = library.example_songs()
    week = fill("the example", songs)
    assert len(week.rows) == 153 * 6 + 15 * 4 and week.count_empty() == 0
    assert set(week.ids()) == set(songs), "a song never got its turn"


def test_the_log_is_saved_even_if_nobody_reads_the_summary():
    week = fill("the example, with its summary read", library.example_songs())
    log_file.unlink()
    reader, writer = os.pipe()
    os.close(reader)
    run = harness.finish(harness.start(stdout=writer))
    assert run.returncode == 4 and "the log was saved, but" in run.stderr, run
    assert log_file.read_bytes() == week.saved


def test_last_weeks_log_cannot_be_replaced_under_any_name():
    week = fill("the example, as last week", library.example_songs())
    os.symlink("log.csv", "soft.csv")
    os.link("log.csv", "hard.csv")
    names = ["log.csv", "./log.csv", os.path.abspath("log.csv"), "soft.csv", "hard.csv"]
    for after, out in itertools.product(names, names):
        run = harness.finish(harness.start(datetime.date(2027, 1, 18), ["--after", after, "--out", out]))
        assert run.returncode == 2 and "--out is last week's log" in run.stderr, run
        assert pathlib.Path(after).read_bytes() == week.saved


# Going back


def test_going_back_meets_tight_rules():
    songs = library.example_songs()
    tight = {"clocks": clocks_of(["hits", "gold", "gold"] * 4), "rules": rules_of(separation=24)}
    assert fill("tight rules, not going back", songs, **tight, max_steps_back=0).count_empty() > 0
    assert fill("tight rules, going back", songs, **tight, max_steps_back=1000).count_empty() == 0


def test_hopeless_rules_leave_slots_empty():
    """Forty artists can't be kept sixty slots apart, so a third of the slots use up the whole limit."""
    hopeless = {"clocks": clocks_of(["hits", "gold", "gold"] * 4), "rules": rules_of(separation=60)}
    assert fill("hopeless rules", library.example_songs(), **hopeless, max_steps_back=200).count_empty() > 600


def test_going_back_clears_the_way_for_a_named_song():
    """A record of the week, which gold also lists, opens every third hour."""
    songs = library.example_songs()
    [clock] = clocks_of(["hits", "gold", "gold"] * 4)
    promised = {"hours": list(range(0, 24, 3)), "slots": [{"minute": 0, "song": "gold-7"}, *clock["slots"][1:]]}
    clocks = [promised, clock]
    assert fill("a promised song, not going back", songs, clocks=clocks, max_steps_back=0).count_empty() > 0
    assert fill("a promised song, going back", songs, clocks=clocks).count_empty() == 0


def test_a_library_of_mostly_fast_songs_fills_the_week():
    """Fast songs are passed over so often that hundreds wait at the front of gold's rotation."""
    songs = library.make_songs({"gold": 3000, "dance": 300}, artist_count=1000)
    for at, song in enumerate(songs.values()):
        if song["category"] == "dance" or at % 2 == 0:
            song["sound_code"] = ["FF", "FM", "FF"][at % 3]
    mostly_fast = {"clocks": clocks_of(["gold", "gold", "gold", "dance"] * 3), "rules": rules_of(separation=40)}
    assert fill("mostly fast songs", songs, **mostly_fast).count_empty() == 0


# Weeks in a row


def test_the_second_week_plays_the_half_of_gold_that_the_first_had_no_room_for():
    songs = library.make_songs({"hits": 20, "gold": 2000}, artist_count=400)
    week, played = None, set()
    for number in [1, 2, 3]:
        week = fill(f"week {number} in a row", songs, after=week, clocks=clocks_of(["hits", "gold"] * 6))
        played.update(week.ids())
        assert week.count_empty() == 0 and (played == set(songs)) == (number > 1)


def test_four_weeks_play_all_of_a_list_that_is_sorted_by_code():
    """Gold lists all its fast songs first, and they have to alternate with the slow ones."""
    songs = harness.songs_by_different_artists(["FF"] * 4000 + ["SM"] * 4000)
    alternating = {"clocks": clocks_of(["gold"] * 12), "rules": {**rules_of(separation=8), "max_tempo_run": 1}}
    week, played = None, set()
    for number in [1, 2, 3, 4]:
        week = fill(f"week {number} of a list by code", songs, after=week, **alternating, max_steps_back=200)
        played.update(week.ids())
    assert played == set(songs), f"{len(set(songs) - played):,} songs were never played"


# The largest week, which has a song every minute

busiest = {"clocks": clocks_of(["hits", "gold", "gold"] * 20), "rules": rules_of(separation=200)}


def largest_library():
    return library.make_songs({"hits": 500, "gold": 50_000}, artist_count=3000)


def test_two_of_the_largest_weeks_share_no_gold_and_fetch_songs_in_their_turn():
    songs = largest_library()
    first = fill("the largest week", songs, **busiest)
    second = fill("the largest week, after another", songs, after=first, **busiest)
    for week in [first, second]:
        assert len(week.rows) == 7 * 24 * 60 and week.count_empty() == 0
        assert len(week.requests) < 10_000, "songs were fetched before their turn"
    assert all(song_id.startswith("hits") for song_id in set(first.ids()) & set(second.ids()))


def test_a_bad_record_or_an_unusable_id_before_each_song_leaves_the_largest_week_the_same():
    songs = largest_library()
    clean = fill("the largest week, with nothing to skip", songs, **busiest)
    fetched = set(clean.requests)

    flaws = itertools.cycle([
        ("bad-{}", {"title": 1999}, "its title isn't text"),
        ("bad-{}", {"artist": ["A", "B"]}, "its artist isn't text"),
        ("bad-{}", {"sound_code": 12}, "its sound code isn't text"),
        ("bad-{}", dict.fromkeys(["title", "artist", "sound_code"]), "its title, artist and sound code are all null"),
        ("../{}", {}, "its id can't go in a request to the library server"),
        ("%2e/{}", {}, "its id can't go in a request to the library server"),
    ])
    flawed_songs, lines = {}, []
    for (song_id, song), (pattern, changes, why) in zip(songs.items(), flaws):
        bad_id = pattern.format(song_id)
        flawed_songs.update({bad_id: {**song, **changes}, song_id: song})
        if f"/songs/{song_id}" in fetched:
            lines.append(f'logfill: skipped song "{bad_id}": {why}')

    run = run_timed(f"the largest week, with {len(lines):,} songs skipped", flawed_songs)
    assert run.returncode == 0 and run.stdout == "Filled 10,080 of 10,080 slots.\n", run.stdout
    assert log_file.read_bytes() == clean.saved
    assert sorted(run.stderr.splitlines()) == sorted(lines)
    assert all(path in fetched or path.startswith("/songs/bad-") for path in server.paths)


def test_every_minute_of_the_week_can_name_a_song_of_its_own():
    songs = library.make_songs({"gold": 7 * 24 * 60}, artist_count=1)
    for at, song in enumerate(songs.values()):
        song.update(artist=f"Artist {at % 252}", sound_code=["FF", "SM"][at % 2])
    ids = iter(songs)
    clocks = [
        {"days": [day], "hours": [hour], "slots": [{"minute": at, "song": next(ids)} for at in range(60)]}
        for day, hour in itertools.product(["mon", "tue", "wed", "thu", "fri", "sat", "sun"], range(24))
    ]
    week = None
    for name in ["the largest week, all named", "the largest week, all named, after another"]:
        week = fill(name, songs, after=week, clocks=clocks, rules=rules_of(separation=200))
        assert week.ids() == list(songs) and len(week.requests) == len(songs)


def main():
    top = pathlib.Path.cwd()
    for name, test in list(globals().items()):
        if name.startswith("test_"):
            (top / name).mkdir()
            os.chdir(top / name)
            test()


main()
