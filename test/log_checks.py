# Checks a saved log from its start. This shares no code with the program.
import datetime
import itertools


def check_slots(rows, clocks, week):
    """The rules are checked down the rows, which only means something if those are in on-air order."""
    expected = []
    for offset, hour in itertools.product(range(7), range(24)):
        date = week + datetime.timedelta(days=offset)
        day = date.strftime("%a").lower()
        for clock in clocks:
            if day in clock.get("days", [day]) and hour in clock.get("hours", [hour]):
                for slot in clock["slots"]:
                    label = slot.get("category") or f"song {slot['song']}"
                    expected.append((str(date), day, f"{hour:02}:{slot['minute']:02}", label))
                break
    assert [(row["date"], row["day"], row["time"], row["category"]) for row in rows] == expected


def check_songs(rows, songs, sound_codes):
    for row in rows:
        if row["song_id"]:
            song = songs[row["song_id"]]
            if row["category"].startswith("song "):
                song = {**song, "category": f"song {row['song_id']}"}
            assert "category" in song, row
            assert song.items() <= row.items(), row
            assert sound_codes[song["sound_code"]].items() <= row.items(), row


def check_rules(rows, rules):
    for aspect in ["tempo", "voice"]:
        for value, run in itertools.groupby(row[aspect] for row in rows):
            assert value == "" or len(list(run)) <= rules[f"max_{aspect}_run"], aspect

    last_played = {}
    for at, row in enumerate(rows):
        if row["artist"] in last_played:
            assert at - last_played[row["artist"]] - 1 >= rules["artist_separation"], row
        if row["song_id"]:
            last_played[row["artist"]] = at


def check_report(rows, run):
    empty = [row for row in rows if not row["song_id"]]
    lines = ["{day} {date} {time} {category}: {why_empty}".format(**row) for row in empty]
    lines.append(f"Filled {len(rows) - len(empty):,} of {len(rows):,} slots.")
    assert run.stdout.splitlines() == lines
    assert run.returncode == (1 if empty else 0)
