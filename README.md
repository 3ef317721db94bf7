# logfill

Fills the song slots of a week's radio program log from the station's library server. It limits runs of one tempo or voice type, keeps artists apart, and plays the longest-rested song that fits. When no song fits a slot, it goes back and changes earlier choices. If its limit runs out, it leaves the slot empty and says which rule blocked it.

## Running it

Build it with `stet build`, and try it against a stand-in server, which runs for a minute:

    python3 example/library.py 8080 &
    LIBRARY_URL=http://127.0.0.1:8080 tmp/main example/station.json --week 2027-01-11 --out tmp/log.csv

That saves the seven days from `--week` as CSV, with a row for each slot, and prints `Filled 978 of 978 slots.` An empty slot says why in the log's last column, and is also printed, in this form:

    tue 2027-01-12 06:35 hits: blocked by artist separation (18 of 20 songs) and tempo run (7 of 20 songs)

| Exit code | Meaning |
|-|-|
| 0 | The log was saved, and every slot is filled |
| 1 | The log was saved, and some slots are empty |
| 2 | There's a mistake in the command, the station file or LIBRARY_URL |
| 3 | The library server failed, and nothing was saved |
| 4 | The log couldn't be saved, or its summary couldn't be printed |

## The station file

[example/station.json](example/station.json) has every field.

| Field | Meaning |
|-|-|
| `request_limit` | The library server allows this many `requests` in any period of this many `seconds` |
| `tempos`, `voices` | The station's names for its tempo bands and voice types |
| `sound_codes` | Each code, with its tempo and voice type |
| `rules` | `max_tempo_run` and `max_voice_run` are the most slots in a row that may share one. `artist_separation` is the fewest slots between two songs by one artist |
| `max_steps_back` | The limit on going back, for each blocked slot. Reopening one earlier slot is one step, so going back ten slots takes ten. With 0, it never goes back |
| `clocks` | Each clock lists an hour's song `slots`, by `minute` and `category`. It can be limited to some `days` and `hours`. An hour follows the first clock that covers it, and has no song slots if none does |

## The library server

| Request | Reply |
|-|-|
| `GET /songs?category=gold` | `{"songs": ["g1", "g2"]}` |
| `GET /songs/g1` | `{"title": "Dawn", "artist": "The Owls", "sound_code": "FF"}` |

A song is fetched when its turn first comes, and remembered for the rest of the run. One that gets a 404, has no artist, or has no code that the station defined is skipped, with a line on standard error.

Apart from waiting on the request limit, a week that can be filled takes about a second. Rules that the library can't meet are slower, since every blocked slot may use the whole limit: a week of 10,080 slots, with a third of them blocked, took three and a half minutes at 200 steps.

## What's proved, and what's tested

Proved:
- The log that's worked out has one entry for each slot of the week, and never breaks the station's tempo run, voice run or artist separation rule.
- Checking a song against the latest slots gives the same answer as counting from the start of the log.
- Going back from a blocked slot never takes more steps than the limit that it's given.
- Reading a sound code accepts exactly the defined codes, and gives each one's tempo and voice type.
- Saving only starts after the whole week has been worked out.

Only tested:
- Reading the station file and applying its limit on going back, laying out the week's slots, telling when two names are one artist, and writing the log as CSV.
- That each song comes from its slot's category, and that a slot is only empty if no song fits, and is listed with the right rules. These are compared with a plain model.
- That going back finds a full log whenever one exists, given enough steps.
- The calls to the server, including its request limit and retries, and that a failed run leaves the old log or a whole new one.
