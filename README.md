# logfill

logfill is for the staff of a music radio station who have to choose a song for every slot in next week's program log. It does that job for them, so that the station sounds varied on air, and saves the log as a CSV file for a spreadsheet.

The songs come from the station's library server. Each has an artist and a *sound code*, which stands for a tempo band and a voice type, such as a fast female vocal. A scheduler writes a *station file*, whose *clocks* mark each hour's slots and say which category of songs each slot takes. That file also sets three rules:

- The *tempo run* is the most slots in a row that may share a tempo.
- The *voice run* is the most slots in a row that may share a voice type.
- The *artist separation* is the fewest slots between two songs by one artist.

The program never breaks a rule to fill a slot. If it can't fill one, it leaves it empty for the staff and says which rules blocked it.

## Running it

The program needs a station file, the date that the week starts on, a place to save the log, and the library server's address in the environment variable `LIBRARY_URL`. To try it without a server of your own, run this from the project's top folder:

```sh
stet build
python3 example/with_library.py tmp/main example/station.json --week 2027-01-11 --out tmp/log.csv
```

The first line builds the program as tmp/main. The second starts a stand-in server with made-up songs, sets `LIBRARY_URL` to it and runs the program, which takes a few seconds. For your own station, set `LIBRARY_URL` yourself and leave out `python3 example/with_library.py`.

The run saves the seven days from `--week`, with a row for each slot, and prints `Filled 978 of 978 slots.` The log replaces any file that's already at `--out`, except the station file and the log that `--after` names.

An empty slot says why in the log's last column. It names every rule that blocked any of its songs, starting with the one that blocked most. It's also printed, in this form:

    tue 2027-01-12 06:35 hits: blocked by artist separation (18 of 20 songs) and tempo run (7 of 20 songs)

| Exit code | Meaning |
|-|-|
| 0 | The log was saved, and every slot is filled |
| 1 | The log was saved, and some slots are empty |
| 2 | There's a mistake in the command, the station file, last week's log or LIBRARY_URL |
| 3 | The library server failed, or no slot had a usable song, and nothing was saved |
| 4 | The log couldn't be saved, or its summary couldn't be printed |

## How songs are chosen

Each category has its own *rotation*, which is the order in which its songs take their turns. In a fresh week, it starts in the server's order. A slot gets the first song in its category's rotation that fits the rules, and that song then goes to the back.

When no song fits a slot, the program goes back and changes earlier choices. It leaves the slot empty when it reaches the station's limit on going back, or finds that no change could help.

Apart from waiting on the request limit, a week that can be filled usually takes about a second. But it may fetch a whole category, and take far longer: one with a named song and runs of 1 took 20,002 requests.

Rules that the library can't meet are slow too, since every blocked slot may use the whole limit. At 200 steps, a week of 2,016 slots from 2,100 songs took 47 seconds with a third of its slots blocked. The time grows with the limit, the blocked slots, the songs and the artist separation. If it's too slow, lower `max_steps_back`.

## Going on from last week

A week starts afresh unless `--after` names last week's log. Once the program is built, this fills two weeks in a row:

```sh
python3 example/with_library.py tmp/main example/station.json --week 2027-01-11 --out tmp/jan-11.csv
python3 example/with_library.py tmp/main example/station.json --week 2027-01-18 --after tmp/jan-11.csv --out tmp/jan-18.csv
```

Give each week's log a name of its own. Without `--after`, nothing stops `--out` from replacing last week's log.

Last week's rows count as the slots just before the new week, so the rules hold from Sunday into Monday. Each category starts with the songs that weren't played last week, and then has the others, longest rested first. One week's log can't say which of the unplayed songs has waited longest, so they go in this order:

- Each sound code has a bookmark: the song in the category's last row with that code, of those that the category still lists. Codes count as they're written, so a blank or undefined one has a bookmark too.
- Going down the server's list and wrapping round, the songs that weren't played are numbered 1, 2, 3 and so on, starting again at 1 after each bookmark.
- Lower numbers go first. Ties go in the server's order, from just after the bookmark that was played last. A category with no bookmark starts at the top of its list.

Some songs may still be passed over week after week, as when one artist has a long stretch of the list. It can happen even if every artist is different, most often when one code has more songs than another.

You can fill slots by hand in a spreadsheet, with songs that the library doesn't have. Save the log as UTF-8 CSV, with its rows in on-air order. These six columns are found by their headings, and any others are ignored:

| Column | What a hand-filled row needs |
|-|-|
| `date` | One of the seven days before `--week`, as 2027-01-10, 1/10/2027 or 10/01/2027 |
| `time` | 06:05, 6:05 or 06:05:00, and no earlier than the row above |
| `artist` | The artist's name, for artist separation. A blank one matches nobody |
| `sound_code` | One of the station's codes, which gives the tempo and voice type. A blank one ends both runs. So does a code that the station doesn't define, which gets a line on standard error |
| `song_id` | The library's id, if the song should count as played. Otherwise leave it blank |
| `category` | The slot's category. It only matters if there's an id |

So this row is enough:

    date,day,time,category,song_id,title,artist,sound_code,tempo,voice,why_empty
    2027-01-17,sun,23:50,gold,,,The Owls,FF,,,

A spreadsheet may change an id that looks like a number, as from 007 to 7, and that song then counts as not played. If your ids are like that, open the column as text.

The run is refused if last week's log isn't UTF-8 CSV, doesn't have each of the six columns once, has a row with a wrong date or time, or is the same file as `--out`. The log isn't checked for being whole, so if its last rows are missing, the rules count on from the rows that are there.

## The station file

[example/station.json](example/station.json) has every field.

| Field | Meaning |
|-|-|
| `request_limit` | The library server allows this many `requests` in any period of this many `seconds` |
| `tempos`, `voices` | The station's names for its tempo bands and voice types |
| `sound_codes` | Each code, with its tempo and voice type |
| `rules` | The three rules, as `max_tempo_run`, `max_voice_run` and `artist_separation` |
| `max_steps_back` | The limit on going back. Each blocked slot gets the whole of it. Reopening one earlier slot is one step, so going back ten slots takes ten. With 0, it never goes back |
| `clocks` | Each clock lists an hour's song `slots`, each with a `minute` and either a `category` or a `song`. It can be limited to some `days` and `hours`. An hour follows the first clock that covers it, and has no song slots if none does |

### A slot that names its song

For a show's opening song or a record of the week, give the song's id in place of a category. The example station opens every noon hour this way:

    {"minute": 0, "song": "noon-theme"}

The slot is for that song in every hour that follows the clock, and never gets another. The log and the summary give its category as `song noon-theme`. The song needn't be in any category. If it is in one, the slot takes no turn there, but with `--after` next week the song counts as played.

The rules hold for a named song too. Going back changes earlier slots to make room for it, and if that fails, its slot is left empty with the rule that blocked it. So keep slots that name one artist's songs as far apart as the artist separation asks. A wide separation may need a higher `max_steps_back`, above all if a category also lists the song: in one week with a separation of 24, 200 steps left 11 of 28 such slots empty, and 1,000 filled them all.

If the song is skipped, its slots are left empty with the reason "the song can't be used". The checks under "The library server", for an outage and for a week with no usable song, still apply. So if the station's only slot names a song that's skipped, the run fails and saves nothing.

## The library server

The server has to answer these two requests. A reply has 10 seconds to arrive.

| Request | Reply |
|-|-|
| `GET /songs?category=gold` | `{"songs": ["g1", "g2"]}` |
| `GET /songs/g1` | `{"title": "Dawn", "artist": "The Owls", "sound_code": "FF"}` |

The request limit is on what the server receives, retries included. A request may be held up on its way, so it counts until a whole period after its reply. Two runs close together can go over the limit, since each counts only its own requests.

A song is fetched when its turn first comes. Up to 100,000 songs are remembered until the run ends, so a blocked slot in a larger category would fetch its songs again and again.

A song is skipped, with a line on standard error that gives its id and the reason, if:

- its id can't go in a request, as with `""` or `".."`. Nothing is sent for it.
- it gets a 403, a 404 or a 410.
- its reply isn't UTF-8. No other encoding is tried.
- its record is bad: the title, artist or sound code is something other than text or null, or all three are there and null. Nothing is converted, so the number 12 isn't the sound code "12".
- it has no artist, or no code that the station defined.

A proxy's error, or a server that has changed its replies, can look like a song that's missing or refused, isn't UTF-8, has a bad record or has no artist. If there were any such doubtful songs, the run ends with a *check for an outage*. It asks again for a song that the server did send, and then for each doubtful one. The run fails if the server sent only doubtful songs, doesn't send that song again, or now sends a doubtful one. A server that fails the same songs twice, while it sends others, passes this check.

The run also fails if every slot of the week would be empty for want of a usable song, as when the lists are empty or no record has a sound code. The message gives the first song that was skipped and why, or says that the lists are empty. If any slot is filled, or is blocked by a rule, the log is saved.

## What's proved, and what's only tested

What's *proved* here has been shown by Stet's compiler to hold for every input. What's *only tested* has been tried on chosen and generated cases.

The proofs run from the station file and the server's replies to the text that's saved. They say what's true of a log if one is saved. They don't show that a run won't crash, or refuse good input. A few assumptions are checked as the program runs, such as that the search stays inside its lists, and if one is false, the run stops without saving.

Many of the proofs rely on three things that are only tested:

- Two spellings of a name count as one artist when they should. Only names that are identical are proved to be one.
- A request asks for the right song or category. The proofs take each reply to be about the one that was meant.
- A finding is put into the right words. That covers the reason for an empty slot, the summary's lines, and every message on standard error.

### The rules

These are proved:

- The log never breaks the tempo run, voice run or artist separation rule, across hours and days. An empty slot counts as a slot.
- With `--after`, no new slot breaks those rules, counting on from last week's rows. Those rows never change, and their codes mean what the station file says today. Without `--after`, the week starts afresh.
- Checking a song against the latest slots gives the same answer as counting from the start of the log, or of last week's.
- The rules, limits, codes and clocks are the ones in the station file.
- A sound code is accepted if the station defined it, and no other text is.
- Each song has the artist and the code that the server sent, and the station's tempo and voice type for that code.

These are only tested:

- A mistake in the station file or in last week's log is refused.
- Last week's rows are read correctly from the file, and cause no request.

### Choosing songs

These are proved:

- A slot with a category only gets a song that the server listed for it, and a list is only asked for if a slot has that category.
- A slot that names its song has that song or is empty.
- Each rotation starts with the songs that weren't played last week, by their numbers from each code's bookmark. The others follow, longest rested first.
- A slot is only empty if every song that it could have was skipped, or would break a rule after the slots before it.
- The program notes every empty slot, and no filled one. For each, it finds exactly the rules that blocked its songs.
- Going back from a blocked slot never takes more steps than the limit, and can't loop without taking any. It only gives up at the limit, or when it finds no earlier slot to blame.

These are only tested:

- A category's list is kept in the server's order, with each song once.
- Songs take their turns in the rotation's order, even when going back, and a named song takes no turn in a category.
- Weeks in a row play every song of some lists, such as 4,000 fast songs and then 4,000 slow ones.
- The log and the summary show each empty slot's rules in the right order, and count no song twice.
- Going back finds the slots to blame, and so fills the week whenever that can be done, given enough steps. The tests compare small weeks with trying every log.
- Going back wastes no step on a song that would fail like one that it has tried.

### Asking the server

These are proved:

- A song is only skipped for one of the reasons under "The library server", and the reason that's noted is true.
- A song with a bad record is never played, and nothing is sent for an id that can't go in a request.
- Fetching a song only stops the run if the request failed in a way that isn't a reason to skip it, or if the reply was UTF-8 but couldn't be read or had none of the three fields.
- If any song was doubtful, the log is only saved after the check for an outage. The server has then sent a good record with an artist, and each doubtful song has been asked for again after that, with no better result.
- Every request and every retry goes through one count, which is given the station's request limit.

These are only tested:

- The program can tell which ids can't go in a request.
- Without `--after`, the log is the same as if a skipped song weren't listed.
- A reply can be read whatever values its fields hold.
- The check for an outage tells an outage from a song that's gone. Apart from that check, a song isn't fetched again while it's remembered.
- The count keeps the server under the limit, however slow connecting is.
- A request is tried again when it should be.

### Saving the log

These are proved:

- The log has one row for each slot that the clocks mark in that week, in on-air order.
- It's only saved once the whole week is worked out. Its CSV reads back as that week, apart from the ' that's put before a cell that could run as a formula.
- It's only saved if some slot has a song or was blocked by a rule, or if the week has no slots.
- Saving at `--out` is the only change to any file. Before that, the run checks that `--out` isn't the log that `--after` names.

These are only tested:

- The heading, and each slot's time and category, are written correctly.
- A failed or killed run leaves the old log or a whole new one, and the exit code is the right one.
- A log is saved even if only one slot has a song or was blocked by a rule.
- The check on `--out` sees through links, and also refuses the station file.

## Working on the program

`stet prove` checks the proofs, and `stet test --scripts` runs all the tests. [NOTES.md](NOTES.md) has the rules that must always hold, and the finer points.

Start reading at `run` in src/main.stet. A module's own tests are beside it. The tests of whole runs are in src/runs/, with a file for each topic, and src/main.tests has their set-up. The scripts in test/ run the built program over a real socket, up to the largest week.
