# logfill

Fills the song slots of a week's radio program log from the station's library server. It limits runs of one tempo or voice type, keeps artists apart, and plays the first song in the category's rotation that fits, which then goes to the back. When no song fits a slot, it goes back and changes earlier choices. If its limit runs out, it leaves the slot empty and says which rule blocked it.

## Running it

The program needs a station file, the date that the week starts on, a place to save the log, and the library server's address in the environment variable `LIBRARY_URL`. To try it without a server of your own, run this from the project's top folder:

```sh
stet build
python3 example/with_library.py tmp/main example/station.json --week 2027-01-11 --out tmp/log.csv
```

The first line builds the program as tmp/main. The second starts a stand-in server with made-up songs, sets `LIBRARY_URL` to it and runs the program, which takes a few seconds. For your own station, set `LIBRARY_URL` yourself and leave out `python3 example/with_library.py`.

That saves the seven days from `--week` as CSV, with a row for each slot, and prints `Filled 978 of 978 slots.` An empty slot says why in the log's last column, and is also printed, in this form:

    tue 2027-01-12 06:35 hits: blocked by artist separation (18 of 20 songs) and tempo run (7 of 20 songs)

| Exit code | Meaning |
|-|-|
| 0 | The log was saved, and every slot is filled |
| 1 | The log was saved, and some slots are empty |
| 2 | There's a mistake in the command, the station file, last week's log or LIBRARY_URL |
| 3 | The library server failed, or no slot had a usable song, and nothing was saved |
| 4 | The log couldn't be saved, or its summary couldn't be printed |

## Going on from last week

A week starts afresh unless `--after` names last week's log. Once the program is built, this fills two weeks in a row:

```sh
python3 example/with_library.py tmp/main example/station.json --week 2027-01-11 --out tmp/jan-11.csv
python3 example/with_library.py tmp/main example/station.json --week 2027-01-18 --after tmp/jan-11.csv --out tmp/jan-18.csv
```

Last week's rows count as the slots just before the new week, so the rules hold from Sunday into Monday. Each category starts with the songs that weren't played last week, and then has the others, longest rested first. One week's log can't say which of the unplayed songs has waited longest, so they go in this order:

- Each sound code has a bookmark: the song in the category's last row with that code, of those that the category still lists. Codes count as they're written, so a blank or undefined one has a bookmark too.
- Going down the server's list and wrapping round, the songs that weren't played are numbered 1, 2, 3 and so on, starting again at 1 after each bookmark.
- Lower numbers go first. Ties go in the server's order, from just after the bookmark that was played last. A category with no bookmark starts at the top of its list.

Some songs may still be passed over week after week, as when one artist has a long stretch of the list. It can happen even if every artist is different, most often when one code has more songs than another.

You can fill slots by hand in a spreadsheet, with songs that the library doesn't have. Save the log as UTF-8 CSV, with its rows in on-air order. These six columns are found by their headings, and any others are ignored:

| Column | What a hand-filled row needs |
|-|-|
| `date` | One of the seven days before `--week`, as 2027-01-10, 1/10/2027 or 10/01/2027 |
| `time` | 06:05, 6:05 or 06:05:00, and no earlier than the row above |
| `artist` | The artist's name, for artist separation. A blank one matches nobody |
| `sound_code` | One of the station's codes, which gives the tempo and voice type. A blank one ends both runs. So does a code that the station doesn't define, which gets a line on standard error |
| `song_id` | The library's id, if the song should count as played. Otherwise leave it blank |
| `category` | The slot's category. It only matters if there's an id |

So this row is enough:

    date,day,time,category,song_id,title,artist,sound_code,tempo,voice,why_empty
    2027-01-17,sun,23:50,gold,,,The Owls,FF,,,

A spreadsheet may change an id that looks like a number, as from 007 to 7, and that song then counts as not played. If your ids are like that, open the column as text.

The run is refused if last week's log isn't UTF-8 CSV, doesn't have each of the six columns once, has a row with a wrong date or time, or is the same file as `--out`.

## The station file

[example/station.json](example/station.json) has every field.

| Field | Meaning |
|-|-|
| `request_limit` | The library server allows this many `requests` in any period of this many `seconds` |
| `tempos`, `voices` | The station's names for its tempo bands and voice types |
| `sound_codes` | Each code, with its tempo and voice type |
| `rules` | `max_tempo_run` and `max_voice_run` are the most slots in a row that may share one. `artist_separation` is the fewest slots between two songs by one artist |
| `max_steps_back` | The limit on going back. Each blocked slot gets the whole of it. Reopening one earlier slot is one step, so going back ten slots takes ten. With 0, it never goes back |
| `clocks` | Each clock lists an hour's song `slots`, each with a `minute` and either a `category` or a `song`. It can be limited to some `days` and `hours`. An hour follows the first clock that covers it, and has no song slots if none does |

### A slot that names its song

For a show's opening song or a record of the week, give the song's id in place of a category. The example station opens every noon hour this way:

    {"minute": 0, "song": "noon-theme"}

The slot is for that song in every hour that follows the clock, and never gets another. The log and the summary give its category as `song noon-theme`. The song needn't be in any category. If it is in one, the slot takes no turn there, but with `--after` next week the song counts as played.

The rules hold for a named song too. Going back changes earlier slots to make room for it, and if that fails, its slot is left empty with the rule that blocked it. So keep slots that name one artist's songs as far apart as the artist separation asks. A wide separation may need a higher `max_steps_back`, above all if a category also lists the song: in one week with a separation of 24, 200 steps left 11 of 28 such slots empty, and 1,000 filled them all.

If the song is skipped, its slots are left empty with the reason "the song can't be used". The checks below, for an outage and for a week with no usable song, still apply. So if the station's only slot names a song that's skipped, the run fails and saves nothing.

## The library server

Its API is these two requests.

| Request | Reply |
|-|-|
| `GET /songs?category=gold` | `{"songs": ["g1", "g2"]}` |
| `GET /songs/g1` | `{"title": "Dawn", "artist": "The Owls", "sound_code": "FF"}` |

The request limit is on what the server receives in one run, retries included. A request may be held up on its way, so it counts until a whole period after its reply.

A song is fetched when its turn first comes. Up to 100,000 songs are remembered for the rest of the run, so a blocked slot in a larger category would fetch it again and again.

A song is skipped, with a line on standard error that gives its id and the reason, if:

- its id can't go in a request, as with `""` or `".."`. Nothing is sent for it.
- it gets a 403, a 404 or a 410.
- its reply isn't UTF-8. No other encoding is tried.
- its record is bad: the title, artist or sound code is something other than text or null, or all three are there and null. Nothing is converted, so the number 12 isn't the sound code "12".
- it has no artist, or no code that the station defined.

A proxy's error, or a server that has changed its replies, can look like a song that's missing or refused, isn't UTF-8, has a bad record or has no artist. So if there were any of those, the run ends by asking again for a song that the server did send, which none of those counts as, and then for each of them. The server counts as having failed if it sent no song, doesn't send that one again, or now sends one of the others. A server that fails the same songs twice, while it sends others, passes this check.

The run also fails if every slot of the week would be empty for want of a usable song, as when the lists are empty or no record has a sound code. The message gives the first song that was skipped and why, or says that the lists are empty. If any slot is filled, or is blocked by a rule, the log is saved.

Apart from waiting on the request limit, a week that can be filled takes about a second. Rules that the library can't meet are slower, since every blocked slot may use the whole limit: at 200 steps, a week of 2,016 slots from 2,100 songs took 47 seconds with a third of its slots blocked. The time grows with the limit, the blocked slots, the songs and the artist separation. If it's too slow, lower `max_steps_back`.

## What's proved, and what's tested

The proofs run from the station file and the server's replies to the text that's saved. They say what's true of a log if one is saved. They don't show that a run won't crash, or refuse good input.

Three things that many of the proofs rely on are only tested:

- **Which spellings are one artist.** Only names that are identical are proved to be one.
- **That a request asks for the right song or category.** The proofs take each reply to be about the one that was meant.
- **Putting a finding into words.** That covers the reason for an empty slot, the summary's lines, and every message on standard error.

### The rules

| Proved | Only tested |
|-|-|
| The log never breaks the tempo run, voice run or artist separation rule, across hours and days. An empty slot counts as a slot | |
| With `--after`, no new slot breaks those rules, counting on from last week's rows. Those rows never change, and their codes mean what the station file says today. Without `--after`, the week starts afresh | That the rows are read correctly from the file, that a mistake in it is refused, and that a row causes no request |
| Checking a song against the latest slots gives the same answer as counting from the start of the log, or of last week's | |
| The rules, limits, codes and clocks are the ones in the station file | That a mistake in the file is refused |
| A sound code is accepted if the station defined it, and no other text is | |
| Each song has the artist and the code that the server sent, and the station's tempo and voice type for that code | |

### Choosing songs

| Proved | Only tested |
|-|-|
| A slot with a category only gets a song that the server listed for it. A list is only asked for if a slot has that category | |
| A slot that names its song has that song or is empty | That it takes no turn in a category |
| Each rotation starts with the songs that weren't played last week, by their numbers from each code's bookmark. The others follow, longest rested first | That its list is in the server's order, with each song once. That songs then take their turns in the rotation's order, even when going back. That weeks in a row play every song of some lists, such as 4,000 fast songs and then 4,000 slow ones |
| A slot is only empty if every song that it could have was skipped, or would break a rule after the slots before it | |
| The program notes every empty slot, and no filled one. For each, it finds exactly the rules that blocked its songs | That the log and the summary then show all of that, with the rule that blocked most first, and no song counted twice |
| Going back from a blocked slot never takes more steps than the limit, and can't loop without taking any. It only gives up at the limit, or when it finds no earlier slot to blame | That it finds the slots to blame, and so fills the week whenever that can be done, given enough steps. Small weeks are compared with trying every log. That it wastes no step on a song that would fail like one it has tried |

### Asking the server

| Proved | Only tested |
|-|-|
| A song is only skipped for one of the reasons under "The library server", and the reason that's noted is true. A song with a bad record is never played. Nothing is sent for an id that can't go in a request | Which ids can't go in a request. That, without `--after`, the log is the same as if the song weren't listed |
| Fetching a song only stops the run if the request failed in some other way than those, or the reply was UTF-8 but couldn't be read or had none of the three fields | That a reply can be read whatever values its fields hold |
| If a song was missing, refused, not UTF-8, bad or without an artist, the log is only saved after the check for an outage: the server sends a good record with an artist, and then that song is asked for again, with no better result | That this tells an outage from a song that's gone. That a song isn't otherwise fetched again while it's remembered |
| Every request, and every retry, goes through one count, which is given the station's request limit | That the count keeps the server under the limit, however slow connecting is. When a request is retried |

### Saving the log

| Proved | Only tested |
|-|-|
| The log has one row for each slot that the clocks mark in that week, in on-air order | The heading, and how a slot's time and category are written |
| It's only saved once the whole week is worked out. Its CSV reads back as that week, apart from the ' before a cell that could run as a formula | That a failed or killed run leaves the old log or a whole new one, and the exit codes |
| It's only saved if some slot has a song or was blocked by a rule, or the week has no slots | That a log with one such slot is saved |
| Saving at `--out` is the only change to any file. Before that, the run checks that `--out` isn't last week's log | That the check sees through links, and that `--out` can't be the station file |

A few assumptions are checked as the program runs, such as that the search stays inside its lists. If one is false, the run stops without saving.
