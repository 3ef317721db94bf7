# logfill

Fills the song slots of a week's radio program log from the station's library server. It limits runs of one tempo or voice type, keeps artists apart, and plays the longest-rested song that fits. When no song fits a slot, it goes back and changes earlier choices. If its limit runs out, it leaves the slot empty and says which rule blocked it.

## Running it

Build it with `stet build`, and try it against a stand-in server, which runs for a minute:

    python3 example/library.py 8080 &
    LIBRARY_URL=http://127.0.0.1:8080 tmp/main example/station.json --week 2027-01-11 --out tmp/log.csv

That saves the seven days from `--week` as CSV, with a row for each slot, and prints `Filled 978 of 978 slots.` An empty slot says why in the log's last column, and is also printed, in this form:

    tue 2027-01-12 06:35 hits: blocked by artist separation (18 of 20 songs) and tempo run (7 of 20 songs)

| Exit code | Meaning |
|-|-|
| 0 | The log was saved, and every slot is filled |
| 1 | The log was saved, and some slots are empty |
| 2 | There's a mistake in the command, the station file, last week's log or LIBRARY_URL |
| 3 | The library server failed, and nothing was saved |
| 4 | The log couldn't be saved, or its summary couldn't be printed |

## Going on from last week

A week starts afresh unless `--after` names last week's log. Here are two weeks in a row:

    export LIBRARY_URL=http://127.0.0.1:8080
    tmp/main example/station.json --week 2027-01-11 --out tmp/jan-11.csv
    tmp/main example/station.json --week 2027-01-18 --after tmp/jan-11.csv --out tmp/jan-18.csv

Last week's rows count as the slots just before the new week, so the rules hold from Sunday into Monday. Each category starts with the songs that weren't played last week, going on in the server's order from its last song in that log, and then has the others, longest rested first. So a category that's too large for one week is worked through over several.

You can fill slots by hand in a spreadsheet, with songs that the library doesn't have. Save the log as UTF-8 CSV, with its rows in on-air order. These six columns are found by their headings, and any others are ignored:

| Column | What a hand-filled row needs |
|-|-|
| `date` | One of the seven days before `--week`, as 2027-01-10, 1/10/2027 or 10/01/2027 |
| `time` | 06:05, 6:05 or 06:05:00, and no earlier than the row above |
| `artist` | The artist's name, for artist separation. A blank one matches nobody |
| `sound_code` | One of the station's codes, which gives the tempo and voice type. A blank one ends both runs. So does a code that the station doesn't define, which gets a line on standard error |
| `song_id` | The library's id, if the song should count as played. Otherwise leave it blank |
| `category` | The slot's category. It only matters if there's an id |

So this row is enough:

    date,day,time,category,song_id,title,artist,sound_code,tempo,voice,why_empty
    2027-01-17,sun,23:50,gold,,,The Owls,FF,,,

A spreadsheet may change an id that looks like a number, as from 007 to 7, and that song then counts as not played. If your ids are like that, open the column as text.

The run is refused if last week's log isn't UTF-8 CSV, doesn't have each of the six columns once, has a row with a wrong date or time, or is the same file as `--out`.

## The station file

[example/station.json](example/station.json) has every field.

| Field | Meaning |
|-|-|
| `request_limit` | The library server allows this many `requests` in any period of this many `seconds` |
| `tempos`, `voices` | The station's names for its tempo bands and voice types |
| `sound_codes` | Each code, with its tempo and voice type |
| `rules` | `max_tempo_run` and `max_voice_run` are the most slots in a row that may share one. `artist_separation` is the fewest slots between two songs by one artist |
| `max_steps_back` | The limit on going back. Each blocked slot gets the whole of it. Reopening one earlier slot is one step, so going back ten slots takes ten. With 0, it never goes back |
| `clocks` | Each clock lists an hour's song `slots`, each with a `minute` and either a `category` or a `song`. It can be limited to some `days` and `hours`. An hour follows the first clock that covers it, and has no song slots if none does |

### A slot that names its song

For a show's opening song or a record of the week, give the song's id in place of a category. The example station opens every noon hour this way:

    {"minute": 0, "song": "noon-theme"}

The slot is for that song in every hour that follows the clock, and never gets another. The log and the summary give its category as `song noon-theme`. The song needn't be in any category. If it is in one, the slot takes no turn there, but with `--after` next week the song counts as played.

The rules hold for a named song too. Going back changes earlier slots to make room for it, and if that fails, its slot is left empty with the rule that blocked it. So keep slots that name one artist's songs as far apart as the artist separation asks. A wide separation may need a higher `max_steps_back`, above all if a category also lists the song: in one week with a separation of 24, 200 steps left 11 of 28 such slots empty, and 1,000 filled them all.

If the song is skipped, its slots are left empty with the reason "the song can't be used". The check for an outage, below, still applies. So if the station's only slot names a song that's missing, the run fails and saves nothing.

## The library server

Its API is these two requests.

| Request | Reply |
|-|-|
| `GET /songs?category=gold` | `{"songs": ["g1", "g2"]}` |
| `GET /songs/g1` | `{"title": "Dawn", "artist": "The Owls", "sound_code": "FF"}` |

A song is fetched when its turn first comes. Up to 100,000 songs are remembered for the rest of the run, so a blocked slot in a larger category would fetch it again and again.

A song is skipped, with a line on standard error that gives its id and the reason, if:

- its id can't go in a request, as with `""` or `".."`. Nothing is sent for it.
- it gets a 404 or a 410.
- its record is bad: the title, artist or sound code is something other than text or null, or all three are there and null. Nothing is converted, so the number 12 isn't the sound code "12".
- it has no artist, or no code that the station defined.

A proxy's error, or a server that has changed its replies, can look like a song that's missing, has a bad record or has no artist. So if there were any of those, the run ends by asking again for a song that the server did send, which none of those counts as, and then for each of them. The server counts as having failed if it sent no song, doesn't send that one again, or now sends one of the others. A server that fails the same songs twice, while it sends others, passes this check.

Apart from waiting on the request limit, a week that can be filled takes about a second. Rules that the library can't meet are slower, since every blocked slot may use the whole limit: at 200 steps, a week of 2,016 slots from 2,100 songs took 47 seconds with a third of its slots blocked. The time grows with the limit, the blocked slots, the songs and the artist separation. If it's too slow, lower `max_steps_back`.

## What's proved, and what's tested

The proofs run from the settings in the station file and the server's replies to the text that's saved. They're about runs that finish: they don't show that the program can't crash.

| Proved | Where the proof stops. This part is only tested |
|-|-|
| The saved log has one row for each slot that the clocks mark in the week that was asked for, in on-air order. It's CSV that reads back as the log that was worked out, once the ' is taken from before a cell that could run as a formula, and it's only saved after that's done | The heading, and how a time is written |
| The log never breaks the station's tempo run, voice run or artist separation rule, across hours and days. An empty slot counts as a slot | Which spellings of a name count as one artist. Only two that are identical are proved to be one |
| With `--after`, no new slot breaks those rules when they're counted on from the rows that were read from that file, and going back never changes those rows. Each row has the sound that the station file gives its code today. Without `--after`, there are no such rows | Reading the file: that the rows have what's in its cells, that a mistake is refused, and the line for an undefined code. That a row causes no request |
| Checking a song against the latest slots gives the same answer as counting from the start of the log, or of last week's | |
| Each category's rotation starts with the songs that are in none of last week's rows, in the listed order from just after the category's last song there that it still lists. The others follow by their last play | That turns are then taken in that order, even when going back, so that a song that wasn't played gets its first turn before any that was |
| Reading a sound code accepts exactly the defined codes. Each song has the artist and the code that the server sent, and the tempo and voice type that the station defined for that code | That a request names the right song |
| In a slot with a category, each song is one that the server listed for it. A list is only asked for if a slot has that category | That a request names the right category, and that the longest-rested song goes first |
| A slot that names its song has that song or is empty | That it takes no turn in a category, and that its category is written as `song` and the id |
| A slot is only empty if the song that it names, or each song of its category, was skipped, or would break a rule after the slots that are before it in the saved log and last week's | |
| The slots that are listed as empty are exactly the empty ones. Each has every rule that blocked one of its songs, and no other | The wording of the reason and of the summary's lines, the order of the rules, and that no song is counted twice |
| Going back from a blocked slot takes no more steps than the station's limit, and can't loop without taking any. A slot is only given up when the limit is used up, or the search finds no earlier slot to blame | That it blames the right slots, and so finds a full log whenever one exists, given enough steps. Small weeks are compared with trying every log. That it spends no step on a song that would fail in the same way as one it has tried |
| A song is only skipped for an id that can't go in a request, or if the reply said that it's missing, was a bad record, or had no artist or no defined code. The reason that's noted for it is true. A song with a bad record is never played, and no request is made for such an id | Which ids those are. The line on standard error, and that, without `--after`, the log is the same as if the song weren't listed |
| Fetching a song only stops the run if the request failed, or the reply couldn't be read or had none of the three fields | That a reply can be read whatever values its fields hold |
| If a song was missing, bad or without an artist, then before the log is saved the server has sent a good record with an artist, and after that the song was asked for again and was still one of those three | That this tells an outage from a song that's gone. The retries, and that a song isn't otherwise fetched again while it's remembered |
| Every request goes through one client, which is given the station's request limit | That the client keeps to it, counting retries |
| The rules, limits, codes and clocks that are used are the ones in the station file | That a mistake in the file is refused, and the message for it |
| Saving the log at `--out` is the only change to any file, and it's only done once the system has said that `--out` isn't the same file as last week's log | That the system sees through links. That a failed or killed run leaves the old log or a whole new one, and the exit codes |

A few assumptions are checked as the program runs, and it stops without saving if one is false. One is that the search's positions in its lists are in range.
