# Reviews

## 2027-01-07, at 06f5dca

Two bugs, both small. None was found in the search, in slots that name their song, or in reading last week's log.

### What was tried

All of it ran the built program against a stand-in server.

- 36,000 small random stations, with named songs and `--after`, against a plain search. No rule was broken, and each reason was right. Given enough steps, it always found the first full log in rotation order.
- 2,800 logs with odd text in their cells, read back by `--after`. Thirty weeks in a row, for five libraries, played every gold song.
- Odd ids, categories, records and CSV, the largest limits, a list of 100,000 songs, and a week of 10,080 slots.
- Outages of each length, retries, dropped connections, links, a pipe, a full disk, four runs at once, and 200 kills near the save. Each kill left the old log or the whole new one.

### Bugs, worst first

**1. Some names that differ only in their quotes or their case count as two artists.**

- Input: two gold slots, with a separation of 1. Gold lists a (FF) and b (SM), whose artists are `«Кино»` and `"Кино"`. It's the same with `‚Til Tuesday` (U+201A) and `'Til Tuesday`, and with `Barış Manço` and `BARIŞ MANÇO`.
- Right: a, and then a slot that's blocked by artist separation, as it gives for `“Кино”` and `"Кино"`. NOTES.md says that names are compared without regard to case or the style of quotes.
- Seen: a and b, back to back, with exit code 0 and no warning.

**2. After a slow connection, the server gets one request more than its limit.**

- Input: a limit of 5 requests in 2 seconds, ten gold slots, and twenty songs by different artists, alternately FF and SM. Connecting takes a second. To get that, listen with a backlog of 0, fill it with one idle connection, and start accepting half a second after the run begins. The first attempt to connect is then lost, as it can be on a busy network. Each request is answered at once.
- Right: no more than five requests in any 2 seconds, by rule 6 in NOTES.md and `request_limit` in README.md.
- Seen: six within 1.2 seconds, in three runs of three. They came at 0.000, 0.001, 0.002, 0.002, 0.003 and 1.178 s. With a quick connection, the limit held.

### For the owner to decide

Each of these was seen, and could hurt, though it may be what's wanted.

- **Last week's log may be cut short without a warning.** With the first 500 of the example's 979 lines, the run exits 0, and only 3 slots separate Artist 2's plays on Sunday and Monday, where 8 are asked for. A last row that's cut inside a cell is accepted too.
- **Some server faults pass the check for an outage.** If every record loses its `sound_code`, as when the field is renamed, or the lists come back empty, a log of empty slots is saved, with exit code 1. One good song is also enough: if a named song is sent and all of gold gets a 404, the log is saved with gold's slots empty.
- **A named song loses to the slots before it** (the first open question in NOTES.md), and more steps may not help. With `hits-3` at noon in the example station and a separation of 24, 3 of its 7 slots were empty at 200 steps, and 4 at 1,000,000. A song that's named every hour, with 12 slots an hour and a separation of 20, misses every other hour, and the station file isn't refused.
- **One song can still stop the week,** with exit code 3: a Latin-1 byte in its title, or a 403 or a 500 for it alone. So does a missing song in a station's only slot (the second open question).
- **A reply that's cut off isn't tried again if it had no Content-Length.** The run exits 3 at once. With a length, it's retried.
- **A week that can be filled may take far more than README.md's "about a second".** With 90% of 50,000 songs FF, 2,016 slots took 4 s and 14,269 requests, which is 5 minutes at the example's limit. With those songs listed first, it took 13 s and 46,561 requests.
- **An id that a spreadsheet changed from 007 to 7** counts as not played, as README.md warns. Sunday's last song then opened Monday, with a separation of 0.
