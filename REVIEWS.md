# Reviews

Each review is of the commit that it names. The ticket "Five faults from the reviews" has since settled all that these two found, and README.md and NOTES.md say what holds today.

## 2027-01-07, at 06f5dca

Two bugs, both small. None was found in the search, in slots that name their song, or in reading last week's log.

### What was tried

All of it ran the built program against a stand-in server.

- 36,000 small random stations, with named songs and `--after`, against a plain search. No rule was broken, and each reason was right. Given enough steps, it always found the first full log in rotation order.
- 2,800 logs with odd text in their cells, read back by `--after`. Thirty weeks in a row, for five libraries, played every gold song.
- Odd ids, categories, records and CSV, the largest limits, a list of 100,000 songs, and a week of 10,080 slots.
- Outages of each length, retries, dropped connections, links, a pipe, a full disk, four runs at once, and 200 kills near the save. Each kill left the old log or the whole new one.

### Bugs, worst first

**1. Some names that differ only in their quotes or their case count as two artists.**

- Input: two gold slots, with a separation of 1. Gold lists a (FF) and b (SM), whose artists are `«Кино»` and `"Кино"`. It's the same with `‚Til Tuesday` (U+201A) and `'Til Tuesday`, and with `Barış Manço` and `BARIŞ MANÇO`.
- Right: a, and then a slot that's blocked by artist separation, as it gives for `“Кино”` and `"Кино"`. NOTES.md says that names are compared without regard to case or the style of quotes.
- Seen: a and b, back to back, with exit code 0 and no warning.

**2. After a slow connection, the server gets one request more than its limit.**

- Input: a limit of 5 requests in 2 seconds, ten gold slots, and twenty songs by different artists, alternately FF and SM. Connecting takes a second. To get that, listen with a backlog of 0, fill it with one idle connection, and start accepting half a second after the run begins. The first attempt to connect is then lost, as it can be on a busy network. Each request is answered at once.
- Right: no more than five requests in any 2 seconds, by rule 6 in NOTES.md and `request_limit` in README.md.
- Seen: six within 1.2 seconds, in three runs of three. They came at 0.000, 0.001, 0.002, 0.002, 0.003 and 1.178 s. With a quick connection, the limit held.

### For the owner to decide

Each of these was seen, and could hurt, though it may be what's wanted.

- **Last week's log may be cut short without a warning.** With the first 500 of the example's 979 lines, the run exits 0, and only 3 slots separate Artist 2's plays on Sunday and Monday, where 8 are asked for. A last row that's cut inside a cell is accepted too.
- **Some server faults pass the check for an outage.** If every record loses its `sound_code`, as when the field is renamed, or the lists come back empty, a log of empty slots is saved, with exit code 1. One good song is also enough: if a named song is sent and all of gold gets a 404, the log is saved with gold's slots empty.
- **A named song loses to the slots before it** (the first open question in NOTES.md), and more steps may not help. With `hits-3` at noon in the example station and a separation of 24, 3 of its 7 slots were empty at 200 steps, and 4 at 1,000,000. A song that's named every hour, with 12 slots an hour and a separation of 20, misses every other hour, and the station file isn't refused.
- **One song can still stop the week,** with exit code 3: a Latin-1 byte in its title, or a 403 or a 500 for it alone. So does a missing song in a station's only slot (the second open question).
- **A reply that's cut off isn't tried again if it had no Content-Length.** The run exits 3 at once. With a length, it's retried.
- **A week that can be filled may take far more than README.md's "about a second".** With 90% of 50,000 songs FF, 2,016 slots took 4 s and 14,269 requests, which is 5 minutes at the example's limit. With those songs listed first, it took 13 s and 46,561 requests.
- **An id that a spreadsheet changed from 007 to 7** counts as not played, as README.md warns. Sunday's last song then opened Monday, with a separation of 0.

## 2027-01-07, a second review, at 99f7154

One new bug, which only shows over several weeks. The code is as it was in the review above, so its two bugs are still open.

### What was tried

All of it ran the built program against a stand-in server.

- Up to 104 weeks in a row by `--after`, with libraries that are even or lopsided, and listed at random, by artist or by sound code.
- 1,500 random stations of 168 to 1,008 slots, for two weeks each, with 1 to 200 steps and named songs. No rule was broken, and each empty slot's rules and counts were right.
- About 40 kinds of reply and connection, such as redirects, gzip, chunks, huge bodies, stalls, Retry-After and idle connections that close. The request limit held through retries, and over a 70-second period.
- Ids like file paths and URLs, other names for `--out`, signals, slow readers of the output, leap days, and weeks that don't start on Monday.
- 4,761 pairs of characters that differ in case, width or composition. Five were told apart, all like bug 1 above. One is the wide backtick, U+FF40, against the plain one.

### Bugs

**1. Some of a category's songs are never played, however many weeks go by.**

- Input: three gold slots on Monday, both runs limited to 2, a separation of 1, and 10 steps. Gold lists a, b, c, d and e (all FF) and then f (SM), by six different artists. Run week after week, each with `--after` the log before.
- Right: e is played by the third week or so. It has never played, and it fits that week's first slot. README.md says that the program "plays the longest-rested song that fits", and that "a category that's too large for one week is worked through over several". The ticket that added `--after` promises that too, and was filed because half of gold never played.
- Seen: a, b, f, then c, d, f, and then a, b, f again, so those two weeks repeat for ever. Each run exits 0 with no warning.
- At full size: 12 gold slots every hour, a tempo run of 1, a voice run of 3, a separation of 8, and 200 steps. Gold lists 4,000 FF and then 4,000 SM, all by different artists. After 104 weeks, the last 1,984 FF songs hadn't been played once, while the first was played every other week.
- It doesn't take a sorted list. With the example's seven codes drawn at random, runs of 2 and 3, and 20 songs for three slots a week, 15 of 60 libraries fell into a cycle that leaves songs out. The example station did play all of gold within 20 weeks, with each of 12 libraries of 2,000 or 5,000 songs.
- The small case follows that ticket's order for a rotation exactly, and rule 11 holds. So the order and the promise disagree, and the owner may want a say in the fix.

### For the owner to decide

Each of these was seen, and could hurt, though it may be what's wanted.

- **A forgotten `--after` can lose last week's log.** With last week's file as `--out`, the new week replaces it, hand-filled rows and all, with exit code 0. So does `cat last.csv | logfill … --after /dev/stdin --out last.csv`, despite rule 12.
- **Two runs in a row go over the server's limit,** since each counts only its own requests. README.md's two weeks in a row sent 73 requests in one second, where the limit is 50.
- **A song that's in two categories can come back very soon.** In the example station, with the hits also at the top of gold, hits-0 played at 00:00 and 01:40. Twenty repeats had at most 12 slots between them, where otherwise the closest has 20.
- **One named song can make the run fetch a whole category.** Take 12 slots an hour, 20,000 gold songs spread evenly over the example's codes, both runs limited to 1, and a separation of 8. That takes 2,025 requests. With an FF song named in each hour's last slot, it took 20,002, and 440 s at the example's limit. It's as many with only the voice run at 1. Every slot was filled.
- **A reply has 10 seconds to arrive,** which README.md doesn't say, and the station can't change. A category whose list takes 11 s always ends the run with exit code 3. So does a redirect for one song.
- **A long Retry-After is waited out in silence.** Asked to wait 25 hours, the run printed nothing in the 200 s before it was stopped.
- **A `--out` in a folder that doesn't exist is only found at the end,** after every request has been made.
- **`"clocks": []` is accepted,** and saves a log with only its heading, with exit code 0.
- **When the clocks change,** the log has songs for the hour that's skipped. If staff add rows for the hour that's repeated, with 01:00 after 01:50, next week's run refuses the log.
