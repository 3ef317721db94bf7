# Notes

## Open questions
- Is it all right that the bookmarks can pass a song over for ever even when every artist is different? With two slots a week, a tempo run of 1, and gold listing a, b and c (FF) and then d (SM), the weeks go a d, b d, a d, and c never plays. For now the order is exactly the one that was asked for, and README.md warns of it.

## Rules that must always hold
1. No more slots in a row share a tempo, or a voice type, than I allowed, even across hours and days.
2. Two songs by one artist are always as many slots apart as I asked, even across hours and days.
3. Checking a song against the slots just before it gives the same answer as counting from the start of the log.
4. Going back stops at my limit. The slot is then left empty and listed with the rule that blocked it, and no rule is broken to fill it.
5. A sound code is accepted if my station defined it, and any other text is rejected.
6. A run never sends the library server more requests than its limit allows, even over a slow connection.
7. A run that fails never leaves me with half a log.
8. A run never replaces my log with one whose slots are empty because the server was down, or was sending only bad records.
9. One song's bad or refused record, or its unusable id, costs me only that song, unless the server may have been down. I'm told which it is and why.
10. Counted on from last week's log, no new slot breaks the tempo run, voice run or artist separation rule.
11. In each category, a song that wasn't played last week gets its first turn before any that was.
12. No run changes last week's log.
13. A slot that names its song never gets any other.
14. A run that finds no usable song for its slots never replaces my log.

## Other rules
- An empty slot counts as a slot, since staff fill it by hand. It ends a tempo run and a voice run, and it counts toward an artist's separation.
- The rules and the reasons for an empty slot look only at the slots before it. A song that staff put in by hand has to be checked against the slots after it too.
- Going back spends no step on a song that's like one it has tried there in all that was to blame, such as another fast song where the tempo was the trouble.
- If going back doesn't fill a slot, the earlier choices stay as they were. It stops before the limit if it finds that no change could help. A later slot's going back may still free the slot, which is then filled.
- An empty slot names every rule that blocked any of its songs, starting with the one that blocked most.
- Each category has its own rotation, which starts in the server's order unless there's an `--after`. So the same inputs give the same log, and only artist separation keeps a song that's in two categories from repeating soon.
- A named song doesn't win over the slots before it. If going back can't make room, it's the named slot that's left empty.
- A named song takes no turn, so only artist separation keeps a category that lists it from playing it close by. Going back over its slot is a step, as with any other.
- A slot's `song` is the id exactly as it's written, spaces and all. A `song` or `category` that's null is a mistake, even if the slot has the other.
- A category may be called `song t`, and has nothing to do with a slot that names t. Their rows look the same, though, so in last week's log either can be a bookmark of that category.
- Artists' names are compared without regard to case, wide or narrow letters, characters that can't be seen, the style of quotes and dashes, or the kind and number of spaces around their words. The marks ‘ ’ ʼ ´ \` ‚ ‛ ‹ › and ｀ count as ', and “ ” „ ‟ « and » count as ". The letters I, i, İ and ı count as one, with or without a further dot above. Otherwise names have to match, so those that differ by another accent, a missing space, "The" or "feat." are different artists.
- Sound codes have to match exactly, in case and spacing. A song whose title is null or left out is still played.
- Every day has 24 hours by the wall clock, even when the clocks change.
- The station file is refused if it has an unknown field, a code that's defined twice, or a clock that gets no hour.
- A category that the server answers with 404 stops the run, since it's probably misspelled. So does one whose list gets a 403 or isn't UTF-8. One with no songs just leaves its slots empty, so long as some other slot has a usable song.
- A song's reply that's UTF-8 but isn't a JSON object, has none of the three fields, or has one of them twice, counts as the server failing, and stops the run. So does a category's list that holds anything but text.
- A null field counts as being there. So a reply such as `{"title": null}` is a song with no artist, and is skipped.
- A bad record is reported as bad, even if it also lacks an artist or a code. If several fields aren't text, its line names the first of title, artist and sound code.
- An id can't go in a request if it's empty, has a NUL, or could be taken for another path once a server decodes it, as with `..`, `a/../b` or `%2e`.
- A skipped song only gets its line if its turn came, and the run doesn't end with exit code 3. If the server sent no good record, the run fails even where every slot names its song, and the failure names the first that was bad, refused or not UTF-8.
- A request is tried up to five times after a 429, 502, 503, 504, a timeout or a lost connection. If the server asks for a wait first, the run waits, for as much as a day. Retries count toward the request limit, and each run counts only its own requests.
- A try that gets no reply counts toward the limit until a period after the next reply, since the server may read it late. The retries still go out, so a server that stalls through more of them than its limit could read them all at once.
- No song's record is remembered from one run to the next. One that's forgotten during a run is fetched again, and then counts as the server has it at that time.
- The log replaces any file at `--out`, except the station file and last week's log. It's for a person with a spreadsheet, so it starts with a byte-order mark, and a cell that could run as a formula gets a ' before it.
- With `--after`, the rows of last week's log count as the slots just before the new week, under today's station file. They may break the rules themselves. Going back never reaches into them, and they cause no request.
- A row of last week's log counts as it's written. A blank artist matches nobody. A blank code ends both runs, and so does one that the station doesn't define, which gets a line on standard error. A code of only spaces gets no line.
- In last week's log, a row with no id is no song, even if the server lists the id "". A song that's still listed can be a bookmark, even if it would now be skipped or its code has changed. A song that wasn't played gets a number even if it will be skipped.
- A row of last week's log that's shorter than the heading has empty cells for the rest, and cells past the heading's end are ignored, as a spreadsheet would have it. The heading is the first row that isn't empty.
- Headings, ids, categories, dates and times in last week's log have to match exactly, in case and spacing. A year has four digits. A time's seconds needn't be 00, and count toward the order of the rows.
- A cell of last week's log only loses a ' if it's just what the log would have written for the text without it. So `'-M-` is -M-, but `'007` stays as it is.
