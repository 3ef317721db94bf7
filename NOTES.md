# Notes

## Rules that must always hold
1. No new slot makes a longer run of one tempo, or one voice type, than I allowed, counting across hours and days and on from last week's log.
2. A new slot's song is always as many slots after the last one by its artist as I asked, counting in the same way.
3. Checking a song against the slots just before it gives the same answer as counting from the start of the log.
4. Going back stops at my limit. The slot is then left empty and listed with the rule that blocked it, and no rule is broken to fill it.
5. A sound code is accepted if my station defined it, and any other text is rejected.
6. A run never sends the library server more requests than its limit allows, even over a slow connection.
7. A run that fails never leaves me with half a log.
8. A run never replaces my log if it finds no usable song for its slots, or if slots are empty because the server was down or was sending only bad records.
9. One song's bad or refused record, or its unusable id, costs me only that song, unless the server may have been down. I'm told which it is and why.
10. In each category, a song that wasn't played last week gets its first turn before any that was.
11. No run changes the log that `--after` names.
12. A slot that names its song never gets any other.

## Other rules

### Filling the week
- An empty slot ends a tempo run and a voice run, and counts toward an artist's separation, since staff fill it by hand.
- The rules and the reasons for an empty slot look only at the slots before it. A song that staff put in by hand has to be checked against the slots after it too.
- Going back spends no step on a song that's like one it has tried there in all that was to blame, such as another fast song where the tempo was the trouble.
- If going back doesn't fill a slot, the earlier choices stand. A later slot's going back may still free the slot, which is then filled.
- Only artist separation keeps a song from repeating soon if it's in two categories, or is named by a slot and is also in a category.
- The same inputs always give the same log.
- Artists' names are compared without regard to case, wide or narrow letters, characters that can't be seen, the style of quotes and dashes, or the kind and number of spaces around their words. The marks ‘ ’ ʼ ´ \` ‚ ‛ ‹ › and ｀ count as ', and “ ” „ ‟ « and » count as ". The letters I, i, İ and ı count as one, with or without a further dot above. Otherwise names have to match, so those that differ by another accent, a missing space, "The" or "feat." are different artists.
- Every day has 24 hours by the wall clock, even when the clocks change.
- The log is for a person with a spreadsheet, so it starts with a byte-order mark.

### The station file
- The station file is refused if it has an unknown field, a code that's defined twice, or a clock that gets no hour.
- A sound code, and the id in a slot's `song`, have to match exactly, in case and spacing.
- A `song` or `category` that's null is a mistake, even if the slot has the other.
- A category may be called `song t`, and has nothing to do with a slot that names t. Their rows look the same, though, so in last week's log either can be a bookmark of that category.

### The library server
- A category's list stops the run if it gets a 404, since the name is probably misspelled. So does one that gets a 403, isn't UTF-8 or holds anything but text. A list with no songs just leaves its slots empty.
- A song's reply that's UTF-8 but isn't a JSON object, has none of the three fields, or has one of them twice, counts as the server failing, and stops the run.
- A song whose title is null or left out is still played. A null field counts as being there, so a reply such as `{"title": null}` is a song with no artist, and is skipped.
- A bad record is reported as bad, even if it also lacks an artist or a code. If several fields aren't text, its line names the first of title, artist and sound code.
- An id can't go in a request if it's empty, has a NUL, or could be taken for another path once a server decodes it, as with `..`, `a/../b` or `%2e`.
- A skipped song only gets its line if its turn came, and the run doesn't end with exit code 3. If the server sent no good record, the run fails even where every slot names its song, and the failure names the first that was bad, refused or not UTF-8.
- A request is tried up to five times after a 429, 502, 503, 504, a timeout or a lost connection. If the server asks for a wait first, the run waits, for as much as a day.
- A try that gets no reply counts toward the limit until a period after the next reply, since the server may read it late. The retries still go out, so a server that stalls through more of them than its limit could read them all at once.
- A song that's forgotten during a run is fetched again, and then counts as the server has it at that time.

### Last week's log
- Its rows may break the rules themselves.
- A sound code of only spaces gets no line on standard error.
- A row with no id is no song, even if the server lists the id "". A song that's still listed can be a bookmark, even if it would now be skipped or its code has changed. A song that wasn't played gets a number even if it will be skipped.
- A row that's shorter than the heading has empty cells for the rest, and cells past the heading's end are ignored, as a spreadsheet would have it. The heading is the first row that isn't empty.
- Headings, ids, categories, dates and times have to match exactly, in case and spacing. A year has four digits. A time's seconds needn't be 00, and count toward the order of the rows.
- A cell only loses a ' if it's just what the log would have written for the text without it. So `'-M-` is -M-, but `'007` stays as it is.
