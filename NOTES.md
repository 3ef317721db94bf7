# Notes

## Open questions
- **Does an empty slot count as a slot?** The spec words its rules in slots, so here it does: it ends a tempo run and a voice run, and it counts toward an artist's separation. That's right if staff fill the slot by hand. If it's dropped on air, the songs on either side play closer together than the rules allow: with a separation of 1, the same song can be on both sides.
- **What is the library server's API?** The spec gives none, so this tool assumes the two requests in README.md. If its 404 for a song can be told from a proxy's, the tool should use that. Today it asks again, which catches any one outage, but not a server that fails the same songs twice while it sends others.
- **Should one bad record stop the week?** Here it does, with exit code 3 and the song's id: a field that isn't text, as in `"title": 1999`, a reply whose three fields are all null, or an id that can't go in a URL, such as `""` or `".."`. The song could be skipped instead, at the risk of skipping many if the API changes.
- **Which other spellings are one artist?** "ZZTop" and "ZZ Top", "Beyonce" and "Beyoncé", "Beatles" and "The Beatles", and "A" and "A feat. B" are two artists each, and can play back to back. An artist id from the server would settle it. Looser matching would also join some who really are different.
- **Is the limit on going back for each blocked slot, or for the week?** Here each blocked slot gets the whole limit, so that a hard Monday doesn't cost Friday its chance. The price is that rules which the library can't meet can take minutes, which a limit for the week would cap.
- **Should the rules carry over from last week's log?** The spec only names hour and day boundaries, so each week starts afresh. Sunday's last artist can open Monday, and while the library stays the same, so does the log: the example station plays the same 627 of 5,000 gold songs every week.
- **Can a category have more than 100,000 songs?** Only that many are remembered. If a slot of a larger one is blocked, going back fetches the whole category again and again, which would take days at 50 requests a second. Remembering them all would only cost memory.
- **Does a person read the log, or a playout system?** It's written for a spreadsheet, so the id `-a1` is saved as `'-a1`, which a program wouldn't find. A spreadsheet may still show the id `00123` as 123, or the title `7/11` as a date.

## Rules that must always hold
1. No more slots in a row share a tempo, or a voice type, than I allowed, even across hours and days.
2. Two songs by one artist are always as many slots apart as I asked, even across hours and days.
3. Checking a song against the slots just before it gives the same answer as counting from the start of the log.
4. Going back stops at my limit. The slot is then left empty and listed with the rule that blocked it, and no rule is broken to fill it.
5. A sound code is accepted if my station defined it, and any other text is rejected.
6. A run never sends the library server more requests than its limit allows.
7. A run that fails never leaves me with half a log, or with slots that are empty because the server was down.

## Other rules
- The rules and the reasons for an empty slot look only at the slots before it. A song that staff put in by hand has to be checked against the slots after it too.
- Going back spends no step on a song that's like one it has tried there in all that was to blame, such as another fast song where the tempo was the trouble.
- If going back doesn't fill a slot, the earlier choices stay as they were. It stops before the limit if it finds that no change could help. A later slot's going back may still free the slot, which is then filled.
- An empty slot names every rule that blocked any of its songs, starting with the one that blocked most.
- Each category has its own rotation, which starts in the server's order. So the same inputs give the same log, and only artist separation keeps a song that's in two categories from repeating soon.
- Artists' names are compared without regard to case, wide or narrow letters, characters that can't be seen, the style of quotes and dashes, or the kind and number of spaces around their words. Otherwise they have to match, so "ZZTop" isn't "ZZ Top", and "A feat. B" is neither A nor B.
- Sound codes have to match exactly, in case and spacing. A song with no title is still played.
- Every day has 24 hours by the wall clock, even when the clocks change.
- The station file is refused if it has an unknown field, a code that's defined twice, or a clock that gets no hour.
- A category that the server answers with 404 stops the run, since it's probably misspelled. One with no songs just leaves its slots empty.
- A song's reply that isn't JSON, has none of the three fields, or has one that isn't text, counts as the server failing, and stops the run.
- A request is tried up to five times after a 429, 502, 503, 504, a timeout or a lost connection. If the server asks for a wait first, the run waits, for as much as a day. Retries count toward the request limit, and each run counts only its own requests.
- Up to 100,000 songs are remembered, and none from one run to the next. One that's forgotten is fetched again, and then counts as the server has it at that time.
- The log replaces any file at `--out`, except the station file. It's written for a spreadsheet, so it starts with a byte-order mark, and a cell that could run as a formula gets a ' before it.
