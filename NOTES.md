# Notes

## Open questions
- **Does an empty slot count as a slot?** The spec words its rules in slots, so here it does: it ends a tempo run and a voice run, and it counts toward an artist's separation. That's right if staff fill the slot by hand. If it's dropped on air, the songs on either side play closer together than the rules allow.
- **What is the library server's API?** The spec gives none, so this tool assumes the two requests in README.md.
- **Is the limit on going back for each blocked slot, or for the week?** Here each blocked slot gets the whole limit, so that a hard Monday doesn't cost Friday its chance.
- **Should the rules carry over from last week's log?** The spec only names hour and day boundaries, so each week starts afresh.

## Rules that must always hold
1. No more slots in a row share a tempo, or a voice type, than I allowed, even across hours and days.
2. Two songs by one artist are always as many slots apart as I asked, even across hours and days.
3. Checking a song against the slots just before it gives the same answer as counting from the start of the log.
4. Going back stops at my limit. The slot is then left empty and listed with the rule that blocked it, and no rule is broken to fill it.
5. A sound code is accepted if my station defined it, and any other text is rejected.
6. The library server never gets more requests than its limit allows.
7. A run that fails never leaves me with half a log, or with slots that are empty because the server was down.
