# Reviews

## 2027-01-07, at a662aa5
One bug was found, and it needs a start in one particular hour. In the cases below, acme has a limit of 2 and the interfaces A and B, as in the ticket, and "3000/1000" is bytes in and out.

### Bug: a peer that returns just after its traffic has expired gets its old flag back
**Input**, with the real `main` on a simulated clock:
1. A adds 3000/1000 at ten past every hour, from 1 March 2027 at 00:10 to the 31st at 05:10. acme is flagged, with a count of 725.
2. A restart at 05:30 takes acme out of the roster.
3. The collector is stopped on 30 April at 04:50. The last of acme's traffic expires at 05:00.
4. It's started at 05:10, with acme listed again. A sends a baseline, and then adds 30/10.

**The right answer** at that start is 0/0, a count of 0, no flag and no line about one. NOTES.md says that a hidden peer gets its history back only "if it returns before that has expired", that one "that returns later is a new one", and that "traffic that expired while the collector was down has expired".

**The program** shows 0/0 with `hours_over_limit` 725 and `breach` true, and logs `breach began peer="acme"`. At 06:00 the count is 726, on 30/10. April's statement becomes final with `breach` true, for one hour measured.

It gives the right answer if the collector is still running at 05:00, if the start is at 06:10, or if the 05:10 start lists zenith, formerly acme.

### For the owner to decide
Each of these was seen. None is ruled out, but each could hurt.
- **A start that can't listen has already taken up its roster.** With either port in use, a start with zenith, formerly acme, makes the rename, logs it and exits with 1. Going back to the old peers.json then lists a new acme, with 0/0 in place of 3000/1000. zenith can be listed again with its history, but what was counted for the new acme can't be joined to it, so the month is split. Should rule 12, that a refused start changes nothing, cover this start too?
- **A mistyped `formerly` gets no warning.** zenith, formerly "Acme", starts with 0/0 and an empty log. Correcting it is refused, since zenith is now known. The ticket says that it does nothing, but a line in the log could catch it before a sample is counted.
- **A reused name gets the other peer's final statements.** After acme becomes zenith and a new acme is listed, `statement MONTH acme` for an earlier month gives zenith's traffic, with nothing to say so. This is the open question in NOTES.md.
- **A router's mistakes are taken at face value.** Counters at 49000/2000 that are cleared with no new epoch add nearly 2^64 bytes each way, as SPEC.md's rule says, and nothing can take them out of a statement. A router whose epoch goes down has its samples dropped as older, though SPEC.md says only that the epoch "differs".
- **Traffic can land in the wrong month, or with the wrong peer.** After A was silent from 5 March to 20 April, all 46 days went into the thirty-day totals and into 20 April. After A moves, a late sample that becomes its baseline charges the new peer for bytes from before the move.
- **On a full disk, replies are stale with no error.** On 20 April, `status` still had the figures for 5 March, and March wasn't final. Only `hour` and the log show it.

### What was tried, and held
- **Renames:** chains over four months, a year's end and a leap day; a name taken back; a former name reused and renamed again; a hidden peer in its last minute; the month in which a statement is dropped; a refused merge after a kill; and data from the build before renames.
- **The largest roster, on the built server:** 1,000 names of 64 characters, all renamed twelve times, with 48 kills at random moments of a start, bursts of wrapping samples and three dashboards at once. Totals stayed exact and matched the statements, and no start took much over a second. 300 dashboards that never read delayed one query by 2 seconds.
- **Files:** each data file cut short, emptied, removed or with a bit flipped; the folder reached through a link, or replaced while in use; and a second server on it. Each either lost nothing, was refused, or was reported in the log. A log that's cut short after a kill loses the samples past the cut, with a warning.
- **Text:** misspelled, repeated and wrongly typed keys in peers.json, a file cut short, limits at their edges, and odd months, spaces and bytes in queries.
- **A clock set ahead** costs what README.md says it does.

Running with less than 1 GB wasn't tried.
