# Reviews

## 2027-01-07, second review, at 6841b5d
One small bug was found, a missing warning. No new wrong total, count, flag or statement was. The first review's bug, further down, is still open, and acme, A and B are as they are there.

### Bug: a clock that goes back into the previous hour gets no warning
**Input**, with the real `main` on a simulated clock:
1. On 31 March 2027 at 23:00, A sends its baseline.
2. The clock is wrongly set an hour ahead, and reads 00:05 on 1 April. It's then corrected to 23:06 on 31 March.
3. At 23:11, A adds 3000/1000. At 23:16 the collector is restarted.

**The right answer** includes the warning `the clock is behind the windows`. NOTES.md says that if the clock moves back, the windows "wait for it with a warning", and that "`hour` and the log give that away".

**The program** logs nothing, before the restart or after it. March is final with no peers, and the 3000/1000 is in April. Those figures follow the rules, but nothing in the log says that the month closed early, and by midnight `hour` looks right again. Going back 114 minutes, from 00:55 to 23:01, is just as silent. Going back from 01:05 to 23:06 does get the warning.

### For the owner to decide
Each of these was seen. None is clearly ruled out, but each could hurt.
- **One silent router can flag a balanced peer.** A adds 3000/1000 in every hour of March, while B carries 1000/3000 but isn't heard. The log says "breach began", and March is final with `breach` true and 744 hours measured, though the peer carried 1 to 1. The flag ends in the hour after B reports. README.md says that one interface's sample is enough, but the log has no line about B's silence.
- **An idle link can be flagged beside totals of 0/0.** A adds 3000/1000 in each of two hours, and then reports unchanged counters every hour, as a port that's shut down would. Thirty days later acme is flagged for an hour, with 0/0 and a "breach began" line. The ticket about silent routers ended this only for a router that sends nothing.
- **A line that the log can't take is lost for good.** With the data on a working disk and standard error on a full one, 500 flags began, and a restart with a working log had no line for any of them. A reader of the log that paused lost 11,352 of 20,000 resets, and got a line with that count. The server library logs that way, but NOTES.md can be read as promising more: "If a failing disk or a stop holds the line up, it's written later."
- **A burst on the hour can overflow the socket, with no line.** With the largest roster and full windows, 10,000 samples sent in 39 ms as a real hour began lost 2,570. The same burst lost none in mid-hour, and nor did one on the hour that was spread over 250 ms. Only one hour was tried. The next sample makes up the bytes, but for routers that report just once, on the hour, a peer whose samples are all lost has a blind evaluation.
- **Nothing says when the quota of unlisted interfaces is full.** After 100,000 of them, a further one sent two samples a terabyte apart. Once it was listed, a repeat of the first became its baseline, and its next sample charged the peer that terabyte.

### What was tried, and held
- **A separate model of the rules in README.md and NOTES.md,** against the real `main` on a simulated clock: 1,000 runs of 70 steps, half of them after 724 lopsided hours. They mixed wraps, reboots, lost and repeated samples, renames, moves, limits, kills, power failures, and clock jumps to the edges of months and of expiry. Replies, apart from `ratio`, and lines about flags and renames were compared. Four of the first 400 runs differed. With the first review's bug put into the model, all 1,000 agreed.
- **Upgrades:** data from five earlier builds, back to the first, opens with its totals and takes a rename. Going back to any of them is refused, and loses nothing. A refused rename leaves the last build's data as it was, and that build still starts.
- **Stops:** after SIGTERM during a flood, a start or unread replies, another build opens the data. SIGINT and SIGHUP lose nothing that was shown.
- **Less memory,** with the largest roster and thirteen months: 512 MB works. From 384 MB down to 192 MB it counts and answers, but can't save a snapshot, and says so. At 128 MB it drops samples, says so, and left a query unanswered for 20 seconds. One peer runs in 16 MB.
- **Load:** 10,000 samples a second for over two minutes lost none, across two snapshots. Nor did 600 dashboards that each sent five queries at once cost a sample, though a further query waited 10 seconds.
- **Connections and settings:** half-closed connections, CRLF, queries sent ahead, and 20,000 on one connection; keys that are long, have spaces or newlines, or aren't UTF-8; and a peers.json that's a link or has a byte order mark.

## 2027-01-07, at a662aa5
One bug was found, and it needs a start in one particular hour. In the cases below, acme has a limit of 2 and the interfaces A and B, as in the ticket, and "3000/1000" is bytes in and out.

### Bug: a peer that returns just after its traffic has expired gets its old flag back
**Input**, with the real `main` on a simulated clock:
1. A adds 3000/1000 at ten past every hour, from 1 March 2027 at 00:10 to the 31st at 05:10. acme is flagged, with a count of 725.
2. A restart at 05:30 takes acme out of the roster.
3. The collector is stopped on 30 April at 04:50. The last of acme's traffic expires at 05:00.
4. It's started at 05:10, with acme listed again. A sends a baseline, and then adds 30/10.

**The right answer** at that start is 0/0, a count of 0, no flag and no line about one. NOTES.md says that a hidden peer gets its history back only "if it returns before that has expired", that one "that returns later is a new one", and that "traffic that expired while the collector was down has expired".

**The program** shows 0/0 with `hours_over_limit` 725 and `breach` true, and logs `breach began peer="acme"`. At 06:00 the count is 726, on 30/10. April's statement becomes final with `breach` true, for one hour measured.

It gives the right answer if the collector is still running at 05:00, if the start is at 06:10, or if the 05:10 start lists zenith, formerly acme.

### For the owner to decide
Each of these was seen. None is ruled out, but each could hurt.
- **A start that can't listen has already taken up its roster.** With either port in use, a start with zenith, formerly acme, makes the rename, logs it and exits with 1. Going back to the old peers.json then lists a new acme, with 0/0 in place of 3000/1000. zenith can be listed again with its history, but what was counted for the new acme can't be joined to it, so the month is split. Should rule 12, that a refused start changes nothing, cover this start too?
- **A mistyped `formerly` gets no warning.** zenith, formerly "Acme", starts with 0/0 and an empty log. Correcting it is refused, since zenith is now known. The ticket says that it does nothing, but a line in the log could catch it before a sample is counted.
- **A reused name gets the other peer's final statements.** After acme becomes zenith and a new acme is listed, `statement MONTH acme` for an earlier month gives zenith's traffic, with nothing to say so. This is the open question in NOTES.md.
- **A router's mistakes are taken at face value.** Counters at 49000/2000 that are cleared with no new epoch add nearly 2^64 bytes each way, as SPEC.md's rule says, and nothing can take them out of a statement. A router whose epoch goes down has its samples dropped as older, though SPEC.md says only that the epoch "differs".
- **Traffic can land in the wrong month, or with the wrong peer.** After A was silent from 5 March to 20 April, all 46 days went into the thirty-day totals and into 20 April. After A moves, a late sample that becomes its baseline charges the new peer for bytes from before the move.
- **On a full disk, replies are stale with no error.** On 20 April, `status` still had the figures for 5 March, and March wasn't final. Only `hour` and the log show it.

### What was tried, and held
- **Renames:** chains over four months, a year's end and a leap day; a name taken back; a former name reused and renamed again; a hidden peer in its last minute; the month in which a statement is dropped; a refused merge after a kill; and data from the build before renames.
- **The largest roster, on the built server:** 1,000 names of 64 characters, all renamed twelve times, with 48 kills at random moments of a start, bursts of wrapping samples and three dashboards at once. Totals stayed exact and matched the statements, and no start took much over a second. 300 dashboards that never read delayed one query by 2 seconds.
- **Files:** each data file cut short, emptied, removed or with a bit flipped; the folder reached through a link, or replaced while in use; and a second server on it. Each either lost nothing, was refused, or was reported in the log. A log that's cut short after a kill loses the samples past the cut, with a warning.
- **Text:** misspelled, repeated and wrongly typed keys in peers.json, a file cut short, limits at their edges, and odd months, spaces and bytes in queries.
- **A clock set ahead** costs what README.md says it does.

Running with less than 1 GB wasn't tried.
