# Notes

## Open questions
None.

## Rules that must always hold
1. No phantom traffic: whatever reboots, wraps, or arrives late or twice, a peer is never charged more bytes than its interfaces carried.
2. A newer sample adds the new count minus the old, modulo 2^64, or after a reboot the new count alone. A duplicate or older sample adds nothing.
3. A peer's totals are exactly the bytes counted for it in the last thirty days, and never overflow.
4. A peer is flagged exactly when 721 or more evaluations that weren't blind have been made since the last that was within the limit it has now. The limits that it had before make no difference.
5. An hour in which nothing was counted for a peer never brings it closer to a flag.
6. A restart or a crash loses nothing that a status or a statement has shown, and counts nothing twice.
7. Only the operator's routers can change a total.
8. Each byte counted for a peer is in just one of its statements, and there in one day and one interface. So the days add up exactly to the totals, and so do the interfaces.
9. A final statement never changes until it's dropped, whatever happens to the roster or the clock.
10. A rename alone changes no total, count or flag, and loses no traffic.
11. However often the collector restarts or crashes, a rename happens once, and never joins two peers' traffic.
12. A start that's refused, or can't listen, changes nothing.
13. A peer that returns after its traffic has expired inherits no count or flag, whenever the collector was down.
14. The warning about the clock is given only when the clock really is behind the windows.

## Other rules
- A limit applies in both directions, so a limit of 2 is exceeded when either carries more than twice the other.
- Epochs only grow, and a sample with a lower one is older. A router that can't keep to that, such as a replacement that counts its boots from 1, needs a new router number.
- A counter that's cleared with no new epoch is a wrap, and adds nearly 2^64 bytes. So a router has to raise an interface's epoch whenever it clears its counters. Each wrap is logged with the bytes that it added.
- A sample has the format in README.md, and carries no time. So an interface's baseline is the first sample to arrive that's newer than any seen from it. If that one is late or replayed, and was taken before the interface joined its peer, the peer is charged for the time between. That takes a sample which the collector never got. Those bytes really passed, and are counted once.
- An interface's first sample only sets its baseline. So does its first newer one after it moves to another peer, or comes back to the roster. Its newest sample is remembered for good, even one that it sent while unlisted, so a duplicate or older one still adds nothing. Once 100,000 unlisted interfaces are remembered, a further one isn't until it has been listed.
- A sample's arrival is when it leaves the queue to be saved, by the collector's clock, so a slow disk makes it later. Its delta counts in that hour. After an outage, all of the missed traffic lands in that one hour, even if it's more than thirty days' worth.
- Traffic in only one direction exceeds every limit. No traffic exceeds none, and nor does a ratio that's exactly at the limit. A new peer is evaluated on the hours that it has.
- Hours that the collector was down for get no evaluation. They neither count toward a breach nor clear one, and a single evaluation is made when it's back. That one is blind, unless a sample was counted in the hour just before.
- A start takes up a changed limit before it begins a new hour. So a count that the change leaves at 721 may first be shown as 722.
- A count that an earlier build saved has no ratios. Its evaluations are taken to exceed the saved limit and any lower one, and no higher one. Earlier ones exceed none.
- A peer that's taken out of the roster is hidden, and gets its history back if it returns before that has expired. It's still evaluated meanwhile, with nothing counted for it, but the log follows the dashboard: a flag ends when its peer leaves, and begins if the peer returns in breach. A peer that returns later is a new one, apart from its statements, which go by name. One whose name changes without `formerly` is new altogether, and once a sample has been counted for it, `formerly` can't join the two.
- Whether a name is still known, and which statements are still kept, goes by the start's clock, or by the windows' hour if that's later. So traffic that expired while the collector was down has expired. A hidden peer is known if any sample was counted for it in the window, even one that added no bytes.
- A final statement keeps its name through a rename, and that name still finds it, even if a new peer has taken the name.
- When `formerly` does nothing, the former name's statements stay with that name. Only the start that first lists the peer warns of it, even on an empty data folder, since the new name is known from then on.
- A start in a later month leaves the month that it finds under the former name, as it does every final month.
- A name has another peer's statements if `statement MONTH NAME` finds one, in any kept month, that isn't the renamed peer's own. So a peer can take back its own former name, but no other can be renamed to it while a final statement bears it.
- A name that a peer had only between two renames finds just the final statements that bear it.
- A hidden peer that returns in breach under a new name gets a line for its flag, as it would under its old one.
- The windows never move back. If the clock does, they wait for it, and count new samples in their latest hour. While it's in any earlier hour, the log gets a warning at a start, a second later, and then every 30 seconds. So a clock that's wrongly set ahead expires history for good, and makes months final or drops them early. There's to be no way to recover from that, but an empty data folder.
- When the windows can't follow the clock, as on a full disk or after a clock that was set ahead is corrected, the dashboard still gets the last figures, however old. Only `hour` and the log give that away.
- A statement's `limit` and `breach` stand still while its peer is out of the roster, and follow `status` again if it returns in that month, even with no further sample. A start is in a later month if its clock says so.
- The month of the upgrade has only the samples counted since, and nothing marks it as partial but its `days` and `hours_measured`.
- A statement has every interface that its peer had in the month, and a month has every name, so a reply can exceed a roster's quotas. At many times those, dashboards that keep asking for it can crowd out a burst of samples.
- In a `statement` query, as in `status`, a word that couldn't be a peer's name is a `bad_query`, and so is an extra word.
- A sample that's malformed, wrongly signed, for an unlisted interface, a duplicate or older is dropped, and so is one that can't be queued or saved. Each reason is logged at most once a minute. One that overflows the socket's buffer, or is still queued at a stop, is dropped with no line. A datagram of any size but 76 bytes is malformed.
- A first sample, a wrap, a reset, a rename, a `formerly` that matches nobody or a breach change is saved along with its line for the log. If a failing disk or a stop holds the line up, it's written later. A stop just after it was written may repeat it. A flag that has changed back by the time its line is due, as can happen during a start, gets no line.
- Queries are answered one at a time, in order, and leave the collector about half of the core. When memory is short they wait for it, and a dashboard that stops reading a large reply is cut off after 2 seconds. A connection that's silent for a minute is closed.
- A roster has at most 1,000 peers and 10,000 interfaces, and lists none twice. A name is 1 to 64 letters, digits, hyphens, underscores or dots. A limit is at least 1, with at most two decimal places.
- A start that's refused exits with 2 even if it couldn't have listened. One that can't listen still creates an empty data folder if there's none, and leaves any held-up lines for the next start.
- On a full disk the server starts and answers from what it saved, unless the roster has changed. Then it exits, and doesn't go on with the old one.
