# Notes

## Rules that must always hold
1. No phantom traffic: whatever reboots, wraps, or arrives late or twice, a peer is never charged more bytes than its interfaces carried.
2. A newer sample adds the new count minus the old, modulo 2^64, or after a reboot the new count alone. A duplicate or older sample adds nothing.
3. A peer's totals are exactly the bytes counted for it in the last thirty days, and never overflow.
4. A peer is flagged exactly when 721 or more evaluations that weren't blind have been made since the last that was within the limit it has now. So its earlier limits make no difference, and an hour in which nothing was counted for it never brings it closer to a flag.
5. A restart or a crash loses nothing that a status or a statement has shown, and counts nothing twice.
6. Only the operator's routers can change a total.
7. Each byte counted for a peer is in just one of its statements, and there in one day and one interface. So the days add up exactly to the totals, and so do the interfaces.
8. A final statement never changes until it's dropped, whatever happens to the roster or the clock.
9. A rename alone changes no total, count or flag, loses no traffic, and never joins two peers' traffic. It happens once, however often the collector restarts or crashes.
10. A start that's refused, or can't listen, changes nothing.
11. A peer that returns after its traffic has expired inherits no count or flag, whenever the collector was down.
12. The warning about the clock is given only when the clock really is behind the windows.

## Other rules
These are the ones that neither SPEC.md nor README.md gives.

### Samples
- A sample with a lower epoch is an older one. A router whose epochs can't keep growing, such as a replacement that counts its boots from 1, needs a new router number.
- A counter that's cleared with no new epoch is a wrap, and adds nearly 2^64 bytes. Each wrap is logged with the bytes that it added.
- An interface's newest sample is remembered for good, even one that it sent while unlisted, so a duplicate or older one never becomes its baseline. Once 100,000 unlisted interfaces are remembered, a further one isn't until it has been listed.
- A sample carries no time. So if a baseline is late or replayed, and was taken before the interface joined its peer, the peer is charged for the time between. That takes a sample which the collector never got. Those bytes really passed, and are counted once.
- A sample's arrival is when it leaves the queue to be saved, by the collector's clock, so a slow disk makes it later. After an outage, all of the missed traffic lands in the hour of the next arrival, even if it's more than thirty days' worth.
- A sample that's malformed, wrongly signed, for an unlisted interface, a duplicate or older is dropped, and so is one that can't be queued or saved. Each reason is logged at most once a minute. One that's still queued at a stop is dropped with no line. A datagram of any size but 76 bytes is malformed.

### Evaluations
- Traffic in only one direction exceeds every limit. No traffic exceeds none, and nor does a ratio that's exactly at the limit. A new peer is evaluated on the hours that it has.
- Hours that the collector was down for get no evaluation. They neither count toward a breach nor clear one, and a single evaluation is made when it's back. That one is blind, unless a sample was counted in the hour just before.
- A start takes up a changed limit before it begins a new hour. So a count that the change leaves at 721 may first be shown as 722.
- A count that an earlier build saved has no ratios. Its evaluations are taken to exceed the saved limit and any lower one, and no higher one. Earlier ones exceed none.

### Hidden and renamed peers
- A hidden peer is still evaluated, with nothing counted for it, but the log follows the dashboard: a flag ends when its peer leaves, and begins if the peer returns in breach, under either name.
- A hidden peer is known if any sample was counted for it in the window, even one that added no bytes.
- Which names are known, which statements are kept and which month a start is in all go by the start's clock, or by the windows' hour if that's later. So traffic that expired while the collector was down has expired, and a rename in a later month leaves the month that it finds under the former name.
- When `formerly` does nothing, the former name's statements stay with that name. Only the start that first lists the peer warns of it, even on an empty data folder, since the new name is known from then on.
- A name finds the final statements that bear it, even if a new peer has taken the name since. A name that a peer had only between two renames finds no others.
- A name has another peer's statements if `statement MONTH NAME` finds one, in any kept month, that isn't the renamed peer's own. So a peer can take back its own former name, but no other can be renamed to it while a final statement bears it.

### Statements and queries
- A statement's `limit` and `breach` follow `status` again if its hidden peer returns in that month, even with no further sample.
- Nothing marks the month in which statements began as partial, but its `days` and `hours_measured`.
- A statement has every interface that its peer had in the month, and a month has every name, so a reply can exceed a roster's quotas. At many times those, dashboards that keep asking for it can crowd out a burst of samples.
- In any query, a word that couldn't be a peer's name is a `bad_query`, and so is an extra word.
- Queries are answered one at a time, in order, and leave the collector about half of the core. When memory is short they wait for it, and a dashboard that stops reading a large reply is cut off after 2 seconds. A connection that's silent for a minute is closed.

### The log
- A first sample, a wrap, a reset, a rename, a `formerly` that matches nobody or a breach change is saved along with its line. That line may be repeated if the server stops just after writing it. It isn't tried again if standard error can't take it, so it's then lost for good.
- A flag that has changed back by the time its line is due, as can happen during a start, gets no line.
- While the clock is in any hour before the windows', the log gets a warning at a start, a second later, and then every 30 seconds.

### Starts
- A roster has at most 1,000 peers and 10,000 interfaces, and lists none twice. A name is 1 to 64 letters, digits, hyphens, underscores or dots. A limit is at least 1, with at most two decimal places.
- A start that's refused exits with 2 even if it couldn't have listened. One that can't listen still creates an empty data folder if there's none, and leaves any held-up lines for the next start.
- On a full disk the server starts and answers from what it saved, unless the roster has changed. Then it exits, and doesn't go on with the old one.
