# Notes

## Open questions
- **Does a limit apply in both directions?** The spec speaks of the "in/out ratio", and of traffic that's "too lopsided". Here a limit of 2 is exceeded when either direction carries more than twice the other.
- **What makes a sample "older" when its epoch differs?** A late sample from before a reboot mustn't be taken for another reboot. Here epochs only grow, so a lower one is older. A router that can't keep to that, such as a replacement that counts its boots from 1, needs a new router number.
- **Can a counter be cleared without a new epoch?** By the spec's rule that is a wrap, and adds nearly 2^64 bytes. The rule is followed as written, so a router has to raise an interface's epoch whenever it clears its counters. Each wrap is logged with the bytes that it added.
- **What is the operator's binary format?** The spec doesn't give it, so README.md defines one.

## Rules that must always hold
1. No phantom traffic: whatever reboots, wraps, or arrives late or twice, a peer is never charged more bytes than its interfaces carried.
2. A newer sample adds the new count minus the old, modulo 2^64, or after a reboot the new count alone. A duplicate or older sample adds nothing.
3. A peer's totals are exactly its bytes of the last thirty days, and never overflow.
4. A peer is flagged only if every evaluation for a whole window exceeded its limit, and then it is flagged.
5. A restart or a crash loses nothing that the dashboard has shown, and counts nothing twice.
6. Only the operator's routers can change a total.
