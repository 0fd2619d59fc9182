type Peer = acme | bolt | crux

test "the net changes are just the flags that differ afterward" (
  at_first: List<Peer>,
  flips: List<Peer>,
) {
  before = Set.of(at_first)
  var after = copy before, changes = List<BreachChange>()
  for peer in flips {
    is_breach = after.add(peer)
    if not is_breach { after.swap_remove(peer) }
    changes.push(BreachChange { peer: peer.name, is_breach })
  }

  expect net_changes(changes).sorted_by(change => change.peer[..])
    == Peer.all
      .filter(peer => before.has(peer) != after.has(peer))
      .map(peer => BreachChange { peer: peer.name, is_breach: after.has(peer) })
}
