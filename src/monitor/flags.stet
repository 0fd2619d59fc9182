// Finds which flags a change to the state has begun or ended, for the log.
part of monitor

// The dashboard began or ceased to show a flag for a peer.
pub data BreachChange { peer: Name, is_breach: Bool }

fn Monitor.flagged(self) -> Set<Name> {
  claim every name: Name { result.has(name) == @is_flagged(name) }

  var names = Set<Name>()
  for at, agreement in @roster.peers {
    invariant every name: Name {
      names.has(name) == (@roster.peers[..at].any(done => done.name == name) and @is_flagged(name))
    }

    if @peers.get(agreement.name) is some(peer) and peer.streak.is_breach() {
      names.add(agreement.name)
    }
  }

  names
}

fn changes_between(before: Set<Name>, after: Set<Name>) -> List<BreachChange> {
  claim every change: BreachChange {
    result.has(change)
      == (after.has(change.peer) == change.is_breach
        and before.has(change.peer) != change.is_breach)
  }

  var changes = List<BreachChange>()
  for peer in before {
    invariant every change: BreachChange {
      changes.has(change)
        == (not change.is_breach
          and before.has(change.peer)
          and not after.has(change.peer)
          and not _rest.has(change.peer))
    }

    if not after.has(peer) { changes.push(BreachChange { peer, is_breach: false }) }
  }

  spec ended = changes
  for peer in after {
    invariant every change: BreachChange {
      changes.has(change)
        == (ended.has(change)
          or (change.is_breach
            and after.has(change.peer)
            and not before.has(change.peer)
            and not _rest.has(change.peer)))
    }

    if not before.has(peer) { changes.push(BreachChange { peer, is_breach: true }) }
  }

  changes
}

// ## Terms for the claims

// A peer that isn't in the roster has no flag, whatever its streak.
pub spec fn Monitor.is_flagged(self, name: Name) -> Bool {
  @roster.lists(name) and @peers.get(name) is some(peer) and peer.streak.length >= 721
}

// `changes` has each flag that changed, and no other.
pub spec fn are_changes_of(changes: [BreachChange], before: Monitor, after: Monitor) -> Bool {
  every change: BreachChange {
    changes.has(change)
      == (after.is_flagged(change.peer) == change.is_breach
        and before.is_flagged(change.peer) != change.is_breach)
  }
}
