// Takes up a roster: its peers, their limits and their interfaces.
part of monitor

// `now` is the clock's hour, which the windows may not have reached yet.
pub fn Monitor.set_roster(edit self, roster: Roster, now: Hour) -> List<BreachChange> {
  spec before = old self

  claim @roster == roster and @hour == before.hour and @outbox == before.outbox
  claim are_changes_of(result, before, self)

  // Only traffic that has expired is lost, and no interface forgets which samples it has had.
  claim keeps_unexpired(before, self, now)
  claim every name: Name {
    has_same_window(before.known_peer(name, now), @peers.get(name))
  }

  claim every interface: Interface { @newest(interface) == before.newest(interface) }

  claim every name: Name {
    if not roster.lists(name) { @peers.get(name) == before.known_peer(name, now) }
  }

  claim if has_unique_names(roster.peers) {
    every agreement in roster.peers {
      has_taken_limit(
        before.known_peer(agreement.name, now),
        @peers.get(agreement.name),
        agreement.limit,
      )
    }
  }

  claim every interface, link in @links { is_kept_or_new(before.links.get(interface), link) }

  claim has_stated(before, self, [])
  claim if before.ledger.is_balanced() { @ledger.is_balanced() }

  // A start in a later month doesn't reach back.
  claim if month_of(now) > month_of(@hour) {
    identical(@ledger, before.ledger)
  } else {
    @has_updated_standings(before.ledger)
  }

  were_flagged = @flagged()
  @forget_unknown_peers(now)
  links = @links_for(roster)
  add_or_rejudge(edit @peers, roster.peers)
  remember_meters(edit @unlisted, @links)
  @unlisted.retain((interface, _) => not links.has(interface))
  @links = links
  @roster = roster

  // If the windows' month has ended, this roster was no part of it.
  if month_of(now) <= month_of(@hour) { @update_standings() }
  changes_between(were_flagged, @flagged())
}

// Adds each peer that's new, and judges each other one's past by its listed limit.
fn add_or_rejudge(edit peers: Map<Name, Peer>, agreements: [Agreement]) {
  spec before = old peers
  for at, agreement in agreements {
    invariant every name: Name { has_same_window(before.get(name), peers.get(name)) }
    invariant every done in agreements[..at] { peers.has(done.name) }
    invariant every name: Name {
      if not agreements[..at].any(done => done.name == name) { peers.get(name) == before.get(name) }
    }

    invariant if has_unique_names(agreements) {
      every done in agreements[..at] {
        has_taken_limit(before.get(done.name), peers.get(done.name), done.limit)
      }
    }

    if edit peers.get(agreement.name) is some(peer) {
      peer.streak.set_limit(agreement.limit)
    } else {
      peers[agreement.name] = Peer { window: Window.new(), streak: Streak.new(agreement.limit) }
    }
  }
}

fn remember_meters(edit unlisted: Map<Interface, Meter>, links: Map<Interface, Link>) {
  claim every interface: Interface {
    unlisted.get(interface) == (links.get(interface)?.meter else (old unlisted).get(interface))
  }

  for interface, link in links { unlisted[interface] = link.meter }
}

fn Monitor.links_for(self, roster: Roster) -> Map<Interface, Link> {
  claim every agreement in roster.peers {
    every interface in agreement.interfaces { result.has(interface) }
  }

  claim every interface, link in result {
    roster.gives(interface, link.peer) and link == @link_for(interface, link.peer)
  }

  var links = Map<Interface, Link>()
  for agreement in roster.peers {
    for interface in agreement.interfaces {
      links[interface] = @link_for(interface, agreement.name)
    }
  }

  links
}

// An interface that moves needs a new baseline, or its last peer's bytes would move with it.
fn Monitor.link_for(self, interface: Interface, peer: Name) -> Link {
  if @links.get(interface) is some(link) and link.peer == peer { return link }
  Link { peer, meter: @meter(interface).interrupted() }
}

// ## Terms for the claims

spec fn has_same_window(before: Peer?, after: Peer?) -> Bool {
  match before {
    some(earlier) => after is some(peer) and peer.window == earlier.window
    none => if after is some(peer) { peer.window.is_empty() } else { true }
  }
}

// The peer's past is judged by this limit now. A new peer has none.
spec fn has_taken_limit(before: Peer?, after: Peer?, limit: Limit) -> Bool {
  after is some(peer) and match before {
    some(earlier) => breach.was_rejudged(earlier.streak, peer.streak, limit)
    none => peer.streak == Streak.new(limit)
  }
}

// A link that stays with its peer is untouched, and any other waits for a baseline.
spec fn is_kept_or_new(before: Link?, link: Link) -> Bool {
  if before is some(earlier) and earlier.peer == link.peer {
    link == earlier
  } else {
    link.meter.is_interrupted and link.last_heard is none
  }
}
