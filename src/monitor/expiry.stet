// Decides which peers are still known. `now` is the clock's hour, which the windows may not have
// reached yet.
part of monitor

// The peers that are listed, and the hidden ones whose traffic hasn't expired.
fn Monitor.known_names(self, now: Hour) -> Set<Name> {
  claim every name: Name { result.has(name) == @is_known(name, now) }

  var known = Set.of(@roster.peers.map(agreement => agreement.name))
  for name, peer in @peers {
    if not known.has(name) and not peer.window.has_expired(max(now, @hour)) { known.add(name) }
  }

  known
}

// A name that's listed again after this is a new peer's.
fn Monitor.forget_unknown_peers(edit self, now: Hour) {
  spec before = old self

  claim every name: Name { @peers.get(name) == before.known_peer(name, now) }
  claim keeps_unexpired(before, self, now)
  claim identical(self, Monitor { ..before, peers: @peers })

  known = @known_names(now)
  @peers.retain((name, _) => known.has(name))
}

// ## Terms for the claims

// The peer is listed, or is hidden with traffic that hasn't expired.
pub spec fn Monitor.is_known(self, name: Name, now: Hour) -> Bool {
  @roster.lists(name) or @counted_since(name, max(now, @hour) - 720, :samples) > 0
}

spec fn Monitor.known_peer(self, name: Name, now: Hour) -> Peer? {
  if @is_known(name, now) { @peers.get(name) } else { none }
}

// A start with this agreement finds no history for it, under either of its names.
pub spec fn Monitor.is_new(self, agreement: Agreement, now: Hour) -> Bool {
  not @is_known(agreement.name, now)
    and not (agreement.formerly is some(former) and @is_known(former, now))
}

// No peer has gained or lost anything in the hours that haven't expired.
pub spec fn keeps_unexpired(before: Monitor, after: Monitor, now: Hour) -> Bool {
  every name: Name {
    every hour: Int {
      every measure: Measure {
        if hour >= max(now, before.hour) - 720 {
          after.counted_since(name, hour, measure) == before.counted_since(name, hour, measure)
        }
      }
    }
  }
}
