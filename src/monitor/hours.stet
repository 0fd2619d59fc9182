// Begins an hour.
part of monitor

// Begins a later hour, which evaluates each peer and slides its window. If the clock has gone back,
// this waits for it to catch up.
//
// Hours that were skipped get no evaluation, since their traffic hasn't been reported yet. So
// neither downtime nor a jump of the clock can count toward a breach.
pub fn Monitor.advance(edit self, hour: Hour) -> List<BreachChange> {
  spec before = old self

  claim @hour == max(hour, before.hour)
  claim are_changes_of(result, before, self)
  claim if hour <= before.hour { identical(self, before) }
  claim if hour > before.hour {
    every name, peer in @peers {
      before.peers.get(name) is some(earlier) and has_begun_hour(earlier, peer, hour)
    }
  }

  // An hour in which nothing was counted for a peer never brings it closer to a flag, under the
  // limit that it has or any other.
  claim spares_unmeasured(before, self, hour - 1)

  // No peer loses bytes that are still in its window, even one that has left the roster.
  claim has_gained(before, self, [])

  claim has_stated(before, self, [])
  claim if before.ledger.is_balanced() { @ledger.is_balanced() }
  claim if hour > before.hour { @has_updated_standings(before.ledger) }
  claim every month: YearMonth {
    every name: Name {
      if hour > before.hour and age(month, hour) > 12 { @ledger.get(month, name) is none }
    }
  }

  // No listed peer is forgotten, and no baseline changes.
  claim every agreement in before.roster.peers {
    if before.peers.has(agreement.name) { @peers.has(agreement.name) }
  }

  claim identical(self, Monitor { ..before, hour: @hour, peers: @peers, ledger: @ledger })

  if hour <= @hour { return [] }
  @hour = hour

  were_flagged = @flagged()
  for _, edit peer in @peers { peer.begin_hour(hour) }
  @forget_unknown_peers(hour)
  @ledger.forget_expired(hour)
  @update_standings()
  changes_between(were_flagged, @flagged())
}

fn Peer.begin_hour(edit self, hour: Hour) {
  claim has_begun_hour(old self, self, hour)

  ended = hour - 1
  @streak.evaluate(Evaluation {
    total: @window.total(ended),
    is_blind: not @window.has_samples_in(ended),
  })

  @window.forget_expired(hour)
}

// ## Terms for the claims

// The peer was evaluated once, on the 720 hours before this one, and its window lost nothing that
// is still in it.
spec fn has_begun_hour(before: Peer, after: Peer, hour: Hour) -> Bool {
  breach.was_evaluated(
    before.streak,
    after.streak,
    inbound: before.window.counted_since(hour - 721, :inbound),
    outbound: before.window.counted_since(hour - 721, :outbound),
    is_blind: before.window.counted_since(hour - 2, :samples)
      == before.window.counted_since(hour - 1, :samples),
  )
    and every start: Int {
      every measure: Measure {
        if start >= hour - 720 {
          after.window.counted_since(start, measure) == before.window.counted_since(start, measure)
        }
      }
    }
}

// No count is higher for a peer that had no sample counted in this hour.
spec fn spares_unmeasured(before: Monitor, after: Monitor, hour: Int) -> Bool {
  every name, peer in after.peers {
    if not before.was_measured(name, hour) {
      before.peers.get(name) is some(earlier)
        and peer.streak.length <= earlier.streak.length
        and every limit: Limit {
          peer.streak.count_under(limit) <= earlier.streak.count_under(limit)
        }
    }
  }
}

// Whether any sample was counted for the peer in this hour.
spec fn Monitor.was_measured(self, name: Name, hour: Int) -> Bool {
  @counted_since(name, hour - 1, :samples) > @counted_since(name, hour, :samples)
}
