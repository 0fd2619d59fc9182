// Keeps the limit and the flag in each current statement in step with `status`.
part of monitor

fn Peer.standing(self) -> Standing {
  claim result.limit == @streak.limit and result.is_breach == (@streak.length >= 721)

  Standing { limit: @streak.limit, is_breach: @streak.is_breach() }
}

// Gives this month's statements the limits and flags that `status` has now. It has none for a peer
// that has left the roster.
fn Monitor.update_standings(edit self) {
  claim @has_updated_standings(old @ledger)
  claim identical(self, Monitor { ..old self, ledger: @ledger })

  spec before = @ledger
  for at, agreement in @roster.peers {
    invariant every month: YearMonth {
      every name: Name {
        if month == month_of(@hour)
            and @roster.peers[..at].any(done => done.name == name)
            and before.get(month, name) is some(earlier) {
          @ledger.get(month, name) is some(later)
            and later.has_traffic_of(earlier)
            and later.standing == @peers.get(name)?.standing()
        } else {
          identical(@ledger.get(month, name), before.get(month, name))
        }
      }
    }

    peer = @peers.get(agreement.name) else panic("every peer in the roster has a window")
    @ledger.set_standing(@hour, agreement.name, peer.standing())
  }
}

// ## Terms for the claims

// Of the months that are kept, just the current one has changed, and only in that each listed
// peer's statement has its status's limit and flag.
spec fn Monitor.has_updated_standings(self, before: Ledger) -> Bool {
  opaque

  every month: YearMonth {
    every name: Name {
      if age(month, @hour) > 12 {
        @ledger.get(month, name) is none
          or identical(@ledger.get(month, name), before.get(month, name))
      } else if month == month_of(@hour)
          and @roster.lists(name)
          and before.get(month, name) is some(earlier) {
        @ledger.get(month, name) is some(later)
          and later.has_traffic_of(earlier)
          and later.standing == @peers.get(name)?.standing()
      } else {
        identical(@ledger.get(month, name), before.get(month, name))
      }
    }
  }
}
