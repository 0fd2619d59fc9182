// The terms that the claims of several parts use. The server doesn't call any of this.
part of monitor

// What the peer's window has for the hours after this one.
spec fn Monitor.counted_since(self, name: Name, hour: Int, measure: Measure) -> Int {
  if @peers.get(name) is some(peer) { peer.window.counted_since(hour, measure) } else { 0 }
}

spec fn Monitor.newest(self, interface: Interface) -> Reading? { @meter(interface).newest }

// The peer's count is 0, and would be under any other limit.
pub spec fn Monitor.has_no_count(self, name: Name) -> Bool {
  @peers.get(name) is some(peer)
    and peer.streak.length == 0
    and every limit: Limit { peer.streak.count_under(limit) == 0 }
}

spec fn added(outcome: Recorded?, name: Name, measure: Measure) -> Int {
  if outcome is some(recorded) and recorded.peer == name and recorded.step.delta() is some(delta) {
    window.amount(Traffic.of(delta), measure)
  } else {
    0
  }
}

// Within the later state's window, each peer has gained just these deltas, all in its last hour.
pub spec fn has_gained(before: Monitor, after: Monitor, outcomes: [Recorded?]) -> Bool {
  every name: Name {
    every hour: Int {
      every measure: Measure {
        if hour >= after.hour - 720 {
          after.counted_since(name, hour, measure)
            == before.counted_since(name, hour, measure)
              + if after.hour > hour { outcomes.sum(each => added(each, name, measure)) } else { 0 }
        }
      }
    }
  }
}

// Each peer's statement for the current month has gained just these deltas, and no other statement
// that's kept has changed at all.
pub spec fn has_stated(before: Monitor, after: Monitor, outcomes: [Recorded?]) -> Bool {
  every name: Name {
    every measure: Measure {
      after.ledger.total(month_of(after.hour), name, measure)
        == before.ledger.total(month_of(after.hour), name, measure)
          + outcomes.sum(each => added(each, name, measure))
    }
  }
    and every month: YearMonth {
      every name: Name {
        if month != month_of(after.hour) and age(month, after.hour) <= 12 {
          identical(after.ledger.get(month, name), before.ledger.get(month, name))
        }
      }
    }
}
