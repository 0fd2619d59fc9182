// The whole state. Its parts have the rules that change it and report on it. Nothing in them waits
// or reads the clock, since a restart runs the same changes again.
part monitor/rosters, monitor/renames, monitor/hours, monitor/samples
part monitor/expiry, monitor/flags, monitor/standings, monitor/reports
part monitor/terms, proofs/whole_start

import bytes { Bytes }
import json { Json }
import time { YearMonth }
import u128 { U128 }
import ./breach { Evaluation, Streak }
import ./calendar { month_of }
import ./counters { Meter, Reading, Step }
import ./ledger { age, Ledger, StatementQuery, Statements }
import ./outbox { Outbox }
import ./roster { Agreement, has_unique_names, Interface, Limit, Name, Rename, Roster }
import ./statement { Standing }
import ./traffic { Traffic }
import ./window { Hour, Measure, Window }

data Peer { window: Window, streak: Streak }

// One of a peer's interfaces. `last_heard` is when its newest reading arrived.
data Link { peer: Name, meter: Meter, last_heard: Moment? = none }

pub type Monitor {
  pub readonly roster: Roster = Roster { peers: [] },
  pub readonly hour: Hour = 0,
  // It also has peers that have left the roster, until their traffic expires. So a misspelled
  // name doesn't cost a month of history.
  peers: Map<Name, Peer> = Map(),
  links: Map<Interface, Link> = Map(),
  // The meters of interfaces that have left the roster or were never in it, in case they join it.
  unlisted: Map<Interface, Meter> = Map(),
  pub outbox: Outbox = Outbox.new(),
  pub readonly ledger: Ledger = Ledger.new(),
}
  // Every listed peer has a window, and every listed interface has a link.
  claim every agreement in @roster.peers {
    @peers.has(agreement.name) and every interface in agreement.interfaces { @links.has(interface) }
  }

  // An interface only counts for a peer that the roster gives it to.
  // allow(slow-guard): It's only tested as a snapshot is loaded, and a roster has quotas.
  claim every interface, link in @links { @roster.gives(interface, link.peer) }

pub Monitor is Bytes {
  is_saved = true
  unlisted as "retired"
}

pub fn Monitor.new() -> Monitor { Monitor {} }

fn Monitor.meter(self, interface: Interface) -> Meter {
  if @links.get(interface) is some(link) { return link.meter }
  @unlisted.get(interface) else Meter.new()
}
