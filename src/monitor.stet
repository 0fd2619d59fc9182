// The whole state, and the rules that change it. Nothing here waits or reads the clock, since a
// restart runs the same changes again.
part monitor/rosters, monitor/hours, monitor/flags, monitor/standings, renames, proofs/whole_start

import bytes { Bytes }
import json { Json }
import time { YearMonth }
import u128 { U128 }
import ./breach { Evaluation, Streak }
import ./calendar { month_of }
import ./counters { Meter, Reading, Step }
import ./ledger { age, Ledger, StatementQuery, Statements }
import ./outbox { Outbox }
import ./roster { Agreement, has_unique_names, Interface, Limit, Name, Rename, Roster }
import ./statement { Standing }
import ./traffic { Traffic }
import ./window { Hour, Measure, Window }

pub data Sample { interface: Interface, reading: Reading }

data Peer { window: Window, streak: Streak }

// One of a peer's interfaces. `last_heard` is when its newest reading arrived.
data Link { peer: Name, meter: Meter, last_heard: Moment? = none }

// A router may number its interfaces afresh without end, so only this many are remembered just for
// having sent a sample.
const max_unlisted = 10 * roster.max_interfaces

pub type Monitor {
  pub readonly roster: Roster = Roster { peers: [] },
  pub readonly hour: Hour = 0,
  // It also has peers that have left the roster, until their windows are empty. So a misspelled
  // name doesn't cost a month of history.
  peers: Map<Name, Peer> = Map(),
  links: Map<Interface, Link> = Map(),
  // The meters of interfaces that have left the roster or were never in it, in case they join it.
  unlisted: Map<Interface, Meter> = Map(),
  pub outbox: Outbox = Outbox.new(),
  pub readonly ledger: Ledger = Ledger.new(),
}
  // Every listed peer has a window, and every listed interface has a link.
  claim every agreement in @roster.peers {
    @peers.has(agreement.name) and every interface in agreement.interfaces { @links.has(interface) }
  }

  // An interface only counts for a peer that the roster gives it to.
  // allow(slow-guard): It's only tested as a snapshot is loaded, and a roster has quotas.
  claim every interface, link in @links { @roster.gives(interface, link.peer) }

pub Monitor is Bytes { unlisted as "retired" }

pub fn Monitor.new() -> Monitor { Monitor {} }

// ## Changes

// The peer's count is 0, and would be under any other limit.
pub spec fn Monitor.has_no_count(self, name: Name) -> Bool {
  @peers.get(name) is some(peer)
    and peer.streak.length == 0
    and every limit: Limit { peer.streak.count_under(limit) == 0 }
}

fn Monitor.meter(self, interface: Interface) -> Meter {
  if @links.get(interface) is some(link) { return link.meter }
  @unlisted.get(interface) else Meter.new()
}

pub data Recorded { peer: Name, step: Step }

// Returns none if the sample's interface isn't in the roster.
pub fn Monitor.record(edit self, sample: Sample, arrived: Moment) -> Recorded? {
  spec before = old self

  // The sample is compared with the newest one from its own interface.
  claim match before.links.get(sample.interface) {
    none => result is none
    some(link) => result is some(recorded)
      and recorded.peer == link.peer
      and counters.follows_rule(link.meter, sample.reading, recorded.step)
  }

  // Listed or not, no sample that has been seen can be taken for a new one later.
  claim if before.has_room_for(sample.interface) {
    @meter(sample.interface).has_passed(sample.reading)
  }

  claim every interface: Interface {
    @newest(interface)
      == if interface == sample.interface
          and before.has_room_for(interface)
          and not before.meter(interface).has_passed(sample.reading) {
            sample.reading
          } else {
            before.newest(interface)
          }
  }

  claim @unlisted.size <= max(before.unlisted.size, 100_000)

  // An unlisted sample is only remembered, a duplicate or older one leaves no trace, and any other
  // is when its interface was last heard.
  claim match result {
    none => self == Monitor { ..before, unlisted: @unlisted }
    some(recorded) if recorded.step is :stale => self == before
    some(recorded) => @links.get(sample.interface) is some(link)
      and link.peer == recorded.peer
      and link.last_heard == arrived
      and not link.meter.is_interrupted
  }

  claim every other: Interface {
    other == sample.interface or @links.get(other) == before.links.get(other)
  }

  // Its delta goes to that peer, in the current hour, and nothing else is added anywhere.
  claim every name: Name {
    every hour: Int {
      every measure: Measure {
        @counted_since(name, hour, measure)
          == before.counted_since(name, hour, measure)
            + if @hour > hour { added(result, name, measure) } else { 0 }
      }
    }
  }

  // A counted sample goes in that peer's statement too, and no other sample is in any.
  claim if result is some(recorded) and recorded.step.delta() is not none {
    @peers.get(recorded.peer) is some(peer)
      and ledger.was_entered(
        before.ledger,
        @ledger,
        @hour,
        recorded.peer,
        peer.standing(),
        sample.interface,
        recorded.step,
      )
  } else {
    identical(@ledger, before.ledger)
  }

  claim has_stated(before, self, [result])
  claim if before.ledger.is_balanced() { @ledger.is_balanced() }

  // Only an evaluation can change a flag.
  claim @hour == before.hour and @roster == before.roster and @outbox == before.outbox
  claim every name: Name { @peers.get(name)?.streak == before.peers.get(name)?.streak }

  edit link = @links.get(sample.interface) else {
    if @unlisted.has(sample.interface) or @unlisted.size < max_unlisted {
      _ = @unlisted.get_or_insert(sample.interface, Meter.new()).read(sample.reading)
    }

    return none
  }

  step = link.meter.read(sample.reading)
  if step is not :stale { link.last_heard = arrived }
  if step.delta() is some(delta) {
    edit peer = @peers.get(link.peer) else panic("a link's peer is in the roster")
    peer.window.add(@hour, delta)
    @ledger.add(@hour, link.peer, peer.standing(), sample.interface, step)
  }

  Recorded { peer: link.peer, step }
}

pub spec fn Monitor.peer_of(self, interface: Interface) -> Name? { @links.get(interface)?.peer }

spec fn Monitor.has_room_for(self, interface: Interface) -> Bool {
  @links.has(interface) or @unlisted.has(interface) or @unlisted.size < 100_000
}

spec fn Monitor.newest(self, interface: Interface) -> Reading? { @meter(interface).newest }

// What the peer's window has for the hours after this one.
spec fn Monitor.counted_since(self, name: Name, hour: Int, measure: Measure) -> Int {
  if @peers.get(name) is some(peer) { peer.window.counted_since(hour, measure) } else { 0 }
}

spec fn added(outcome: Recorded?, name: Name, measure: Measure) -> Int {
  if outcome is some(recorded) and recorded.peer == name and recorded.step.delta() is some(delta) {
    window.amount(Traffic.of(delta), measure)
  } else {
    0
  }
}

// Within the later state's window, each peer has gained just these deltas, all in its last hour.
pub spec fn has_gained(before: Monitor, after: Monitor, outcomes: [Recorded?]) -> Bool {
  every name: Name {
    every hour: Int {
      every measure: Measure {
        if hour >= after.hour - 720 {
          after.counted_since(name, hour, measure)
            == before.counted_since(name, hour, measure)
              + if after.hour > hour { outcomes.sum(each => added(each, name, measure)) } else { 0 }
        }
      }
    }
  }
}

// Each peer's statement for the current month has gained just these deltas, and no other statement
// that's kept has changed at all.
pub spec fn has_stated(before: Monitor, after: Monitor, outcomes: [Recorded?]) -> Bool {
  every name: Name {
    every measure: Measure {
      after.ledger.total(month_of(after.hour), name, measure)
        == before.ledger.total(month_of(after.hour), name, measure)
          + outcomes.sum(each => added(each, name, measure))
    }
  }
    and every month: YearMonth {
      every name: Name {
        if month != month_of(after.hour) and age(month, after.hour) <= 12 {
          identical(after.ledger.get(month, name), before.ledger.get(month, name))
        }
      }
    }
}

// ## Reports

pub data InterfaceStatus { router: u32, index: u32, last_heard: Moment? }

pub data PeerStatus {
  name: Name,
  limit: Limit,
  in_bytes: U128,
  out_bytes: U128,
  ratio: F64?,
  hours_over_limit: Size,
  breach: Bool,
  interfaces: List<InterfaceStatus>,
}

// `hour` is the start of the last hour in the totals, which is still running.
pub data Report { hour: Moment, peers: List<PeerStatus> }

InterfaceStatus is Json { writes_null = true }
PeerStatus is Json { writes_null = true }
Report is Json

pub type Query = all | one(Name)

// Returns none for a peer that isn't in the roster.
pub fn Monitor.report(self, query: Query) -> Report? {
  claim match query {
    :all => result is some(shown)
      and shown.peers.size == @roster.peers.size
      and every at, agreement in @roster.peers { @shows(shown.peers[at], agreement) }
    :one(name) => match result {
      none => not @roster.lists(name)
      some(shown) => shown.peers.size == 1 and any agreement in @roster.peers {
        agreement.name == name and @shows(shown.peers[0], agreement)
      }
    }
  }

  peers: List<PeerStatus> = match query {
    :all => @roster.peers.map(agreement => @status(agreement))
    :one(name) => [@status(try @roster.peers.first_where(agreement => agreement.name == name))]
  }

  Report { hour: window.start_of(@hour), peers }
}

pub fn Monitor.statements(self, query: StatementQuery) -> Statements? {
  // The current month is the windows' own, whatever the clock says.
  claim identical(result, @ledger.report(@hour, query))

  @ledger.report(@hour, query)
}

// The status has this peer's own totals, limit, count, flag and interfaces.
spec fn Monitor.shows(self, status: PeerStatus, agreement: Agreement) -> Bool {
  status.name == agreement.name
    and status.in_bytes.value() == @counted_since(agreement.name, @hour - 720, :inbound)
    and status.out_bytes.value() == @counted_since(agreement.name, @hour - 720, :outbound)
    and @peers.get(agreement.name) is some(peer)
    and status.limit == peer.streak.limit
    and status.hours_over_limit == peer.streak.length
    and status.breach == (peer.streak.length >= 721)
    and status.interfaces.size == agreement.interfaces.size
    and every at, interface in agreement.interfaces {
      status.interfaces[at].router == interface.router
        and status.interfaces[at].index == interface.index
        and status.interfaces[at].last_heard == @links.get(interface)?.last_heard
    }
}

fn Monitor.status(self, agreement: Agreement) -> PeerStatus {
  claim @shows(result, agreement)

  peer = @peers.get(agreement.name) else panic("every peer in the roster has a window")
  total = peer.window.total(@hour)
  PeerStatus {
    name: agreement.name,
    limit: peer.streak.limit,
    in_bytes: total.inbound,
    out_bytes: total.outbound,
    ratio: total.ratio(),
    hours_over_limit: peer.streak.length,
    breach: peer.streak.is_breach(),
    interfaces: agreement.interfaces.map(interface => @interface_status(interface)),
  }
}

fn Monitor.interface_status(self, interface: Interface) -> InterfaceStatus {
  link = @links.get(interface) else panic("every interface in the roster has a link")
  InterfaceStatus { router: interface.router, index: interface.index, last_heard: link.last_heard }
}
