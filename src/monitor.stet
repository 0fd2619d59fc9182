// The whole state, and the rules that change it. Nothing here waits or reads the clock, since a
// restart runs the same changes again.
import bytes { Bytes }
import json { Json }
import u128 { U128 }
import ./counters { Meter, Reading, Step }
import ./roster { Agreement, Interface, Limit, Name, Roster }
import ./traffic { Traffic }
import ./window { Hour, Measure, Window }

pub data Sample { interface: Interface, reading: Reading }

data Peer { window: Window }

// One of a peer's interfaces. `last_heard` is when its newest reading arrived.
data Link { peer: Name, meter: Meter, last_heard: Moment? = none }

pub type Monitor {
  pub readonly roster: Roster = Roster { peers: [] },
  pub readonly hour: Hour = 0,
  // It also has peers that have left the roster, until their windows are empty. So a misspelled
  // name doesn't cost a month of history.
  peers: Map<Name, Peer> = Map(),
  links: Map<Interface, Link> = Map(),
}

pub Monitor is Bytes

pub fn Monitor.new() -> Monitor { Monitor {} }

// ## Changes

pub fn Monitor.set_roster(edit self, roster: Roster) {
  var links = Map<Interface, Link>()
  for agreement in roster.peers {
    _ = @peers.get_or_insert(agreement.name, Peer { window: Window.new() })
    for interface in agreement.interfaces {
      // An interface that moves starts afresh, so that its last peer's bytes don't move with it.
      links[interface] = if @links.get(interface) is some(link) and link.peer == agreement.name {
        link
      } else {
        Link { peer: agreement.name, meter: Meter.new() }
      }
    }
  }

  @links = links
  @roster = roster
}

// Slides the windows forward. If the clock has gone back, they wait for it to catch up.
pub fn Monitor.advance(edit self, hour: Hour) {
  if hour <= @hour { return }
  @hour = hour
  for _, edit peer in @peers { peer.window.forget_expired(hour) }

  listed = Set.of(@roster.peers.map(agreement => agreement.name))
  @peers.retain((name, peer) => listed.has(name) or not peer.window.is_empty())
}

pub data Recorded { peer: Name, step: Step }

// Returns none if the sample's interface isn't in the roster.
pub fn Monitor.record(edit self, sample: Sample, arrived: Moment) -> Recorded? {
  spec before = old self

  // The sample is compared with the newest one from its own interface.
  claim match before.links.get(sample.interface) {
    none => result is none
    some(link) => result is some(recorded)
      and recorded.peer == link.peer
      and counters.follows_rule(link.meter.newest, sample.reading, recorded.step)
  }

  claim every interface: Interface {
    @newest(interface)
      == if interface == sample.interface
          and result is some(recorded)
          and recorded.step is not :stale {
            sample.reading
          } else {
            before.newest(interface)
          }
  }

  // Its delta goes to that peer, in the current hour, and nothing else is added anywhere.
  claim every name: Name {
    every hour: Int {
      every measure: Measure {
        @after(name, hour, measure)
          == before.after(name, hour, measure)
            + if @hour > hour { added(result, name, measure) } else { 0 }
      }
    }
  }

  edit link = @links.get(sample.interface) else return none
  step = link.meter.read(sample.reading)
  if step is not :stale { link.last_heard = arrived }
  if step.delta() is some(delta) {
    edit peer = @peers.get(link.peer) else panic("a link's peer is in the roster")
    peer.window.add(@hour, delta)
  }

  Recorded { peer: link.peer, step }
}

spec fn Monitor.newest(self, interface: Interface) -> Reading? {
  (try @links.get(interface)).meter.newest
}

spec fn Monitor.after(self, name: Name, hour: Int, measure: Measure) -> Int {
  if @peers.get(name) is some(peer) { peer.window.after(hour, measure) } else { 0 }
}

spec fn added(outcome: Recorded?, name: Name, measure: Measure) -> Int {
  if outcome is some(recorded) and recorded.peer == name and recorded.step.delta() is some(delta) {
    window.amount(Traffic.of(delta), measure)
  } else {
    0
  }
}

// ## Reports

pub data InterfaceStatus { router: u32, index: u32, last_heard: Moment? }

pub data PeerStatus {
  name: Name,
  limit: Limit,
  in_bytes: U128,
  out_bytes: U128,
  ratio: F64?,
  interfaces: List<InterfaceStatus>,
}

pub data Report { peers: List<PeerStatus> }

InterfaceStatus is Json { writes_null = true }
PeerStatus is Json { writes_null = true }
Report is Json

pub type Query = all | one(Name)

// Returns none for a peer that isn't in the roster.
pub fn Monitor.report(self, query: Query) -> Report? {
  peers: List<PeerStatus> = match query {
    :all => @roster.peers.map(agreement => @status(agreement))
    :one(name) => [@status(try @roster.peers.first_where(agreement => agreement.name == name))]
  }

  Report { peers }
}

fn Monitor.status(self, agreement: Agreement) -> PeerStatus {
  claim result.in_bytes.value() == @after(agreement.name, @hour - 720, :inbound)
  claim result.out_bytes.value() == @after(agreement.name, @hour - 720, :outbound)

  peer = @peers.get(agreement.name) else panic("every peer in the roster has a window")
  total = peer.window.total(@hour)
  PeerStatus {
    name: agreement.name,
    limit: agreement.limit,
    in_bytes: total.inbound,
    out_bytes: total.outbound,
    ratio: total.ratio(),
    interfaces: agreement.interfaces.map(interface => @interface_status(interface)),
  }
}

fn Monitor.interface_status(self, interface: Interface) -> InterfaceStatus {
  link = @links.get(interface) else panic("every interface in the roster has a link")
  InterfaceStatus { router: interface.router, index: interface.index, last_heard: link.last_heard }
}
