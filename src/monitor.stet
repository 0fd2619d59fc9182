// The whole state, and the rules that change it. Nothing here waits or reads the clock, since a
// restart runs the same changes again.
part renames, proofs/whole_start

import bytes { Bytes }
import json { Json }
import time { YearMonth }
import u128 { U128 }
import ./breach { Evaluation, Streak }
import ./calendar { month_of }
import ./counters { Meter, Reading, Step }
import ./ledger { age, Ledger, StatementQuery, Statements }
import ./outbox { Outbox }
import ./roster { Agreement, has_unique_names, Interface, Limit, Name, Rename, Roster }
import ./statement { Standing }
import ./traffic { Traffic }
import ./window { Hour, Measure, Window }

pub data Sample { interface: Interface, reading: Reading }

data Peer { window: Window, streak: Streak }

fn Peer.standing(self) -> Standing {
  claim result.limit == @streak.limit and result.is_breach == (@streak.length >= 721)

  Standing { limit: @streak.limit, is_breach: @streak.is_breach() }
}

// One of a peer's interfaces. `last_heard` is when its newest reading arrived.
data Link { peer: Name, meter: Meter, last_heard: Moment? = none }

// A router may number its interfaces afresh without end, so only this many are remembered just for
// having sent a sample.
const max_unlisted = 10 * roster.max_interfaces

pub type Monitor {
  pub readonly roster: Roster = Roster { peers: [] },
  pub readonly hour: Hour = 0,
  // It also has peers that have left the roster, until their windows are empty. So a misspelled
  // name doesn't cost a month of history.
  peers: Map<Name, Peer> = Map(),
  links: Map<Interface, Link> = Map(),
  // The meters of interfaces that have left the roster or were never in it, in case they join it.
  unlisted: Map<Interface, Meter> = Map(),
  pub outbox: Outbox = Outbox.new(),
  pub readonly ledger: Ledger = Ledger.new(),
}
  // Every listed peer has a window, and every listed interface has a link.
  claim every agreement in @roster.peers {
    @peers.has(agreement.name) and every interface in agreement.interfaces { @links.has(interface) }
  }

  // An interface only counts for a peer that the roster gives it to.
  // allow(slow-guard): It's only tested as a snapshot is loaded, and a roster has quotas.
  claim every interface, link in @links { @roster.gives(interface, link.peer) }

pub Monitor is Bytes { unlisted as "retired" }

pub fn Monitor.new() -> Monitor { Monitor {} }

// ## Changes

// The dashboard began or ceased to show a flag for a peer.
pub data BreachChange { peer: Name, is_breach: Bool }

// A peer that isn't in the roster has no flag, whatever its streak.
pub spec fn Monitor.is_flagged(self, name: Name) -> Bool {
  @roster.lists(name) and @peers.get(name) is some(peer) and peer.streak.length >= 721
}

// The peer's count is 0, and would be under any other limit.
pub spec fn Monitor.has_no_count(self, name: Name) -> Bool {
  @peers.get(name) is some(peer)
    and peer.streak.length == 0
    and every limit: Limit { peer.streak.count_under(limit) == 0 }
}

// `changes` has each flag that changed, and no other.
pub spec fn are_changes_of(changes: [BreachChange], before: Monitor, after: Monitor) -> Bool {
  every change: BreachChange {
    changes.has(change)
      == (after.is_flagged(change.peer) == change.is_breach
        and before.is_flagged(change.peer) != change.is_breach)
  }
}

fn Monitor.flagged(self) -> Set<Name> {
  claim every name: Name { result.has(name) == @is_flagged(name) }

  var names = Set<Name>()
  for at, agreement in @roster.peers {
    invariant every name: Name {
      names.has(name) == (@roster.peers[..at].any(done => done.name == name) and @is_flagged(name))
    }

    if @peers.get(agreement.name) is some(peer) and peer.streak.is_breach() {
      names.add(agreement.name)
    }
  }

  names
}

fn changes_between(before: Set<Name>, after: Set<Name>) -> List<BreachChange> {
  claim every change: BreachChange {
    result.has(change)
      == (after.has(change.peer) == change.is_breach
        and before.has(change.peer) != change.is_breach)
  }

  var changes = List<BreachChange>()
  for peer in before {
    invariant every change: BreachChange {
      changes.has(change)
        == (not change.is_breach
          and before.has(change.peer)
          and not after.has(change.peer)
          and not _rest.has(change.peer))
    }

    if not after.has(peer) { changes.push(BreachChange { peer, is_breach: false }) }
  }

  spec ended = changes
  for peer in after {
    invariant every change: BreachChange {
      changes.has(change)
        == (ended.has(change)
          or (change.is_breach
            and after.has(change.peer)
            and not before.has(change.peer)
            and not _rest.has(change.peer)))
    }

    if not before.has(peer) { changes.push(BreachChange { peer, is_breach: true }) }
  }

  changes
}

// `now` is the clock's hour, which the windows may not have reached yet.
pub fn Monitor.set_roster(edit self, roster: Roster, now: Hour) -> List<BreachChange> {
  spec before = old self

  claim @roster == roster and @hour == before.hour and @outbox == before.outbox
  claim are_changes_of(result, before, self)

  // No total changes, and no interface forgets which samples it has had.
  claim has_gained(before, self, [])
  claim every name: Name { has_same_window(before.peers.get(name), @peers.get(name)) }
  claim every interface: Interface { @newest(interface) == before.newest(interface) }

  claim every name: Name {
    if not roster.lists(name) { @peers.get(name) == before.peers.get(name) }
  }

  claim if has_unique_names(roster.peers) {
    every agreement in roster.peers {
      has_taken_limit(
        if before.is_known(agreement.name, now) { before.peers.get(agreement.name) } else { none },
        @peers.get(agreement.name),
        agreement.limit,
      )
    }
  }

  claim every interface, link in @links { is_kept_or_new(before.links.get(interface), link) }

  claim has_stated(before, self, [])
  claim if before.ledger.is_balanced() { @ledger.is_balanced() }

  // A start in a later month doesn't reach back.
  claim if month_of(now) > month_of(@hour) {
    identical(@ledger, before.ledger)
  } else {
    @has_updated_standings(before.ledger)
  }

  were_flagged = @flagged()
  links = @links_for(roster)
  known = roster.peers.map(agreement => agreement.name).filter(name => @knows(name, now))
  take_limits(edit @peers, roster.peers, Set.of(known))
  remember_meters(edit @unlisted, @links)
  @unlisted.retain((interface, _) => not links.has(interface))
  @links = links
  @roster = roster

  // If the windows' month has ended, this roster was no part of it.
  if month_of(now) <= month_of(@hour) { @update_standings() }
  changes_between(were_flagged, @flagged())
}

// Of the months that are kept, just the current one has changed, and only in that each listed
// peer's statement has its status's limit and flag.
spec fn Monitor.has_updated_standings(self, before: Ledger) -> Bool {
  opaque

  every month: YearMonth {
    every name: Name {
      if age(month, @hour) > 12 {
        @ledger.get(month, name) is none
          or identical(@ledger.get(month, name), before.get(month, name))
      } else if month == month_of(@hour)
          and @roster.lists(name)
          and before.get(month, name) is some(earlier) {
        @ledger.get(month, name) is some(later)
          and later.has_traffic_of(earlier)
          and later.standing == @peers.get(name)?.standing()
      } else {
        identical(@ledger.get(month, name), before.get(month, name))
      }
    }
  }
}

// Gives this month's statements the limits and flags that `status` has now. It has none for a peer
// that has left the roster.
fn Monitor.update_standings(edit self) {
  claim @has_updated_standings(old @ledger)
  claim identical(self, Monitor { ..old self, ledger: @ledger })

  spec before = @ledger
  for at, agreement in @roster.peers {
    invariant every month: YearMonth {
      every name: Name {
        if month == month_of(@hour)
            and @roster.peers[..at].any(done => done.name == name)
            and before.get(month, name) is some(earlier) {
          @ledger.get(month, name) is some(later)
            and later.has_traffic_of(earlier)
            and later.standing == @peers.get(name)?.standing()
        } else {
          identical(@ledger.get(month, name), before.get(month, name))
        }
      }
    }

    peer = @peers.get(agreement.name) else panic("every peer in the roster has a window")
    @ledger.set_standing(@hour, agreement.name, peer.standing())
  }
}

spec fn has_same_window(before: Peer?, after: Peer?) -> Bool {
  match before {
    some(earlier) => after is some(peer) and peer.window == earlier.window
    none => if after is some(peer) { peer.window.is_empty() } else { true }
  }
}

// The peer's past is judged by this limit now. A new peer has none.
spec fn has_taken_limit(before: Peer?, after: Peer?, limit: Limit) -> Bool {
  after is some(peer) and match before {
    some(earlier) => breach.was_rejudged(earlier.streak, peer.streak, limit)
    none => peer.streak == Streak.new(limit)
  }
}

// A link that stays with its peer is untouched, and any other waits for a baseline.
spec fn is_kept_or_new(before: Link?, link: Link) -> Bool {
  if before is some(earlier) and earlier.peer == link.peer {
    link == earlier
  } else {
    link.meter.is_interrupted and link.last_heard is none
  }
}

// A peer that isn't `known` starts with no count. It may still be here, since its expired traffic
// is only forgotten as an hour begins.
fn take_limits(edit peers: Map<Name, Peer>, agreements: [Agreement], known: Set<Name>) {
  spec before = old peers
  for at, agreement in agreements {
    invariant every name: Name { has_same_window(before.get(name), peers.get(name)) }
    invariant every done in agreements[..at] { peers.has(done.name) }
    invariant every name: Name {
      if not agreements[..at].any(done => done.name == name) { peers.get(name) == before.get(name) }
    }

    invariant if has_unique_names(agreements) {
      every done in agreements[..at] {
        has_taken_limit(
          if known.has(done.name) { before.get(done.name) } else { none },
          peers.get(done.name),
          done.limit,
        )
      }
    }

    fresh = Peer { window: Window.new(), streak: Streak.new(agreement.limit) }
    edit peer = peers.get_or_insert(agreement.name, fresh)
    if known.has(agreement.name) {
      peer.streak.set_limit(agreement.limit)
    } else {
      peer.streak = Streak.new(agreement.limit)
    }
  }
}

fn remember_meters(edit unlisted: Map<Interface, Meter>, links: Map<Interface, Link>) {
  claim every interface: Interface {
    unlisted.get(interface) == (links.get(interface)?.meter else (old unlisted).get(interface))
  }

  for interface, link in links { unlisted[interface] = link.meter }
}

fn Monitor.links_for(self, roster: Roster) -> Map<Interface, Link> {
  claim every agreement in roster.peers {
    every interface in agreement.interfaces { result.has(interface) }
  }

  claim every interface, link in result {
    roster.gives(interface, link.peer) and link == @link_for(interface, link.peer)
  }

  var links = Map<Interface, Link>()
  for agreement in roster.peers {
    for interface in agreement.interfaces {
      links[interface] = @link_for(interface, agreement.name)
    }
  }

  links
}

// An interface that moves needs a new baseline, or its last peer's bytes would move with it.
fn Monitor.link_for(self, interface: Interface, peer: Name) -> Link {
  if @links.get(interface) is some(link) and link.peer == peer { return link }
  Link { peer, meter: @meter(interface).interrupted() }
}

fn Monitor.meter(self, interface: Interface) -> Meter {
  if @links.get(interface) is some(link) { return link.meter }
  @unlisted.get(interface) else Meter.new()
}

// Begins a later hour, which evaluates each peer and slides its window. If the clock has gone back,
// this waits for it to catch up.
//
// Hours that were skipped get no evaluation, since their traffic hasn't been reported yet. So
// neither downtime nor a jump of the clock can count toward a breach.
pub fn Monitor.advance(edit self, hour: Hour) -> List<BreachChange> {
  spec before = old self

  claim @hour == max(hour, before.hour)
  claim are_changes_of(result, before, self)
  claim if hour <= before.hour { identical(self, before) }
  claim if hour > before.hour {
    every name, peer in @peers {
      before.peers.get(name) is some(earlier) and has_begun_hour(earlier, peer, hour)
    }
  }

  // An hour in which nothing was counted for a peer never brings it closer to a flag, under the
  // limit that it has or any other.
  claim spares_unmeasured(before, self, hour - 1)

  // No peer loses bytes that are still in its window, even one that has left the roster.
  claim has_gained(before, self, [])

  claim has_stated(before, self, [])
  claim if before.ledger.is_balanced() { @ledger.is_balanced() }
  claim if hour > before.hour { @has_updated_standings(before.ledger) }
  claim every month: YearMonth {
    every name: Name {
      if hour > before.hour and age(month, hour) > 12 { @ledger.get(month, name) is none }
    }
  }

  // No listed peer is forgotten, and no baseline changes.
  claim every agreement in before.roster.peers {
    if before.peers.has(agreement.name) { @peers.has(agreement.name) }
  }

  claim identical(self, Monitor { ..before, hour: @hour, peers: @peers, ledger: @ledger })

  if hour <= @hour { return [] }
  @hour = hour

  were_flagged = @flagged()
  for _, edit peer in @peers { peer.begin_hour(hour) }

  listed = Set.of(@roster.peers.map(agreement => agreement.name))
  @peers.retain((name, peer) => listed.has(name) or not peer.window.is_empty())
  @ledger.forget_expired(hour)
  @update_standings()
  changes_between(were_flagged, @flagged())
}

// No count is higher for a peer that had no sample counted in this hour.
spec fn spares_unmeasured(before: Monitor, after: Monitor, hour: Int) -> Bool {
  every name, peer in after.peers {
    if not before.was_measured(name, hour) {
      before.peers.get(name) is some(earlier)
        and peer.streak.length <= earlier.streak.length
        and every limit: Limit {
          peer.streak.count_under(limit) <= earlier.streak.count_under(limit)
        }
    }
  }
}

fn Peer.begin_hour(edit self, hour: Hour) {
  claim has_begun_hour(old self, self, hour)

  ended = hour - 1
  @streak.evaluate(Evaluation {
    total: @window.total(ended),
    is_blind: not @window.has_samples_in(ended),
  })

  @window.forget_expired(hour)
}

// The peer was evaluated once, on the 720 hours before this one, and its window lost nothing that
// is still in it.
spec fn has_begun_hour(before: Peer, after: Peer, hour: Hour) -> Bool {
  breach.was_evaluated(
    before.streak,
    after.streak,
    inbound: before.window.counted_since(hour - 721, :inbound),
    outbound: before.window.counted_since(hour - 721, :outbound),
    is_blind: before.window.counted_since(hour - 2, :samples)
      == before.window.counted_since(hour - 1, :samples),
  )
    and every start: Int {
      every measure: Measure {
        if start >= hour - 720 {
          after.window.counted_since(start, measure) == before.window.counted_since(start, measure)
        }
      }
    }
}

pub data Recorded { peer: Name, step: Step }

// Returns none if the sample's interface isn't in the roster.
pub fn Monitor.record(edit self, sample: Sample, arrived: Moment) -> Recorded? {
  spec before = old self

  // The sample is compared with the newest one from its own interface.
  claim match before.links.get(sample.interface) {
    none => result is none
    some(link) => result is some(recorded)
      and recorded.peer == link.peer
      and counters.follows_rule(link.meter, sample.reading, recorded.step)
  }

  // Listed or not, no sample that has been seen can be taken for a new one later.
  claim if before.has_room_for(sample.interface) {
    @meter(sample.interface).has_passed(sample.reading)
  }

  claim every interface: Interface {
    @newest(interface)
      == if interface == sample.interface
          and before.has_room_for(interface)
          and not before.meter(interface).has_passed(sample.reading) {
            sample.reading
          } else {
            before.newest(interface)
          }
  }

  claim @unlisted.size <= max(before.unlisted.size, 100_000)

  // An unlisted sample is only remembered, a duplicate or older one leaves no trace, and any other
  // is when its interface was last heard.
  claim match result {
    none => self == Monitor { ..before, unlisted: @unlisted }
    some(recorded) if recorded.step is :stale => self == before
    some(recorded) => @links.get(sample.interface) is some(link)
      and link.peer == recorded.peer
      and link.last_heard == arrived
      and not link.meter.is_interrupted
  }

  claim every other: Interface {
    other == sample.interface or @links.get(other) == before.links.get(other)
  }

  // Its delta goes to that peer, in the current hour, and nothing else is added anywhere.
  claim every name: Name {
    every hour: Int {
      every measure: Measure {
        @counted_since(name, hour, measure)
          == before.counted_since(name, hour, measure)
            + if @hour > hour { added(result, name, measure) } else { 0 }
      }
    }
  }

  // A counted sample goes in that peer's statement too, and no other sample is in any.
  claim if result is some(recorded) and recorded.step.delta() is not none {
    @peers.get(recorded.peer) is some(peer)
      and ledger.was_entered(
        before.ledger,
        @ledger,
        @hour,
        recorded.peer,
        peer.standing(),
        sample.interface,
        recorded.step,
      )
  } else {
    identical(@ledger, before.ledger)
  }

  claim has_stated(before, self, [result])
  claim if before.ledger.is_balanced() { @ledger.is_balanced() }

  // Only an evaluation can change a flag.
  claim @hour == before.hour and @roster == before.roster and @outbox == before.outbox
  claim every name: Name { @peers.get(name)?.streak == before.peers.get(name)?.streak }

  edit link = @links.get(sample.interface) else {
    if @unlisted.has(sample.interface) or @unlisted.size < max_unlisted {
      _ = @unlisted.get_or_insert(sample.interface, Meter.new()).read(sample.reading)
    }

    return none
  }

  step = link.meter.read(sample.reading)
  if step is not :stale { link.last_heard = arrived }
  if step.delta() is some(delta) {
    edit peer = @peers.get(link.peer) else panic("a link's peer is in the roster")
    peer.window.add(@hour, delta)
    @ledger.add(@hour, link.peer, peer.standing(), sample.interface, step)
  }

  Recorded { peer: link.peer, step }
}

pub spec fn Monitor.peer_of(self, interface: Interface) -> Name? { @links.get(interface)?.peer }

spec fn Monitor.has_room_for(self, interface: Interface) -> Bool {
  @links.has(interface) or @unlisted.has(interface) or @unlisted.size < 100_000
}

spec fn Monitor.newest(self, interface: Interface) -> Reading? { @meter(interface).newest }

// What the peer's window has for the hours after this one.
spec fn Monitor.counted_since(self, name: Name, hour: Int, measure: Measure) -> Int {
  if @peers.get(name) is some(peer) { peer.window.counted_since(hour, measure) } else { 0 }
}

// Whether any sample was counted for the peer in this hour.
spec fn Monitor.was_measured(self, name: Name, hour: Int) -> Bool {
  @counted_since(name, hour - 1, :samples) > @counted_since(name, hour, :samples)
}

spec fn added(outcome: Recorded?, name: Name, measure: Measure) -> Int {
  if outcome is some(recorded) and recorded.peer == name and recorded.step.delta() is some(delta) {
    window.amount(Traffic.of(delta), measure)
  } else {
    0
  }
}

// Within the later state's window, each peer has gained just these deltas, all in its last hour.
pub spec fn has_gained(before: Monitor, after: Monitor, outcomes: [Recorded?]) -> Bool {
  every name: Name {
    every hour: Int {
      every measure: Measure {
        if hour >= after.hour - 720 {
          after.counted_since(name, hour, measure)
            == before.counted_since(name, hour, measure)
              + if after.hour > hour { outcomes.sum(each => added(each, name, measure)) } else { 0 }
        }
      }
    }
  }
}

// Each peer's statement for the current month has gained just these deltas, and no other statement
// that's kept has changed at all.
pub spec fn has_stated(before: Monitor, after: Monitor, outcomes: [Recorded?]) -> Bool {
  every name: Name {
    every measure: Measure {
      after.ledger.total(month_of(after.hour), name, measure)
        == before.ledger.total(month_of(after.hour), name, measure)
          + outcomes.sum(each => added(each, name, measure))
    }
  }
    and every month: YearMonth {
      every name: Name {
        if month != month_of(after.hour) and age(month, after.hour) <= 12 {
          identical(after.ledger.get(month, name), before.ledger.get(month, name))
        }
      }
    }
}

// ## Reports

pub data InterfaceStatus { router: u32, index: u32, last_heard: Moment? }

pub data PeerStatus {
  name: Name,
  limit: Limit,
  in_bytes: U128,
  out_bytes: U128,
  ratio: F64?,
  hours_over_limit: Size,
  breach: Bool,
  interfaces: List<InterfaceStatus>,
}

// `hour` is the start of the last hour in the totals, which is still running.
pub data Report { hour: Moment, peers: List<PeerStatus> }

InterfaceStatus is Json { writes_null = true }
PeerStatus is Json { writes_null = true }
Report is Json

pub type Query = all | one(Name)

// Returns none for a peer that isn't in the roster.
pub fn Monitor.report(self, query: Query) -> Report? {
  claim match query {
    :all => result is some(shown)
      and shown.peers.size == @roster.peers.size
      and every at, agreement in @roster.peers { @shows(shown.peers[at], agreement) }
    :one(name) => match result {
      none => not @roster.lists(name)
      some(shown) => shown.peers.size == 1 and any agreement in @roster.peers {
        agreement.name == name and @shows(shown.peers[0], agreement)
      }
    }
  }

  peers: List<PeerStatus> = match query {
    :all => @roster.peers.map(agreement => @status(agreement))
    :one(name) => [@status(try @roster.peers.first_where(agreement => agreement.name == name))]
  }

  Report { hour: window.start_of(@hour), peers }
}

pub fn Monitor.statements(self, query: StatementQuery) -> Statements? {
  // The current month is the windows' own, whatever the clock says.
  claim identical(result, @ledger.report(@hour, query))

  @ledger.report(@hour, query)
}

// The status has this peer's own totals, limit, count, flag and interfaces.
spec fn Monitor.shows(self, status: PeerStatus, agreement: Agreement) -> Bool {
  status.name == agreement.name
    and status.in_bytes.value() == @counted_since(agreement.name, @hour - 720, :inbound)
    and status.out_bytes.value() == @counted_since(agreement.name, @hour - 720, :outbound)
    and @peers.get(agreement.name) is some(peer)
    and status.limit == peer.streak.limit
    and status.hours_over_limit == peer.streak.length
    and status.breach == (peer.streak.length >= 721)
    and status.interfaces.size == agreement.interfaces.size
    and every at, interface in agreement.interfaces {
      status.interfaces[at].router == interface.router
        and status.interfaces[at].index == interface.index
        and status.interfaces[at].last_heard == @links.get(interface)?.last_heard
    }
}

fn Monitor.status(self, agreement: Agreement) -> PeerStatus {
  claim @shows(result, agreement)

  peer = @peers.get(agreement.name) else panic("every peer in the roster has a window")
  total = peer.window.total(@hour)
  PeerStatus {
    name: agreement.name,
    limit: peer.streak.limit,
    in_bytes: total.inbound,
    out_bytes: total.outbound,
    ratio: total.ratio(),
    hours_over_limit: peer.streak.length,
    breach: peer.streak.is_breach(),
    interfaces: agreement.interfaces.map(interface => @interface_status(interface)),
  }
}

fn Monitor.interface_status(self, interface: Interface) -> InterfaceStatus {
  link = @links.get(interface) else panic("every interface in the roster has a link")
  InterfaceStatus { router: interface.router, index: interface.index, last_heard: link.last_heard }
}
