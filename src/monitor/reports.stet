// What the dashboard is told.
part of monitor

pub data InterfaceStatus { router: u32, index: u32, last_heard: Moment? }

pub data PeerStatus {
  name: Name,
  limit: Limit,
  in_bytes: U128,
  out_bytes: U128,
  ratio: F64?,
  hours_over_limit: Size,
  breach: Bool,
  interfaces: List<InterfaceStatus>,
}

// `hour` is the start of the last hour in the totals, which is still running.
pub data Report { hour: Moment, peers: List<PeerStatus> }

InterfaceStatus is Json { writes_null = true }
PeerStatus is Json { writes_null = true }
Report is Json

pub type Query = all | one(Name)

// Returns none for a peer that isn't in the roster.
pub fn Monitor.report(self, query: Query) -> Report? {
  claim match query {
    :all => result is some(shown)
      and shown.peers.size == @roster.peers.size
      and every at, agreement in @roster.peers { @shows(shown.peers[at], agreement) }
    :one(name) => match result {
      none => not @roster.lists(name)
      some(shown) => shown.peers.size == 1 and any agreement in @roster.peers {
        agreement.name == name and @shows(shown.peers[0], agreement)
      }
    }
  }

  peers: List<PeerStatus> = match query {
    :all => @roster.peers.map(agreement => @status(agreement))
    :one(name) => [@status(try @roster.peers.first_where(agreement => agreement.name == name))]
  }

  Report { hour: window.start_of(@hour), peers }
}

pub fn Monitor.statements(self, query: StatementQuery) -> Statements? {
  // The current month is the windows' own, whatever the clock says.
  claim identical(result, @ledger.report(@hour, query))

  @ledger.report(@hour, query)
}

fn Monitor.status(self, agreement: Agreement) -> PeerStatus {
  claim @shows(result, agreement)

  peer = @peers.get(agreement.name) else panic("every peer in the roster has a window")
  total = peer.window.total(@hour)
  PeerStatus {
    name: agreement.name,
    limit: peer.streak.limit,
    in_bytes: total.inbound,
    out_bytes: total.outbound,
    ratio: total.ratio(),
    hours_over_limit: peer.streak.length,
    breach: peer.streak.is_breach(),
    interfaces: agreement.interfaces.map(interface => @interface_status(interface)),
  }
}

fn Monitor.interface_status(self, interface: Interface) -> InterfaceStatus {
  link = @links.get(interface) else panic("every interface in the roster has a link")
  InterfaceStatus { router: interface.router, index: interface.index, last_heard: link.last_heard }
}

// ## Terms for the claims

// The status has this peer's own totals, limit, count, flag and interfaces.
spec fn Monitor.shows(self, status: PeerStatus, agreement: Agreement) -> Bool {
  status.name == agreement.name
    and status.in_bytes.value() == @counted_since(agreement.name, @hour - 720, :inbound)
    and status.out_bytes.value() == @counted_since(agreement.name, @hour - 720, :outbound)
    and @peers.get(agreement.name) is some(peer)
    and status.limit == peer.streak.limit
    and status.hours_over_limit == peer.streak.length
    and status.breach == (peer.streak.length >= 721)
    and status.interfaces.size == agreement.interfaces.size
    and every at, interface in agreement.interfaces {
      status.interfaces[at].router == interface.router
        and status.interfaces[at].index == interface.index
        and status.interfaces[at].last_heard == @links.get(interface)?.last_heard
    }
}
