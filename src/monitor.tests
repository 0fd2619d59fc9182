fn agreement(name: Name, indexes: [u32], limit: Limit = 2) -> Agreement {
  Agreement { name, limit, interfaces: indexes.map(index => Interface { router: 1, index }) }
}

fn Monitor.list(edit self, peers: [Agreement]) { @set_roster(Roster { peers: copy peers }) }

fn Monitor.send(edit self, index: u32, sequence: u64, inbound: u64, outbound: u64) {
  reading = Reading { epoch: 1, sequence, inbound, outbound }
  _ = @record(Sample { interface: Interface { router: 1, index }, reading }, Moment.epoch())
}

fn Monitor.status_of(self, name: Name) -> PeerStatus {
  (@report(:one(name)) else panic("the peer is listed")).peers[0]
}

fn Monitor.totals(self, name: Name) -> Text {
  status = @status_of(name)
  "{status.in_bytes}/{status.out_bytes}"
}

// In hour 1,000, acme has interfaces 1 and 2, bolt has 3, and each has a baseline of zero.
fn started() -> Monitor {
  var monitor = Monitor.new()
  monitor.list([agreement("acme", [1, 2]), agreement("bolt", [3])])
  monitor.advance(1_000)
  for index in 1..=3 { monitor.send(u32(index), 0, 0, 0) }
  monitor
}

test "a peer's totals add up its own interfaces, and no others" {
  var monitor = started()
  monitor.send(1, 1, 100, 10)
  monitor.send(2, 1, 200, 20)
  monitor.send(3, 1, 7, 8)
  monitor.send(4, 1, 0, 0)
  monitor.send(4, 2, 999, 999)
  expect monitor.totals("acme") == "300/30" and monitor.totals("bolt") == "7/8"
}

test "bytes leave the totals after thirty days, and a silent interface keeps its baseline" {
  var monitor = started()
  monitor.send(1, 1, 100, 10)
  monitor.advance(1_719)
  expect monitor.totals("acme") == "100/10"
  monitor.advance(1_720)
  expect monitor.totals("acme") == "0/0"
  monitor.send(1, 2, 101, 12)
  expect monitor.totals("acme") == "1/2"
}

test "a clock that goes back loses nothing" {
  var monitor = started()
  monitor.advance(0)
  monitor.send(1, 1, 100, 10)
  monitor.advance(1_001)
  expect monitor.totals("acme") == "100/10"
}

test "an interface that moves to another peer takes no bytes with it" {
  var monitor = started()
  monitor.send(2, 1, 100, 10)
  monitor.list([agreement("acme", [1]), agreement("bolt", [2, 3])])
  monitor.send(2, 2, 500, 50)
  monitor.send(2, 3, 501, 52)
  monitor.send(1, 1, 1, 1)
  expect monitor.totals("acme") == "101/11" and monitor.totals("bolt") == "1/2"
}

test "a peer that's left out of the roster gets its history back, until that has expired" {
  var monitor = started()
  monitor.send(1, 1, 100, 10)
  monitor.list([])
  monitor.advance(1_100)
  expect monitor.report(:one("acme")) is none and monitor.report(:all)?.peers == []

  monitor.list([agreement("acme", [1])])
  expect monitor.totals("acme") == "100/10"

  monitor.list([])
  monitor.advance(1_720)
  expect monitor.peers.is_empty()
}
