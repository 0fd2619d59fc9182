import ./calendar { month_of }
import ./commands
import ./counters { top }
import ./roster { agreement, renamed }
import ./statement { Summary }

fn Monitor.list(edit self, peers: [Agreement]) {
  _ = @set_roster(Roster { peers: copy peers }, @hour)
}

fn Monitor.send(edit self, index: u32, sequence: u64, inbound: u64, outbound: u64) {
  reading = Reading { epoch: 1, sequence, inbound, outbound }
  _ = @record(Sample { interface: Interface { router: 1, index }, reading }, Moment.epoch())
}

fn Monitor.status_of(self, name: Name) -> PeerStatus {
  (@report(:one(name)) else panic("the peer is listed")).peers[0]
}

fn Monitor.totals(self, name: Name) -> Text {
  status = @status_of(name)
  "{status.in_bytes}/{status.out_bytes}"
}

// In hour 1,000, acme has interfaces 1 and 2, bolt has 3, and each has a baseline of zero.
fn started() -> Monitor {
  var monitor = Monitor.new()
  monitor.list([agreement("acme", [1, 2]), agreement("bolt", [3])])
  _ = monitor.advance(1_000)
  for index in 1..=3 { monitor.send(u32(index), 0, 0, 0) }
  monitor
}

test "a peer's totals add up its own interfaces, and no others" {
  var monitor = started()
  monitor.send(1, 1, 100, 10)
  monitor.send(2, 1, 200, 20)
  monitor.send(3, 1, 7, 8)
  monitor.send(4, 1, 0, 0)
  monitor.send(4, 2, 999, 999)
  expect monitor.totals("acme") == "300/30" and monitor.totals("bolt") == "7/8"
}

test "bytes leave the totals after thirty days, and a silent interface keeps its baseline" {
  var monitor = started()
  monitor.send(1, 1, 100, 10)
  _ = monitor.advance(1_719)
  expect monitor.totals("acme") == "100/10"
  _ = monitor.advance(1_720)
  expect monitor.totals("acme") == "0/0"
  monitor.send(1, 2, 101, 12)
  expect monitor.totals("acme") == "1/2"
}

test "the ratio covers the same hours as the totals" {
  var monitor = started()
  monitor.send(1, 1, 100, 10)
  _ = monitor.advance(1_001)
  monitor.send(1, 2, 130, 20)
  _ = monitor.advance(1_719)
  expect monitor.status_of("acme").ratio == 6.5
  _ = monitor.advance(1_720)
  expect monitor.status_of("acme").ratio == 3.0
}

test "a clock that goes back loses nothing" {
  var monitor = started()
  _ = monitor.advance(0)
  monitor.send(1, 1, 100, 10)
  _ = monitor.advance(1_001)
  expect monitor.totals("acme") == "100/10"
}

test "an interface that moves to another peer takes no bytes with it" {
  var monitor = started()
  monitor.send(2, 1, 100, 10)
  monitor.list([agreement("acme", [1]), agreement("bolt", [2, 3])])
  monitor.send(2, 2, 500, 50)
  monitor.send(2, 3, 501, 52)
  monitor.send(1, 1, 1, 1)
  expect monitor.totals("acme") == "101/11" and monitor.totals("bolt") == "1/2"
}

test "a late or replayed sample doesn't charge an interface's past to its new peer" {
  var monitor = started()
  monitor.send(2, 1, 1_000_000, 10)
  monitor.list([agreement("acme", [1]), agreement("bolt", [2, 3])])
  monitor.send(2, 0, 0, 0)
  monitor.send(2, 2, 1_000_500, 50)
  monitor.send(2, 3, 1_000_501, 52)
  expect monitor.totals("acme") == "1000000/10" and monitor.totals("bolt") == "1/2"
}

test "an interface that leaves the roster counts nothing, and nothing twice when it's back" {
  var monitor = started()
  monitor.send(2, 1, 100, 10)
  monitor.list([agreement("acme", [1])])
  monitor.send(2, 2, 300, 30)
  expect monitor.totals("acme") == "100/10"

  monitor.list([agreement("acme", [1, 2])])
  monitor.send(2, 0, 0, 0)
  monitor.send(2, 1, 100, 10)
  expect monitor.totals("acme") == "100/10"

  monitor.send(2, 3, 500, 50)
  monitor.send(2, 4, 501, 52)
  expect monitor.totals("acme") == "101/12"
}

test "unlisted interfaces are remembered up to a quota, which costs a known one nothing" {
  var monitor = started()
  for index in 4..100_010 { monitor.send(u32(index), 0, 0, 0) }
  expect monitor.unlisted.size == 100_000

  monitor.list([agreement("acme", [1])])
  for index in [2, 100_003] { monitor.send(u32(index), 2, 500, 50) }
  monitor.list([agreement("acme", [1, 2, 100_003, 100_009])])
  for index in [2, 100_003] {
    monitor.send(u32(index), 1, 0, 0)
    monitor.send(u32(index), 3, 600, 60)
  }

  monitor.send(100_009, 1, 0, 0)
  monitor.send(100_009, 2, 1, 2)
  expect monitor.totals("acme") == "1/2"
}

test "a peer that's left out of the roster gets its history back, until that has expired" {
  var monitor = started()
  monitor.send(1, 1, 100, 10)
  monitor.list([])
  _ = monitor.advance(1_100)
  expect monitor.report(:one("acme")) is none and monitor.report(:all)?.peers == []

  monitor.list([agreement("acme", [1])])
  expect monitor.totals("acme") == "100/10"

  monitor.list([])
  _ = monitor.advance(1_720)
  expect monitor.peers.is_empty()
}

// Sends acme's interface three bytes in for each one out in each of these hours, and returns the
// hours at whose start its flag changed.
fn Monitor.run_lopsided(edit self, first: Hour, last: Hour) -> List<Int> {
  var changed = List<Int>()
  for hour in first..=last {
    if not @advance(hour).is_empty() { changed.push(hour) }
    @send(1, u64(hour), u64(3 * hour), u64(hour))
  }

  changed
}

test "a peer is flagged thirty days after its first evaluation over the limit" {
  var monitor = started()
  expect monitor.run_lopsided(1_000, 1_800) == [1_721]
  expect monitor.status_of("acme").breach and not monitor.status_of("bolt").breach

  // It's cleared by the first evaluation that's within the limit.
  monitor.send(2, 1, 0, 1_000)
  expect monitor.status_of("acme").breach
  expect monitor.advance(1_801) == [BreachChange { peer: "acme", is_breach: false }]
}

test "one lopsided hour is never a breach, however large" {
  var monitor = started()
  monitor.send(1, 1, top, 0)
  for hour in 1_001..2_000 { expect monitor.advance(hour).is_empty() }
}

test "an hour is blind unless a sample was counted in it, on any of the peer's interfaces" {
  var monitor = started()
  monitor.list([agreement("acme", [1, 2, 4]), agreement("bolt", [3])])
  monitor.send(1, 5, 300, 100)
  _ = monitor.advance(1_001)

  monitor.send(1, 5, 300, 100)  // a duplicate
  monitor.send(1, 4, 200, 100)  // an older one
  monitor.send(4, 1, 300, 100)  // a baseline
  monitor.send(3, 1, 300, 100)  // another peer's
  _ = monitor.advance(1_002)
  expect monitor.status_of("acme").hours_over_limit == 1

  monitor.send(2, 1, 0, 0)
  _ = monitor.advance(1_003)
  expect monitor.status_of("acme").hours_over_limit == 2
}

test "downtime neither counts toward a breach nor clears a streak" {
  var monitor = started()
  expect monitor.run_lopsided(1_000, 1_700).is_empty()
  expect monitor.run_lopsided(1_801, 1_900) == [1_822]
}

test "downtime that outlasts the window leaves no breach" {
  var monitor = started()
  _ = monitor.run_lopsided(1_000, 1_800)
  expect monitor.advance(each(2_521, 100_000_000))
    == [BreachChange { peer: "acme", is_breach: false }]
}

test "a higher limit clears a breach" {
  var monitor = started()
  _ = monitor.run_lopsided(1_000, 1_800)
  expect monitor.set_roster(Roster { peers: [agreement("acme", [1], limit: 4)] }, monitor.hour)
    == [BreachChange { peer: "acme", is_breach: false }]
  expect monitor.status_of("acme").limit == 4
}

test "a peer that comes back flagged is reported, even if that began while it was hidden" {
  var monitor = started()
  _ = monitor.run_lopsided(1_000, 1_720)
  expect monitor.set_roster(Roster { peers: [] }, monitor.hour).is_empty()
  for hour in 1_721..1_730 { expect monitor.advance(hour).is_empty() }
  expect monitor.set_roster(Roster { peers: [agreement("acme", [1])] }, monitor.hour)
    == [BreachChange { peer: "acme", is_breach: true }]
  expect monitor.status_of("acme").breach
}

test "a flagged peer that leaves the roster is reported as cleared" {
  var monitor = started()
  _ = monitor.run_lopsided(1_000, 1_800)
  expect monitor.set_roster(Roster { peers: [] }, monitor.hour)
    == [BreachChange { peer: "acme", is_breach: false }]
}

test "adding a peer, or lowering a limit, leaves each count, flag and total alone" {
  var monitor = started()
  _ = monitor.run_lopsided(1_000, 1_800)
  before = monitor.status_of("acme")
  limit: Limit = each(2, 1.5)
  peers = [agreement("crux", [4]), agreement("acme", [1, 2], limit)]
  expect monitor.set_roster(Roster { peers: copy peers }, monitor.hour).is_empty()
  expect before.breach and monitor.status_of("acme") == PeerStatus { ..before, limit }
}

test "a lowered limit judges the last evaluation at once, and the next one too" {
  var monitor = started()
  monitor.send(1, 1, 180, 100)
  _ = monitor.advance(1_001)
  expect monitor.status_of("acme").hours_over_limit == 0

  monitor.list([agreement("acme", [1, 2], limit: 1.5)])
  expect monitor.status_of("acme").hours_over_limit == 1

  monitor.send(1, 2, 360, 200)
  _ = monitor.advance(1_002)
  expect monitor.status_of("acme").hours_over_limit == 2
}

// ## Statements
// February 1970 is hours 744 to 1,415, March is 1,416 to 2,159, and April begins with 2,160.

fn Monitor.summary_at(self, hour: Hour, name: Name) -> Summary {
  found = @statements(StatementQuery { month: month_of(hour), peer: name })
  (found else panic("there's a statement")).peers[0].summary.value
}

test "a statement's flag follows each evaluation, except the one that begins a later month" {
  var monitor = started()
  _ = monitor.run_lopsided(1_000, 1_720)
  expect not monitor.summary_at(1_416, "acme").breach
  _ = monitor.advance(1_721)
  expect monitor.summary_at(1_416, "acme").breach and not monitor.summary_at(1_000, "acme").breach

  monitor.send(2, 1, 0, 1_000)
  expect monitor.advance(2_160) == [BreachChange { peer: "acme", is_breach: false }]
  expect monitor.summary_at(1_416, "acme").breach
}

test "a statement's limit and flag stand still while its peer is out of the roster" {
  var monitor = started()
  _ = monitor.run_lopsided(1_000, 1_800)
  monitor.send(2, 1, 0, 1_000)
  monitor.list([])
  _ = monitor.advance(1_801)
  hidden = monitor.summary_at(1_800, "acme")
  expect hidden.breach and hidden.limit == 2

  monitor.list([agreement("acme", [1], limit: 2.5)])
  expect monitor.summary_at(1_800, "acme") == Summary { ..hidden, breach: false, limit: 2.5 }
}

test "a name that returns after its window has expired goes on with its statement" {
  var monitor = started()
  _ = monitor.advance(1_416)
  monitor.send(1, 1, 100, 10)
  monitor.list([])
  _ = monitor.advance(2_159)
  expect monitor.peers.is_empty()

  monitor.list([agreement("acme", [1])])
  monitor.send(1, 2, 500, 50)
  monitor.send(1, 3, 501, 52)
  march = monitor.summary_at(1_416, "acme")
  expect monitor.totals("acme") == "1/2" and "{march.in_bytes}/{march.out_bytes}" == "101/12"
}

// ## Renames

// Makes a real start, and returns how many peers it renamed.
fn Monitor.start_at(edit self, now: Hour, peers: [Agreement]) -> Int {
  earlier = @outbox.entries.size
  commands.start(edit self, Roster { peers: copy peers }, now)
  @outbox.entries[earlier..].sum(entry => {
    if entry.news is :renaming(renaming) { renaming.made.size } else { 0 }
  })
}

test "a renamed peer has the same status and baselines, and is renamed once" {
  var monitor = started()
  _ = monitor.run_lopsided(1_000, 1_800)
  before = monitor.status_of("acme")
  expect monitor.start_at(1_800, [renamed("zenith", "acme", [1, 2])]) == 1
  expect monitor.start_at(1_800, [renamed("zenith", "acme", [1, 2])]) == 0
  expect before.breach and monitor.status_of("zenith") == PeerStatus { ..before, name: "zenith" }

  monitor.send(2, 1, 7, 7)
  expect monitor.status_of("zenith").in_bytes.low == before.in_bytes.low + 7
  monitor.list([agreement("acme", [1])])
  expect monitor.totals("acme") == "0/0" and monitor.status_of("acme").hours_over_limit == 0
}

test "a listed peer is renamed even if it has no traffic, and a hidden one isn't" {
  var monitor = started()
  monitor.list([agreement("acme", [1, 2])])
  expect monitor.start_at(1_000, [renamed("zenith", "acme", [1, 2]), renamed("apex", "bolt", [3])])
    == 1
  monitor.send(1, 1, 100, 10)
  expect monitor.totals("zenith") == "100/10"
}

test "a hidden peer is renamed until its traffic expires, by the later of the clock and the windows" {
  var monitor = started()
  monitor.send(1, 1, 100, 10)
  monitor.list([])
  (hour, now, count) = each((1_000, 1_719, 1), (1_000, 1_720, 0), (1_719, 0, 1), (1_720, 1_000, 0))
  _ = monitor.advance(hour)
  expect monitor.start_at(now, [renamed("zenith", "acme", [1, 2])]) == count
  expect monitor.totals("zenith") == if count == 1 { "100/10" } else { "0/0" }
  expect monitor.statements(StatementQuery { month: month_of(1_000), peer: "zenith" })?.peers.size
    == if count == 1 { 1 } else { none }
}

test "a name is refused while it's known, and then until its statements are dropped" {
  var monitor = started()
  monitor.send(1, 1, 100, 10)
  monitor.send(3, 1, 7, 8)
  if each(true, false) { monitor.list([agreement("acme", [1, 2])]) }
  before = copy monitor
  is_listed = monitor.roster.peers.size == 2
  peers = [renamed("bolt", "acme", [1, 2])]

  // February 1971 ends with hour 10,175.
  for now in [0, 1_719, 1_720, 10_175] {
    reason: MergeReason = if is_listed or now < 1_720 { :still_known } else { :has_statements }
    refusal: MergeReason? = {
      _ = monitor.start_at(now, peers)
      none
    } catch merge {
      merge.reason
    }

    expect refusal == reason and monitor == before
  }

  if is_listed { return }
  expect monitor.start_at(10_176, peers) == 1
  monitor.send(1, 2, 101, 12)
  expect monitor.totals("bolt") == "1/2"
}

test "a name that's hidden with no traffic is free" {
  var monitor = started()
  monitor.send(1, 1, 100, 10)
  monitor.list([agreement("acme", [1, 2])])
  expect monitor.start_at(1_000, [renamed("bolt", "acme", [1, 2])]) == 1
  expect monitor.totals("bolt") == "100/10"
}

test "one refused rename stops the others too" {
  var monitor = started()
  monitor.list([agreement("acme", [1]), agreement("bolt", [2]), agreement("crux", [3])])
  before = copy monitor
  expect monitor.start_at(1_000, [
    renamed("zenith", "acme", [1]),
    renamed("crux", "bolt", [2]),
  ]) fails Merge { reason: :still_known, .. }
  expect monitor == before
}
