// A slow, plain monitor that's written from SPEC.md, README.md and NOTES.md, and calls none of the
// real rules. It keeps every sample, delta and evaluation, and works everything out again when it's
// asked.
import time { YearMonth }
import ./counters { Reading }
import ./ledger { StatementQuery, Statements }
import ./monitor { PeerStatus, Sample }
import ./roster { Agreement, Interface, Limit, Name, Rename, Roster }
import ./statement { PeerStatement }

// acme has interfaces 0 and 1, and bolt has 2. Any other is unlisted.
pub fn two_peers() -> Roster {
  acme = [Interface { router: 1, index: 0 }, Interface { router: 1, index: 1 }]
  Roster {
    peers: [
      Agreement { name: "acme", limit: 2, interfaces: copy acme },
      Agreement { name: "bolt", limit: 1.25, interfaces: [Interface { router: 1, index: 2 }] },
    ],
  }
}

data Entry {
  hour: Int,
  interface: Interface,
  inbound: i128,
  outbound: i128,
  has_wrapped: Bool,
  is_reset: Bool,
}

data Evaluation { inbound: i128, outbound: i128, is_blind: Bool }

// `count` is what the dashboard shows.
data History {
  limit: Limit,
  entries: List<Entry> = [],
  evaluations: List<Evaluation> = [],
  count: Int = 0,
}

fn Evaluation.is_within(self, limit: Limit) -> Bool {
  max(@inbound, @outbound) * 100 <= min(@inbound, @outbound) * limit.units
}

// The evaluations that weren't blind, since the latest one that was within the limit.
fn History.run(self) -> Int {
  start = (@evaluations.find_last_where(each => each.is_within(@limit)) else -1) + 1
  @evaluations[start..].count(each => not each.is_blind)
}

pub data Model {
  roster: Roster = Roster { peers: [] },
  hour: Int = 0,
  seen: Map<Interface, List<Reading>> = Map(),
  // When each interface last sent a newer sample, if it has since it joined its peer.
  heard: Map<Interface, Moment> = Map(),
  histories: Map<Name, History> = Map(),
  // Statements go by a number, which a name gets when it's first listed and passes on in a rename.
  numbers: Map<Name, Int> = Map(),
  next_number: Int = 0,
  counted: Map<(YearMonth, Int), List<Entry>> = Map(),
  // The last name, limit and flag that `status` had for each peer in each month.
  standings: Map<(YearMonth, Int), (Name, Limit, Bool)> = Map(),
}

pub fn Model.new() -> Model {
  var model = Model {}
  _ = model.start(two_peers(), clock: 0)
  model
}

fn owner(roster: Roster, interface: Interface) -> Name? {
  (try roster.peers.first_where(each => each.interfaces.has(interface))).name
}

fn Model.knows(self, name: Name, hour: Int) -> Bool {
  @roster.peers.any(each => each.name == name)
    or (@histories.get(name) is some(history) and not window_of(history.entries, hour).is_empty())
}

fn Model.has_others_statements(self, rename: Rename, hour: Int) -> Bool {
  @counted.keys().any(((month, number)) => {
    month.months_until(month_of(hour)) <= 12
      and number != @numbers[rename.former]
      and (@numbers.get(rename.name) == number or @standings[(month, number)].0 == rename.name)
  })
}

// The warnings that a start logs, unless it's refused.
pub fn Model.warnings_for(self, roster: Roster, clock: Int) -> List<Text> {
  roster.peers.filter_map(agreement => {
    former = try agreement.formerly
    if [agreement.name, former].any(name => @knows(name, max(clock, @hour))) { return none }
    "warn: neither name is known peer=\"{agreement.name}\" formerly=\"{former}\""
  })
}

// Returns the renames that it made, or none if it's refused.
pub fn Model.start(edit self, roster: Roster, clock: Int) -> List<Rename>? {
  hour = max(clock, @hour)
  var renames = List<Rename>()
  for agreement in roster.peers {
    former = agreement.formerly else continue
    if not @knows(former, hour) { continue }
    rename = Rename { former, name: agreement.name }
    if @knows(rename.name, hour) or @has_others_statements(rename, hour) { return none }
    renames.push(rename)
  }

  for rename in renames {
    @histories[rename.name] = @histories.swap_remove(rename.former) else panic("it was listed")
    @numbers[rename.name] = @numbers.swap_remove(rename.former) else panic("it was listed")
  }

  // A peer that returns after its traffic has expired is a new one, apart from its statements.
  for name in @histories.keys() {
    if not @knows(name, hour) and not renames.any(each => each.name == name) {
      @histories.swap_remove(name)
    }
  }

  @set_roster(roster, clock, renames)
  @advance(clock)
  renames
}

fn Model.set_roster(edit self, roster: Roster, clock: Int, renames: [Rename]) {
  earlier = replace(edit @roster, roster)
  @heard.retain((interface, _) => {
    was = owner(earlier, interface)
    owner(roster, interface) == (renames.first_where(each => each.former == was)?.name else was)
  })

  for agreement in roster.peers {
    _ = @numbers.get_or_insert(agreement.name, @next_number)
    @next_number += 1
    edit history = @histories.get_or_insert(agreement.name, History { limit: agreement.limit })
    kept = if agreement.limit <= history.limit { history.count } else { 0 }
    history.limit = agreement.limit
    history.count = max(kept, min(history.run(), 721))
  }

  if month_of(clock) > month_of(@hour) { return }
  for agreement in roster.peers { @note_standing(agreement.name) }
}

fn date_of(hour: Int) -> time.Date { time.date(Moment.epoch() + 1h * hour) }

fn month_of(hour: Int) -> YearMonth { date_of(hour).year_month() }

fn Model.note_standing(edit self, peer: Name) {
  history = @histories[peer]
  @standings[(month_of(@hour), @numbers[peer])] = (peer, history.limit, history.count >= 721)
}

fn difference(new_count: u64, old_count: u64) -> i128 {
  (i128(new_count) - old_count + (i128(1) << 64)) % (i128(1) << 64)
}

// Returns whether the sample was counted.
pub fn Model.record(edit self, arrival: Sample, now: Moment) -> Bool {
  next = arrival.reading
  edit seen = @seen.get_or_insert(arrival.interface, [])
  is_stale = seen.any(each => (each.epoch, each.sequence) >= (next.epoch, next.sequence))
  newest = seen.min_by(each => (~each.epoch, ~each.sequence))
  seen.push(next)
  peer = owner(@roster, arrival.interface) else return false
  if is_stale { return false }

  has_baseline = @heard.has(arrival.interface)
  @heard[arrival.interface] = now
  if not has_baseline { return false }

  last = newest else panic("the baseline was seen")
  is_same_boot = next.epoch == last.epoch
  entry = Entry {
    hour: @hour,
    interface: arrival.interface,
    inbound: difference(next.inbound, if is_same_boot { last.inbound } else { 0 }),
    outbound: difference(next.outbound, if is_same_boot { last.outbound } else { 0 }),
    has_wrapped: is_same_boot and (next.inbound < last.inbound or next.outbound < last.outbound),
    is_reset: not is_same_boot,
  }

  @histories[peer].entries.push(entry)
  @counted.get_or_insert((month_of(@hour), @numbers[peer]), []).push(entry)
  @note_standing(peer)
  true
}

// The entries are in order of their hours.
fn window_of(entries: [Entry], last_hour: Int) -> [Entry] {
  entries[entries.partition_point(each => last_hour - each.hour >= 30 * 24)..]
}

fn totals(entries: [Entry]) -> (i128, i128) {
  (entries.sum(each => each.inbound), entries.sum(each => each.outbound))
}

pub fn Model.advance(edit self, hour: Int) {
  if hour <= @hour { return }
  @hour = hour
  for peer, edit history in @histories {
    (inbound, outbound) = totals(window_of(history.entries, hour - 1))
    is_blind = history.entries.last()?.hour != hour - 1
    evaluation = Evaluation { inbound, outbound, is_blind }
    history.evaluations.push(evaluation)
    if not is_blind { history.count += 1 }
    if evaluation.is_within(history.limit) { history.count = 0 }

    is_hidden = not @roster.peers.any(each => each.name == peer)
    if is_hidden and window_of(history.entries, hour).is_empty() {
      history = History { limit: history.limit }
    }
  }

  for agreement in copy @roster.peers { @note_standing(agreement.name) }
}

pub fn Model.agrees_with(self, statuses: [PeerStatus]) -> Bool {
  statuses.size == @roster.peers.size
    and every at in 0..statuses.size { @describes(@roster.peers[at], statuses[at]) }
}

fn Model.describes(self, agreement: Agreement, status: PeerStatus) -> Bool {
  history = @histories[agreement.name]
  (inbound, outbound) = totals(window_of(history.entries, @hour))
  status.name == agreement.name
    and status.limit == agreement.limit
    and "{status.in_bytes}/{status.out_bytes}" == "{inbound}/{outbound}"
    and status.hours_over_limit == history.count
    and status.breach == (history.run() >= 721)
    and status.interfaces.map(each => (each.router, each.index, each.last_heard))
      == agreement.interfaces.map(each => (each.router, each.index, @heard.get(each)))
}

// ## Statements

// The number of the peer whose statement for this month bears this name.
fn Model.bearer(self, month: YearMonth, name: Name) -> Int? {
  @counted.keys().first_where(key => key.0 == month and @standings[key].0 == name)?.1
}

// Asks about each kept month and one on either side, for every peer and for each of these, which
// have to be in byte order.
pub fn Model.expect_statements(self, names: [Name], ask: fn(StatementQuery) -> Statements?) {
  for age in -1..=13 {
    month = month_of(@hour).plus_months(-age) else panic("the year has four digits")
    present = names.filter(name => 0 <= age <= 12 and @bearer(month, name) is not none)
    listing = ask(StatementQuery { month })
    expect (listing is not none) == (0 <= age <= 12)
    for name in names {
      if present.has(name) { continue }

      // It finds just what its peer had under an earlier name, if anything.
      earlier = present.first_where(each => @bearer(month, each) == @numbers.get(name))
      expect ask(StatementQuery { month, peer: name })
        == if earlier is some(peer) { ask(StatementQuery { month, peer }) } else { none }
    }

    brief = listing else continue
    expect brief.month == month and brief.final == (age > 0) and brief.peers.size == present.size
    for at, name in present {
      full = ask(StatementQuery { month, peer: name }) else panic("it was there just now")
      expect full.month == month and full.final == (age > 0) and full.peers.size == 1
      expect brief.peers[at] == PeerStatement { summary: full.peers[0].summary }
      @expect_statement(month, name, full.peers[0])
    }
  }
}

fn bytes_of(entries: [Entry]) -> Text {
  (inbound, outbound) = totals(entries)
  "{inbound}/{outbound}"
}

// Whether this is what the peer has for the current month.
pub fn Model.has_same_bytes(self, name: Name, shown: Statements?) -> Bool {
  entries = @counted.get((month_of(@hour), @numbers[name])) else return shown is none
  summary = (shown else return false).peers[0].summary.value
  "{summary.in_bytes}/{summary.out_bytes}" == bytes_of(entries)
}

fn hours_of(entries: [Entry]) -> Int { entries.chunks_by(each => each.hour).size }

fn Model.expect_statement(self, month: YearMonth, name: Name, shown: PeerStatement) {
  key = (month, @bearer(month, name) else panic("it has a statement"))
  entries = @counted[key]
  (inbound, outbound) = totals(entries)
  summary = shown.summary.value
  expect (summary.name, summary.limit, summary.breach) == @standings[key]
  expect "{summary.in_bytes}/{summary.out_bytes}" == bytes_of(entries)
  expect summary.hours_measured == hours_of(entries)
  expect summary.over_limit
    == not Evaluation { inbound, outbound, is_blind: false }.is_within(summary.limit)

  expect shown.days?.map(day => "{day.day} {day.in_bytes}/{day.out_bytes} {day.hours_measured}")
    == entries
      .chunks_by(each => each.hour / 24)
      .map(day => "{date_of(day[0].hour)} {bytes_of(day)} {hours_of(day)}")

  used = Set.of(entries.map(each => (each.interface.router, each.interface.index))).keys().sorted()
  lines = shown.interfaces else panic("one peer's statement has its interfaces")
  expect lines.map(line => (line.router, line.index)) == used
  for line in lines {
    own = entries.filter(
      each => each.interface == Interface { router: line.router, index: line.index }
    )
    expect "{line.in_bytes}/{line.out_bytes}" == bytes_of(own)
    expect line.wraps == own.count(each => each.has_wrapped)
    expect line.resets == own.count(each => each.is_reset)
  }
}
