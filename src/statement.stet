// One peer's traffic in one calendar month, by day and by interface.
import bytes { Bytes }
import format { Flat }
import json { Json }
import time { Date }
import u128 { U128 }
import ./calendar { date_of }
import ./counters { Step }
import ./roster { Interface, Limit, Name }
import ./traffic { is_lopsided, Traffic }
import ./window { amount, Hour, Measure }

// A peer's limit and flag, as its status has them.
pub data Standing { limit: Limit, is_breach: Bool }

// `last_hour` is the latest in which a sample was counted, so it also says which day this is.
data Day { last_hour: Hour, hours_measured: Size = 1, traffic: Traffic }

data Usage { traffic: Traffic = Traffic.new(), wraps: Size = 0, resets: Size = 0 }

pub type Statement {
  pub standing: Standing,
  days: List<Day> = [],
  interfaces: Map<Interface, Usage> = Map(),
}

pub Statement is Bytes

pub fn Statement.new(standing: Standing) -> Statement { Statement { standing } }

pub spec fn Statement.total(self, measure: Measure) -> Int {
  @days.sum(day => amount(day.traffic, measure))
}

// The interfaces add up to the same as the days. This can't be a claim on the type, since a
// snapshot's reader can't run such wide sums, so each change claims to keep it.
pub spec fn Statement.is_balanced(self) -> Bool {
  every measure: Measure {
    @interfaces.values().sum(usage => amount(usage.traffic, measure)) == @total(measure)
  }
}

spec fn Statement.on_day(self, date: Date, measure: Measure) -> Int {
  @days.sum(day => if date_of(day.last_hour) == date { amount(day.traffic, measure) } else { 0 })
}

spec fn Statement.on_interface(self, interface: Interface, measure: Measure) -> Int {
  if @interfaces.get(interface) is some(usage) { amount(usage.traffic, measure) } else { 0 }
}

pub spec fn Statement.has_traffic_of(self, other: Statement) -> Bool {
  identical(@days, other.days) and identical(@interfaces, other.interfaces)
}

spec fn brought(step: Step, measure: Measure) -> Int {
  if step.delta() is some(delta) { amount(Traffic.of(delta), measure) } else { 0 }
}

// The delta was added once: in this hour's day and no other, and on this interface and no other.
pub spec fn was_added(
  before: Statement,
  after: Statement,
  hour: Hour,
  interface: Interface,
  step: Step,
) -> Bool {
  every measure: Measure {
    after.total(measure) == before.total(measure) + brought(step, measure)
      and every date: Date {
        after.on_day(date, measure)
          == before.on_day(date, measure)
            + if date == date_of(hour) { brought(step, measure) } else { 0 }
      }
      and every each: Interface {
        after.on_interface(each, measure)
          == before.on_interface(each, measure)
            + if each == interface { brought(step, measure) } else { 0 }
      }
  }
}

// Takes in a sample that was counted. Its hour is never before the last one's.
pub fn Statement.add(edit self, hour: Hour, interface: Interface, step: Step) {
  claim was_added(old self, self, hour, interface, step) and @standing == old @standing
  claim if (old self).is_balanced() { @is_balanced() }

  traffic = Traffic.of(step.delta() else panic("only a counted sample is in a statement"))

  last = @days.size - 1
  if last >= 0 and date_of(@days[last].last_hour) == date_of(hour) {
    edit day = @days[last]
    if day.last_hour != hour { day.hours_measured += 1 }
    day.last_hour = hour
    day.traffic = day.traffic.plus(traffic)
  } else {
    @days.push(Day { last_hour: hour, traffic })
  }

  edit usage = @interfaces.get_or_insert(interface, Usage {})
  usage.traffic = usage.traffic.plus(traffic)
  if step is :counted(_, true, _) | :counted(_, _, true) { usage.wraps += 1 }
  if step is :reset(_) { usage.resets += 1 }
}

// ## Reports

pub data Summary {
  name: Name,
  limit: Limit,
  breach: Bool,
  in_bytes: U128,
  out_bytes: U128,
  ratio: F64?,
  over_limit: Bool,
  hours_measured: Size,
}

pub data DayLine { day: Date, in_bytes: U128, out_bytes: U128, hours_measured: Size }

pub data InterfaceLine {
  router: u32,
  index: u32,
  in_bytes: U128,
  out_bytes: U128,
  wraps: Size,
  resets: Size,
}

// The JSON leaves out a list that's none.
pub data PeerStatement {
  summary: Flat<Summary>,
  days: List<DayLine>? = none,
  interfaces: List<InterfaceLine>? = none,
}

Summary is Json { writes_null = true }
PeerStatement is Json

// The summary has this statement's own totals and standing, and judges them with no rounding.
pub spec fn Statement.is_summed_up_by(self, summary: Summary) -> Bool {
  summary.in_bytes.value() == @total(:inbound)
    and summary.out_bytes.value() == @total(:outbound)
    and summary.limit == @standing.limit
    and summary.breach == @standing.is_breach
    and summary.over_limit == is_lopsided(@total(:inbound), @total(:outbound), @standing.limit)
}

// What a peer would check: its days add up exactly to its totals, and so do its interfaces.
pub spec fn PeerStatement.adds_up(self) -> Bool {
  @days is some(days)
    and @interfaces is some(interfaces)
    and days.sum(line => line.in_bytes.value()) == @summary.value.in_bytes.value()
    and days.sum(line => line.out_bytes.value()) == @summary.value.out_bytes.value()
    and interfaces.sum(line => line.in_bytes.value()) == @summary.value.in_bytes.value()
    and interfaces.sum(line => line.out_bytes.value()) == @summary.value.out_bytes.value()
}

pub fn Statement.in_brief(self, name: Name) -> PeerStatement {
  claim result.summary.value.name == name and @is_summed_up_by(result.summary.value)

  PeerStatement { summary: Flat(@summary(name)) }
}

pub fn Statement.in_full(self, name: Name) -> PeerStatement {
  claim result.summary.value.name == name and @is_summed_up_by(result.summary.value)
  claim if @is_balanced() { result.adds_up() }

  PeerStatement {
    summary: Flat(@summary(name)),
    days: @day_lines(),
    interfaces: @interface_lines(),
  }
}

fn Statement.summary(self, name: Name) -> Summary {
  var total = Traffic.new()
  for day in @days { total = total.plus(day.traffic) }

  Summary {
    name,
    limit: @standing.limit,
    breach: @standing.is_breach,
    in_bytes: total.inbound,
    out_bytes: total.outbound,
    ratio: total.ratio(),
    over_limit: @standing.limit <= total.highest_limit_exceeded(),
    hours_measured: @days.sum(day => day.hours_measured),
  }
}

fn Statement.day_lines(self) -> List<DayLine> {
  @days.map(day => DayLine {
    day: date_of(day.last_hour),
    in_bytes: day.traffic.inbound,
    out_bytes: day.traffic.outbound,
    hours_measured: day.hours_measured,
  })
}

fn Statement.interface_lines(self) -> List<InterfaceLine> {
  var lines = @interfaces.map((interface, usage) => InterfaceLine {
    router: interface.router,
    index: interface.index,
    in_bytes: usage.traffic.inbound,
    out_bytes: usage.traffic.outbound,
    wraps: usage.wraps,
    resets: usage.resets,
  })

  lines.sort_by(line => (line.router, line.index))
  lines
}
