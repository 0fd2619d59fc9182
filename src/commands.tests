import codec
import system { FakeLog }
import ./model { Model, two_peers }
import ./peer_log
import ./roster { Agreement, Limit, Rename }
import ./routers { sample }

with Log = FakeLog.new()

// It's `:set_roster(two_peers())`, as an earlier build saved it.
const old_command = "c1f6528168fba204df30a49324dfeeeb4461636d65a2021f1b"
  + "a1a001000101e018c844626f6c74a1021f1ba1a00102e0187d"

test "an earlier build's command takes up its roster, and begins no hour" {
  saved = codec.from_hex(old_command) else panic("it's hex")
  var state = Monitor.new()
  _ = carry_out(edit state, :advance(1_000))
  answer = carry_out(edit state, bytes.try_decode<Command>(saved) else panic("it can't be read"))
  expect answer.hour == 1_000 and state.roster == two_peers()
}

// ## The slow model

type Few = u8 where it < 4

data Arrival { index: Few, epoch: Few, sequence: u8, inbound: u64, outbound: u64 }
type Batch = List<Arrival> where 1 <= it.size <= 3

// The peers that a run can list. Each has an interface that only `:report` actions use, so that
// they make no arrival stale. In each of those, acme has a ratio of 3 and bolt of 1.5, so some
// limits are exceeded and some not.
table Party | index: u32 | inbound: u64 | outbound: u64 {
  acme      | 10         | 3            | 1
  bolt      | 11         | 2            | 3
  crux      | 12         | 0            | 0
}

table Terms | limit: Limit {
  strict    | 1.25
  usual     | 2
  close     | 2.99
  exact     | 3
  lax       | 4
}

// The long ones are just under a window, so that a few short actions cross its edge.
table Span      | hours: Int {
  hour          | 1
  half_window   | 360
  almost_window | 719
}

type Action =
  | arrive(Batch)
  | run(Span)
  | report(Span)  // It's a run with a sample for each peer in every hour.
  | skip(Span)
  | skip_most_of_year
  | pass_unnoticed(Span)  // The next action is the first to see the new hour.
  | turn_clock_back(Span)
  | agree(Party, Terms)  // The peer is added if it isn't listed.
  | remove(Party)
  | rename(former: Party, to: Party)  // If they're the same, it takes `formerly` out.
  | connect(index: Few, to: Party?)
  | save_and_load

type Actions = List<Action> where it.size <= 24

fn edited(take roster: Roster, action: Action) -> Roster {
  match action {
    :agree(peer, terms) => {
      if edit roster.peers.first_where(each => each.name == peer.name) is some(agreement) {
        agreement.limit = terms.limit
      } else {
        roster.peers.insert(0, Agreement { name: peer.name, limit: terms.limit, interfaces: [] })
      }
    }
    :remove(peer) => roster.peers.retain(each => each.name != peer.name)
    :rename(former, to) => {
      usual = Agreement { name: to.name, limit: 2, interfaces: [] }
      agreement = roster.peers.first_where(each => each.name == former.name)
        else roster.peers.first_where(each => each.name == to.name)
        else usual
      renamed = Agreement { ..agreement, name: to.name, formerly: former.name }
      roster.peers.retain(each => each.name != former.name and each.name != to.name)
      for edit other in roster.peers {
        if other.formerly == former.name { other.formerly = none }
      }

      roster.peers.push(renamed)
    }
    :connect(index, to) => {
      for edit agreement in roster.peers {
        agreement.interfaces.retain(each => each.index != index)
        if to is some(peer) and peer.name == agreement.name {
          agreement.interfaces.push(Interface { router: 1, index })
        }
      }
    }
    else => panic("that action doesn't edit the roster")
  }

  // A roster doesn't load if a former name is listed.
  listed = roster.peers.map(each => each.name)
  for edit agreement in roster.peers {
    if agreement.formerly is some(former) and listed.has(former) { agreement.formerly = none }
  }

  roster
}

// `logged` has the peers whose last line in the log would say that a breach began.
data Trial { real: Monitor, model: Model, clock: Int, logged: Set<Name> = Set(), reports: u64 = 0 }

// Returns the renames that were logged, or none if the command was refused as a merge.
fn Trial.send(edit self, command: Command) -> ignorable List<Rename>? {
  precheck(@real, command) catch refusal {
    return if refusal is :merge(_) { none } else { [] }
  }

  _ = carry_out(edit @real, command)
  if command is :start(_, _) { peer_log.write(@real.outbox.entries) }
  last = @real.outbox.entries.last() else return []
  var renames = List<Rename>()
  for entry in @real.outbox.entries {
    match entry.news {
      :renaming(renaming) => for rename in renaming.made {
        renames.push(rename)
        if @logged.swap_remove(rename.former) { @logged.add(rename.name) }
      }
      :activity(activity) => for change in activity.changes {
        expect @logged.has(change.peer) != change.is_breach
        if change.is_breach { @logged.add(change.peer) } else { @logged.swap_remove(change.peer) }
      }
    }
  }

  _ = carry_out(edit @real, :logged(last.number + 1))
  expect @real.outbox.entries.is_empty()
  renames
}

fn Trial.tick(edit self, hours: Int) {
  @clock += hours
  @send(:advance(@clock))
  @model.advance(@clock)
}

fn Trial.deliver(edit self, samples: List<Sample>, minute: Int) {
  now = Moment.epoch() + 1h * @clock + 1m * minute
  @send(:record(now, samples))
  @model.advance(@clock)
  for arrival in samples { _ = @model.record(arrival, now) }
}

// Makes a whole start, with the two commands that the server sends.
fn Trial.start(edit self, take roster: Roster) {
  // A renamed peer keeps its former name's own interface, until that name is listed again.
  for name in roster.peers.map(each => each.name) {
    peer = Party.from_name(name) else panic("every listed peer is a Party")
    own = Interface { router: 1, index: peer.index }
    for edit agreement in roster.peers {
      if agreement.name == name {
        agreement.interfaces.push_unique(own)
      } else {
        agreement.interfaces.retain(each => each != own)
      }
    }
  }

  warnings = @model.warnings_for(roster, @clock)
  Log.lines.clear()
  renames = @send(:start(roster, @clock))
  expect renames == @model.start(roster, @clock)
  expect Log.lines.filter(line => line.starts_with("warn:") and line.contains("formerly"))
    == if renames is none { [] } else { warnings }
  if renames is not none { @send(:advance(@clock)) }
}

fn Trial.perform(edit self, action: Action, minute: Int) {
  match action {
    :arrive(batch) =>
      @deliver(batch.map(a => sample(a.index, a.epoch, a.sequence, a.inbound, a.outbound)), minute)
    :run(span) => for _ in 0..span.hours { @tick(1) }
    :report(span) => for _ in 0..span.hours {
      @reports += 1
      n = @reports
      @deliver(Party.all.map(p => sample(p.index, 0, n, n * p.inbound, n * p.outbound)), minute)
      @tick(1)
    }
    :skip(span) => @tick(span.hours)
    :skip_most_of_year => @tick(350 * 24)
    :pass_unnoticed(span) => @clock += span.hours
    :turn_clock_back(span) => @tick(-span.hours)
    :agree(_, _) | :remove(_) | :rename(_, _) | :connect(_, _) =>
      @start(edited(@model.roster, action))
    :save_and_load => {
      @real = bytes.try_decode<Monitor>(bytes.encode(@real)) else panic("a snapshot can't be read")
    }
  }
}

// Random actions seldom make a breach, so a run may begin one evaluation short of one, or in one.
type Opening = quiet | near_breach | in_breach

fn Opening.actions(self) -> List<Action> {
  baselines: Batch = [0, 2].map(index => {
    Arrival { index: u8(index), epoch: 0, sequence: 0, inbound: 0, outbound: 0 }
  })

  quiet: List<Action> = [:run(:hour), :arrive(baselines), :report(:hour)]
  near_breach = quiet + [Action.report(:half_window), :report(:half_window)]
  match self {
    :quiet => quiet
    :near_breach => near_breach
    :in_breach => near_breach + [Action.report(:hour)]
  }
}

fn expect_agreement(opening: Opening, actions: List<Action>) {
  var trial = Trial { real: Monitor.new(), model: Model.new(), clock: 100_000 }
  trial.start(two_peers())
  for minute, action in opening.actions() + actions {
    trial.perform(action, minute)
    shown = trial.real.report(:all) else panic("there's always a report of all peers")
    expect trial.model.agrees_with(shown.peers)
    trial.model.expect_statements(
      Party.all.map(peer => Name(peer.name)),
      query => trial.real.statements(query),
    )
    expect shown.hour == Moment.epoch() + 1h * trial.model.hour
    expect trial.logged == Set.of(shown.peers.filter(each => each.breach).map(each => each.name))
    for status in shown.peers {
      expect trial.real.report(:one(status.name))?.peers == [status]
    }
  }
}

// A plain `stet test` makes only a few short runs of this, whose actions may have no arrival. So
// every run ends with a generated batch, and the evaluation that follows it.
test "the state and its changes of flag agree with the model" (
  opening: Opening,
  actions: Actions,
  last: Batch,
) {
  set_time_limit(120s)
  expect_agreement(opening, actions + [Action.arrive(last), :run(:hour)])
}

// Weeks of reports are slow, so this gets through many more runs than the test above.
test "the state agrees with the model when samples are few" (actions: Actions) {
  set_time_limit(120s)
  expect_agreement(:quiet, actions.map(action => if action is :report(_) {
    :report(:hour)
  } else {
    action
  }))
}

type Turn =
  | rename(Party, Party)
  | list(Party)
  | remove(Party)
  | report
  | pass(Span)
  | pass_most_of_year

type Turns = List<Turn> where it.size <= 16

// Few of the runs above have several renames, with traffic and new months in between.
test "the state agrees with the model when renames are many" (turns: Turns) {
  set_time_limit(120s)
  expect_agreement(:quiet, turns.flat_map(turn => {
    actions: List<Action> = match turn {
      :rename(former, to) => [:rename(former, to)]
      :list(peer) => [:agree(peer, :usual), :report(:hour), :report(:hour)]
      :remove(peer) => [:remove(peer)]
      :report => [:report(:hour)]
      :pass(span) => [:pass_unnoticed(span)]
      :pass_most_of_year => [:skip_most_of_year]
    }

    actions
  }))
}

test "the state agrees with the model when a flagged peer returns as its traffic expires" {
  set_time_limit(120s)

  // These two actions reach the last hour of its traffic. The collector may be down for any hour.
  var actions: List<Action> = [:turn_clock_back(:hour)]
  actions.push(each(Action.skip(:almost_window), :pass_unnoticed(:almost_window)))
  for _ in 0..each(0..=2) {
    actions.push(each(Action.run(:hour), :pass_unnoticed(:hour)))
  }

  actions.insert(each(0, actions.size), :remove(:acme))
  expect_agreement(
    :in_breach,
    actions + [Action.agree(:acme, :usual), :report(:hour), :report(:hour)],
  )
}
