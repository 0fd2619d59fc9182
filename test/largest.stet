// Runs the built server on the largest roster, 1,000 peers with 10 interfaces each, with every
// window and all thirteen months full. It makes that history itself, since the real clock can't be
// hurried. The history runs to the end of the month, so the server counts in that last hour.
import exec
import io
import json
import net
import settings
import tasks
import time { YearMonth }
import ../src/monitor { Monitor }
import ../src/roster { Name, Roster }
import ../src/window { Hour }
import ./rig {
  ask, interfaces_per_peer, largest_roster, monitor_with_history, outbound_step, peer_count,
  save_history, signed_round, start_server, stop_cleanly,
}

fn main() {
  port = settings.port("PORT") else panic("PORT isn't set")
  var run = Run { port, months: kept_months() }
  save_history(() => history_of(run.months))

  count_and_survive_a_kill(edit run)
  change_every_limit(run)
  rename_every_peer(edit run)
}

fn count_and_survive_a_kill(edit run: Run) {
  server = run.start_with(largest_roster())
  run.count_round()
  run.count_round()
  run.count_round_while_asked("status")
  run.count_round_while_asked("statement {run.last_final_month()}")
  run.check_statements(limit: 2)
  _ = exec.stop(server, :kill, 10s)

  restarted = run.start_with(largest_roster())
  if not run.has_totals(ask(run.port)) { panic("a kill changed the totals") }
  run.check_statements(limit: 2)
  stop_cleanly(restarted)
}

// Every flag ends under a limit of 20, and is back under one of 2.5.
fn change_every_limit(run: Run) {
  lax = run.start_with(largest_roster(limit: 20))
  if ask(run.port).contains(`"breach":true`) { panic("a flag outlasted a lax limit") }
  stop_cleanly(lax)

  strict = run.start_with(largest_roster(limit: 2.5))
  if not run.has_totals(ask(run.port)) { panic("a changed limit lost a flag") }
  run.check_statements(limit: 2.5)
  stop_cleanly(strict)
}

// Every peer is renamed twice, with a kill in between, and then goes on counting.
fn rename_every_peer(edit run: Run) {
  _ = exec.stop(run.start_with(renamed_roster(1)), :kill, 10s)

  server = run.start_with(renamed_roster(2))
  if not run.has_totals(ask(run.port)) { panic("a rename changed a total or a flag") }
  last_peer = long_name(peer_count - 1, renames: 2)
  run.count_round_while_asked("statement {run.last_final_month()} {last_peer}")
  run.check_statements(limit: 2.5, last_peer: last_peer)
  stop_cleanly(server)
}

// Each of these is as long as a name can be, and they differ only at the end.
fn long_name(peer: Int, renames: Int) -> Name { "{renames}-as{peer}".pad_start(64, 'x') }

// Every peer takes the name that it has after this many renames.
fn renamed_roster(renames: Int) -> Roster {
  var roster = largest_roster(limit: 2.5)
  for peer, edit agreement in roster.peers {
    agreement.formerly = if renames == 1 { agreement.name } else { long_name(peer, renames - 1) }
    agreement.name = long_name(peer, renames)
  }

  roster
}

// ## The history

const history_hours = 725

fn kept_months() -> List<YearMonth> {
  last = time.date(Clock.now() + 1h).year_month()  // This one won't end during the run.
  (last.plus_months(-12) else panic("the year has four digits")).through(last)
}

// The hours that have samples: one in each day, and then every one for a whole window.
fn busy_hours(months: [YearMonth]) -> List<Hour> {
  first = window.hour_of(months[0].first_day().start_of_day())
  last = window.hour_of(months[12].last_day().start_of_day() + 23h)
  var hours = List<Hour>()
  for hour in first..=last {
    if hour % 24 == 0 or hour >= last - history_hours { hours.push(hour) }
  }

  hours
}

// It ends with one interface for each peer. The server then has to take up a roster, and the other
// nine need new baselines.
fn history_of(months: [YearMonth]) -> Monitor {
  var state = monitor_with_history(busy_hours(months))
  _ = state.set_roster(largest_roster(interface_count: 1), state.hour)
  state
}

// ## Rounds of samples

// `months` are those that the history fills, and `rounds` is how many have been sent since.
data Run { port: net.Port, months: List<YearMonth>, rounds: u64 = 0 }

fn Run.last_final_month(self) -> YearMonth { @months[11] }

fn Run.start_with(self, roster: Roster) -> exec.Child {
  io.save("peers.json", json.encode(roster))
  start_server(@port)
}

// Every counter is at `first_count` in the first round, and grows by `count_step` in each later
// one.
const first_count: u64 = 1_000
const count_step: u64 = 500

// The bytes that the rounds have added to each peer, each way. In the first round, one interface
// adds its new count alone, and the others only get their baselines.
fn Run.added(self) -> i128 {
  i128(first_count) + i128(@rounds - 1) * count_step * interfaces_per_peer
}

fn Run.count_round(edit self) {
  @rounds += 1
  @send_until_counted()
}

fn Run.count_round_while_asked(edit self, query: Str) {
  @rounds += 1
  tasks.cancel_when(() => @send_until_counted(), () => keep_asking(@port, query))
}

// A busy machine may drop datagrams, so this repeats the latest round until all of it is counted.
fn Run.send_until_counted(self) {
  sequence = @rounds - 1
  for _ in 0..20 {
    send_gently(@port, sequence, first_count + sequence * count_step)
    _ = tasks.sleep(200ms)
    reply = ask(@port)
    if @has_totals(reply) and not reply.contains(`"last_heard":null`) { return }
  }

  panic("the totals are wrong")
}

// Pauses after every hundred samples, which lets the dashboards' tasks run.
fn send_gently(port: net.Port, sequence: u64, count: u64) {
  :ok(socket) = Udp.connect("127.0.0.1", port) else panic("there's no socket")
  for at, bytes in signed_round(sequence, count) {
    _ = Udp.write(socket, bytes)
    if at % 100 == 0 { _ = tasks.sleep(2ms) }
  }
}

// Several dashboards each ask again as soon as they have a reply, until they're canceled.
fn keep_asking(port: net.Port, query: Str) {
  _ = tasks.map_index(8, _ => {
    while not tasks.is_canceled() {
      _ = ask(port, query) catch _ {}
    }
  })
}

// ## What the replies should show

// Whether each peer has its history, its flag, and just what the rounds have added.
fn Run.has_totals(self, reply: [u8]) -> Bool {
  report = json.parse(reply)
  var count = 0
  for peer in report.at("peers").items() {
    is_lopsided = count % 2 == 1
    count += 1

    if not has_bytes(peer, is_lopsided, 720, @added()) { return false }
    if peer.at("breach").bool() != is_lopsided { return false }
  }

  count == peer_count
}

fn has_bytes(peer: json.Node, is_lopsided: Bool, hours: Int, extra: i128) -> Bool {
  history = i128(outbound_step) * hours
  peer.at("out_bytes").text() == "{history + extra}"
    and peer.at("in_bytes").text() == "{history * (if is_lopsided { 3 } else { 1 }) + extra}"
}

// Each month has every peer's history, and the last also has the rounds and this limit. `last_peer`
// is the name that as999 has now.
fn Run.check_statements(self, limit: F64, last_peer: Str = "as999") {
  busy = busy_hours(@months)
  for month in @months {
    is_last = month == @months[12]
    hours = busy.count(hour => time.date(window.start_of(hour)).year_month() == month)
    listing = json.parse(ask(@port, "statement {month}"))
    if listing.at("peers").items().count() != peer_count { panic("{month} has lost a peer") }
    for peer in listing.at("peers").items() {
      number = peer.at("name").text().cut_last('s').1?.to_int() else panic("that's no peer")
      if not has_bytes(peer, number % 2 == 1, hours, if is_last { @added() } else { 0 })
          or peer.at("hours_measured").int() != hours
          or peer.at("limit").float() != if is_last { limit } else { 2.0 } {
        panic("a statement for {month} is wrong")
      }
    }

    reply = json.parse(ask(@port, "statement {month} {last_peer}"))
    peer = reply.at("peers").item(0)
    if peer.at("name").text() != if is_last { last_peer } else { "as999" } {
      panic("a statement for {month} has the wrong name")
    }

    if peer.at("days").items().count() != month.last_day().day
        or peer.at("interfaces").items().count() != interfaces_per_peer {
      panic("{month} isn't full")
    }
  }
}
