// Runs the built server on the largest roster, 1,000 peers with 10 interfaces each, with every
// window and all thirteen months full. It makes that history itself, since the real clock can't be
// hurried. The history runs to the end of the month, so the server counts in that last hour.
import exec
import io
import json
import net
import settings
import tasks
import time { YearMonth }
import ../src/monitor { Monitor }
import ../src/roster { Name, Roster }
import ../src/window { Hour }
import ./rig {
  ask, interfaces_per_peer, largest_roster, monitor_with_history, outbound_step, peer_count,
  save_history, signed_round, start_server, stop_cleanly,
}

const history_hours = 725

// Each of these is as long as a name can be, and they differ only at the end.
fn long_name(peer: Int, round: Int) -> Name { "{round}-as{peer}".pad_start(64, 'x') }

// Every peer takes its name for this round.
fn renamed_roster(round: Int) -> Roster {
  var roster = largest_roster(limit: 2.5)
  for peer, edit agreement in roster.peers {
    agreement.formerly = if round == 1 { agreement.name } else { long_name(peer, round - 1) }
    agreement.name = long_name(peer, round)
  }

  roster
}

fn kept_months() -> List<YearMonth> {
  last = time.date(Clock.now() + 1h).year_month()  // This one won't end during the run.
  (last.plus_months(-12) else panic("the year has four digits")).through(last)
}

// The hours that have samples: one in each day, and then every one for a whole window.
fn busy_hours(months: [YearMonth]) -> List<Hour> {
  first = window.hour_of(months[0].first_day().start_of_day())
  last = window.hour_of(months[12].last_day().start_of_day() + 23h)
  var hours = List<Hour>()
  for hour in first..=last {
    if hour % 24 == 0 or hour >= last - history_hours { hours.push(hour) }
  }

  hours
}

// It ends with one interface for each peer. The server then has to take up a roster, and the other
// nine need new baselines.
fn history_of(months: [YearMonth]) -> Monitor {
  var state = monitor_with_history(busy_hours(months))
  _ = state.set_roster(largest_roster(interface_count: 1), state.hour)
  state
}

// Pauses after every hundred samples, which lets the dashboards' tasks run.
fn send_gently(port: net.Port, sequence: u64, count: u64) {
  :ok(socket) = Udp.connect("127.0.0.1", port) else panic("there's no socket")
  for at, bytes in signed_round(sequence, count) {
    _ = Udp.write(socket, bytes)
    if at % 100 == 0 { _ = tasks.sleep(2ms) }
  }
}

// Whether each peer has its history, its flag, and just this many more bytes.
fn has_totals(reply: [u8], extra: i128) -> Bool {
  report = json.parse(reply)
  var count = 0
  for peer in report.at("peers").items() {
    is_lopsided = count % 2 == 1
    count += 1

    if not has_bytes(peer, is_lopsided, 720, extra) { return false }
    if peer.at("breach").bool() != is_lopsided { return false }
  }

  count == peer_count
}

fn has_bytes(peer: json.Node, is_lopsided: Bool, hours: Int, extra: i128) -> Bool {
  history = i128(outbound_step) * hours
  peer.at("out_bytes").text() == "{history + extra}"
    and peer.at("in_bytes").text() == "{history * (if is_lopsided { 3 } else { 1 }) + extra}"
}

// Each month has every peer's history, and the last has this many more bytes and this limit.
// `last_peer` is the name that as999 has now.
fn check_statements(
  port: net.Port,
  months: [YearMonth],
  extra: i128,
  limit: F64,
  last_peer: Str = "as999",
) {
  busy = busy_hours(months)
  for month in months {
    is_last = month == months[12]
    hours = busy.count(hour => time.date(window.start_of(hour)).year_month() == month)
    listing = json.parse(ask(port, "statement {month}"))
    if listing.at("peers").items().count() != peer_count { panic("{month} has lost a peer") }
    for peer in listing.at("peers").items() {
      number = peer.at("name").text().cut_last('s').1?.to_int() else panic("that's no peer")
      if not has_bytes(peer, number % 2 == 1, hours, if is_last { extra } else { 0 })
          or peer.at("hours_measured").int() != hours
          or peer.at("limit").float() != if is_last { limit } else { 2.0 } {
        panic("a statement for {month} is wrong")
      }
    }

    reply = json.parse(ask(port, "statement {month} {last_peer}"))
    peer = reply.at("peers").item(0)
    if peer.at("name").text() != if is_last { last_peer } else { "as999" } {
      panic("a statement for {month} has the wrong name")
    }

    if peer.at("days").items().count() != month.last_day().day
        or peer.at("interfaces").items().count() != 10 {
      panic("{month} isn't full")
    }
  }
}

// A busy machine may drop datagrams, so this repeats the round until all of it has been counted.
fn send_until(port: net.Port, sequence: u64, count: u64, extra: i128) {
  for _ in 0..20 {
    send_gently(port, sequence, count)
    _ = tasks.sleep(200ms)
    reply = ask(port)
    if has_totals(reply, extra) and not reply.contains(`"last_heard":null`) { return }
  }

  panic("the totals are wrong")
}

// Several dashboards each ask again as soon as they have a reply, until they're canceled.
fn keep_asking(port: net.Port, query: Str) {
  _ = tasks.map_index(8, _ => {
    while not tasks.is_canceled() {
      _ = ask(port, query) catch _ {}
    }
  })
}

fn main() {
  port = settings.port("PORT") else panic("PORT isn't set")
  io.save("peers.json", json.encode(largest_roster()))
  months = kept_months()
  save_history(() => history_of(months))

  // The first interface adds its new count alone, and the other nine only get their baselines.
  first = start_server(port)
  send_until(port, 0, 1_000, extra: 1_000)
  send_until(port, 1, 1_500, extra: 6_000)
  tasks.cancel_when(
    () => send_until(port, 2, 2_000, extra: 11_000),
    () => keep_asking(port, "status"),
  )
  tasks.cancel_when(
    () => send_until(port, 3, 2_500, extra: 16_000),
    () => keep_asking(port, "statement {months[11]}"),
  )
  check_statements(port, months, extra: 16_000, limit: 2)

  _ = exec.stop(first, :kill, 10s)
  second = start_server(port)
  if not has_totals(ask(port), 16_000) { panic("a kill changed the totals") }
  check_statements(port, months, extra: 16_000, limit: 2)
  stop_cleanly(second)

  // Every flag ends under a limit of 20, and is back under one of 2.5.
  io.save("peers.json", json.encode(largest_roster(limit: 20)))
  third = start_server(port)
  if ask(port).contains(`"breach":true`) { panic("a flag outlasted a lax limit") }
  stop_cleanly(third)

  io.save("peers.json", json.encode(largest_roster(limit: 2.5)))
  fourth = start_server(port)
  if not has_totals(ask(port), 16_000) { panic("a changed limit lost a flag") }
  check_statements(port, months, extra: 16_000, limit: 2.5)
  stop_cleanly(fourth)

  // Every peer is renamed twice, with a kill in between, and then goes on counting.
  io.save("peers.json", json.encode(renamed_roster(1)))
  _ = exec.stop(start_server(port), :kill, 10s)
  io.save("peers.json", json.encode(renamed_roster(2)))
  fifth = start_server(port)
  if not has_totals(ask(port), 16_000) { panic("a rename changed a total or a flag") }
  tasks.cancel_when(
    () => send_until(port, 4, 3_000, extra: 21_000),
    () => keep_asking(port, "statement {months[11]} {long_name(999, 2)}"),
  )
  check_statements(port, months, extra: 21_000, limit: 2.5, last_peer: long_name(999, 2))
  stop_cleanly(fifth)
}
