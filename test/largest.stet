// Runs the built server on the largest roster, 1,000 peers with 10 interfaces each, with every
// window and all thirteen months full. It makes that history itself, since the real clock can't be
// hurried. The history runs to the end of the month, so the server counts in that last hour.
import exec
import io
import json
import net
import settings
import sha256
import tasks
import time { YearMonth }
import server/state_machine
import ../src/counters { Reading }
import ../src/engine { Answer, Command, Engine, Refusal }
import ../src/monitor { Monitor, Sample }
import ../src/roster { Agreement, Interface, Limit, Name, Roster }
import ../src/window { Hour }

const key = "0123456789abcdef0123456789abcdef"
const peer_count = 1_000
const history_hours = 725
const outbound_step: u64 = 1 << 60  // The counters wrap every few hours.

fn largest_roster(limit: Limit = 2, interface_count: Size = 10) -> Roster {
  peers = List.filled_by(peer_count, peer => Agreement {
    name: "as{peer}",
    limit,
    interfaces: List.filled_by(interface_count, index => Interface {
      router: u32(peer),
      index: u32(index),
    }),
  })

  Roster { peers }
}

// Each of these is as long as a name can be, and they differ only at the end.
fn long_name(peer: Int, round: Int) -> Name { "{round}-as{peer}".pad_start(64, 'x') }

// Every peer takes its name for this round.
fn renamed_roster(round: Int) -> Roster {
  var roster = largest_roster(limit: 2.5)
  for peer, edit agreement in roster.peers {
    agreement.formerly = if round == 1 { agreement.name } else { long_name(peer, round - 1) }
    agreement.name = long_name(peer, round)
  }

  roster
}

fn kept_months() -> List<YearMonth> {
  last = time.date(Clock.now() + 1h).year_month()  // This one won't end during the run.
  (last.plus_months(-12) else panic("the year has four digits")).through(last)
}

// The hours that have samples: one in each day, and then every one for a whole window.
fn busy_hours(months: [YearMonth]) -> List<Hour> {
  first = window.hour_of(months[0].first_day().start_of_day())
  last = window.hour_of(months[12].last_day().start_of_day() + 23h)
  var hours = List<Hour>()
  for hour in first..=last {
    if hour % 24 == 0 or hour >= last - history_hours { hours.push(hour) }
  }

  hours
}

// An odd peer takes in three times what it sends out.
fn report_on(edit state: Monitor, index: Int, sequence: u64) {
  outbound = sequence *% outbound_step
  for peer in 0..peer_count {
    inbound = if peer % 2 == 1 { outbound *% 3 } else { outbound }
    reading = Reading { epoch: 1, sequence, inbound, outbound }
    interface = Interface { router: u32(peer), index: u32(index) }
    _ = state.record(Sample { interface, reading }, window.start_of(state.hour))
  }
}

// A peer's interfaces take turns to report.
fn aged_monitor(months: [YearMonth]) -> Monitor {
  var state = Monitor.new()
  _ = state.set_roster(largest_roster(), state.hour)
  for index in 0..10 { report_on(edit state, index, sequence: 0) }
  for turn, hour in busy_hours(months) {
    _ = state.advance(hour)
    report_on(edit state, turn % 10, sequence: u64(turn / 10 + 1))
  }

  // The server then has to take up a roster, and the other nine need new baselines.
  _ = state.set_roster(largest_roster(interface_count: 1), state.hour)
  state
}

fn refuse(edit _state: Monitor, _command: Command) -> Answer { fail Refusal.unchanged(0) }

fn save_history(months: [YearMonth]) {
  with Engine = state_machine.new() {
    state_machine.run(
      Engine,
      "data",
      () => aged_monitor(months),
      execute: refuse,
      look_up: engine.look_up,
      serve: () => {},
    )
  }
}

fn start_server(port: net.Port) -> exec.Child {
  program = Env.get("PROGRAM") else panic("PROGRAM isn't set")
  address = "127.0.0.1:{port}"
  arguments = "--peers peers.json --data data --samples {address} --status {address}"
  command = exec.any_program(program, arguments.words().map(word => Text(word)))
  variables: List<exec.EnvVar> = [
    exec.EnvVar { name: "SAMPLE_KEY", value: key },
    exec.EnvVar { name: "STET_MEMORY", value: "1G" },  // It's what README.md asks for.
  ]
  start = exec.Start { output: :pipe, settings: variables }
  :started(server) = exec.start(command, start) else panic("the server didn't start")
  if Exec.stream(server, :output)?.next() is none { panic("the server didn't listen") }
  server
}

fn stop_cleanly(take server: exec.Child) {
  if exec.stop(server, :term, 30s) is not :exited(0) { panic("the server didn't stop cleanly") }
}

fn datagram(peer: Int, index: Int, sequence: u64, count: u64) -> List<u8> {
  var bytes = copy "PRM1".bytes
  bytes.put_be32(u32(peer))
  bytes.put_be32(u32(index))
  for field in [2, sequence, count, count] { bytes.put_be64(field) }
  signature = sha256.hmac_bytes(key, bytes)
  bytes.extend(signature)
  bytes
}

// Every router has rebooted, and reports on all of its interfaces.
fn send_round(port: net.Port, sequence: u64, count: u64) {
  :ok(socket) = Udp.connect("127.0.0.1", port) else panic("there's no socket")
  for peer in 0..peer_count {
    for index in 0..10 {
      _ = Udp.write(socket, datagram(peer, index, sequence, count))
    }

    if peer % 10 == 0 { _ = tasks.sleep(2ms) }
  }
}

fn ask(port: net.Port, query: Str = "status") -> List<u8> {
  connection = net.connect("127.0.0.1", port)
  connection.add("{query}\n".bytes)
  var reply = List<u8>()
  while not reply.ends_with("\n") { reply.extend(connection.next() else panic("no reply")) }
  reply
}

// Whether each peer has its history, its flag, and just this many more bytes.
fn has_totals(reply: [u8], extra: i128) -> Bool {
  report = json.parse(reply)
  var count = 0
  for peer in report.at("peers").items() {
    is_lopsided = count % 2 == 1
    count += 1

    if not has_bytes(peer, is_lopsided, 720, extra) { return false }
    if peer.at("breach").bool() != is_lopsided { return false }
  }

  count == peer_count
}

fn has_bytes(peer: json.Node, is_lopsided: Bool, hours: Int, extra: i128) -> Bool {
  history = i128(outbound_step) * hours
  peer.at("out_bytes").text() == "{history + extra}"
    and peer.at("in_bytes").text() == "{history * (if is_lopsided { 3 } else { 1 }) + extra}"
}

// Each month has every peer's history, and the last has this many more bytes and this limit.
// `last_peer` is the name that as999 has now.
fn check_statements(
  port: net.Port,
  months: [YearMonth],
  extra: i128,
  limit: F64,
  last_peer: Str = "as999",
) {
  busy = busy_hours(months)
  for month in months {
    is_last = month == months[12]
    hours = busy.count(hour => time.date(window.start_of(hour)).year_month() == month)
    listing = json.parse(ask(port, "statement {month}"))
    if listing.at("peers").items().count() != peer_count { panic("{month} has lost a peer") }
    for peer in listing.at("peers").items() {
      number = peer.at("name").text().cut_last('s').1?.to_int() else panic("that's no peer")
      if not has_bytes(peer, number % 2 == 1, hours, if is_last { extra } else { 0 })
          or peer.at("hours_measured").int() != hours
          or peer.at("limit").float() != if is_last { limit } else { 2.0 } {
        panic("a statement for {month} is wrong")
      }
    }

    reply = json.parse(ask(port, "statement {month} {last_peer}"))
    peer = reply.at("peers").item(0)
    if peer.at("name").text() != if is_last { last_peer } else { "as999" } {
      panic("a statement for {month} has the wrong name")
    }

    if peer.at("days").items().count() != month.last_day().day
        or peer.at("interfaces").items().count() != 10 {
      panic("{month} isn't full")
    }
  }
}

// A busy machine may drop datagrams, so this repeats the round until all of it has been counted.
fn send_until(port: net.Port, sequence: u64, count: u64, extra: i128) {
  for _ in 0..20 {
    send_round(port, sequence, count)
    _ = tasks.sleep(200ms)
    reply = ask(port)
    if has_totals(reply, extra) and not reply.contains(`"last_heard":null`) { return }
  }

  panic("the totals are wrong")
}

// Several dashboards each ask again as soon as they have a reply, until they're canceled.
fn keep_asking(port: net.Port, query: Str) {
  _ = tasks.map_index(8, _ => {
    while not tasks.is_canceled() {
      _ = ask(port, query) catch _ {}
    }
  })
}

fn main() {
  port = settings.port("PORT") else panic("PORT isn't set")
  io.save("peers.json", json.encode(largest_roster()))
  months = kept_months()
  save_history(months)

  // The first interface adds its new count alone, and the other nine only get their baselines.
  first = start_server(port)
  send_until(port, 0, 1_000, extra: 1_000)
  send_until(port, 1, 1_500, extra: 6_000)
  tasks.cancel_when(
    () => send_until(port, 2, 2_000, extra: 11_000),
    () => keep_asking(port, "status"),
  )
  tasks.cancel_when(
    () => send_until(port, 3, 2_500, extra: 16_000),
    () => keep_asking(port, "statement {months[11]}"),
  )
  check_statements(port, months, extra: 16_000, limit: 2)

  _ = exec.stop(first, :kill, 10s)
  second = start_server(port)
  if not has_totals(ask(port), 16_000) { panic("a kill changed the totals") }
  check_statements(port, months, extra: 16_000, limit: 2)
  stop_cleanly(second)

  // Every flag ends under a limit of 20, and is back under one of 2.5.
  io.save("peers.json", json.encode(largest_roster(limit: 20)))
  third = start_server(port)
  if ask(port).contains(`"breach":true`) { panic("a flag outlasted a lax limit") }
  stop_cleanly(third)

  io.save("peers.json", json.encode(largest_roster(limit: 2.5)))
  fourth = start_server(port)
  if not has_totals(ask(port), 16_000) { panic("a changed limit lost a flag") }
  check_statements(port, months, extra: 16_000, limit: 2.5)
  stop_cleanly(fourth)

  // Every peer is renamed twice, with a kill in between, and then goes on counting.
  io.save("peers.json", json.encode(renamed_roster(1)))
  _ = exec.stop(start_server(port), :kill, 10s)
  io.save("peers.json", json.encode(renamed_roster(2)))
  fifth = start_server(port)
  if not has_totals(ask(port), 16_000) { panic("a rename changed a total or a flag") }
  tasks.cancel_when(
    () => send_until(port, 4, 3_000, extra: 21_000),
    () => keep_asking(port, "statement {months[11]} {long_name(999, 2)}"),
  )
  check_statements(port, months, extra: 21_000, limit: 2.5, last_peer: long_name(999, 2))
  stop_cleanly(fifth)
}
