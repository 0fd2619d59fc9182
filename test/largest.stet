// Runs the built server on the largest roster, with every window full: 1,000 peers with 10
// interfaces each. It makes that month of history itself, since the real clock can't be hurried.
import exec
import io
import json
import net
import settings
import sha256
import tasks
import server/state_machine
import ../src/counters { Reading }
import ../src/engine { Answer, Command, Engine, Unchanged }
import ../src/monitor { Monitor, Sample }
import ../src/roster { Agreement, Interface, Limit, Roster }
import ../src/window

const key = "0123456789abcdef0123456789abcdef"
const peer_count = 1_000
const history_hours = 725
const outbound_step: u64 = 1 << 60  // The counters wrap every few hours.

fn largest_roster(limit: Limit = 2) -> Roster {
  peers = List.filled_by(peer_count, peer => Agreement {
    name: "as{peer}",
    limit,
    interfaces: List.filled_by(10, index => Interface { router: u32(peer), index: u32(index) }),
  })

  Roster { peers }
}

// In each hour, an odd peer's first interface takes in three times what it sends out.
fn aged_monitor(now: Moment) -> Monitor {
  var state = Monitor.new()
  _ = state.set_roster(largest_roster(), state.hour)
  for age in 0..=history_hours {
    arrived = now - 1h * (history_hours - age)
    _ = state.advance(window.hour_of(arrived))
    outbound = u64(age) *% outbound_step
    for peer in 0..peer_count {
      inbound = if peer % 2 == 1 { outbound *% 3 } else { outbound }
      reading = Reading { epoch: 1, sequence: u64(age), inbound, outbound }
      interface = Interface { router: u32(peer), index: 0 }
      _ = state.record(Sample { interface, reading }, arrived)
    }
  }

  state
}

fn refuse(edit _state: Monitor, _command: Command) -> Answer { fail Unchanged { hour: 0 } }

fn save_history() {
  now = Clock.now()
  with Engine = state_machine.new() {
    state_machine.run(
      Engine,
      "data",
      () => aged_monitor(now),
      execute: refuse,
      look_up: engine.look_up,
      serve: () => {},
    )
  }
}

fn start_server(port: net.Port) -> exec.Child {
  program = Env.get("PROGRAM") else panic("PROGRAM isn't set")
  address = "127.0.0.1:{port}"
  arguments = "--peers peers.json --data data --samples {address} --status {address}"
  command = exec.any_program(program, arguments.words().map(word => Text(word)))
  variables: List<exec.EnvVar> = [
    exec.EnvVar { name: "SAMPLE_KEY", value: key },
    exec.EnvVar { name: "STET_MEMORY", value: "512M" },  // It's what README.md asks for.
  ]
  start = exec.Start { output: :pipe, settings: variables }
  :started(server) = exec.start(command, start) else panic("the server didn't start")
  if Exec.stream(server, :output)?.next() is none { panic("the server didn't listen") }
  server
}

fn stop_cleanly(take server: exec.Child) {
  if exec.stop(server, :term, 30s) is not :exited(0) { panic("the server didn't stop cleanly") }
}

fn datagram(peer: Int, index: Int, sequence: u64, count: u64) -> List<u8> {
  var bytes = copy "PRM1".bytes
  bytes.put_be32(u32(peer))
  bytes.put_be32(u32(index))
  for field in [2, sequence, count, count] { bytes.put_be64(field) }
  signature = sha256.hmac_bytes(key, bytes)
  bytes.extend(signature)
  bytes
}

// Every router has rebooted, and reports on all of its interfaces.
fn send_round(port: net.Port, sequence: u64, count: u64) {
  :ok(socket) = Udp.connect("127.0.0.1", port) else panic("there's no socket")
  for peer in 0..peer_count {
    for index in 0..10 {
      _ = Udp.write(socket, datagram(peer, index, sequence, count))
    }

    if peer % 10 == 0 { _ = tasks.sleep(2ms) }
  }
}

fn ask(port: net.Port) -> List<u8> {
  connection = net.connect("127.0.0.1", port)
  connection.add("status\n".bytes)
  var reply = List<u8>()
  while not reply.ends_with("\n") { reply.extend(connection.next() else panic("no reply")) }
  reply
}

// Whether each peer has its history, its flag, and just this many more bytes.
fn has_totals(reply: [u8], extra: i128) -> Bool {
  report = json.parse(reply)
  var count = 0
  for peer in report.at("peers").items() {
    is_lopsided = count % 2 == 1
    count += 1

    // The hour may have ended since the history was made.
    has_bytes = [720, 719].any(hours => {
      history = i128(outbound_step) * hours
      peer.at("out_bytes").text() == "{history + extra}"
        and peer.at("in_bytes").text() == "{history * (if is_lopsided { 3 } else { 1 }) + extra}"
    })

    if not has_bytes or peer.at("breach").bool() != is_lopsided { return false }
  }

  count == peer_count
}

// A busy machine may drop datagrams, so this repeats the round until all of it has been counted.
fn send_until(port: net.Port, sequence: u64, count: u64, extra: i128) {
  for _ in 0..20 {
    send_round(port, sequence, count)
    _ = tasks.sleep(200ms)
    reply = ask(port)
    if has_totals(reply, extra) and not reply.contains(`"last_heard":null`) { return }
  }

  panic("the totals are wrong")
}

// Several dashboards each ask again as soon as they have a reply, until they're canceled.
fn keep_asking(port: net.Port) {
  _ = tasks.map_index(8, _ => {
    while not tasks.is_canceled() {
      _ = ask(port) catch _ {}
    }
  })
}

fn main() {
  port = settings.port("PORT") else panic("PORT isn't set")
  io.save("peers.json", json.encode(largest_roster()))
  save_history()

  // The first interface adds its new count alone, and the other nine only get their baselines.
  first = start_server(port)
  send_until(port, 0, 1_000, extra: 1_000)
  send_until(port, 1, 1_500, extra: 6_000)
  tasks.cancel_when(() => send_until(port, 2, 2_000, extra: 11_000), () => keep_asking(port))

  _ = exec.stop(first, :kill, 10s)
  second = start_server(port)
  if not has_totals(ask(port), 11_000) { panic("a kill changed the totals") }
  stop_cleanly(second)

  // Every flag ends under a limit of 20, and is back under one of 2.5.
  io.save("peers.json", json.encode(largest_roster(limit: 20)))
  third = start_server(port)
  if ask(port).contains(`"breach":true`) { panic("a flag outlasted a lax limit") }
  stop_cleanly(third)

  io.save("peers.json", json.encode(largest_roster(limit: 2.5)))
  fourth = start_server(port)
  if not has_totals(ask(port), 11_000) { panic("a changed limit lost a flag") }
  stop_cleanly(fourth)
}
