// What the scripts share: the largest roster, a history for it, and ways to run the built server.
import exec
import net
import sha256
import server/state_machine
import ../src/commands { Answer, Command, Refusal }
import ../src/counters { Reading }
import ../src/engine { Engine }
import ../src/monitor { Monitor, Sample }
import ../src/roster { Agreement, Interface, Limit, Roster }
import ../src/window { Hour }

pub const key = "0123456789abcdef0123456789abcdef"
pub const peer_count = 1_000
pub const interfaces_per_peer = 10
pub const round_size = peer_count * interfaces_per_peer  // A round is a sample from each interface.
pub const outbound_step: u64 = 1 << 60                   // The counters wrap every few hours.

// Every router reboots after the history ends. So a round is newer than all of the history, and
// neither its sequence number nor its counts have to go on from there.
const history_epoch: u64 = 1
const rebooted_epoch: u64 = 2

pub fn largest_roster(limit: Limit = 2, interface_count: Size = interfaces_per_peer) -> Roster {
  peers = List.filled_by(peer_count, peer => Agreement {
    name: "as{peer}",
    limit,
    interfaces: List.filled_by(interface_count, index => Interface {
      router: u32(peer),
      index: u32(index),
    }),
  })

  Roster { peers }
}

// ## A history

// Each peer has had a sample counted in each of these hours. Its interfaces take turns to report.
pub fn monitor_with_history(hours: [Hour]) -> Monitor {
  var state = Monitor.new()
  _ = state.set_roster(largest_roster(), state.hour)
  for index in 0..interfaces_per_peer { report_on(edit state, index, sequence: 0) }
  for turn, hour in hours {
    _ = state.advance(hour)
    sequence = u64(turn / interfaces_per_peer + 1)
    report_on(edit state, turn % interfaces_per_peer, sequence)
  }

  state
}

// An odd peer takes in three times what it sends out.
fn report_on(edit state: Monitor, index: Int, sequence: u64) {
  outbound = sequence *% outbound_step
  for peer in 0..peer_count {
    inbound = if peer % 2 == 1 { outbound *% 3 } else { outbound }
    reading = Reading { epoch: history_epoch, sequence, inbound, outbound }
    interface = Interface { router: u32(peer), index: u32(index) }
    _ = state.record(Sample { interface, reading }, window.start_of(state.hour))
  }
}

fn refuse(edit _state: Monitor, _command: Command) -> Answer { fail Refusal.unchanged(0) }

pub fn save_history(history: fn() -> Monitor) {
  with Engine = state_machine.new() {
    state_machine.run(
      Engine,
      "data",
      history,
      execute: refuse,
      look_up: commands.look_up,
      serve: () => {},
    )
  }
}

// ## The built server

pub fn start_server(port: net.Port) -> exec.Child {
  program = Env.get("PROGRAM") else panic("PROGRAM isn't set")
  address = "127.0.0.1:{port}"
  arguments = "--peers peers.json --data data --samples {address} --status {address}"
  command = exec.any_program(program, arguments.words().map(word => Text(word)))
  variables: List<exec.EnvVar> = [
    exec.EnvVar { name: "SAMPLE_KEY", value: key },
    exec.EnvVar { name: "STET_MEMORY", value: "1G" },  // It's what README.md asks for.
  ]
  start = exec.Start { output: :pipe, settings: variables }
  :started(server) = exec.start(command, start) else panic("the server didn't start")
  if Exec.stream(server, :output)?.next() is none { panic("the server didn't listen") }
  server
}

pub fn stop_cleanly(take server: exec.Child) {
  if exec.stop(server, :term, 30s) is not :exited(0) { panic("the server didn't stop cleanly") }
}

// Each interface's datagram, with this count in both directions.
pub fn signed_round(sequence: u64, count: u64) -> List<List<u8>> {
  List.filled_by(round_size, at => {
    datagram(at / interfaces_per_peer, at % interfaces_per_peer, sequence, count)
  })
}

fn datagram(peer: Int, index: Int, sequence: u64, count: u64) -> List<u8> {
  var bytes = copy "PRM1".bytes
  bytes.put_be32(u32(peer))
  bytes.put_be32(u32(index))
  for field in [rebooted_epoch, sequence, count, count] { bytes.put_be64(field) }
  signature = sha256.hmac_bytes(key, bytes)
  bytes.extend(signature)
  bytes
}

pub fn ask(port: net.Port, query: Str = "status") -> List<u8> {
  connection = net.connect("127.0.0.1", port)
  connection.add("{query}\n".bytes)
  var reply = List<u8>()
  while not reply.ends_with("\n") { reply.extend(connection.next() else panic("no reply")) }
  reply
}
