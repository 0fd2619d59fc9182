// The helpers that the scenes in scenes/ share. A scene runs the real main on a simulated network,
// disk and clock.
import codec
import json
import server/scenarios {
  close, kill, move_clock, power_loss, Reply, run_command, send_sigterm, start, udp_connect_to,
  wait, write_bytes, write_file,
}
import ./calendar { moment_at }
import ./counters { Reading }
import ./monitor { Sample }
import ./roster { Interface, Limit }
import ./routers { datagram, shared_key }

with scenarios

// ## Rosters

// A and B are acme's, unless a test says otherwise.
pub const interface_a = Interface { router: 1, index: 7 }
pub const interface_b = Interface { router: 2, index: 3 }
pub const interface_c = Interface { router: 3, index: 1 }

// One peer in peers.json. A roster is a list of these.
pub fn listing(
  name: Str,
  interfaces: [Interface] = [interface_a, interface_b],
  limit: Limit = 2,
  formerly: Str? = none,
) -> Text {
  former = if formerly is some(earlier) { "\"formerly\": \"{earlier}\", " } else { "" }
  listed = interfaces.map(each => "\{\"router\": {each.router}, \"index\": {each.index}}")
  "\{\"name\": \"{name}\", {former}\"limit\": {limit.text().without_trailing_zeros()}, "
    + "\"interfaces\": [{listed.join(", ")}]}"
}

fn peers_json(peers: [Text]) -> Text { "\{\"peers\": [{peers.join(", ")}]}" }

pub fn write_roster(peers: [Text]) { write_file("peers.json", peers_json(peers)) }

pub const acme_alone: List<Text> = [listing("acme")]
pub const acme_at_4: List<Text> = [listing("acme", limit: 4)]
pub const the_rename: List<Text> = [listing("zenith", formerly: "acme")]
pub const the_slip: List<Text> = [listing("zenith", formerly: "Acme")]

// acme has index 1 of router 1, and a second peer has another of its interfaces.
pub fn two_peers(acme_limit: Limit = 2, second: Str = "bolt", second_index: u32 = 2) -> List<Text> {
  [
    listing("acme", [Interface { router: 1, index: 1 }], acme_limit),
    listing(second, [Interface { router: 1, index: second_index }], limit: 1.5),
  ]
}

// ## Starting and stopping

pub const arguments =
  "--peers peers.json --data data --samples 127.0.0.1:9000 --status 127.0.0.1:8090"

// Sets up a machine on which the server hasn't been started yet. `snapshot` is what an earlier
// build left in the data folder, in hex.
pub fn with_machine(
  peers: [Text] = two_peers(),
  key: Str = shared_key,
  snapshot: Str? = none,
  scene: fn(),
) {
  saved = codec.from_hex((snapshot else "").replace("\n", "")) else panic("it's hex")
  spare = "\n{"-".repeat(62)}\n"
  roster = peers_json(peers)
  var files: List<(Str, [u8])> = [("peers.json", roster)]
  if snapshot is not none {
    files.append([("data/state_machine.0", spare), ("data/state_machine.1", saved)])
  }

  settings = ["SAMPLE_KEY={key}"] + arguments.words().list()
  scenarios.run(main, autostart: false, settings: settings, files: files, scene)
}

// Starts the server, and connects a router to it. With no `minute`, it's 09:00 on 1 March 2027.
pub fn with_server(
  peers: [Text] = two_peers(),
  minute: Str? = none,
  key: Str = shared_key,
  snapshot: Str? = none,
  scene: fn(),
) {
  with_machine(peers, key, snapshot, () => {
    if minute is some(now) { set_clock(now) }
    start([])
    udp_connect_to("router", 9000)
    scene()
  })
}

// Starts the server at this time, with acme alone in its roster.
pub fn with_acme(minute: Str, scene: fn()) { with_server(acme_alone, minute, scene) }

pub type Stop = sigterm | kill | power_loss

pub fn stop(how: Stop) {
  match how {
    :sigterm => send_sigterm()
    :kill => kill()
    :power_loss => power_loss()
  }
}

pub fn start_at(minute: Str, peers: [Text]) {
  set_clock(minute)
  write_roster(peers)
  start([])
}

pub fn restart_at(minute: Str, peers: [Text]) {
  send_sigterm()
  start_at(minute, peers)
}

pub fn restart_with_limit(limit: Limit) {
  send_sigterm()
  write_roster(two_peers(acme_limit: limit))
  start([])
}

pub fn saved_files() -> List<List<u8>?> {
  [0, 1].map(number => scenarios.read_file_bytes("data/state_machine.{number}"))
}

// Expects a start with these peers to be refused, and to save nothing.
pub fn expect_start_refused(peers: [Text], reason: Str) {
  saved = saved_files()
  write_roster(peers)
  result = run_command(arguments)
  expect result.exit_code == 2 and result.stderr.contains(reason) and result.stdout == ""
  expect saved_files() == saved
}

// ## The clock

// A minute is written as "2027-01-30 10:40".
pub fn set_clock(minute: Str) { move_clock(moment_at(minute) - Clock.now()) }

// Lets the running server notice the time.
pub fn go_to(minute: Str) {
  set_clock(minute)
  wait(2s)
}

// The server looks at the clock once a second, and then takes a moment to save.
pub fn skip_hour() {
  move_clock(1h)
  wait(2s)
}

// ## Sending samples

// The server never replies to a datagram.
pub fn send_bytes(bytes: [u8]) {
  expect write_bytes("router", bytes, 100ms).bytes().is_empty()
}

pub fn send(contents: Sample) { send_bytes(datagram(contents)) }

// One interface's counters, as its router keeps them.
pub data Feed { interface: Interface, sequence: u64 = 0, inbound: u64 = 0, outbound: u64 = 0 }

// The usual one is acme's in `two_peers`.
pub fn send_baseline(interface: Interface = Interface { router: 1, index: 1 }) -> Feed {
  feed = Feed { interface }
  feed.send_counts()
  feed
}

pub fn Feed.send_counts(self) {
  reading = Reading { epoch: 1, sequence: @sequence, inbound: @inbound, outbound: @outbound }
  send(Sample { interface: @interface, reading })
}

pub fn Feed.add(edit self, inbound: u64, outbound: u64) {
  @sequence += 1
  @inbound += inbound
  @outbound += outbound
  @send_counts()
}

// Adds these bytes and then begins the next hour, this many times.
pub fn Feed.run_steady(edit self, hours: Int, inbound: u64, outbound: u64) {
  for _ in 0..hours {
    @add(inbound, outbound)
    skip_hour()
  }
}

// ## Asking the server

// Every call uses the same connection.
pub fn ask(query: Str) -> Reply { write_bytes("dashboard", "{query}\n", 5s) }

// Each call has a connection of its own, so waits and restarts don't affect it.
fn ask_once(query: Str) -> Reply {
  reply = write_bytes("visitor", "{query}\n", 5s)
  close("visitor")
  reply
}

pub fn status(name: Str) -> Reply { ask_once("status {name}") }

// The peer's bytes in and out, such as "3000/1000".
pub fn totals(name: Str) -> Text {
  reply = status(name)
  "{reply.text_at("peers.0.in_bytes")}/{reply.text_at("peers.0.out_bytes")}"
}

// The peer's `hours_over_limit` and `breach`.
pub fn standing(name: Str = "acme") -> (Int, Bool) {
  reply = status(name)
  (reply.int_at("peers.0.hours_over_limit"), reply.json_at("peers.0.breach") == "true")
}

pub const no_statement = `{"error":"no_statement"}`

// The reply to `statement` and these words.
pub fn statement(words: Str) -> Text { ask_once("statement {words}").body.trim() }

// Both replies for acme's February.
pub fn february() -> List<Text> { [statement("2027-02"), statement("2027-02 acme")] }

// These fields of each item in one of a reply's lists, such as "2027-01-30 3500 1500".
fn columns(list: json.Node, names: Str) -> List<Text> {
  list.items().map(item => {
    names.words().map(name => item.at(name).json().replace(`"`, "")).join(" ")
  })
}

pub fn peer_columns(words: Str, names: Str) -> List<Text> {
  reply = json.parse(statement(words))
  columns(reply.at("peers"), names)
}

pub fn days(words: Str) -> List<Text> {
  reply = json.parse(statement(words))
  columns(reply.at("peers").item(0).at("days"), "day in_bytes out_bytes hours_measured")
}

pub fn interfaces(words: Str) -> List<Text> {
  reply = json.parse(statement(words))
  columns(
    reply.at("peers").item(0).at("interfaces"),
    "router index in_bytes out_bytes wraps resets",
  )
}

// ## Reading the log

pub const began = `warn: breach began peer="acme"`
pub const ended = `info: breach ended peer="acme"`
pub const renamed_line = `info: peer renamed peer="zenith" formerly="acme"`
pub const slip_line = `warn: neither name is known peer="zenith" formerly="Acme"`

pub fn whole_log() -> List<Text> { scenarios.Checkpoint {}.log_lines() }

pub fn breach_lines(since: scenarios.Checkpoint) -> List<Text> {
  since.log_lines().filter(line => line.contains("breach"))
}

pub fn rename_lines(since: scenarios.Checkpoint) -> List<Text> {
  since.log_lines().filter(line => line.contains("renamed"))
}

pub fn warnings(since: scenarios.Checkpoint) -> List<Text> {
  since.log_lines().filter(line => line.starts_with("warn:"))
}

pub fn clock_warnings(since: scenarios.Checkpoint) -> Int {
  since.log_lines().count(line => line.starts_with("warn: the clock is behind the windows"))
}

// ## Histories that scenes begin with

// A and B send their baselines as March begins, and A adds 3000/1000 on the 5th at 10:10. The
// scene gets A.
pub fn with_traffic_in_march(scene: fn(edit Feed)) {
  with_acme("2027-03-01 00:00", () => {
    var a = send_baseline(interface_a)
    _ = send_baseline(interface_b)
    go_to("2027-03-05 10:10")
    a.add(3_000, 1_000)
    scene(edit a)
  })
}

// A adds 3000/1000 at ten past every hour, from 1 March at 00:10 to the 31st at 05:10, which
// leaves acme flagged. The scene gets B, which has sent only its baseline.
pub fn with_breach_in_march(scene: fn(edit Feed)) {
  with_acme("2027-03-01 00:00", () => {
    var a = send_baseline(interface_a), b = send_baseline(interface_b)
    for hour in 0..=725 {
      move_clock(moment_at("2027-03-01 00:10") + 1h * hour - Clock.now())
      a.add(3_000, 1_000)
    }

    expect standing() == (725, true)
    scene(edit b)
  })
}

// acme has 3000/1000 and beta has 70/70, and then a restart takes beta out.
pub fn with_beta_hidden(scene: fn()) {
  with_acme("2027-03-01 00:00", () => {
    restart_at("2027-03-01 00:00", [listing("acme"), listing("beta", [interface_c])])
    var a = send_baseline(interface_a), c = send_baseline(interface_c)
    go_to("2027-03-05 10:10")
    a.add(3_000, 1_000)
    c.add(70, 70)
    restart_at("2027-03-05 11:00", acme_alone)
    scene()
  })
}
