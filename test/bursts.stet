// Every interface of the largest roster sends a sample at once, with every window full, and all
// 10,000 have to be counted.
import exec
import io
import json
import net
import settings
import tasks
import time
import unix { Process }
import server/state_machine
import ../src/collector
import ../src/engine { Engine }
import ../src/window { Hour, window_hours }
import ../src/wire
import ./rig {
  ask, key, largest_roster, monitor_with_history, round_size, save_history, signed_round,
  start_server, stop_cleanly,
}

// Sends a round just once, spread evenly over this time. It spins, since a sleep is too coarse.
fn send_burst(port: net.Port, sequence: u64, spread: Duration) {
  datagrams = signed_round(sequence, count: 0)
  :ok(socket) = Udp.connect("127.0.0.1", port) else panic("there's no socket")
  began = Clock.monotonic()
  for at, bytes in datagrams {
    while Clock.monotonic() - began < spread * at / round_size {}
    _ = Udp.write(socket, bytes)
  }
}

// Waits for `count` to reach a whole round.
fn expect_round<E>(when: LogLine, count: fn() -> Int fails E) {
  for _ in 0..100 {
    if count() == round_size { return }
    _ = tasks.sleep(100ms)
  }

  panic("only {count()} of the samples that were sent {when} were counted")
}

// Runs this script again in another process, to play a part.
fn play(part: Text) {
  :ok(script) = Process.program_path() else panic("the script can't find itself")
  start = exec.Start { error: :inherit, settings: [exec.EnvVar { name: "SAMPLE_KEY", value: key }] }
  :started(child) =
    exec.start(exec.any_program(script, [part]), start) else panic("the {part} didn't start")
  if Exec.wait(child) is not :exited(0) { panic("the {part} failed") }
}

// The real clock can't be hurried, so this runs the collector on windows that are an hour behind
// it. The burst's first sample then begins an hour, as it does when routers report on the hour.
fn collect_on_the_hour(port: net.Port) {
  began = Clock.now()
  full_window = List.filled_by(window_hours, at => Hour(window.hour_of(began) - window_hours + at))
  save_history(() => monitor_with_history(full_window))
  signing_key = wire.load_key()
  with Engine = state_machine.new() {
    engine.open("data", () => {
      socket = collector.listen("127.0.0.1", port)
      tasks.cancel_when(
        () => {
          play("routers")
          expect_round("on the hour", () => {
            report = engine.report(:all) else panic("there's always a report of all peers")
            report.peers.sum(
              peer => peer.interfaces.count(
                each => each.last_heard is some(heard) and heard >= began
              )
            )
          })
        },
        () => collector.run(socket, signing_key),
      )
    })
  }
}

// Whatever keeps the built server from reading, as a new hour or a snapshot does, and for however
// long, a round has to wait for it.
fn collect_while_held_up(port: net.Port) {
  io.save("peers.json", json.encode(largest_roster()))
  server = start_server(port)
  began = Clock.now()
  if Exec.signal(server, :stop, false) is not :done or Exec.wait(server) is not :stopped(_) {
    panic("the server didn't pause")
  }

  send_burst(port, 1, spread: 0s)
  _ = Exec.signal(server, :cont, false)
  expect_round("during a pause", () => {
    reply = json.parse(ask(port))
    reply.at("peers").items().list().sum(peer => {
      peer.at("interfaces").items().list().count(each => {
        time.parse(each.at("last_heard").opt_text() else "") is some(heard) and heard >= began
      })
    })
  })

  stop_cleanly(server)
}

// README.md asks for this much, and no program can have a larger buffer than the system allows.
fn allows_large_buffers() -> Bool {
  allowed = io.read("/proc/sys/net/core/rmem_max").utf8_lossy().trim().to_int()
  allowed is some(size) and size >= 4 << 20
}

fn main() {
  if not allows_large_buffers() {
    skip_file = settings.path("SKIP_FILE") else panic("SKIP_FILE isn't set")
    return io.save(skip_file, "net.core.rmem_max is under 4 MiB")
  }

  port = settings.port("PORT") else panic("PORT isn't set")
  match Env.args().first()?.text() else "" {
    "routers" => send_burst(port, 0, spread: 50ms)
    "collector" => collect_on_the_hour(port)
    else => {
      play("collector")
      collect_while_held_up(port)
    }
  }
}
