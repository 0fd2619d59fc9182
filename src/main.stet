// Keeps each peer's thirty-day traffic ratio from routers' counter samples. README.md has the
// options and the protocols.
import cli
import keys
import net
import semaphore
import serving
import sockets { Sockets }
import system
import tasks
import server/listener
import server/state_machine
import ./collector
import ./dashboard { Turns }
import ./engine { Engine }
import ./roster
import ./wire

// Samples only reach the state by way of the function that takes signed ones.
claim never uses engine.record except [collector.record]

claim never uses Engine except [
  engine.open,
  engine.check_start,
  engine.start,
  engine.record,
  engine.report,
  engine.statements,
  engine.keep_time,
]

// No command reaches the state until both addresses are open, so a start that can't listen changes
// nothing.
claim before state_machine.execute(_, _) {
  Udp.listen returned :ok(_) and Net.listen returned :ok(_)
}

// The key is only used to verify, so the server can't be made to sign a sample.
claim never uses keys except [wire.load_key, keys.verify]

// A report is large and slow to make, so each waits for its turn, and for the memory that it needs.
claim before engine.report(_) inside semaphore.with_permit {
  listener.Connection.reserve_memory returned _
}

claim before engine.statements(_) inside semaphore.with_permit {
  listener.Connection.reserve_memory returned _
}

data Options is cli.Cli {
  peers: cli.File,       // the JSON file that lists the peers
  data: cli.File,        // the folder that holds the saved state
  samples: net.Address,  // where routers send their samples, over UDP
  status: net.Address,   // where the dashboard connects, over TCP
}

// The roster is only taken up once nothing but the disk can stop the start.
fn serve(options: Options, peers: roster.Roster, key: keys.Key) {
  engine.check_start(peers)
  _serving = serving.begin()
  samples = collector.listen(options.samples.host, options.samples.port)
  status = net.listen(options.status.host, options.status.port)
  bound = Sockets.local_address(status)?.endpoint() else panic("a TCP listener has an address")
  engine.start(peers, () => {
    Console.line("listening on {options.status.line_with_port(bound.port)}")
    listener.serve_on(
      status,
      dashboard.options,
      () => Net.accept(status),
      connection => dashboard.handle_connection(edit connection),
      dashboard.send_goodbye,
      background: () => {
        _ = tasks.all(() => collector.run(samples, key), engine.keep_time)
      },
    )
  })
}

fn main() {
  system.private_file_modes()
  options = cli.read<Options>("peering-monitor")
  peers = roster.load(options.peers.path())
  key = wire.load_key()
  with Engine = state_machine.new(), Turns = semaphore.Semaphore.new(1) {
    engine.open(options.data.path(), () => serve(options, peers, key))
  }
}
