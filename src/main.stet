// Keeps each peer's thirty-day traffic ratio from routers' counter samples. README.md has the
// options and the protocols.
import cli
import net
import system
import server/config
import server/listener
import server/state_machine
import ./dashboard
import ./engine { Engine }
import ./roster

data Options is cli.Cli {
  peers: cli.File,      // the JSON file that lists the peers
  data: cli.File,       // the folder that holds the saved state
  status: net.Address,  // where the dashboard connects, over TCP
}

fn serve(options: Options) {
  has_listened = listener.serve(
    options.status.host,
    options.status.port,
    dashboard.options,
    port => Console.line("listening on {options.status.line_with_port(port)}"),
    connection => dashboard.handle_connection(edit connection),
    dashboard.send_goodbye,
    background: engine.keep_time,
  )
  if not has_listened { fail config.exit_error(1, "can't listen for the dashboard") }
}

fn main() {
  system.private_file_modes()
  options = cli.read<Options>("peering-monitor")
  peers = roster.load(options.peers.path())
  with Engine = state_machine.new() { engine.run(options.data.path(), peers, () => serve(options)) }
}
