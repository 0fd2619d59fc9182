// Keeps each peer's thirty-day traffic ratio from routers' counter samples. README.md has the
// options and the protocols.
import cli
import net
import tasks
import server/listener
import ./dashboard
import ./roster

data Options is cli.Cli {
  peers: cli.File,      // the JSON file that lists the peers
  status: net.Address,  // where the dashboard connects, over TCP
}

// The exit code is 2 for a bad setting, and 1 for any other failure.
fn main() {
  options = cli.read<Options>("peering-monitor")
  peers = roster.load(options.peers.path())
  has_listened = listener.serve(
    options.status.host,
    options.status.port,
    dashboard.options,
    port => Console.line("listening on {options.status.line_with_port(port)}"),
    connection => dashboard.handle_connection(edit connection, peers),
    dashboard.send_goodbye,
  )
  if not has_listened { tasks.quit(1) }
}
