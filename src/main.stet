// hotplug-rig --listen HOST:PORT [--ports N] [--max-power MA] [--max-bandwidth KBPS]
//
// Plays a tree of switchable hubs and pretend peripherals. README.md describes the protocol.
import cli
import net
import tasks
import server/listener
import ./hardware { Amount, Amounts, Hub, PortNumber }
import ./live
import ./rig { SharedRig }
import ./talk
import ./tokens

data Options is cli.Cli {
  listen: net.Address,              // where callers connect
  ports: PortNumber = 8,            // how many ports the root hub has
  max_power: Amount = 2_000,        // the root hub's power budget, in mA
  max_bandwidth: Amount = 480_000,  // the root hub's bandwidth budget, in kbit/s
}

// The exit code is 2 for a bad option, and 1 for any other failure.
fn main() {
  Options { listen: address, ports, max_power, max_bandwidth } = cli.read<Options>("hotplug-rig")
  root = Hub { ports, budget: Amounts { power: max_power, bandwidth: max_bandwidth } }
  run = tokens.new_run()
  with SharedRig = rig.new_shared(root) {
    has_listened = listener.serve(
      address.host,
      address.port,
      talk.options,
      port => Console.line("listening on {address.line_with_port(port)}"),
      connection => talk.handle_connection(edit connection, run),
      talk.send_goodbye,
      background: live.keep_time,
    )
    if not has_listened { tasks.quit(1) }
  }
}
