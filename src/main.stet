// hotplug-rig --listen HOST:PORT
//
// Plays a tree of switchable hubs and pretend peripherals. README.md describes the protocol.
import cli
import net
import tasks
import server/listener
import ./hardware { PortNumber }
import ./rig { SharedRig }
import ./talk
import ./tokens

data Options is cli.Cli {
  listen: net.Address,    // where callers connect
  ports: PortNumber = 8,  // how many ports the root hub has
}

// The exit code is 2 for a bad option, and 1 for any other failure.
fn main() {
  Options { listen: address, ports } = cli.read<Options>("hotplug-rig")
  run = tokens.new_run()
  with SharedRig = rig.new_shared(ports) {
    has_listened = listener.serve(
      address.host,
      address.port,
      talk.options,
      port => Console.line("listening on {address.line_with_port(port)}"),
      connection => talk.handle_connection(edit connection, run),
      talk.send_goodbye,
    )
    if not has_listened { tasks.quit(1) }
  }
}
