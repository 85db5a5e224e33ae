// Fills the built server's rig to its limits, and tries each command on it.
import exec
import tasks
import server/listener
import ./harness { demand, send, word }

const hub = "hub ports=16 power=1 bandwidth=1 max-power=1024 max-bandwidth=1024"
const max_devices = 1024

// Returns the ports of a chain of hubs 12 deep, and of as many hubs below that as the rig holds.
fn hub_ports() -> List<Text> {
  var ports = List.filled_by(12, depth => "16" + ".16".repeat(depth)), parent = 11
  while ports.size < max_devices {
    for number in 1..=16 { ports.push("{ports[parent]}.{number}") }

    parent += 1
  }

  ports.truncate(max_devices)
  ports
}

fn try_full_rig(edit connection: listener.Connection) {
  ports = hub_ports()
  var handle = ""
  for port in ports {
    handle = word(demand(edit connection, "plug {port} {hub}", 2)[1], 4)
    _ = demand(edit connection, "configure {handle}", 0)
  }

  if send(edit connection, "plug 1 peripheral") != ["err rig-full"] { panic("it took one more") }
  _ = demand(edit connection, "poll", 16 + 16 * max_devices)
  _ = demand(edit connection, "changes", max_devices)
  budgets = demand(edit connection, "budgets", 1 + max_devices)
  if word(budgets[0], 2) != "power=1024/2000" { panic("wrong budget: {budgets[0]}") }

  _ = demand(edit connection, "limit root max-power=1024 max-bandwidth=1000000000", 0)
  for port in ports {
    _ = demand(edit connection, "limit {port} max-power=1023", 0)
  }

  if send(edit connection, "limit 16 max-power=1022") != ["err over-budget 16 power"] {
    panic("a limit overdrew a hub")
  }

  _ = demand(edit connection, "suspend {handle}", 1)
  stamp = word(demand(edit connection, "resume {handle}", 1)[0], 1)
  _ = demand(edit connection, "clear 16 {stamp}", 0)

  // The last 949 hubs have nothing below them. Most of their bounces fall due during the sleep.
  leaves = ports.last_items(949)
  for port in leaves { _ = demand(edit connection, "bounce {port} 50 20", 1) }

  _ = tasks.sleep(2.1s)
  started = Clock.monotonic()
  _ = demand(edit connection, "events", 10_000)
  Log.line("catching up on the bounces took {Clock.monotonic() - started}")
  if send(edit connection, "events {stamp}") != ["err events-lost"] { panic("no events were lost") }

  _ = demand(edit connection, "short {leaves[0]}", 2)
  _ = demand(edit connection, "unplug 16", max_devices)
  _ = demand(edit connection, "poll", 16)
}

// Fills the rig with as many peripherals as one branch can have, below 64 hubs. Returns the
// handles, with the hubs' first.
fn plug_peripherals(edit connection: listener.Connection) -> List<Text> {
  var ports: List<Text> = ["1"], handles = List<Text>()
  for at in 0..max_devices {
    for number in 1..=16 { ports.push("{ports[at]}.{number}") }

    model = if at < 64 { hub } else { "peripheral bandwidth=1" }
    handles.push(word(demand(edit connection, "plug {ports[at]} {model}", 2)[1], 4))
    _ = demand(edit connection, "configure {handles[at]}", 0)
  }

  handles
}

fn queue_on_each(edit connection: listener.Connection, handles: [Text], bytes: Int) -> List<Text> {
  handles.map(handle => word(demand(edit connection, "transfer {handle} {bytes}", 1)[0], 1))
}

fn try_most_transfers(edit connection: listener.Connection) {
  handles = plug_peripherals(edit connection)
  peripherals = handles[64..]

  // Each peripheral has seven short transfers behind a long one.
  long_ids = queue_on_each(edit connection, peripherals, 1_000_000_000)
  for _ in 0..7 { _ = queue_on_each(edit connection, peripherals, 1) }
  _ = demand(edit connection, "limit 1 max-bandwidth=1023", 0)
  _ = demand(edit connection, "transfers", 8 * peripherals.size)

  // The short ones start together when the top hub resumes.
  first_stamp = word(demand(edit connection, "suspend {handles[0]}", 1)[0], 1)
  for id in long_ids { _ = demand(edit connection, "cancel {id}", 1) }

  var stamp = word(demand(edit connection, "resume {handles[0]}", 1)[0], 1), completed = Set<Text>()
  while completed.size < 7 * peripherals.size {
    reply = send(edit connection, "wait {stamp} 20000")
    if reply.size < 2 {
      panic("a wait gave {reply} after {completed.size} completions")
    }

    for event in reply[..reply.size - 1] {
      if word(event, 2) != "completed" or not completed.add(word(event, 5)) {
        panic("a wait gave `{event}`")
      }

      stamp = word(event, 1)
    }
  }

  // No change has more events than this unplug.
  for _ in 0..8 {
    _ = queue_on_each(edit connection, peripherals, 1_000_000_000)
  }

  _ = demand(edit connection, "unplug 1", 8 * peripherals.size + max_devices + 1)
  _ = demand(edit connection, "transfers", 0)
  if send(edit connection, "wait {first_stamp} 60000") != ["err events-lost"] {
    panic("no events were lost")
  }
}

fn main() {
  server = harness.start(harness.server_command(["--ports", "16"]))
  socket = harness.connect()
  var connection = listener.wrap_outgoing(socket.id(), 30s)
  try_full_rig(edit connection)
  try_most_transfers(edit connection)
  _ = exec.stop(server, :term, 10s)
}
