// The rig's ports, and what their state means for the bus.
//
// Each function here does part of a change. So it takes the rig's fields and not the Rig, whose
// claims don't hold until the change is complete.
import shared_state { Table }
import ./bounces { Bounces }
import ./bus { Bus, Device, hubs_above_work }
import ./hardware { Hub, Model, PortNumber }
import ./journal { Journal, handle_heard }
import ./paths { PortPath, hub_of }
import ./refusal { Refusal }
import ./transfers { Transfers, are_present, are_tallied }

pub data Port { plugged: Model? = none, is_switched_on: Bool = true, is_shorted: Bool = false }

pub type Ports = Table<PortPath, Port>

// ## The rules that a Rig keeps

// A device is on the bus just when it's plugged in, its contact is closed, its port is on and not
// shorted, and its hub is configured. A shorted port never has power.
pub spec fn is_settled(path: PortPath, ports: Ports, bounces: Bounces, bus: Bus) -> Bool {
  opaque
  port = ports.get(path) else return bus.at(path) is none
  has_power = port.is_switched_on and bus.is_fed_spec(path)
  is_live = has_power and not port.is_shorted and not bounces.is_open(path)
  not (has_power and port.is_shorted)
    and bus.at(path)?.model == if is_live { port.plugged } else { none }
}

// Apart from the root hub's, the ports are just those of the hubs that are plugged in.
pub spec fn is_wired(path: PortPath, ports: Ports) -> Bool {
  opaque
  path.size == 1
    or ports.has(path) == is_port_of(path, hub_of(path), plugged_at(hub_of(path), ports)?.hub)
}

pub spec fn is_port_of(port: PortPath, path: PortPath, plugged: Hub?) -> Bool {
  plugged is some(hub)
    and port.size > 0
    and hub_of(port) == path
    and port[port.size - 1] <= hub.ports
}

// The events have told of just the devices that are on the bus, and each handle that they've said
// has vanished is retired.
pub spec fn is_told(bus: Bus, journal: Journal) -> Bool {
  every port: PortPath { handle_heard(journal.history, port) == bus.at(port)?.handle }
    and every event in journal.history {
      if event.happening is :vanished { event.handle is some(handle) and bus.is_retired(handle) }
    }
}

// Only a configured peripheral on the bus has transfers. They run at its reserved bandwidth, and
// are paused just when it's asleep or in a suspended branch.
pub spec fn is_carried(path: PortPath, transfers: Transfers, bus: Bus) -> Bool {
  opaque
  carrier = transfers.carrier(path) else return true
  bus.at(path) is some(device)
    and device.handle == carrier.handle
    and device.is_configured
    and device.model.hub is none
    and carrier.kbps == device.model.needs.bandwidth
    and carrier.is_paused == not bus.can_answer_spec(path)
}

pub spec fn are_carried(transfers: Transfers, bus: Bus) -> Bool {
  opaque
  every path: PortPath { is_carried(path, transfers, bus) }
}

pub spec fn plugged_at(path: PortPath, ports: Ports) -> Model? { ports.get(path)?.plugged }

// ## The ports

pub fn port_to_edit(edit ports: Ports, path: PortPath) -> edit Port fails Refusal {
  ports.get_to_edit(path) else fail Refusal.no_such_port
}

// Returns the ports that a device at `path` has, which are none unless it's a hub.
pub fn ports_of(path: PortPath, hub: Hub?) -> List<PortPath> {
  claim every port: PortPath { result.has(port) == is_port_of(port, path, hub) }

  List.filled_by(hub?.ports else 0, at => path + [PortNumber(at + 1)])
}

pub fn add_ports(path: PortPath, hub: Hub?, edit ports: Ports) {
  claim every port: PortPath {
    ports.get(port) == if is_port_of(port, path, hub) { Port {} } else { (old ports).get(port) }
  }

  added = ports_of(path, hub)
  for at, port in added {
    invariant every other: PortPath {
      ports.get(other) == if added[..at].has(other) { Port {} } else { (old ports).get(other) }
    }

    ports.put(port, Port {})
  }
}

pub fn remove_ports_below(path: PortPath, edit ports: Ports, edit journal: Journal) {
  claim every port: PortPath {
    ports.get(port) == if paths.is_below(port, path) { none } else { (old ports).get(port) }
  }

  claim journal.history == old journal.history
  claim every port: PortPath {
    paths.is_below(port, path) or journal.is_same_at(old journal, port)
  }

  removed = ports.keys_where((port, _) => paths.is_below(port, path))
  prove every port: PortPath {
    removed.has(port) == (ports.has(port) and paths.is_below(port, path))
  }

  for at, port in removed {
    invariant every other: PortPath {
      ports.get(other) == if removed[..at].has(other) { none } else { (old ports).get(other) }
    }

    ports.remove(port)
    journal.forget_port(port)
  }
}

// ## What follows on the bus

fn has_power(path: PortPath, ports: Ports, bus: Bus) -> Bool {
  ports.at(path).is_switched_on and bus.is_fed(path)
}

// Works out what follows from the state of a port. A short trips its switch as soon as there's
// power, and its device appears on the bus or vanishes from it.
pub fn settle(
  path: PortPath,
  edit ports: Ports,
  bounces: Bounces,
  edit bus: Bus,
  edit transfers: Transfers,
  edit journal: Journal,
) {
  proved require are_carried(transfers, bus) and are_tallied(transfers, journal)
  proved require ports.has(path) and path.size > 0 and is_told(bus, journal)
  proved require if bus.at(path) is some(device) { plugged_at(path, ports) == device.model }
  claim every port: PortPath {
    if port == path or is_settled(port, old ports, bounces, old bus) {
      is_settled(port, ports, bounces, bus)
    }
  }

  claim every port: PortPath {
    ports.has(port) == (old ports).has(port)
      and plugged_at(port, ports) == plugged_at(port, old ports)
  }

  claim every port: PortPath {
    path.is_prefix_of(port) or bus.at(port) == (old bus).at(port)
  }

  claim bus.follows(old bus) and journal.follows(old journal) and is_told(bus, journal)
  claim are_carried(transfers, bus) and are_tallied(transfers, journal)

  if has_power(path, ports, bus) and ports.at(path).is_shorted {
    ports.at_to_edit(path).is_switched_on = false
    journal.record(path, :tripped)
  }

  if has_power(path, ports, bus)
      and not bounces.is_open(path)
      and ports.at(path).plugged is some(model) {
    if bus.device_at(path) is none { journal.record(path, :appeared, bus.connect(path, model)) }
  } else {
    disconnect(path, edit bus, edit transfers, edit journal)
  }
}

pub fn disconnect(path: PortPath, edit bus: Bus, edit transfers: Transfers, edit journal: Journal) {
  proved require are_carried(transfers, bus) and are_tallied(transfers, journal)
  proved require is_told(bus, journal)
  claim every port: PortPath {
    bus.at(port) == if path.is_prefix_of(port) { none } else { (old bus).at(port) }
  }

  claim bus.devices == (old bus.devices).filter(device => not path.is_prefix_of(device.path))
  claim bus.follows(old bus) and journal.follows(old journal) and is_told(bus, journal)
  claim are_carried(transfers, bus) and are_tallied(transfers, journal)

  claim every port: PortPath {
    path.is_prefix_of(port) or journal.is_same_at(old journal, port)
  }

  proof carriers_are_present(transfers, bus, journal)
  vanished = bus.disconnect(path)
  prove every device in vanished {
    every port: PortPath {
      port == device.path or transfers.carrier(port)?.handle != device.handle
    }
  }

  for at, device in vanished {
    invariant every port: PortPath {
      is_done = any done in 0..at { vanished[done].path == port }
      handle_heard(journal.history, port) == if is_done { none } else { (old bus).at(port)?.handle }
    }

    invariant every event in journal.history {
      if event.happening is :vanished { event.handle is some(handle) and bus.is_retired(handle) }
    }

    invariant journal.follows(old journal) and transfers.keeps_carriers(old transfers)
    invariant are_tallied(transfers, journal) and are_present(transfers, journal)

    // A device that has vanished has no transfers left.
    invariant every done in 0..at { transfers.carrier(vanished[done].path) is none }

    transfers.end_all(device.path, :aborted, edit journal)
    journal.record(device.path, :vanished, device.handle)
  }

  proof carried_outside(path, old transfers, transfers, old bus, bus)
}

// Disconnects a hub's ports in turn.
pub fn disconnect_below(
  hub: Device,
  edit bus: Bus,
  edit transfers: Transfers,
  edit journal: Journal,
) {
  proved require are_carried(transfers, bus) and are_tallied(transfers, journal)
  proved require is_told(bus, journal) and every port: PortPath {
    if bus.at(port) is not none and hub_of(port) == hub.path {
      is_port_of(port, hub.path, hub.model.hub)
    }
  }

  claim every port: PortPath {
    bus.at(port) == if paths.is_below(port, hub.path) { none } else { (old bus).at(port) }
  }

  claim bus.follows(old bus) and journal.follows(old journal) and is_told(bus, journal)
  claim are_carried(transfers, bus) and are_tallied(transfers, journal)

  // Each device below the hub is reached through one of its ports.
  prove every port: PortPath {
    if paths.is_below(port, hub.path) and bus.at(port) is not none {
      port[hub.path.size] <= (hub.model.hub?.ports else 0)
    }
  } by {
    spec top = port[..hub.path.size + 1]
    if top != port { hubs_above_work(bus, port, top) }
    prove is_port_of(top, hub.path, hub.model.hub)
  }

  for at, port in ports_of(hub.path, hub.model.hub) {
    invariant every path: PortPath {
      is_done = paths.is_below(path, hub.path) and path[hub.path.size] <= at
      bus.at(path) == if is_done { none } else { (old bus).at(path) }
    }

    disconnect(port, edit bus, edit transfers, edit journal)
  }
}

// An unplugged hub takes away all the ports below it, and no others.
pub proof fn stays_wired(path: PortPath, top: PortPath, was: Ports, now: Ports) {
  require is_wired(path, was) and top.size > 0 and plugged_at(top, now) is none
  require now.has(path) == (was.has(path) and not paths.is_below(path, top))
  require hub_of(path) == top
    or now.get(hub_of(path))
      == if paths.is_below(hub_of(path), top) { none } else { was.get(hub_of(path)) }
  claim is_wired(path, now)
}

// Unconfiguring a hub and emptying its branch leaves each port settled. Those below the hub aren't
// fed any more, and the rest are fed as they were.
pub proof fn stays_settled(
  path: PortPath,
  ports: Ports,
  bounces: Bounces,
  was: Bus,
  now: Bus,
  hub: Device,
) {
  require is_settled(path, ports, bounces, was) and was.at(hub.path) == hub
  require now.at(hub.path) == Device { ..hub, is_configured: false }
  require every port: PortPath {
    port == hub.path
      or now.at(port) == if paths.is_below(port, hub.path) { none } else { was.at(port) }
  }

  claim is_settled(path, ports, bounces, now)

  prove paths.is_below(path, hub.path) == hub.path.is_prefix_of(hub_of(path))
}

// Configuring a hub feeds its own ports, and no others.
pub proof fn unsettles_own_ports(
  path: PortPath,
  ports: Ports,
  bounces: Bounces,
  was: Bus,
  now: Bus,
  hub: Device,
) {
  require is_settled(path, ports, bounces, was) and is_wired(path, ports)
  require was.at(hub.path) == hub and plugged_at(hub.path, ports) == hub.model
  require now.has_put(was, Device { ..hub, is_configured: true })
  claim is_port_of(path, hub.path, hub.model.hub) or is_settled(path, ports, bounces, now)
}

// Taking a branch off the bus, with its transfers, pauses and resumes no others.
proof fn carried_outside(
  top: PortPath,
  earlier: Transfers,
  transfers: Transfers,
  was: Bus,
  now: Bus,
) {
  require are_carried(earlier, was) and transfers.keeps_carriers(earlier)
  require every port: PortPath {
    if top.is_prefix_of(port) {
      was.at(port) is none or transfers.carrier(port) is none
    } else {
      now.at(port) == was.at(port)
    }
  }

  claim are_carried(transfers, now)
}

// Configuring a device pauses and resumes no transfers.
pub proof fn carried_when_configured(transfers: Transfers, was: Bus, now: Bus, device: Device) {
  require are_carried(transfers, was) and was.at(device.path) == device
  require now.has_put(was, Device { ..device, is_configured: true })
  claim are_carried(transfers, now)

  prove every port: PortPath { is_carried(port, transfers, now) } by {
    prove is_carried(port, transfers, was)
  }
}

// Nor does unconfiguring one that has none left.
pub proof fn carried_when_unconfigured(transfers: Transfers, was: Bus, now: Bus, device: Device) {
  require are_carried(transfers, was) and was.at(device.path) == device
  require transfers.carrier(device.path) is none
  require now.has_put(was, Device { ..device, is_configured: false })
  claim are_carried(transfers, now)
}

// Suspending and sleep only matter to the transfers in the device's own branch.
pub proof fn carried_when_updated(
  top: PortPath,
  earlier: Transfers,
  transfers: Transfers,
  was: Bus,
  now: Bus,
) {
  require are_carried(earlier, was) and transfers.has_updated_pauses(earlier, top, now)
  require every port: PortPath { port == top or now.at(port) == was.at(port) }
  require was.at(top) is some(before)
    and now.at(top) is some(after)
    and after == Device { ..before, is_suspended: after.is_suspended, is_asleep: after.is_asleep }
  claim are_carried(transfers, now)

  prove every port: PortPath { is_carried(port, transfers, now) } by {
    prove is_carried(port, earlier, was)
  }
}

// A device with transfers is on the bus, so its handle isn't retired.
pub proof fn carriers_are_present(transfers: Transfers, bus: Bus, journal: Journal) {
  require are_carried(transfers, bus) and is_told(bus, journal)
  claim are_present(transfers, journal)

  prove every port: PortPath { is_carried(port, transfers, bus) }
}
