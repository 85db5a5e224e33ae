// The rig that all connections share. A change runs on a draft, so if it's refused or panics, the
// rig stays as it was.
import shared_state { SharedState, Table, Visitor }
import ./bounces { BounceCount, Bounces, GapMs }
import ./bus { Bus, Device, Handle }
import ./hardware { Hub, Model, PortNumber }
import ./journal { Flag, Journal, Stamp }
import ./paths { PortPath }
import ./refusal { Refusal }

const max_devices = 1024
const edges_per_batch = 200

pub shared port SharedRig = SharedState<Rig>

pub data Port { plugged: Model? = none, is_switched_on: Bool = true, is_shorted: Bool = false }

pub type Rig {
  ports: Table<PortPath, Port> = Table(),
  bounces: Bounces = Bounces(),
  pub readonly bus: Bus,
  pub readonly journal: Journal = Journal(),
}

pub fn Rig.new(root: Hub) -> Rig {
  var rig = Rig { bus: Bus(root.budget) }
  for number in 1..=root.ports { rig.ports.put([number], Port {}) }

  rig
}

fn Rig.visit_tables(edit self, edit visitor: Visitor) {
  @ports.visit(edit visitor)
  @journal.visit_tables(edit visitor)
}

pub fn new_shared(root: Hub) -> SharedState<Rig> { shared_state.new(Rig(root), Rig.visit_tables) }

// Returns the path of every port, with each hub's own port just ahead of those below it.
pub fn Rig.port_paths(self) -> List<PortPath> { @ports.keys().sorted() }

pub fn Rig.port(self, path: PortPath) -> Port { @ports.get(path) else fail Refusal.no_such_port }

fn Rig.port_to_edit(edit self, path: PortPath) -> edit Port fails Refusal {
  @ports.get_to_edit(path) else fail Refusal.no_such_port
}

// ## What happens at the bench

pub fn Rig.plug(edit self, path: PortPath, model: Model) {
  claim if succeeds { @shows_change(path, old @journal.last_stamp) }

  if @port(path).plugged is not none { fail Refusal.occupied }
  if model.hub is not none and path.size >= paths.max_depth { fail Refusal.too_deep }
  if @ports.count((_, port) => port.plugged is not none) >= max_devices { fail Refusal.rig_full }

  @ports.at_to_edit(path).plugged = model
  for port in ports_of(path, model) { @ports.put(port, Port {}) }

  @journal.record(path, :plugged)
  @settle(path)
}

// A hub takes its ports with it, and everything that's plugged into them.
pub fn Rig.unplug(edit self, path: PortPath) {
  claim if succeeds { @shows_change(path, old @journal.last_stamp) }
  claim if succeeds {
    @bus.devices == (old @bus.devices).filter(device => not path.is_prefix_of(device.path))
  }

  if @port(path).plugged is none { fail Refusal.empty }

  @disconnect(path)
  for port in @ports.keys_where((port, _) => paths.is_below(port, path)) {
    @ports.remove(port)
    @journal.forget_port(port)
  }

  @ports.at_to_edit(path).plugged = none
  @bounces.stop_within(path)
  @journal.record(path, :unplugged)
}

// **Visibility.** A caller who last polled at `seen` finds the port's connection flag up, and can't
// clear it with that stamp.
spec fn Rig.shows_change(self, path: PortPath, seen: Stamp) -> Bool {
  @journal.raised_at(path, :connection) is some(stamp) and stamp > seen
}

pub fn Rig.switch(edit self, path: PortPath, is_on: Bool) {
  @port_to_edit(path).is_switched_on = is_on
  @settle(path)
}

// The fault is in the port, so it outlasts whatever is plugged in.
pub fn Rig.set_short(edit self, path: PortPath, is_shorted: Bool) {
  @port_to_edit(path).is_shorted = is_shorted
  @settle(path)
}

pub fn Rig.bounce(
  edit self,
  path: PortPath,
  count: BounceCount,
  gap_ms: GapMs,
  now: MonotonicTime,
) {
  if @port(path).plugged is none { fail Refusal.empty }
  @bounces.start(path, count, gap_ms, now)
  @settle(path)
}

pub fn Rig.is_behind(self, now: MonotonicTime) -> Bool { @bounces.has_due_edge(now) }

// Plays out a batch of the bounces that are due. Call it for as long as `is_behind`.
pub fn Rig.catch_up(edit self, now: MonotonicTime) {
  for _ in 0..edges_per_batch { @settle(@bounces.take_due_edge(now) else return) }
}

pub fn Rig.sleep(edit self, path: PortPath) { @set_asleep(@peripheral_at(path), true) }

// A peripheral that wakes also resumes whatever is suspended between it and the root.
pub fn Rig.wake(edit self, path: PortPath) {
  peripheral = @peripheral_at(path)
  for device in @bus.suspended_on_way_to(path) { @set_suspended(device, false) }

  @set_asleep(peripheral, false)
}

fn Rig.peripheral_at(self, path: PortPath) -> Device {
  _ = @port(path)
  device = @bus.device_at(path) else fail Refusal.no_peripheral
  if device.model.hub is not none { fail Refusal.no_peripheral }
  device
}

// ## What a driver does

pub fn Rig.clear(edit self, path: PortPath, seen: Stamp, flags: [Flag]) {
  // A caller can't clear a change that came after its poll, at this port or any other.
  claim every port: PortPath {
    every flag: Flag {
      if (old @journal).raised_at(port, flag) is some(stamp) and stamp > seen {
        @journal.raised_at(port, flag) == stamp
      }
    }
  }

  _ = @port(path)
  for flag in flags { @journal.clear(path, flag, seen) }
}

// Configuring a hub powers its ports, so the devices in them appear.
pub fn Rig.configure(edit self, handle: Handle) {
  device = @reach(handle)
  @bus.configure(handle)
  for port in ports_of(device.path, device.model) { @settle(port) }
}

pub fn Rig.unconfigure(edit self, handle: Handle) {
  device = @reach(handle)
  for port in ports_of(device.path, device.model) { @disconnect(port) }

  @bus.unconfigure(handle)
}

pub fn Rig.suspend(edit self, handle: Handle) { @set_suspended(@reach_port(handle), true) }

// This also wakes a sleeping peripheral.
pub fn Rig.resume(edit self, handle: Handle) {
  device = @reach_port(handle)
  @set_suspended(device, false)
  @set_asleep(device, false)
}

// Finds a device, and fails unless it can answer the driver.
pub fn Rig.reach(self, handle: Handle) -> Device {
  device = @reach_port(handle)
  if device.is_suspended { fail Refusal.suspended }
  if device.is_asleep { fail Refusal.asleep }
  device
}

// Finds a device, and fails unless the driver can talk to the hub that it's in.
fn Rig.reach_port(self, handle: Handle) -> Device {
  device = @bus.device(handle)
  if @bus.suspended_on_way_to(device.path).any(above => above.handle != handle) {
    fail Refusal.suspended
  }

  device
}

// ## What follows on the bus

fn Rig.set_suspended(edit self, device: Device, is_suspended: Bool) {
  if @bus.set_suspended(device.handle, is_suspended) {
    @journal.record(device.path, if is_suspended { :suspended } else { :resumed }, device.handle)
  }
}

fn Rig.set_asleep(edit self, device: Device, is_asleep: Bool) {
  if @bus.set_asleep(device.handle, is_asleep) {
    @journal.record(device.path, if is_asleep { :slept } else { :woke }, device.handle)
  }
}

// Returns the ports that a device at `path` has, which are none unless it's a hub.
fn ports_of(path: PortPath, model: Model) -> List<PortPath> {
  hub = model.hub else return []
  List.filled_by(hub.ports, at => path + [PortNumber(at + 1)])
}

fn Rig.has_power(self, path: PortPath) -> Bool {
  @ports.at(path).is_switched_on and @bus.supplies(path)
}

// Works out what follows from the state of a port. A short trips its switch as soon as there's
// power, and its device appears on the bus or vanishes from it.
fn Rig.settle(edit self, path: PortPath) {
  claim @journal.follows(old @journal)

  if @has_power(path) and @ports.at(path).is_shorted {
    @ports.at_to_edit(path).is_switched_on = false
    @journal.record(path, :tripped)
  }

  if @has_power(path) and not @bounces.is_open(path) and @ports.at(path).plugged is some(model) {
    // allow(slow-guard): checking that the port is free costs no more than `device_at` does
    if @bus.device_at(path) is none { @journal.record(path, :appeared, @bus.connect(path, model)) }
  } else {
    @disconnect(path)
  }
}

fn Rig.disconnect(edit self, path: PortPath) {
  claim @journal.follows(old @journal)

  for device in @bus.disconnect(path) { @journal.record(device.path, :vanished, device.handle) }
}
