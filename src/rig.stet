// The rig that all connections share. A change runs on a draft, so if it's refused or panics, the
// rig stays as it was.
import shared_state { SharedState, Table, Visitor }
import ./bounces { BounceCount, Bounces, GapMs }
import ./bus { Bus, Device, Handle }
import ./hardware { Amounts, Hub, Limits, Model }
import ./journal { Flag, Journal, Stamp }
import ./paths { PortPath }
import ./refusal { Refusal }
import ./transfers { ByteCount, TransferId, Transfers, are_tallied }
import ./wiring {
  Port, Ports, are_carried, is_port_of, is_settled, is_told, is_wired, plugged_at, settle,
}

const max_devices = 1024
const steps_per_batch = 200

pub shared port SharedRig = SharedState<Rig>

pub type Rig {
  now: MonotonicTime = MonotonicTime.distant_past(),  // the time at which a command takes effect
  ports: Ports = Table(),
  bounces: Bounces = Bounces(),
  pub readonly bus: Bus,
  pub readonly transfers: Transfers = Transfers(),
  pub readonly journal: Journal = Journal(),
}
  // **Ports and the bus.** The bus has just the devices that the ports' state calls for.
  claim every path: PortPath { is_settled(path, @ports, @bounces, @bus) }
  claim every path: PortPath { is_wired(path, @ports) }
  // Only a device that's plugged in can bounce.
  claim every path: PortPath {
    if @bounces.is_bouncing(path) { plugged_at(path, @ports) is not none }
  }
  // **Budgets.** The root keeps the budget that it was given, until a `limit`.
  claim every method except [limit] { @bus.root_budget == old @bus.root_budget }
  // So does any other hub, until it's unplugged. Those two methods' claims say which they change.
  claim every method except [limit, unplug] {
    every path: PortPath { @keeps_budget(old self, path) }
  }
  // **Events.** A caller who follows the events knows just what's on the bus.
  claim is_told(@bus, @journal)
  claim every method { (old @journal.history).is_prefix_of(@journal.history) }
  // **Old handles.** Whatever makes a device vanish retires its handle, and nothing brings it back.
  claim every method { @bus.follows(old @bus) }
  // **Flags.** Only `clear` and `unplug` lower any, and their own claims say which.
  claim every method except [clear, unplug] { @journal.follows(old @journal) }
  // **Visibility.** Whenever a port's device comes, goes or is replaced, its flag is raised anew.
  // A `limit` changes a hub's model, but it's still the same hub.
  claim every method except [limit] {
    every path: PortPath {
      is_same = plugged_at(path, @ports) == plugged_at(path, old @ports)
        and @bus.at(path)?.handle == (old @bus).at(path)?.handle
      is_same
        or not @ports.has(path)
        or @journal.is_raised_since(old @journal.last_stamp, path, :connection)
    }
  }
  // **Transfers.** None is lost or ends twice, and only a configured peripheral has any.
  claim are_tallied(@transfers, @journal)
  claim are_carried(@transfers, @bus)
  // **Speed.** Transfers run by the rig's clock, which never goes back. A command takes no time.
  claim @transfers.as_of == @now
  claim every method { @now >= old @now }
  claim every method except [move_clock, play_batch] { @now == old @now }
  // **Refusals.** A refused change leaves the rig as it was.
  claim every method {
    if fails { identical(self, old self) }
  }

// **Transfers and hotplugging.** When a caller hears that a device has vanished, it has already
// heard the end of each transfer that was started on it. Nothing calls this, since it's the proof
// of that promise in README.md, and not a step toward another.
pub proof fn ends_are_heard_first(rig: Rig, at: Size, id: TransferId) {
  require rig.transfers.started.get(id - 1) is some(start)
    and rig.journal.history.get(at) is some(event)
    and event.happening is :vanished
    and event.handle == start.handle
  claim any earlier in 0..at { rig.journal.history[earlier].ending?.id == id }

  history = rig.journal.history
  handle = rig.transfers.started[id - 1].handle

  // The device has no queue, so the transfer has ended, and no ending comes late.
  transfers.not_queued_elsewhere(rig.transfers, id, handle)
  prove journal.endings(history).count(event => event.ending?.id == id) == 1
  ended_at = history.find_where(event => event.ending?.id == id) else return
  prove transfers.is_true_ending(history[ended_at], rig.transfers.started)
}

pub fn Rig.new(root: Hub) -> Rig {
  claim result.bus.root_budget == root.budget

  var ports: Ports = Table()
  wiring.add_ports([], root, edit ports)

  Rig { ports, bus: Bus(root.budget) }
}

fn Rig.visit_tables(edit self, edit visitor: Visitor) {
  @ports.visit(edit visitor)
  @journal.visit_tables(edit visitor)
}

pub fn new_shared(root: Hub) -> SharedState<Rig> { shared_state.new(Rig(root), Rig.visit_tables) }

// Returns the path of every port, with each hub's own port just ahead of those below it.
pub fn Rig.port_paths(self) -> List<PortPath> { @ports.keys().sorted() }

pub fn Rig.port(self, path: PortPath) -> Port { @ports.get(path) else fail Refusal.no_such_port }

// The maximums of the root, or of a hub that's plugged in, whether or not it's on the bus.
pub spec fn Rig.budget_at(self, path: PortPath) -> Amounts? {
  if path.is_empty() { @bus.root_budget } else { plugged_at(path, @ports)?.hub?.budget }
}

// If `earlier` had a hub at `path`, there's still one with the same maximums.
pub spec fn Rig.keeps_budget(self, earlier: Rig, path: PortPath) -> Bool {
  earlier.budget_at(path) is none or @budget_at(path) == earlier.budget_at(path)
}

fn Rig.device_count(self) -> Int { @ports.count((_, port) => port.plugged is not none) }

// ## What happens at the bench

pub fn Rig.plug(edit self, path: PortPath, model: Model) {
  claim succeeds
    == ((old @ports).get(path) is some(port)
      and port.plugged is none
      and (model.hub is none or path.size < 16)
      and (old self).device_count() < 1024)
  claim if succeeds { plugged_at(path, @ports) == model }
  claim if succeeds {
    @journal.is_raised_since(old @journal.last_stamp, path, :connection)
  }

  if @port(path).plugged is not none { fail Refusal.occupied }
  if model.hub is not none and path.size >= paths.max_depth { fail Refusal.too_deep }
  if @device_count() >= max_devices { fail Refusal.rig_full }

  @ports.at_to_edit(path).plugged = model
  wiring.add_ports(path, model.hub, edit @ports)

  // The port was empty, so a hub's ports are all new.
  prove every port: PortPath {
    port == path or plugged_at(port, @ports) == plugged_at(port, old @ports)
  } by {
    // Only a hub that was plugged in had ports.
    prove is_wired(port, old @ports)
  }

  @journal.record(path, :plugged)
  settle(path, edit @ports, @bounces, edit @bus, edit @transfers, edit @journal)
}

// A hub takes its ports with it, and everything that's plugged into them.
pub fn Rig.unplug(edit self, path: PortPath) {
  claim succeeds == (plugged_at(path, old @ports) is not none)
  claim if succeeds {
    every port: PortPath {
      if path.is_prefix_of(port) { plugged_at(port, @ports) is none }
    }
  }

  claim if succeeds {
    @journal.is_raised_since(old @journal.last_stamp, path, :connection)
  }

  claim if succeeds {
    @bus.devices == (old @bus.devices).filter(device => not path.is_prefix_of(device.path))
  }

  // It leaves alone all that's outside the branch, and lowers none of its own port's flags.
  claim every port: PortPath { path.is_prefix_of(port) or @is_same_at(old self, port) }
  claim every port: PortPath {
    paths.is_below(port, path) or @journal.follows_at(old @journal, port)
  }

  if @port(path).plugged is none { fail Refusal.empty }

  wiring.disconnect(path, edit @bus, edit @transfers, edit @journal)
  wiring.remove_ports_below(path, edit @ports, edit @journal)
  @ports.at_to_edit(path).plugged = none
  prove every port: PortPath { is_wired(port, @ports) } by {
    wiring.stays_wired(port, path, old @ports, @ports)
  }

  @bounces.stop_within(path)
  @journal.record(path, :unplugged)
}

// The port, its contact, its device and its flags are all as they were in `earlier`.
spec fn Rig.is_same_at(self, earlier: Rig, path: PortPath) -> Bool {
  @ports.get(path) == earlier.ports.get(path)
    and @bounces.is_open(path) == earlier.bounces.is_open(path)
    and @bounces.is_bouncing(path) == earlier.bounces.is_bouncing(path)
    and @bus.at(path) == earlier.bus.at(path)
    and @journal.is_same_at(earlier.journal, path)
}

pub fn Rig.switch(edit self, path: PortPath, is_on: Bool) {
  claim succeeds == (old @ports).has(path)

  wiring.port_to_edit(edit @ports, path).is_switched_on = is_on
  settle(path, edit @ports, @bounces, edit @bus, edit @transfers, edit @journal)
}

// The fault is in the port, so it outlasts whatever is plugged in.
pub fn Rig.set_short(edit self, path: PortPath, is_shorted: Bool) {
  claim succeeds == (old @ports).has(path)

  wiring.port_to_edit(edit @ports, path).is_shorted = is_shorted
  settle(path, edit @ports, @bounces, edit @bus, edit @transfers, edit @journal)
}

pub fn Rig.bounce(edit self, path: PortPath, count: BounceCount, gap_ms: GapMs) {
  claim succeeds == (plugged_at(path, old @ports) is not none)

  if @port(path).plugged is none { fail Refusal.empty }
  @bounces.start(path, count, gap_ms, @now)
  settle(path, edit @ports, @bounces, edit @bus, edit @transfers, edit @journal)
}

// Changes the maximums of the hub at `path`, which is empty for the root. No hub may give out more
// than it has, so they can't go below what's reserved.
pub fn Rig.limit(edit self, path: PortPath, limits: Limits) {
  claim succeeds
    == ((old self).budget_at(path) is some(was)
      and (old @bus).is_within_budget(path, limits.applied_to(was)))
  claim if succeeds { @has_set_limits(old self, path, limits) }

  // Nothing changes but that hub's maximums.
  claim identical(self, Rig { ..old self, ports: @ports, bus: @bus })
  claim path.is_empty() or @bus.root_budget == old @bus.root_budget
  claim every port: PortPath { port == path or @is_same_at(old self, port) }
  claim @has_same_devices(old self)

  if path.is_empty() {
    return @bus.set_budget(path, limits.applied_to(@bus.root_budget))
  }

  model = @port(path).plugged else fail Refusal.empty
  hub = model.hub else fail Refusal.no_hub
  budget = limits.applied_to(hub.budget)
  @bus.set_budget(path, budget)
  @ports.at_to_edit(path).plugged = model.with_budget(budget)
}

// The hub has each maximum that `limits` gives, and otherwise the one that it had in `earlier`.
pub spec fn Rig.has_set_limits(self, earlier: Rig, path: PortPath, limits: Limits) -> Bool {
  earlier.budget_at(path) is some(was)
    and @budget_at(path) is some(budget)
    and budget.power == (limits.power else was.power)
    and budget.bandwidth == (limits.bandwidth else was.bandwidth)
}

// The same devices are plugged in as in `earlier`, and the same ones are on the bus, each with its
// handle and its state.
pub spec fn Rig.has_same_devices(self, earlier: Rig) -> Bool {
  every path: PortPath {
    if plugged_at(path, earlier.ports) is some(was) {
      plugged_at(path, @ports) is some(model) and model.is_same_but_for_budget(was)
    } else {
      plugged_at(path, @ports) is none
    }
  }
    and every path: PortPath {
      if earlier.bus.at(path) is some(was) {
        @bus.at(path) is some(device) and device == Device { ..was, model: device.model }
      } else {
        @bus.at(path) is none
      }
    }
}

// ## What a driver does

pub fn Rig.clear(edit self, path: PortPath, seen: Stamp, flags: [Flag]) {
  claim if @ports.has(path) and seen <= @journal.last_stamp { succeeds }

  // A caller can't clear a change that came after its poll, at this port or any other.
  claim every port: PortPath {
    every flag: Flag {
      if (old @journal).raised_at(port, flag) is some(stamp) and stamp > seen {
        @journal.raised_at(port, flag) == stamp
      }
    }
  }

  // It lowers each of the named flags that the caller has seen, and no other.
  claim every port: PortPath {
    @journal.port_stamp(port) == (old @journal).port_stamp(port) and every flag: Flag {
      is_named = succeeds and port == path and flags.has(flag)
      @journal.raised_at(port, flag)
        == if is_named and not (old @journal).is_raised_since(seen, port, flag) {
          none
        } else {
          (old @journal).raised_at(port, flag)
        }
    }
  }

  _ = @port(path)
  for at, flag in flags {
    invariant every port: PortPath {
      @journal.port_stamp(port) == (old @journal).port_stamp(port) and every other: Flag {
        is_done = port == path and flags[..at].has(other)
        @journal.raised_at(port, other)
          == if is_done and not (old @journal).is_raised_since(seen, port, other) {
            none
          } else {
            (old @journal).raised_at(port, other)
          }
      }
    }

    @journal.clear(path, flag, seen)
  }
}

// Configuring a hub powers its ports, so the devices in them appear.
pub fn Rig.configure(edit self, handle: Handle) {
  claim if (old @bus).is_retired(handle) { fails Refusal.gone }
  claim every device in old @bus.devices {
    is_affordable = device.is_configured or (old @bus).hubs_above_can_afford(device)
    if device.handle == handle {
      succeeds == (is_affordable and (old @bus).can_answer_spec(device.path))
    }
  }

  claim if succeeds {
    @bus.at((old @bus).device(handle).path)?.is_configured == true
  }

  device = @reach(handle)
  @bus.configure(handle)
  proof wiring.carried_when_configured(@transfers, old @bus, @bus, device)
  hub_ports = wiring.ports_of(device.path, device.model.hub)
  prove every port in hub_ports { @ports.has(port) and paths.is_below(port, device.path) } by {
    prove is_port_of(port, device.path, device.model.hub)
    prove plugged_at(device.path, @ports) == device.model
  }

  // Only the hub's own ports have been unsettled.
  prove every path: PortPath {
    hub_ports.has(path) or is_settled(path, @ports, @bounces, @bus)
  } by {
    wiring.unsettles_own_ports(path, @ports, @bounces, old @bus, @bus, device)
  }

  for at, port in hub_ports {
    invariant @bus.at(device.path)?.is_configured == true
    invariant @bus.follows(old @bus) and @journal.follows(old @journal) and is_told(@bus, @journal)
    invariant are_carried(@transfers, @bus) and are_tallied(@transfers, @journal)
    invariant every path: PortPath {
      (hub_ports[at..].has(path) and @bus.at(path)?.model == (old @bus).at(path)?.model)
        or is_settled(path, @ports, @bounces, @bus)
    }

    invariant every path: PortPath {
      @ports.has(path) == (old @ports).has(path)
        and plugged_at(path, @ports) == plugged_at(path, old @ports)
    }

    settle(port, edit @ports, @bounces, edit @bus, edit @transfers, edit @journal)
  }
}

pub fn Rig.unconfigure(edit self, handle: Handle) {
  claim if (old @bus).is_retired(handle) { fails Refusal.gone }
  claim succeeds == any device in old @bus.devices {
    device.handle == handle and (old @bus).can_answer_spec(device.path)
  }

  claim if succeeds {
    @bus.at((old @bus).device(handle).path)?.is_configured == false
  }

  device = @reach(handle)

  wiring.disconnect_below(device, edit @bus, edit @transfers, edit @journal)
  proof wiring.carriers_are_present(@transfers, @bus, @journal)
  @transfers.end_all(device.path, :cancelled, edit @journal)
  spec emptied = @bus
  @bus.unconfigure(handle)
  proof wiring.carried_when_unconfigured(@transfers, emptied, @bus, device)
  prove every path: PortPath { is_settled(path, @ports, @bounces, @bus) } by {
    wiring.stays_settled(path, @ports, @bounces, old @bus, @bus, device)
  }
}

pub fn Rig.transfer(edit self, handle: Handle, bytes: ByteCount) -> TransferId {
  @transfers.start(@reach(handle), bytes)
}

pub fn Rig.cancel(edit self, id: TransferId) {
  proof wiring.carriers_are_present(@transfers, @bus, @journal)
  @transfers.cancel(id, edit @journal)
}

// Finds a device, and fails unless it can answer the driver.
pub fn Rig.reach(self, handle: Handle) -> Device {
  claim succeeds == any device in @bus.devices {
    device.handle == handle and @bus.can_answer_spec(device.path)
  }

  claim if succeeds { result == @bus.device(handle) }

  device = @reach_port(handle)
  if device.is_suspended { fail Refusal.suspended }
  if device.is_asleep { fail Refusal.asleep }
  device
}

// Finds a device, and fails unless the driver can talk to the hub that it's in.
fn Rig.reach_port(self, handle: Handle) -> Device {
  device = @bus.device(handle)
  if @bus.suspended_on_way_to(device.path).any(above => above.handle != handle) {
    fail Refusal.suspended
  }

  device
}

// ## Time

// Returns when the next completion or bounce edge is due, or else the distant future.
pub fn Rig.next_due(self) -> MonotonicTime {
  min(@transfers.next_completion(@now), @bounces.next_edge())
}

pub fn Rig.is_behind(self, time: MonotonicTime) -> Bool { @next_due() <= time }

// Moves the clock on to `time`, or to whatever is next due if that's sooner. It causes no event.
pub fn Rig.move_clock(edit self, time: MonotonicTime) {
  claim @now <= max(time, old @now)

  until = min(time, @next_due())
  if until <= @now { return }

  @transfers.run_for(until - @now)
  @now = until
}

// Moves the clock toward `time`, and plays a batch of the completions and bounce edges on the way.
// Call it for as long as `is_behind`.
pub fn Rig.play_batch(edit self, time: MonotonicTime) {
  claim @now <= max(time, old @now)

  for _ in 0..steps_per_batch {
    invariant every path: PortPath { is_settled(path, @ports, @bounces, @bus) }
    invariant every path: PortPath {
      @ports.has(path) == (old @ports).has(path)
        and plugged_at(path, @ports) == plugged_at(path, old @ports)
    }

    invariant every path: PortPath {
      if @bounces.is_bouncing(path) { (old @bounces).is_bouncing(path) }
    }

    invariant @bus.follows(old @bus) and @journal.follows(old @journal) and is_told(@bus, @journal)

    @move_clock(time)
    proof wiring.carriers_are_present(@transfers, @bus, @journal)

    // At the same instant, completions go ahead of edges.
    if @transfers.complete_next(edit @journal) { continue }
    path = @bounces.take_due_edge(@now) else return
    settle(path, edit @ports, @bounces, edit @bus, edit @transfers, edit @journal)
  }
}

// ## Suspending and sleep

pub fn Rig.suspend(edit self, handle: Handle) { @set_suspended(@reach_port(handle), true) }

// This also wakes a sleeping peripheral.
pub fn Rig.resume(edit self, handle: Handle) {
  device = @reach_port(handle)
  @set_suspended(device, false)
  @set_asleep(device, false)
}

pub fn Rig.sleep(edit self, path: PortPath) { @set_asleep(@peripheral_at(path), true) }

// A peripheral that wakes also resumes whatever is suspended between it and the root.
pub fn Rig.wake(edit self, path: PortPath) {
  claim succeeds == ((old @bus).at(path) is some(device) and device.model.hub is none)

  peripheral = @peripheral_at(path)
  suspended = @bus.suspended_on_way_to(path)
  prove every device in suspended { @bus.at(device.path) == device }
  for device in suspended { @set_suspended(device, false) }

  @set_asleep(peripheral, false)
}

fn Rig.peripheral_at(self, path: PortPath) -> Device {
  claim succeeds == (@bus.at(path) is some(device) and device.model.hub is none)
  claim if succeeds { @bus.at(path) == result and result.path == path }

  _ = @port(path)
  device = @bus.device_at(path) else fail Refusal.no_peripheral
  if device.model.hub is not none { fail Refusal.no_peripheral }
  device
}

fn Rig.set_suspended(edit self, device: Device, is_suspended: Bool) {
  proved require @bus.at(device.path)?.handle == device.handle
  claim succeeds
  claim every port: PortPath { @bus.at(port)?.handle == (old @bus).at(port)?.handle }

  if @bus.set_suspended(device.handle, is_suspended) {
    @journal.record(device.path, if is_suspended { :suspended } else { :resumed }, device.handle)
    @transfers.update_pauses(device.path, @bus)
    proof wiring.carried_when_updated(device.path, old @transfers, @transfers, old @bus, @bus)
  }
}

fn Rig.set_asleep(edit self, device: Device, is_asleep: Bool) {
  proved require @bus.at(device.path)?.handle == device.handle
  claim succeeds

  if @bus.set_asleep(device.handle, is_asleep) {
    @journal.record(device.path, if is_asleep { :slept } else { :woke }, device.handle)
    @transfers.update_pauses(device.path, @bus)
    proof wiring.carried_when_updated(device.path, old @transfers, @transfers, old @bus, @bus)
  }
}
