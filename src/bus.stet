// The devices that a driver can see, their handles, and the budgets that they share.
//
// A name that ends in `_spec` says, for claims, what the code of that name has to work out. The two
// are written separately, so that one slip can't change both.
import ./hardware { Amounts, Model, Resource }
import ./paths { PortPath, hub_of, is_below, is_within }
import ./refusal { Refusal }

// Names one device, from when it appears on the bus until it vanishes.
pub type Handle = Size

// A configured device keeps its share of the budgets while it's suspended or asleep, so that waking
// can't overdraw them.
pub data Device {
  handle: Handle,
  path: PortPath,
  model: Model,
  is_configured: Bool = false,
  is_suspended: Bool = false,  // The driver has suspended the branch that starts here.
  is_asleep: Bool = false,
}

// The devices are in the order that they appeared. They're in a List and not a Table, so that
// claims can add them up. Each change copies it, which takes about 20 microseconds on a full rig.
pub type Bus {
  pub readonly root_budget: Amounts,
  pub readonly devices: List<Device> = [],
  last_handle: Handle = 0,
}
  // **Budgets.** No hub gives out more than it has.
  claim is_within_budget(@devices, [], @root_budget)
  claim every device in @devices {
    if device.model.hub is some(hub) { is_within_budget(@devices, device.path, hub.budget) }
  }
  claim every method except [set_budget] { @root_budget == old @root_budget }
  claim every device in @devices { device.handle <= @last_handle }
  // No two devices share a handle.
  claim every later in 0..@devices.size {
    every earlier in 0..later { @devices[earlier].handle < @devices[later].handle }
  }
  // A port has one device at most, and a hub comes before everything below it.
  claim every later in 0..@devices.size {
    every earlier in 0..later {
      not @devices[later].path.is_prefix_of(@devices[earlier].path)
    }
  }
  // No device outlives the hub that it's plugged into.
  claim every device in @devices {
    device.path.size == 1 or any hub in @devices { hub.feeds(device.path) }
  }
  // **Old handles.** A handle that's in use either was already, at the same port, or is higher than
  // any that was ever given out.
  claim every method {
    @last_handle >= old @last_handle and every device in @devices {
      device.handle > old @last_handle
        or any was in old @devices { was.handle == device.handle and was.path == device.path }
    }
  }
  claim every method { @follows(old self) }

// The handle's device has vanished, and its number is too low to be given out again.
pub spec fn Bus.is_retired(self, handle: Handle) -> Bool {
  opaque
  handle <= @last_handle and every device in @devices { device.handle != handle }
}

// Each device that `earlier` had is still at its port or has had its handle retired, and a retired
// handle has stayed so.
pub spec fn Bus.follows(self, earlier: Bus) -> Bool {
  every port: PortPath {
    if earlier.at(port) is some(device) {
      @at(port)?.handle == device.handle or @is_retired(device.handle)
    }
  }
    and every handle: Handle {
      if earlier.is_retired(handle) { @is_retired(handle) }
    }
}

spec fn is_within_budget(devices: [Device], hub: PortPath, budget: Amounts) -> Bool {
  used_spec(devices, hub, :power) <= budget.power
    and used_spec(devices, hub, :bandwidth) <= budget.bandwidth
}

pub fn Bus.new(root_budget: Amounts) -> Bus {
  claim result.root_budget == root_budget
  claim every port: PortPath { result.at(port) is none }

  Bus { root_budget }
}

// The device at a port. Claims in other modules see the bus through this, a port at a time.
pub spec fn Bus.at(self, port: PortPath) -> Device? {
  opaque

  claim if result is some(device) { device.path == port and @devices.has(device) }
  claim every device in @devices {
    if device.path == port { result == device }
  }

  @devices.first_where(device => device.path == port)
}

// Every hub on the way to a device is on the bus, and configured.
pub proof fn hubs_above_work(bus: Bus, port: PortPath, hub: PortPath) {
  require bus.at(port) is not none and hub.size > 0 and is_below(port, hub)
  claim bus.at(hub) is some(device) and device.is_configured
  decreases port.size

  if hub_of(port) != hub { hubs_above_work(bus, hub_of(port), hub) }
}

// The bus is as it was, except that `device` is now at its port.
pub spec fn Bus.has_put(self, earlier: Bus, device: Device) -> Bool {
  every port: PortPath {
    @at(port) == if port == device.path { device } else { earlier.at(port) }
  }
}

pub fn Bus.device_at(self, path: PortPath) -> read Device? {
  claim result == @at(path)

  @devices.first_where(device => device.path == path)
}

pub fn Bus.device(self, handle: Handle) -> Device {
  claim succeeds == @devices.any(device => device.handle == handle)
  claim if succeeds { result.handle == handle and @at(result.path) == result }
  claim if @is_retired(handle) { fails Refusal.gone }

  @devices[@index_of(handle)]
}

// The hub that has this port is the root, or is on the bus and configured.
pub spec fn Bus.is_fed_spec(self, port: PortPath) -> Bool {
  port.size == 1 or (port.size > 1 and @at(hub_of(port)) is some(hub) and hub.is_configured)
}

// A hub's ports are dead until it's configured.
pub fn Bus.is_fed(self, port: PortPath) -> Bool {
  claim result == @is_fed_spec(port)

  port.size == 1 or @devices.any(hub => hub.feeds(port))
}

fn Device.feeds(self, port: PortPath) -> Bool {
  @is_configured and port.size == @path.size + 1 and is_within(port, @path)
}

pub fn Bus.connect(edit self, path: PortPath, model: Model) -> Handle {
  proved require @is_fed_spec(path) and @at(path) is none
  claim @has_put(old self, Device { handle: result, path, model })

  prove every device in @devices { not is_within(device.path, path) } by {
    if is_below(device.path, path) { hubs_above_work(self, device.path, path) }
  }

  @last_handle += 1
  @devices.push(Device { handle: @last_handle, path, model })
  @last_handle
}

// Takes the device at `path` off the bus, with everything below it. Returns them in the order
// that they vanish.
pub fn Bus.disconnect(edit self, path: PortPath) -> List<Device> {
  // **Unplugging.** The whole branch goes, children first, and nothing else does.
  claim @devices == (old @devices).filter(device => not path.is_prefix_of(device.path))
  claim is_permutation(result, (old @devices).filter(device => path.is_prefix_of(device.path)))
  claim is_children_first(result)
  claim every device in result {
    path.is_prefix_of(device.path) and (old self).at(device.path) == device
  }

  claim every port: PortPath {
    if path.is_prefix_of(port) and (old self).at(port) is some(device) { result.has(device) }
  }

  claim every port: PortPath {
    @at(port) == if path.is_prefix_of(port) { none } else { (old self).at(port) }
  }

  prove every hub: PortPath {
    every resource: Resource {
      used_spec(@devices.filter(device => not is_within(device.path, path)), hub, resource)
        <= used_spec(@devices, hub, resource)
    }
  } by {
    removal_frees(@devices, path, hub, resource)
  }

  vanished = @branch(path)
  @devices.retain(device => not is_within(device.path, path))
  vanished
}

// Returns the devices at `top` and below it, children first.
fn Bus.branch(self, top: PortPath) -> List<Device> {
  claim is_permutation(result, @devices.filter(device => top.is_prefix_of(device.path)))
  claim is_children_first(result)

  @devices.filter(device => is_within(device.path, top)).reversed()
}

proof fn removal_frees(devices: [Device], top: PortPath, hub: PortPath, resource: Resource) {
  claim used_spec(devices.filter(device => not is_within(device.path, top)), hub, resource)
    <= used_spec(devices, hub, resource)
}

spec fn is_children_first(devices: [Device]) -> Bool {
  every later in 0..devices.size {
    every earlier in 0..later { not devices[earlier].path.is_prefix_of(devices[later].path) }
  }
}

// What the configured devices below a hub take between them. This doesn't call `Amounts.get`, as
// the code does, since a slip there would then change the claims too.
spec fn used_spec(devices: [Device], hub: PortPath, resource: Resource) -> Int {
  devices.sum(device => {
    is_counted = device.is_configured and hub.is_prefix_of(device.path) and hub != device.path
    needs = device.model.needs
    if not is_counted { 0 } else if resource is :power { needs.power } else { needs.bandwidth }
  })
}

// Returns how much of a hub's budget is taken.
pub fn Bus.used(self, hub: PortPath, resource: Resource) -> Int {
  claim result == used_spec(@devices, hub, resource)

  @devices.sum(device => {
    if device.is_configured and is_below(device.path, hub) {
      Int(device.model.needs.get(resource))
    } else {
      0
    }
  })
}

// A refusal names the hub nearest to the device that can't afford it.
pub fn Bus.configure(edit self, handle: Handle) {
  // A device is only refused if there's a hub that can't afford it.
  claim every device in old @devices {
    if device.handle == handle {
      succeeds == (device.is_configured or (old self).hubs_above_can_afford(device))
    }
  }

  claim if succeeds {
    any device in @devices { device.handle == handle and device.is_configured }
  }

  claim if succeeds {
    @has_put(old self, Device { ..(old self).device(handle), is_configured: true })
  }

  claim if fails { identical(self, old self) }

  at = @index_of(handle)
  device = @devices[at]
  if device.is_configured { return }

  for above in reverse @devices {
    if above.model.hub is some(hub) and is_below(device.path, above.path) {
      @check_has_spare(above.path, hub.budget, device.model.needs)
    }
  }

  @check_has_spare([], @root_budget, device.model.needs)
  @devices[at].is_configured = true
}

// Each hub above the device, including the root, has the device's needs to spare.
pub spec fn Bus.hubs_above_can_afford(self, device: Device) -> Bool {
  @has_spare_spec([], @root_budget, device.model.needs) and every above in @devices {
    if above.model.hub is some(hub) and is_below(device.path, above.path) {
      @has_spare_spec(above.path, hub.budget, device.model.needs)
    }
  }
}

// This one hub could give out `needs` on top of what it already has.
spec fn Bus.has_spare_spec(self, hub: PortPath, budget: Amounts, needs: Amounts) -> Bool {
  used_spec(@devices, hub, :power) + needs.power <= budget.power
    and used_spec(@devices, hub, :bandwidth) + needs.bandwidth <= budget.bandwidth
}

fn Bus.check_has_spare(self, hub: PortPath, budget: Amounts, needs: Amounts) {
  claim succeeds == @has_spare_spec(hub, budget, needs)

  if @used(hub, :power) + needs.power > budget.power { fail Refusal.over_budget(hub, :power) }
  if @used(hub, :bandwidth) + needs.bandwidth > budget.bandwidth {
    fail Refusal.over_budget(hub, :bandwidth)
  }
}

pub fn Bus.unconfigure(edit self, handle: Handle) {
  // If it's a hub, the caller first has to disconnect what's in its ports.
  proved require every port: PortPath { @at(port) is none or @at(hub_of(port))?.handle != handle }
  claim if succeeds {
    @has_put(old self, Device { ..(old self).device(handle), is_configured: false })
  }

  at = @index_of(handle)
  @devices[at].is_configured = false
}

// Fails if the hub has already given out more than that. One that's off the bus has given out
// nothing, and has no budget here to change.
pub fn Bus.set_budget(edit self, hub: PortPath, budget: Amounts) {
  claim succeeds == (old self).is_within_budget(hub, budget)
  claim if fails { identical(self, old self) }
  claim @root_budget == if succeeds and hub.is_empty() { budget } else { old @root_budget }
  claim every port: PortPath {
    @at(port)
      == if succeeds and port == hub and (old self).at(port) is some(was) {
        Device { ..was, model: was.model.with_budget(budget) }
      } else {
        (old self).at(port)
      }
  }

  // No device is being added, so the budget only has to cover what's already given out.
  @check_has_spare(hub, budget, Amounts { power: 0, bandwidth: 0 })
  if hub.is_empty() {
    @root_budget = budget
  } else if @devices.find_where(device => device.path == hub) is some(at) {
    @devices[at].model = @devices[at].model.with_budget(budget)
  }
}

// What the hub has already given out is within that budget.
pub spec fn Bus.is_within_budget(self, hub: PortPath, budget: Amounts) -> Bool {
  is_within_budget(@devices, hub, budget)
}

// The port has a device that's awake, and isn't in a suspended branch. This decides both whether it
// answers the driver and whether its transfers move.
pub spec fn Bus.can_answer_spec(self, port: PortPath) -> Bool {
  @at(port)?.is_asleep == false and every above: PortPath {
    if above.is_prefix_of(port) { @at(above)?.is_suspended != true }
  }
}

pub fn Bus.can_answer(self, device: Device) -> Bool {
  proved require @at(device.path) == device
  claim result == @can_answer_spec(device.path)

  not device.is_asleep
    and not @devices.any(above => above.is_suspended and is_within(device.path, above.path))
}

// Returns the suspended devices at `path` and above it, from the root down.
pub fn Bus.suspended_on_way_to(self, path: PortPath) -> List<Device> {
  @devices.filter(device => device.is_suspended and is_within(path, device.path))
}

// Returns whether that changed anything.
pub fn Bus.set_suspended(edit self, handle: Handle, is_suspended: Bool) -> Bool {
  claim if succeeds {
    @has_put(old self, Device { ..(old self).device(handle), is_suspended })
  }

  claim if succeeds and not result { self == old self }

  at = @index_of(handle)
  replace(edit @devices[at].is_suspended, is_suspended) != is_suspended
}

// Returns whether that changed anything.
pub fn Bus.set_asleep(edit self, handle: Handle, is_asleep: Bool) -> Bool {
  claim if succeeds {
    @has_put(old self, Device { ..(old self).device(handle), is_asleep })
  }

  claim if succeeds and not result { self == old self }

  at = @index_of(handle)
  replace(edit @devices[at].is_asleep, is_asleep) != is_asleep
}

fn Bus.index_of(self, handle: Handle) -> Size {
  @devices.find_where(device => device.handle == handle) else fail Refusal.gone
}
