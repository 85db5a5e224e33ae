// The devices that a driver can see, and their handles.
import ./hardware { Model }
import ./paths { PortPath, is_below, is_within }
import ./refusal { Refusal }

// Names one device, from when it appears on the bus until it vanishes.
pub type Handle = Size

pub data Device { handle: Handle, path: PortPath, model: Model, is_configured: Bool = false }

// The devices are in the order that they appeared.
pub type Bus { pub readonly devices: List<Device> = [], last_handle: Handle = 0 }
  claim every device in @devices { device.handle <= @last_handle }
  // No two devices share a handle.
  claim every later in 0..@devices.size {
    every earlier in 0..later { @devices[earlier].handle < @devices[later].handle }
  }
  // A port has one device at most, and a hub comes before everything below it.
  claim every later in 0..@devices.size {
    every earlier in 0..later {
      not @devices[later].path.is_prefix_of(@devices[earlier].path)
    }
  }
  // No device outlives the hub that it's plugged into.
  claim every device in @devices {
    device.path.size == 1 or any hub in @devices { hub.supplies(device.path) }
  }
  // **Old handles.** A handle that's in use either was already, at the same port, or is higher than
  // any that was ever given out.
  claim every method {
    @last_handle >= old @last_handle and every device in @devices {
      device.handle > old @last_handle
        or any was in old @devices { was.handle == device.handle and was.path == device.path }
    }
  }

pub fn Bus.new() -> Bus { Bus {} }

pub fn Bus.device_at(self, path: PortPath) -> read Device? {
  @devices.first_where(device => device.path == path)
}

pub fn Bus.device(self, handle: Handle) -> Device {
  claim succeeds == @devices.any(device => device.handle == handle)
  claim if succeeds { result.handle == handle }

  @devices[@index_of(handle)]
}

// Returns whether the hub that has this port is working. A hub's ports are dead until it's
// configured.
pub fn Bus.supplies(self, port: PortPath) -> Bool {
  port.size == 1 or @devices.any(hub => hub.supplies(port))
}

fn Device.supplies(self, port: PortPath) -> Bool {
  @is_configured and port.size == @path.size + 1 and is_within(port, @path)
}

pub fn Bus.connect(edit self, path: PortPath, model: Model) -> Handle {
  require @supplies(path) and @devices.all(device => not is_within(device.path, path))

  @last_handle += 1
  @devices.push(Device { handle: @last_handle, path, model })
  @last_handle
}

// Takes the device at `path` off the bus, with everything below it. Returns them in the order
// that they vanish.
pub fn Bus.disconnect(edit self, path: PortPath) -> List<Device> {
  // **Unplugging.** The whole branch goes, children first, and nothing else does.
  claim @devices == (old @devices).filter(device => not path.is_prefix_of(device.path))
  claim is_permutation(result, (old @devices).filter(device => path.is_prefix_of(device.path)))
  claim is_children_first(result)

  vanished = @devices.filter(device => is_within(device.path, path)).reversed()
  @devices.retain(device => not is_within(device.path, path))
  vanished
}

spec fn is_children_first(devices: [Device]) -> Bool {
  every later in 0..devices.size {
    every earlier in 0..later { not devices[earlier].path.is_prefix_of(devices[later].path) }
  }
}

pub fn Bus.configure(edit self, handle: Handle) {
  at = @index_of(handle)
  @devices[at].is_configured = true
}

// If it's a hub, the caller first has to disconnect what's below it.
pub fn Bus.unconfigure(edit self, handle: Handle) {
  at = @index_of(handle)
  if @devices.any(device => is_below(device.path, @devices[at].path)) {
    panic("a hub was unconfigured with devices still below it")
  }

  @devices[at].is_configured = false
}

fn Bus.index_of(self, handle: Handle) -> Size {
  @devices.find_where(device => device.handle == handle) else fail Refusal.gone
}
