// The devices that a driver can see, and their handles.
import ./hardware { Model }
import ./paths { PortPath }
import ./refusal { Refusal }

// Names one device, from when it appears on the bus until it vanishes.
pub type Handle = Size

pub data Device { handle: Handle, path: PortPath, model: Model }

// The devices are in the order that they appeared.
pub type Bus { pub readonly devices: List<Device> = [], last_handle: Handle = 0 }
  claim every device in @devices { device.handle <= @last_handle }
  // No two devices share a handle.
  claim every later in 0..@devices.size {
    every earlier in 0..later { @devices[earlier].handle < @devices[later].handle }
  }
  // **Old handles.** A handle that's in use either was already, at the same port, or is higher than
  // any that was ever given out.
  claim every method {
    @last_handle >= old @last_handle and every device in @devices {
      device.handle > old @last_handle
        or any was in old @devices { was.handle == device.handle and was.path == device.path }
    }
  }

pub fn Bus.new() -> Bus { Bus {} }

pub fn Bus.device_at(self, path: PortPath) -> read Device? {
  @devices.first_where(device => device.path == path)
}

pub fn Bus.device(self, handle: Handle) -> Device {
  claim succeeds == @devices.any(device => device.handle == handle)
  claim if succeeds { result.handle == handle }

  @devices.first_where(device => device.handle == handle) else fail Refusal.gone
}

pub fn Bus.connect(edit self, path: PortPath, model: Model) -> Handle {
  require @device_at(path) is none

  @last_handle += 1
  @devices.push(Device { handle: @last_handle, path, model })
  @last_handle
}

// Returns the devices that have vanished.
pub fn Bus.disconnect(edit self, path: PortPath) -> List<Device> {
  vanished = @devices.filter(device => device.path == path)
  @devices.retain(device => device.path != path)
  vanished
}
