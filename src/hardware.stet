// What can be plugged into a port.

pub type PortNumber = Int where 1 <= it <= 16
pub type Amount = Int where 0 <= it <= 1_000_000_000

// Power is in milliamps, and bandwidth is in kilobits per second.
pub data Amounts { power: Amount, bandwidth: Amount }

// A make of device. It takes its `needs` while it's configured.
pub data Model { needs: Amounts }
