// Names for the places in the tree.
import ./hardware { PortNumber }

pub const max_depth = 16

// The ports to go through from the root hub. `2.1` is port 1 of the hub in the root's port 2.
// A device has the path of the port that it's in, and the root hub has the empty path.
pub type PortPath = List<PortNumber>

// Returns whether `path` is `top`, or anywhere below it.
pub fn is_within(path: [PortNumber], top: [PortNumber]) -> Bool {
  claim result == top.is_prefix_of(path)

  path.size >= top.size and path[..top.size] == top
}

pub fn is_below(path: [PortNumber], top: [PortNumber]) -> Bool {
  claim result == (top.is_prefix_of(path) and path != top)

  path.size > top.size and is_within(path, top)
}

// The path of the hub that has this port.
pub spec fn hub_of(port: [PortNumber]) -> [PortNumber] { port[..max(port.size - 1, 0)] }

// Reads the path of a port, which is never empty.
pub fn parse(text: Str) -> PortPath? {
  var path: PortPath = []
  for part in text.split('.') { path.push(try PortNumber.of(try part.parse_digits(10))) }

  if path.size > max_depth { none } else { path }
}

pub fn text(path: [PortNumber]) -> Text {
  if path.is_empty() { "root" } else { path.map(number => "{number}").join(".") }
}

expect parse("2.16.1") == [2, 16, 1]
expect parse(each("", "0", "17", "1.", ".1", "1..2", "+1", "root", "99999999999999999999")) is none
expect parse("1" + ".1".repeat(15)) is not none and parse("1" + ".1".repeat(16)) is none
expect text([2, 16, 1]) == "2.16.1"
expect is_below([1, 2], [1]) and not is_below([1], [1]) and not is_below([12, 1], [1])
