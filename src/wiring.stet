// The terms that the drawing and the real plant share: names, addresses, ports and cables.
import addr
import json { Json }

// Every device answers at this address until it's given another.
pub const factory_address: addr.Addr = :v4(0xC0A8_01FA)  // 192.168.1.250

pub type Address = addr.Addr
  where is_assignable(it), "must be an IPv4 address for one device, other than 192.168.1.250"

// A network's or a device's name, a type or a serial number.
pub type Name = Text where is_name(it), "can't be blank or have control characters"

pub type PortNumber = Int where it >= 1

// One port of one device. The drawing calls a device by its name, and the plant by its serial
// number.
pub data Socket { device: Name, port: PortNumber }

pub Socket is Json

// The cable that leads from `device` toward the computer. It starts at the device's `uplink` port,
// and ends `on` another device's port, or at the computer itself if that's none.
pub data Cable { device: Name, uplink: PortNumber, on: Socket? }

// A mistake in a file that the integrator wrote.
pub data Invalid { message: Text }

fn is_assignable(address: addr.Addr) -> Bool {
  :v4(bits) = address else return false
  first_byte = bits >> 24
  1 <= first_byte <= 223 and first_byte != 127 and address != factory_address
}

fn is_name(text: Str) -> Bool {
  for char in text.chars {
    if Int(char) < 32 or char.is_unsafe_to_print() { return false }
  }

  not text.is_blank()
}

// Checks that a network's cables form one tree, which starts at the computer and lists each device
// after the one that it's plugged into.
pub fn check_tree(network: Str, cables: [Cable]) {
  var devices = Set<Name>(), used = Set<Socket>()
  for cable in cables {
    if problem_with(cable, devices, used) is some(problem) {
      fail Invalid { message: "network {network}: {cable.device} {problem}" }
    }

    devices.add(cable.device)
    used.add(Socket { device: cable.device, port: cable.uplink })
    if cable.on is some(socket) { used.add(socket) }
  }
}

fn problem_with(cable: Cable, earlier: Set<Name>, used: Set<Socket>) -> Text? {
  if earlier.has(cable.device) { return "is listed twice" }
  socket = cable.on else {
    if earlier.is_empty() { return none }
    return "needs an \"on\", since only the first device is plugged into the computer"
  }

  if not earlier.has(socket.device) { return "is on {socket.device}, which isn't listed before it" }
  if used.has(socket) {
    return "is on port {socket.port} of {socket.device}, which is taken"
  }

  none
}

// Fails if a value appears twice. `what` says what the values are, for the message.
pub fn check_unique(what: Str, values: [Text]) {
  var seen = Set<Text>()
  for value in values {
    if not seen.add(value) { fail Invalid { message: "the {what} {value} is used twice" } }
  }
}
