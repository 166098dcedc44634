// What the command can say to the devices on a network, and what it can hear back.
must only panic explicitly

import tasks
import ./wiring { Address, Name, PortNumber, Socket }

// How long the devices have to answer a request.
pub const time_limit = 2s

// The computer has a cable to each network. A message only travels through open ports.
pub port Wire {
  send(network: Str, request: Request) within time_limit -> reply(Reply) | no_reply
}

// A Socket names its device by serial number here. A device answers to its serial number if it has
// an address, or once a probe has heard it alone.
pub type Request =
  | open_all  // Each device opens all its ports, ends its quiet and passes the request on.
  | roll_call  // Each device that has an address answers.
  | neighbors(Socket?)  // The same, for those right behind this port, or next to the computer.
  | status(Name)
  | open(Socket)
  | close(Socket)
  | keep_quiet(Name)  // It stops answering probes, so that the next fresh device can be heard.
  // The last three go to the factory address, so every unconfigured device in sight hears them.
  | isolate_fresh     // Each closes its ports, apart from the one on which it heard the request.
  | probe
  | assign(serial: Name, address: Address)

pub type Reply =
  | done
  | opened(List<Socket>)  // The ports that `open_all` found closed, on devices with an address.
  | stations(List<Station>)
  | status(Status)
  | sight(Sight)

pub data Identity { serial: Name, model: Name }

// A device that has an address.
pub data Station { identity: Identity, address: Address }

pub data Status {
  port_count: PortNumber,
  uplink: PortNumber,        // The port on which the request came in.
  linked: List<PortNumber>,  // Every port that has a cable, in order, whether it's open or closed.
}

// The unconfigured devices in sight, apart from quiet ones. One that's alone names the port on
// which it heard the request. Several garble each other's answers.
pub type Sight = nobody | one(Identity, uplink: PortNumber) | several

// A request got no usable reply. It may have taken effect, and it may still do so.
pub data NoAnswer {}

// The task was canceled, so a request wasn't sent.
pub data Interrupted {}

// A cancel takes effect between requests, so that it never leaves one on its way.
fn ask(network: Str, request: Request) -> Reply {
  if tasks.is_canceled() { fail Interrupted {} }
  :reply(reply) = as_cleanup(() => Wire.send(network, request)) else fail NoAnswer {}
  reply
}

// Sends a request that changes something, and waits for its confirmation.
pub fn order(network: Str, request: Request) {
  if ask(network, request) is not :done { fail NoAnswer {} }
}

// Returns the ports of configured devices that were closed until now.
pub fn open_all(network: Str) -> List<Socket> {
  :opened(opened) = ask(network, :open_all) else fail NoAnswer {}
  opened
}

pub fn roll_call(network: Str) -> List<Station> {
  :stations(stations) = ask(network, :roll_call) else fail NoAnswer {}
  stations
}

pub fn neighbors(network: Str, socket: Socket?) -> List<Station> {
  :stations(stations) = ask(network, :neighbors(socket)) else fail NoAnswer {}
  stations
}

pub fn status(network: Str, serial: Name) -> Status {
  :status(answer) = ask(network, :status(serial)) else fail NoAnswer {}
  answer
}

pub fn probe(network: Str) -> Sight {
  :sight(sight) = ask(network, :probe) else fail NoAnswer {}
  sight
}
