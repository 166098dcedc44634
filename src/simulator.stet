// Simulated switches and devices, which answer on the Wire. They do as they're told, even when
// that's harmful, so keeping the rules is up to the command.
import tasks
import ./plant { Device, Plant }
import ./wire { Identity, Reply, Request, Sight, Station, Status, Wire }
import ./wiring { Name, PortNumber, Socket }

pub shared type Simulator { networks: Map<Name, Network> }

// Devices are known by their positions. Only `state` is saved.
type Network {
  state: plant.Network,
  parents: List<Int?>,  // The device that each one is plugged into, which is an earlier one.
  heard_alone: Set<Int> = Set(),
  quiet: Set<Int> = Set(),
}

// The plant's cables have to have passed `wiring.check_tree`.
pub fn Simulator.new(real: Plant) -> Simulator {
  Simulator { networks: Map.of(real.networks, network => (network.name, Network(network))) }
}

// The plant with the addresses and port settings that it has now.
pub fn Simulator.plant(self) -> Plant {
  Plant { networks: @networks.map((_, network) => network.state) }
}

// Carries out a request. It returns none if no device answers.
pub fn Simulator.answer(edit self, network: Str, request: Request) -> Reply? {
  // Only this network's devices change, and only in the ways that `is_fair_change` allows.
  claim every name: Name {
    if (old @networks).get(name) is some(was) {
      @networks.get(name) is some(now)
        and if name == network {
          are_fair_changes(was.state.devices, now.state.devices, request)
        } else {
          now == was
        }
    }
  }

  // A roll call changes nothing, so it can be sent to a network that has to be left alone.
  claim if request is :roll_call and (old @networks).get(network) is some(was) {
    @networks.get(network) is some(now) and now == was
  }

  // A device names its real uplink, which is what the command goes by before it closes a port.
  claim if request is :status(serial) and result is some(:status(status)) {
    @networks.get(network) is some(now) and now.has_uplink(serial, status.uplink)
  }

  // So does a fresh one, which is what the command goes by before it gives an address.
  claim if result is some(:sight(:one(seen, uplink))) {
    @networks.get(network) is some(now) and now.has_uplink(seen.serial, uplink)
  }

  // The answer to `open_all` has each port that it opened on a device with an address.
  claim if request is :open_all and (old @networks).get(network) is some(was) {
    result is some(:opened(opened))
      and @networks.get(network) is some(now)
      and lists_opened_ports(was.state.devices, now.state.devices, opened)
  }

  edit found = @networks.get(network) else return none
  found.answer(request)
}

pub Simulator is Wire {
  fn send(edit self, network: Str, request: Request) -> Wire.send {
    :reply(@answer(network, request) else return :no_reply)
  }
}

fn Network.new(state: plant.Network) -> Network {
  var positions = Map<Name, Int>(), parents = List<Int?>()
  for at, device in state.devices {
    parents.push(device.on.map(socket => positions[socket.device]))
    positions[device.serial] = at
  }

  Network { state, parents }
}

// All that a request may do to a device. Its cables stay as they are, and so does an address that
// it has. A port is closed only by a request that names it, or by isolating a fresh device, which
// spares its uplink.
spec fn is_fair_change(was: Device, now: Device, request: Request) -> Bool {
  now == Device { ..was, address: now.address, closed: now.closed }
    and (now.address == was.address
      or (was.address is none
        and now.address is some(address)
        and request == :assign(was.serial, address)))
    and every port in now.closed {
      was.closed.has(port)
        or request == :close(Socket { device: was.serial, port })
        or (request == :isolate_fresh and was.address is none and port != was.uplink)
    }
}

spec fn are_fair_changes(was: [Device], now: [Device], request: Request) -> Bool {
  now.size == was.size and every at in 0..was.size { is_fair_change(was[at], now[at], request) }
}

spec fn lists_opened_ports(was: [Device], now: [Device], opened: [Socket]) -> Bool {
  now.size == was.size and every at in 0..was.size {
    was[at].address is none or every port in was[at].closed {
      now[at].closed.has(port) or opened.has(Socket { device: was[at].serial, port })
    }
  }
}

spec fn Network.has_uplink(self, serial: Name, port: PortNumber) -> Bool {
  any device in @state.devices { device.serial == serial and device.uplink == port }
}

fn Network.answer(edit self, request: Request) -> Reply? {
  claim are_fair_changes(old @state.devices, @state.devices, request)
  claim if request is :roll_call { self == old self }
  claim if request is :status(serial) and result is some(:status(status)) {
    @has_uplink(serial, status.uplink)
  }

  claim if result is some(:sight(:one(seen, uplink))) { @has_uplink(seen.serial, uplink) }
  claim if request is :open_all {
    result is some(:opened(opened))
      and lists_opened_ports(old @state.devices, @state.devices, opened)
  }

  visible = @visible()
  match request {
    :open_all => return :opened(@open_all())
    :roll_call => return :stations(@stations(visible))
    :neighbors(socket) => return :stations(@stations(visible.filter(at => @place(at) == socket)))
    :status(serial) => return :status(@status(try @find_by_serial(visible, serial)))
    :open(socket) => {
      at = try @find_by_serial(visible, socket.device)
      @state.devices[at].closed.retain(port => port != socket.port)
    }
    :close(socket) => @close(try @find_by_serial(visible, socket.device), socket.port)
    :keep_quiet(serial) => { @quiet.add(try @find_by_serial(visible, serial)) }
    :isolate_fresh => for at in @fresh(visible) {
      status = @status(at)
      for port in status.linked {
        if port != status.uplink { @close(at, port) }
      }
    }
    :probe => return :sight(@probe(visible))
    :assign(serial, address) => {
      at = try @fresh(visible).first_where(at => @state.devices[at].serial == serial)
      @state.devices[at].address = address
    }
  }

  :done
}

// The positions of the devices that can hear the computer and answer it.
fn Network.visible(self) -> List<Int> {
  var is_reached = List<Bool>(), visible = List<Int>()
  for at, device in @state.devices {
    is_fed = if @parents[at] is some(parent) and device.on is some(socket) {
      is_reached[parent] and not @state.devices[parent].closed.has(socket.port)
    } else {
      true
    }

    is_reached.push(is_fed and not device.closed.has(device.uplink))
    if is_reached[at] and not device.is_unmanaged { visible.push(at) }
  }

  visible
}

// Returns the ports that it opened on devices that have an address.
fn Network.open_all(edit self) -> List<Socket> {
  var has_heard = List<Bool>(), opened = List<Socket>()
  for at, edit device in @state.devices {
    is_fed = if @parents[at] is some(parent) { has_heard[parent] } else { true }
    has_heard.push(is_fed and not device.closed.has(device.uplink))
    if not has_heard[at] { continue }
    if device.address is not none {
      opened.append(device.closed.map(port => Socket { device: device.serial, port }))
    }

    device.closed.clear()
    @quiet.swap_remove(at)
  }

  opened
}

fn Network.close(edit self, at: Int, port: PortNumber) {
  edit device = @state.devices[at]
  if port <= device.ports { device.closed.push_unique(port) }
}

// Where a device seems to be plugged in, since unmanaged switches on the way can't be seen.
fn Network.place(self, at: Int) -> read Socket? {
  var top = at
  while @parents[top] is some(parent) and @state.devices[parent].is_unmanaged { top = parent }
  @state.devices[top].on
}

fn Network.fresh(self, among: [Int]) -> List<Int> {
  among.filter(at => @state.devices[at].address is none)
}

fn Network.probe(edit self, visible: [Int]) -> Sight {
  match @fresh(visible).filter(at => not @quiet.has(at)) {
    [] => :nobody
    [at] => {
      @heard_alone.add(at)
      :one(identity(@state.devices[at]), @state.devices[at].uplink)
    }
    else => :several
  }
}

fn Network.stations(self, among: [Int]) -> List<Station> {
  among.filter_map(at => {
    device = @state.devices[at]
    Station { identity: identity(device), address: try device.address }
  })
}

fn Network.find_by_serial(self, among: [Int], serial: Str) -> Int? {
  among.first_where(at => {
    device = @state.devices[at]
    device.serial == serial and (device.address is not none or @heard_alone.has(at))
  })
}

fn Network.status(self, at: Int) -> Status {
  device = @state.devices[at]
  var linked: List<PortNumber> = [device.uplink]
  for child, parent in @parents {
    if parent == at and @state.devices[child].on is some(socket) { linked.push(socket.port) }
  }

  Status { port_count: device.ports, uplink: device.uplink, linked: linked.sorted() }
}

fn identity(device: Device) -> Identity { Identity { serial: device.serial, model: device.model } }

// Goes between the command and a Simulator, to make each request take its network's time.
pub type Delays { by_network: Map<Name, Duration> }

pub fn Delays.new(real: Plant) -> Delays {
  Delays {
    by_network: Map.of(
      real.networks,
      network => (network.name, Duration.from_ms(network.delay_ms)),
    ),
  }
}

pub Delays is Wire {
  fn send(self, network: Str, request: Request) -> Wire.send {
    delay = @by_network.get(network) else return :no_reply
    if delay >= wire.time_limit {
      _ = tasks.sleep(wire.time_limit)
      return :no_reply
    }

    // These devices answer in time. They share the command's process, so if that's held up, as by
    // Ctrl-Z, the clock would say that they hadn't.
    tasks.uncanceled(forever, () => {
      _ = tasks.sleep(delay)
      Wire.send(network, request)
    })
  }
}
