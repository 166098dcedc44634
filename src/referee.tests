// A Wire for tests that knows the real plant, and fails the test at any request that breaks a rule.
import ./plant { Device, Plant }
import ./simulator { Simulator }
import ./wire { Request, Wire }
import ./wiring { Address, Name }

pub shared type Referee { simulator: Simulator, given: Map<Address, Name> = Map() }

pub fn Referee.new(real: Plant) -> Referee { Referee { simulator: Simulator(real) } }

pub fn Referee.plant(self) -> Plant { @simulator.plant() }

pub fn Referee.devices(self) -> List<Device> {
  @plant().networks.flat_map(network => network.devices)
}

// Swaps the plant for another, as a fitter might between two runs. The history stays.
pub fn Referee.rebuild(edit self, real: Plant) { @simulator = Simulator(real) }

pub Referee is Wire {
  fn send(edit self, network: Str, request: Request) -> Wire.send {
    if @plant().networks.first_where(found => found.name == network) is some(real) {
      @judge(real.devices, request)
    }

    :reply(@simulator.answer(network, request) else return :no_reply)
  }
}

fn Referee.judge(edit self, devices: [Device], request: Request) {
  if request is :close(socket) { expect find(devices, socket.device).uplink != socket.port }

  if request is :assign(serial, address) {
    fresh = devices.filter(device => device.address is none and not device.is_unmanaged)
    expect fresh.filter(device => is_in_sight(devices, device)).map(device => device.serial)
      == [serial]

    expect devices.all(device => device.address != address)
    expect @given.get_or_insert(address, serial) == serial
  }
}

fn find(devices: [Device], serial: Name) -> Device {
  devices.first_where(device => device.serial == serial) else panic("no device is {serial}")
}

fn is_in_sight(devices: [Device], device: Device) -> Bool {
  if device.closed.has(device.uplink) { return false }
  socket = device.on else return true
  parent = find(devices, socket.device)
  not parent.closed.has(socket.port) and is_in_sight(devices, parent)
}
