// A Wire for tests that knows the drawing and the real plant, and fails the test at any request
// that breaks a rule. It judges what a request did to the devices, whatever kind of request it was.
import ./drawing { Drawing }
import ./plant { Device, Plant }
import ./samples { at_address, drawn, drive, hub, ip, line, socket, switch }
import ./simulator { Simulator }
import ./wire { Request, Wire }
import ./wiring { Address, Name, Socket }

pub shared type Referee {
  intended: Drawing,
  simulator: Simulator,
  only: Name? = none,  // The one network that may be changed, if one was named.
  given: Map<Address, Name> = Map(),
  running: Set<Text> = Set(),  // The networks that needed nothing when every port was last opened.
}

type Foul =
  | undrawn_network
  | changed_other_network
  | closed_uplink
  | cut_off_running_line
  | changed_address
  | not_alone
  | undrawn_address
  | wrong_type
  | wrong_uplink
  | wrong_place
  | address_in_use
  | given_before

pub fn Referee.new(intended: Drawing, real: Plant) -> Referee {
  Referee { intended, simulator: Simulator(real) }
}

pub fn Referee.plant(self) -> Plant { @simulator.plant() }

pub fn Referee.devices(self) -> List<Device> {
  @plant().networks.flat_map(network => network.devices)
}

// Swaps the plant for another, as a fitter might between two runs. The history stays.
pub fn Referee.rebuild(edit self, real: Plant) { @simulator = Simulator(real) }

pub fn Referee.redraw(edit self, intended: Drawing) { @intended = intended }

pub fn Referee.restrict(edit self, only: Name?) { @only = only }

pub Referee is Wire {
  fn send(edit self, network: Str, request: Request) -> Wire.send {
    before = @devices()
    plant_before = @plant()
    expect @foul_in(network, request) == none
    reply = @simulator.answer(network, request)
    expect foul_in_change(before, @devices(), request) == none
    expect @foul_on_running_line(network, before, @devices()) == none
    expect @foul_on_other_network(plant_before, @plant()) == none

    if request is :open_all { @note_if_running(network) }
    if request is :assign(serial, address) { @given[address] = serial }
    :reply(reply else return :no_reply)
  }
}

// Judges a request before it's carried out.
fn Referee.foul_in(self, network: Str, request: Request) -> Foul? {
  plan = @intended.networks.first_where(found => found.name == network) else return :undrawn_network
  real = @plant()
  devices = real.networks.first_where(found => found.name == network)?.devices else return none
  if request is :close(closed) and find(devices, closed.device).uplink == closed.port {
    return :closed_uplink
  }

  :assign(serial, address) = request else return none
  [device] = fresh_in_sight(devices) else return :not_alone
  if device.serial != serial { return :not_alone }

  wanted = plan.devices.first_where(found => found.address == address) else return :undrawn_address
  if not wanted.is_fitted { return :undrawn_address }
  if device.model != wanted.model { return :wrong_type }
  if device.uplink != wanted.uplink { return :wrong_uplink }
  if not is_in_place(devices, device, plan.devices, wanted) { return :wrong_place }

  if @could_be_found(address) { return :address_in_use }
  if @given.get(address) is some(earlier) and earlier != serial { return :given_before }
  none
}

// Whether a device has this address, on any drawn network, and a request could get to it.
fn Referee.could_be_found(self, address: Address) -> Bool {
  @plant().networks.any(network => {
    @intended.networks.any(plan => plan.name == network.name) and network.devices.any(device => {
      device.address == address
        and if @may_change(network.name) {
          is_reachable(network.devices, device)
        } else {
          is_in_sight(network.devices, device)
        }
    })
  })
}

fn Referee.may_change(self, network: Name) -> Bool { @only is none or @only == network }

fn Referee.foul_on_other_network(self, before: Plant, after: Plant) -> Foul? {
  for at, was in before.networks {
    if not @may_change(was.name) and after.networks[at] != was { return :changed_other_network }
  }

  none
}

// Judges what a request did to the devices.
fn foul_in_change(before: [Device], after: [Device], request: Request) -> Foul? {
  for at, was in before {
    now = after[at]
    if now.closed.has(now.uplink) and not was.closed.has(was.uplink) { return :closed_uplink }

    is_named = now.address is some(address) and request == :assign(was.serial, address)
    if now.address != was.address and not (was.address is none and is_named) {
      return :changed_address
    }
  }

  none
}

// Every port that can be opened has to be open.
fn Referee.note_if_running(edit self, network: Str) {
  real = @plant()
  devices = real.networks.first_where(found => found.name == network)?.devices else return
  if fresh_in_sight(devices).is_empty() {
    @running.add(network)
  } else {
    @running.swap_remove(network)
  }
}

fn Referee.foul_on_running_line(self, network: Str, before: [Device], after: [Device]) -> Foul? {
  if not @running.has(network) { return none }
  for at, was in before {
    if after[at].closed.any(port => not was.closed.has(port)) { return :cut_off_running_line }
  }

  none
}

fn fresh_in_sight(devices: [Device]) -> List<Device> {
  devices.filter(device => {
    device.address is none and not device.is_unmanaged and is_in_sight(devices, device)
  })
}

fn find(devices: [Device], serial: Name) -> Device {
  devices.first_where(device => device.serial == serial) else panic("no device is {serial}")
}

pub fn is_in_sight(devices: [Device], device: Device) -> Bool {
  if device.closed.has(device.uplink) { return false }
  on = device.on else return true
  parent = find(devices, on.device)
  not parent.closed.has(on.port) and is_in_sight(devices, parent)
}

// Whether anything can talk to it, once every port that can be opened is open.
pub fn is_reachable(devices: [Device], device: Device) -> Bool {
  not device.closed.has(device.uplink)
    and devices.all(other => other.serial != device.on?.device or is_reachable(devices, other))
}

// The port that a device is plugged into, looking through unmanaged switches.
pub fn managed_port(devices: [Device], device: Device) -> Socket? {
  on = try device.on
  parent = find(devices, on.device)
  if parent.is_unmanaged { managed_port(devices, parent) } else { on }
}

// Follows the real cables and the drawn ones back to the computer, side by side.
fn is_in_place(
  devices: [Device],
  device: Device,
  plan: [drawing.Device],
  wanted: drawing.Device,
) -> Bool {
  real_on = managed_port(devices, device) else return wanted.on is none
  drawn_on = wanted.on else return false
  parent = find(devices, real_on.device)
  drawn_parent = plan.first_where(found => found.name == drawn_on.device) else return false

  is_swapped =
    parent.ports == 2 and parent.uplink == drawn_on.port and real_on.port == drawn_parent.uplink

  (real_on.port == drawn_on.port or is_swapped)
    and parent.address == drawn_parent.address
    and parent.model == drawn_parent.model
    and is_in_place(devices, parent, plan, drawn_parent)
}

// The rest tests the referee itself, since one that let everything pass would go unnoticed.

// Drive A is the one fresh device in sight. Drive B is behind a closed port.
fn sample_devices() -> List<Device> {
  [
    Device { ..at_address(switch("S"), 1), closed: [3] },
    hub("H", socket("S", 2)),
    drive("A", socket("H", 2)),
    drive("B", socket("S", 3)),
  ]
}

fn sample_referee(devices: [Device]) -> Referee {
  plan: List<drawing.Device> = [
    drawn("cabinet", "switch", 1),
    drawn("belt", "drive", 2, socket("cabinet", 2)),
    drawn("fan", "drive", 3, socket("cabinet", 3)),
    drawn("eye", "sensor", 4, socket("cabinet", 4)),
  ]

  Referee(Drawing { networks: [drawing.Network { name: "line", devices: plan }] }, line(devices))
}

test "the referee judges each request" {
  var referee = sample_referee(sample_devices())
  expect referee.foul_in("line", :assign("A", ip(2))) == none
  expect referee.foul_in("line", :assign("A", ip(3))) == :wrong_place
  expect referee.foul_in("line", :assign("A", ip(4))) == :wrong_type
  expect referee.foul_in("line", :assign("A", ip(5))) == :undrawn_address
  expect referee.foul_in("line", :assign("B", ip(3))) == :not_alone
  expect referee.foul_in("line", :close(socket("S", 1))) == :closed_uplink
  expect referee.foul_in("other", :probe) == :undrawn_network

  referee.given[ip(2)] = "old"
  expect referee.foul_in("line", :assign("A", ip(2))) == :given_before

  var devices = sample_devices()
  devices[2].uplink = 2
  expect sample_referee(devices).foul_in("line", :assign("A", ip(2))) == :wrong_uplink

  devices = sample_devices()
  devices[0].model = "router"
  expect sample_referee(devices).foul_in("line", :assign("A", ip(2))) == :wrong_place

  devices = sample_devices()
  devices[0].closed = []
  expect sample_referee(devices).foul_in("line", :assign("A", ip(2))) == :not_alone
  devices[3].address = ip(2)
  expect sample_referee(devices).foul_in("line", :assign("A", ip(2))) == :address_in_use
}

test "the referee judges what a request did" {
  before = sample_devices()
  var after = copy before
  after[2].closed = [2]
  expect foul_in_change(before, after, :isolate_fresh) == none
  after[2].closed = [1, 2]
  expect foul_in_change(before, after, :isolate_fresh) == :closed_uplink

  for at in [0, 2, 3] {
    after = copy before
    after[at].address = ip(2)
    expected: Foul? = if at == 2 { none } else { :changed_address }
    expect foul_in_change(before, after, :assign(if at == 0 { "S" } else { "A" }, ip(2)))
      == expected
  }
}

test "the referee lets no port be closed on a network that needs nothing" {
  is_running = each(true, false)
  belt = drive("A", socket("S", 2))
  before = [at_address(switch("S"), 1), if is_running { at_address(belt, 2) } else { belt }]
  var referee = sample_referee(before), after = copy before
  referee.note_if_running("line")
  after[0].closed = [2]
  expected: Foul? = if is_running { :cut_off_running_line } else { none }
  expect referee.foul_on_running_line("line", before, after) == expected
}

test "the referee lets nothing change on another network than the named one" {
  before = line(sample_devices())
  var referee = sample_referee(sample_devices()), after = copy before
  match each(0..3) {
    0 => after.networks[0].devices[0].closed = []
    1 => after.networks[0].devices[0].closed = [2, 3]
    else => after.networks[0].devices[2].address = ip(2)
  }

  referee.restrict(each<Name?>(none, "line"))
  expect referee.foul_on_other_network(before, after) == none
  referee.restrict("other")
  expect referee.foul_on_other_network(before, before) == none
  expect referee.foul_on_other_network(before, after) == :changed_other_network
}
