// Builds a drawing and a plant from generated choices, and then makes them differ.
// Each choice wraps around the ones that exist.
import json
import ./drawing { Drawing }
import ./plant { Device, Plant }
import ./samples { drawn, hub, ip, socket }
import ./wiring { Name, PortNumber, Socket }

pub const max_ports = 4

pub table Kind     | model: Str | ports: Int {
  switch           | "switch"   | max_ports
  drive            | "drive"    | 2
  three_port_drive | "drive"    | 3
  valve            | "valve"    | 2
  sensor           | "sensor"   | 1
}

// Adds one device, both to the drawing and to the plant.
pub data Step { kind: Kind, port: u8, uplink: u8, is_configured: Bool, is_hidden: Bool }

pub data Layout { first: Step, rest: Steps }
pub type Steps = List<Step> where it.size <= 12
pub type Layouts = List<Layout> where 1 <= it.size <= 3

pub type Change =
  | other_type(Kind)
  | swapped_cables(u8)  // The uplink's cable and another port's, if that has one.
  | moved(u8)
  | through_hub
  | on_hub_with(u8)
  | removed
  | undrawn
  | has_address_of(u8)
  | closed_port(u8)
  | cut_off  // Its uplink is closed.
  | unplugged  // The computer's cable for its network leads to one that isn't drawn, or back again.
  | reset  // It's factory-fresh again.
  | replaced  // A fresh one of the same type, with another serial number, takes its place.
  | traded_with(u8)  // Two devices change places, even between networks.
  | added(Kind, u8)
  | drawn_with_new_address
  | drawn_with_address_of(u8)  // Two devices in the drawing trade addresses.
  | marked                     // The drawing now says that it isn't fitted, or no longer does.
  | removed_and_marked

// Each has the device that it's made to.
pub type Changes = List<(u8, Change)> where it.size <= 4

// The changes that are made after each run, before the next one.
pub type Visits = List<Changes> where it.size <= 3

// One network, as it's drawn and as it is.
data Cell { drawn: List<drawing.Device>, real: List<Device>, is_unplugged: Bool = false }

pub type Site { cells: List<Cell> = [], changes_made: u16 = 0 }

// Each network uses the same names, and most are also the serial number of some other device.
pub fn Site.new(layouts: [Layout]) -> Site {
  var site = Site {}
  for number, layout in layouts {
    var cell = Cell { drawn: [], real: [] }
    for step in [layout.first] + layout.rest {
      cell.add(step, u16(number * 16 + cell.real.size + 1))
    }

    site.cells.push(cell)
  }

  site
}

fn Cell.add(edit self, step: Step, host: u16) {
  free = free_sockets(@real)
  if free.is_empty() and not @real.is_empty() { return }
  on: Socket? = if free.is_empty() { none } else { pick(free, step.port) }
  drawn_on = on.map(real => socket(@drawn[@position(real.device)].name, real.port))

  model: Name = step.kind.model
  uplink = 1 + Int(step.uplink) % step.kind.ports
  device = Device { serial: "D{host}", model, ports: step.kind.ports, on, uplink }
  @drawn.push(drawing.Device { ..drawn("D{@drawn.size}", model, host, drawn_on), uplink })
  @real.push(Device {
    ..device,
    address: if step.is_configured { ip(host) } else { none },
    closed: if step.is_hidden { onward_ports(device) } else { [] },
  })
}

fn Cell.position(self, serial: Name) -> Int {
  @real.find_where(device => device.serial == serial) else panic("no device is {serial}")
}

fn pick<T: Copy>(choices: [T], choice: u8) -> T { choices[Int(choice) % choices.size] }

fn onward_ports(device: Device) -> List<PortNumber> {
  var ports = List<PortNumber>()
  for port in 1..=device.ports {
    if port != device.uplink { ports.push(port) }
  }

  ports
}

fn free_sockets(devices: [Device]) -> List<Socket> {
  all = devices.flat_map(device => onward_ports(device).map(port => socket(device.serial, port)))
  all.filter(free => devices.all(device => device.on != free))
}

// Both go through their files' text, so a test can't use one that the command would refuse.
pub fn Site.drawing(self) -> Drawing {
  networks = List.filled_by(@cells.size, at => {
    drawing.Network { name: "line {at}", devices: @cells[at].drawn }
  })

  drawing.parse(json.encode(Drawing { networks }))
}

pub fn Site.plant(self) -> Plant {
  networks = List.filled_by(@cells.size, at => {
    name: Name = if @cells[at].is_unplugged { "spare {at}" } else { "line {at}" }
    plant.Network { name, devices: @cells[at].real }
  })

  plant.parse(Plant { networks }.file_text())
}

// The network and the position in it of one real device.
fn Site.choose(self, choice: u8) -> (Int, Int)? {
  var all = List<(Int, Int)>()
  for number, cell in @cells {
    for at in 0..cell.real.size { all.push((number, at)) }
  }

  if all.is_empty() { none } else { pick(all, choice) }
}

// Takes over the addresses and the port settings that a run left.
pub fn Site.settle(edit self, real: Plant) {
  for at, edit cell in @cells { cell.real = real.networks[at].devices }
}

pub fn Site.apply(edit self, changes: [(u8, Change)]) {
  for (choice, change) in changes {
    if @choose(choice) is some((number, at)) { @make(number, at, change) }
  }
}

fn Site.make(edit self, number: Int, at: Int, change: Change) {
  @changes_made += 1
  serial: Name = "N{@changes_made}"
  new_address = ip(1000 + @changes_made)
  addresses = @cells.flat_map(cell => cell.drawn.map(device => device.address)) + [ip(999)]
  edit cell = @cells[number]
  device = copy cell.real[at]
  match change {
    :other_type(kind) => cell.real[at].model = kind.model
    :swapped_cables(choice) => if device.ports > 1 {
      port = pick(onward_ports(device), choice)
      cell.real[at].uplink = port
      cell.real[at].closed.retain(closed => closed != port)
      cell.replug(socket(device.serial, port), socket(device.serial, device.uplink))
    }
    :moved(choice) => {
      free = free_sockets(cell.real).filter(spot => cell.position(spot.device) < at)
      if not free.is_empty() { cell.real[at].on = pick(free, choice) }
    }
    :through_hub => cell.insert_hub(at, serial)
    :on_hub_with(choice) => {
      cell.insert_hub(at, serial)
      other = at + 2 + Int(choice % 3)
      if other < cell.real.size { cell.real[other].on = socket(serial, 3) }
    }
    :removed => cell.remove(at)
    :undrawn => if at < cell.drawn.size and at > 0 {
      var drawn_now = copy cell.drawn
      drawn_now.remove(at)
      cell.redraw(drawn_now)
    }
    :marked => cell.mark(at)
    :removed_and_marked => {
      cell.remove(at)
      cell.mark(at)
    }
    :has_address_of(choice) => if not device.is_unmanaged {
      cell.real[at].address = pick(addresses, choice)
    }
    :closed_port(choice) => if device.ports > 1 and not device.is_unmanaged {
      cell.real[at].closed.push_unique(pick(onward_ports(device), choice))
    }
    :cut_off => if not device.is_unmanaged { cell.real[at].closed.push_unique(device.uplink) }
    :unplugged => cell.is_unplugged = not cell.is_unplugged
    :reset => cell.real[at] = Device { ..device, address: none, closed: [] }
    :replaced => cell.put(at, Device { ..device, serial, address: none })
    :traded_with(choice) => if @choose(choice) is some((other_number, other_at)) {
      other = copy @cells[other_number].real[other_at]
      if not device.is_unmanaged and not other.is_unmanaged {
        @cells[number].put(at, Device { ..device, serial })  // No serial number is there twice.
        @cells[other_number].put(other_at, device)
        @cells[number].put(at, other)
      }
    }
    :added(kind, choice) => {
      free = free_sockets(cell.real)
      if not free.is_empty() {
        cell.real.push(Device {
          serial,
          model: kind.model,
          ports: kind.ports,
          on: pick(free, choice),
        })
      }
    }
    :drawn_with_new_address => if at < cell.drawn.size { cell.drawn[at].address = new_address }
    :drawn_with_address_of(choice) => if at < cell.drawn.size {
      own = cell.drawn[at].address
      wanted = pick(addresses, choice)
      for edit other_cell in @cells {
        for edit other in other_cell.drawn {
          if other.address == wanted { other.address = own }
        }
      }

      @cells[number].drawn[at].address = wanted
    }
  }
}

fn Cell.mark(edit self, at: Int) {
  if at >= @drawn.size { return }
  var devices = copy @drawn
  devices[at].is_fitted = not devices[at].is_fitted
  @redraw(devices)
}

// The drawing stays as it is if the command would refuse the new one.
fn Cell.redraw(edit self, devices: List<drawing.Device>) {
  network = drawing.Network { name: "line", devices: drawing.Devices.of(devices) else return }
  _ = drawing.parse(json.encode(Drawing { networks: [network] })) catch _ { return }
  @drawn = devices
}

// Puts another device in a place. The ports and the cables stay as they are.
fn Cell.put(edit self, at: Int, other: Device) {
  old_serial = copy @real[at].serial
  @real[at] = Device {
    ..@real[at],
    serial: other.serial,
    model: other.model,
    address: other.address,
  }

  for edit device in @real {
    if device.on is some(on) and on.device == old_serial {
      device.on = socket(other.serial, on.port)
    }
  }
}

fn Cell.replug(edit self, from: Socket?, to: Socket?) {
  for edit device in @real {
    if device.on == from { device.on = to }
  }
}

fn Cell.insert_hub(edit self, at: Int, serial: Name) {
  @real.insert(at, hub(serial, @real[at].on))
  @real[at + 1].on = socket(serial, 2)
}

// Takes out a device at the end of a chain, or one in the middle, whose cables are then joined.
fn Cell.remove(edit self, at: Int) {
  device = copy @real[at]
  behind = @real.filter(other => other.on?.device == device.serial)
  if behind.size > 1 { return }
  @real.remove(at)
  for next in behind { @replug(next.on, device.on) }
}
