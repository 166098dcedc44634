// Compares whole runs on generated plants with a model that looks straight at the real cables.
import system { FakeDisk }
import ./commission
import ./drawing { Drawing }
import ./plant { Device }
import ./referee { Referee }
import ./report
import ./samples { drawn, hub, ip, line, socket }
import ./wire { Wire }
import ./wiring { Address, Name, Socket }

with Fs, Disk, FileInfo, FileControl = FakeDisk.new()

// One step in building a drawing and a plant together. Choices wrap around the ones that exist.
data Step { port: u8, is_switch: Bool, is_configured: Bool, is_hidden: Bool }
type Steps = List<Step> where it.size <= 12

type Mistake =
  | wrong_type
  | swapped_cables
  | moved(u8)
  | through_hub
  | on_hub_with(u8)
  | removed
  | undrawn
  | has_address_of(u8)

type Mistakes = List<(u8, Mistake)> where it.size <= 4

data Site { drawn: List<drawing.Device>, real: List<Device> }

fn ports_of(device: Device) -> List<Int> { List.filled_by(device.ports, at => at + 1) }

fn free_sockets(devices: [Device]) -> List<Socket> {
  all = devices.flat_map(device => {
    ports = ports_of(device).filter(port => port != device.uplink)
    ports.map(port => socket(device.serial, port))
  })

  all.filter(free => devices.all(device => device.on != free))
}

fn pick(sockets: [Socket], choice: u8) -> Socket { sockets[Int(choice) % sockets.size] }

// A device's drawn name is the same as its serial number here. The command doesn't know that.
fn build(steps: [Step]) -> Site {
  var site = Site { drawn: [], real: [] }
  for at, step in [Step { port: 0, is_switch: true, is_configured: false, is_hidden: false }]
      + steps {
    on: Socket? = if at == 0 { none } else { pick(free_sockets(site.real), step.port) }
    model: Name = if step.is_switch { "switch" } else { "drive" }
    site.drawn.push(drawn("D{at}", model, u16(at + 1), on))
    site.real.push(Device {
      serial: "D{at}",
      model,
      ports: if step.is_switch { 4 } else { 2 },
      on,
      address: if step.is_configured { ip(u16(at + 1)) } else { none },
      closed: if step.is_hidden { [2] } else { [] },
    })
  }

  site
}

fn Site.make(edit self, at: Int, mistake: Mistake, hub_serial: Name) {
  device = copy @real[at]
  is_last = @real.all(other => other.on?.device != device.serial)
  match mistake {
    :wrong_type => @real[at].model = "sensor"
    :swapped_cables => if device.uplink == 1 and not device.is_unmanaged {
      @real[at].uplink = 2
      @real[at].closed = []
      for edit other in @real {
        if other.on == socket(device.serial, 2) { other.on = socket(device.serial, 1) }
      }
    }
    :moved(choice) => {
      free = free_sockets(@real).filter(spot => @real[..at].any(d => d.serial == spot.device))
      if not free.is_empty() { @real[at].on = pick(free, choice) }
    }
    :through_hub => @insert_hub(at, hub_serial)
    :on_hub_with(choice) => {
      @insert_hub(at, hub_serial)
      other = at + 2 + Int(choice % 3)
      if other < @real.size { @real[other].on = socket(hub_serial, 3) }
    }
    :removed => if is_last and at > 0 { @real.remove(at) }
    :undrawn => if device.serial != "D0" and @drawn.all(d => d.on?.device != device.serial) {
      @drawn.retain(d => d.name != device.serial)
    }
    :has_address_of(host) => if not device.is_unmanaged { @real[at].address = ip(u16(host % 14)) }
  }
}

fn Site.insert_hub(edit self, at: Int, serial: Name) {
  @real.insert(at, hub(serial, @real[at].on))
  @real[at + 1].on = socket(serial, 2)
}

// The devices on a cable, looking through unmanaged switches.
fn occupants(real: [Device], on: Socket?) -> List<Device> {
  device = real.first_where(found => found.on == on) else return []
  if not device.is_unmanaged { return [device] }
  ports_of(device).flat_map(port => occupants(real, socket(device.serial, port)))
}

// Pairs each drawn device with the real one that should end up with its address.
fn Site.pairs(self, wanted: drawing.Device, on: Socket?) -> List<(drawing.Device, Device)> {
  found = occupants(@real, on)
  [device] = found else return []
  if device.model != wanted.model { return [] }
  if device.address is some(address) and address != wanted.address { return [] }
  if @real.any(other => other != device and other.address == wanted.address) { return [] }

  var pairs: List<(drawing.Device, Device)> = [(wanted, device)]
  for child in @drawn {
    if child.on is some(drawn_on) and drawn_on.device == wanted.name {
      port = if device.ports == 2 { 3 - device.uplink } else { drawn_on.port }
      pairs.append(@pairs(child, socket(device.serial, port)))
    }
  }

  pairs
}

test "a run agrees with the model" (steps: Steps, mistakes: Mistakes) {
  var site = build(steps)
  for number, (choice, mistake) in mistakes {
    site.make(Int(choice) % site.real.size, mistake, "H{number}")
  }

  pairs = site.pairs(site.drawn[0], none)
  expected = site.real.map(device => {
    pair = pairs.first_where(((_, paired)) => paired == device)
    Device {
      ..device,
      closed: [],
      address: if pair is some((wanted, _)) { wanted.address } else { device.address },
    }
  })

  // An unmanaged switch shows only as a cable to nothing, or as several devices on one port.
  has_loose_cable = site.real.any(device => {
    occupants(site.real, device.on).is_empty()
      and pairs.any(((_, paired)) => device.on?.device == paired.serial)
  })

  is_as_drawn = pairs.size == site.drawn.size
    and pairs.size == site.real.count(device => not device.is_unmanaged)
    and pairs.all(((wanted, device)) => wanted.uplink == device.uplink)
    and not has_loose_cable

  intended = Drawing { networks: [drawing.Network { name: "line", devices: site.drawn }] }
  with Wire = Referee(intended, plant.parse(line(site.real).file_text())) {
    for _ in 0..2 {
      verdict = report.verdict(commission.run(intended, "register.json"))
      expect Wire.devices() == expected
      expect verdict == if is_as_drawn { :as_drawn } else { :differs }
    }
  }
}
