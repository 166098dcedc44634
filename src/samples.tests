// Helpers for writing plants and drawings in tests.
import addr
import ./drawing
import ./plant { Device, Plant }
import ./run_options { RunOptions }
import ./wiring { Address, Name, PortNumber, Socket }

pub const register_file: Path = "register.json"

// A real run on every network, unless the test says otherwise.
pub fn options(is_look: Bool = false, only: Name? = none) -> RunOptions {
  RunOptions { register_file, is_look, only }
}

// 10.0.0.0, counted on by `host`.
pub fn ip(host: u16) -> Address { addr.Addr.v4(0x0A00_0000 + u32(host)) }

pub fn socket(device: Name, port: PortNumber) -> Socket { Socket { device, port } }

pub fn switch(serial: Name, on: Socket? = none) -> Device {
  Device { serial, model: "switch", ports: 8, on }
}

pub fn drive(serial: Name, on: Socket?) -> Device { Device { serial, model: "drive", on } }

pub fn hub(serial: Name, on: Socket?) -> Device {
  Device { serial, model: "hub", ports: 4, on, is_unmanaged: true }
}

pub fn at_address(device: Device, host: u16) -> Device { Device { ..device, address: ip(host) } }

// A plant with one network, whose name is "line".
pub fn line(devices: [Device]) -> Plant {
  Plant { networks: [plant.Network { name: "line", devices: copy devices }] }
}

pub fn drawn(name: Name, model: Name, host: u16, on: Socket? = none) -> drawing.Device {
  drawing.Device { name, model, address: ip(host), on }
}

// A cell has a switch, with a chain of two drives on port 2, and a third drive on port 3. Its
// addresses count up from `first_host`.
pub fn drawn_cell(name: Name, first_host: u16) -> drawing.Network {
  drawing.Network {
    name,
    devices: [
      drawn("cabinet", "switch", first_host),
      drawn("belt", "drive", first_host + 1, socket("cabinet", 2)),
      drawn("lift", "drive", first_host + 2, socket("belt", 2)),
      drawn("fan", "drive", first_host + 3, socket("cabinet", 3)),
    ],
  }
}

// A cell's real devices, fresh and wired as drawn. Their serial numbers end with `suffix`.
pub fn cell_devices(suffix: Str = "") -> List<Device> {
  [
    switch("S{suffix}"),
    drive("A{suffix}", socket("S{suffix}", 2)),
    drive("B{suffix}", socket("A{suffix}", 2)),
    drive("C{suffix}", socket("S{suffix}", 3)),
  ]
}
