// Helpers for writing plants and drawings in tests.
import addr
import ./drawing
import ./plant { Device, Plant }
import ./wiring { Address, Name, PortNumber, Socket }

// 10.0.0.0, counted on by `host`.
pub fn ip(host: u16) -> Address { addr.Addr.v4(0x0A00_0000 + u32(host)) }

pub fn socket(device: Name, port: PortNumber) -> Socket { Socket { device, port } }

pub fn switch(serial: Name, on: Socket? = none) -> Device {
  Device { serial, model: "switch", ports: 8, on }
}

pub fn drive(serial: Name, on: Socket?) -> Device { Device { serial, model: "drive", on } }

pub fn hub(serial: Name, on: Socket?) -> Device {
  Device { serial, model: "hub", ports: 4, on, is_unmanaged: true }
}

pub fn at_address(device: Device, host: u16) -> Device { Device { ..device, address: ip(host) } }

// A plant with one network, whose name is "line".
pub fn line(devices: [Device]) -> Plant {
  Plant { networks: [plant.Network { name: "line", devices: copy devices }] }
}

pub fn drawn(name: Name, model: Name, host: u16, on: Socket? = none) -> drawing.Device {
  drawing.Device { name, model, address: ip(host), on }
}
