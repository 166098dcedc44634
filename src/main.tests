// What the tests in scenes/ share. Those run the real main on a simulated machine, and each of
// their files has one subject.
import server/scenarios { CommandResult, read_file }
import ./register

// Plays the scene on a machine whose folder "job" holds this drawing and this plant.
pub fn with_files(drawn: [u8], real: [u8], scene: fn()) {
  files: [(Str, [u8])] = [("job/drawing.json", drawn), ("job/plant.json", real)]
  scenarios.run(main, autostart: false, files: files, scene)
}

// The same, with the example's drawing.
pub fn with_job(real: [u8], scene: fn()) { with_files(example_drawing, real, scene) }

// How a command ends that prints these lines as its report.
pub fn reported(exit_code: Int, lines: Str, stderr: Str = "") -> CommandResult {
  CommandResult { exit_code, stdout: "{lines}\n", stderr }
}

// How a command ends that can't start its job.
pub fn refusal(message: Str) -> CommandResult {
  CommandResult { exit_code: 2, stderr: "name-devices: {message}\n" }
}

pub fn saved_devices() -> List<plant.Device> {
  saved = plant.parse(read_file("job/plant.json") else panic("the plant is gone"))
  saved.networks.flat_map(network => network.devices)
}

// The serial number and the address of each device that has one, in the plant's order.
pub fn saved_addresses() -> List<Text> {
  saved_devices().filter_map(device => "{device.serial} {try device.address}")
}

pub fn saved_entries() -> List<register.Entry> {
  saved = read_file("job/register.json") else panic("there's no register")
  json.decode_saved<register.Register>(saved).entries
}

// The rest are the jobs that several subjects share.

// The job in examples/, which has two networks.
pub const example_drawing: [u8] = embed "../examples/as-drawn/drawing.json"
pub const right_plant: [u8] = embed "../examples/as-drawn/plant.json"
pub const miswired_plant: [u8] = embed "../examples/miswired/plant.json"

pub const devices_on_filling = 5
pub const devices_on_packing = 4
pub const example_delay = 20ms

// A run on either of those plants is over by then, with its saves.
pub const example_run_end = 1140ms

// The right plant, with requests so slow that a test can aim at any one of them.
pub fn slow_plant() -> List<u8> {
  right_plant.replace("\"delay_ms\": {example_delay.ms()}", "\"delay_ms\": {slow_delay.ms()}")
}

pub const slow_delay = 1s

pub const right_addresses: List<Text> = [
  "SW-4410 10.0.1.1",
  "DR-7731 10.0.1.11",
  "DR-0284 10.0.1.12",
  "DR-5509 10.0.1.13",
  "SE-1163 10.0.1.21",
  "SW-9052 10.0.2.1",
  "DR-3318 10.0.2.11",
  "DR-8846 10.0.2.12",
  "SE-2975 10.0.2.21",
]

pub const two_lines: Str = `
  {"networks": [
    {"name": "filling", "devices": [
      {"name": "cabinet", "type": "switch", "address": "10.0.1.1"},
      {"name": "infeed", "type": "drive", "address": "10.0.1.11", "on": {"device": "cabinet", "port": 2}},
      {"name": "level", "type": "sensor", "address": "10.0.1.21", "on": {"device": "cabinet", "port": 3}}
    ]},
    {"name": "packing", "devices": [
      {"name": "cabinet", "type": "switch", "address": "10.0.2.1"},
      {"name": "belt", "type": "drive", "address": "10.0.2.11", "on": {"device": "cabinet", "port": 2}},
      {"name": "lift", "type": "drive", "address": "10.0.2.12", "on": {"device": "belt", "port": 2}}
    ]}
  ]}
  `

// A plant for `two_lines`. Filling has a port that was closed on purpose, and a fresh sensor. All
// of packing is fresh.
pub const filling_in_production: Str = `
  {"networks": [
    {"name": "filling", "devices": [
      {"serial": "SW-1", "type": "switch", "ports": 8, "address": "10.0.1.1", "closed": [5]},
      {"serial": "DR-1", "type": "drive", "on": {"device": "SW-1", "port": 2}, "address": "10.0.1.11"},
      {"serial": "SE-1", "type": "sensor", "on": {"device": "SW-1", "port": 3}, "ports": 1}
    ]},
    {"name": "packing", "devices": [
      {"serial": "SW-2", "type": "switch", "ports": 8},
      {"serial": "DR-2", "type": "drive", "on": {"device": "SW-2", "port": 2}},
      {"serial": "DR-3", "type": "drive", "on": {"device": "DR-2", "port": 2}}
    ]}
  ]}
  `

pub const belt_and_gate: Str = `
  {"networks": [
    {"name": "filling", "devices": [
      {"name": "cabinet", "type": "switch", "address": "10.0.1.1"},
      {"name": "infeed", "type": "drive", "address": "10.0.1.11", "on": {"device": "cabinet", "port": 2}}
    ]},
    {"name": "packing", "devices": [
      {"name": "cabinet", "type": "switch", "address": "10.0.2.1"},
      {"name": "belt", "type": "drive", "address": "10.0.2.11", "on": {"device": "cabinet", "port": 2}},
      {"name": "gate", "type": "sensor", "address": "10.0.2.21", "on": {"device": "belt", "port": 2}}
    ]}
  ]}
  `

// A plant for `belt_and_gate`. Packing is fresh and wired as drawn, and filling is absent.
pub const only_packing: Str = `
  {"networks": [{"name": "packing", "devices": [
    {"serial": "SW-2", "type": "switch", "ports": 8},
    {"serial": "DR-2", "type": "drive", "on": {"device": "SW-2", "port": 2}},
    {"serial": "SE-2", "type": "sensor", "on": {"device": "DR-2", "port": 2}, "ports": 1}
  ]}]}
  `

pub const two_cabinets: Str = `
  {"networks": [
    {"name": "filling", "devices": [{"name": "cabinet", "type": "switch", "address": "10.0.1.1"}]},
    {"name": "packing", "devices": [{"name": "cabinet", "type": "switch", "address": "10.0.2.1"}]}
  ]}
  `
