// These tests run the real main on a simulated machine.
import server/scenarios {
  CommandResult, read_file, read_file_bytes, run_command, start_command, wait, write_file,
}
import ./register
import ./samples

// Plays the scene on a machine whose folder "job" holds this drawing and this plant.
pub fn with_files(drawn: [u8], real: [u8], scene: fn()) {
  files: [(Str, [u8])] = [("job/drawing.json", drawn), ("job/plant.json", real)]
  scenarios.run(main, autostart: false, files: files, scene)
}

// The same, with the example's drawing.
pub fn with_job(real: [u8], scene: fn()) { with_files(example_drawing, real, scene) }

// How a command ends that prints these lines as its report.
pub fn reported(exit_code: Int, lines: Str, stderr: Str = "") -> CommandResult {
  CommandResult { exit_code, stdout: "{lines}\n", stderr }
}

// How a command ends that can't start its job.
pub fn refusal(message: Str) -> CommandResult {
  CommandResult { exit_code: 2, stderr: "name-devices: {message}\n" }
}

pub fn saved_devices() -> List<plant.Device> {
  saved = plant.parse(read_file("job/plant.json") else panic("the plant is gone"))
  saved.networks.flat_map(network => network.devices)
}

// The serial number and the address of each device that has one, in the plant's order.
pub fn saved_addresses() -> List<Text> {
  saved_devices().filter_map(device => "{device.serial} {try device.address}")
}

pub fn saved_entries() -> List<register.Entry> {
  saved = read_file("job/register.json") else panic("there's no register")
  json.decode_saved<register.Register>(saved).entries
}

// The rest are the jobs that several subjects share.

// README.md's example has two networks, with five devices on filling and four on packing.
pub const example_drawing: [u8] = embed "../examples/as-drawn/drawing.json"
pub const right_plant: [u8] = embed "../examples/as-drawn/plant.json"
pub const miswired_plant: [u8] = embed "../examples/miswired/plant.json"

pub const right_addresses: List<Text> = [
  "SW-4410 10.0.1.1",
  "DR-7731 10.0.1.11",
  "DR-0284 10.0.1.12",
  "DR-5509 10.0.1.13",
  "SE-1163 10.0.1.21",
  "SW-9052 10.0.2.1",
  "DR-3318 10.0.2.11",
  "DR-8846 10.0.2.12",
  "SE-2975 10.0.2.21",
]

pub const two_lines: Str = `
  {"networks": [
    {"name": "filling", "devices": [
      {"name": "cabinet", "type": "switch", "address": "10.0.1.1"},
      {"name": "infeed", "type": "drive", "address": "10.0.1.11", "on": {"device": "cabinet", "port": 2}},
      {"name": "level", "type": "sensor", "address": "10.0.1.21", "on": {"device": "cabinet", "port": 3}}
    ]},
    {"name": "packing", "devices": [
      {"name": "cabinet", "type": "switch", "address": "10.0.2.1"},
      {"name": "belt", "type": "drive", "address": "10.0.2.11", "on": {"device": "cabinet", "port": 2}},
      {"name": "lift", "type": "drive", "address": "10.0.2.12", "on": {"device": "belt", "port": 2}}
    ]}
  ]}
  `

// A plant for `two_lines`.
// Filling has a port that was closed on purpose, and a fresh sensor. All of packing is fresh.
pub const filling_in_production: Str = `
  {"networks": [
    {"name": "filling", "devices": [
      {"serial": "SW-1", "type": "switch", "ports": 8, "address": "10.0.1.1", "closed": [5]},
      {"serial": "DR-1", "type": "drive", "on": {"device": "SW-1", "port": 2}, "address": "10.0.1.11"},
      {"serial": "SE-1", "type": "sensor", "on": {"device": "SW-1", "port": 3}, "ports": 1}
    ]},
    {"name": "packing", "devices": [
      {"serial": "SW-2", "type": "switch", "ports": 8},
      {"serial": "DR-2", "type": "drive", "on": {"device": "SW-2", "port": 2}},
      {"serial": "DR-3", "type": "drive", "on": {"device": "DR-2", "port": 2}}
    ]}
  ]}
  `

pub const two_cabinets: Str = `
  {"networks": [
    {"name": "filling", "devices": [{"name": "cabinet", "type": "switch", "address": "10.0.1.1"}]},
    {"name": "packing", "devices": [{"name": "cabinet", "type": "switch", "address": "10.0.2.1"}]}
  ]}
  `

test "after a kill, a power cut or a failing disk, another run finishes the job" with scenarios {
  with_job(right_plant, () => {
    ended = simulate(() => run_command("job"))
    if ended.exit_code == 0 { expect saved_addresses() == right_addresses }
    expect run_command("job").exit_code == 0 and saved_addresses() == right_addresses
  })
}

test "Ctrl-C opens the ports, and keeps and reports what was done" with scenarios {
  with_job(right_plant.replace(`"delay_ms": 20`, `"delay_ms": 1000`), () => {
    process = start_command("job")
    wait(32.5s)
    process.signal(:int)
    expect process.wait_for_exit(10s) == 130
    expect process.stdout().contains("Network filling (stopped: interrupted)\n")
    expect process.stdout().contains("4 assigned now") and saved_addresses().size == 4
    expect saved_devices().all(device => device.closed.is_empty())

    expect run_command("job").exit_code == 0 and saved_addresses() == right_addresses
  })
}

test "a register that's damaged during a run stops the assignments" with scenarios {
  with_job(right_plant.replace(`"delay_ms": 20`, `"delay_ms": 1000`), () => {
    process = start_command("job")
    wait(31.5s)
    write_file("job/register.json", "[]")
    expect process.wait_for_exit(1m) == 3
    expect process.stdout().contains("Network filling (stopped: the register couldn't be updated: ")
    expect saved_addresses() == ["SW-4410 10.0.1.1", "SW-9052 10.0.2.1", "DR-3318 10.0.2.11"]
    expect saved_devices().all(device => device.closed.is_empty())
  })
}

test "emptying the register during a run doesn't free an address in use" with scenarios {
  // The last sensor on the other network has the address that's drawn for the first drive.
  real = right_plant
    .replace(`"delay_ms": 20`, `"delay_ms": 1000`)
    .replace(`"serial": "SE-2975",`, `"serial": "SE-2975", "address": "10.0.1.11",`)

  with_job(real, () => {
    process = start_command("job")
    wait(8s)
    if each(true, false) {
      scenarios.remove_file("job/register.json")
    } else {
      write_file("job/register.json", `{"entries": []}`)
    }

    expect process.wait_for_exit(1m) == 1
    expect saved_addresses().filter(line => line.ends_with(" 10.0.1.11")) == ["SE-2975 10.0.1.11"]
    expect process.stdout().contains("DR-7731  the address belongs to SE-2975\n")
  })
}

test "an address that's entered in the register during a run holds back what's behind its device"
    with scenarios {
  with_job(right_plant.replace(`"delay_ms": 20`, `"delay_ms": 1000`), () => {
    process = start_command("job")
    wait(8s)
    write_file("job/register.json", `{"entries": [{"address": "10.0.1.11", "serial": "OLD"}]}`)
    expect process.wait_for_exit(1m) == 1
    expect process.stdout().contains("DR-7731  the address belongs to OLD\n")
    expect process.stdout().count("  held back by infeed\n") == 2
    expect saved_addresses() == right_addresses[..1] + right_addresses[4..]
  })
}

test "a run goes on after Ctrl-Z and fg" with scenarios {
  with_job(right_plant, () => {
    process = start_command("job")
    wait(200ms)
    scenarios.main_host().pause(3s)
    expect process.wait_for_exit(1m) == 0 and saved_addresses() == right_addresses
  })
}

test "whenever the command is held up, it ends the same way" with scenarios {
  with_job(miswired_plant, () => {
    undisturbed = run_command("job")
    saved = read_file("job/plant.json")
    write_file("job/plant.json", miswired_plant)
    scenarios.remove_file("job/register.json")

    process = start_command("job")
    wait(15ms * each(0..76))

    // After 30 s, the simulated disk would fail a file call that the pause falls in.
    scenarios.main_host().pause(each(1990ms, 29s))
    expect process.wait_for_exit(1m) == undisturbed.exit_code
    expect process.stdout() == undisturbed.stdout and read_file("job/plant.json") == saved
  })
}

test "wiring that's mended during a run isn't undone" with scenarios {
  with_job(miswired_plant, () => {
    process = start_command("job")
    wait(200ms)
    write_file("job/plant.json", right_plant)
    exit_code = process.wait_for_exit(1m)
    expect read_file_bytes("job/plant.json") == copy right_plant
    expect exit_code == 3
    expect process.stderr().starts_with("name-devices: plant.json was changed during the run")
  })
}

test "whenever one of the job's files is edited, the edit is kept" with scenarios {
  spare_network = `"networks": [{"name": "EDITED", "devices": []},`
  (file, edited) = each(
    ("job/drawing.json", example_drawing.replace(`"gate"`, `"EDITED"`)),
    ("job/plant.json", right_plant.replace(`"networks": [`, spare_network)),
    ("job/register.json", concat([`{"entries": [{"address": "10.9.9.9", "serial": "EDITED"}]}`])),
  )

  with_job(right_plant, () => {
    process = start_command("job")
    wait(20ms * each(1..57))
    is_in_the_way = file == "job/plant.json" and saved_addresses() != right_addresses
    write_file(file, edited)

    // Only an edit to a plant whose new settings are still to be saved makes the run fail.
    expect process.wait_for_exit(1m) == if is_in_the_way { 3 } else { 0 }
    expect read_file(file) is some(saved) and saved.contains("EDITED")
    expect run_command("job").exit_code == 0 and saved_addresses() == right_addresses
  })
}

const still_bound: Str =
  "register.json still binds the addresses that this run gave out. To free one, delete its entry."

test "a run that can't save says how to free the addresses that it gave" with scenarios {
  swapped = `
    {"networks": [{"name": "line", "delay_ms": 20, "devices": [
      {"serial": "SW-1", "type": "switch", "ports": 8},
      {"serial": "DR-1", "type": "drive", "on": {"device": "SW-1", "port": 3}},
      {"serial": "DR-2", "type": "drive", "on": {"device": "SW-1", "port": 2}}
    ]}]}
    `

  var mended = plant.parse(swapped)
  for at in [1, 2] {
    mended.networks[0].devices[at].on = samples.socket("SW-1", at + 1)
  }

  drawn = `
    {"networks": [{"name": "line", "devices": [
      {"name": "cabinet", "type": "switch", "address": "10.0.1.1"},
      {"name": "infeed", "type": "drive", "address": "10.0.1.11", "on": {"device": "cabinet", "port": 2}},
      {"name": "outfeed", "type": "drive", "address": "10.0.1.12", "on": {"device": "cabinet", "port": 3}}
    ]}]}
    `

  with_files(drawn, swapped, () => {
    process = start_command("job")
    wait(200ms)
    write_file("job/plant.json", mended.file_text())
    expect process.wait_for_exit(1m) == 3 and process.stdout() == ""
    problem = "plant.json was changed during the run, so its new settings aren't saved"
    expect process.stderr() == "name-devices: {problem}. {still_bound}\n"
    expect run_command("job").stdout.count("the address belongs to") == 2

    write_file("job/register.json", `{"entries": [{"address": "10.0.1.1", "serial": "SW-1"}]}`)
    expect run_command("job").exit_code == 0
  })
}

// Filling has a port to open, so even a look has new settings to save.
test "whenever and however a save fails, the register is mentioned just if an address was given"
    with scenarios {
  var real = plant.parse(filling_in_production)
  for edit network in real.networks { network.delay_ms = 100 }

  with_files(two_lines, real.file_text(), () => {
    is_look = each(false, true)
    process = start_command(if is_look { "--verbose --look job" } else { "--verbose job" })
    wait(each(1..=9) * if is_look { 200ms } else { 330ms })
    match each(0..4) {
      0 => write_file("job/plant.json", filling_in_production)
      1 => scenarios.remove_file("job/plant.json")
      2 => scenarios.set_disk_fault(:full)
      else => scenarios.set_disk_fault(:error)
    }

    is_interrupted = each(false, true)
    if is_interrupted { process.signal(:int) }
    expect process.wait_for_exit(1m) == if is_interrupted { 130 } else { 3 }
    expect process.stdout() == ""

    log = process.stderr()
    has_given = log.contains(": assign ")
    expect log.ends_with(". {still_bound}\n") == has_given
    expect log.contains("register.json") == has_given
  })
}
