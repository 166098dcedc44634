// These tests run the real main on a simulated machine.
import server/scenarios {
  CommandResult, read_file, read_file_bytes, run_command, start_command, wait, write_file,
}
import ./register
import ./samples

// Plays the scene on a machine whose folder "job" holds this drawing and this plant.
pub fn with_files(drawn: [u8], real: [u8], scene: fn()) {
  files: [(Str, [u8])] = [("job/drawing.json", drawn), ("job/plant.json", real)]
  scenarios.run(main, autostart: false, files: files, scene)
}

// The same, with the example's drawing.
pub fn with_job(real: [u8], scene: fn()) { with_files(example_drawing, real, scene) }

// How a command ends that prints these lines as its report.
pub fn reported(exit_code: Int, lines: Str, stderr: Str = "") -> CommandResult {
  CommandResult { exit_code, stdout: "{lines}\n", stderr }
}

// How a command ends that can't start its job.
pub fn refusal(message: Str) -> CommandResult {
  CommandResult { exit_code: 2, stderr: "name-devices: {message}\n" }
}

pub fn saved_devices() -> List<plant.Device> {
  saved = plant.parse(read_file("job/plant.json") else panic("the plant is gone"))
  saved.networks.flat_map(network => network.devices)
}

// The serial number and the address of each device that has one, in the plant's order.
pub fn saved_addresses() -> List<Text> {
  saved_devices().filter_map(device => "{device.serial} {try device.address}")
}

pub fn saved_entries() -> List<register.Entry> {
  saved = read_file("job/register.json") else panic("there's no register")
  json.decode_saved<register.Register>(saved).entries
}

// The rest are the jobs that several subjects share.

// README.md's example has two networks, with five devices on filling and four on packing.
pub const example_drawing: [u8] = embed "../examples/as-drawn/drawing.json"
pub const right_plant: [u8] = embed "../examples/as-drawn/plant.json"
pub const miswired_plant: [u8] = embed "../examples/miswired/plant.json"

pub const right_addresses: List<Text> = [
  "SW-4410 10.0.1.1",
  "DR-7731 10.0.1.11",
  "DR-0284 10.0.1.12",
  "DR-5509 10.0.1.13",
  "SE-1163 10.0.1.21",
  "SW-9052 10.0.2.1",
  "DR-3318 10.0.2.11",
  "DR-8846 10.0.2.12",
  "SE-2975 10.0.2.21",
]

pub const two_lines: Str = `
  {"networks": [
    {"name": "filling", "devices": [
      {"name": "cabinet", "type": "switch", "address": "10.0.1.1"},
      {"name": "infeed", "type": "drive", "address": "10.0.1.11", "on": {"device": "cabinet", "port": 2}},
      {"name": "level", "type": "sensor", "address": "10.0.1.21", "on": {"device": "cabinet", "port": 3}}
    ]},
    {"name": "packing", "devices": [
      {"name": "cabinet", "type": "switch", "address": "10.0.2.1"},
      {"name": "belt", "type": "drive", "address": "10.0.2.11", "on": {"device": "cabinet", "port": 2}},
      {"name": "lift", "type": "drive", "address": "10.0.2.12", "on": {"device": "belt", "port": 2}}
    ]}
  ]}
  `

// A plant for `two_lines`.
// Filling has a port that was closed on purpose, and a fresh sensor. All of packing is fresh.
pub const filling_in_production: Str = `
  {"networks": [
    {"name": "filling", "devices": [
      {"serial": "SW-1", "type": "switch", "ports": 8, "address": "10.0.1.1", "closed": [5]},
      {"serial": "DR-1", "type": "drive", "on": {"device": "SW-1", "port": 2}, "address": "10.0.1.11"},
      {"serial": "SE-1", "type": "sensor", "on": {"device": "SW-1", "port": 3}, "ports": 1}
    ]},
    {"name": "packing", "devices": [
      {"serial": "SW-2", "type": "switch", "ports": 8},
      {"serial": "DR-2", "type": "drive", "on": {"device": "SW-2", "port": 2}},
      {"serial": "DR-3", "type": "drive", "on": {"device": "DR-2", "port": 2}}
    ]}
  ]}
  `

pub const two_cabinets: Str = `
  {"networks": [
    {"name": "filling", "devices": [{"name": "cabinet", "type": "switch", "address": "10.0.1.1"}]},
    {"name": "packing", "devices": [{"name": "cabinet", "type": "switch", "address": "10.0.2.1"}]}
  ]}
  `

test "a plant that's wired as drawn is configured, and a second run changes nothing"
    with scenarios {
  with_job(right_plant, () => {
    first = run_command("job")
    expect first.exit_code == 0 and first.stdout.ends_with("The wiring matches the drawing.\n")
    expect saved_addresses() == right_addresses

    saved = read_file("job/plant.json")
    second = run_command("job")
    expect second.exit_code == 0 and second.stdout.contains("0 assigned now, 9 already configured")
    expect read_file("job/plant.json") == saved
  })
}

test "a miswired plant is compared with the drawing" with scenarios {
  expected = """
    Network filling
       PLACE       NAME      TYPE    ADDRESS    SERIAL   RESULT
       computer    cabinet   switch  10.0.1.1   SW-4410  assigned
       cabinet:2   infeed    drive   10.0.1.11  DR-7731  assigned
    !  infeed:2    carousel  drive   10.0.1.12  DR-0284  wrong uplink: port 2, not 1
    !  carousel:1  outfeed   drive   10.0.1.13  DR-5509  held back by carousel
    !  cabinet:3   level     sensor  10.0.1.21  -        missing
    !  cabinet:4   -         -       -          SE-1163  not in the drawing: found sensor

    Network packing
       PLACE      NAME     TYPE    ADDRESS    SERIAL   RESULT
       computer   cabinet  switch  10.0.2.1   SW-9052  assigned
    !  cabinet:2  belt     drive   10.0.2.11  SE-6620  wrong type: found sensor
    !  belt:2     lift     drive   10.0.2.12  DR-8846  held back by belt
       cabinet:3  gate     sensor  10.0.2.21  SE-2975  assigned

    9 devices drawn: 4 assigned now, 0 already configured, 5 not.
    The wiring differs from the drawing.
    """

  with_job(miswired_plant, () => {
    expect run_command("job") == reported(1, expected)
    expect saved_devices().all(device => device.closed.is_empty())
  })
}

test "a network that's too slow is reported, and the other is finished" with scenarios {
  real = right_plant.replace(`"packing", "delay_ms": 20`, `"packing", "delay_ms": 9000`)
  with_job(real, () => {
    ended = run_command("job")
    expect ended.exit_code == 3
    expect ended.stdout.contains("Network packing (stopped: a request got no answer)\n")
    expect saved_addresses() == right_addresses[..5]
    expect ended.stdout.ends_with("some ports may be closed. Run the command again.\n")
  })
}

test "a file that can't be used is refused" with scenarios {
  with_job(right_plant, () => {
    expect run_command("other") == refusal("other/: no such file or folder")

    name = each("drawing.json", "plant.json", "register.json")
    write_file("job/{name}", "[]")
    ended = run_command(each("job", "--look job"))
    expect ended.exit_code == 2 and ended.stderr.starts_with("name-devices: {name}: ")
    expect read_file("job/{name}") == "[]"
  })
}

test "a job needs its drawing and its plant" with scenarios {
  with_job(right_plant, () => {
    name = each("drawing.json", "plant.json")
    scenarios.remove_file("job/{name}")
    expect run_command("job") == refusal("job/{name}: no such file or folder")
  })
}

test "a second run is refused while the first is at work" with scenarios {
  with_job(right_plant, () => {
    first = start_command("job")
    wait(200ms)
    expect run_command("job") == refusal("another run is using this job")
    expect first.wait_for_exit(1m) == 0 and saved_addresses() == right_addresses
  })
}

test "after a kill, a power cut or a failing disk, another run finishes the job" with scenarios {
  with_job(right_plant, () => {
    ended = simulate(() => run_command("job"))
    if ended.exit_code == 0 { expect saved_addresses() == right_addresses }
    expect run_command("job").exit_code == 0 and saved_addresses() == right_addresses
  })
}

test "--verbose shows the networks being worked on side by side" with scenarios {
  with_job(right_plant, () => {
    changes = run_command("--verbose job").stderr.lines()
    first = changes.find("filling: assign 10.0.1.1 to SW-4410") else panic("it's not shown")
    other = changes.find("packing: assign 10.0.2.1 to SW-9052") else panic("it's not shown")
    last = changes.find("filling: assign 10.0.1.21 to SE-1163") else panic("it's not shown")
    expect max(first, other) < last and changes.has("filling: open DR-7731:2")
  })
}

test "Ctrl-C opens the ports, and keeps and reports what was done" with scenarios {
  with_job(right_plant.replace(`"delay_ms": 20`, `"delay_ms": 1000`), () => {
    process = start_command("job")
    wait(32.5s)
    process.signal(:int)
    expect process.wait_for_exit(10s) == 130
    expect process.stdout().contains("Network filling (stopped: interrupted)\n")
    expect process.stdout().contains("4 assigned now") and saved_addresses().size == 4
    expect saved_devices().all(device => device.closed.is_empty())

    expect run_command("job").exit_code == 0 and saved_addresses() == right_addresses
  })
}

test "the report explains every other kind of trouble" with scenarios {
  real = `
    {"networks": [{"name": "filling", "devices": [
      {"serial": "S", "type": "switch", "ports": 8},
      {"serial": "A", "type": "drive", "on": {"device": "S", "port": 2}, "address": "10.0.1.21"},
      {"serial": "B", "type": "drive", "on": {"device": "A", "port": 2}, "address": "10.0.1.12"},
      {"serial": "C", "type": "sensor", "on": {"device": "S", "port": 3}},
      {"serial": "H1", "type": "hub", "on": {"device": "S", "port": 4}, "unmanaged": true},
      {"serial": "H2", "type": "hub", "on": {"device": "S", "port": 5}, "unmanaged": true, "ports": 3},
      {"serial": "D", "type": "sensor", "on": {"device": "H2", "port": 2}},
      {"serial": "E", "type": "sensor", "on": {"device": "H2", "port": 3}},
      {"serial": "F", "type": "drive", "on": {"device": "E", "port": 2}, "address": "10.0.1.99"}
    ]}]}
    `

  expected = """
    Network filling
       PLACE       NAME      TYPE    ADDRESS    SERIAL  RESULT
       computer    cabinet   switch  10.0.1.1   S       assigned
    !  cabinet:2   infeed    drive   10.0.1.11  A       wrong address: it already has 10.0.1.21
       infeed:2    carousel  drive   10.0.1.12  B       already configured
    !  carousel:2  outfeed   drive   10.0.1.13  -       missing
    !  cabinet:3   level     sensor  10.0.1.21  C       the address belongs to A
    !  cabinet:4   -         -       -          -       there's a cable, but nothing answers
    !  cabinet:5   -         -       -          -       several devices share this port
    !  ?           -         -       -          F       place unknown: found drive at 10.0.1.99

    Network packing (stopped: a request got no answer)
    """

  with_job(real, () => {
    ended = run_command("job")
    expect ended.exit_code == 3 and ended.stdout.starts_with(expected)
  })
}

test "a register that's damaged during a run stops the assignments" with scenarios {
  with_job(right_plant.replace(`"delay_ms": 20`, `"delay_ms": 1000`), () => {
    process = start_command("job")
    wait(31.5s)
    write_file("job/register.json", "[]")
    expect process.wait_for_exit(1m) == 3
    expect process.stdout().contains("Network filling (stopped: the register couldn't be updated: ")
    expect saved_addresses() == ["SW-4410 10.0.1.1", "SW-9052 10.0.2.1", "DR-3318 10.0.2.11"]
    expect saved_devices().all(device => device.closed.is_empty())
  })
}

test "emptying the register during a run doesn't free an address in use" with scenarios {
  // The last sensor on the other network has the address that's drawn for the first drive.
  real = right_plant
    .replace(`"delay_ms": 20`, `"delay_ms": 1000`)
    .replace(`"serial": "SE-2975",`, `"serial": "SE-2975", "address": "10.0.1.11",`)

  with_job(real, () => {
    process = start_command("job")
    wait(8s)
    if each(true, false) {
      scenarios.remove_file("job/register.json")
    } else {
      write_file("job/register.json", `{"entries": []}`)
    }

    expect process.wait_for_exit(1m) == 1
    expect saved_addresses().filter(line => line.ends_with(" 10.0.1.11")) == ["SE-2975 10.0.1.11"]
    expect process.stdout().contains("DR-7731  the address belongs to SE-2975\n")
  })
}

test "an address that's entered in the register during a run holds back what's behind its device"
    with scenarios {
  with_job(right_plant.replace(`"delay_ms": 20`, `"delay_ms": 1000`), () => {
    process = start_command("job")
    wait(8s)
    write_file("job/register.json", `{"entries": [{"address": "10.0.1.11", "serial": "OLD"}]}`)
    expect process.wait_for_exit(1m) == 1
    expect process.stdout().contains("DR-7731  the address belongs to OLD\n")
    expect process.stdout().count("  held back by infeed\n") == 2
    expect saved_addresses() == right_addresses[..1] + right_addresses[4..]
  })
}

test "a run goes on after Ctrl-Z and fg" with scenarios {
  with_job(right_plant, () => {
    process = start_command("job")
    wait(200ms)
    scenarios.main_host().pause(3s)
    expect process.wait_for_exit(1m) == 0 and saved_addresses() == right_addresses
  })
}

test "whenever the command is held up, it ends the same way" with scenarios {
  with_job(miswired_plant, () => {
    undisturbed = run_command("job")
    saved = read_file("job/plant.json")
    write_file("job/plant.json", miswired_plant)
    scenarios.remove_file("job/register.json")

    process = start_command("job")
    wait(15ms * each(0..76))

    // After 30 s, the simulated disk would fail a file call that the pause falls in.
    scenarios.main_host().pause(each(1990ms, 29s))
    expect process.wait_for_exit(1m) == undisturbed.exit_code
    expect process.stdout() == undisturbed.stdout and read_file("job/plant.json") == saved
  })
}

test "wiring that's mended during a run isn't undone" with scenarios {
  with_job(miswired_plant, () => {
    process = start_command("job")
    wait(200ms)
    write_file("job/plant.json", right_plant)
    exit_code = process.wait_for_exit(1m)
    expect read_file_bytes("job/plant.json") == copy right_plant
    expect exit_code == 3
    expect process.stderr().starts_with("name-devices: plant.json was changed during the run")
  })
}

test "whenever one of the job's files is edited, the edit is kept" with scenarios {
  spare_network = `"networks": [{"name": "EDITED", "devices": []},`
  (file, edited) = each(
    ("job/drawing.json", example_drawing.replace(`"gate"`, `"EDITED"`)),
    ("job/plant.json", right_plant.replace(`"networks": [`, spare_network)),
    ("job/register.json", concat([`{"entries": [{"address": "10.9.9.9", "serial": "EDITED"}]}`])),
  )

  with_job(right_plant, () => {
    process = start_command("job")
    wait(20ms * each(1..57))
    is_in_the_way = file == "job/plant.json" and saved_addresses() != right_addresses
    write_file(file, edited)

    // Only an edit to a plant whose new settings are still to be saved makes the run fail.
    expect process.wait_for_exit(1m) == if is_in_the_way { 3 } else { 0 }
    expect read_file(file) is some(saved) and saved.contains("EDITED")
    expect run_command("job").exit_code == 0 and saved_addresses() == right_addresses
  })
}

test "a drawing with no networks is refused, and nothing is written" with scenarios {
  real = `
    {"networks": [{"name": "line", "devices": [{"serial": "SW-1", "type": "switch", "ports": 8}]}]}
    `

  with_files(`{"networks": []}`, real, () => {
    ended = run_command("job")
    expect ended.exit_code == 2 and ended.stdout == ""
    expect ended.stderr.starts_with("name-devices: drawing.json: ")
    expect read_file("job/plant.json") == real and read_file("job/register.json") is none
  })
}

test "a name that isn't exactly a drawn network's is refused, and nothing is written"
    with scenarios {
  real = filling_in_production.replace(`"filling"`, `"spare"`)
  with_files(two_lines, real, () => {
    name = each("Packing", "pack", "packing2", "spare", "")
    expect run_command("{each("", "--look ")}--network={name} job")
      == refusal("the drawing has no network named \"{name}\"")
    expect read_file("job/plant.json") == real and read_file("job/register.json") is none
  })
}

test "a mistake on another network is still refused" with scenarios {
  (file, text) = each(
    ("drawing.json", two_lines.replace(`"cabinet", "port": 3`, `"panel", "port": 3`)),
    ("plant.json", filling_in_production.replace(`"closed": [5]`, `"closed": [9]`)),
  )

  with_files(two_lines, filling_in_production, () => {
    write_file("job/{file}", text)
    ended = run_command("--network packing job")
    expect ended.exit_code == 2 and ended.stderr.starts_with("name-devices: {file}: ")
    expect ended == run_command("job")
  })
}

const two_fresh_switches: Str = `
  {"networks": [
    {"name": "filling", "devices": [{"serial": "SW-1", "type": "switch", "ports": 8}]},
    {"name": "packing", "devices": [{"serial": "SW-2", "type": "switch", "ports": 8}]}
  ]}
  `

test "a second --network is refused, and nothing is changed" with scenarios {
  expected_of_both = """
    Network filling
      PLACE     NAME     TYPE    ADDRESS   SERIAL  RESULT
      computer  cabinet  switch  10.0.1.1  SW-1    assigned

    Network packing
      PLACE     NAME     TYPE    ADDRESS   SERIAL  RESULT
      computer  cabinet  switch  10.0.2.1  SW-2    assigned

    2 devices drawn: 2 assigned now, 0 already configured, 0 not.
    The wiring matches the drawing.
    """

  with_files(two_cabinets, two_fresh_switches, () => {
    first = each("--network filling", "--network=filling", "--network packing", "--network=")
    second = each("--network packing job", "--network=packing job", "job --look --network packing")
    ended = run_command("{first} {second}")
    expect ended.exit_code == 2 and ended.stdout == "" and ended.stderr.contains("--network")
    expect read_file("job/plant.json") == two_fresh_switches
    expect read_file("job/register.json") is none

    expect run_command("job") == reported(0, expected_of_both)
  })
}

test "a flag may be given twice" with scenarios {
  with_files(two_cabinets, two_fresh_switches, () => {
    expect run_command("--look -v --look --verbose -vv job") == run_command("--look -v job")
  })
}

const still_bound: Str =
  "register.json still binds the addresses that this run gave out. To free one, delete its entry."

test "a run that can't save says how to free the addresses that it gave" with scenarios {
  swapped = `
    {"networks": [{"name": "line", "delay_ms": 20, "devices": [
      {"serial": "SW-1", "type": "switch", "ports": 8},
      {"serial": "DR-1", "type": "drive", "on": {"device": "SW-1", "port": 3}},
      {"serial": "DR-2", "type": "drive", "on": {"device": "SW-1", "port": 2}}
    ]}]}
    `

  var mended = plant.parse(swapped)
  for at in [1, 2] {
    mended.networks[0].devices[at].on = samples.socket("SW-1", at + 1)
  }

  drawn = `
    {"networks": [{"name": "line", "devices": [
      {"name": "cabinet", "type": "switch", "address": "10.0.1.1"},
      {"name": "infeed", "type": "drive", "address": "10.0.1.11", "on": {"device": "cabinet", "port": 2}},
      {"name": "outfeed", "type": "drive", "address": "10.0.1.12", "on": {"device": "cabinet", "port": 3}}
    ]}]}
    `

  with_files(drawn, swapped, () => {
    process = start_command("job")
    wait(200ms)
    write_file("job/plant.json", mended.file_text())
    expect process.wait_for_exit(1m) == 3 and process.stdout() == ""
    problem = "plant.json was changed during the run, so its new settings aren't saved"
    expect process.stderr() == "name-devices: {problem}. {still_bound}\n"
    expect run_command("job").stdout.count("the address belongs to") == 2

    write_file("job/register.json", `{"entries": [{"address": "10.0.1.1", "serial": "SW-1"}]}`)
    expect run_command("job").exit_code == 0
  })
}

// Filling has a port to open, so even a look has new settings to save.
test "whenever and however a save fails, the register is mentioned just if an address was given"
    with scenarios {
  var real = plant.parse(filling_in_production)
  for edit network in real.networks { network.delay_ms = 100 }

  with_files(two_lines, real.file_text(), () => {
    is_look = each(false, true)
    process = start_command(if is_look { "--verbose --look job" } else { "--verbose job" })
    wait(each(1..=9) * if is_look { 200ms } else { 330ms })
    match each(0..4) {
      0 => write_file("job/plant.json", filling_in_production)
      1 => scenarios.remove_file("job/plant.json")
      2 => scenarios.set_disk_fault(:full)
      else => scenarios.set_disk_fault(:error)
    }

    is_interrupted = each(false, true)
    if is_interrupted { process.signal(:int) }
    expect process.wait_for_exit(1m) == if is_interrupted { 130 } else { 3 }
    expect process.stdout() == ""

    log = process.stderr()
    has_given = log.contains(": assign ")
    expect log.ends_with(". {still_bound}\n") == has_given
    expect log.contains("register.json") == has_given
  })
}
