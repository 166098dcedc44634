// With --network, the command works on one network, and only asks the others for their addresses.
import json
import server/scenarios { read_file, run_command, start_command, wait, write_file }
import ../drawing { Drawing }
import ../main {
  filling_in_production, reported, saved_addresses, saved_devices, two_cabinets, two_lines,
  with_files,
}
import ../plant { Plant }
import ../samples

fn warning(network: Str) -> Text {
  "name-devices: Network {network} didn't answer, so the addresses in use there aren't known.\n"
}

type Hearing = at_once | just_in_time | too_slow | absent

// What happens while the other networks are being waited for.
type Upset = nothing | ctrl_c | damaged_register | changed_plant

// A network for each name, with one fresh switch. The plant lists them the other way round.
fn cabinets(names: [Text], hearings: [Hearing]) -> (Drawing, Plant) {
  var plans = List<drawing.Network>(), real = List<plant.Network>()
  for at, name in names {
    plans.push(drawing.Network { name, devices: [samples.drawn("cabinet", "switch", u16(at + 1))] })
    delay_ms = match hearings[at] {
      :at_once => 0
      :just_in_time => 1999
      :too_slow => 2000
      :absent => continue
    }

    real.push(plant.Network { name, delay_ms, devices: [samples.switch("SW-{at}")] })
  }

  (Drawing { networks: plans }, Plant { networks: real.reversed() })
}

test "packing is commissioned while filling is in production" with scenarios {
  expected_look = """
    Network packing
      PLACE      NAME     TYPE    ADDRESS    SERIAL  RESULT
      computer   cabinet  switch  10.0.2.1   SW-2    ready
      cabinet:2  belt     drive   10.0.2.11  DR-2    ready
      belt:2     lift     drive   10.0.2.12  DR-3    ready

    3 devices drawn: 3 ready, 0 already configured, 0 not.
    Network packing matches the drawing.
    """

  expected = """
    Network packing
      PLACE      NAME     TYPE    ADDRESS    SERIAL  RESULT
      computer   cabinet  switch  10.0.2.1   SW-2    assigned
      cabinet:2  belt     drive   10.0.2.11  DR-2    assigned
      belt:2     lift     drive   10.0.2.12  DR-3    assigned

    3 devices drawn: 3 assigned now, 0 already configured, 0 not.
    Network packing matches the drawing.
    """

  expected_of_both = """
    Network filling
      PLACE      NAME     TYPE    ADDRESS    SERIAL  RESULT
      computer   cabinet  switch  10.0.1.1   SW-1    already configured
      cabinet:2  infeed   drive   10.0.1.11  DR-1    already configured
      cabinet:3  level    sensor  10.0.1.21  SE-1    assigned
    Opened SW-1:5, which was closed.

    Network packing
      PLACE      NAME     TYPE    ADDRESS    SERIAL  RESULT
      computer   cabinet  switch  10.0.2.1   SW-2    already configured
      cabinet:2  belt     drive   10.0.2.11  DR-2    already configured
      belt:2     lift     drive   10.0.2.12  DR-3    already configured

    6 devices drawn: 1 assigned now, 5 already configured, 0 not.
    The wiring matches the drawing.
    """

  with_files(two_lines, filling_in_production, () => {
    filling = saved_devices()
    expect run_command("--look --network packing job") == reported(0, expected_look)
    expect read_file("job/plant.json") == filling_in_production
    expect read_file("job/register.json") is none

    expect run_command("--network packing job") == reported(0, expected)
    expect saved_devices()[..3] == filling[..3]

    expect run_command("job") == reported(0, expected_of_both)
  })
}

test "the report and the exit code cover only the named network" with scenarios {
  real = `
    {"networks": [{"name": "packing", "devices": [
      {"serial": "SW-2", "type": "switch", "ports": 8, "address": "10.0.2.1", "closed": [4]},
      {"serial": "DR-2", "type": "drive", "on": {"device": "SW-2", "port": 2}, "uplink": 2},
      {"serial": "DR-3", "type": "drive", "on": {"device": "DR-2", "port": 1}}
    ]}]}
    `

  expected_of_packing = """
    Network packing
       PLACE      NAME     TYPE    ADDRESS    SERIAL  RESULT
       computer   cabinet  switch  10.0.2.1   SW-2    already configured
    !  cabinet:2  belt     drive   10.0.2.11  DR-2    wrong uplink: port 2, not 1
    !  belt:1     lift     drive   10.0.2.12  DR-3    held back by belt
    Opened SW-2:4, which was closed.

    3 devices drawn: 0 assigned now, 1 already configured, 2 not.
    Network packing differs from the drawing.
    """

  expected_of_filling = """
    Network filling (stopped: a request got no answer)
       PLACE      NAME     TYPE    ADDRESS    SERIAL  RESULT
    !  computer   cabinet  switch  10.0.1.1   -       not reached
    !  cabinet:2  infeed   drive   10.0.1.11  -       not reached
    !  cabinet:3  level    sensor  10.0.1.21  -       not reached

    3 devices drawn: 0 assigned now, 0 already configured, 3 not.
    The work isn't finished, and some ports may be closed. Run the command again.
    """

  with_files(two_lines, real, () => {
    expect run_command("--network packing job")
      == reported(1, expected_of_packing, stderr: warning("filling"))
    expect run_command("--network filling job") == reported(3, expected_of_filling)
  })
}

test "the last line names the network, even if the drawing has no other" with scenarios {
  var drawn = drawing.parse(two_lines)
  drawn.networks = drawn.networks[1..]
  with_files(json.encode(drawn), filling_in_production, () => {
    ended = run_command("--network packing job")
    expect ended.exit_code == 0 and ended.stdout.ends_with("Network packing matches the drawing.\n")
  })
}

test "an address that's heard on another network is recorded, and isn't given out" with scenarios {
  real = filling_in_production.replace(`"10.0.1.11"`, `"10.0.2.12"`)
  with_files(two_lines, real, () => {
    ended = run_command("--verbose --network packing job")
    expect ended.exit_code == 1 and ended.stdout.contains("DR-3    the address belongs to DR-1\n")
    expect not ended.stdout.contains("filling") and not ended.stderr.contains("filling")

    // It stays bound once that network can't be heard.
    write_file("job/plant.json", real.replace(`"filling",`, `"filling", "delay_ms": 9000,`))
    expect run_command("--network packing job").stdout == ended.stdout
  })
}

test "a look at one network says that another is too slow to answer" with scenarios {
  real = `
    {"networks": [
      {"name": "filling", "delay_ms": 2000, "devices": [
        {"serial": "SW-1", "type": "switch", "ports": 8, "address": "10.0.1.1"}
      ]},
      {"name": "packing", "devices": [{"serial": "SW-2", "type": "switch", "ports": 8}]}
    ]}
    `

  expected = """
    Network packing
      PLACE     NAME     TYPE    ADDRESS   SERIAL  RESULT
      computer  cabinet  switch  10.0.2.1  SW-2    ready

    1 device drawn: 1 ready, 0 already configured, 0 not.
    Network packing matches the drawing.
    """

  with_files(two_cabinets, real, () => {
    expect run_command("--look --network packing job")
      == reported(0, expected, stderr: warning("filling"))
  })
}

test "a run on one network says that another is absent, and still gives addresses" with scenarios {
  real = `
    {"networks": [{"name": "packing", "devices": [{"serial": "SW-2", "type": "switch", "ports": 8}]}]}
    `

  expected = """
    Network packing
      PLACE     NAME     TYPE    ADDRESS   SERIAL  RESULT
      computer  cabinet  switch  10.0.2.1  SW-2    assigned

    1 device drawn: 1 assigned now, 0 already configured, 0 not.
    Network packing matches the drawing.
    """

  with_files(two_cabinets, real, () => {
    expect run_command("--network packing job") == reported(0, expected, stderr: warning("filling"))
    expect saved_addresses() == ["SW-2 10.0.2.1"]
  })
}

test "each other network that didn't answer is named, in order, however the run ends" (
  hearings: [Hearing; 4],
  choice: u8?,
  is_look: Bool,
  upset: Upset,
) with scenarios {
  names: List<Text> = ["packing", "filling", "Süd \"2\"", "long".repeat(300)]
  only: Text? = if choice is some(n) { names[Int(n) % 2] } else { none }
  var options = if is_look { "--look " } else { "" }, expected = ""
  if only is some(named) {
    options.add("--network {named} ")
    for at, name in names {
      if name != named and hearings[at] is :too_slow | :absent { expected.add(warning(name)) }
    }
  }

  (drawn, real) = cabinets(names, hearings)
  with_files(json.encode(drawn), real.file_text(), () => {
    process = start_command("{options}job")
    wait(1s)  // This is halfway through the wait for a slow network.
    match upset {
      :nothing => {}
      :ctrl_c => process.signal(:int)
      :damaged_register => write_file("job/register.json", "[]")
      :changed_plant => write_file("job/plant.json", "{real.file_text()}\n")
    }

    expect process.wait_for_exit(1m) is not none
    (said, _) = process.stderr().cut_text("name-devices: plant.json was changed")
    expect said == expected
  })
}
