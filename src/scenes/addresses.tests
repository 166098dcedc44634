// The register keeps an address from going to a second device.
import server/scenarios { run_command, start_command, wait, write_file }
import ../main {
  belt_and_gate, devices_on_filling, reported, right_addresses, saved_addresses, saved_devices,
  slow_delay, slow_plant, with_files, with_job,
}
import ../moments

test "a replacement doesn't get the old device's address, and the devices around it keep theirs"
    with scenarios {
  drawn = `
    {"networks": [{"name": "line", "devices": [
      {"name": "cabinet", "type": "switch", "address": "10.0.1.1"},
      {"name": "infeed", "type": "drive", "address": "10.0.1.11", "on": {"device": "cabinet", "port": 2}},
      {"name": "outfeed", "type": "drive", "address": "10.0.1.12", "on": {"device": "infeed", "port": 2}},
      {"name": "level", "type": "sensor", "address": "10.0.1.21", "on": {"device": "cabinet", "port": 3}}
    ]}]}
    `

  real = `
    {"networks": [{"name": "line", "devices": [
      {"serial": "SW-1", "type": "switch", "ports": 8, "address": "10.0.1.1"},
      {"serial": "DR-9", "type": "drive", "on": {"device": "SW-1", "port": 2}},
      {"serial": "DR-2", "type": "drive", "on": {"device": "DR-9", "port": 2}, "address": "10.0.1.12"},
      {"serial": "SE-1", "type": "sensor", "on": {"device": "SW-1", "port": 3}, "ports": 1}
    ]}]}
    `

  entries = `
    {"entries": [
      {"address": "10.0.1.1", "serial": "SW-1"},
      {"address": "10.0.1.11", "serial": "DR-1"},
      {"address": "10.0.1.12", "serial": "DR-2"}
    ]}
    `

  expected = """
    Network line
       PLACE      NAME     TYPE    ADDRESS    SERIAL  RESULT
       computer   cabinet  switch  10.0.1.1   SW-1    already configured
    !  cabinet:2  infeed   drive   10.0.1.11  DR-9    the address belongs to DR-1
       infeed:2   outfeed  drive   10.0.1.12  DR-2    already configured
       cabinet:3  level    sensor  10.0.1.21  SE-1    assigned

    4 devices drawn: 1 assigned now, 2 already configured, 1 not.
    The wiring differs from the drawing.
    """

  with_files(drawn, real, () => {
    write_file("job/register.json", entries)
    ended = run_command("--verbose job")
    expect ended == reported(1, expected, stderr: ended.stderr)
    expect ended.stderr.lines().filter(line => line.contains("assign"))
      == ["line: assign 10.0.1.21 to SE-1"]
  })
}

test "an address that was heard on another network stays bound once that device has its own"
    with scenarios {
  real = `
    {"networks": [
      {"name": "filling", "devices": [
        {"serial": "SW-1", "type": "switch", "ports": 8, "address": "10.0.1.1"},
        {"serial": "DR-1", "type": "drive", "on": {"device": "SW-1", "port": 2}, "address": "10.0.2.11"}
      ]},
      {"name": "packing", "devices": [
        {"serial": "SW-2", "type": "switch", "ports": 8},
        {"serial": "DR-2", "type": "drive", "on": {"device": "SW-2", "port": 2}},
        {"serial": "SE-2", "type": "sensor", "on": {"device": "DR-2", "port": 2}, "ports": 1}
      ]}
    ]}
    `

  expected = """
    Network packing
       PLACE      NAME     TYPE    ADDRESS    SERIAL  RESULT
       computer   cabinet  switch  10.0.2.1   SW-2    assigned
    !  cabinet:2  belt     drive   10.0.2.11  DR-2    the address belongs to DR-1
    !  belt:2     gate     sensor  10.0.2.21  SE-2    held back by belt

    3 devices drawn: 1 assigned now, 0 already configured, 2 not.
    Network packing differs from the drawing.
    """

  mended = `
    {"networks": [
      {"name": "filling", "devices": [
        {"serial": "SW-1", "type": "switch", "ports": 8, "address": "10.0.1.1"},
        {"serial": "DR-1", "type": "drive", "on": {"device": "SW-1", "port": 2}, "address": "10.0.1.11"}
      ]},
      {"name": "packing", "devices": [
        {"serial": "SW-2", "type": "switch", "ports": 8, "address": "10.0.2.1"},
        {"serial": "DR-2", "type": "drive", "on": {"device": "SW-2", "port": 2}},
        {"serial": "SE-2", "type": "sensor", "on": {"device": "DR-2", "port": 2}, "ports": 1}
      ]}
    ]}
    `

  expected_once_mended = """
    Network filling
      PLACE      NAME     TYPE    ADDRESS    SERIAL  RESULT
      computer   cabinet  switch  10.0.1.1   SW-1    already configured
      cabinet:2  infeed   drive   10.0.1.11  DR-1    already configured

    Network packing
       PLACE      NAME     TYPE    ADDRESS    SERIAL  RESULT
       computer   cabinet  switch  10.0.2.1   SW-2    already configured
    !  cabinet:2  belt     drive   10.0.2.11  DR-2    the address belongs to DR-1
    !  belt:2     gate     sensor  10.0.2.21  SE-2    held back by belt

    5 devices drawn: 0 assigned now, 3 already configured, 2 not.
    The wiring differs from the drawing.
    """

  with_files(belt_and_gate, real, () => {
    expect run_command("--network packing job") == reported(1, expected)

    write_file("job/plant.json", mended)
    expect run_command("job") == reported(1, expected_once_mended)
  })
}

test "emptying the register during a run doesn't free an address in use" with scenarios {
  // The last sensor on the other network has the address that's drawn for the first drive.
  real =
    slow_plant().replace(`"serial": "SE-2975",`, `"serial": "SE-2975", "address": "10.0.1.11",`)

  with_job(real, () => {
    process = start_command("job")
    wait(moments.early_in_first_pass(slow_delay))
    if each(true, false) {
      scenarios.remove_file("job/register.json")
    } else {
      write_file("job/register.json", `{"entries": []}`)
    }

    expect process.wait_for_exit(1m) == 1
    expect saved_addresses().filter(line => line.ends_with(" 10.0.1.11")) == ["SE-2975 10.0.1.11"]
    expect process.stdout().contains("DR-7731  the address belongs to SE-2975\n")
  })
}

test "an address that's entered in the register during a run holds back what's behind its device"
    with scenarios {
  with_job(slow_plant(), () => {
    process = start_command("job")
    wait(moments.early_in_first_pass(slow_delay))
    write_file("job/register.json", `{"entries": [{"address": "10.0.1.11", "serial": "OLD"}]}`)
    expect process.wait_for_exit(1m) == 1
    expect process.stdout().contains("DR-7731  the address belongs to OLD\n")
    expect process.stdout().count("  held back by infeed\n") == 2
    expect saved_addresses() == right_addresses[..1] + right_addresses[4..]
  })
}

test "a register that's damaged during a run stops the assignments" with scenarios {
  with_job(slow_plant(), () => {
    process = start_command("job")
    wait(moments.during(moments.assignment(1, devices_on_filling), slow_delay))
    write_file("job/register.json", "[]")
    expect process.wait_for_exit(1m) == 3
    expect process.stdout().contains("Network filling (stopped: the register couldn't be updated: ")
    expect saved_addresses() == ["SW-4410 10.0.1.1", "SW-9052 10.0.2.1", "DR-3318 10.0.2.11"]
    expect saved_devices().all(device => device.closed.is_empty())
  })
}
