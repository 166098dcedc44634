// A run on every network: what it configures, and how it compares the wiring with the drawing.
import server/scenarios { read_file, run_command }
import ../main {
  belt_and_gate, miswired_plant, only_packing, reported, right_addresses, right_plant,
  saved_addresses, saved_devices, with_files, with_job,
}

test "a plant that's wired as drawn is configured, and a second run changes nothing"
    with scenarios {
  with_job(right_plant, () => {
    first = run_command("job")
    expect first.exit_code == 0 and first.stdout.ends_with("The wiring matches the drawing.\n")
    expect saved_addresses() == right_addresses

    saved = read_file("job/plant.json")
    second = run_command("job")
    expect second.exit_code == 0 and second.stdout.contains("0 assigned now, 9 already configured")
    expect read_file("job/plant.json") == saved
  })
}

test "a miswired plant is compared with the drawing" with scenarios {
  expected = """
    Network filling
       PLACE       NAME      TYPE    ADDRESS    SERIAL   RESULT
       computer    cabinet   switch  10.0.1.1   SW-4410  assigned
       cabinet:2   infeed    drive   10.0.1.11  DR-7731  assigned
    !  infeed:2    carousel  drive   10.0.1.12  DR-0284  wrong uplink: port 2, not 1
    !  carousel:1  outfeed   drive   10.0.1.13  DR-5509  held back by carousel
    !  cabinet:3   level     sensor  10.0.1.21  -        missing
    !  cabinet:4   -         -       -          SE-1163  not in the drawing: found sensor

    Network packing
       PLACE      NAME     TYPE    ADDRESS    SERIAL   RESULT
       computer   cabinet  switch  10.0.2.1   SW-9052  assigned
    !  cabinet:2  belt     drive   10.0.2.11  SE-6620  wrong type: found sensor
    !  belt:2     lift     drive   10.0.2.12  DR-8846  held back by belt
       cabinet:3  gate     sensor  10.0.2.21  SE-2975  assigned

    9 devices drawn: 4 assigned now, 0 already configured, 5 not.
    The wiring differs from the drawing.
    """

  with_job(miswired_plant, () => {
    expect run_command("job") == reported(1, expected)
    expect saved_devices().all(device => device.closed.is_empty())
  })
}

test "the report explains every other kind of trouble" with scenarios {
  real = `
    {"networks": [{"name": "filling", "devices": [
      {"serial": "S", "type": "switch", "ports": 8},
      {"serial": "A", "type": "drive", "on": {"device": "S", "port": 2}, "address": "10.0.1.21"},
      {"serial": "B", "type": "drive", "on": {"device": "A", "port": 2}, "address": "10.0.1.12"},
      {"serial": "C", "type": "sensor", "on": {"device": "S", "port": 3}},
      {"serial": "H1", "type": "hub", "on": {"device": "S", "port": 4}, "unmanaged": true},
      {"serial": "H2", "type": "hub", "on": {"device": "S", "port": 5}, "unmanaged": true, "ports": 3},
      {"serial": "D", "type": "sensor", "on": {"device": "H2", "port": 2}},
      {"serial": "E", "type": "sensor", "on": {"device": "H2", "port": 3}},
      {"serial": "F", "type": "drive", "on": {"device": "E", "port": 2}, "address": "10.0.1.99"}
    ]}]}
    `

  expected = """
    Network filling
       PLACE       NAME      TYPE    ADDRESS    SERIAL  RESULT
       computer    cabinet   switch  10.0.1.1   S       assigned
    !  cabinet:2   infeed    drive   10.0.1.11  A       wrong address: it already has 10.0.1.21
       infeed:2    carousel  drive   10.0.1.12  B       already configured
    !  carousel:2  outfeed   drive   10.0.1.13  -       missing
    !  cabinet:3   level     sensor  10.0.1.21  C       the address belongs to A
    !  cabinet:4   -         -       -          -       there's a cable, but nothing answers
    !  cabinet:5   -         -       -          -       several devices share this port
    !  ?           -         -       -          F       place unknown: found drive at 10.0.1.99

    Network packing (stopped: a request got no answer)
    """

  with_job(real, () => {
    ended = run_command("job")
    expect ended.exit_code == 3 and ended.stdout.starts_with(expected)
  })
}

test "an unmanaged switch is noticed only if several devices share it" with scenarios {
  drawn = `
    {"networks": [{"name": "line", "devices": [
      {"name": "cabinet", "type": "switch", "address": "10.0.1.1"},
      {"name": "infeed", "type": "drive", "address": "10.0.1.11", "on": {"device": "cabinet", "port": 2}},
      {"name": "outfeed", "type": "drive", "address": "10.0.1.12", "on": {"device": "infeed", "port": 2}},
      {"name": "level", "type": "sensor", "address": "10.0.1.21", "on": {"device": "cabinet", "port": 3}}
    ]}]}
    `

  real = `
    {"networks": [{"name": "line", "devices": [
      {"serial": "SW-1", "type": "switch", "ports": 8},
      {"serial": "HUB-1", "type": "hub", "on": {"device": "SW-1", "port": 2}, "ports": 4, "unmanaged": true},
      {"serial": "DR-1", "type": "drive", "on": {"device": "HUB-1", "port": 2}},
      {"serial": "DR-2", "type": "drive", "on": {"device": "DR-1", "port": 2}, "address": "10.0.1.12"},
      {"serial": "IO-9", "type": "io", "on": {"device": "HUB-1", "port": 3}},
      {"serial": "HUB-2", "type": "hub", "on": {"device": "SW-1", "port": 3}, "ports": 4, "unmanaged": true},
      {"serial": "SE-1", "type": "sensor", "on": {"device": "HUB-2", "port": 2}, "ports": 1}
    ]}]}
    `

  expected = """
    Network line
       PLACE      NAME     TYPE    ADDRESS    SERIAL  RESULT
       computer   cabinet  switch  10.0.1.1   SW-1    assigned
    !  cabinet:2  infeed   drive   10.0.1.11  -       several devices share this port
       cabinet:3  level    sensor  10.0.1.21  SE-1    assigned
    !  infeed:2   outfeed  drive   10.0.1.12  -       not reached
    !  ?          -        -       -          DR-2    place unknown: found drive at 10.0.1.12

    4 devices drawn: 2 assigned now, 0 already configured, 2 not.
    The wiring differs from the drawing.
    """

  with_files(drawn, real, () => { expect run_command("job") == reported(1, expected) })
}

test "a network that's too slow is reported, and the other is finished" with scenarios {
  real = right_plant.replace(`"packing", "delay_ms": 20`, `"packing", "delay_ms": 9000`)
  with_job(real, () => {
    ended = run_command("job")
    expect ended.exit_code == 3
    expect ended.stdout.contains("Network packing (stopped: a request got no answer)\n")
    expect saved_addresses() == right_addresses[..5]
    expect ended.stdout.ends_with("some ports may be closed. Run the command again.\n")
  })
}

test "a network that isn't in the plant is reported, and the other is finished" with scenarios {
  expected = """
    Network filling (stopped: a request got no answer)
       PLACE      NAME     TYPE    ADDRESS    SERIAL  RESULT
    !  computer   cabinet  switch  10.0.1.1   -       not reached
    !  cabinet:2  infeed   drive   10.0.1.11  -       not reached

    Network packing
      PLACE      NAME     TYPE    ADDRESS    SERIAL  RESULT
      computer   cabinet  switch  10.0.2.1   SW-2    assigned
      cabinet:2  belt     drive   10.0.2.11  DR-2    assigned
      belt:2     gate     sensor  10.0.2.21  SE-2    assigned

    5 devices drawn: 3 assigned now, 0 already configured, 2 not.
    The work isn't finished, and some ports may be closed. Run the command again.
    """

  with_files(belt_and_gate, only_packing, () => {
    expect run_command("job") == reported(3, expected)
  })
}

test "--verbose shows the networks being worked on side by side" with scenarios {
  with_job(right_plant, () => {
    changes = run_command("--verbose job").stderr.lines()
    first = changes.find("filling: assign 10.0.1.1 to SW-4410") else panic("it's not shown")
    other = changes.find("packing: assign 10.0.2.1 to SW-9052") else panic("it's not shown")
    last = changes.find("filling: assign 10.0.1.21 to SE-1163") else panic("it's not shown")
    expect max(first, other) < last and changes.has("filling: open DR-7731:2")
  })
}
