// A fresh device gets no address if its cable comes in on another port than the drawn one.
import server/scenarios { run_command, write_file }
import ../main { reported, saved_addresses, saved_entries, with_files }

test "a chain that's fed from its far end stays fresh until its cable is moved" with scenarios {
  drawn = `
    {"networks": [{"name": "line", "devices": [
      {"name": "cabinet", "type": "switch", "address": "10.0.1.1"},
      {"name": "infeed", "type": "drive", "address": "10.0.1.11", "on": {"device": "cabinet", "port": 2}},
      {"name": "carousel", "type": "drive", "address": "10.0.1.12", "on": {"device": "infeed", "port": 2}},
      {"name": "outfeed", "type": "drive", "address": "10.0.1.13", "on": {"device": "carousel", "port": 2}},
      {"name": "level", "type": "sensor", "address": "10.0.1.21", "on": {"device": "cabinet", "port": 3}}
    ]}]}
    `

  real = `
    {"networks": [{"name": "line", "devices": [
      {"serial": "SW-1", "type": "switch", "ports": 8},
      {"serial": "DR-3", "type": "drive", "on": {"device": "SW-1", "port": 2}, "uplink": 2},
      {"serial": "DR-2", "type": "drive", "on": {"device": "DR-3", "port": 1}, "uplink": 2},
      {"serial": "DR-1", "type": "drive", "on": {"device": "DR-2", "port": 1}, "uplink": 2},
      {"serial": "SE-1", "type": "sensor", "on": {"device": "SW-1", "port": 3}, "ports": 1}
    ]}]}
    `

  expected = """
    Network line
       PLACE       NAME      TYPE    ADDRESS    SERIAL  RESULT
       computer    cabinet   switch  10.0.1.1   SW-1    assigned
    !  cabinet:2   infeed    drive   10.0.1.11  DR-3    wrong uplink: port 2, not 1
    !  infeed:1    carousel  drive   10.0.1.12  DR-2    wrong uplink: port 2, not 1
    !  carousel:1  outfeed   drive   10.0.1.13  DR-1    wrong uplink: port 2, not 1
       cabinet:3   level     sensor  10.0.1.21  SE-1    assigned

    5 devices drawn: 2 assigned now, 0 already configured, 3 not.
    The wiring differs from the drawing.
    """

  mended = `
    {"networks": [{"name": "line", "devices": [
      {"serial": "SW-1", "type": "switch", "ports": 8, "address": "10.0.1.1"},
      {"serial": "DR-1", "type": "drive", "on": {"device": "SW-1", "port": 2}},
      {"serial": "DR-2", "type": "drive", "on": {"device": "DR-1", "port": 2}},
      {"serial": "DR-3", "type": "drive", "on": {"device": "DR-2", "port": 2}},
      {"serial": "SE-1", "type": "sensor", "on": {"device": "SW-1", "port": 3}, "ports": 1, "address": "10.0.1.21"}
    ]}]}
    `

  expected_once_mended = """
    Network line
      PLACE       NAME      TYPE    ADDRESS    SERIAL  RESULT
      computer    cabinet   switch  10.0.1.1   SW-1    already configured
      cabinet:2   infeed    drive   10.0.1.11  DR-1    assigned
      infeed:2    carousel  drive   10.0.1.12  DR-2    assigned
      carousel:2  outfeed   drive   10.0.1.13  DR-3    assigned
      cabinet:3   level     sensor  10.0.1.21  SE-1    already configured

    5 devices drawn: 3 assigned now, 2 already configured, 0 not.
    The wiring matches the drawing.
    """

  with_files(drawn, real, () => {
    expect run_command("job") == reported(1, expected)
    expect saved_addresses() == ["SW-1 10.0.1.1", "SE-1 10.0.1.21"]
    expect saved_entries().map(entry => entry.serial) == ["SW-1", "SE-1"]

    write_file("job/plant.json", mended)
    expect run_command("job") == reported(0, expected_once_mended)
  })
}

test "a network's first device needs its drawn uplink too" with scenarios {
  drawn = `
    {"networks": [
      {"name": "line", "devices": [
        {"name": "cabinet", "type": "switch", "address": "10.0.1.1"},
        {"name": "infeed", "type": "drive", "address": "10.0.1.11", "on": {"device": "cabinet", "port": 2}}
      ]},
      {"name": "packing", "devices": [
        {"name": "cabinet", "type": "switch", "address": "10.0.2.1", "uplink": 8}
      ]}
    ]}
    `

  real = `
    {"networks": [
      {"name": "line", "devices": [
        {"serial": "SW-1", "type": "switch", "ports": 8, "uplink": 8},
        {"serial": "DR-1", "type": "drive", "on": {"device": "SW-1", "port": 2}}
      ]},
      {"name": "packing", "devices": [
        {"serial": "SW-2", "type": "switch", "ports": 8, "uplink": 8}
      ]}
    ]}
    `

  expected = """
    Network line
       PLACE      NAME     TYPE    ADDRESS    SERIAL  RESULT
    !  computer   cabinet  switch  10.0.1.1   SW-1    wrong uplink: port 8, not 1
    !  cabinet:2  infeed   drive   10.0.1.11  DR-1    held back by cabinet

    Network packing
      PLACE     NAME     TYPE    ADDRESS   SERIAL  RESULT
      computer  cabinet  switch  10.0.2.1  SW-2    assigned

    3 devices drawn: 1 assigned now, 0 already configured, 2 not.
    The wiring differs from the drawing.
    """

  with_files(drawn, real, () => { expect run_command("job") == reported(1, expected) })
}

test "a wrong uplink comes after a wrong type, and before an address that's taken" with scenarios {
  drawn = `
    {"networks": [{"name": "line", "devices": [
      {"name": "cabinet", "type": "switch", "address": "10.0.1.1"},
      {"name": "infeed", "type": "drive", "address": "10.0.1.11", "on": {"device": "cabinet", "port": 2}},
      {"name": "carousel", "type": "drive", "address": "10.0.1.12", "on": {"device": "infeed", "port": 2}},
      {"name": "outfeed", "type": "drive", "address": "10.0.1.13", "on": {"device": "carousel", "port": 2}},
      {"name": "lift", "type": "drive", "address": "10.0.1.14", "on": {"device": "cabinet", "port": 3}},
      {"name": "belt", "type": "drive", "address": "10.0.1.15", "on": {"device": "cabinet", "port": 4}},
      {"name": "hoist", "type": "drive", "address": "10.0.1.16", "on": {"device": "cabinet", "port": 5}, "uplink": 2}
    ]}]}
    `

  real = `
    {"networks": [{"name": "line", "devices": [
      {"serial": "SW-1", "type": "switch", "ports": 8},
      {"serial": "DR-1", "type": "drive", "on": {"device": "SW-1", "port": 2}, "uplink": 2, "address": "10.0.1.11"},
      {"serial": "DR-2", "type": "drive", "on": {"device": "DR-1", "port": 1}},
      {"serial": "DR-3", "type": "drive", "on": {"device": "DR-2", "port": 2}},
      {"serial": "IO-1", "type": "io", "on": {"device": "SW-1", "port": 3}, "uplink": 2},
      {"serial": "DR-5", "type": "drive", "on": {"device": "SW-1", "port": 4}, "uplink": 2},
      {"serial": "DR-6", "type": "drive", "on": {"device": "SW-1", "port": 5}, "uplink": 2}
    ]}]}
    `

  expected = """
    Network line
       PLACE       NAME      TYPE    ADDRESS    SERIAL  RESULT
       computer    cabinet   switch  10.0.1.1   SW-1    assigned
    !  cabinet:2   infeed    drive   10.0.1.11  DR-1    already configured, but its uplink is port 2, not 1
       infeed:1    carousel  drive   10.0.1.12  DR-2    assigned
       carousel:2  outfeed   drive   10.0.1.13  DR-3    assigned
    !  cabinet:3   lift      drive   10.0.1.14  IO-1    wrong type: found io
    !  cabinet:4   belt      drive   10.0.1.15  DR-5    wrong uplink: port 2, not 1
       cabinet:5   hoist     drive   10.0.1.16  DR-6    assigned

    7 devices drawn: 4 assigned now, 1 already configured, 2 not.
    The wiring differs from the drawing.
    """

  with_files(drawn, real, () => {
    write_file("job/register.json", `{"entries": [{"address": "10.0.1.15", "serial": "DR-OLD"}]}`)
    expect run_command("job") == reported(1, expected)
  })
}
