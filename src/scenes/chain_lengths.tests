// The fresh devices in a chain are held back if it's longer or shorter than the drawn one.
import json
import server/scenarios { read_file, run_command, write_file }
import ../drawing
import ../main {
  reported, right_addresses, right_plant, saved_addresses, saved_devices, saved_entries, with_files,
  with_job,
}
import ../plant

// A three-port drive has three drives in a row on port 2, and a sensor that isn't fitted on port 3.
const row_beside_sensor: Str = `
  {"networks": [{"name": "filling", "devices": [
    {"name": "head", "type": "drive", "address": "10.0.1.11"},
    {"name": "infeed", "type": "drive", "address": "10.0.1.12", "on": {"device": "head", "port": 2}},
    {"name": "carousel", "type": "drive", "address": "10.0.1.13", "on": {"device": "infeed", "port": 2}},
    {"name": "outfeed", "type": "drive", "address": "10.0.1.14", "on": {"device": "carousel", "port": 2}},
    {"name": "level", "type": "sensor", "address": "10.0.1.21", "on": {"device": "head", "port": 3}, "fitted": false}
  ]}]}
  `

fn row_without_sensor() -> Text {
  var drawn = drawing.parse(row_beside_sensor)
  drawn.networks[0].devices = drawn.networks[0].devices[..4]
  json.encode(drawn)
}

test "a chain with a drive missing stays fresh, until that drive is marked as not fitted"
    with scenarios {
  drawn = `
    {"networks": [{"name": "line", "devices": [
      {"name": "cabinet", "type": "switch", "address": "10.0.1.1"},
      {"name": "infeed", "type": "drive", "address": "10.0.1.11", "on": {"device": "cabinet", "port": 2}},
      {"name": "rinser", "type": "drive", "address": "10.0.1.12", "on": {"device": "infeed", "port": 2}},
      {"name": "filler", "type": "drive", "address": "10.0.1.13", "on": {"device": "rinser", "port": 2}},
      {"name": "capper", "type": "drive", "address": "10.0.1.14", "on": {"device": "filler", "port": 2}},
      {"name": "outfeed", "type": "drive", "address": "10.0.1.15", "on": {"device": "capper", "port": 2}},
      {"name": "level", "type": "sensor", "address": "10.0.1.21", "on": {"device": "cabinet", "port": 3}}
    ]}]}
    `

  real = `
    {"networks": [{"name": "line", "devices": [
      {"serial": "SW-1", "type": "switch", "ports": 8},
      {"serial": "DR-1", "type": "drive", "on": {"device": "SW-1", "port": 2}},
      {"serial": "DR-3", "type": "drive", "on": {"device": "DR-1", "port": 2}},
      {"serial": "DR-4", "type": "drive", "on": {"device": "DR-3", "port": 2}},
      {"serial": "DR-5", "type": "drive", "on": {"device": "DR-4", "port": 2}},
      {"serial": "SE-1", "type": "sensor", "on": {"device": "SW-1", "port": 3}, "ports": 1}
    ]}]}
    `

  expected = """
    Network line
       PLACE      NAME     TYPE    ADDRESS    SERIAL  RESULT
       computer   cabinet  switch  10.0.1.1   SW-1    assigned
    !  cabinet:2  infeed   drive   10.0.1.11  DR-1    held back: chain of 4, not 5
    !  infeed:2   rinser   drive   10.0.1.12  DR-3    held back: chain of 4, not 5
    !  rinser:2   filler   drive   10.0.1.13  DR-4    held back: chain of 4, not 5
    !  filler:2   capper   drive   10.0.1.14  DR-5    held back: chain of 4, not 5
    !  capper:2   outfeed  drive   10.0.1.15  -       missing
       cabinet:3  level    sensor  10.0.1.21  SE-1    assigned

    7 devices drawn: 2 assigned now, 0 already configured, 5 not.
    The wiring differs from the drawing.
    """

  marked = `
    {"networks": [{"name": "line", "devices": [
      {"name": "cabinet", "type": "switch", "address": "10.0.1.1"},
      {"name": "infeed", "type": "drive", "address": "10.0.1.11", "on": {"device": "cabinet", "port": 2}},
      {"name": "rinser", "type": "drive", "address": "10.0.1.12", "on": {"device": "infeed", "port": 2}, "fitted": false},
      {"name": "filler", "type": "drive", "address": "10.0.1.13", "on": {"device": "rinser", "port": 2}},
      {"name": "capper", "type": "drive", "address": "10.0.1.14", "on": {"device": "filler", "port": 2}},
      {"name": "outfeed", "type": "drive", "address": "10.0.1.15", "on": {"device": "capper", "port": 2}},
      {"name": "level", "type": "sensor", "address": "10.0.1.21", "on": {"device": "cabinet", "port": 3}}
    ]}]}
    `

  expected_once_marked = """
    Network line
      PLACE      NAME     TYPE    ADDRESS    SERIAL  RESULT
      computer   cabinet  switch  10.0.1.1   SW-1    already configured
      cabinet:2  infeed   drive   10.0.1.11  DR-1    assigned
      infeed:2   filler   drive   10.0.1.13  DR-3    assigned
      filler:2   capper   drive   10.0.1.14  DR-4    assigned
      capper:2   outfeed  drive   10.0.1.15  DR-5    assigned
      cabinet:3  level    sensor  10.0.1.21  SE-1    already configured
      infeed:2   rinser   drive   10.0.1.12  -       not fitted

    7 devices drawn: 4 assigned now, 2 already configured, 1 not.
    The wiring matches the drawing.
    """

  fitted = `
    {"networks": [{"name": "line", "devices": [
      {"serial": "SW-1", "type": "switch", "ports": 8, "address": "10.0.1.1"},
      {"serial": "DR-1", "type": "drive", "on": {"device": "SW-1", "port": 2}, "address": "10.0.1.11"},
      {"serial": "DR-2", "type": "drive", "on": {"device": "DR-1", "port": 2}},
      {"serial": "DR-3", "type": "drive", "on": {"device": "DR-2", "port": 2}, "address": "10.0.1.13"},
      {"serial": "DR-4", "type": "drive", "on": {"device": "DR-3", "port": 2}, "address": "10.0.1.14"},
      {"serial": "DR-5", "type": "drive", "on": {"device": "DR-4", "port": 2}, "address": "10.0.1.15"},
      {"serial": "SE-1", "type": "sensor", "on": {"device": "SW-1", "port": 3}, "ports": 1, "address": "10.0.1.21"}
    ]}]}
    `

  expected_once_fitted = """
    Network line
      PLACE      NAME     TYPE    ADDRESS    SERIAL  RESULT
      computer   cabinet  switch  10.0.1.1   SW-1    already configured
      cabinet:2  infeed   drive   10.0.1.11  DR-1    already configured
      infeed:2   rinser   drive   10.0.1.12  DR-2    ready
      rinser:2   filler   drive   10.0.1.13  DR-3    already configured
      filler:2   capper   drive   10.0.1.14  DR-4    already configured
      capper:2   outfeed  drive   10.0.1.15  DR-5    already configured
      cabinet:3  level    sensor  10.0.1.21  SE-1    already configured

    7 devices drawn: 1 ready, 6 already configured, 0 not.
    The wiring matches the drawing.
    """

  with_files(drawn, real, () => {
    expect run_command("job") == reported(1, expected)
    expect saved_addresses() == ["SW-1 10.0.1.1", "SE-1 10.0.1.21"]
    expect saved_entries().map(entry => entry.serial) == ["SW-1", "SE-1"]

    write_file("job/drawing.json", marked)
    expect run_command("job") == reported(0, expected_once_marked)

    write_file("job/drawing.json", drawn)
    write_file("job/plant.json", fitted)
    saved = read_file("job/register.json")
    expect run_command("--look job") == reported(0, expected_once_fitted)
    expect read_file("job/register.json") == saved and read_file("job/plant.json") == fitted
  })
}

test "a one-port sensor doesn't get the address of a missing one in front of it" with scenarios {
  drawn = `
    {"networks": [{"name": "filling", "devices": [
      {"name": "cabinet", "type": "switch", "address": "10.0.1.1"},
      {"name": "level", "type": "sensor", "address": "10.0.1.21", "on": {"device": "cabinet", "port": 3}},
      {"name": "foam", "type": "sensor", "address": "10.0.1.22", "on": {"device": "level", "port": 2}}
    ]}]}
    `

  real = `
    {"networks": [{"name": "filling", "devices": [
      {"serial": "SW-1", "type": "switch", "ports": 8},
      {"serial": "SE-2", "type": "sensor", "on": {"device": "SW-1", "port": 3}, "ports": 1}
    ]}]}
    `

  expected = """
    Network filling
       PLACE      NAME     TYPE    ADDRESS    SERIAL  RESULT
       computer   cabinet  switch  10.0.1.1   SW-1    assigned
    !  cabinet:3  level    sensor  10.0.1.21  SE-2    held back: chain of 1, not 2
    !  level:2    foam     sensor  10.0.1.22  -       missing

    3 devices drawn: 1 assigned now, 0 already configured, 2 not.
    The wiring differs from the drawing.
    """

  with_files(drawn, real, () => {
    expect run_command("job") == reported(1, expected)
    expect saved_addresses() == ["SW-1 10.0.1.1"] and saved_entries().size == 1
  })
}

test "a look counts chains up to a silent or shared place, and saves the ports that it opens"
    with scenarios {
  drawn = `
    {"networks": [
      {"name": "line", "devices": [
        {"name": "cabinet", "type": "switch", "address": "10.0.1.1"},
        {"name": "infeed", "type": "drive", "address": "10.0.1.11", "on": {"device": "cabinet", "port": 2}},
        {"name": "rinser", "type": "drive", "address": "10.0.1.12", "on": {"device": "infeed", "port": 2}},
        {"name": "filler", "type": "drive", "address": "10.0.1.13", "on": {"device": "rinser", "port": 2}},
        {"name": "capper", "type": "drive", "address": "10.0.1.14", "on": {"device": "filler", "port": 2}},
        {"name": "pump", "type": "drive", "address": "10.0.1.16", "on": {"device": "cabinet", "port": 3}},
        {"name": "level", "type": "sensor", "address": "10.0.1.21", "on": {"device": "pump", "port": 2}},
        {"name": "mixer", "type": "drive", "address": "10.0.1.17", "on": {"device": "cabinet", "port": 4}},
        {"name": "stirrer", "type": "drive", "address": "10.0.1.18", "on": {"device": "mixer", "port": 2}},
        {"name": "panel", "type": "switch", "address": "10.0.1.2", "on": {"device": "cabinet", "port": 5}},
        {"name": "box", "type": "switch", "address": "10.0.1.3", "on": {"device": "panel", "port": 2}}
      ]},
      {"name": "packing", "devices": [
        {"name": "belt", "type": "drive", "address": "10.0.2.11"},
        {"name": "lift", "type": "drive", "address": "10.0.2.12", "on": {"device": "belt", "port": 2}}
      ]}
    ]}
    `

  real = `
    {"networks": [
      {"name": "line", "devices": [
        {"serial": "SW-1", "type": "switch", "ports": 8},
        {"serial": "DR-1", "type": "drive", "on": {"device": "SW-1", "port": 2}, "address": "10.0.1.11"},
        {"serial": "DR-2", "type": "drive", "on": {"device": "DR-1", "port": 2}},
        {"serial": "DR-3", "type": "drive", "on": {"device": "DR-2", "port": 2}, "closed": [1]},
        {"serial": "DR-4", "type": "drive", "on": {"device": "DR-3", "port": 2}},
        {"serial": "DR-6", "type": "drive", "on": {"device": "SW-1", "port": 3}},
        {"serial": "DR-7", "type": "drive", "on": {"device": "SW-1", "port": 4}},
        {"serial": "HUB-1", "type": "hub", "on": {"device": "DR-7", "port": 2}, "ports": 4, "unmanaged": true},
        {"serial": "DR-8", "type": "drive", "on": {"device": "HUB-1", "port": 2}},
        {"serial": "DR-9", "type": "drive", "on": {"device": "HUB-1", "port": 3}},
        {"serial": "SW-3", "type": "switch", "on": {"device": "SW-1", "port": 5}, "ports": 8}
      ]},
      {"name": "packing", "devices": [
        {"serial": "DR-11", "type": "drive", "address": "10.0.2.99", "closed": [2]},
        {"serial": "DR-12", "type": "drive", "on": {"device": "DR-11", "port": 2}, "address": "10.0.2.12"}
      ]}
    ]}
    `

  expected = """
    Network line
       PLACE      NAME     TYPE    ADDRESS    SERIAL  RESULT
       computer   cabinet  switch  10.0.1.1   SW-1    ready
       cabinet:2  infeed   drive   10.0.1.11  DR-1    already configured
    !  infeed:2   rinser   drive   10.0.1.12  DR-2    held back: chain of 2, not 4
    !  rinser:2   filler   drive   10.0.1.13  -       there's a cable, but nothing answers
       cabinet:3  pump     drive   10.0.1.16  DR-6    ready
    !  pump:2     level    sensor  10.0.1.21  -       missing
    !  cabinet:4  mixer    drive   10.0.1.17  DR-7    held back: chain of 1, not 2
    !  mixer:2    stirrer  drive   10.0.1.18  -       several devices share this port
       cabinet:5  panel    switch  10.0.1.2   SW-3    ready
    !  panel:2    box      switch  10.0.1.3   -       missing
    !  filler:2   capper   drive   10.0.1.14  -       not reached

    Network packing
       PLACE     NAME  TYPE   ADDRESS    SERIAL  RESULT
    !  computer  belt  drive  10.0.2.11  DR-11   wrong address: it already has 10.0.2.99
       belt:2    lift  drive  10.0.2.12  DR-12   already configured
    Opened DR-11:2, which was closed.

    13 devices drawn: 3 ready, 2 already configured, 8 not.
    The wiring differs from the drawing.
    """

  with_files(drawn, real, () => {
    before = saved_addresses()
    expect run_command("--look job") == reported(1, expected)
    expect saved_addresses() == before and read_file("job/register.json") is none
    closed = saved_devices().filter(device => not device.closed.is_empty())
    expect closed.map(device => device.serial) == ["DR-3"]
  })
}

test "a device in two wrong chains shows the lengths of the one nearer the computer"
    with scenarios {
  // The drawing forks at the infeed, so the rinser starts a chain of its own.
  drawn = `
    {"networks": [{"name": "line", "devices": [
      {"name": "infeed", "type": "drive", "address": "10.0.1.11"},
      {"name": "rinser", "type": "drive", "address": "10.0.1.12", "on": {"device": "infeed", "port": 2}},
      {"name": "filler", "type": "drive", "address": "10.0.1.13", "on": {"device": "rinser", "port": 2}},
      {"name": "level", "type": "sensor", "address": "10.0.1.21", "on": {"device": "infeed", "port": 3}}
    ]}]}
    `

  real = `
    {"networks": [{"name": "line", "devices": [
      {"serial": "DR-1", "type": "drive"},
      {"serial": "DR-2", "type": "drive", "on": {"device": "DR-1", "port": 2}, "ports": 1}
    ]}]}
    `

  expected = """
    Network line
       PLACE     NAME    TYPE    ADDRESS    SERIAL  RESULT
    !  computer  infeed  drive   10.0.1.11  DR-1    held back: chain of 2, not 1
    !  infeed:2  rinser  drive   10.0.1.12  DR-2    held back: chain of 2, not 1
    !  rinser:2  filler  drive   10.0.1.13  -       missing
    !  infeed:3  level   sensor  10.0.1.21  -       missing

    4 devices drawn: 0 assigned now, 0 already configured, 4 not.
    The wiring differs from the drawing.
    """

  with_files(drawn, real.replace(`"ports": 1`, each(`"ports": 1`, `"ports": 2`)), () => {
    expect run_command("job") == reported(1, expected)
  })
}

test "a chain behind a three-port drive is counted, though the sensor beside it isn't fitted"
    with scenarios {
  real = `
    {"networks": [{"name": "filling", "devices": [
      {"serial": "DR-1", "type": "drive", "ports": 3},
      {"serial": "DR-3", "type": "drive", "on": {"device": "DR-1", "port": 2}},
      {"serial": "DR-4", "type": "drive", "on": {"device": "DR-3", "port": 2}}
    ]}]}
    `

  expected = """
    Network filling
       PLACE       NAME      TYPE    ADDRESS    SERIAL  RESULT
       computer    head      drive   10.0.1.11  DR-1    assigned
    !  head:2      infeed    drive   10.0.1.12  DR-3    held back: chain of 2, not 3
    !  infeed:2    carousel  drive   10.0.1.13  DR-4    held back: chain of 2, not 3
    !  carousel:2  outfeed   drive   10.0.1.14  -       missing
       head:3      level     sensor  10.0.1.21  -       not fitted

    5 devices drawn: 1 assigned now, 0 already configured, 4 not.
    The wiring differs from the drawing.
    """

  mended = `
    {"networks": [{"name": "filling", "devices": [
      {"serial": "DR-1", "type": "drive", "ports": 3, "address": "10.0.1.11"},
      {"serial": "DR-2", "type": "drive", "on": {"device": "DR-1", "port": 2}},
      {"serial": "DR-3", "type": "drive", "on": {"device": "DR-2", "port": 2}},
      {"serial": "DR-4", "type": "drive", "on": {"device": "DR-3", "port": 2}}
    ]}]}
    `

  expected_once_mended = """
    Network filling
      PLACE       NAME      TYPE    ADDRESS    SERIAL  RESULT
      computer    head      drive   10.0.1.11  DR-1    already configured
      head:2      infeed    drive   10.0.1.12  DR-2    assigned
      infeed:2    carousel  drive   10.0.1.13  DR-3    assigned
      carousel:2  outfeed   drive   10.0.1.14  DR-4    assigned
      head:3      level     sensor  10.0.1.21  -       not fitted

    5 devices drawn: 3 assigned now, 1 already configured, 1 not.
    The wiring matches the drawing.
    """

  with_files(row_beside_sensor, real, () => {
    expect run_command("job") == reported(1, expected)
    expect saved_addresses() == ["DR-1 10.0.1.11"] and saved_entries().size == 1

    write_file("job/plant.json", mended)
    expect run_command("job") == reported(0, expected_once_mended)
  })
}

test "a count starts after all the three-port drives at a chain's start, configured or not"
    with scenarios {
  real = `
    {"networks": [{"name": "filling", "devices": [
      {"serial": "DR-1", "type": "drive", "ports": 3, "address": "10.0.1.11"},
      {"serial": "DR-2", "type": "drive", "on": {"device": "DR-1", "port": 2}, "ports": 3},
      {"serial": "DR-9", "type": "drive", "on": {"device": "DR-2", "port": 2}},
      {"serial": "DR-3", "type": "drive", "on": {"device": "DR-9", "port": 2}},
      {"serial": "DR-4", "type": "drive", "on": {"device": "DR-3", "port": 2}}
    ]}]}
    `

  expected = """
    Network filling
       PLACE       NAME      TYPE   ADDRESS    SERIAL  RESULT
       computer    head      drive  10.0.1.11  DR-1    already configured
       head:2      infeed    drive  10.0.1.12  DR-2    ready
    !  infeed:2    carousel  drive  10.0.1.13  DR-9    held back: chain of 3, not 2
    !  carousel:2  outfeed   drive  10.0.1.14  DR-3    held back: chain of 3, not 2
    !  outfeed:2   -         -      -          DR-4    not in the drawing: found drive

    4 devices drawn: 1 ready, 1 already configured, 2 not.
    The wiring differs from the drawing.
    """

  with_files(row_without_sensor(), real, () => {
    expect run_command("--look job") == reported(1, expected)
  })
}

test "a three-port drive further down a chain is counted with the rest" with scenarios {
  real = `
    {"networks": [{"name": "filling", "devices": [
      {"serial": "DR-1", "type": "drive"},
      {"serial": "DR-2", "type": "drive", "on": {"device": "DR-1", "port": 2}, "ports": 3},
      {"serial": "DR-4", "type": "drive", "on": {"device": "DR-2", "port": 2}}
    ]}]}
    `

  expected = """
    Network filling
       PLACE       NAME      TYPE   ADDRESS    SERIAL  RESULT
    !  computer    head      drive  10.0.1.11  DR-1    held back: chain of 3, not 4
    !  head:2      infeed    drive  10.0.1.12  DR-2    held back: chain of 3, not 4
    !  infeed:2    carousel  drive  10.0.1.13  DR-4    held back: chain of 3, not 4
    !  carousel:2  outfeed   drive  10.0.1.14  -       missing

    4 devices drawn: 0 assigned now, 0 already configured, 4 not.
    The wiring differs from the drawing.
    """

  with_files(row_without_sensor(), real, () => {
    expect run_command("job") == reported(1, expected)
  })
}

test "README.md's steps recover from a gap that shifted addresses" with scenarios {
  var complete = plant.parse(right_plant)
  for edit device in complete.networks[0].devices[1..4] { device.ports = 3 }  // So none is counted.
  var real = copy complete
  carousel = real.networks[0].devices.remove(2)
  real.networks[0].devices[2].on = carousel.on

  with_job(real.file_text(), () => {
    expect run_command("job").exit_code == 1 and saved_addresses().has("DR-5509 10.0.1.12")

    // Fit the missing drive, reset the one behind it, and delete that one's entry.
    var mended = plant.parse(read_file("job/plant.json") else panic("the plant is gone"))
    mended.networks[0].devices[2] = complete.networks[0].devices[3]
    mended.networks[0].devices.insert(2, carousel)
    write_file("job/plant.json", mended.file_text())
    kept = saved_entries().filter(entry => entry.serial != "DR-5509")
    rows = kept.map(entry => "\{\"address\": \"{entry.address}\", \"serial\": \"{entry.serial}\"}")
    write_file("job/register.json", "\{\"entries\": [{rows.join(", ")}]}")

    expect run_command("job").exit_code == 0 and saved_addresses() == right_addresses
  })
}
