// Which ports a run closes and opens, and which of those it lists in its report.
import server/scenarios { read_file, run_command, write_file }
import ../main { reported, right_plant, with_files, with_job }
import ../plant

test "a line that needs nothing isn't cut off, whatever the other network needs" with scenarios {
  with_job(right_plant, () => {
    _ = run_command("job")
    saved = read_file("job/plant.json") else panic("the plant is gone")
    var real = plant.parse(saved)
    real.networks[0].devices[2].address = none
    write_file("job/plant.json", real.file_text())

    ended = run_command("--verbose job")
    expect ended.exit_code == 0 and ended.stdout.contains("1 assigned now, 8 already configured")
    changes = ended.stderr.lines().filter(line => line.starts_with("packing: "))
    expect changes.all(line => line == "packing: open every port")
  })
}

test "ports that were closed are listed by the run that opens them" with scenarios {
  drawn = `
    {"networks": [{"name": "line", "devices": [
      {"name": "cabinet", "type": "switch", "address": "10.0.1.1"},
      {"name": "infeed", "type": "drive", "address": "10.0.1.11", "on": {"device": "cabinet", "port": 2}},
      {"name": "carousel", "type": "drive", "address": "10.0.1.12", "on": {"device": "infeed", "port": 2}},
      {"name": "outfeed", "type": "drive", "address": "10.0.1.13", "on": {"device": "carousel", "port": 2}}
    ]}]}
    `

  real = `
    {"networks": [{"name": "line", "devices": [
      {"serial": "SW-1", "type": "switch", "ports": 12, "address": "10.0.1.1", "closed": [10, 2, 5]},
      {"serial": "DR-1", "type": "drive", "on": {"device": "SW-1", "port": 2}, "address": "10.0.1.11"},
      {"serial": "DR-2", "type": "drive", "on": {"device": "DR-1", "port": 2}, "address": "10.0.1.12", "closed": [2]},
      {"serial": "DR-3", "type": "drive", "on": {"device": "DR-2", "port": 2}, "address": "10.0.1.13"}
    ]}]}
    `

  expected = """
    Network line
      PLACE       NAME      TYPE    ADDRESS    SERIAL  RESULT
      computer    cabinet   switch  10.0.1.1   SW-1    already configured
      cabinet:2   infeed    drive   10.0.1.11  DR-1    already configured
      infeed:2    carousel  drive   10.0.1.12  DR-2    already configured
      carousel:2  outfeed   drive   10.0.1.13  DR-3    already configured
    Opened DR-2:2, which was closed.
    Opened SW-1:2, which was closed.
    Opened SW-1:5, which was closed.
    Opened SW-1:10, which was closed.

    4 devices drawn: 0 assigned now, 4 already configured, 0 not.
    The wiring matches the drawing.
    """

  expected_next = """
    Network line
      PLACE       NAME      TYPE    ADDRESS    SERIAL  RESULT
      computer    cabinet   switch  10.0.1.1   SW-1    already configured
      cabinet:2   infeed    drive   10.0.1.11  DR-1    already configured
      infeed:2    carousel  drive   10.0.1.12  DR-2    already configured
      carousel:2  outfeed   drive   10.0.1.13  DR-3    already configured

    4 devices drawn: 0 assigned now, 4 already configured, 0 not.
    The wiring matches the drawing.
    """

  with_files(drawn, real, () => {
    expect run_command("job") == reported(0, expected)
    expect run_command("job") == reported(0, expected_next)
  })
}

test "a port isn't listed if its device was fresh, or if it stays closed" with scenarios {
  drawn = `
    {"networks": [{"name": "line", "devices": [
      {"name": "cabinet", "type": "switch", "address": "10.0.1.1"},
      {"name": "infeed", "type": "drive", "address": "10.0.1.11", "on": {"device": "cabinet", "port": 2}},
      {"name": "carousel", "type": "drive", "address": "10.0.1.12", "on": {"device": "infeed", "port": 2}},
      {"name": "lift", "type": "drive", "address": "10.0.1.14", "on": {"device": "cabinet", "port": 3}}
    ]}]}
    `

  real = `
    {"networks": [{"name": "line", "devices": [
      {"serial": "SW-1", "type": "switch", "ports": 8, "address": "10.0.1.1"},
      {"serial": "DR-1", "type": "drive", "on": {"device": "SW-1", "port": 2}, "closed": [2]},
      {"serial": "DR-2", "type": "drive", "on": {"device": "DR-1", "port": 2}},
      {"serial": "DR-4", "type": "drive", "on": {"device": "SW-1", "port": 3}, "address": "10.0.1.14", "closed": [1]},
      {"serial": "IO-9", "type": "io", "on": {"device": "SW-1", "port": 4}, "address": "10.0.1.99", "closed": [2]}
    ]}]}
    `

  expected = """
    Network line
       PLACE      NAME      TYPE    ADDRESS    SERIAL  RESULT
       computer   cabinet   switch  10.0.1.1   SW-1    already configured
       cabinet:2  infeed    drive   10.0.1.11  DR-1    assigned
       infeed:2   carousel  drive   10.0.1.12  DR-2    assigned
    !  cabinet:3  lift      drive   10.0.1.14  -       there's a cable, but nothing answers
    !  cabinet:4  -         -       -          IO-9    not in the drawing: found io
    Opened IO-9:2, which was closed.

    4 devices drawn: 2 assigned now, 1 already configured, 1 not.
    The wiring differs from the drawing.
    """

  with_files(drawn, real, () => { expect run_command("job") == reported(1, expected) })
}
