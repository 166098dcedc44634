// A device that's marked as not fitted is compared as if it weren't drawn.
import server/scenarios { run_command }
import ../main { refusal, reported, with_files }

test "devices that aren't fitted are left out of the comparison, wherever they are" with scenarios {
  drawn = `
    {"networks": [
      {"name": "line", "devices": [
        {"name": "infeed", "type": "drive", "address": "10.0.1.11", "fitted": false},
        {"name": "rinser", "type": "drive", "address": "10.0.1.12", "on": {"device": "infeed", "port": 2}, "fitted": false},
        {"name": "filler", "type": "drive", "address": "10.0.1.13", "on": {"device": "rinser", "port": 2}, "fitted": true},
        {"name": "counter", "type": "sensor", "address": "10.0.1.22", "on": {"device": "filler", "port": 2}, "fitted": false}
      ]},
      {"name": "packing", "devices": [
        {"name": "cabinet", "type": "switch", "address": "10.0.2.1"},
        {"name": "belt", "type": "drive", "address": "10.0.2.11", "on": {"device": "cabinet", "port": 2}},
        {"name": "lift", "type": "drive", "address": "10.0.2.12", "on": {"device": "belt", "port": 2}, "fitted": false},
        {"name": "wrapper", "type": "drive", "address": "10.0.2.13", "on": {"device": "lift", "port": 2}},
        {"name": "valves", "type": "io", "address": "10.0.2.31", "on": {"device": "cabinet", "port": 3}},
        {"name": "pump", "type": "drive", "address": "10.0.2.14", "on": {"device": "valves", "port": 2}, "fitted": false},
        {"name": "gate", "type": "sensor", "address": "10.0.2.21", "on": {"device": "pump", "port": 2}},
        {"name": "panel", "type": "switch", "address": "10.0.2.2", "on": {"device": "cabinet", "port": 4}, "fitted": false},
        {"name": "eye", "type": "sensor", "address": "10.0.2.22", "on": {"device": "panel", "port": 2}, "fitted": false},
        {"name": "horn", "type": "io", "address": "10.0.2.32", "on": {"device": "panel", "port": 3}, "fitted": false}
      ]}
    ]}
    `

  real = `
    {"networks": [
      {"name": "line", "devices": [
        {"serial": "DR-3", "type": "drive"}
      ]},
      {"name": "packing", "devices": [
        {"serial": "SW-2", "type": "switch", "ports": 8},
        {"serial": "DR-11", "type": "drive", "on": {"device": "SW-2", "port": 2}},
        {"serial": "DR-12", "type": "drive", "on": {"device": "DR-11", "port": 2}},
        {"serial": "DR-13", "type": "drive", "on": {"device": "DR-12", "port": 2}}
      ]}
    ]}
    `

  expected = """
    Network line
      PLACE     NAME     TYPE    ADDRESS    SERIAL  RESULT
      computer  filler   drive   10.0.1.13  DR-3    assigned
      computer  infeed   drive   10.0.1.11  -       not fitted
      infeed:2  rinser   drive   10.0.1.12  -       not fitted
      filler:2  counter  sensor  10.0.1.22  -       not fitted

    Network packing
       PLACE      NAME     TYPE    ADDRESS    SERIAL  RESULT
       computer   cabinet  switch  10.0.2.1   SW-2    assigned
    !  cabinet:2  belt     drive   10.0.2.11  DR-11   held back: chain of 3, not 2
    !  belt:2     wrapper  drive   10.0.2.13  DR-12   held back: chain of 3, not 2
    !  wrapper:2  -        -       -          DR-13   not in the drawing: found drive
    !  cabinet:3  valves   io      10.0.2.31  -       missing
       belt:2     lift     drive   10.0.2.12  -       not fitted
       valves:2   pump     drive   10.0.2.14  -       not fitted
    !  valves:2   gate     sensor  10.0.2.21  -       not reached
       cabinet:4  panel    switch  10.0.2.2   -       not fitted
       panel:2    eye      sensor  10.0.2.22  -       not fitted
       panel:3    horn     io      10.0.2.32  -       not fitted

    14 devices drawn: 2 assigned now, 0 already configured, 12 not.
    The wiring differs from the drawing.
    """

  with_files(drawn, real, () => { expect run_command("job") == reported(1, expected) })
}

test "a drawing in which two devices move up to one place is refused" with scenarios {
  drawn = `
    {"networks": [{"name": "line", "devices": [
      {"name": "cabinet", "type": "switch", "address": "10.0.1.1"},
      {"name": "panel", "type": "switch", "address": "10.0.1.2", "on": {"device": "cabinet", "port": 2}, "fitted": false},
      {"name": "infeed", "type": "drive", "address": "10.0.1.11", "on": {"device": "panel", "port": 2}},
      {"name": "level", "type": "sensor", "address": "10.0.1.21", "on": {"device": "panel", "port": 3}}
    ]}]}
    `

  real = `
    {"networks": [{"name": "line", "devices": [
      {"serial": "SW-1", "type": "switch", "ports": 8},
      {"serial": "DR-1", "type": "drive", "on": {"device": "SW-1", "port": 2}}
    ]}]}
    `

  with_files(drawn, real, () => {
    problem = "infeed and level would be in one place, without the devices that aren't fitted"
    expect run_command("job") == refusal("drawing.json: network line: {problem}")
  })
}
