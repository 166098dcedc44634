// With --look, the command reports what a run would, and gives no address.
import server/scenarios { CommandResult, read_file, run_command, write_file }
import ../main { miswired_plant, reported, right_plant, saved_addresses, with_files, with_job }

test "a look shows every mistake at once, and doesn't record the addresses that it finds"
    with scenarios {
  drawn = `
    {"networks": [{"name": "line", "devices": [
      {"name": "cabinet", "type": "switch", "address": "10.0.1.1"},
      {"name": "infeed", "type": "drive", "address": "10.0.1.11", "on": {"device": "cabinet", "port": 2}},
      {"name": "rinser", "type": "drive", "address": "10.0.1.12", "on": {"device": "infeed", "port": 2}},
      {"name": "filler", "type": "drive", "address": "10.0.1.13", "on": {"device": "rinser", "port": 2}},
      {"name": "capper", "type": "drive", "address": "10.0.1.14", "on": {"device": "filler", "port": 2}},
      {"name": "outfeed", "type": "drive", "address": "10.0.1.15", "on": {"device": "capper", "port": 2}},
      {"name": "counter", "type": "sensor", "address": "10.0.1.22", "on": {"device": "outfeed", "port": 2}},
      {"name": "valves", "type": "io", "address": "10.0.1.31", "on": {"device": "cabinet", "port": 3}},
      {"name": "pump", "type": "drive", "address": "10.0.1.16", "on": {"device": "valves", "port": 2}},
      {"name": "mixer", "type": "drive", "address": "10.0.1.17", "on": {"device": "pump", "port": 2}},
      {"name": "level", "type": "sensor", "address": "10.0.1.21", "on": {"device": "cabinet", "port": 5}}
    ]}]}
    `

  real = `
    {"networks": [{"name": "line", "devices": [
      {"serial": "SW-1", "type": "switch", "ports": 8},
      {"serial": "DR-1", "type": "drive", "on": {"device": "SW-1", "port": 2}},
      {"serial": "DR-2", "type": "drive", "on": {"device": "DR-1", "port": 2}, "uplink": 2},
      {"serial": "DR-3", "type": "drive", "on": {"device": "DR-2", "port": 1}, "address": "10.0.1.13"},
      {"serial": "DR-4", "type": "drive", "on": {"device": "DR-3", "port": 2}, "uplink": 2},
      {"serial": "DR-5", "type": "drive", "on": {"device": "DR-4", "port": 1}},
      {"serial": "SE-2", "type": "sensor", "on": {"device": "DR-5", "port": 2}, "ports": 1},
      {"serial": "SC-1", "type": "scale", "on": {"device": "SW-1", "port": 3}},
      {"serial": "DR-6", "type": "drive", "on": {"device": "SC-1", "port": 2}},
      {"serial": "IO-9", "type": "io", "on": {"device": "SW-1", "port": 4}},
      {"serial": "SE-9", "type": "sensor", "on": {"device": "IO-9", "port": 2}, "ports": 1, "address": "10.0.1.21"},
      {"serial": "SE-1", "type": "sensor", "on": {"device": "SW-1", "port": 5}, "ports": 1}
    ]}]}
    `

  expected = """
    Network line
       PLACE      NAME     TYPE    ADDRESS    SERIAL  RESULT
       computer   cabinet  switch  10.0.1.1   SW-1    ready
       cabinet:2  infeed   drive   10.0.1.11  DR-1    ready
    !  infeed:2   rinser   drive   10.0.1.12  DR-2    wrong uplink: port 2, not 1
       rinser:1   filler   drive   10.0.1.13  DR-3    already configured
    !  filler:2   capper   drive   10.0.1.14  DR-4    wrong uplink: port 2, not 1
    !  capper:1   outfeed  drive   10.0.1.15  DR-5    held back by rinser
    !  outfeed:2  counter  sensor  10.0.1.22  SE-2    held back by rinser
    !  cabinet:3  valves   io      10.0.1.31  SC-1    wrong type: found scale
    !  valves:2   pump     drive   10.0.1.16  DR-6    held back: chain of 1, not 2
    !  pump:2     mixer    drive   10.0.1.17  -       missing
    !  cabinet:4  -        -       -          IO-9    not in the drawing: found io
    !  IO-9:2     -        -       -          SE-9    not in the drawing: found sensor
    !  cabinet:5  level    sensor  10.0.1.21  SE-1    the address belongs to SE-9

    11 devices drawn: 2 ready, 1 already configured, 8 not.
    The wiring differs from the drawing.
    """

  expected_after_reset = """
    Network line
       PLACE      NAME     TYPE    ADDRESS    SERIAL  RESULT
       computer   cabinet  switch  10.0.1.1   SW-1    assigned
       cabinet:2  infeed   drive   10.0.1.11  DR-1    assigned
    !  infeed:2   rinser   drive   10.0.1.12  DR-2    wrong uplink: port 2, not 1
       rinser:1   filler   drive   10.0.1.13  DR-3    already configured
    !  filler:2   capper   drive   10.0.1.14  DR-4    wrong uplink: port 2, not 1
    !  capper:1   outfeed  drive   10.0.1.15  DR-5    held back by rinser
    !  outfeed:2  counter  sensor  10.0.1.22  SE-2    held back by rinser
    !  cabinet:3  valves   io      10.0.1.31  SC-1    wrong type: found scale
    !  valves:2   pump     drive   10.0.1.16  DR-6    held back: chain of 1, not 2
    !  pump:2     mixer    drive   10.0.1.17  -       missing
    !  cabinet:4  -        -       -          IO-9    not in the drawing: found io
    !  IO-9:2     -        -       -          SE-9    not in the drawing: found sensor
       cabinet:5  level    sensor  10.0.1.21  SE-1    assigned

    11 devices drawn: 3 assigned now, 1 already configured, 7 not.
    The wiring differs from the drawing.
    """

  with_files(drawn, real, () => {
    expect run_command("--look job") == reported(1, expected)
    expect read_file("job/register.json") is none and read_file("job/plant.json") == real

    write_file("job/plant.json", real.replace(`, "address": "10.0.1.21"`, ""))
    expect run_command("job") == reported(1, expected_after_reset)
  })
}

test "a look judges by the register, and its report is that of the run that follows"
    with scenarios {
  with_job(each(right_plant, miswired_plant), () => {
    entries = `{"entries": [{"address": "10.0.2.21", "serial": "OLD"}]}`
    write_file("job/register.json", entries)
    looked = run_command("--look job")
    expect looked.stdout.contains("SE-2975  the address belongs to OLD\n")
    expect read_file("job/register.json") == entries and saved_addresses().is_empty()

    stdout = looked.stdout.replace(" ready\n", " assigned\n").replace(" ready,", " assigned now,")
    expect run_command("job") == CommandResult { exit_code: looked.exit_code, stdout }
  })
}
