// A job that can't be started is refused with exit code 2, for its files or for its command line.
import server/scenarios { read_file, run_command, start_command, wait, write_file }
import ../main {
  belt_and_gate, example_delay, filling_in_production, only_packing, refusal, reported,
  right_addresses, right_plant, saved_addresses, two_cabinets, two_lines, with_files, with_job,
}
import ../moments

const two_fresh_switches: Str = `
  {"networks": [
    {"name": "filling", "devices": [{"serial": "SW-1", "type": "switch", "ports": 8}]},
    {"name": "packing", "devices": [{"serial": "SW-2", "type": "switch", "ports": 8}]}
  ]}
  `

test "a job needs its drawing and its plant" with scenarios {
  with_job(right_plant, () => {
    name = each("drawing.json", "plant.json")
    scenarios.remove_file("job/{name}")
    expect run_command("job") == refusal("job/{name}: no such file or folder")
  })
}

test "a file that can't be used is refused" with scenarios {
  with_job(right_plant, () => {
    expect run_command("other") == refusal("other/: no such file or folder")

    name = each("drawing.json", "plant.json", "register.json")
    write_file("job/{name}", "[]")
    ended = run_command(each("job", "--look job"))
    expect ended.exit_code == 2 and ended.stderr.starts_with("name-devices: {name}: ")
    expect read_file("job/{name}") == "[]"
  })
}

test "a drawing with no networks is refused, and nothing is written" with scenarios {
  real = `
    {"networks": [{"name": "line", "devices": [{"serial": "SW-1", "type": "switch", "ports": 8}]}]}
    `

  with_files(`{"networks": []}`, real, () => {
    ended = run_command("job")
    expect ended.exit_code == 2 and ended.stdout == ""
    expect ended.stderr.starts_with("name-devices: drawing.json: ")
    expect read_file("job/plant.json") == real and read_file("job/register.json") is none
  })
}

test "a drawing that has one address on two networks is refused, and nothing is written"
    with scenarios {
  drawn = two_cabinets.replace("10.0.2.1", "10.0.1.1")
  with_files(drawn, only_packing, () => {
    expect run_command("job") == refusal("drawing.json: the address 10.0.1.1 is used twice")
    expect read_file("job/drawing.json") == drawn and read_file("job/plant.json") == only_packing
    expect read_file("job/register.json") is none
  })
}

test "a look refuses a register that's cut short, and nothing is written" with scenarios {
  with_files(belt_and_gate, only_packing, () => {
    cut_short = "\{\"entries\": [\n"
    write_file("job/register.json", cut_short)
    expect run_command("--look job") == refusal("register.json: must be JSON, but ends too soon")
    expect read_file("job/drawing.json") == belt_and_gate
      and read_file("job/plant.json") == only_packing
    expect read_file("job/register.json") == cut_short
  })
}

test "a mistake on another network is still refused" with scenarios {
  (file, text) = each(
    ("drawing.json", two_lines.replace(`"cabinet", "port": 3`, `"panel", "port": 3`)),
    ("plant.json", filling_in_production.replace(`"closed": [5]`, `"closed": [9]`)),
  )

  with_files(two_lines, filling_in_production, () => {
    write_file("job/{file}", text)
    ended = run_command("--network packing job")
    expect ended.exit_code == 2 and ended.stderr.starts_with("name-devices: {file}: ")
    expect ended == run_command("job")
  })
}

test "a second run is refused while the first is at work" with scenarios {
  with_job(right_plant, () => {
    first = start_command("job")
    wait(moments.early_in_first_pass(example_delay))
    expect run_command("job") == refusal("another run is using this job")
    expect first.wait_for_exit(1m) == 0 and saved_addresses() == right_addresses
  })
}

test "a name that isn't exactly a drawn network's is refused, and nothing is written"
    with scenarios {
  real = filling_in_production.replace(`"filling"`, `"spare"`)
  with_files(two_lines, real, () => {
    name = each("Packing", "pack", "packing2", "spare", "")
    expect run_command("{each("", "--look ")}--network={name} job")
      == refusal("the drawing has no network named \"{name}\"")
    expect read_file("job/plant.json") == real and read_file("job/register.json") is none
  })
}

test "a second --network is refused, and nothing is changed" with scenarios {
  expected_of_both = """
    Network filling
      PLACE     NAME     TYPE    ADDRESS   SERIAL  RESULT
      computer  cabinet  switch  10.0.1.1  SW-1    assigned

    Network packing
      PLACE     NAME     TYPE    ADDRESS   SERIAL  RESULT
      computer  cabinet  switch  10.0.2.1  SW-2    assigned

    2 devices drawn: 2 assigned now, 0 already configured, 0 not.
    The wiring matches the drawing.
    """

  with_files(two_cabinets, two_fresh_switches, () => {
    first = each("--network filling", "--network=filling", "--network packing", "--network=")
    second = each("--network packing job", "--network=packing job", "job --look --network packing")
    ended = run_command("{first} {second}")
    expect ended.exit_code == 2 and ended.stdout == "" and ended.stderr.contains("--network")
    expect read_file("job/plant.json") == two_fresh_switches
    expect read_file("job/register.json") is none

    expect run_command("job") == reported(0, expected_of_both)
  })
}

test "a flag may be given twice" with scenarios {
  with_files(two_cabinets, two_fresh_switches, () => {
    expect run_command("--look -v --look --verbose -vv job") == run_command("--look -v job")
  })
}
