// A run keeps any edit to the job's files, and says so if it can't save plant.json.
import server/scenarios { read_file, read_file_bytes, run_command, start_command, wait, write_file }
import ../main {
  example_delay, example_drawing, example_run_end, filling_in_production, miswired_plant,
  right_addresses, right_plant, saved_addresses, two_lines, with_files, with_job,
}
import ../moments
import ../plant
import ../samples

const still_bound: Str =
  "register.json still binds the addresses that this run gave out. To free one, delete its entry."

test "wiring that's mended during a run isn't undone" with scenarios {
  with_job(miswired_plant, () => {
    process = start_command("job")
    wait(moments.early_in_first_pass(example_delay))
    write_file("job/plant.json", right_plant)
    exit_code = process.wait_for_exit(1m)
    expect read_file_bytes("job/plant.json") == copy right_plant
    expect exit_code == 3
    expect process.stderr().starts_with("name-devices: plant.json was changed during the run")
  })
}

test "whenever one of the job's files is edited, the edit is kept" with scenarios {
  spare_network = `"networks": [{"name": "EDITED", "devices": []},`
  (file, edited) = each(
    ("job/drawing.json", example_drawing.replace(`"gate"`, `"EDITED"`)),
    ("job/plant.json", right_plant.replace(`"networks": [`, spare_network)),
    ("job/register.json", concat([`{"entries": [{"address": "10.9.9.9", "serial": "EDITED"}]}`])),
  )

  with_job(right_plant, () => {
    process = start_command("job")

    // The first of these comes after the job has been read.
    wait(moments.each_before(example_run_end, step: example_delay, start: example_delay))
    is_in_the_way = file == "job/plant.json" and saved_addresses() != right_addresses
    write_file(file, edited)

    // Only an edit to a plant whose new settings are still to be saved makes the run fail.
    expect process.wait_for_exit(1m) == if is_in_the_way { 3 } else { 0 }
    expect read_file(file) is some(saved) and saved.contains("EDITED")
    expect run_command("job").exit_code == 0 and saved_addresses() == right_addresses
  })
}

test "a run that can't save says how to free the addresses that it gave" with scenarios {
  swapped = `
    {"networks": [{"name": "line", "delay_ms": 20, "devices": [
      {"serial": "SW-1", "type": "switch", "ports": 8},
      {"serial": "DR-1", "type": "drive", "on": {"device": "SW-1", "port": 3}},
      {"serial": "DR-2", "type": "drive", "on": {"device": "SW-1", "port": 2}}
    ]}]}
    `

  var mended = plant.parse(swapped)
  for at in [1, 2] {
    mended.networks[0].devices[at].on = samples.socket("SW-1", at + 1)
  }

  drawn = `
    {"networks": [{"name": "line", "devices": [
      {"name": "cabinet", "type": "switch", "address": "10.0.1.1"},
      {"name": "infeed", "type": "drive", "address": "10.0.1.11", "on": {"device": "cabinet", "port": 2}},
      {"name": "outfeed", "type": "drive", "address": "10.0.1.12", "on": {"device": "cabinet", "port": 3}}
    ]}]}
    `

  with_files(drawn, swapped, () => {
    process = start_command("job")
    wait(moments.early_in_first_pass(delay: 20ms))
    write_file("job/plant.json", mended.file_text())
    expect process.wait_for_exit(1m) == 3 and process.stdout() == ""
    problem = "plant.json was changed during the run, so its new settings aren't saved"
    expect process.stderr() == "name-devices: {problem}. {still_bound}\n"
    expect run_command("job").stdout.count("the address belongs to") == 2

    write_file("job/register.json", `{"entries": [{"address": "10.0.1.1", "serial": "SW-1"}]}`)
    expect run_command("job").exit_code == 0
  })
}

// Filling has a port to open, so even a look has new settings to save.
test "whenever and however a save fails, the register is mentioned just if an address was given"
    with scenarios {
  var real = plant.parse(filling_in_production)
  for edit network in real.networks { network.delay_ms = 100 }

  with_files(two_lines, real.file_text(), () => {
    is_look = each(false, true)
    process = start_command(if is_look { "--verbose --look job" } else { "--verbose job" })

    // Nine moments are spread over the work, and all of them come before the save.
    step = if is_look { 200ms } else { 330ms }
    wait(step * each(1..=9))
    match each(0..4) {
      0 => write_file("job/plant.json", filling_in_production)
      1 => scenarios.remove_file("job/plant.json")
      2 => scenarios.set_disk_fault(:full)
      else => scenarios.set_disk_fault(:error)
    }

    is_interrupted = each(false, true)
    if is_interrupted { process.signal(:int) }
    expect process.wait_for_exit(1m) == if is_interrupted { 130 } else { 3 }
    expect process.stdout() == ""

    log = process.stderr()
    has_given = log.contains(": assign ")
    expect log.ends_with(". {still_bound}\n") == has_given
    expect log.contains("register.json") == has_given
  })
}
