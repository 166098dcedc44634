// A run that's stopped or held up does no harm, and the job still gets finished.
import server/scenarios { read_file, run_command, start_command, wait, write_file }
import ../main {
  devices_on_packing, example_delay, example_run_end, miswired_plant, right_addresses, right_plant,
  saved_addresses, saved_devices, slow_delay, slow_plant, with_job,
}
import ../moments

test "after a kill, a power cut or a failing disk, another run finishes the job" with scenarios {
  with_job(right_plant, () => {
    ended = simulate(() => run_command("job"))
    if ended.exit_code == 0 { expect saved_addresses() == right_addresses }
    expect run_command("job").exit_code == 0 and saved_addresses() == right_addresses
  })
}

test "Ctrl-C opens the ports, and keeps and reports what was done" with scenarios {
  with_job(slow_plant(), () => {
    process = start_command("job")
    wait(moments.during(moments.assignment(3, devices_on_packing), slow_delay))
    process.signal(:int)
    expect process.wait_for_exit(10s) == 130
    expect process.stdout().contains("Network filling (stopped: interrupted)\n")
    expect process.stdout().contains("4 assigned now") and saved_addresses().size == 4
    expect saved_devices().all(device => device.closed.is_empty())

    expect run_command("job").exit_code == 0 and saved_addresses() == right_addresses
  })
}

test "a run goes on after Ctrl-Z and fg" with scenarios {
  with_job(right_plant, () => {
    process = start_command("job")
    wait(moments.early_in_first_pass(example_delay))
    scenarios.main_host().pause(3s)
    expect process.wait_for_exit(1m) == 0 and saved_addresses() == right_addresses
  })
}

test "a run on the example is over by the last moment that the tests try" with scenarios {
  with_job(each(right_plant, miswired_plant), () => {
    process = start_command("job")
    wait(example_run_end - example_delay)
    expect process.exit_code() is not none
  })
}

test "whenever the command is held up, it ends the same way" with scenarios {
  with_job(miswired_plant, () => {
    undisturbed = run_command("job")
    saved = read_file("job/plant.json")
    write_file("job/plant.json", miswired_plant)
    scenarios.remove_file("job/register.json")

    process = start_command("job")
    wait(moments.each_before(example_run_end, step: 15ms))

    // After 30 s, the simulated disk would fail a file call that the pause falls in.
    scenarios.main_host().pause(each(1990ms, 29s))
    expect process.wait_for_exit(1m) == undisturbed.exit_code
    expect process.stdout() == undisturbed.stdout and read_file("job/plant.json") == saved
  })
}
