// The register keeps an address from going to a second device.
import server/scenarios { start_command, wait, write_file }
import ../main {
  devices_on_filling, right_addresses, saved_addresses, saved_devices, slow_delay, slow_plant,
  with_job,
}
import ../moments

test "emptying the register during a run doesn't free an address in use" with scenarios {
  // The last sensor on the other network has the address that's drawn for the first drive.
  real =
    slow_plant().replace(`"serial": "SE-2975",`, `"serial": "SE-2975", "address": "10.0.1.11",`)

  with_job(real, () => {
    process = start_command("job")
    wait(moments.early_in_first_pass(slow_delay))
    if each(true, false) {
      scenarios.remove_file("job/register.json")
    } else {
      write_file("job/register.json", `{"entries": []}`)
    }

    expect process.wait_for_exit(1m) == 1
    expect saved_addresses().filter(line => line.ends_with(" 10.0.1.11")) == ["SE-2975 10.0.1.11"]
    expect process.stdout().contains("DR-7731  the address belongs to SE-2975\n")
  })
}

test "an address that's entered in the register during a run holds back what's behind its device"
    with scenarios {
  with_job(slow_plant(), () => {
    process = start_command("job")
    wait(moments.early_in_first_pass(slow_delay))
    write_file("job/register.json", `{"entries": [{"address": "10.0.1.11", "serial": "OLD"}]}`)
    expect process.wait_for_exit(1m) == 1
    expect process.stdout().contains("DR-7731  the address belongs to OLD\n")
    expect process.stdout().count("  held back by infeed\n") == 2
    expect saved_addresses() == right_addresses[..1] + right_addresses[4..]
  })
}

test "a register that's damaged during a run stops the assignments" with scenarios {
  with_job(slow_plant(), () => {
    process = start_command("job")
    wait(moments.during(moments.assignment(1, devices_on_filling), slow_delay))
    write_file("job/register.json", "[]")
    expect process.wait_for_exit(1m) == 3
    expect process.stdout().contains("Network filling (stopped: the register couldn't be updated: ")
    expect saved_addresses() == ["SW-4410 10.0.1.1", "SW-9052 10.0.2.1", "DR-3318 10.0.2.11"]
    expect saved_devices().all(device => device.closed.is_empty())
  })
}
