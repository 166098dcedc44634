// name-devices JOB
import cli
import io
import system
import ./drawing
import ./wiring { Invalid }

// Gives factory-fresh devices the addresses in a drawing, and compares the wiring with it.
data Options {
  job: cli.File,  // the folder that holds drawing.json
}

Options is cli.Cli { job as "JOB" }

fn complain(exit_code: u8, message: Str) -> u8 {
  io.report(exit_code, "name-devices: {system.unquoted_line(message)}")
}

fn main() -> u8 {
  options = cli.read<Options>("name-devices") catch e { return cli.report(e) }
  drawn = drawing.parse(io.read("{options.job.path()}/drawing.json")) catch e {
    return match e {
      Invalid(invalid) => complain(2, "drawing.json: {invalid.message}")
      io.Error(error) => complain(2, error.unquoted())
    }
  }

  for network in drawn.networks {
    Console.print("{network.name}: {network.devices.size} drawn")
  }

  0
}
