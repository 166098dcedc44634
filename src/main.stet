// name-devices [--look] [--network NAME] [--verbose] JOB
//
// Reads a job's folder, connects the command to the simulated plant, and prints the comparison.
import cli
import file_changes { Snapshot }
import io
import json
import sockets
import tasks
import ./commission
import ./drawing { Drawing }
import ./messages
import ./plant { Plant }
import ./report
import ./run_options { RunOptions }
import ./simulator { Delays, Simulator }
import ./tracing { Tracer }
import ./wire { Wire }
import ./wiring { Invalid, Name }

// Nothing talks to the devices but a run, which keeps the rules that are claimed of it.
claim never uses Wire except [commission.run]

// The integrator may edit a file during a run, so each save goes by what the file holds just then.
claim never uses files except [
  io.lock,
  io.read,
  io.update,
  file_changes.snapshot,
  Snapshot.replace_if_unchanged,
]

// Gives factory-fresh devices the addresses in a drawing, and compares the wiring with it.
data Options {
  job: cli.File,   // the folder that holds drawing.json and plant.json
  look: Bool,      // only check the wiring: give no address, and leave register.json alone
  network: Text?,  // work on just this network of the drawing, and change nothing on the others
  verbose: Bool,   // show each change on standard error as it's made
}

Options is cli.Cli {
  job as "JOB"
  look as "--look"
  network as "--network NAME"
  verbose as "-v --verbose"
}

type Job {
  drawn: Drawing,
  real: Plant,
  plant_file: Path,
  plant_as_read: Snapshot,
  options: RunOptions,
}
  claim not @drawn.chosen(@options.only).is_empty()

// Finds all that could keep a job from starting, before any port is touched.
fn prepare_job(folder: Path, asked: Options) -> Job {
  claim if succeeds {
    result.options.is_look == asked.look and result.options.only == asked.network
  }

  // A name that isn't drawn is refused before the register is touched.
  claim before io.update(_, _) {
    asked.network is none or any drawing.parse(_) returned drawn {
      any network in drawn.networks { network.name == asked.network }
    }
  }

  job = read_job(folder, asked)
  commission.prepare_register(job.options) catch json.Error(error) {
    fail Invalid { message: "register.json: {error}" }
  }

  job
}

// Reads the drawing and the plant, and changes nothing.
fn read_job(folder: Path, asked: Options) -> Job {
  claim never uses files except [io.read, file_changes.snapshot]

  drawn = drawing.parse(io.read("{folder}/drawing.json")) catch Invalid(invalid) {
    fail Invalid { message: "drawing.json: {invalid.message}" }
  }

  plant_file: Path = "{folder}/plant.json"
  plant_as_read = file_changes.snapshot(plant_file)
  plant_source = plant_as_read.bytes else fail io.error(plant_file, :missing)
  real = plant.parse(plant_source) catch Invalid(invalid) {
    fail Invalid { message: "plant.json: {invalid.message}" }
  }

  only: Name? = if asked.network is some(name) {
    drawn.networks.first_where(network => network.name == name)?.name
      else fail Invalid { message: "the drawing has no network named \"{name}\"" }
  } else {
    none
  }

  options = RunOptions { register_file: "{folder}/register.json", is_look: asked.look, only }
  Job { drawn, real, plant_file, plant_as_read, options }
}

fn run(job: Job, is_verbose: Bool) -> u8 {
  // Success is only reported for the results of a run on this drawing, and only if they match it.
  claim if result == 0 {
    any commission.run(drawn, _) returned results {
      drawn == job.drawn and report.verdict(results) is :as_drawn
    }
  }

  // Nor is it reported for a run that found nothing: some device is there, and has its address, or
  // in a look is ready for it.
  claim if result == 0 {
    any commission.run(_, _) returned results {
      any network in results {
        any finding in network.findings {
          finding.outcome is :assigned(_) | :kept(_)
            or (job.options.is_look and finding.outcome is :ready(_))
        }
      }
    }
  }

  claim before commission.run(drawn, options) { drawn == job.drawn and options == job.options }

  claim before Snapshot.replace_if_unchanged(_, file, _) { file == job.plant_file }

  // What's printed is the report on that run, which has warned of any network that it didn't hear.
  claim before io.write_stdout(printed) {
    any commission.run(_, _) returned results { printed == report.text(results, job.options).bytes }
  }

  var devices = Simulator(job.real)
  results = with Wire = edit devices, Wire = Delays(job.real), Wire = Tracer { is_on: is_verbose } {
    commission.run(job.drawn, job.options)
  }

  after = devices.plant()
  if after != job.real {
    tasks.uncanceled(forever, () => {
      job.plant_as_read.replace_if_unchanged(job.plant_file, after.file_text())
    }) catch e {
      has_given = after.configured_count() > job.real.configured_count()
      return complain(3, unsaved_message(e, has_given))
    }
  }

  comparison = report.text(results, job.options)
  tasks.uncanceled(forever, () => io.write_stdout(comparison)) catch e {
    return complain(3, "the report was lost: {e}")
  }

  report.verdict(results).exit_code
}

// `has_given` says whether the run gave any device an address.
fn unsaved_message(error: io.Error, has_given: Bool) -> Text {
  var message: Text = if error.reason is :changed {
    "plant.json was changed during the run, so its new settings aren't saved"
  } else {
    "the plant's new settings may not be saved: {error.unquoted()}"
  }

  if has_given {
    message.add(". register.json still binds the addresses that this run gave out.")
    message.add(" To free one, delete its entry.")
  }

  message
}

fn complain(exit_code: u8, message: Str) -> u8 { io.report(exit_code, messages.line(message)) }

spec fn was_asked_to_look() -> Bool {
  any cli.read<Options>(_, _, _, _, _) returned options { options.look }
}

// `only` is just what --network gave, and is none without that option.
spec fn was_asked_for(only: Name?) -> Bool {
  any cli.read<Options>(_, _, _, _, _) returned options { options.network == only }
}

fn main() -> u8 {
  // Apart from --help, success comes only from a run.
  claim if result == 0 { cli.report returned 0 or run returned 0 }

  // With --look, the run is a look, and nothing updates the register.
  claim before run(job, _) { job.options.is_look == was_asked_to_look() }
  claim before io.update(_, _) { not was_asked_to_look() }

  // With --network, the run is kept to that network.
  claim before run(job, _) { was_asked_for(job.options.only) }

  options = cli.read<Options>("name-devices", reject_repeats: true) catch e { return cli.report(e) }
  folder = options.job.path()

  // Two runs on one plant would open ports behind each other's backs.
  _lock = io.lock("{folder}/", 0s) catch e {
    return complain(
      2,
      if e.reason is :busy { "another run is using this job" } else { e.unquoted() },
    )
  }

  job = prepare_job(folder, options) catch e {
    return match e {
      Invalid(invalid) => complain(2, invalid.message)
      io.Error(error) => complain(2, error.unquoted())
    }
  }

  // A signal cancels the work, which then opens the ports again and reports what it got done.
  (exit_code, received) =
    sockets.until_signal([:int, :term, :hup], 10s, () => run(job, options.verbose))
  if received is some(signal) { Signals.exit_with_signal(signal) }
  exit_code
}
