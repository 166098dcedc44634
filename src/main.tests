// These tests run the real main on a simulated machine.
import server/scenarios { CommandResult, run_command }

test "a drawing that can't be used is refused" with scenarios {
  scenarios.run(main, autostart: false, files: [("job/drawing.json", "[]")], () => {
    expect run_command("job").exit_code == 2
    expect run_command("other") == CommandResult {
      exit_code: 2,
      stderr: "name-devices: other/drawing.json: no such file or folder\n",
    }
  })
}
