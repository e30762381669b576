// These tests run the real main on a simulated machine.
import server/scenarios { CommandResult, run_command }

test "the origin is land" with scenarios {
  scenarios.run(main, autostart: false, () => {
    expect run_command("") == CommandResult { stdout: "The origin is land.\n" }
  })
}
