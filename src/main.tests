// These tests run the real main on a simulated machine, to try its options. Those in sessions/ try
// the rules of the game in the same way.
import server/scenarios { CommandResult, run_command }
import ./sessions/helpers { transcript }

pub fn with_tool(scene: fn()) { scenarios.run(main, autostart: false, scene) }

test "a wrong option is refused" with scenarios {
  with_tool(() => {
    expect run_command(each("--side air", "--seed x"))
      is CommandResult { exit_code: 2, stdout: "", .. }
  })
}

test "without --seed, the opening is random, and the seed that's printed repeats it"
    with scenarios {
  outputs = [transcript("", ["a"]), transcript("", ["a"])]
  expect outputs[0] != outputs[1]
  for output in outputs {
    seed = output.lines()[0].trim_prefix("LAND OR SEA ZOOM (seed ").trim_suffix(")")
    expect transcript("--seed {seed}", ["a"]) == output
  }
}
