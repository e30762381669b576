// These tests run the real main on a simulated machine, to try its options. Those in sessions/ try
// the rules of the game in the same way.
import server/scenarios { CommandResult, run_command }
import ./sessions/helpers { transcript }

pub fn with_tool(scene: fn()) { scenarios.run(main, autostart: false, scene) }

test "a wrong option is refused by name" with scenarios {
  (option, value) = each(("--side", "air"), ("--seed", "x"))
  with_tool(() => {
    result = run_command("{option} {value}", input: "a\n")
    expect (result.exit_code, result.stdout) == (2, "")
    expect result.stderr.contains(option)
  })
}

test "without --seed, the opening is random, and the seed that's printed repeats it"
    with scenarios {
  outputs = [transcript("", ["a"]), transcript("", ["a"])]
  expect outputs[0] != outputs[1]
  for output in outputs {
    seed = output.lines()[0].trim_prefix("LAND OR SEA ZOOM (seed ").trim_suffix(")")
    expect transcript("--seed {seed}", ["a"]) == output
  }
}
