// What a recap lists. That it hides probes is in privacy.tests.
import server/scenarios
import ../plane { Terrain }
import ./helpers { PlayedTurn, Round, lines_for, lines_starting, modeled_transcript, next_try_line }

test "a recap can be empty, takes nothing after it, and is in the help" with scenarios {
  output =
    modeled_transcript("--side sea --seed 5", ["recap", "recap 1", "b", " RECAP ", "help", "quit"])
  expect lines_starting(output, [
    "  recap", "RECAP", "No crops", "That isn't", "Crop 1:", "Crop 2:",
  ])
    == [
      "  recap        list this duel's crops",
      "RECAP",
      "No crops yet.",
      "That isn't a command. Try: a, b, c, probe a, look, help or quit.",
      "RECAP",
      "Crop 1: Sea cropped to B.",
      "Crop 2: Land cropped to C.",
      "  recap        list this duel's crops",
    ]
}

test "a recap names the player's probes in order, but not those of this turn" with scenarios {
  output = modeled_transcript("--side land --seed 1", [
    "p b", "recap", "a", "recap", "p c", "p a", "p c", "b", "recap", "p a",
  ])
  expect lines_starting(output, ["RECAP", "Crop 1:", "Crop 2:", "Crop 4:", "Crop 6:"]) == [
    "RECAP",
    "Crop 1: Sea cropped to A.",
    "RECAP",
    "Crop 1: Sea cropped to A.",
    "Crop 2: Land probed B, then cropped to A.",
    "RECAP",
    "Crop 1: Sea cropped to A.",
    "Crop 2: Land probed B, then cropped to A.",
    "Crop 4: Land probed C and A, then cropped to B.",
  ]
}

test "a recap after a duel names both sides' probes" with scenarios {
  output = modeled_transcript("--side land --seed 10", [
    "p a", "a", "p b", "b", "p c", "c", "a", "Recap", "recap 2", "quit",
  ])
  expect lines_starting(output, ["RECAP", "Crop 6: Land", "Crop 7:", "Crop 8: Land", "That isn't"])
    == [
      "RECAP",
      "Crop 6: Land probed C, then cropped to C.",
      "Crop 7: Sea probed A, then cropped to A.",
      "Crop 8: Land cropped to A.",
      "That isn't a command now.",
    ]
}

test "a recap after a retry lists just the crops that stand" with scenarios {
  output = modeled_transcript("--side land --seed 10", [
    "p a", "a", "p b", "b", "p c", "c", "a", "retry 4", "recap", "quit",
  ])
  expect lines_starting(output, [
    "Try", "RECAP", "Crop 1:", "Crop 2: Land", "Crop 3:", "Crop 4: Land",
  ])
    == [
      "Try 2, from crop 4. You are Land.",
      "RECAP",
      "Crop 1: Sea cropped to A.",
      "Crop 2: Land probed A, then cropped to A.",
      "Crop 3: Sea cropped to A.",
    ]
}

test "a recap after a swap starts afresh" with scenarios {
  output = modeled_transcript("--side land --seed 1", [
    "a", "b", "c", "a", "swap", "recap", "p c", "c", "recap",
  ])
  expect lines_starting(output, ["Try", "RECAP", "No crops", "Crop 1:", "Crop 2: Land", "Crop 3:"])
    == [
      "Try 2, from crop 1. You are Sea.",
      "RECAP",
      "No crops yet.",
      "RECAP",
      "Crop 1: Sea probed C, then cropped to C.",
      "Crop 2: Land cropped to A.",
    ]
}

test "a recap before and after any line of any try gives the model's output" (
  seed: Int,
  side: Terrain,
  turns: [PlayedTurn; 4],
  retried: Round?,
  later: PlayedTurn,
) with scenarios {
  set_time_limit(120s)
  lines = lines_for(turns) + [next_try_line(side, retried)] + lines_for([later])
  output = modeled_transcript(
    "--seed={seed} --side {side}",
    ["recap"] + lines.flat_map(line => [line, "recap"]),
  )
  expect output.count("\nRECAP\n") == lines.size + 1
}
