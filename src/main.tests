// These tests run the real main on a simulated machine.
import server/scenarios { CommandResult, becomes_true, run_command, start_command }
import ./sessions/helpers {
  Lines, PlayedTurn, Round, crops_made, lines_for, lines_starting, modeled_transcript,
  next_try_line, transcript,
}

pub fn with_tool(scene: fn()) { scenarios.run(main, autostart: false, scene) }

test "a wrong option is refused" with scenarios {
  with_tool(() => {
    expect run_command(each("--side air", "--seed x"))
      is CommandResult { exit_code: 2, stdout: "", .. }
  })
}

test "without --seed, the opening is random, and the seed that's printed repeats it"
    with scenarios {
  outputs = [transcript("", ["a"]), transcript("", ["a"])]
  expect outputs[0] != outputs[1]
  for output in outputs {
    seed = output.lines()[0].trim_prefix("LAND OR SEA ZOOM (seed ").trim_suffix(")")
    expect transcript("--seed {seed}", ["a"]) == output
  }
}

fn after_verdict(output: Str) -> Text {
  (_, some(rest)) = output.cut_text("\nThe final point is ") else panic("there's no verdict")
  rest.lines()[1..].join("\n")
}

test "a verdict is followed by a look-back at the player's four crops" with scenarios {
  expect after_verdict(transcript("--seed 10", ["a", "b", "c", "a"])) == """

    LOOKING BACK: the ways to beat the computer after each letter
    Crop 2: A 6, B 8, C 3, out of 27 each. You chose A.
    Crop 4: A 1, B 0, C 5, out of 9 each. You chose B.
    Crop 6: A 0, B 0, C 0, out of 3 each. You chose C.
    Crop 8: A 0, B 0, C 0, out of 1 each. You chose A.
    Your last chance was crop 4.
    Type retry 2, 4, 6 or 8, or swap, or quit.
    """
}

test "a look-back ends with the win, the last chance, or that there was none" with scenarios {
  (arguments, moves, ending) = each(
    ("--seed 29 --side sea", "b a a a", "You won on try 1."),
    ("--seed 5", "a b c a", "Your last chance was crop 8."),
    ("--seed 5824 --side sea", "a b c a", "There was no way to win from this opening."),
  )
  expect after_verdict(transcript(arguments, moves.words().map(word => "{word}"))).lines()[6]
    == ending
}

test "a retry or a swap, and whatever is typed next, gives the model's output" (
  seed: Int,
  side: Terrain,
  turns: [PlayedTurn; 4],
  retried: Round?,
  later: Lines,
) with scenarios {
  set_time_limit(120s)
  lines = lines_for(turns) + [next_try_line(side, retried)] + later.map(line => line.text())
  expect modeled_transcript("--seed={seed} --side {side}", lines).contains("\nTry 2, ")
}

test "each try goes on from the one before, on the side that was last played" with scenarios {
  set_time_limit(120s)
  first: List<Text> = ["probe a", "a", "b", "probe c", "c", "a"]
  second: List<Text> = ["swap", "probe b", "b", "a", "probe a", "a", "c"]
  third: List<Text> = ["retry 6", "look", "retry 5", "probe a", "b", "b"]
  expect lines_starting(modeled_transcript("--seed 10", first + second + third + ["swap"]), ["Try"])
    == [
      "Try 2, from crop 1. You are Sea.",
      "Try 3, from crop 5. You are Sea.",
      "Try 4, from crop 1. You are Land.",
    ]
}

test "a recap before and after any line of any try gives the model's output" (
  seed: Int,
  side: Terrain,
  turns: [PlayedTurn; 4],
  retried: Round?,
  later: PlayedTurn,
) with scenarios {
  set_time_limit(120s)
  lines = lines_for(turns) + [next_try_line(side, retried)] + lines_for([later])
  output = modeled_transcript(
    "--seed={seed} --side {side}",
    ["recap"] + lines.flat_map(line => [line, "recap"]),
  )
  expect output.count("\nRECAP\n") == lines.size + 1
}

test "a look-back says when there was no way to win" with scenarios {
  output = modeled_transcript("--side sea --seed 5824", ["a", "b", "c", "a"])
  expect lines_starting(output, ["There was", "Type"])
    == ["There was no way to win from this opening.", "Type retry 1, 3, 5 or 7, or swap, or quit."]
}

test "a retry keeps the earlier probes, charges for the rest again, and can win" with scenarios {
  output = modeled_transcript("--side land --seed 10", [
    "p a", "a", "p b", "b", "p c", "c", "a", " RETRY  4 ", "p b", "c", "p a", "p c", "a", "a",
    "quit",
  ])
  expect lines_starting(output, ["Try", "Crop 4", "x27:", "x243:", "Your last", "You won"]) == [
    "Crop 4 of 8, at x27. Land to choose.",
    "x27: Land probed B, then cropped to B.",
    "x243: Land probed C, then cropped to C.",
    "Crop 4: A 1, B 0, C 5, out of 9 each. You chose B.",
    "Your last chance was crop 4.",
    "Try 2, from crop 4. You are Land.",
    "Crop 4 of 8, at x27. Land to choose.",
    "x27: Land probed B, then cropped to C.",
    "x243: Land probed A, then cropped to A.",
    "Crop 4: A 1, B 0, C 5, out of 9 each. You chose C.",
    "You won on try 2.",
  ]
}

test "a swap plays the same opening as the other side, with three probes each" with scenarios {
  output = modeled_transcript("--side sea --seed 29", [
    "p a", "p b", "b", "p a", "a", "a", "a", "Swap", "p c",
  ])
  expect lines_starting(output, ["You won", "Try", "Crop 1", "The duel"]) == [
    "Crop 1 of 8, at x1. Sea to choose.",
    "Crop 1: A 2, B 2, C 4, out of 27 each. You chose B.",
    "You won on try 1.",
    "Try 2, from crop 1. You are Land.",
    "Crop 1 of 8, at x1. Sea to choose.",
    "The duel is left unfinished.",
  ]
}

test "a recap can be empty, takes nothing after it, and is in the help" with scenarios {
  output =
    modeled_transcript("--side sea --seed 5", ["recap", "recap 1", "b", " RECAP ", "help", "quit"])
  expect lines_starting(output, [
    "  recap", "RECAP", "No crops", "That isn't", "Crop 1:", "Crop 2:",
  ])
    == [
      "  recap        list this duel's crops",
      "RECAP",
      "No crops yet.",
      "That isn't a command. Try: a, b, c, probe a, look, help or quit.",
      "RECAP",
      "Crop 1: Sea cropped to B.",
      "Crop 2: Land cropped to C.",
      "  recap        list this duel's crops",
    ]
}

test "a recap names the player's probes in order, but not those of this turn" with scenarios {
  output = modeled_transcript("--side land --seed 1", [
    "p b", "recap", "a", "recap", "p c", "p a", "p c", "b", "recap", "p a",
  ])
  expect lines_starting(output, ["RECAP", "Crop 1:", "Crop 2:", "Crop 4:", "Crop 6:"]) == [
    "RECAP",
    "Crop 1: Sea cropped to A.",
    "RECAP",
    "Crop 1: Sea cropped to A.",
    "Crop 2: Land probed B, then cropped to A.",
    "RECAP",
    "Crop 1: Sea cropped to A.",
    "Crop 2: Land probed B, then cropped to A.",
    "Crop 4: Land probed C and A, then cropped to B.",
  ]
}

test "a recap after a duel names both sides' probes" with scenarios {
  output = modeled_transcript("--side land --seed 10", [
    "p a", "a", "p b", "b", "p c", "c", "a", "Recap", "recap 2", "quit",
  ])
  expect lines_starting(output, ["RECAP", "Crop 6: Land", "Crop 7:", "Crop 8: Land", "That isn't"])
    == [
      "RECAP",
      "Crop 6: Land probed C, then cropped to C.",
      "Crop 7: Sea probed A, then cropped to A.",
      "Crop 8: Land cropped to A.",
      "That isn't a command now.",
    ]
}

test "a recap after a retry lists just the crops that stand" with scenarios {
  output = modeled_transcript("--side land --seed 10", [
    "p a", "a", "p b", "b", "p c", "c", "a", "retry 4", "recap", "quit",
  ])
  expect lines_starting(output, [
    "Try", "RECAP", "Crop 1:", "Crop 2: Land", "Crop 3:", "Crop 4: Land",
  ])
    == [
      "Try 2, from crop 4. You are Land.",
      "RECAP",
      "Crop 1: Sea cropped to A.",
      "Crop 2: Land probed A, then cropped to A.",
      "Crop 3: Sea cropped to A.",
    ]
}

test "a recap after a swap starts afresh" with scenarios {
  output = modeled_transcript("--side land --seed 1", [
    "a", "b", "c", "a", "swap", "recap", "p c", "c", "recap",
  ])
  expect lines_starting(output, ["Try", "RECAP", "No crops", "Crop 1:", "Crop 2: Land", "Crop 3:"])
    == [
      "Try 2, from crop 1. You are Sea.",
      "RECAP",
      "No crops yet.",
      "RECAP",
      "Crop 1: Sea probed C, then cropped to C.",
      "Crop 2: Land cropped to A.",
    ]
}
