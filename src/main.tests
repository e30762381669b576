// These tests run the real main on a simulated machine.
import server/scenarios { CommandResult, becomes_true, run_command, start_command }
import ./sessions/helpers {
  Lines, PlayedTurn, Round, crops_made, lines_for, lines_starting, modeled_transcript,
  next_try_line, transcript,
}

pub fn with_tool(scene: fn()) { scenarios.run(main, autostart: false, scene) }

test "the player's probes don't change how the computer plays" (side: Terrain) with scenarios {
  // These are the computer's crops, and its lines in the descent, which name its probes.
  theirs = if side is :land {
    ["Sea crops", "x1:", "x9:", "x81:", "x729:"]
  } else {
    ["Land crops", "x3:", "x27:", "x243:", "x2,187:"]
  }

  blind = transcript("--seed 3 --side {side}", ["a", "b", "c", "a"])
  probing = transcript("--seed 3 --side {side}", ["a", "b", "p a", "p c", "c", "p a", "a"])
  expect lines_starting(blind, theirs).size == 8
  expect lines_starting(probing, theirs) == lines_starting(blind, theirs)
}

test "a wrong option is refused" with scenarios {
  with_tool(() => {
    expect run_command(each("--side air", "--seed x"))
      is CommandResult { exit_code: 2, stdout: "", .. }
  })
}

test "a probe on the last turn points at the final point" with scenarios {
  expect transcript("--seed 5", ["a", "b", "c", "p b"]).contains("->#<-")
  expect not transcript("--seed 5", ["a", "b", "c", "p a"]).contains("->#<-")
}

test "a probe that finds land fits in 80 columns" with scenarios {
  output = transcript("--seed 5", ["p a"])
  expect lines_starting(output, ["Its", "Under"])
    == ["Its center is land.", "Under the letters that would come next: A sea, B sea, C land."]
}

test "the computer's probes stay off the screen until the finish, on either side" with scenarios {
  (side, rival) = each((Terrain.land, "Sea"), (Terrain.sea, "Land"))
  output = modeled_transcript("--seed 5 --side {side}", ["a", "b", "c", "a"])
  expect not output.contains("{rival} uses") and output.contains("{rival} probed")
}

test "leaving before the last crop tells nothing of the computer's probes" with scenarios {
  output = modeled_transcript("--seed 5", ["a", "b", "c", "look", "quit"])
  expect not output.contains("Sea uses") and not output.contains("probed")
}

test "a repeated probe is free, even with none left, and only on its own turn" with scenarios {
  first_turn: List<Text> = ["probe c", "probe c", "probe a", "probe b", "probe a", "look"]
  output = modeled_transcript("--seed 2 --side {each(Terrain.all)}", first_turn + ["a", "probe a"])
  expect (output.count("Your probe inside"), output.count("You have no probes left.")) == (5, 1)
}

test "the prompt counts the probes that stand, and no recap, look or typo gives one back"
    with scenarios {
  free = each("recap", "look", "probe d")
  lines: List<Text> = [
    "p b",
    free,
    "a",
    "p a",
    free,
    "p c",
    free,
    "b",
    "c",
    "a",
    "retry 3",
    free,
    "p a",
    free,
  ]
  prompts = lines_starting(transcript("--seed 5 --side sea", lines), ["Crop to"])
  counts = prompts.map(prompt => if prompt.cut('(').1 is some(rest) { rest[..1] } else { "-" })
  expect counts.join(" ") == "3 2 2 2 1 1 - - - - 2 2 1 1"
}

test "without --seed, the opening is random, and the seed that's printed repeats it"
    with scenarios {
  outputs = [transcript("", ["a"]), transcript("", ["a"])]
  expect outputs[0] != outputs[1]
  for output in outputs {
    seed = output.lines()[0].trim_prefix("LAND OR SEA ZOOM (seed ").trim_suffix(")")
    expect transcript("--seed {seed}", ["a"]) == output
  }
}

fn after_verdict(output: Str) -> Text {
  (_, some(rest)) = output.cut_text("\nThe final point is ") else panic("there's no verdict")
  rest.lines()[1..].join("\n")
}

test "a verdict is followed by a look-back at the player's four crops" with scenarios {
  expect after_verdict(transcript("--seed 10", ["a", "b", "c", "a"])) == """

    LOOKING BACK: the ways to beat the computer after each letter
    Crop 2: A 6, B 8, C 3, out of 27 each. You chose A.
    Crop 4: A 1, B 0, C 5, out of 9 each. You chose B.
    Crop 6: A 0, B 0, C 0, out of 3 each. You chose C.
    Crop 8: A 0, B 0, C 0, out of 1 each. You chose A.
    Your last chance was crop 4.
    Type retry 2, 4, 6 or 8, or swap, or quit.
    """
}

test "a look-back ends with the win, the last chance, or that there was none" with scenarios {
  (arguments, moves, ending) = each(
    ("--seed 29 --side sea", "b a a a", "You won on try 1."),
    ("--seed 5", "a b c a", "Your last chance was crop 8."),
    ("--seed 5824 --side sea", "a b c a", "There was no way to win from this opening."),
  )
  expect after_verdict(transcript(arguments, moves.words().map(word => "{word}"))).lines()[6]
    == ending
}

test "a retry or a swap, and whatever is typed next, gives the model's output" (
  seed: Int,
  side: Terrain,
  turns: [PlayedTurn; 4],
  retried: Round?,
  later: Lines,
) with scenarios {
  set_time_limit(120s)
  lines = lines_for(turns) + [next_try_line(side, retried)] + later.map(line => line.text())
  expect modeled_transcript("--seed={seed} --side {side}", lines).contains("\nTry 2, ")
}

test "each try goes on from the one before, on the side that was last played" with scenarios {
  set_time_limit(120s)
  first: List<Text> = ["probe a", "a", "b", "probe c", "c", "a"]
  second: List<Text> = ["swap", "probe b", "b", "a", "probe a", "a", "c"]
  third: List<Text> = ["retry 6", "look", "retry 5", "probe a", "b", "b"]
  expect lines_starting(modeled_transcript("--seed 10", first + second + third + ["swap"]), ["Try"])
    == [
      "Try 2, from crop 1. You are Sea.",
      "Try 3, from crop 5. You are Sea.",
      "Try 4, from crop 1. You are Land.",
    ]
}

test "a recap before and after any line of any try gives the model's output" (
  seed: Int,
  side: Terrain,
  turns: [PlayedTurn; 4],
  retried: Round?,
  later: PlayedTurn,
) with scenarios {
  set_time_limit(120s)
  lines = lines_for(turns) + [next_try_line(side, retried)] + lines_for([later])
  output = modeled_transcript(
    "--seed={seed} --side {side}",
    ["recap"] + lines.flat_map(line => [line, "recap"]),
  )
  expect output.count("\nRECAP\n") == lines.size + 1
}

test "every order of probes on one turn is listed as the model lists it" with scenarios {
  set_time_limit(120s)
  probes = [each(Choice.all), each(Choice.all), each(Choice.all)].map(choice => "probe {choice}")
  rest: List<Text> = ["a", "recap", "b", "c", "a", "recap"]
  expect modeled_transcript("--seed 1", probes + rest).count(": Land probed ") == 3
}

test "a recap tells the computer's probes only at the finish, and hides them again in a retry"
    with scenarios {
  output = transcript("--seed 5", ["a", "b", "c", "recap", "a", "recap", "retry 8", "recap"])
  expect lines_starting(output, ["Crop 5:", "Crop 7:"]) == [
    "Crop 5: Sea cropped to B.",
    "Crop 7: Sea cropped to C.",
    "Crop 5: Sea probed A, then cropped to B.",
    "Crop 7: Sea probed A and B, then cropped to C.",
    "Crop 5: Sea cropped to B.",
    "Crop 7: Sea cropped to C.",
  ]
}

test "a look-back says when there was no way to win" with scenarios {
  output = modeled_transcript("--side sea --seed 5824", ["a", "b", "c", "a"])
  expect lines_starting(output, ["There was", "Type"])
    == ["There was no way to win from this opening.", "Type retry 1, 3, 5 or 7, or swap, or quit."]
}

test "a retry keeps the earlier probes, charges for the rest again, and can win" with scenarios {
  output = modeled_transcript("--side land --seed 10", [
    "p a", "a", "p b", "b", "p c", "c", "a", " RETRY  4 ", "p b", "c", "p a", "p c", "a", "a",
    "quit",
  ])
  expect lines_starting(output, ["Try", "Crop 4", "x27:", "x243:", "Your last", "You won"]) == [
    "Crop 4 of 8, at x27. Land to choose.",
    "x27: Land probed B, then cropped to B.",
    "x243: Land probed C, then cropped to C.",
    "Crop 4: A 1, B 0, C 5, out of 9 each. You chose B.",
    "Your last chance was crop 4.",
    "Try 2, from crop 4. You are Land.",
    "Crop 4 of 8, at x27. Land to choose.",
    "x27: Land probed B, then cropped to C.",
    "x243: Land probed A, then cropped to A.",
    "Crop 4: A 1, B 0, C 5, out of 9 each. You chose C.",
    "You won on try 2.",
  ]
}

test "a swap plays the same opening as the other side, with three probes each" with scenarios {
  output = modeled_transcript("--side sea --seed 29", [
    "p a", "p b", "b", "p a", "a", "a", "a", "Swap", "p c",
  ])
  expect lines_starting(output, ["You won", "Try", "Crop 1", "The duel"]) == [
    "Crop 1 of 8, at x1. Sea to choose.",
    "Crop 1: A 2, B 2, C 4, out of 27 each. You chose B.",
    "You won on try 1.",
    "Try 2, from crop 1. You are Land.",
    "Crop 1 of 8, at x1. Sea to choose.",
    "The duel is left unfinished.",
  ]
}

test "a recap can be empty, takes nothing after it, and is in the help" with scenarios {
  output =
    modeled_transcript("--side sea --seed 5", ["recap", "recap 1", "b", " RECAP ", "help", "quit"])
  expect lines_starting(output, [
    "  recap", "RECAP", "No crops", "That isn't", "Crop 1:", "Crop 2:",
  ])
    == [
      "  recap        list this duel's crops",
      "RECAP",
      "No crops yet.",
      "That isn't a command. Try: a, b, c, probe a, look, help or quit.",
      "RECAP",
      "Crop 1: Sea cropped to B.",
      "Crop 2: Land cropped to C.",
      "  recap        list this duel's crops",
    ]
}

test "a recap names the player's probes in order, but not those of this turn" with scenarios {
  output = modeled_transcript("--side land --seed 1", [
    "p b", "recap", "a", "recap", "p c", "p a", "p c", "b", "recap", "p a",
  ])
  expect lines_starting(output, ["RECAP", "Crop 1:", "Crop 2:", "Crop 4:", "Crop 6:"]) == [
    "RECAP",
    "Crop 1: Sea cropped to A.",
    "RECAP",
    "Crop 1: Sea cropped to A.",
    "Crop 2: Land probed B, then cropped to A.",
    "RECAP",
    "Crop 1: Sea cropped to A.",
    "Crop 2: Land probed B, then cropped to A.",
    "Crop 4: Land probed C and A, then cropped to B.",
  ]
}

test "a recap after a duel names both sides' probes" with scenarios {
  output = modeled_transcript("--side land --seed 10", [
    "p a", "a", "p b", "b", "p c", "c", "a", "Recap", "recap 2", "quit",
  ])
  expect lines_starting(output, ["RECAP", "Crop 6: Land", "Crop 7:", "Crop 8: Land", "That isn't"])
    == [
      "RECAP",
      "Crop 6: Land probed C, then cropped to C.",
      "Crop 7: Sea probed A, then cropped to A.",
      "Crop 8: Land cropped to A.",
      "That isn't a command now.",
    ]
}

test "a recap after a retry lists just the crops that stand" with scenarios {
  output = modeled_transcript("--side land --seed 10", [
    "p a", "a", "p b", "b", "p c", "c", "a", "retry 4", "recap", "quit",
  ])
  expect lines_starting(output, [
    "Try", "RECAP", "Crop 1:", "Crop 2: Land", "Crop 3:", "Crop 4: Land",
  ])
    == [
      "Try 2, from crop 4. You are Land.",
      "RECAP",
      "Crop 1: Sea cropped to A.",
      "Crop 2: Land probed A, then cropped to A.",
      "Crop 3: Sea cropped to A.",
    ]
}

test "a recap after a swap starts afresh" with scenarios {
  output = modeled_transcript("--side land --seed 1", [
    "a", "b", "c", "a", "swap", "recap", "p c", "c", "recap",
  ])
  expect lines_starting(output, ["Try", "RECAP", "No crops", "Crop 1:", "Crop 2: Land", "Crop 3:"])
    == [
      "Try 2, from crop 1. You are Sea.",
      "RECAP",
      "No crops yet.",
      "RECAP",
      "Crop 1: Sea probed C, then cropped to C.",
      "Crop 2: Land cropped to A.",
    ]
}

test "neither the computer's crop nor a heading says how many probes it has used" with scenarios {
  output = modeled_transcript("--side land --seed 1", ["a", "c", "a", "look", "recap", "quit"])
  expect lines_starting(output, ["Crop 7", "Crop 8", "Sea crops", "Sea uses"]) == [
    "Sea crops to A.",
    "Sea crops to A.",
    "Sea crops to A.",
    "Crop 7 of 8, at x729. Sea to choose.",
    "Sea crops to A.",
    "Crop 8 of 8, at x2,187. Land to choose.",
    "Crop 8 of 8, at x2,187. Land to choose.",
    "Crop 7: Sea cropped to A.",
  ]
}

test "the computer's crop agrees with a recap, until the finish tells its probes" with scenarios {
  output = modeled_transcript("--side land --seed 5", [
    "a", "b", "c", "recap", "a", "recap", "retry 8", "recap", "quit",
  ])
  expect lines_starting(output, ["Sea crops", "Sea uses", "Crop 7:", "x729:", "Try"]) == [
    "Sea crops to C.",
    "Sea crops to A.",
    "Sea crops to B.",
    "Sea crops to C.",
    "Crop 7: Sea cropped to C.",
    "x729: Sea probed A and B, then cropped to C.",
    "Crop 7: Sea probed A and B, then cropped to C.",
    "Try 2, from crop 8. You are Land.",
    "Crop 7: Sea cropped to C.",
  ]
}

test "only the player's crops count their probes, even if the computer crops last" with scenarios {
  output = modeled_transcript("--side sea --seed 5", [
    "p b", "a", "b", "p c", "p a", "c", "a", "retry 5", "recap", "look", "a",
  ])
  expect lines_starting(output, ["Sea uses", "Land crops", "Land uses", "x27:", "x2,187:", "Try"])
    == [
      "Sea uses 1 probe, and crops to A.",
      "Land crops to A.",
      "Land crops to C.",
      "Sea uses 2 probes, and crops to C.",
      "Land crops to B.",
      "Land crops to A.",
      "x27: Land probed B, then cropped to C.",
      "x2,187: Land probed A, then cropped to A.",
      "Try 2, from crop 5. You are Sea.",
      "Land crops to B.",
    ]
}

test "three probes on one turn are listed with a comma, in the descent and a recap" with scenarios {
  output = modeled_transcript("--side land --seed 1", [
    "a", "b", "c", "p a", "p b", "p c", "a", "recap", "quit",
  ])
  expect lines_starting(output, ["Land uses", "x2,187:", "Crop 8: Land"]) == [
    "Land uses 3 probes, and crops to A.",
    "x2,187: Land probed A, B and C, then cropped to A.",
    "Crop 8: Land probed A, B and C, then cropped to A.",
  ]
}

test "three probes stay in the order that they were paid for" with scenarios {
  output = modeled_transcript("--side sea --seed 1", [
    "p c", "p a", "look", "p c", "p b", "look", "b", "recap", "p a", "quit",
  ])
  expect lines_starting(output, ["Sea uses", "Crop 1:", "You have no"]) == [
    "Sea uses 3 probes, and crops to B.",
    "Crop 1: Sea probed C, A and B, then cropped to B.",
    "You have no probes left.",
  ]
}
