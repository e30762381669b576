// Waiting for a line, mistyping one, and leaving.
import server/scenarios { CommandResult, becomes_true, run_command, start_command }
import ../main { with_tool }
import ../plane { Terrain }
import ./helpers { Lines, crops_made, lines_starting, modeled_transcript, transcript }

test "whatever is typed, the output is the model's" (seed: Int, side: Terrain, lines: Lines)
    with scenarios {
  _ = modeled_transcript("--seed={seed} --side {side}", lines.map(line => line.text()))
}

test "the prompt appears before the program waits for its answer" with scenarios {
  with_tool(() => {
    process = start_command("--side sea", has_terminal: true)
    expect becomes_true(1s, () => process.terminal_output().contains("(3 probes left)"))
    process.type_text("p a\n")
    expect becomes_true(1s, () => process.terminal_output().contains("(2 probes left)"))
    process.type_text("quit\n")
    expect process.wait_for_exit(1s) == 0
  })
}

test "the look-back and its prompt appear before the program waits for an answer" with scenarios {
  with_tool(() => {
    process = start_command("--seed 10", has_terminal: true)
    process.type_text("a\nb\nc\na\n")
    expect becomes_true(1s, () => process.terminal_output().contains("Type retry 2, 4, 6 or 8"))
    process.type_text("retry 8\n")
    expect becomes_true(1s, () => process.terminal_output().contains("Try 2, from crop 8."))
    process.type_text("quit\n")
    expect process.wait_for_exit(1s) == 0
  })
}

test "a move can be spelled in several ways" with scenarios {
  output = modeled_transcript("--side land --seed -5", [
    "crop B", "probe C", "P\tA", "p b", "probe c", "CROP  c", "p c", "Q",
  ])
  expect lines_starting(output, [
    "Land crops", "Land uses", "Your probe", "You have no", "The duel",
  ])
    == [
      "Land crops to B.",
      "Your probe inside C:",
      "Your probe inside A:",
      "Your probe inside B:",
      "Your probe inside C:",
      "Land uses 3 probes, and crops to C.",
      "You have no probes left.",
      "The duel is left unfinished.",
    ]
}

test "lines can end in CR LF" with scenarios {
  output = modeled_transcript("--side sea --seed 1", ["a\r", "c\r", "a\r", "b\r"])
  expect output.contains("THE DESCENT") and not output.contains("That isn't")
}

test "the last line needs no line end" with scenarios {
  output = modeled_transcript("--seed=5", ["p a", "b"])
  expect output.contains("Land uses 1 probe, and crops to B.")
  with_tool(() => {
    expect run_command("--seed=5", input: "p a\nb") == CommandResult { stdout: output }
  })
}

table Harmless | line: Str {
  blank        | ""
  typo         | "probe d"
  two_letters  | "a b"
  look         | "look"
  recap        | "recap"
  help         | "help"
  retry        | "retry 2"
  swap         | "swap"
}

test "a stray line costs neither a turn nor a probe" (stray: Harmless, side: Terrain)
    with scenarios {
  plain = transcript("--seed 2 --side {side}", ["a", "p b", "c", "b", "a"])
  noisy = transcript("--seed 2 --side {side}", ["a", stray.line, "p b", stray.line, "c", "b", "a"])
  expect crops_made(plain).size == 8
  expect crops_made(noisy) == crops_made(plain)
  expect noisy.cut_text("THE DESCENT").1 == plain.cut_text("THE DESCENT").1
}

test "retry and swap are mistyped lines during a duel, and the help ends with them" with scenarios {
  output = modeled_transcript("--side sea --seed 5", ["retry 1", "swap", "help", "quit"])
  expect lines_starting(output, ["That isn't", "  retry", "  swap", "The duel"]) == [
    "  retry N      once the duel is over, play on again from your crop N",
    "  swap         once the duel is over, play its opening as the other side",
    "That isn't a command. Try: a, b, c, probe a, look, help or quit.",
    "That isn't a command. Try: a, b, c, probe a, look, help or quit.",
    "  retry N      once the duel is over, play on again from your crop N",
    "  swap         once the duel is over, play its opening as the other side",
    "The duel is left unfinished.",
  ]
}

test "stray lines after a duel change nothing, and a retry can be left unfinished" with scenarios {
  output = modeled_transcript("--side land --seed 23", [
    "p a", "a", "p b", "b", "p c", "c", "a", "retry 1", "retry 9", "retry 06", "retry", "a", "",
    "look", "?", "retry 6", "retry 2", "q", "swap",
  ])
  expect lines_starting(output, ["That isn't", "LOOKING", "Try", "Crop 6 of", "The duel"]) == [
    "Crop 6 of 8, at x243. Land to choose.",
    "LOOKING BACK: the ways to beat the computer after each letter",
    "That isn't a command now.",
    "That isn't a command now.",
    "That isn't a command now.",
    "That isn't a command now.",
    "That isn't a command now.",
    "That isn't a command now.",
    "LOOKING BACK: the ways to beat the computer after each letter",
    "Try 2, from crop 6. You are Land.",
    "Crop 6 of 8, at x243. Land to choose.",
    "That isn't a command. Try: a, b, c, probe a, look, help or quit.",
    "The duel is left unfinished.",
  ]
}

test "quitting, or the end of the input, leaves the duel unfinished" with scenarios {
  expect transcript("", ["a", "quit", "b"]).ends_with("The duel is left unfinished.\n")
  expect transcript("--side sea", []).ends_with("The duel is left unfinished.\n")
}

test "leaving after a look-back prints nothing more" with scenarios {
  ended = transcript("--seed 10", ["a", "b", "c", "a"])
  expect transcript("--seed 10", ["a", "b", "c", "a", each("quit", "q"), "swap"]) == ended
}
