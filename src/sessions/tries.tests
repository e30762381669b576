// Trying again, by a retry or a swap.
import server/scenarios
import ../plane { Terrain }
import ./helpers {
  Lines, PlayedTurn, Round, lines_for, lines_starting, modeled_transcript, next_try_line,
}

test "a retry keeps the earlier probes, charges for the rest again, and can win" with scenarios {
  output = modeled_transcript("--side land --seed 10", [
    "p a", "a", "p b", "b", "p c", "c", "a", " RETRY  4 ", "p b", "c", "p a", "p c", "a", "a",
    "quit",
  ])
  expect lines_starting(output, ["Try", "Crop 4", "x27:", "x243:", "Your last", "You won"]) == [
    "Crop 4 of 8, at x27. Land to choose.",
    "x27: Land probed B, then cropped to B.",
    "x243: Land probed C, then cropped to C.",
    "Crop 4: A 1, B 0, C 5, out of 9 each. You chose B.",
    "Your last chance was crop 4.",
    "Try 2, from crop 4. You are Land.",
    "Crop 4 of 8, at x27. Land to choose.",
    "x27: Land probed B, then cropped to C.",
    "x243: Land probed A, then cropped to A.",
    "Crop 4: A 1, B 0, C 5, out of 9 each. You chose C.",
    "You won on try 2.",
  ]
}

test "a retry can lose a duel that was won, and `look` then shows the new look-back"
    with scenarios {
  output = modeled_transcript("--side sea --seed 29", [
    "b", "a", "a", "p b", "p a", "a", "retry 7", "p b", "b", "look",
  ])
  expect lines_starting(output, ["Try", "Sea uses", "You won", "Your last"]) == [
    "Sea uses 2 probes, and crops to A.",
    "You won on try 1.",
    "Try 2, from crop 7. You are Sea.",
    "Sea uses 1 probe, and crops to B.",
    "Your last chance was crop 7.",
    "Your last chance was crop 7.",
  ]
}

test "a swap plays the same opening as the other side, with three probes each" with scenarios {
  output = modeled_transcript("--side sea --seed 29", [
    "p a", "p b", "b", "p a", "a", "a", "a", "Swap", "p c",
  ])
  expect lines_starting(output, ["You won", "Try", "Crop 1", "The duel"]) == [
    "Crop 1 of 8, at x1. Sea to choose.",
    "Crop 1: A 2, B 2, C 4, out of 27 each. You chose B.",
    "You won on try 1.",
    "Try 2, from crop 1. You are Land.",
    "Crop 1 of 8, at x1. Sea to choose.",
    "The duel is left unfinished.",
  ]
}

test "each try goes on from the one before, on the side that was last played" with scenarios {
  set_time_limit(120s)
  lines: List<Text> = each(
    [
      "a", "b", "c", "a", "swap", "p b", "b", "a", "p a", "a", "c", "retry 6", "retry 5", "p a",
      "b", "b", "swap", "quit",
    ],
    [
      "probe a", "a", "b", "probe c", "c", "a", "swap", "probe b", "b", "a", "probe a", "a", "c",
      "retry 6", "look", "retry 5", "probe a", "b", "b", "swap",
    ],
  )
  expect lines_starting(modeled_transcript("--side land --seed 10", lines), ["Try"]) == [
    "Try 2, from crop 1. You are Sea.",
    "Try 3, from crop 5. You are Sea.",
    "Try 4, from crop 1. You are Land.",
  ]
}

test "a retry or a swap, and whatever is typed next, gives the model's output" (
  seed: Int,
  side: Terrain,
  turns: [PlayedTurn; 4],
  retried: Round?,
  later: Lines,
) with scenarios {
  set_time_limit(120s)
  lines = lines_for(turns) + [next_try_line(side, retried)] + later.map(line => line.text())
  expect modeled_transcript("--seed={seed} --side {side}", lines).contains("\nTry 2, ")
}
