// A duel, from its opening to the verdict and the descent.
import server/scenarios
import ../chart { Choice }
import ../plane { Terrain }
import ./helpers {
  PlayedTurn, crops_made, lines_for, lines_starting, modeled_transcript, transcript,
}

test "a whole duel, which the player's probes win" with scenarios {
  output = transcript("--seed 5", ["a", "b", "p a", "c", "p a", "p b", "p c", "b"])
  expect crops_made(output) == [
    "Sea crops to C.",
    "Land crops to A.",
    "Sea crops to A.",
    "Land crops to B.",
    "Sea crops to B.",
    "Land uses 1 probe, and crops to C.",
    "Sea crops to C.",
    "Land uses 2 probes, and crops to B.",
  ]
  expect lines_starting(output, ["Its", "Under", "If you crop", "You have no", "The final"]) == [
    "Its center is sea.",
    "Under the letters that would come next: A sea, B land, C sea.",
    "If you crop here, the final point is sea.",
    "If you crop here, the final point is land.",
    "You have no probes left.",
    "The final point is land. You win!",
  ]
}

test "the same duel is lost by another last crop" with scenarios {
  output = transcript("--seed 5", ["a", "b", "c", "a"])
  expect output.contains("+\nThe final point is sea. The computer wins.\n\nLOOKING BACK")

  // The computer used three probes, but only the eight public pictures were drawn.
  expect output.count("[A]") == 8
}

test "a duel whose picture is all land still plays to crop 8" with scenarios {
  output = transcript("--seed 1 --side sea", ["a", "c", "a", "b"])
  (_, some(rest)) = output.cut_text("Crop 7 of 8") else panic("there's no crop 7")
  picture = lines_starting(rest.cut_text("Crop to").0, ["|"])
  expect picture.join("").count("#") == 33 * 15 - 9  // The three letters cover nine cells.
  expect crops_made(output).size == 8 and output.contains("THE DESCENT")
}

test "the descent retraces every crop in sharper detail, and tells the probes" with scenarios {
  output = transcript("--seed 5", ["a", "b", "p a", "c", "p a", "p b", "b"])
  (during, some(descent)) = output.cut_text("THE DESCENT") else panic("there's no descent")
  expect not during.contains("probed")
  expect lines_starting(descent, ["x"]) == [
    "x1: Sea cropped to C.",
    "x3: Land cropped to A.",
    "x9: Sea cropped to A.",
    "x27: Land cropped to B.",
    "x81: Sea probed A, then cropped to B.",
    "x243: Land probed A, then cropped to C.",
    "x729: Sea probed A and B, then cropped to C.",
    "x2,187: Land probed A and B, then cropped to B.",
    "x6,561: the arrows mark the final point.",
  ]
  expect lines_starting(descent, ["|"]).map(line => line.size) == List.filled(9 * 33, 77)
}

test "the last picture agrees with the verdict" (seed: u8, moves: [Choice; 4]) with scenarios {
  output = transcript("--seed {seed}", moves.map(choice => "{choice.letter}"))
  expect output.contains("->#<-") == output.contains("The final point is land.")
}

test "a finished duel's output is the model's" (seed: Int, side: Terrain, turns: [PlayedTurn; 4])
    with scenarios {
  expect modeled_transcript("--seed={seed} --side {side}", lines_for(turns)).contains("THE DESCENT")
}
