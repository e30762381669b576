// Each side's probes are its own secret until the duel is over.
import server/scenarios
import ../plane { Terrain }
import ./helpers { lines_starting, modeled_transcript, transcript }

test "the player's probes don't change how the computer plays" (side: Terrain) with scenarios {
  // These are the computer's crops, and its lines in the descent, which name its probes.
  theirs = if side is :land {
    ["Sea crops", "x1:", "x9:", "x81:", "x729:"]
  } else {
    ["Land crops", "x3:", "x27:", "x243:", "x2,187:"]
  }

  blind = transcript("--seed 3 --side {side}", ["a", "b", "c", "a"])
  probing = transcript("--seed 3 --side {side}", ["a", "b", "p a", "p c", "c", "p a", "a"])
  expect lines_starting(blind, theirs).size == 8
  expect lines_starting(probing, theirs) == lines_starting(blind, theirs)
}

test "the computer's probes stay off the screen until the finish, on either side" with scenarios {
  (side, rival) = each((Terrain.land, "Sea"), (Terrain.sea, "Land"))
  output = modeled_transcript("--seed 5 --side {side}", ["a", "b", "c", "a"])
  expect not output.contains("{rival} uses") and output.contains("{rival} probed")
}

test "neither the computer's crop nor a heading says how many probes it has used" with scenarios {
  output = modeled_transcript("--side land --seed 1", ["a", "c", "a", "look", "recap", "quit"])
  expect lines_starting(output, ["Crop 7", "Crop 8", "Sea crops", "Sea uses"]) == [
    "Sea crops to A.",
    "Sea crops to A.",
    "Sea crops to A.",
    "Crop 7 of 8, at x729. Sea to choose.",
    "Sea crops to A.",
    "Crop 8 of 8, at x2,187. Land to choose.",
    "Crop 8 of 8, at x2,187. Land to choose.",
    "Crop 7: Sea cropped to A.",
  ]
}

test "only the player's crops count their probes, even if the computer crops last" with scenarios {
  output = modeled_transcript("--side sea --seed 5", [
    "p b", "a", "b", "p c", "p a", "c", "a", "retry 5", "recap", "look", "a",
  ])
  expect lines_starting(output, ["Sea uses", "Land crops", "Land uses", "x27:", "x2,187:", "Try"])
    == [
      "Sea uses 1 probe, and crops to A.",
      "Land crops to A.",
      "Land crops to C.",
      "Sea uses 2 probes, and crops to C.",
      "Land crops to B.",
      "Land crops to A.",
      "x27: Land probed B, then cropped to C.",
      "x2,187: Land probed A, then cropped to A.",
      "Try 2, from crop 5. You are Sea.",
      "Land crops to B.",
    ]
}

test "leaving before the last crop tells nothing of the computer's probes" with scenarios {
  output = modeled_transcript("--seed 5", ["a", "b", "c", "look", "quit"])
  expect not output.contains("Sea uses") and not output.contains("probed")
}

test "the computer's probes are told only at the finish, and hidden again in a retry"
    with scenarios {
  output = modeled_transcript("--side land --seed 5", [
    "a", "b", "c", "recap", "a", "recap", "retry 8", "recap", "quit",
  ])
  expect lines_starting(output, ["Sea crops", "Sea uses", "Crop 5:", "Crop 7:", "x729:", "Try"])
    == [
      "Sea crops to C.",
      "Sea crops to A.",
      "Sea crops to B.",
      "Sea crops to C.",
      "Crop 5: Sea cropped to B.",
      "Crop 7: Sea cropped to C.",
      "x729: Sea probed A and B, then cropped to C.",
      "Crop 5: Sea probed A, then cropped to B.",
      "Crop 7: Sea probed A and B, then cropped to C.",
      "Try 2, from crop 8. You are Land.",
      "Crop 5: Sea cropped to B.",
      "Crop 7: Sea cropped to C.",
    ]
}
