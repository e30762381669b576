// What a probe shows and costs, and how the probes of a turn are listed.
import server/scenarios
import ../chart { Choice }
import ../plane { Terrain }
import ./helpers { lines_starting, modeled_transcript, transcript }

test "a probe that finds land fits in 80 columns" with scenarios {
  output = transcript("--seed 5", ["p a"])
  expect lines_starting(output, ["Its", "Under"])
    == ["Its center is land.", "Under the letters that would come next: A sea, B sea, C land."]
}

test "a probe on the last turn points at the final point" with scenarios {
  expect transcript("--seed 5", ["a", "b", "c", "p b"]).contains("->#<-")
  expect not transcript("--seed 5", ["a", "b", "c", "p a"]).contains("->#<-")
}

test "a repeated probe is free, even with none left, and only on its own turn" with scenarios {
  first_turn: List<Text> = ["probe c", "probe c", "probe a", "probe b", "probe a", "look"]
  output = modeled_transcript("--seed 2 --side {each(Terrain.all)}", first_turn + ["a", "probe a"])
  expect (output.count("Your probe inside"), output.count("You have no probes left.")) == (5, 1)
}

test "the prompt counts the probes that stand, and no recap, look or typo gives one back"
    with scenarios {
  free = each("recap", "look", "probe d")
  lines: List<Text> = [
    "p b",
    free,
    "a",
    "p a",
    free,
    "p c",
    free,
    "b",
    "c",
    "a",
    "retry 3",
    free,
    "p a",
    free,
  ]
  prompts = lines_starting(transcript("--seed 5 --side sea", lines), ["Crop to"])
  counts = prompts.map(prompt => if prompt.cut('(').1 is some(rest) { rest[..1] } else { "-" })
  expect counts.join(" ") == "3 2 2 2 1 1 - - - - 2 2 1 1"
}

test "three probes on one turn are listed with a comma, in the descent and a recap" with scenarios {
  output = modeled_transcript("--side land --seed 1", [
    "a", "b", "c", "p a", "p b", "p c", "a", "recap", "quit",
  ])
  expect lines_starting(output, ["Land uses", "x2,187:", "Crop 8: Land"]) == [
    "Land uses 3 probes, and crops to A.",
    "x2,187: Land probed A, B and C, then cropped to A.",
    "Crop 8: Land probed A, B and C, then cropped to A.",
  ]
}

test "three probes stay in the order that they were paid for" with scenarios {
  output = modeled_transcript("--side sea --seed 1", [
    "p c", "p a", "look", "p c", "p b", "look", "b", "recap", "p a", "quit",
  ])
  expect lines_starting(output, ["Sea uses", "Crop 1:", "You have no"]) == [
    "Sea uses 3 probes, and crops to B.",
    "Crop 1: Sea probed C, A and B, then cropped to B.",
    "You have no probes left.",
  ]
}

test "every order of probes on one turn is listed as the model lists it" with scenarios {
  set_time_limit(120s)
  probes = [each(Choice.all), each(Choice.all), each(Choice.all)].map(choice => "probe {choice}")
  rest: List<Text> = ["a", "recap", "b", "c", "a", "recap"]
  expect modeled_transcript("--seed 1", probes + rest).count(": Land probed ") == 3
}
