// The look-back that follows a verdict.
import server/scenarios
import ./helpers { modeled_transcript, transcript }

fn after_verdict(output: Str) -> Text {
  (_, some(rest)) = output.cut_text("\nThe final point is ") else panic("there's no verdict")
  rest.lines()[1..].join("\n")
}

test "a verdict is followed by a look-back at the player's four crops" with scenarios {
  expect after_verdict(transcript("--seed 10", ["a", "b", "c", "a"])) == """

    LOOKING BACK: the ways to beat the computer after each letter
    Crop 2: A 6, B 8, C 3, out of 27 each. You chose A.
    Crop 4: A 1, B 0, C 5, out of 9 each. You chose B.
    Crop 6: A 0, B 0, C 0, out of 3 each. You chose C.
    Crop 8: A 0, B 0, C 0, out of 1 each. You chose A.
    Your last chance was crop 4.
    Type retry 2, 4, 6 or 8, or swap, or quit.
    """
}

test "a look-back ends with the number of the try that won" with scenarios {
  expect after_verdict(transcript("--seed 29 --side sea", ["b", "a", "a", "a"])).lines()[6]
    == "You won on try 1."
}

test "a look-back at a loss ends with the last chance" with scenarios {
  expect after_verdict(transcript("--seed 5", ["a", "b", "c", "a"])).lines()[6]
    == "Your last chance was crop 8."
}

test "a look-back says when there was no way to win" with scenarios {
  output = modeled_transcript("--side sea --seed 5824", ["a", "b", "c", "a"])
  expect after_verdict(output).lines()[6..]
    == ["There was no way to win from this opening.", "Type retry 1, 3, 5 or 7, or swap, or quit."]
}
