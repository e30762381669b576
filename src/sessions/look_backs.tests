// The look-back that follows a verdict.
import server/scenarios
import ./helpers { lines_starting, modeled_transcript, transcript }

fn after_verdict(output: Str) -> Text {
  (_, some(rest)) = output.cut_text("\nThe final point is ") else panic("there's no verdict")
  rest.lines()[1..].join("\n")
}

test "a verdict is followed by a look-back at the player's four crops" with scenarios {
  expect after_verdict(transcript("--seed 10", ["a", "b", "c", "a"])) == """

    LOOKING BACK: the ways to beat the computer after each letter
    Crop 2: A 6, B 8, C 3, out of 27 each. You chose A.
    Crop 4: A 1, B 0, C 5, out of 9 each. You chose B.
    Crop 6: A 0, B 0, C 0, out of 3 each. You chose C.
    Crop 8: A 0, B 0, C 0, out of 1 each. You chose A.
    Your last chance was crop 4.
    Type retry 2, 4, 6 or 8, or swap, or quit.
    """
}

test "a look-back ends with the win, the last chance, or that there was none" with scenarios {
  (arguments, moves, ending) = each(
    ("--seed 29 --side sea", "b a a a", "You won on try 1."),
    ("--seed 5", "a b c a", "Your last chance was crop 8."),
    ("--seed 5824 --side sea", "a b c a", "There was no way to win from this opening."),
  )
  expect after_verdict(transcript(arguments, moves.words().map(word => "{word}"))).lines()[6]
    == ending
}

test "a look-back says when there was no way to win" with scenarios {
  output = modeled_transcript("--side sea --seed 5824", ["a", "b", "c", "a"])
  expect lines_starting(output, ["There was", "Type"])
    == ["There was no way to win from this opening.", "Type retry 1, 3, 5 or 7, or swap, or quit."]
}
