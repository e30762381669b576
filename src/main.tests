// These tests run the real main on a simulated machine.
import codec
import sha256
import server/scenarios { CommandResult, becomes_true, run_command, start_command }
import ./model_duel { Line }

fn with_tool(scene: fn()) { scenarios.run(main, autostart: false, scene) }

// Every duel that these tests play has to fit a standard terminal.
fn check_width(output: Str) { expect output.lines().filter(line => line.size > 80) == [] }

// Returns what a duel prints when the player types these lines.
fn transcript(arguments: Str, lines: [Str]) -> Text {
  result = run_command(arguments, input: lines.map(line => "{line}\n").join(""))
  expect (result.exit_code, result.stderr) == (0, "")
  check_width(result.stdout)
  result.stdout
}

fn lines_starting(output: Str, starts: [Str]) -> List<Text> {
  output.lines().filter(line => starts.any(start => line.starts_with(start))).map(line => "{line}")
}

fn crops_made(output: Str) -> List<Text> {
  lines_starting(output, ["Sea crops", "Sea uses", "Land crops", "Land uses"])
}

test "a whole duel, which the player's probes win" with scenarios {
  with_tool(() => {
    output = transcript("--seed 5", ["a", "b", "p a", "c", "p a", "p b", "p c", "b"])
    expect crops_made(output) == [
      "Sea crops to C.",
      "Land crops to A.",
      "Sea crops to A.",
      "Land crops to B.",
      "Sea crops to B.",
      "Land uses 1 probe, and crops to C.",
      "Sea crops to C.",
      "Land uses 2 probes, and crops to B.",
    ]
    expect lines_starting(output, ["Its", "Under", "If you crop", "You have no", "The final"]) == [
      "Its center is sea.",
      "Under the letters that would come next: A sea, B land, C sea.",
      "If you crop here, the final point is sea.",
      "If you crop here, the final point is land.",
      "You have no probes left.",
      "The final point is land. You win!",
    ]
  })
}

test "the same duel is lost by another last crop" with scenarios {
  with_tool(() => {
    output = transcript("--seed 5", ["a", "b", "c", "a"])
    expect output.contains("+\nThe final point is sea. The computer wins.\n\nLOOKING BACK")

    // The computer used three probes, but only the eight public pictures were drawn.
    expect output.count("[A]") == 8
  })
}

test "a duel whose picture is all land still plays to crop 8" with scenarios {
  with_tool(() => {
    output = transcript("--seed 1 --side sea", ["a", "c", "a", "b"])
    (_, some(rest)) = output.cut_text("Crop 7 of 8") else panic("there's no crop 7")
    picture = lines_starting(rest.cut_text("Crop to").0, ["|"])
    expect picture.join("").count("#") == 33 * 15 - 9  // The three letters cover nine cells.
    expect crops_made(output).size == 8 and output.contains("THE DESCENT")
  })
}

table Harmless | line: Str {
  blank        | ""
  typo         | "probe d"
  two_letters  | "a b"
  look         | "look"
  recap        | "recap"
  help         | "help"
  retry        | "retry 2"
  swap         | "swap"
}

test "a stray line costs neither a turn nor a probe" (stray: Harmless, side: Terrain)
    with scenarios {
  with_tool(() => {
    plain = transcript("--seed 2 --side {side}", ["a", "p b", "c", "b", "a"])
    noisy =
      transcript("--seed 2 --side {side}", ["a", stray.line, "p b", stray.line, "c", "b", "a"])
    expect crops_made(plain).size == 8
    expect crops_made(noisy) == crops_made(plain)
    expect noisy.cut_text("THE DESCENT").1 == plain.cut_text("THE DESCENT").1
  })
}

test "the player's probes don't change how the computer plays" (side: Terrain) with scenarios {
  with_tool(() => {
    // These are the computer's crops, and its lines in the descent, which name its probes.
    theirs = if side is :land {
      ["Sea crops", "x1:", "x9:", "x81:", "x729:"]
    } else {
      ["Land crops", "x3:", "x27:", "x243:", "x2,187:"]
    }

    blind = transcript("--seed 3 --side {side}", ["a", "b", "c", "a"])
    probing = transcript("--seed 3 --side {side}", ["a", "b", "p a", "p c", "c", "p a", "a"])
    expect lines_starting(blind, theirs).size == 8
    expect lines_starting(probing, theirs) == lines_starting(blind, theirs)
  })
}

test "quitting, or the end of the input, leaves the duel unfinished" with scenarios {
  with_tool(() => {
    expect transcript("", ["a", "quit", "b"]).ends_with("The duel is left unfinished.\n")
    expect transcript("--side sea", []).ends_with("The duel is left unfinished.\n")
  })
}

test "the prompt appears before the program waits for its answer" with scenarios {
  with_tool(() => {
    process = start_command("--side sea", has_terminal: true)
    expect becomes_true(1s, () => process.terminal_output().contains("(3 probes left)"))
    process.type_text("p a\n")
    expect becomes_true(1s, () => process.terminal_output().contains("(2 probes left)"))
    process.type_text("quit\n")
    expect process.wait_for_exit(1s) == 0
  })
}

test "a wrong option is refused" with scenarios {
  with_tool(() => {
    expect run_command(each("--side air", "--seed x"))
      is CommandResult { exit_code: 2, stdout: "", .. }
  })
}

test "the descent retraces every crop in sharper detail, and tells the probes" with scenarios {
  with_tool(() => {
    output = transcript("--seed 5", ["a", "b", "p a", "c", "p a", "p b", "b"])
    (during, some(descent)) = output.cut_text("THE DESCENT") else panic("there's no descent")
    expect not during.contains("probed")
    expect lines_starting(descent, ["x"]) == [
      "x1: Sea cropped to C.",
      "x3: Land cropped to A.",
      "x9: Sea cropped to A.",
      "x27: Land cropped to B.",
      "x81: Sea probed A, then cropped to B.",
      "x243: Land probed A, then cropped to C.",
      "x729: Sea probed A and B, then cropped to C.",
      "x2,187: Land probed A and B, then cropped to B.",
      "x6,561: the arrows mark the final point.",
    ]
    expect lines_starting(descent, ["|"]).map(line => line.size) == List.filled(9 * 33, 77)
  })
}

test "the last picture agrees with the verdict" (seed: u8, moves: [Choice; 4]) with scenarios {
  with_tool(() => {
    output = transcript("--seed {seed}", moves.map(choice => choice.letter))
    expect output.contains("->#<-") == output.contains("The final point is land.")
  })
}

test "a probe on the last turn points at the final point" with scenarios {
  with_tool(() => {
    expect transcript("--seed 5", ["a", "b", "c", "p b"]).contains("->#<-")
    expect not transcript("--seed 5", ["a", "b", "c", "p a"]).contains("->#<-")
  })
}

test "a probe that finds land fits in 80 columns" with scenarios {
  with_tool(() => {
    output = transcript("--seed 5", ["p a"])
    expect lines_starting(output, ["Its", "Under"])
      == ["Its center is land.", "Under the letters that would come next: A sea, B sea, C land."]
  })
}

// Checks all that the duel prints against the model, and returns it.
fn modeled_transcript(seed: Int, side: Terrain, lines: [Line]) -> Text {
  result =
    run_command("--seed={seed} --side {side}", input: lines.map(line => "{line.text()}\n").join(""))
  expect result == CommandResult { stdout: model_duel.expected_output(seed, side, lines) }
  check_width(result.stdout)
  result.stdout
}

type Lines = List<Line> where it.size <= 16

test "whatever is typed, the output is the model's" (seed: Int, side: Terrain, lines: Lines)
    with scenarios {
  with_tool(() => { _ = modeled_transcript(seed, side, lines) })
}

// Lines that are drawn freely seldom finish a duel, so here each turn has its crop.
data PlayedTurn { probes: FewChoices, crop: Choice }
type FewChoices = List<Choice> where it.size <= 3

fn lines_for(turns: [PlayedTurn]) -> List<Line> {
  turns.flat_map(turn => turn.probes.map(choice => Line.probe(choice)) + [:crop(turn.crop)])
}

test "a finished duel's output is the model's" (seed: Int, side: Terrain, turns: [PlayedTurn; 4])
    with scenarios {
  with_tool(() => {
    expect modeled_transcript(seed, side, lines_for(turns)).contains("THE DESCENT")
  })
}

test "the computer's probes stay off the screen until the finish, on either side" with scenarios {
  (side, rival) = each((Terrain.land, "Sea"), (Terrain.sea, "Land"))
  with_tool(() => {
    output = modeled_transcript(5, side, [:crop(:a), :crop(:b), :crop(:c), :crop(:a)])
    expect not output.contains("{rival} uses") and output.contains("{rival} probed")
  })
}

test "leaving before the last crop tells nothing of the computer's probes" with scenarios {
  with_tool(() => {
    output = modeled_transcript(5, :land, [:crop(:a), :crop(:b), :crop(:c), :look, :quit])
    expect not output.contains("Sea uses") and not output.contains("probed")
  })
}

test "a repeated probe is free, even with none left, and only on its own turn" with scenarios {
  first_turn: List<Line> = [:probe(:c), :probe(:c), :probe(:a), :probe(:b), :probe(:a), :look]
  with_tool(() => {
    output = modeled_transcript(2, each(Terrain.all), first_turn + [:crop(:a), :probe(:a)])
    expect (output.count("Your probe inside"), output.count("You have no probes left.")) == (5, 1)
  })
}

test "the prompt counts the probes that stand, and no recap, look or typo gives one back"
    with scenarios {
  free = each("recap", "look", "probe d")
  lines = ["p b", free, "a", "p a", free, "p c", free, "b", "c", "a", "retry 3", free, "p a", free]
  with_tool(() => {
    prompts = lines_starting(transcript("--seed 5 --side sea", lines), ["Crop to"])
    counts = prompts.map(prompt => if prompt.cut('(').1 is some(rest) { rest[..1] } else { "-" })
    expect counts.join(" ") == "3 2 2 2 1 1 - - - - 2 2 1 1"
  })
}

test "without --seed, the opening is random, and the seed that's printed repeats it"
    with scenarios {
  with_tool(() => {
    outputs = [transcript("", ["a"]), transcript("", ["a"])]
    expect outputs[0] != outputs[1]
    for output in outputs {
      seed = output.lines()[0].trim_prefix("LAND OR SEA ZOOM (seed ").trim_suffix(")")
      expect transcript("--seed {seed}", ["a"]) == output
    }
  })
}

fn after_verdict(output: Str) -> Text {
  (_, some(rest)) = output.cut_text("\nThe final point is ") else panic("there's no verdict")
  rest.lines()[1..].join("\n")
}

test "a verdict is followed by a look-back at the player's four crops" with scenarios {
  with_tool(() => {
    expect after_verdict(transcript("--seed 10", ["a", "b", "c", "a"])) == """

      LOOKING BACK: the ways to beat the computer after each letter
      Crop 2: A 6, B 8, C 3, out of 27 each. You chose A.
      Crop 4: A 1, B 0, C 5, out of 9 each. You chose B.
      Crop 6: A 0, B 0, C 0, out of 3 each. You chose C.
      Crop 8: A 0, B 0, C 0, out of 1 each. You chose A.
      Your last chance was crop 4.
      Type retry 2, 4, 6 or 8, or swap, or quit.
      """
  })
}

test "a look-back ends with the win, the last chance, or that there was none" with scenarios {
  (arguments, moves, ending) = each(
    ("--seed 29 --side sea", "b a a a", "You won on try 1."),
    ("--seed 5", "a b c a", "Your last chance was crop 8."),
    ("--seed 5824 --side sea", "a b c a", "There was no way to win from this opening."),
  )
  with_tool(() => {
    expect after_verdict(transcript(arguments, moves.words().list())).lines()[6] == ending
  })
}

type Round = Int where 0 <= it < 4

// Asks for a retry of the player's crop in a round, or for a swap if there's none.
fn next_try_line(side: Terrain, retried: Round?) -> Line {
  round = retried else return :swap
  :retry(2 * round + if side is :sea { 1 } else { 2 })
}

test "a retry or a swap, and whatever is typed next, gives the model's output" (
  seed: Int,
  side: Terrain,
  turns: [PlayedTurn; 4],
  retried: Round?,
  later: Lines,
) with scenarios {
  set_time_limit(120s)
  again = next_try_line(side, retried)
  with_tool(() => {
    expect modeled_transcript(seed, side, lines_for(turns) + [again] + later).contains("\nTry 2, ")
  })
}

test "each try goes on from the one before, on the side that was last played" with scenarios {
  set_time_limit(120s)
  first: List<Line> = [:probe(:a), :crop(:a), :crop(:b), :probe(:c), :crop(:c), :crop(:a)]
  second: List<Line> = [:swap, :probe(:b), :crop(:b), :crop(:a), :probe(:a), :crop(:a), :crop(:c)]
  third: List<Line> = [:retry(6), :look, :retry(5), :probe(:a), :crop(:b), :crop(:b)]
  with_tool(() => {
    expect lines_starting(modeled_transcript(10, :land, first + second + third + [:swap]), ["Try"])
      == [
        "Try 2, from crop 1. You are Sea.",
        "Try 3, from crop 5. You are Sea.",
        "Try 4, from crop 1. You are Land.",
      ]
  })
}

test "leaving after a look-back prints nothing more" with scenarios {
  with_tool(() => {
    ended = transcript("--seed 10", ["a", "b", "c", "a"])
    expect transcript("--seed 10", ["a", "b", "c", "a", each("quit", "q"), "swap"]) == ended
  })
}

test "the look-back and its prompt appear before the program waits for an answer" with scenarios {
  with_tool(() => {
    process = start_command("--seed 10", has_terminal: true)
    process.type_text("a\nb\nc\na\n")
    expect becomes_true(1s, () => process.terminal_output().contains("Type retry 2, 4, 6 or 8"))
    process.type_text("retry 8\n")
    expect becomes_true(1s, () => process.terminal_output().contains("Try 2, from crop 8."))
    process.type_text("quit\n")
    expect process.wait_for_exit(1s) == 0
  })
}

test "a recap before and after any line of any try gives the model's output" (
  seed: Int,
  side: Terrain,
  turns: [PlayedTurn; 4],
  retried: Round?,
  later: PlayedTurn,
) with scenarios {
  set_time_limit(120s)
  lines = lines_for(turns) + [next_try_line(side, retried)] + lines_for([later])
  with_tool(() => {
    output = modeled_transcript(seed, side, [:recap] + lines.flat_map(line => [line, :recap]))
    expect output.count("\nRECAP\n") == lines.size + 1
  })
}

test "every order of probes on one turn is listed as the model lists it" with scenarios {
  set_time_limit(120s)
  probes = [each(Choice.all), each(Choice.all), each(Choice.all)].map(choice => Line.probe(choice))
  rest: List<Line> = [:crop(:a), :recap, :crop(:b), :crop(:c), :crop(:a), :recap]
  with_tool(() => {
    expect modeled_transcript(1, :land, probes + rest).count(": Land probed ") == 3
  })
}

test "a recap tells the computer's probes only at the finish, and hides them again in a retry"
    with scenarios {
  with_tool(() => {
    output = transcript("--seed 5", ["a", "b", "c", "recap", "a", "recap", "retry 8", "recap"])
    expect lines_starting(output, ["Crop 5:", "Crop 7:"]) == [
      "Crop 5: Sea cropped to B.",
      "Crop 7: Sea cropped to C.",
      "Crop 5: Sea probed A, then cropped to B.",
      "Crop 7: Sea probed A and B, then cropped to C.",
      "Crop 5: Sea cropped to B.",
      "Crop 7: Sea cropped to C.",
    ]
  })
}

// Sessions whose output the owner gave in full. Each test spells out the lines that it's about, and
// the digest covers the rest.
fn check_session(arguments: Str, input: Str, starts: [Str], lines: [Str], digest: Str) {
  with_tool(() => {
    output = transcript(arguments, input.lines())
    expect lines_starting(output, starts).join("\n") == lines.join("\n")
    expect codec.hex(sha256.sha256(output)) == digest
  })
}

test "retry and swap are mistyped lines during a duel, and the help ends with them" with scenarios {
  check_session(
    "--side sea --seed 5",
    input: "retry 1\nswap\nhelp\nquit\n",
    starts: ["That isn't", "  retry", "  swap", "The duel"],
    lines: [
      "  retry N      once the duel is over, play on again from your crop N",
      "  swap         once the duel is over, play its opening as the other side",
      "That isn't a command. Try: a, b, c, probe a, look, help or quit.",
      "That isn't a command. Try: a, b, c, probe a, look, help or quit.",
      "  retry N      once the duel is over, play on again from your crop N",
      "  swap         once the duel is over, play its opening as the other side",
      "The duel is left unfinished.",
    ],
    digest: "53a812dd789576ea8db861041cd9c16357e29a8957a1fbc839b9d8127dd1ddd8",
  )
}

test "a look-back says when there was no way to win" with scenarios {
  check_session(
    "--side sea --seed 5824",
    input: "a\nb\nc\na\n",
    starts: ["There was", "Type"],
    lines: [
      "There was no way to win from this opening.",
      "Type retry 1, 3, 5 or 7, or swap, or quit.",
    ],
    digest: "f57c63f388153f322633fd75b23111f84ff2f7888b85792b077482582e851b5a",
  )
}

test "a retry keeps the earlier probes, charges for the rest again, and can win" with scenarios {
  check_session(
    "--side land --seed 10",
    input: "p a\na\np b\nb\np c\nc\na\n RETRY  4 \np b\nc\np a\np c\na\na\nquit\n",
    starts: ["Try", "Crop 4", "x27:", "x243:", "Your last", "You won"],
    lines: [
      "Crop 4 of 8, at x27. Land to choose.",
      "x27: Land probed B, then cropped to B.",
      "x243: Land probed C, then cropped to C.",
      "Crop 4: A 1, B 0, C 5, out of 9 each. You chose B.",
      "Your last chance was crop 4.",
      "Try 2, from crop 4. You are Land.",
      "Crop 4 of 8, at x27. Land to choose.",
      "x27: Land probed B, then cropped to C.",
      "x243: Land probed A, then cropped to A.",
      "Crop 4: A 1, B 0, C 5, out of 9 each. You chose C.",
      "You won on try 2.",
    ],
    digest: "8858ca77f3e8e9d68d087d854d5ad35d7b4ee1f80fccfbbbb4b02459b496d38d",
  )
}

test "stray lines after a duel change nothing, and a retry can be left unfinished" with scenarios {
  check_session(
    "--side land --seed 23",
    input: "p a\na\np b\nb\np c\nc\na\nretry 1\nretry 9\nretry 06\nretry\na\n\nlook\n?\nretry 6\nretry 2\nq\nswap\n",
    starts: ["That isn't", "LOOKING", "Try", "Crop 6 of", "The duel"],
    lines: [
      "Crop 6 of 8, at x243. Land to choose.",
      "LOOKING BACK: the ways to beat the computer after each letter",
      "That isn't a command now.",
      "That isn't a command now.",
      "That isn't a command now.",
      "That isn't a command now.",
      "That isn't a command now.",
      "That isn't a command now.",
      "LOOKING BACK: the ways to beat the computer after each letter",
      "Try 2, from crop 6. You are Land.",
      "Crop 6 of 8, at x243. Land to choose.",
      "That isn't a command. Try: a, b, c, probe a, look, help or quit.",
      "The duel is left unfinished.",
    ],
    digest: "4f3e7b3453ffa573e49bbfb5b3de9a0748d9548164dec8c8af78dc8dde1074f1",
  )
}

test "a swap plays the same opening as the other side, with three probes each" with scenarios {
  check_session(
    "--side sea --seed 29",
    input: "p a\np b\nb\np a\na\na\na\nSwap\np c\n",
    starts: ["You won", "Try", "Crop 1", "The duel"],
    lines: [
      "Crop 1 of 8, at x1. Sea to choose.",
      "Crop 1: A 2, B 2, C 4, out of 27 each. You chose B.",
      "You won on try 1.",
      "Try 2, from crop 1. You are Land.",
      "Crop 1 of 8, at x1. Sea to choose.",
      "The duel is left unfinished.",
    ],
    digest: "cf74d57a0fa7615a17ea886ec8ad0a7d70c91f48b6418111cced9ca4ae6246f0",
  )
}

test "a recap can be empty, takes nothing after it, and is in the help" with scenarios {
  check_session(
    "--side sea --seed 5",
    input: "recap\nrecap 1\nb\n RECAP \nhelp\nquit\n",
    starts: ["  recap", "RECAP", "No crops", "That isn't", "Crop 1:", "Crop 2:"],
    lines: [
      "  recap        list this duel's crops",
      "RECAP",
      "No crops yet.",
      "That isn't a command. Try: a, b, c, probe a, look, help or quit.",
      "RECAP",
      "Crop 1: Sea cropped to B.",
      "Crop 2: Land cropped to C.",
      "  recap        list this duel's crops",
    ],
    digest: "26ef1cc033ad6bb2db45391378cb6a19c0c10151c21c8005ed721d4bd575bb09",
  )
}

test "a recap names the player's probes in order, but not those of this turn" with scenarios {
  check_session(
    "--side land --seed 1",
    input: "p b\nrecap\na\nrecap\np c\np a\np c\nb\nrecap\np a\n",
    starts: ["RECAP", "Crop 1:", "Crop 2:", "Crop 4:", "Crop 6:"],
    lines: [
      "RECAP",
      "Crop 1: Sea cropped to A.",
      "RECAP",
      "Crop 1: Sea cropped to A.",
      "Crop 2: Land probed B, then cropped to A.",
      "RECAP",
      "Crop 1: Sea cropped to A.",
      "Crop 2: Land probed B, then cropped to A.",
      "Crop 4: Land probed C and A, then cropped to B.",
    ],
    digest: "aabab81bc88d492a3fb26c8e05d9e1ef5fc5b112c51ce4aeca6287c598aeb8d0",
  )
}

test "a recap after a duel names both sides' probes" with scenarios {
  check_session(
    "--side land --seed 10",
    input: "p a\na\np b\nb\np c\nc\na\nRecap\nrecap 2\nquit\n",
    starts: ["RECAP", "Crop 6: Land", "Crop 7:", "Crop 8: Land", "That isn't"],
    lines: [
      "RECAP",
      "Crop 6: Land probed C, then cropped to C.",
      "Crop 7: Sea probed A, then cropped to A.",
      "Crop 8: Land cropped to A.",
      "That isn't a command now.",
    ],
    digest: "4b49f8ed794a407b5f6a5b2082f4a4af16219a3dc3613eccd8960662c67aab66",
  )
}

test "a recap after a retry lists just the crops that stand" with scenarios {
  check_session(
    "--side land --seed 10",
    input: "p a\na\np b\nb\np c\nc\na\nretry 4\nrecap\nquit\n",
    starts: ["Try", "RECAP", "Crop 1:", "Crop 2: Land", "Crop 3:", "Crop 4: Land"],
    lines: [
      "Try 2, from crop 4. You are Land.",
      "RECAP",
      "Crop 1: Sea cropped to A.",
      "Crop 2: Land probed A, then cropped to A.",
      "Crop 3: Sea cropped to A.",
    ],
    digest: "39f26f23c15ebb98f9dcbb3189f81647bc5ed18eb6025111d3fa7dc94380cd9b",
  )
}

test "a recap after a swap starts afresh" with scenarios {
  check_session(
    "--side land --seed 1",
    input: "a\nb\nc\na\nswap\nrecap\np c\nc\nrecap\n",
    starts: ["Try", "RECAP", "No crops", "Crop 1:", "Crop 2: Land", "Crop 3:"],
    lines: [
      "Try 2, from crop 1. You are Sea.",
      "RECAP",
      "No crops yet.",
      "RECAP",
      "Crop 1: Sea probed C, then cropped to C.",
      "Crop 2: Land cropped to A.",
    ],
    digest: "da5447ffcc22dc085bcd0445944facd795d61f9bedad321bf3c25ab098bb4393",
  )
}

test "neither the computer's crop nor a heading says how many probes it has used" with scenarios {
  check_session(
    "--side land --seed 1",
    input: "a\nc\na\nlook\nrecap\nquit\n",
    starts: ["Crop 7", "Crop 8", "Sea crops", "Sea uses"],
    lines: [
      "Sea crops to A.",
      "Sea crops to A.",
      "Sea crops to A.",
      "Crop 7 of 8, at x729. Sea to choose.",
      "Sea crops to A.",
      "Crop 8 of 8, at x2,187. Land to choose.",
      "Crop 8 of 8, at x2,187. Land to choose.",
      "Crop 7: Sea cropped to A.",
    ],
    digest: "3416ab590ac606ab74257ec26e1536a7d7f06a3a3f287cb23408016266487546",
  )
}

test "the computer's crop agrees with a recap, until the finish tells its probes" with scenarios {
  check_session(
    "--side land --seed 5",
    input: "a\nb\nc\nrecap\na\nrecap\nretry 8\nrecap\nquit\n",
    starts: ["Sea crops", "Sea uses", "Crop 7:", "x729:", "Try"],
    lines: [
      "Sea crops to C.",
      "Sea crops to A.",
      "Sea crops to B.",
      "Sea crops to C.",
      "Crop 7: Sea cropped to C.",
      "x729: Sea probed A and B, then cropped to C.",
      "Crop 7: Sea probed A and B, then cropped to C.",
      "Try 2, from crop 8. You are Land.",
      "Crop 7: Sea cropped to C.",
    ],
    digest: "bb673fdceff887fc0a430cfc93fa159771ecfb3b53cc3e5c6637ecca46fb4c9a",
  )
}

test "only the player's crops count their probes, even if the computer crops last" with scenarios {
  check_session(
    "--side sea --seed 5",
    input: "p b\na\nb\np c\np a\nc\na\nretry 5\nrecap\nlook\na\n",
    starts: ["Sea uses", "Land crops", "Land uses", "x27:", "x2,187:", "Try"],
    lines: [
      "Sea uses 1 probe, and crops to A.",
      "Land crops to A.",
      "Land crops to C.",
      "Sea uses 2 probes, and crops to C.",
      "Land crops to B.",
      "Land crops to A.",
      "x27: Land probed B, then cropped to C.",
      "x2,187: Land probed A, then cropped to A.",
      "Try 2, from crop 5. You are Sea.",
      "Land crops to B.",
    ],
    digest: "4c9b38432c299a8545d75d27dc597516a1c945614056685bbcda02060e684bd9",
  )
}

test "three probes on one turn are listed with a comma, in the descent and a recap" with scenarios {
  check_session(
    "--side land --seed 1",
    input: "a\nb\nc\np a\np b\np c\na\nrecap\nquit\n",
    starts: ["Land uses", "x2,187:", "Crop 8: Land"],
    lines: [
      "Land uses 3 probes, and crops to A.",
      "x2,187: Land probed A, B and C, then cropped to A.",
      "Crop 8: Land probed A, B and C, then cropped to A.",
    ],
    digest: "3e51884c19916aaa379145dbacd982d6b04af30418bdd94c0f45f303374fc10b",
  )
}

test "three probes stay in the order that they were paid for" with scenarios {
  check_session(
    "--side sea --seed 1",
    input: "p c\np a\nlook\np c\np b\nlook\nb\nrecap\np a\nquit\n",
    starts: ["Sea uses", "Crop 1:", "You have no"],
    lines: [
      "Sea uses 3 probes, and crops to B.",
      "Crop 1: Sea probed C, A and B, then cropped to B.",
      "You have no probes left.",
    ],
    digest: "9560a444746a92246e017e93bf4e4ba4243914c1b4002ed6ac9554f65c820643",
  )
}
