// The tests in this folder play whole sessions, with a file for each group of rules. These helpers
// run the program for them, and make up lines to type.
import server/scenarios { CommandResult, run_command }
import ../chart { Choice }
import ../main { with_tool }
import ../model_duel { Line }
import ../plane { Terrain }

// Returns all that the program prints when the player types these lines.
pub fn transcript(arguments: Str, lines: [Text]) -> Text {
  var result = CommandResult {}
  with_tool(() => {
    result = run_command(arguments, input: lines.map(line => "{line}\n").join(""))
  })

  expect (result.exit_code, result.stderr) == (0, "")

  // Every duel that these tests play has to fit a standard terminal.
  expect result.stdout.lines().filter(line => line.size > 80) == []
  result.stdout
}

// Like `transcript`, but also holds every line to the plain model, which is slower.
pub fn modeled_transcript(arguments: Str, lines: [Text]) -> Text {
  output = transcript(arguments, lines)
  expect output == model_duel.expected_output(arguments, lines)
  output
}

pub fn lines_starting(output: Str, starts: [Str]) -> List<Text> {
  output.lines().filter(line => starts.any(start => line.starts_with(start))).map(line => "{line}")
}

pub fn crops_made(output: Str) -> List<Text> {
  lines_starting(output, ["Sea crops", "Sea uses", "Land crops", "Land uses"])
}

pub type Lines = List<Line> where it.size <= 16

// Lines that are drawn freely seldom finish a duel, so here each turn has its crop.
pub data PlayedTurn { probes: FewChoices, crop: Choice }
pub type FewChoices = List<Choice> where it.size <= 3

pub fn lines_for(turns: [PlayedTurn]) -> List<Text> {
  turns.flat_map(turn => turn.probes.map(choice => "probe {choice}") + ["{turn.crop}"])
}

pub type Round = Int where 0 <= it < 4

// Asks for a retry of the player's crop in a round, or for a swap if there's none.
pub fn next_try_line(side: Terrain, retried: Round?) -> Text {
  round = retried else return "swap"
  "retry {2 * round + if side is :sea { 1 } else { 2 }}"
}
