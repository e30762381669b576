// The one loop that reads the player's lines, on their turn and after a duel.
import io
import system
import ./command { Move }
import ./game { Game }
import ./messages
import ./plane { Terrain }

// The texts in which the two prompts differ.
pub data Prompt {
  question: Str,
  look: Str,  // the answer to `look`
  not_understood: Str,
}

// Asks until the player types a move, and returns it, or none if they leave. It can't change the
// duel, so every other line is free.
pub fn ask<M: Move + Plain>(
  prompt: Prompt,
  duel: Game,
  player: Terrain,
  edit input: io.Reader,
) -> M? {
  // There's a move only when the latest line asked for it, and such a line is never passed over.
  claim if succeeds and result is some(move) {
    last command.parse<M> returned some(:move(typed)) and identical(typed, move)
  }

  claim before io.Reader.read_line(_, _) { not last command.parse<M> returned some(:move(_)) }

  // Every line is read whole, however long, and is then parsed.
  claim before io.Reader.read_line(_, max_bytes) {
    max_bytes == system.no_limit and io.Reader.read_line.calls.size == command.parse<M>.calls.size
  }

  claim before command.parse<M>(line, side) {
    side == player and last io.Reader.read_line returned some(typed) and typed == line
  }

  // A mistyped line never takes the player out.
  claim if fails { io.Reader.read_line failed _ }
  claim if succeeds and result is none {
    last io.Reader.read_line returned none or last command.parse<M> returned some(:quit)
  }

  // A recap is of this duel, as this player knows it.
  claim before messages.recap(recapped, side) { recapped == duel and side == player }

  loop {
    Console.print(prompt.question)
    match command.parse<M>(try input.read_line(), player) {
      some(:move(move)) => return move
      some(:look) => Console.print(prompt.look)
      some(:recap) => Console.print(messages.recap(duel, player))
      some(:help) => Console.print(messages.help)
      some(:quit) => return none
      none => Console.print(prompt.not_understood)
    }
  }
}
