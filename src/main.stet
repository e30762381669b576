// Land or Sea Zoom: a cropping duel on a fractal coastline.
import cli
import io
import ./command
import ./computer_turn { computer_choice, play_computer_turn }
import ./game { Game }
import ./look_back
import ./messages
import ./plane { Terrain }
import ./player_turn { play_player_turn }
import ./prompt { ask }
import ./tries { play_tries }

// A cropping duel against the computer, on the coast of the Mandelbrot set.
data Options {
  side: Terrain = :land,  // the side that you play
  seed: Int?,             // start from the same picture as an earlier duel
}

Options is cli.Cli { side as "--side", seed as "--seed N" }

// No other code makes a move, so the claims on these functions cover the whole duel. A look-back
// makes its moves on copies.
claim never uses Game.buy_probe except [computer_choice, player_turn.player_choice]
claim never uses Game.crop except [play_player_turn, play_computer_turn, look_back.rows]

// No line is read or parsed anywhere else, so the claims on `ask` cover all that's typed.
claim never uses io.Reader.read_line except [ask]
claim never uses command.parse except [ask]
claim never uses ask except [player_turn.player_choice, tries.next_try]

// The descent needs a finished duel. So during one, only a recap asks which tiles were probed, and
// only at the player's prompts.
claim never uses Game.probes_known_to except [messages.recap, messages.descent]
claim never uses messages.recap except [ask]

// Nothing that's printed between turns can count probes.
claim never uses Game.probes_left except [play_player_turn, play_computer_turn, look_back.rows]

fn main() -> u8 {
  options = cli.read<Options>("land-or-sea") catch e { return cli.report(e) }
  seed = options.seed else Random.below(1_000_000)
  Console.print(messages.welcome(options.side, seed))
  play_tries(Game.new(seed), options.side) catch e { return io.report(1, "land-or-sea: {e}") }

  0
}
