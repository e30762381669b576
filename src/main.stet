// Land or Sea Zoom: a cropping duel on a fractal coastline.
import cli
import io
import ./chart { Choice }
import ./command
import ./computer
import ./game { Game }
import ./messages
import ./plane { Terrain }

// A cropping duel against the computer, on the coast of the Mandelbrot set.
data Options {
  side: Terrain = :land,  // the side that you play
  seed: Int?,             // start from the same picture as an earlier duel
}

Options is cli.Cli { side as "--side", seed as "--seed N" }

// Plays up to the crop, and returns it.
fn computer_choice(edit duel: Game) -> Choice {
  loop {
    match computer.next_action(duel.sight()) {
      :probe(choice) => duel.buy_probe(choice) catch _ { panic("the computer overspent") }
      :crop(choice) => return choice
    }
  }
}

// Plays up to the crop, and returns it, or none if the player leaves.
fn player_choice(edit duel: Game, edit input: io.Reader) -> Choice? {
  loop {
    Console.print(messages.prompt(duel.probes_left(duel.mover())))
    match command.parse(try input.read_line()) {
      some(:act(:crop(choice))) => return choice
      some(:act(:probe(choice))) => Console.print(probe_for_player(edit duel, choice))
      some(:look) => Console.print(messages.public_picture(duel))
      some(:help) => Console.print(messages.help)
      some(:quit) => return none
      none => Console.print(messages.not_understood)
    }
  }
}

fn probe_for_player(edit duel: Game, choice: Choice) -> Text {
  duel.buy_probe(choice) catch _ { return messages.no_probes_left }
  sight = duel.sight()
  found = sight.probe(choice) else panic("the probe was just paid for")
  messages.findings(choice, found, sight.crops_left)
}

// Returns the winner, or none if the player leaves.
fn play(edit duel: Game, player: Terrain) -> Terrain? {
  var input = io.stdin()
  while not duel.is_over() {
    Console.print(messages.public_picture(duel))
    side = duel.mover()
    probes_before = duel.probes_left(side)
    choice = if side == player {
      try player_choice(edit duel, edit input)
    } else {
      computer_choice(edit duel)
    }

    duel.crop(choice)
    Console.print(messages.crop_made(side, probes_before - duel.probes_left(side), choice))
  }

  duel.winner()
}

fn main() -> u8 {
  options = cli.read<Options>("land-or-sea") catch e { return cli.report(e) }
  seed = options.seed else Random.below(1_000_000)
  Console.print(messages.welcome(options.side, seed))

  var duel = Game.new(seed)
  winner = play(edit duel, options.side) catch e { return io.report(1, "land-or-sea: {e}") }
  if winner is some(side) {
    Console.print(messages.descent(duel))
    Console.print(messages.verdict(side, options.side))
  } else {
    Console.print(messages.unfinished)
  }

  0
}
