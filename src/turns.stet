// One duel, played a turn at a time.
import io
import ./computer_turn { computer_choice }
import ./game { Game }
import ./messages
import ./plane { Terrain }
import ./player_turn { player_choice, tiles_paid_for }
import ./position { position_of }

// Returns false if the player leaves.
fn play_turn(edit duel: Game, player: Terrain, edit input: io.Reader) -> Bool {
  proved require duel.is_at_turn_start()

  // A turn is one crop, chosen by the side whose turn it is.
  claim duel.turns.size == old duel.turns.size + if succeeds and result { 1 } else { 0 }
  claim before Game.crop(_, choice) {
    if old duel.mover() == player {
      last player_choice returned chosen and chosen == choice
    } else {
      last computer_choice returned chosen and chosen == choice
    }
  }

  // The player is never asked on the computer's turn, where a recap would name its probes.
  claim before player_choice(asked, _, _) { asked.mover() == player }

  // Whatever the player probes, it leads to the position that a look-back takes it to.
  claim if succeeds and result {
    start = position_of(old duel, player)
    duel.is_at_turn_start()
      and duel.turns.last() is some(turn)
      and position_of(duel, player)
        == if turn.side == player { start.after_crop(turn.choice) } else { start.after_answer() }
  }

  // The player is charged for their own probes and no others, and their crop says how many.
  claim duel.probes_left(player)
    == (old duel).probes_left(player)
      - if old duel.mover() == player { tiles_paid_for() } else { 0 }

  claim before messages.prompt(left) { left == (old duel).probes_left(player) - tiles_paid_for() }
  claim before messages.crop_made(_, used, _) {
    if old duel.mover() == player { used == tiles_paid_for() }
  }

  // It's cut short only if the player leaves, or their input fails.
  claim if succeeds and not result { last player_choice returned none }
  claim if fails { player_choice failed _ }

  // All that the computer's turn shows is the public picture, its side and its letter.
  claim if old duel.mover() != player {
    lines = Console.print.calls
    lines.size == 2
      and lines[0].args.t == messages.public_picture(old duel)
      and duel.turns.last() is some(turn)
      and lines[1].args.t == "{turn.side.title} crops to {turn.choice.letter}."
  }

  // Nor does the player's turn show anything that the computer's probes could change.
  claim before Console.print(text) {
    text == messages.public_picture(old duel)
      or text == messages.help
      or text == messages.not_understood_on_turn
      or (last player_turn.probe_for_player returned shown and text == shown)
      or (last messages.recap returned shown and text == shown)
      or (last messages.prompt returned shown and text == shown)
      or (last messages.crop_made returned shown and text == shown)
  }

  claim never uses Stdout except [Console.print]

  picture = messages.public_picture(duel)
  Console.print(picture)
  side = duel.mover()

  // The computer's count could give away what it found, so only the player's probes are counted.
  probes_before = duel.probes_left(player)
  choice = if side == player {
    player_choice(edit duel, picture, edit input) else return false
  } else {
    computer_choice(edit duel)
  }

  duel.crop(choice)
  Console.print(messages.crop_made(side, probes_before - duel.probes_left(player), choice))
  true
}

// Returns the winner, or none if the player leaves.
pub fn play(edit duel: Game, player: Terrain, edit input: io.Reader) -> Terrain? {
  proved require duel.is_at_turn_start()
  claim if succeeds { result == duel.winner() }

  // Only a turn changes the duel, so a probe stays paid for.
  claim before play_turn(start, side, _) {
    side == player
      and if play_turn called {
        last play_turn(left, _, _) returned _ and start == left
      } else {
        start == old duel
      }
  }

  claim if succeeds and play_turn called { last play_turn(left, _, _) returned _ and duel == left }

  // The duel is left unfinished only if a turn was cut short.
  claim if succeeds and result is none { last play_turn returned false }
  claim if fails { play_turn failed _ }

  // Nothing is shown between turns, or on standard error.
  claim never uses Stdout except [play_turn]
  claim never uses Log

  while not duel.is_over() {
    if not play_turn(edit duel, player, edit input) { return none }
  }

  duel.winner()
}
