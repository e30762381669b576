// One duel, played a turn at a time.
import io
import ./computer_turn { computer_choice, play_computer_turn }
import ./game { Game }
import ./plane { Terrain }
import ./player_turn { play_player_turn }
import ./position { position_of }

// Returns false if the player leaves.
fn play_turn(edit duel: Game, player: Terrain, edit input: io.Reader) -> Bool {
  proved require duel.is_at_turn_start()

  // A turn is one crop, chosen by the side whose turn it is.
  claim duel.turns.size == old duel.turns.size + if succeeds and result { 1 } else { 0 }
  claim before Game.crop(_, choice) {
    if old duel.mover() == player {
      last player_turn.player_choice returned chosen and chosen == choice
    } else {
      last computer_choice returned chosen and chosen == choice
    }
  }

  // It's just that side's turn, played once. So the player is never asked on the computer's turn,
  // where a recap would name its probes.
  claim play_player_turn.calls.size + play_computer_turn.calls.size == 1
  claim before play_player_turn(start, _) { start == old duel and start.mover() == player }
  claim before play_computer_turn(start) { start == old duel and start.mover() != player }
  claim if succeeds {
    (last play_player_turn(left, _) returned _ and duel == left)
      or (last play_computer_turn(left) returned _ and duel == left)
  }

  // Whatever the player probes, it leads to the position that a look-back takes it to.
  claim if succeeds and result {
    start = position_of(old duel, player)
    duel.is_at_turn_start()
      and duel.turns.last() is some(turn)
      and position_of(duel, player)
        == if turn.side == player { start.after_crop(turn.choice) } else { start.after_answer() }
  }

  // It's cut short only if the player leaves, or their input fails.
  claim if succeeds and not result { last player_turn.player_choice returned none }
  claim if fails { player_turn.player_choice failed _ }

  if duel.mover() == player { return play_player_turn(edit duel, edit input) }
  play_computer_turn(edit duel)
  true
}

// Returns the winner, or none if the player leaves.
pub fn play(edit duel: Game, player: Terrain, edit input: io.Reader) -> Terrain? {
  proved require duel.is_at_turn_start()
  claim if succeeds { result == duel.winner() }

  // Only a turn changes the duel, so a probe stays paid for.
  claim before play_turn(start, side, _) {
    side == player
      and if play_turn called {
        last play_turn(left, _, _) returned _ and start == left
      } else {
        start == old duel
      }
  }

  claim if succeeds and play_turn called { last play_turn(left, _, _) returned _ and duel == left }

  // The duel is left unfinished only if a turn was cut short.
  claim if succeeds and result is none { last play_turn returned false }
  claim if fails { play_turn failed _ }

  // Nothing is shown between turns, or on standard error.
  claim never uses Stdout except [play_player_turn, play_computer_turn]
  claim never uses Log

  while not duel.is_over() {
    if not play_turn(edit duel, player, edit input) { return none }
  }

  duel.winner()
}
