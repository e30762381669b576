// The run of tries: each duel, its finish, and the retry or swap that leads to the next.
import io
import ./command { NextTry }
import ./game { Game }
import ./look_back
import ./messages
import ./plane { Terrain }
import ./prompt { Prompt, ask }
import ./turns { play }

// Shows the look-back, and returns the try that the player asks for, or none if they leave.
fn next_try(duel: Game, looking_back: Str, player: Terrain, edit input: io.Reader) -> NextTry? {
  // The player is asked once, about this duel, and their answer stands.
  claim before ask<NextTry>(_, asked, side, _) {
    not ask<NextTry> called and asked == duel and side == player
  }

  claim if succeeds { last ask<NextTry> returned move and move == result }
  claim if fails { ask<NextTry> failed _ }

  Console.print(looking_back)
  question = messages.what_next(player)
  prompt = Prompt {
    question,
    look: looking_back,
    not_understood: messages.not_understood_after_duel,
  }

  ask<NextTry>(prompt, duel, player, edit input)
}

// Plays one try after another, until the player leaves.
pub fn play_tries(take duel: Game, take player: Terrain) {
  proved require duel.is_at_turn_start()

  // A later try gets nothing but the duel just finished, taken back to the turn that was asked for.
  claim before play(start, side, _) {
    if play called {
      last Game.back_at(_, turn) returned earlier
        and start == earlier
        and last next_try(_, _, previous, _) returned some(next)
        and match next {
          :retry(asked) => turn == asked and side == previous
          :swap => turn == 0 and side != previous
        }
    } else {
      start == old duel and side == old player
    }
  }

  // Each try after the first was asked for, and they end only if the player leaves or input fails.
  claim before play(_, _, _) { play.calls.size == next_try.calls.size }
  claim if succeeds { last play returned none or last next_try returned none }
  claim if fails { play failed _ or next_try failed _ }

  // What's told, looked back on, recapped and taken back is the duel that was just played, from the
  // side that played it.
  claim before messages.descent(told, _) { last play(played, _, _) returned _ and told == played }
  claim before next_try(finished, _, _, _) {
    last messages.descent(told, _) returned _ and told == finished
  }

  claim before Game.back_at(finished, _) {
    last messages.descent(told, _) returned _ and told == finished
  }

  claim before look_back.rows(_, side) {
    last play(_, played, _) returned some(_) and side == played
  }

  claim before next_try(_, _, side, _) {
    last play(_, played, _) returned some(_) and side == played
  }

  var input = io.stdin(), try_number = 1
  loop {
    winner = play(edit duel, player, edit input) else return Console.print(messages.unfinished)
    Console.print(messages.descent(duel, player))
    Console.print(messages.verdict(winner, player))

    looking_back = messages.looking_back(look_back.rows(duel, player), winner == player, try_number)
    match next_try(duel, looking_back, player, edit input) {
      some(:retry(turn)) => duel = duel.back_at(turn)
      some(:swap) => (duel, player) = (duel.back_at(0), player.other())
      none => return
    }

    try_number += 1
    Console.print(messages.new_try(try_number, duel.turns.size + 1, player))
  }
}
