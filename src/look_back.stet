// Counts the ways that the player could have won a finished duel.
import parallel
import ./chart { Choice }
import ./computer_turn { computer_choice }
import ./game { Game, crops }
import ./plane { Terrain }
import ./position { position_of }

// One of the player's crops. Each letter had the same number of ways to go on.
pub data Row { crop: Int, wins: List<Int>, ways: Int, chosen: Choice }

// Says that a row's counts are those of the position that a retry of this turn starts from.
spec fn tells_truth(row: Row, duel: Game, turn: Int) -> Bool {
  turn < duel.turns.size
    and 0 <= turn
    and row.crop == turn + 1
    and row.chosen == duel.turns[turn].choice
    and row.ways == [27, 9, 3, 1][turn / 2]
    and row.wins.size == 3
    and every choice: Choice {
      row.wins[Int(choice)]
        == position_of(duel.back_at(turn), duel.turns[turn].side).wins_after(choice)
    }
}

// Returns a row for each of the player's crops, in order.
pub fn rows(duel: Game, player: Terrain) -> List<Row> uses nothing {
  proved require duel.is_over()
  claim result.size == 4
  claim every round, each in result { tells_truth(each, duel, 2 * round + Int(player is :land)) }

  game.turns_of(player).map(turn => row(duel, turn))
}

fn row(duel: Game, turn: Int) -> Row {
  proved require duel.is_over()
  claim tells_truth(result, duel, turn)

  start = duel.back_at(turn)
  Row {
    crop: turn + 1,
    wins: parallel.map(Choice.all, choice => winning_ways(start, choice)),
    ways: 3.pow((crops - 1 - turn) / 2),
    chosen: duel.turns[turn].choice,
  }
}

// Counts the ways in which the side whose turn it is beats the computer after this crop.
fn winning_ways(duel: Game, choice: Choice) -> Int {
  proved require duel.is_at_turn_start()
  claim result == position_of(duel, duel.mover()).wins_after(choice)

  next = after_round(duel, choice)
  if next.is_over() { return Int(next.winner() == duel.mover()) }
  winning_ways(next, :a) + winning_ways(next, :b) + winning_ways(next, :c)
}

// Returns the duel after this crop, and after the computer's answer if it has one to make.
fn after_round(take duel: Game, choice: Choice) -> Game {
  claim result.is_at_turn_start() and (result.is_over() or result.mover() == (old duel).mover())
  claim position_of(result, (old duel).mover())
    == position_of(old duel, (old duel).mover()).after_round(choice)

  duel.crop(choice)
  if not duel.is_over() {
    answer = computer_choice(edit duel)
    duel.crop(answer)
  }

  duel
}
