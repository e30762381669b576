// Counts the ways that the player could have won a finished duel.
import parallel
import ./chart { Choice }
import ./computer_turn { computer_choice }
import ./game { Game, crops }
import ./plane { Terrain }

// One of the player's crops. Each letter had the same number of ways to go on.
pub data Row { crop: Int, wins: List<Int>, ways: Int, chosen: Choice }

// Returns a row for each of the player's crops, in order.
pub fn rows(duel: Game, player: Terrain) -> List<Row> uses nothing {
  proved require duel.is_over()

  game.turns_of(player).map(turn => row(duel, turn))
}

fn row(duel: Game, turn: Int) -> Row {
  proved require duel.is_over()

  start = duel.back_at(turn)
  Row {
    crop: turn + 1,
    wins: parallel.map(Choice.all, choice => winning_ways(start, choice)),
    ways: 3.pow((crops - 1 - turn) / 2),
    chosen: duel.turns[turn].choice,
  }
}

// Counts the ways in which the side whose turn it is beats the computer after this crop.
fn winning_ways(duel: Game, choice: Choice) -> Int {
  next = after_round(duel, choice)
  if next.is_over() { return Int(next.winner() == duel.mover()) }
  winning_ways(next, :a) + winning_ways(next, :b) + winning_ways(next, :c)
}

// Returns the duel after this crop, and after the computer's answer if it has one to make.
fn after_round(take duel: Game, choice: Choice) -> Game {
  duel.crop(choice)
  if not duel.is_over() {
    answer = computer_choice(edit duel)
    duel.crop(answer)
  }

  duel
}
