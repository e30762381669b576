// One of the player's turns: the tile that they ask to probe, if any, and then their crop.
data Move { probe: Choice?, crop: Choice }

// Plays a duel to its end, with the player making the next of these moves on each of their turns.
fn played_out(take duel: Game, player: Terrain, take moves: List<Move>) -> Game {
  while not duel.is_over() {
    if duel.mover() == player {
      move = moves.remove(0)
      if move.probe is some(tile) {
        duel.buy_probe(tile) catch _ {}
      }

      duel.crop(move.crop)
    } else {
      choice = computer_choice(edit duel)
      duel.crop(choice)
    }
  }

  duel
}

fn unprobed(choices: [Choice]) -> List<Move> { choices.map(crop => Move { probe: none, crop }) }

test "each of Land's crops has its counts" {
  duel = played_out(Game.new(10), :land, unprobed([:a, :b, :c, :a]))
  expect rows(duel, :land) == [
    Row { crop: 2, wins: [6, 8, 3], ways: 27, chosen: :a },
    Row { crop: 4, wins: [1, 0, 5], ways: 9, chosen: :b },
    Row { crop: 6, wins: [0, 0, 0], ways: 3, chosen: :c },
    Row { crop: 8, wins: [0, 0, 0], ways: 1, chosen: :a },
  ]
}

test "each of Sea's crops has its counts" {
  duel = played_out(Game.new(29), :sea, unprobed([:b, :a, :a, :a]))
  expect rows(duel, :sea) == [
    Row { crop: 1, wins: [2, 2, 4], ways: 27, chosen: :b },
    Row { crop: 3, wins: [1, 1, 0], ways: 9, chosen: :a },
    Row { crop: 5, wins: [1, 0, 0], ways: 3, chosen: :a },
    Row { crop: 7, wins: [1, 0, 0], ways: 1, chosen: :a },
  ]
}

test "each count is how many of its ways win in a retry, whatever is probed" (
  seed: Int,
  player: Terrain,
  moves: [Move; 4],
  probes: [Choice?; 4],
) {
  duel = played_out(Game.new(seed), player, copy moves[..])
  for row in rows(duel, player) {
    var wins: List<Int> = [0, 0, 0]
    for way in 0..3 * row.ways {
      // The digits of `way`, in base 3, are its letters.
      later_moves = List.filled_by(4, place => {
        Move { probe: probes[place], crop: Choice.all[way / 3.pow(place) % 3] }
      })

      retry = played_out(duel.back_at(row.crop - 1), player, later_moves)
      if retry.winner() == player { wins[way % 3] += 1 }
    }

    expect wins == row.wins
  }
}
