test "a duel is eight crops in turn, each a third as wide" (seed: Int, choices: [Choice; 8]) {
  var game = Game.new(seed)
  for index, choice in choices {
    expect game.winner() is none
    expect game.mover() == if index % 2 == 0 { Terrain.sea } else { Terrain.land }
    before = game.view
    game.crop(choice)
    expect game.view.radius * 3 == before.radius
  }

  expect game.is_over()
  expect game.winner() == plane.terrain_at(game.view.center)
}

test "a seed fixes the opening" {
  expect Game.new(7) == Game.new(7)
  expect Game.new(7).view != Game.new(8).view
}

test "each side has three probes for the whole duel, and a repeat is free" {
  var game = Game.new(1)
  game.buy_probe(:a)
  game.buy_probe(:a)
  game.buy_probe(:c)
  expect (game.probes_left(:sea), game.probes_left(:land)) == (1, 3)

  game.crop(:a)
  expect game.sight().probes.all(found => found is none)
  game.crop(:b)
  expect game.sight().probes.all(found => found is none)

  game.buy_probe(:b)
  expect game.buy_probe(:a) fails NoProbesLeft {}
  game.buy_probe(:b)
  expect game.sight().probes.map(found => found is not none) == [false, true, false]
  expect (game.probes_left(:sea), game.probes_left(:land)) == (0, 3)
}

test "probes on the last two turns foretell the verdict" (seed: Int, choices: [Choice; 8]) {
  var game = Game.new(seed)
  for choice in choices[..6] { game.crop(choice) }

  game.buy_probe(choices[6])
  by_sea = game.sight().probe(choices[6]) else panic("Sea paid for it")
  game.crop(choices[6])
  expect game.chart() == by_sea.chart

  game.buy_probe(choices[7])
  by_land = game.sight().probe(choices[7]) else panic("Land paid for it")
  game.crop(choices[7])
  expect game.winner() == by_sea.under(choices[7])
  expect game.winner() == by_land.center
}

test "no public picture gives away the final point" (seed: Int, choices: [Choice; 8]) {
  var game = Game.new(seed)
  for choice in choices { game.crop(choice) }

  for turn in game.turns {
    shown = Chart.of(turn.view)
    for tile in 0..9 {
      for cell in shown.visible_cells(tile) {
        (column, row) = (tile % 3 * 11 + cell.column, tile / 3 * 5 + cell.row)
        expect turn.view.point_at(column, 33, row, 15) != game.view.center
      }
    }
  }
}

test "going back gives the very duel that the turn began with" (
  seed: Int,
  turns: [(Choice?, Choice); 8],
) {
  var game = Game.new(seed), starts = List<Game>()
  for (probed, choice) in turns {
    starts.push(game)
    if probed is some(tile) {
      game.buy_probe(tile) catch _ {}
    }

    game.crop(choice)
  }

  for turn, start in starts { expect game.back_at(turn) == start }
}

test "going back returns both sides' probes from that turn on, and they cost again" {
  var game = Game.new(1)
  for turn in 0..8 {
    if turn < 6 { game.buy_probe(:b) }
    game.crop(:a)
  }

  var again = game.back_at(3)
  expect (again.probes_left(:sea), again.probes_left(:land)) == (1, 2)
  expect again.sight().probes.all(found => found is none)
  again.buy_probe(:b)
  expect again.probes_left(:land) == 1
  expect game.back_at(0) == Game.new(1)
}
