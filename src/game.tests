test "a duel is eight crops in turn, each a third as wide" (seed: Int, choices: [Choice; 8]) {
  var game = Game.new(seed)
  for index, choice in choices {
    expect game.winner() is none
    expect game.mover() == if index % 2 == 0 { Terrain.sea } else { Terrain.land }
    before = game.view
    game.crop(choice)
    expect game.view.radius * 3 == before.radius
  }

  expect game.is_over()
  expect game.winner() == plane.terrain_at(game.view.center)
}

test "a seed fixes the opening" {
  expect Game.new(7) == Game.new(7)
  expect Game.new(7).view != Game.new(8).view
}
