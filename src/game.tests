test "a duel is eight crops in turn, each a third as wide" (seed: Int, choices: [Choice; 8]) {
  var duel = Game.new(seed)
  for index, choice in choices {
    expect duel.winner() is none
    expect duel.mover() == if index % 2 == 0 { Terrain.sea } else { Terrain.land }
    before = duel.view
    duel.crop(choice)
    expect duel.view.radius * 3 == before.radius
  }

  expect duel.is_over()
  expect duel.winner() == plane.terrain_at(duel.view.center)
}

test "a seed fixes the opening" {
  expect Game.new(7) == Game.new(7)
  expect Game.new(7).view != Game.new(8).view
}

test "each side has three probes for the whole duel, and a repeat is free" {
  var duel = Game.new(1)
  duel.buy_probe(:a)
  duel.buy_probe(:a)
  duel.buy_probe(:c)
  expect (duel.probes_left(:sea), duel.probes_left(:land)) == (1, 3)

  duel.crop(:a)
  expect duel.sight().probes.all(found => found is none)
  duel.crop(:b)
  expect duel.sight().probes.all(found => found is none)

  duel.buy_probe(:b)
  expect duel.buy_probe(:a) fails NoProbesLeft {}
  duel.buy_probe(:b)
  expect duel.sight().probes.map(found => found is not none) == [false, true, false]
  expect (duel.probes_left(:sea), duel.probes_left(:land)) == (0, 3)
}

test "probes on the last two turns foretell the verdict" (seed: Int, choices: [Choice; 8]) {
  var duel = Game.new(seed)
  for choice in choices[..6] { duel.crop(choice) }

  duel.buy_probe(choices[6])
  by_sea = duel.sight().probe(choices[6]) else panic("Sea paid for it")
  duel.crop(choices[6])
  expect duel.chart == by_sea.chart

  duel.buy_probe(choices[7])
  by_land = duel.sight().probe(choices[7]) else panic("Land paid for it")
  duel.crop(choices[7])
  expect duel.winner() == by_sea.under(choices[7])
  expect duel.winner() == by_land.center
}

test "no public picture gives away the final point" (seed: Int, choices: [Choice; 8]) {
  var duel = Game.new(seed)
  for choice in choices { duel.crop(choice) }

  for turn in duel.turns {
    shown = Chart.of(turn.view)
    for tile in 0..9 {
      for cell in shown.visible_cells(tile) {
        (column, row) = (tile % 3 * 11 + cell.column, tile / 3 * 5 + cell.row)
        expect turn.view.point_at(column, 33, row, 15) != duel.view.center
      }
    }
  }
}

test "going back gives the very duel that the turn began with" (
  seed: Int,
  turns: [(Choice?, Choice); 8],
) {
  var duel = Game.new(seed), starts = List<Game>()
  for (probed, choice) in turns {
    starts.push(duel)
    if probed is some(tile) {
      duel.buy_probe(tile) catch _ {}
    }

    duel.crop(choice)
  }

  for turn, start in starts { expect duel.back_at(turn) == start }
}

test "going back returns both sides' probes from that turn on, and they cost again" {
  var duel = Game.new(1)
  for turn in 0..8 {
    if turn < 6 { duel.buy_probe(:b) }
    duel.crop(:a)
  }

  var again = duel.back_at(3)
  expect (again.probes_left(:sea), again.probes_left(:land)) == (1, 2)
  expect again.sight().probes.all(found => found is none)
  again.buy_probe(:b)
  expect again.probes_left(:land) == 1
  expect duel.back_at(0) == Game.new(1)
}
