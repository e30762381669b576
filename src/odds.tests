import ./sketches { probe_finding, sight_of }

test "more land is better for Land and worse for Sea, but the picture never settles it" {
  sight = sight_of([0, 20, 55], each(1..=8))
  chances = Choice.all.map(choice => winning_chance(sight, choice))
  rising = if sight.side is :land { chances } else { chances.reversed() }
  expect 0 < rising[0] < rising[1] < rising[2] < certain
}

test "on the last crop, what counts is the land around the center" {
  // A has only its top row, and C has all but its bottom row.
  expect winning_chance(sight_of([11, 22, 44], 1), :a) < 100
  expect winning_chance(sight_of([11, 22, 44], 1), :c) > 900
}

test "a probe settles a tile on the last crop" {
  var sight = sight_of([50, 5, 20], 1)
  sight.probes = [probe_finding(:sea), probe_finding(:land), none]
  expect (winning_chance(sight, :a), winning_chance(sight, :b)) == (0, certain)
}

test "Sea's last crop is safe only if no letter will cover land" {
  var sight = sight_of([50, 5, 20], 2)
  one_islet = Probe { ..probe_finding(:sea), under_letters: [:sea, :sea, :land] }
  sight.probes = [probe_finding(:sea), one_islet, none]
  expect (winning_chance(sight, :a), winning_chance(sight, :b)) == (certain, 0)
}
