import random
import ./chart { Chart }
import ./computer_turn { computer_choice }
import ./draw
import ./game { Game }
import ./plane { Sounding, Terrain }
import ./sketches { probe_finding, sight_of }

test "it spends a spare probe on a close call, and not on a clear one" {
  expect next_action(sight_of([25, 27, 29], crops_left: 3)) is :probe(_)
  expect next_action(sight_of([0, 55, 0], crops_left: 3)) == :crop(:b)
}

test "even a close call isn't worth a probe at the start" {
  expect next_action(sight_of([25, 27, 29], crops_left: each(7, 8))) is :crop(_)
}

test "it keeps two probes for its last turn, and then spends them" {
  expect next_action(sight_of([25, 27, 29], crops_left: each(3..=8), probes_left: 2)) is :crop(_)
  expect next_action(sight_of([25, 27, 29], crops_left: each(1, 2), probes_left: 1)) is :probe(_)
  expect next_action(sight_of([25, 27, 29], crops_left: each(1, 2), probes_left: 0)) is :crop(_)
}

test "it stops probing once the choice is plain" {
  var sight = sight_of([50, 5, 20], crops_left: 1)
  sight.probes = [none, probe_finding(:land), none]
  expect next_action(sight) == :crop(:b)

  sight.probes = [probe_finding(:sea), none, probe_finding(:sea)]
  expect next_action(sight) == :crop(:b)
}

// Tries every way that the duel could go on, with nothing hidden.
fn can_force_win(duel: Game, side: Terrain) -> Bool {
  if duel.winner() is some(winner) { return winner == side }
  wins = Choice.all.count(choice => {
    var next = copy duel
    next.crop(choice)
    can_force_win(next, side)
  })

  if duel.mover() == side { wins > 0 } else { wins == 3 }
}

test "it never misses a sure win on its last turn" (seed: Int, opening: [Choice; 6]) {
  var duel = Game.new(seed)
  for choice in opening { duel.crop(choice) }
  for side in [Terrain.sea, Terrain.land] {
    could_win = can_force_win(duel, side)
    choice = computer_choice(edit duel)
    duel.crop(choice)
    expect can_force_win(duel, side) == could_win
  }
}

type Opponent = guesser | computer

fn wins_in_100(side: Terrain, opponent: Opponent) -> Int {
  var rng = random.new(1), wins = 0
  for seed in 0..100 {
    var duel = Game.new(seed)
    while not duel.is_over() {
      is_computer = duel.mover() == side or opponent is :computer
      choice = if is_computer { computer_choice(edit duel) } else { Choice.all[rng.below(3)] }
      duel.crop(choice)
    }

    if duel.winner() == side { wins += 1 }
  }

  wins
}

test "it usually beats a player who guesses, from either side" {
  set_time_limit(120s)
  expect wins_in_100(each(Terrain.all), :guesser) >= 70
}

test "neither side has the duel to itself" {
  set_time_limit(120s)
  expect 30 <= wins_in_100(:land, :computer) <= 70
}

// Returns the same picture with other counts behind its shading: each is replaced by its rank.
fn with_other_depths(survey: [Sounding]) -> Chart {
  var depths = survey.filter_map(cell => if cell is :sea(count) { some(count) } else { none })
  depths.sort()
  depths.dedup()
  Chart.from_survey(survey.map(cell => match cell {
    :land => Sounding.land
    :sea(count) => :sea(depths.partition_point(other => other < count))
  }))
}

// A chart holds how long each sea cell took to escape, which a person never sees.
test "it makes no use of the counts behind the public picture" (seed: Int, choices: [Choice; 8]) {
  var duel = Game.new(seed)
  for choice in choices {
    sight = duel.sight()
    lookalike = Sight { ..sight, chart: with_other_depths(duel.view.survey(33, 15)) }
    expect draw.coarse(lookalike.chart) == draw.coarse(sight.chart)
    expect next_action(lookalike) == next_action(sight)
    duel.crop(choice)
  }
}
