// All that the rest of a duel depends on, apart from the player's letters. This is only for proofs,
// which show that a duel in play and a look-back both go from one position to the next in the same
// way. The player's probes have no part in a position, so they can't change a count.
import ./chart { Chart, Choice }
import ./computer
import ./game { Game, crops }
import ./plane { Terrain }
import ./sight { Sight }
import ./view { View }

pub data Position { view: View, crops_left: Size, player: Terrain, computer_probes: Int }

pub spec fn position_of(duel: Game, player: Terrain) -> Position {
  Position {
    view: duel.view,
    crops_left: crops - duel.turns.size,
    player,
    computer_probes: duel.probes_left(player.other()),
  }
}

pub spec fn Position.after_crop(self, choice: Choice) -> Position {
  Position {
    ..self,
    view: @view.crop(Chart.of(@view).tile(choice)),
    crops_left: max(@crops_left - 1, 0),
  }
}

// The crop that the computer comes to from this sight of a view, and the probes that it has left.
pub spec fn answer(view: View, sight: Sight) -> (Choice, Int) {
  claim min(sight.probes_left, 0) <= result.1 <= max(sight.probes_left, 0)
  decreases max(sight.probes_left, 0)

  match computer.next_action(sight) {
    :crop(choice) => (choice, sight.probes_left)
    :probe(choice) => {
      if sight.probes_left <= 0 { return (choice, 0) }
      answer(view, game.sight_after_probe(view, sight, choice))
    }
  }
}

// What the computer sees as its turn begins.
pub spec fn Position.computer_sight(self) -> Sight {
  Sight {
    side: @player.other(),
    crops_left: @crops_left,
    probes_left: @computer_probes,
    chart: Chart.of(@view),
    probes: [none, none, none],
  }
}

pub spec fn Position.after_answer(self) -> Position {
  (choice, computer_probes) = answer(@view, @computer_sight())
  Position { ..@after_crop(choice), computer_probes }
}

// The position after the player's crop, and after the computer's answer if it has one to make.
pub spec fn Position.after_round(self, choice: Choice) -> Position {
  claim result.crops_left == max(@crops_left - 2, 0)

  next = @after_crop(choice)
  if next.crops_left <= 0 { next } else { next.after_answer() }
}

// How many ways the player wins after this letter: one for each final point that's on their side.
pub spec fn Position.wins_after(self, choice: Choice) -> Int {
  claim result >= 0
  decreases @crops_left

  next = @after_round(choice)
  if next.crops_left <= 0 { return Int(plane.terrain_at(next.view.center) == @player) }
  next.wins_after(:a) + next.wins_after(:b) + next.wins_after(:c)
}

// Says that the player wins by choosing these letters, one on each of their turns.
spec fn Position.is_won_by(self, letters: [Choice]) -> Bool {
  if letters.is_empty() {
    return @crops_left == 0 and plane.terrain_at(@view.center) == @player
  }

  @after_round(letters[0]).is_won_by(letters[1..])
}

// Every way to choose a letter on each of this many turns.
spec fn ways(turns: Int) -> [List<Choice>] {
  if turns <= 0 { return [[]] }
  later = ways(turns - 1)
  later.map(way => [Choice.a] + way)
    + later.map(way => [Choice.b] + way)
    + later.map(way => [Choice.c] + way)
}

// A count is exactly how many of the ways to go on are wins.
pub proof fn counts_winning_ways(position: Position, choice: Choice) {
  require position.crops_left > 0
  claim position.wins_after(choice)
    == ways((position.crops_left - 1) / 2).count(way => position.after_round(choice).is_won_by(way))
  decreases position.crops_left

  spec next = position.after_round(choice)
  if next.crops_left > 0 {
    spec later = ways((next.crops_left - 1) / 2)
    counts_winning_ways(next, :a)
    counts_winning_ways(next, :b)
    counts_winning_ways(next, :c)
    first_letter(next, :a, later)
    first_letter(next, :b, later)
    first_letter(next, :c, later)
  }
}

proof fn first_letter(position: Position, choice: Choice, later: [List<Choice>]) {
  claim later.map(way => [choice] + way).count(way => position.is_won_by(way))
    == later.count(way => position.after_round(choice).is_won_by(way))
}

// The player is never told that a letter had no chance, if they could go on to win after it.
pub proof fn no_win_is_missed(position: Position, choice: Choice, letters: [Choice]) {
  require position.crops_left > 0 and letters.size == (position.crops_left - 1) / 2
  require position.after_round(choice).is_won_by(letters)
  claim position.wins_after(choice) > 0
  decreases position.crops_left

  spec next = position.after_round(choice)
  if not letters.is_empty() {
    no_win_is_missed(next, letters[0], letters[1..])
    prove next.wins_after(:a) + next.wins_after(:b) + next.wins_after(:c) > 0 by {
      cases letters[0]
    }
  }
}
