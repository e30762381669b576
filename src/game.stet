// The rules of the duel.
part game_proofs

import random
import ./chart { Chart, Choice, columns, rows }
import ./plane { Point, Terrain, one }
import ./sight { Probe, Sight }
import ./view { Tile, View }

// This is even and Sea begins, so Land crops last. That makes up for land being the harder to find.
pub const crops = 8

pub const probes_each = 3

// This takes in nearly all of the island, and divides exactly by three at every crop.
const opening_radius = 57_000 * 3.pow(crops)

// A finished turn, and the view that it began with.
pub data Turn { view: View, side: Terrain, choice: Choice, tile: Tile }

// A probe that was paid for. `turn` counts from 0.
data Purchase { side: Terrain, turn: Int, choice: Choice }

pub data NoProbesLeft {}

pub type Game {
  pub readonly view: View,
  pub readonly turns: List<Turn> = [],
  purchases: List<Purchase> = [],

  // A look-back plays hundreds of turns, so the picture and this turn's probes are surveyed once.
  pub readonly chart: Chart,
  probes: [Probe?; 3] = [none, none, none],
}
  claim @turns.size <= crops

  // What's kept is never out of date.
  claim @chart == Chart.of(@view)
  claim every choice: Choice {
    @probes[Int(choice)]
      == if @purchases.any(paid => paid.turn == @turns.size and paid.choice == choice) {
        some(probe(@view.crop(@chart.tile(choice))))
      } else {
        none
      }
  }

  // The picture lies wholly inside every earlier one.
  claim every turn in @turns { @view.lies_inside(turn.view) }

  // So did each picture before it, which a retry may go back to.
  claim every index, later in @turns {
    every earlier in 0..index { later.view.lies_inside(@turns[earlier].view) }
  }

  // The turns retrace the descent: each one's tile is the picture that came next.
  claim every index, turn in @turns {
    turn.view.crop(turn.tile)
      == if index + 1 < @turns.size { @turns[index + 1].view } else { @view }
  }

  // The sides take turns.
  claim every index, turn in @turns { (turn.side is :sea) == (index % 2 == 0) }

  // Nobody gets more probes than their allowance, or has the other side pay for one.
  claim every side: Terrain { @purchases.count(paid => paid.side == side) <= probes_each }
  claim every paid in @purchases { (paid.side is :sea) == (paid.turn % 2 == 0) }

  // Nobody pays twice for the same probe, or holds one for a turn that's still to come.
  claim every paid in @purchases { @purchases.count(other => other == paid) == 1 }
  claim every paid in @purchases { 0 <= paid.turn <= @turns.size }

// The seed shifts the opening picture, which cuts the coast in different places all the way down.
pub fn Game.new(seed: Int) -> Game {
  claim result.turns.is_empty() and result.purchases.is_empty()

  var rng = random.new(seed)
  shift = one / 4
  center = Point { x: -7 * one / 10 + rng.between(-shift, shift), y: rng.between(-shift, shift) }
  view = View { center, radius: opening_radius }
  Game { view, chart: Chart.of(view) }
}

pub fn Game.is_over(self) -> Bool { @turns.size == crops }

pub fn Game.mover(self) -> Terrain {
  if @turns.size % 2 == 0 { :sea } else { :land }
}

// Returns the turns on which a side crops, counting from 0.
pub fn turns_of(side: Terrain) -> List<Int> {
  List.filled_by(crops / 2, round => 2 * round + if side is :sea { 0 } else { 1 })
}

pub fn Game.crop(edit self, choice: Choice) {
  require not @is_over()
  claim @view == (old @view).crop((old @chart).tile(choice))
  claim @turns.size == old @turns.size + 1
  claim @purchases == old @purchases

  // The turn is recorded as it was played, and the earlier ones are left alone.
  claim @turns
    == old @turns + [
      Turn { view: old @view, side: old @mover(), choice, tile: Chart.of(old @view).tile(choice) },
    ]

  tile = @chart.tile(choice)
  @turns.push(Turn { view: @view, side: @mover(), choice, tile })
  @view = @view.crop(tile)
  @chart = @probes[Int(choice)]?.chart else Chart.of(@view)
  @probes = [none, none, none]
}

// The final point is the center of the last crop.
pub fn Game.winner(self) -> Terrain? {
  claim (result is none) == (@turns.size < crops)
  claim if result is some(side) {
    (side is :land) == (plane.sound(@view.center) is :land)
      and every turn in @turns { turn.view.contains(@view.center) }
  }

  if @is_over() { plane.terrain_at(@view.center) } else { none }
}

pub fn Game.probes_left(self, side: Terrain) -> Int {
  claim 0 <= result <= probes_each
  claim result + @purchases.count(paid => paid.side == side) == probes_each

  probes_each - @purchases.count(paid => paid.side == side)
}

fn Game.has_paid_for(self, choice: Choice) -> Bool {
  claim result == @purchases.any(paid => paid.turn == @turns.size and paid.choice == choice)

  @purchases.has(Purchase { side: @mover(), turn: @turns.size, choice })
}

// Returns the tiles that a side knows were probed on a turn. Until the duel is over, it knows only
// of its own probes.
pub fn Game.probes_known_to(self, side: Terrain, turn: Int) -> List<Choice> {
  claim every choice: Choice {
    result.has(choice) == @purchases.any(
      paid => paid.turn == turn and paid.choice == choice and (paid.side == side or @is_over())
    )
  }

  // During the duel, even their order depends on nothing but that side's own probes.
  claim if not @is_over() {
    own = @purchases.filter(paid => paid.side == side)
    result == own.filter(paid => paid.turn == turn).map(paid => paid.choice)
  }

  known = @purchases.filter(paid => paid.turn == turn and (paid.side == side or @is_over()))
  known.map(paid => paid.choice)
}

// Returns the duel as it stood at the start of a turn, but only once it's over.
pub fn Game.back_at(self, turn: Int) -> Game {
  require 0 <= turn < crops
  proved require @is_over()

  // Earlier crops and their probes stand, and nothing is kept of the rest.
  claim result.view == @turns[turn].view and result.turns == @turns[..turn]
  claim result.purchases == @purchases.filter(paid => paid.turn < turn)

  Game {
    view: @turns[turn].view,
    turns: copy @turns[..turn],
    purchases: @purchases.filter(paid => paid.turn < turn),
    chart: Chart.of(@turns[turn].view),
  }
}

// Pays for a probe, whose findings are then in `sight` for the rest of the turn.
pub fn Game.buy_probe(edit self, choice: Choice) {
  require not @is_over()
  claim @view == old @view and @turns == old @turns
  claim fails == (old @probes_left(@mover()) == 0 and not old @has_paid_for(choice))
  claim succeeds == @has_paid_for(choice)

  // A new probe costs its buyer exactly one, and a repeat or a refusal costs nothing.
  claim if fails or old @has_paid_for(choice) {
    @purchases == old @purchases
  } else {
    @purchases == old @purchases + [Purchase { side: @mover(), turn: @turns.size, choice }]
  }

  claim if succeeds and not old @has_paid_for(choice) {
    @sight() == sight_after_probe(@view, (old self).sight(), choice)
  }

  if @has_paid_for(choice) { return }
  if @probes_left(@mover()) == 0 { fail NoProbesLeft {} }
  @purchases.push(Purchase { side: @mover(), turn: @turns.size, choice })
  @probes[Int(choice)] = probe(@view.crop(@chart.tile(choice)))
}

// Says that all of a probe's findings are the land test of the points that they stand for.
spec fn tells_truth(found: Probe, tile_view: View) -> Bool {
  tile_view.is_shown_by(found.survey, columns, rows)
    and found.chart.shows(tile_view)
    and found.center == plane.terrain_at(tile_view.center)
    and every next: Choice {
      found.under(next) == plane.terrain_at(tile_view.crop(found.chart.tile(next)).center)
    }
}

fn probe(tile_view: View) -> Probe {
  claim tells_truth(result, tile_view)
  claim result.chart == Chart.of(tile_view)

  survey = tile_view.survey(columns, rows)
  chart = Chart.from_survey(survey)
  under_letters = [
    plane.terrain_at(tile_view.crop(chart.tile(:a)).center),
    plane.terrain_at(tile_view.crop(chart.tile(:b)).center),
    plane.terrain_at(tile_view.crop(chart.tile(:c)).center),
  ]
  Probe { survey, chart, under_letters, center: plane.terrain_at(tile_view.center) }
}

// What a side sees once it has paid for one more probe of a view.
pub spec fn sight_after_probe(view: View, sight: Sight, choice: Choice) -> Sight {
  if sight.probes_left <= 0 { return sight }
  var probes = sight.probes
  probes[Int(choice)] = probe(view.crop(sight.chart.tile(choice)))
  Sight { ..sight, probes_left: sight.probes_left - 1, probes }
}

// Says that nothing has been probed yet on this turn.
pub spec fn Game.is_at_turn_start(self) -> Bool {
  every paid in @purchases { paid.turn < @turns.size }
}

// Returns all that the side whose turn it is may know.
pub fn Game.sight(self) -> Sight {
  claim result.side == @mover() and result.crops_left + @turns.size == crops
  claim result.probes_left == @probes_left(@mover())
  claim result.chart == @chart and @chart.shows(@view)
  claim every choice: Choice { (result.probe(choice) is not none) == @has_paid_for(choice) }

  // On every turn, a probe tells the truth about the tile that its letter would crop to.
  claim every choice: Choice {
    if result.probe(choice) is some(found) {
      tells_truth(found, @view.crop(result.chart.tile(choice)))
    }
  }

  Sight {
    side: @mover(),
    crops_left: crops - @turns.size,
    probes_left: @probes_left(@mover()),
    probes: @probes,
    chart: @chart,
  }
}

// Says that two duels have had the same crops, and the same probes by this side.
pub spec fn Game.is_same_for(self, side: Terrain, other: Game) -> Bool {
  @turns == other.turns
    and @purchases.filter(paid => paid.side == side)
      == other.purchases.filter(paid => paid.side == side)
}
