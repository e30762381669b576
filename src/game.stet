// The rules of the duel.
import random
import ./chart { Chart, Choice }
import ./plane { Point, Terrain, one }
import ./view { Tile, View }

// This is even and Sea begins, so Land crops last. That makes up for land being the harder to find.
pub const crops = 8

// This takes in the whole island, and divides exactly by three at every crop.
const opening_radius = 57_000 * 3.pow(crops)

// A finished turn, and the view that it began with.
pub data Turn { view: View, side: Terrain, choice: Choice, tile: Tile }

pub type Game { pub readonly view: View, pub readonly turns: List<Turn> = [] }
  claim @turns.size <= crops

  // The picture lies wholly inside every earlier one.
  claim every turn in @turns { @view.lies_inside(turn.view) }

  // The sides take turns.
  claim every index, turn in @turns { (turn.side is :sea) == (index % 2 == 0) }

// The seed shifts the opening picture, which cuts the coast in different places all the way down.
pub fn Game.new(seed: Int) -> Game {
  var rng = random.new(seed)
  shift = one / 4
  center = Point { x: -7 * one / 10 + rng.between(-shift, shift), y: rng.between(-shift, shift) }
  Game { view: View { center, radius: opening_radius } }
}

pub fn Game.is_over(self) -> Bool { @turns.size == crops }

pub fn Game.mover(self) -> Terrain {
  if @turns.size % 2 == 0 { :sea } else { :land }
}

pub fn Game.chart(self) -> Chart { Chart.of(@view) }

pub fn Game.crop(edit self, choice: Choice) {
  require not @is_over()
  claim @view == (old @view).crop((old self).chart().tile(choice))
  claim @turns.size == old @turns.size + 1

  tile = @chart().tile(choice)
  @turns.push(Turn { view: @view, side: @mover(), choice, tile })
  @view = @view.crop(tile)
}

// The final point is the center of the last crop.
pub fn Game.winner(self) -> Terrain? {
  claim (result is none) == (@turns.size < crops)
  claim if result is some(side) {
    (side is :land) == (plane.sound(@view.center) is :land)
      and every turn in @turns { turn.view.contains(@view.center) }
  }

  if @is_over() { plane.terrain_at(@view.center) } else { none }
}
