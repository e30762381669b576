// Land or Sea Zoom: a cropping duel on a fractal coastline.
import ./draw
import ./game { Game }

fn main() -> u8 {
  Console.print(draw.coarse(Game.new(1).chart()))
  0
}
