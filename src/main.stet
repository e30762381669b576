// Land or Sea Zoom: a cropping duel on a fractal coastline.
import ./plane { Point }

fn main() -> u8 {
  Console.print("The origin is {plane.terrain_at(Point { x: 0, y: 0 })}.")
  0
}
