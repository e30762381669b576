type Hundredths = Int where -300 <= it <= 300

fn at(x: Hundredths, y: Hundredths) -> Point { Point { x: x * one / 100, y: y * one / 100 } }

test "well-known points" {
  expect sound(at(0, 0)) == :land
  expect sound(at(-100, 0)) == :land
  expect sound(at(-200, 0)) == :land  // The tip of the spike stays at exactly 2.
  expect sound(at(0, 100)) == :land
  expect sound(at(25, 0)) == :land
  expect sound(at(26, 0)) == :sea(29)
  expect sound(at(100, 0)) == :sea(2)  // It goes 1, 2, 5.
  expect sound(at(-201, 0)) == :sea(0)
  expect sound(at(each(-300, 300), each(-300, 300))) == :sea(0)
}

// The textbook formula, in floating point.
fn float_terrain(point: Point) -> Terrain {
  real = F64(point.x) / F64(one)
  imaginary = F64(point.y) / F64(one)
  var x = 0.0, y = 0.0
  for _ in 0..500 {
    next_x = x * x - y * y + real
    y = 2.0 * x * y + imaginary
    x = next_x
    if x * x + y * y > 4.0 { return :sea }
  }

  :land
}

test "the whole-number test agrees with floating point across the island" {
  for x in -210..=60 by 3 {
    for y in -120..=120 by 3 { expect terrain_at(at(x, y)) == float_terrain(at(x, y)) }
  }
}

test "the island is its own mirror image" (x: Hundredths, y: Hundredths) {
  expect sound(at(x, y)) == sound(at(x, -y))
}
