// The plane, and the one test that divides it into land and sea.
must not panic

// Coordinates are whole numbers of steps of 2^-28, so every machine gets the same answers.
pub const one = 1 << 28

// The island lies within 2 of the origin. Any more than 3 could overflow the squares in `sound`.
pub const edge = 3 * one

// A point that hasn't escaped after this many squarings is land.
pub const max_squarings = 500

pub type Coordinate = Int where -edge <= it <= edge
pub data Point { x: Coordinate, y: Coordinate }

pub table Terrain | title: Str {
  land            | "Land"
  sea             | "Sea"
}

pub fn Terrain.other(self) -> Terrain {
  if self is :land { :sea } else { :land }
}

// What the test found at a point. The sea is shallower where a point took longer to escape.
pub type Sounding = land | sea(squarings: Int)

pub fn Sounding.terrain(self) -> Terrain {
  match self {
    :land => :land
    :sea(_) => :sea
  }
}

// Where z is after this many squarings, in arithmetic that can't overflow.
spec fn orbit(point: Point, squarings: Int) -> (Int, Int) {
  if squarings <= 0 { return (point.x, point.y) }
  (x, y) = orbit(point, squarings - 1)
  ((x * x - y * y) / one + point.x, 2 * x * y / one + point.y)
}

spec fn is_far_out(point: Point, squarings: Int) -> Bool {
  (x, y) = orbit(point, squarings)
  x * x + y * y > (2 * one) * (2 * one)
}

// Starts at z = point, and repeats z = z² + point until z is more than 2 from the origin.
pub fn sound(point: Point) -> Sounding {
  claim match result {
    :land => every step in 0..max_squarings { not is_far_out(point, step) }
    :sea(count) => 0 <= count < max_squarings
      and is_far_out(point, count)
      and every step in 0..count { not is_far_out(point, step) }
  }

  var x: Int = point.x, y: Int = point.y
  for squarings in 0..max_squarings {
    invariant -7 * one <= x <= 7 * one and -7 * one <= y <= 7 * one
    invariant (x, y) == orbit(point, squarings)
    invariant every step in 0..squarings { not is_far_out(point, step) }

    if x * x + y * y > 4 * one * one { return :sea(squarings) }
    next_x = (x * x - y * y) / one + point.x
    y = 2 * x * y / one + point.y
    x = next_x
  }

  :land
}

pub fn terrain_at(point: Point) -> Terrain {
  claim (result is :land) == (sound(point) is :land)

  sound(point).terrain()
}
