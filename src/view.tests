import ./plane { one }

fn square(x: Int, y: Int, radius: Radius) -> View { View { center: Point { x, y }, radius } }

test "tiles are numbered in reading order, with north at the top" {
  view = square(100, 200, 90)
  expect view.crop(0) == square(40, 260, 30)
  expect view.crop(2) == square(160, 260, 30)
  expect view.crop(4) == square(100, 200, 30)
  expect view.crop(7) == square(100, 140, 30)
}

test "a crop is centered where the picture shows that tile's middle" (radius: Radius, tile: Tile) {
  view = square(0, 0, radius)
  expect view.crop(tile).center == view.point_at(tile % 3 * 11 + 5, 33, tile / 3 * 5 + 2, 15)
}

test "a survey reads from the top left" {
  // The cells' middles are at x = -1, 0, 1 and y = 1.5, 0.
  found = square(0, 3 * one / 4, 3 * one / 2).survey(3, 2).map(cell => cell.terrain())
  expect found == [:sea, :sea, :sea, :land, :land, :sea]
}
