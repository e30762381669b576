// Square windows on the plane, and how they are cropped and sampled.
must not panic

import ./plane { Point, Sounding, edge }

pub type Radius = Int where 0 <= it <= edge

// The square that reaches `radius` from its center in each direction.
pub data View { center: Point, radius: Radius }
  where radius - edge <= center.x <= edge - radius and radius - edge <= center.y <= edge - radius

// A ninth of a view. They are numbered in reading order.
pub type Tile = Int where 0 <= it < 9

// A number of rows or columns in a picture.
pub type Extent = Int where 1 <= it <= 1000

pub spec fn View.contains(self, point: Point) -> Bool {
  (point.x - @center.x).abs() <= @radius and (point.y - @center.y).abs() <= @radius
}

pub spec fn View.lies_inside(self, outer: View) -> Bool {
  (@center.x - outer.center.x).abs() + @radius <= outer.radius
    and (@center.y - outer.center.y).abs() + @radius <= outer.radius
}

pub fn View.crop(self, tile: Tile) -> View {
  claim result.lies_inside(self)
  claim every point: Point {
    if result.contains(point) { @contains(point) }
  }

  // It's the very ninth that was asked for.
  claim result.radius == @radius / 3
  claim result.center == @point_at(tile % 3, 3, tile / 3, 3)

  step = 2 * @radius / 3
  center = Point { x: @center.x + (tile % 3 - 1) * step, y: @center.y - (tile / 3 - 1) * step }
  View { center, radius: @radius / 3 }
}

// Returns how far the middle of one of `count` equal cells is from the middle of them all.
fn cell_offset(radius: Radius, index: Int, count: Extent) -> Int {
  require 0 <= index < count
  claim -radius <= result <= radius

  (2 * index + 1 - count) * radius / count
}

// Returns the middle of a cell, when the view is divided into a grid. Row 0 is at the top.
pub fn View.point_at(self, column: Int, columns: Extent, row: Int, rows: Extent) -> Point {
  require 0 <= column < columns and 0 <= row < rows
  claim @contains(result)

  // Measured from the left edge and from the top, it's less than a step from the cell's middle.
  claim ((result.x - (@center.x - @radius)) * columns - (2 * column + 1) * @radius).abs() < columns
  claim ((@center.y + @radius - result.y) * rows - (2 * row + 1) * @radius).abs() < rows

  Point {
    x: @center.x + cell_offset(@radius, column, columns),
    y: @center.y - cell_offset(@radius, row, rows),
  }
}

// Says that each cell of a grid, in reading order, holds the land test of that cell's middle.
pub spec fn View.is_shown_by(self, cells: [Sounding], columns: Extent, rows: Extent) -> Bool {
  cells.size == columns * rows and every row in 0..rows {
    every column in 0..columns {
      cells[row * columns + column] == plane.sound(@point_at(column, columns, row, rows))
    }
  }
}

// Tests the middle of each cell of a grid, in reading order.
pub fn View.survey(self, columns: Extent, rows: Extent) -> List<Sounding> {
  claim result.size == columns * rows
  claim @is_shown_by(result, columns, rows)

  List.filled_by(columns * rows, cell => {
    plane.sound(@point_at(cell % columns, columns, cell / columns, rows))
  })
}
