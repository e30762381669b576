// The coarse public picture. It holds no coordinates, so nothing more can be worked out from it.
import ./plane { Sounding }
import ./view { Tile, View }

// A character is about twice as tall as it's wide, so these make a square.
pub const tile_columns = 11
pub const tile_rows = 5
pub const columns = 3 * tile_columns
pub const rows = 3 * tile_rows

// A letter and its brackets cover three cells in the middle of an open tile.
pub const middle_column = tile_columns / 2
pub const middle_row = tile_rows / 2

// The tiles that may be cropped to or probed, in reading order.
pub table Choice | letter: Str {
  a              | "A"
  b              | "B"
  c              | "C"
}

// One cell of a tile, and where it is in that tile.
pub data Cell { column: Int, row: Int, sounding: Sounding }

pub type Chart {
  cells: List<Sounding?>,  // These are in reading order, and none where a letter covers them.
  open_tiles: [Tile; 3],
} where cells.size == columns * rows

// Says that a letter covers the three middle cells of each open tile, and that every other cell is
// the land test of its own point.
pub spec fn Chart.shows(self, view: View) -> Bool {
  every tile: Tile {
    every row in 0..tile_rows {
      every column in 0..tile_columns {
        point =
          view.point_at(tile % 3 * tile_columns + column, columns, tile / 3 * tile_rows + row, rows)
        is_covered = @open_tiles.has(tile) and row == 2 and 4 <= column <= 6
        @cell(tile, column, row) == if is_covered { none } else { some(plane.sound(point)) }
      }
    }
  }
}

// The point under a tile's letter is the center of that crop, and so the final point on the last
// turn.
pub proof fn letter_covers_center(view: View, tile: Tile) {
  claim view.crop(tile).center == view.point_at(
    tile % 3 * tile_columns + middle_column,
    columns,
    tile / 3 * tile_rows + middle_row,
    rows,
  )
}

pub fn Chart.of(view: View) -> Chart {
  claim result.shows(view)

  Chart.from_survey(view.survey(columns, rows))
}

pub fn Chart.from_survey(survey: [Sounding]) -> Chart {
  require survey.size == columns * rows

  // The middle of a tile that can be chosen may be the final point, so it's never given away.
  claim every choice: Choice {
    result.cell(result.tile(choice), middle_column, middle_row) is none
  }

  // The letters are on three different tiles, in reading order.
  claim result.tile(:a) < result.tile(:b) < result.tile(:c)

  open_tiles = most_mixed_tiles(survey)
  cells = List.filled_by(survey.size, index => {
    if is_under_letter(open_tiles, index) { none } else { some(survey[index]) }
  })

  Chart { cells, open_tiles }
}

pub fn Chart.tile(self, choice: Choice) -> Tile { @open_tiles[Int(choice)] }

pub fn Chart.cell(self, tile: Tile, column: Int, row: Int) -> Sounding? {
  @cells[cell_index(tile, column, row)]
}

pub fn Chart.visible_cells(self, tile: Tile) -> List<Cell> {
  var visible = List<Cell>()
  for row in 0..tile_rows {
    for column in 0..tile_columns {
      if @cell(tile, column, row) is some(sounding) { visible.push(Cell { column, row, sounding }) }
    }
  }

  visible
}

fn cell_index(tile: Tile, column: Int, row: Int) -> Int {
  require 0 <= column < tile_columns and 0 <= row < tile_rows

  (tile / 3 * tile_rows + row) * columns + tile % 3 * tile_columns + column
}

// Says that a cell of a tile is one of the three that a letter would cover.
fn is_middle(column: Int, row: Int) -> Bool {
  row == middle_row and middle_column - 1 <= column <= middle_column + 1
}

fn is_under_letter(open_tiles: [Tile; 3], index: Size) -> Bool {
  require index < columns * rows

  (column, row) = (index % columns, index / columns)
  is_middle(column % tile_columns, row % tile_rows)
    and open_tiles.has(row / tile_rows * 3 + column / tile_columns)
}

// Returns the three tiles that best keep the duel on the coast, in reading order.
fn most_mixed_tiles(survey: [Sounding]) -> [Tile; 3] {
  claim result[0] < result[1] < result[2]

  var tiles: [Tile; 9] = [0, 1, 2, 3, 4, 5, 6, 7, 8]
  tiles.sort_by(tile => {
    (scarcer, shallowest) = mix(survey, tile)
    (-scarcer, -shallowest)
  })

  prove tiles[0] != tiles[1] and tiles[0] != tiles[2] and tiles[1] != tiles[2]
  var best = [tiles[0], tiles[1], tiles[2]]
  best.sort()
  best
}

// Returns how many of a tile's cells have its scarcer terrain, and to break ties, how shallow its
// sea gets. The middle cells are left out, or which tiles are open would hint at what they cover.
fn mix(survey: [Sounding], tile: Tile) -> (Int, Int) {
  var land = 0, sea = 0, shallowest = 0
  for row in 0..tile_rows {
    for column in 0..tile_columns {
      if is_middle(column, row) { continue }
      match survey[cell_index(tile, column, row)] {
        :land => land += 1
        :sea(squarings) => {
          sea += 1
          shallowest = max(shallowest, squarings)
        }
      }
    }
  }

  (min(land, sea), shallowest)
}
