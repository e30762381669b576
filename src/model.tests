// A slow, plain model of the pictures, written from README.md and NOTES.md. It shares no function
// or constant with the program, so that a slip in one shows up against the other.
import ./chart { Choice }
import ./game { Game }
import ./plane { Sounding, Terrain }

// North is at the top, where y is greatest.
pub data Square { x: Int, y: Int, radius: Int }

// The rows of a picture, from the top.
pub type Grid = List<List<Sounding>>

// Only the opening is taken from the program, since no rule says where a seed puts it.
pub fn opening(seed: Int) -> Square {
  view = Game.new(seed).view
  Square { x: view.center.x, y: view.center.y, radius: view.radius }
}

fn land_test(real: Int, imaginary: Int) -> Sounding {
  var x = 0, y = 0
  for round in 0..500 {
    (x, y) = ((x * x - y * y) / (1 << 28) + real, 2 * x * y / (1 << 28) + imaginary)
    if x * x + y * y > 1 << 58 { return :sea(round) }
  }

  :land
}

pub fn Square.center(self) -> Terrain {
  if land_test(@x, @y) is :land { :land } else { :sea }
}

pub fn Square.grid(self, columns: Int, rows: Int) -> Grid {
  List.filled_by(rows, row => List.filled_by(columns, column => {
    (east, north) = (column - columns / 2, rows / 2 - row)
    land_test(@x + east * 2 * @radius / columns, @y + north * 2 * @radius / rows)
  }))
}

// A tile is open if fewer than three others rank above it.
fn open_tiles(grid: Grid) -> List<Int> {
  ranks = List.filled_by(9, tile => {
    var land = 0, sea = List<Int>()
    for row in 0..5 {
      for column in 0..11 {
        if row == 2 and column is 4..=6 { continue }
        match grid[tile / 3 * 5 + row][tile % 3 * 11 + column] {
          :land => land += 1
          :sea(rounds) => sea.push(rounds)
        }
      }
    }

    (min(land, sea.size), sea.max() else 0, -tile)
  })

  List.filled_by(9, tile => tile).filter(tile => ranks.count(other => other > ranks[tile]) < 3)
}

pub fn Square.tile(self, choice: Choice) -> Int { open_tiles(@grid(33, 15))[Int(choice)] }

// The squares that A, B and C crop to, given this one's coarse grid.
pub fn Square.crops(self, grid: Grid) -> List<Square> {
  third = @radius / 3
  open_tiles(grid).map(tile => Square {
    x: @x + [-2, 0, 2][tile % 3] * third,
    y: @y + [2, 0, -2][tile / 3] * third,
    radius: third,
  })
}

pub fn Square.after(self, choice: Choice) -> Square { @crops(@grid(33, 15))[Int(choice)] }

// Marks each cell. A sea cell is shaded by how much of the sea that's shown is deeper.
fn shaded(grid: Grid, is_shown: fn(Int, Int) -> Bool) -> List<List<Char>> {
  var cells_at_depth = List.filled(500, 0)
  for row, cells in grid {
    for column, cell in cells {
      if is_shown(row, column) and cell is :sea(rounds) { cells_at_depth[rounds] += 1 }
    }
  }

  deeper = List.filled_by(500, rounds => cells_at_depth[..rounds].sum())
  all_sea = cells_at_depth.sum()
  grid.map(cells => cells.map(cell => match cell {
    :land => '#'
    :sea(rounds) if 2 * deeper[rounds] < all_sea => ' '
    :sea(rounds) if 6 * deeper[rounds] < 5 * all_sea => '.'
    :sea(_) => ':'
  }))
}

fn write(edit marks: List<List<Char>>, row: Int, column: Int, text: Str) {
  for offset, mark in text.char_list() { marks[row][column + offset] = mark }
}

fn text_of(marks: [Char]) -> Text { marks.map(mark => "{mark}").join("") }

fn framed(marks: [List<Char>]) -> Text {
  border = "+{"-".repeat(marks[0].size)}+"
  "{border}\n{marks.map(row => "|{text_of(row)}|\n").join("")}{border}"
}

// The coarse picture, with its nine tiles and three letters.
pub fn Square.lettered(self) -> Text {
  grid = @grid(33, 15)
  letters = open_tiles(grid).map(tile => (tile / 3 * 5 + 2, tile % 3 * 11 + 4))
  var marks = shaded(grid, (row, column) => {
    not letters.any(((top, left)) => row == top and left <= column < left + 3)
  })

  for index, (row, column) in letters {
    write(edit marks, row, column, ["[A]", "[B]", "[C]"][index])
  }

  border = "+-----------+-----------+-----------+"
  var text = "{border}"
  for index, row in marks {
    text.add("\n|{text_of(row[..11])}|{text_of(row[11..22])}|{text_of(row[22..])}|")
    if index % 5 == 4 { text.add("\n{border}") }
  }

  text
}

// A picture with arrows around its center.
pub fn Square.pointed(self, columns: Int, rows: Int) -> Text {
  var marks = shaded(@grid(columns, rows), (_, _) => true)
  (row, column) = (rows / 2, columns / 2)
  write(edit marks, row - 1, column, "v")
  write(edit marks, row, column - 3, "-->")
  write(edit marks, row, column + 1, "<--")
  write(edit marks, row + 1, column, "^")
  framed(marks)
}

// A sharp picture with a box around the tile that was chosen.
pub fn Square.outlined(self, choice: Choice) -> Text {
  var marks = shaded(@grid(75, 33), (_, _) => true)
  tile = @tile(choice)
  (top, left) = (tile / 3 * 11, tile % 3 * 25)
  for row in top..=top + 10 {
    for column in [left, left + 24] { write(edit marks, row, column, "|") }
  }

  for row in [top, top + 10] { write(edit marks, row, left, "+{"-".repeat(23)}+") }

  framed(marks)
}
