// Turns soundings into text pictures.
import ./chart { Chart, Choice, middle_column, middle_row, tile_columns, tile_rows }
import ./plane { Sounding }
import ./view { Tile }

// The sea's marks run from deep to shallow, and each gets an equal share of the cells.
const sea_marks = "   ..:"

// How to shade one picture's sea. Escapes get slower with every crop, so a cell is shaded by its
// rank among that picture's own cells.
type Shading { sorted_squarings: List<Int> }

fn Shading.new(soundings: [Sounding]) -> Shading {
  var squarings = List<Int>()
  for sounding in soundings {
    if sounding is :sea(count) { squarings.push(count) }
  }

  Shading { sorted_squarings: squarings.sorted() }
}

fn Shading.mark(self, sounding: Sounding) -> Char {
  :sea(count) = sounding else return '#'
  deeper = @sorted_squarings.partition_point(other => other < count)
  Char(sea_marks[deeper * sea_marks.size / @sorted_squarings.size])
}

// Draws the coarse picture as nine tiles, with a letter on each open one.
pub fn coarse(chart: Chart) -> Text {
  tiles: [Tile; 9] = [0, 1, 2, 3, 4, 5, 6, 7, 8]
  soundings = tiles.flat_map(tile => chart.visible_cells(tile)).map(cell => cell.sounding)
  shading = Shading(soundings)
  border = "+{"-".repeat(tile_columns)}".repeat(3) + "+"

  var lines: List<Text> = [border]
  for band in tiles.chunks(3) {
    for row in 0..tile_rows {
      lines.push("|{band.map(tile => tile_row(chart, shading, tile, row)).join("|")}|")
    }

    lines.push(border)
  }

  lines.join("\n")
}

fn tile_row(chart: Chart, shading: Shading, tile: Tile, row: Int) -> Text {
  var text = ""
  for column in 0..tile_columns {
    if chart.cell(tile, column, row) is some(sounding) {
      text.push_char(shading.mark(sounding))
    } else if (column, row) == (middle_column, middle_row) {
      choice = Choice.all.first_where(each => chart.tile(each) == tile)
        else panic("only an open tile is covered")
      text.add("[{choice.letter}]")
    }
  }

  text
}

// What a whole picture points out: the tile that was cropped to, or its own center.
pub type Highlight = outline(Tile) | center

// Draws a survey in a frame. It has an odd number of rows and of columns, each a multiple of three.
pub fn whole(survey: [Sounding], columns: Int, highlight: Highlight) -> Text {
  shading = Shading(survey)
  rows = survey.size / columns
  border = "+{"-".repeat(columns)}+"

  var text = "{border}\n"
  for row in 0..rows {
    text.push('|')
    for column in 0..columns {
      overlay = match highlight {
        :outline(tile) => {
          (width, height) = (columns / 3, rows / 3)
          outline_mark(column - tile % 3 * width, row - tile / 3 * height, width, height)
        }
        :center => pointer_mark(column - columns / 2, row - rows / 2)
      }

      text.push_char(overlay else shading.mark(survey[row * columns + column]))
    }

    text.add("|\n")
  }

  text + border
}

// The position is measured from the outline's top left corner.
fn outline_mark(across: Int, down: Int, width: Int, height: Int) -> Char? {
  if not (0 <= across < width and 0 <= down < height) { return none }
  match (across == 0 or across == width - 1, down == 0 or down == height - 1) {
    (true, true) => '+'
    (true, false) => '|'
    (false, true) => '-'
    (false, false) => none
  }
}

// The position is measured from the center, which is left in plain sight.
table pointer_mark(across: Int, down: Int) -> Char? {
  -3 or -2 or 2 or 3 | 0  => '-'
  -1                 | 0  => '>'
  1                  | 0  => '<'
  0                  | -1 => 'v'
  0                  | 1  => '^'
  _                  | _  => none
}
