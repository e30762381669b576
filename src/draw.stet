// Turns soundings into text pictures.
import ./chart { Chart, Choice, middle_column, middle_row, tile_columns, tile_rows }
import ./plane { Sounding }
import ./view { Tile }

// How to shade one picture's sea. Escapes get slower with every crop, so a cell is shaded by its
// rank among that picture's own cells.
type Shading {
  squarings: List<Int>,  // These are sorted.
  ramp: Str,             // This runs from deep to shallow, and each mark gets an equal share.
}

fn Shading.new(soundings: [Sounding], ramp: Str) -> Shading {
  var squarings = List<Int>()
  for sounding in soundings {
    if sounding is :sea(count) { squarings.push(count) }
  }

  Shading { squarings: squarings.sorted(), ramp }
}

fn Shading.mark(self, sounding: Sounding) -> Char {
  :sea(count) = sounding else return '#'
  deeper = @squarings.partition_point(other => other < count)
  Char(@ramp[deeper * @ramp.size / @squarings.size])
}

// Draws the coarse picture as nine tiles, with a letter on each open one.
pub fn coarse(chart: Chart) -> Text {
  tiles: [Tile; 9] = [0, 1, 2, 3, 4, 5, 6, 7, 8]
  soundings = tiles.flat_map(tile => chart.visible_cells(tile)).map(cell => cell.sounding)
  shading = Shading(soundings, "   ..:")
  border = "+{"-".repeat(tile_columns)}".repeat(3) + "+"

  var lines: List<Text> = [border]
  for band in tiles.chunks(3) {
    for row in 0..tile_rows {
      lines.push("|{band.map(tile => tile_row(chart, shading, tile, row)).join("|")}|")
    }

    lines.push(border)
  }

  lines.join("\n")
}

fn tile_row(chart: Chart, shading: Shading, tile: Tile, row: Int) -> Text {
  var text = ""
  for column in 0..tile_columns {
    if chart.cell(tile, column, row) is some(sounding) {
      text.push_char(shading.mark(sounding))
    } else if (column, row) == (middle_column, middle_row) {
      choice = Choice.all.first_where(each => chart.tile(each) == tile)
        else panic("only an open tile is covered")
      text.add("[{choice.letter}]")
    }
  }

  text
}
