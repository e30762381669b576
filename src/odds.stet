// How the computer judges a tile. The curves were fitted to the results of simulated duels.
import ./chart { Chart, Choice, middle_column, middle_row, tile_columns, tile_rows }
import ./sight { Probe, Sight }

// Chances are in thousandths.
pub const certain = 1000
pub type Chance = Int where 0 <= it <= certain

// Returns the chance that the side whose turn it is will win if it crops to this tile. Only a probe
// can make that certain either way.
pub fn winning_chance(sight: Sight, choice: Choice) -> Chance {
  for_land = if sight.probe(choice) is some(found) {
    land_chance_after(found, sight.crops_left)
  } else {
    with_doubt(land_chance_from(sight.chart, choice, sight.crops_left))
  }

  if sight.side is :land { for_land } else { certain - for_land }
}

fn with_doubt(guess: Chance) -> Chance { 20 + guess * 960 / certain }

fn land_chance_after(found: Probe, crops_left: Int) -> Chance {
  match crops_left {
    1 => if found.center is :land { certain } else { 0 }
    2 => if found.under_letters.has(:land) { certain } else { 0 }
    else => Choice.all.sum(choice => land_share(found.chart, choice)) / 3
  }
}

fn land_chance_from(chart: Chart, choice: Choice, crops_left: Int) -> Chance {
  share = land_share(chart, choice)
  match crops_left {
    1 => land_near_center(chart, choice)

    // Land will then have three tries, so a little land goes a long way.
    2 => share * 1100 / (share + 100)

    // Later crops even out all but a very lopsided tile.
    else => 500 + (share - 500).pow(3) / 250_000
  }
}

fn land_share(chart: Chart, choice: Choice) -> Chance {
  cells = chart.visible_cells(chart.tile(choice))
  certain * cells.count(cell => cell.sounding is :land) / cells.size
}

// Like `land_share`, but a cell's weight falls with the fourth power of its distance from the
// center.
fn land_near_center(chart: Chart, choice: Choice) -> Chance {
  var land = 0, total = 0
  for cell in chart.visible_cells(chart.tile(choice)) {
    across = (cell.column - middle_column) * tile_rows
    down = (cell.row - middle_row) * tile_columns
    weight = 1_000_000_000 / (across * across + down * down).pow(2)
    total += weight
    if cell.sounding is :land { land += weight }
  }

  certain * land / total
}
