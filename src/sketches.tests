// Made-up surveys for tests.
import ./plane { Sounding }

// In each tile, this many cells are land, counting in reading order from its top left.
pub fn survey_with_land(land_cells: [Int; 9]) -> List<Sounding> {
  List.filled_by(33 * 15, index => {
    (column, row) = (index % 33, index / 33)
    is_land = row % 5 * 11 + column % 11 < land_cells[row / 5 * 3 + column / 11]
    if is_land { Sounding.land } else { Sounding.sea(1) }
  })
}
