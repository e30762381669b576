// Made-up pictures for tests.
import ./chart { Chart }
import ./plane { Sounding, Terrain }
import ./sight { Probe, Sight }

pub type LandCells = Int where 0 <= it <= 55

// In each tile, this many cells are land, counting in reading order from its top left.
pub fn survey_with_land(land_cells: [LandCells; 9]) -> List<Sounding> {
  List.filled_by(33 * 15, index => {
    (column, row) = (index % 33, index / 33)
    is_land = row % 5 * 11 + column % 11 < land_cells[row / 5 * 3 + column / 11]
    if is_land { Sounding.land } else { Sounding.sea(1) }
  })
}

// A player's turn, at which A, B and C have this many cells of land and nothing has been probed.
pub fn sight_of(land_cells: [LandCells; 3], crops_left: Int, probes_left: Int = 3) -> Sight {
  [a, b, c] = land_cells
  Sight {
    side: if crops_left % 2 == 0 { :sea } else { :land },
    crops_left,
    probes_left,
    chart: Chart.from_survey(survey_with_land([a, b, c, 55, 55, 55, 55, 55, 55])),
    probes: [none, none, none],
  }
}

// A probe that found this terrain at the tile's center and under every letter.
pub fn probe_finding(terrain: Terrain) -> Probe {
  survey = survey_with_land([if terrain is :land { 55 } else { 0 }; 9])
  Probe { survey, chart: Chart.from_survey(survey), under_letters: [terrain; 3], center: terrain }
}
