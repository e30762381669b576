import ./sketches { LandCells, survey_with_land }

fn open_tiles(survey: [Sounding]) -> List<Tile> {
  chart = Chart.from_survey(survey)
  Choice.all.map(choice => chart.tile(choice))
}

test "the three most evenly mixed tiles are open, lettered in reading order" {
  expect open_tiles(survey_with_land([55, 10, 0, 50, 20, 2, 54, 0, 25])) == [1, 4, 8]
  expect open_tiles(survey_with_land([40, 3, 0, 50, 0, 2, 54, 0, 25])) == [0, 3, 8]
}

test "a tie goes to the shallowest sea, and then to the first tile" {
  var survey = survey_with_land([55, 0, 0, 0, 0, 0, 0, 9, 0])
  expect open_tiles(survey) == [1, 2, 7]

  survey[cell_index(8, 0, 0)] = :sea(40)
  expect open_tiles(survey) == [1, 7, 8]
}

test "there are three choices even with no coast in sight" {
  expect open_tiles(survey_with_land([each(0, 55); 9])) == [0, 1, 2]
}

test "what the letters cover leaves no trace, and all else is shown" (land: [LandCells; 9]) {
  survey = survey_with_land(land)
  chart = Chart.from_survey(survey)
  expect chart.cells.count(cell => cell is none) == 9

  var changed = copy survey
  for index, cell in chart.cells {
    if cell is some(shown) {
      expect shown == survey[index]
    } else {
      changed[index] = if survey[index] is :land { :sea(400) } else { :land }
    }
  }

  expect Chart.from_survey(changed) == chart
}
