import ./sketches { survey_with_land }

test "the coarse picture has land, shaded sea and three letters" {
  var survey = survey_with_land([55, 14, 0, 3, 0, 0, 0, 30, 0])
  survey[33 * 14] = :sea(9)
  expect coarse(Chart.from_survey(survey)) == """
    +-----------+-----------+-----------+
    |###########|###########|           |
    |###########|###        |           |
    |###########|    [A]    |           |
    |###########|           |           |
    |###########|           |           |
    +-----------+-----------+-----------+
    |###        |           |           |
    |           |           |           |
    |    [B]    |           |           |
    |           |           |           |
    |           |           |           |
    +-----------+-----------+-----------+
    |           |###########|           |
    |           |###########|           |
    |           |####[C]#   |           |
    |           |           |           |
    |:          |           |           |
    +-----------+-----------+-----------+
    """
}

test "a picture can be all land or all sea" {
  picture = coarse(Chart.from_survey(survey_with_land([each(0, 55); 9])))
  expect picture.lines().map(line => line.size) == List.filled(19, 37)
}
